// Checks the built package against a full depth buffer, in random trials at real sizes. An argument
// sets how many to run.
import random
import ../tests/trial { Trial }

const real_sizes = [(1920, 1080), (640, 360), (32_768, 9), (5, 32_768), (1025, 513)]

fn main() -> u8 {
  count = if Env.args() is [arg] { arg.to_int() else panic("it takes a number") } else { 1000 }
  var hidden = 0
  for seed in 0..count {
    var rng = random.new(u64(seed))
    (width, height) = if seed % 15 == 0 {
      real_sizes[seed / 15 % real_sizes.size]
    } else {
      (1 + rng.below(500), 1 + rng.below(300))
    }

    var trial = Trial(rng, width, height)
    if seed % 7 == 6 { trial.tilt_near_plane() }
    for _ in 0..1 + seed % 4 {
      trial.add_random_sheet()
      trial.add_random_triangle()
    }

    if trial.rash_pixels().first() is some((x, y)) {
      Log.line("trial {seed} has pixel ({x}, {y}) nearer than the full buffer does")
      return 1
    }

    for _ in 0..60 {
      (box, placement) = trial.barely_hidden_box() else continue
      hidden += 1
      if trial.has_to_show(box, placement) {
        Log.line("trial {seed} hides the box at {box.low.x}, {box.low.y}, {box.low.z}")
        return 1
      }
    }
  }

  if hidden >= 20 * count { return 0 }
  Log.line("only {hidden} boxes were hidden, which tests too little")
  1
}
