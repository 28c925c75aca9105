// Checks the built package against a full depth buffer, on random scenes at real sizes. An argument
// sets how many scenes to try.
import random
import ../tests/scene { Scene }

const real_sizes = [(1920, 1080), (640, 360), (32_768, 9), (5, 32_768), (1025, 513)]

fn main() -> u8 {
  count = if Env.args() is [arg] { arg.to_int() else panic("it takes a number") } else { 1000 }
  var hidden = 0
  for seed in 0..count {
    var rng = random.new(u64(seed))
    (width, height) = if seed % 15 == 0 {
      real_sizes[seed / 15 % real_sizes.size]
    } else {
      (1 + rng.below(500), 1 + rng.below(300))
    }

    var scene = Scene(rng, width, height)
    if seed % 7 == 6 { scene.tilt_near_plane() }
    for _ in 0..1 + seed % 4 {
      scene.add_random_sheet()
      scene.add_random_triangle()
    }

    if scene.rash_pixels().first() is some((x, y)) {
      Log.line("scene {seed} has pixel ({x}, {y}) nearer than the full buffer does")
      return 1
    }

    for _ in 0..60 {
      (box, placement) = scene.barely_hidden_box() else continue
      hidden += 1
      if scene.has_to_show(box, placement) {
        Log.line("scene {seed} hides the box at {box.low.x}, {box.low.y}, {box.low.z}")
        return 1
      }
    }
  }

  if hidden >= 20 * count { return 0 }
  Log.line("only {hidden} boxes were hidden, which tests too little")
  1
}
