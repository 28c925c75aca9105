// Compares the built package with the plain version, on random worlds at many sizes. An argument
// sets how many worlds to try.
import random
import ../tests/twins { Twins }

const real_sizes = [(1920, 1080), (640, 360), (32_768, 9), (5, 32_768), (1, 1), (1025, 513)]

fn main() -> u8 {
  count = if Env.args() is [arg] { arg.to_int() else panic("it takes a number") } else { 600 }
  for seed in 0..count {
    var rng = random.new(u64(seed))
    (width, height) = if seed % 20 == 0 {
      real_sizes[seed / 20 % real_sizes.size]
    } else {
      (1 + rng.below(400), 1 + rng.below(250))
    }

    var twins = Twins(u64(seed), width, height)
    for _ in 0..rng.below(40) { twins.add_blocker() }
    if not agree(edit twins, "world {seed}") { return 1 }

    for _ in 0..1 + rng.below(2) {
      twins.merge_blockers(rng.below(15))
      for _ in 0..rng.below(3) { twins.add_blocker() }
    }

    if not agree(edit twins, "merged world {seed}") { return 1 }
  }

  0
}

fn agree(edit twins: Twins, name: Str) -> Bool {
  if twins.differing_pixel() is some(pixel) {
    Log.line("{name} differs at pixel ({pixel.0}, {pixel.1})")
    return false
  }

  for _ in 0..100 {
    if twins.differing_box() is some((box, _)) {
      Log.line("{name} differs for the box at {box.low.x}, {box.low.y}, {box.low.z}")
      return false
    }
  }

  true
}
