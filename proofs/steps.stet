// The estimate finds a point's z as the difference of two lanes, `u` for z - w and `v` for -w. This
// shows that their steps along each axis are near the exact test's, with or without a placement.
import ./pairs { Pair, is_sum_of, times_is_sound, total, total_is_sound }

// What a unit along an axis adds to the lanes and to z. `weight` is the total size of its terms.
pub spec data Step { u: F32, v: F32, exact: F64, weight: F64 }

pub spec fn Step.pair(self) -> Pair {
  Pair { u: @u, v: @v, exact: @exact, size: 1.001 * @weight + 1e-33, error: 5e-7 * @weight + 1e-33 }
}

pub spec fn Step.is_sound(self) -> Bool { 0.0 <= @weight <= 1.9e25 and @pair().is_sound() }

pub spec fn weight_of(z: F64, w: F64) -> F64 { (z - w).abs() + (-w).abs() }

// For a box with no placement, a step is one of the camera's columns.
pub spec fn camera_step(z: F64, w: F64) -> Step {
  Step { u: F32(z - w), v: F32(-w), exact: z, weight: weight_of(z, w) }
}

pub proof fn camera_step_is_sound(z: F64, w: F64) {
  require z.abs() <= 1e15, w.abs() <= 1e15

  claim camera_step(z, w).is_sound()

  entry_is_sound(z, w)
}

// For a placed box, it's the camera's rows `z` and `w` times one of the placement's columns.
pub spec fn placed_step(z: [F64; 4], w: [F64; 4], p: [F32; 4]) -> Step {
  Step {
    u: (F32(z[0] - w[0]) * p[0] + F32(z[1] - w[1]) * p[1])
      + (F32(z[2] - w[2]) * p[2] + F32(z[3] - w[3]) * p[3]),
    v: (F32(-w[0]) * p[0] + F32(-w[1]) * p[1]) + (F32(-w[2]) * p[2] + F32(-w[3]) * p[3]),
    exact: z[0] * F64(p[0]) + z[1] * F64(p[1]) + z[2] * F64(p[2]) + z[3] * F64(p[3]),
    weight: weight_of(z[0], w[0]) * F64(p[0]).abs()
      + weight_of(z[1], w[1]) * F64(p[1]).abs()
      + weight_of(z[2], w[2]) * F64(p[2]).abs()
      + weight_of(z[3], w[3]) * F64(p[3]).abs(),
  }
}

pub proof fn placed_step_is_sound(z: [F64; 4], w: [F64; 4], p: [F32; 4]) {
  require every j in 0..4 {
    z[j].abs() <= 1e15 and w[j].abs() <= 1e15 and p[j].abs() <= 1.1e9
  }

  claim placed_step(z, w, p).is_sound()

  (a, b) = (entry(z[0], w[0]).times(p[0]), entry(z[1], w[1]).times(p[1]))
  (c, d) = (entry(z[2], w[2]).times(p[2]), entry(z[3], w[3]).times(p[3]))
  part_is_sound(z[0], w[0], p[0])
  part_is_sound(z[1], w[1], p[1])
  part_is_sound(z[2], w[2], p[2])
  part_is_sound(z[3], w[3], p[3])
  sums_agree(a.exact, b.exact, c.exact, d.exact)
  total_is_sound(a, b, c, d, placed_step(z, w, p).exact, 1e-37)
  parts_fit(a, b, c, d, placed_step(z, w, p).exact, [
    weight_of(z[0], w[0]) * F64(p[0]).abs(),
    weight_of(z[1], w[1]) * F64(p[1]).abs(),
    weight_of(z[2], w[2]) * F64(p[2]).abs(),
    weight_of(z[3], w[3]) * F64(p[3]).abs(),
  ])
}

spec fn entry(z: F64, w: F64) -> Pair {
  weight = (z - w).abs() + (-w).abs()
  Pair {
    u: F32(z - w),
    v: F32(-w),
    exact: z,
    size: 1.000001 * weight + 1e-44,
    error: 7e-8 * weight + 1e-44,
  }
}

proof fn entry_is_sound(z: F64, w: F64) {
  require z.abs() <= 1e15, w.abs() <= 1e15

  claim entry(z, w).is_below(4e15) by { cases z >= 0.0, w >= 0.0, z - w >= 0.0 }
}

proof fn part_is_sound(z: F64, w: F64, x: F32) {
  require z.abs() <= 1e15, w.abs() <= 1e15, x.abs() <= 1.1e9

  spec (part, weight) = (entry(z, w).times(x), weight_of(z, w) * F64(x).abs())
  claim part.is_below(1e36), 0.0 <= weight <= 4e24
  claim part.size <= 1.0001 * weight + 2e-35, part.error <= 1.6e-7 * weight + 2e-35

  entry_is_sound(z, w)
  times_is_sound(entry(z, w), x)
}

proof fn parts_fit(a: Pair, b: Pair, c: Pair, d: Pair, exact: F64, weights: [F64; 4]) {
  require every i, part in [a, b, c, d] {
    0.0 <= weights[i] <= 4e24
      and 0.0 <= part.size <= 1e36
      and 0.0 <= part.error <= 1e36
      and part.size <= 1.0001 * weights[i] + 2e-35
      and part.error <= 1.6e-7 * weights[i] + 2e-35
  }

  spec weight = weights[0] + weights[1] + weights[2] + weights[3]
  claim total(a, b, c, d, exact, 1e-37).size <= 1.001 * weight + 1e-33
  claim total(a, b, c, d, exact, 1e-37).error <= 5e-7 * weight + 1e-33
}

proof fn sums_agree(a: F64, b: F64, c: F64, d: F64) {
  require a.abs() <= 1e37, b.abs() <= 1e37, c.abs() <= 1e37, d.abs() <= 1e37

  claim is_sum_of(a, b, c, d, a + b + c + d, 1e-37)
}
