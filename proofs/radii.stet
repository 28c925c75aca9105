// Shows that the estimate's radii are wide enough, though they're rounded too. All the numbers here
// are sizes, so rounding only takes a small share off each.
import ./corners { Span, are_small, are_wide_enough, bulk_of, spread_of }
import ./pairs { parts_scale }
import ./steps { Step, placed_step, weight_of }

pub spec fn total_of(a: [F32; 3], x: [F32; 3], start: F32) -> F32 {
  (a[0] * x[0] + a[1] * x[1]) + (a[2] * x[2] + start)
}

// A lane's spread, with `floor` for underflow and `error` for rounding.
pub spec fn radius_of(a: F32, b: F32, c: F32, spans: [Span; 3], floor: F32, error: F32) -> F32 {
  total_of([a.abs(), b.abs(), c.abs()], [spans[0].size(), spans[1].size(), spans[2].size()], floor)
    + error
}

// The two lanes' errors are enough for terms of this total size.
pub spec fn cover(errors: (F32, F32), bulk: F64) -> Bool {
  0.0 <= errors.0 <= 2e36
    and 0.0 <= errors.1 <= 2e36
    and 1.8e-6 * bulk <= F64(errors.0) + F64(errors.1) + 1e-20
}

pub proof fn radii_are_wide_enough(
  a: Step,
  b: Step,
  c: Step,
  d: Step,
  spans: [Span; 3],
  floor: F32,
  errors: (F32, F32),
) {
  require a.is_sound(),
    b.is_sound(),
    c.is_sound(),
    d.is_sound(),
    are_small(spans),
    9.5e-17 <= floor <= 1.0
  require cover(errors, bulk_of(a.weight, b.weight, c.weight, d.weight, spans))

  claim are_wide_enough(
    a,
    b,
    c,
    d,
    spans,
    radius_of(a.u, b.u, c.u, spans, floor, errors.0),
    radius_of(a.v, b.v, c.v, spans, floor, errors.1),
  )

  sizes = [spans[0].size(), spans[1].size(), spans[2].size()]
  step_spreads_little(a, spans[0])
  step_spreads_little(b, spans[1])
  step_spreads_little(c, spans[2])
  spreads_add(
    [
      F64(a.u).abs() * F64(sizes[0]),
      F64(b.u).abs() * F64(sizes[1]),
      F64(c.u).abs() * F64(sizes[2]),
    ],
    [
      F64(a.v).abs() * F64(sizes[0]),
      F64(b.v).abs() * F64(sizes[1]),
      F64(c.v).abs() * F64(sizes[2]),
    ],
    [
      a.weight * F64(spans[0].length()),
      b.weight * F64(spans[1].length()),
      c.weight * F64(spans[2].length()),
      2.0 * d.weight,
    ],
  )
  reach_is_large(a.u, b.u, c.u, spans, floor)
  reach_is_large(a.v, b.v, c.v, spans, floor)
  radii_are_wide(
    (spread_of(a.u, b.u, c.u, spans), spread_of(a.v, b.v, c.v, spans)),
    bulk_of(a.weight, b.weight, c.weight, d.weight, spans),
    (
      total_of([a.u.abs(), b.u.abs(), c.u.abs()], sizes, floor),
      total_of([a.v.abs(), b.v.abs(), c.v.abs()], sizes, floor),
    ),
    errors,
  )
}

// The two lanes' errors for one of the camera's columns are enough for its weight.
pub spec fn allow_for(u: F32, v: F32, weight: F64) -> Bool {
  0.0 <= u <= 1e10
    and 0.0 <= v <= 1e10
    and 0.0 <= weight <= 4e15
    and 1.9e-6 * weight <= F64(u) + F64(v) + 1e-43
}

// For a box with no placement.
pub proof fn camera_errors_cover(u: [F32; 4], v: [F32; 4], m: [F64; 4], spans: [Span; 3]) {
  require are_small(spans), every j in 0..4 { allow_for(u[j], v[j], m[j]) }

  spec r = [spans[0].length(), spans[1].length(), spans[2].length()]
  claim cover(
    (total_of([u[0], u[1], u[2]], r, u[3] + u[3]), total_of([v[0], v[1], v[2]], r, v[3] + v[3])),
    bulk_of(m[0], m[1], m[2], m[3], spans),
  )

  error_scales(u[0], v[0], m[0], F64(r[0]), r[0])
  error_scales(u[1], v[1], m[1], F64(r[1]), r[1])
  error_scales(u[2], v[2], m[2], F64(r[2]), r[2])
  spec bulk = bulk_of(m[0], m[1], m[2], m[3], spans)
  prove bulk <= 1.0001 * bulk + 1e-30 by { grows(bulk) }
  prove 1.89e-6 * (2.0 * m[3]) <= F64(u[3] + u[3]) + F64(v[3] + v[3]) + 1e-22
  errors_total(
    [u[0] * r[0], u[1] * r[1], u[2] * r[2], u[3] + u[3]],
    [v[0] * r[0], v[1] * r[1], v[2] * r[2], v[3] + v[3]],
    [m[0] * F64(r[0]), m[1] * F64(r[1]), m[2] * F64(r[2]), 2.0 * m[3]],
    bulk_of(m[0], m[1], m[2], m[3], spans),
  )
}

pub spec fn weights_of(z: [F64; 4], w: [F64; 4]) -> [F64; 4] {
  [weight_of(z[0], w[0]), weight_of(z[1], w[1]), weight_of(z[2], w[2]), weight_of(z[3], w[3])]
}

// Twice the size of all the terms in coordinate `j` of a corner in the world.
pub spec fn world_size(p: [[F32; 4]; 4], j: Int, spans: [Span; 3]) -> F64 {
  require 0 <= j < 4

  bulk_of(F64(p[0][j]).abs(), F64(p[1][j]).abs(), F64(p[2][j]).abs(), F64(p[3][j]).abs(), spans)
}

pub spec fn stands_for(world: F32, exact: F64) -> Bool {
  0.0 <= world <= 1e19 and 0.0 <= exact <= 1e19 and 0.999 * exact <= F64(world) + 1e-33
}

// For a placed box. Each lane adds its four errors in an order of its own.
pub proof fn placed_errors_cover(
  u: [F32; 4],
  v: [F32; 4],
  z: [F64; 4],
  w: [F64; 4],
  p: [[F32; 4]; 4],
  world: [F32; 4],
  spans: [Span; 3],
) {
  spec m = weights_of(z, w)

  require are_small(spans),
    every j in 0..4 {
      allow_for(u[j], v[j], m[j]) and stands_for(world[j], world_size(p, j, spans))
    }

  require every i in 0..4 {
    every j in 0..4 { p[i][j].abs() <= 1.1e9 }
  }

  spec bulk = bulk_of(
    placed_step(z, w, p[0]).weight,
    placed_step(z, w, p[1]).weight,
    placed_step(z, w, p[2]).weight,
    placed_step(z, w, p[3]).weight,
    spans,
  )
  claim cover(
    (
      (u[1] * world[1] + u[2] * world[2]) + (u[3] * world[3] + u[0] * world[0]),
      (v[3] * world[3] + v[0] * world[0]) + (v[1] * world[1] + v[2] * world[2]),
    ),
    bulk,
  )

  exact = [
    world_size(p, 0, spans),
    world_size(p, 1, spans),
    world_size(p, 2, spans),
    world_size(p, 3, spans),
  ]
  error_scales(u[0], v[0], m[0], exact[0], world[0])
  error_scales(u[1], v[1], m[1], exact[1], world[1])
  error_scales(u[2], v[2], m[2], exact[2], world[2])
  error_scales(u[3], v[3], m[3], exact[3], world[3])
  weights_regroup(
    m,
    [sizes_in(p[0]), sizes_in(p[1]), sizes_in(p[2]), sizes_in(p[3])],
    [F64(spans[0].length()), F64(spans[1].length()), F64(spans[2].length())],
  )
  errors_total(
    [u[0] * world[0], u[1] * world[1], u[2] * world[2], u[3] * world[3]],
    [v[0] * world[0], v[1] * world[1], v[2] * world[2], v[3] * world[3]],
    [m[0] * exact[0], m[1] * exact[1], m[2] * exact[2], m[3] * exact[3]],
    bulk,
  )
}

// A world lane picks one number out of a column, by multiplying the others by 0.
pub spec fn picked(column: [F32; 4], j: Int) -> F32 {
  (unit(j, 0) * column[0] + unit(j, 1) * column[1])
    + (unit(j, 2) * column[2] + unit(j, 3) * column[3])
}

pub spec fn unit(j: Int, n: Int) -> F32 {
  if j == n { 1 } else { 0 }
}

pub proof fn picking_keeps_size(column: [F32; 4]) {
  require every j in 0..4 { picked(column, j).abs() <= 1e9 }

  claim every j in 0..4 {
    column[j].abs() <= 1.1e9
      and 0.9999 * F64(column[j]).abs() <= F64(picked(column, j)).abs() + 1e-43
  } by {
    cases j
  }

  prove every j in 0..4 { column[j].abs() <= 1.1e9 } by { cases j }
}

pub proof fn world_is_large(steps: [F32; 4], p: [F64; 4], spans: [Span; 3]) {
  require are_small(spans),
    every i in 0..4 {
      steps[i].abs() <= 1e9
        and 0.0 <= p[i] <= 1.1e9
        and 0.9999 * p[i] <= F64(steps[i]).abs() + 1e-43
    }

  spec lengths = [spans[0].length(), spans[1].length(), spans[2].length()]
  claim stands_for(
    total_of(
      [steps[0].abs(), steps[1].abs(), steps[2].abs()],
      lengths,
      (steps[3] + steps[3]).abs(),
    ),
    bulk_of(p[0], p[1], p[2], p[3], spans),
  )

  prove every i in 0..3 {
    0.9998 * (p[i] * F64(lengths[i])) <= F64(steps[i].abs()) * F64(lengths[i]) + 2e-34
  } by {
    scaled_up(p[i], F64(steps[i].abs()), F64(lengths[i]))
  }

  prove 0.9998 * (2.0 * p[3]) <= F64((steps[3] + steps[3]).abs()) + 2e-34 by {
    cases steps[3] >= 0.0
  }

  total_is_large(
    [steps[0].abs(), steps[1].abs(), steps[2].abs()],
    lengths,
    (steps[3] + steps[3]).abs(),
  )
  parts_are_large(
    [p[0] * F64(lengths[0]), p[1] * F64(lengths[1]), p[2] * F64(lengths[2]), 2.0 * p[3]],
    [
      F64(steps[0].abs()) * F64(lengths[0]),
      F64(steps[1].abs()) * F64(lengths[1]),
      F64(steps[2].abs()) * F64(lengths[2]),
      F64((steps[3] + steps[3]).abs()),
    ],
    F64(
      total_of(
        [steps[0].abs(), steps[1].abs(), steps[2].abs()],
        lengths,
        (steps[3] + steps[3]).abs(),
      )
    ),
  )
}

proof fn total_is_large(a: [F32; 3], x: [F32; 3], start: F32) {
  require every i in 0..3 { 0.0 <= a[i] <= 1e26 and 0.0 <= x[i] <= 1e9 }
  require 0.0 <= start <= 1e36

  claim 0.0 <= total_of(a, x, start) <= 2e36
  claim 0.99999981
      * (F64(a[0]) * F64(x[0]) + F64(a[1]) * F64(x[1]) + F64(a[2]) * F64(x[2]) + F64(start))
    <= F64(total_of(a, x, start)) + 1e-43
}

proof fn reach_is_large(a: F32, b: F32, c: F32, spans: [Span; 3], floor: F32) {
  require a.abs() <= 1e26,
    b.abs() <= 1e26,
    c.abs() <= 1e26,
    are_small(spans),
    9.5e-17 <= floor <= 1.0

  spec reach = total_of(
    [a.abs(), b.abs(), c.abs()],
    [spans[0].size(), spans[1].size(), spans[2].size()],
    floor,
  )
  claim 0.0 <= reach <= 2e36, 0.0 <= spread_of(a, b, c, spans) <= 1e37
  claim 0.99999981 * (spread_of(a, b, c, spans) + 9e-17) <= F64(reach) + 1e-43

  total_is_large(
    [a.abs(), b.abs(), c.abs()],
    [spans[0].size(), spans[1].size(), spans[2].size()],
    floor,
  )
}

proof fn step_spreads_little(step: Step, span: Span) {
  require step.is_sound(), 0.0 <= span.size() <= 1e9, 0.0 <= span.length() <= 1e9

  claim step.u.abs() <= 1e26, step.v.abs() <= 1e26
  claim F64(step.u).abs() * F64(span.size()) + F64(step.v).abs() * F64(span.size())
    <= 1.0015 * (step.weight * F64(span.length())) + 1e-23

  prove span.size() <= span.length()

  spread_is_small(
    F64(step.u).abs(),
    F64(step.v).abs(),
    step.weight,
    F64(span.size()),
    F64(span.length()),
  )
}

proof fn spread_is_small(u: F64, v: F64, weight: F64, size: F64, length: F64) {
  require 0.0 <= u <= 1e26,
    0.0 <= v <= 1e26,
    0.0 <= weight <= 1.9e25,
    u + v <= 1.001 * weight + 1e-33,
    0.0 <= size <= length,
    length <= 1e9

  claim u * size + v * size <= 1.0015 * (weight * length) + 1e-23
}

proof fn spreads_add(u: [F64; 3], v: [F64; 3], bulk: [F64; 4]) {
  require every i in 0..4 { 0.0 <= bulk[i] <= 1e36 }
  require every i in 0..3 {
    0.0 <= u[i] <= 1e36 and 0.0 <= v[i] <= 1e36 and u[i] + v[i] <= 1.0015 * bulk[i] + 1e-23
  }

  claim (u[0] + u[1] + u[2]) + (v[0] + v[1] + v[2])
    <= 1.002 * (bulk[0] + bulk[1] + bulk[2] + bulk[3]) + 1e-20
}

proof fn radii_are_wide(spreads: (F64, F64), bulk: F64, reaches: (F32, F32), errors: (F32, F32)) {
  require 0.0 <= spreads.0 <= 1e37, 0.0 <= spreads.1 <= 1e37, 0.0 <= bulk <= 1e37
  require 0.0 <= reaches.0 <= 2e36,
    0.0 <= reaches.1 <= 2e36,
    0.0 <= errors.0 <= 2e36,
    0.0 <= errors.1 <= 2e36
  require spreads.0 + spreads.1 <= 1.002 * bulk + 1e-20
  require 0.99999981 * (spreads.0 + 9e-17) <= F64(reaches.0) + 1e-43,
    0.99999981 * (spreads.1 + 9e-17) <= F64(reaches.1) + 1e-43
  require 1.8e-6 * bulk <= F64(errors.0) + F64(errors.1) + 1e-20

  claim 1.0000001 * (spreads.0 + spreads.1) + 1.25e-6 * bulk + 5e-17
    <= F64(reaches.0 + errors.0) + F64(reaches.1 + errors.1)
}

proof fn error_scales(u: F32, v: F32, weight: F64, exact: F64, x: F32) {
  require allow_for(u, v, weight),
    0.0 <= x <= 1e19,
    0.0 <= exact <= 1e19,
    0.999 * exact <= F64(x) + 1e-33

  claim 1.89e-6 * (weight * exact) <= F64(u * x) + F64(v * x) + 1e-22
}

proof fn errors_total(u: [F32; 4], v: [F32; 4], parts: [F64; 4], bulk: F64) {
  require every j in 0..4 {
    0.0 <= u[j] <= 1e30
      and 0.0 <= v[j] <= 1e30
      and 0.0 <= parts[j] <= 1e36
      and 1.89e-6 * parts[j] <= F64(u[j]) + F64(v[j]) + 1e-22
  }

  require 0.0 <= bulk <= 1e37, bulk <= 1.0001 * (parts[0] + parts[1] + parts[2] + parts[3]) + 1e-30

  claim cover(((u[0] + u[1]) + (u[2] + u[3]), (v[0] + v[1]) + (v[2] + v[3])), bulk)
  claim cover(((u[1] + u[2]) + (u[3] + u[0]), (v[3] + v[0]) + (v[1] + v[2])), bulk)
}

proof fn grows(x: F64) {
  require 0.0 <= x <= 1e37

  claim x <= 1.0001 * x + 1e-30
}

spec fn sizes_in(c: [F32; 4]) -> [F64; 4] {
  [F64(c[0]).abs(), F64(c[1]).abs(), F64(c[2]).abs(), F64(c[3]).abs()]
}

// Each of the camera's weights meets each of the placement's numbers once, in either order.
proof fn weights_regroup(m: [F64; 4], p: [[F64; 4]; 4], r: [F64; 3]) {
  require every j in 0..4 {
    0.0 <= m[j] <= 4e15 and every i in 0..4 { 0.0 <= p[i][j] <= 1.1e9 }
  }

  require every i in 0..3 { 0.0 <= r[i] <= 1e9 }

  claim (m[0] * p[0][0] + m[1] * p[0][1] + m[2] * p[0][2] + m[3] * p[0][3]) * r[0]
      + (m[0] * p[1][0] + m[1] * p[1][1] + m[2] * p[1][2] + m[3] * p[1][3]) * r[1]
      + (m[0] * p[2][0] + m[1] * p[2][1] + m[2] * p[2][2] + m[3] * p[2][3]) * r[2]
      + 2.0 * (m[0] * p[3][0] + m[1] * p[3][1] + m[2] * p[3][2] + m[3] * p[3][3])
    <= 1.0001 * (
      m[0] * (p[0][0] * r[0] + p[1][0] * r[1] + p[2][0] * r[2] + 2.0 * p[3][0])
        + m[1] * (p[0][1] * r[0] + p[1][1] * r[1] + p[2][1] * r[2] + 2.0 * p[3][1])
        + m[2] * (p[0][2] * r[0] + p[1][2] * r[1] + p[2][2] * r[2] + 2.0 * p[3][2])
        + m[3] * (p[0][3] * r[0] + p[1][3] * r[1] + p[2][3] * r[2] + 2.0 * p[3][3])
    ) + 1e-30
}

proof fn parts_are_large(a: [F64; 4], b: [F64; 4], total: F64) {
  require every i in 0..4 {
    0.0 <= a[i] <= 1e19 and 0.0 <= b[i] <= 1e19 and 0.9998 * a[i] <= b[i] + 2e-34
  }

  require 0.0 <= total <= 1e37, 0.99999981 * (b[0] + b[1] + b[2] + b[3]) <= total + 1e-43

  claim 0.999 * (a[0] + a[1] + a[2] + a[3]) <= total + 1e-33
}

proof fn scaled_up(a: F64, b: F64, x: F64) {
  require 0.0 <= a <= 2e9, 0.0 <= b <= 2e9, 0.0 <= x <= 1e9, 0.9999 * a <= b + 1e-43

  claim 0.9998 * (a * x) <= b * x + 2e-34
}
