// Goes from a box's center to its corners. If the ranges around the two lanes at the center are
// wide enough and don't meet, then the exact test finds every corner on one side of the near plane.
import ./pairs {
  Pair, is_sum_of, plus_is_sound, product_size, retarget, sign_is_known, times_is_sound, total,
  total_is_sound, triangle,
}
import ./steps { Step }

// A box's ends along one axis, and what estimate.stet's Axes works out from them.
pub spec data Span { low: F32, high: F32 }

pub spec fn Span.sum(self) -> F32 { @low + @high }

pub spec fn Span.size(self) -> F32 { (@high - @low).abs() }

pub spec fn Span.length(self) -> F32 { @size() + @sum().abs() }

pub spec fn Span.ends_at(self, end: F32) -> Bool { identical(end, @low) or identical(end, @high) }

pub spec fn are_small(spans: [Span; 3]) -> Bool {
  every i in 0..3 {
    0.0 <= spans[i].size() <= 1e9 and 0.0 <= spans[i].length() <= 1e9
  }
}

// Twice a lane's value at the box's center, from its steps along three axes and its origin.
pub spec fn center_of(a: F32, b: F32, c: F32, d: F32, spans: [Span; 3]) -> F32 {
  (a * spans[0].sum() + b * spans[1].sum()) + (c * spans[2].sum() + (d + d))
}

// Twice the most that a lane moves from there to a corner.
pub spec fn spread_of(a: F32, b: F32, c: F32, spans: [Span; 3]) -> F64 {
  F64(a).abs() * F64(spans[0].size())
    + F64(b).abs() * F64(spans[1].size())
    + F64(c).abs() * F64(spans[2].size())
}

// Twice the total size of the terms at a corner.
pub spec fn bulk_of(a: F64, b: F64, c: F64, d: F64, spans: [Span; 3]) -> F64 {
  a * F64(spans[0].length()) + b * F64(spans[1].length()) + c * F64(spans[2].length()) + 2.0 * d
}

pub spec fn are_wide_enough(
  a: Step,
  b: Step,
  c: Step,
  d: Step,
  spans: [Span; 3],
  around_u: F32,
  around_v: F32,
) -> Bool {
  0.0 <= around_u <= 1e37
    and 0.0 <= around_v <= 1e37
    and 1.0000001 * (spread_of(a.u, b.u, c.u, spans) + spread_of(a.v, b.v, c.v, spans))
        + 1.25e-6 * bulk_of(a.weight, b.weight, c.weight, d.weight, spans)
        + 5e-17
      <= F64(around_u) + F64(around_v)
}

pub proof fn corner_has_sign(
  a: Step,
  b: Step,
  c: Step,
  d: Step,
  spans: [Span; 3],
  x: F32,
  y: F32,
  z: F32,
  around_u: F32,
  around_v: F32,
) {
  require a.is_sound(), b.is_sound(), c.is_sound(), d.is_sound(), are_small(spans)
  require spans[0].ends_at(x), spans[1].ends_at(y), spans[2].ends_at(z)
  require are_wide_enough(a, b, c, d, spans, around_u, around_v)

  spec (u, v) = (center_of(a.u, b.u, c.u, d.u, spans), center_of(a.v, b.v, c.v, d.v, spans))

  spec value = a.exact * F64(x) + b.exact * F64(y) + c.exact * F64(z) + d.exact

  claim if u - around_u > v + around_v { value > 0.0 }
  claim if v - around_v > u + around_u { value < 0.0 }

  (p, q, r, s) = (term(a, spans[0], x), term(b, spans[1], y), term(c, spans[2], z), origin_term(d))
  term_is_sound(a, spans[0], x)
  term_is_sound(b, spans[1], y)
  term_is_sound(c, spans[2], z)
  origin_is_sound(d)
  doubled_sums_agree(a.exact * F64(x), b.exact * F64(y), c.exact * F64(z), d.exact)
  total_is_sound(p, q, r, s, 2.0 * value, 1e-21)
  total_has_room(a, b, c, d, spans, x, y, z, 2.0 * value, around_u, around_v)
  sign_is_known(total(p, q, r, s, 2.0 * value, 1e-21), around_u, around_v)
}

// One axis's part of the center, standing for its part of a corner.
spec fn term(step: Step, span: Span, end: F32) -> Pair {
  (u, v, z, weight, sum, size) = (step.u, step.v, step.exact, step.weight, span.sum(), span.size())
  bulk = weight * F64(size + sum.abs())
  Pair {
    u: u * sum,
    v: v * sum,
    exact: 2.0 * (z * F64(end)),
    size: 1.002 * bulk + 1e-17,
    error: 1.00000001 * (F64(u).abs() * F64(size) + F64(v).abs() * F64(size))
      + 8.5e-7 * bulk
      + 1e-17,
  }
}

proof fn term_is_sound(step: Step, span: Span, end: F32) {
  require step.is_sound(), span.length() <= 1e9, span.ends_at(end)

  claim term(step, span, end).is_below(1e36)

  (u, v, z, weight, sum, size) = (step.u, step.v, step.exact, step.weight, span.sum(), span.size())
  (before, length) = (step.pair(), F64(span.length()))
  most = 1.000000001 * (F64(u).abs() + F64(v).abs() + before.error) + 1e-44
  reach = F64(size) + 2.1e-7 * length + 1e-43
  gap = 1.000000003 * (most * reach)
    + 2e-14 * (most * F64(sum).abs() + most * F64(end).abs())
    + 1e-42
  prove u.abs() <= 1e26, v.abs() <= 1e26, z.abs() <= 1e26, 0.0 <= length <= 1e9
  end_is_near_middle(span.low, span.high, end)
  term_has_room(
    F64(u).abs(),
    F64(v).abs(),
    weight,
    F64(size),
    F64(sum).abs(),
    F64(end).abs(),
    length,
  )
  exact_size(before)
  move_to_end(z, F64(sum), F64(end), most, reach)
  product_size(z, F64(end), before.size)
  prove (2.0 * (z * F64(end))).abs()
      <= 2.0 * (1.000000001 * (before.size * F64(end).abs()) + 1e-44) by {
    cases z * F64(end) >= 0.0
  }

  times_is_sound(before, sum)
  retarget(before.times(sum), term(step, span, end), gap)
}

spec fn origin_term(step: Step) -> Pair {
  Pair {
    u: step.u + step.u,
    v: step.v + step.v,
    exact: 2.0 * step.exact,
    size: 1.002 * (2.0 * step.weight) + 1e-17,
    error: 8.5e-7 * (2.0 * step.weight) + 1e-17,
  }
}

proof fn origin_is_sound(step: Step) {
  require step.is_sound()

  claim origin_term(step).is_below(1e36)

  twice = step.pair().plus(step.pair())
  gap = 1e-14 * step.pair().size + 1e-44
  prove (twice.exact - 2.0 * step.exact).abs() <= 1e-14 * step.exact.abs() + 1e-44
  prove 1e-14 * step.exact.abs() + 1e-44 <= gap
  prove (2.0 * step.exact).abs() <= 2.00001 * step.exact.abs() + 1e-44
  prove (2.0 * step.exact).abs() <= origin_term(step).size
  plus_is_sound(step.pair(), step.pair())
  retarget(twice, origin_term(step), gap)
}

proof fn end_is_near_middle(low: F32, high: F32, end: F32) {
  spec (sum, size) = (low + high, (high - low).abs())

  require size + sum.abs() <= 1e9, identical(end, low) or identical(end, high)

  claim end.abs() <= 2e9, sum.abs() <= 1e9, 0.0 <= size <= 1e9
  claim (F64(sum) - 2.0 * F64(end)).abs() <= F64(size) + 2.1e-7 * F64(size + sum.abs()) + 1e-43
  claim 2.0 * F64(end).abs() <= 1.00001 * F64(size + sum.abs()) + 1e-43
  claim F64(size) + F64(sum).abs() <= 1.000001 * F64(size + sum.abs()) + 2e-44

  prove sum.abs() <= 1e9, 0.0 <= size <= 1e9
  prove low.abs() <= 2e9, high.abs() <= 2e9
  ends_are_near_middle(low, high)
  prove F64(size) + F64(sum).abs() <= 1.000001 * F64(size + sum.abs()) + 2e-44
}

proof fn ends_are_near_middle(low: F32, high: F32) {
  require low.abs() <= 2e9, high.abs() <= 2e9

  spec (sum, size) = (F64(low + high), F64((high - low).abs()))
  claim (sum - 2.0 * F64(low)).abs() <= size + 2e-7 * (F64(low).abs() + F64(high).abs()) + 2e-44
  claim (sum - 2.0 * F64(high)).abs() <= size + 2e-7 * (F64(low).abs() + F64(high).abs()) + 2e-44
  claim 2.0 * F64(low).abs() <= 1.000001 * (size + sum.abs()) + 2e-44
  claim 2.0 * F64(high).abs() <= 1.000001 * (size + sum.abs()) + 2e-44
}

proof fn move_to_end(z: F64, sum: F64, end: F64, size: F64, reach: F64) {
  require z.abs() <= 1e26,
    sum.abs() <= 1e10,
    end.abs() <= 2e9,
    z.abs() <= size,
    0.0 <= size <= 1e27,
    0.0 <= reach <= 1e10
  require (sum - 2.0 * end).abs() <= reach

  claim (z * sum - 2.0 * (z * end)).abs()
    <= 1.000000003 * (size * reach) + 2e-14 * (size * sum.abs() + size * end.abs()) + 1e-42

  slack = 1e-14 * (z.abs() * sum.abs() + z.abs() * end.abs()) + 1e-44
  prove ((z * sum - 2.0 * (z * end)) - z * (sum - 2.0 * end)).abs() <= slack
  prove z.abs() * sum.abs() <= size * sum.abs(), z.abs() * end.abs() <= size * end.abs()
  prove (z * (sum - 2.0 * end)).abs() <= 1.000000001 * (size * reach) + 1e-44
  triangle(
    z * sum - 2.0 * (z * end),
    z * (sum - 2.0 * end),
    slack,
    1.000000001 * (size * reach) + 1e-44,
  )
}

proof fn exact_size(pair: Pair) {
  require pair.is_sound()

  claim pair.exact.abs()
    <= 1.000000001 * (F64(pair.u).abs() + F64(pair.v).abs() + pair.error) + 1e-44
}

// The arithmetic of `term_is_sound`, on sizes alone.
proof fn term_has_room(u: F64, v: F64, weight: F64, size: F64, sum: F64, end: F64, length: F64) {
  require 0.0 <= u <= 1e26,
    0.0 <= v <= 1e26,
    0.0 <= weight <= 1.9e25,
    u + v <= 1.001 * weight + 1e-33
  require 0.0 <= size <= 1e9, 0.0 <= sum <= 1e9, 0.0 <= end <= 2e9, 0.0 <= length <= 1e9
  require size + sum <= 1.000001 * length + 2e-44, 2.0 * end <= 1.00001 * length + 1e-43

  spec (most, error) = (1.001 * weight + 1e-33, 5e-7 * weight + 1e-33)

  spec z = 1.000000001 * (u + v + error) + 1e-44
  spec gap =
    1.000000003 * (z * (size + 2.1e-7 * length + 1e-43)) + 2e-14 * (z * sum + z * end) + 1e-42
  spec whole = 1.002 * (weight * length) + 1e-17

  claim 1.00001 * (most * sum) + 1e-42 <= whole
  claim 2.0 * (1.000000001 * (most * end) + 1e-44) <= whole
  claim 1.000000001 * (1.00001 * (error * sum) + 8e-8 * (most * sum) + 1e-42 + gap)
      + 1e-11 * whole
      + 1e-39
    <= 1.00000001 * (u * size + v * size) + 8.5e-7 * (weight * length) + 1e-17
}

proof fn doubled_sums_agree(a: F64, b: F64, c: F64, d: F64) {
  require a.abs() <= 1e37, b.abs() <= 1e37, c.abs() <= 1e37, d.abs() <= 1e37

  claim is_sum_of(2.0 * a, 2.0 * b, 2.0 * c, 2.0 * d, 2.0 * (a + b + c + d), 1e-21)

  size = a.abs() + b.abs() + c.abs() + d.abs()
  doubled = (2.0 * a).abs() + (2.0 * b).abs() + (2.0 * c).abs() + (2.0 * d).abs()
  prove 1.9999998 * size <= doubled + 1e-43 by { cases a >= 0.0, b >= 0.0, c >= 0.0, d >= 0.0 }
  prove 1e-14 * size + 1e-22 <= 1e-14 * doubled + 1e-21
  prove 2.0000001 * size + 1e-42 <= 1.000001 * doubled + 1e-21
  doubling_rounds(a, b, c, d)
}

proof fn doubling_rounds(a: F64, b: F64, c: F64, d: F64) {
  require a.abs() <= 1e37, b.abs() <= 1e37, c.abs() <= 1e37, d.abs() <= 1e37

  spec size = a.abs() + b.abs() + c.abs() + d.abs()
  claim (((2.0 * a + 2.0 * b) + (2.0 * c + 2.0 * d)) - 2.0 * (a + b + c + d)).abs()
    <= 1e-14 * size + 1e-22
  claim (2.0 * (a + b + c + d)).abs() <= 2.0000001 * size + 1e-42
}

proof fn total_has_room(
  a: Step,
  b: Step,
  c: Step,
  d: Step,
  spans: [Span; 3],
  x: F32,
  y: F32,
  z: F32,
  exact: F64,
  around_u: F32,
  around_v: F32,
) {
  require are_small(spans), are_wide_enough(a, b, c, d, spans, around_u, around_v)
  require a.u.abs() <= 1e26,
    b.u.abs() <= 1e26,
    c.u.abs() <= 1e26,
    a.v.abs() <= 1e26,
    b.v.abs() <= 1e26,
    c.v.abs() <= 1e26
  require 0.0 <= a.weight <= 1.9e25,
    0.0 <= b.weight <= 1.9e25,
    0.0 <= c.weight <= 1.9e25,
    0.0 <= d.weight <= 1.9e25

  spec whole = total(
    term(a, spans[0], x),
    term(b, spans[1], y),
    term(c, spans[2], z),
    origin_term(d),
    exact,
    1e-21,
  )
  claim whole.error + 7e-8 * whole.size + 1e-30 <= 0.99999993 * (F64(around_u) + F64(around_v))

  (sizes, lengths) = (
    [F64(spans[0].size()), F64(spans[1].size()), F64(spans[2].size())],
    [F64(spans[0].length()), F64(spans[1].length()), F64(spans[2].length())],
  )
  terms_have_room(
    [F64(a.u).abs() * sizes[0], F64(b.u).abs() * sizes[1], F64(c.u).abs() * sizes[2]],
    [F64(a.v).abs() * sizes[0], F64(b.v).abs() * sizes[1], F64(c.v).abs() * sizes[2]],
    [a.weight * lengths[0], b.weight * lengths[1], c.weight * lengths[2], 2.0 * d.weight],
    F64(around_u) + F64(around_v),
  )
}

proof fn terms_have_room(u: [F64; 3], v: [F64; 3], bulk: [F64; 4], around: F64) {
  require every i in 0..3 { 0.0 <= u[i] <= 1e36 and 0.0 <= v[i] <= 1e36 }
  require every i in 0..4 { 0.0 <= bulk[i] <= 1e36 }
  require 0.0 <= around <= 1e38
  require 1.0000001 * ((u[0] + u[1] + u[2]) + (v[0] + v[1] + v[2]))
      + 1.25e-6 * (bulk[0] + bulk[1] + bulk[2] + bulk[3])
      + 5e-17
    <= around

  spec size = (1.002 * bulk[0] + 1e-17)
    + (1.002 * bulk[1] + 1e-17)
    + (1.002 * bulk[2] + 1e-17)
    + (1.002 * bulk[3] + 1e-17)

  spec error = (1.00000001 * (u[0] + v[0]) + 8.5e-7 * bulk[0] + 1e-17)
    + (1.00000001 * (u[1] + v[1]) + 8.5e-7 * bulk[1] + 1e-17)
    + (1.00000001 * (u[2] + v[2]) + 8.5e-7 * bulk[2] + 1e-17)
    + (8.5e-7 * bulk[3] + 1e-17)

  claim (1.00000001 * error + 3.1e-7 * size + 3.0 * 1e-21)
      + 7e-8 * (1.0001 * size + 3.0 * 1e-21)
      + 1e-30
    <= 0.99999993 * around
}
