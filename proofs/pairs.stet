// Follows the rounding in two F32s that go through the same products and sums, and whose difference
// stands for a number in F64. One F32 operation is off by under 6e-8 of its result, or 1e-45 if it
// underflows. Each bound here has a little more, since the claims' own floats round too.
//
// The prover needs a range for each number, and does best when a lemma has either a few signed
// numbers or only sizes. That's why there are so many small ones.

// `u - v` is within `error` of `exact`, and `size` is as large as either side of that.
pub spec data Pair { u: F32, v: F32, exact: F64, size: F64, error: F64 }

pub spec fn Pair.miss(self) -> F64 { F64(@u) - F64(@v) - @exact }

pub spec fn Pair.is_sound(self) -> Bool {
  @u.abs() <= 1e37
    and @v.abs() <= 1e37
    and @exact.abs() <= 1e37
    and 0.0 <= @size <= 1e37
    and 0.0 <= @error <= 1e37
    and F64(@u).abs() + F64(@v).abs() <= @size
    and @exact.abs() <= @size
    and @miss().abs() <= @error
}

pub spec fn Pair.is_below(self, limit: F64) -> Bool {
  @is_sound() and @size <= limit and @error <= limit
}

pub spec fn Pair.times(self, x: F32) -> Pair {
  Pair {
    u: @u * x,
    v: @v * x,
    exact: @exact * F64(x),
    size: 1.00001 * (@size * F64(x).abs()) + 1e-42,
    error: 1.00001 * (@error * F64(x).abs()) + 8e-8 * (@size * F64(x).abs()) + 1e-42,
  }
}

pub proof fn times_is_sound(pair: Pair, x: F32) {
  require pair.is_below(2e25), x.abs() <= 1e10

  claim pair.times(x).is_sound()

  (size, error) = (pair.size * F64(x).abs(), pair.error * F64(x).abs())
  prove pair.u.abs() <= 1e26, pair.v.abs() <= 1e26, pair.exact.abs() <= 1e26
  parts_scale(F64(pair.u).abs(), F64(pair.v).abs(), pair.size, F64(x).abs())
  prove pair.exact.abs() * F64(x).abs() <= size
  product_rounds(pair.u, pair.v, pair.exact, x)
  prove F64(pair.u * x).abs() + F64(pair.v * x).abs() <= pair.times(x).size
  prove pair.times(x).exact.abs() <= pair.times(x).size by {
    product_size(pair.exact, F64(x), pair.size)
  }

  prove 7e-8 * (F64(pair.u).abs() * F64(x).abs() + F64(pair.v).abs() * F64(x).abs())
        + 1e-14 * (pair.exact.abs() * F64(x).abs())
        + 1e-44
      <= 7.1e-8 * size + 2e-44 by {
    rounding_fits(
      F64(pair.u).abs() * F64(x).abs() + F64(pair.v).abs() * F64(x).abs(),
      pair.exact.abs() * F64(x).abs(),
      size,
    )
  }

  prove 1.000000001 * ((7.1e-8 * size + 2e-44) + (1.000000001 * error + 1e-44)) + 1e-44
      <= pair.times(x).error by {
    product_has_room(size, error)
  }

  product_size(pair.miss(), F64(x), pair.error)
  triangle(
    pair.times(x).miss(),
    pair.miss() * F64(x),
    7.1e-8 * size + 2e-44,
    1.000000001 * error + 1e-44,
  )
}

pub spec fn Pair.plus(self, other: Pair) -> Pair {
  Pair {
    u: @u + other.u,
    v: @v + other.v,
    exact: @exact + other.exact,
    size: 1.00001 * (@size + other.size) + 1e-42,
    error: 1.000000003 * (@error + other.error) + 1.5e-7 * (@size + other.size) + 1e-39,
  }
}

pub proof fn plus_is_sound(a: Pair, b: Pair) {
  require a.is_below(4e36), b.is_below(4e36)

  claim a.plus(b).is_sound()

  prove a.plus(b).exact.abs() <= a.plus(b).size by { sum_size(a.exact, b.exact, a.size, b.size) }

  sizes_add(a, b)
  errors_add(a, b)
}

// Four terms, added in pairs. `exact` may add them in another order, and `slack` is for underflow.
pub spec fn total(a: Pair, b: Pair, c: Pair, d: Pair, exact: F64, slack: F64) -> Pair {
  size = a.size + b.size + c.size + d.size
  Pair {
    u: (a.u + b.u) + (c.u + d.u),
    v: (a.v + b.v) + (c.v + d.v),
    exact,
    size: 1.0001 * size + 3.0 * slack,
    error: 1.00000001 * (a.error + b.error + c.error + d.error) + 3.1e-7 * size + 3.0 * slack,
  }
}

pub spec fn is_sum_of(a: F64, b: F64, c: F64, d: F64, sum: F64, slack: F64) -> Bool {
  size = a.abs() + b.abs() + c.abs() + d.abs()
  (((a + b) + (c + d)) - sum).abs() <= 1e-14 * size + slack and sum.abs() <= 1.000001 * size + slack
}

pub proof fn total_is_sound(a: Pair, b: Pair, c: Pair, d: Pair, exact: F64, slack: F64) {
  require a.is_below(1e36), b.is_below(1e36), c.is_below(1e36), d.is_below(1e36)
  require 1e-37 <= slack <= 1.0, is_sum_of(a.exact, b.exact, c.exact, d.exact, exact, slack)

  claim total(a, b, c, d, exact, slack).is_sound()

  (sum, whole) = (a.plus(b).plus(c.plus(d)), total(a, b, c, d, exact, slack))
  size = a.size + b.size + c.size + d.size
  gap = 2e-14 * size + 2.0 * slack
  prove a.exact.abs() + b.exact.abs() + c.exact.abs() + d.exact.abs() <= 1.000001 * size + 1e-44
  prove sum.size <= whole.size,
    1.000000001 * (sum.error + gap) + 1e-11 * whole.size + 1e-39 <= whole.error
  prove 1e-14 * (a.exact.abs() + b.exact.abs() + c.exact.abs() + d.exact.abs()) + slack <= gap
  prove (sum.exact - exact).abs() <= gap
  prove exact.abs() <= whole.size
  plus_is_sound(a, b)
  plus_is_sound(c, d)
  plus_is_sound(a.plus(b), c.plus(d))
  retarget(sum, whole, gap)
}

// The same two F32s may stand for another number that's near the first.
pub proof fn retarget(from: Pair, to: Pair, gap: F64) {
  require from.is_sound(), identical(to.u, from.u), identical(to.v, from.v)
  require to.exact.abs() <= to.size,
    from.size <= to.size,
    0.0 <= to.size <= 1e37,
    0.0 <= gap <= 1e37,
    0.0 <= to.error <= 1e37
  require (from.exact - to.exact).abs() <= gap,
    1.000000001 * (from.error + gap) + 1e-11 * to.size + 1e-39 <= to.error

  claim to.is_sound()

  prove to.exact.abs() <= 1e37
  prove (F64(to.u) - F64(to.v)).abs() <= 1.000001 * (F64(to.u).abs() + F64(to.v).abs()) + 1e-44
  prove (F64(to.u) - F64(to.v)).abs() <= 2.0 * to.size + 1e-44, from.exact.abs() <= to.size
  prove (F64(to.u) - F64(to.v) - from.exact).abs() <= from.error

  through(F64(to.u) - F64(to.v), from.exact, to.exact, from.error, gap, to.size)
}

// If the ranges around `u` and `v` are wide enough and don't meet, their order gives the sign.
pub proof fn sign_is_known(pair: Pair, around_u: F32, around_v: F32) {
  require pair.is_sound(), 0.0 <= around_u <= 1e37, 0.0 <= around_v <= 1e37
  require pair.error + 7e-8 * pair.size + 1e-30 <= 0.99999993 * (F64(around_u) + F64(around_v))

  claim if pair.u - around_u > pair.v + around_v { pair.exact > 0.0 } by {
    cases pair.u >= 0.0, pair.v >= 0.0
  }

  claim if pair.v - around_v > pair.u + around_u { pair.exact < 0.0 } by {
    cases pair.u >= 0.0, pair.v >= 0.0
  }
}

pub proof fn triangle(a: F64, b: F64, gap: F64, size: F64) {
  require a.abs() <= 1e40, b.abs() <= 1e40, 0.0 <= gap <= 1e40, 0.0 <= size <= 1e40
  require (a - b).abs() <= gap, b.abs() <= size

  claim a.abs() <= 1.000000001 * (gap + size) + 1e-44
}

proof fn through(a: F64, b: F64, c: F64, first: F64, second: F64, size: F64) {
  require a.abs() <= 1e38,
    b.abs() <= 1e38,
    c.abs() <= 1e38,
    0.0 <= first <= 1e38,
    0.0 <= second <= 1e38,
    0.0 <= size <= 1e38
  require (a - b).abs() <= first,
    (b - c).abs() <= second,
    a.abs() <= 2.0 * size + 1e-44,
    b.abs() <= size,
    c.abs() <= size

  claim (a - c).abs() <= 1.000000001 * (first + second) + 1e-11 * size + 1e-39

  prove 1e-12 * (a.abs() + b.abs() + c.abs()) + 1e-40 <= 5e-12 * size + 2e-40
  prove (a - b).abs() + (b - c).abs() <= first + second
  prove (a - c).abs()
      <= (a - b).abs() + (b - c).abs() + (1e-12 * (a.abs() + b.abs() + c.abs()) + 1e-40) by {
    cases a >= 0.0, b >= 0.0, c >= 0.0
  }

  prove (a - c).abs() <= first + second + (5e-12 * size + 2e-40)
  prove first + second + (5e-12 * size + 2e-40)
    <= 1.000000001 * (first + second) + 1e-11 * size + 1e-39
}

pub proof fn product_size(a: F64, x: F64, size: F64) {
  require a.abs() <= size, 0.0 <= size <= 1e27, a.abs() <= 1e27, x.abs() <= 1e10

  claim (a * x).abs() <= 1.000000001 * (size * x.abs()) + 1e-44
}

proof fn sum_size(a: F64, b: F64, m: F64, n: F64) {
  require a.abs() <= m,
    b.abs() <= n,
    0.0 <= m <= 1e38,
    0.0 <= n <= 1e38,
    a.abs() <= 1e38,
    b.abs() <= 1e38

  claim (a + b).abs() <= 1.000000001 * (m + n) + 1e-44
}

pub proof fn parts_scale(a: F64, b: F64, size: F64, x: F64) {
  require 0.0 <= a <= 1e27, 0.0 <= b <= 1e27, a + b <= size, 0.0 <= size <= 1e27, 0.0 <= x <= 1e10

  claim a * x + b * x <= 1.000001 * (size * x) + 1e-44

  prove (a + b) * x <= size * x
}

proof fn product_rounds(u: F32, v: F32, exact: F64, x: F32) {
  require u.abs() <= 1e26, v.abs() <= 1e26, exact.abs() <= 1e26, x.abs() <= 1e10

  spec size = F64(u).abs() * F64(x).abs() + F64(v).abs() * F64(x).abs()
  claim ((F64(u * x) - F64(v * x) - exact * F64(x)) - (F64(u) - F64(v) - exact) * F64(x)).abs()
    <= 7e-8 * size + 1e-14 * (exact.abs() * F64(x).abs()) + 1e-44
  claim F64(u * x).abs() + F64(v * x).abs() <= 1.000001 * size + 1e-44
}

proof fn rounding_fits(parts: F64, exact: F64, size: F64) {
  require 0.0 <= parts <= 1e38,
    0.0 <= exact <= 1e38,
    0.0 <= size <= 1e38,
    parts <= 1.000001 * size + 1e-44,
    exact <= size

  claim 7e-8 * parts + 1e-14 * exact + 1e-44 <= 7.1e-8 * size + 2e-44
}

proof fn product_has_room(size: F64, error: F64) {
  require 0.0 <= size <= 1e38, 0.0 <= error <= 1e38

  claim 1.000000001 * ((7.1e-8 * size + 2e-44) + (1.000000001 * error + 1e-44)) + 1e-44
    <= 1.00001 * error + 8e-8 * size + 1e-42
}

proof fn sum_rounds(u: F32, v: F32, x: F64, s: F32, t: F32, y: F64) {
  require u.abs() <= 1e37,
    v.abs() <= 1e37,
    x.abs() <= 1e37,
    s.abs() <= 1e37,
    t.abs() <= 1e37,
    y.abs() <= 1e37

  claim (
    (F64(u + s) - F64(v + t) - (x + y)) - ((F64(u) - F64(v) - x) + (F64(s) - F64(t) - y))
  ).abs()
      <= 7e-8 * (F64(u).abs() + F64(v).abs() + F64(s).abs() + F64(t).abs() + x.abs() + y.abs())
        + 1e-40 by {
    cases u >= 0.0, v >= 0.0, s >= 0.0, t >= 0.0
  }
}

proof fn sizes_add(a: Pair, b: Pair) {
  require a.is_below(4e36), b.is_below(4e36)

  claim F64(a.u + b.u).abs() + F64(a.v + b.v).abs() <= a.plus(b).size

  prove F64(a.u + b.u).abs() <= 1.000001 * (F64(a.u).abs() + F64(b.u).abs()) + 1e-44
  prove F64(a.v + b.v).abs() <= 1.000001 * (F64(a.v).abs() + F64(b.v).abs()) + 1e-44
}

proof fn errors_add(a: Pair, b: Pair) {
  require a.is_below(4e36), b.is_below(4e36)

  claim a.plus(b).miss().abs() <= a.plus(b).error

  (gap, size) = (1.41e-7 * (a.size + b.size) + 2e-40, 1.000000001 * (a.error + b.error) + 1e-44)
  prove 7e-8 * (
    F64(a.u).abs() + F64(a.v).abs() + F64(b.u).abs() + F64(b.v).abs() + a.exact.abs()
      + b.exact.abs()
  ) + 1e-40 <= gap
  prove 1.000000001 * (gap + size) + 1e-44 <= a.plus(b).error
  sum_rounds(a.u, a.v, a.exact, b.u, b.v, b.exact)
  sum_size(a.miss(), b.miss(), a.error, b.error)
  triangle(a.plus(b).miss(), a.miss() + b.miss(), gap, size)
}
