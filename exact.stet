// Arithmetic that gives NaN wherever an F64 would be rounded, so any other answer is exact.

// The total of each factor times its number.
pub inline fn dot(factors: [F64; 4], numbers: [F32; 4]) -> F64 {
  var total = product(factors[0], numbers[0])
  for i in 1..4 { total = sum(total, product(factors[i], numbers[i])) }
  total
}

// Taking the larger number off the rounded sum is always exact, and so shows what was lost.
pub inline fn sum(a: F64, b: F64) -> F64 {
  total = a + b
  if (total - a == b) & (total - b == a) { total } else { F64.nan() }
}

// An F32 has 24 bits, so its product with 29 bits of an F64 is exact. A factor of 0 makes up for
// any rounding in the other. Products of a few F32s are too near to 1 to underflow.
inline fn product(a: F64, b: F32) -> F64 {
  high = F64.from_bits(a.bits() & ~u64(0xff_ffff))
  if b == 0.0 { 0.0 } else { sum(high * F64(b), (a - high) * F64(b)) }
}
