// Picks one of two floats. Unlike `min` and `max`, these take one instruction. If either number is
// NaN, they return `b`.

pub inline fn lesser(a: F64, b: F64) -> F64 {
  if a < b { a } else { b }
}

pub inline fn greater(a: F64, b: F64) -> F64 {
  if a > b { a } else { b }
}
