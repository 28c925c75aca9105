const step = 1.0 / F64(far_depth)

// The tile has no guarantee, and the blocker overlaps a part of its mask.
fn discards(partial: Depth, depth: Depth) -> Bool {
  should_discard(Tile { mask: 0b011, partial, guaranteed: far_depth }, 0b110, depth, depth)
}

test "only a rough blocker's depths are marked, and never past the far plane" {
  expect Mark.for_doubt(256.0 * step).apply(640, far_depth) == 640
  rough = Mark.for_doubt(257.0 * step)
  expect rough.apply(640, far_depth) == 703
  expect rough.apply(far_depth, far_depth) == far_depth
}

test "a pixel is left bare only for a gap that rounding can't explain" {
  partial: Depth = far_depth - 10
  expect not discards(partial, partial - 1024)
  expect discards(partial, partial - 1025)
}

test "one depth in 64 is taken to be rough, and keeps its coverage" {
  ending = each(0..64)
  expect discards(i32(far_depth - 128 + ending), 20) == (ending != 63)
}
