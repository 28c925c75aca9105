const top: u32 = 0x0000_ffff
const bottom: u32 = 0xffff_0000
const first_row: u32 = 0x0000_00ff
const last_row: u32 = 0xff00_0000

fn tile_after(blockers: [(u32, Depth)]) -> Tile {
  var tile = Tile { mask: 0, partial: far_depth, guaranteed: far_depth }
  for (coverage, depth) in blockers { tile = tile.with_blocker(coverage, depth, depth) }
  tile
}

test "two halves guarantee the farther one's depth, and the nearer one stays" {
  expected = Tile { mask: top, partial: 10, guaranteed: 90 }
  expect tile_after([(top, 10), (bottom, 90)]) == expected
  expect tile_after([(bottom, 90), (top, 10)]) == expected
}

test "blockers at about the same depth are merged" {
  expect tile_after([(all_pixels, 100), (first_row, 22), (last_row, 20)])
    == Tile { mask: first_row | last_row, partial: 22, guaranteed: 100 }
}

test "partial coverage is discarded for a blocker that's far in front of it" {
  expect tile_after([(all_pixels, 100), (first_row, 90), (last_row, 20)])
    == Tile { mask: last_row, partial: 20, guaranteed: 100 }
}

test "with no guarantee, it's discarded only for a blocker that overlaps it and is on another plane" {
  far: Depth = far_depth - 10
  before = tile_after([(top, far)])
  overlapping = first_row | last_row
  expect before.with_blocker(overlapping, 20, 20) == tile_after([(overlapping, 20)])
  expect before.with_blocker(overlapping, 20, far) == tile_after([(top | last_row, far)])
  expect before.with_blocker(last_row, 20, 20) == tile_after([(top | last_row, far)])

  // This one leaves no pixel bare.
  expect before.with_blocker(top, 20, far) == tile_after([(top, 20)])
}

test "nor is it discarded if rounding could account for the gap" {
  (far, near) = each((i32(far_depth - 10), i32(far_depth - 1000)), (far_depth - 65, 20))
  expect tile_after([(top, far), (first_row | last_row, near)])
    == tile_after([(top | last_row, far)])
}

test "a blocker that's already hidden changes nothing" {
  before = tile_after([(all_pixels, 100), (top, 20)])
  expect before.with_blocker(bottom, 100, 100) == before
  expect before.with_blocker(first_row, 50, 50) == before
  expect before.with_blocker(0, 1, 1) == before
}

test "something as deep as a blocker can be seen, and something deeper can't" {
  tile = tile_after([(all_pixels, 100), (top, 20)])
  expect tile.open_pixels(all_pixels, 20) == all_pixels
  expect tile.open_pixels(all_pixels, 21) == bottom
  expect tile.open_pixels(all_pixels, 100) == bottom
  expect tile.open_pixels(all_pixels, 101) == 0
}
