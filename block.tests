test bits_from {
  -40 => 0xffff_ffff
  0   => 0xffff_ffff
  4   => 0xffff_fff0
  31  => 0x8000_0000
  32  => 0
  99  => 0
}

test "each pixel of a block has one bit, in the tile that it lies in" {
  x = each(0..block_width)
  y = each(0..block_height)
  var rows = [u32(0); 8], expected = [u32(0); 8]
  rows[y] = u32(1) << x
  for lane in 0..8 {
    (across, down) = (x - Int(lane_left[lane]), y - Int(lane_top[lane]))
    if 0 <= across < 8 and 0 <= down < 4 { expected[lane] = u32(1) << (8 * down + across) }
  }

  expect tile_masks(rows) == expected
}

test "a blocker over the left 12 columns hides just those" {
  left = tile_masks([~bits_from(12); 8])
  var block = bare_block
  block.add_blocker(left, [50; 8], [50; 8])
  expect block.tile(0).guaranteed == 50 and block.tile(1).guaranteed == far_depth
  expect not block.is_open(left, 51)
  expect block.is_open(left, 50)
  expect block.is_open(tile_masks([~bits_from(13); 8]), 51)
}
