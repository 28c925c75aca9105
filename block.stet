// Eight tiles, four across and two down, which are worked on together in the lanes of a vector.
// A row of a block is 32 pixels, so its coverage is one word.
import ./tile { Depth, Tile, far_depth, tile_height, tile_width }

pub const block_width = 32
pub const block_height = 8

// Where each lane's tile starts in its block.
pub const lane_left: [i32; 8] = [0, 8, 16, 24, 0, 8, 16, 24]
pub const lane_top: [i32; 8] = [0, 0, 0, 0, 4, 4, 4, 4]

pub type Lane = Int where 0 <= it < 8

// Each of a tile's fields has its own array, so that one instruction loads it for all eight.
pub data Block { masks: [u32; 8], partial: [Depth; 8], guaranteed: [Depth; 8] }

// A block with no blockers. An empty mask's depth is 0, so that the first blocker to be merged into
// it keeps its own depth, and so that `Tiles` can store such masks as memory that's never touched.
pub const bare_block = Block { masks: [0; 8], partial: [0; 8], guaranteed: [far_depth; 8] }

pub inline fn Block.tile(self, lane: Lane) -> Tile {
  Tile { mask: @masks[lane], partial: @partial[lane], guaranteed: @guaranteed[lane] }
}

// The tile that has a pixel of the screen, within that pixel's block.
pub fn lane_of(x: Size, y: Size) -> Lane {
  claim lane_left[result] + bit_of(x, y) % tile_width == x % block_width
  claim lane_top[result] + bit_of(x, y) / tile_width == y % block_height

  y % block_height / tile_height * 4 + x % block_width / tile_width
}

// A pixel's bit in its tile's mask.
pub fn bit_of(x: Size, y: Size) -> Int { y % tile_height * tile_width + x % tile_width }

// No pixel is blocked any nearer than it was, except by a blocker with this coverage and these
// depths.
pub spec fn Block.gains_only(self, before: Block, coverage: [u32; 8], depths: [Depth; 8]) -> Bool {
  every lane in 0..8 {
    every bit in 0..32 {
      @tile(lane).depth_at(bit) >= before.tile(lane).depth_at(bit)
        or has_bit32(coverage[lane], bit) and @tile(lane).depth_at(bit) >= depths[lane]
    }
  }
}

// Each guarantee is as near as in both blocks, and no pixel is blocked nearer than in one of them.
pub spec fn Block.is_merge_of(self, a: Block, b: Block) -> Bool {
  every lane in 0..8 {
    @guaranteed[lane] <= min(a.guaranteed[lane], b.guaranteed[lane]) and every bit in 0..32 {
      @tile(lane).depth_at(bit) >= min(a.tile(lane).depth_at(bit), b.tile(lane).depth_at(bit))
    }
  }
}

// Adds a blocker, given its coverage, its farthest depth and its plane's in each tile.
pub inline fn Block.add_blocker(
  edit self,
  coverage: [u32; 8],
  depths: [Depth; 8],
  plane_depths: [Depth; 8],
) {
  claim every lane in 0..8 {
    @tile(lane)
      == (old self).tile(lane).with_blocker(coverage[lane], depths[lane], plane_depths[lane])
  }

  claim every lane in 0..8 { @guaranteed[lane] <= (old self).guaranteed[lane] }
  claim @gains_only(old self, coverage, depths)

  var next = bare_block
  for lane in 0..8 {
    tile = @tile(lane).with_blocker(coverage[lane], depths[lane], plane_depths[lane])
    next.masks[lane] = tile.mask
    next.partial[lane] = tile.partial
    next.guaranteed[lane] = tile.guaranteed
  }

  self = next
}

// Whether a blocker at these depths would be in front of any tile's guarantee.
pub inline fn could_gain(guaranteed: [Depth; 8], depths: [Depth; 8]) -> Bool {
  var lanes: u8 = 0
  for lane in 0..8 {
    lanes |= if depths[lane] < guaranteed[lane] { u8(1) << lane } else { 0 }
  }

  lanes != 0
}

// Whether something at `depth` could be seen at any of `pixels`, which has a mask for each tile.
pub inline fn Block.is_open(self, pixels: [u32; 8], depth: Depth) -> Bool {
  claim result == any lane in 0..8 { @tile(lane).open_pixels(pixels[lane], depth) != 0 }
  claim result or every lane in 0..8 {
    every bit in 0..32 {
      not has_bit32(pixels[lane], bit) or @tile(lane).depth_at(bit) < depth
    }
  }

  var open: u32 = 0
  for lane in 0..8 { open |= @tile(lane).open_pixels(pixels[lane], depth) }
  open != 0
}

// The bits of a word from `start` up. Any start is allowed, since a span may begin or end outside
// the block.
inline fn bits_from(start: i32) -> u32 {
  claim every bit in 0..32 { has_bit32(result, bit) == (bit >= start) }

  if start >= 32 { 0 } else { u32.max_value() <<% Int(max(start, 0) & 31) }
}

pub inline fn bits_between(start: i32, end: i32) -> u32 {
  claim every bit in 0..32 { has_bit32(result, bit) == (start <= bit < end) }

  bits_from(start) & ~bits_from(end)
}

// Regroups a word for each row of a block into a mask for each tile.
pub inline fn tile_masks(rows: [u32; 8]) -> [u32; 8] {
  claim every y in 0..8 {
    every x in 0..32 {
      has_bit32(result[lane_of(x, y)], bit_of(x, y)) == has_bit32(rows[y], x)
    }
  }

  var masks = [u32(0); 8]
  for row in 0..tile_height {
    for lane in 0..8 {
      masks[lane] |= ((rows[(lane & 4) + row] >> (tile_width * (lane & 3))) & 0xff) << (8 * row)
    }
  }

  masks
}

// For each tile, its pixels in columns `left..right` of rows `top..bottom`. Those are counted from
// the block's corner, and may lie outside it.
pub inline fn rectangle_masks(left: i32, top: i32, right: i32, bottom: i32) -> [u32; 8] {
  require -65_536 <= top <= 65_536, -65_536 <= bottom <= 65_536

  claim every lane in 0..8 {
    every bit in 0..32 {
      has_bit32(result[lane], bit)
        == (left <= lane_left[lane] + bit % 8 < right and top <= lane_top[lane] + bit / 8 < bottom)
    }
  }

  columns = bits_between(left, right)
  var masks = [u32(0); 8]
  for lane in 0..8 {
    rows = bits_between((top - lane_top[lane]) * 8, (bottom - lane_top[lane]) * 8)
    masks[lane] = rows & (((columns >> (tile_width * (lane & 3))) & 0xff) * 0x0101_0101)
  }

  masks
}
