// A tile of 8 by 4 pixels, and how a blocker changes it.
import ./discard { should_discard }

pub const tile_width = 8
pub const tile_height = 4

// Depths have 24 bits, as in most depth buffers. The near plane is at 0.
pub const far_depth = 1 << 24

pub type Depth = i32 where 0 <= it <= far_depth

// A mask has a byte for each row, from the top, and a bit for each pixel, from the left.
pub const all_pixels: u32 = 0xffff_ffff

// Every pixel has a blocker at `guaranteed` or nearer, and those in `mask` have one at `partial` or
// nearer. Unless `partial` is the nearer of the two, the mask adds nothing.
pub data Tile { mask: u32, partial: Depth, guaranteed: Depth }

// The depth beyond which nothing can be seen at one of the tile's pixels.
pub fn Tile.depth_at(self, bit: Int) -> Depth {
  require 0 <= bit < 32

  if (@mask >> bit) & 1 == 1 { min(@partial, @guaranteed) } else { @guaranteed }
}

// Adds a blocker that covers the pixels in `coverage`, and is nowhere farther than `depth`. Its
// plane, carried on over the whole tile, goes back as far as `plane_depth`.
//
// This runs on eight tiles at once, so it chooses between values and never returns early.
pub inline fn Tile.with_blocker(self, coverage: u32, depth: Depth, plane_depth: Depth) -> Tile {
  claim result.guaranteed <= @guaranteed

  // No pixel is said to be blocked any nearer than it was, except by this blocker.
  claim every bit in 0..32 {
    result.depth_at(bit) >= @depth_at(bit)
      or has_bit32(coverage, bit) and result.depth_at(bit) >= depth
  }

  // A blocker that covers the tile always counts, and so does one that completes the mask.
  claim if coverage == all_pixels { result.guaranteed <= depth }
  claim if (coverage | @mask) == all_pixels { result.guaranteed <= max(depth, @partial) }

  // Until a tile has a guarantee, blockers that don't overlap lose no pixel. So a wall's triangles
  // leave no crack, however their depths differ.
  claim if @guaranteed == far_depth and coverage & @mask == 0 {
    every bit in 0..32 {
      if has_bit32(coverage | @mask, bit) { result.depth_at(bit) <= max(depth, @partial) }
    }
  }

  // Nor does one that's behind the guarantee, which counts for nothing.
  claim if depth >= @guaranteed { result == self }

  is_nearer = depth < @partial
  new_pixels = if is_nearer { coverage } else { coverage & ~@mask }
  helps = (new_pixels != 0) & (depth < @guaranteed)

  // Once the tile is full, the farther layer becomes its guarantee, and the nearer one stays.
  union = coverage | @mask
  is_full = union == all_pixels
  farther = if coverage == all_pixels { depth } else { max(depth, @partial) }

  // Until then, the blocker is either merged into the mask or replaces it.
  discards = should_discard(self, coverage, depth, plane_depth)
  takes_over = is_nearer & (is_full | discards)
  mask = if takes_over { coverage } else if is_full { @mask } else { union }
  partial = if takes_over { depth } else if is_full { @partial } else { max(depth, @partial) }
  Tile {
    mask: if helps { mask } else { @mask },
    partial: if helps { partial } else { @partial },
    guaranteed: if is_full { min(farther, @guaranteed) } else { @guaranteed },
  }
}

// Returns those of `pixels` at which something at `depth` could be seen.
pub inline fn Tile.open_pixels(self, pixels: u32, depth: Depth) -> u32 {
  claim every bit in 0..32 {
    has_bit32(result, bit) == (has_bit32(pixels, bit) and depth <= @depth_at(bit))
  }

  open = if depth <= @partial { pixels } else { pixels & ~@mask }
  if depth <= @guaranteed { open } else { 0 }
}
