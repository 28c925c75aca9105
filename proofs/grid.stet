// Ties the pyramid's cells to the tiles, and the tiles to the screen's pixels.
part of grid

// The farthest of the four tiles in a block's left half, which is 0, or in its right one.
spec fn farthest_in_half(depths: [Depth; 8], half: Int) -> Int {
  if half == 0 {
    max(max(depths[0], depths[1]), max(depths[4], depths[5]))
  } else {
    max(max(depths[2], depths[3]), max(depths[6], depths[7]))
  }
}

spec fn farthest_in_strip(tiles: Tiles, across: Int, x: Int, strip: Int) -> Int {
  if tiles.guaranteed.get(strip * across + x / 2) is some(depths) {
    farthest_in_half(depths, x % 2)
  } else {
    0
  }
}

spec fn farthest_in_cell(width: Side, height: Side, tiles: Tiles, x: Int, band: Int) -> Int {
  max(
    farthest_in_strip(tiles, blocks_across(width), x, 2 * band),
    farthest_in_strip(tiles, blocks_across(width), x, min(2 * band + 1, blocks_down(height) - 1)),
  )
}

spec fn are_cells_cautious(width: Side, height: Side, tiles: Tiles, pyramid: Pyramid) -> Bool {
  every band in 0..bands_down(height) {
    every x in 0..2 * blocks_across(width) {
      farthest_in_cell(width, height, tiles, x, band) <= pyramid.cell(x, band)
    }
  }
}

spec fn Grid.is_closed_in_cell(
  self,
  area: Rectangle,
  column: Int,
  band: Int,
  depth: Depth,
) -> Bool {
  area.right <= @width and area.bottom <= @height and every y in Int(area.top)..Int(area.bottom) {
    every x in Int(area.left)..Int(area.right) {
      if x / cell_side == column and y / cell_side == band { @depth_at(x, y) < depth }
    }
  }
}

pub proof fn pixels_are_within_cells(grid: Grid) {
  claim every y in 0..grid.height {
    every x in 0..grid.width {
      grid.depth_at(x, y) <= grid.pyramid.cell(x / cell_side, y / cell_side)
    }
  }
}

proof fn blocks_are_apart(
  across: Size,
  column: Size,
  strip: Size,
  other_column: Size,
  other_strip: Size,
) {
  require column < across, other_column < across
  require strip * across + column == other_strip * across + other_column

  claim column == other_column, strip == other_strip
}

// A block that gains only what the polygon's spans cover changes no other pixel of the screen.
proof fn block_is_drawn(
  before: Grid,
  tiles: Tiles,
  scanner: Scanner,
  column: Size,
  strip: Size,
  coverage: [u32; 8],
) {
  spec (left, top) = (column * block_width, strip * block_height)
  spec i = strip * blocks_across(before.width) + column

  require column < blocks_across(before.width), strip < blocks_down(before.height)
  require tiles.differs_only_at(before.tiles, i)
  require tiles.block(i).gains_only(before.tiles.block(i), coverage, scanner.tile_depths(left, top))
  require every y in 0..block_height {
    every x in 0..block_width {
      if has_bit32(coverage[lane_of(x, y)], bit_of(x, y)) {
        scanner.spans(top).starts[y] <= left + x < scanner.spans(top).ends[y]
      }
    }
  }

  claim every y in 0..before.height {
    every x in 0..before.width {
      tiles.block(before.block_of(x, y)).tile(lane_of(x, y)).depth_at(bit_of(x, y))
        >= min(before.depth_at(x, y), scanner.depth_at(x, y))
    }
  } by {
    if before.block_of(x, y) == i {
      blocks_are_apart(
        blocks_across(before.width),
        column,
        strip,
        x / block_width,
        y / block_height,
      )
      prove lane_of(x - left, y - top) == lane_of(x, y), bit_of(x - left, y - top) == bit_of(x, y)
      unfold scanner.depth_at(x, y)
    }
  }
}
