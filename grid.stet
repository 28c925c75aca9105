// The tiles of a whole screen. This module knows about pixels, and nothing about cameras.
part proofs/grid

import masks
import ./block {
  bit_of, bits_between, block_height, block_width, could_gain, lane_of, rectangle_masks, tile_masks,
}
import ./layout { cell_side }
import ./polygon { Polygon, Scanner }
import ./pyramid { Pyramid }
import ./screen { Rectangle, Side }
import ./tile { Depth, all_pixels, far_depth }
import ./tiles { Tiles }

// The blocks are stored a strip at a time from the top, and a strip is one block high. A band is
// two strips, and so one of the pyramid's cells high.
pub type Grid {
  pub readonly width: Side,
  pub readonly height: Side,
  tiles: Tiles,
  pub readonly pyramid: Pyramid,
} where tiles.guaranteed.size == blocks_across(width) * blocks_down(height)
  claim @pyramid.layout.across == 2 * blocks_across(@width),
    @pyramid.layout.down == bands_down(@height)
  // No cell of the pyramid is nearer than a tile in it.
  claim are_cells_cautious(@width, @height, @tiles, @pyramid)

inline fn blocks_across(columns: Size) -> Size { (columns + block_width - 1) / block_width }
inline fn blocks_down(rows: Size) -> Size { (rows + block_height - 1) / block_height }
inline fn bands_down(rows: Size) -> Size { (rows + cell_side - 1) / cell_side }

// Whether a column of blocks, a strip or a band is on the screen. These mustn't call the three
// functions above: a `proved require` that reaches ordinary code would keep a game that says
// `must not panic` from being released.
spec fn Grid.has_column(self, column: Int) -> Bool { column * block_width < @width }
spec fn Grid.has_strip(self, strip: Int) -> Bool { strip * block_height < @height }
spec fn Grid.has_band(self, band: Int) -> Bool { band * cell_side < @height }

pub fn Grid.new(width: Side, height: Side) -> Grid {
  claim result.width == width, result.height == height, result.is_clear()

  tiles = Tiles(blocks_across(width) * blocks_down(height))
  Grid { width, height, tiles, pyramid: Pyramid(2 * blocks_across(width), bands_down(height)) }
}

pub simd fn Grid.clear(edit self) {
  claim @is_clear()

  @tiles.clear()
  @pyramid.clear()
}

// The guaranteed depth of the tile that has this pixel.
pub fn Grid.guaranteed_depth(self, x: Size, y: Size) -> Depth {
  require x < @width, y < @height

  @tiles.guaranteed[@block_of(x, y)][lane_of(x, y)]
}

// The depth beyond which nothing can be seen at this pixel.
pub inline fn Grid.depth_at(self, x: Size, y: Size) -> Depth {
  require x < @width, y < @height

  @tiles.block(@block_of(x, y)).tile(lane_of(x, y)).depth_at(bit_of(x, y))
}

fn Grid.block_of(self, x: Size, y: Size) -> Size {
  require x < @width, y < @height

  y / block_height * blocks_across(@width) + x / block_width
}

// Call `settle` afterward, or else the pyramid's windows won't know of the polygon.
pub simd fn Grid.draw(edit self, polygon: Polygon) {
  require polygon.bottom <= @height

  claim @is_no_farther_than(old self), @gains_only(old self, Scanner(polygon, @width, @height))

  scanner = Scanner(polygon, @width, @height)
  (first, end) = (Int(polygon.left) / block_width, blocks_across(min(Int(polygon.right), @width)))
  if first >= end { return }

  (first_strip, end_strip) = (Int(polygon.top) / block_height, blocks_down(polygon.bottom))
  for band in first_strip / 2..(end_strip + 1) / 2 {
    invariant @is_no_farther_than(old self), @gains_only(old self, scanner)

    // The blocks that the polygon is behind are passed over.
    nearest = max(polygon.nearest, scanner.nearest_depth(first, end, band))
    (from, to) = @pyramid.columns_beyond(first, end, band, nearest)
    if from >= to { continue }

    var left = to, right = from
    for strip in max(2 * band, first_strip)..min(2 * band + 2, end_strip) {
      (start, stop) = @draw_strip(scanner, strip, from, to)
      (left, right) = (min(left, start), max(right, stop))
    }

    if left < right { @summarize(left, right, band) }
  }
}

pub inline fn Grid.settle(edit self) {
  claim @is_no_farther_than(old self), @has_same_depths(old self)

  @pyramid.spread()
}

// Draws in a range of one strip's blocks, and returns the part in which guarantees may have moved.
inline fn Grid.draw_strip(
  edit self,
  scanner: Scanner,
  strip: Size,
  from: Size,
  to: Size,
) -> (Size, Size) {
  proved require @has_strip(strip), from < to, @has_column(to - 1)

  claim @is_no_farther_than(old self), @gains_only(old self, scanner), result.1 <= to

  top = strip * block_height
  spans = scanner.spans(top)
  reach = spans.reach()
  (start, stop) = (max(Int(reach.start) / block_width, from), min(blocks_across(reach.end), to))
  (inner_start, inner_stop) = (blocks_across(reach.inner_start), Int(reach.inner_end) / block_width)
  row = strip * blocks_across(@width)
  var column = start, has_moved = false
  while column < stop {
    invariant @is_no_farther_than(old self), @gains_only(old self, scanner)

    if inner_start <= column < inner_stop {
      for inner in column..min(inner_stop, stop) {
        spec before = self
        @tiles.cover(row + inner, scanner.tile_depths(inner * block_width, top))
        proof block_is_drawn(before, @tiles, scanner, inner, strip, [all_pixels; 8])
      }

      (column, has_moved) = (inner_stop, true)
      continue
    }

    left = column * block_width
    depths = scanner.tile_depths(left, top)
    if could_gain(@tiles.guaranteed[row + column], depths) {
      var rows = [u32(0); 8]
      for k in 0..block_height {
        rows[k] = bits_between(spans.starts[k] - i32(left), spans.ends[k] - i32(left))
      }

      spec before = self
      plane_depths = scanner.plane_depths(left, top)
      has_moved |= @tiles.add_blocker(row + column, tile_masks(rows), depths, plane_depths)
      proof block_is_drawn(before, @tiles, scanner, column, strip, tile_masks(rows))
    }

    column += 1
  }

  if has_moved { (start, stop) } else { (to, from) }
}

// Adds another grid's blockers, and brings the pyramid up to date.
pub simd fn Grid.merge(edit self, other: Grid) {
  require other.width == @width, other.height == @height

  claim @is_no_farther_than(old self), @is_no_farther_than(other)
  claim @gains_only_from(old self, other)

  for i in 0..@tiles.guaranteed.size {
    invariant every done in 0..i {
      @tiles.block(done).is_merge_of((old self).tiles.block(done), other.tiles.block(done))
    }

    invariant every left in i..@tiles.guaranteed.size {
      @tiles.block(left) == (old self).tiles.block(left)
    }

    @tiles.merge_block(i, other.tiles)
  }

  for band in 0..bands_down(@height) { @summarize(0, blocks_across(@width), band) }
  @settle()
}

// Updates the pyramid's cells for a range of a band's blocks. Each block has two.
inline fn Grid.summarize(edit self, from: Size, to: Size, band: Size) {
  proved require from < to, @has_column(to - 1), @has_band(band)

  claim @tiles == old @tiles, @width == old @width, @height == old @height

  across = blocks_across(@width)
  (upper, lower) = (2 * band * across, min(2 * band + 1, blocks_down(@height) - 1) * across)
  uppers = @tiles.guaranteed[upper..upper + across]
  lowers = @tiles.guaranteed[lower..lower + across]
  @pyramid.bring_nearer(from, to, band, column => cells_of(uppers[column], lowers[column]))
}

// The farthest depths in the left and right halves of two blocks.
inline fn cells_of(upper: [Depth; 8], lower: [Depth; 8]) -> (Depth, Depth) {
  claim result.0 == max(farthest_in_half(upper, 0), farthest_in_half(lower, 0))
  claim result.1 == max(farthest_in_half(upper, 1), farthest_in_half(lower, 1))

  var both: [Depth; 8] = [0; 8], halves: [Depth; 4] = [0; 4], cells: [Depth; 4] = [0; 4]
  for k in 0..8 { both[k] = max(upper[k], lower[k]) }
  for k in 0..4 { halves[k] = max(both[k], both[k + 4]) }
  for k in 0..4 { cells[k] = max(halves[k], halves[k ^ 1]) }
  (cells[0], cells[2])
}

// Whether something at `depth` could be seen at any pixel of `area`.
pub inline fn Grid.is_open(self, area: Rectangle, depth: Depth) -> Bool {
  require area.right <= @width, area.bottom <= @height

  claim result or @is_closed(area.left, area.top, area.right, area.bottom, depth)

  if area.left >= area.right or area.top >= area.bottom { return false }

  // Most boxes that can be seen are open in the middle.
  (middle_x, middle_y) = (Int(area.left + area.right) / 2, Int(area.top + area.bottom) / 2)
  if depth <= @depth_at(middle_x, middle_y) { return true }
  proof pixels_are_within_cells(self)
  if @pyramid.farthest_in(area.left, area.top, area.right - 1, area.bottom - 1) < depth {
    return false
  }

  @search(area, depth)
}

simd fn Grid.search(self, area: Rectangle, depth: Depth) -> Bool {
  proved require area.right <= @width, area.bottom <= @height

  claim result or @is_closed(area.left, area.top, area.right, area.bottom, depth)

  proof pixels_are_within_cells(self)
  (first, end) = (Int(area.left) / cell_side, Int(area.right).ceil_div(cell_side))
  for x in first..end by 8 {
    invariant @is_closed(area.left, area.top, min(x * cell_side, area.right), area.bottom, depth)

    wanted = (u64(1) << min(end - x, 8)) - 1
    for band in Int(area.top) / cell_side..Int(area.bottom).ceil_div(cell_side) {
      invariant @is_closed(
        max(x * cell_side, area.left),
        area.top,
        min((x + 8) * cell_side, area.right),
        min(band * cell_side, area.bottom),
        depth,
      )

      open = u64(@pyramid.open_cells(x, band, depth)) & wanted
      prove every k in 0..8 {
        if x + k < end { has_bit(open, k) == (depth <= @pyramid.cell(x + k, band)) }
      }

      if open != 0 and @is_open_in_cells(area, x, band, open, depth) { return true }
    }
  }

  false
}

simd fn Grid.is_open_in_cells(
  self,
  area: Rectangle,
  x: Size,
  band: Size,
  cells: u64,
  depth: Depth,
) -> Bool {
  proved require area.right <= @width, area.bottom <= @height, @has_band(band)
  proved require every k in 0..64 {
    if has_bit(cells, k) { @has_column((x + k) / 2) }
  }

  claim result or every k in 0..64 {
    if has_bit(cells, k) { @is_closed_in_cell(area, x + k, band, depth) }
  }

  lower = min(2 * band + 1, blocks_down(@height) - 1)
  var open = cells
  while open != 0 {
    invariant every k in 0..64 {
      if has_bit(cells, k) {
        has_bit(open, k) or @is_closed_in_cell(area, x + k, band, depth)
      }
    }

    invariant every k in 0..64 {
      if has_bit(open, k) { has_bit(cells, k) }
    }

    column = (x + masks.first_set_bit(open)) / 2
    if @is_open_in_block(area, column, 2 * band, depth)
        | @is_open_in_block(area, column, lower, depth) {
      return true
    }

    open = masks.clear_first_set_bit(open)
  }

  false
}

inline fn Grid.is_open_in_block(
  self,
  area: Rectangle,
  column: Size,
  strip: Size,
  depth: Depth,
) -> Bool {
  proved require area.right <= @width, area.bottom <= @height
  proved require @has_column(column), @has_strip(strip)

  claim result or every y in Int(area.top)..Int(area.bottom) {
    every x in Int(area.left)..Int(area.right) {
      if x / block_width == column and y / block_height == strip { @depth_at(x, y) < depth }
    }
  }

  (left, top) = (i32(column * block_width), i32(strip * block_height))
  pixels = rectangle_masks(area.left - left, area.top - top, area.right - left, area.bottom - top)
  @tiles.block(strip * blocks_across(@width) + column).is_open(pixels, depth)
}

// The screen is the same size, and no tile's guaranteed depth is farther than it was.
pub spec fn Grid.is_no_farther_than(self, before: Grid) -> Bool {
  @width == before.width and @height == before.height and @tiles.is_no_farther_than(before.tiles)
}

// No pixel is blocked any nearer than it was, except by this polygon.
pub spec fn Grid.gains_only(self, before: Grid, scanner: Scanner) -> Bool {
  @width == before.width and @height == before.height and every y in 0..@height {
    every x in 0..@width {
      @depth_at(x, y) >= min(before.depth_at(x, y), scanner.depth_at(x, y))
    }
  }
}

// No pixel is blocked any nearer than it was, except as far as it is in the other grid.
pub spec fn Grid.gains_only_from(self, before: Grid, other: Grid) -> Bool {
  @width == before.width
    and @height == before.height
    and @width == other.width
    and @height == other.height
    and every y in 0..@height {
      every x in 0..@width {
        @depth_at(x, y) >= min(before.depth_at(x, y), other.depth_at(x, y))
      }
    }
}

pub spec fn Grid.has_same_depths(self, before: Grid) -> Bool {
  @width == before.width and @height == before.height and every y in 0..@height {
    every x in 0..@width { @depth_at(x, y) == before.depth_at(x, y) }
  }
}

pub spec fn Grid.is_clear(self) -> Bool {
  every y in 0..@height {
    every x in 0..@width { @depth_at(x, y) == far_depth }
  }
}

// Nothing at `depth` can be seen in columns `left..right` of rows `top..bottom`.
pub spec fn Grid.is_closed(
  self,
  left: Int,
  top: Int,
  right: Int,
  bottom: Int,
  depth: Depth,
) -> Bool {
  left >= 0 and top >= 0 and right <= @width and bottom <= @height and every y in top..bottom {
    every x in left..right { @depth_at(x, y) < depth }
  }
}
