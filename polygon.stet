// A blocker as it lies on the screen. The center of the pixel in column x and row y is at (x, y).
import ./block { block_height, block_width, lane_left, lane_of, lane_top }
import ./compare { greater, lesser }
import ./discard { Mark, no_mark }
import ./screen { Coordinate, Side, max_side }
import ./tile { Depth, far_depth, tile_height, tile_width }

// The function `per_column * x + per_row * y + at_origin`.
pub data Linear { per_column: F64, per_row: F64, at_origin: F64 }

// Whether this is a top or a left edge of the side where the function is positive.
pub inline fn Linear.is_top_or_left(self) -> Bool {
  (@per_column > 0.0) | ((@per_column == 0.0) & (@per_row > 0.0))
}

// The blocker covers the pixels of rows `top..bottom` at which all four `edges` are positive. Its
// depth at a pixel is no more than `depth` gives there, and no more than `farthest`.
pub data Polygon {
  edges: [Linear; 4],
  depth: Linear,
  farthest: F64,
  mark: Mark = no_mark,
  top: Coordinate,
  bottom: Coordinate,
  // It may also be known to lie in columns `left..right`, and to give no tile a depth before
  // `nearest`.
  left: Coordinate = 0,
  right: Coordinate = max_side,
  nearest: Depth = 0,
}

// In each row of a block, the blocker covers columns `starts[row]..ends[row]`.
pub data Spans { starts: [Coordinate; 8], ends: [Coordinate; 8] }

// What's worked out once for a polygon, to find its spans and its depths in any block.
pub type Scanner {
  edges: [Edge; 4],
  depth: Linear,
  tile_offsets: [F64; 8],
  least_offset: F64,
  farthest: Depth,
  mark: Mark,
  width: Coordinate,
  last_row: F64,
}

// The edge crosses row y at `(per_row * y + at_origin) * scale`. Two blockers that share an edge
// have opposite signs in all three numbers, so they round alike, and leave no crack between them.
// Multiplying `scale` into the others would give NaN for a level edge.
//
// An edge either starts spans or ends them. Its other scale is NaN, which `greater` and `lesser`
// ignore.
data Edge { per_row: F64, at_origin: F64, start_scale: F64, end_scale: F64 }

// Stands for 1 / 0, and sends a level edge's crossing off the screen. Unlike infinity, it can be
// multiplied by 0.
const steepest = 1e300

inline fn Edge.of(line: Linear) -> Edge {
  starts_span = line.is_top_or_left()
  size = lesser(1.0 / line.per_column.abs(), steepest)
  Edge {
    per_row: line.per_row,
    at_origin: line.at_origin,
    start_scale: if starts_span { -size } else { F64.nan() },
    end_scale: if starts_span { F64.nan() } else { size },
  }
}

pub inline fn Scanner.new(polygon: Polygon, width: Side, height: Side) -> Scanner {
  // A tile is deepest at one of its corners. The 1 makes up for rounding down to a Depth.
  depth = polygon.depth
  to_corner = greater(depth.per_column, 0.0) * F64(tile_width - 1)
    + greater(depth.per_row, 0.0) * F64(tile_height - 1)
    + 1.0

  var tile_offsets = [0.0; 8]
  for lane in 0..8 {
    tile_offsets[lane] =
      depth.per_column * F64(lane_left[lane]) + depth.per_row * F64(lane_top[lane]) + to_corner
  }

  [a, b, c, d] = polygon.edges
  Scanner {
    edges: [Edge.of(a), Edge.of(b), Edge.of(c), Edge.of(d)],
    depth,
    tile_offsets,
    least_offset: lesser(
      lesser(tile_offsets[0], tile_offsets[3]),
      lesser(tile_offsets[4], tile_offsets[7]),
    ),
    farthest: polygon.mark.apply(to_depth(polygon.farthest + 1.0), far_depth),
    mark: polygon.mark,
    width: i32(width),
    last_row: F64(height - 1),
  }
}

// Finds the spans of the eight rows from `top`.
//
// Where a tile hangs over the screen's edge, its extra pixels copy the last column or row.
// Otherwise that tile could never fill.
pub inline fn Scanner.spans(self, top: Int) -> Spans {
  var rows = [0.0; 8], from = [0.0; 8], to = [F64(@width); 8]
  for k in 0..block_height { rows[k] = lesser(F64(top) + F64(k), @last_row) }
  for edge in @edges {
    for k in 0..block_height {
      at_row = edge.per_row * rows[k] + edge.at_origin
      from[k] = greater(at_row * edge.start_scale, from[k])
      to[k] = lesser(at_row * edge.end_scale, to[k])
    }
  }

  var spans = Spans { starts: [0; 8], ends: [0; 8] }
  for k in 0..block_height {
    spans.starts[k] = column_from(from[k], @width)
    spans.ends[k] = column_from(to[k], @width)
  }

  spans
}

// The first column at or after x. All that's past the screen counts as one place.
inline fn column_from(x: F64, width: Coordinate) -> Coordinate {
  column = i32(x.ceil().to_int_clamped(0, max_side))
  if column < width { column } else { max_side }
}

// A depth for each tile of the block at (left, top), that the polygon is nowhere beyond.
pub inline fn Scanner.tile_depths(self, left: Int, top: Int) -> [Depth; 8] {
  var depths = @plane_depths(left, top)
  for lane in 0..8 { depths[lane] = @mark.apply(depths[lane], @farthest) }
  depths
}

// The same for the polygon's plane, which may go on past its farthest corner.
pub inline fn Scanner.plane_depths(self, left: Int, top: Int) -> [Depth; 8] {
  at_block = @block_depth(left, top)
  var depths: [Depth; 8] = [0; 8]
  for lane in 0..8 { depths[lane] = to_depth(at_block + @tile_offsets[lane]) }
  depths
}

// How near the polygon may bring a pixel. That's its depth in the pixel's tile if its span of that
// row has the pixel, and otherwise the far plane.
pub spec fn Scanner.depth_at(self, x: Size, y: Size) -> Int {
  opaque

  (left, top) = (x / block_width * block_width, y / block_height * block_height)
  if @spans(top).starts[y - top] <= x < @spans(top).ends[y - top] {
    @tile_depths(left, top)[lane_of(x, y)]
  } else {
    far_depth
  }
}

// A depth that `tile_depths` never goes below, for a range of the blocks in a band of two strips.
pub inline fn Scanner.nearest_depth(self, from: Size, to: Size, band: Size) -> Depth {
  column = if @depth.per_column < 0.0 { to - 1 } else { from }
  strip = 2 * band + Int(@depth.per_row < 0.0)
  depth = @block_depth(column * block_width, strip * block_height) + @least_offset
  min(to_depth(depth), @farthest)
}

inline fn to_depth(depth: F64) -> Depth { i32(depth.to_int_clamped(0, far_depth)) }

inline fn Scanner.block_depth(self, left: Int, top: Int) -> F64 {
  @depth.per_column * F64(left) + (@depth.per_row * F64(top) + @depth.at_origin)
}

// Columns `start..end` have all of the spans' pixels, and every span has `inner_start..inner_end`.
pub data Reach {
  start: Coordinate,
  end: Coordinate,
  inner_start: Coordinate,
  inner_end: Coordinate,
}

pub inline fn Spans.reach(self) -> Reach {
  claim every k in 0..block_height {
    @starts[k] <= result.inner_start and result.inner_end <= @ends[k]
  }

  // A start is counted from the right, so that all four are the greatest of something.
  var lefts: [Coordinate; 8] = [0; 8]
  var rights: [Coordinate; 8] = [0; 8]
  var gaps: [Coordinate; 8] = [0; 8]
  for k in 0..block_height {
    has_pixels = @starts[k] < @ends[k]
    lefts[k] = if has_pixels { max_side - @starts[k] } else { 0 }
    rights[k] = if has_pixels { @ends[k] } else { 0 }
    gaps[k] = max_side - @ends[k]
  }

  [left, right, inner_start, gap] = greatest_of_each([lefts, rights, @starts, gaps])
  Reach { start: max_side - left, end: right, inner_start, inner_end: max_side - gap }
}

// Each round halves what's left of all four rows, which is quicker than taking them one at a time.
inline fn greatest_of_each(rows: [[Coordinate; 8]; 4]) -> [Coordinate; 4] {
  var pairs: [[Coordinate; 8]; 2] = [[0; 8]; 2]
  var mixed: [Coordinate; 8] = [0; 8]
  var greatest: [Coordinate; 4] = [0; 4]
  for i in 0..2 {
    for k in 0..8 {
      at = (k & 4) + k % 4 / 2
      pairs[i][k] = max(rows[2 * i + k % 2][at], rows[2 * i + k % 2][at + 2])
    }
  }

  for k in 0..8 {
    at = (k & 4) + k % 2
    mixed[k] = max(pairs[k % 4 / 2][at], pairs[k % 4 / 2][at + 2])
  }

  for k in 0..4 { greatest[k] = max(mixed[k], mixed[k + 4]) }
  greatest
}
