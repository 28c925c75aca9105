// A blocker as it lies on the screen. The center of the pixel in column x and row y is at (x, y).
import ./block { block_height, lane_left, lane_top }
import ./tile { Depth, far_depth, tile_height, tile_width }

// The largest render target that graphics cards have.
pub const max_side = 32_768

// A width or a height, in pixels.
pub type Side = Int where 1 <= it <= max_side

// A column or a row, or the end of a range of them.
pub type Coordinate = i32 where 0 <= it <= max_side

// The function `per_column * x + per_row * y + at_origin`.
pub data Linear { per_column: F64, per_row: F64, at_origin: F64 }

// The blocker covers the pixels of rows `top..bottom` at which all four `edges` are positive. Its
// depth at a pixel is no more than `depth` gives there, and no more than `farthest`.
pub data Polygon {
  edges: [Linear; 4],
  depth: Linear,
  farthest: F64,
  top: Coordinate,
  bottom: Coordinate,
}

// In each row of a block, the blocker covers columns `starts[row]..ends[row]`.
pub data Spans { starts: [Coordinate; 8], ends: [Coordinate; 8] }

// What's worked out once for a polygon, to find its spans and its depths in any block.
pub type Scanner {
  edges: [Edge; 4],
  depth: Linear,
  tile_offsets: [F64; 8],
  farthest: F64,
  width: F64,
  last_row: F64,
}

// The edge crosses row y at `(per_row * y + at_origin) * scale`. Two blockers that share an edge
// have opposite signs in all three numbers, so they round alike, and leave no crack between them.
// Multiplying `scale` into the others would give NaN for a level edge.
data Edge { per_row: F64, at_origin: F64, scale: F64, starts_span: Bool }

// Stands for 1 / 0, and sends a level edge's crossing off the screen. Unlike infinity, it can be
// multiplied by 0.
const steepest = 1e300

inline fn Edge.of(line: Linear) -> Edge {
  starts_span = (line.per_column > 0.0) | ((line.per_column == 0.0) & (line.per_row > 0.0))
  size = lesser(1.0 / line.per_column.abs(), steepest)
  scale = if starts_span { -size } else { size }
  Edge { per_row: line.per_row, at_origin: line.at_origin, scale, starts_span }
}

pub inline fn Scanner.new(polygon: Polygon, width: Side, height: Side) -> Scanner {
  // A tile is deepest at one of its corners. The 1 makes up for rounding down to a Depth.
  depth = polygon.depth
  to_corner = greater(depth.per_column, 0.0) * F64(tile_width - 1)
    + greater(depth.per_row, 0.0) * F64(tile_height - 1)
    + 1.0

  var tile_offsets = [0.0; 8]
  for lane in 0..8 {
    tile_offsets[lane] =
      depth.per_column * F64(lane_left[lane]) + depth.per_row * F64(lane_top[lane]) + to_corner
  }

  [a, b, c, d] = polygon.edges
  Scanner {
    edges: [Edge.of(a), Edge.of(b), Edge.of(c), Edge.of(d)],
    depth,
    tile_offsets,
    farthest: polygon.farthest + 1.0,
    width: F64(width),
    last_row: F64(height - 1),
  }
}

// Finds the spans of the eight rows from `top`.
//
// Where a tile hangs over the screen's edge, its extra pixels copy the last column or row.
// Otherwise that tile could never fill.
pub inline fn Scanner.spans(self, top: Int) -> Spans {
  var rows = [0.0; 8], from = [0.0; 8], to = [@width; 8]
  for k in 0..block_height { rows[k] = lesser(F64(top) + F64(k), @last_row) }
  for edge in @edges {
    for k in 0..block_height {
      crossing = (edge.per_row * rows[k] + edge.at_origin) * edge.scale
      from[k] = if edge.starts_span & (crossing > from[k]) { crossing } else { from[k] }
      to[k] = if (not edge.starts_span) & (crossing < to[k]) { crossing } else { to[k] }
    }
  }

  var spans = Spans { starts: [0; 8], ends: [0; 8] }
  for k in 0..block_height {
    spans.starts[k] = column_from(from[k], @width)
    spans.ends[k] = column_from(to[k], @width)
  }

  spans
}

// The first column at or after x. All that's past the screen counts as one place.
inline fn column_from(x: F64, width: F64) -> Coordinate {
  column = x.ceil()
  i32((if column < width { column } else { F64(max_side) }).to_int_clamped(0, max_side))
}

// A depth for each tile of the block at (left, top), that the polygon is nowhere beyond.
pub inline fn Scanner.tile_depths(self, left: Int, top: Int) -> [Depth; 8] {
  at_block = @depth.per_column * F64(left) + (@depth.per_row * F64(top) + @depth.at_origin)
  var depths: [Depth; 8] = [0; 8]
  for lane in 0..8 {
    depth = lesser(at_block + @tile_offsets[lane], @farthest)
    depths[lane] = i32(depth.to_int_clamped(0, far_depth))
  }

  depths
}

// The columns that have any of the spans' pixels, as a start and an end.
pub inline fn Spans.reach(self) -> (Coordinate, Coordinate) {
  var start: Coordinate = max_side, end: Coordinate = 0
  for k in 0..block_height {
    has_pixels = @starts[k] < @ends[k]
    start = min(start, if has_pixels { @starts[k] } else { max_side })
    end = max(end, if has_pixels { @ends[k] } else { 0 })
  }

  (start, end)
}

// Unlike `min` and `max`, these take one instruction. If either number is NaN, they return `b`.
pub inline fn lesser(a: F64, b: F64) -> F64 {
  if a < b { a } else { b }
}

pub inline fn greater(a: F64, b: F64) -> F64 {
  if a > b { a } else { b }
}
