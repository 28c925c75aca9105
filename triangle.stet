// Turns a blocking triangle into a polygon on the screen.
//
// Its edges come straight from clip space, as in Olano and Greer's homogeneous rasterization. So
// nothing is cut up, a corner may be behind the camera, and the near plane is just a fourth edge.
import vectors { Vec3, Vec4, vec3 }
import ./compare { greater, lesser }
import ./discard { Mark }
import ./polygon { Linear, Polygon }
import ./projection { Projection, relative_error }
import ./screen { Coordinate, Side }
import ./tile { far_depth }

// Which triangles block, by the order of their corners in clip space, with y up. This has to match
// the game's own back-face culling, since a face that isn't drawn hides nothing.
pub type Facing = both | counterclockwise | clockwise

// A corner in clip space, and how far rounding may have moved each of its coordinates. It
// `is_past` if it's certainly on the near plane or past it.
pub data Vertex { at: Vec4<F64>, error: F64, is_past: Bool }

// A triangle is left out if rounding could move its edges by more of a pixel than this, which is
// what graphics cards round to. Only a speck, or one that's seen edge-on or is absurdly large,
// comes near it.
const max_edge_error = 1.0 / 256.0

// It's also left out if its depth is in doubt by this much. The bounds on its errors hold only
// while they're a small share of its volume.
const max_doubt = 1.0 / 256.0

// Edges are sampled a hair to the right of each pixel's center, and far less than that above or
// below. So a center that's exactly on an edge goes by the top-left rule, and not by how the edge
// was rounded. The first is a share of a pixel. The second is a share of the screen's height, as
// rounding is, and if it were much larger it could lengthen a nearly level sliver by a pixel.
const sideways_nudge = 1.0 / F64(1 << 24)
const upright_nudge = 1.0 / F64(1 << 48)

pub inline fn Vertex.of(point: Vec3<F32>, projection: Projection) -> Vertex {
  exact = point.to_f64()
  (at, error) = (projection.apply(exact.x, exact.y, exact.z), projection.error_at(exact))
  is_past = if at.z.abs() > error { at.z > 0.0 } else { projection.exact_depth_at(point) >= 0.0 }
  Vertex { at, error, is_past }
}

// Returns none if the triangle can't be relied on to block anything.
pub inline fn to_polygon(
  corners: [Vertex; 3],
  facing: Facing,
  width: Side,
  height: Side,
) -> Polygon? {
  claim if result is some(polygon) { polygon.bottom <= height }

  (a, b, c) = (corners[0].at, corners[1].at, corners[2].at)
  if (sides_beyond(a) & sides_beyond(b) & sides_beyond(c)) != 0 { return none }

  // Each of these is 0 along the edge that's opposite one corner.
  (facing_a, facing_b, facing_c) = (line_through(b, c), line_through(c, a), line_through(a, b))
  volume = facing_a.dot(vec3(a.x, a.y, a.w))
  if facing is :counterclockwise and volume < 0.0 { return none }
  if facing is :clockwise and volume > 0.0 { return none }

  // A NaN or an infinity anywhere in the triangle fails this test.
  scale = 1.0 / volume
  (of_corners, of_products) =
    (corners_error(corners) * scale.abs(), products_error(a, b, c) * scale.abs())
  doubt = of_corners + of_products
  if not (doubt < max_doubt) { return none }

  // The corners' errors can tilt a thin triangle a long way, but they move no point of it by more
  // than the largest of them.
  extremes = Extremes.of([a, b, c])
  largest = greater(greater(corners[0].error, corners[1].error), corners[2].error)
  edge_error = lesser(2.0 * largest * extremes.magnification, of_corners) + of_products
  if not (edge_error * F64(max(width, height)) < max_edge_error) { return none }

  // Finite corners can still overflow, since each of these has products of three.
  depth = (facing_a * a.z + facing_b * b.z + facing_c * c.z) * scale
  if not (volume.is_finite() and depth.is_finite()) { return none }

  // On a steep slope even a hair matters, so the depth has to hold both at a pixel's center and
  // where the edges are sampled. The center may be just outside the triangle.
  pixels = Pixels.of(width, height)
  margin = vec3(0.0, 0.0, doubt + nudge_size(pixels.linear(depth), height))
  inward = F64(1.0).copysign(volume)

  // The margin would cut off all of a triangle that lies on the near plane, so one that's certainly
  // nowhere before it isn't cut at all.
  is_whole = corners[0].is_past & corners[1].is_past & corners[2].is_past
  Polygon {
    edges: [
      pixels.edge(facing_a * inward, line_error(b, c), height),
      pixels.edge(facing_b * inward, line_error(c, a), height),
      pixels.edge(facing_c * inward, line_error(a, b), height),
      pixels.linear(if is_whole { vec3(0.0, 0.0, 1.0) } else { depth - margin }),
    ],
    depth: pixels.linear((depth + margin) * F64(far_depth)),
    farthest: (extremes.farthest + doubt) * F64(far_depth),
    mark: Mark.for_doubt(doubt),
    top: row_at(extremes.highest, height, 0.0),
    bottom: row_at(extremes.lowest, height, 1.0),
  }
}

// A bit for each side of the view that a point is outside of.
inline fn sides_beyond(point: Vec4<F64>) -> Int {
  Int(point.x < -point.w)
    | (Int(point.x > point.w) << 1)
    | (Int(point.y < -point.w) << 2)
    | (Int(point.y > point.w) << 3)
    | (Int(point.z < 0.0) << 4)
    | (Int(point.z > point.w) << 5)
}

// The factors of x / w, y / w and 1 in a line's equation. Swapping the points flips the signs and
// changes no other bit, which is what keeps a shared edge free of cracks. A fused multiply-add
// would spoil that.
pub inline fn line_through(from: Vec4<F64>, to: Vec4<F64>) -> Vec3<F64> {
  vec3(from.y * to.w - from.w * to.y, from.w * to.x - from.x * to.w, from.x * to.y - from.y * to.x)
}

// How far rounding can change that line's value, anywhere on the screen. It doesn't shrink as the
// points come together, though the line's factors do. Swapping the points changes no bit of it.
inline fn line_error(from: Vec4<F64>, to: Vec4<F64>) -> F64 {
  relative_error * (size_of(from) * size_of(to))
}

// Divided by the volume, this and `products_error` bound the error in a depth or an edge anywhere
// on the screen. Both come from determinants of the corners. Moving one corner changes those by at
// most 24 times the move, times the other two corners' leverage.
inline fn corners_error(corners: [Vertex; 3]) -> F64 {
  [a, b, c] = corners
  moved =
    a.error * leverage(b.at, c.at) + b.error * leverage(c.at, a.at) + c.error * leverage(a.at, b.at)
  32.0 * moved
}

// Working out the determinants adds under 16 times `relative_error` of the product of the corners'
// sizes, and nudging the edges by `line_error` adds under 8 times.
inline fn products_error(a: Vec4<F64>, b: Vec4<F64>, c: Vec4<F64>) -> F64 {
  32.0 * relative_error * size_of(a) * size_of(b) * size_of(c)
}

inline fn leverage(a: Vec4<F64>, b: Vec4<F64>) -> F64 {
  lesser(size_of(a), size_of(b)) * size_of(a - b)
}

inline fn size_of(v: Vec4<F64>) -> F64 {
  greater(greater(v.x.abs(), v.y.abs()), greater(v.z.abs(), v.w.abs()))
}

// A pixel's center is at x / w = `first_x + step_x * column`, and likewise for y.
data Pixels { first_x: F64, step_x: F64, first_y: F64, step_y: F64 }

inline fn Pixels.of(width: Side, height: Side) -> Pixels {
  (step_x, step_y) = (2.0 / F64(width), -2.0 / F64(height))
  Pixels { first_x: step_x * 0.5 - 1.0, step_x, first_y: step_y * 0.5 + 1.0, step_y }
}

inline fn Pixels.linear(self, line: Vec3<F64>) -> Linear {
  Linear {
    per_column: line.x * @step_x,
    per_row: line.y * @step_y,
    at_origin: line.x * @first_x + line.y * @first_y + line.z,
  }
}

// The most that the nudge can change a function by.
inline fn nudge_size(line: Linear, height: Side) -> F64 {
  line.per_column.abs() * sideways_nudge + line.per_row.abs() * (upright_nudge * F64(height))
}

// Moves a top or left edge out, and any other in, by the nudge and by the line's own error. One
// fixed direction wouldn't do, since an edge that's nearly level would then pass for a top or a
// bottom one. But it does count as level if that error could be all of its tilt.
inline fn Pixels.edge(self, line: Vec3<F64>, error: F64, height: Side) -> Linear {
  edge = @linear(line)
  size = nudge_size(edge, height) + error
  is_level = line.x.abs() <= error < line.y.abs()
  moves_out = if is_level { edge.per_row > 0.0 } else { edge.is_top_or_left() }
  Linear { ..edge, at_origin: edge.at_origin + if moves_out { size } else { -size } }
}

// The range of y / w, the greatest z / w and the greatest 1 / w, over the part of a triangle that's
// past the near plane.
data Extremes { lowest: F64, highest: F64, farthest: F64, magnification: F64 }

inline fn Extremes.of(corners: [Vec4<F64>; 3]) -> Extremes {
  var extremes = Extremes { lowest: 1.0, highest: -1.0, farthest: 0.0, magnification: 0.0 }
  for i in 0..3 {
    (from, to) = (corners[i], corners[(i + 1) % 3])
    if from.z >= 0.0 { extremes.include(from) }
    if (from.z >= 0.0) != (to.z >= 0.0) { extremes.include(from.mix(to, from.z / (from.z - to.z))) }
  }

  extremes
}

inline fn Extremes.include(edit self, point: Vec4<F64>) {
  // With a tilted near plane, a point can be past it and yet behind the camera.
  if point.w <= 0.0 {
    self = Extremes { lowest: -1.0, highest: 1.0, farthest: 1.0, magnification: F64.infinity() }
    return
  }

  scale = 1.0 / point.w
  @lowest = lesser(point.y * scale, @lowest)
  @highest = greater(point.y * scale, @highest)
  @farthest = greater(point.z * scale, @farthest)
  @magnification = greater(scale, @magnification)
}

// The row that has y / w, counted on by `extra` rows.
inline fn row_at(y: F64, height: Side, extra: F64) -> Coordinate {
  i32(((1.0 - y) * 0.5 * F64(height) + extra).to_int_clamped(0, height))
}
