// The package's answers, worked out the plain way: one triangle, one tile and one corner at a time,
// with no shortcuts. It shares no code with the package, which has to agree with it exactly. So the
// order of each sum here matters.
import occlusion { DepthRange, Facing }
import vectors { Vec3, Vec4, vec3, vec4 }
import extra/space { Bounds, Mat4 }

const far = 1 << 24
const all_pixels: u32 = 0xffff_ffff
const relative_error = 1.0 / F64(1 << 49)

data Tile { mask: u32 = 0, partial: Int = far, guaranteed: Int = far }

// Each of `exact_z` is none if its column's z was rounded.
data Camera { columns: [Vec4<F64>; 4], weights: [F64; 4], exact_z: [F64?; 4] = [none; 4] }

pub type PlainBuffer { width: Size, height: Size, camera: Camera, tiles: List<Tile> }

pub fn PlainBuffer.new(
  width: Size,
  height: Size,
  matrix: Mat4<F32>,
  range: DepthRange,
) -> PlainBuffer {
  var camera = Camera { columns: [Vec4.zero(); 4], weights: [0.0; 4] }
  for i, [x, y, z, w] in matrix.columns {
    column = vec4(x, y, z, w).to_f64()
    depth = match range {
      :zero_to_one => column.z
      :minus_one_to_one => (column.z + column.w) / 2.0
      :one_to_zero => column.w - column.z
    }

    camera.columns[i] = Vec4 { ..column, z: depth }
    camera.exact_z[i] = match range {
      :zero_to_one => column.z
      :minus_one_to_one => exact_sum(column.z / 2.0, column.w / 2.0)
      :one_to_zero => exact_sum(column.w, -column.z)
    }

    camera.weights[i] = column.x.abs() + column.y.abs() + column.z.abs() + column.w.abs()
  }

  tiles = List.filled(width.ceil_div(8) * height.ceil_div(4), Tile {})
  PlainBuffer { width, height, camera, tiles }
}

fn Camera.placed(self, placement: Mat4<F32>?) -> Camera {
  matrix = placement else return self
  var placed = Camera { columns: [Vec4.zero(); 4], weights: [0.0; 4] }
  for i, column in matrix.columns {
    placed.exact_z[i] = @exact_z_at(column)
    for j, factor in column {
      placed.columns[i] += @columns[j] * F64(factor)
      placed.weights[i] += @weights[j] * F64(factor).abs()
    }
  }

  placed
}

fn Camera.apply(self, point: Vec3<F32>) -> Vec4<F64> {
  @columns[0] * F64(point.x) + @columns[1] * F64(point.y) + @columns[2] * F64(point.z) + @columns[3]
}

fn Camera.error_at(self, reach: Vec3<F64>) -> F64 {
  total = @weights[0] * reach.x + @weights[1] * reach.y + @weights[2] * reach.z + @weights[3]
  total * relative_error
}

// It's none if any step would be rounded.
fn Camera.exact_z_at(self, point: [F32; 4]) -> F64? {
  var total = 0.0
  for i, number in point {
    if number == 0.0 { continue }
    factor = try @exact_z[i]
    term = factor * F64(number)
    if factor.mul_add(F64(number), -term) != 0.0 { return none }
    total = try exact_sum(total, term)
  }

  total
}

fn exact_sum(a: F64, b: F64) -> F64? {
  (large, small) = if a.abs() >= b.abs() { (a, b) } else { (b, a) }
  if (large + small) - large == small { a + b } else { none }
}

// Whether rounding leaves no doubt that a point is on the near plane or past it.
fn Camera.is_past(self, point: Vec3<F32>) -> Bool {
  @apply(point).z > @error_at(point.to_f64().abs())
    or @exact_z_at([point.x, point.y, point.z, 1]) is some(z) and z >= 0.0
}

fn PlainBuffer.tile_of(self, x: Int, y: Int) -> Int { y / 4 * @width.ceil_div(8) + x / 8 }

pub fn PlainBuffer.guaranteed_depth(self, x: Int, y: Int) -> F64 {
  F64(@tiles[@tile_of(x, y)].guaranteed) / F64(far)
}

pub fn PlainBuffer.depth_at(self, x: Int, y: Int) -> F64 {
  tile = @tiles[@tile_of(x, y)]
  is_masked = (tile.mask >> (y % 4 * 8 + x % 8)) & 1 == 1
  F64(if is_masked { min(tile.partial, tile.guaranteed) } else { tile.guaranteed }) / F64(far)
}

pub fn PlainBuffer.is_visible(self, box: Bounds<F32>, placement: Mat4<F32>?) -> Bool {
  camera = @camera.placed(placement)
  ends = [box.low, box.high]
  corners =
    List.filled_by(8, k => camera.apply(vec3(ends[k % 2].x, ends[k / 2 % 2].y, ends[k / 4].z)))
  error = camera.error_at(box.low.to_f64().abs() + box.high.to_f64().abs())
  if corners.all(at => at.z < -error) { return false }
  if not corners.all(at => at.z > error and at.w > error * F64(4 * far)) { return true }
  if corners.all(at => at.x < -at.w) or corners.all(at => at.x > at.w) { return false }

  (half_width, half_height, border) = (F64(@width) / 2.0, F64(@height) / 2.0, 1.0 + 1.0 / 128.0)
  var left: Int = @width, right = 0, top: Int = @height, bottom = 0, nearest = far + 1
  for at in corners {
    scale = 1.0 / at.w
    x = (half_width - 0.5) + at.x * scale * half_width
    y = (half_height - 0.5) - at.y * scale * half_height
    left = min(left, (x - border).ceil().to_int_clamped(0, @width))
    right = max(right, (x + border).ceil().to_int_clamped(0, @width))
    top = min(top, (y - border).ceil().to_int_clamped(0, @height))
    bottom = max(bottom, (y + border).ceil().to_int_clamped(0, @height))
    nearest = min(nearest, (at.z * scale * F64(far) - 1.0).to_int_clamped(0, far + 1))
  }

  for y in top..bottom {
    for x in left..right {
      if F64(nearest) / F64(far) <= @depth_at(x, y) { return true }
    }
  }

  false
}

pub fn PlainBuffer.add(edit self, points: [Vec3<F32>; 3], facing: Facing, placement: Mat4<F32>?) {
  camera = @camera.placed(placement)
  corners = [camera.apply(points[0]), camera.apply(points[1]), camera.apply(points[2])]
  if is_out_of_view(corners) { return }

  [a, b, c] = corners
  lines = [line_through(b, c), line_through(c, a), line_through(a, b)]
  volume = lines[0].dot(vec3(a.x, a.y, a.w))
  if facing is :counterclockwise and volume < 0.0 { return }
  if facing is :clockwise and volume > 0.0 { return }

  errors = points.map(point => camera.error_at(point.to_f64().abs()))
  moved = errors[0] * leverage(b, c) + errors[1] * leverage(c, a) + errors[2] * leverage(a, b)
  scale = 1.0 / volume
  of_corners = 32.0 * moved * scale.abs()
  of_products = 32.0 * relative_error * size_of(a) * size_of(b) * size_of(c) * scale.abs()
  doubt = of_corners + of_products
  if not (doubt < 1.0 / 256.0) { return }

  (lowest, highest, farthest, magnification) = extremes_of(corners)
  shift = 2.0 * max(max(errors[0], errors[1]), errors[2]) * magnification
  edge_error = shift.min_ignoring_nan(of_corners) + of_products
  if not (edge_error * F64(max(@width, @height)) < 1.0 / 256.0) { return }

  depth = (lines[0] * a.z + lines[1] * b.z + lines[2] * c.z) * scale
  if not (volume.is_finite() and depth.is_finite()) { return }

  var edges = List.filled_by(3, i => {
    edge = @in_pixels(lines[i] * F64(1.0).copysign(volume))
    rounding = relative_error * (size_of(corners[(i + 1) % 3]) * size_of(corners[(i + 2) % 3]))
    nudge = @nudge_size(edge) + rounding
    is_level = lines[i].x.abs() <= rounding and lines[i].y.abs() > rounding
    moves_out = is_top_or_left(if is_level { Vec3 { ..edge, x: 0.0 } } else { edge })
    Vec3 { ..edge, z: edge.z + if moves_out { nudge } else { -nudge } }
  })

  margin = vec3(0.0, 0.0, doubt + @nudge_size(@in_pixels(depth)))
  if not points.all(point => camera.is_past(point)) { edges.push(@in_pixels(depth - margin)) }
  plane = @in_pixels((depth + margin) * F64(far))
  top = ((1.0 - highest) * 0.5 * F64(@height)).to_int_clamped(0, @height)
  bottom = ((1.0 - lowest) * 0.5 * F64(@height) + 1.0).to_int_clamped(0, @height)
  for row in top / 8 * 8..min(bottom.round_up(8), @height) by 4 {
    spans = List.filled_by(4, k => @span(edges, min(row + k, @height - 1)))
    for column in 0..@width by 8 {
      var coverage: u32 = 0
      for k, (start, end) in spans {
        for x in max(start, column)..min(end, column + 8) { coverage |= u32(1) << (8 * k + x % 8) }
      }

      of_plane = tile_depth(plane, column, row).to_int_clamped(0, far)
      of_corner = ((farthest + doubt) * F64(far) + 1.0).to_int_clamped(0, far)
      var deepest = min(of_plane, of_corner)
      if doubt * F64(far) > 256.0 and deepest < far { deepest = deepest / 64 * 64 + 63 }
      @tiles[@tile_of(column, row)].add(coverage, deepest, of_plane)
    }
  }
}

// Each of the other's tiles is two blockers: one that covers it, and then its mask.
pub fn PlainBuffer.merge(edit self, other: PlainBuffer) {
  for i, tile in other.tiles {
    @tiles[i].add(all_pixels, tile.guaranteed, tile.guaranteed)
    @tiles[i].add(tile.mask, tile.partial, tile.partial)
  }
}

fn Tile.add(edit self, coverage: u32, depth: Int, of_plane: Int) {
  before = self
  is_full = (coverage | @mask) == all_pixels
  is_nearer = depth < @partial
  if is_full {
    @guaranteed =
      min(@guaranteed, if coverage == all_pixels { depth } else { max(depth, @partial) })
  }

  if depth >= before.guaranteed or (if is_nearer { coverage } else { coverage & ~@mask }) == 0 {
    return
  }

  var discards = @partial - depth > before.guaranteed - @partial
  if before.guaranteed == far and @mask & ~coverage != 0 {
    may_be_one_wall = coverage & @mask == 0 or @partial - of_plane <= 1024 or @partial % 64 == 63
    discards = not may_be_one_wall and @partial - of_plane > far - @partial
  }

  if is_nearer and (is_full or discards) {
    (@mask, @partial) = (coverage, depth)
  } else if not is_full {
    (@mask, @partial) = (coverage | @mask, max(depth, @partial))
  }
}

fn is_out_of_view(corners: [Vec4<F64>]) -> Bool {
  corners.all(at => at.x < -at.w)
    or corners.all(at => at.x > at.w)
    or corners.all(at => at.y < -at.w)
    or corners.all(at => at.y > at.w)
    or corners.all(at => at.z < 0.0)
    or corners.all(at => at.z > at.w)
}

fn line_through(a: Vec4<F64>, b: Vec4<F64>) -> Vec3<F64> {
  vec3(a.y * b.w - a.w * b.y, a.w * b.x - a.x * b.w, a.x * b.y - a.y * b.x)
}

fn size_of(v: Vec4<F64>) -> F64 { max(max(v.x.abs(), v.y.abs()), max(v.z.abs(), v.w.abs())) }
fn leverage(a: Vec4<F64>, b: Vec4<F64>) -> F64 { min(size_of(a), size_of(b)) * size_of(a - b) }

// Turns a line's factors of x / w, y / w and 1 into factors of a pixel's column, its row and 1.
fn PlainBuffer.in_pixels(self, line: Vec3<F64>) -> Vec3<F64> {
  (step_x, step_y) = (2.0 / F64(@width), -2.0 / F64(@height))
  at_origin = line.x * (step_x * 0.5 - 1.0) + line.y * (step_y * 0.5 + 1.0) + line.z
  vec3(line.x * step_x, line.y * step_y, at_origin)
}

fn PlainBuffer.nudge_size(self, line: Vec3<F64>) -> F64 {
  line.x.abs() / F64(1 << 24) + line.y.abs() * (F64(@height) / F64(1 << 48))
}

fn is_top_or_left(edge: Vec3<F64>) -> Bool { edge.x > 0.0 or (edge.x == 0.0 and edge.y > 0.0) }

// The least and greatest y / w, and the greatest z / w and 1 / w, of the part that's past the near
// plane.
fn extremes_of(corners: [Vec4<F64>; 3]) -> (F64, F64, F64, F64) {
  var points = List<Vec4<F64>>()
  for i, from in corners {
    to = corners[(i + 1) % 3]
    if from.z >= 0.0 { points.push(from) }
    if (from.z >= 0.0) != (to.z >= 0.0) { points.push(from.mix(to, from.z / (from.z - to.z))) }
  }

  var lowest = 1.0, highest = -1.0, farthest = 0.0, magnification = 0.0
  for point in points {
    if point.w <= 0.0 {
      (lowest, highest, farthest, magnification) = (-1.0, 1.0, 1.0, F64.infinity())
      continue
    }

    lowest = lowest.min_ignoring_nan(point.y * (1.0 / point.w))
    highest = highest.max_ignoring_nan(point.y * (1.0 / point.w))
    farthest = farthest.max_ignoring_nan(point.z * (1.0 / point.w))
    magnification = magnification.max_ignoring_nan(1.0 / point.w)
  }

  (lowest, highest, farthest, magnification)
}

// The columns of a row that are inside every edge. Those past the screen go with its last one.
fn PlainBuffer.span(self, edges: [Vec3<F64>], row: Int) -> (Int, Int) {
  var from = 0.0, to = F64(@width)
  for edge in edges {
    crossing = (edge.y * F64(row) + edge.z) * min(1.0 / edge.x.abs(), 1e300)
    if is_top_or_left(edge) {
      from = from.max_ignoring_nan(-crossing)
    } else {
      to = to.min_ignoring_nan(crossing)
    }
  }

  [start, end] = [from, to].map(x => x.ceil().to_int_clamped(0, @width)) else panic("there are two")
  (if start < @width { start } else { 1 << 15 }, if end < @width { end } else { 1 << 15 })
}

// A plane's depth at a tile's deepest corner, plus 1. It's measured from a block of 32 by 8 pixels.
fn tile_depth(plane: Vec3<F64>, left: Int, top: Int) -> F64 {
  at_block = plane.x * F64(left / 32 * 32) + (plane.y * F64(top / 8 * 8) + plane.z)
  to_corner = max(plane.x, 0.0) * 7.0 + max(plane.y, 0.0) * 3.0 + 1.0
  at_block + (plane.x * F64(left % 32) + plane.y * F64(top % 8) + to_corner)
}
