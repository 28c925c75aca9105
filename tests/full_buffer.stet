// A plain depth buffer, with a depth for every pixel. It clips and rasterizes as a textbook does,
// and shares no code with the package.
import occlusion { DepthRange, Facing }
import vectors { Vec3, Vec4, vec3, vec4 }
import extra/space { Bounds, Mat4 }

pub data FullBuffer {
  width: Size,
  height: Size,
  camera: Mat4<F32>,
  range: DepthRange,
  depths: List<F64>,
}

data Fragment { x: Int, y: Int, depth: F64 }

pub fn FullBuffer.new(
  width: Size,
  height: Size,
  camera: Mat4<F32>,
  range: DepthRange,
) -> FullBuffer {
  FullBuffer { width, height, camera, range, depths: List.filled(width * height, 1.0) }
}

pub fn FullBuffer.draw(edit self, corners: [Vec3<F32>; 3], facing: Facing, placement: Mat4<F32>) {
  for fragment in @fragments(corners.map(corner => @to_clip(corner, placement)), facing) {
    edit depth = @depths[fragment.y * @width + fragment.x]
    depth = min(depth, fragment.depth)
  }
}

// Whether drawing the box's six faces would pass the depth test at any pixel.
pub fn FullBuffer.shows(self, box: Bounds<F32>, placement: Mat4<F32>) -> Bool {
  corners = @box_corners(box, placement)
  faces = [[0, 1, 3, 2], [4, 5, 7, 6], [0, 1, 5, 4], [2, 3, 7, 6], [0, 2, 6, 4], [1, 3, 7, 5]]
  faces.any(face => {
    fragments = @fragments(face.map(i => corners[i]), :both)
    fragments.any(fragment => fragment.depth <= @depths[fragment.y * @width + fragment.x])
  })
}

pub fn FullBuffer.crosses_near_plane(self, box: Bounds<F32>, placement: Mat4<F32>) -> Bool {
  corners = @box_corners(box, placement)
  corners.any(corner => corner.z <= 0.0) and corners.any(corner => corner.z >= 0.0)
}

fn FullBuffer.box_corners(self, box: Bounds<F32>, placement: Mat4<F32>) -> List<Vec4<F64>> {
  var corners = List<Vec4<F64>>()
  for x in [box.low.x, box.high.x] {
    for y in [box.low.y, box.high.y] {
      for z in [box.low.z, box.high.z] { corners.push(@to_clip(vec3(x, y, z), placement)) }
    }
  }

  corners
}

// The result's z is 0 on the near plane, and w on the far one.
fn FullBuffer.to_clip(self, point: Vec3<F32>, placement: Mat4<F32>) -> Vec4<F64> {
  clip = widened(@camera).apply(widened(placement).apply(Vec4.of(point.to_f64(), 1.0)))
  z = match @range {
    :zero_to_one => clip.z
    :minus_one_to_one => (clip.z + clip.w) / 2.0
    :one_to_zero => clip.w - clip.z
  }

  vec4(clip.x, clip.y, z, clip.w)
}

fn widened(matrix: Mat4<F32>) -> Mat4<F64> {
  var wide = Mat4<F64>.identity()
  for i in 0..4 {
    for j in 0..4 { wide.columns[i][j] = F64(matrix.columns[i][j]) }
  }

  wide
}

fn FullBuffer.fragments(self, outline: [Vec4<F64>], facing: Facing) -> List<Fragment> {
  points = clipped_to_view(outline).map(point => {
    // Dividing last keeps a corner exact if it's on a half pixel.
    x = (point.w + point.x) * F64(@width) / (2.0 * point.w)
    y = (point.w - point.y) * F64(@height) / (2.0 * point.w)
    vec3(x, y, point.z / point.w)
  })

  var fragments = List<Fragment>()
  for i in 2..points.size {
    var a = points[0], b = copy points[i - 1], c = copy points[i]
    is_clockwise = side_of(a, b, c.x, c.y) > 0.0
    if facing == (if is_clockwise { Facing.counterclockwise } else { :clockwise }) { continue }
    if not is_clockwise { swap(edit b, edit c) }

    (low, high) = (a.min(b).min(c), a.max(b).max(c))
    for y in low.y.to_int_clamped(0, @height)..(high.y + 1.0).to_int_clamped(0, @height) {
      for x in low.x.to_int_clamped(0, @width)..(high.x + 1.0).to_int_clamped(0, @width) {
        if depth_in(a, b, c, F64(x) + 0.5, F64(y) + 0.5) is some(depth) {
          fragments.push(Fragment { x, y, depth })
        }
      }
    }
  }

  fragments
}

// The sides are well outside the screen, so most edges are left exact. They're needed because a
// tilted near plane meets the far one where w is 0.
fn clipped_to_view(outline: [Vec4<F64>]) -> List<Vec4<F64>> {
  var kept = clipped(clipped(outline, point => point.z), point => point.w - point.z)
  for sign in [-1.0, 1.0] {
    kept = clipped(kept, point => 64.0 * point.w + sign * point.x)
    kept = clipped(kept, point => 64.0 * point.w + sign * point.y)
  }

  kept
}

// The part of an outline where `inside` isn't negative.
fn clipped(outline: [Vec4<F64>], inside: fn(Vec4<F64>) -> F64) -> List<Vec4<F64>> {
  var kept = List<Vec4<F64>>()
  for i, from in outline {
    to = outline[(i + 1) % outline.size]
    (start, end) = (inside(from), inside(to))
    if start >= 0.0 { kept.push(from) }
    if (start >= 0.0) != (end >= 0.0) { kept.push(from + (to - from) * (start / (start - end))) }
  }

  kept
}

// The corners go clockwise.
fn depth_in(a: Vec3<F64>, b: Vec3<F64>, c: Vec3<F64>, x: F64, y: F64) -> F64? {
  if not (is_inside(a, b, x, y) and is_inside(b, c, x, y) and is_inside(c, a, x, y)) { return none }
  (of_a, of_b, of_c) = (side_of(b, c, x, y), side_of(c, a, x, y), side_of(a, b, x, y))
  (of_a * a.z + of_b * b.z + of_c * c.z) / (of_a + of_b + of_c)
}

fn is_inside(from: Vec3<F64>, to: Vec3<F64>, x: F64, y: F64) -> Bool {
  side = side_of(from, to, x, y)
  is_top_or_left = to.y < from.y or (to.y == from.y and to.x > from.x)
  side > 0.0 or (side == 0.0 and is_top_or_left)
}

fn side_of(from: Vec3<F64>, to: Vec3<F64>, x: F64, y: F64) -> F64 {
  (to.x - from.x) * (y - from.y) - (to.y - from.y) * (x - from.x)
}
