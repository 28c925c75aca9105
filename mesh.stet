// Draws a mesh's triangles, and measures a mesh, so that one which is hidden needn't be drawn.
import masks
import vectors { Vec3, vec3 }
import extra/space { Bounds }
import ./grid { Grid }
import ./polygon { Polygon, Scanner }
import ./projection { Projection }
import ./screen { Side }
import ./sieve { Batch, Limits }
import ./tile { far_depth }
import ./triangle { Facing, Vertex, to_polygon }

pub simd fn draw(
  edit grid: Grid,
  vertices: [Vec3<F32>],
  triangles: [[u32; 3]],
  camera: Projection,
  facing: Facing,
) {
  proved require triangles.all(corners => corners.all(vertex => vertex < vertices.size))

  claim grid.is_no_farther_than(old grid)
  claim gains_only_mesh(grid, old grid, vertices, triangles, camera, facing)

  for first in 0..triangles.size by 8 {
    // A short batch is filled up with its last triangle.
    count = min(triangles.size - first, 8)
    batch = Batch.of(k => corners_of(triangles[first + min(k, count - 1)], vertices))
    sifted = batch.sift(camera, facing, grid.width, grid.height)
    var kept = u64(sifted.kept & (0xff >> (8 - count)))
    while kept != 0 {
      invariant gains_only_mesh(grid, old grid, vertices, triangles, camera, facing)
      invariant every lane in 0..64 {
        if has_bit(kept, lane) { lane < count and has_bit(sifted.kept, lane) }
      }

      k = masks.first_set_bit(kept)
      kept = masks.clear_first_set_bit(kept)
      limits = sifted.limits(k)
      if is_in_front(limits, grid) {
        draw_sifted(edit grid, corners_of(triangles[first + k], vertices), camera, facing, limits)
      }
    }
  }

  grid.settle()
}

// For one triangle, a batch would cost more than it saved.
pub simd fn draw_lone(
  edit grid: Grid,
  corners: [Vec3<F32>; 3],
  camera: Projection,
  facing: Facing,
) {
  claim grid.is_no_farther_than(old grid),
    gains_only_triangle(grid, old grid, corners, camera, facing)

  [a, b, c] = vertices_of(corners, camera)
  polygon = to_polygon([a, b, c], facing, grid.width, grid.height) else return
  limits = Limits.of(a.at, b.at, c.at, grid.width, grid.height)
  if limits.has_pixels() and is_in_front(limits, grid) {
    grid.draw(within(polygon, limits))
    grid.settle()
  }
}

inline fn corners_of(triangle: [u32; 3], vertices: [Vec3<F32>]) -> [Vec3<F32>; 3] {
  proved require triangle.all(vertex => vertex < vertices.size)

  [a, b, c] = triangle
  [vertices[a], vertices[b], vertices[c]]
}

// Most triangles don't get this far, and the loop over them is quicker without it.
simd fn draw_sifted(
  edit grid: Grid,
  corners: [Vec3<F32>; 3],
  camera: Projection,
  facing: Facing,
  limits: Limits,
) {
  claim grid.is_no_farther_than(old grid),
    gains_only_triangle(grid, old grid, corners, camera, facing)

  polygon = to_polygon(vertices_of(corners, camera), facing, grid.width, grid.height) else return
  grid.draw(within(polygon, limits))
}

inline fn vertices_of(corners: [Vec3<F32>; 3], camera: Projection) -> [Vertex; 3] {
  [a, b, c] = corners
  [Vertex.of(a, camera), Vertex.of(b, camera), Vertex.of(c, camera)]
}

// Whether a triangle might be in front of any tile's guarantee.
inline fn is_in_front(limits: Limits, grid: Grid) -> Bool {
  proved require limits.is_on_screen(grid.width, grid.height)

  limits.nearest
    < grid.pyramid.farthest_in(limits.left, limits.top, limits.right - 1, limits.bottom - 1)
}

inline fn within(polygon: Polygon, limits: Limits) -> Polygon {
  Polygon { ..polygon, left: limits.left, right: limits.right, nearest: limits.nearest }
}

// How near a triangle may bring a pixel.
spec fn depth_of(
  corners: [Vec3<F32>; 3],
  camera: Projection,
  facing: Facing,
  width: Side,
  height: Side,
  x: Size,
  y: Size,
) -> Int {
  opaque

  polygon = to_polygon(vertices_of(corners, camera), facing, width, height) else return far_depth
  Scanner(polygon, width, height).depth_at(x, y)
}

// No pixel is blocked any nearer than it was, except by this triangle.
pub spec fn gains_only_triangle(
  grid: Grid,
  before: Grid,
  corners: [Vec3<F32>; 3],
  camera: Projection,
  facing: Facing,
) -> Bool {
  grid.width == before.width and grid.height == before.height and every y in 0..grid.height {
    every x in 0..grid.width {
      grid.depth_at(x, y) >= min(
        before.depth_at(x, y),
        depth_of(corners, camera, facing, grid.width, grid.height, x, y),
      )
    }
  }
}

// No pixel is blocked any nearer than it was, except by one of these triangles.
pub spec fn gains_only_mesh(
  grid: Grid,
  before: Grid,
  vertices: [Vec3<F32>],
  triangles: [[u32; 3]],
  camera: Projection,
  facing: Facing,
) -> Bool {
  grid.width == before.width and grid.height == before.height and every y in 0..grid.height {
    every x in 0..grid.width {
      grid.depth_at(x, y) >= before.depth_at(x, y) or any triangle in triangles {
        [a, b, c] = triangle
        max(a, max(b, c)) < vertices.size
          and grid.depth_at(x, y) >= depth_of(
            [vertices[a], vertices[b], vertices[c]],
            camera,
            facing,
            grid.width,
            grid.height,
            x,
            y,
          )
      }
    }
  }
}

// The box around the points. It leaves out any NaN, since a triangle with one blocks nothing.
pub inline fn bounds_of(points: [Vec3<F32>]) -> Bounds<F32> {
  var lows = [[F32.infinity(); 8]; 3], highs = [[-F32.infinity(); 8]; 3]
  if points.size < 8 {
    for point in points {
      widen(edit lows, edit highs, [[point.x; 8], [point.y; 8], [point.z; 8]])
    }
  } else {
    // The last eight may overlap those before them.
    for start in 0..points.size by 8 {
      at = min(start, points.size - 8)
      var group = [[F32(0); 8]; 3]
      for k in 0..8 {
        (group[0][k], group[1][k], group[2][k]) =
          (points[at + k].x, points[at + k].y, points[at + k].z)
      }

      widen(edit lows, edit highs, group)
    }
  }

  for apart in [4, 2, 1] {
    for axis in 0..3 {
      (low, high) = (lows[axis], highs[axis])
      for k in 0..8 {
        lows[axis][k] = if low[k ^ apart] < low[k] { low[k ^ apart] } else { low[k] }
        highs[axis][k] = if high[k ^ apart] > high[k] { high[k ^ apart] } else { high[k] }
      }
    }
  }

  Bounds {
    low: vec3(lows[0][0], lows[1][0], lows[2][0]),
    high: vec3(highs[0][0], highs[1][0], highs[2][0]),
  }
}

inline fn widen(edit lows: [[F32; 8]; 3], edit highs: [[F32; 8]; 3], group: [[F32; 8]; 3]) {
  for axis in 0..3 {
    for k in 0..8 {
      value = group[axis][k]
      lows[axis][k] = if value < lows[axis][k] { value } else { lows[axis][k] }
      highs[axis][k] = if value > highs[axis][k] { value } else { highs[axis][k] }
    }
  }
}
