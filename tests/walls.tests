// A flat wall that's alone in a buffer has no cracks.
import occlusion { Buffer, Side }
import random { Rng }
import vectors { Vec3, vec3 }
import extra/space { Bounds, Mat4 }
import ./geometry { moved_to, scatter }

type Order = as_given | reversed | shuffled

// The triangles that join each pair of vertices to the next pair.
fn strip_of(vertex_count: Size) -> List<[u32; 3]> {
  var triangles = List<[u32; 3]>()
  for a in u32(0)..u32(vertex_count - 2) by 2 {
    triangles.extend([[a, a + 2, a + 3], [a, a + 3, a + 1]])
  }

  triangles
}

fn arrange(edit triangles: [[u32; 3]], order: Order, seed: u64) {
  var rng = random.new(seed)
  match order {
    :as_given => {}
    :reversed => triangles.reverse()
    :shuffled => rng.shuffle(edit triangles)
  }
}

fn with_strip(pairs: [[Vec3<F32>; 2]], order: Order, width: Side, height: Side) -> Buffer {
  var buffer = Buffer(width, height, :zero_to_one), triangles = strip_of(2 * pairs.size)
  arrange(edit triangles, order, 1)
  buffer.begin_frame(Mat4<F32>.perspective(1, 16.0 / 9.0, 0.1, 1000))
  buffer.add_mesh(pairs.flat_map(pair => pair.list()), triangles) catch e { panic("{e}") }
  buffer
}

test "a wall at a glancing angle has no crack, even if its far end comes first" {
  pairs = List.filled_by(9, i => {
    d = F32(64 - 8 * i)
    [vec3(d / 32.0 - 0.5, -20, -d), vec3(d / 32.0 - 0.5, 20, -d)]
  })

  buffer = with_strip(pairs, each(Order.all), 640, 360)
  expect not buffer.is_visible(Bounds { low: vec3(-10, -1, -501), high: vec3(8, 1, -500) })
  for x in 323..=326 { expect buffer.depth_at(x, 180) < 1.0 }
  expect buffer.is_visible(Bounds { low: vec3(10, -1, -501), high: vec3(20, 1, -500) })
}

test "a long floor hides what's under it" {
  pairs = List.filled_by(46, i => {
    d = F32(900 - 20 * i)
    [vec3(-300, -1, -d), vec3(300, -1, -d)]
  })

  buffer = with_strip(pairs, each(Order.all), 640, 360)
  expect not buffer.is_visible(Bounds { low: vec3(-5, -30, -951), high: vec3(5, -8, -950) })
  expect buffer.is_visible(Bounds { low: vec3(-5, -1, -101), high: vec3(5, 1, -100) })
}

test "a wall of 50 panels beside the camera hides what's behind it" {
  pairs = List.filled_by(51, i => {
    d = F32(1 + 4 * i)
    [vec3(0.5, -150, -d), vec3(0.5, 150, -d)]
  })

  buffer = with_strip(pairs, each(Order.all), 320, 180)
  expect not buffer.is_visible(Bounds { low: vec3(12, -5, -905), high: vec3(16, 5, -900) })
}

// The size of the screen for random walls.
const columns = 40
const rows = 20

// A wall runs away from the eye, past it at any distance and tilted any way. It may cross the near
// plane or the far one.
data Wall {
  vertices: List<Vec3<F32>>,
  triangles: List<[u32; 3]>,
  placement: Mat4<F32>,
  is_rounded: Bool = false,
}

fn any_wall(edit rng: Rng, eye: Vec3<F32>) -> Wall {
  length = [F32(10), 200, 999, 1500][rng.below(4)]
  cuts = List.filled_by(3 + rng.below(8), _ => length * F32(rng.float()).powi(3) - 1.0).sorted()
  half = [F32(1), 20, 300][rng.below(3)]
  turn = scatter(edit rng, 1) * vec3(F32(0.3), 0.3, 3)
  beside = vec3(F32(0.02 * F64(500).pow(rng.float())), 0, 0)
  vertices = cuts.flat_map(d => [vec3(0, -half, -d) + beside, vec3(0, half, -d) + beside])
  placement = moved_to(eye, turn: turn)
  var wall = Wall { vertices, triangles: strip_of(vertices.size), placement }

  // It may have a back, whose panels are cut along their other diagonals. Or its vertices may be
  // rounded into the world, which leaves it only as flat as an F32 allows.
  if rng.chance(0.5) {
    for a in u32(0)..u32(vertices.size - 2) by 2 {
      wall.triangles.extend([[a, a + 1, a + 2], [a + 1, a + 3, a + 2]])
    }
  } else if rng.chance(0.5) {
    wall.vertices = vertices.map(vertex => placement.transform_point(vertex))
    (wall.placement, wall.is_rounded) = (Mat4.identity(), true)
  }

  wall
}

fn Wall.depths(self, empty: Buffer, triangles: [[u32; 3]]) -> List<F64> {
  var buffer = copy empty
  buffer.add_mesh(@vertices, triangles, placement: @placement) catch e { panic("{e}") }
  List.filled_by(columns * rows, i => buffer.depth_at(i % columns, i / columns))
}

fn tile_of(pixel: Int) -> Int { pixel / columns / 4 * columns + pixel % columns / 8 }

test "a flat wall blocks every pixel that one of its triangles would alone, in any order" (
  seed: u64,
) {
  expect_no_cracks(seed)
}

// These walls have backs, and slivers that rounding puts at over twice their distance.
test "a two-sided wall has no crack, far from the origin" {
  expect_no_cracks(each(37_963, 107_545, 112_936, 136_223, 160_243, 277_008))
}

// A tile has too few depths to keep each triangle's, so a pixel may get the farthest in its tile.
fn expect_no_cracks(seed: u64) {
  var rng = random.new(seed), empty = Buffer(columns, rows, :zero_to_one)
  eye = scatter(edit rng, [F32(0), 100, 50_000][rng.below(3)])
  view = moved_to(-eye)
  empty.begin_frame(Mat4<F32>.perspective([F32(0.1), 1][rng.below(2)], 2, 0.1, 1000).times(view))
  var wall = any_wall(edit rng, eye)
  var is_blocked = [false; columns * rows], farthest = [0.0; columns * rows]
  for triangle in wall.triangles {
    for i, depth in wall.depths(empty, [triangle]) {
      if depth == 1.0 { continue }

      // Rounding may fold a wall, so that one triangle is in front of another. Then it isn't flat.
      if is_blocked[i] and wall.is_rounded { return }
      is_blocked[i] = true
      farthest[tile_of(i)] = max(farthest[tile_of(i)], depth)
    }
  }

  for order in Order.all {
    arrange(edit wall.triangles, order, seed)
    for i, depth in wall.depths(empty, wall.triangles) {
      expect if is_blocked[i] { depth <= farthest[tile_of(i)] } else { depth == 1.0 }
    }
  }
}
