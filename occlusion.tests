import math { pi }
import vectors { vec3 }
import ./tests/geometry { moved_to }
import ./tests/room { Wall, add_wall, buffer_of, sofa, usual_wall }

// The camera is at the origin and looks down -z, with its planes at 0.5 and 100.
fn new_frame(width: Side = 96, height: Side = 64) -> Buffer {
  var buffer = Buffer(width, height, :zero_to_one)
  buffer.begin_frame(Mat4<F32>.perspective(F32(pi / 2.0), 1.5, 0.5, 100))
  buffer
}

const tall_wall = Wall { left: -3, right: 3, z: -5, half_height: 3 }

// A box of side 1.
fn crate_at(x: F32, distance: F32) -> Bounds<F32> {
  Bounds { low: vec3(x - 0.5, -0.5, -distance - 0.5), high: vec3(x + 0.5, 0.5, -distance + 0.5) }
}

test "a wall hides only what's wholly behind it" {
  var buffer = new_frame()
  expect buffer.is_visible(crate_at(0, 8))
  add_wall(edit buffer, tall_wall)
  expect not buffer.is_visible(crate_at(0, 8))
  expect not buffer.is_visible(crate_at(0, 5.51))
  expect buffer.is_visible(crate_at(0, 5.49))
  expect buffer.is_visible(crate_at(0, 3))
  expect buffer.is_visible(crate_at(4.5, 8))
}

test "two walls together hide what neither does alone" {
  var buffer = new_frame()
  add_wall(edit buffer, Wall { ..tall_wall, right: 0.1 })
  expect buffer.is_visible(crate_at(0, 9))
  add_wall(edit buffer, Wall { ..tall_wall, left: 0, right: 4, z: -7 })
  expect not buffer.is_visible(crate_at(0, 9))
}

test "a slit of one pixel shows what's behind it" {
  var buffer = new_frame()
  add_wall(edit buffer, Wall { ..tall_wall, right: 0.07 })
  add_wall(edit buffer, Wall { ..tall_wall, left: 0.09 })
  expect buffer.is_visible(crate_at(0, 9))
}

test "a wall doesn't hide its own box" (steps: u8) {
  var buffer = new_frame()
  distance = 0.6 + F32(steps) * 0.37
  add_wall(edit buffer, Wall { left: -900, right: 900, z: -distance, half_height: 900 })
  expect buffer.is_visible(Bounds { low: vec3(-1, -1, -distance), high: vec3(1, 1, -distance) })
}

test "a wall across the view hides all that's behind it, on a screen of any size" {
  var buffer = new_frame(each(1, 7, 32, 33, 100), each(1, 4, 9, 100))
  half: F32 = each(8.0, 1e6)
  add_wall(edit buffer, Wall { left: -half, right: half, z: -5, half_height: half })
  expect not buffer.is_visible(Bounds { low: vec3(-99, -99, -99), high: vec3(99, 99, -5.1) })
}

test "a box that crosses the near plane is visible, whatever is in front of the camera" {
  var buffer = new_frame()
  add_wall(edit buffer, Wall { ..tall_wall, left: -9, right: 9, z: -0.500_01 })
  expect not buffer.is_visible(crate_at(0, 1.1))
  expect buffer.is_visible(crate_at(each(0.0, 50.0), each(0.9, 0.5, 0.1)))
}

test "a new frame forgets the blockers, and before the first one all is visible" {
  var buffer = new_frame()
  add_wall(edit buffer, tall_wall)
  buffer.begin_frame(Mat4<F32>.perspective(1, 1.5, 0.5, 100))
  expect buffer.is_visible(crate_at(0, 8))

  var unused = Buffer(8, 8, each(DepthRange.all))
  add_wall(edit unused, tall_wall)
  expect unused.is_visible(crate_at(0, 8))
}

test "a pixel's depth is the wall's, and its tile's is too once the wall fills it" {
  var buffer = new_frame()
  add_wall(edit buffer, tall_wall)
  wall = (1.0 - 0.5 / 5.0) * 100.0 / 99.5
  expect buffer.guaranteed_depth(48, 32).is_near(wall, 1e-6)
  expect buffer.depth_at(66, 32).is_near(wall, 1e-6) and buffer.guaranteed_depth(66, 32) == 1.0
  expect buffer.depth_at(67, 32) == 1.0
}

// A square of side 2 that faces +z.
const square: [Vec3<F32>; 4] = [vec3(-1, -1, 0), vec3(1, -1, 0), vec3(1, 1, 0), vec3(-1, 1, 0)]
const square_triangles: [[u32; 3]; 2] = [[0, 1, 2], [0, 2, 3]]

test "a mesh blocks where it's placed, if it faces the right way" {
  var buffer = new_frame()
  facing = each(Facing.all)
  buffer.add_mesh(square, square_triangles, facing, moved_to(vec3(2, 0, -5), scale: 3))
  expect buffer.is_visible(crate_at(4, 8)) == (facing is :clockwise)
  expect buffer.is_visible(crate_at(-4, 8))
}

test "a camera that flips y, or a placement that mirrors, turns a mesh's facing around" {
  (is_flipped, is_mirrored) = (each(false, true), each(false, true))
  var buffer = new_frame(), camera = Mat4<F32>.perspective(1, 1.5, 0.5, 100)
  var placement = moved_to(vec3(0, 0, -5), scale: 3)
  if is_flipped { camera.columns[1][1] *= -1.0 }
  if is_mirrored { placement.columns[0][0] *= -1.0 }
  buffer.begin_frame(camera)
  buffer.add_mesh(square, square_triangles, :counterclockwise, placement)
  expect buffer.is_visible(crate_at(0, 8)) == (is_flipped != is_mirrored)
}

test "a box is tested where it's placed" {
  var buffer = new_frame()
  add_wall(edit buffer, tall_wall)
  expect not buffer.is_visible_at(crate_at(0, 0), moved_to(vec3(0, 0, -8), scale: 2))
  expect buffer.is_visible_at(crate_at(0, 0), moved_to(vec3(0, 0, -8), scale: 7))
}

test "a mesh with a missing vertex is refused whole" {
  var buffer = new_frame()
  expect buffer.add_mesh(
    square,
    [[0, 1, 2], [0, 4, 3]],
    placement: moved_to(vec3(0, 0, -5), scale: 3),
  ) fails MissingVertex { triangle: 1, vertex: 4 }

  expect buffer.grid == new_frame().grid
}

test "the refusal names the first bad triangle's greatest vertex, and an empty mesh is accepted" {
  var buffer = buffer_of([]), refusal = ""
  triangles: [[u32; 3]; 4] = [[0, 1, 2], [0, 2, 3], [4, 9, 7], [99, 0, 1]]
  buffer.add_mesh(usual_wall.corners(), triangles) catch e { refusal = "{e}" }
  expect refusal == "triangle 2 names vertex 9, which isn't in the mesh"
  expect buffer.is_visible(sofa)
  buffer.add_mesh([], [])
  expect buffer.is_visible(sofa)
}

// The post shares the tiles at the wall's right edge, and gives their masks its own depth.
test "a later blocker can make a box visible again, but not one that's behind guaranteed depths" {
  at_edge = Bounds { ..sofa, high: vec3(0.02, 0, -8) }
  further_in = Bounds { ..sofa, high: vec3(-0.1, 0, -8) }
  var buffer = buffer_of([])
  buffer.add_mesh(Wall { ..usual_wall, right: 0.06 }.corners(), square_triangles)
  expect not buffer.is_visible(at_edge) and not buffer.is_visible(further_in)
  buffer.add_mesh(Wall { left: 0.12, right: 0.18, z: -9.5 }.corners(), square_triangles)
  expect buffer.is_visible(at_edge) and not buffer.is_visible(further_in)
}
