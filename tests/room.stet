// The camera, the wall and the sofa of the README's first example, and other walls like that one.
import occlusion { Buffer, DepthRange, Side }
import vectors { Vec3, vec3 }
import extra/space { Bounds, Mat4 }
import ./geometry { in_range }

// A rectangle that faces +z, and is centered on y = 0.
pub data Wall { left: F32, right: F32, z: F32, half_height: F32 = 2 }

pub const usual_wall = Wall { left: -3, right: 3, z: -5 }
pub const sofa = Bounds<F32> { low: vec3(-1, -1, -9), high: vec3(1, 0, -8) }

// They go counterclockwise from the bottom left.
pub fn Wall.corners(self) -> [Vec3<F32>; 4] {
  (low, high) = (-@half_height, @half_height)
  [vec3(@left, low, @z), vec3(@right, low, @z), vec3(@right, high, @z), vec3(@left, high, @z)]
}

pub fn add_wall(edit buffer: Buffer, wall: Wall) {
  [a, b, c, d] = wall.corners()
  buffer.add_triangle([a, b, c])
  buffer.add_triangle([a, c, d])
}

// It's at the origin, and looks down -z.
pub fn camera(range: DepthRange = :zero_to_one) -> Mat4<F32> {
  in_range(Mat4<F32>.perspective(1, 16.0 / 9.0, 0.1, 1000), range)
}

// An orthographic one in the same place, whose planes are at 0 and 100.
pub fn flat_camera(range: DepthRange = :zero_to_one) -> Mat4<F32> {
  in_range(Mat4<F32>.orthographic(-4, 4, -3, 3, 0, 100), range)
}

pub fn buffer_of(
  walls: [Wall],
  width: Side = 640,
  height: Side = 360,
  range: DepthRange = :zero_to_one,
) -> Buffer {
  var buffer = Buffer(width, height, range)
  buffer.begin_frame(camera(range))
  for wall in walls { add_wall(edit buffer, wall) }
  buffer
}
