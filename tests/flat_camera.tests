// What's at or before the near plane of an orthographic camera, as for a light or a 2D game.
import occlusion { Buffer, DepthRange, Scene }
import vectors { vec3 }
import extra/space { Bounds, Mat4 }
import ./scene { in_range }

// A shadow map that clamps its depths would draw this caster in both cases.
test "a caster is listed only if the near plane is before it" {
  (near, is_listed) = each((F32(0), false), (F32(-10), true))
  caster = Bounds<F32> { low: vec3(-1, -1, 1), high: vec3(1, 1, 2) }
  var buffer = Buffer(640, 360, :zero_to_one), scene = Scene(), ids = List<u32>()
  buffer.begin_frame(Mat4<F32>.orthographic(-4, 4, -3, 3, near, 100))
  scene.set(1, caster)
  scene.list_visible(buffer, edit ids)
  expect buffer.is_visible(caster) == is_listed and ids.has(1) == is_listed
}

test "a wall that's exactly on the near plane blocks, and one that's before it doesn't" {
  (range, z) = (each(DepthRange.all), each(F32(0), 0.001))
  var buffer = Buffer(640, 360, range)
  buffer.begin_frame(in_range(Mat4<F32>.orthographic(-4, 4, -3, 3, 0, 100), range))
  wall = [vec3(-3, -2, z), vec3(3, -2, z), vec3(3, 2, z), vec3(-3, 2, z)]
  if each(false, true) {
    buffer.add_mesh(wall, [[0, 1, 2], [0, 2, 3]])
  } else {
    buffer.add_triangle([wall[0], wall[1], wall[2]])
    buffer.add_triangle([wall[0], wall[2], wall[3]])
  }

  expect buffer.is_visible(Bounds { low: vec3(-1, -1, -9), high: vec3(1, 0, -8) }) == (z > 0.0)
  expect buffer.is_visible(Bounds { low: vec3(3.2, -1, -9), high: vec3(3.8, 1, -8) })
  expect buffer.is_visible(Bounds { low: vec3(-1, -1, -1), high: vec3(1, 0, 0) })
}
