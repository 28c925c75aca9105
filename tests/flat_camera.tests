// What's at or before the near plane of an orthographic camera, as for a light or a 2D game.
import occlusion { Buffer, Scene }
import vectors { vec3 }
import extra/space { Bounds, Mat4 }

// A shadow map that clamps its depths would draw this caster in both cases.
test "a caster is listed only if the near plane is before it" {
  (near, is_listed) = each((F32(0), false), (F32(-10), true))
  caster = Bounds<F32> { low: vec3(-1, -1, 1), high: vec3(1, 1, 2) }
  var buffer = Buffer(640, 360, :zero_to_one), scene = Scene(), ids = List<u32>()
  buffer.begin_frame(Mat4<F32>.orthographic(-4, 4, -3, 3, near, 100))
  scene.set(1, caster)
  scene.list_visible(buffer, edit ids)
  expect buffer.is_visible(caster) == is_listed and ids.has(1) == is_listed
}
