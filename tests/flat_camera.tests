// An orthographic camera, as for a light or a 2D game, and what's at the limits of its view.
import occlusion { Buffer, DepthRange, Scene }
import random { Rng }
import vectors { Vec3, vec3 }
import extra/space { Bounds, Mat4 }
import ./geometry { in_range }
import ./room { Wall, add_wall, flat_camera, sofa, usual_wall }
import ./whole_numbers { exact_product, whole }

// A shadow map that clamps its depths would draw this caster in both cases.
test "a caster is listed only if the near plane is before it" {
  (near, is_listed) = each((F32(0), false), (F32(-10), true))
  caster = Bounds<F32> { low: vec3(-1, -1, 1), high: vec3(1, 1, 2) }
  var buffer = Buffer(640, 360, :zero_to_one), scene = Scene(), ids = List<u32>()
  buffer.begin_frame(Mat4<F32>.orthographic(-4, 4, -3, 3, near, 100))
  scene.set(1, caster)
  scene.list_visible(buffer, edit ids)
  expect buffer.is_visible(caster) == is_listed and ids.has(1) == is_listed
}

test "a wall that's exactly on the near plane blocks, and one that's before it doesn't" {
  (range, z) = (each(DepthRange.all), each(F32(0), 0.001))
  var buffer = Buffer(640, 360, range)
  buffer.begin_frame(flat_camera(range))
  wall = Wall { ..usual_wall, z }
  if each(false, true) {
    buffer.add_mesh(wall.corners(), [[0, 1, 2], [0, 2, 3]])
  } else {
    add_wall(edit buffer, wall)
  }

  expect buffer.is_visible(sofa) == (z > 0.0)
  expect buffer.is_visible(Bounds { low: vec3(3.2, -1, -9), high: vec3(3.8, 1, -8) })
  expect buffer.is_visible(Bounds { low: vec3(-1, -1, -1), high: vec3(1, 0, 0) })
}

// A pixel is 1/80 wide and 1/60 high.
test "a box a quarter of a pixel above the screen is visible, but not one that's higher or beside it" {
  var buffer = Buffer(640, 360, :zero_to_one)
  buffer.begin_frame(flat_camera())
  expect buffer.is_visible(Bounds { low: vec3(0, 3.004, -9), high: vec3(1, 4, -8) })
  expect not buffer.is_visible(Bounds { low: vec3(0, 3.02, -9), high: vec3(1, 4, -8) })
  expect not buffer.is_visible(Bounds { low: vec3(-5, 0, -9), high: vec3(-4.003, 1, -8) })
}

// An F32 is a whole number of steps of 2^-149.
const bits = 149

// It's negative before the near plane, 0 on it and positive past it, in exact arithmetic.
fn side_of(point: Vec3<F32>, placement: Mat4<F32>, camera: Mat4<F32>, range: DepthRange) -> Int {
  start = [point.x, point.y, point.z, 1].map(number => whole(number, bits))
  clip = exact_product(camera, exact_product(placement, start, bits), bits)
  match range {
    :zero_to_one => clip[2].compare(whole(0, bits))
    :minus_one_to_one => clip[2].add(clip[3]).compare(whole(0, bits))
    :one_to_zero => clip[3].compare(clip[2])
  }
}

// The game puts a wall on the near plane, as nearly as its F32s allow. A hair is too small for an
// F64 to keep beside the other numbers, so it leaves the wall's side in doubt.
test "along any axis, a wall blocks if it's on the near plane or past it, and never if it's before" (
  seed: u64,
) {
  var rng = random.new(seed)
  for _ in 0..20 {
    (range, axis, way) = (DepthRange.all[rng.below(3)], rng.below(3), [F32(-1), 1][rng.below(2)])
    (near, eye) = (any_distance(edit rng), any_distance(edit rng))
    far = near + [F32(100), 128, 0.3][rng.below(3)]
    (across, up) = ((axis + 1) % 3, (axis + 2) % 3)
    var view = Mat4<F32> { columns: [[0; 4], [0; 4], [0; 4], [0, 0, way * eye, 1]] }
    (view.columns[across][0], view.columns[up][1], view.columns[axis][2]) = (1, 1, -way)
    var camera = in_range(Mat4<F32>.orthographic(-4, 4, -3, 3, near, far), range).times(view)

    (size, inset) = ([F32(1), 3, 0.25][rng.below(3)], [F32(0), 0, 0.5, -2][rng.below(4)])
    var placement = Mat4<F32> { columns: [[0; 4], [0; 4], [0; 4], [0, 0, 0, 1]] }
    (placement.columns[0][across], placement.columns[1][up]) = (size, size)
    placement.columns[2][axis] = size
    placement.columns[3][axis] = eye + way * near - size * inset

    hair = [F32(0), 0, 1e-20, -1e-20][rng.below(4)]
    var z = inset
    match rng.below(3) {
      0 => z += hair
      1 => placement.columns[3][axis] += hair
      else => camera.columns[3][2] += hair
    }

    var wall = [vec3(-9, -9, z), vec3(9, -9, z), vec3(0, 9, z)], buffer = Buffer(9, 5, range)
    buffer.begin_frame(camera)
    if rng.chance(0.5) {
      buffer.add_mesh(wall, [[0, 1, 2]], placement: placement)
    } else {
      for edit corner in wall { corner = placement.transform_point(corner) }
      placement = Mat4.identity()
      buffer.add_triangle(wall)
    }

    side = side_of(wall[0], placement, camera, range)
    if side < 0 or hair == 0.0 { expect (buffer.depth_at(4, 2) < 1.0) == (side >= 0) }
  }
}

fn any_distance(edit rng: Rng) -> F32 {
  [F32(0), 0, 1, -10, 0.5, 0.1, F32(rng.below(2000) - 1000) / 7.0][rng.below(7)]
}
