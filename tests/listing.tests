// A scene, as a game sees it.
import occlusion { Buffer, Object, Scene }
import sim
import vectors { vec3 }
import extra/space { Bounds, Mat4 }
import ./crowd { Crowd }
import ./geometry { moved_to }
import ./room { buffer_of, camera, sofa, usual_wall }

const chair = Bounds<F32> { low: vec3(0, 0, -3), high: vec3(1, 1, -2) }
const lamp = Bounds<F32> { low: vec3(5, -1, -9), high: vec3(6, 1, -8) }
const door = Bounds<F32> { low: vec3(-1, -1, 2), high: vec3(1, 1, 3) }
const tree = Bounds<F32> { low: vec3(50, 0, -1), high: vec3(51, 1, 1) }
const chair_id: u32 = 4_000_000_000

fn furnished() -> Scene {
  var scene = Scene()
  scene.set(7, sofa)
  scene.set(chair_id, chair)
  scene.set(3, lamp)
  scene.set(9, door)
  scene.set(5, tree)
  scene
}

fn walled() -> Buffer { buffer_of([usual_wall]) }

// The list begins with ids in it, which have to go.
fn listed(scene: Scene, buffer: Buffer, mask: u32? = none) -> List<u32> {
  var ids: List<u32> = [99, 3]
  match mask {
    some(layers) => scene.list_visible(buffer, edit ids, layers)
    none => scene.list_visible(buffer, edit ids)
  }

  ids
}

test "the list follows the buffer, from before its first frame" {
  scene = furnished()
  var buffer = Buffer(640, 360, :zero_to_one)
  expect listed(scene, buffer) == [3, 5, 7, 9, chair_id]
  buffer.begin_frame(camera())
  expect listed(scene, buffer) == [3, 5, 7, chair_id]
  expect listed(scene, walled()) == [3, 5, chair_id]
}

test "every change shows in the next list" {
  var scene = furnished()
  scene.set(7, sofa, moved_to(vec3(0, 0, 5)))
  expect scene.get(7) == Object { box: sofa, placement: moved_to(vec3(0, 0, 5)), mask: 0xffff_ffff }
  expect scene.remove(3)
  expect not scene.remove(3)
  expect scene.get(3) is none and scene.count() == 4
  expect listed(scene, walled()) == [5, 7, chair_id]

  scene.set(7, sofa)
  expect scene.get(7) == Object { box: sofa, placement: none, mask: 0xffff_ffff }
  expect listed(scene, walled()) == [5, chair_id]

  scene.clear()
  expect scene.count() == 0 and scene.get(7) is none and listed(scene, walled()) == []
}

test "an object is listed only if it shares a layer with the mask" {
  var scene = furnished()
  scene.set(3, lamp, mask: 1)
  scene.set(5, tree, mask: 2)
  scene.set(chair_id, chair, mask: 6)
  expect listed(scene, walled(), 1) == [3]
  expect listed(scene, walled(), 2) == [5, chair_id]
  expect listed(scene, walled(), 4) == [chair_id]
  expect listed(scene, walled(), 0) == []

  scene.set(3, lamp, mask: 0)
  expect scene.count() == 5 and not listed(scene, walled(), each(0, 1, 0xffff_ffff)).has(3)
}

test "one scene serves several buffers" {
  (scene, first) = (furnished(), walled())
  var second = Buffer(320, 180, :one_to_zero)
  turn = Mat4<F32> { columns: [[-1, 0, 0, 0], [0, 1, 0, 0], [0, 0, -1, 0], [0, 0, 0, 1]] }
  second.begin_frame(camera(:one_to_zero).times(turn))
  expect listed(scene, second) == [5, 9]
  expect listed(scene, first) == [3, 5, chair_id]
}

test "an object with odd numbers is listed, and the others are as they were" {
  var scene = furnished()
  scene.set(1, Bounds { ..sofa, low: vec3(F32.nan(), -1, -9) })
  scene.set(2, Bounds { ..sofa, low: vec3(-1, -1, -F32.infinity()) })
  scene.set(6, sofa, moved_to(vec3(0, 0, F32.nan())))
  expect listed(scene, walled()) == [1, 2, 3, 5, 6, chair_id]
  scene.set(1, sofa)
  expect listed(scene, walled()) == [2, 3, 5, 6, chair_id]
}

test "one of a thousand sofas is listed as soon as it slides into view" {
  buffer = walled()
  var scene = Scene(), ids = List<u32>()
  for id in 0..1000 { scene.set(u32(id), sofa) }
  expect listed(scene, buffer) == []
  for step in 0..=6000 {
    placement = moved_to(vec3(F32(step) / 1000.0, 0, 0))
    scene.set(500, sofa, placement)
    scene.list_visible(buffer, edit ids)
    expect ids == if buffer.is_visible_at(sofa, placement) { [500] } else { List<u32>() }
  }

  expect ids == [500]
}

test "the least and greatest ids are like any other" {
  var scene = Scene()
  for id in [u32.max_value(), 0] { scene.set(id, chair) }
  expect listed(scene, walled()) == [0, u32.max_value()]
}

test "listing allocates nothing if the list has just enough room" {
  (buffer, count) = (walled(), each(1, 20, 3000))
  var scene = Scene(), ids = List<u32>()
  for i in 0..count {
    scene.set(u32(2 * i), chair, moved_to(vec3(F32(i * 37 % 101) / 100.0, 0, 0)))
    scene.set(u32(2 * i + 1), sofa)
  }

  ids.reserve_exact(count)
  expect sim.bytes_allocated(() => scene.list_visible(buffer, edit ids)) == 0
  expect ids.size == count
}

// test/crowds.stet tries larger ones.
test "after any changes, the list is what asking about each object gives" (seed: u64) {
  var crowd = Crowd(seed, 96, 64, 300)
  for _ in 0..10 {
    crowd.change(120)
    expect crowd.lists_agree()
  }

  expect crowd.objects_agree()
}
