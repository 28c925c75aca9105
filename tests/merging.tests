// Merging buffers, as a game sees it.
import occlusion { Buffer, DepthRange, Mismatch, Scene }
import sim
import vectors { vec3 }
import extra/space { Bounds, Mat4 }
import ./room { Wall, add_wall, buffer_of, camera, flat_camera, sofa, usual_wall }

// Their ids count from 1. They're two chairs, a sofa that's as wide as both, a lamp and two
// shelves.
const boxes: [Bounds<F32>; 6] = [
  Bounds { low: vec3(-2, -1, -9), high: vec3(-1, 0, -8) },
  Bounds { low: vec3(1, -1, -9), high: vec3(2, 0, -8) },
  Bounds { low: vec3(-2, -1, -9), high: vec3(2, 0, -8) },
  Bounds { low: vec3(5, -1, -9), high: vec3(6, 1, -8) },
  Bounds { low: vec3(-1.5, 0, -5.6), high: vec3(-1, 0.2, -5.4) },
  Bounds { low: vec3(1, 0, -5.6), high: vec3(1.5, 0.2, -5.4) },
]

const wall_a = Wall { left: -3, right: 0.5, z: -5 }
const wall_b = Wall { left: -0.5, right: 3, z: -6 }
const before_lamp = Wall { left: 2, right: 4, z: -4 }

// The ids of the visible boxes, on which a scene has to agree.
fn visible(buffer: Buffer) -> List<u32> {
  var scene = Scene(), asked = List<u32>(), listed = List<u32>()
  for i, box in boxes {
    scene.set(u32(i + 1), box)
    if buffer.is_visible(box) { asked.push(u32(i + 1)) }
  }

  scene.list_visible(buffer, edit listed)
  if listed != asked { panic("a scene lists {listed}, and not {asked}") }
  asked
}

fn have_same_depths(a: Buffer, b: Buffer) -> Bool {
  for y in 0..a.height() {
    for x in 0..a.width() {
      if a.depth_at(x, y) != b.depth_at(x, y) { return false }
      if a.guaranteed_depth(x, y) != b.guaranteed_depth(x, y) { return false }
    }
  }

  true
}

test "a merged buffer hides what's behind either wall or both, and the other is as it was" {
  var a = buffer_of([wall_a]), b = buffer_of([wall_b])
  expect visible(a) == [2, 3, 4, 6] and visible(b) == [1, 3, 4, 5, 6]
  a.merge(b)
  expect visible(a) == [4, 6]
  expect visible(b) == [1, 3, 4, 5, 6] and have_same_depths(b, buffer_of([wall_b]))
  b.merge(buffer_of([wall_a]))
  expect visible(b) == [4, 6]
}

test "a tile has the nearer wall's depth, and merging again changes nothing" {
  var a = buffer_of([wall_a])
  for _ in 0..2 {
    a.merge(buffer_of([wall_b]))
    pixels = [(200, 180), (320, 180), (440, 180), (10, 10)]
    expect pixels.map(((x, y)) => a.guaranteed_depth(x, y).to_fixed(4))
      == ["0.9801", "0.9801", "0.9834", "1.0000"]

    expect visible(a) == [4, 6]
  }
}

test "more blockers or merges may follow, and the next frame forgets them all" {
  var a = buffer_of([wall_a])
  a.merge(buffer_of([wall_b]))
  if each(false, true) { add_wall(edit a, before_lamp) } else { a.merge(buffer_of([before_lamp])) }
  expect visible(a) == [6]
  a.begin_frame(camera())
  expect visible(a) == [1, 2, 3, 4, 5, 6]
}

test "an empty buffer adds nothing, and takes on the other's depths" {
  var a = buffer_of([wall_a]), c = buffer_of([])
  a.merge(c)
  expect have_same_depths(a, buffer_of([wall_a]))
  c.merge(a)
  expect have_same_depths(c, a) and visible(c) == [2, 3, 4, 6]
}

fn expect_refusal(other: Buffer, reason: Mismatch) {
  var a = buffer_of([wall_a]), refusal: Mismatch? = none
  a.merge(other) catch e { refusal = e }
  expect refusal == reason
  expect visible(a) == [2, 3, 4, 6] and have_same_depths(a, buffer_of([wall_a]))
}

// The last two have as many tiles as the buffer itself.
test "a buffer of another size is refused" {
  (width, height) = each((320, 180), (641, 360), (639, 360), (640, 359))
  expect_refusal(buffer_of([wall_b], width, height), :size)
}

test "a buffer with another depth range is refused, unless its size is wrong too" {
  range = each(DepthRange.one_to_zero, :minus_one_to_one)
  expect_refusal(buffer_of([wall_b], range: range), :depth_range)
  expect_refusal(buffer_of([wall_b], 320, 180, range), :size)
}

test "a buffer is refused if any number of its camera differs" {
  var moved = camera(), b = buffer_of([])
  moved.columns[each(0..4)][each(0..4)] += 1e-6
  b.begin_frame(moved)
  add_wall(edit b, wall_b)
  expect_refusal(b, :camera)
}

test "a refusal's text names the first thing that differs" {
  (width, range, expected) = each(
    (320, DepthRange.one_to_zero, "the buffers' sizes differ"),
    (640, :one_to_zero, "the buffers' depth ranges differ"),
    (640, :zero_to_one, "the buffers' frames weren't begun with the same camera"),
  )

  var a = buffer_of([usual_wall]), b = Buffer(width, 360, range), refusal = ""
  b.begin_frame(flat_camera())
  a.merge(b) catch e { refusal = "{e}" }
  expect refusal == expected
}

// Its camera takes (x, y, z) to (x, y, slope * z + 0.1, -z).
fn reversed_with(slope: F32) -> Buffer {
  var buffer = Buffer(640, 360, :one_to_zero)
  buffer.begin_frame(Mat4 {
    columns: [[1, 0, 0, 0], [0, 1, 0, 0], [0, 0, slope, -1], [0, 0, 0.1, 0]],
  })

  buffer
}

test "a camera whose depths are rounded in F64 doesn't match the exact one that they round to" {
  var exact = reversed_with(0), rounded = reversed_with(1e-20)
  expect exact.merge(rounded) fails :camera
  expect rounded.merge(exact) fails :camera
  exact.merge(copy exact)

  // But two that are both rounded to the same numbers do match.
  rounded.merge(reversed_with(2e-20))
}

test "a buffer from an earlier frame is merged if the camera hasn't moved" {
  var a = buffer_of([])
  b = buffer_of([usual_wall])
  a.merge(b)
  expect not a.is_visible(sofa)
  a.begin_frame(camera())
  expect a.is_visible(sofa)
  a.merge(b)
  expect not a.is_visible(sofa)
}

test "a buffer that hasn't begun a frame matches one that began with a matrix of zeros" {
  var unused = Buffer(640, 360, :zero_to_one), zeroed = Buffer(640, 360, :zero_to_one)
  zeroed.begin_frame(Mat4 { columns: [[0; 4]; 4] })
  add_wall(edit zeroed, usual_wall)
  unused.merge(zeroed)
  expect unused.is_visible(sofa)
}

test "a buffer that hasn't begun a frame merges with another that hasn't, and no ordinary one" {
  var unused = Buffer(640, 360, :zero_to_one)
  expect_refusal(unused, :camera)
  expect unused.merge(buffer_of([wall_a])) fails :camera
  unused.merge(Buffer(640, 360, :zero_to_one))
  expect visible(unused) == [1, 2, 3, 4, 5, 6]
}

test "a camera with an odd number matches itself, and no ordinary one" {
  var odd = camera(), a = buffer_of([], 8, 8), b = buffer_of([], 8, 8)
  odd.columns[each(0..4)][each(0..4)] = each(F32.nan(), F32.infinity(), 3e38)
  a.begin_frame(odd)
  expect a.merge(b) fails :camera
  expect b.merge(a) fails :camera
  b.begin_frame(odd)
  a.merge(b)
}

test "the sign of a zero doesn't make a camera another one" {
  var signed = camera(), a = buffer_of([wall_a]), b = buffer_of([])
  signed.columns[3][0] *= -1.0
  b.begin_frame(signed)
  add_wall(edit b, wall_b)
  a.merge(b)
  expect visible(a) == [4, 6]
}

test "buffers of an odd size merge, with reversed Z" {
  var a = buffer_of([wall_a], 1921, 1083, :one_to_zero)
  a.merge(buffer_of([wall_b], 1921, 1083, :one_to_zero))
  expect visible(a) == [4, 6]
}

test "merging allocates nothing, even if it's refused" {
  var a = buffer_of([wall_a])
  b = buffer_of([wall_b], each(640, 641))
  expect sim.bytes_allocated(() => {
    a.merge(b) catch _ {}
  }) == 0
}
