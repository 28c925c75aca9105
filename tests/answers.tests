// The package's shortcuts mustn't change an answer. test/answers.stet tries larger screens.
import occlusion { Buffer }
import vectors { Vec3, vec3 }
import extra/space { Bounds, Mat4 }
import ./plain { PlainBuffer }
import ./twins { Twins }

type Width = Int where 1 <= it <= 150
type Height = Int where 1 <= it <= 70

test "every depth and every answer is the plain version's" (
  seed: u64,
  width: Width,
  height: Height,
) {
  var twins = Twins(seed, width, height)
  for _ in 0..8 { twins.add_blocker() }
  expect twins.differing_pixel() is none
  for _ in 0..12 { expect twins.differing_box() is none }
}

test "so it is after merges, with more blockers between them" (
  seed: u64,
  width: Width,
  height: Height,
) {
  var twins = Twins(seed, width, height)
  for count in [3, 0, 5] {
    twins.merge_blockers(count)
    twins.add_blocker()
  }

  expect twins.differing_pixel() is none
  for _ in 0..12 { expect twins.differing_box() is none }
}

// Where it passes pixel 7, the sliver is behind the wall, and a hair to the right of the center.
// The nudge gives it that pixel, though its plane is in front of the wall at the center itself.
test "a sliver that's behind a wall doesn't bring a pixel nearer" {
  wall: [Vec3<F32>; 3] = [vec3(-9, -9, 0.46), vec3(9, -9, 0.46), vec3(0, 9, 0.46)]
  tilt: F32 = each(0.0, 0.3)
  sliver = [vec3(2e-9, -1, 0.5 - tilt), vec3(2e-9, 1, 0.5 + tilt), vec3(F32(1.2e-8), 0, 0.9)]
  var fast = Buffer(15, 1, :zero_to_one), plain = PlainBuffer(15, 1, Mat4.identity(), :zero_to_one)
  fast.begin_frame(Mat4.identity())
  for corners in [wall, sliver] {
    if each(false, true) { fast.add_triangle(corners) } else { fast.add_mesh(corners, [[0, 1, 2]]) }
    plain.add(corners, :both, none)
  }

  expect fast.depth_at(7, 0) >= F64(wall[0].z)
  expect fast.depth_at(7, 0) == plain.depth_at(7, 0)
}

// The camera times the placement overflows an F32 in x alone, though the box is of an ordinary
// size.
test "a box in a tiny unit is visible beside a wall" {
  var buffer = Buffer(200, 100, :zero_to_one)
  buffer.begin_frame(Mat4<F32>.perspective(1.5, 2, 0.5, 100))
  buffer.add_triangle([vec3(-1, -99, -5), vec3(-1, 99, -5), vec3(-99, 0, -5)])
  placement = Mat4<F32> { columns: [[1e35, 0, 0, 0], [0, 1, 0, 0], [0, 0, 1, 0], [0, 0, -9, 1]] }
  box = Bounds<F32> { low: vec3(each(0.0, 3e-35), 0, 0), high: vec3(each(0.0, 4e-35), 1, 1) }
  expect buffer.is_visible_at(box, placement)
}
