// Tries the rules in NOTES.md in random trials, beside a full depth buffer.
import occlusion { Buffer, DepthRange }
import random
import vectors { Vec3, vec3 }
import extra/space { Bounds, Mat4 }
import ./geometry { moved_to, scatter }
import ./trial { Trial }

const in_place = Mat4<F32>.identity()

// test/rules.stet tries screens of real sizes.
fn small_trial(seed: u64) -> Trial {
  var rng = random.new(seed)
  (width, height) = (1 + rng.below(90), 1 + rng.below(50))
  Trial(rng, width, height)
}

test "a box that the full buffer shows, or that crosses the near plane, is visible" (seed: u64) {
  var trial = small_trial(seed)
  var boxes = List.filled_by(1 + trial.rng.below(8), _ => trial.add_random_wall())
  for _ in 0..30 { boxes.push(trial.random_box()) }
  for (box, placement) in boxes {
    if trial.has_to_show(box, placement) { expect trial.masked.is_visible_at(box, placement) }
  }
}

test "a box that's only just hidden by meshes with holes is hidden in the full buffer" (seed: u64) {
  var trial = small_trial(seed)
  trial.add_random_triangle()
  for _ in 0..2 { trial.add_random_sheet() }
  expect trial.rash_pixels() == []
  for _ in 0..8 {
    if trial.barely_hidden_box() is some((box, placement)) {
      expect not trial.has_to_show(box, placement)
    }
  }
}

// The camera looks down -z, and its planes are at distances 1 and 9. A wall fills the view.
test "a box that just touches the near plane is visible, and one a hair from it isn't" {
  (range, scale, offset) = each(
    (DepthRange.zero_to_one, F32(-1.125), F32(-1.125)),
    (:minus_one_to_one, -1.25, -2.25),
    (:one_to_zero, 0.125, 1.125),
  )

  var buffer = Buffer(64, 64, range)
  buffer.begin_frame(Mat4 {
    columns: [[1, 0, 0, 0], [0, 1, 0, 0], [0, 0, scale, -1], [0, 0, offset, 0]],
  })

  buffer.add_triangle([vec3(-9, -9, -1.0001), vec3(9, -9, -1.0001), vec3(0, 9, -1.0001)])
  (end, hair) = each((F32(-5), F32(-0.001)), (3, 0.001))
  (x, gap) = (each(F32(0), 1e4), each(0, hair))
  box = Bounds.from_points([vec3(x, 0, gap - 1.0), vec3(x + 1.0, 1, end)])
  expect buffer.is_visible(box) == (gap == 0.0)

  // This placement swaps x and z, and moves the model 2 ahead.
  placement = Mat4<F32> { columns: [[0, 0, 1, 0], [0, 1, 0, 0], [1, 0, 0, 0], [0, 0, -2, 1]] }
  model = Bounds.from_points([vec3(gap + 1.0, 0, x), vec3(end + 2.0, 1, x + 1.0)])
  expect buffer.is_visible_at(model, placement) == (gap == 0.0)
}

// The camera leaves x and y in pixels.
test "a slit shows a box behind it, wherever in the box it is" {
  var buffer = Buffer(128, 128, :zero_to_one)
  (x, y) = ([F32(1), 0, 0, 0], [F32(0), -1, 0, 0])
  (along, across) = each((x, y), (y, x))
  for slit in 2..126 by 8 {
    buffer.begin_frame(Mat4 { columns: [along, across, [0, 0, 64, 0], [-64, 64, 0, 64]] })
    for (edge, tip) in [(F32(slit), F32(-999)), (F32(slit + 2), F32(999))] {
      buffer.add_triangle([vec3(edge, -999, 0.5), vec3(edge, 999, 0.5), vec3(tip, 0, 0.5)])
    }

    expect not buffer.is_visible(Bounds {
      low: vec3(F32(slit + 3), 9, 0.6),
      high: vec3(200, 20, 1),
    })

    for start in 0..=slit by 6 {
      for end in slit + 2..=128 by 6 {
        expect buffer.is_visible(Bounds {
          low: vec3(F32(start), 9, 0.6),
          high: vec3(F32(end), 20, 1),
        })
      }
    }
  }
}

test "each blocker leaves every pixel cautious, and no tile's guarantee farther" (seed: u64) {
  expect_cautious_depths(seed)
}

test "depth is sampled at a pixel's center, and not at its nudged one" {
  expect_cautious_depths(10)
}

fn expect_cautious_depths(seed: u64) {
  var trial = small_trial(seed)
  for _ in 0..6 {
    before = trial.guaranteed_depths()
    _ = trial.add_random_wall()
    after = trial.guaranteed_depths()
    expect trial.rash_pixels() == []
    expect every i, depth in after { depth <= before[i] }
  }
}

test "a merge is as near as either guarantee, and hides nothing that could be seen" (seed: u64) {
  var trial = small_trial(seed)
  trial.add_random_sheet()
  for _ in 0..2 {
    theirs = trial.guaranteed_depths()
    other = trial.set_aside()
    for _ in 0..2 { _ = trial.add_random_wall() }
    ours = trial.guaranteed_depths()
    trial.masked.merge(other)
    expect every i, depth in trial.guaranteed_depths() { depth <= min(ours[i], theirs[i]) }
    expect trial.rash_pixels() == []
  }

  for _ in 0..6 {
    if trial.barely_hidden_box() is some((box, placement)) {
      expect not trial.has_to_show(box, placement)
    }
  }
}

test "merging with an empty buffer, either way, or with a copy gives the same depths" (seed: u64) {
  var trial = small_trial(seed)
  empty = trial.set_aside()
  for _ in 0..3 { _ = trial.add_random_wall() }
  filled = copy trial.masked
  for (ours, theirs) in [(filled, empty), (empty, filled), (filled, filled)] {
    var both = copy ours
    both.merge(theirs)
    for y in 0..both.height() {
      for x in 0..both.width() {
        expect both.depth_at(x, y) == filled.depth_at(x, y)
        expect both.guaranteed_depth(x, y) == filled.guaranteed_depth(x, y)
      }
    }
  }
}

// Corners lie on a lattice of half pixels, so edges often pass exactly through centers.
type Step = Int where -4 <= it <= 52

test "a triangle covers the same pixels in both buffers, ties included" (steps: [(Step, Step); 3]) {
  camera = Mat4<F32> { columns: [[1, 0, 0, 0], [0, 1, 0, 0], [0, 0, 1, 0], [-24, -24, 0, 24]] }
  var trial = Trial.seen_by(random.new(0), Vec3.zero(), 24, 24, camera, :zero_to_one)
  var corners = [Vec3<F32>.zero(); 3]
  for i, (x, y) in steps { corners[i] = vec3(F32(x), F32(y), 12) }
  trial.masked.add_triangle(corners)
  trial.full.draw(corners, :both, in_place)
  for i, depth in trial.full.depths {
    expect (trial.masked.depth_at(i % 24, i / 24) < 1.0) == (depth < 1.0)
  }
}

// The faces are drawn one at a time, since a tile where they meet may discard one's coverage.
test "each pixel of a closed room around the camera belongs to exactly one face" (seed: u64) {
  var rng = random.new(seed), buffer = Buffer(1 + rng.below(200), 1 + rng.below(100), :zero_to_one)
  axes: [Vec3<F32>; 3] = [vec3(4, 0, 0), vec3(0, 4, 0), vec3(0, 0, 4)]
  corners = axes.flat_map(axis => [axis, -axis])
  placement = moved_to(Vec3.zero(), turn: scatter(edit rng, [F32(0), 3][rng.below(2)]))
  var faces_at = List.filled(buffer.width() * buffer.height(), 0)
  for face in u32(0)..8 {
    buffer.begin_frame(Mat4<F32>.perspective(1.5, 1.5, 0.1, 100))
    buffer.add_mesh(corners, [[face % 2, 2 + face / 2 % 2, 4 + face / 4]], placement: placement)
    for i, edit count in faces_at {
      count += Int(buffer.depth_at(i % buffer.width(), i / buffer.width()) < 1.0)
    }
  }

  expect faces_at.all(count => count == 1)
}

test "a wall of many slivers hides what's behind it, in any order and dealt among buffers" (
  seed: u64,
) {
  var rng = random.new(seed), buffer = Buffer(1 + rng.below(200), 1 + rng.below(100), :zero_to_one)
  buffer.begin_frame(Mat4<F32>.perspective(1.5, 1.5, 0.1, 100))
  var parts = List.filled(3, buffer), merged = copy buffer
  hub = Vec3.of(scatter(edit rng, 3).xy(), -5)
  rim = List.filled_by(
    40,
    i => vec3(30.0 * (F32(i) * 0.157).cos(), 30.0 * (F32(i) * 0.157).sin(), -5),
  )
  var slivers = List.filled_by(40, i => [hub, rim[i], rim[(i + 1) % 40]])
  rng.shuffle(edit slivers)
  for i, sliver in slivers {
    buffer.add_triangle(sliver)
    parts[i % 3].add_triangle(sliver)
  }

  for part in parts { merged.merge(part) }
  behind = Bounds<F32> { low: vec3(-99, -99, -60), high: vec3(99, 99, -5.01) }
  expect not buffer.is_visible(behind) and not merged.is_visible(behind)
}

// A flat wall that's 3 high, in upright strips between these positions along x.
fn add_strips(edit buffer: Buffer, cuts: [F32], placement: Mat4<F32>) {
  vertices = cuts.flat_map(x => [vec3(x, -1.5, 0), vec3(x, 1.5, 0)])
  triangles = List.filled_by(vertices.size - 2, i => [u32(i), u32(i + 1), u32(i + 2)])
  buffer.add_mesh(vertices, triangles, placement: placement) catch e { panic("{e}") }
}

// The strips are from 1 mm wide up, and the wall may run behind the camera.
test "a wall blocks the same pixels however it's cut up, anywhere in the world" (seed: u64) {
  var rng = random.new(seed), whole = Buffer([640, 1920, 3840][rng.below(3)], 8, :zero_to_one)
  eye = scatter(edit rng, [F32(0), 1000, 50_000][rng.below(3)])
  whole.begin_frame(Mat4<F32>.perspective(1, 16.0 / 9.0, 0.1, 1000).times(moved_to(-eye)))
  var cut = copy whole, cuts: List<F32> = [-4, 4]
  for start in -4..4 {
    at = F32(start) + F32(0.1 + 0.4 * rng.float())
    cuts.extend([at, at + F32(0.001 * F64(400).pow(rng.float()))])
  }

  placement = moved_to(eye + vec3(F32(0), 0, -2), turn: vec3(0, F32(2.0 * rng.float() - 1.0), 0))
  add_strips(edit whole, [-4, 4], placement)
  add_strips(edit cut, cuts.sorted(), placement)
  expect whole.depth_at(whole.width() / 2, 4) < 1.0
  for x in 0..whole.width() {
    expect (cut.depth_at(x, 4) < 1.0) == (whole.depth_at(x, 4) < 1.0)
  }
}

// The strip is 4 mm wide, and two pixels on the screen.
test "a wall with a narrow strip has no crack, 14 km from the origin" {
  var buffer = Buffer(1920, 1080, :zero_to_one)
  eye = vec3(F32(1e4), 0, 1e4)
  buffer.begin_frame(Mat4<F32>.perspective(1, 16.0 / 9.0, 0.1, 1000).times(moved_to(-eye)))
  add_strips(edit buffer, [-2, 0, 0.004, 2], moved_to(eye + vec3(F32(0), 0, -2)))
  expect not buffer.is_visible_at(
    Bounds { low: vec3(-1, -1, -9), high: vec3(1, 1, -8) },
    moved_to(eye),
  )
}

test "no numbers cause a panic" (
  camera: Mat4<F32>,
  triangles: List<[Vec3<F32>; 3]>,
  box: Bounds<F32>,
) {
  var buffer = Buffer(37, 11, each(DepthRange.all))
  buffer.begin_frame(each(camera, Mat4<F32>.perspective(1, 1, 0.1, 100)))
  for corners in triangles { buffer.add_triangle(corners) }
  is_visible = buffer.is_visible(box)
  expect is_visible or (box.low.is_finite() and box.high.is_finite())
}

// The wall's corners are exactly in the plane z = -5, however large they are.
test "a wall of any size doesn't hide a box that touches it" (seed: u64) {
  var rng = random.new(seed), buffer = Buffer(64, 48, :zero_to_one)
  spot = Vec3.of(scatter(edit rng, 4).xy(), -5)
  view = Mat4.look_at(scatter(edit rng, 3), spot, vec3(F32(0), 1, 0)) else panic("it's not upright")
  box = Bounds { low: spot - vec3(F32(0.2), 0.2, 0), high: spot + vec3(F32(0.2), 0.2, 0) }
  for power in 0..=38 {
    buffer.begin_frame(Mat4<F32>.perspective(1, 1.3, 0.1, 100).times(view))
    var corners = [Vec3<F32>.zero(); 3]
    for edit corner in corners {
      reach = F32(10).powi(if rng.chance(0.7) { power } else { rng.below(power + 1) })
      corner = Vec3.of(scatter(edit rng, reach).xy(), -5)
    }

    buffer.add_triangle(corners)
    expect buffer.is_visible(box)
  }
}

// The wall's edge is exactly on the line where x is 0, and the full buffer gets one of an ordinary
// size that covers all that the camera can see on that side.
test "a wall of any size leaves every pixel cautious" (seed: u64) {
  var rng = random.new(seed)
  view = Mat4.look_at(scatter(edit rng, 1), vec3(F32(0), 0, -5), vec3(F32(0), 1, 0))
    else panic("it's not upright")

  camera = Mat4<F32>.perspective(1, 1.3, 2, 20).times(view)
  for power in 3..=18 {
    var trial = Trial.seen_by(rng, Vec3.zero(), 16, 12, camera, :zero_to_one)
    size = scatter(edit rng, F32(10).powi(power)).abs()
    trial.masked.add_triangle([vec3(0, -size.x, -5), vec3(0, size.y, -5), vec3(size.z, 0, -5)])
    trial.full.draw([vec3(0, -99, -5), vec3(0, 99, -5), vec3(99, 0, -5)], :both, in_place)
    expect trial.rash_pixels() == []
  }
}

// At z = 1 the camera adds a large number to x and takes it off again, which only rounds it.
test "rounding never moves an edge by 1/256 of a pixel" {
  var buffer = Buffer(32_768, 1, :zero_to_one)
  large = F32(2).powi(each(20..50))
  buffer.begin_frame(Mat4 {
    columns: [[1, 0, 0, 0], [0, 1, 0, 0], [large, 0, 0, 0], [-large, 0, 0.5, 1]],
  })

  // The edge is that far to the right of column 16,384's center.
  edge = F32(0.5 + 1.0 / 256.0) / 16_384.0
  buffer.add_triangle([vec3(edge, -1, 1), vec3(edge, 1, 1), vec3(1, 0, 1)])
  expect buffer.depth_at(16_384, 0) == 1.0
  expect buffer.depth_at(16_385, 0) < 1.0 or large > 1e7
}

// The same is done to z here. The pixel's center is on the wall's farthest edge.
test "rounding never brings a wall's far end nearer" {
  var buffer = Buffer(1, 1, :zero_to_one)
  (large, depth) = (F32(2).powi(each(20..50)), each(F32(0.3), 0.6, 0.7, 0.9))
  buffer.begin_frame(Mat4 {
    columns: [[-1, 0, depth, 0], [0, 1, 0, 0], [0, 0, large, 0], [1, 0, -large, 1]],
  })

  buffer.add_triangle([vec3(1, -1, 1), vec3(1, 1, 1), vec3(0.1, 0, 1)])
  expect buffer.depth_at(0, 0) >= F64(depth)
  expect buffer.depth_at(0, 0) < 1.0 or large > 1e9
}

// The three scales multiply, so clip space goes through all the sizes that F32s can give it.
test "a wall leaves every pixel cautious, at any scale of its camera, placement and corners" {
  var rng = random.new(u64(each(0..4)))
  lens = Mat4<F32>.perspective(1, 1.3, 0.1, F32.infinity())
  for total in 3 * -149..3 * 124 {
    [of_camera, of_placement, of_corners] =
      [0, 1, 2].map(i => F32(F64(2).powi((total + i).floor_div(3)))) else panic("there are three")

    var trial = Trial.seen_by(rng, Vec3.zero(), 8, 4, lens * of_camera, :zero_to_one)
    var placement = in_place * of_placement
    placement.columns[3][3] = min(of_placement * of_corners, F32.max_value())
    wall = [vec3(F32(-4), -4, -5), vec3(F32(4), -4, -5), vec3(F32(0), 4, -5)].map(
      corner => (corner + scatter(edit rng, 3)) * of_corners
    )

    trial.masked.add_mesh(wall, [[0, 1, 2]], placement: placement)
    trial.full.draw([wall[0], wall[1], wall[2]], :both, placement)
    expect trial.rash_pixels() == []
  }
}

// Its corners are near 1e103 in clip space, so a product of three overflows an F64.
test "an enormous wall that's far away doesn't hide a box in front of it" {
  var buffer = Buffer(64, 48, :zero_to_one)
  buffer.begin_frame(Mat4<F32>.perspective(1, 1.3, 0.1, F32.infinity()) * 1e33)
  placement = moved_to(Vec3.zero(), scale: 1e33)
  wall: [Vec3<F32>; 3] = [vec3(-1e37, -1e37, -1e37), vec3(1e37, -1e37, -1e37), vec3(0, 1e37, -1e37)]
  buffer.add_mesh(wall, [[0, 1, 2]], placement: placement)
  expect buffer.is_visible(Bounds { low: vec3(-1, -1, -9), high: vec3(1, 1, -8) })
}

test "a tilted near plane leaves every pixel cautious" (seed: u64) {
  var trial = small_trial(seed)
  trial.tilt_near_plane()
  for _ in 0..6 { trial.add_random_triangle() }
  expect trial.rash_pixels() == []
}

test "a box of any size is visible if it reaches into the open view" (seed: u64) {
  var trial = small_trial(seed)
  for power in 0..=38 {
    corner = trial.focus + scatter(edit trial.rng, F32(10).powi(power))
    expect trial.masked.is_visible(Bounds.from_points([trial.focus, corner]))
  }
}

// A buffer that called everything visible would be safe too.
test "most boxes that a full buffer hides are hidden, even on these tiny screens" {
  var could_hide = 0, hidden = 0
  for seed in u64(0)..60 {
    var trial = small_trial(seed)
    boxes = List.filled_by(30, _ => trial.random_box()).filter(((box, placement)) => {
      trial.full.shows(box, placement) and not trial.full.crosses_near_plane(box, placement)
    })

    for _ in 0..8 { _ = trial.add_random_wall() }
    for (box, placement) in boxes {
      could_hide += Int(not trial.full.shows(box, placement))
      hidden += Int(not trial.masked.is_visible_at(box, placement))
    }
  }

  expect could_hide > 200 and 2 * hidden > could_hide
}
