// Checks the top-left rule on all kinds of edges and screens, in whole numbers. Positions are in
// half pixels from the top left, so a pixel's center is at odd ones.
import occlusion { Buffer }
import random { Rng }
import vectors { Vec3, vec3 }
import extra/space { Bounds, Mat4 }

data Spot { x: Int, y: Int }

fn side_of(from: Spot, to: Spot, spot: Spot) -> Int {
  (to.x - from.x) * (spot.y - from.y) - (to.y - from.y) * (spot.x - from.x)
}

fn covers(corners: [Spot; 3], spot: Spot) -> Bool {
  [a, b, c] = corners
  clockwise = if side_of(a, b, c) > 0 { [(a, b), (b, c), (c, a)] } else { [(b, a), (c, b), (a, c)] }
  clockwise.all(((from, to)) => {
    is_top_or_left = to.y < from.y or (to.y == from.y and to.x > from.x)
    side_of(from, to, spot) > 0 or (side_of(from, to, spot) == 0 and is_top_or_left)
  })
}

// Draws just one triangle, and lists the pixels around `center` that it gets wrong. Each corner is
// at its own distance, in a model with its own unit. Neither moves it on the screen, but they give
// the package more digits than it can multiply exactly.
fn wrong_pixels(
  edit buffer: Buffer,
  corners: [Spot; 3],
  center: Spot,
  distances: [Int; 3] = [1; 3],
  unit: F32 = 1,
) -> List<(Int, Int)> {
  (width, height) = (F32(buffer.width()), F32(buffer.height()))
  w = width * height
  buffer.begin_frame(Mat4 {
    columns: [[height, 0, 0, 0], [0, -width, 0, 0], [-w, w, w, w], [0, 0, -w / 2.0, 0]],
  })

  points = List.filled_by(3, i => vec3(F32(corners[i].x), F32(corners[i].y), 1) * F32(distances[i]))
  placement = Mat4<F32>.identity() * unit
  buffer.add_mesh(points, [[0, 1, 2]], placement: placement) catch e { panic("{e}") }

  var wrong = List<(Int, Int)>()
  for y in max(center.y / 2 - 2, 0)..min(center.y / 2 + 3, buffer.height()) {
    for x in max(center.x / 2 - 4, 0)..min(center.x / 2 + 5, buffer.width()) {
      is_covered = covers(corners, Spot { x: 2 * x + 1, y: 2 * y + 1 })
      if (buffer.depth_at(x, y) < 1.0) != is_covered { wrong.push((x, y)) }
    }
  }

  wrong
}

test "a center on a long, nearly level edge goes to the triangle that's right of it" {
  var buffer = Buffer(1920, 9, :zero_to_one)
  center = Spot { x: 1921, y: 9 }
  rise = each(-1, 1)
  ends = (Spot { x: 1, y: 9 + rise }, Spot { x: 3841, y: 9 - rise })
  apex = Spot { x: 1921, y: each(-40, 60) }
  expect wrong_pixels(edit buffer, [ends.0, ends.1, apex], center) == []
}

test "a center on a level edge goes to the triangle below it, in whichever row" {
  var buffer = Buffer(7, each(49, 107, 1080, 30_001), :zero_to_one)
  for i in 0..25 {
    y = 2 * (i * buffer.height() / 25) + 1
    for apex in [Spot { x: 7, y: y - 99 }, Spot { x: 7, y: y + 99 }] {
      corners = [Spot { x: -9 - i, y }, Spot { x: 40, y }, apex]
      expect wrong_pixels(edit buffer, corners, Spot { x: 7, y }) == []
    }
  }
}

// It's level, upright, nearly one of those or anything between, and may be as long as the screen.
fn any_step(edit rng: Rng, buffer: Buffer) -> Spot {
  [x, y] = [buffer.width(), buffer.height()].map(side => {
    reach = [1, side][rng.below(2)]
    rng.below(2 * reach + 1) - reach
  }) else panic("there are two")

  if x == 0 and y == 0 { Spot { x: 1, y: 0 } } else { Spot { x, y } }
}

test "ties go by the top-left rule, at any slope and on any screen" (seed: u64) {
  var rng = random.new(seed)
  (width, height) =
    [(1920, 1080), (1366, 767), (32_768, 9), (30_001, 64), (33, 32_768)][rng.below(5)]
  var buffer = Buffer(width, height, :zero_to_one)
  for _ in 0..6 {
    center = Spot { x: 2 * rng.below(width) + 1, y: 2 * rng.below(height) + 1 }
    step = any_step(edit rng, buffer)

    // The edge passes through the center, or starts there.
    back = rng.below(2)
    from = Spot { x: center.x - back * step.x, y: center.y - back * step.y }
    to = Spot { x: center.x + step.x, y: center.y + step.y }
    apex = Spot { x: center.x + rng.below(129) - 64, y: center.y + rng.below(129) - 64 }

    // A triangle of under four pixels may be left out on the largest screens.
    if side_of(from, to, apex).abs() < 32 { continue }
    expect wrong_pixels(edit buffer, [from, to, apex], center) == []
  }
}

test "ties go by the top-left rule on short edges, at any distances and in any unit" (seed: u64) {
  var rng = random.new(seed)
  (width, height) = [(1920, 1080), (1366, 767), (640, 360), (33, 4096)][rng.below(4)]
  var buffer = Buffer(width, height, :zero_to_one)
  for _ in 0..6 {
    center = Spot { x: 2 * rng.below(width) + 1, y: 2 * rng.below(height) + 1 }
    step = Spot { x: rng.below(17) - 8, y: [0, rng.below(17) - 8][rng.below(2)] }
    from = Spot { x: center.x - step.x, y: center.y - step.y }
    to = Spot { x: center.x + step.x, y: center.y + step.y }
    apex = Spot { x: center.x + rng.below(129) - 64, y: center.y + rng.below(129) - 64 }
    if side_of(from, to, apex).abs() < 32 { continue }

    // The farthest corners only just fit in an F32, and are rounded in clip space.
    least = [1, (1 << 20) / (2 * max(width, height) + 64)][rng.below(2)]
    var distances = [least; 3]
    for edit distance in distances { distance += rng.below(15 * least + 1) }
    unit = F32(0.1 + rng.float())
    expect wrong_pixels(edit buffer, [from, to, apex], center, distances, unit) == []
  }
}

// Its ends are rounded differently in clip space, which tilts it by a hair.
test "a level edge that runs into the distance is still a top or a bottom one" {
  var buffer = Buffer(1366, 767, :zero_to_one)
  center = Spot { x: 301, y: 101 }
  corners = [Spot { x: 201, y: 101 }, Spot { x: 401, y: 101 }, Spot { x: 301, y: each(1, 201) }]
  distances = [30_001, each(30_002..30_012), 30_003]
  expect wrong_pixels(edit buffer, corners, center, distances, 0.7) == []
}

// Both of its long edges are left ones, so the nudge moves them apart.
test "a level sliver that points at a center doesn't reach it" (power: u8, gap: u8) {
  var buffer = Buffer(64, 1, :zero_to_one)
  buffer.begin_frame(Mat4.identity())
  (tip, half) = (1.0 / 64.0 + F32(1 + gap % 8) / 1024.0, F32(0.5).powi(20 + power % 16))
  buffer.add_triangle([vec3(tip, 0, 0.5), vec3(1, half, 0.5), vec3(1, -half, 0.5)])
  expect buffer.depth_at(32, 0) == 1.0
}

// The slit runs from the centers of row 31 down to those of row 32, so it shows row 31.
test "a level slit of one pixel shows what's behind it, under a short edge" {
  var buffer = Buffer(1366, 768, :zero_to_one)
  buffer.begin_frame(Mat4 {
    columns: [[768.0 / 1366.0, 0, 0, 0], [0, 1, 0, 0], [0, 0, -1, -1], [0, 0, -0.1, 0]],
  })

  (top, bottom) = (F32(705) / 128.0, F32(703) / 128.0)
  buffer.add_triangle([vec3(5.2, top, -6), vec3(5.28, top, -6), vec3(5.2, 9, -6)])
  buffer.add_triangle([vec3(-99, bottom, -6), vec3(99, bottom, -6), vec3(0, -99, -6)])
  expect buffer.is_visible(Bounds { low: vec3(10.46, 11.005, -12), high: vec3(10.5, 11.025, -12) })
}
