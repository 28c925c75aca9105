// The first tests check that an estimate is of some use, and the rest that it's never wrong.
import random { Rng }
import vectors { vec3 }
import ./footprint { Corners, Footprint }
import ./projection { DepthRange }
import ./triangle { Vertex, to_polygon }

const moved = Mat4<F32> { columns: [[0, 0, -1, 0], [0, 1, 0, 0], [1, 0, 0, 0], [0, 0, -3, 1]] }

// The camera looks down -z, and a wall that's 5 away fills the left half of the view.
fn is_ruled_out(x: F32, distance: F32, half: F32 = 0.25) -> Bool {
  projection = Projection(Mat4<F32>.perspective(1.5, 1.5, 0.5, 100), :zero_to_one)
  [a, b, c] = [vec3(F32(0), -99, -5), vec3(F32(0), 99, -5), vec3(F32(-99), 0, -5)].map(
    at => Vertex.of(at, projection)
  ) else panic("there are three")
  var grid = Grid(300, 200)
  wall = to_polygon([a, b, c], :both, 300, 200)
  grid.draw(wall else panic("it's in view"))
  grid.settle()
  estimator = Estimator(projection, 300, 200)
  is_placed = each(false, true)
  center = if is_placed { vec3(distance - 3.0, 0, x) } else { vec3(x, 0, -distance) }
  box = Bounds { low: center - vec3(half, half, half), high: center + vec3(half, half, half) }
  rules_out(
    if is_placed { estimator.locate_placed(box, moved) } else { estimator.locate(box) },
    grid,
  )
}

test "a box is ruled out if it's behind a wall, beside the view, behind it or beyond it" {
  (x, distance) = each((F32(-4), F32(5.6)), (-30, 80), (20, 9), (-20, 3), (0, -4), (9, 101))
  expect is_ruled_out(x, distance)
}

test "a box isn't ruled out if it's in the open, before the wall or across the near plane" {
  (x, distance) = each((F32(-4), F32(5.24)), (3, 9), (9, 100), (0, 0.6), (50, 0.4))
  expect not is_ruled_out(x, distance)
}

test "a box with an odd number isn't ruled out" {
  odd = each(F32.nan(), F32.infinity(), F32.max_value())
  expect not is_ruled_out(odd, 9)
  expect not is_ruled_out(-4, 9, odd)
}

// A number of either sign. It's 0 or a small power of two now and then, so that terms cancel.
fn any_number(edit rng: Rng, least_power: Int, most_power: Int) -> F32 {
  if rng.chance(0.25) { return [F32(0), 0, 1, -1, 0.5][rng.below(5)] }
  power = least_power + rng.below(most_power - least_power + 1)
  F32((rng.float() - 0.5) * F64(10).powi(power))
}

// Its numbers are ordinary, tiny, huge or of every size, and a few are too large for an estimate.
data Case { camera: Projection, box: Bounds<F32>, placement: Mat4<F32>? }

fn Case.new(edit rng: Rng) -> Case {
  (low, high) = [(0, 1), (-2, 4), (-30, -15), (-44, 9), (5, 9), (-44, 38)][rng.below(6)]
  var matrix = Mat4<F32>.perspective(1.2, 1.5, 0.01, [F32(20), F32.infinity()][rng.below(2)])
  var placement = Mat4<F32>.identity(), ends = [F32(0); 6]
  scale = [F32(1), 1, 1, 1e-25, 1e-40, 1e14, 1e30][rng.below(7)]
  is_lens = rng.chance(0.5)
  for i in 0..4 {
    for j in 0..4 {
      if not is_lens { matrix.columns[i][j] = any_number(edit rng, -3, 1) }
      matrix.columns[i][j] *= scale
      if rng.chance(0.5) { placement.columns[i][j] = any_number(edit rng, low, high) }
    }
  }

  for edit end in ends { end = any_number(edit rng, low, high) }
  start = vec3(ends[0], ends[1], ends[2])
  size = vec3(ends[3], ends[4], ends[5]) * [F32(0), 1e-4, 0.1, 1][rng.below(4)]
  Case {
    camera: Projection(matrix, DepthRange.all[rng.below(3)]),
    box: Bounds { low: start, high: start + size },
    placement: if rng.chance(0.5) { placement } else { none },
  }
}

fn Case.projection(self) -> Projection {
  if @placement is some(matrix) { @camera.placed(matrix) } else { @camera }
}

fn Case.estimate(self, estimator: Estimator) -> Estimate {
  if @placement is some(matrix) { estimator.of_placed(@box, matrix) } else { estimator.of(@box) }
}

test "each lane's range has every corner, and the doubt that the exact test has in it" (seed: u64) {
  var rng = random.new(seed)
  for _ in 0..40 {
    case = Case(edit rng)
    estimator = Estimator(case.camera, 64, 64)
    estimate = case.estimate(estimator)
    if not (every k in 4..8 { estimate.bulk[k] <= estimator.bulk_limits[k] }) { continue }
    corners = Corners.of(case.box, case.projection())
    for i in 0..8 {
      (x, y, z, w) = (corners.xs[i], corners.ys[i], corners.zs[i], corners.ws[i])
      doubt = case.projection().error_at(case.box.low.abs().max(case.box.high.abs()).to_f64())
      for k, value in [-x, y, x, -y, w - z, z - w, w, -w] {
        expect F64(estimate.center[k] - estimate.radius[k]) <= 2.0 * (value - doubt)
        expect F64(estimate.center[k] + estimate.radius[k]) >= 2.0 * (value + doubt)
      }
    }
  }
}

// Returns whether the estimate gave the box a rectangle.
fn expect_footprint_in_region(case: Case, width: Side, height: Side) -> Bool {
  estimator = Estimator(case.camera, width, height)
  region = estimator.region_of(case.estimate(estimator))
  if not region.is_known { return false }
  footprint = Footprint.of(case.box, case.projection(), width, height)
  expect footprint is not :unbounded
  :within(area, nearest) = footprint else return false
  [left, top, right, bottom, half_depth, _, _, _] = region.bounds
  expect region.outside == 0 and 2 * Int(half_depth) <= nearest
  expect left / 128 <= area.left and area.right - 1 <= right / 128
  expect top / 128 <= area.top and area.bottom - 1 <= bottom / 128
  true
}

test "a region has all of the exact test's rectangle, at no greater a depth" (seed: u64) {
  var rng = random.new(seed)
  for _ in 0..100 {
    (width, height) = [(1, 1), (37, 11), (1920, 1080), (32_768, 32_767)][rng.below(4)]
    _ = expect_footprint_in_region(Case(edit rng), width, height)
  }
}

// A point has the tightest estimate. It moves a hundredth of a pixel at a time, and a fraction of a
// step in depth.
test "that holds as a point crosses a pixel, the screen's edge or the far plane" {
  side = each(7, 1920, 32_768)
  (x, z) = each((F32(-1), F32(0.5)), (0.3, 1), (1, 0.001))
  placement = each(none, some(Mat4<F32>.identity()))
  var located = 0
  for i in -150..150 {
    along = x + F32(i) * 0.02 / F32(side)
    point = vec3(along, -along, z + F32(i) * 1e-8)
    box = Bounds { low: point, high: point }
    case = Case { camera: Projection(Mat4.identity(), :zero_to_one), box, placement }
    located += Int(expect_footprint_in_region(case, side, side))
  }

  expect located > 100
}
