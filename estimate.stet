// Makes a quick, loose estimate of where a box lies, in F32 and without visiting its corners.
//
// The estimate allows for all of its own rounding, and for that of footprint.stet. So any box that
// it rules out is one that the exact test would rule out too, and the rest are passed on to that.
import extra/space { Bounds, Mat4 }
import ./polygon { Side }
import ./projection { Projection }
import ./pyramid { Pyramid }
import ./tile { far_depth }
import ./triangle { max_overshoot }

// The lanes are eight linear functions of a point in clip space: -x, y, x, -y, q, -q, w and -w,
// where q is w - z. Divided by w, the first four grow toward the screen's left, top, right and
// bottom, and q grows toward the near plane. Unlike z / w, it keeps its precision far away.
type Lanes = [F32; 8]

const q_lane = 4
const w_lane = 6

// A placement is applied to just x, y, q and w, which leaves four lanes for the point in the world.
// These say where each of the eight is found among those.
const sources = [0, 1, 0, 1, 2, 2, 3, 3]
const signs: Lanes = [-1, 1, 1, -1, 1, -1, 1, -1]
const in_world: Lanes = [0, 0, 0, 0, 1, 1, 1, 1]

// A lane takes under 16 roundings, each of 2^-24 of its terms' total size. A weight is at least
// twice its term's size, so this allows for 32.
const relative_error = 1.0 / F32(1 << 20)

// An underflow loses less than 2^-149, and is then multiplied by at most one F32. This covers 32.
const underflow_error = 1.0 / F32(1 << 16)

// How much of the projection's weight goes into each lane's. A footprint's numbers are in doubt by
// 2^-49 of that, and it's unbounded unless its w is over 2^-23 of it. The lane for -w outweighs the
// rest, so it's the first to overflow, and then the box is on neither side of the near plane.
const shares = [1e-6, 1e-6, 1e-6, 1e-6, 1e-6, 1e-6, 1e-6, 2.0]

// A footprint's pixels have centers within 1.008 of the box, so they overlap this much of a border.
const border: F32 = 0.55

// From here to twice this, an F32's bits count up in steps of 1/128. Adding it is the quickest way
// to get from a float to fixed point.
const bias: F32 = 65_536

pub type Estimator {
  // For a box with no placement, these are what each axis adds to an Estimate, and what it starts
  // at.
  columns: [Lanes; 3],
  sizes: [Lanes; 3],
  weights: [Lanes; 3],
  origin: Lanes,
  base_weight: Lanes,
  // These are for a placed box. To save shuffles, weight t of lane k is for axis (k + t) % 4.
  placing_columns: [Lanes; 4],
  placing_weights: [Lanes; 4],
  // These take the first five lanes, divided by w, to a rectangle and a depth.
  scale: Lanes,
  offset: Lanes,
  // A box is out of view if a lane, divided by w, stays below its limit.
  limits: Lanes,
  overshoot: F32,
}

// Over the whole box, twice each lane is within `spread + weight * relative_error` of `center`.
pub type Estimate { center: Lanes, spread: Lanes, weight: Lanes }

pub fn Estimator.new(projection: Projection, width: Side, height: Side) -> Estimator {
  // Scaling the camera changes no ratio, and this makes `underflow_error` too small to matter.
  factor = F64(1 << 24) / (projection.weights[0] + projection.weights[1] + projection.weights[2])
  var columns = [[F32(0); 8]; 4], weights = [[F32(0); 8]; 4], placing_columns = [[F32(0); 8]; 4]
  for i in 0..4 {
    at = projection.column(i)
    values = [at.x * factor, at.y * factor, (at.w - at.z) * factor, at.w * factor]
    for k in 0..8 {
      value = values[sources[k]]
      columns[i][k] = F32(value) * signs[k]
      weights[i][k] = F32(2.0 * value.abs() + shares[k] * projection.weights[i] * factor)
      placing_columns[i][k] = if k < 4 { F32(values[k]) } else if k == 4 + i { 1 } else { 0 }
    }
  }

  var sizes = [[F32(0); 8]; 3], placing_weights = weights
  for k in 0..8 {
    for i in 0..3 {
      sizes[i][k] = columns[i][k].abs() + weights[i][k] * relative_error
    }

    for t in 0..4 { placing_weights[t][k] = weights[(k + t) % 4][k] }
  }

  // A footprint's depth is up to two steps nearer than its box, and `step` allows for rounding too.
  (across, down, step) = (F32(width) / 2.0, F32(height) / 2.0, 6.0 / F32(far_depth))
  (left, top) = (bias + across - border, bias + down - border)
  (right, bottom) = (bias + across + border, bias + down + border)
  (beside, above, no_limit) = (-1.0 - border / across, -1.0 - border / down, -F32.infinity())
  Estimator {
    columns: [columns[0], columns[1], columns[2]],
    sizes,
    weights: [weights[0], weights[1], weights[2]],
    origin: doubled(columns[3]),
    base_weight: doubled(weights[3]),
    placing_columns,
    placing_weights,
    scale: [-across, -down, across, down, -bias, 0, 0, 0],
    offset: [left, top, right, bottom, bias * (2.0 - step), 0, 0, 0],
    limits: [beside, above, beside, above, -step, -1, no_limit, no_limit],
    overshoot: F32(max_overshoot(width, height)),
  }
}

inline fn doubled(lanes: Lanes) -> Lanes {
  var twice = lanes
  for k in 0..8 { twice[k] += lanes[k] }
  twice
}

pub inline fn Estimator.of(self, box: Bounds<F32>) -> Estimate {
  lows = [[box.low.x; 8], [box.low.y; 8], [box.low.z; 8]]
  highs = [[box.high.x; 8], [box.high.y; 8], [box.high.z; 8]]
  var center = @origin, spread = [underflow_error; 8], weight = @base_weight
  for i in 0..3 {
    for k in 0..8 {
      (sum, size) = (lows[i][k] + highs[i][k], (highs[i][k] - lows[i][k]).abs())
      center[k] = @columns[i][k].mul_add(sum, center[k])
      spread[k] = @sizes[i][k].mul_add(size, spread[k])
      weight[k] = @weights[i][k].mul_add(sum.abs(), weight[k])
    }
  }

  Estimate { center, spread, weight }
}

pub inline fn Estimator.of_placed(self, box: Bounds<F32>, placement: Mat4<F32>) -> Estimate {
  lows = [[box.low.x; 8], [box.low.y; 8], [box.low.z; 8]]
  highs = [[box.high.x; 8], [box.high.y; 8], [box.high.z; 8]]

  // In the world's lanes, `reach` is the total size of the terms, and not just the spread.
  var center = doubled(@apply(placement.columns[3])), reach = [F32(0); 8]
  for k in 0..8 {
    reach[k] = center[k].abs().mul_add(in_world[k], if k < 4 { underflow_error } else { 0 })
  }

  for i in 0..3 {
    step = @apply(placement.columns[i])
    for k in 0..8 {
      (sum, size) = (lows[i][k] + highs[i][k], (highs[i][k] - lows[i][k]).abs())
      center[k] = step[k].mul_add(sum, center[k])
      reach[k] = step[k].abs().mul_add(sum.abs().mul_add(in_world[k], size), reach[k])
    }
  }

  var estimate = Estimate { center, spread: reach, weight: reach }, world = [F32(0); 8]
  for k in 0..8 { world[k] = reach[4 + k % 4] }
  for k in 0..8 {
    estimate.center[k] = center[sources[k]] * signs[k]
    estimate.spread[k] = reach[sources[k]]
    estimate.weight[k] = @placing_weights[0][k] * world[k]
  }

  for t in 1..4 {
    for k in 0..8 {
      estimate.weight[k] =
        @placing_weights[t][k].mul_add(world[(k & 4) + (k + t) % 4], estimate.weight[k])
    }
  }

  estimate
}

inline fn Estimator.apply(self, point: [F32; 4]) -> Lanes {
  [x, y, z, w] = point
  [along_x, along_y, along_z, along_w] = @placing_columns
  var lanes = [F32(0); 8]
  for k in 0..8 {
    lanes[k] = along_w[k].mul_add(w, along_z[k].mul_add(z, along_y[k].mul_add(y, along_x[k] * x)))
  }

  lanes
}

// What a box stands for. Blockers are ruled out if drawing them would change no tile.
pub type Contents = object | blockers

// Whether the box is surely out of view or behind guaranteed depths. Which of those it is can't be
// predicted, so they share one branch.
pub inline fn Estimator.rules_out(
  self,
  estimate: Estimate,
  pyramid: Pyramid,
  contents: Contents,
) -> Bool {
  var most = [F32(0); 8], least = [F32(0); 8]
  for k in 0..8 {
    radius = estimate.weight[k].mul_add(relative_error, estimate.spread[k])
    (most[k], least[k]) = (estimate.center[k] + radius, estimate.center[k] - radius)
  }

  // Bits 5 and 6 say that z and w are positive everywhere, and bit 7 that z is negative. In that
  // case the ratios may mean nothing, but the box is out of view, so they can't rule it out
  // wrongly.
  var sides: u8 = 0
  for k in 0..8 {
    sides |= if least[k] > most[(k & 4) + [3, 3, 3, 1][k % 4]] { u8(1) << k } else { 0 }
  }

  if sides < 0b0110_0000 { return false }

  var outside: u8 = 0, ratios = [F32(0); 8], at = [u32(0); 8]
  for k in 0..8 {
    ratio = most[k] / if most[k] > 0.0 { least[w_lane] } else { most[w_lane] }
    outside |= if ratio < @limits[k] { u8(1) << k } else { 0 }
    ratios[k] = ratio
  }

  for k in 0..8 {
    // For q, this is the range of depths that's in the box.
    range = ratios[k] + ratios[k ^ 1]
    ratio = if contents is :blockers and k == q_lane {
      range.mul_add(@overshoot, ratios[k])
    } else {
      ratios[k]
    }

    position = ratio.mul_add(@scale[k], @offset[k])
    at[k] = (if position > bias { position } else { bias }).bits() -% bias.bits()
  }

  // A rectangle that's off the screen may be inside out, and then its size doesn't matter.
  var sizes = [u32(0); 8], size = [u32(0); 8]
  for k in 0..8 { sizes[k] = at[k ^ 2] -% at[k] }
  for k in 0..8 { size[k] = sizes[k] | sizes[k ^ 1] }
  farthest = pyramid.farthest(at[0], at[1], size[0], outside) else return false

  // The depth lane counts in double steps. Adding `outside` lifts it above the 0 that that gives.
  farthest < 2 * Int(at[4]) + Int(outside)
}
