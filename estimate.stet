// Makes a quick, loose estimate of where a box lies, in F32 and without visiting its corners.
//
// The estimate allows for all of its own rounding, and for that of footprint.stet. So any box that
// it rules out is one that the exact test would rule out too, and the rest are passed on to that.
//
// A fused multiply-add would save 3% here, but takes ten times as long where it has to be emulated.
import extra/space { Bounds, Mat4 }
import ./grid { Grid, pixels_are_within_cells }
import ./polygon { Side }
import ./projection { Projection }
import ./tile { far_depth }

// The lanes are eight linear functions of a point in clip space: -x, y, x, -y, q, -q, w and -w,
// where q is w - z. Divided by w, the first four grow toward the screen's left, top, right and
// bottom, and q grows toward the near plane. Unlike z / w, it keeps its precision far away.
type Lanes = [F32; 8]

const q_lane = 4
const w_lane = 6

// A placement is applied to just x, y, q and w, which leaves four lanes for the point in the world.
// These say where each of the eight is found among those.
const sources = [0, 1, 0, 1, 2, 2, 3, 3]
const signs: Lanes = [-1, 1, 1, -1, 1, -1, 1, -1]

// A lane takes under 16 roundings, each of 2^-24 of its terms' total size. A weight is at least
// twice its term's size, so this allows for 32.
const relative_error = 1.0 / F32(1 << 20)

// An underflow loses less than 2^-149, and is then multiplied by at most one F32. This covers 32.
const underflow_error = 1.0 / F32(1 << 16)

// How much of the projection's weight goes into each lane's. A footprint's numbers are in doubt by
// 2^-49 of that, and it's unbounded unless its w is over 2^-23 of it. The lane for -w outweighs the
// rest, so it's the first to overflow, and then the box is on neither side of the near plane.
const shares = [1e-6, 1e-6, 1e-6, 1e-6, 1e-6, 1e-6, 1e-6, 2.0]

// A footprint's pixels have centers within 1.008 of the box, so they overlap this much of a border.
const border: F32 = 0.55

// From here to twice this, an F32's bits count up in steps of 1/128. Adding it is the quickest way
// to get from a float to fixed point.
const bias: F32 = 65_536

pub type Estimator {
  // For a box with no placement, these are each axis's part of an Estimate, and the origin's.
  columns: [Lanes; 3],
  spreads: [Lanes; 3],
  weights: [Lanes; 3],
  origin: Lanes,
  base_weight: Lanes,
  // These are for a placed box. To save shuffles, weight t of lane k is for axis (k + t) % 4.
  placing_columns: [Lanes; 4],
  placing_weights: [Lanes; 4],
  // These take the first five lanes, divided by w, to a rectangle and a depth.
  scale: Lanes,
  offset: Lanes,
  // A box is out of view if a lane, divided by w, stays below its limit.
  limits: Lanes,
}

// Over the whole box, twice each lane is within `spread + weight * relative_error` of `center`.
pub type Estimate { center: Lanes, spread: Lanes, weight: Lanes }

pub fn Estimator.new(projection: Projection, width: Side, height: Side) -> Estimator {
  // Scaling the camera changes no ratio, and this makes `underflow_error` too small to matter.
  factor = F64(1 << 24) / (projection.weights[0] + projection.weights[1] + projection.weights[2])
  var columns = [[F32(0); 8]; 4], weights = [[F32(0); 8]; 4]
  var placing_columns = [[F32(0); 8]; 4], placing_weights = [[F32(0); 8]; 4]
  for i in 0..4 {
    at = projection.column(i)
    values = [at.x * factor, at.y * factor, (at.w - at.z) * factor, at.w * factor]
    total = projection.weights[i] * factor

    // The world's lanes are scaled up, so that they're the first to overflow when a box is placed.
    world_scale = F32(8.0 * total + 1.0)
    for k in 0..8 {
      weight = 2.0 * values[sources[k]].abs() + shares[k] * total
      columns[i][k] = F32(values[sources[k]]) * signs[k]
      weights[i][k] = F32(weight)
      placing_columns[i][k] = if k < 4 {
        F32(values[k])
      } else if k == 4 + i {
        world_scale
      } else {
        0
      }

      placing_weights[(8 + i - k) % 4][k] = F32(weight / F64(world_scale))
    }
  }

  var spreads = [[F32(0); 8]; 3]
  for i in 0..3 {
    for k in 0..8 {
      spreads[i][k] = columns[i][k].abs() + weights[i][k] * relative_error
    }
  }

  // A footprint's depth is up to two steps nearer than its box, and `step` allows for rounding too.
  (across, down, step) = (F32(width) / 2.0, F32(height) / 2.0, 6.0 / F32(far_depth))
  (left, top) = (bias + across - border, bias + down - border)
  (right, bottom) = (bias + across + border, bias + down + border)
  (beside, above, no_limit) = (-1.0 - border / across, -1.0 - border / down, -F32.infinity())
  Estimator {
    columns: [columns[0], columns[1], columns[2]],
    spreads,
    weights: [weights[0], weights[1], weights[2]],
    origin: doubled(columns[3]),
    base_weight: doubled(weights[3]),
    placing_columns,
    placing_weights,
    scale: [-across, -down, across, down, -bias, 0, 0, 0],
    offset: [left, top, right, bottom, bias * (2.0 - step), 0, 0, 0],
    limits: [beside, above, beside, above, -step, -1, no_limit, no_limit],
  }
}

inline fn doubled(lanes: Lanes) -> Lanes {
  var twice = lanes
  for k in 0..8 { twice[k] += lanes[k] }
  twice
}

pub inline fn Estimator.of(self, box: Bounds<F32>) -> Estimate {
  (sums, sizes) = sums_and_sizes(box)
  var center = @origin, spread = [underflow_error; 8], weight = @base_weight
  for i in 0..3 {
    for k in 0..8 {
      center[k] += @columns[i][k] * sums[i][k]
      spread[k] += @spreads[i][k] * sizes[i][k]
      weight[k] += @weights[i][k] * sums[i][k].abs()
    }
  }

  Estimate { center, spread, weight }
}

pub inline fn Estimator.of_placed(self, box: Bounds<F32>, placement: Mat4<F32>) -> Estimate {
  (sums, sizes) = sums_and_sizes(box)

  // In the first four lanes `reach` is the spread, and in the world's it's the size of all the
  // terms.
  var center = doubled(@apply(placement.columns[3])), reach = [F32(0); 8]
  for k in 0..8 {
    reach[k] = if k < 4 { underflow_error } else { center[k].abs() }
  }

  for i in 0..3 {
    step = @apply(placement.columns[i])
    for k in 0..8 {
      center[k] += step[k] * sums[i][k]
      reach[k] += step[k].abs() * (sizes[i][k] + if k < 4 { 0 } else { sums[i][k].abs() })
    }
  }

  var world = [F32(0); 8], terms = [[F32(0); 8]; 4]
  for k in 0..8 { world[k] = reach[4 + k % 4] }
  for t in 0..4 {
    for k in 0..8 {
      terms[t][k] = @placing_weights[t][k] * world[(k & 4) + (k + t) % 4]
    }
  }

  var estimate = Estimate { center: [0; 8], spread: [0; 8], weight: [0; 8] }
  for k in 0..8 {
    estimate.center[k] = center[sources[k]] * signs[k]
    estimate.spread[k] = reach[sources[k]]
    estimate.weight[k] = (terms[0][k] + terms[1][k]) + (terms[2][k] + terms[3][k])
  }

  estimate
}

// Twice the box's center and its size, along each axis. They're worked out in every lane, since a
// number can be loaded into all eight for nothing.
inline fn sums_and_sizes(box: Bounds<F32>) -> ([Lanes; 3], [Lanes; 3]) {
  lows = [[box.low.x; 8], [box.low.y; 8], [box.low.z; 8]]
  highs = [[box.high.x; 8], [box.high.y; 8], [box.high.z; 8]]
  var sums = [[F32(0); 8]; 3], sizes = [[F32(0); 8]; 3]
  for i in 0..3 {
    for k in 0..8 {
      sums[i][k] = lows[i][k] + highs[i][k]
      sizes[i][k] = (highs[i][k] - lows[i][k]).abs()
    }
  }

  (sums, sizes)
}

inline fn Estimator.apply(self, point: [F32; 4]) -> Lanes {
  [x, y, z, w] = point
  [along_x, along_y, along_z, along_w] = @placing_columns
  var lanes = [F32(0); 8]
  for k in 0..8 {
    lanes[k] = (along_x[k] * x + along_y[k] * y) + (along_z[k] * z + along_w[k] * w)
  }

  lanes
}

// Where a box may be. The first four of `bounds` are a left, a top, a right and a bottom, in 128ths
// of a pixel, and the fifth is half of a depth that the box is nowhere before. But if `outside` has
// a bit set, the box is out of view, and they mean nothing.
pub data Region { bounds: [u32; 8], outside: u8 }

// Returns none if the box may cross the near plane, or has odd numbers.
pub inline fn Estimator.locate(self, estimate: Estimate) -> Region? {
  var most = [F32(0); 8], least = [F32(0); 8]
  for k in 0..8 {
    error = estimate.weight[k] * relative_error
    most[k] = estimate.center[k] + estimate.spread[k] + error
    least[k] = estimate.center[k] - estimate.spread[k] - error
  }

  // Bits 5 and 6 say that z and w are positive everywhere, and bit 7 that z is negative. Then the
  // ratios may mean nothing, but the box is out of view, so they can't rule it out wrongly.
  var sides: u8 = 0
  for k in 0..8 {
    sides |= if least[k] > most[(k & 4) + [3, 3, 3, 1][k % 4]] { u8(1) << k } else { 0 }
  }

  if sides < 0b0110_0000 { return none }

  var outside: u8 = 0, ratios = [F32(0); 8], at = [u32(0); 8]
  for k in 0..8 {
    ratios[k] = most[k] / if most[k] > 0.0 { least[w_lane] } else { most[w_lane] }
    outside |= if ratios[k] < @limits[k] { u8(1) << k } else { 0 }
  }

  for k in 0..8 {
    position = ratios[k] * @scale[k] + @offset[k]
    at[k] = (if position > bias { position } else { bias }).bits() -% bias.bits()
  }

  Region { bounds: at, outside }
}

// Whether the box is surely out of view or behind guaranteed depths. Which of those it is can't be
// predicted, so they share one branch.
pub inline fn Estimator.rules_out(self, estimate: Estimate, grid: Grid) -> Bool {
  claim if result { @locate(estimate) is some(region) and region.is_hidden(grid) }

  region = @locate(estimate) else return false
  at = region.bounds

  // Only the first two sizes count. They may wrap if the box is outside, and are then ignored.
  var sizes = [u32(0); 8], size = [u32(0); 8]
  for k in 0..8 { sizes[k] = at[k ^ 2] -% at[k] }
  for k in 0..8 { size[k] = sizes[k] | sizes[k ^ 1] }
  prove at[2] <= Int(at[0]) + size[0], at[3] <= Int(at[1]) + size[0]
  farthest = grid.pyramid.farthest(at[0], at[1], size[0], region.outside) else return false
  proof pixels_are_within_cells(grid)

  // The depth counts in double steps. If the box is outside, `farthest` is 0 and this is more.
  farthest < 2 * Int(at[q_lane]) + Int(region.outside)
}

// It's out of view, or each of its pixels is blocked at a nearer depth.
pub spec fn Region.is_hidden(self, grid: Grid) -> Bool {
  @outside != 0 or every y in 0..grid.height {
    every x in 0..grid.width {
      if @bounds[0] / 128 <= x <= @bounds[2] / 128 and @bounds[1] / 128 <= y <= @bounds[3] / 128 {
        grid.depth_at(x, y) < 2 * Int(@bounds[q_lane])
      }
    }
  }
}
