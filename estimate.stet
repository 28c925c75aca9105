// Makes a quick, loose estimate of where a box lies, in F32 and without visiting its corners.
//
// The estimate allows for all of its own rounding, and for that of footprint.stet. So any box that
// it rules out is one that the exact test would rule out too, and the rest are passed on to that.
// So are those with numbers so large that an F32 might overflow.
//
// A fused multiply-add would save 3% here, but takes ten times as long where it has to be emulated.
part proofs/estimate

import extra/space { Bounds, Mat4 }
import ./grid { Grid, pixels_are_within_cells }
import ./projection { Projection }
import ./screen { Side }
import ./tile { far_depth }

// The lanes are eight linear functions of a point in clip space: -x, y, x, -y, q, -q, w and -w,
// where q is w - z. Divided by w, the first four grow toward the screen's left, top, right and
// bottom, and q grows toward the near plane. Unlike z / w, it keeps its precision far away.
type Lanes = [F32; 8]

const q_lane = 4
const w_lane = 6

// A placement is applied to just x, y, -q and -w, which leaves four lanes for the point in the
// world. These say where each of the eight is found among those.
const sources = [0, 1, 0, 1, 2, 2, 3, 3]
const signs: Lanes = [-1, 1, 1, -1, -1, 1, -1, 1]

// A lane takes under 16 roundings, each of 2^-24 of its terms' total size. This allows for 32.
const relative_error = 1.0 / F64(1 << 19)

// The largest numbers that get an estimate: those of a box and its placement added up, and each of
// the camera's. A term has two of the first kind and one of the second, so nothing can overflow.
const max_bulk: F32 = 1e9
const max_entry = 1e15

// An underflow loses less than 2^-149. The proof lets it be multiplied by one number of each kind.
const underflow_error: F32 = 1e-16

// How much of the projection's weight goes into each lane's error. A footprint's numbers are in
// doubt by 2^-49 of that. It's unbounded unless its w is over 2^-23 of it, so -w has more.
const shares = [1e-12, 1e-12, 1e-12, 1e-12, 1e-12, 1e-12, 1e-12, 2e-6]

// A footprint's pixels have centers within 1.008 of the box, so they overlap this much of a border.
const border: F32 = 0.55

// From here to twice this, an F32's bits count up in steps of 1/128. Adding it is the quickest way
// to get from a float to fixed point.
const bias: F32 = 65_536

pub type Estimator {
  // For a box with no placement, these are each axis's part of an Estimate, and the origin's.
  columns: [Lanes; 3],
  spreads: [Lanes; 3],
  errors: [Lanes; 3],
  origin: Lanes,
  origin_error: Lanes,
  // These are for a placed box. To save shuffles, error t of lane k is for axis (k + t) % 4.
  placing_columns: [Lanes; 4],
  placing_errors: [Lanes; 4],
  // These take the first five lanes, divided by w, to a rectangle and a depth.
  scale: Lanes,
  offset: Lanes,
  // A box is out of view if a lane, divided by w, stays below its limit.
  limits: Lanes,
  // Each is `max_bulk`, or NaN if the camera's numbers are too large.
  bulk_limits: Lanes,
}

// Over the whole box, twice each lane is within `radius` of `center`. That holds so long as the
// last four lanes of `bulk`, which add up the sizes of the numbers that went into it, are small
// enough.
type Estimate { center: Lanes, radius: Lanes, bulk: Lanes }

pub fn Estimator.new(projection: Projection, width: Side, height: Side) -> Estimator {
  claim result.is_for(projection)

  var columns = [[F32(0); 8]; 4], errors = [[F32(0); 8]; 4]
  var placing_columns = [[F32(0); 8]; 4], placing_errors = [[F32(0); 8]; 4]
  for i in 0..4 {
    at = projection.column(i)
    values = [at.x, at.y, at.z - at.w, -at.w]
    for k in 0..8 {
      columns[i][k] = F32(values[sources[k]]) * signs[k]
      errors[i][k] = error_for(values[sources[k]], projection.weights[i], shares[k])
      placing_columns[i][k] = if k < 4 { F32(values[k]) } else { F32(Int(k == 4 + i)) }
      placing_errors[(8 + i - k) % 4][k] = errors[i][k]
    }
  }

  spec (z, w) = (projection.near_plane(), w_row(projection))
  prove every i in 0..4 {
    identical(columns[i][5], F32(z[i] - w[i])) and identical(columns[i][7], F32(-w[i]))
  }

  // A placed box gets the same errors, though they're stored in another order.
  prove every i in 0..4 {
    identical(placing_errors[(3 + i) % 4][5], errors[i][5])
      and identical(placing_errors[(1 + i) % 4][7], errors[i][7])
  }

  prove if is_ordinary(projection) {
    every i in 0..4 { allow_for(errors[i][5], errors[i][7], weight_of(z[i], w[i])) }
  } by {
    errors_allow_for(z[0], w[0], projection.weights[0])
    errors_allow_for(z[1], w[1], projection.weights[1])
    errors_allow_for(z[2], w[2], projection.weights[2])
    errors_allow_for(z[3], w[3], projection.weights[3])
  }

  // A footprint's depth is up to two steps nearer than its box, and `step` allows for rounding too.
  (across, down, step) = (F32(width) / 2.0, F32(height) / 2.0, 6.0 / F32(far_depth))
  (left, top) = (bias + across - border, bias + down - border)
  (right, bottom) = (bias + across + border, bias + down + border)
  (beside, above, no_limit) = (-1.0 - border / across, -1.0 - border / down, -F32.infinity())
  Estimator {
    columns: [columns[0], columns[1], columns[2]],
    spreads: [sizes_of(columns[0]), sizes_of(columns[1]), sizes_of(columns[2])],
    errors: [errors[0], errors[1], errors[2]],
    origin: plus(columns[3], columns[3]),
    origin_error: plus(errors[3], errors[3]),
    placing_columns,
    placing_errors,
    scale: [-across, -down, across, down, -bias, 0, 0, 0],
    offset: [left, top, right, bottom, bias * (2.0 - step), 0, 0, 0],
    limits: [beside, above, beside, above, -step, -1, no_limit, no_limit],
    bulk_limits: [if is_ordinary(projection) { max_bulk } else { F32.nan() }; 8],
  }
}

inline fn error_for(value: F64, weight: F64, share: F64) -> F32 {
  F32(value.abs() * relative_error + weight * share)
}

fn is_ordinary(projection: Projection) -> Bool {
  projection.entries.all(entry => entry.abs() <= max_entry)
    and projection.weights.all(weight => 0.0 <= weight <= max_entry)
}

pub inline fn Estimator.locate(self, box: Bounds<F32>) -> Region { @region_of(@of(box)) }

// The same for a box that `placement` takes to the world.
pub inline fn Estimator.locate_placed(self, box: Bounds<F32>, placement: Mat4<F32>) -> Region {
  @region_of(@of_placed(box, placement))
}

inline fn Estimator.of(self, box: Bounds<F32>) -> Estimate {
  Axes { sums, sizes, lengths } = Axes.of(box)
  Estimate {
    center: total(@columns, sums, @origin),
    radius: plus(
      total(@spreads, sizes, [underflow_error; 8]),
      total(@errors, lengths, @origin_error),
    ),
    bulk: plus(plus(lengths[0], lengths[1]), lengths[2]),
  }
}

inline fn Estimator.of_placed(self, box: Bounds<F32>, placement: Mat4<F32>) -> Estimate {
  claim @is_placed_estimate(result, spans_of(box), placement.columns)

  steps = [@apply(placement, 0), @apply(placement, 1), @apply(placement, 2)]
  origin = plus(@apply(placement, 3), @apply(placement, 3))
  Axes { sums, sizes, lengths } = Axes.of(box)
  center = total(steps, sums, origin)

  // In the first four lanes `reach` is the spread, and in the world's it's the size of all the
  // terms.
  spans = [halves(sizes[0], lengths[0]), halves(sizes[1], lengths[1]), halves(sizes[2], lengths[2])]
  spreads = [sizes_of(steps[0]), sizes_of(steps[1]), sizes_of(steps[2])]
  start = halves([underflow_error; 8], sizes_of(origin))
  reach = total(spreads, spans, start)

  var world = [F32(0); 8], terms = [[F32(0); 8]; 4]
  for k in 0..8 { world[k] = reach[4 + k % 4] }
  for t in 0..4 {
    for k in 0..8 {
      terms[t][k] = @placing_errors[t][k] * world[(k & 4) + (k + t) % 4]
    }
  }

  var estimate = Estimate { center: [0; 8], radius: [0; 8], bulk: [0; 8] }
  for k in 0..8 {
    error = (terms[0][k] + terms[1][k]) + (terms[2][k] + terms[3][k])
    estimate.center[k] = center[sources[k]] * signs[k]
    estimate.radius[k] = reach[sources[k]] + error
    estimate.bulk[k] = (spreads[0][k] + spreads[1][k])
      + (spreads[2][k] + start[k])
      + (lengths[0][k] + lengths[1][k] + lengths[2][k])
  }

  estimate
}

// Twice a box's center along each axis, its size, and twice its farthest end from 0. They're worked
// out in every lane, since a number can be loaded into all eight for nothing.
data Axes { sums: [Lanes; 3], sizes: [Lanes; 3], lengths: [Lanes; 3] }

inline fn Axes.of(box: Bounds<F32>) -> Axes {
  lows = [[box.low.x; 8], [box.low.y; 8], [box.low.z; 8]]
  highs = [[box.high.x; 8], [box.high.y; 8], [box.high.z; 8]]
  var sums = [[F32(0); 8]; 3], sizes = [[F32(0); 8]; 3], lengths = [[F32(0); 8]; 3]
  for i in 0..3 {
    for k in 0..8 {
      sums[i][k] = lows[i][k] + highs[i][k]
      sizes[i][k] = (highs[i][k] - lows[i][k]).abs()
      lengths[i][k] = sizes[i][k] + sums[i][k].abs()
    }
  }

  Axes { sums, sizes, lengths }
}

// The lanes for one of a placement's columns.
inline fn Estimator.apply(self, placement: Mat4<F32>, i: Int) -> Lanes {
  require 0 <= i < 4

  claim every k in 0..8 { identical(result[k], @applied(placement.columns[i], k)) }

  var parts = [[F32(0); 8]; 4]
  for j in 0..4 {
    entry = [placement.columns[i][j]; 8]
    for k in 0..8 { parts[j][k] = @placing_columns[j][k] * entry[k] }
  }

  plus(plus(parts[0], parts[1]), plus(parts[2], parts[3]))
}

inline fn total(factors: [Lanes; 3], values: [Lanes; 3], start: Lanes) -> Lanes {
  var lanes = start
  for k in 0..8 {
    lanes[k] = (factors[0][k] * values[0][k] + factors[1][k] * values[1][k])
      + (factors[2][k] * values[2][k] + start[k])
  }

  lanes
}

inline fn plus(a: Lanes, b: Lanes) -> Lanes {
  claim every k in 0..8 { identical(result[k], a[k] + b[k]) }

  var lanes = a
  for k in 0..8 { lanes[k] += b[k] }
  lanes
}

inline fn sizes_of(signed: Lanes) -> Lanes {
  claim every k in 0..8 { identical(result[k], signed[k].abs()) }

  var lanes = signed
  for k in 0..8 { lanes[k] = signed[k].abs() }
  lanes
}

// The first four lanes of one vector, and the last four of another.
inline fn halves(first: Lanes, last: Lanes) -> Lanes {
  var lanes = first
  for k in 0..8 {
    lanes[k] = if k < 4 { first[k] } else { last[k] }
  }

  lanes
}

// Where a box may be. That isn't known if it has odd numbers, or may cross the near plane. The
// first four of `bounds` are a left, a top, a right and a bottom, in 128ths of a pixel, and the
// fifth is half of a depth that the box is nowhere before. But if `outside` has a bit set, the box
// is out of view, and they mean nothing.
pub data Region { is_known: Bool, bounds: [u32; 8], outside: u8 }

inline fn Estimator.region_of(self, estimate: Estimate) -> Region {
  claim if result.is_known {
    estimate.has_side() and every k in 4..8 { estimate.bulk[k] <= @bulk_limits[k] }
  }

  var least = [F32(0); 8], most = [F32(0); 8], is_small: u8 = 0
  for k in 0..8 {
    least[k] = estimate.center[k] - estimate.radius[k]
    most[k] = estimate.center[k] + estimate.radius[k]
    is_small |= if estimate.bulk[k] <= @bulk_limits[k] { u8(1) << k } else { 0 }
  }

  // Bits 5 and 6 say that z and w are positive everywhere, and bit 7 that z is negative. Then the
  // ratios may mean nothing, but the box is out of view, so they can't rule it out wrongly.
  var sides: u8 = 0
  for k in 0..8 {
    sides |= if least[k] > most[(k & 4) + [3, 3, 3, 1][k % 4]] { u8(1) << k } else { 0 }
  }

  var outside: u8 = 0, ratios = [F32(0); 8], at = [u32(0); 8]
  for k in 0..8 {
    ratios[k] = most[k] / if most[k] > 0.0 { least[w_lane] } else { most[w_lane] }
    outside |= if ratios[k] < @limits[k] { u8(1) << k } else { 0 }
  }

  for k in 0..8 {
    position = ratios[k] * @scale[k] + @offset[k]
    at[k] = (if position > bias { position } else { bias }).bits() -% bias.bits()
  }

  Region { is_known: is_small >= 0b1111_0000 and sides >= 0b0110_0000, bounds: at, outside }
}

// Whether the box is surely out of view or behind guaranteed depths. Which of those it is can't be
// predicted, so they share one branch.
pub inline fn rules_out(region: Region, grid: Grid) -> Bool {
  claim if result { region.is_hidden(grid) }

  if not region.is_known { return false }
  at = region.bounds

  // Only the first two sizes count. They may wrap if the box is outside, and are then ignored.
  var sizes = [u32(0); 8], size = [u32(0); 8]
  for k in 0..8 { sizes[k] = at[k ^ 2] -% at[k] }
  for k in 0..8 { size[k] = sizes[k] | sizes[k ^ 1] }
  prove at[2] <= Int(at[0]) + size[0], at[3] <= Int(at[1]) + size[0]
  farthest = grid.pyramid.farthest(at[0], at[1], size[0], region.outside) else return false
  proof pixels_are_within_cells(grid)

  // The depth counts in double steps. If the box is outside, `farthest` is 0 and this is more.
  farthest < 2 * Int(at[q_lane]) + Int(region.outside)
}

// It's out of view, or each of its pixels is blocked at a nearer depth.
pub spec fn Region.is_hidden(self, grid: Grid) -> Bool {
  if not @is_known { return false }
  @outside != 0 or every y in 0..grid.height {
    every x in 0..grid.width {
      if @bounds[0] / 128 <= x <= @bounds[2] / 128 and @bounds[1] / 128 <= y <= @bounds[3] / 128 {
        grid.depth_at(x, y) < 2 * Int(@bounds[q_lane])
      }
    }
  }
}
