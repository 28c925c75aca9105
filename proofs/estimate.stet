// Ties the lanes for -q and -w to the lemmas about rounding, to show that a box which crosses the
// near plane never gets a region.
part of estimate

import ../near_plane { Plane, corner_of, crosses, seen_from, value_at }
import ./corners { Span, are_small, are_wide_enough, center_of, corner_has_sign }
import ./radii {
  allow_for, camera_errors_cover, picked, picking_keeps_size, placed_errors_cover,
  radii_are_wide_enough, radius_of, stands_for, total_of, unit, weights_of, world_is_large,
  world_size,
}
import ./steps {
  Step, camera_step, camera_step_is_sound, placed_step, placed_step_is_sound, weight_of,
}

// Either it gives no box a region, or its lanes have this camera's z and w.
pub spec fn Estimator.is_for(self, camera: Projection) -> Bool {
  opaque

  @bulk_limits[7].is_nan()
    or (every k in 0..8 { @bulk_limits[k] <= max_bulk })
      and @has_rows(camera.near_plane(), w_row(camera))
}

spec fn w_row(camera: Projection) -> Plane {
  [camera.entries[3], camera.entries[7], camera.entries[11], camera.entries[15]]
}

spec fn Estimator.errors_of(self, k: Int) -> [F32; 4] {
  require 0 <= k < 8

  [
    @placing_errors[(8 - k) % 4][k],
    @placing_errors[(9 - k) % 4][k],
    @placing_errors[(10 - k) % 4][k],
    @placing_errors[(11 - k) % 4][k],
  ]
}

spec fn Estimator.has_rows(self, z: Plane, w: Plane) -> Bool {
  (u, v) = (@errors_of(5), @errors_of(7))
  (every i in 0..4 {
    z[i].abs() <= 1e15
      and w[i].abs() <= 1e15
      and allow_for(u[i], v[i], weight_of(z[i], w[i]))
      and identical(@placing_columns[i][2], F32(z[i] - w[i]))
      and identical(@placing_columns[i][3], F32(-w[i]))
      and every j in 0..4 { identical(@placing_columns[i][4 + j], unit(j, i)) }
  })
    and @has_lane(5, [F32(z[0] - w[0]), F32(z[1] - w[1]), F32(z[2] - w[2]), F32(z[3] - w[3])])
    and @has_lane(7, [F32(-w[0]), F32(-w[1]), F32(-w[2]), F32(-w[3])])
}

spec fn Estimator.has_lane(self, k: Int, row: [F32; 4]) -> Bool {
  require 0 <= k < 8

  identical(@origin[k], row[3] + row[3])
    and identical(@origin_error[k], @errors_of(k)[3] + @errors_of(k)[3])
    and every i in 0..3 {
      identical(@columns[i][k], row[i])
        and identical(@spreads[i][k], row[i].abs())
        and identical(@errors[i][k], @errors_of(k)[i])
    }
}

proof fn errors_allow_for(z: F64, w: F64, weight: F64) {
  require z.abs() <= max_entry, w.abs() <= max_entry, 0.0 <= weight <= max_entry

  claim allow_for(
    error_for(z - w, weight, shares[5]),
    error_for(-w, weight, shares[7]),
    weight_of(z, w),
  )
}

spec fn spans_of(box: Bounds<F32>) -> [Span; 3] {
  [
    Span { low: box.low.x, high: box.high.x },
    Span { low: box.low.y, high: box.high.y },
    Span { low: box.low.z, high: box.high.z },
  ]
}

spec fn Estimate.is_small(self) -> Bool {
  every k in 4..8 { @bulk[k] <= max_bulk }
}

// The ranges of the lanes for -q and -w don't meet.
spec fn Estimate.has_side(self) -> Bool {
  @center[5] - @radius[5] > @center[7] + @radius[7]
    or @center[7] - @radius[7] > @center[5] + @radius[5]
}

proof fn lengths_are_small(spans: [Span; 3]) {
  require spans[0].length() + spans[1].length() + spans[2].length() <= max_bulk

  claim are_small(spans)
}

proof fn box_has_side(a: Step, b: Step, c: Step, d: Step, box: Bounds<F32>, estimate: Estimate) {
  spec spans = spans_of(box)

  require a.is_sound(), b.is_sound(), c.is_sound(), d.is_sound(), are_small(spans)
  require identical(estimate.center[5], center_of(a.u, b.u, c.u, d.u, spans))
  require identical(estimate.center[7], center_of(a.v, b.v, c.v, d.v, spans))
  require are_wide_enough(a, b, c, d, spans, estimate.radius[5], estimate.radius[7]),
    estimate.has_side()

  claim not crosses(box, [a.exact, b.exact, c.exact, d.exact])

  is_past = estimate.center[5] - estimate.radius[5] > estimate.center[7] + estimate.radius[7]
  prove every k in 0..8 {
    value = value_at([a.exact, b.exact, c.exact, d.exact], corner_of(box, k))
    if is_past { value > 0.0 } else { value < 0.0 }
  } by {
    corner = corner_of(box, k)
    corner_has_sign(
      a,
      b,
      c,
      d,
      spans,
      corner[0],
      corner[1],
      corner[2],
      estimate.radius[5],
      estimate.radius[7],
    )
  }
}

proof fn plain_box_has_side(estimator: Estimator, z: Plane, w: Plane, box: Bounds<F32>) {
  require estimator.has_rows(z, w), estimator.of(box).is_small(), estimator.of(box).has_side()

  claim not crosses(box, z)

  (spans, u, v) = (spans_of(box), estimator.errors_of(5), estimator.errors_of(7))
  (a, b, c, d) = (
    camera_step(z[0], w[0]),
    camera_step(z[1], w[1]),
    camera_step(z[2], w[2]),
    camera_step(z[3], w[3]),
  )
  lengths = [spans[0].length(), spans[1].length(), spans[2].length()]
  errors = (
    total_of([u[0], u[1], u[2]], lengths, u[3] + u[3]),
    total_of([v[0], v[1], v[2]], lengths, v[3] + v[3]),
  )
  lengths_are_small(spans)
  prove every i in 0..4 { camera_step(z[i], w[i]).is_sound() } by {
    camera_step_is_sound(z[i], w[i])
  }

  camera_errors_cover(u, v, weights_of(z, w), spans)
  radii_are_wide_enough(a, b, c, d, spans, underflow_error, errors)
  prove identical(
    estimator.of(box).radius[5],
    radius_of(a.u, b.u, c.u, spans, underflow_error, errors.0),
  )
  prove identical(
    estimator.of(box).radius[7],
    radius_of(a.v, b.v, c.v, spans, underflow_error, errors.1),
  )
  box_has_side(a, b, c, d, box, estimator.of(box))
}

// What a world lane of `reach` holds.
spec fn world_of(p: [[F32; 4]; 4], j: Int, spans: [Span; 3]) -> F32 {
  total_of(
    [picked(p[0], j).abs(), picked(p[1], j).abs(), picked(p[2], j).abs()],
    [spans[0].length(), spans[1].length(), spans[2].length()],
    (picked(p[3], j) + picked(p[3], j)).abs(),
  )
}

spec fn bulk_of(a: F32, b: F32, c: F32, d: F32, spans: [Span; 3]) -> F32 {
  (a.abs() + b.abs())
    + (c.abs() + (d + d).abs())
    + (spans[0].length() + spans[1].length() + spans[2].length())
}

spec fn bulk_in(p: [[F32; 4]; 4], j: Int, spans: [Span; 3]) -> F32 {
  bulk_of(picked(p[0], j), picked(p[1], j), picked(p[2], j), picked(p[3], j), spans)
}

spec fn Estimator.applied(self, column: [F32; 4], k: Int) -> F32 {
  require 0 <= k < 8

  (@placing_columns[0][k] * column[0] + @placing_columns[1][k] * column[1])
    + (@placing_columns[2][k] * column[2] + @placing_columns[3][k] * column[3])
}

spec fn Estimator.center_in(self, p: [[F32; 4]; 4], k: Int, spans: [Span; 3]) -> F32 {
  require 0 <= k < 8

  center_of(@applied(p[0], k), @applied(p[1], k), @applied(p[2], k), @applied(p[3], k), spans)
}

spec fn Estimator.reach_in(self, p: [[F32; 4]; 4], k: Int, spans: [Span; 3]) -> F32 {
  require 0 <= k < 8

  spreads = [@applied(p[0], k).abs(), @applied(p[1], k).abs(), @applied(p[2], k).abs()]
  if k < 4 {
    total_of(spreads, [spans[0].size(), spans[1].size(), spans[2].size()], underflow_error)
  } else {
    total_of(
      spreads,
      [spans[0].length(), spans[1].length(), spans[2].length()],
      (@applied(p[3], k) + @applied(p[3], k)).abs(),
    )
  }
}

spec fn placed_errors(u: [F32; 4], v: [F32; 4], world: [F32; 4]) -> (F32, F32) {
  (
    (u[1] * world[1] + u[2] * world[2]) + (u[3] * world[3] + u[0] * world[0]),
    (v[3] * world[3] + v[0] * world[0]) + (v[1] * world[1] + v[2] * world[2]),
  )
}

// What `of_placed` leaves in the lanes that this proof reads.
spec fn Estimator.is_placed_estimate(
  self,
  estimate: Estimate,
  spans: [Span; 3],
  p: [[F32; 4]; 4],
) -> Bool {
  world = [
    @reach_in(p, 4, spans),
    @reach_in(p, 5, spans),
    @reach_in(p, 6, spans),
    @reach_in(p, 7, spans),
  ]
  errors = placed_errors(@errors_of(5), @errors_of(7), world)
  identical(estimate.center[5], @center_in(p, 2, spans))
    and identical(estimate.center[7], @center_in(p, 3, spans))
    and identical(estimate.radius[5], @reach_in(p, 2, spans) + errors.0)
    and identical(estimate.radius[7], @reach_in(p, 3, spans) + errors.1)
    and every k in 4..8 {
      identical(
        estimate.bulk[k],
        bulk_of(@applied(p[0], k), @applied(p[1], k), @applied(p[2], k), @applied(p[3], k), spans),
      )
    }
}

proof fn parts_are_small(a: F32, b: F32, c: F32, d: F32, spans: [Span; 3]) {
  spec lengths = spans[0].length() + spans[1].length() + spans[2].length()

  require (a.abs() + b.abs()) + (c.abs() + (d + d).abs()) + lengths <= max_bulk

  claim a.abs() <= 1e9, b.abs() <= 1e9, c.abs() <= 1e9, d.abs() <= 1e9, are_small(spans)

  prove not lengths < 0.0
  prove lengths <= max_bulk, (a.abs() + b.abs()) + (c.abs() + (d + d).abs()) <= max_bulk
  prove (d + d).abs() <= max_bulk
  lengths_are_small(spans)
}

proof fn placement_is_small(p: [[F32; 4]; 4], spans: [Span; 3]) {
  require every j in 0..4 { bulk_in(p, j, spans) <= max_bulk }

  claim are_small(spans)
  claim every i in 0..4 {
    every j in 0..4 { p[i][j].abs() <= 1.1e9 }
  }

  claim every j in 0..4 { stands_for(world_of(p, j, spans), world_size(p, j, spans)) } by {
    world_is_large(
      [picked(p[0], j), picked(p[1], j), picked(p[2], j), picked(p[3], j)],
      [F64(p[0][j]).abs(), F64(p[1][j]).abs(), F64(p[2][j]).abs(), F64(p[3][j]).abs()],
      spans,
    )
  }

  prove every j in 0..4 {
    are_small(spans) and every i in 0..4 { picked(p[i], j).abs() <= 1e9 }
  } by {
    parts_are_small(picked(p[0], j), picked(p[1], j), picked(p[2], j), picked(p[3], j), spans)
  }

  picking_keeps_size(p[0])
  picking_keeps_size(p[1])
  picking_keeps_size(p[2])
  picking_keeps_size(p[3])
}

proof fn placed_box_has_side(
  estimator: Estimator,
  z: Plane,
  w: Plane,
  box: Bounds<F32>,
  placement: Mat4<F32>,
  estimate: Estimate,
) {
  require estimator.has_rows(z, w),
    estimator.is_placed_estimate(estimate, spans_of(box), placement.columns)
  require estimate.is_small(), estimate.has_side()

  claim not crosses(box, seen_from(placement, z))

  (spans, u, v, p) =
    (spans_of(box), estimator.errors_of(5), estimator.errors_of(7), placement.columns)
  (a, b, c, d) = (
    placed_step(z, w, p[0]),
    placed_step(z, w, p[1]),
    placed_step(z, w, p[2]),
    placed_step(z, w, p[3]),
  )
  world = [
    world_of(p, 0, spans),
    world_of(p, 1, spans),
    world_of(p, 2, spans),
    world_of(p, 3, spans),
  ]
  errors = placed_errors(u, v, world)
  prove every i in 0..4 {
    every j in 0..4 { identical(estimator.applied(p[i], 4 + j), picked(p[i], j)) }
  }

  prove every j in 0..4 { identical(estimator.reach_in(p, 4 + j, spans), world[j]) }
  prove identical(estimate.center[5], center_of(a.u, b.u, c.u, d.u, spans))
  prove identical(estimate.center[7], center_of(a.v, b.v, c.v, d.v, spans))
  prove identical(estimate.radius[5], radius_of(a.u, b.u, c.u, spans, underflow_error, errors.0))
  prove identical(estimate.radius[7], radius_of(a.v, b.v, c.v, spans, underflow_error, errors.1))
  placement_is_small(p, spans)
  prove every i in 0..4 { placed_step(z, w, p[i]).is_sound() } by {
    placed_step_is_sound(z, w, p[i])
  }

  placed_errors_cover(u, v, z, w, p, world, spans)
  radii_are_wide_enough(a, b, c, d, spans, underflow_error, errors)
  box_has_side(a, b, c, d, box, estimate)
}

// A box that crosses the near plane is left to the exact test.
pub proof fn crossing_box_has_no_region(
  estimator: Estimator,
  camera: Projection,
  box: Bounds<F32>,
) {
  require estimator.is_for(camera)

  claim if crosses(box, camera.near_plane()) { not estimator.locate(box).is_known }

  unfold estimator.is_for(camera)
  if estimator.region_of(estimator.of(box)).is_known {
    plain_box_has_side(estimator, camera.near_plane(), w_row(camera), box)
  }
}

pub proof fn crossing_model_has_no_region(
  estimator: Estimator,
  camera: Projection,
  box: Bounds<F32>,
  placement: Mat4<F32>,
) {
  require estimator.is_for(camera)

  claim if crosses(box, seen_from(placement, camera.near_plane())) {
    not estimator.locate_placed(box, placement).is_known
  }

  if estimator.region_of(estimator.of_placed(box, placement)).is_known {
    placed_box_has_side(
      estimator,
      camera.near_plane(),
      w_row(camera),
      box,
      placement,
      estimator.of_placed(box, placement),
    )
  }
}
