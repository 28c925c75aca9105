// Finds where an object's bounding box lies on the screen.
import vectors { Vec3, vec4 }
import extra/space { Bounds }
import ./block { Lane }
import ./extent { Extent }
import ./grid { Grid }
import ./near_plane { corner_of, crosses, value_at }
import ./projection { Projection, relative_error }
import ./screen { Rectangle, Side, max_side }
import ./tile { Depth, far_depth }

// A box is `unbounded` if it crosses the near plane, or if its numbers are too odd to say where it
// is. Otherwise all that's in view of it lies `within` an area, and at a depth or beyond.
pub type Footprint = out_of_view | unbounded | within(Rectangle, Depth)

// How many pixels an area is widened by, and how many steps are taken off its depth.
data Margins { border: F64, steps: F64 }

// A box's area takes in the pixels whose centers are this near to its outline. So if a graphics
// card rounds a blocker's edge off a pixel of the box, the next pixel out is tested too. The step
// covers rounding, both here and in a 24-bit depth buffer.
const for_box = Margins { border: 1.0 + 1.0 / 128.0, steps: 1.0 }

// Rounding can put a box outside its extent by 1/2048 of a pixel on the widest screen, and by half
// a step.
const for_extent = Margins { border: for_box.border + 1.0 / 128.0, steps: for_box.steps + 1.0 }

// If a corner's w is this many times its error, its depth is right to half a step.
const needed_precision = F64(4 * far_depth)

// A box's corners in clip space. They're worked on together, in the lanes of a vector.
pub data Corners { xs: [F64; 8], ys: [F64; 8], zs: [F64; 8], ws: [F64; 8] }

pub inline fn Corners.of(box: Bounds<F32>, projection: Projection) -> Corners {
  claim every k in 0..8 {
    identical(result.zs[k], value_at(projection.near_plane(), corner_of(box, k)))
  }

  Corners.between(box.low.to_f64(), box.high.to_f64(), projection)
}

// Bit 0 of a corner's lane picks its x, bit 1 its y and bit 2 its z.
inline fn Corners.between(low: Vec3<F64>, high: Vec3<F64>, projection: Projection) -> Corners {
  var xs = [0.0; 8], ys = [0.0; 8], zs = [0.0; 8], ws = [0.0; 8]
  for k in 0..8 {
    point = projection.apply(
      if k & 1 == 0 { low.x } else { high.x },
      if k & 2 == 0 { low.y } else { high.y },
      if k & 4 == 0 { low.z } else { high.z },
    )

    (xs[k], ys[k], zs[k], ws[k]) = (point.x, point.y, point.z, point.w)
  }

  Corners { xs, ys, zs, ws }
}

// Unlike `all`, this has no branches.
inline fn at_every_corner(holds: pure fn(Lane) -> Bool) -> Bool {
  claim result == every k in 0..8 { holds(k) }

  var lanes: u8 = 0
  for k in 0..8 {
    lanes |= if holds(k) { u8(1) << k } else { 0 }
  }

  lanes == 0xff
}

pub inline fn Footprint.of(
  box: Bounds<F32>,
  projection: Projection,
  width: Side,
  height: Side,
) -> Footprint {
  claim if crosses(box, projection.near_plane()) { result is :unbounded }

  corners = Corners.of(box, projection)
  reach = box.low.to_f64().map(n => n.abs()) + box.high.to_f64().map(n => n.abs())
  error = projection.error_at(reach)

  // A NaN fails both of these tests.
  if at_every_corner(k => corners.zs[k] < -error) { return :out_of_view }
  least_w = error * needed_precision
  if not at_every_corner(k => (corners.zs[k] > error) & (corners.ws[k] > least_w)) {
    return :unbounded
  }

  // A box that's wholly off to one side is out of view, even if its border isn't.
  is_left = at_every_corner(k => corners.xs[k] < -corners.ws[k])
  is_right = at_every_corner(k => corners.xs[k] > corners.ws[k])
  if is_left | is_right { :out_of_view } else { corners.on_screen(width, height, for_box) }
}

// A footprint that takes in the one that `Footprint.of` gives to each box in an extent. So it's out
// of view only if they all are, and it's unbounded if any of them may be.
pub inline fn Footprint.around(
  extent: Extent,
  camera: Projection,
  width: Side,
  height: Side,
) -> Footprint {
  corners = Corners.between(extent.low, extent.high, camera)

  // No box's own error is over `error`. Its rounding, the extent's and that of these corners add up
  // to under twice that, so each limit here is strict enough for the box to meet its own.
  [a, b, c, d] = camera.weights
  error = vec4(a, b, c, d).dot(extent.reach) * relative_error
  if at_every_corner(k => corners.zs[k] < -4.0 * error) { return :out_of_view }
  least_w = 2.0 * error * needed_precision
  if not at_every_corner(k => (corners.zs[k] > 4.0 * error) & (corners.ws[k] > least_w)) {
    return :unbounded
  }

  // Being off to one side isn't enough here, as a box might round onto the screen's edge.
  corners.on_screen(width, height, for_extent)
}

// Every corner has to be in front of the camera.
inline fn Corners.on_screen(self, width: Side, height: Side, margins: Margins) -> Footprint {
  Margins { border, steps } = margins
  (half_width, half_height) = (F64(width) / 2.0, F64(height) / 2.0)
  var left = i32(width), top = i32(height), right: i32 = 0, bottom: i32 = 0
  var nearest: i32 = far_depth + 1
  for k in 0..8 {
    scale = 1.0 / @ws[k]
    x = (half_width - 0.5) + @xs[k] * scale * half_width
    y = (half_height - 0.5) - @ys[k] * scale * half_height
    left = min(left, pixel_from(x - border))
    right = max(right, pixel_from(x + border))
    top = min(top, pixel_from(y - border))
    bottom = max(bottom, pixel_from(y + border))
    nearest =
      min(nearest, i32((@zs[k] * scale * F64(far_depth) - steps).to_int_clamped(0, far_depth + 1)))
  }

  area = Rectangle { left, top, right: min(right, i32(width)), bottom: min(bottom, i32(height)) }
  if area.left >= area.right or area.top >= area.bottom or nearest > far_depth {
    return :out_of_view
  }

  :within(area, nearest)
}

// The first column or row at or after a position.
inline fn pixel_from(position: F64) -> i32 { i32(position.ceil().to_int_clamped(0, max_side)) }

// It's out of view, or each of its pixels is blocked at a nearer depth.
pub spec fn Footprint.is_hidden(self, grid: Grid) -> Bool {
  match self {
    :out_of_view => true
    :unbounded => false
    :within(area, nearest) => grid.is_closed(area.left, area.top, area.right, area.bottom, nearest)
  }
}
