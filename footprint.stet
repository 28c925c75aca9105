// Finds where an object's bounding box lies on the screen.
import vectors { Vec4 }
import extra/space { Bounds }
import ./grid { Rectangle }
import ./polygon { Side, max_side }
import ./projection { Projection }
import ./tile { Depth, far_depth }

// A box is `unbounded` if it crosses the near plane, or if its numbers are too odd to say where it
// is. Otherwise all that's in view of it lies `within` an area, and at a depth or beyond.
pub type Footprint = out_of_view | unbounded | within(Rectangle, Depth)

// A box's area takes in the pixels whose centers are this near to its outline. So if a graphics
// card rounds a blocker's edge off a pixel of the box, the next pixel out is tested too.
const border = 1.0 + 1.0 / 128.0

// If a corner's w is this many times its error, its depth is right to half a step.
const needed_precision = F64(4 * far_depth)

// Bit 0 of `k` picks the corner's x, bit 1 its y and bit 2 its z.
pub inline fn corner(projection: Projection, box: Bounds<F32>, k: Int) -> Vec4<F64> {
  projection.apply(
    if k & 1 == 0 { F64(box.low.x) } else { F64(box.high.x) },
    if k & 2 == 0 { F64(box.low.y) } else { F64(box.high.y) },
    if k & 4 == 0 { F64(box.low.z) } else { F64(box.high.z) },
  )
}

// The eight corners are worked on together, in the lanes of a vector.
pub inline fn Footprint.of(
  box: Bounds<F32>,
  projection: Projection,
  width: Side,
  height: Side,
) -> Footprint {
  error = projection.error_at(box.low.to_f64().abs() + box.high.to_f64().abs())
  var xs = [0.0; 8], ys = [0.0; 8], zs = [0.0; 8], ws = [0.0; 8]
  for k in 0..8 {
    point = corner(projection, box, k)
    (xs[k], ys[k], zs[k], ws[k]) = (point.x, point.y, point.z, point.w)
  }

  // A NaN fails both tests.
  var in_front: u8 = 0, behind: u8 = 0
  for k in 0..8 {
    in_front |= if (zs[k] > error) & (ws[k] > error * needed_precision) { u8(1) << k } else { 0 }
    behind |= if zs[k] < -error { u8(1) << k } else { 0 }
  }

  if behind == 0xff { return :out_of_view }
  if in_front != 0xff { return :unbounded }

  // Most boxes are off to one side, and this spares them the division.
  var past_left: u8 = 0, past_right: u8 = 0
  for k in 0..8 {
    past_left |= if xs[k] < -ws[k] { u8(1) << k } else { 0 }
    past_right |= if xs[k] > ws[k] { u8(1) << k } else { 0 }
  }

  if (past_left == 0xff) | (past_right == 0xff) { return :out_of_view }

  (half_width, half_height) = (F64(width) / 2.0, F64(height) / 2.0)
  var left = i32(width), top = i32(height), right: i32 = 0, bottom: i32 = 0
  var nearest: i32 = far_depth + 1
  for k in 0..8 {
    scale = 1.0 / ws[k]
    x = (half_width - 0.5) + xs[k] * scale * half_width
    y = (half_height - 0.5) - ys[k] * scale * half_height
    left = min(left, pixel_from(x - border))
    right = max(right, pixel_from(x + border))
    top = min(top, pixel_from(y - border))
    bottom = max(bottom, pixel_from(y + border))

    // The step that's taken off covers rounding, both here and in a 24-bit depth buffer.
    nearest =
      min(nearest, i32((zs[k] * scale * F64(far_depth) - 1.0).to_int_clamped(0, far_depth + 1)))
  }

  area = Rectangle { left, top, right: min(right, i32(width)), bottom: min(bottom, i32(height)) }
  if area.left >= area.right or area.top >= area.bottom or nearest > far_depth {
    return :out_of_view
  }

  :within(area, nearest)
}

// The first column or row at or after a position.
inline fn pixel_from(position: F64) -> i32 { i32(position.ceil().to_int_clamped(0, max_side)) }
