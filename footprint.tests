import vectors { vec3 }
import extra/space { Mat4 }
import ./projection { DepthRange }

// The camera looks down -z with a right-angled view, and its planes are at distances 1 and 9.
table depth_row(range: DepthRange) -> (F32, F32) {
  :zero_to_one      => (-1.125, -1.125)
  :minus_one_to_one => (-1.25, -2.25)
  :one_to_zero      => (0.125, 1.125)
}

// Every test runs with each depth range, on a screen of 100 by 100.
fn footprint_of(low: (F32, F32, F32), high: (F32, F32, F32)) -> Footprint {
  range = each(DepthRange.all)
  (scale, offset) = depth_row(range)
  matrix = Mat4<F32> { columns: [[1, 0, 0, 0], [0, 1, 0, 0], [0, 0, scale, -1], [0, 0, offset, 0]] }
  box = Bounds { low: vec3(low.0, low.1, low.2), high: vec3(high.0, high.1, high.2) }
  Footprint.of(box, Projection(matrix, range), 100, 100)
}

test "a box gets its pixels and a border of one, at its nearest depth" {
  // Its front is in columns 50..75 and rows 25..50, at a depth of 9/16.
  expect footprint_of((0, 0, -4), (1, 1, -2))
    == :within(Rectangle { left: 49, top: 24, right: 76, bottom: 51 }, far_depth / 16 * 9 - 1)
}

test "a box that crosses or touches the near plane is unbounded, even off to one side" {
  x: F32 = each(0.0, 500.0)
  expect footprint_of((x, 0, -3), (x + 1.0, 1, each(-1.0, -0.5, 7.0))) == :unbounded
}

test "a box behind the near plane, beyond the far one or off the screen is out of view" {
  expect footprint_of((0, 0, -0.9), (1, 1, 5)) == :out_of_view
  expect footprint_of((0, 0, -12), (1, 1, -9.01)) == :out_of_view
  expect footprint_of((5, 0, -4), (6, 1, -2)) == :out_of_view
  expect footprint_of((0, -6, -4), (1, -5, -2)) == :out_of_view
}

test "a box that only touches the far plane is in view" {
  expect footprint_of((0, 0, -12), (1, 1, -9)) is :within(_, _)
}

test "a box with an odd number is unbounded" {
  odd = each(F32.nan(), F32.infinity(), F32.max_value())
  expect footprint_of((0, 0, -4), (odd, 1, -2)) == :unbounded
}

test "a box's border is a little over a pixel" {
  // Its left is 1/256 of a pixel past the center of column 50.
  expect footprint_of(((0.5 + 1.0 / 256.0) / 25.0, 0, -2), (1, 1, -2)) is :within(area, _)
    and area.left == 49
}

// Its w is 2, but that's what is left of two numbers near a billion.
test "a box is unbounded if rounding leaves its depth in doubt" {
  matrix = Mat4<F32> { columns: [[0, 0, 0, 1], [0, 0, 0, -1], [0, 0, 0, 0], [0, 0, 1, 2]] }
  (far, near) = (vec3(F32(1e9), 1e9, 0), vec3(F32(1e3), 1e3, 0))
  projection = Projection(matrix, :zero_to_one)
  expect Footprint.of(Bounds { low: far, high: far }, projection, 100, 100) == :unbounded
  expect Footprint.of(Bounds { low: near, high: near }, projection, 100, 100) is :within(_, _)
}
