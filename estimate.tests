// tests/answers.tests checks that an estimate is never wrong. These check that it's of some use.
import vectors { vec3 }
import ./triangle { Vertex, to_polygon }

const moved = Mat4<F32> { columns: [[0, 0, -1, 0], [0, 1, 0, 0], [1, 0, 0, 0], [0, 0, -3, 1]] }

// The camera looks down -z, and a wall that's 5 away fills the left half of the view.
fn is_ruled_out(x: F32, distance: F32, half: F32 = 0.25) -> Bool {
  projection = Projection(Mat4<F32>.perspective(1.5, 1.5, 0.5, 100), :zero_to_one)
  [a, b, c] = [vec3(F32(0), -99, -5), vec3(F32(0), 99, -5), vec3(F32(-99), 0, -5)].map(
    at => Vertex.of(at, projection)
  ) else panic("there are three")
  var grid = Grid(300, 200)
  wall = to_polygon([a, b, c], :both, 300, 200)
  grid.draw(wall else panic("it's in view"))
  grid.settle()
  estimator = Estimator(projection, 300, 200)
  is_placed = each(false, true)
  center = if is_placed { vec3(distance - 3.0, 0, x) } else { vec3(x, 0, -distance) }
  box = Bounds { low: center - vec3(half, half, half), high: center + vec3(half, half, half) }
  estimate = if is_placed { estimator.of_placed(box, moved) } else { estimator.of(box) }
  estimator.rules_out(estimate, grid)
}

test "a box is ruled out if it's behind a wall, beside the view, behind it or beyond it" {
  (x, distance) = each((F32(-4), F32(5.6)), (-30, 80), (20, 9), (-20, 3), (0, -4), (9, 101))
  expect is_ruled_out(x, distance)
}

test "a box isn't ruled out if it's in the open, before the wall or across the near plane" {
  (x, distance) = each((F32(-4), F32(5.24)), (3, 9), (9, 100), (0, 0.6), (50, 0.4))
  expect not is_ruled_out(x, distance)
}

test "a box with an odd number isn't ruled out" {
  odd = each(F32.nan(), F32.infinity(), F32.max_value())
  expect not is_ruled_out(odd, 9)
  expect not is_ruled_out(-4, 9, odd)
}
