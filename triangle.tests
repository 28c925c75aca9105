import extra/space { Mat4 }
import ./grid { Grid }

type Point = (F32, F32, F32)

// Draws on a screen of 12 by 6, and shows the blocked pixels. The camera looks down -z, and sees
// from -6 to 6 across and from -3 to 3 up at a distance of 4. Its near plane is at 1.
fn picture(triangles: [[Point; 3]], facing: Facing = :both) -> List<Text> {
  matrix = Mat4<F32> { columns: [[4, 0, 0, 0], [0, 8, 0, 0], [0, 0, -6, -6], [0, 0, -6, 0]] }
  projection = Projection(matrix, :zero_to_one)
  var grid = Grid(12, 6)
  for points in triangles {
    corners = points.map(((x, y, z)) => Vertex.of(vec3(x, y, z), projection))
    if to_polygon([corners[0], corners[1], corners[2]], facing, 12, 6) is some(polygon) {
      grid.draw(polygon)
    }
  }

  List.filled_by(6, y => {
    var row = ""
    for x in 0..12 {
      row.push(if grid.depth_at(x, y) < far_depth { '#' } else { '.' })
    }

    row
  })
}

fn is_blank(rows: [Text]) -> Bool { rows.all(row => not row.has('#')) }

// All three of its edges run through the centers of pixels. Its corners go clockwise.
const wedge: [Point; 3] = [(-4.5, 2.5, -4), (-0.5, 2.5, -4), (-4.5, -1.5, -4)]

test "a triangle covers the pixels on its top and left edges" {
  expect picture([wedge]) == [
    ".####.......",
    ".###........",
    ".##.........",
    ".#..........",
    "............",
    "............",
  ]
}

test "a triangle that faces away blocks nothing" {
  reversed = [wedge[2], wedge[1], wedge[0]]
  expect picture([wedge], :clockwise) == picture([wedge])
  expect picture([reversed], :counterclockwise) == picture([wedge])
  expect is_blank(picture([wedge], :counterclockwise))
  expect is_blank(picture([reversed], :clockwise))
}

test "a floor that runs behind the camera stops at the near plane" {
  expect picture([[(-900, -0.5, -200), (900, -0.5, -200), (0, -0.5, 200)]]) == [
    "............",
    "............",
    "............",
    "############",
    "############",
    "............",
  ]
}

// Only the nudge gives it the middle pixel, and there it's before the near plane.
test "a sliver blocks nothing where it's too near, though its plane at the center isn't" {
  projection = Projection(Mat4.identity(), :zero_to_one)
  corners = [
    Vertex.of(vec3(2e-9, -1, -0.05), projection),
    Vertex.of(vec3(2e-9, 1, 0.01), projection),
    Vertex.of(vec3(1.2e-8, 0, -0.9), projection),
  ]

  var grid = Grid(15, 1)
  grid.draw(to_polygon(corners, :both, 15, 1) else panic("it's thick enough"))
  expect grid.depth_at(7, 0) == far_depth
}

test "a floor at the height of the eye blocks nothing" {
  height: F32 = each(0.0, 1e-30, -1e-12)
  expect is_blank(picture([[(-90, height, -20), (90, height, -20), (0, height, 20)]]))
}

test "a triangle that's too near, has no area or has an odd number blocks nothing" {
  expect is_blank(picture([[(-9, -9, -0.9), (9, -9, -0.9), (0, 9, -0.9)]]))
  expect is_blank(picture([[wedge[0], wedge[1], wedge[1]]]))
  odd = each(F32.nan(), F32.infinity(), -F32.infinity())
  expect is_blank(picture([[wedge[0], wedge[1], each((odd, 0, -4), (0, odd, -4), (0, 0, odd))]]))
}
