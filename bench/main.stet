// Times frames of a walk through a city, at several resolutions. The buildings are the blockers,
// and the objects are small boxes scattered among them.
import occlusion { Buffer }
import random
import vectors { Vec3, vec3 }
import extra/space { Bounds, Mat4 }

const blocks_per_side = 32
const spacing: F32 = 30
const object_count = 100_000
const frame_count = 100

// Corner i of the unit cube has x from bit 0, y from bit 1 and z from bit 2.
const cube = List.filled_by(8, i => vec3(F32(i % 2), F32(i / 2 % 2), F32(i / 4)))

// These look counterclockwise from outside.
const cube_triangles: [[u32; 3]; 12] = [
  [0, 2, 3],
  [0, 3, 1],
  [4, 5, 7],
  [4, 7, 6],
  [0, 1, 5],
  [0, 5, 4],
  [2, 6, 7],
  [2, 7, 3],
  [0, 4, 6],
  [0, 6, 2],
  [1, 3, 7],
  [1, 7, 5],
]

// The buildings are placements of the unit cube, from the middle of the city outward.
data City { buildings: List<Mat4<F32>>, objects: List<Bounds<F32>> }

fn City.new() -> City {
  var rng = random.new(1), buildings = List<Mat4<F32>>()
  for i in 0..blocks_per_side * blocks_per_side {
    x = F32(i % blocks_per_side - blocks_per_side / 2) * spacing + 5.0
    z = F32(i / blocks_per_side - blocks_per_side / 2) * spacing + 5.0
    height = F32(8 + rng.below(40))
    buildings.push(Mat4 {
      columns: [[20, 0, 0, 0], [0, height, 0, 0], [0, 0, 20, 0], [x, 0, z, 1]],
    })
  }

  buildings.sort_by(building => building.transform_point(vec3(0.5, 0, 0.5)).length())
  objects = List.filled_by(object_count, _ => {
    low = vec3(F32(rng.float() - 0.5), 0, F32(rng.float() - 0.5)) * (spacing * F32(blocks_per_side))
    Bounds { low, high: low + vec3(F32(1), 1, 1) * F32(0.5 + 2.0 * rng.float()) }
  })

  City { buildings, objects }
}

// The camera stands at the central crossroads, and turns once around.
fn camera(frame: Int) -> Mat4<F32> {
  angle = F32(frame) * 6.283 / F32(frame_count)
  eye: Vec3<F32> = vec3(1, 1.7, 2)
  view = Mat4.look_at(eye, eye + vec3(angle.sin(), 0, angle.cos()), vec3(F32(0), 1, 0))
    else panic("the camera is level")

  Mat4<F32>.perspective(1, 16.0 / 9.0, 0.1, 1000).times(view)
}

fn time_frames(city: City, width: occlusion.Side, height: occlusion.Side) {
  var buffer = Buffer(width, height, :zero_to_one)
  var drawing = 0s, asking = 0s, in_view = 0, visible = 0
  for frame in 0..frame_count {
    buffer.begin_frame(camera(frame))
    in_view += city.objects.count(box => buffer.is_visible(box))

    start = Clock.monotonic()
    buffer.begin_frame(camera(frame))
    for building in city.buildings {
      buffer.add_mesh(cube, cube_triangles, :counterclockwise, building)
    }

    drawn = Clock.monotonic()
    visible += city.objects.count(box => buffer.is_visible(box))
    drawing += drawn - start
    asking += Clock.monotonic() - drawn
  }

  Console.print(
    "{width}x{height}: {city.buildings.size * cube_triangles.size} triangles in "
      + "{drawing / frame_count}, {object_count} boxes in {asking / frame_count}, "
      + "{visible / frame_count} visible of {in_view / frame_count} in view"
  )
}

fn main() {
  city = City()
  for (width, height) in [(640, 360), (1920, 1080), (3840, 2160)] {
    time_frames(city, width, height)
  }
}
