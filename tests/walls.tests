// A flat wall that's alone in a buffer has no cracks.
import occlusion { Buffer, Side }
import random
import vectors { Vec3, vec3 }
import extra/space { Bounds, Mat4 }

type Order = as_given | reversed | shuffled

// The triangles that join each pair of vertices to the next pair.
fn strip_of(vertex_count: Size) -> List<[u32; 3]> {
  var triangles = List<[u32; 3]>()
  for a in u32(0)..u32(vertex_count - 2) by 2 {
    triangles.extend([[a, a + 2, a + 3], [a, a + 3, a + 1]])
  }

  triangles
}

fn arrange(edit triangles: [[u32; 3]], order: Order, seed: u64) {
  var rng = random.new(seed)
  match order {
    :as_given => {}
    :reversed => triangles.reverse()
    :shuffled => rng.shuffle(edit triangles)
  }
}

fn with_strip(pairs: [[Vec3<F32>; 2]], order: Order, width: Side, height: Side) -> Buffer {
  var buffer = Buffer(width, height, :zero_to_one), triangles = strip_of(2 * pairs.size)
  arrange(edit triangles, order, 1)
  buffer.begin_frame(Mat4<F32>.perspective(1, 16.0 / 9.0, 0.1, 1000))
  buffer.add_mesh(pairs.flat_map(pair => pair.list()), triangles) catch e { panic("{e}") }
  buffer
}

test "a wall at a glancing angle has no crack, even if its far end comes first" {
  pairs = List.filled_by(9, i => {
    d = F32(64 - 8 * i)
    [vec3(d / 32.0 - 0.5, -20, -d), vec3(d / 32.0 - 0.5, 20, -d)]
  })

  buffer = with_strip(pairs, each(Order.all), 640, 360)
  expect not buffer.is_visible(Bounds { low: vec3(-10, -1, -501), high: vec3(8, 1, -500) })
  for x in 323..=326 { expect buffer.depth_at(x, 180) < 1.0 }
  expect buffer.is_visible(Bounds { low: vec3(10, -1, -501), high: vec3(20, 1, -500) })
}

test "a long floor hides what's under it" {
  pairs = List.filled_by(46, i => {
    d = F32(900 - 20 * i)
    [vec3(-300, -1, -d), vec3(300, -1, -d)]
  })

  buffer = with_strip(pairs, each(Order.all), 640, 360)
  expect not buffer.is_visible(Bounds { low: vec3(-5, -30, -951), high: vec3(5, -8, -950) })
  expect buffer.is_visible(Bounds { low: vec3(-5, -1, -101), high: vec3(5, 1, -100) })
}

test "a wall of 50 panels beside the camera hides what's behind it" {
  pairs = List.filled_by(51, i => {
    d = F32(1 + 4 * i)
    [vec3(0.5, -150, -d), vec3(0.5, 150, -d)]
  })

  buffer = with_strip(pairs, each(Order.all), 320, 180)
  expect not buffer.is_visible(Bounds { low: vec3(12, -5, -905), high: vec3(16, 5, -900) })
}
