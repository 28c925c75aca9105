// A walk along a wall with a doorway in it. At each stop, this draws what the buffer holds, and
// says which of the next room's furniture is worth drawing.
import occlusion { Buffer }
import vectors { Vec3, vec3 }
import extra/space { Bounds, Mat4 }

data Furniture { name: Text, box: Bounds<F32> }

const furniture = [
  Furniture { name: "sofa", box: Bounds { low: vec3(-5, 0, -5), high: vec3(-3, 0.9, -4) } },
  Furniture { name: "table", box: Bounds { low: vec3(-0.6, 0, -5), high: vec3(0.6, 0.8, -4) } },
  Furniture { name: "piano", box: Bounds { low: vec3(3, 0, -5), high: vec3(4.5, 1.3, -4.4) } },
]

// The wall is at z = 0. It has a panel on each side of the doorway, and one above it.
const panels: [Bounds<F32>; 3] = [
  Bounds { low: vec3(-8, 0, 0), high: vec3(-0.7, 3, 0) },
  Bounds { low: vec3(0.7, 0, 0), high: vec3(8, 3, 0) },
  Bounds { low: vec3(-0.7, 2.1, 0), high: vec3(0.7, 3, 0) },
]

fn add_panel(edit buffer: Buffer, panel: Bounds<F32>) {
  (low, high) = (panel.low, panel.high)
  buffer.add_triangle([low, vec3(high.x, low.y, low.z), high])
  buffer.add_triangle([low, high, vec3(low.x, high.y, low.z)])
}

fn camera_at(eye: Vec3<F32>) -> Mat4<F32> {
  doorway: Vec3<F32> = vec3(0, 1.5, 0)
  view = Mat4.look_at(eye, doorway, vec3(F32(0), 1, 0)) else panic("the camera is level")
  Mat4<F32>.perspective(1, 2, 0.1, 100).times(view)
}

// A character stands for 4 by 8 pixels. It's # if a full tile blocks the pixel in its middle, and +
// if just a tile's mask does.
fn print_picture(buffer: Buffer) {
  for y in 4..buffer.height() by 8 {
    var row = ""
    for x in 2..buffer.width() by 4 {
      is_blocked = buffer.depth_at(x, y) < 1.0
      row.push(
        if buffer.guaranteed_depth(x, y) < 1.0 { '#' } else if is_blocked { '+' } else { '.' }
      )
    }

    Console.print(row)
  }
}

fn main() {
  var buffer = Buffer(256, 128, :zero_to_one)
  for x in [F32(-3), 0, 3] {
    buffer.begin_frame(camera_at(vec3(x, 1.5, 4)))
    for panel in panels { add_panel(edit buffer, panel) }

    print_picture(buffer)
    seen = furniture.filter(piece => buffer.is_visible(piece.box)).map(piece => piece.name)
    Console.print("From x = {x}, draw: {seen.join(", ")}\n")
  }
}
