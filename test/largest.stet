// Draws a wall with a small hole in it on the largest screen that's allowed, and fills the hole by
// a merge.
import occlusion { Buffer }
import vectors { vec3 }
import extra/space { Bounds, Mat4 }

const side = 32_768

fn main() -> u8 {
  var buffer = Buffer(side, side, :zero_to_one)
  buffer.begin_frame(Mat4.identity())

  // Only the bottom right pixel is past this triangle's long edge.
  edge = 2.0 - 3.0 / F32(side)
  buffer.add_triangle([vec3(-9, 9, 0.5), vec3(-9, -9.0 - edge, 0.5), vec3(9.0 + edge, 9, 0.5)])
  whole_view = Bounds<F32> { low: vec3(-1, -1, 0.6), high: vec3(1, 1, 0.7) }
  all_but_the_right = Bounds { ..whole_view, high: vec3(0.9998, 1, 0.7) }
  if not buffer.is_visible(whole_view) or buffer.is_visible(all_but_the_right) {
    Log.line("the wall should hide everything but one pixel")
    return 1
  }

  var plug = Buffer(side, side, :zero_to_one)
  plug.begin_frame(Mat4.identity())
  plug.add_triangle([vec3(9, -9, 0.5), vec3(-9, -9.0 - edge, 0.5), vec3(9.0 + edge, 9, 0.5)])
  buffer.merge(plug)
  if not buffer.is_visible(whole_view) { return 0 }
  Log.line("the merge should hide the last pixel")
  1
}
