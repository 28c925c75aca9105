// Checks that listing 100,000 objects that are all in view takes under twice as long as asking
// about each, and prints the times.
import occlusion { Buffer, Scene }
import vectors { vec3 }
import extra/space { Bounds, Mat4 }

const count = 100_000

fn cube(n: Int) -> Bounds<F32> {
  low = vec3(0.02 * F32(n / 100) - 10.0, 0, -20.0 - F32(n % 100))
  Bounds { low, high: low + vec3(F32(0.01), 0.01, 0.01) }
}

fn main() -> u8 {
  var buffer = Buffer(640, 360, :zero_to_one), scene = Scene()
  buffer.begin_frame(Mat4<F32>.perspective(1, 16.0 / 9.0, 0.1, 1000))
  boxes = List.filled_by(count, n => cube(n))
  for id, box in boxes { scene.set(u32(id), box) }

  // The two take turns, so that a busy machine slows them alike.
  var asked = List<u32>(), listed = List<u32>(), asking = 1h, listing = 1h
  for _ in 0..50 {
    start = Clock.monotonic()
    asked.clear()
    for id, box in boxes {
      if buffer.is_visible(box) { asked.push(u32(id)) }
    }

    middle = Clock.monotonic()
    scene.list_visible(buffer, edit listed)
    listing = min(listing, Clock.monotonic() - middle)
    asking = min(asking, middle - start)
  }

  Console.print("in the open: {listing} to list, {asking} to ask about each")
  if listed == asked and listed.size == count and listing < asking * 2 { return 0 }
  Log.line("all should be listed, in under twice the time that it takes to ask about each")
  1
}
