// Checks that listing 100,000 objects that are all in view takes under twice as long as asking
// about each, and prints the times.
import occlusion { Buffer, Scene }
import random
import vectors { vec3 }
import extra/space { Bounds, Mat4 }

const count = 100_000

// `shuffled` objects have ids that say nothing of where they are, and so are set in no order.
type Order = in_rows | shuffled

fn cube(n: Int) -> Bounds<F32> {
  low = vec3(0.02 * F32(n / 100) - 10.0, 0, -20.0 - F32(n % 100))
  Bounds { low, high: low + vec3(F32(0.01), 0.01, 0.01) }
}

fn is_quick(order: Order, placement: Mat4<F32>?) -> Bool {
  var buffer = Buffer(640, 360, :zero_to_one), scene = Scene(), rng = random.new(1)
  buffer.begin_frame(Mat4<F32>.perspective(1, 16.0 / 9.0, 0.1, 1000))
  var boxes = List.filled_by(count, n => cube(n))
  if order is :shuffled { rng.shuffle(edit boxes) }
  for id, box in boxes { scene.set(u32(id), box, placement) }

  // The two take turns, so that a busy machine slows them alike.
  var asked = List<u32>(), listed = List<u32>(), asking = 1h, listing = 1h
  for _ in 0..100 {
    start = Clock.monotonic()
    asked.clear()
    for id, box in boxes {
      is_visible = match placement {
        some(matrix) => buffer.is_visible_at(box, matrix)
        none => buffer.is_visible(box)
      }

      if is_visible { asked.push(u32(id)) }
    }

    middle = Clock.monotonic()
    scene.list_visible(buffer, edit listed)
    listing = min(listing, Clock.monotonic() - middle)
    asking = min(asking, middle - start)
  }

  placing = if placement is none { "bare" } else { "placed" }
  Console.print("{order.name}, {placing}: {listing} to list, {asking} to ask about each")
  listed == asked and listed.size == count and listing < asking * 2
}

fn main() -> u8 {
  var are_quick = true
  for order in Order.all {
    for placement in [none, some(Mat4<F32>.identity())] { are_quick &= is_quick(order, placement) }
  }

  if are_quick { return 0 }
  Log.line("all should be listed, in under twice the time that it takes to ask about each")
  1
}
