// Checks that a scene's memory follows the most objects that it has held, and prints how much each
// takes.
import occlusion { Scene }
import random
import unix { Process }
import vectors { vec3 }
import extra/space { Bounds }

const count = 200_000
const most_bytes_each = 280

fn peak_bytes() -> Int {
  :ok(_, _, bytes) = Process.resource_usage() else panic("the system should report its memory")
  bytes
}

fn point_at(x: F64, y: F64) -> Bounds<F32> {
  point = vec3(F32(x), F32(y), 0)
  Bounds { low: point, high: point }
}

// The ids are scattered over their whole range.
fn id_of(n: Int) -> u32 { u32(n) *% 2_654_435_761 }

fn main() -> u8 {
  before = peak_bytes()
  var rng = random.new(1), scene = Scene()
  for n in 0..count { scene.set(id_of(n), point_at(rng.float(), rng.float())) }
  Console.print("at first: {(peak_bytes() - before) / count} bytes each")

  for n in 0..4 * count {
    scene.set(id_of(n % count), point_at(rng.float(), rng.float()))
  }

  Console.print("after moving: {(peak_bytes() - before) / count} bytes each")

  // New ids come in order along a line. One in 25 stays for good, so groups keep thinning out.
  for n in count..12 * count {
    if n - count < count or (n - count) % 25 != 0 { scene.remove(id_of(n - count)) }
    if scene.count() < count { scene.set(id_of(n), point_at(F64(n), 0)) }
  }

  bytes_each = (peak_bytes() - before) / count
  Console.print("after replacing: {bytes_each} bytes each")
  if bytes_each <= most_bytes_each { return 0 }
  Log.line("each object should take at most {most_bytes_each} bytes")
  1
}
