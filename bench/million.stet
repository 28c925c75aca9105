// Checks a scene's lists and its costs among a million objects, and prints the times. With the
// argument `all`, it tries every layout with every kind of placement.
import occlusion { Buffer, Object, Scene }
import random { Rng }
import vectors { Vec3, vec3 }
import extra/space { Bounds, Mat4, Quat }

const count = 1_000_000
const lamp = Bounds<F32> { low: vec3(5, -1, -9), high: vec3(6, 1, -8) }

// The limit on a change is loose, so that a busy machine meets it. One that took time in proportion
// to the scene's size wouldn't.
const least_speedup = 20
const longest_change = 50us

// A `cone` fills nine tenths of the wall's shadow, across and up. A `ring` is out of view.
type Layout = field | cone | ring | line | spot

// `scaled` placements have a w other than 1.
type Placing = bare | turned | scaled

type Failure { message: Text }

Failure is Shown {
  fn text(self) -> Text { @message }
}

fn walled() -> Buffer {
  var buffer = Buffer(640, 360, :zero_to_one)
  buffer.begin_frame(Mat4<F32>.perspective(1, 16.0 / 9.0, 0.1, 1000))
  buffer.add_triangle([vec3(-3, -2, -5), vec3(3, -2, -5), vec3(3, 2, -5)])
  buffer.add_triangle([vec3(-3, -2, -5), vec3(3, 2, -5), vec3(-3, 2, -5)])
  buffer
}

fn between(edit rng: Rng, low: F32, high: F32) -> F32 { low + (high - low) * F32(rng.float()) }

fn corner_of(n: Int, layout: Layout, edit rng: Rng) -> Vec3<F32> {
  match layout {
    :field => vec3(0.02 * F32(n / 1000) - 10.0, 0, -20.0 - 0.1 * F32(n % 1000))
    :cone => {
      direction = vec3(between(edit rng, -0.54, 0.54), between(edit rng, -0.36, 0.36), -1)
      direction * between(edit rng, 6, 100)
    }
    :ring => {
      angle = between(edit rng, 1, 5.28)
      vec3(angle.sin(), 0, -angle.cos()) * between(edit rng, 20, 500)
    }
    :line => vec3(0, 0, -6.0 - 0.0009 * F32(n))
    :spot => vec3(0, 0, -9)
  }
}

fn cube_at(corner: Vec3<F32>, placing: Placing, edit rng: Rng) -> Object {
  side = vec3(F32(0.01), 0.01, 0.01)
  if placing is :bare {
    return object_of(Bounds { low: corner, high: corner + side })
  }

  turn = Quat.from_rotation_vector(vec3(0, between(edit rng, 0, 6), 0))
  placement = Mat4.from_scale_rotation_translation(vec3(F32(1), 1, 1), turn, corner)
  scale = if placing is :scaled { between(edit rng, 0.5, 2) } else { 1 }
  object_of(Bounds { low: Vec3.zero(), high: side }, placement * scale)
}

fn object_of(box: Bounds<F32>, placement: Mat4<F32>? = none) -> Object {
  Object { box, placement, mask: 1 }
}

// One with a NaN comes first. The rest are enormous, remote, or brought back from far away.
fn outliers(edit rng: Rng) -> List<Object> {
  var objects = [object_of(Bounds { low: vec3(F32.nan(), -1, -9), high: vec3(1, 0, -8) })].list()
  for size in [F32(30), 1e3, 1e6, 1e12, 1e30] {
    (spot, half) = (corner_of(rng.below(count), :field, edit rng), vec3(size, size, size))
    var back = Mat4<F32>.identity()
    back.columns[3] = [-size, -size, -size, 1]
    objects.push(object_of(Bounds { low: spot - half, high: spot + half }))
    objects.push(object_of(Bounds { low: spot + half, high: spot + half }))
    objects.push(object_of(Bounds { low: spot + half, high: spot + half }, back))
  }

  objects
}

// It's somewhere in the open, or is a pole that stands among the hidden objects.
fn in_view(layout: Layout, edit rng: Rng) -> Object {
  if layout is not :ring and rng.chance(0.5) {
    foot = corner_of(rng.below(count), layout, edit rng)
    return object_of(Bounds { low: foot, high: Vec3 { ..foot, y: -0.5 * foot.z } })
  }

  direction = vec3(between(edit rng, 0.65, 0.9), between(edit rng, -0.5, 0.5), -1)
  cube_at(direction * between(edit rng, 1, 100), :bare, edit rng)
}

fn ask_about_each(objects: [Object], buffer: Buffer, edit ids: List<u32>) {
  ids.clear()
  for id, object in objects {
    is_visible = match object.placement {
      some(placement) => buffer.is_visible_at(object.box, placement)
      none => buffer.is_visible(object.box)
    }

    if is_visible { ids.push(u32(id)) }
  }
}

fn best_time(work: fn()) -> Duration {
  var best = 1h
  for _ in 0..7 {
    start = Clock.monotonic()
    work()
    best = min(best, Clock.monotonic() - start)
  }

  best
}

// Returns the average time of `size` changes, in nanoseconds.
fn time_changes(name: Str, size: Size, change: fn(u32)) -> Int {
  start = Clock.monotonic()
  for id in 0..size { change(u32(id)) }
  total = Clock.monotonic() - start
  if total > longest_change * size { fail Failure { message: "{name} took {total} in all" } }
  total.micros() * 1000 / size
}

// Sets every object, checks the list and its speed, and returns it.
fn set_and_list(name: Str, edit scene: Scene, objects: [Object]) -> List<u32> {
  setting = time_changes(name, objects.size, id => {
    scene.set(id, objects[id].box, objects[id].placement)
  })

  buffer = walled()
  var asked = List<u32>(), listed = List<u32>()
  asking = best_time(() => ask_about_each(objects, buffer, edit asked))
  listing = best_time(() => scene.list_visible(buffer, edit listed))
  Console.print("{name}: {setting}ns to set one, {listing} to list, {asking} to ask about each")
  if listed != asked { fail Failure { message: "{name} has the wrong list" } }
  if listing * least_speedup > asking { fail Failure { message: "{name} is slow to list" } }
  listed
}

fn check(layout: Layout, placing: Placing) {
  name = "{layout.name}, {placing.name}"
  var rng = random.new(1), scene = Scene()
  var objects =
    List.filled_by(count, n => cube_at(corner_of(n, layout, edit rng), placing, edit rng))
  objects.push(object_of(lamp))
  first = set_and_list(name, edit scene, objects)

  rng.shuffle(edit objects[..count])
  odd_ones = outliers(edit rng)
  objects.extend(if layout is :field and placing is :bare { odd_ones[..1] } else { odd_ones })
  second = set_and_list("{name}, shuffled", edit scene, objects)
  if layout is :field and placing is :bare and (first != [count] or second != [count, count + 1]) {
    fail Failure { message: "only the lamp and the box with a NaN should be listed" }
  }

  // One object in a thousand is then visible, which is the most that the speedup is promised for.
  for id in 0..count / 1000 - second.size { objects[id] = in_view(layout, edit rng) }

  _ = set_and_list("{name}, with more in view", edit scene, objects)
  removing = time_changes(name, objects.size, id => scene.remove(id))
  Console.print("{name}: {removing}ns to remove one")
  if scene.count() != 0 { fail Failure { message: "{name} should be empty" } }
}

fn main() {
  if Env.args() is [arg] and arg == "all" {
    for layout in Layout.all {
      for placing in Placing.all { check(layout, placing) }
    }

    return
  }

  check(:field, :bare)
  check(:cone, :scaled)
  check(:line, :turned)
  check(:spot, :bare)
}
