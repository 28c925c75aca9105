// Times 1,000 frames of a walk through a furnished building and its streets, at two resolutions.
// The answers go to standard output, so that two builds can be compared, and the times to the log.
// With the argument `merges`, it deals the blockers out between two buffers.
import occlusion { Buffer, Scene, Side }
import ./town { Shape, Town }
import ./view { Dealing, View, camera_at }

const frame_count = 1000

// The game chooses its blockers and objects again after this many frames.
const frames_per_view = 10

fn draw(edit buffer: Buffer, town: Town, shapes: [Shape]) {
  for shape in shapes {
    match shape {
      :lone(corners) => buffer.add_triangle(corners)
      :placed(at, placement) => {
        mesh = town.meshes[at]
        buffer.add_mesh(mesh.vertices, mesh.triangles, :counterclockwise, placement)
      }
    }
  }
}

// Lists the objects that the game would draw.
fn ask(buffer: Buffer, view: View, edit visible: List<Int>) {
  visible.clear()
  for i, box in view.boxes {
    if buffer.is_visible(box) { visible.push(i) }
  }

  for i, model in view.models {
    if buffer.is_visible_at(model.box, model.placement) { visible.push(view.boxes.size + i) }
  }
}

// The ids are the positions that `ask` gives.
fn scene_of(view: View) -> Scene {
  var scene = Scene()
  for i, box in view.boxes { scene.set(u32(i), box) }
  for i, model in view.models {
    scene.set(u32(view.boxes.size + i), model.box, model.placement)
  }

  scene
}

fn time_walk(town: Town, width: Side, height: Side) {
  var buffer = Buffer(width, height, :zero_to_one), visible = List<Int>(), listed = List<u32>()
  var drawing = 0s, asking = 0s, listing = 0s, triangles = 0, in_view = 0, seen = 0, checksum = 0
  for first in 0..frame_count by frames_per_view {
    view = View(town, F32(first) / F32(frame_count), 100_000)
    scene = scene_of(view)
    buffer.begin_frame(camera_at(F32(first) / F32(frame_count)))
    ask(buffer, view, edit visible)
    in_view += visible.size * frames_per_view
    for frame in first..first + frames_per_view {
      start = Clock.monotonic()
      buffer.begin_frame(camera_at(F32(frame) / F32(frame_count)))
      draw(edit buffer, town, view.shapes)
      drawn = Clock.monotonic()
      ask(buffer, view, edit visible)
      asked = Clock.monotonic()
      scene.list_visible(buffer, edit listed)
      listing += Clock.monotonic() - asked
      if listed.map(id => Int(id)) != visible { panic("the scene's list differs in frame {frame}") }
      asking += asked - drawn
      drawing += drawn - start
      triangles += view.triangles
      seen += visible.size
      for i in visible { checksum = checksum *% 31 +% i }
    }
  }

  Console.print(
    "{width}x{height}: {triangles / frame_count} triangles, {seen / frame_count} boxes visible of "
      + "{in_view / frame_count} in view, checksum {checksum}"
  )

  Log.line("{width}x{height}: blockers {drawing / frame_count}, boxes {asking / frame_count}")
  Log.line("{width}x{height}: the same boxes from a scene {listing / frame_count}")
}

// The same walk, with the blockers added to two buffers on separate threads, and then merged.
fn time_merges(town: Town, width: Side, height: Side, dealing: Dealing) {
  var buffers = List.filled(2, Buffer(width, height, :zero_to_one)), visible = List<Int>()
  var drawing = 0s, merging = 0s, seen = 0
  for first in 0..frame_count by frames_per_view {
    view = View(town, F32(first) / F32(frame_count), 100_000)
    for frame in first..first + frames_per_view {
      time = F32(frame) / F32(frame_count)
      hands = view.deal(dealing, time)
      start = Clock.monotonic()
      buffers.parallel_each((i, edit buffer) => {
        buffer.begin_frame(camera_at(time))
        draw(edit buffer, town, hands[i])
      })

      drawn = Clock.monotonic()
      buffers[0].merge(buffers[1])
      merging += Clock.monotonic() - drawn
      drawing += drawn - start
      ask(buffers[0], view, edit visible)
      seen += visible.size
    }
  }

  Console.print("{width}x{height}, {dealing.name}: {seen / frame_count} boxes visible")
  Log.line("{width}x{height}: blockers {drawing / frame_count}, merge {merging / frame_count}")
}

fn main() {
  town = Town(200_000)
  for (width, height) in [(1920, 1080), (640, 360)] {
    if Env.args() is [arg] and arg == "merges" {
      for dealing in Dealing.all { time_merges(town, width, height, dealing) }
    } else {
      time_walk(town, width, height)
    }
  }
}
