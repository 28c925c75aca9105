// What a game would hand to the buffer at one point of the walk.
import random { Rng }
import vectors { Vec3, vec3 }
import extra/space { Bounds, Mat4 }
import ./town { Model, Shape, Town, walker_at }

const triangle_budget = 20_000

// `spans` has the box around each shape.
pub data View {
  shapes: List<Shape>,
  spans: List<Bounds<F32>>,
  triangles: Int,
  boxes: List<Bounds<F32>>,
  models: List<Model>,
}

// Two buffers may take shapes `in_turn`. Or each takes those that reach into its half of the view.
pub type Dealing = in_turn | by_half

pub fn camera_at(time: F32) -> Mat4<F32> {
  (eye, ahead) = walker_at(time)
  view = Mat4.look_at(eye, eye + ahead, vec3(F32(0), 1, 0)) else panic("the camera is level")
  Mat4<F32>.perspective(1, 16.0 / 9.0, 0.1, 1000).times(view)
}

// The blockers are the nearest that aren't well behind the camera. The objects are in no order.
pub fn View.new(town: Town, time: F32, object_count: Size) -> View {
  (eye, ahead) = walker_at(time)
  blockers = town.blockers
    .filter(blocker => (blocker.span.center() - eye).dot(ahead) > -blocker.span.size().length())
    .sorted_by(blocker => (blocker.span.closest_point(eye) - eye).length())

  var shapes = List<Shape>(), triangles = 0
  for blocker in blockers {
    if triangles >= triangle_budget { break }
    shapes.push(blocker.shape)
    triangles += if blocker.shape is :placed(at, _) { town.meshes[at].triangles.size } else { 1 }
  }

  var rng = random.new(2)
  boxes = half_ahead(town.boxes, object_count / 2, edit rng, box => {
    is_ahead(box.center() - eye, ahead)
  })

  models = half_ahead(town.models, object_count / 2, edit rng, model => {
    is_ahead(model.placement.transform_point(model.box.center()) - eye, ahead)
  })

  spans = blockers[..shapes.size].map(blocker => blocker.span)
  View { shapes, spans, triangles, boxes, models }
}

// The shapes for each of two buffers, still with the nearest first.
pub fn View.deal(self, dealing: Dealing, time: F32) -> [List<Shape>; 2] {
  (eye, ahead) = walker_at(time)
  right = vec3(-ahead.z, 0, ahead.x)
  var hands = [List<Shape>(), List<Shape>()]
  for i, span in @spans {
    (offset, reach) = ((span.center() - eye).dot(right), span.size().dot(right.abs()) / 2.0)
    takers = match dealing {
      :in_turn => [i % 2 == 0, i % 2 == 1]
      :by_half => [offset <= reach, offset >= -reach]
    }

    for hand, takes_it in takers {
      if takes_it { hands[hand].push(@shapes[i]) }
    }
  }

  hands
}

fn is_ahead(offset: Vec3<F32>, ahead: Vec3<F32>) -> Bool {
  offset.dot(ahead) > 0.72 * offset.length()
}

fn half_ahead<T: Plain>(all: [T], count: Size, edit rng: Rng, is_wanted: fn(T) -> Bool) -> List<T> {
  sides = [all.filter(item => is_wanted(item)), all.filter(item => not is_wanted(item))]
  List.filled_by(count, i => {
    side = sides[rng.below(2)]
    side[i % side.size]
  })
}
