// Slides a box to where a buffer's answer changes, since that's where the answer is likeliest to be
// wrong.
import occlusion { Buffer }
import vectors { Vec3 }
import extra/space { Bounds, Mat4 }

// A line for a box's center to slide along, before any placement. `half` is half of the box's size.
pub data Track { from: Vec3<F32>, to: Vec3<F32>, half: Vec3<F32>, placement: Mat4<F32>? }

pub fn Track.box_at(self, center: Vec3<F32>) -> Bounds<F32> {
  Bounds { low: center - @half, high: center + @half }
}

// Halves the track `steps` times, closing in on a place where the answer changes, if it does. The
// answer at `from` stays the same.
pub fn Track.narrowed(self, steps: Size, answer: fn(Bounds<F32>) -> Bool) -> Track {
  var track = self
  at_start = answer(@box_at(@from))
  for _ in 0..steps {
    spot = track.from.mix(track.to, 0.5)
    if answer(@box_at(spot)) == at_start { track.from = spot } else { track.to = spot }
  }

  track
}

pub fn is_visible(buffer: Buffer, box: Bounds<F32>, placement: Mat4<F32>?) -> Bool {
  if placement is some(matrix) { buffer.is_visible_at(box, matrix) } else { buffer.is_visible(box) }
}
