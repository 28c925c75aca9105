// Says what it is for a box to cross the near plane, from the game's own matrices. Only claims use
// this, and it shares no code with the projection that they check.
import extra/space { Bounds, Mat4 }
import ./projection { DepthRange }

// The factors of x, y, z and 1 in a function that's 0 on the plane, and positive past it.
pub type Plane = [F64; 4]

pub spec fn near_plane(view_projection: Mat4<F32>, range: DepthRange) -> Plane {
  [a, b, c, d] = view_projection.columns
  [past(a, range), past(b, range), past(c, range), past(d, range)]
}

// How far past the near plane a point in clip space is. That's where z is 0, -w or w.
spec fn past(clip: [F32; 4], range: DepthRange) -> F64 {
  (z, w) = (F64(clip[2]), F64(clip[3]))
  match range {
    :zero_to_one => z
    :minus_one_to_one => (z + w) / 2.0
    :one_to_zero => w - z
  }
}

// The same plane for a model's points, which `placement` takes to the world.
pub spec fn seen_from(placement: Mat4<F32>, plane: Plane) -> Plane {
  [a, b, c, d] = placement.columns
  [value_at(plane, a), value_at(plane, b), value_at(plane, c), value_at(plane, d)]
}

pub spec fn value_at(plane: Plane, point: [F32; 4]) -> F64 {
  plane[0] * F64(point[0])
    + plane[1] * F64(point[1])
    + plane[2] * F64(point[2])
    + plane[3] * F64(point[3])
}

// The box has a corner on each side of the plane, or one that's on it.
pub spec fn crosses(box: Bounds<F32>, plane: Plane) -> Bool {
  (any k in 0..8 { value_at(plane, corner_of(box, k)) <= 0.0 })
    and any k in 0..8 { value_at(plane, corner_of(box, k)) >= 0.0 }
}

pub spec fn corner_of(box: Bounds<F32>, k: Int) -> [F32; 4] {
  [
    if k % 2 == 0 { box.low.x } else { box.high.x },
    if k / 2 % 2 == 0 { box.low.y } else { box.high.y },
    if k / 4 == 0 { box.low.z } else { box.high.z },
    1,
  ]
}
