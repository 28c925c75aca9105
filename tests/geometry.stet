// Points and matrices that several tests build.
import occlusion { DepthRange }
import random { Rng }
import vectors { Vec3, vec3 }
import extra/space { Mat4, Quat }

// A point that's within `reach` of the origin along each axis.
pub fn scatter(edit rng: Rng, reach: F32) -> Vec3<F32> {
  vec3(F32(rng.float() - 0.5), F32(rng.float() - 0.5), F32(rng.float() - 0.5)) * (2.0 * reach)
}

// Changes a lens whose depths go from 0 to 1 to another range.
pub fn in_range(lens: Mat4<F32>, range: DepthRange) -> Mat4<F32> {
  var changed = lens
  for edit column in changed.columns {
    column[2] = match range {
      :zero_to_one => column[2]
      :minus_one_to_one => 2.0 * column[2] - column[3]
      :one_to_zero => column[3] - column[2]
    }
  }

  changed
}

// A placement that scales a model, turns it by a rotation vector and puts its origin at `spot`.
pub fn moved_to(spot: Vec3<F32>, scale: F32 = 1, turn: Vec3<F32> = Vec3.zero()) -> Mat4<F32> {
  rotation = Quat.from_rotation_vector(turn)
  Mat4.from_scale_rotation_translation(vec3(scale, scale, scale), rotation, spot)
}
