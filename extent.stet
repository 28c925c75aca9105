// Finds the part of the world that some objects take up, so that one test can rule them all out.
import vectors { Vec3, Vec4, vec3, vec4 }
import extra/space { Bounds, Mat4 }
import ./compare { greater, lesser }
import ./object { Object }

// The objects' corners lie from `low` to `high`. That isn't enough to say that they're hidden,
// since a box is visible if rounding leaves it in doubt, and a placement may cancel huge numbers to
// get small ones. So `reach` bounds the total size of the terms in each of a corner's coordinates.
pub type Extent {
  pub readonly low: Vec3<F64>,
  pub readonly high: Vec3<F64>,
  pub readonly reach: Vec4<F64>,
}
  // No number is a NaN, which a union might lose or spread.
  claim is_at_most(@low, @low), is_at_most(@high, @high)
  claim is_at_most(@reach.xyz(), @reach.xyz()), @reach.w <= @reach.w

pub spec fn Extent.covers(self, inner: Extent) -> Bool {
  is_at_most(@low, inner.low)
    and is_at_most(inner.high, @high)
    and is_at_most(inner.reach.xyz(), @reach.xyz())
    and inner.reach.w <= @reach.w
}

spec fn is_at_most(a: Vec3<F64>, b: Vec3<F64>) -> Bool { a.x <= b.x and a.y <= b.y and a.z <= b.z }

const endless = F64.infinity()

// This is for an object whose numbers don't say where it is. It's never ruled out.
pub const everywhere = Extent {
  low: vec3(-endless, -endless, -endless),
  high: vec3(endless, endless, endless),
  reach: vec4(endless, endless, endless, endless),
}

pub const nowhere = Extent { low: everywhere.high, high: everywhere.low, reach: Vec4.zero() }

pub inline fn Extent.of(object: Object) -> Extent {
  (low, high) = (object.box.low.to_f64(), object.box.high.to_f64())
  reach = low.abs() + high.abs()
  if not reach.is_finite() { return everywhere }
  match object.placement {
    some(placement) => Extent.of_placed(low, high, reach, placement)
    none => Extent { low: least(low, high), high: most(low, high), reach: Vec4.of(reach, 1.0) }
  }
}

// A placement's w needn't be 1. While it's positive, dividing by it changes nothing on the screen.
inline fn Extent.of_placed(
  low: Vec3<F64>,
  high: Vec3<F64>,
  reach: Vec3<F64>,
  placement: Mat4<F32>,
) -> Extent {
  (x, y, z) = (column(placement, 0), column(placement, 1), column(placement, 2))
  origin = column(placement, 3)
  terms = x.abs() * reach.x + y.abs() * reach.y + z.abs() * reach.z + origin.abs()

  var from = nowhere.low, to = nowhere.high, least_w = endless
  for k in 0..8 {
    corner = x * (if k & 1 == 0 { low.x } else { high.x })
      + y * (if k & 2 == 0 { low.y } else { high.y })
      + z * (if k & 4 == 0 { low.z } else { high.z })
      + origin
    point = corner.xyz() * (1.0 / corner.w)
    (from, to, least_w) = (least(from, point), most(to, point), lesser(least_w, corner.w))
  }

  divided = terms * (1.0 / least_w)
  is_known = least_w > 0.0 and from.is_finite() and to.is_finite() and divided.is_finite()
  if is_known { Extent { low: from, high: to, reach: divided } } else { everywhere }
}

inline fn column(matrix: Mat4<F32>, i: Int) -> Vec4<F64> {
  require 0 <= i < 4

  [x, y, z, w] = matrix.columns[i]
  vec4(x, y, z, w).to_f64()
}

pub inline fn Extent.union(self, other: Extent) -> Extent {
  claim result.covers(self), result.covers(other)

  Extent {
    low: least(@low, other.low),
    high: most(@high, other.high),
    reach: Vec4.of(most(@reach.xyz(), other.reach.xyz()), greater(@reach.w, other.reach.w)),
  }
}

inline fn least(a: Vec3<F64>, b: Vec3<F64>) -> Vec3<F64> {
  vec3(lesser(a.x, b.x), lesser(a.y, b.y), lesser(a.z, b.z))
}

inline fn most(a: Vec3<F64>, b: Vec3<F64>) -> Vec3<F64> {
  vec3(greater(a.x, b.x), greater(a.y, b.y), greater(a.z, b.z))
}
