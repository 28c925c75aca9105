// Looks over eight triangles at once, to find which are worth setting up and where they lie. It
// only sifts out those that triangle.stet would refuse, and those that can't cover a pixel.
import vectors { Vec3, Vec4, vec3, vec4 }
import ./block { Lane }
import ./compare { greater, lesser }
import ./projection { Projection }
import ./screen { Coordinate, Side, max_side }
import ./tile { Depth, far_depth }
import ./triangle { Facing, line_through }

// A triangle's pixels have centers within 1/256 of a pixel of it, and this allows for more.
const border = 1.0 / 32.0

// The triangles' coordinates, by corner, then by axis and then by lane.
pub type Batch { points: [[[F32; 8]; 3]; 3] }

// A triangle lies in columns `left..right` of rows `top..bottom`, and gives no tile a depth before
// `nearest`.
pub data Limits {
  left: Coordinate,
  top: Coordinate,
  right: Coordinate,
  bottom: Coordinate,
  nearest: Depth,
}

// `kept` has a bit for each triangle that may block something, and the rest are their limits.
pub data Sifted {
  kept: u8,
  lefts: [Coordinate; 8],
  tops: [Coordinate; 8],
  rights: [Coordinate; 8],
  bottoms: [Coordinate; 8],
  nearests: [Depth; 8],
}

pub inline fn Batch.of(corners_of: fn(Lane) -> [Vec3<F32>; 3]) -> Batch {
  var points = [[[F32(0); 8]; 3]; 3]
  for k in 0..8 {
    for i, at in corners_of(k) {
      (points[i][0][k], points[i][1][k], points[i][2][k]) = (at.x, at.y, at.z)
    }
  }

  Batch { points }
}

inline fn Batch.corner(self, i: Int, k: Lane, camera: Projection) -> Vec4<F64> {
  require 0 <= i < 3

  camera.apply(F64(@points[i][0][k]), F64(@points[i][1][k]), F64(@points[i][2][k]))
}

pub inline fn Batch.sift(
  self,
  camera: Projection,
  facing: Facing,
  width: Side,
  height: Side,
) -> Sifted {
  claim every k in 0..8 {
    if has_bit(result.kept, k) { result.limits(k).is_on_screen(width, height) }
  }

  turn = match facing {
    :both => 0.0
    :counterclockwise => 1.0
    :clockwise => -1.0
  }

  var kept: u8 = 0, unrounded = [[0.0; 8]; 5]
  for k in 0..8 {
    (a, b, c) = (@corner(0, k, camera), @corner(1, k, camera), @corner(2, k, camera))
    faces_away = line_through(b, c).dot(vec3(a.x, a.y, a.w)) * turn < 0.0
    kept |= if faces_away | (most(a.z, b.z, c.z) < 0.0) { 0 } else { u8(1) << k }
    for i, limit in unrounded_limits(a, b, c, width, height) { unrounded[i][k] = limit }
  }

  var sifted = Sifted {
    kept,
    lefts: [0; 8],
    tops: [0; 8],
    rights: [0; 8],
    bottoms: [0; 8],
    nearests: [0; 8],
  }

  var has_pixels: u8 = 0
  for k in 0..8 {
    limits = Limits.rounded(
      [unrounded[0][k], unrounded[1][k], unrounded[2][k], unrounded[3][k], unrounded[4][k]],
      width,
      height,
    )
    (sifted.lefts[k], sifted.tops[k]) = (limits.left, limits.top)
    (sifted.rights[k], sifted.bottoms[k]) = (limits.right, limits.bottom)
    sifted.nearests[k] = limits.nearest
    has_pixels |= if limits.has_pixels() { u8(1) << k } else { 0 }
  }

  Sifted { ..sifted, kept: kept & has_pixels }
}

pub inline fn Sifted.limits(self, k: Lane) -> Limits {
  Limits {
    left: @lefts[k],
    top: @tops[k],
    right: @rights[k],
    bottom: @bottoms[k],
    nearest: @nearests[k],
  }
}

// The limits of a lone triangle, from its corners in clip space.
pub inline fn Limits.of(
  a: Vec4<F64>,
  b: Vec4<F64>,
  c: Vec4<F64>,
  width: Side,
  height: Side,
) -> Limits {
  Limits.rounded(unrounded_limits(a, b, c, width, height), width, height)
}

pub inline fn Limits.has_pixels(self) -> Bool { (@left < @right) & (@top < @bottom) }

// This is in a `proved require`, so calling `has_pixels` here would keep a game that says
// `must not panic` from being released.
pub spec fn Limits.is_on_screen(self, width: Side, height: Side) -> Bool {
  @left < @right <= width and @top < @bottom <= height
}

inline fn Limits.rounded(unrounded: [F64; 5], width: Side, height: Side) -> Limits {
  Limits {
    left: pixel_at(unrounded[0], width),
    top: pixel_at(unrounded[1], height),
    right: pixel_at(unrounded[2], width),
    bottom: pixel_at(unrounded[3], height),
    nearest: i32(unrounded[4].to_int_clamped(0, far_depth)),
  }
}

// A triangle's left, top, right, bottom and nearest depth, before they're rounded down.
inline fn unrounded_limits(
  a: Vec4<F64>,
  b: Vec4<F64>,
  c: Vec4<F64>,
  width: Side,
  height: Side,
) -> [F64; 5] {
  (half_width, half_height) = (F64(width) / 2.0, F64(height) / 2.0)
  (p, q, r) = (a * (1.0 / a.w), b * (1.0 / b.w), c * (1.0 / c.w))
  left = (half_width + 0.5 - border) + least(p.x, q.x, r.x) * half_width
  top = (half_height + 0.5 - border) - most(p.y, q.y, r.y) * half_height
  right = (half_width + 0.5 + border) + most(p.x, q.x, r.x) * half_width
  bottom = (half_height + 0.5 + border) - least(p.y, q.y, r.y) * half_height
  nearest = least(p.z, q.z, r.z) * F64(far_depth) - 1.0

  // If the near plane cuts it, its corners don't say where it is.
  is_whole = lesser(least(a.z, b.z, c.z), least(a.w, b.w, c.w)) > 0.0
  [
    if is_whole { left } else { 0.0 },
    if is_whole { top } else { 0.0 },
    if is_whole { right } else { F64(max_side) },
    if is_whole { bottom } else { F64(max_side) },
    if is_whole { nearest } else { 0.0 },
  ]
}

inline fn least(a: F64, b: F64, c: F64) -> F64 { lesser(lesser(a, b), c) }
inline fn most(a: F64, b: F64, c: F64) -> F64 { greater(greater(a, b), c) }

inline fn pixel_at(position: F64, side: Side) -> Coordinate {
  min(i32(position.to_int_clamped(0, max_side)), i32(side))
}
