// Takes a game's points to clip space. It works in F64 and keeps a bound on its rounding, so that
// the rest of the package can tell when an answer is in doubt.
import vectors { Vec3, Vec4, vec4 }
import extra/space { Mat4 }
import ./exact
import ./near_plane { Plane, near_plane, seen_from }

// Where a projection matrix puts z / w for the near plane, and then for the far one. Direct3D,
// Metal, Vulkan and WebGPU use `zero_to_one`, OpenGL uses `minus_one_to_one`, and `one_to_zero` is
// known as reversed Z.
pub type DepthRange = zero_to_one | minus_one_to_one | one_to_zero

// A matrix whose z / w goes from 0 to 1, whatever range the game uses, a column at a time. Each
// weight is the total size of the numbers that went into its column, before any of them canceled.
// `exact_depths` repeats each column's z, or has NaN if that was rounded.
pub data Projection { entries: [F64; 16], weights: [F64; 4], exact_depths: [F64; 4] }

// A coordinate goes through at most nine roundings, each of 2^-53 of its terms' total size. This is
// 2^-49.
pub const relative_error = 1.0 / F64(1 << 49)

pub fn Projection.new(matrix: Mat4<F32>, range: DepthRange) -> Projection {
  claim identical(result.near_plane(), near_plane(matrix, range))

  var projection = Projection { entries: [0.0; 16], weights: [0.0; 4], exact_depths: [0.0; 4] }
  for i, column in matrix.columns {
    (x, y, z, w) = (F64(column[0]), F64(column[1]), F64(column[2]), F64(column[3]))
    (depth, exact_depth) = match range {
      :zero_to_one => (z, z)
      :minus_one_to_one => ((z + w) / 2.0, exact.sum(z, w) / 2.0)
      :one_to_zero => (w - z, exact.sum(w, -z))
    }

    for row, entry in [x, y, depth, w] { projection.entries[4 * i + row] = entry }
    projection.weights[i] = x.abs() + y.abs() + z.abs() + w.abs()
    projection.exact_depths[i] = exact_depth
  }

  projection
}

// The projection for a model, given the matrix that takes its points to the world.
pub inline fn Projection.placed(self, placement: Mat4<F32>) -> Projection {
  claim identical(result.near_plane(), seen_from(placement, @near_plane()))

  var camera = [0.0; 16], factors = [0.0; 16], entries = [0.0; 16], weights = [0.0; 4]
  for k in 0..16 {
    (camera[k], factors[k]) = (@entries[k], F64(placement.columns[k / 4][k % 4]))
  }

  for k in 0..16 { entries[k] = camera[k % 4] * factors[k / 4 * 4] }
  for j in 1..4 {
    for k in 0..16 { entries[k] += camera[4 * j + k % 4] * factors[k / 4 * 4 + j] }
  }

  for i in 0..4 { weights[i] = @weights[0] * factors[4 * i].abs() }
  for j in 1..4 {
    for i in 0..4 { weights[i] += @weights[j] * factors[4 * i + j].abs() }
  }

  var exact_depths = [0.0; 4]
  for i in 0..4 {
    exact_depths[i] = exact.dot(@exact_depths, placement.columns[i])
  }

  Projection { entries, weights, exact_depths }
}

// Like `==`, except that a NaN matches a NaN, so that any camera matches itself.
pub fn Projection.matches(self, other: Projection) -> Bool {
  claim if identical(self, other) { result }
  claim if result {
    every k in 0..16 {
      @entries[k] == other.entries[k] or @entries[k].is_nan() and other.entries[k].is_nan()
    }
  }

  are_alike(@entries, other.entries)
    and are_alike(@weights, other.weights)
    and are_alike(@exact_depths, other.exact_depths)
}

fn are_alike<n>(ours: [F64; n], theirs: [F64; n]) -> Bool {
  for i in 0..n {
    if ours[i] != theirs[i] and not (ours[i].is_nan() and theirs[i].is_nan()) { return false }
  }

  true
}

pub spec fn Projection.near_plane(self) -> Plane {
  [@entries[2], @entries[6], @entries[10], @entries[14]]
}

pub inline fn Projection.column(self, i: Int) -> Vec4<F64> {
  require 0 <= i < 4

  vec4(@entries[4 * i], @entries[4 * i + 1], @entries[4 * i + 2], @entries[4 * i + 3])
}

pub inline fn Projection.apply(self, x: F64, y: F64, z: F64) -> Vec4<F64> {
  @column(0) * x + @column(1) * y + @column(2) * z + @column(3)
}

// A point's z in clip space, or NaN if that can't be found without rounding.
pub fn Projection.exact_depth_at(self, point: Vec3<F32>) -> F64 {
  exact.dot(@exact_depths, [point.x, point.y, point.z, 1])
}

// How far rounding can move a coordinate in clip space, for this point or one that's nearer to 0 on
// each axis. It's infinite or NaN if the point or the matrix is.
pub inline fn Projection.error_at(self, point: Vec3<F64>) -> F64 {
  claim not result < 0.0

  // The total can't be negative. The last `abs` spares the proof from having to follow each weight.
  size = point.map(n => n.abs())
  total = @weights[0] * size.x + @weights[1] * size.y + @weights[2] * size.z + @weights[3]
  (total * relative_error).abs()
}
