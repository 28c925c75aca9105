import big { Integer }
import random { Rng }
import vectors { vec3 }
import ./tests/whole_numbers { exact_product, whole }

// Every number here is a whole multiple of 2^-64.
fn any_number(edit rng: Rng) -> F32 {
  F32(rng.below(1 << 24) - (1 << 23)) * F32(2).powi([-23, rng.below(60) - 50][rng.below(2)])
}

// Where a camera and a placement take a point, with z from 0 to w, in steps of 2^-192.
fn exact_clip(point: Vec3<F64>, matrices: [Mat4<F32>; 2], range: DepthRange) -> List<Integer> {
  start = [point.x, point.y, point.z, 1.0].map(number => whole(number, 64))
  var clip = exact_product(matrices[0], exact_product(matrices[1], start, 64), 64)
  clip[2] = match range {
    :zero_to_one => clip[2]
    :minus_one_to_one => clip[2].add(clip[3]).shr(1)
    :one_to_zero => clip[3].sub(clip[2])
  }

  clip
}

test "a placed point is within its error of where exact arithmetic puts it" (seed: u64) {
  var rng = random.new(seed), matrices = [Mat4<F32>.identity(); 2]
  for edit matrix in matrices {
    for edit column in matrix.columns {
      for edit entry in column { entry = any_number(edit rng) }
    }
  }

  point = vec3(any_number(edit rng), any_number(edit rng), any_number(edit rng)).to_f64()
  range = each(DepthRange.all)
  clip = exact_clip(point, matrices, range)
  projection = Projection(matrices[0], range).placed(matrices[1])
  at = projection.apply(point.x, point.y, point.z)
  error = whole(projection.error_at(point), 192)
  for (found, exact) in [(at.x, clip[0]), (at.y, clip[1]), (at.z, clip[2]), (at.w, clip[3])] {
    expect whole(found, 192).sub(exact).abs().compare(error) <= 0
  }
}

test "weights don't cancel where a placement's numbers do" {
  placement = Mat4<F32> { columns: [[1, -1, 0, 0], [0, 1, -1, 0], [-1, 0, 1, 0], [0, 0, 1, -1]] }
  expect Projection(Mat4.identity(), :zero_to_one).placed(placement).weights == [2.0; 4]
}

// Most of these numbers have few bits, so many of the points need no rounding.
test "a placed point's exact depth is what exact arithmetic gives, or else NaN" (seed: u64) {
  var rng = random.new(seed), matrices = [Mat4<F32>.identity(); 2], known = 0
  for _ in 0..40 {
    for edit matrix in matrices {
      for edit column in matrix.columns {
        for edit entry in column { entry = short_number(edit rng) }
      }
    }

    point = vec3(short_number(edit rng), short_number(edit rng), short_number(edit rng))
    range = DepthRange.all[rng.below(3)]
    depth = Projection(matrices[0], range).placed(matrices[1]).exact_depth_at(point)
    if depth.is_nan() { continue }
    known += 1
    expect whole(depth, 192).compare(exact_clip(point.to_f64(), matrices, range)[2]) == 0
  }

  expect known > 0
}

fn short_number(edit rng: Rng) -> F32 {
  if rng.chance(0.2) { any_number(edit rng) } else { F32(rng.below(9) - 4) }
}
