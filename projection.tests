import big { Integer }
import random { Rng }
import vectors { vec3 }

// Every number here is a whole multiple of 2^-64.
fn any_number(edit rng: Rng) -> F32 {
  F32(rng.below(1 << 24) - (1 << 23)) * F32(2).powi([-23, rng.below(60) - 50][rng.below(2)])
}

// The number, counted in steps of 2^-bits.
fn whole(number: F64, bits: Int) -> Integer {
  Integer.from_float((number * F64(2).powi(bits)).trunc()) else panic("it's finite")
}

fn exact_product(matrix: Mat4<F32>, point: [Integer]) -> List<Integer> {
  List.filled_by(4, row => {
    var sum = Integer.from_int(0)
    for i, column in matrix.columns { sum = sum.add(whole(F64(column[row]), 64).mul(point[i])) }
    sum
  })
}

test "a placed point is within its error of where exact arithmetic puts it" (seed: u64) {
  var rng = random.new(seed), matrices = [Mat4<F32>.identity(); 2]
  for edit matrix in matrices {
    for edit column in matrix.columns {
      for edit entry in column { entry = any_number(edit rng) }
    }
  }

  point = vec3(any_number(edit rng), any_number(edit rng), any_number(edit rng)).to_f64()
  start = [point.x, point.y, point.z, 1.0].map(number => whole(number, 64))
  clip = exact_product(matrices[0], exact_product(matrices[1], start))
  range = each(DepthRange.all)
  z = match range {
    :zero_to_one => clip[2]
    :minus_one_to_one => clip[2].add(clip[3]).shr(1)
    :one_to_zero => clip[3].sub(clip[2])
  }

  projection = Projection(matrices[0], range).placed(matrices[1])
  at = projection.apply(point.x, point.y, point.z)
  error = whole(projection.error_at(point), 192)
  for (found, exact) in [(at.x, clip[0]), (at.y, clip[1]), (at.z, z), (at.w, clip[3])] {
    expect whole(found, 192).sub(exact).abs().compare(error) <= 0
  }
}

test "weights don't cancel where a placement's numbers do" {
  placement = Mat4<F32> { columns: [[1, -1, 0, 0], [0, 1, -1, 0], [-1, 0, 1, 0], [0, 0, 1, -1]] }
  expect Projection(Mat4.identity(), :zero_to_one).placed(placement).weights == [2.0; 4]
}
