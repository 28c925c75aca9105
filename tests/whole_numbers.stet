// Arithmetic on floats with no rounding, by counting them in tiny steps.
import big { Integer }
import extra/space { Mat4 }

// The number, counted in steps of 2^-bits.
pub fn whole(number: F64, bits: Int) -> Integer {
  Integer.from_float((number * F64(2).powi(bits)).trunc()) else panic("it's finite")
}

// Each of the matrix's numbers has to be a multiple of 2^-bits. The result's steps are that much
// smaller than the point's.
pub fn exact_product(matrix: Mat4<F32>, point: [Integer], bits: Int) -> List<Integer> {
  List.filled_by(4, row => {
    var sum = Integer.from_int(0)
    for i, column in matrix.columns { sum = sum.add(whole(column[row], bits).mul(point[i])) }
    sum
  })
}
