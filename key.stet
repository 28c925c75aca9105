// Puts objects in an order in which neighbors tend to be near each other, and of a similar size.
// That only matters for speed. Any order would give the same lists.
import vectors { Vec4 }
import ./extent { Extent }

// `coarse` and `fine` are one number of 96 bits. Its first 8 say how far the object is from the
// origin, as a power of two, so the world needs no bounds and remote objects are kept apart. The
// rest take a bit in turn from its size and its center's x, y and z, as in a Morton code. The id
// settles ties.
pub data Key { coarse: u64, fine: u32, id: u32 }

Key is Ordered

const coarse_bits = 14
const fine_bits = 8

// Rounding makes an object about as hard to rule out as one that's this part of its reach in size.
const blur = 1.0 / F64(1 << 23)

pub fn Key.of(extent: Extent, id: u32) -> Key {
  claim result.id == id

  size =
    (extent.high - extent.low).max_abs_component() + extent.reach.xyz().max_abs_component() * blur
  spot = Vec4.of((extent.low + extent.high) * 0.5, size)
  largest = F32(spot.max_abs_component())
  if not largest.is_finite() { return Key { coarse: u64.max_value(), fine: 0, id } }

  // Each number is under `limit` in size, and is taken from there to a whole number of 22 bits.
  exponent = (largest.bits() >> 23) & 0xff
  limit = 2.0 * F64(F32.from_bits(max(exponent, 1) << 23))
  cells = spot.map(n => (n / limit + 1.0) * F64(1 << (coarse_bits + fine_bits - 1)))
  var coarse = u64(exponent) << (4 * coarse_bits), fine: u64 = 0
  for lane, position in [cells.z, cells.y, cells.x, cells.w] {
    cell = u64(position.to_int_clamped(0, (1 << (coarse_bits + fine_bits)) - 1))
    coarse |= spread(cell >> fine_bits) <<% lane
    fine |= spread(cell & ((1 << fine_bits) - 1)) <<% lane
  }

  Key { coarse, fine: u32.wrap(fine), id }
}

// Moves each of the low 16 bits to four times its position.
fn spread(bits: u64) -> u64 {
  var word = bits
  word = (word | (word <<% 24)) & 0x0000_00ff_0000_00ff
  word = (word | (word <<% 12)) & 0x000f_000f_000f_000f
  word = (word | (word <<% 6)) & 0x0303_0303_0303_0303
  (word | (word <<% 3)) & 0x1111_1111_1111_1111
}

// This grows with the size of the smallest cell that has both keys. It's 0 for the same spot.
pub fn Key.distance_to(self, other: Key) -> Int {
  coarse = @coarse ^ other.coarse
  if coarse != 0 { 32 + coarse.bit_width() } else { (@fine ^ other.fine).bit_width() }
}
