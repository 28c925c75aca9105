type SmallCount = Int where 1 <= it <= 20

data Change { x: u8, y: u8, depths: (Depth, Depth), spreads_first: Bool }

// Every cell is set to 1, and then the changes are made.
fn pyramid_after(blocks: SmallCount, bands: SmallCount, changes: [Change]) -> Pyramid {
  var pyramid = Pyramid(2 * blocks, bands)
  for y in 0..pyramid.layout.down {
    pyramid.set_band(0, pyramid.layout.across / 2, y, _ => (1, 1))
  }

  for change in changes {
    if change.spreads_first { pyramid.spread() }
    (column, y) = (Int(change.x) % (pyramid.layout.across / 2), Int(change.y) % pyramid.layout.down)
    pyramid.set_band(column, column + 1, y, _ => change.depths)
  }

  pyramid.spread()
  pyramid
}

test "each window holds the farthest of the cells in it" (
  blocks: SmallCount,
  bands: SmallCount,
  changes: List<Change>,
) {
  pyramid = pyramid_after(blocks, bands, changes)
  for level in cell_bits..=pyramid.layout.top + 1 {
    step = 1 << (level - cell_bits)
    for top in 0..pyramid.layout.down by step {
      for left in 0..pyramid.layout.across by step {
        var farthest: Depth = 0
        for y in top..min(top + 2 * step, pyramid.layout.down) {
          for x in left..min(left + 2 * step, pyramid.layout.across) {
            farthest = max(farthest, pyramid.depths[pyramid.layout.row(cell_level, y) + x])
          }
        }

        (x, y, size) = (u32(left << cell_bits), u32(top << cell_bits), u32((1 << level) - 1))
        expect pyramid.farthest(x, y, size, 0) == farthest
      }
    }
  }
}

test "clearing forgets every change" (
  blocks: SmallCount,
  bands: SmallCount,
  changes: List<Change>,
) {
  var pyramid = pyramid_after(blocks, bands, changes)
  pyramid.clear()
  expect pyramid == Pyramid(2 * blocks, bands)
}
