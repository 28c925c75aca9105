type SmallCount = Int where 1 <= it <= 20

data Change { x: u8, y: u8, depths: (Depth, Depth), spreads_first: Bool }

// The column and the band of the block that it changes.
fn Change.block(self, blocks: SmallCount, bands: SmallCount) -> (Size, Size) {
  (Int(@x) % blocks, Int(@y) % bands)
}

// A cell only comes nearer, and a window shows only its farthest cell. So the cells that will
// change start at the far plane, and all the others at 1.
fn pyramid_after(blocks: SmallCount, bands: SmallCount, changes: [Change]) -> Pyramid {
  var pyramid = Pyramid(2 * blocks, bands)
  changed = Set.of(changes.map(change => change.block(blocks, bands)))
  for y in 0..bands {
    pyramid.bring_nearer(0, blocks, y, column => {
      if changed.has((column, y)) { (far_depth, far_depth) } else { (1, 1) }
    })
  }

  for change in changes {
    if change.spreads_first { pyramid.spread() }
    (column, y) = change.block(blocks, bands)
    pyramid.bring_nearer(column, column + 1, y, _ => change.depths)
  }

  pyramid.spread()
  pyramid
}

test "a cell keeps the nearest of its depths, and that reaches the top window" {
  first = Change { x: 3, y: 2, depths: (900, 50), spreads_first: true }
  pyramid = pyramid_after(5, 5, [first, Change { ..first, depths: (700, 800) }])
  expect pyramid.depths[pyramid.layout.row(cell_level, 2) + 6..][..2] == [700, 50]
  expect pyramid.farthest(0, 0, u32.max_value(), 0) == 700
}

test "each window holds the farthest of the cells in it" (
  blocks: SmallCount,
  bands: SmallCount,
  changes: List<Change>,
) {
  pyramid = pyramid_after(blocks, bands, changes)
  for level in cell_bits..=pyramid.layout.top + 1 {
    step = 1 << (level - cell_bits)
    for top in 0..pyramid.layout.down by step {
      for left in 0..pyramid.layout.across by step {
        var farthest: Depth = 0
        for y in top..min(top + 2 * step, pyramid.layout.down) {
          for x in left..min(left + 2 * step, pyramid.layout.across) {
            farthest = max(farthest, pyramid.depths[pyramid.layout.row(cell_level, y) + x])
          }
        }

        (x, y, size) = (u32(left << cell_bits), u32(top << cell_bits), u32((1 << level) - 1))
        expect pyramid.farthest(x, y, size, 0) == farthest
      }
    }
  }
}

test "clearing forgets every change" (
  blocks: SmallCount,
  bands: SmallCount,
  changes: List<Change>,
) {
  var pyramid = pyramid_after(blocks, bands, changes)
  pyramid.clear()
  expect pyramid == Pyramid(2 * blocks, bands)
}
