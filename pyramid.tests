type Extent = Int where 1 <= it <= 300

data Change { x: u8, y: u8, depth: Depth }

// Every cell of level 0 is set to 1, and then the changes are made one at a time.
fn pyramid_after(width: Extent, height: Extent, changes: [Change]) -> Pyramid {
  var pyramid = Pyramid(width, height)
  for y in 0..pyramid.down {
    for x in 0..pyramid.across { pyramid.set(x, y, 1) }
  }

  pyramid.spread(0, 0, pyramid.across - 1, pyramid.down - 1)
  for change in changes {
    (x, y) = (Int(change.x) % pyramid.across, Int(change.y) % pyramid.down)
    pyramid.set(x, y, change.depth)
    pyramid.spread(x, y, x, y)
  }

  pyramid
}

test "each window holds the farthest of the cells in it" (
  width: Extent,
  height: Extent,
  changes: List<Change>,
) {
  pyramid = pyramid_after(width, height, changes)
  for level in cell_bits..=pyramid.top + 1 {
    step = 1 << (level - cell_bits)
    for top in 0..pyramid.down by step {
      for left in 0..pyramid.across by step {
        var farthest: Depth = 0
        for y in top..min(top + 2 * step, pyramid.down) {
          for x in left..min(left + 2 * step, pyramid.across) {
            farthest = max(farthest, pyramid.depths[pyramid.index(cell_level, x, y)])
          }
        }

        (x, y, size) = (u32(left << cell_bits), u32(top << cell_bits), u32((1 << level) - 1))
        expect pyramid.farthest(x, y, size, 0) == farthest
      }
    }
  }
}

test "clearing forgets every change" (width: Extent, height: Extent, changes: List<Change>) {
  var pyramid = pyramid_after(width, height, changes)
  pyramid.clear()
  expect pyramid == Pyramid(width, height)
}
