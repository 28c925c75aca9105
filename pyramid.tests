type Extent = Int where 1 <= it <= 300

data Change { x: u8, y: u8, depth: Depth }

fn Pyramid.at(self, x: Int, y: Int, level: Int) -> Depth {
  @cells[((@first_row + y) >> level) * @stride + (x >> level)]
}

// Every cell of level 0 is set to 1, and then the changes are made one at a time.
fn pyramid_after(width: Extent, height: Extent, changes: [Change]) -> Pyramid {
  var pyramid = Pyramid(width, height)
  for y in 0..pyramid.down {
    for x in 0..pyramid.across { pyramid.set(x, y, 1) }
  }

  pyramid.spread(0, 0, pyramid.across - 1, pyramid.down - 1)
  for change in changes {
    (x, y) = (Int(change.x) % pyramid.across, Int(change.y) % pyramid.down)
    pyramid.set(x, y, change.depth)
    pyramid.spread(x, y, x, y)
  }

  pyramid
}

test "each cell holds the farthest of those under it" (
  width: Extent,
  height: Extent,
  changes: List<Change>,
) {
  pyramid = pyramid_after(width, height, changes)
  for level in 0..pyramid.first_row.bit_width() {
    var farthest = Map<(Int, Int), Depth>()
    for y in 0..pyramid.down {
      for x in 0..pyramid.across {
        edit depth = farthest.get_or_insert((x >> level, y >> level), 0)
        depth = max(depth, pyramid.at(x, y, 0))
      }
    }

    for (x, y), depth in farthest { expect pyramid.at(x << level, y << level, level) == depth }
  }
}

test "clearing forgets every change" (width: Extent, height: Extent, changes: List<Change>) {
  var pyramid = pyramid_after(width, height, changes)
  pyramid.clear()
  expect pyramid == Pyramid(width, height)
}
