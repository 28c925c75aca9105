import ./polygon { Linear }
import ./tile { far_depth }

// Neither side is a whole number of tiles.
const width = 70
const height = 21

type Column = i32 where 0 <= it <= width
type Row = i32 where 0 <= it <= height
type Level = i32 where 1 <= it <= 9

data Patch { columns: (Column, Column), rows: (Row, Row), depth: Level }

fn Patch.area(self) -> Rectangle {
  Rectangle {
    left: min(@columns.0, @columns.1),
    right: max(@columns.0, @columns.1),
    top: min(@rows.0, @rows.1),
    bottom: max(@rows.0, @rows.1),
  }
}

fn Rectangle.has(self, x: Int, y: Int) -> Bool { @left <= x < @right and @top <= y < @bottom }

fn Patch.polygon(self) -> Polygon {
  area = @area()
  edges = [
    Linear { per_column: 1.0, per_row: 0.0, at_origin: 0.5 - F64(area.left) },
    Linear { per_column: -1.0, per_row: 0.0, at_origin: F64(area.right) - 0.5 },
    Linear { per_column: 0.0, per_row: 1.0, at_origin: 0.5 - F64(area.top) },
    Linear { per_column: 0.0, per_row: -1.0, at_origin: F64(area.bottom) - 0.5 },
  ]

  depth = Linear { per_column: 0.0, per_row: 0.0, at_origin: F64(@depth) - 0.5 }
  Polygon { edges, depth, farthest: F64(far_depth), top: area.top, bottom: area.bottom }
}

fn grid_of(patches: [Patch]) -> Grid {
  var grid = Grid(width, height)
  for patch in patches { grid.draw(patch.polygon()) }
  grid.settle()
  grid
}

test "a lone blocker hides exactly its own pixels" (patch: Patch) {
  grid = grid_of([patch])
  for y in 0..height {
    for x in 0..width {
      expect grid.depth_at(x, y) == if patch.area().has(x, y) { patch.depth } else { far_depth }
    }
  }
}

test "no pixel is blocked nearer than its nearest blocker" (patches: List<Patch>) {
  grid = grid_of(patches)
  areas = patches.map(patch => patch.area())
  for y in 0..height {
    for x in 0..width {
      var nearest: i32 = far_depth
      for i, area in areas {
        if area.has(x, y) { nearest = min(nearest, patches[i].depth) }
      }

      expect grid.depth_at(x, y) >= nearest
    }
  }
}

test "an area is open exactly if one of its pixels is" (patches: List<Patch>, probe: Patch) {
  grid = grid_of(patches)
  area = probe.area()
  var is_open = false
  for y in area.top..area.bottom {
    for x in area.left..area.right { is_open |= probe.depth <= grid.depth_at(x, y) }
  }

  expect grid.is_open(area, probe.depth) == is_open
}

test "tiles that hang over the screen's edge still fill, and clearing empties them" {
  var grid = grid_of([
    Patch { columns: (0, 67), rows: (0, height), depth: 3 },
    Patch { columns: (67, width), rows: (0, height), depth: 5 },
  ])

  expect grid.guaranteed_depth(width - 1, height - 1) == 5
  grid.clear()
  expect every y in 0..height {
    every x in 0..width { grid.depth_at(x, y) == far_depth }
  }
}

fn merged(ours: [Patch], theirs: [Patch]) -> Grid {
  var grid = grid_of(ours)
  grid.merge(grid_of(theirs))
  grid
}

// A blocker over some columns of the top row of tiles.
fn columns(left: Column, right: Column, depth: Level) -> Patch {
  Patch { columns: (left, right), rows: (0, 4), depth }
}

test "a merge keeps the nearer guarantee, and makes up no depth" (
  ours: List<Patch>,
  theirs: List<Patch>,
) {
  (first, second, both) = (grid_of(ours), grid_of(theirs), merged(ours, theirs))
  for y in 0..height {
    for x in 0..width {
      expect both.depth_at(x, y) >= min(first.depth_at(x, y), second.depth_at(x, y))
      expect both.guaranteed_depth(x, y)
        <= min(first.guaranteed_depth(x, y), second.guaranteed_depth(x, y))
    }
  }
}

test "two grids' halves of a tile fill it, even at the screen's edge" {
  (left, middle, right) = each((i32(0), i32(3), i32(8)), (64, 67, width))
  (near, far) = ([columns(left, middle, 3)], [columns(middle, right, 5)])
  grid = if each(false, true) { merged(near, far) } else { merged(far, near) }
  expect grid.guaranteed_depth(left, 0) == 5 and grid.depth_at(left, 0) == 3
}

test "a mask that's behind the other grid's guarantee doesn't hold back the other's mask" {
  (behind, ahead) = ([columns(0, 2, 6)], [columns(0, 8, 5), columns(4, 6, 4)])
  grid = if each(false, true) { merged(behind, ahead) } else { merged(ahead, behind) }
  expect grid.depth_at(0, 0) == 5 and grid.depth_at(4, 0) == 4
}

// A stale pyramid would give the same answers, but slowly.
test "the pyramid knows of a merge at once" (ours: List<Patch>, theirs: List<Patch>) {
  grid = merged(ours, theirs)
  var settled = copy grid
  for band in 0..bands_down(height) { settled.summarize(0, blocks_across(width), band) }
  settled.settle()
  expect grid.pyramid == settled.pyramid
}
