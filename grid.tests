import ./polygon { Linear }
import ./tile { far_depth }

// Neither side is a whole number of tiles.
const width = 70
const height = 21

type Column = i32 where 0 <= it <= width
type Row = i32 where 0 <= it <= height
type Level = i32 where 1 <= it <= 9

data Patch { columns: (Column, Column), rows: (Row, Row), depth: Level }

fn Patch.area(self) -> Rectangle {
  Rectangle {
    left: min(@columns.0, @columns.1),
    right: max(@columns.0, @columns.1),
    top: min(@rows.0, @rows.1),
    bottom: max(@rows.0, @rows.1),
  }
}

fn Rectangle.has(self, x: Int, y: Int) -> Bool { @left <= x < @right and @top <= y < @bottom }

fn Patch.polygon(self) -> Polygon {
  area = @area()
  edges = [
    Linear { per_column: 1.0, per_row: 0.0, at_origin: 0.5 - F64(area.left) },
    Linear { per_column: -1.0, per_row: 0.0, at_origin: F64(area.right) - 0.5 },
    Linear { per_column: 0.0, per_row: 1.0, at_origin: 0.5 - F64(area.top) },
    Linear { per_column: 0.0, per_row: -1.0, at_origin: F64(area.bottom) - 0.5 },
  ]

  depth = Linear { per_column: 0.0, per_row: 0.0, at_origin: F64(@depth) - 0.5 }
  Polygon { edges, depth, farthest: F64(far_depth), top: area.top, bottom: area.bottom }
}

fn grid_of(patches: [Patch]) -> Grid {
  var grid = Grid(width, height)
  for patch in patches { grid.draw(patch.polygon()) }
  grid.settle()
  grid
}

test "a lone blocker hides exactly its own pixels" (patch: Patch) {
  grid = grid_of([patch])
  for y in 0..height {
    for x in 0..width {
      expect grid.depth_at(x, y) == if patch.area().has(x, y) { patch.depth } else { far_depth }
    }
  }
}

test "no pixel is blocked nearer than its nearest blocker" (patches: List<Patch>) {
  grid = grid_of(patches)
  areas = patches.map(patch => patch.area())
  for y in 0..height {
    for x in 0..width {
      var nearest: i32 = far_depth
      for i, area in areas {
        if area.has(x, y) { nearest = min(nearest, patches[i].depth) }
      }

      expect grid.depth_at(x, y) >= nearest
    }
  }
}

test "an area is open exactly if one of its pixels is" (patches: List<Patch>, probe: Patch) {
  grid = grid_of(patches)
  area = probe.area()
  var is_open = false
  for y in area.top..area.bottom {
    for x in area.left..area.right { is_open |= probe.depth <= grid.depth_at(x, y) }
  }

  expect grid.is_open(area, probe.depth) == is_open
}

test "tiles that hang over the screen's edge still fill, and clearing empties them" {
  var grid = grid_of([
    Patch { columns: (0, 67), rows: (0, height), depth: 3 },
    Patch { columns: (67, width), rows: (0, height), depth: 5 },
  ])

  expect grid.guaranteed_depth(width - 1, height - 1) == 5
  grid.clear()
  expect every y in 0..height {
    every x in 0..width { grid.depth_at(x, y) == far_depth }
  }
}
