// Why no window is ever nearer than a cell that it takes in.
part of pyramid

// What's stored for a window, or at `cell_level` for a cell.
spec fn stored(layout: Layout, depths: [Depth], level: Level, x: Int, y: Int) -> Int {
  depths.get(layout.starts[level] + y * layout.strides[level] + x) else 0
}

spec fn takes_in(level: Level, window: Int, cell: Int) -> Bool {
  window <= window_of(cell, level) <= window + 1
}

// None of a window's cells is beyond `depth`.
spec fn covers_cells(
  layout: Layout,
  depths: [Depth],
  level: Level,
  x: Int,
  y: Int,
  depth: Int,
) -> Bool {
  every row in 0..layout.down {
    every column in 0..layout.across {
      if takes_in(level, x, column) and takes_in(level, y, row) {
        stored(layout, depths, cell_level, column, row) <= depth
      }
    }
  }
}

spec fn are_windows_cautious(layout: Layout, depths: [Depth]) -> Bool {
  every level in cell_bits..=layout.top {
    every y in 0..windows_along(layout.down, level) {
      every x in 0..windows_along(layout.across, level) {
        covers_cells(layout, depths, level, x, y, stored(layout, depths, level, x, y))
      }
    }
  }
}

spec fn are_rows_far(layout: Layout, depths: [Depth], level: Level, rows: Int) -> Bool {
  every y in 0..rows {
    every x in 0..windows_along(layout.across, level) {
      stored(layout, depths, level, x, y) == far_depth
    }
  }
}

spec fn differs_only_in_row(
  layout: Layout,
  before: [Depth],
  after: [Depth],
  level: Level,
  y: Int,
) -> Bool {
  every other in cell_level..=layout.top {
    every row in 0..windows_along(layout.down, other) {
      every x in 0..windows_along(layout.across, other) {
        if other != level or row != y {
          stored(layout, after, other, x, row) == stored(layout, before, other, x, row)
        }
      }
    }
  }
}

proof fn other_rows_are_kept(
  layout: Layout,
  before: [Depth],
  after: [Depth],
  level: Level,
  y: Size,
) {
  require cell_level <= level <= layout.top, y < windows_along(layout.down, level)
  require before.size == layout.size, after.size == layout.size
  require every i in 0..after.size {
    0 <= i - layout.row(level, y) < layout.strides[level] or after[i] == before[i]
  }

  claim differs_only_in_row(layout, before, after, level, y)

  // Every other row lies outside the places that changed.
  prove every other in cell_level..=layout.top {
    every row in 0..windows_along(layout.down, other) {
      every x in 0..windows_along(layout.across, other) {
        if other != level or row != y {
          stored(layout, after, other, x, row) == stored(layout, before, other, x, row)
        }
      }
    }
  } by {
    rows_are_apart(layout, level, y, other, row)
  }
}

proof fn cells_may_come_nearer(layout: Layout, before: [Depth], after: [Depth]) {
  require are_windows_cautious(layout, before)
  require every level in cell_bits..=layout.top {
    every y in 0..windows_along(layout.down, level) {
      every x in 0..windows_along(layout.across, level) {
        stored(layout, after, level, x, y) == stored(layout, before, level, x, y)
      }
    }
  }

  require every y in 0..layout.down {
    every x in 0..layout.across {
      stored(layout, after, cell_level, x, y) <= stored(layout, before, cell_level, x, y)
    }
  }

  claim are_windows_cautious(layout, after)
}

// The farthest of the four cells or windows that make up a window.
spec fn joined(layout: Layout, depths: [Depth], level: Level, x: Int, y: Int) -> Int {
  require level >= cell_bits

  step = if level == cell_bits { 1 } else { 2 }
  (left, top) = (step * x, step * y)
  max(
    max(
      stored(layout, depths, level - 1, left, top),
      stored(layout, depths, level - 1, left + step, top),
    ),
    max(
      stored(layout, depths, level - 1, left, top + step),
      stored(layout, depths, level - 1, left + step, top + step),
    ),
  )
}

proof fn window_halves(cell: Int, cells: Count, level: Level) {
  require level > cell_bits, 0 <= cell < cells

  claim window_of(cell, level) == window_of(cell, level - 1) / 2
  claim 0 <= window_of(cell, level - 1) < windows_along(cells, level - 1)
}

proof fn joined_covers_cells(layout: Layout, depths: [Depth], level: Level, x: Size, y: Size) {
  require are_windows_cautious(layout, depths), cell_bits <= level <= layout.top

  claim covers_cells(layout, depths, level, x, y, joined(layout, depths, level, x, y))

  if level > cell_bits {
    prove every row in 0..layout.down {
      every column in 0..layout.across {
        if takes_in(level, x, column) and takes_in(level, y, row) {
          stored(layout, depths, cell_level, column, row) <= joined(layout, depths, level, x, y)
        }
      }
    } by {
      window_halves(column, layout.across, level)
      window_halves(row, layout.down, level)
      (left, top) = (2 * window_of(column, level), 2 * window_of(row, level))
      prove covers_cells(
        layout,
        depths,
        level - 1,
        left,
        top,
        stored(layout, depths, level - 1, left, top),
      )
    }
  }
}

proof fn windows_may_be_joined(
  layout: Layout,
  before: [Depth],
  after: [Depth],
  level: Level,
  y: Size,
) {
  require are_windows_cautious(layout, before), cell_bits <= level <= layout.top
  require differs_only_in_row(layout, before, after, level, y)
  require every x in 0..windows_along(layout.across, level) {
    stored(layout, after, level, x, y) == stored(layout, before, level, x, y)
      or stored(layout, after, level, x, y) == joined(layout, before, level, x, y)
  }

  claim are_windows_cautious(layout, after)

  prove every x in 0..windows_along(layout.across, level) {
    covers_cells(layout, before, level, x, y, joined(layout, before, level, x, y))
  } by {
    joined_covers_cells(layout, before, level, x, y)
  }
}

// This includes the levels above the top one, which share its window.
proof fn window_is_cautious(layout: Layout, depths: [Depth], level: Level, x: Size, y: Size) {
  require are_windows_cautious(layout, depths), level >= cell_bits
  require x < windows_along(layout.across, level), y < windows_along(layout.down, level)

  claim covers_cells(layout, depths, level, x, y, stored(layout, depths, level, x, y))

  if level > layout.top {
    prove covers_cells(layout, depths, layout.top, 0, 0, stored(layout, depths, layout.top, 0, 0))
  }
}

proof fn one_window_spans(level: Level, start: u32, size: u32, cells: Count) {
  require level >= cell_bits, size < 1 << level

  claim every cell in 0..cells {
    if start >> cell_bits <= cell <= (Int(start) + size) >> cell_bits {
      takes_in(level, Int(start) >> level, cell)
        and Int(start) >> level < windows_along(cells, level)
    }
  }
}

proof fn one_window_is_enough(
  layout: Layout,
  depths: [Depth],
  level: Level,
  x: u32,
  y: u32,
  size: u32,
) {
  require are_windows_cautious(layout, depths), level >= cell_bits, size < 1 << level

  claim every row in 0..layout.down {
    every column in 0..layout.across {
      if x >> cell_bits <= column <= (Int(x) + size) >> cell_bits
          and y >> cell_bits <= row <= (Int(y) + size) >> cell_bits {
        stored(layout, depths, cell_level, column, row)
          <= stored(layout, depths, level, Int(x) >> level, Int(y) >> level)
      }
    }
  }

  one_window_spans(level, x, size, layout.across)
  one_window_spans(level, y, size, layout.down)
  if Int(x) >> level < windows_along(layout.across, level)
      and Int(y) >> level < windows_along(layout.down, level) {
    window_is_cautious(layout, depths, level, Int(x) >> level, Int(y) >> level)
  }
}

proof fn two_windows_span(level: Level, first: Size, last: Size) {
  require level >= cell_bits, first <= last < max_side, (last - first) * 43 < 1 << level

  spec windows = windows_over(first / cell_side, last / cell_side, level)

  claim every cell in first / cell_side..=last / cell_side {
    takes_in(level, windows.0, cell) or takes_in(level, windows.1, cell)
  }

  // The area is under three steps wide, so it reaches into at most four.
  prove window_of(last / cell_side, level) <= window_of(first / cell_side, level) + 3
}
