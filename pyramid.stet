// The farthest guaranteed depth in each square of the screen, at every scale. Most boxes and
// blockers are well behind the walls, and this settles them without looking at a tile.
part proofs/pyramid

import ./layout {
  Count, Layout, Level, Position, cell_bits, cell_level, cell_side, rows_are_apart, window_of,
  windows_along, windows_before, windows_over,
}
import ./screen { max_side }
import ./tile { Depth, far_depth }

// The cells in columns `left..right` of rows `top..bottom`, which the windows may not know about.
data Stale { left: Position, top: Position, right: Position, bottom: Position }

const none_stale = Stale {
  left: max_side / cell_side,
  top: max_side / cell_side,
  right: 0,
  bottom: 0,
}

// The layout's spare place and its padding hold 0.
pub type Pyramid { pub readonly layout: Layout, depths: List<Depth>, stale: Stale = none_stale }
  claim @depths.size == @layout.size, @stale.right <= @layout.across, @stale.bottom <= @layout.down
  // No window is nearer than a cell that it takes in, even while it's stale.
  claim are_windows_cautious(@layout, @depths)

// The depth of the cell in column x and row y.
pub spec fn Pyramid.cell(self, x: Int, y: Int) -> Int { stored(@layout, @depths, cell_level, x, y) }

// No cell is beyond `depth` in the columns from `left` to `right` of the rows from `top` to
// `bottom`.
pub spec fn Pyramid.is_within(
  self,
  left: Int,
  top: Int,
  right: Int,
  bottom: Int,
  depth: Int,
) -> Bool {
  every y in 0..@layout.down {
    every x in 0..@layout.across {
      if left <= x <= right and top <= y <= bottom { @cell(x, y) <= depth }
    }
  }
}

pub spec fn Pyramid.is_clear(self) -> Bool {
  every y in 0..@layout.down {
    every x in 0..@layout.across { @cell(x, y) == far_depth }
  }
}

pub spec fn Pyramid.has_same_cells(self, other: Pyramid) -> Bool {
  @layout == other.layout and every y in 0..@layout.down {
    every x in 0..@layout.across { @cell(x, y) == other.cell(x, y) }
  }
}

pub fn Pyramid.new(across: Count, down: Count) -> Pyramid {
  claim result.layout.across == across, result.layout.down == down, result.is_clear()

  layout = Layout(across, down)
  var pyramid = Pyramid { layout, depths: List.filled(layout.size, 0) }
  pyramid.clear()
  pyramid
}

pub simd fn Pyramid.clear(edit self) {
  claim @layout == old @layout, @is_clear()

  @stale = none_stale
  for level in cell_level..@layout.top + 1 {
    invariant every done in cell_level..level {
      are_rows_far(@layout, @depths, done, windows_along(@layout.down, done))
    }

    for y in 0..windows_along(@layout.down, level) {
      row = @layout.row(level, y)
      @depths[row..row + windows_along(@layout.across, level)].fill(far_depth)
    }
  }
}

// Offers depths to the two cells of each block in a range of a band, and each cell keeps the
// nearer. The windows are then out of date, though still cautious, until `spread` is called.
pub inline fn Pyramid.bring_nearer(
  edit self,
  from: Size,
  to: Size,
  y: Size,
  cells_of: fn(Size) -> (Depth, Depth),
) {
  proved require from < to, 2 * to <= @layout.across, y < @layout.down

  claim @layout == old @layout
  claim every band in 0..@layout.down {
    every x in 0..@layout.across {
      @cell(x, band)
        == if band != y or x < 2 * from or x >= 2 * to {
          (old self).cell(x, band)
        } else if x % 2 == 0 {
          min(cells_of(x / 2).0, (old self).cell(x, band))
        } else {
          min(cells_of(x / 2).1, (old self).cell(x, band))
        }
    }
  }

  spec before = @depths
  row = @layout.row(cell_level, y)
  var changes: i32 = 0
  for column in from..to {
    invariant @depths.size == before.size
    invariant every i in 0..before.size {
      if i < row + 2 * from or i >= row + 2 * column { @depths[i] == before[i] }
    }

    invariant every x in 2 * from..2 * column {
      @depths[row + x]
        == min(before[row + x], if x % 2 == 0 { cells_of(x / 2).0 } else { cells_of(x / 2).1 })
    }

    changes |= bring_pair_nearer(edit @depths, row + 2 * column, cells_of(column))
  }

  proof other_rows_are_kept(@layout, before, @depths, cell_level, y)
  proof cells_may_come_nearer(@layout, before, @depths)
  if changes == 0 { return }
  @stale = Stale {
    left: min(@stale.left, 2 * from),
    top: min(@stale.top, y),
    right: max(@stale.right, 2 * to),
    bottom: max(@stale.bottom, y + 1),
  }
}

// Returns the bits that changed. This is apart from `bring_nearer` because claims can't remove a
// guard from a function that takes a closure, in a package where a trait has claims.
inline fn bring_pair_nearer(edit depths: List<Depth>, at: Size, pair: (Depth, Depth)) -> i32 {
  proved require at + 1 < depths.size

  nearer = (min(depths[at], pair.0), min(depths[at + 1], pair.1))
  changes = (depths[at] ^ nearer.0) | (depths[at + 1] ^ nearer.1)
  (depths[at], depths[at + 1]) = nearer
  changes
}

// Brings the windows up to date.
pub simd fn Pyramid.spread(edit self) {
  claim @has_same_cells(old self)

  stale = replace(edit @stale, none_stale)
  if stale.right == 0 or stale.bottom == 0 { return }

  // A window reaches into the next one's cells, so the change spreads left and up by one at each
  // level.
  for level in cell_bits..=@layout.top {
    (from, to) = (windows_before(stale.left, level), windows_along(stale.right, level))
    for y in windows_before(stale.top, level)..windows_along(stale.bottom, level) {
      for group in from / 8..(to + 7) / 8 {
        if level == cell_bits {
          @join<8>(level, 8 * group, y)
        } else {
          @join<16>(level, 8 * group, y)
        }
      }
    }
  }
}

// Works out eight windows from `n` columns of the level below. That's 8 cells, or 16 windows of
// which every other one is used.
inline fn Pyramid.join<n>(edit self, level: Level, x: Size, y: Size) {
  // These can't use `windows_along`, for the reason that's given at `window_of`.
  proved require level >= cell_bits, n == if level == cell_bits { 8 } else { 16 }
  proved require x % 8 == 0,
    x <= window_of(@layout.across - 1, level),
    y <= window_of(@layout.down - 1, level)
  proved require level <= @layout.top

  claim @has_same_cells(old self), @stale == old @stale

  spec before = @depths
  step = n / 8
  upper = @depths[@layout.row(level - 1, step * y) + step * x..][..n + step]
  lower = @depths[@layout.row(level - 1, step * y + step) + step * x..][..n + step]
  var farthest: [Depth; n] = [0; n]
  for k in 0..n {
    farthest[k] = max(max(upper[k], upper[k + step]), max(lower[k], lower[k + step]))
  }

  edit windows = @depths[@layout.row(level, y) + x..][..8]
  for k in 0..8 { windows[k] = farthest[step * k] }
  proof other_rows_are_kept(@layout, before, @depths, level, y)
  prove every at in 0..windows_along(@layout.across, level) {
    stored(@layout, @depths, level, at, y)
      == if x <= at < x + 8 {
        joined(@layout, before, level, at, y)
      } else {
        stored(@layout, before, level, at, y)
      }
  }

  proof windows_may_be_joined(@layout, before, @depths, level, y)
}

// A bit for each of eight cells, from (x, y) to the right, that reaches `depth`. Those past the end
// of the row mean nothing.
pub inline fn Pyramid.open_cells(self, x: Size, y: Size, depth: Depth) -> u8 {
  proved require x < @layout.across, y < @layout.down

  claim every k in 0..8 {
    if x + k < @layout.across { has_bit(result, k) == (depth <= @cell(x + k, y)) }
  }

  cells = @depths[@layout.row(cell_level, y) + x..][..8]
  var open: u8 = 0
  for k in 0..8 {
    open |= if depth <= cells[k] { u8(1) << k } else { 0 }
  }

  open
}

// Narrows a range of a band's blocks, by dropping four at a time from each end while none of their
// cells is beyond `depth`.
pub inline fn Pyramid.columns_beyond(
  self,
  from: Size,
  to: Size,
  y: Size,
  depth: Depth,
) -> (Size, Size) {
  proved require from < to, 2 * to <= @layout.across, y < @layout.down

  claim result.1 <= to

  if depth == far_depth { return (to, to) }

  var first = from, last = from + (to - from - 1) / 4 * 4
  while first <= last and @open_cells(2 * first, y, depth + 1) == 0 { first += 4 }
  while first + 4 <= last and @open_cells(2 * last, y, depth + 1) == 0 { last -= 4 }
  (first, min(last + 4, to))
}

// A depth that no tile's guarantee is beyond, in the square of this size from (x, y). That has to
// start on the screen or at its edge, unless `outside` has a bit set. That gives 0, by a mask,
// since a branch would go the wrong way half the time.
pub inline fn Pyramid.farthest(self, x: u32, y: u32, size: u32, outside: u8) -> Depth? {
  claim if outside == 0 and result is some(depth) {
    @is_within(
      x >> cell_bits,
      y >> cell_bits,
      (Int(x) + size) >> cell_bits,
      (Int(y) + size) >> cell_bits,
      depth,
    )
  }

  level = (size | ((1 << cell_bits) - 1)).bit_width()
  proof one_window_is_enough(@layout, @depths, level, x, y, size)
  index = @layout.starts[level] + (Int(y) >> level) * @layout.strides[level] + (Int(x) >> level)
  mask = Int((u64(outside) -% 1) >> 8)
  prove if outside == 0 { index & mask == index } by bits
  @depths.get(index & mask)
}

// The same for the pixels from (left, top) to (right, bottom). It reads four smaller windows, and
// so takes in less of what's around them.
pub inline fn Pyramid.farthest_in(self, left: Size, top: Size, right: Size, bottom: Size) -> Depth {
  proved require left <= right,
    right < cell_side * @layout.across,
    top <= bottom,
    bottom < cell_side * @layout.down

  claim @is_within(left / cell_side, top / cell_side, right / cell_side, bottom / cell_side, result)

  // Two windows are four steps wide, so the area has to be under three. A third of a pixel is 43.
  level = max(u32(max(right - left, bottom - top) * 43).bit_width(), cell_bits)
  (x, last_x) = windows_over(left / cell_side, right / cell_side, level)
  (y, last_y) = windows_over(top / cell_side, bottom / cell_side, level)
  proof {
    two_windows_span(level, left, right)
    two_windows_span(level, top, bottom)
    window_is_cautious(@layout, @depths, level, x, y)
    window_is_cautious(@layout, @depths, level, last_x, y)
    window_is_cautious(@layout, @depths, level, x, last_y)
    window_is_cautious(@layout, @depths, level, last_x, last_y)
  }

  (upper, lower) = (@layout.row(level, y), @layout.row(level, last_y))
  max(
    max(@depths[upper + x], @depths[upper + last_x]),
    max(@depths[lower + x], @depths[lower + last_x]),
  )
}
