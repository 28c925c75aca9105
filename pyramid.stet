// The farthest guaranteed depth in each square of the screen, at every scale. Most boxes and
// blockers are well behind the walls, and this settles them without looking at a tile.
import ./polygon { max_side }
import ./tile { Depth, far_depth }

pub const cell_side = 16

// Positions here are in 128ths of a pixel, so a cell is 2^11 wide.
const cell_bits = 11

// Level `n` has a window at each multiple of 2^n across and down, that's twice that wide. As they
// overlap by half, any rectangle that's under 2^n wide lies inside a single one. The lowest windows
// are two cells wide, and the level below them holds the cells themselves.
const cell_level = cell_bits - 1

type Level = Int where 0 <= it <= 32
pub type Count = Int where 1 <= it <= max_side / cell_side
type Stride = Int where 0 <= it <= max_side / cell_side + 2
type Start = Int where 0 <= it <= 1 << 27

type Position = Int where 0 <= it <= max_side / cell_side

// The cells in columns `left..right` of rows `top..bottom`, which the windows may not know about.
data Stale { left: Position, top: Position, right: Position, bottom: Position }

const none_stale = Stale {
  left: max_side / cell_side,
  top: max_side / cell_side,
  right: 0,
  bottom: 0,
}

// The screen is `across` by `down` cells. `depths` begins with a 0, and then has each level's rows.
// Those are padded with zeros, both at the right and by two more rows. Level `top` has just one
// window, which the higher ones share.
pub type Pyramid {
  pub readonly across: Count,
  pub readonly down: Count,
  top: Level,
  starts: [Start; 33],
  strides: [Stride; 33],
  depths: List<Depth>,
  stale: Stale = none_stale,
}
  claim @stale.right <= @across, @stale.bottom <= @down
  claim every level in cell_level..=32 {
    @strides[level] == stride_of(@across, level)
      and @starts[level] + room_for(@across, @down, level) <= @depths.size
  }

// How many windows a level has along a side of so many cells.
inline fn windows_along(cells: Count, level: Level) -> Count {
  ((cells - 1) >> max(level - cell_bits, 0)) + 1
}

// A row has room for `join` to read past its end.
fn stride_of(across: Count, level: Level) -> Stride {
  (windows_along(across, level) + 15) / 16 * 16 + 2
}

fn room_for(across: Count, down: Count, level: Level) -> Size {
  stride_of(across, level) * (windows_along(down, level) + 2)
}

pub fn Pyramid.new(across: Count, down: Count) -> Pyramid {
  claim result.across == across, result.down == down

  var starts: [Start; 33] = [0; 33], strides: [Stride; 33] = [0; 33], size = 1, top = cell_bits
  for level in cell_level..33 {
    strides[level] = stride_of(across, level)
    if level > cell_bits
        and windows_along(across, level - 1) == 1
        and windows_along(down, level - 1) == 1 {
      starts[level] = starts[level - 1]
    } else {
      (starts[level], top) = (size, level)
      size += room_for(across, down, level)
    }
  }

  var pyramid = Pyramid { across, down, top, starts, strides, depths: List.filled(size, 0) }
  pyramid.clear()
  pyramid
}

// Where a row of a level starts in `depths`.
inline fn Pyramid.row(self, level: Level, y: Size) -> Size {
  proved require level >= cell_level, y < windows_along(@down, level) + 2

  claim result + @strides[level] <= @depths.size

  @starts[level] + y * @strides[level]
}

pub simd fn Pyramid.clear(edit self) {
  @stale = none_stale
  for level in cell_level..=@top {
    for y in 0..windows_along(@down, level) {
      row = @row(level, y)
      @depths[row..row + windows_along(@across, level)].fill(far_depth)
    }
  }
}

// Sets the two cells of each block in a range of a band. The windows are then out of date, though
// still cautious, until `spread` is called.
pub inline fn Pyramid.set_band(
  edit self,
  from: Size,
  to: Size,
  y: Size,
  cells_of: fn(Size) -> (Depth, Depth),
) {
  proved require from < to, 2 * to <= @across, y < @down

  row = @row(cell_level, y)
  var changes: i32 = 0
  for column in from..to {
    (left, right) = cells_of(column)
    at = row + 2 * column
    changes |= (@depths[at] ^ left) | (@depths[at + 1] ^ right)
    (@depths[at], @depths[at + 1]) = (left, right)
  }

  if changes == 0 { return }
  @stale = Stale {
    left: min(@stale.left, 2 * from),
    top: min(@stale.top, y),
    right: max(@stale.right, 2 * to),
    bottom: max(@stale.bottom, y + 1),
  }
}

// Brings the windows up to date.
pub simd fn Pyramid.spread(edit self) {
  stale = replace(edit @stale, none_stale)
  if stale.right == 0 or stale.bottom == 0 { return }

  // A window reaches into the next one's cells, so the change spreads left and up by one at each
  // level.
  for level in cell_bits..=@top {
    (from, to) = (windows_before(stale.left, level), windows_along(stale.right, level))
    for y in windows_before(stale.top, level)..windows_along(stale.bottom, level) {
      for group in from / 8..(to + 7) / 8 {
        if level == cell_bits {
          @join<8>(level, 8 * group, y)
        } else {
          @join<16>(level, 8 * group, y)
        }
      }
    }
  }
}

// How many of a level's windows end before a cell.
inline fn windows_before(cell: Position, level: Level) -> Size {
  max((cell >> max(level - cell_bits, 0)) - 1, 0)
}

// Works out eight windows from `n` columns of the level below. That's 8 cells, or 16 windows of
// which every other one is used.
inline fn Pyramid.join<n>(edit self, level: Level, x: Size, y: Size) {
  proved require level >= cell_bits, n == if level == cell_bits { 8 } else { 16 }
  proved require x % 8 == 0, x < windows_along(@across, level), y < windows_along(@down, level)

  step = n / 8
  upper = @depths[@row(level - 1, step * y) + step * x..][..n + step]
  lower = @depths[@row(level - 1, step * y + step) + step * x..][..n + step]
  var farthest: [Depth; n] = [0; n]
  for k in 0..n {
    farthest[k] = max(max(upper[k], upper[k + step]), max(lower[k], lower[k + step]))
  }

  edit windows = @depths[@row(level, y) + x..][..8]
  for k in 0..8 { windows[k] = farthest[step * k] }
}

// A bit for each of eight cells, from (x, y) to the right, that reaches `depth`. Those past the end
// of the row mean nothing.
pub inline fn Pyramid.open_cells(self, x: Size, y: Size, depth: Depth) -> u8 {
  proved require x < @across, y < @down

  cells = @depths[@row(cell_level, y) + x..][..8]
  var open: u8 = 0
  for k in 0..8 {
    open |= if depth <= cells[k] { u8(1) << k } else { 0 }
  }

  open
}

// Narrows a range of a band's blocks, by dropping four at a time from each end while none of their
// cells is beyond `depth`.
pub inline fn Pyramid.columns_beyond(
  self,
  from: Size,
  to: Size,
  y: Size,
  depth: Depth,
) -> (Size, Size) {
  proved require from < to, 2 * to <= @across, y < @down

  claim result.1 <= to

  if depth == far_depth { return (to, to) }

  var first = from, last = from + (to - from - 1) / 4 * 4
  while first <= last and @open_cells(2 * first, y, depth + 1) == 0 { first += 4 }
  while first + 4 <= last and @open_cells(2 * last, y, depth + 1) == 0 { last -= 4 }
  (first, min(last + 4, to))
}

// A depth that no tile's guarantee is beyond, in the square of this size from (x, y). That has to
// start on the screen or at its edge, unless `outside` has a bit set. That gives 0, by a mask,
// since a branch would go the wrong way half the time.
pub inline fn Pyramid.farthest(self, x: u32, y: u32, size: u32, outside: u8) -> Depth? {
  level = (size | ((1 << cell_bits) - 1)).bit_width()
  index = @starts[level] + (Int(y) >> level) * @strides[level] + (Int(x) >> level)
  @depths.get(index & Int((u64(outside) -% 1) >> 8))
}

// The same for the pixels from (left, top) to (right, bottom). It reads four smaller windows, and
// so takes in less of what's around them.
pub inline fn Pyramid.farthest_in(self, left: Size, top: Size, right: Size, bottom: Size) -> Depth {
  proved require left <= right,
    right < cell_side * @across,
    top <= bottom,
    bottom < cell_side * @down

  // Two windows are four steps wide, so the area has to be under three. A third of a pixel is 43.
  level = max(u32(max(right - left, bottom - top) * 43).bit_width(), cell_bits)
  (x, last_x) = windows_over(left / cell_side, right / cell_side, level)
  (y, last_y) = windows_over(top / cell_side, bottom / cell_side, level)
  (upper, lower) = (@row(level, y), @row(level, last_y))
  max(
    max(@depths[upper + x], @depths[upper + last_x]),
    max(@depths[lower + x], @depths[lower + last_x]),
  )
}

// The window that starts with one cell, and the one that ends with another.
inline fn windows_over(first: Position, last: Position, level: Level) -> (Size, Size) {
  start = first >> max(level - cell_bits, 0)
  (start, max(windows_before(last, level), start))
}
