// The farthest guaranteed depth in each square of the screen, at every scale. Most boxes and
// blockers are well behind the walls, and this settles them without looking at a tile.
import ./polygon { Side, max_side }
import ./tile { Depth, far_depth }

pub const cell_side = 16

// Positions here are in 128ths of a pixel, so a cell is 2^11 wide.
const cell_bits = 11

// Level `n` has a window at each multiple of 2^n across and down, that's twice that wide. As they
// overlap by half, any rectangle that's under 2^n wide lies inside a single one. The lowest windows
// are two cells wide, and the level below them holds the cells themselves.
const cell_level = cell_bits - 1

type Level = Int where 0 <= it <= 32
type Count = Int where 1 <= it <= max_side / cell_side
type Stride = Int where 0 <= it <= max_side / cell_side + 2
type Start = Int where 0 <= it <= 1 << 27

// The cells from (left, top) to (right, bottom), which may have changed since the windows were
// made.
data Stale { left: Size, top: Size, right: Size, bottom: Size }

const none_stale = Stale { left: max_side, top: max_side, right: 0, bottom: 0 }

// `depths` begins with a 0, and then has each level's rows. Those are padded with zeros, both at
// the right and by two more rows. Level `top` has just one window, which the higher ones share.
pub type Pyramid {
  across: Count,
  down: Count,
  top: Level,
  starts: [Start; 33],
  strides: [Stride; 33],
  depths: List<Depth>,
  stale: Stale = none_stale,
}

// How many windows a level has along a side of so many cells.
inline fn windows_along(cells: Count, level: Level) -> Count {
  ((cells - 1) >> max(level - cell_bits, 0)) + 1
}

pub fn Pyramid.new(width: Side, height: Side) -> Pyramid {
  // A block is two cells wide, and the last one may hang over the screen's edge.
  (across, down) = (2 * width.ceil_div(2 * cell_side), height.ceil_div(cell_side))
  top = cell_bits + (max(across, down) - 1).bit_width()
  var starts: [Start; 33] = [0; 33], strides: [Stride; 33] = [0; 33], size = 1
  for level in cell_level..=top {
    (starts[level], strides[level]) = (size, windows_along(across, level).round_up(16) + 2)
    size += strides[level] * (windows_along(down, level) + 2)
  }

  for level in top..=32 {
    (starts[level], strides[level]) = (starts[top], strides[top])
  }

  var pyramid = Pyramid { across, down, top, starts, strides, depths: List.filled(size, 0) }
  pyramid.clear()
  pyramid
}

inline fn Pyramid.index(self, level: Level, x: Size, y: Size) -> Int {
  @starts[level] + y * @strides[level] + x
}

pub simd fn Pyramid.clear(edit self) {
  @stale = none_stale
  for level in cell_level..=@top {
    across = windows_along(@across, level)
    for y in 0..windows_along(@down, level) {
      row = @index(level, 0, y)
      @depths[row..row + across].fill(far_depth)
    }
  }
}

// Sets the two cells of each block in a range of a band. The windows are then out of date, though
// still cautious, until `spread` is called.
pub inline fn Pyramid.set_band(
  edit self,
  from: Size,
  to: Size,
  y: Size,
  cells_of: fn(Size) -> (Depth, Depth),
) {
  row = @index(cell_level, 0, y)
  var changes: i32 = 0
  for column in from..to {
    (left, right) = cells_of(column)
    at = row + 2 * column
    changes |= (@depths[at] ^ left) | (@depths[at + 1] ^ right)
    (@depths[at], @depths[at + 1]) = (left, right)
  }

  if changes == 0 { return }
  @stale = Stale {
    left: min(@stale.left, 2 * from),
    top: min(@stale.top, y),
    right: max(@stale.right, 2 * to - 1),
    bottom: max(@stale.bottom, y),
  }
}

// Brings the windows up to date.
pub simd fn Pyramid.spread(edit self) {
  if @stale.left > @stale.right { return }

  stale = replace(edit @stale, none_stale)
  var from = max(stale.left - 1, 0)
  var to = stale.right
  var first = max(stale.top - 1, 0)
  var last = stale.bottom
  for y in first..=last {
    for x in from / 8 * 8..=to by 8 { @join<8>(cell_bits, x, y) }
  }

  for level in cell_bits + 1..=@top {
    (from, to, first, last) = (max(from - 1, 0) / 2, to / 2, max(first - 1, 0) / 2, last / 2)
    for y in first..=last {
      for x in from / 8 * 8..=to by 8 { @join<16>(level, x, y) }
    }
  }
}

// Works out eight windows from `n` columns of the level below. That's 8 cells, or 16 windows of
// which every other one is used.
inline fn Pyramid.join<n>(edit self, level: Level, x: Size, y: Size) {
  step = n / 8
  upper = @depths[@index(level - 1, step * x, step * y)..][..n + step]
  lower = @depths[@index(level - 1, step * x, step * y + step)..][..n + step]
  var farthest: [Depth; n] = [0; n]
  for k in 0..n {
    farthest[k] = max(max(upper[k], upper[k + step]), max(lower[k], lower[k + step]))
  }

  edit windows = @depths[@index(level, x, y)..][..8]
  for k in 0..8 { windows[k] = farthest[step * k] }
}

// A bit for each of eight cells, from (x, y) to the right, that reaches `depth`.
pub inline fn Pyramid.open_cells(self, x: Size, y: Size, depth: Depth) -> u8 {
  cells = @depths[@index(cell_level, x, y)..][..8]
  var open: u8 = 0
  for k in 0..8 {
    open |= if depth <= cells[k] { u8(1) << k } else { 0 }
  }

  open
}

// Narrows a range of a band's blocks by dropping four at a time from each end, while
// none of their cells is beyond `depth`.
pub inline fn Pyramid.columns_beyond(
  self,
  from: Size,
  to: Size,
  y: Size,
  depth: Depth,
) -> (Size, Size) {
  if depth == far_depth { return (to, to) }

  var first = 2 * from, last = 2 * from + (2 * (to - from) - 1) / 8 * 8
  while first <= last and @open_cells(first, y, depth + 1) == 0 { first += 8 }
  while first < last and @open_cells(last, y, depth + 1) == 0 { last -= 8 }
  (first / 2, min(last / 2 + 4, to))
}

// A depth that no tile's guarantee is beyond, in the square of this size from (x, y). That has to
// start on the screen or at its edge, unless `outside` has a bit set. That gives 0, by a mask,
// since a branch would go the wrong way half the time.
pub inline fn Pyramid.farthest(self, x: u32, y: u32, size: u32, outside: u8) -> Depth? {
  level = (size | ((1 << cell_bits) - 1)).bit_width()
  index = @index(level, Int(x) >> level, Int(y) >> level)
  @depths.get(index & Int((u64(outside) -% 1) >> 8))
}

// The same for the pixels from (left, top) to (right, bottom). It reads four smaller windows, and
// so takes in less of what's around them.
pub inline fn Pyramid.farthest_in(self, left: Size, top: Size, right: Size, bottom: Size) -> Depth {
  size = (max(right - left, bottom - top) * 43) | ((1 << cell_bits) - 1)
  level = size.bit_width()
  shift = level - 7
  (x, y) = (left >> shift, top >> shift)
  (last_x, last_y) = (max((right >> shift) - 1, x), max((bottom >> shift) - 1, y))
  upper = max(@depths[@index(level, x, y)], @depths[@index(level, last_x, y)])
  max(upper, max(@depths[@index(level, x, last_y)], @depths[@index(level, last_x, last_y)]))
}
