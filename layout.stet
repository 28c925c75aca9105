// Says which cells each of a pyramid's windows takes in, and where it's stored.
import ./screen { max_side }

pub const cell_side = 16

// Positions here are in 128ths of a pixel, so a cell is 2^11 wide.
pub const cell_bits = 11

// Level `n` has a window at each multiple of 2^n across and down, that's twice that wide. As they
// overlap by half, any rectangle that's under 2^n wide lies inside a single one. The lowest windows
// are two cells wide, and the level below them holds the cells themselves.
pub const cell_level = cell_bits - 1

pub type Level = Int where 0 <= it <= 32
pub type Count = Int where 1 <= it <= max_side / cell_side
pub type Position = Int where 0 <= it <= max_side / cell_side
type Stride = Int where 0 <= it <= max_side / cell_side + 2
type Start = Int where 0 <= it <= 1 << 27

// The screen is `across` by `down` cells. The `size` places begin with a spare one, and then have
// each level's rows. Those are padded, both at the right and by two more rows. Level `top` has just
// one window, which the higher ones share.
pub type Layout {
  pub readonly across: Count,
  pub readonly down: Count,
  pub readonly top: Level,
  pub readonly size: Size,
  pub readonly starts: [Start; 33],
  pub readonly strides: [Stride; 33],
}
  claim @top >= cell_bits
  claim every level in cell_level..=32 {
    @strides[level] == stride_of(@across, level)
      and @starts[level] + room_for(@across, @down, level) <= @size
  }
  claim every upper in cell_level..=@top {
    every lower in cell_level..upper {
      @starts[lower] + room_for(@across, @down, lower) <= @starts[upper]
    }
  }
  claim every level in @top..=32 {
    @starts[level] == @starts[@top]
      and windows_along(@across, level) == 1
      and windows_along(@down, level) == 1
  }

// The last of a level's windows that starts at or before a cell.
inline fn window_at(cell: Position, level: Level) -> Position { cell >> max(level - cell_bits, 0) }

// The same for claims, which keep their own copy so that they can check the code's. A
// `proved require` has to use this one, since calling ordinary code there would keep a game that
// says `must not panic` from being released.
pub spec fn window_of(cell: Int, level: Level) -> Int { cell >> max(level - cell_bits, 0) }

// How many windows a level has along a side of so many cells.
pub inline fn windows_along(cells: Count, level: Level) -> Count { window_at(cells - 1, level) + 1 }

// How many of a level's windows end before a cell.
pub inline fn windows_before(cell: Position, level: Level) -> Size {
  max(window_at(cell, level) - 1, 0)
}

// The window that starts with one cell, and the one that ends with another.
pub inline fn windows_over(first: Position, last: Position, level: Level) -> (Size, Size) {
  start = window_at(first, level)
  (start, max(windows_before(last, level), start))
}

// A row has room for `Pyramid.join` to read past its end.
fn stride_of(across: Count, level: Level) -> Stride {
  (windows_along(across, level) + 15) / 16 * 16 + 2
}

fn room_for(across: Count, down: Count, level: Level) -> Size {
  stride_of(across, level) * (windows_along(down, level) + 2)
}

pub fn Layout.new(across: Count, down: Count) -> Layout {
  claim result.across == across, result.down == down

  var starts: [Start; 33] = [0; 33], strides: [Stride; 33] = [0; 33], size = 1, top = cell_level
  for level in cell_level..33 {
    invariant cell_level <= top <= max(level - 1, cell_level),
      1 <= size <= 1 + (level - cell_level) * 4_300_000
    invariant if level > cell_bits { top >= cell_bits }
    invariant every done in top..level { starts[done] == starts[top] }
    invariant if top < level - 1 {
      windows_along(across, top) == 1 and windows_along(down, top) == 1
    }

    strides[level] = stride_of(across, level)
    if level > cell_bits and windows_along(across, top) == 1 and windows_along(down, top) == 1 {
      starts[level] = starts[top]
    } else {
      (starts[level], top) = (size, level)
      size += room_for(across, down, level)
    }
  }

  Layout { across, down, top, size, starts, strides }
}

// Where a row of a level starts.
pub inline fn Layout.row(self, level: Level, y: Size) -> Size {
  proved require level >= cell_level, y <= window_of(@down - 1, level) + 2

  claim result + @strides[level] <= @size

  @starts[level] + y * @strides[level]
}

// No two rows overlap.
pub proof fn rows_are_apart(layout: Layout, level: Level, y: Size, other: Level, other_y: Size) {
  require cell_level <= level <= layout.top, y < windows_along(layout.down, level)
  require cell_level <= other <= layout.top, other_y < windows_along(layout.down, other)
  require level != other or y != other_y

  claim layout.row(level, y) + layout.strides[level] <= layout.row(other, other_y)
    or layout.row(other, other_y) + layout.strides[other] <= layout.row(level, y)
}
