// The farthest guaranteed depth in each square of the screen, at every scale. Most boxes and
// blockers are well behind the walls, and this settles them without looking at a tile.
import ./polygon { Side }
import ./tile { Depth, far_depth }

// A cell of level 0 is 16 pixels square, and each level's cells are twice as wide as the last's.
pub const cell_side = 16

// The levels share one table, and are numbered like a binary heap. Level 0 starts at `first_row`,
// which is a power of two, and the cell above (x, row) is (x / 2, row / 2). Cells that are off the
// screen hold 0. Row 0 stands for the levels that don't fit, and always holds `far_depth`.
pub type Pyramid { across: Count, down: Count, first_row: Row, stride: Stride, cells: List<Depth> }
  where cells.size == (first_row + down + 2) * stride + 16, across < stride, down <= first_row

type Count = Int where 1 <= it <= 2048
type Row = Int where 1 <= it <= 2048
type Stride = Int where 2 <= it <= 2050

pub fn Pyramid.new(width: Side, height: Side) -> Pyramid {
  // A block is two cells wide, and the last one may hang over the screen's edge.
  (across, down) = (2 * width.ceil_div(2 * cell_side), height.ceil_div(cell_side))
  first_row = 1 << (down - 1).bit_width()
  stride = across + 2
  cells = List<Depth>.filled((first_row + down + 2) * stride + 16, 0)
  var pyramid = Pyramid { across, down, first_row, stride, cells }
  pyramid.clear()
  pyramid
}

pub simd fn Pyramid.clear(edit self) {
  var right = @across - 1, top: Int = @first_row, bottom = @first_row + @down - 1
  while top > 0 {
    for row in top..=bottom { @cells[row * @stride..][..=right].fill(far_depth) }
    (right, top, bottom) = (right / 2, top / 2, bottom / 2)
  }

  @cells[..@stride].fill(far_depth)
}

// Sets a cell of level 0. The levels above it are out of date until `spread` is called.
pub inline fn Pyramid.set(edit self, x: Size, y: Size, depth: Depth) {
  @cells[(@first_row + y) * @stride + x] = depth
}

// Brings the upper levels up to date, for the cells of level 0 from (left, top) to (right, bottom).
pub inline fn Pyramid.spread(edit self, left: Size, top: Size, right: Size, bottom: Size) {
  var from = left, to = right, first = @first_row + top, last = @first_row + bottom
  while first > 1 {
    (from, to, first, last) = (from / 2, to / 2, first / 2, last / 2)
    for row in first..=last {
      (here, below) = (row * @stride, 2 * row * @stride)
      for x in from..=to {
        upper = max(@cells[below + 2 * x], @cells[below + 2 * x + 1])
        lower = max(@cells[below + @stride + 2 * x], @cells[below + @stride + 2 * x + 1])
        @cells[here + x] = max(upper, lower)
      }
    }
  }
}

// A bit for each of eight cells of level 0, from (x, y) to the right, that reaches `depth`.
pub inline fn Pyramid.open_cells(self, x: Size, y: Size, depth: Depth) -> u8 {
  cells = @cells[(@first_row + y) * @stride + x..][..8]
  var open: u8 = 0
  for k in 0..8 {
    open |= if depth <= cells[k] { u8(1) << k } else { 0 }
  }

  open
}
