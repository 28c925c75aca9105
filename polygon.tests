const everywhere = Linear { per_column: 0.0, per_row: 0.0, at_origin: 1.0 }

fn line(per_column: F64, per_row: F64, at_origin: F64) -> Linear {
  Linear { per_column, per_row, at_origin }
}

// A screen of 20 by 12 pixels, with a blocker on one side of an edge.
fn scanner(edge: Linear, depth: Linear = everywhere, farthest: F64 = 1e6) -> Scanner {
  edges = [edge, everywhere, everywhere, everywhere]
  Scanner(Polygon { edges, depth, farthest, top: 0, bottom: 12 }, 20, 12)
}

fn is_covered(spans: Spans, x: Int, row: Int) -> Bool { spans.starts[row] <= x < spans.ends[row] }

test "a pixel on an edge goes to the blocker that's right of it or below it" {
  expect scanner(line(1.0, -1.0, 0.0)).spans(0).starts == [0, 1, 2, 3, 4, 5, 6, 7]
  expect scanner(line(-1.0, 1.0, 0.0)).spans(0).ends == [0, 1, 2, 3, 4, 5, 6, 7]
  row = each(0..8)
  expect is_covered(scanner(line(0.0, 1.0, -3.0)).spans(0), 5, row) == (row >= 3)
  expect is_covered(scanner(line(0.0, -1.0, 3.0)).spans(0), 5, row) == (row < 3)
}

test "the two sides of an edge share out every pixel" (across: i8, down: i8, offset: i8) {
  if across == 0 and down == 0 { return }
  (a, b, c) = (F64(across) / 7.0, F64(down) / 7.0, F64(offset) / 7.0)
  one = scanner(line(a, b, c)).spans(0)
  other = scanner(line(-a, -b, -c)).spans(0)
  for row in 0..8 {
    for x in 0..32 { expect is_covered(one, x, row) != is_covered(other, x, row) }
  }
}

test "pixels past the screen copy its last row and column" {
  spans = scanner(line(1.0, -1.0, 0.0)).spans(8)
  expect spans.starts == [8, 9, 10, 11, 11, 11, 11, 11]
  expect spans.ends.all(end => end >= 32)
  expect spans.reach().start == 8
}

test "a tile gets the depth of its deepest corner, up to the blocker's farthest" {
  slope = line(10.0, -1.0, 100.5)
  expect scanner(everywhere, slope).tile_depths(0, 8) == [163, 243, 323, 403, 159, 239, 319, 399]
  expect scanner(everywhere, slope, 300.5).tile_depths(0, 8)
    == [163, 243, 301, 301, 159, 239, 301, 301]
}
