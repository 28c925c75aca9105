import ./tile { all_pixels }

type Place = Int where 0 <= it < 3
type Level = i32 where 1 <= it <= 9
type Step = blocker(Place, [u8; 8], [Level; 8]) | cover(Place, [Level; 8]) | clear

// Each of the byte's low four bits stands for a row, so that masks often fill.
fn rows_of(byte: u8) -> u32 {
  u32([0, 1, 2, 3].sum(row => ((Int(byte) >> row) & 1) * (0xff << (8 * row))))
}

test "the stored blocks act as whole ones do" (steps: List<Step>) {
  // It makes no difference whether an empty mask is at the near plane or the far one.
  bare = each(bare_block, Block { ..bare_block, partial: [far_depth; 8] })
  var tiles = Tiles(3), blocks = [bare; 3]
  for step in steps {
    var coverage = [all_pixels; 8], depths: [Depth; 8] = [0; 8]
    match step {
      :blocker(at, bytes, levels) => {
        for lane in 0..8 {
          (coverage[lane], depths[lane]) = (rows_of(bytes[lane]), levels[lane])
        }

        before = blocks[at].guaranteed
        blocks[at].add_blocker(coverage, depths, depths)
        expect tiles.add_blocker(at, coverage, depths, depths) == (blocks[at].guaranteed != before)
      }
      :cover(at, levels) => {
        for lane in 0..8 { depths[lane] = levels[lane] }
        tiles.cover(at, depths)
        blocks[at].add_blocker(coverage, depths, depths)
      }
      :clear => {
        tiles.clear()
        blocks = [bare; 3]
      }
    }

    for at, block in blocks {
      expect tiles.block(at).guaranteed == block.guaranteed
      expect every lane in 0..8 {
        every row in 0..4 {
          tiles.block(at).tile(lane).depth_at(8 * row) == block.tile(lane).depth_at(8 * row)
        }
      }
    }
  }
}
