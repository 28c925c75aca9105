// Stores the blocks of a screen. Most blocks are either bare or wholly covered by each blocker, so
// only their guaranteed depths are kept. The others are given a layer when they first need one.
import ./block { Block, bare_block, could_gain }
import ./tile { Depth, all_pixels, far_depth }

// The masks of a block's tiles, and the depths that go with them.
data Layer { masks: [u32; 8], partial: [Depth; 8] }

const no_layer = Layer { masks: bare_block.masks, partial: bare_block.partial }

// Block i's layer is `layers[slots[i]]`, and layer 0 stays empty. There's room for every block to
// have one, so a frame needn't allocate. They're used in order, so the rest of that memory is never
// touched.
pub type Tiles {
  pub readonly guaranteed: List<[Depth; 8]>,
  slots: List<u32>,
  layers: List<Layer>,
  used: u32,
} where slots.size == guaranteed.size, slots.size < u32.max_value(), layers.size == slots.size + 1
  claim @layers[0] == no_layer
  claim @used == @slots.count(slot => slot != 0), every slot in @slots { slot <= @used }
  // No two blocks share a layer, except the empty one.
  claim every i, slot in @slots {
    every j in 0..i { slot == 0 or slot != @slots[j] }
  }

// Every tile's guarantee is at the far plane, and no mask says otherwise.
pub spec fn Tiles.is_clear(self) -> Bool {
  every i in 0..@guaranteed.size { @block(i) == bare_block }
}

pub spec fn Tiles.is_no_farther_than(self, before: Tiles) -> Bool {
  @guaranteed.size == before.guaranteed.size and every i in 0..@guaranteed.size {
    every lane in 0..8 { @guaranteed[i][lane] <= before.guaranteed[i][lane] }
  }
}

// No block has changed, except perhaps block `i`.
pub spec fn Tiles.differs_only_at(self, before: Tiles, i: Int) -> Bool {
  @guaranteed.size == before.guaranteed.size
    and every other in 0..@guaranteed.size { other == i or @block(other) == before.block(other) }
}

pub fn Tiles.new(block_count: Size) -> Tiles {
  require block_count < u32.max_value()

  claim result.is_clear()

  Tiles {
    guaranteed: List.filled(block_count, [far_depth; 8]),
    slots: List.filled(block_count, 0),
    layers: List.filled(block_count + 1, no_layer),
    used: 0,
  }
}

pub simd fn Tiles.clear(edit self) {
  claim @is_clear()

  for edit depths in @guaranteed { depths = [far_depth; 8] }
  @slots.fill(0)
  @used = 0
}

pub inline fn Tiles.block(self, i: Size) -> Block {
  require i < @guaranteed.size

  layer = @layers[@slots[i]]
  Block { masks: layer.masks, partial: layer.partial, guaranteed: @guaranteed[i] }
}

// Adds a blocker to a block, given its coverage, its farthest depth and its plane's in each tile.
// Returns whether any guarantee moved.
pub inline fn Tiles.add_blocker(
  edit self,
  i: Size,
  coverage: [u32; 8],
  depths: [Depth; 8],
  plane_depths: [Depth; 8],
) -> Bool {
  require i < @guaranteed.size

  claim @is_no_farther_than(old self), @differs_only_at(old self, i)
  claim @block(i).gains_only((old self).block(i), coverage, depths)

  var block = @block(i)
  block.add_blocker(coverage, depths, plane_depths)
  is_new = u32(@slots[i] == 0)
  @used += is_new
  @slots[i] += is_new * @used
  @layers[@slots[i]] = Layer { masks: block.masks, partial: block.partial }
  has_moved = could_gain(@guaranteed[i], block.guaranteed)
  @guaranteed[i] = block.guaranteed
  has_moved
}

// The same for a blocker that covers the whole block. The layer can stay as it is, since a tile
// ignores a mask that's behind its guarantee.
pub inline fn Tiles.cover(edit self, i: Size, depths: [Depth; 8]) {
  require i < @guaranteed.size

  claim @is_no_farther_than(old self), @differs_only_at(old self, i)
  claim @block(i).gains_only((old self).block(i), [all_pixels; 8], depths)

  var nearer = depths
  for lane in 0..8 { nearer[lane] = min(depths[lane], @guaranteed[i][lane]) }
  @guaranteed[i] = nearer
}

// Adds what another screen's block `i` holds to this one's. The guarantees go first, so that a mask
// which they hide can't hold back one that's in front of them. A mask has no plane, so it's taken
// to face the camera.
pub inline fn Tiles.merge_block(edit self, i: Size, other: Tiles) {
  require i < @guaranteed.size, i < other.guaranteed.size

  claim @is_no_farther_than(old self), @differs_only_at(old self, i)
  claim @block(i).is_merge_of((old self).block(i), other.block(i))

  block = other.block(i)
  @cover(i, block.guaranteed)
  if other.slots[i] != 0 {
    _ = @add_blocker(i, block.masks, block.partial, block.partial)
  }
}
