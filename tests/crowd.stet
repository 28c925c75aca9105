// Makes the same random changes to a Scene and to a plain Map, and finds where they differ.
import occlusion { Buffer, Object, Scene, Side }
import random { Rng }
import extra/space { Mat4 }
import ./geometry { scatter }
import ./track { is_visible }
import ./twins { Twins }

// Changes name up to `id_count` different ids.
pub type Crowd { rng: Rng, id_count: Size, world: Twins, scene: Scene, plain: Map<u32, Object> }

const masks: [u32; 6] = [0xffff_ffff, 0xffff_ffff, 1, 6, 0x8000_0000, 0]

pub fn Crowd.new(seed: u64, width: Side, height: Side, id_count: Size) -> Crowd {
  var world = Twins(seed, width, height)
  for _ in 0..12 { world.add_blocker() }
  Crowd { rng: random.new(~seed), id_count, world, scene: Scene(), plain: Map() }
}

// Sets or removes up to `most` objects, or now and then empties the scene.
pub fn Crowd.change(edit self, most: Size) {
  count = 1 + @rng.below(if @rng.chance(0.3) { min(most, 4) } else { most })
  (first, is_in_order) = (@rng.below(@id_count), @rng.chance(0.5))

  // The product scatters the ids over their whole range.
  ids = List.filled_by(count, i => {
    u32(if is_in_order { (first + i) % @id_count } else { @rng.below(@id_count) }) *% 2_654_435_761
  })

  match @rng.below(40) {
    0 => {
      @scene.clear()
      @plain.clear()
    }
    1..=12 => @remove(ids)
    else => @set_together(ids)
  }
}

fn Crowd.remove(edit self, ids: [u32]) {
  for id in ids {
    was_there = @plain.swap_remove(id) is not none
    if @scene.remove(id) != was_there { panic("removing {id} should return {was_there}") }
  }
}

// Most neighborhoods are only just hidden or only just visible, and some are all in one spot.
fn Crowd.set_together(edit self, ids: [u32]) {
  var track = @world.any_track()
  if edit track.placement is some(placement) and @rng.chance(0.4) {
    distort(edit placement, edit @rng)
  }

  if @rng.chance(0.7) {
    track = track.narrowed(22, box => is_visible(@world.fast, box, track.placement))
  }

  spread = (track.to - track.from) * [F32(0), 1, 1, 100][@rng.below(4)]
  (shared_mask, has_odd_ones) = (masks[@rng.below(6)], @rng.chance(0.3))
  for id in ids {
    is_odd_one = has_odd_ones and @rng.chance(0.03)
    own = if is_odd_one { @world.any_track() } else { track }
    box = own.box_at(own.from + spread * scatter(edit @rng, 1))
    mask = if has_odd_ones and @rng.chance(0.03) { masks[@rng.below(6)] } else { shared_mask }
    @scene.set(id, box, own.placement, mask)
    @plain[id] = Object { box, placement: own.placement, mask }
  }
}

// Gives a placement a w that isn't 1. It may differ between a box's corners, or be negative.
fn distort(edit placement: Mat4<F32>, edit rng: Rng) {
  if rng.chance(0.5) { placement.columns[rng.below(3)][3] = F32(rng.float() - 0.5) }
  placement = placement * [F32(1), 0.3, 5, -1][rng.below(4)]
}

// Whether the scene lists just what asking about each object would, for a random mask.
pub fn Crowd.lists_agree(edit self) -> Bool {
  mask = masks[@rng.below(6)]
  wanted = @plain.filter((_, object) => {
    object.mask & mask != 0 and is_visible(@world.fast, object.box, object.placement)
  })

  var ids: List<u32> = [1]
  @scene.list_visible(@world.fast, edit ids, mask)
  ids == wanted.keys().sorted()
}

pub fn Crowd.objects_agree(self) -> Bool {
  @scene.count() == @plain.size and @plain.all((id, object) => {
    @scene.get(id) is some(kept) and bits_of(kept) == bits_of(object)
  })
}

// A NaN isn't equal to itself, but its bits are.
fn bits_of(object: Object) -> List<u32> {
  var bits: List<u32> = [object.mask]
  for end in [object.box.low, object.box.high] {
    bits.extend([end.x.bits(), end.y.bits(), end.z.bits()])
  }

  if object.placement is some(placement) {
    for column in placement.columns { bits.append(column.map(entry => entry.bits())) }
  }

  bits
}
