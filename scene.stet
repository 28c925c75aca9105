// Keeps a game's objects from frame to frame, and lists those that a buffer calls visible.
import sorted
import extra/space { Bounds, Mat4 }
import ./extent { Extent }
import ./key { Key }
import ./object { Object, all_layers }
import ./occlusion { Buffer }
import ./tree { Summary, Tree }

// The tree has the objects, and `keys` says where each id is in it.
pub type Scene { keys: Map<u32, Key>, tree: Tree }
  // These can't use `Tree.get`, or a game that never calls `get` would fail to prove them.
  claim every id, key in @keys { key.id == id }
  claim every key: Key { @tree.has_key(key) == (@keys.get(key.id) == key) }

pub fn Scene.new() -> Scene {
  claim result.count() == 0, every id: u32 { result.get(id) is none }

  Scene { keys: Map(), tree: Tree() }
}

pub fn Scene.count(self) -> Size { @keys.size }

pub fn Scene.get(self, id: u32) -> Object? { @tree.get(try @keys.get(id)) }

// Adds an object, or wholly replaces the one that has this id. `placement` takes its box to the
// world, and `mask` has a bit for each layer that it's on.
pub fn Scene.set(
  edit self,
  id: u32,
  box: Bounds<F32>,
  placement: Mat4<F32>? = none,
  mask: u32 = all_layers,
) {
  claim identical(@get(id), some(Object { box, placement, mask }))
  claim every other: u32 { other == id or identical(@get(other), (old self).get(other)) }
  claim @count() == (old self).count() + Int((old self).get(id) is none)

  object = Object { box, placement, mask }
  key = Key.of(Extent.of(object), id)
  if @keys.put(id, key) is some(former) { @tree.remove(former) }
  @tree.insert(key, object)
}

// Returns whether the object was there.
pub fn Scene.remove(edit self, id: u32) -> ignorable Bool {
  claim result == ((old self).get(id) is not none), @get(id) is none
  claim every other: u32 { other == id or identical(@get(other), (old self).get(other)) }
  claim @count() == (old self).count() - Int(result)

  key = @keys.swap_remove(id) else return false
  @tree.remove(key)
  true
}

pub fn Scene.clear(edit self) {
  claim @count() == 0, every id: u32 { @get(id) is none }

  self = Scene()
}

// Replaces the contents of `ids` with those of the objects to draw, in rising order. They're the
// ones that share a layer with `mask`, and that the buffer calls visible. If `ids` has room for
// them, this allocates nothing.
pub fn Scene.list_visible(self, buffer: Buffer, edit ids: List<u32>, mask: u32 = all_layers) {
  claim every id: u32 { ids.count_of(id) <= 1 }
  claim every id in ids {
    @get(id) is some(object) and should_list(object, buffer, mask)
  }

  claim every id: u32 {
    if @get(id) is some(object) and should_list(object, buffer, mask) {
      ids.has(id) or is_in_hidden_extent(object, buffer)
    }
  }

  @tree.list(
    summary => may_be_drawn(summary, buffer, mask),
    object => is_drawn(object, buffer, mask),
    edit ids,
  )

  prove @tree.has_distinct_ids()
  prove every id in ids {
    @get(id) is some(object) and should_list(object, buffer, mask)
  }

  sort(edit ids)
}

// The other sorts allocate. This one doesn't claim its order, so that's only tested.
fn sort(edit ids: [u32]) {
  claim is_permutation(ids, old ids)
  claim never allocates

  sorted.sort_unstable(edit ids, (a, b) => a < b)
}

inline fn may_be_drawn(summary: Summary, buffer: Buffer, mask: u32) -> Bool {
  summary.mask & mask != 0 and buffer.may_show(summary.extent)
}

inline fn is_drawn(object: Object, buffer: Buffer, mask: u32) -> Bool {
  if object.mask & mask == 0 { return false }
  match object.placement {
    some(placement) => buffer.is_visible_at(object.box, placement)
    none => buffer.is_visible(object.box)
  }
}

spec fn should_list(object: Object, buffer: Buffer, mask: u32) -> Bool {
  object.mask & mask != 0
    and if object.placement is some(placement) {
      buffer.is_visible_at(object.box, placement)
    } else {
      buffer.is_visible(object.box)
    }
}

// This is where the proof stops. It's only tested that such an object is never visible.
spec fn is_in_hidden_extent(object: Object, buffer: Buffer) -> Bool {
  any extent: Extent {
    extent.covers(Extent.of(object)) and buffer.hides_extent(extent)
  }
}
