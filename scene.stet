// Keeps a game's objects from frame to frame, and lists those that a buffer calls visible.
import sorted
import extra/space { Bounds, Mat4 }
import ./object { Object, all_layers }
import ./occlusion { Buffer }

pub type Scene { objects: Map<u32, Object> }

pub fn Scene.new() -> Scene { Scene { objects: Map() } }

pub fn Scene.count(self) -> Size { @objects.size }

pub fn Scene.get(self, id: u32) -> Object? { @objects.get(id) }

// Adds an object, or wholly replaces the one that has this id. `placement` takes its box to the
// world, and `mask` has a bit for each layer that it's on.
pub fn Scene.set(
  edit self,
  id: u32,
  box: Bounds<F32>,
  placement: Mat4<F32>? = none,
  mask: u32 = all_layers,
) {
  @objects[id] = Object { box, placement, mask }
}

// Returns whether the object was there.
pub fn Scene.remove(edit self, id: u32) -> ignorable Bool { @objects.swap_remove(id) is not none }

pub fn Scene.clear(edit self) { @objects.clear() }

// Replaces the contents of `ids` with those of the objects to draw, in rising order. They're the
// ones that share a layer with `mask`, and that the buffer calls visible. If `ids` has room for
// them, this allocates nothing.
pub fn Scene.list_visible(self, buffer: Buffer, edit ids: List<u32>, mask: u32 = all_layers) {
  ids.clear()
  for id, object in @objects {
    if is_drawn(object, buffer, mask) { ids.push(id) }
  }

  // The other sorts allocate.
  sorted.sort_unstable(edit ids, (a, b) => a < b)
}

inline fn is_drawn(object: Object, buffer: Buffer, mask: u32) -> Bool {
  if object.mask & mask == 0 { return false }
  match object.placement {
    some(placement) => buffer.is_visible_at(object.box, placement)
    none => buffer.is_visible(object.box)
  }
}
