// Keeps a game's objects from frame to frame, and lists those that a buffer calls visible.
import sorted
import extra/space { Bounds, Mat4 }
import ./extent { Extent }
import ./key { Key }
import ./object { Object, all_layers }
import ./occlusion { Buffer }
import ./tree { Summary, Tree }

// The tree has the objects, and `keys` says where each id is in it.
pub type Scene { keys: Map<u32, Key>, tree: Tree }

pub fn Scene.new() -> Scene { Scene { keys: Map(), tree: Tree() } }

pub fn Scene.count(self) -> Size { @keys.size }

pub fn Scene.get(self, id: u32) -> Object? { @tree.get(try @keys.get(id)) }

// Adds an object, or wholly replaces the one that has this id. `placement` takes its box to the
// world, and `mask` has a bit for each layer that it's on.
pub fn Scene.set(
  edit self,
  id: u32,
  box: Bounds<F32>,
  placement: Mat4<F32>? = none,
  mask: u32 = all_layers,
) {
  object = Object { box, placement, mask }
  key = Key.of(Extent.of(object), id)
  if @keys.put(id, key) is some(former) { @tree.remove(former) }
  @tree.insert(key, object)
}

// Returns whether the object was there.
pub fn Scene.remove(edit self, id: u32) -> ignorable Bool {
  key = @keys.swap_remove(id) else return false
  @tree.remove(key)
  true
}

pub fn Scene.clear(edit self) { self = Scene() }

// Replaces the contents of `ids` with those of the objects to draw, in rising order. They're the
// ones that share a layer with `mask`, and that the buffer calls visible. If `ids` has room for
// them, this allocates nothing.
pub fn Scene.list_visible(self, buffer: Buffer, edit ids: List<u32>, mask: u32 = all_layers) {
  ids.clear()
  @tree.search(
    summary => may_be_drawn(summary, buffer, mask),
    (id, object) => {
      if is_drawn(object, buffer, mask) { ids.push(id) }
    },
  )

  // The other sorts allocate.
  sorted.sort_unstable(edit ids, (a, b) => a < b)
}

inline fn may_be_drawn(summary: Summary, buffer: Buffer, mask: u32) -> Bool {
  summary.mask & mask != 0 and buffer.may_show(summary.extent)
}

inline fn is_drawn(object: Object, buffer: Buffer, mask: u32) -> Bool {
  if object.mask & mask == 0 { return false }
  match object.placement {
    some(placement) => buffer.is_visible_at(object.box, placement)
    none => buffer.is_visible(object.box)
  }
}
