// A masked occlusion buffer. Each frame, a game draws its biggest walls into it, and then asks
// which objects could still be seen.

pub module

// A game that says this too can't use a guard's proof if that rests on a `proved require` which
// calls ordinary code. So those call only spec functions, or else the guard gets a plain `require`.
// test/release.sh checks that.
must not panic

import vectors { Vec3 }
import extra/space { Bounds, Mat4 }
import ./estimate {
  Estimator, Region, crossing_box_has_no_region, crossing_model_has_no_region, rules_out,
}
import ./extent { Extent }
import ./footprint { Footprint }
import ./grid { Grid }
import ./mesh { bounds_of, draw, draw_lone, gains_only_mesh, gains_only_triangle }
import ./near_plane { crosses, near_plane, seen_from }
import ./object
import ./projection { Projection }
import ./scene
import ./screen
import ./tile { far_depth }
import ./triangle

// A width or a height in pixels, from 1 to 32,768.
pub type Side = screen.Side

// `:zero_to_one`, `:minus_one_to_one` as in OpenGL, or `:one_to_zero` for reversed Z.
pub type DepthRange = projection.DepthRange

// Which triangles block: `:both`, or just those that look `:counterclockwise` or `:clockwise`.
// That's with clip space's y pointing up, so swap the two if the camera flips y, as for Vulkan.
pub type Facing = triangle.Facing

// Keeps the game's objects from frame to frame, and lists the visible ones in one call.
pub type Scene = scene.Scene

// An object's `box`, its optional `placement` and its `mask` of layers, as a scene returns them.
pub type Object = object.Object

pub type Buffer { grid: Grid, depth_range: DepthRange, camera: Projection, estimator: Estimator }
  claim identical(@estimator, Estimator(@camera, @grid.width, @grid.height)),
    @estimator.is_for(@camera)
  // Only a new frame can move a tile's guaranteed depth farther away.
  claim every method except [begin_frame] { @grid.is_no_farther_than((old self).grid) }
  claim every method except [begin_frame] {
    identical(@camera, old @camera) and @depth_range == old @depth_range
  }

// A mesh's triangle names a vertex that the mesh doesn't have. Both are counted from 0.
pub data MissingVertex { triangle: Size, vertex: u32 }

MissingVertex is Shown {
  fn text(self) -> Text {
    "triangle {@triangle} names vertex {@vertex}, which isn't in the mesh"
  }
}

// Why a merge was refused: the first of these in which the two buffers differ.
pub type Mismatch = size | depth_range | camera

Mismatch is Shown {
  fn text(self) -> Text {
    match self {
      :size => "the buffers' sizes differ"
      :depth_range => "the buffers' depth ranges differ"
      :camera => "the buffers' frames weren't begun with the same camera"
    }
  }
}

// `depth_range` says where the game's matrices put the near and far planes. Until the first frame
// begins there's no camera, and every box is visible.
pub fn Buffer.new(width: Side, height: Side, depth_range: DepthRange) -> Buffer {
  claim result.depth_range == depth_range

  camera = Projection(Mat4 { columns: [[0; 4]; 4] }, depth_range)
  Buffer {
    grid: Grid(width, height),
    depth_range,
    camera,
    estimator: Estimator(camera, width, height),
  }
}

pub fn Buffer.width(self) -> Side { @grid.width }
pub fn Buffer.height(self) -> Side { @grid.height }

// Forgets every blocker, and moves the camera. The matrix takes the world to clip space.
pub fn Buffer.begin_frame(edit self, view_projection: Mat4<F32>) {
  claim @grid.is_clear(), @depth_range == old @depth_range
  claim identical(@camera.near_plane(), near_plane(view_projection, @depth_range))
  claim never allocates

  @grid.clear()
  @camera = Projection(view_projection, @depth_range)
  @estimator = Estimator(@camera, @grid.width, @grid.height)
}

// Adds one blocker. Adding the nearest first is faster and hides more, but any order is safe.
pub fn Buffer.add_triangle(edit self, corners: [Vec3<F32>; 3], facing: Facing = :both) {
  claim gains_only_triangle(@grid, old @grid, corners, @camera, facing)
  claim never allocates

  draw_lone(edit @grid, corners, @camera, facing)
}

// Adds a mesh of blockers. Each triangle has the positions of its corners in `vertices`, and
// `placement` takes those to the world. If a position is out of range, nothing is added.
pub simd fn Buffer.add_mesh(
  edit self,
  vertices: [Vec3<F32>],
  triangles: [[u32; 3]],
  facing: Facing = :both,
  placement: Mat4<F32> = Mat4.identity(),
) fails MissingVertex {
  claim fails == triangles.any(corners => corners.any(vertex => vertex >= vertices.size))
  claim if fails { identical(self, old self) }
  claim gains_only_mesh(@grid, old @grid, vertices, triangles, @camera.placed(placement), facing)
  claim never allocates

  for at, [a, b, c] in triangles {
    vertex = max(a, max(b, c))
    if vertex >= vertices.size { fail MissingVertex { triangle: at, vertex } }
  }

  // If the triangles use only a small part of the vertices, those aren't worth measuring.
  if vertices.size / 4 <= triangles.size {
    if rules_out(@estimator.locate_placed(bounds_of(vertices), placement), @grid) { return }
  }

  draw(edit @grid, vertices, triangles, @camera.placed(placement), facing)
}

// Adds another buffer's blockers to this one's. Both have to have the same size and depth range,
// and to have begun their frames with the same camera. Otherwise nothing is added.
pub fn Buffer.merge(edit self, other: Buffer) fails Mismatch {
  spec is_same_size = other.width() == (old self).width() and other.height() == (old self).height()

  claim succeeds
    == (is_same_size and other.depth_range == @depth_range and other.camera.matches(@camera))

  claim if fails { identical(self, old self) }
  claim if succeeds {
    @grid.is_no_farther_than(old @grid) and @grid.is_no_farther_than(other.grid)
  }

  claim if succeeds { @grid.gains_only_from(old @grid, other.grid) }
  claim never allocates

  if other.width() != @width() or other.height() != @height() { fail :size }
  if other.depth_range != @depth_range { fail :depth_range }

  // Depths that were seen from somewhere else would hide objects that can be seen from here.
  if not other.camera.matches(@camera) { fail :camera }
  @grid.merge(other.grid)
}

// Returns false only if no part of the box can be seen, as it's behind blockers or out of view.
pub simd fn Buffer.is_visible(self, box: Bounds<F32>) -> Bool {
  claim if crosses(box, @camera.near_plane()) { result }
  claim result or @hides(box, @camera, @estimator.locate(box))
  claim never allocates

  proof crossing_box_has_no_region(@estimator, @camera, box)
  not rules_out(@estimator.locate(box), @grid) and @shows(box, @camera)
}

// The same for a box around a model, which `placement` takes to the world.
pub simd fn Buffer.is_visible_at(self, box: Bounds<F32>, placement: Mat4<F32>) -> Bool {
  claim if crosses(box, seen_from(placement, @camera.near_plane())) { result }
  claim result or @hides(box, @camera.placed(placement), @estimator.locate_placed(box, placement))
  claim never allocates

  proof crossing_model_has_no_region(@estimator, @camera, box, placement)
  not rules_out(@estimator.locate_placed(box, placement), @grid) and @shows_at(box, placement)
}

// Few boxes get this far, and the estimate is quicker with this kept apart from it.
simd fn Buffer.shows_at(self, box: Bounds<F32>, placement: Mat4<F32>) -> Bool {
  @shows(box, @camera.placed(placement))
}

// The exact test.
inline fn Buffer.shows(self, box: Bounds<F32>, camera: Projection) -> Bool {
  claim if crosses(box, camera.near_plane()) { result }
  claim result or Footprint.of(box, camera, @grid.width, @grid.height).is_hidden(@grid)

  @is_open(Footprint.of(box, camera, @grid.width, @grid.height))
}

// Returns false only if the exact test would for every box in the extent.
internal simd fn Buffer.may_show(self, extent: Extent) -> Bool {
  claim result or @hides_extent(extent)
  claim never allocates

  @is_open(Footprint.around(extent, @camera, @grid.width, @grid.height))
}

inline fn Buffer.is_open(self, footprint: Footprint) -> Bool {
  match footprint {
    :out_of_view => false
    :unbounded => true
    :within(area, nearest) => @grid.is_open(area, nearest)
  }
}

// The box is hidden wherever its estimate or its footprint says that it may be.
spec fn Buffer.hides(self, box: Bounds<F32>, camera: Projection, region: Region) -> Bool {
  region.is_hidden(@grid) or Footprint.of(box, camera, @grid.width, @grid.height).is_hidden(@grid)
}

internal spec fn Buffer.hides_extent(self, extent: Extent) -> Bool {
  Footprint.around(extent, @camera, @grid.width, @grid.height).is_hidden(@grid)
}

// The depth beyond which nothing can be seen in the whole of this pixel's tile. It goes from 0 at
// the near plane to 1 at the far one, whatever the DepthRange. Row 0 is at the top, where y / w
// is 1.
pub fn Buffer.guaranteed_depth(self, x: Size, y: Size) -> F64 {
  require x < @width(), y < @height()

  F64(@grid.guaranteed_depth(x, y)) / F64(far_depth)
}

// The same for just this pixel, which may be nearer if the tile's mask covers it.
pub fn Buffer.depth_at(self, x: Size, y: Size) -> F64 {
  require x < @width(), y < @height()

  F64(@grid.depth_at(x, y)) / F64(far_depth)
}
