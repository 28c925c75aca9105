// Gives the same random blockers to a Buffer and a full depth buffer, which then judges its
// answers.
import occlusion { Buffer, DepthRange, Facing, Side }
import random { Rng }
import vectors { Vec3, vec3 }
import extra/space { Bounds, Mat4 }
import ./full_buffer { FullBuffer }
import ./geometry { in_range, moved_to, scatter }
import ./track { Track, is_visible }

type Lens = perspective | endless | orthographic

// The same blockers go into both buffers. They're placed around `focus`, which the camera faces.
pub data Trial { rng: Rng, focus: Vec3<F32>, masked: Buffer, full: FullBuffer }

pub fn Trial.new(seeded: Rng, width: Side, height: Side) -> Trial {
  var rng = copy seeded
  eye = scatter(edit rng, [F32(0), 10, 50_000][rng.below(3)])
  turn = F32(rng.float() * 6.3)
  focus = eye + vec3(turn.sin(), F32(rng.float() - 0.5), turn.cos()) * 8
  lens = match Lens.all[rng.below(3)] {
    :perspective => Mat4<F32>.perspective(1.2, 1.5, 0.5, 16)
    :endless => Mat4<F32>.perspective(1.8, 1, 0.01, F32.infinity())
    :orthographic => Mat4<F32>.orthographic(-9, 9, -6, 6, 1, 16)
  }

  range = DepthRange.all[rng.below(3)]
  view =
    Mat4.look_at(eye, focus, vec3(F32(0), 1, 0)) else panic("the camera never looks straight up")
  Trial.seen_by(rng, focus, width, height, in_range(lens, range).times(view), range)
}

pub fn Trial.seen_by(
  rng: Rng,
  focus: Vec3<F32>,
  width: Size,
  height: Size,
  camera: Mat4<F32>,
  range: DepthRange,
) -> Trial {
  var masked = Buffer(width, height, range)
  masked.begin_frame(camera)
  Trial { rng, focus, masked, full: FullBuffer(width, height, camera, range) }
}

// Begins again with a tilted near plane, as for a mirror. A point can then be past it and yet
// behind the camera.
pub fn Trial.tilt_near_plane(edit self) {
  tilt = scatter(edit @rng, 2)
  var tilted = copy @full.camera
  for edit column in tilted.columns { column[2] += tilt.x * column[0] + tilt.y * column[1] }
  self = Trial.seen_by(@rng, @focus, @full.width, @full.height, tilted, @full.range)
}

// Hands over the masked buffer, and goes on with an empty one. The full buffer keeps its blockers.
pub fn Trial.set_aside(edit self) -> Buffer {
  var empty = Buffer(@full.width, @full.height, @full.range)
  empty.begin_frame(@full.camera)
  replace(edit @masked, empty)
}

fn Trial.random_placement(edit self) -> Mat4<F32> {
  turn = scatter(edit @rng, 3)
  moved_to(@focus + scatter(edit @rng, 9), turn: turn)
}

// Adds two triangles that share an edge, and returns their corners' box and their placement.
pub fn Trial.add_random_wall(edit self) -> (Bounds<F32>, Mat4<F32>) {
  reach = [F32(1), 5, 12, 300][@rng.below(4)]
  (across, up) = (scatter(edit @rng, reach), scatter(edit @rng, reach))
  vertices = [across, up, -across, -up]
  placement = @random_placement()
  @add_mesh(vertices, [[0, 1, 2], [0, 2, 3]], placement)
  (Bounds.from_points(vertices), placement)
}

// Adds a bumpy sheet of up to 288 triangles, with a few left out. Its columns and rows are uneven,
// so some of those holes are slits.
pub fn Trial.add_random_sheet(edit self) {
  (side, reach) = (2 + @rng.below(12), [F32(2), 9, 30][@rng.below(3)])
  bump = [F32(0), 0.1, 2][@rng.below(3)]
  lines = List.filled_by(side, _ => scatter(edit @rng, reach))
  (xs, ys) = (lines.map(line => line.x).sorted(), lines.map(line => line.y).sorted())
  vertices =
    List.filled_by(side * side, i => vec3(xs[i % side], ys[i / side], scatter(edit @rng, bump).z))

  var triangles = List<[u32; 3]>()
  for i in 0..side * (side - 1) {
    if i % side == side - 1 { continue }
    [a, b, c, d] = [u32(i), u32(i + 1), u32(i + side + 1), u32(i + side)]
    for corners in [[a, b, c], [a, c, d]] {
      if @rng.chance(0.95) { triangles.push(corners) }
    }
  }

  if @rng.chance(0.5) { @rng.shuffle(edit triangles) }
  placement = @random_placement()
  @add_mesh(vertices, triangles, placement)
}

pub fn Trial.add_random_triangle(edit self) {
  (reach, facing) = ([F32(3), 12, 300][@rng.below(3)], @random_facing())
  var corners = [@focus; 3]
  for edit corner in corners { corner += scatter(edit @rng, reach) }
  @masked.add_triangle(corners, facing)
  @full.draw(corners, facing, Mat4.identity())
}

fn Trial.add_mesh(edit self, vertices: [Vec3<F32>], triangles: [[u32; 3]], placement: Mat4<F32>) {
  facing = @random_facing()
  @masked.add_mesh(vertices, triangles, facing, placement) catch e { panic("{e}") }
  for [a, b, c] in triangles {
    @full.draw([vertices[a], vertices[b], vertices[c]], facing, placement)
  }
}

fn Trial.random_facing(edit self) -> Facing {
  [Facing.both, :both, :clockwise, :counterclockwise][@rng.below(4)]
}

pub fn Trial.random_box(edit self) -> (Bounds<F32>, Mat4<F32>) {
  corner = scatter(edit @rng, [F32(0.2), 1, 4][@rng.below(3)])
  (Bounds.from_points([corner, -corner]), @random_placement())
}

pub fn Trial.guaranteed_depths(self) -> List<F64> {
  List.filled_by(@full.depths.size, i => @masked.guaranteed_depth(i % @full.width, i / @full.width))
}

// The pixels that the masked buffer has nearer than the full one does.
pub fn Trial.rash_pixels(self) -> List<(Int, Int)> {
  var pixels = List<(Int, Int)>()
  for i, depth in @full.depths {
    (x, y) = (i % @full.width, i / @full.width)
    if @masked.depth_at(x, y) < depth { pixels.push((x, y)) }
  }

  pixels
}

// A box that's called hidden, but only just. Half of the boxes have no placement.
pub fn Trial.barely_hidden_box(edit self) -> (Bounds<F32>, Mat4<F32>)? {
  half = scatter(edit @rng, [F32(0.05), 0.3, 1, 4][@rng.below(4)]).abs()
  placement = if @rng.chance(0.5) { some(@random_placement()) } else { none }
  middle = if placement is none { @focus } else { Vec3.zero() }
  (from, to) = (middle + scatter(edit @rng, 9), middle + scatter(edit @rng, 9))
  var track = Track { from, to, half, placement }
  if is_visible(@masked, track.box_at(track.from), placement) {
    swap(edit track.from, edit track.to)
  }

  if is_visible(@masked, track.box_at(track.from), placement) { return none }
  track = track.narrowed(20, box => is_visible(@masked, box, placement))
  (track.box_at(track.from), placement else Mat4.identity())
}

// The spec's first two rules.
pub fn Trial.has_to_show(self, box: Bounds<F32>, placement: Mat4<F32>) -> Bool {
  @full.crosses_near_plane(box, placement) or @full.shows(box, placement)
}
