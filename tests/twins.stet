// Gives the same random world to a Buffer and a PlainBuffer, and finds where they differ.
import occlusion { Buffer, DepthRange, Facing, Side }
import random { Rng }
import vectors { Vec3, vec3 }
import extra/space { Bounds, Mat4, Quat }
import ./geometry { in_range, scatter }
import ./plain { PlainBuffer }
import ./track { Track, is_visible }

// The world is built around `focus`, which the camera faces from about 8 `unit`s away.
pub type Twins {
  rng: Rng,
  focus: Vec3<F32>,
  unit: F32,
  camera: Mat4<F32>,
  range: DepthRange,
  pub readonly fast: Buffer,
  plain: PlainBuffer,
}

const odd_numbers = [F32.nan(), F32.infinity(), -F32.infinity(), 3e38, -1e20, 1e-30, 1e-44, 0]

pub fn Twins.new(seed: u64, width: Side, height: Side) -> Twins {
  var rng = random.new(seed)
  unit = [F32(1), 1, 1, 1, 1e-3, 1e4, 1e-18, 1e17][rng.below(8)]
  eye = scatter(edit rng, [F32(0), 10, 300, 50_000][rng.below(4)])
  turn = F32(rng.float() * 6.3)
  ahead = if rng.chance(0.2) {
    vec3(F32(0), 0, -1)
  } else {
    vec3(turn.sin(), turn / 9.0, turn.cos())
  }

  var view = Mat4.look_at(eye, eye + ahead * 8, vec3(F32(0), 1, 0)) else panic("it's not upright")
  for k in 0..3 { view.columns[3][k] *= unit }

  range = DepthRange.all[rng.below(3)]
  var camera = any_lens(edit rng, unit, range).times(view)
  if rng.chance(0.1) { camera = camera * [F32(-1), 1e-25, 1e25][rng.below(3)] }
  spoil(edit camera, edit rng)

  // The first frame leaves something behind for the second to forget.
  var fast = Buffer(width, height, range)
  fast.begin_frame(Mat4.identity())
  fast.add_triangle([scatter(edit rng, 3), scatter(edit rng, 3), scatter(edit rng, 3)])
  fast.begin_frame(camera)
  plain = PlainBuffer(width, height, camera, range)
  Twins { rng, focus: (eye + ahead * 8) * unit, unit, camera, range, fast, plain }
}

fn any_lens(edit rng: Rng, unit: F32, range: DepthRange) -> Mat4<F32> {
  var lens = match rng.below(4) {
    0 => Mat4<F32>.perspective(1.2, 1.5, 0.5, 16)
    1 => Mat4<F32>.perspective(0.6, 1.8, 0.1, 1000)
    2 => Mat4<F32>.perspective(1.8, 1, 0.01, F32.infinity())
    else => Mat4<F32>.orthographic(-9, 9, -6, 6, 1, 16)
  }

  // Some near planes are tilted, as for a mirror.
  if rng.chance(0.15) { lens.columns[0][2] = F32(rng.float() - 0.5) }
  for k in 0..4 { lens.columns[3][k] *= unit }
  in_range(lens, range)
}

// Now and then, this puts an odd number in a matrix, or gives it some perspective.
fn spoil(edit matrix: Mat4<F32>, edit rng: Rng) {
  if rng.chance(0.02) {
    matrix.columns[rng.below(4)][rng.below(4)] = odd_numbers[rng.below(8)]
  }

  if rng.chance(0.04) {
    matrix.columns[rng.below(4)][3] += F32(rng.float() - 0.5) * 0.1
  }
}

fn Twins.any_point(edit self, reach: F32) -> Vec3<F32> {
  point = scatter(edit @rng, reach)
  if @rng.chance(0.005) { Vec3 { ..point, y: odd_numbers[@rng.below(8)] } } else { point }
}

fn Twins.any_placement(edit self) -> Mat4<F32> {
  turn = Quat.from_rotation_vector(scatter(edit @rng, [F32(0), 3, 3][@rng.below(3)]))
  scale = vec3(@unit, @unit, if @rng.chance(0.2) { -0.1 * @unit } else { @unit })
  spot = @focus + scatter(edit @rng, [F32(3), 9, 20][@rng.below(3)] * @unit)
  var placement = Mat4.from_scale_rotation_translation(scale, turn, spot)
  spoil(edit placement, edit @rng)
  placement
}

// Now and then, a model's x is in a tiny or a huge unit, and its placement makes up for that.
fn Twins.any_stretch(edit self, edit placement: Mat4<F32>) -> Vec3<F32> {
  stretch = if @rng.chance(0.85) {
    F32(1)
  } else {
    [F32(1e-37), 1e-33, 1e-20, 1e20, 1e36][@rng.below(5)]
  }

  for edit entry in placement.columns[0] { entry /= stretch }
  vec3(stretch, 1, 1)
}

// Adds a lone triangle or a mesh. It may be a speck, a flat wall, or larger than the view.
pub fn Twins.add_blocker(edit self) {
  reach = [F32(0.05), 0.4, 1, 2, 5, 12, 300][@rng.below(7)]
  thickness = [F32(0), 1][@rng.below(2)]
  var placement = @any_placement()
  scale = @any_stretch(edit placement) * vec3(F32(1), 1, thickness)
  vertices = List.filled_by(3 + @rng.below(30), _ => @any_point(reach) * scale)
  facing = Facing.all[@rng.below(3)]
  if @rng.chance(0.3) {
    var corners = [vertices[0], vertices[1], vertices[2]]
    for edit corner in corners { corner = placement.transform_point(corner) }
    @fast.add_triangle(corners, facing)
    @plain.add(corners, facing, none)
    return
  }

  var triangles = List.filled(@rng.below([3, 12, 40][@rng.below(3)]), [u32(0); 3])
  for edit corners in triangles {
    for edit corner in corners { corner = u32(@rng.below(vertices.size)) }
  }

  @fast.add_mesh(vertices, triangles, facing, placement) catch e { panic("{e}") }
  for [a, b, c] in triangles {
    @plain.add([vertices[a], vertices[b], vertices[c]], facing, placement)
  }
}

// Adds some blockers to a second pair of buffers, and merges those in. The second Buffer has this
// one's blockers left over from an earlier frame.
pub fn Twins.merge_blockers(edit self, count: Size) {
  var others = copy self
  others.fast.begin_frame(@camera)
  others.plain = PlainBuffer(@fast.width(), @fast.height(), @camera, @range)
  for _ in 0..count { others.add_blocker() }
  @fast.merge(others.fast) catch e { panic("{e}") }
  @plain.merge(others.plain)
  @rng = others.rng
}

pub fn Twins.differing_pixel(self) -> (Int, Int)? {
  for y in 0..@fast.height() {
    for x in 0..@fast.width() {
      if @fast.depth_at(x, y) != @plain.depth_at(x, y) { return (x, y) }
      if @fast.guaranteed_depth(x, y) != @plain.guaranteed_depth(x, y) { return (x, y) }
    }
  }

  none
}

// Some boxes have their ends the wrong way round.
pub fn Twins.any_track(edit self) -> Track {
  size = @any_point([F32(0), 0.05, 0.3, 1, 4][@rng.below(5)])
  var half = if @rng.chance(0.9) { size.abs() } else { size }
  var from = scatter(edit @rng, 6), to = scatter(edit @rng, [F32(6), 40][@rng.below(2)])
  var placement: Mat4<F32>? = none
  if @rng.chance(0.5) {
    var matrix = @any_placement()
    stretch = @any_stretch(edit matrix)
    (from, to, half, placement) = (from * stretch, to * stretch, half * stretch, matrix)
  } else {
    (from, to, half) = (@focus + from * @unit, @focus + to * @unit, half * @unit)
  }

  Track { from, to, half, placement }
}

// Compares the answers at each step of a box's slide, as a shortcut's rounding would show near the
// place where they change.
pub fn Twins.differing_box(edit self) -> (Bounds<F32>, Mat4<F32>?)? {
  track = @any_track()
  var differing: Bounds<F32>? = none
  at_start = @ask_both(track.box_at(track.from), track.placement, edit differing)
  if @ask_both(track.box_at(track.to), track.placement, edit differing) != at_start {
    _ = track.narrowed(25, box => @ask_both(box, track.placement, edit differing))
  }

  (try differing, track.placement)
}

// Returns the plain buffer's answer, and keeps the box in `differing` if the other's isn't the
// same.
fn Twins.ask_both(
  self,
  box: Bounds<F32>,
  placement: Mat4<F32>?,
  edit differing: Bounds<F32>?,
) -> Bool {
  answer = @plain.is_visible(box, placement)
  if is_visible(@fast, box, placement) != answer { differing = box }
  answer
}
