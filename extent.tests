import random { Rng }
import ./footprint { Footprint }
import ./object { all_layers }
import ./projection { Projection }
import ./screen { Side }

const crate = Bounds<F32> { low: vec3(1, 2, 3), high: vec3(2, 4, 6) }

fn extent_of(box: Bounds<F32>, placement: Mat4<F32>? = none) -> Extent {
  Extent.of(Object { box, placement, mask: all_layers })
}

test "a box's extent is the box, whichever way round its ends are" {
  box = each(crate, Bounds { low: crate.high, high: crate.low })
  expect extent_of(box, each(none, some(Mat4.identity())))
    == Extent { low: vec3(1, 2, 3), high: vec3(2, 4, 6), reach: vec4(3, 6, 9, 1) }
}

test "a placed box's extent is around its corners in the world, whatever the placement's w" {
  turned = Mat4<F32> { columns: [[0, 1, 0, 0], [-1, 0, 0, 0], [0, 0, 2, 0], [10, 0, -9, 1]] }
  expect extent_of(crate, turned * each(F32(1), 0.25, 8))
    == Extent { low: vec3(6, 1, -3), high: vec3(8, 2, 3), reach: vec4(16, 3, 27, 1) }
}

test "an object is everywhere if it has an odd number, or if its w isn't positive" {
  odd = each(F32.nan(), F32.infinity(), -F32.infinity())
  expect extent_of(Bounds { ..crate, low: vec3(odd, 2, 3) }) == everywhere
  var placement = Mat4<F32>.identity()
  placement.columns[each(0..4)][each(0..4)] = odd
  expect extent_of(crate, placement) == everywhere

  placement = Mat4.identity()
  placement.columns[0][3] = each(-0.5, -0.75, -9.0)
  expect extent_of(crate, placement) == everywhere
}

test "a union takes in both extents" {
  other = extent_of(Bounds { low: vec3(-5, 3, 3), high: vec3(0, 3, 9) })
  expect extent_of(crate).union(other)
    == Extent { low: vec3(-5, 2, 3), high: vec3(2, 4, 9), reach: vec4(5, 6, 12, 1) }
  expect other.union(everywhere) == everywhere
}

fn footprint_of(object: Object, camera: Projection, side: Side) -> Footprint {
  seen_by = if object.placement is some(placement) { camera.placed(placement) } else { camera }
  Footprint.of(object.box, seen_by, side, side)
}

fn takes_in(outer: Footprint, inner: Footprint) -> Bool {
  if outer is :unbounded or inner is :out_of_view { return true }
  (outer, inner) is (:within(around, depth), :within(area, nearest))
    and around.left <= area.left
    and around.top <= area.top
    and around.right >= area.right
    and around.bottom >= area.bottom
    and depth <= nearest
}

test "an extent's footprint is its box's, with a little more margin" {
  camera = Projection(Mat4.identity(), :zero_to_one)
  box = Bounds<F32> { low: vec3(0, 0, 0.5), high: vec3(0.5, 0.5, 0.75) }
  expect Footprint.of(box, camera, 100, 100) is :within(area, nearest)
    and Footprint.around(extent_of(box), camera, 100, 100) == :within(area, nearest - 1)

  behind = Bounds { low: -box.high, high: -box.low }
  expect Footprint.around(extent_of(behind), camera, 100, 100) == :out_of_view
  expect Footprint.around(everywhere, camera, 100, 100) == :unbounded
}

fn between(edit rng: Rng, reach: F32) -> F32 { F32(rng.float() * 2.0 - 1.0) * reach }

fn any_matrix(edit rng: Rng) -> Mat4<F32> {
  var matrix = Mat4<F32>.identity()
  for edit column in matrix.columns {
    for k in 0..3 { column[k] = between(edit rng, 1) }
  }

  matrix
}

// A point that's far from its model's origin, with a placement that brings it back.
fn canceling_object(edit rng: Rng) -> Object {
  far = F32(2).pow(F32(rng.float() * 23.0))
  point = vec3(between(edit rng, far), between(edit rng, far), between(edit rng, far))
  var placement = any_matrix(edit rng)
  if rng.chance(0.3) { placement.columns[0][3] = between(edit rng, 1) }
  moved = placement.apply(Vec4.of(point, 0.0))
  for k in 0..4 { placement.columns[3][k] -= moved.component(k) }
  scale = [F32(1), 1, 3, 1e-9, 1e9][rng.below(5)]
  Object { box: Bounds { low: point, high: point }, placement: placement * scale, mask: all_layers }
}

// A camera's numbers are F64s here, so one of them can be slid to within an F64's rounding of where
// the object's own footprint changes. That may be a pixel, a step, a plane or the limit on w.
test "an extent's footprint takes in its object's, just where that changes" (seed: u64) {
  var rng = random.new(seed)
  for _ in 0..8 {
    object = canceling_object(edit rng)
    side = [100, 32_768][rng.below(2)]
    var matrix = any_matrix(edit rng)
    matrix.columns[3] = [0, 0, 2, 4]
    var camera = Projection(matrix, :zero_to_one)

    at = 12 + rng.below(4)
    var from = rng.float() * 10.0 - 5.0, to = rng.float() * 10.0 - 5.0
    if at == 15 and rng.chance(0.5) { (camera.entries[14], camera.weights[3]) = (9.0, 13.0) }
    camera.entries[at] = from
    (at_start, seeks_any_change) = (footprint_of(object, camera, side), rng.chance(0.5))
    for _ in 0..56 {
      camera.entries[at] = (from + to) / 2.0
      own = footprint_of(object, camera, side)
      expect takes_in(Footprint.around(Extent.of(object), camera, side, side), own)
      is_same = own == at_start
        or (not seeks_any_change and (own, at_start) is (:within(_, _), :within(_, _)))
      if is_same { from = camera.entries[at] } else { to = camera.entries[at] }
    }
  }
}
