// A furnished building of three storeys, the streets around it, and a walk through both.
import math { tau }
import random { Rng }
import vectors { Vec3, vec3 }
import extra/space { Bounds, Mat4, Quat }

pub data Mesh { vertices: List<Vec3<F32>>, triangles: List<[u32; 3]> }
pub type Shape = placed(Size, Mat4<F32>) | lone([Vec3<F32>; 3])

// `span` is the box around it in the world. A placed shape names one of the town's meshes.
pub data Blocker { shape: Shape, span: Bounds<F32> }

pub data Model { box: Bounds<F32>, placement: Mat4<F32> }

pub data Town {
  meshes: List<Mesh>,
  blockers: List<Blocker>,
  boxes: List<Bounds<F32>>,
  models: List<Model>,
}

const room: F32 = 6
const storey: F32 = 3
const rooms_across = 6
const rooms_deep = 4
const storeys = 3

pub fn Town.new(object_count: Size) -> Town {
  var rng = random.new(1)
  meshes: List<Mesh> = [cube(), urn(6, 3), urn(8, 5), urn(12, 10), urn(25, 10)]
  var town = Town { meshes, blockers: [], boxes: [], models: [] }
  town.add_streets(edit rng)
  for level in 0..storeys { town.add_storey(F32(level) * storey, edit rng) }
  for _ in 0..object_count / 2 {
    (spot, half) = any_object(edit rng)
    town.boxes.push(Bounds { low: spot - half, high: spot + half })
    (origin, reach) = any_object(edit rng)
    placement = turned(origin, vec3(1, 1, 1), edit rng)
    town.models.push(Model { box: Bounds { low: -reach, high: reach }, placement })
  }

  town
}

// The walk goes east through a row of doorways, and back around the building by the street.
const route: [(F32, F32); 6] = [(-6, 9), (42, 9), (42, 30), (18, 30), (-6, 30), (-6, 9)]
const route_times: [F32; 6] = [0, 0.6, 0.7, 0.8, 0.9, 1]

// Where the eye is and which way it looks, for a time from 0 to 1.
pub fn walker_at(time: F32) -> (Vec3<F32>, Vec3<F32>) {
  leg = route_times[1..5].count(start => start <= time)
  ((x, z), (next_x, next_z)) = (route[leg], route[leg + 1])
  part = (time - route_times[leg]) / (route_times[leg + 1] - route_times[leg])
  heading = (next_z - z).atan2(next_x - x) + 0.9 * (time * 70.0).sin()
  eye = vec3(x, 1.7, z).mix(vec3(next_x, 1.7, next_z), part)
  (eye, vec3(heading.cos(), 0.12 * (time * 113.0).sin(), heading.sin()))
}

fn between(edit rng: Rng, low: F32, high: F32) -> F32 { low + (high - low) * F32(rng.float()) }

fn turned(spot: Vec3<F32>, scale: Vec3<F32>, edit rng: Rng) -> Mat4<F32> {
  turn = Quat.from_rotation_vector(vec3(0, between(edit rng, 0, F32(tau)), 0))
  Mat4.from_scale_rotation_translation(scale, turn, spot)
}

// An object's center and half its size, which is from a cup's to a room's. Most are small.
fn any_object(edit rng: Rng) -> (Vec3<F32>, Vec3<F32>) {
  size = 0.05 * F32(60).pow(between(edit rng, 0, 1).powi(2))
  half = vec3(size, min(size * between(edit rng, 0.5, 1), 1.5), size * between(edit rng, 0.5, 1))
  height = F32([0, 0, 0, 0, 0, 0, 1, 2][rng.below(8)]) * storey + half.y + between(edit rng, 0, 1)
  if rng.chance(0.4) {
    return (vec3(between(edit rng, 0, 36), height, between(edit rng, 0, 24)), half)
  }

  (vec3(between(edit rng, -100, 136), height, between(edit rng, -100, 124)), half)
}

fn Town.place(edit self, mesh: Size, placement: Mat4<F32>) {
  points = @meshes[mesh].vertices.map(vertex => placement.transform_point(vertex))
  @blockers.push(Blocker { shape: :placed(mesh, placement), span: Bounds.from_points(points) })
}

fn Town.add_slab(edit self, low: Vec3<F32>, size: Vec3<F32>) {
  @place(0, Mat4.from_scale_rotation_translation(size, Quat.identity(), low))
}

fn Town.add_panel(edit self, corner: Vec3<F32>, along: Vec3<F32>, across: Vec3<F32>) {
  for side in [along, across] {
    corners = [corner, corner + side, corner + along + across]
    @blockers.push(Blocker { shape: :lone(corners), span: Bounds.from_points(corners) })
  }
}

fn Town.add_streets(edit self, edit rng: Rng) {
  @add_panel(vec3(-300, -0.01, -300), vec3(600, 0, 0), vec3(0, 0, 600))
  for row in -3..=3 {
    for column in -2..=2 {
      if row == 0 and column == 0 { continue }

      // Each lot has four houses, some statues by the curb, and some signs.
      lot = vec3(F32(column) * 48.0, 0, F32(row) * 36.0)
      for house in 0..4 {
        corner = lot + vec3(F32(house % 2) * 18.0, 0, F32(house / 2) * 12.0)
        @add_slab(corner, vec3(18, between(edit rng, 7, 20), 12))
      }

      for _ in 0..6 {
        spot = lot + vec3(between(edit rng, 0, 36), 0, -2)
        @place(any_urn(edit rng), turned(spot, vec3(1.5, 2.5, 1.5), edit rng))
        size = between(edit rng, 0.1, 1.5)
        @add_panel(spot + vec3(F32(2), 2, 0), vec3(size, 0, size), vec3(0, size, 0))
      }
    }
  }
}

fn any_urn(edit rng: Rng) -> Size { [1, 1, 1, 2, 2, 2, 3, 3, 4][rng.below(9)] }

fn Town.add_storey(edit self, floor: F32, edit rng: Rng) {
  (length, depth) = (F32(rooms_across) * room, F32(rooms_deep) * room)
  @add_panel(vec3(0, floor + storey, 0), vec3(length, 0, 0), vec3(0, 0, depth))
  for row in 0..=rooms_deep {
    for column in 0..=rooms_across {
      corner = vec3(F32(column) * room, floor, F32(row) * room)
      if row < rooms_deep {
        @add_wall(corner, vec3(0, 0, 1), row == 1 or rng.chance(0.3))
      }

      if column < rooms_across { @add_wall(corner, vec3(1, 0, 0), rng.chance(0.5)) }
      if row == rooms_deep or column == rooms_across { continue }

      for side in [F32(1), 5] {
        spot = corner + vec3(between(edit rng, 1, 5), 0, side)
        mesh = if rng.chance(0.3) { 0 } else { any_urn(edit rng) }
        @place(mesh, turned(spot, vec3(0.9, between(edit rng, 0.7, 2), 0.9), edit rng))
      }
    }
  }
}

// A wall with a doorway is three slabs, and one without is a bare panel.
fn Town.add_wall(edit self, corner: Vec3<F32>, along: Vec3<F32>, has_doorway: Bool) {
  up = vec3(F32(0), 1, 0)
  if not has_doorway {
    @add_panel(corner, along * room, up * storey)
    return
  }

  thickness = vec3(along.z, 0, along.x) * 0.15
  @add_slab(corner, along * 2.4 + up * storey + thickness)
  @add_slab(corner + along * 3.6, along * 2.4 + up * storey + thickness)
  @add_slab(corner + along * 2.4 + up * 2.1, along * 1.2 + up * 0.9 + thickness)
}

// Corner i has x from bit 0, y from bit 1 and z from bit 2. Meshes look counterclockwise from
// outside.
fn cube() -> Mesh {
  faces: [[u32; 4]; 6] = [
    [0, 2, 3, 1],
    [4, 5, 7, 6],
    [0, 1, 5, 4],
    [2, 6, 7, 3],
    [0, 4, 6, 2],
    [1, 3, 7, 5],
  ]

  Mesh {
    vertices: List.filled_by(8, i => vec3(F32(i % 2), F32(i / 2 % 2), F32(i / 4))),
    triangles: faces.flat_map(([a, b, c, d]) => [[a, b, c], [a, c, d]]),
  }
}

// A rounded shape that's 1 high, with two triangles for each side of each band.
fn urn(sides: Size, bands: Size) -> Mesh {
  var mesh = Mesh { vertices: [], triangles: [] }
  for ring in 0..=bands {
    height = F32(ring) / F32(bands)
    radius = 0.1 + 0.4 * (0.5 + 2.6 * height).sin()
    for side in 0..sides {
      angle = F32(tau) * F32(side) / F32(sides)
      mesh.vertices.push(vec3(radius * angle.cos(), height, -radius * angle.sin()))
      if ring == bands { continue }

      (here, next) = (u32(ring * sides + side), u32(ring * sides + (side + 1) % sides))
      mesh.triangles.push([here, next, next + u32(sides)])
      mesh.triangles.push([here, next + u32(sides), here + u32(sides)])
    }
  }

  mesh
}
