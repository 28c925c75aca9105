import vectors { Vec3, vec3 }
import extra/space { Bounds }
import ./extent { everywhere }
import ./object { Object }

fn key_at(center: Vec3<F64>, size: F64 = 0.0, id: u32 = 0) -> Key {
  half = vec3(size, size, size) * 0.5
  box = Bounds { low: (center - half).to_f32(), high: (center + half).to_f32() }
  Key.of(Extent.of(Object { box, placement: none, mask: 1 }), id)
}

test "spreading moves each bit to four times its position" {
  bit = each(0..16)
  expect spread(u64(1) << bit) == u64(1) << (4 * bit)
}

test "objects in one cell come together, at any scale" {
  unit = F64(2).powi(each(-90, 0, 90))
  (here, near) = (key_at(vec3(9.0, 1, 1) * unit), key_at(vec3(9.01, 1.01, 1.01) * unit))
  far = key_at(each(vec3(13.0, 1, 1), vec3(9.0, 5, 1), vec3(9.0, 1, -1), vec3(1.0, 1, 1)) * unit)
  expect 0 < here.distance_to(near) < here.distance_to(far)
  expect (far < here) == (far < near)
}

test "a large object is kept apart from the small ones that it's among" {
  (here, near) = (key_at(vec3(9.0, 1, 1), 0.01), key_at(vec3(9.5, 1, 1), 0.02))
  expect here.distance_to(near) < here.distance_to(key_at(vec3(9.0, 1, 1), 4.0))
}

test "remote and enormous objects come after ordinary ones, and odd ones come last" {
  outlier = each(key_at(vec3(-1e30, 0, 0)), key_at(vec3(0.0, 0, 0), 1e30))
  expect key_at(vec3(900.0, 9, 9), 50.0) < outlier < Key.of(everywhere, 0)
}

test "objects in one spot are in the order of their ids" {
  (first, second) = (key_at(vec3(1.0, 2, 3), id: 7), key_at(vec3(1.0, 2, 3), id: 8))
  expect first < second and first.distance_to(second) == 0
}
