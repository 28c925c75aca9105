test "the box is the tightest one around the points" (coordinates: List<(i8, i8, i8)>) {
  points = coordinates.map(((x, y, z)) => vec3(F32(x), F32(y), F32(z)))
  if not points.is_empty() { expect bounds_of(points) == Bounds.from_points(points) }
}

test "a NaN is left out, wherever it comes" {
  var points = List.filled(each(2, 8, 11), vec3(F32(1), 2, 3))
  points[each(0..points.size)].y = F32.nan()
  expect bounds_of(points) == Bounds { low: vec3(1, 2, 3), high: vec3(1, 2, 3) }
}
