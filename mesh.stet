// Measures a whole mesh, so that one which is hidden needn't be drawn.
import vectors { Vec3, vec3 }
import extra/space { Bounds }

// The box around the points. It leaves out any NaN, since a triangle with one blocks nothing.
pub inline fn bounds_of(points: [Vec3<F32>]) -> Bounds<F32> {
  var lows = [[F32.infinity(); 8]; 3], highs = [[-F32.infinity(); 8]; 3]
  if points.size < 8 {
    for point in points {
      widen(edit lows, edit highs, [[point.x; 8], [point.y; 8], [point.z; 8]])
    }
  } else {
    // The last eight may overlap those before them.
    for start in 0..points.size by 8 {
      at = min(start, points.size - 8)
      var group = [[F32(0); 8]; 3]
      for k in 0..8 {
        (group[0][k], group[1][k], group[2][k]) =
          (points[at + k].x, points[at + k].y, points[at + k].z)
      }

      widen(edit lows, edit highs, group)
    }
  }

  for apart in [4, 2, 1] {
    for axis in 0..3 {
      (low, high) = (lows[axis], highs[axis])
      for k in 0..8 {
        lows[axis][k] = if low[k ^ apart] < low[k] { low[k ^ apart] } else { low[k] }
        highs[axis][k] = if high[k ^ apart] > high[k] { high[k ^ apart] } else { high[k] }
      }
    }
  }

  Bounds {
    low: vec3(lows[0][0], lows[1][0], lows[2][0]),
    high: vec3(highs[0][0], highs[1][0], highs[2][0]),
  }
}

inline fn widen(edit lows: [[F32; 8]; 3], edit highs: [[F32; 8]; 3], group: [[F32; 8]; 3]) {
  for axis in 0..3 {
    for k in 0..8 {
      value = group[axis][k]
      lows[axis][k] = if value < lows[axis][k] { value } else { lows[axis][k] }
      highs[axis][k] = if value > highs[axis][k] { value } else { highs[axis][k] }
    }
  }
}
