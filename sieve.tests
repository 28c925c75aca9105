import extra/space { Mat4 }

type Point = (F32, F32, F32)

// The camera changes nothing, so the screen of 20 by 10 goes from -1 to 1, and z is the depth.
fn sifted(eight: [[Point; 3]; 8], facing: Facing) -> Sifted {
  batch = Batch.of(k => {
    [a, b, c] = eight[k]
    [vec3(a.0, a.1, a.2), vec3(b.0, b.1, b.2), vec3(c.0, c.1, c.2)]
  })

  batch.sift(Projection(Mat4.identity(), :zero_to_one), facing, 20, 10)
}

const triangles: [[Point; 3]; 8] = [
  [(0, 0, 0.5), (0.5, 0, 0.5), (0, 0.6, 0.5)],
  [(0, 0, 0.5), (0, 0.6, 0.5), (0.5, 0, 0.5)],         // It goes clockwise.
  [(0, 0, -0.5), (0.5, 0, 0.5), (0, 0.6, 0.5)],        // It crosses the near plane.
  [(0, 0, -0.5), (0.5, 0, -0.5), (0, 0.6, -0.1)],      // It's before the near plane.
  [(1, 0, 0.5), (1.5, 0, 0.5), (1, 0.6, 0.5)],         // It's off to the right.
  [(0, -3, 0.5), (0.5, -3, 0.5), (0, -1, 0.5)],        // It's below the screen.
  [(0.06, 0, 0.5), (0.14, 0, 0.5), (0.06, 0.6, 0.5)],  // It's between two columns of centers.
  [(-9, -9, 0.25), (9, -9, 0.25), (0, 9, 0.25)],       // It's larger than the screen.
]

test "only triangles that may cover a pixel are kept" {
  expect sifted(triangles, :both).kept == 0b1000_0111
  expect sifted(triangles, :counterclockwise).kept == 0b1000_0101
  expect sifted(triangles, :clockwise).kept == 0b0000_0010
}

test "a triangle gets its pixels and its depth, or everything if the near plane cuts it" {
  found = sifted(triangles, :both)
  limits = [0, 2, 7].map(k => {
    (found.lefts[k], found.tops[k], found.rights[k], found.bottoms[k], found.nearests[k])
  })

  expect limits
    == [(10, 2, 15, 5, far_depth / 2 - 1), (0, 0, 20, 10, 0), (0, 0, 20, 10, far_depth / 4 - 1)]
}
