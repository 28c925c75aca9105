# occlusion
Tells a 3D game which objects are certainly hidden behind its walls, so that it needn't draw them.
Each frame, the game adds its biggest triangles as blockers, and then asks about each object's
bounding box. The answer errs only one way: a hidden box may be called visible.

Add it to a Stet program with `stet add PATH_TO_THIS_FOLDER game/occlusion`.

```stet
import vectors { vec3 }
import extra/space { Bounds, Mat4 }
import game/occlusion { Buffer }

fn main() {
  var buffer = Buffer(640, 360, :zero_to_one)

  // The camera is at the origin, and looks down -z at a wall that's 5 away.
  buffer.begin_frame(Mat4<F32>.perspective(1, 16.0 / 9.0, 0.1, 1000))
  buffer.add_mesh(
    [vec3(-3, -2, -5), vec3(3, -2, -5), vec3(3, 2, -5), vec3(-3, 2, -5)],
    [[0, 1, 2], [0, 2, 3]],
  )

  sofa = Bounds<F32> { low: vec3(-1, -1, -9), high: vec3(1, 0, -8) }
  lamp = Bounds<F32> { low: vec3(5, -1, -9), high: vec3(6, 1, -8) }
  Console.print("{buffer.is_visible(sofa)} {buffer.is_visible(lamp)}")  // false true
}
```

| Call | What it does |
|-|-|
| `Buffer(width, height, depth_range)` | Makes a buffer, at 3 bits a pixel. `depth_range` has to match your projection: `:zero_to_one`, `:minus_one_to_one` for OpenGL, or `:one_to_zero` for reversed Z. |
| `begin_frame(view_projection)` | Forgets the blockers, and sets the camera. It may be perspective or orthographic, and its far plane may be at infinity. |
| `add_triangle(corners, facing)` | Adds one blocker. Both its sides block, unless `facing` is `:counterclockwise` or `:clockwise`. |
| `add_mesh(vertices, triangles, facing, placement)` | Adds many, moved by an optional matrix. It fails with `MissingVertex` if an index is out of range. |
| `is_visible(box)`, `is_visible_at(box, placement)` | Returns false if the box is behind blockers or out of view. |
| `guaranteed_depth(x, y)`, `depth_at(x, y)` | Read a tile's depth or a pixel's, for a debug view. |

Blockers have to be opaque, and no larger than what the game draws. If it culls their back faces,
pass `facing`. Add the nearest first, which is faster and hides more.

demo/main.stet looks through a doorway from three places, and prints what the buffer holds. Build it
with `stet build demo/main.stet -o tmp/demo`.

## How it works
A tile is 8 by 4 pixels. It has a guaranteed depth for all of them, and a nearer depth for those in
its 32-bit mask. A new blocker is merged into the mask, and once that's full the guarantee moves up.
If the blocker is far in front of what the mask holds, the old coverage is discarded instead. One
word operation tests all four rows of a tile, and eight tiles go side by side in a vector. The idea
is from "Masked Software Occlusion Culling", by Hasselgren, Andersson and Akenine-Möller.

bench/main.stet times a city of 1,024 buildings. On one core of a virtual Xeon with AVX-512:

| Resolution | Clearing, and adding 12,288 triangles | Testing 100,000 boxes, a quarter of them in view |
|-|-|-|
| 640 by 360 | 0.7 ms | 4.0 ms |
| 1920 by 1080 | 1.2 ms | 4.3 ms |
| 3840 by 2160 | 2.1 ms | 4.6 ms |

## What's proved
- Adding a blocker never moves a tile's guaranteed depth farther away.
- A box is visible if its projected corners lie on both sides of the near plane, or one is on it.
  Projecting them is only tested.
- When a tile merges or discards, no pixel's depth comes nearer unless the new blocker covers that
  pixel, and then no nearer than the blocker. A blocker that covers a whole tile always counts.
- The search of a rectangle of pixels says "hidden" only if every one of them is blocked at a nearer
  depth.
- A mesh is refused exactly if it names a missing vertex, and then nothing changes.
- No numbers cause a panic, and beginning a frame, adding blockers and testing boxes allocate
  nothing. A screen's size and a pixel's position are checked as they're passed in, and panic if
  they're out of range.

## What's only tested
**That a box is never called hidden if a full depth buffer would show it** is tested as a whole, on
random scenes against a plain depth buffer in tests/. The proofs cover the tiles, but not the
floating-point geometry that finds a triangle's pixels and depths, or a box's rectangle and depth.
NOTES.md says which depth buffer is meant.

It's also only tested that walls do hide things, that triangles which share an edge leave no crack,
and that huge or NaN coordinates hide nothing wrongly.
