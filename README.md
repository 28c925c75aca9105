# occlusion
This package tells a 3D game which objects are certainly hidden behind its walls, so that it needn't
draw them. Each frame, the game adds its biggest triangles to a buffer as blockers, and then asks
about each object's bounding box. The answer errs only one way: a hidden box may be called visible.

## Getting started
Make a program with `stet new game tool empty`, and in its folder run
`stet add PATH_TO_THIS_FOLDER game/occlusion`. Then put this in src/main.stet, and run it with
`stet run src/main.stet`.

```stet
import vectors { vec3 }
import extra/space { Bounds, Mat4 }
import game/occlusion { Buffer }

fn main() {
  var buffer = Buffer(640, 360, :zero_to_one)

  // The camera is at the origin, and looks down -z at a wall that's 5 away.
  buffer.begin_frame(Mat4<F32>.perspective(1, 16.0 / 9.0, 0.1, 1000))
  buffer.add_mesh(
    [vec3(-3, -2, -5), vec3(3, -2, -5), vec3(3, 2, -5), vec3(-3, 2, -5)],
    [[0, 1, 2], [0, 2, 3]],
  )

  sofa = Bounds<F32> { low: vec3(-1, -1, -9), high: vec3(1, 0, -8) }
  lamp = Bounds<F32> { low: vec3(5, -1, -9), high: vec3(6, 1, -8) }
  Console.print("{buffer.is_visible(sofa)} {buffer.is_visible(lamp)}")  // false true
}
```

| Call | What it does |
|-|-|
| `Buffer(width, height, depth_range)` | Makes a buffer, whose sides may be anything from 1 to 32,768 pixels. It reserves about 3.5 bits a pixel, and a large one typically uses 2. `depth_range` has to match your projection: `:zero_to_one`, `:minus_one_to_one` for OpenGL, or `:one_to_zero` for reversed Z. |
| `begin_frame(view_projection)` | Forgets the blockers, and sets the camera. It may be perspective or orthographic, and its far plane may be at infinity. |
| `add_triangle(corners, facing)` | Adds one blocker. Both its sides block, unless `facing` is `:counterclockwise` or `:clockwise`. |
| `add_mesh(vertices, triangles, facing, placement)` | Adds many, moved by an optional matrix. It fails with `MissingVertex` if an index is out of range. |
| `merge(other)` | Adds another buffer's blockers. It fails with a `Mismatch`, and changes nothing, if their `:size`, `:depth_range` or `:camera` differs. |
| `is_visible(box)`, `is_visible_at(box, placement)` | Returns false if the box is behind blockers or out of view. |
| `guaranteed_depth(x, y)`, `depth_at(x, y)` | Read a tile's depth or a pixel's, for a debug view. |

Add the nearest blockers first, which is faster and hides more.

## Mistakes that make an object vanish
The buffer can't detect any of these, and each can hide something that the player should see.
- **The depth range doesn't match the projection.** With a reversed-Z matrix in a `:zero_to_one`
  buffer, a wall hides what's in front of it.
- **The facing is wrong,** so faces that aren't drawn hide things. If the game culls its blockers'
  back faces, pass `facing`. That's the order of the corners after all the matrices, with clip
  space's y pointing up. So swap it if your projection flips y, as is usual in Vulkan, and for a
  placement that mirrors a mesh if your engine makes up for that.
- **The buffer is smaller than the screen.** The answers are for a screen of the buffer's size, so a
  larger one may show an object through a gap that falls between the buffer's pixels.
- **A blocker isn't opaque, or is larger than what the game draws.**
- **A merged buffer still holds an earlier frame.** It's accepted if the camera hasn't moved, so a
  door that has opened would still block. Begin every buffer's frame, even if it gets no blockers.
- **A light's near plane is past a shadow's caster.** What's wholly before that plane isn't visible.
  Many shadow maps clamp such a caster to the plane instead of clipping it, so its shadow would
  vanish. Put the buffer's near plane before every caster.

## Harmless limits
These can only make a hidden box visible. NOTES.md has the finer rules.
- A flat wall that's alone in a buffer has no cracks. But coverage may be discarded where it shares
  a tile of 8 by 4 pixels with other blockers, or where a glancing wall is dealt among merged
  buffers.
- What's hidden can depend on the blockers' order, and on which buffer is merged into which. A later
  blocker or merge can even make a box visible again, unless it's behind its tiles' guaranteed
  depths.
- A wall that's exactly on the near plane blocks, as a 2D game's foreground should, with an
  orthographic camera that looks along an axis. But it may block nothing if rounding leaves its side
  of that plane in doubt, or if the game's own matrix puts the plane a hair past it. Neither happens
  if the camera, its near plane and the wall are all at 0 on that axis.

## Listing a scene
A scene keeps the game's objects from frame to frame, and lists those to draw. The list is exactly
what asking about each would give, but neighborhoods that are hidden or out of view cost next to
nothing. Listing changes neither the scene nor the buffer, and one scene can serve the camera and
each light.

```stet
import vectors { vec3 }
import extra/space { Bounds, Mat4 }
import game/occlusion { Buffer, Scene }

const furniture: u32 = 1
const casts_shadow: u32 = 2

fn main() {
  sofa = Bounds<F32> { low: vec3(-1, -1, -9), high: vec3(1, 0, -8) }
  lamp = Bounds<F32> { low: vec3(5, -1, -9), high: vec3(6, 1, -8) }
  var scene = Scene(), ids = List<u32>()
  scene.set(7, sofa, mask: furniture | casts_shadow)
  scene.set(3, lamp, mask: furniture)

  var buffer = Buffer(640, 360, :zero_to_one)
  buffer.begin_frame(Mat4<F32>.perspective(1, 16.0 / 9.0, 0.1, 1000))
  buffer.add_mesh(
    [vec3(-3, -2, -5), vec3(3, -2, -5), vec3(3, 2, -5), vec3(-3, 2, -5)],
    [[0, 1, 2], [0, 2, 3]],
  )

  scene.list_visible(buffer, edit ids)
  Console.print("{ids}")  // [3]

  // Setting the sofa again moves it in front of the wall.
  var placement = Mat4<F32>.identity()
  placement.columns[3] = [0, 0, 5, 1]
  scene.set(7, sofa, placement, furniture | casts_shadow)
  scene.list_visible(buffer, edit ids, casts_shadow)
  Console.print("{ids}")  // [7]
}
```

| Call | What it does |
|-|-|
| `Scene()` | Makes an empty scene. |
| `set(id, box, placement, mask)` | Adds an object, or wholly replaces the one with that id, which is any `u32`. The placement is optional. The mask has a bit for each of 32 layers, and has them all by default. |
| `remove(id)` | Removes an object, and returns whether it was there. |
| `get(id)`, `count()`, `clear()` | Read an `Object` back, count the objects, or empty the scene. |
| `list_visible(buffer, edit ids, mask)` | Replaces the contents of `ids` with the visible objects that share a layer with the mask, in rising order. The mask has all layers by default. If `ids` has room, this allocates nothing. |

## Merging buffers
A game can deal its blockers out among several buffers that have the same camera, fill those side by
side, and merge them before it asks about anything. A merge leaves the other buffer as it was, and
more blockers or merges may follow. Merging a buffer with no blockers changes nothing, and merging
into one gives it the other's depths and answers.

```stet
import parallel
import vectors { vec3 }
import extra/space { Bounds, Mat4 }
import game/occlusion { Buffer }

fn fill(edit buffer: Buffer, camera: Mat4<F32>, from: F32, to: F32, z: F32) {
  buffer.begin_frame(camera)
  buffer.add_triangle([vec3(from, -2, z), vec3(to, -2, z), vec3(to, 2, z)])
  buffer.add_triangle([vec3(from, -2, z), vec3(to, 2, z), vec3(from, 2, z)])
}

fn main() {
  var left = Buffer(640, 360, :zero_to_one), right = Buffer(640, 360, :zero_to_one)
  camera = Mat4<F32>.perspective(1, 16.0 / 9.0, 0.1, 1000)

  // Each wall is drawn on a thread of its own.
  _ = parallel.both_complete(
    () => fill(edit left, camera, -3, 0.5, -5),
    () => fill(edit right, camera, -0.5, 3, -6),
  )

  // The sofa is partly behind each wall.
  sofa = Bounds<F32> { low: vec3(-2, -1, -9), high: vec3(2, 0, -8) }
  Console.print("{left.is_visible(sofa)} {right.is_visible(sofa)}")  // true true
  left.merge(right)
  Console.print("{left.is_visible(sofa)}")  // false
}
```

If the buffers are in a list, write `buffers.edit_two(0, i, (a, b) => a.merge(b))`, since
`buffers[0].merge(buffers[i])` copies a whole buffer.

## Speed
These times are from the programs in bench/, on a virtual AMD EPYC with AVX-512.

bench/walk/main.stet takes 1,000 frames of a walk through a furnished building and its streets. A
frame has 19,000 triangles and 100,000 boxes. Half of the boxes have a placement, and half are in
view. With the argument `merges`, it fills two buffers on two cores, which either take the blockers
in turn or each take those that reach into their half of the view.

| Resolution | Buffers | Clearing and adding blockers | Merging | Boxes called visible |
|-|-|-|-|-|
| 640 by 360 | One, of 95 KB | 0.17 ms | | 4,646 |
| | Two, by halves | 0.15 ms | 0.007 ms | 4,658 |
| | Two, in turn | 0.26 ms | 0.006 ms | 4,818 |
| 1920 by 1080 | One, of 510 KB | 0.30 ms | | 4,506 |
| | Two, by halves | 0.27 ms | 0.03 ms | 4,508 |
| | Two, in turn | 0.40 ms | 0.05 ms | 4,627 |

**A second thread gains little here, and can be slower,** so time your own game. One buffer skips
the blockers that are behind nearer ones, but not those that only another buffer's would hide.

| Objects | Listing a scene | Asking about each |
|-|-|-|
| 100,000 in that walk, at either resolution | 0.7 ms | 1.7 ms |
| 100,000 in the open, all visible | 5 to 6.5 ms | 3 to 4 ms |
| A million in a field or a line behind a wall, or in one spot | under 0.01 ms | 8 to 21 ms |
| A million around the camera, out of view | under 0.1 ms | 8 to 15 ms |
| A million that fill nine tenths of a wall's shadow, across and up | 0.25 ms | 12 to 18 ms |

**Ask about each object if more than about a third are visible,** as they may be outdoors. Listing a
million is at least 20 times as fast as asking, if at most one in a thousand is visible and the rest
are well clear of the blockers' edges and surfaces. If they crowd an edge or are close behind a
slanted wall, it may be only 4 to 7 times as fast.

Among a million, adding an object takes up to 2 microseconds, removing one up to 3, and moving one
up to 6. Each takes about 200 bytes, or 225 after a long series of changes.

## How it works
Each tile has a guaranteed depth for all of its 32 pixels, and a nearer depth for those in its mask.
A new blocker is merged into the mask, and once that's full the guarantee moves up. If the blocker
is far in front of the mask, the old coverage may be discarded instead, as discard.stet explains.
One word operation tests all four rows of a tile, and eight tiles go side by side in a vector. When
two buffers are merged, each tile takes the nearer guarantee, and then the other's mask as a
blocker. The idea is from "Masked Software Occlusion Culling", by Hasselgren, Andersson and
Akenine-Möller.

Most of a frame's work never reaches a tile. A pyramid keeps the farthest guaranteed depth for
squares of every size. Each box gets a quick, loose estimate of its rectangle and depth, and one
read of the pyramid rules out most boxes. The rest get the exact test, which takes a few times as
long. Hidden meshes and triangles are skipped in the same way.

A scene is a B-tree, in an order that keeps neighbors of a similar size together. Each group has an
extent, which is the box around its objects in the world and a bound on their rounding. A group is
skipped if its extent is hidden by a stricter form of the exact test.

## What's proved
The main rule, that a box is never called hidden if a full depth buffer would show it, is only
partly proved. **The proofs take the geometry as given:** which pixels a triangle covers and how
deep it is, where a box or a scene's group lies on the screen, and whether it's out of view. That's
only tested, apart from the rule about the near plane.

Blockers and boxes:
- **A pixel is blocked only by what was added.** A frame begins with nothing blocked. A triangle
  blocks only the pixels that it covers, and no nearer than its own depth in each tile.
- **A box is called hidden only if it's out of view, or is behind blockers at every pixel** of its
  rectangle on the screen.
- **A box that crosses or touches the near plane is visible,** with or without a placement. That's
  proved for finite numbers, and for any crossing that shows when it's worked out in F64.
- **Adding a blocker never moves a tile's guaranteed depth farther away.**
- Until a tile has a guaranteed depth, its rule for discarding coverage keeps every pixel of
  blockers that don't overlap. The rest of why a flat wall has no cracks is only tested.
- A mesh is refused exactly if it names a missing vertex, and then nothing changes.

Merges:
- **After a merge that's accepted, each tile's guaranteed depth is at least as near as it was in
  either buffer.** No pixel is blocked nearer than the nearer of its two depths.
- **A merge that's refused changes nothing.**
- A merge is refused if the sizes, the depth ranges or the stored cameras differ, and accepted if
  they're all the same. Storing the game's camera and giving the right reason are only tested.

Scenes:
- **A scene holds just what was set and not removed.** A change leaves the other objects as they
  were, the count follows it, and `remove` says whether the object was there.
- **A scene lists only objects that are on the chosen layers and that the buffer calls visible,**
  and none twice. That it lists all of them is only partly proved: one is left out only if a box
  around it is hidden or out of view, by the test for groups.

Panics and memory:
- No numbers, no merges and no changes to a scene cause a panic, except a screen's size or a
  pixel's position that's out of range. So a game can say `must not panic`, and test/release.sh
  releases some that do.
- Beginning a frame, adding blockers, merging and testing boxes allocate nothing in a native build.

It isn't proved that anything gets hidden.

## What's only tested
- **A box is never called hidden if a full depth buffer would show it.** This is tested as a whole,
  against a plain depth buffer that shares no code with the package. The blockers are random, and
  each box is slid to where it's only just hidden.
- **The geometry is right.** Pixels on an edge, the projection's bound on its rounding and walls at
  the near plane are checked in exact arithmetic. The other margins for rounding are tried on
  cameras and placements that are built to lose digits, and on huge, infinite and NaN coordinates.
- **Walls do hide things, and a lone flat wall has no cracks,** at glancing angles and in any order.
- **The shortcuts change nothing.** Every pixel's depth and every answer has to be the same as in
  tests/plain.stet, which has none.
- **A merge keeps partial coverage,** and one with an empty buffer gives the other's depths.
- **A scene never leaves out a visible object.** Random crowds, most of which are only just hidden
  or only just visible, are compared with asking about each object.
- **A scene's list is in rising order and allocates nothing,** and a scene is as fast and as small
  as it should be.

## Working on the package
The package's calls are in occlusion.stet and scene.stet. A module's own tests are beside it, as
tile.tests is beside tile.stet. A change has to pass `stet prove --thorough`, and then
`stet test --thorough --scripts`.

| Folder | What it's for |
|-|-|
| tests/ | It has the tests of the whole package, which `stet test` runs, with their slow models and the helpers that all tests share. |
| test/ | It has the scripts that `--scripts` adds. They try real sizes, check a scene's costs and release a game. For a longer run, build rules.stet, answers.stet or crowds.stet, and give it a count. |
| slow/ | It has what takes too long for every change. After changing a claim or a `require`, run slow/game.sh, which proves each part of the package in a game that imports it. |
| bench/ | It has the programs that measure speed and memory. Build one with `stet build`, since `stet run` doesn't optimize. |
| proofs/ | It has the lemmas. Most follow the estimate's rounding for the near-plane rule, so changing the order of its sums means changing them too. |
| demo/ | Its program looks through a doorway from three places, and prints what the buffer holds. Run it with `stet run demo/main.stet`. |
