# occlusion
Tells a 3D game which objects are certainly hidden behind its walls, so that it needn't draw them.
Each frame, the game adds its biggest triangles as blockers, and then asks about each object's
bounding box, or has a scene list the visible ones in one call. The answer errs only one way: a
hidden box may be called visible.

Add it to a Stet program with `stet add PATH_TO_THIS_FOLDER game/occlusion`.

```stet
import vectors { vec3 }
import extra/space { Bounds, Mat4 }
import game/occlusion { Buffer }

fn main() {
  var buffer = Buffer(640, 360, :zero_to_one)

  // The camera is at the origin, and looks down -z at a wall that's 5 away.
  buffer.begin_frame(Mat4<F32>.perspective(1, 16.0 / 9.0, 0.1, 1000))
  buffer.add_mesh(
    [vec3(-3, -2, -5), vec3(3, -2, -5), vec3(3, 2, -5), vec3(-3, 2, -5)],
    [[0, 1, 2], [0, 2, 3]],
  )

  sofa = Bounds<F32> { low: vec3(-1, -1, -9), high: vec3(1, 0, -8) }
  lamp = Bounds<F32> { low: vec3(5, -1, -9), high: vec3(6, 1, -8) }
  Console.print("{buffer.is_visible(sofa)} {buffer.is_visible(lamp)}")  // false true
}
```

| Call | What it does |
|-|-|
| `Buffer(width, height, depth_range)` | Makes a buffer, whose sides may be anything from 1 to 32,768 pixels. It reserves about 3.5 bits a pixel, and a large one typically uses 2. `depth_range` has to match your projection: `:zero_to_one`, `:minus_one_to_one` for OpenGL, or `:one_to_zero` for reversed Z. |
| `begin_frame(view_projection)` | Forgets the blockers, and sets the camera. It may be perspective or orthographic, and its far plane may be at infinity. |
| `add_triangle(corners, facing)` | Adds one blocker. Both its sides block, unless `facing` is `:counterclockwise` or `:clockwise`. |
| `add_mesh(vertices, triangles, facing, placement)` | Adds many, moved by an optional matrix. It fails with `MissingVertex` if an index is out of range. |
| `merge(other)` | Adds another buffer's blockers. It fails with a `Mismatch`, and changes nothing, if their `:size`, `:depth_range` or `:camera` differs. |
| `is_visible(box)`, `is_visible_at(box, placement)` | Returns false if the box is behind blockers or out of view. |
| `guaranteed_depth(x, y)`, `depth_at(x, y)` | Read a tile's depth or a pixel's, for a debug view. |

Blockers have to be opaque, and no larger than what the game draws. Add the nearest first, which is
faster and hides more. The answers are for a screen of the buffer's size, so a larger one may show
an object through a gap that falls between the buffer's pixels.

A flat wall that's alone in a buffer has no cracks, at any angle and in any order of its triangles.
Coverage may still be discarded where it shares a tile of 8 by 4 pixels with other blockers, or
where a glancing wall is dealt among merged buffers. That can only make a hidden box visible.

A wall that's exactly on the near plane blocks, as a 2D game's foreground should, with an
orthographic camera that looks along an axis. But wherever rounding leaves in doubt which side of
that plane a wall is on, it may block nothing. Rounding in the game's own matrix can also put the
plane a hair past the wall. Neither happens if the camera, its near plane and the wall are all at 0
on that axis.

If the game culls its blockers' back faces, pass `facing`. That's the order of the corners after all
the matrices, with clip space's y pointing up. So swap it if your projection flips y, as is usual in
Vulkan, and for a placement that mirrors a mesh if your engine makes up for that. Otherwise the
faces that aren't drawn will hide things.

demo/main.stet looks through a doorway from three places, and prints what the buffer holds. Build it
with `stet build demo/main.stet -o tmp/demo`.

## A scene
A scene keeps the game's objects from frame to frame, and lists those to draw. The list is exactly
what asking about each would give, but neighborhoods that are hidden or out of view cost next to
nothing. A scene belongs to no buffer, so one can serve the camera and each light.

**For a light, put the buffer's near plane before every caster.** What's wholly before that plane
isn't visible, and so isn't listed. Many shadow maps clamp such a caster to the near plane instead
of clipping it, and the buffer can't know that, so its shadow would vanish.

```stet
import vectors { vec3 }
import extra/space { Bounds, Mat4 }
import game/occlusion { Buffer, Scene }

const furniture: u32 = 1
const casts_shadow: u32 = 2

fn main() {
  sofa = Bounds<F32> { low: vec3(-1, -1, -9), high: vec3(1, 0, -8) }
  lamp = Bounds<F32> { low: vec3(5, -1, -9), high: vec3(6, 1, -8) }
  var scene = Scene(), ids = List<u32>()
  scene.set(7, sofa, mask: furniture | casts_shadow)
  scene.set(3, lamp, mask: furniture)

  var buffer = Buffer(640, 360, :zero_to_one)
  buffer.begin_frame(Mat4<F32>.perspective(1, 16.0 / 9.0, 0.1, 1000))
  buffer.add_mesh(
    [vec3(-3, -2, -5), vec3(3, -2, -5), vec3(3, 2, -5), vec3(-3, 2, -5)],
    [[0, 1, 2], [0, 2, 3]],
  )

  scene.list_visible(buffer, edit ids)
  Console.print("{ids}")  // [3]

  // Setting the sofa again moves it in front of the wall.
  var placement = Mat4<F32>.identity()
  placement.columns[3] = [0, 0, 5, 1]
  scene.set(7, sofa, placement, furniture | casts_shadow)
  scene.list_visible(buffer, edit ids, casts_shadow)
  Console.print("{ids}")  // [7]
}
```

| Call | What it does |
|-|-|
| `Scene()` | Makes an empty scene. |
| `set(id, box, placement, mask)` | Adds an object, or wholly replaces the one with that id, which is any `u32`. The placement is optional. The mask has a bit for each of 32 layers, and has them all by default. |
| `remove(id)` | Removes an object, and returns whether it was there. |
| `get(id)`, `count()`, `clear()` | Read an `Object` back, count the objects, or empty the scene. |
| `list_visible(buffer, edit ids, mask)` | Replaces the contents of `ids` with the visible objects that share a layer with the mask, in rising order. The mask has all layers by default. If `ids` has room, this allocates nothing. |

These times are from bench/walk/main.stet, bench/open.stet and bench/million.stet, on one core of a
busy virtual Xeon. The ranges cover objects with and without placements. For a million, they also
cover the scene as it was first set, and after every object has moved and some enormous, remote and
NaN ones have been added.

| Objects | Listing | Asking about each |
|-|-|-|
| 100,000 in the walk through the town, with 4,500 visible | 1.2 ms | 3.1 ms |
| 100,000 in the open, all visible | 7.5 to 10.5 ms | 4.5 to 7.5 ms |
| A million in a field or a line behind a wall, or in one spot | under 0.02 ms | 20 to 45 ms |
| A million around the camera, out of view | 0.1 to 0.3 ms | 20 to 35 ms |
| A million that fill nine tenths of a wall's shadow, across and up | 0.4 to 0.8 ms | 30 to 50 ms |

**A game does better to ask about each if more than about a third of its objects are visible,** as
they may be outdoors. A list has to test each of those too, and then sort their ids.

Among a million, adding an object takes 0.5 to 3 microseconds, removing one 1 to 4, and moving one
2 to 8. Each takes about 200 bytes, with or without a placement, or 220 after a long series of
changes (bench/memory.stet).

Listing a million is at least 20 times as fast as asking about each, if at most one in a thousand is
visible and the rest are well clear of the blockers' edges and surfaces. An object is still asked
about alone if its neighborhood reaches past a blocker's edge, through its surface or across the
near plane. So a million that fill a wall's shadow to within two pixels of its edge are listed only
4 or 5 times as fast, and close behind a slanted wall it may be 7 times.

## Merging buffers
A game can deal its blockers out among several buffers, fill those side by side, and merge them
before it asks about anything. Begin each one's frame with the same matrix, even if it gets no
blockers. A merge leaves the other buffer as it was, and more blockers or merges may follow.

```stet
import parallel
import vectors { vec3 }
import extra/space { Bounds, Mat4 }
import game/occlusion { Buffer }

fn fill(edit buffer: Buffer, camera: Mat4<F32>, from: F32, to: F32, z: F32) {
  buffer.begin_frame(camera)
  buffer.add_triangle([vec3(from, -2, z), vec3(to, -2, z), vec3(to, 2, z)])
  buffer.add_triangle([vec3(from, -2, z), vec3(to, 2, z), vec3(from, 2, z)])
}

fn main() {
  var left = Buffer(640, 360, :zero_to_one), right = Buffer(640, 360, :zero_to_one)
  camera = Mat4<F32>.perspective(1, 16.0 / 9.0, 0.1, 1000)

  // Each wall is drawn on a thread of its own.
  _ = parallel.both_complete(
    () => fill(edit left, camera, -3, 0.5, -5),
    () => fill(edit right, camera, -0.5, 3, -6),
  )

  // The sofa is partly behind each wall.
  sofa = Bounds<F32> { low: vec3(-2, -1, -9), high: vec3(2, 0, -8) }
  Console.print("{left.is_visible(sofa)} {right.is_visible(sofa)}")  // true true
  left.merge(right)
  Console.print("{left.is_visible(sofa)}")  // false
}
```

These are a frame's averages in the walk through the town, from bench/walk/main.stet with and
without the argument `merges`. Two buffers either take the blockers in turn, or each takes those
that reach into its half of the view. They're filled on two cores of a virtual Xeon.

| Resolution | Buffers | Clearing and adding | The merge | Visible, of 100,000 boxes |
|-|-|-|-|-|
| 640 by 360 | One | 0.25 ms | | 4,646 |
| | Two, by halves | 0.33 ms | 0.012 ms | 4,658 |
| | Two, in turn | 0.55 ms | 0.015 ms | 4,818 |
| 1920 by 1080 | One | 0.47 ms | | 4,506 |
| | Two, by halves | 0.57 ms | 0.07 ms | 4,508 |
| | Two, in turn | 0.75 ms | 0.07 ms | 4,627 |

**In this walk, two threads are slower than one,** so time your own game. One buffer skips most of
its blockers, since they're behind nearer ones, but it can't skip those that only another buffer's
would hide. Dealing by parts of the screen wastes much less than dealing in turn, and hides more.
A merge itself takes nearly twice as long when the other buffer was filled on another core.

## How it works
A tile is 8 by 4 pixels. It has a guaranteed depth for all of them, and a nearer depth for those in
its 32-bit mask. A new blocker is merged into the mask, and once that's full the guarantee moves up.
If the blocker is far in front of what the mask holds, the old coverage is discarded instead, unless
that could crack a flat wall. One word operation tests all four rows of a tile, and eight tiles go
side by side in a vector. The idea is from "Masked Software Occlusion Culling", by Hasselgren,
Andersson and Akenine-Möller. When two buffers are merged, each tile takes the nearer guarantee, and
then the other's mask as a blocker.

Most of a frame's work never reaches a tile. A pyramid keeps the farthest guaranteed depth for
squares of every size. Each box gets a quick, loose estimate of its rectangle and depth, and one
read of the pyramid rules out over nine boxes in ten. The rest get the exact test. Meshes, triangles
and parts of triangles are skipped in the same way, if they couldn't change a tile. None of those
shortcuts changes an answer.

bench/walk/main.stet times 1,000 frames of a walk through a furnished building and its streets.
Half its boxes have a placement, half are in view, and nine in ten of those are hidden. On one core
of a busy virtual Xeon with AVX-512, a frame takes:

| Resolution | Clearing, and adding 19,000 triangles | Testing 100,000 boxes | The buffer's memory |
|-|-|-|-|
| 640 by 360 | 0.3 ms | 3.3 ms | 95 KB |
| 1920 by 1080 | 0.6 ms | 3.5 ms | 510 KB |

A box that's visible takes about four times as long as one that's ruled out. So does any box whose
numbers add up to around a billion or more, since it gets no estimate. bench/main.stet times a
simpler city.

A scene is a B-tree, in an order that keeps neighbors of a similar size together. Each group has an
extent: the box around its objects in the world, and a bound on their rounding. A group is skipped
if its extent is hidden by a stricter form of the exact test.

## What's proved
The main rule, that a box is never called hidden if a full depth buffer would show it, is only
partly proved. **The proofs take the geometry as given:** which pixels a triangle covers and how
deep it is, where a box or a scene's group lies on the screen, and whether it's out of view. That's
only tested, apart from the rule about the near plane.

Blockers and boxes:
- **A pixel is blocked only by what was added.** A frame begins with nothing blocked. A triangle
  blocks only the pixels that it covers, and no nearer than its own depth in each tile.
- **A box is called hidden only if it's out of view, or is behind blockers at every pixel** of its
  rectangle on the screen.
- **A box that crosses or touches the near plane is visible,** with or without a placement. That's
  proved for finite numbers, and for any crossing that shows when it's worked out in F64.
- **Adding a blocker never moves a tile's guaranteed depth farther away.**
- Until a tile has a guaranteed depth, its rule for discarding coverage keeps every pixel of
  blockers that don't overlap. The rest of why a flat wall has no cracks is only tested.
- A mesh is refused exactly if it names a missing vertex, and then nothing changes.

Merges:
- **After a merge that's accepted, each tile's guaranteed depth is at least as near as it was in
  either buffer.** No pixel is blocked nearer than the nearer of its two depths.
- **A merge that's refused changes nothing.**
- A merge is refused if the sizes, the depth ranges or the stored cameras differ, and accepted if
  they're all the same. So a buffer from an earlier frame is accepted if the camera hasn't moved.
  It's only tested that a buffer stores the game's whole camera, and that the reason given is right.

Scenes:
- **A scene holds just what was set and not removed.** A change leaves the other objects as they
  were, the count follows it, and `remove` says whether the object was there.
- **A scene lists only objects that are on the chosen layers and that the buffer calls visible,**
  and none twice. That it lists all of them is only partly proved: one is left out only if a box
  around it is hidden or out of view, by the test for groups.

Panics and memory:
- No numbers, no merges and no changes to a scene cause a panic, except a screen's size or a
  pixel's position that's out of range. So a game can say `must not panic`, and test/release.sh
  releases some that do.
- Beginning a frame, adding blockers, merging and testing boxes allocate nothing in a native build.
  But the game's own code copies a whole buffer if it says `buffers[0].merge(buffers[i])`. Write
  `buffers.edit_two(0, i, (a, b) => a.merge(b))` instead.

It isn't proved that anything gets hidden. Nor does a hidden box always stay so: a later blocker or
merge can make it visible again, unless it's behind its tiles' guaranteed depths.

The lemmas are in proofs/. Most of them follow the estimate's rounding for the near-plane rule, so
changing the order of its sums means changing them too.

## What's only tested
**That a box is never called hidden if a full depth buffer would show it** is tested as a whole,
against a plain depth buffer that shares no code with the package. NOTES.md says which depth buffer
is meant. The random scenes have meshes with holes, tilted near planes and screens of real sizes,
and each box is slid to where it's only just hidden. The geometry also has tests of its own:
- Pixels that are exactly on an edge are checked in whole numbers, at any slope, on screens up to
  32,768 wide or high, and with corners whose numbers get rounded.
- A triangle's margins for rounding are checked on cameras that are built to lose digits, and walls
  are drawn at every scale from underflow to overflow.
- The projection's bound on its rounding is checked in exact arithmetic, and so is whether a wall at
  the near plane blocks.
- The estimate's rectangle and depth have to take in the exact test's. Its allowances for rounding
  are proved to be enough for the near plane, and only tested for the rest.

**That the shortcuts change nothing** is tested against tests/plain.stet, which has none. Every
pixel's depth and every answer has to be the same, after merges too.

**That a merge keeps partial coverage** is only tested: two buffers' parts of a tile fill it, and a
wall that's dealt among several buffers has no cracks. So is that merging an empty buffer changes
nothing, and that merging into one gives it the other's depths.

**That a scene never leaves out a visible object** is only tested, since it needs every object in a
hidden extent to be hidden itself. Random crowds are compared with asking about each object. They
have odd numbers, cameras and placements, and most are only just hidden or only just visible. An
extent's margins are tested on placements that are built to lose digits. It's also only tested that
the list is in rising order and allocates nothing, and that a scene is as fast and as small as it
should be (test/costs.sh).

For a longer run than the gate's, build test/rules.stet, test/answers.stet or test/crowds.stet, and
give it a number of scenes. After changing a claim or a `require`, run slow/game.sh, which proves
each part of the package in a game that imports it.

**That a lone flat wall has no cracks** is tested on random walls at glancing angles, in any order,
with two sides, and with narrow strips far from the origin.

It's also only tested that walls do hide things, and that huge, infinite or NaN coordinates hide
nothing wrongly.
