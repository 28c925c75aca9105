# Reviews

## 2027-01-07, at 0f7d284
**No bug found.** Everything was run from a separate game that imports the package.

### What was tried
- About 3,000 random scenes and 178,000 boxes, against a depth buffer in exact arithmetic. They had
  edges on pixel centers, all three depth ranges, orthographic, flipped, tilted and infinite
  cameras, screens from 7 by 3 to 32,768 by 1, tiny, huge and remote worlds, odd placements, and
  four buffers merged. No box was hidden wrongly, no merge moved a guarantee farther, and each
  scene's list matched asking about each. One wall took a column of pixels whose centers were under
  2^-24 of a pixel outside it, which NOTES.md allows.
- 1,100 flat walls, cut up, shuffled, dealt among three buffers and merged. None had a crack, and
  merging the result into an empty buffer gave the same depths.
- 3,000 boxes that cross the near plane by too little for an F64 to show. All were visible.
- A million objects in about 30 layouts, such as pipes, points, remote worlds and widely spaced ids.
  Each list was right, and a change took 1 to 4 microseconds. For the slow lists, see 4 below.
- The README's three examples print what they say, and the last passes `stet release`.

### For the owner to decide
Unless a case says otherwise, it has the README's first buffer, camera, wall and sofa. The first
three can make a visible object vanish, with no warning. The rest only cost time.

1. **A buffer from an earlier frame is merged if the camera hasn't moved.** Add the wall to B, and
   merge B into A. Begin A's next frame with the same matrix and no wall, but not B's, and merge
   again. That's accepted, and the sofa stays hidden. A game that skips an idle thread's
   `begin_frame` would see this when a door opens before a player who's standing still. The README
   says to begin each frame. Should a merge check that too?
2. **A buffer that's smaller than the screen misses narrow gaps,** as the README says. Cut the wall
   from x = -0.007 to 0.007. That's nearly three pixels at 1920 by 1080, where the sofa is visible,
   but at 640 by 360 it's hidden. The examples all use 640 by 360. Is the warning enough?
3. **A matrix that doesn't match the depth range isn't noticed.** With a reversed-Z matrix in a
   `:zero_to_one` buffer, a box in front of the wall, from (0, 0, -3) to (0.5, 0.5, -2), is hidden,
   and the sofa is visible. The README says that they have to match.
4. **Close behind a slanted blocker, listing is under 20 times as fast.** NOTES.md excepts only
   objects that crowd a blocker's edge. Should it except these too?
   - At 1920 by 1080, a wall runs from (-10, -20, -10) to (40, 20, -60), upright. For i under 400,
     j under 250 and k under 10, a cube of side 0.01 has its low corner at x = 0.05i - 8,
     y = 0.04j - 5 and z = -20.25 - x - 0.02k. None is near an edge, and only 500 are called
     visible. Listing takes 10 ms, which is 8 to 10 times as fast as asking about each. With the
     cubes 0.25 farther back, it's 31 times.
   - A million cubes that are 1 to 8 under a floor, and up to 200 away, get 11 to 14 times.
5. **Merging two buffers of one list copies one of them.** `buffers[0].merge(buffers[i])` compiles
   with no warning, allocates a whole buffer, and takes 0.085 ms instead of 0.022 at 1920 by 1080.
   The copy is made in the game's code, and `edit_two` avoids it.
6. **A wall that's exactly on the near plane blocks nothing,** as a 2D game's foreground might be.
   With `orthographic(-4, 4, -3, 3, 0, 100)` and the wall at z = 0, the sofa is visible. At
   z = -0.001 it's hidden. That's the safe way to err, but rule 4 of NOTES.md doesn't except it.
7. **A merge can make a hidden box visible,** as NOTES.md says a later blocker can. A's wall ends at
   x = 0.06, and hides the box from (-1, -1, -9) to (0.02, 0, -8). B has a post from
   (0.12, -2, -9.5) to (0.18, 2, -9.5). Once B is merged into A, the box is visible.

## 2027-01-07, at 4fc4b44
**No bug found.** This second review looked where the first didn't, again from a separate game.

### What was tried
- Six builds of one game: plain, without AVX-512, `--dev`, `--min`, JavaScript and Wasm. On 600
  random frames with meshes, facings, odd numbers and merges, all gave the same depths and lists.
- 9,000 such frames in the plain build. Buffers that were reused and filled in parallel matched new
  ones that were filled in turn. Listing in parallel matched asking about each, a copied scene kept
  its list, and merging a buffer with itself changed nothing.
- `facing`, on a closed cube from 3,000 places inside and outside it. From inside, only its back
  faces blocked, and they blocked every pixel. From outside, they never hid its core.
- Seven games that each use a part of the package. All pass `stet release`, but see 2 below.
- 20 million objects streamed through a scene that holds a few thousand, in 13 MB and at a steady
  speed. Ten million at once took 190 bytes each, and under a microsecond to add or remove.
- A merge at 32,768 by 32,768, 20,000 long slivers, 20,000 walls from far to near, and the demo.

### For the owner to decide
Unless a case says otherwise, it has the README's first buffer and camera. Only 4 can make anything
vanish.

1. **A lone flat wall can have a crack, if it's seen at a glancing angle and added far end first.**
   Rule 4 of NOTES.md says that it can't, and the README says that's tested. But NOTES.md also lets
   a tile discard coverage "at very different depths", and it errs the safe way. Which rule wins?
   - For d = 64, 56, and so on to 0, take the vertices (d / 32 - 0.5, -20, -d) and then
     (d / 32 - 0.5, 20, -d). For a = 0, 2, and so on to 14, the mesh has the triangles
     [a, a + 2, a + 3] and [a, a + 3, a + 1]. Pixels 323 to 327 of row 180 are then at depth 1, and
     the box from (-10, -1, -501) to (8, 1, -500) is visible. With d rising, or with the wall in one
     piece, those pixels are blocked and the box is hidden.
   - Beside a wall that's 100 long, in ten panels, 114 of 800 views had such a crack. None did with
     the nearest panel first, as the README advises, but a fixed mesh can be seen from either end.
2. **A game that says `must not panic` can't be released with this package,** though the README
   calls it proved not to panic. Put that line above the README's first example, and `stet release`
   rejects it for unproved guards in the package, starting at pyramid.stet:82. A game that only
   makes a buffer fails too, even with `--thorough` or after `stet prove deps`. That same program is
   proved inside this project, so the fault may be the toolchain's, though a tiny package of mine
   had no such trouble. `must only panic explicitly` works. No panic was seen.
3. **Listing is slower than asking about each when much is visible.** The README only shows scenes
   where it's faster. With no blockers, 100,000 cubes in view take 2.5 times as long to list (13 ms
   against 5), and a million on the ground around the camera, with a quarter visible, take 1.3 to
   1.6 times. With 99% of a million far behind a wall, and the rest in one cluster before it,
   listing is 8 or 9 times as fast. NOTES.md promises 20 if "nearly all" are hidden. Is 99% that?
4. **A light that clamps its depths loses shadows.** The README offers a scene for each light, and
   shadow maps often clamp what's before the near plane instead of clipping it. With
   `orthographic(-4, 4, -3, 3, 0, 100)`, the box from (-1, -1, 1) to (1, 1, 2) isn't visible, though
   it would cast a shadow there. That follows NOTES.md, but the README gives no warning.
5. **Reversed Z gains no precision,** as NOTES.md says. With the near plane at 0.01 and no far one,
   a wall at 1,000 doesn't hide a box that's 10 behind it, nor one at 5,000 a box that's 300 behind.
6. **Two of the lines in NOTES.md are a little too strong,** which does no harm.
   - Cameras needn't match "number for number". Reversed-Z ones with the near plane at 0.1 merge if
     one's far plane is at 1e15 and the other's is at infinity. A buffer that hasn't begun a frame
     also merges with one that began with a matrix of zeros.
   - A box that's off the screen can be visible. One that's a quarter of a pixel above it is, though
     one that's as far to its left isn't.
