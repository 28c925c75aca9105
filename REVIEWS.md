# Reviews

## 2027-01-07, at 0f7d284
**No bug found.** Everything was run from a separate game that imports the package.

### What was tried
- About 3,000 random scenes and 178,000 boxes, against a depth buffer in exact arithmetic. They had
  edges on pixel centers, all three depth ranges, orthographic, flipped, tilted and infinite
  cameras, screens from 7 by 3 to 32,768 by 1, tiny, huge and remote worlds, odd placements, and
  four buffers merged. No box was hidden wrongly, no merge moved a guarantee farther, and each
  scene's list matched asking about each. One wall took a column of pixels whose centers were under
  2^-24 of a pixel outside it, which NOTES.md allows.
- 1,100 flat walls, cut up, shuffled, dealt among three buffers and merged. None had a crack, and
  merging the result into an empty buffer gave the same depths.
- 3,000 boxes that cross the near plane by too little for an F64 to show. All were visible.
- A million objects in about 30 layouts, such as pipes, points, remote worlds and widely spaced ids.
  Each list was right, and a change took 1 to 4 microseconds. For the slow lists, see 4 below.
- The README's three examples print what they say, and the last passes `stet release`.

### For the owner to decide
Unless a case says otherwise, it has the README's first buffer, camera, wall and sofa. The first
three can make a visible object vanish, with no warning. The rest only cost time.

1. **A buffer from an earlier frame is merged if the camera hasn't moved.** Add the wall to B, and
   merge B into A. Begin A's next frame with the same matrix and no wall, but not B's, and merge
   again. That's accepted, and the sofa stays hidden. A game that skips an idle thread's
   `begin_frame` would see this when a door opens before a player who's standing still. The README
   says to begin each frame. Should a merge check that too?
2. **A buffer that's smaller than the screen misses narrow gaps,** as the README says. Cut the wall
   from x = -0.007 to 0.007. That's nearly three pixels at 1920 by 1080, where the sofa is visible,
   but at 640 by 360 it's hidden. The examples all use 640 by 360. Is the warning enough?
3. **A matrix that doesn't match the depth range isn't noticed.** With a reversed-Z matrix in a
   `:zero_to_one` buffer, a box in front of the wall, from (0, 0, -3) to (0.5, 0.5, -2), is hidden,
   and the sofa is visible. The README says that they have to match.
4. **Close behind a slanted blocker, listing is under 20 times as fast.** NOTES.md excepts only
   objects that crowd a blocker's edge. Should it except these too?
   - At 1920 by 1080, a wall runs from (-10, -20, -10) to (40, 20, -60), upright. For i under 400,
     j under 250 and k under 10, a cube of side 0.01 has its low corner at x = 0.05i - 8,
     y = 0.04j - 5 and z = -20.25 - x - 0.02k. None is near an edge, and only 500 are called
     visible. Listing takes 10 ms, which is 8 to 10 times as fast as asking about each. With the
     cubes 0.25 farther back, it's 31 times.
   - A million cubes that are 1 to 8 under a floor, and up to 200 away, get 11 to 14 times.
5. **Merging two buffers of one list copies one of them.** `buffers[0].merge(buffers[i])` compiles
   with no warning, allocates a whole buffer, and takes 0.085 ms instead of 0.022 at 1920 by 1080.
   The copy is made in the game's code, and `edit_two` avoids it.
6. **A wall that's exactly on the near plane blocks nothing,** as a 2D game's foreground might be.
   With `orthographic(-4, 4, -3, 3, 0, 100)` and the wall at z = 0, the sofa is visible. At
   z = -0.001 it's hidden. That's the safe way to err, but rule 4 of NOTES.md doesn't except it.
7. **A merge can make a hidden box visible,** as NOTES.md says a later blocker can. A's wall ends at
   x = 0.06, and hides the box from (-1, -1, -9) to (0.02, 0, -8). B has a post from
   (0.12, -2, -9.5) to (0.18, 2, -9.5). Once B is merged into A, the box is visible.
