# Notes

## Open questions
None.

## Rules that must always hold
1. An object is never called hidden if a full depth buffer of the same size would show any of its
   box. That's the ideal buffer: it samples pixel centers, gives a tie to a top or left edge, clips
   at the near and far planes, and shows a box that is exactly as deep as a blocker. There are two
   allowances for rounding at a blocker's edge:
   - A pixel's center that's within about 2^-24 of a pixel of the edge counts as a tie, since walls
     would otherwise have cracks. So a slit that narrow shows nothing.
   - For an enormous triangle, or very far from the origin, the edge can be off by more, though
     never by 1/256 of a pixel.
2. A box that crosses the camera's near plane counts as visible, even if it's off to one side.
3. Adding a blocker never moves a tile's guaranteed depth farther away.
4. A flat wall that's alone in a buffer hides what is well behind it, with no cracks between its
   triangles or at the screen's edges. That holds at any angle and in any order, so long as those
   triangles block at all (see below). Coverage may be discarded where the wall shares a tile with
   other blockers, or where a glancing wall is dealt among merged buffers.
5. Odd numbers, such as NaN or huge coordinates, never crash the game or make an object vanish.
6. A scene's list has exactly the objects on the chosen layers that the buffer calls visible when
   it's asked about each, once each, however the scene came to hold them.
7. No numbers and no series of changes to a scene crash the game, and one object's odd numbers never
   change whether another is listed.
8. After a merge that's accepted, each tile's guaranteed depth is at least as near as it was in
   either buffer. Rule 1 then holds for the blockers of both.
9. A merge that's refused changes nothing, and no merge crashes the game.
10. A game that says `must not panic` can be released, whichever of the package's calls it makes.

## Other rules
- A screen's sides are from 1 to 32,768 pixels, and needn't be whole numbers of tiles.
- A box that only touches the near plane is visible. One that's wholly before the near plane, beyond
  the far one or off the screen isn't, even for a light that clamps its depths.
- A box is judged by the rectangle around it on the screen, at the depth of its nearest corner.
- A box is also tested one pixel beyond its outline, since a graphics card may round a blocker's
  edge differently from the ideal buffer. That doesn't help in a slit that's under a pixel wide.
- Depths have 24 bits. A box has to be two or three steps behind a blocker to be hidden, so a wall
  never hides its own box. That holds for reversed Z too.
- The part of a blocker that's before the near plane or beyond the far one blocks nothing. Nor does
  a triangle block in a tile where it runs past the far plane.
- A wall that's exactly on the near plane blocks, with an orthographic camera that looks along an
  axis. Wherever rounding leaves in doubt which side of that plane a wall is on, it may block
  nothing.
- A triangle blocks nothing if it has a NaN or an infinity, or if its numbers overflow. Nor does it
  if rounding could move its edges by 1/256 of a pixel or its depth by 1/256 of the range, as for a
  speck or one that's seen edge-on. A box with a NaN or an infinity is visible.
- A wall counts as flat even if its vertices were rounded, unless that folds it, so that one of its
  triangles is seen in front of another.
- Specks may block nothing, so a wall that's made of them hides nothing. A speck is a triangle of
  under about 1/6 of a pixel across at 1920 by 1080, half a pixel at 3840 by 2160, or 11 pixels on
  the widest screen, or a sliver of the same area.
- Clip space's y points up, and there's no setting for it.
- Where separate blockers at very different depths meet in a tile, it may discard some coverage, so
  what's hidden can depend on their order. A later blocker can even make a hidden box visible again,
  though never one that's behind its tiles' guaranteed depths.
- Until the first frame begins, every box is visible.
- A merge is refused if the sizes, the depth ranges or the cameras differ, and names the first of
  those that does. Cameras have to match number for number, though 0 matches -0 and a NaN matches a
  NaN. Another camera is refused even if one buffer has no blockers. A buffer that hasn't begun a
  frame has no camera, so it matches only another that hasn't.
- A merge leaves the other buffer as it was, and allocates nothing. Merging a buffer with no
  blockers changes nothing, and merging into one gives it the other's depths and answers.
- In a merge, each tile takes the nearer guarantee, and then the other's partial coverage as one
  more blocker. So what's hidden can depend on which buffer is merged into which.
- A scene's list is in rising order of id. Listing changes neither the scene nor the buffer, and
  allocates nothing if the game's list has room.
- Among a million objects, listing is at least 20 times as fast as asking about each, if at most one
  in a thousand is visible and the rest are well clear of the blockers' edges and surfaces. Setting
  or removing one takes microseconds on average, in any order.
- With 100,000 objects in the open, listing takes under twice as long as asking about each.
- An object with a NaN or an infinity, or whose placement doesn't give each corner a positive w, is
  asked about alone in every list.
- A scene's memory follows the most objects that it has held at once.
