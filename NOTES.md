# Notes

## Open questions
None.

## Rules that must always hold
1. An object is never called hidden if a full depth buffer of the same size would show any of its
   box. That's the ideal buffer: it samples pixel centers, gives a tie to a top or left edge, clips
   at the near and far planes, and shows a box that is exactly as deep as a blocker. After a merge,
   it has the blockers of both buffers. There are two allowances for rounding at a blocker's edge:
   - A pixel's center that's within about 2^-24 of a pixel of the edge counts as a tie, since walls
     would otherwise have cracks. So a slit that narrow shows nothing.
   - For an enormous triangle, or very far from the origin, the edge can be off by more, though
     never by 1/256 of a pixel.
2. A box that crosses or touches the camera's near plane is visible, even if it's off to one side.
3. Adding a blocker never moves a tile's guaranteed depth farther away. After a merge that's
   accepted, that depth is at least as near as it was in either buffer.
4. A flat wall that's alone in a buffer hides what is well behind it, with no cracks between its
   triangles or at the screen's edges. That holds at any angle and in any order, so long as those
   triangles block at all (see below). A wall counts as flat even if its vertices were rounded,
   unless that folds it, so that one of its triangles is seen in front of another.
5. A scene's list has exactly the objects on the chosen layers that the buffer calls visible when
   it's asked about each, once each, however the scene came to hold them.
6. A merge that's refused changes nothing.
7. Odd numbers, such as NaN or huge coordinates, never make an object vanish, and one object's never
   change whether another is listed. A box with a NaN or an infinity is visible.
8. No numbers, no merges and no changes to a scene crash the game, so long as a screen's size and a
   pixel's position are in range. A game that says `must not panic` can be released, whichever of
   the package's calls it makes.

## Other rules
Boxes:
- Until the first frame begins, every box is visible.
- A box is judged by the rectangle around it on the screen, at the depth of its nearest corner.
- A box is also tested one pixel beyond its outline, since a graphics card may round a blocker's
  edge differently from the ideal buffer. That doesn't help in a slit that's under a pixel wide.
- A box isn't visible if it's wholly before the near plane, beyond the far one, or to the left or
  right of the screen. Above or below the screen, it has to be more than about half a pixel away,
  and is otherwise tested at the nearest row. Where rounding leaves any of that in doubt, it may be
  visible.
- Depths have 24 bits, even with reversed Z. A box has to be two or three steps behind a blocker or
  the far plane to be hidden, so a wall never hides its own box.

Blockers:
- The part of a blocker that's before the near plane or beyond the far one blocks nothing. Nor does
  a triangle block in a tile where it runs past the far plane.
- A triangle blocks nothing if it has a NaN or an infinity, or if its numbers overflow. Nor does it
  if rounding could move its edges by 1/256 of a pixel or its depth by 1/256 of the range, as for a
  speck or one that's seen edge-on.
- A speck is a triangle of under about 1/6 of a pixel across at 1920 by 1080, half a pixel at 3840
  by 2160, or 11 pixels on the widest screen, or a sliver of the same area. A wall that's made of
  them may hide nothing.

Merges:
- If several things differ, a refusal names the first of the size, the depth range and the camera.
- Another camera is refused even if one buffer has no blockers. Cameras are compared number for
  number as the buffers store them, in F64 and with depths from 0 to 1, so a difference that's too
  small for an F64 may be missed. 0 matches -0, and a NaN matches a NaN.
- A buffer that hasn't begun a frame has a matrix of zeros for its camera. So it matches another
  that hasn't begun one, or one that began with that matrix.

Scenes:
- With 100,000 objects in the open, listing takes under twice as long as asking about each.
- Among a million objects, setting or removing one takes microseconds on average, in any order.
- An object with a NaN or an infinity, or whose placement doesn't give each corner a positive w, is
  asked about alone in every list.
- A scene's memory follows the most objects that it has held at once.
