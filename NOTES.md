# Notes

## Open questions
- **Which full depth buffer?** Real ones disagree about a pixel whose center is within about 1/256
  of a pixel of an edge, and no answer can match them all. We take the ideal one: it samples pixel
  centers, gives a tie to a top or left edge, clips at the near and far planes, and shows a box that
  is exactly as deep as a blocker. To allow for the others, a box is also tested one pixel beyond
  its outline. That doesn't help in a slit that's under a pixel wide, where a graphics card's
  rounding may uncover a pixel that the ideal buffer covers. We can also hide what the ideal buffer
  shows, where a pixel's center is within rounding of a blocker's edge. One that's within about
  2^-24 of a pixel counts as a tie, since walls would otherwise have cracks, so a slit that narrow
  shows nothing. For an enormous triangle, or very far from the origin, the edge can be off by more,
  though never by 1/256 of a pixel. The alternative is exact arithmetic, which would be slower.
- **Does it matter that specks block nothing?** A wall that's made of them hides nothing, which is
  safe but wastes drawing. A speck is a triangle of under about 1/6 of a pixel across at 1920 by
  1080, half a pixel at 3840 by 2160, or 11 pixels on the widest screen, or a sliver of the same
  area. More precise products would shrink those, at a cost to every triangle.
- **Is a box that crosses the near plane visible even when it's off to one side?** We follow the
  spec's words, so it is.
- **Should the buffer be told that a game's y points down, as in Vulkan?** It assumes y is up, and
  README.md tells such a game to swap `facing`. One that doesn't has objects hidden by faces that it
  never draws. The alternative is another argument to `Buffer`.

## Rules that must always hold
1. An object is never called hidden if a full depth buffer of the same size would show any of its
   box.
2. A box that crosses the camera's near plane counts as visible.
3. Adding a blocker never moves a tile's guaranteed depth farther away.
4. A flat wall hides what is well behind it, with no cracks between its triangles or at the screen's
   edges, so long as those triangles block at all (see below).
5. Odd numbers, such as NaN or huge coordinates, never crash the game or make an object vanish.

## Other rules
- A screen's sides are from 1 to 32,768 pixels, and needn't be whole numbers of tiles.
- A box that only touches the near plane is visible. One that's wholly before the near plane, beyond
  the far one or off the screen isn't.
- A box is judged by the rectangle around it on the screen, at the depth of its nearest corner.
- Depths have 24 bits. A box has to be two or three steps behind a blocker to be hidden, so a wall
  never hides its own box. That holds for reversed Z too.
- The part of a blocker that's before the near plane or beyond the far one blocks nothing.
- A triangle blocks nothing if it has a NaN or an infinity, or if its numbers overflow. Nor does it
  if rounding could move its edges by 1/256 of a pixel or its depth by 1/256 of the range, as for a
  speck or one that's seen edge-on. A box with a NaN or an infinity is visible.
- Where blockers at very different depths meet in a tile, it may discard some coverage, so what's
  hidden can depend on their order. A later blocker can even make a hidden box visible again, though
  never one that's behind its tiles' guaranteed depths.
- Until the first frame begins, every box is visible.
