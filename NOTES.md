# Notes

## Open questions
- **Which full depth buffer?** Real ones disagree about a pixel whose center is within about 1/256
  of a pixel of an edge, and no answer can match them all. We take the ideal one: it samples pixel
  centers, gives a tie to a top or left edge, clips at the near and far planes, and shows a box that
  is exactly as deep as a blocker. To allow for the others, a box is also tested one pixel beyond
  its outline. That doesn't help in a slit that's under a pixel wide, where a graphics card's
  rounding may uncover a pixel that the ideal buffer covers.
- **Is a box that crosses the near plane visible even when it's off to one side?** We follow the
  spec's words, so it is.

## Rules that must always hold
1. An object is never called hidden if a full depth buffer of the same size would show any of its
   box.
2. A box that crosses the camera's near plane counts as visible.
3. Adding a blocker never moves a tile's guaranteed depth farther away.
4. A wall hides what is well behind it, with no cracks between its triangles or at the screen's
   edges.
5. Odd numbers, such as NaN or huge coordinates, never crash the game or make an object vanish.
