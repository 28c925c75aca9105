// Decides whether a tile discards its partial coverage for a nearer blocker, or merges the two.
//
// A tile has one depth for all of its mask, so either choice loses something. Merging pushes the
// blocker back to the mask's depth, and discarding pushes the mask's pixels back to the guarantee.
// Neither can hide what should be seen, since no pixel comes nearer than its blockers. What's at
// stake is how much gets hidden, and that a flat wall has no cracks.
import ./tile { Depth, Tile, far_depth }

// A blocker is rough if rounding leaves its depth in doubt by more steps than this, as for a sliver
// that's far from the origin.
const rough_steps = 256

// How far a triangle that isn't rough can seem to be behind another of the same flat wall. Its
// depth may be too far by its doubt, and that doubt is then added for caution, which makes twice
// `rough_steps`. Doubling that again is just a margin, for the nudge and for rounding to a step.
const widest_gap_in_wall = 4 * rough_steps

// It's only of use for a blocker that's nearer than the mask, and doesn't fill the tile with it.
// The arguments are those of `Tile.with_blocker`, and like that, this never returns early.
pub inline fn should_discard(tile: Tile, coverage: u32, depth: Depth, plane_depth: Depth) -> Bool {
  // As a rule, the lesser loss of depth wins.
  merging_loses_more = tile.partial - depth > tile.guaranteed - tile.partial

  // But with no guarantee, a discarded pixel is left bare. That would crack a wall that's seen at a
  // glancing angle, whose triangles can be at very different depths in one tile.
  leaves_bare = (tile.guaranteed == far_depth) & (coverage | tile.mask != coverage)

  // So then the blocker also has to be plainly no part of the mask's wall. It has to overlap the
  // mask, which neighboring triangles never do. A wall's front does overlap its back, so the losses
  // are measured from the blocker's plane, which those share. And the gap has to be more than
  // rounding could explain, which can't be known if the mask's depth is rough. A rough blocker
  // needs no such test, since its doubt only narrows the gap.
  overlaps = coverage & tile.mask != 0
  is_far_in_front = tile.partial - plane_depth > max(far_depth - tile.partial, widest_gap_in_wall)
  is_other_wall = overlaps & is_far_in_front & (not may_be_rough(tile.partial))

  if leaves_bare { is_other_wall } else { merging_loses_more }
}

// A tile has no spare bit to say that its mask's depth is rough. So a rough blocker's depths are
// rounded up to end in these six bits. That moves them at most 63 steps, and only farther away.
const rough_ending = 0b11_1111

// One ordinary depth in 64 has that ending by chance. That's safe, since the tile then just merges
// where it could have discarded. It may hide less, but it leaves no pixel bare.
inline fn may_be_rough(depth: Depth) -> Bool { depth & rough_ending == rough_ending }

// The bits to set in each of a blocker's depths, which are none unless it's rough.
pub type Mark { bits: Depth }

pub const no_mark = Mark { bits: 0 }

// `doubt` is how far rounding may have moved the blocker's depth, as a share of the whole range.
pub inline fn Mark.for_doubt(doubt: F64) -> Mark {
  Mark { bits: if doubt > F64(rough_steps) / F64(far_depth) { rough_ending } else { 0 } }
}

// Marks a depth, and keeps it from going beyond `limit`.
pub inline fn Mark.apply(self, depth: Depth, limit: Depth) -> Depth { min(depth | @bits, limit) }
