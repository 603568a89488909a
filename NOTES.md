# Notes
README.md explains the terms that these rules use.

## Rules that must always hold
1. The fault is there at every width of the range that I'm given, and isn't at the tested widths
   just outside it.
2. No broken width is missed, even if it's the only one. What's no deeper than the tolerance doesn't
   count as broken.
3. Boxes that only touch never count as overlapping.
4. A child that spills only because its parent does is listed under the parent's fault, and doesn't
   get its own.
5. An overlap that I said was intended isn't a fault, and doesn't hide any other.
6. The worst width is inside the range, and the fault is no worse anywhere else in it.
7. Nothing is off its screen without my being told. A box that's past a side of its screen by more
   than the tolerance, where nobody can scroll, is named or listed by a fault for that side at that
   width, unless it or a holder inside that screen stays in nothing.
8. What a cutter hides never collides with a box that the cutter doesn't hold.
9. A collision at one edge, within both the tolerance and a nudge, gives the same wraps and jumps as
   touching does. A drift outranks this. With a nudge of 25 px, an overlap that goes from 1 px to 26
   has drifted and is one arrangement, though one that goes from touching to 26 is two.
10. Adding a box that's parked at every width changes none of its siblings' wraps.

## Other rules
### Boxes
- A box with no area can spill, but it collides with nothing, is in no row and has no relations. For
  jumps, it has vanished.
- `may_overlap` never excuses the holders of the box that asks, or a collision among its own contents.
  If a link names a tip, the tip still collides with the link's paragraph. A name that isn't in the
  tree does nothing.
- `Rect.rounded` rounds halves up, and fails with `BadEdge` for an edge that's out of range or NaN.

### Spills and cut-offs
- A box's sides spill separately, so one that's too wide and centered has two faults.
- A cut-off at the left or top is one fault while its container changes between clipping and
  scrolling. A change between a spill and a cut-off starts a new fault.
- A faulty box carries a descendant if what's left of that is past the container's side, no further
  out than the faulty box, and either within its own parent on that side or held only to the viewport.
  One that's cut away entirely on that axis isn't carried. If it had no length there to begin with,
  it's cut away only when it's beyond the cutter's edges.
- A box that stays in the viewport has to stay on its screen even inside a strip that stays in
  nothing. It gets its own fault unless mending its holders' would bring it back.

### What a tolerance brings out
- Where leaving out slight faults would hide a deeper collision, the outermost pairs that collide so
  deeply are reported. Where it would hide a box, it's the outermost fault that names or lists it and
  is deeper than the tolerance there, or else the innermost. A fault that's reported only for that
  reason doesn't stand in for another at a width where it's within the tolerance itself.

### Wraps
- A lone box has wrapped if it shares a row, at some tested width, with any one box of the row above.
- Of two overlapping siblings, the one that asks lies over the other, whatever its size. So if a card
  names its sticker and isn't named back, the sticker is in the row. If both ask and they're equally
  wide, each lies over the other, and both leave the row.
- A box doesn't lie over a sibling, and so doesn't make it a backdrop, in these cases:
  - The height that they share is within the tolerance, and is less than half of each one's.
  - It only names something in the sibling that it doesn't reach. That's an ordinary collision, so the
    two can share a row.

### Jumps
- An arrangement that reaches either end of the sweep isn't a jump, since it may go on beyond it.
- Jumps at consecutive widths in one parent are one fault, which can be longer than `longest_jump`.
- A box that briefly collapses along with its contents gives a jump for each level of them.
- Boxes that overlap at a corner have the sides that parting them the shorter way gives. On a tie, one
  is above the other.
- Where two rows collide within both the tolerance and a nudge, boxes in different columns are level
  by those pixels too. They count as one above the other if either has such a collision at that edge.
  With no collision, they're side by side.
- In a drift, each placement is within a nudge of the other, measured from any overlap that the boxes
  already had. An arrangement that drifts into a collision deeper than a nudge goes on through it, so
  it isn't brief for that reason.
- A box that slides off the end of a sibling's top or bottom, having overlapped it by no more than a
  nudge, hasn't changed sides.

### Relations
- Centers that are half a pixel apart are aligned. Nothing is aligned with the viewport.
