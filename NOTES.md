# Notes

## Open questions
- **Should a box that's level with another by a pixel, and collides with nothing, count as above it
  for jumps?** Where two rows collide slightly, the boxes in different columns are level by that
  pixel too. The rows only jump as if they touched if those count as one above the other, so they do,
  when either has such a collision at that edge. With no collision they're still side by side, since
  the ticket keeps every other answer.
- **Where a drift and rule 9 disagree, which wins?** With a nudge of 25 px, an overlap that goes from
  1 px to 26 has drifted, but one that goes from touching to 26 hasn't. The drift wins, so the first
  is one arrangement, though the second is two.

## Rules that must always hold
1. The fault is there at every width of the range that I'm given, and isn't at the tested widths
   just outside it.
2. No broken width is missed, even if it's the only one. What's no deeper than the tolerance doesn't
   count as broken.
3. Boxes that only touch never count as overlapping.
4. A child that spills only because its parent does is listed under the parent's fault, and doesn't
   get its own.
5. An overlap that I said was intended isn't a fault, and doesn't hide any other.
6. The worst width is inside the range, and the fault is no worse anywhere else in it.
7. Nothing is off its screen without my being told. A box that's past a side of its screen by more
   than the tolerance, where nobody can scroll, is named or listed by a fault for that side at that
   width, unless it or a holder inside that screen stays in nothing.
8. What a cutter hides never collides with a box that the cutter doesn't hold.
9. A collision at one edge, within both the tolerance and a nudge, gives the same wraps and jumps as
   touching does.
10. Adding a box that's parked at every width changes none of its siblings' wraps.

## Other rules
- Coordinates are whole pixels, within a billion of the origin, so "only touch" has an exact meaning.
- A box's sides spill separately, so one that's too wide and centered has two faults.
- A descendant is listed under a spill or a cut-off if what's left of it is past that side of the
  container, no further out than the faulty box, and either within its own parent on that side or
  held only to the viewport. It's cut on that axis alone, by the faulty box and the holders between
  them, and isn't listed if that cuts it away entirely.
- A box with no width or no height is cut away entirely only if it's beyond the cutter's edges.
- Being listed spares a box its own fault only if none of those boxes is a cutter on that axis.
- On each axis, a box's screen is the nearest cutter that holds it, or else the viewport. A cutter
  isn't its own screen.
- A box that stays in the viewport is named by a fault whenever it's off its screen where nobody can
  scroll, even inside a strip that stays in nothing. It gets its own fault unless mending its
  holders' would bring it back.
- A box that sticks out of a container that's a cutter on that axis is cut off, and doesn't spill.
  Past the right or bottom of one that scrolls, it has no fault, and so lists nothing.
- A cut-off at the left or top is one fault while its container changes between clipping and
  scrolling. A change between a spill and a cut-off starts a new fault.
- For a collision, its area and reaching a named box, each of two boxes is first cut by the cutters
  that hold it and not the other. Rows, jumps and relations go by whole rectangles.
- `related` has every box that's involved anywhere in the range, and not just at the worst width.
- Naming a box in `may_overlap` excuses its holders only at widths where the asker or something in it
  shares a pixel with that box or something in it. It never excuses their other contents, or a
  collision among the asker's own. A name that isn't in the tree does nothing.
- The asker's holders aren't excused. If a link names a tip, the tip still collides with the link's
  paragraph.
- A box that's covered by another fault for only part of its range is reported with its whole range.
- A collision's depth goes by the two boxes once they're cut, as its area does.
- A fault that isn't slight has its whole range, including the widths where it's within the tolerance.
- A fault that's left out hides nothing deeper than the tolerance. Where a deeper collision would go
  untold, the outermost pairs that collide so deeply are reported. Where a box would, it's the
  outermost fault that names or lists it and is deeper than the tolerance there, or else the innermost.
- A fault that's reported only for that reason doesn't stand in for another at a width where it's
  within the tolerance itself. But if it isn't slight, it spares the boxes in its list a slight one.
- A box doesn't lie over a sibling if the height that they share is within the tolerance, and is less
  than half of each one's.
- A box with no area can spill, but it collides with nothing, is in no row and has no relations. For
  jumps, it has vanished.
- A row is a group of siblings that are level with each other. It leaves out a box that's level with
  two rows, such as a sidebar.
- A box that lies over siblings by its own `may_overlap` is in rows only with those that lie over the
  same ones. Two with the same top and bottom that overlap at one end are side by side.
- A box doesn't lie over a sibling by naming something in it that it doesn't reach. That's an
  ordinary collision, so the two can share a row, and the sibling isn't made a backdrop.
- A backdrop is found afresh at each width, and takes a narrower sibling that really lies over it. A
  box that's beside a backdrop, or only touches it, is off it and isn't tucked against it.
- When only one of two overlapping siblings asks, it's the one on top, whatever its size. So if a card
  names its sticker and isn't named back, the sticker is in the row.
- When each may overlap the other, only the narrower one lies over the other. At equal widths both
  do, so both leave the row.
- A lone box has wrapped where the row above it has a box that it shares a row with at some tested
  width. One that's alone at every tested width hasn't, like the last of 13 cards in two to four
  columns.
- A jump lasts five widths or fewer by default. A change of alignment alone is no jump.
- Nor is a drift, where each placement is within a nudge of the other. A nudge is a quarter of the
  smaller box, or a pixel. It's measured from any overlap that the boxes already had.
- Boxes that overlap at a corner have the sides that parting them the shorter way gives. On a tie, one
  is above the other.
- A box that slides off the end of a sibling's top or bottom, having overlapped it by no more than a
  nudge, has only changed its alignment.
- An arrangement that drifts into a collision deeper than a nudge goes on through it, so it isn't
  brief for that reason.
- A box that briefly collapses along with its contents gives a jump for each level of them.
- An arrangement that reaches either end of the sweep isn't a jump, since it may go on beyond it.
- Jumps at consecutive widths in one parent are one fault, which can be longer than `longest_jump`.
- Centers that are half a pixel apart are aligned. Nothing is aligned with the viewport.
- `Rect.rounded` rounds halves up, and fails with `BadEdge` for an edge that's out of range or NaN.
