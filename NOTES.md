# Notes

## Open questions
- **Does a box lie over a sibling that it collides with, if it names something in it that it doesn't
  reach?** No. That's taken as an ordinary collision for rows too, so the two can share a row, and it
  doesn't make the sibling a backdrop.

## Rules that must always hold
1. The fault is there at every width of the range that I'm given, and isn't at the tested widths
   just outside it.
2. No broken width is missed, even if it's the only one.
3. Boxes that only touch never count as overlapping.
4. A child that spills only because its parent does is listed under the parent's fault, and doesn't
   get its own.
5. An overlap that I said was intended isn't a fault, and doesn't hide any other.
6. The worst width is inside the range, and the fault is no worse anywhere else in it.

## Other rules
- Coordinates are whole pixels, within a billion of the origin, so "only touch" has an exact meaning.
- A box's sides spill separately, so one that's too wide and centered has two faults.
- A descendant is listed under a spill if it's past that side of the container, no further out than
  the spilling box, and either within its own parent on that side or held only to the viewport.
- A box that stays in the viewport is named by a spill whenever it's off the screen, even inside a
  strip that scrolls. It gets its own fault unless mending its holders' would bring it back.
- `related` has every box that's involved anywhere in the range, and not just at the worst width.
- Naming a box in `may_overlap` excuses its holders only at widths where the asker or something in it
  shares a pixel with that box or something in it. It never excuses their other contents, or a
  collision among the asker's own. A name that isn't in the tree does nothing.
- The asker's holders aren't excused. If a link names a tip, the tip still collides with the link's
  paragraph.
- A box that's covered by another fault for only part of its range is reported with its whole range.
- A box with no area can spill, but it collides with nothing, is in no row and has no relations. For
  jumps, it has vanished.
- A row is a group of siblings that are level with each other. It leaves out a box that's level with
  two rows, such as a sidebar.
- A box that lies over siblings by its own `may_overlap` is in rows only with those that lie over the
  same ones. Two with the same top and bottom that overlap at one end are side by side.
- A backdrop is found afresh at each width, and takes a narrower sibling that really lies over it. A
  box that's beside a backdrop, or only touches it, is off it and isn't tucked against it.
- When only one of two overlapping siblings asks, it's the one on top, whatever its size. So if a card
  names its sticker and isn't named back, the sticker is in the row.
- When each may overlap the other, only the narrower one lies over the other. At equal widths both
  do, so both leave the row.
- A lone box has wrapped where the row above it has a box that it shares a row with at some tested
  width. One that's alone at every tested width hasn't, like the last of 13 cards in two to four
  columns.
- A jump lasts five widths or fewer by default. A change of alignment alone is no jump.
- Nor is a drift, where each placement is within a nudge of the other. A nudge is a quarter of the
  smaller box, or a pixel.
- A box that briefly collapses along with its contents gives a jump for each level of them.
- An arrangement that reaches either end of the sweep isn't a jump, since it may go on beyond it.
- Jumps at consecutive widths in one parent are one fault, which can be longer than `longest_jump`.
- A brief collision isn't also a jump. Briefly going on or off a sibling is one if the overlap is
  intended.
- Centers that are half a pixel apart are aligned. Nothing is aligned with the viewport.
- `Rect.rounded` rounds halves up, and fails with `BadEdge` for an edge that's out of range or NaN.
