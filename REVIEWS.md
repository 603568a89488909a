# Reviews

## 2027-01-08, at b8376de
I imported the package into a separate program, and compared layouts that have a known answer with the same ones rounded up by a pixel, with and without a tolerance. I also tried slight spills inside cutters, intended overlaps in rows, odd names, the limits on widths and the tolerance, relations across a breakpoint, and pages of 10,000 boxes in several shapes. I found three bugs. None is a wrong range for a collision, a spill or a cut-off.

Rectangles are (x, y, width, height), w is the tested width, and `/` rounds down. The outermost boxes are children of page (0, 0, w, 5000), except in bug 3.

### Bugs
NOTES.md says that a slight collision is still a collision for rows and jumps. I count 1 and 2 anyway, since they break its rules 1 and 2 on just the layouts that the tolerance is for. A tolerance of 0 gives the same wraps and jumps, with the collisions beside them. At 1, nothing warns the user.

**1. Where rows overlap by a pixel, a wrap is missed, split up or put below the wrong row.** The tolerance is 1. In each case the last box is alone below a row that it's part of at a wider width, and wraps are never slight. The program gives the right answer once the extra pixel is taken off.

- Sweep 320 to 600. With n = w / 200, a, b and c (i = 0, 1, 2) are (i % n * 200, i / n * 100, 200, 101). That's the ticket's case 8, a pixel taller.
  - Right: `400-599: c wraps alone below a, b (worst at 400: a row of 2)`.
  - Got: an empty report.
- Sweep 320 to 700. With the same n, and k as w divided by n and rounded up, the three are squares (i % n * w / n, i / n * w / n, k, k).
  - Right: the same one fault.
  - Got: 100 wraps of one width each (400, 402, 404 and so on), though c is still alone at 401. There's also a false jump at 400, as in bug 2.
- Sweep 320 to 1000, with five of the first case's cards, a to e.
  - Right: `400-599: e wraps alone below c, d` and `800-999: e wraps alone below a, b, c, d`.
  - Got: only `400-599: e wraps alone below a, b`, which isn't the row above e.

**2. Where columns overlap by a pixel, a jump is missed, made up or given the wrong range.** Sweep 320 to 1440, with a tolerance of 1. With k as half of w, rounded up, a is (0, 0, k, 300) and b is (w / 2, 0, k, 300). When they're *stacked*, a is (0, 0, w, 300) and b is (0, 300, w, 300). A jump is a change of sides for five widths or fewer, and the program gives each right answer if k is rounded down.

| Stacked | Right | Got |
|-|-|-|
| Only at 768 | `768: page briefly rearranges a, b (2 boxes)` | An empty report |
| Below 768 | Nothing, since both arrangements last for hundreds of widths | `768: page briefly rearranges a, b (2 boxes)` |
| Only at 769 | `769: page briefly rearranges a, b (2 boxes)` | `768-770: page briefly rearranges a, b (worst at 768: 2 boxes)`, though nothing is out of place at 768 or 770 |

**3. A long strip takes minutes if it has a title or a second row.** Sweep 320 to 1920. The root (0, 0, w, 240) scrolls across, and holds 10,000 slides (100 * i, 40, 100, 100) and a title (0, 0, 100, 40).

- Right: an empty report in about 4 s, which README.md gives for 10,000 boxes "whether they go down the page or across it". The page has no list beside its row, and nothing moves. It takes 2.9 s without the title, and 3.1 s with it if x and y are swapped.
- Got: an empty report in 115 s. 5,000 slides take 29 s. With no title and the 10,000 in two rows, it takes 58 s, against 3.4 s for two columns.

### For the owner to decide
I saw each of these. They follow README.md or NOTES.md, but could hurt a user.

- **Slight faults come back in a page that clips** (the open question in NOTES.md). Put the ticket's three columns in a row (16, 0, w, 300), moving them with it, and sweep 320 to 1440 at a tolerance of 2. That gives one fault. If the page clips across it gives 375, and 374 of them are slight.
- **Slight faults can add up untold.** Nest five boxes in the page, each 2 px wider than its parent, at a tolerance of 2. The innermost is 10 px off the screen, and the report is empty. It's also empty if the page and all the holders clip, though 10 px are then cut off.
- **A cut-off can be told only as another fault.** If just the page clips those five, and it's itself 30 px too wide, the one fault is the page's spill, carrying them. Nothing says that they're cut off.
- **Unrelated boxes that appear for good make a jump.** If b is shown from 768 and c from 770, then 768-769 is a jump. A chart that gains a bar every 4 px, swept from 320 to 600, jumps over 324-599.
- **A large, brief move can be no jump.** An 800 px box in the next column that rises by 200 px at one width gives nothing. Nor does a button that goes from the far right to beside its title.
- **A box beside one that spans two rows is said to be alone.** With a, b in the first row, c in the second, e in the third, and d beside both c and e, c "wraps alone" if all five share a row at some width.
- **`may_overlap` can hide a wrap or add one.** Three overlapping avatars that name the page lose their wrap if any one is a pixel taller than the others. Both of README.md's limits on stickers happen as it says.
- **A box that's always left over is never a wrap.** 13 cards in two to four columns give nothing.
- **Slight faults cost as much as reported ones.** A table of 1,000 rows by 10, whose cells are rounded up into each other, takes about 30 s and 1.1 GB from 320 to 1920, for an empty report at a tolerance of 1. With no overlaps it takes 3.3 s and 29 MB. README.md doesn't mention this.

## 2027-01-08, at cd473fd
The code hasn't changed since the review above, so its findings stand, and I looked elsewhere. From a separate program, I tried jumps inside intended overlaps, fractions through `Rect.rounded`, parked boxes, columns that grow at different rates, flowing tags, masonry, deep trees, long `may_overlap` lists and a large `longest_jump`. I found two bugs.

README.md's three examples print what it says. On 20,000 random layouts, mirroring, moving down or reversing siblings changed no fault, and a narrower sweep changed no jump well inside it. On 3,000, the spans agreed with the relations at each single width.

The notation is as above. The tolerance is 0, the page is (0, 0, w, 900000000), and the sweep is from 320 to 1440. Anything with a time or a size in memory was swept from 320 to 1920.

### Bugs
**1. Boxes that are meant to overlap a little can swap sides or stack, with no jump.** README.md calls it a jump when children change sides for five widths or fewer, and NOTES.md says that two which overlap at one end, with the same top and bottom, are side by side. Its rule 2 says that no broken width is missed. Unlike bug 2 above, this has no collision and no tolerance, and the overlap is declared as README.md asks.

Each box is 100 by 40, as in a group of buttons that share a border, and b may overlap a. In the last case, all three name the page.

| At other widths | At 768 | Right | Got |
|-|-|-|-|
| a at (0, 0), b at (99, 0) | a at (99, 0), b at (0, 0) | `768: page briefly rearranges a, b (2 boxes)` | An empty report |
| The same | a at (0, 0), b at (0, 39) | The same | An empty report |
| a, b, c at (99 * i, 0) | (0, 39 * i) | `768: page briefly rearranges a, b, c (3 boxes)` | `768: page briefly rearranges a, c (2 boxes)` |

An overlap of 8 px gives the same wrong answers. The program gives each right one if the boxes only touch.

**2. A box that names thousands of others takes minutes.** The page has 3,000 rows (0, 20 * i, w, 20), and a cursor (w / 2, 0, 2, 60000) that crosses them all. Its `may_overlap` has each row's name, since README.md advises having "each box name only what it's meant to cover".

- Right: an empty report in a second or two. README.md gives 0.3 s for 1,000 boxes and 4 s for 10,000, and this is none of its slow cases. There are only 3,000 overlaps, and it takes 1.6 s if the cursor names the page.
- Got: an empty report in about 160 s. 1,000 rows take 16 s, against 0.5 s.

### For the owner to decide
I saw each of these. They follow README.md or NOTES.md, but could hurt a user.

- **A half-pixel line makes the whole sweep a jump, and buries a real one.** `Rect.rounded` gives it a height of 0 at some widths and 1 at others. Under a 16:9 photo, that gives `321-1438: page briefly rearranges line`, and jumps are never slight. If siblings a and b swap at 768, they only join that fault, as `321-1438: … a, b, line (worst at 768: 3 boxes)`. A list of 1,500 such photos and lines takes 132 s, against 0.8 s with lines of 1 px.
- **A box that's parked off the screen hides a wrap and makes others.** Add a toast (w, 120, 200, 40) that stays in `:nothing` to the ticket's case 8, and sweep 320 to 800. The wrap at 400-599 is gone. In its place are `320-399: c wraps alone below b, toast` and `600-800: toast wraps alone below a, b, c`. A skip link at x = -9999 likewise makes a wrap of a nav that stacks under its logo.
- **A divider between rows hides a wrap.** Put 10 px between the rows of case 8, and a sibling (0, 104, w, 1) in the gap. The report is empty.
- **Two columns that grow at different rates wrap and jump, though no box leaves its column.** With k = w / 2, take photos (0, i * k, k, k) and notes (k, i * 200, k, 200), all siblings. Four of each give `600-601: photo 3 wraps alone below note 3, photo 2`, and another at 1200-1201. 300 of each give a jump of 371 boxes over 322-659.
- **A jump's range can have widths where nothing is wrong.** If two boxes stack only at 768 and at 774, the fault is 768-774, since their usual arrangement lasts just five widths in between.
- **A badge can cross its photo with no jump.** One that may overlap the photo, and goes from its top right corner to its bottom left at one width, gives nothing.
- **Some ordinary pages cost far more than README.md's 4 s and 30 MB for 10,000 boxes.** Flowing tags of mixed widths take 9 s and 500 MB, or 39 s and 2.3 GB with a `longest_jump` of 50. Masonry takes 430 MB. A plain list takes 3.5 GB with a `longest_jump` of 1,000. Just 1,000 slides that lie on one another on purpose take about 100 s.
