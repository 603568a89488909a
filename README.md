# layouts
A screen can look fine on a phone and on a desktop, and be broken at the sizes between. This Stet package finds those sizes. You give it a function that lays out your page at any width, as a tree of named rectangles called *boxes*. It tries every whole width in a range, which is called a *sweep*, and tells you exactly where the layout is broken.

## Running a sweep
Add the package to your program with `stet add DIR ui/layouts`, where DIR is this folder. Then put this in src/main.stet, and run it with `stet run src/main.stet`.

```stet
import ui/layouts { Box, Rect }

fn header(width: Int) -> Box {
  Box("header", Rect(0, 0, width, 64), [
    Box("logo", Rect(8, 8, 160, 48)),
    Box("links", Rect(width - 360, 8, 352, 48)),
  ])
}

fn main() {
  for fault in layouts.find_faults(320, 1440, header) { Console.print("{fault}") }
}
```
```text
320-359: links spills past the left of header (worst at 320: 40 px)
320-527: links collides with logo (worst at 320: 7680 px²)
```

`Box(name, Rect(x, y, width, height), children)` makes a box. Positions are whole pixels from the page's top left corner, and not from the parent's. A name identifies a box from one width to the next, so it has to be unique in the tree. Leave a hidden box out.

`find_faults(from, to, layout)` returns a list of *faults*, in order of their ranges, and each prints as one line. The first line above says that at every width from 320 to 359, the links stick out of the header, and that they're furthest out at 320.

demo/main.stet has a larger page, with four kinds of fault. Build it with `stet build demo/main.stet`.

### Saying what you intend
A box's *holders* are its parent, its parent's parent and so on, and its *contents* are all the boxes that it holds. The root's parent is the *viewport*, which is as wide as the tested width and has no bottom. Its name is `layouts.viewport`.

By default, a box has to stay in its parent and keep off other boxes. You can say otherwise with more fields, as in `Box { name: "menu", rect, may_overlap: ["main"], stays_in: :viewport }`.

- `may_overlap` names the boxes that this one and its contents may lie over.
- `across` and `down` say what a box does with whatever sticks out of it on that axis. It `:shows` it (the default), `:clips` it or `:scrolls` it. A box that clips or scrolls is a *cutter* on that axis. On each axis, a box's *screen* is the nearest of its holders that's a cutter, or else the viewport.
- `stays_in` says what a box has to stay in, which is called its *container*. The default is `:parent`. With `:viewport` it's the box's screen, which suits a badge or a menu that hangs off its parent. Use `:nothing` for a photo that's cropped on purpose, or a drawer that waits off the screen.

### The five kinds of fault
A `Fault` has a `problem`, the range `from` and `to` (both included), the `worst_width`, and the `severity` there. Its list of `related` boxes has those that are involved anywhere in the range.

| `problem` | What's wrong | `severity` | `related` |
|-|-|-|-|
| `:collision(a, b)` | Two boxes share a pixel, and neither holds the other. | The shared area | None |
| `:spill(box, container, side)` | A box sticks out of its container. | The distance | The contents that it takes out with it, or *carries* |
| `:cut_off(box, container, side)` | A box sticks out of a container that's a cutter, and nobody can scroll that way. | The distance | The contents that it carries |
| `:lone_wrap(box)` | A box is alone below a row of siblings that it's part of at some other tested width. | The row's length | That row |
| `:jump(parent)` | A box's children appear, vanish or change sides for five widths or fewer. Pass `longest_jump:` for another number. | How many are involved | Those children |

A spill or a cut-off is said to *name* the box that sticks out, and to *list* the ones that it carries.

### Ignoring a pixel or two
Pass `tolerance:` for the number of whole pixels that you don't count as broken. It's 0 by default, and it can't be negative.

```stet
import ui/layouts { Box, Rect }

fn columns(width: Int) -> Box {
  third = width.ceil_div(3)
  boxes = List.filled_by(3, at => Box(["a", "b", "c"][at], Rect(at * third, 0, third, 300)))
  Box("page", Rect(0, 0, width, 5000), boxes)
}

fn main() {
  for fault in layouts.find_faults(320, 324, columns, tolerance: 1) { Console.print("{fault}") }
}
```
```text
322-323: c spills past the right of page (worst at 322: 2 px)
```

A tolerance of 0 also gives a spill of 1 px at 320, and a tolerance of 2 gives nothing.

The *depth* of a spill or a cut-off is its distance. That of a collision is the width or the height of the shared area, whichever is less. One of these faults is *slight*, and is left out, if its depth is no more than the tolerance at every width of its range. Any other keeps its whole range, its worst width and its severity. Wraps and jumps are never slight.

## What's proved
The rules below are proved for collisions, spills and cut-offs, from the trees that your function returns to the list that `find_faults` gives you. They aren't proved for wraps or jumps. src/rules.stet defines the three problems, and src/reports.stet has the rules in full.

- Each range is exact. The problem is there at every width inside it, and not at a tested width just outside.
- The worst width is the narrowest with the greatest severity, and that severity is the shared area or the distance there.
- No broken width is missed. Every overlap that wasn't intended, and is deeper than the tolerance, has a fault at that width, for its own two boxes or for ones that hold them. Every box that sticks out of its container by more than the tolerance, where nobody can scroll, has a fault for that side, or is listed under one.
- A tolerance takes only slight faults out of the report. A slight fault is never reported unless it names or lists a box that's off its screen by more than the tolerance, at a width where no fault that isn't slight has that box in its list for that side.
- Boxes that only touch are never said to collide.
- An overlap that `may_overlap` covers is never a collision, and hides no other collision.
- A box that's off its screen by more than the tolerance, where nobody can scroll, is named or listed by a fault for that side at that width, unless it or a holder inside that screen stays in `:nothing`. That goes for the viewport as for a cutter. The fault may be a slight spill, or the cutter's own, so it needn't say that the box is out of view, or by how much.
- What a cutter hides never collides with a box that the cutter doesn't hold, and adds nothing to the area of a collision with one.
- A spill or a cut-off lists just the descendants that it carries somewhere in its range.
- A box or a collision that another fault accounts for throughout its range has no fault of its own, as when a label only sticks out because its card does. The fine points below say just when that's so. The exception is where leaving out slight faults could hide something that's deeper than the tolerance.

For all five kinds, it's proved that the faults are in order of their ranges, and that none is given twice.

The proof is about calls that return a list, and about a layout function that has no side effects. It doesn't say that a call succeeds, or that it can't panic. The package's own indexes and lookups are checked as it runs, and so is the rule that it records each problem once at a width, in rising order.

## What's only tested
- Finding the widths at which there's a wrap or a jump is only tested. Once they're found, it's proved that they're joined into the right ranges, with the right worst widths and related boxes.
- All five kinds of fault have examples, and are compared with slow, simple models on random layouts, at tolerances from 0 to 3. For the three that are proved, that's a check on their definitions. It also checks that `related` is sorted and has no repeats.
- Everything about the package's other call, `track_relations`, is only tested, by examples and a model. That cutters make no difference to it has only an example.
- Random grids whose cells overlap a little are compared with the same grids touching. Other random tests check that a box which moves a little at a time never jumps, and that a box which waits off the screen changes no wraps.
- Chains of four nested boxes check the rule for carrying. Mending the faults brings each box that stays in the viewport back into it, and none is blamed for a holder's spill.
- Cards that may overlap a wider box behind them are compared with the same cards alone. So are cards where they and a box on top or behind name each other.
- Long lists, grids, strips, menus and stacked scrollers, and thousands of intended overlaps or slight faults, are swept within a limit on steps.
- There are examples of which trees are refused, passing on your layout's failure, calling it once for each width, rounding fractions and the wording of reports.
- test/importer.sh runs a separate program that imports the package, and test/readme.sh runs this page's examples. slow/importer.sh proves that separate program, which can take over a minute, so `stet test --scripts` leaves it out.

## The fine points
### Fractions
If your layout has fractions of a pixel, make its rectangles with `Rect.rounded`, which keeps neighbors touching.

### What `may_overlap` covers
A name covers that box's contents too, so a dialog can name the root. It covers the named box's holders only at widths where the asking box *reaches* the named one, which means that they or their contents share a pixel. Touching isn't enough, and the holders' other contents are never covered.

### Boxes that clip or scroll
A cutter cuts all its contents at its own two edges on that axis. Whether a box is a cutter can change with the width. Describe a box that scrolls as it is before any scrolling. It reads left to right, so nobody can scroll past its left or top.

```stet
import ui/layouts { Box, Rect }

fn gallery(width: Int) -> Box {
  slides = List.filled_by(5, at => Box("slide {at + 1}", Rect(at * 300, 0, 300, 200)))
  menu = Box { name: "menu", rect: Rect(200, 230, 100, 120), stays_in: :viewport }
  button = Box("button", Rect(200, 210, 20, 20), [menu])
  Box("page", Rect(0, 0, width, 400), [
    Box { name: "carousel", rect: Rect(0, 0, width - 200, 200), children: slides, across: :scrolls },
    Box("sidebar", Rect(width - 200, 0, 200, 200)),
    Box { name: "card", rect: Rect(0, 200, width - 100, 200), children: [button], across: :clips },
  ])
}

fn main() {
  for fault in layouts.find_faults(320, 1440, gallery) { Console.print("{fault}") }
}
```
```text
320-399: menu is cut off at the right of card (worst at 320: 80 px)
```

The slides don't collide with the sidebar, since nobody sees them there. The menu may hang off its button, but not off the card, which is its screen.

- Before two boxes are compared, each is cut by the cutters that hold it and not the other. That decides whether they collide, the collision's area and depth, and whether a box reaches one that it names. Two slides still collide out of view, since they can come into view.
- A box that sticks out of a container that's a cutter on that axis is cut off, and doesn't spill. Past the right or bottom of one that scrolls, it has no fault, and so carries nothing. A box that stays in `:nothing` is never cut off.
- A spill or a cut-off carries its contents by what's left of them, once they're cut on that axis by the faulty box and the holders in between.
- Wraps, jumps and `track_relations` go by whole rectangles, in view or not.

### When one fault accounts for another
When two boxes collide, their contents aren't reported again, unless they also collide at a width where those boxes don't. Likewise, a box that spills or is cut off has no fault of its own unless there's a width where no other fault lists it. Either way, a fault that's reported has its whole range.

Two sorts of fault can list a box without accounting for it. One is a spill inside a strip that stays in `:nothing` and runs off the screen, since mending it wouldn't bring the box back. The other is a fault of the box's screen on that axis, or of a holder further out, since moving a card doesn't mend what's wrong inside it.

Since one fault often tells of several boxes, leaving out a slight one can bring out another:

- If two cards overlap slightly, and a badge on one is deep in the other, then the badge's collision is reported.
- If a slight spill carries a menu that stays in the viewport, and the menu is off its screen by more than the tolerance, then the menu gets its own fault.
- Slight spills can add up. If a box is off its screen by more than the tolerance, and only slight faults name or list it, then the innermost of those is reported after all. That's the only reason for a slight fault to be given. None is kept for a box at a width where a fault that isn't slight, for that side, has the box in its list, even if it carries the box only elsewhere in its range.

The tolerance is for one box against its container or its screen, and doesn't limit how much nested cutters take in all. If five nested boxes all clip, and each is 2 px past the one that holds it, a tolerance of 2 reports nothing, though the innermost loses 10 px.

### Wraps
A *row* is a group of siblings that are level with each other. A box that's level with two rows, such as a sidebar, is in neither. Sweep widely enough for a row to fill, since a box that's alone at every tested width is taken for a footer, and not for a wrap.

A box is *parked* at a width if it stays in `:nothing`, and lies wholly past a side of its screen where nobody can scroll. It may touch that side. Its siblings' rows are then as they'd be without it, and it never wraps there. Being parked changes no collisions or jumps, and nothing that `track_relations` returns.

Rows that run into each other by no more than the tolerance are separate rows, as if they only touched. However large the tolerance, it counts for at most half the upper box's height, rounded up, and never parts boxes that have the same top and bottom. So a large one can put a short box in a row of its own, if it starts in the lower half of its neighbors.

Finding wraps has these limits:

- A divider between two rows hides a wrap, if it's their sibling, since the lone box is then below the divider.
- Columns of siblings that grow at different rates can make up a wrap, though no box leaves its column. So can a box that spans two rows, since the box beside it then counts as alone.

### Wraps and intended overlaps
A *sticker* is a box that lies over a sibling on purpose, such as a price tag on a card. It's in rows only with those that lie over the same siblings, so it doesn't make a row with its card. Put `may_overlap` on the box that's on top, since that decides which of the two is in the row. If each may overlap the other, the narrower one is on top. Two boxes with the same top and bottom that overlap at one end are *tucked*, and neither lies over the other.

At each width, a box is a *backdrop* if a narrower sibling lies over it. Every narrower sibling that names it, a holder of it or something in it then counts as lying over it, whether it's on it or off it, unless it's tucked against it. So cards that name a banner behind them make the same rows on both sides of its edge.

That rule can't tell a backdrop from a card, since a card with a sticker on it is a backdrop too:

- A narrower card that names that card, or the page, is taken for another sticker. It leaves the row, so a wrap can be missed or made up.
- Stickers that name the page all lie over each other's cards. They make rows of their own, and one can be said to wrap along with its card.

To avoid both, make a sticker a child of its card, or have each box name only what it's meant to cover.

### Jumps
Each box is above, below, to the left or to the right of each of its siblings, and that's the *side* that it's on. A *nudge* is a quarter of the smaller box's width or height, or a pixel if that's more. A move of no more than a nudge is a *drift* and not a jump, even if it takes an overlap past a nudge.

Siblings that overlap at one edge by no more than a nudge have the sides that they'd have if they only touched. That's so at any tolerance, and whether or not the overlap is intended, so buttons that share a border jump if they briefly swap or stack. But two boxes aren't said to jump at a width where they collide more deeply than the tolerance.

Siblings that overlap by more than a nudge have no sides, so they can swap with no jump. Briefly going in or out of such an overlap is a jump if it's intended. If not, it's only a collision, even where the tolerance leaves that out.

Finding jumps has these limits:

- A line that rounds to nothing at some widths keeps vanishing, and so is one long jump.
- Boxes that appear for good, a few widths apart, make a jump at the widths between.
- Two jumps that are close together join into one, since the usual arrangement between them is brief too.
- A move that changes no sides is no jump, however far it goes. So nor is a change of alignment.

### Relations
A *relation* is a fact about two boxes that needn't be a fault, such as that one is beside the other. `track_relations(from, to, layout)` returns a list of `Span`. Each has a `relation`, and the range `from` and `to` over which it holds.

| `relation` | Holds when |
|-|-|
| `:inside(box, parent)` | A box is within its parent. |
| `:beside(left, right)` | A box is to the left of a sibling, and level with some of it. |
| `:above(upper, lower)` | A box ends before a sibling starts. |
| `:overlapping(a, b)` | Two siblings share a pixel, intended or not. |
| `:aligned(a, b, line)` | Two siblings, or a child and its parent, have the same `:left`, `:center`, `:right`, `:top`, `:middle` or `:bottom`. |

Wherever there's an `a` and a `b`, they're in order of their names. Relations take no tolerance.

### Failures
Both calls pass on your layout's own failure. They fail with `BadRange` for an empty or negative range, and with `BadBox` for a repeated name, a negative size or an edge more than a billion pixels from the page's corner.

### Time and memory
These figures are for a sweep of 1,600 widths. Finding the faults takes about 0.3 s for a page of 1,000 boxes, and 4 s and 30 MB for one of 10,000 (bench/main.stet). That's so whether they go down the page or across it, even with a title or in a few rows, and fifty stacked scrollers of 200 rows take no longer.

Some layouts cost much more:

- It takes minutes if one box names 3,000 others in `may_overlap`. Naming the page in their place takes seconds.
- It also takes minutes if 1,000 slides lie on one another.
- A table of 10,000 cells that overlap slightly takes 1.1 GB, and 10,000 tags that flow from line to line take 380 MB.
- Memory grows with `longest_jump`. At 100, a list of 10,000 takes 430 MB.
- A tolerance adds little, unless thousands of slight faults each hide a deeper one, or slight faults take thousands of boxes further off their screen than it allows. Then 10,000 boxes take nearly twice as long, and 120 MB.
- It's slower if one page has both a list and a row of thousands, or where thousands of siblings vanish or change order at once. Hiding a list of 10,000 adds about 10 s.
- Where nested cutters each cut off the next, the time grows with the cube of their number, so 20 take 0.03 s and 200 take about 15 s.
- Every pair of siblings has relations, so tracking those takes 2 s for a list of 250, and 35 s and 500 MB for a list of 1,000.
