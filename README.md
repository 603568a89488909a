# layouts
A screen can look fine on a phone and on a desktop, and be broken at the sizes between. Give this package a function from a width to a tree of named boxes. It tries every whole width in a range, and reports exactly where boxes collide, spill, are cut off, wrap alone or briefly jump into another arrangement.

Add it to your program with `stet add DIR ui/layouts`, where DIR is this folder.

```stet
import ui/layouts { Box, Rect }

fn header(width: Int) -> Box {
  Box("header", Rect(0, 0, width, 64), [
    Box("logo", Rect(8, 8, 160, 48)),
    Box("links", Rect(width - 360, 8, 352, 48)),
  ])
}

fn main() {
  for fault in layouts.find_faults(320, 1440, header) { Console.print("{fault}") }
}
```
```text
320-359: links spills past the left of header (worst at 320: 40 px)
320-527: links collides with logo (worst at 320: 7680 px²)
```

demo/main.stet has a page with a collision, a spill, a wrap and a jump. Build it with `stet build demo/main.stet`.

## Describing a layout
`Box(name, Rect(x, y, width, height), children)` makes a box. Positions are whole pixels from the page's top left corner. For fractions, use `Rect.rounded`, which keeps neighbors touching. A name identifies a box from one width to the next, and has to be unique in the tree. Leave a hidden box out.

Two more fields say what's intended, as in `Box { name: "menu", rect, may_overlap: ["main"], stays_in: :viewport }`:

- `may_overlap` names the boxes that this one and its contents may lie over. A name covers that box's contents too, so a dialog can name the root. It covers the boxes that hold the named one only at widths where this box, or something in it, shares a pixel with the named box or something in it. Touching isn't enough, and the holders' other contents are never covered. Put it on the box that's on top, such as a sticker and not its card, since that decides which of them is in the row. If each of two siblings may overlap the other, the narrower one is on top.
- `stays_in` is `:parent` by default. Use `:viewport` for a badge or a menu that hangs off its parent, and `:nothing` for a photo that's cropped on purpose or a drawer that's parked off the screen.

The root's parent is `layouts.viewport`, which is as wide as the tested width and has no bottom.

### Boxes that clip or scroll
`across` and `down` say what a box does with whatever sticks out of it on that axis: it `:shows` it (the default), `:clips` it or `:scrolls` it. That can change with the width. A box that clips or scrolls is a *cutter* on that axis, and cuts everything inside it, at any depth, at its own two edges. Describe a scroller unscrolled. It reads left to right, so nobody can scroll past its left or top.

```stet
fn gallery(width: Int) -> Box {
  slides = List.filled_by(5, at => Box("slide {at + 1}", Rect(at * 300, 0, 300, 200)))
  menu = Box { name: "menu", rect: Rect(200, 230, 100, 120), stays_in: :viewport }
  button = Box("button", Rect(200, 210, 20, 20), [menu])
  Box("page", Rect(0, 0, width, 400), [
    Box { name: "carousel", rect: Rect(0, 0, width - 200, 200), children: slides, across: :scrolls },
    Box("sidebar", Rect(width - 200, 0, 200, 200)),
    Box { name: "card", rect: Rect(0, 200, width - 100, 200), children: [button], across: :clips },
  ])
}
```
```text
320-399: menu is cut off at the right of card (worst at 320: 80 px)
```

The slides don't collide with the sidebar, since nobody sees them there.

- Before two boxes are compared, each is cut by the cutters that hold it and not the other. That decides whether they collide, the area reported, and whether a box reaches one that it names in `may_overlap`. Two slides still collide out of view, since they can come into view.
- A box that sticks out of a container that's a cutter on that axis is *cut off*, and doesn't spill. Past the right or bottom of one that scrolls, it has no fault. A box that stays in `:nothing` is never cut off.
- On each axis, the nearest cutter that holds a box takes the place of the viewport, as that box's *screen*. So the menu may hang off its button, but not off the card.
- A spill or a cut-off lists the descendants that it carries by what's left of them, once they're cut on that axis by the faulty box and the holders in between.
- Rows, jumps and relations go by whole rectangles, in view or not.

## Faults
`find_faults(from, to, layout)` returns a list of `Fault`, in order of their ranges. Each has a `problem`, the range `from` and `to` (both included), the `worst_width`, the `severity` there, and the `related` boxes.

| `problem` | What's wrong | `severity` | `related` |
|-|-|-|-|
| `:collision(a, b)` | Two boxes share a pixel, and neither holds the other. | The shared area | None |
| `:spill(box, container, side)` | A box sticks out of its parent or the viewport. | The distance | The descendants that it carries out with it |
| `:cut_off(box, container, side)` | The same, where the container is a cutter and nobody can scroll that way. | The distance | The same |
| `:lone_wrap(box)` | A box is alone below a row of siblings that it's part of at some other tested width. | The row's length | That row |
| `:jump(parent)` | Its children appear, vanish, change sides, or go in or out of a deep intended overlap, for five widths or fewer. Pass `longest_jump:` for another number. | How many are involved | Those children |

When two boxes collide, their contents aren't reported again, unless they also collide at a width where those boxes don't. Likewise, a box that spills or is cut off has no fault of its own unless there's a width where no other fault lists it. A spill inside a strip that stays in `:nothing` and runs off the screen doesn't count for that, since mending it wouldn't bring the box back. Nor does a fault of the box's cutter on that axis, or of a holder further out, since moving a card doesn't mend what's wrong inside it.

Sweep widely enough for a row to fill. A box that's alone at every tested width is taken for a footer, and not for a wrap.

A box is *parked* at a width if it stays in `:nothing`, and lies wholly past a side of its screen where nobody can scroll. It may touch that side. Its siblings' rows are then as they'd be without it, and it never wraps there. Being parked changes no collisions, jumps or relations.

### Ignoring a pixel or two
Pass `tolerance:` for the number of whole pixels that you don't count as broken. It's 0 by default, and it's a `Size`, so it can't be negative.

```stet
fn columns(width: Int) -> Box {
  third = width.ceil_div(3)
  boxes = List.filled_by(3, at => Box(["a", "b", "c"][at], Rect(at * third, 0, third, 300)))
  Box("page", Rect(0, 0, width, 5000), boxes)
}

fn main() {
  for fault in layouts.find_faults(320, 324, columns, tolerance: 1) { Console.print("{fault}") }
}
```
```text
322-323: c spills past the right of page (worst at 322: 2 px)
```

A tolerance of 0 also gives a spill of 1 px at 320, and 2 gives nothing.

The *depth* of a spill or a cut-off is its distance. That of a collision is the width or the height of the shared area, whichever is less. One of these faults is *slight*, and is left out, if its depth is no more than the tolerance at every width of its range. Any other keeps its whole range, its worst width and its severity. Wraps and jumps are never slight, and relations take no tolerance.

One fault often tells of several boxes, so leaving it out can bring out another:

- If two cards overlap slightly, and a badge on one is deep in the other, then the badge's collision is reported.
- If a slight spill carries a menu that stays in the viewport, and the menu is off its screen by more than the tolerance, then the menu gets its own fault.
- Slight spills can add up. If a box is off its screen by more than the tolerance, and only slight faults name or list it, then the innermost of those is reported after all. That's the only reason for a slight fault to be given. None is kept for a box at a width where a fault that isn't slight, for that side, has the box in its list, even if it carries the box only elsewhere in its range.

### Siblings that overlap a little
A *nudge* is a quarter of the smaller box's width or height, or a pixel if that's more. For jumps, siblings that overlap at one edge by no more than a nudge have the sides that they'd have if they only touched. That's so at any tolerance, and whether or not the overlap is intended, so buttons that share a border jump if they briefly swap or stack. But two boxes aren't said to jump at a width where they collide more deeply than the tolerance. A move of no more than a nudge is a drift and not a jump, even if it takes an overlap past a nudge.

Siblings that overlap by more than a nudge have no sides, so they can swap with no jump. Briefly going in or out of such an overlap is a jump if it's intended. If not, it's only a collision, even where the tolerance leaves that out.

For wraps, rows that run into each other by no more than the tolerance are separate rows, as if they only touched. However large the tolerance, it counts for at most half the upper box's height, rounded up, and never parts boxes that have the same top and bottom. So a large one can put a short box in a row of its own, if it starts in the lower half of its neighbors.

### Rows and intended overlaps
A box that lies over siblings on purpose is in rows only with those that lie over the same ones, so a sticker doesn't make a row with its card. Two boxes with the same top and bottom that overlap at one end are *tucked*, and neither lies over the other.

At each width, a box is a *backdrop* if a narrower sibling lies over it. Every narrower sibling that names it, a holder of it or something in it then counts as lying over it, whether it's on it or off it, unless it's tucked against it. So cards that name a hero make the same rows on both sides of its edge.

That rule can't tell a backdrop from a card, since a card with a sticker on it is a backdrop too:

- A narrower card that names that card, or the page, is taken for another sticker. It leaves the row, so a wrap can be missed or made up.
- Stickers that name the page all lie over each other's cards. They make rows of their own, and one can be said to wrap along with its card.

To avoid both, make a sticker a child of its card, or have each box name only what it's meant to cover.

## Relations
`track_relations(from, to, layout)` returns a list of `Span`. Each has a `relation`, and the range `from` and `to` over which it holds.

| `relation` | Holds when |
|-|-|
| `:inside(box, parent)` | A box is within its parent. |
| `:beside(left, right)` | A box is to the left of a sibling, and level with some of it. |
| `:above(upper, lower)` | A box ends before a sibling starts. |
| `:overlapping(a, b)` | Two siblings share a pixel, intended or not. |
| `:aligned(a, b, line)` | Two siblings, or a child and its parent, have the same `:left`, `:center`, `:right`, `:top`, `:middle` or `:bottom`. |

Wherever there's an `a` and a `b`, they're in order of their names.

## Failures and speed
Both calls pass on your layout's own failure. They fail with `BadRange` for an empty or negative range, and with `BadBox` for a repeated name, a negative size or an edge more than a billion pixels out.

Over 1,600 widths, finding the faults takes about 0.3 s for a page of 1,000 boxes and 4 s for one of 10,000 (bench/main.stet), whether they go down the page or across it, even with a title or in a few rows. Fifty stacked scrollers of 200 rows take no longer. A tolerance adds little, unless thousands of slight faults each hide a deeper one, or slight faults take thousands of boxes further off their screen than it allows. Then 10,000 boxes take nearly twice as long, and 120 MB in place of 30. It's slower if one page has both a list and a row of thousands, or where thousands of siblings vanish or change order at once: hiding a list of 10,000 adds about 10 s. Where nested cutters each cut off the next, the time grows with the cube of their number: 20 take 0.03 s, and 200 take about 15 s. Every pair of siblings has relations, so tracking those takes 2 s for a list of 250, and 35 s and 500 MB for a list of 1,000.

## What's proved
These rules are proved for collisions, spills and cut-offs, from the trees that your function returns to the list that `find_faults` gives you. They aren't proved for wraps or jumps. src/rules.stet defines the three problems, and src/reports.stet has the rules in full.

- Each range is exact. The problem is there at every width inside it, and not at a tested width just outside.
- The worst width is the narrowest with the greatest severity, and that severity is the shared area or the distance there.
- No broken width is missed. Every overlap that wasn't intended, and is deeper than the tolerance, has a fault at that width, for its own two boxes or for ones that hold them. Every box that sticks out of its container by more than the tolerance, where nobody can scroll, has a fault for that side, or is listed under one.
- A tolerance takes only slight faults out of the report. A slight fault is never reported unless it names or lists a box that's off its screen by more than the tolerance, at a width where no fault that isn't slight has that box in its list for that side.
- Boxes that only touch are never said to collide.
- An overlap that `may_overlap` covers is never a collision, and hides no other collision.
- A box that's off its screen by more than the tolerance, where nobody can scroll, is named or listed by a fault for that side at that width, unless it or a holder inside that screen stays in `:nothing`. That goes for the viewport as for a cutter. The fault may be a slight spill, or the cutter's own, so it needn't say that the box is out of view, or by how much.
- What a cutter hides never collides with a box that the cutter doesn't hold, and adds nothing to the area of a collision with one.
- A spill or a cut-off lists just the descendants that it carries somewhere in its range.
- A box or a collision that another fault accounts for throughout, as described under Faults, has no fault of its own. The exception is where leaving out slight faults could hide something that's deeper than the tolerance.

The tolerance is for one box against its container or its screen, and doesn't limit how much nested cutters take in all. If five nested boxes all clip, and each is 2 px past the one that holds it, a tolerance of 2 reports nothing, though the innermost loses 10 px.

For all five kinds, the faults are in order of their ranges, and none is given twice.

Finding the widths at which there's a wrap or a jump is only tested. Once they're found, it's proved that they're joined into the right ranges, with the right worst widths and related boxes.

The proof is about calls that return a list, and about a layout function that has no side effects. It doesn't say that a call succeeds, or that it can't panic.

## What's only tested
- Wraps, jumps and everything about `track_relations` are compared with slow models on random layouts, and have examples. So are collisions, spills and cut-offs, as a check on their definitions. Faults are compared at tolerances from 0 to 3. That cutters change no relations has only an example.
- Random grids whose cells overlap a little are compared with the same grids touching. A box that drifts at random never jumps. Random rows have the same wraps once a parked box is added.
- Chains of four nested boxes check the rule for carrying: mending the faults brings each box that stays in the viewport back into it, and none is blamed for a holder's spill.
- Cards that name a wider backdrop, on it or off it, are compared with the same cards alone. So are cards where they and a sticker or a backdrop name each other.
- Long lists, grids, strips, stickers, menus, stacked scrollers and slight faults are swept within a limit on steps.
- Which trees are refused, passing on your layout's failure, calling it once for each width, `Rect.rounded` and the wording of reports have examples. That `related` is sorted and has no repeats is compared with the model.
- test/importer.sh runs a separate program that imports the package, and slow/importer.sh proves it. The proof takes over a minute, so `stet test` leaves it out. Run it from this folder after changing a claim or a proof.

Indexes into the flattened tree and lookups in it are checked at run time, and so is the rule that each problem is recorded once at a width, in rising order.
