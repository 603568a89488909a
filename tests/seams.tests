// Jumps and wraps among siblings that overlap a little at one edge.
import layouts { Box, Fault, Rect }
import random
import ./helpers { c_wraps, cards, page, report }

const jump_at_768 = "768: page briefly rearranges a, b (2 boxes)"

// Side by side, they share a pixel at odd widths.
fn halves(width: Int, is_stacked: Bool) -> Box {
  across = if is_stacked { width } else { width.ceil_div(2) }
  (x, y) = if is_stacked { (0, 300) } else { (width / 2, 0) }
  page(width, [Box("a", Rect(0, 0, across, 300)), Box("b", Rect(x, y, across, 300))])
}

test "a breakpoint isn't a jump, though the columns then share a pixel at odd widths" {
  expect report(320, 1440, width => halves(width, width < 768), tolerance: 1) == []
  expect report(320, 1440, width => halves(width, width < 768))
    == List.filled_by(336, at => "{769 + 2 * at}: a collides with b (300 px²)")
}

test "columns that share a pixel at odd widths jump just where they stack" {
  at = each(768, 769)
  expect report(320, 1440, width => halves(width, width == at), tolerance: 1)
    == ["{at}: page briefly rearranges a, b (2 boxes)"]
}

fn buttons(width: Int, a: (Int, Int), b: (Int, Int), may_overlap: [Text] = []) -> Box {
  page(width, [
    Box("a", Rect(a.0, a.1, 100, 40)),
    Box { name: "b", rect: Rect(b.0, b.1, 100, 40), may_overlap },
  ])
}

test "buttons that share a border on purpose jump when they swap, stack or pile up" {
  (a, b) = each(((99, 0), (0, 0)), ((0, 0), (0, 39)), ((0, 0), (0, 0)))
  expect report(320, 1440, width => {
    if width == 768 { buttons(width, a, b, ["a"]) } else { buttons(width, (0, 0), (99, 0), ["a"]) }
  }) == [jump_at_768]
}

test "an overlap can drift past a nudge, but only by a nudge" {
  (usual, brief, count) = each((75, 74, 0), (74, 75, 0), (75, 50, 0), (75, 49, 1), (100, 74, 1))
  expect report(320, 1440, width => {
    buttons(width, (0, 0), (if width == 768 { brief } else { usual }, 0), ["a"])
  }).size == count
}

test "boxes that briefly stack into each other jump only if that's within the tolerance" {
  (tolerance, fault) = each((1, jump_at_768), (0, "768: a collides with b (100 px²)"))
  expect [fault] == report(
    320,
    1440,
    width => buttons(width, (0, 0), if width == 768 { (0, 39) } else { (100, 0) }),
    tolerance,
  )
}

test "a box that's level with another by a pixel is above it only if one has a seam there" {
  (has_seam, moved) = each((false, "a, b"), (true, "b, c"))
  expect report(320, 1440, width => {
    b = Box("b", Rect(if width == 768 { 0 } else { 200 }, 40, 100, 40))
    var boxes: List<Box> = [Box("a", Rect(100, 0, 100, 41)), b]
    if has_seam { boxes.push(Box("c", Rect(100, 40, 100, 40))) }
    page(width, boxes)
  }, tolerance: 1) == ["768: page briefly rearranges {moved} (2 boxes)"]
}

// b is below a until 768, at `x` for two widths, and then 26 px into a.
fn closing_in(width: Int, x: Int) -> Box {
  buttons(width, (0, 0), if width < 768 { (0, 40) } else if width < 770 { (x, 0) } else { (74, 0) })
}

test "a drift outranks the rule that a slight overlap is as good as touching" {
  expect report(320, 1440, width => closing_in(width, 99), tolerance: 1)
    == ["768-1440: a collides with b (worst at 770: 1040 px²)"]
  expect report(320, 1440, width => closing_in(width, 100), tolerance: 1) == [
    "768-769: page briefly rearranges a, b (worst at 768: 2 boxes)",
    "770-1440: a collides with b (worst at 770: 1040 px²)",
  ]
}

test "rows that overlap are separate if that's within the tolerance" {
  expect report(320, 1440, width => page(width, cards(width, height: 101)), tolerance: 1)
    == [c_wraps]
  expect report(320, 1440, width => page(width, cards(width, height: 102)), tolerance: 1)
    .all(fault => fault.contains("collides"))
}

test "squares that are rounded up have one wrap" {
  expect [c_wraps] == report(
    320,
    1440,
    width => page(width, List.filled_by(3, at => {
      columns = width / 200
      size = width.ceil_div(columns)
      (x, y) = (at % columns * width / columns, at / columns * width / columns)
      Box("abc"[at..at + 1], Rect(x, y, size, size))
    })),
    tolerance: 1,
  )
}

test "a wrap is below the nearest row, though all the rows overlap" {
  expect report(320, 1440, width => page(width, cards(width, 5, height: 101)), tolerance: 1) == [
    "400-599: e wraps alone below c, d (worst at 400: a row of 2)",
    "800-999: e wraps alone below a, b, c, d (worst at 800: a row of 4)",
  ]
}

test "no tolerance parts boxes that have the same top and bottom" {
  (height, tolerance) = (each(1, 2, 3, 100), each(1, 2, 50, 100, 1 << 56))
  expect report(320, 600, width => page(width, cards(width, height: height)), tolerance)
    == [c_wraps]
}

fn short_box_beside_tall_ones(width: Int) -> Box {
  page(width, [
    Box("a", Rect(0, 0, 100, 100)),
    Box("b", Rect(100, 0, 100, 100)),
    Box("c", Rect(200, if width < 500 { 60 } else { 0 }, 100, 40)),
  ])
}

test "a large tolerance puts a short box in a row of its own" {
  expect report(320, 1440, short_box_beside_tall_ones, tolerance: 39).is_empty()
  expect report(320, 1440, short_box_beside_tall_ones, tolerance: 40)
    == ["320-499: c wraps alone below a, b (worst at 320: a row of 2)"]
}

test "a line of one pixel that runs into a card's top or bottom isn't in its row" {
  line = Box("line", Rect(0, each(99, 100), 200, 1))
  expect [c_wraps] == report(
    320,
    600,
    width => page(width, cards(width) + if width < 400 { [line] } else { [] }),
    tolerance: 1,
  )
}

test "a sticker on a card's bottom edge hides no wrap at any tolerance" {
  (top, height) = each((99, 1), (80, 20), (90, 20))
  expect [c_wraps] == report(320, 600, width => {
    sticker = Box { name: "sticker", rect: Rect(0, top, 20, height), may_overlap: ["page"] }
    page(width, cards(width) + [sticker])
  }, tolerance: each(1, 10, 500))
}

// The tests below draw layouts, and don't know how sides or rows are worked out.

// Boxes that fill cells of 100 by 40 in this order, and go `extra` past their right and bottom.
data Grid { order: List<Text>, columns: Int, extra: (Int, Int) }

// Returns a grid for each of 40 widths. Some arrangements are brief, and some last.
fn random_grids(edit rng: random.Rng, count: Size, columns: [Int], most_extra: Int) -> List<Grid> {
  var grid = Grid { order: List.filled_by(count, at => "{at}"), columns: count, extra: (0, 0) }
  List.filled_by(40, _ => {
    if rng.chance(0.2) { grid.columns = columns[rng.below(columns.size)] }
    if rng.chance(0.1) { grid.order.swap(rng.below(count), rng.below(count)) }
    grid.extra = (rng.between(0, most_extra), rng.between(0, most_extra))
    grid
  })
}

fn touching(grids: [Grid]) -> List<Grid> { grids.map(grid => Grid { ..grid, extra: (0, 0) }) }

fn sweep(grids: [Grid], tolerance: Size = 0, may_overlap: [Text] = []) -> List<Fault> {
  layouts.find_faults(1000, 1039, width => {
    Grid { order, columns, extra } = grids[width - 1000]
    page(width, List.filled_by(order.size, at => {
      rect = Rect(at % columns * 100, at / columns * 40, 100 + extra.0, 40 + extra.1)
      Box { name: order[at], rect, may_overlap }
    }))
  }, tolerance: tolerance)
}

fn jumps(faults: [Fault]) -> List<Fault> { faults.filter(fault => fault.problem is :jump(_)) }

fn wraps(faults: [Fault]) -> List<Fault> { faults.filter(fault => fault.problem is :lone_wrap(_)) }

test "collisions within the tolerance and a nudge give the report that touching does" (seed: u32) {
  var rng = random.new(seed)
  (count, tolerance) = (rng.between(2, 7), rng.between(1, 10))
  grids = random_grids(edit rng, count, [1, 2, 3, 4, 6], most_extra: tolerance)
  expect sweep(grids, tolerance) == sweep(touching(grids))
}

test "rows that overlap within the tolerance wrap as if they touched, on purpose or not" (
  seed: u32,
) {
  var rng = random.new(seed)
  (count, most_extra) = (rng.between(3, 7), rng.below(30))
  grids = random_grids(edit rng, count, [1, 2, 3, 4, 6], most_extra)
  tolerance = each(most_extra, most_extra + rng.below(50), 1 << 56)
  may_overlap: List<Text> = if rng.chance(0.5) { ["page"] } else { [] }
  expect wraps(sweep(grids, tolerance, may_overlap)) == wraps(sweep(touching(grids)))
}

test "a row or a stack that's meant to overlap by a nudge jumps as if it touched" (seed: u32) {
  var rng = random.new(seed)
  (count, tolerance) = (rng.between(2, 5), rng.below(3))
  grids = random_grids(edit rng, count, [1, count], most_extra: 10)
  expect jumps(sweep(grids, tolerance, ["page"])) == jumps(sweep(touching(grids)))
}

test "after one breakpoint, a box that only drifts never jumps, however it overlaps" (seed: u32) {
  var rng = random.new(seed), x = rng.between(60, 100), y = rng.between(0, 40)
  may_overlap: List<Text> = if rng.chance(0.5) { ["a"] } else { [] }
  tolerance = rng.below(40)
  places = List.filled_by(30, _ => {
    (x, y) = (x + rng.between(-25, 25), y + rng.between(-10, 10))
    (x, y)
  })

  faults = layouts.find_faults(
    0,
    30,
    width => buttons(width, (0, 0), places.get(width - 1) else (0, -40), may_overlap),
    tolerance: tolerance,
  )

  expect jumps(faults) == []
}
