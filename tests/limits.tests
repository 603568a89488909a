import layouts { BadBox, BadRange, Box, Rect }
import ./helpers { page, report }

const limit = 1_000_000_000

test "the widest sweep and the largest boxes don't overflow" {
  everything = Rect(-limit, -limit, 2 * limit, 2 * limit)
  root = Box("a", Rect(-limit, -limit, 0, 0), [Box("b", everything), Box("c", everything)])
  faults = layouts.find_faults(limit - 1, limit, _ => root, longest_jump: 1 << 56)
  expect faults.map(fault => fault.severity).max() == 4 * limit * limit
  expect layouts.track_relations(limit - 1, limit, _ => root).size == 7
}

test "a spill carries a chain of thousands of boxes" {
  var root = Box("0", Rect(0, 0, 100, 10))
  for depth in 1..2000 { root = Box("{depth}", root.rect, [root]) }
  [fault] = layouts.find_faults(99, 100, _ => root) else panic("there should be one fault")
  expect fault.problem == :spill("1999", layouts.viewport, :right) and fault.related.size == 1999
}

test "a jump is found at the end of a long list" {
  expect report(760, 770, width => {
    var rows = List.filled_by(5000, at => Box("{at}", Rect(0, at * 20, 100, 20)))
    if width == 768 { rows[4999].rect = Rect(100, 4998 * 20, 100, 20) }
    Box("list", Rect(0, 0, width, 100_000), rows)
  }) == ["768: list briefly rearranges 4998, 4999 (2 boxes)"]
}

test "a refusal says what the limit is" {
  expect "{BadRange { from: 5, to: 4 }}"
    == "can't sweep from 5 to 4: widths have to rise, and be between 0 and 1,000,000,000"
  expect "{BadBox { name: "ad", width: 9, flaw: :out_of_range }}"
    == "at width 9, ad has an edge more than 1,000,000,000 px from the origin"
}

// The tests below run out of steps if every pair of boxes is compared at each width.

test "a strip of thousands of slides is as quick as a list" {
  slides = List.filled_by(40_000, at => Box("{at}", Rect(at * 100, 0, 100, 20)))
  root = Box { name: "strip", rect: Rect(0, 0, limit, 20), children: slides, stays_in: :nothing }
  expect report(760, 779, _ => root).is_empty()
}

fn strip(width: Int, take children: List<Box>) -> Box {
  Box { name: "strip", rect: Rect(0, 0, width, 240), children, across: :scrolls }
}

test "a strip is as quick with a title or a second row" {
  rows = each(1, 2)
  var boxes =
    List.filled_by(10_000, at => Box("{at}", Rect(at / rows * 100, 40 + at % rows * 100, 100, 100)))
  if rows == 1 { boxes.push(Box("title", Rect(0, 0, 100, 40))) }
  expect report(320, 419, width => strip(width, boxes)).is_empty()
}

test "a strip of any shape is quick while it grows with the width, and a jump in it is found" {
  (rows, unevenness, is_rounded_up) = (each(1, 2, 3), each(0, 9), each(false, true))
  faults = report(765, 770, width => {
    height = if is_rounded_up { width.ceil_div(2) } else { width / 2 }
    slides = List.filled_by(30_000, at => {
      slot = if width == 768 and (at == 0 or at == rows) { rows - at } else { at }
      dip = slot * 7 % (unevenness + 1)
      top = 40 + slot % rows * (width / 2) + dip
      Box("{at}", Rect(slot / rows * width, top, width, height - dip))
    })

    title = Box("title", Rect(width / 2, 0, 100, 40))
    track = Box("track", Rect(0, 1900, limit, 2))
    Box { ..strip(width, [title] + slides + [track]), rect: Rect(0, 0, width, 2000) }
  }, tolerance: 1)

  expect faults == ["768: strip briefly rearranges 0, {rows} (2 boxes)"]
}

test "a sticker on each of thousands of cards doesn't slow the sweep" {
  boxes = List.filled_by(20_000, at => Box("{at}", Rect(0, at * 20, 100, 20))).flat_map(card => {
    rect = Rect { ..card.rect, width: 9, height: 9 }
    [card, Box { name: "on {card.name}", rect, may_overlap: [card.name] }]
  })

  expect report(760, 779, width => Box("list", Rect(0, 0, width, limit), boxes)).is_empty()
}

test "thousands of stickers that each name the whole list don't slow the sweep" {
  boxes = List
    .filled_by(20_000, at => Box("{at}", Rect(0, at * 20, 100 + at, 20)))
    .flat_map(card => {
      rect = Rect { ..card.rect, width: card.rect.width - 50, height: 9 }
      [card, Box { name: "on {card.name}", rect, may_overlap: ["list"] }]
    })

  list = Box { name: "list", rect: Rect(0, 0, limit, limit), children: boxes, stays_in: :nothing }
  expect report(760, 769, _ => list).is_empty()
}

test "a long menu that never reaches the long list that it names doesn't slow the sweep" {
  (left, right) = (Rect(0, 0, 100, 400_000), Rect(100, 0, 100, 400_000))
  rows = List.filled_by(20_000, at => Box("row {at}", Rect(0, at * 20, 100, 20)))
  items = List.filled_by(20_000, at => Box("item {at}", Rect(100, at * 20, 100, 20)))
  panel = Box("panel", Rect { ..left, width: 200 }, [Box("list", left, rows)])
  menu = Box { name: "menu", rect: right, children: items, may_overlap: ["list"] }
  expect report(760, 764, _ => Box("page", panel.rect, [panel, menu]))
    == ["760-764: menu collides with panel (worst at 760: 40000000 px²)"]
}

test "many boxes are quick to sweep in any shape, and a fault among them is still found" {
  (columns, unevenness, has_stickers) = (each(1, 20, 60_000), each(0, 9), each(false, true))
  faults = report(767, 769, width => {
    var boxes = List<Box>()
    for at in 0..60_000 {
      slot = if width == 768 and at < 2 { 1 - at } else { at }
      (size, dip) = (width / 8, slot * 7 % (unevenness + 1))
      rect = Rect(slot % columns * size, slot / columns * 40 + dip, size, 40 - dip)
      boxes.push(Box("{at}", rect))
      if has_stickers and at % 2 == 0 and at > 10 {
        boxes.push(Box { name: "on {at}", rect, may_overlap: ["{at}"] })
      }
    }

    Box { name: "all", rect: Rect(0, 0, limit, limit), children: boxes, stays_in: :nothing }
  })

  expect faults == ["768: all briefly rearranges 0, 1 (2 boxes)"]
}

test "the rows that a scroller hides aren't compared with those of the scrollers below it" {
  lists = List.filled_by(2000, at => {
    children = List.filled_by(10, row => Box("{at}.{row}", Rect(0, at + row * 2000, 100, 2000)))
    Box { name: "{at}", rect: Rect(0, at, 100, 1), children, down: :scrolls }
  })

  // If the page scrolls too, then most of the lists are out of view themselves.
  (height, down) = each((2000, layouts.Overflow.shows), (10, layouts.Overflow.scrolls))
  root = Box { name: "page", rect: Rect(0, 0, 100, height), children: lists, down }
  expect report(760, 779, _ => root).is_empty()
}

test "thousands of slight faults that each hide a deep one don't slow the sweep" {
  rows = List.filled_by(10_000, at => {
    badge = Box { name: "on {at}", rect: Rect(0, at * 20 + 15, 9, 10), stays_in: :viewport }
    photo = Box("in {at}", Rect(50, at * 20, 52, 10))
    Box("{at}", Rect(0, at * 20, 101, 21), [badge, photo])
  })

  list = Box { name: "list", rect: Rect(0, 0, 100, limit), children: rows, across: :clips }
  faults = layouts.find_faults(760, 764, _ => list, tolerance: 1)

  // Each photo loses 2 px, and each badge but the last is 5 px into the next row.
  expect faults.count(fault => fault.problem is :spill(_, _, :right)) == 10_000
  expect faults.count(fault => fault.severity == 45) == 9999 and faults.size == 19_999
}
