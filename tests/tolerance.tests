// Faults that are no deeper than a tolerance.
import layouts { Bounds, Box, Overflow, Rect }
import ./helpers { c_wraps, cards, page, report }

fn report_of(boxes: List<Box>, tolerance: Size) -> List<Text> {
  report(320, 600, width => page(width, boxes), tolerance)
}

fn columns(width: Int) -> Box {
  third = width.ceil_div(3)
  page(width, List.filled_by(3, at => Box(["a", "b", "c"][at], Rect(at * third, 0, third, 300))))
}

test "columns that are rounded up spill by a pixel or two" {
  one = "320: c spills past the right of page (1 px)"
  two = "322-323: c spills past the right of page (worst at 322: 2 px)"
  expect layouts.find_faults(320, 324, columns).map(fault => "{fault}") == [one, two]
  expect report(320, 324, columns, tolerance: 0) == [one, two]
  expect report(320, 324, columns, tolerance: 1) == [two]
  expect report(320, 324, columns, tolerance: 2).is_empty()
}

test "a seam is slight however long it is, across or down" {
  faults = layouts.find_faults(
    320,
    600,
    width => page(width, [
      Box("a", Rect(0, 0, 100, 40)),
      Box("b", Rect(99, 0, 100, 40)),
      Box("c", Rect(0, 100, width, 50)),
      Box("d", Rect(0, 149, width, 50)),
    ]),
    tolerance: 1,
  )

  expect faults.is_empty()
}

test "a collision is slight by its depth, and its severity is still its area" {
  boxes: List<Box> = [Box("a", Rect(0, 0, 100, 40)), Box("dot", Rect(98, 38, 10, 10))]
  expect report_of(boxes, 1) == ["320-600: a collides with dot (worst at 320: 4 px²)"]
  expect report_of(boxes, 2).is_empty()
}

fn header(width: Int) -> Box {
  page(width, [Box("logo", Rect(8, 8, 160, 48)), Box("links", Rect(width - 360, 8, 352, 48))])
}

test "a fault that isn't slight keeps the widths where it's within the tolerance" {
  spill = "320-359: links spills past the left of page (worst at 320: 40 px)"
  collision = "320-527: links collides with logo (worst at 320: 7680 px²)"
  expect report(320, 600, header, tolerance: 39) == [spill, collision]
  expect report(320, 600, header, tolerance: 40) == [collision]
  expect report(320, 600, header, tolerance: 48).is_empty()
}

fn seam_then_corner(width: Int) -> Box {
  rect = if width < 400 { Rect(99, 0, 100, 300) } else { Rect(95, 0, 100, 10) }
  page(width, [Box("a", Rect(0, 0, 100, 300)), Box("b", rect)])
}

test "a collision needn't be deepest at its worst width" {
  expect report(320, 600, seam_then_corner, tolerance: 4)
    == ["320-600: a collides with b (worst at 320: 300 px²)"]
}

test "each side's cut-off is slight or not by itself" {
  children = [Box("photo", Rect(9, 0, 204, 100))]
  card = Box { name: "card", rect: Rect(10, 0, 200, 100), children, across: :clips }
  expect report_of([card], 2)
    == ["320-600: photo is cut off at the right of card (worst at 320: 3 px)"]
}

test "what a cutter hides adds nothing to a collision's depth" {
  slide = Box { name: "slide", rect: Rect(0, 0, 600, 150), stays_in: :viewport }
  rail = Box { name: "rail", rect: Rect(0, 0, 201, 50), children: [slide], across: :scrolls }
  aside = Box("aside", Rect(200, 50, 100, 100))
  expect report_of([rail, aside], 0)
    == ["320-600: aside collides with slide (worst at 320: 100 px²)"]
  expect report_of([rail, aside], 1).is_empty()
}

test "a wrap is never slight" {
  expect report(320, 600, width => page(width, cards(width)), tolerance: 500) == [c_wraps]
}

fn flicker(width: Int) -> Box {
  (a, b) = if width == 400 { (100, 0) } else if width == 500 { (0, 99) } else { (0, 100) }
  page(width, [Box("a", Rect(a, 0, 100, 40)), Box("b", Rect(b, 0, 100, 40))])
}

test "a jump is never slight, and a brief collision that's slight doesn't become one" {
  expect report(320, 600, flicker, tolerance: each(1, 1 << 56))
    == ["400: page briefly rearranges a, b (2 boxes)"]
}

// The tests below are about what a slight fault would have told of.

// The badge hangs off card a, and is 20 px into card b. So is the text in it.
fn badge_over_seam(width: Int, seam: Int) -> Box {
  rect = Rect(90, 0, 30, 30)
  badge = Box { name: "badge", rect, children: [Box("text", rect)], stays_in: :viewport }
  page(width, [Box("a", Rect(0, 0, 100 + seam, 40), [badge]), Box("b", Rect(100, 0, 100, 40))])
}

test "a slight collision doesn't hide a deep one among the boxes' contents" {
  expect report(320, 600, width => badge_over_seam(width, 1))
    == ["320-600: a collides with b (worst at 320: 40 px²)"]
  expect report(320, 600, width => badge_over_seam(width, 1), tolerance: each(1, 19))
    == ["320-600: b collides with badge (worst at 320: 600 px²)"]
  expect report(320, 600, width => badge_over_seam(width, 1), tolerance: 20).is_empty()
}

test "a collision that's reported accounts for the contents even where it's shallow" {
  deep_at = each(320, 400, 600)
  expect report(320, 600, width => badge_over_seam(width, if width == deep_at { 5 } else { 1 }), 1)
    == ["320-600: a collides with b (worst at {deep_at}: 200 px²)"]
}

// The bar is 1 px off the screen, and the tab is `out` past the bar, with a menu and an item in it.
fn menu_in_tab(width: Int, out: Int) -> Box {
  rect = Rect(0, 0, width + 1 + out, 40)
  item = Box { name: "item", rect, stays_in: :viewport }
  menu = Box { name: "menu", rect, children: [item], stays_in: :viewport }
  page(width, [Box("bar", Rect(0, 0, width + 1, 40), [Box("tab", rect, [menu])])])
}

test "a slight spill doesn't hide a deeper one that it carries" {
  // The tab is 2 px off the screen too, and the menu's fault doesn't tell of that.
  expect report(320, 600, width => menu_in_tab(width, 1), tolerance: 1) == [
    "320-600: tab spills past the right of bar, carrying item, menu (worst at 320: 1 px)",
    "320-600: menu spills past the right of the viewport, carrying item (worst at 320: 2 px)",
  ]
  expect report(320, 600, width => menu_in_tab(width, 1), tolerance: 2).is_empty()
}

test "a spill that's reported accounts for what it carries even where it's shallow" {
  expect report(320, 600, width => menu_in_tab(width, if width == 500 { 9 } else { 1 }), 1)
    == ["320-600: tab spills past the right of bar, carrying item, menu (worst at 500: 9 px)"]
}

// The row is `out` past the card, and the photo is 1 px past the row.
fn photo_in_row(across: Overflow, out: Int, stays_in: Bounds = :parent) -> Box {
  photo = Box("photo", Rect(0, 0, 201 + out, 40))
  row = Box { name: "row", rect: Rect(0, 0, 200 + out, 40), children: [photo], stays_in }
  Box { name: "card", rect: Rect(0, 0, 200, 40), children: [row], across }
}

test "a slight spill is kept if nothing else tells of a box that's deeply cut off" {
  kept = "320-600: photo spills past the right of row (worst at 320: 1 px)"
  expect report_of([photo_in_row(:clips, 1)], 1) == [kept]
  expect report_of([photo_in_row(:clips, 50)], 1)
    == ["320-600: row is cut off at the right of card (worst at 320: 50 px)", kept]
}

test "slight spills are left out if they add up to no deep cut-off" {
  expect report_of([photo_in_row(:clips, 1)], 2).is_empty()
  expect report_of([photo_in_row(:shows, 1)], 1).is_empty()
  expect report_of([photo_in_row(:scrolls, 50)], 1).is_empty()
  expect report_of([photo_in_row(:clips, 50, :nothing)], 1).is_empty()
}

test "slight spills are kept where they add up to take a box deeply off the viewport" {
  b_spills = "320-1440: b spills past the right of a (worst at 320: 2 px)"
  c_spills = "320-1440: c spills past the right of b (worst at 320: 2 px)"
  expect report(320, 1440, creeping, tolerance: 2) == [b_spills, c_spills]
  expect report(320, 1440, creeping, tolerance: 5) == [c_spills]
  expect report(320, 1440, creeping, tolerance: 6).is_empty()
  expect report(200, 200, _ => photo_in_row(:shows, 1), tolerance: 1)
    == ["200: photo spills past the right of row (1 px)"]
}

fn creeping(width: Int) -> Box {
  c = Box("c", Rect(0, 0, width + 6, 100))
  page(width, [Box("a", Rect(0, 0, width + 2, 100), [Box("b", Rect(0, 0, width + 4, 100), [c])])])
}

fn clipping_across(box: Box) -> Box {
  Box { ..box, across: :clips, children: box.children.map(clipping_across) }
}

test "slight cut-offs don't add up where each box is the next one's screen" {
  expect report(320, 1440, width => clipping_across(creeping(width)), tolerance: 2).is_empty()
  expect report(320, 1440, width => clipping_across(creeping(width)), tolerance: 1) == [
    "320-1440: a is cut off at the right of page, carrying b, c (worst at 320: 2 px)",
    "320-1440: b is cut off at the right of a, carrying c (worst at 320: 2 px)",
    "320-1440: c is cut off at the right of b (worst at 320: 2 px)",
  ]
}

// The row carries c only at the widths where c isn't rounded up past it.
test "a slight spill isn't kept for a box that a deeper fault already has in its list" {
  (across, verb) = each((Overflow.shows, "spills past"), (Overflow.clips, "is cut off at"))
  faults = report(320, 1440, width => {
    var boxes = columns(width).children
    for edit box in boxes { box.rect.x += 16 }
    Box { ..page(width, [Box("row", Rect(16, 0, width, 300), boxes)]), across }
  }, tolerance: 2)

  expect faults == ["320-1440: row {verb} the right of page, carrying c (worst at 320: 16 px)"]
}

// The menu's fault is only reported because the tab's is slight. It carries the icon except at 400.
test "a fault that a tolerance brings out spares the boxes in its list a slight one too" {
  faults = report(320, 600, width => {
    rect = Rect(0, 0, width + 2, 40)
    icon = Box("icon", Rect { ..rect, width: rect.width + Int(width == 400) })
    menu = Box { name: "menu", rect, children: [icon], stays_in: :viewport }
    page(width, [Box("bar", Rect(0, 0, width + 1, 40), [Box("tab", rect, [menu])])])
  }, tolerance: 1)

  expect faults == [
    "320-600: tab spills past the right of bar, carrying icon, menu (worst at 320: 1 px)",
    "320-600: menu spills past the right of the viewport, carrying icon (worst at 320: 2 px)",
  ]
}
