// Boxes that clip or scroll what sticks out of them.
import layouts { Box, Fault, Overflow, Rect }
import ./helpers { cropped, on_screen, page, report }

test "a table is scrolled to, cut off or spilled, as its pane changes with the width" {
  expect report(320, 500, width => {
    across: Overflow = if width < 450 { :scrolls } else if width < 480 { :clips } else { :shows }
    children = [Box("table", Rect(width - 400, 0, 600, 100))]
    page(width, [Box { name: "pane", rect: Rect(0, 0, width, 100), children, across }])
  })
    == [
      "320-399: table is cut off at the left of pane (worst at 320: 80 px)",
      "450-479: table is cut off at the right of pane (worst at 450: 200 px)",
      "480-500: table spills past the right of pane (worst at 480: 200 px)",
    ]
}

// The map sticks out of every side of the pane.
fn map_in_pane(across: Overflow, down: Overflow) -> Box {
  children = [Box("map", Rect(9, 7, 103, 107))]
  Box { name: "pane", rect: Rect(10, 10, 100, 100), children, across, down }
}

test "each axis is cut in its own way, and nobody can scroll left or up" {
  expect report(320, 320, _ => map_in_pane(:clips, :scrolls)) == [
    "320: map is cut off at the left of pane (1 px)",
    "320: map is cut off at the right of pane (2 px)",
    "320: map is cut off at the top of pane (3 px)",
  ]

  expect report(320, 320, _ => map_in_pane(:shows, :clips)) == [
    "320: map spills past the left of pane (1 px)",
    "320: map spills past the right of pane (2 px)",
    "320: map is cut off at the top of pane (3 px)",
    "320: map is cut off at the bottom of pane (4 px)",
  ]
}

test "a cut-off at the left is one fault while its container goes from scrolling to clipping" {
  faults = layouts.find_faults(320, 330, width => {
    map_in_pane(if width < 325 { :scrolls } else { :clips }, :shows)
  })

  problem = layouts.Problem.cut_off("map", "pane", :left)
  expect faults.filter(fault => fault.problem == problem)
    == [Fault { problem, from: 320, to: 330, worst_width: 320, severity: 1, related: [] }]
}

test "a box that stays in nothing is cropped on purpose" {
  var pane = map_in_pane(each(Overflow.all), each(Overflow.all))
  pane.children[0].stays_in = :nothing
  expect report(320, 320, _ => pane).is_empty()
}

fn clipping(take name: Text, rect: Rect, take children: List<Box>) -> Box {
  Box { name, rect, children, across: :clips, down: :clips }
}

test "a caption that stays in the viewport is cut off by what crops its photo" {
  photo = cropped("photo", Rect(0, 0, 1000, 200), [
    Box("credit", Rect(900, 180, 100, 20)),
    on_screen("caption", Rect(300, 0, 100, 20)),
  ])

  expect report(320, 500, width => page(width, [clipping("hero", Rect(0, 0, width, 200), [photo])]))
    == ["320-399: caption is cut off at the right of hero (worst at 320: 80 px)"]
}

test "each axis has its own nearest cutter" {
  children = [on_screen("menu", Rect(0, 0, 400, 400))]
  card = Box { name: "card", rect: Rect(0, 0, 100, 100), children, across: :clips }
  expect report(320, 320, _ => clipping("panel", Rect(0, 0, 200, 200), [card])) == [
    "320: menu is cut off at the right of card (300 px)",
    "320: menu is cut off at the bottom of panel (200 px)",
  ]
}

test "a cutter that stays in the viewport isn't its own screen" {
  menu = Box { ..clipping("menu", Rect(300, 0, 100, 20), []), stays_in: :viewport }
  expect report(320, 320, width => page(width, [menu]))
    == ["320: menu spills past the right of the viewport (80 px)"]
}

test "a spill spares a tip only if mending it would bring the tip back into its cutter" {
  slide = Box("slide", Rect(0, 0, 201, 50), [on_screen("tip", Rect(181, 0, 20, 20))])
  strip = cropped("strip", Rect(0, 0, 200, 50), [slide])
  expect report(320, 320, _ => clipping("card", Rect(0, 0, 200, 50), [strip]))
    == ["320: slide spills past the right of strip, carrying tip (1 px)"]
  expect report(320, 320, _ => clipping("card", Rect(0, 0, 199, 50), [strip])) == [
    "320: slide spills past the right of strip, carrying tip (1 px)",
    "320: tip is cut off at the right of card (2 px)",
  ]
}

test "a cut-off spares what it carries, even in a card that's far off the screen" {
  row = Box("row", Rect(900, 0, 120, 50), [on_screen("tip", Rect(990, 0, 20, 20))])
  strip = cropped("strip", Rect(0, 0, 1000, 50), [clipping("card", Rect(900, 0, 100, 50), [row])])
  expect report(320, 320, _ => strip)
    == ["320: row is cut off at the right of card, carrying tip (20 px)"]
}

test "moving a card doesn't mend what it cuts off" {
  children = [on_screen("label", Rect(300, 0, 80, 20))]
  card = Box { name: "card", rect: Rect(0, 0, 350, 100), children, across: :clips }
  expect report(320, 340, width => page(width, [Box("bar", Rect(0, 0, 400, 100), [card])])) == [
    "320-340: bar spills past the right of page, carrying card, label (worst at 320: 80 px)",
    "320-340: label is cut off at the right of card (worst at 320: 30 px)",
  ]
}

fn carousel(width: Int) -> Box {
  children = List.filled_by(5, at => Box("s{at + 1}", Rect(at * 300, 0, 300, 200)))
  Box { name: "rail", rect: Rect(0, 0, width, 200), children, across: :scrolls }
}

test "a carousel carries only the slide that's in view, and a distant badge has no fault" {
  var rail = carousel(400)
  rail.children[4].children.push(on_screen("badge", Rect(1490, 0, 20, 20)))
  expect report(320, 500, width => page(width, [rail]))
    == ["320-399: rail spills past the right of page, carrying s2 (worst at 320: 80 px)"]
}

// What's listed under the spill of a card that ends at 400, on a page that ends at 320.
fn carried_by_card(take children: List<Box>) -> List<Text> {
  root = page(320, [clipping("card", Rect(0, 0, 400, 100), children)])
  [fault] = layouts.find_faults(320, 320, _ => root) else panic("there should be one fault")
  fault.related
}

test "a box is carried unless it's cut away on the fault's own axis" {
  expect carried_by_card([
    cropped("sliver", Rect(399, 0, 50, 10)),
    cropped("touching", Rect(400, 10, 50, 10)),
    cropped("below", Rect(350, 500, 50, 10)),
  ]) == ["below", "sliver"]
}

test "a box with no width is carried unless it's beyond its cutter's edge" {
  expect carried_by_card([399, 400, 401].map(x => cropped("at {x}", Rect(x, 0, 0, 10))))
    == ["at 399", "at 400"]
}

test "slides that are out of view collide with each other, and not with the sidebar" {
  expect report(320, 500, width => {
    var rail = carousel(width - 200)
    rail.children[4].rect.x = 1190
    page(width, [rail, Box("aside", Rect(width - 200, 0, 200, 200))])
  }) == ["320-500: s4 collides with s5 (worst at 320: 2000 px²)"]
}

fn menu_in_card(width: Int, down: Overflow) -> Box {
  menu = on_screen("menu", Rect(200, 30, 100, 200), [Box("item", Rect(200, 200, 100, 30))])
  children = [Box("button", Rect(200, 10, 20, 20), [menu])]
  page(width, [
    Box { name: "card", rect: Rect(0, 0, width - 100, 200), children, across: :clips, down },
    Box("footer", Rect(0, 200, width, 100)),
  ])
}

test "a menu may hang off its button, but is cut off by the card around them" {
  expect report(320, 500, width => menu_in_card(width, :clips)) == [
    "320-399: menu is cut off at the right of card, carrying item (worst at 320: 80 px)",
    "320-500: menu is cut off at the bottom of card, carrying item (worst at 320: 30 px)",
  ]
}

test "what's left of a menu that's only cut across collides with the footer" {
  expect report(320, 500, width => menu_in_card(width, :shows)) == [
    "320-399: menu is cut off at the right of card, carrying item (worst at 320: 80 px)",
    "320-500: footer collides with menu (worst at 400: 3000 px²)",
  ]
}

test "naming a row that's out of view doesn't excuse its list" {
  children = [Box("row", Rect(0, 100, 300, 20))]
  expect report(320, 500, width => page(width, [
    Box { name: "list", rect: Rect(0, 0, 300, 100), children, down: :scrolls },
    Box { name: "tip", rect: Rect(width - 100, 90, 100, 30), may_overlap: ["row"] },
  ])) == ["320-399: list collides with tip (worst at 320: 800 px²)"]
}

test "a distant slide that clips its photo keeps it off the next slide" {
  var rail = carousel(320)
  rail.children[3].children.push(cropped("photo", Rect(900, 0, 310, 200), []))
  expect report(320, 320, _ => rail) == ["320: photo collides with s5 (2000 px²)"]
  rail.children[3].across = :clips
  expect report(320, 320, _ => rail).is_empty()
}

test "slides that are out of view still wrap, jump and have relations" {
  expect report(320, 324, width => carousel_that_drops_a_slide(width, :scrolls)) == [
    "322: s5 wraps alone below s1, s2, s3, s4 (a row of 4)",
    "322: rail briefly rearranges s1, s2, s3, s4, s5 (5 boxes)",
  ]

  expect layouts.track_relations(320, 324, width => carousel_that_drops_a_slide(width, :scrolls))
    == layouts.track_relations(320, 324, width => carousel_that_drops_a_slide(width, :shows))
}

fn carousel_that_drops_a_slide(width: Int, overflow: Overflow) -> Box {
  var rail = Box { ..carousel(width), across: overflow, down: overflow }
  if width == 322 { rail.children[4].rect.y = 200 }
  rail
}

fn gallery(width: Int) -> Box {
  slides = List.filled_by(5, at => Box("slide {at + 1}", Rect(at * 300, 0, 300, 200)))
  menu = Box { name: "menu", rect: Rect(200, 230, 100, 120), stays_in: :viewport }
  button = Box("button", Rect(200, 210, 20, 20), [menu])
  Box("page", Rect(0, 0, width, 400), [
    Box {
      name: "carousel",
      rect: Rect(0, 0, width - 200, 200),
      children: slides,
      across: :scrolls,
    },
    Box("sidebar", Rect(width - 200, 0, 200, 200)),
    Box { name: "card", rect: Rect(0, 200, width - 100, 200), children: [button], across: :clips },
  ])
}

test "the README's carousel has no fault, and its menu is cut off" {
  expect report(320, 1440, gallery)
    == ["320-399: menu is cut off at the right of card (worst at 320: 80 px)"]
}
