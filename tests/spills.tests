import layouts { Box, Fault, Rect }
import ./helpers { on_screen, page, report }

test "a spill ends at the width where the box just fits" {
  faults = layouts.find_faults(300, 500, width => page(width, [Box("table", Rect(20, 0, 380, 50))]))
  problem = layouts.Problem.spill("table", "page", :right)
  expect faults
    == [Fault { problem, from: 300, to: 399, worst_width: 300, severity: 100, related: [] }]
}

test "each side is a fault of its own" {
  expect report(96, 110, width => page(width, [Box("photo", Rect((width - 100) / 2, -1, 100, 50))]))
    == [
      "96-98: photo spills past the left of page (worst at 96: 2 px)",
      "96-99: photo spills past the right of page (worst at 96: 2 px)",
      "96-110: photo spills past the top of page (worst at 96: 1 px)",
    ]
}

test "the root may be as tall as it likes, but no wider than the viewport" {
  expect report(318, 330, _ => Box("page", Rect(0, 0, 320, 1_000_000_000)))
    == ["318-319: page spills past the right of the viewport (worst at 318: 2 px)"]
}

test "what spills only because its parent does is listed under the parent's fault" {
  price = Box("price", Rect(350, 0, 40, 20))
  row = Box("row", Rect(0, 0, 400, 20), [Box("item", Rect(0, 0, 300, 20)), price])
  expect report(300, 500, width => page(width, [Box("table", Rect(0, 0, 400, 50), [row])]))
    == ["300-399: table spills past the right of page, carrying price, row (worst at 300: 100 px)"]
}

test "a child that also sticks out of its parent has its own fault" {
  row = Box("row", Rect(0, 0, 410, 20), [Box("price", Rect(350, 0, 55, 20))])
  expect report(390, 500, width => page(width, [Box("table", Rect(0, 0, 400, 50), [row])])) == [
    "390-399: table spills past the right of page (worst at 390: 10 px)",
    "390-500: row spills past the right of table, carrying price (worst at 390: 10 px)",
  ]
}

test "a menu may hang off its button, but not off the screen" {
  menu = Box { name: "menu", rect: Rect(200, 20, 150, 90), stays_in: :viewport }
  expect report(300, 400, width => page(width, [Box("button", Rect(200, 0, 50, 20), [menu])]))
    == ["300-349: menu spills past the right of the viewport (worst at 300: 50 px)"]
}

test "a box that's held to the viewport is still carried by its parent" {
  menu = Box { name: "menu", rect: Rect(200, 20, 150, 90), stays_in: :viewport }
  expect report(300, 400, _ => Box("page", Rect(0, 0, 360, 50), [menu]))
    == ["300-359: page spills past the right of the viewport, carrying menu (worst at 300: 60 px)"]
}

fn strip(take children: List<Box>) -> Box {
  Box { name: "strip", rect: Rect(0, 0, 1000, 100), children, stays_in: :nothing }
}

test "a strip that scrolls may spill, but its slides have to stay in it" {
  slides = [Box("one", Rect(0, 0, 500, 90)), Box("two", Rect(500, 0, 500, 101))]
  expect report(300, 400, width => page(width, [strip(slides)]))
    == ["300-400: two spills past the bottom of strip (worst at 300: 1 px)"]
}

test "a tip that's off the screen has its own fault when the strip that holds it has none" {
  tip = on_screen("tip", Rect(300, 0, 100, 50))
  expect report(320, 1440, width => page(width, [strip([tip])]))
    == ["320-399: tip spills past the right of the viewport (worst at 320: 80 px)"]
}

test "a tip in a strip carries its own contents" {
  tip = on_screen("tip", Rect(300, 0, 100, 50), [on_screen("arrow", Rect(340, 0, 10, 10))])
  expect report(320, 1440, width => page(width, [strip([tip])]))
    == ["320-399: tip spills past the right of the viewport, carrying arrow (worst at 320: 80 px)"]
}

test "a tip in a strip is listed under the page's fault, unless it reaches further than the page" {
  tips = [on_screen("near", Rect(300, 0, 100, 50)), on_screen("far", Rect(301, 50, 100, 50))]
  expect report(320, 1440, _ => page(400, [strip(tips)])) == [
    "320-399: page spills past the right of the viewport, carrying near (worst at 320: 80 px)",
    "320-400: far spills past the right of the viewport (worst at 320: 81 px)",
  ]
}

test "a tip in a slide that spills carries its own contents off the screen" {
  tip = on_screen("tip", Rect(0, 0, 1050, 50), [on_screen("arrow", Rect(340, 0, 10, 10))])
  slide = Box("slide", Rect(0, 0, 1100, 100), [tip])
  expect report(320, 400, width => page(width, [strip([slide])])) == [
    "320-400: slide spills past the right of strip, carrying tip (worst at 320: 100 px)",
    "320-400: tip spills past the right of the viewport, carrying arrow (worst at 320: 730 px)",
  ]
}

test "being carried past one side doesn't account for a spill past another" {
  tip = on_screen("tip", Rect(-10, 0, 410, 50))
  wide = Box { ..strip([tip]), rect: Rect(-20, 0, 1000, 100) }
  expect report(320, 320, _ => page(400, [wide])) == [
    "320: page spills past the right of the viewport, carrying tip (80 px)",
    "320: tip spills past the left of the viewport (10 px)",
  ]
}

test "a tip that's off the screen isn't passed off as a slide's spill from a strip that scrolls" {
  slide = Box("slide", Rect(0, 0, 1001, 100), [on_screen("tip", Rect(901, 0, 100, 50))])
  expect report(320, 1440, width => page(width, [strip([slide])])) == [
    "320-1000: tip spills past the right of the viewport (worst at 320: 681 px)",
    "320-1440: slide spills past the right of strip, carrying tip (worst at 320: 1 px)",
  ]
}

test "a badge that hangs off its button is listed under the bar that takes both off the screen" {
  button = Box("button", Rect(340, 10, 40, 30), [on_screen("badge", Rect(372, 2, 16, 16))])
  expect report(320, 500, width => page(width, [Box("bar", Rect(0, 0, 400, 50), [button])]))
    == ["320-399: bar spills past the right of page, carrying badge, button (worst at 320: 80 px)"]
}
