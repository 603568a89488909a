import layouts { Box, Rect }
import ./helpers { page, report }

fn header(width: Int) -> Box {
  page(width, [Box("menu", Rect(width - 200, 0, 200, 40)), Box("logo", Rect(0, 0, 120, 40))])
}

test "a collision ends at the width where the boxes only touch" {
  expect report(300, 400, header) == ["300-319: logo collides with menu (worst at 300: 800 px²)"]
}

test "columns that touch at every width never collide" {
  faults = report(0, 300, width => {
    (third, two_thirds) = (width / 3, 2 * width / 3)
    page(width, [
      Box("a", Rect(0, 0, third, 50)),
      Box("b", Rect(third, 0, two_thirds - third, 50)),
      Box("c", Rect(two_thirds, 0, width - two_thirds, 50)),
      Box("d", Rect(0, 50, width, 50)),
    ])
  })

  // Below 3 px, the columns get their first pixel one at a time.
  expect faults == ["1-2: page briefly rearranges a, b, c, d (worst at 1: 3 boxes)"]
}

test "a collision can be worst in the middle of its range" {
  expect report(100, 300, width => {
    page(width, [Box("a", Rect(90, 0, 10, 10)), Box("b", Rect(width - 100, 0, 10, 10))])
  }) == ["181-199: a collides with b (worst at 190: 100 px²)"]
}

test "a range carries on when the boxes swap places in the tree" {
  expect report(300, 400, width => {
    var root = header(width)
    if width > 310 { root.children.reverse() }
    root
  }) == ["300-319: logo collides with menu (worst at 300: 800 px²)"]
}

fn card(name: Str, x: Int, label_width: Int) -> Box {
  label = Box { name: "{name} label", rect: Rect(x, 0, label_width, 10), stays_in: :nothing }
  Box(name, Rect(x, 0, 100, 50), [label])
}

test "what collides only because its parent does isn't reported again" {
  expect report(150, 250, width => page(width, [card("a", 0, 90), card("b", width - 100, 90)]))
    == ["150-199: a collides with b (worst at 150: 2500 px²)"]
}

test "a child that reaches its parent's neighbor first keeps its whole range" {
  expect report(150, 250, width => page(width, [card("a", 0, 110), card("b", width - 100, 90)]))
    == [
      "150-199: a collides with b (worst at 150: 2500 px²)",
      "150-209: a label collides with b (worst at 150: 600 px²)",
    ]
}

// An avatar lies across a banner's photo and its caption.
fn profile(width: Int, take may_overlap: List<Text>) -> Box {
  contents = [Box("photo", Rect(0, 0, 100, 80)), Box("caption", Rect(0, 80, 100, 20))]
  face = Box("face", Rect(10, 70, 20, 20))
  page(width, [
    Box("banner", Rect(0, 0, 100, 100), contents),
    Box { name: "avatar", rect: face.rect, children: [face], may_overlap },
  ])
}

test "an intended overlap covers the contents of both boxes" {
  name = each("banner", "page", layouts.viewport)
  expect report(100, 100, width => profile(width, [name])).is_empty()
}

test "either box can say that an overlap is intended" {
  var root = profile(100, [])
  root.children[0].may_overlap = ["avatar"]
  expect report(100, 100, _ => root).is_empty()
}

test "naming an inner box covers its holder, but not the holder's other contents" {
  expect report(100, 100, width => profile(width, ["photo"]))
    == ["100: avatar collides with caption (200 px²)"]
}

test "a name that isn't in the tree excuses nothing" {
  expect report(100, 100, width => profile(width, ["baner"]))
    == ["100: avatar collides with banner (400 px²)"]
}

test "a dialog that may cover the page is still checked inside" {
  buttons = [Box("ok", Rect(0, 0, 30, 10)), Box("cancel", Rect(29, 0, 30, 10))]
  dialog = Box {
    name: "dialog",
    rect: Rect(0, 0, 90, 90),
    children: buttons,
    may_overlap: ["page"],
  }

  expect report(100, 100, width => page(width, [Box("text", Rect(0, 0, 100, 100)), dialog]))
    == ["100: cancel collides with ok (10 px²)"]
}

// A tip that names a link slides across the link's paragraph as the page narrows.
fn paragraph(width: Int, tip_top: Int, take in_tip: List<Box> = []) -> Box {
  rect = Rect(width - 100, tip_top, 100, 40)
  page(width, [
    Box("text", Rect(0, 0, 300, 200), [Box("link", Rect(0, 0, 250, 20))]),
    Box { name: "tip", rect, children: in_tip, may_overlap: ["link"] },
  ])
}

test "a tip that's nowhere near its link collides with the link's paragraph" {
  expect report(320, 500, width => paragraph(width, 150))
    == ["320-399: text collides with tip (worst at 320: 3200 px²)"]
}

test "a tip collides with the paragraph from the width where it only touches its link" {
  expect report(320, 500, width => paragraph(width, 10))
    == ["350-399: text collides with tip (worst at 350: 2000 px²)"]
}

test "it's enough for a tip's arrow to reach its link" {
  expect report(320, 500, width => {
    arrow = Box { name: "arrow", rect: Rect(width - 100, 15, 10, 10), stays_in: :viewport }
    paragraph(width, 25, [arrow])
  }) == ["350-399: text collides with tip (worst at 350: 2000 px²)"]
}

test "briefly going onto the paragraph is a jump if the tip reaches its link, or else a collision" {
  expect report(320, 340, width => paragraph(width, if width == 330 { 10 } else { 300 }))
    == ["330: page briefly rearranges text, tip (2 boxes)"]
  expect report(320, 340, width => paragraph(width, if width == 330 { 100 } else { 300 }))
    == ["330: text collides with tip (2800 px²)"]
}

// Squares in consecutive places touch.
fn square(name: Str, place: Int) -> Box {
  Box { name, rect: Rect(10 * place, 0, 10, 10), stays_in: :nothing }
}

test "a name changes nothing unless its box is reached, and then excuses every holder" {
  (tip, arrow) = (square("tip", each(0..4)), square("arrow", each(0..4)))
  (link, icon) = (square("link", each(0..4)), square("icon", each(0..4)))
  text = Box("text", Rect(0, 0, 30, 10), [Box { ..link, children: [icon] }])
  var root = page(100, [Box { ..tip, children: [arrow] }, Box("article", text.rect, [text])])
  unnamed = report(100, 100, _ => root)
  root.children[0].may_overlap = ["link"]
  if each(false, true) { root.children.reverse() }

  is_reached = [tip.rect, arrow.rect].any(rect => rect == link.rect or rect == icon.rect)
  expect report(100, 100, _ => root).sorted() == if is_reached { [] } else { unnamed.sorted() }
}
