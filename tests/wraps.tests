import layouts { Box, Rect }
import random
import ./helpers { c_wraps, cards, flow, page, report }

test "a box wraps alone, but not when another goes with it or they all stack" {
  expect report(100, 600, width => page(width, flow(["a", "b", "c", "d", "e"], width))) == [
    "200-299: e wraps alone below c, d (worst at 200: a row of 2)",
    "400-499: e wraps alone below a, b, c, d (worst at 400: a row of 4)",
  ]
}

test "a range goes on while the box is alone, and is worst below the longest row" {
  expect report(100, 400, width => page(width, flow(["a", "b", "c", "d", "e", "f", "g"], width)))
    == ["200-399: g wraps alone below d, e, f (worst at 300: a row of 3)"]
}

test "a box that was in the row only at narrower widths has wrapped too" {
  expect report(200, 399, width => page(width, flow(["a", "b", "c", "d"], width)))
    == ["300-399: d wraps alone below a, b, c (worst at 300: a row of 3)"]
}

test "a footer that's always below its columns hasn't wrapped" {
  expect report(100, 400, width => {
    page(width, flow(["main", "aside"], width) + [Box("footer", Rect(0, 50, width, 20))])
  }).is_empty()
}

test "a footer hasn't wrapped from a row that it was never part of" {
  expect report(200, 400, width => {
    var boxes = flow(["main", "aside"], width) + [Box("footer", Rect(0, 50, 100, 20))]
    if width >= 300 { boxes.push(Box("badge", Rect(100, 50, 100, 20))) }
    page(width, boxes)
  }).is_empty()
}

test "boxes of different heights can share a row" {
  expect report(290, 310, width => {
    var boxes = flow(["a", "b", "c"], width)
    boxes[0].rect = Rect(0, 6, 100, 8)
    page(width, boxes)
  }) == ["290-299: c wraps alone below a, b (worst at 290: a row of 2)"]
}

test "a tall sibling or an empty one doesn't hide a wrap" {
  sibling = Box("sibling", each(Rect(0, 0, 50, 500), Rect(0, 20, 0, 20)))
  expect report(340, 360, width => page(width, [sibling] + flow(["a", "b", "c"], width, 50)))
    == ["340-349: c wraps alone below a, b (worst at 340: a row of 2)"]
}

test "a sticker on a card neither makes a row nor hides a wrap" {
  card = each(0, 1, 2)
  expect report(100, 310, width => {
    boxes = flow(["a", "b", "c"], width)
    rect = Rect { ..boxes[card].rect, width: 9, height: 9 }
    page(width, boxes + [Box { name: "sticker", rect, may_overlap: [boxes[card].name] }])
  }) == ["200-299: c wraps alone below a, b (worst at 200: a row of 2)"]
}

test "a row counts as one even at widths where its parent has nothing else" {
  expect report(200, 400, width => {
    page(width, flow(["a", "b", "c"], width).filter(box => width < 300 or box.name != "b"))
  }) == ["200-299: c wraps alone below a, b (worst at 200: a row of 2)"]
}

test "a flow of equal boxes has a wrap at just the widths where one is left over" {
  count = each(2..=9)
  names: List<Str> = ["a", "b", "c", "d", "e", "f", "g", "h", "i"]
  faults = layouts.find_faults(100, 900, width => page(width, flow(names[..count], width)))
  expect faults.all(fault => fault.problem == :lone_wrap(names[count - 1]))
  for width in 100..=900 {
    columns = width / 100
    is_left_over = count > columns and count % columns == 1
    expect faults.count(fault => fault.from <= width <= fault.to) == Int(is_left_over)
  }
}

test "a wrap's range stops where the box is below a row that it's never part of" {
  expect report(100, 400, width => {
    if width >= 200 { return page(width, flow(["a", "b", "c"], width)) }
    icons = List.filled_by(3, at => Box("icon {at}", Rect(at * 30, 40, 30, 20)))
    page(width, flow(["a", "b"], width) + icons + [Box("c", Rect(0, 60, 100, 20))])
  }) == ["200-299: c wraps alone below a, b (worst at 200: a row of 2)"]
}

test "cards that lie over a backdrop still wrap" {
  expect report(200, 400, width => {
    boxes = flow(["a", "b", "c"], width).map(card => Box { ..card, may_overlap: ["backdrop"] })
    page(width, [Box("backdrop", Rect(0, 0, width, 300))] + boxes)
  }) == ["200-299: c wraps alone below a, b (worst at 200: a row of 2)"]
}

test "avatars that each tuck under the next still wrap" {
  expect report(200, 400, width => {
    var avatars = flow(["a", "b", "c"], width).map(box => Box { ..box, may_overlap: ["page"] })
    for edit avatar in avatars { avatar.rect.x -= avatar.rect.x / 5 }
    page(width, avatars)
  }) == ["200-299: c wraps alone below a, b (worst at 200: a row of 2)"]
}

test "a flow has the same faults when it's given a backdrop, stickers or a tuck" {
  count = each(3, 4, 7)
  (has_backdrop, has_stickers, tuck) = (each(false, true), each(false, true), each(0, 1, 30))
  does_backdrop_ask = each(false, true)
  names: List<Str> = ["a", "b", "c", "d", "e", "f", "g"]
  plain = report(290, 410, width => page(width, flow(names[..count], width)))
  expect not plain.is_empty()
  expect plain == report(290, 410, width => {
    var boxes = flow(names[..count], width), extras = List<Box>()
    under: List<Text> = if does_backdrop_ask { [] } else { ["backdrop"] }
    for at, edit card in boxes {
      card.rect.x -= card.rect.x / 100 * tuck
      card.may_overlap = under
      if at > 0 { card.may_overlap.push(names[at - 1]) }
      if has_stickers and at % 3 != 1 {
        rect = Rect(card.rect.x + 40, card.rect.y + 5, 9, 9)
        extras.push(Box { name: "sticker {at}", rect, may_overlap: under + [card.name] })
      }
    }

    if has_backdrop {
      may_overlap: List<Text> = if does_backdrop_ask { ["page"] } else { [] }
      extras.push(Box { name: "backdrop", rect: Rect(0, 0, width, 300), may_overlap })
    }

    page(width, boxes + extras)
  })
}

test "a card that drops clear of the hero that its row hangs over has wrapped" {
  expect report(320, 700, width => {
    page(
      width,
      [Box("hero", Rect(0, 0, width, 300))] + cards(width, top: 250, may_overlap: ["hero"]),
    )
  }) == [c_wraps]
}

test "a band behind some of the columns neither hides a wrap nor makes one up" {
  expect report(600, 1100, width => {
    page(
      width,
      [Box("band", Rect(250, 0, width - 250, 300))] + cards(width, 5, may_overlap: ["band"]),
    )
  }) == ["800-999: e wraps alone below a, b, c, d (worst at 800: a row of 4)"]
}

test "cards that name a hero's photo wrap across the hero's edge" {
  expect report(320, 700, width => {
    rect = Rect(0, 0, width, 300)
    page(
      width,
      [Box("hero", rect, [Box("photo", rect)])] + cards(width, top: 250, may_overlap: ["photo"]),
    )
  }) == [c_wraps]
}

test "cards that name a wider backdrop have the wraps that they'd have without it" (seed: u32) {
  var rng = random.new(seed)
  for count in [3, 4, 5, 7] {
    // Its sides are between cards whenever it's as tall as one, so that none is tucked against it.
    height = 50 * rng.between(1, 4)
    step = if height == 100 { 200 } else { 50 }
    rect =
      Rect(step * rng.below(400 / step), 50 * rng.below(2), 200 + step * rng.between(1, 3), height)
    backdrop = Box { name: "backdrop", rect, children: [Box("photo", rect)], stays_in: :nothing }
    choices: List<Text> = ["backdrop", "photo", "page", layouts.viewport]
    names = List.filled_by(count, _ => rng.sample(choices, rng.between(1, 2)))
    place = rng.between(0, count)

    plain = report(590, 810, width => page(width, cards(width, count)))
    expect not plain.is_empty()
    expect plain == report(590, 810, width => {
      var boxes = cards(width, count)
      for at, edit card in boxes { card.may_overlap = names[at] }
      boxes.insert(place, backdrop)
      page(width, boxes)
    })
  }
}

test "a card that's tucked against a wider one with a sticker stays in its row" {
  name = each("a", "page")
  expect report(400, 700, width => {
    var boxes = cards(width)
    boxes[0].rect.width = 220
    boxes[1].may_overlap = [name]
    page(width, boxes + [Box { name: "sticker", rect: Rect(10, 10, 20, 20), may_overlap: ["a"] }])
  }) == [c_wraps]
}

test "a card that's wider than the backdrop that it's on shares a row with narrower ones" {
  expect report(400, 700, width => {
    var boxes = cards(width, may_overlap: ["band"])
    boxes[0].rect = Rect(-600, 0, 800, 100)
    boxes[0].stays_in = :nothing
    page(width, [Box("band", Rect(0, 0, width, 300))] + boxes)
  }) == [c_wraps]
}

test "a card that collides with its neighbor stays in the row, though it names a link there" {
  expect report(400, 700, width => {
    var boxes = cards(width)
    boxes[0].children = [Box("link", Rect(0, 0, 50, 20))]
    boxes[1] = Box { name: "b", rect: Rect(190, 0, 200, 90), may_overlap: ["link"] }
    page(width, boxes)
  }) == [c_wraps, "400-700: a collides with b (worst at 400: 900 px²)"]
}

test "a card still wraps when it and its sticker name each other" {
  expect report(320, 700, width => {
    var boxes = cards(width)
    boxes[2].may_overlap = ["sticker"]
    rect = Rect(boxes[2].rect.x + 10, boxes[2].rect.y + 10, 20, 20)
    page(width, boxes + [Box { name: "sticker", rect, may_overlap: ["c"] }])
  }) == [c_wraps]
}

test "it changes no wraps when a box names back the narrower ones that lie over it" {
  (stickered, sticker_width) = (each(0..3), each(20, 199))
  (card_answer, band_answer) = (each("", "sticker", "star"), each("", "a", "c", "page"))
  is_reversed = each(false, true)
  plain = report(590, 610, width => page(width, cards(width)))
  expect not plain.is_empty()
  expect plain == report(590, 610, width => {
    var boxes = cards(width, may_overlap: ["band", card_answer])
    rect = Rect { ..boxes[stickered].rect, width: sticker_width }
    may_overlap: List<Text> = ["band", boxes[stickered].name]
    boxes.push(Box { name: "sticker", rect, children: [Box("star", rect)], may_overlap })
    boxes.push(Box { name: "band", rect: Rect(0, 0, width, 50), may_overlap: [band_answer] })
    if is_reversed { boxes.reverse() }
    page(width, boxes)
  })
}

test "of two boxes in one place in a row, just the one underneath wraps" {
  (does_card_ask, does_cover_ask, cover_width, wrapped) = each(
    (false, true, 199, "c"),
    (false, true, 201, "c"),
    (true, false, 199, "cover"),
    (true, false, 201, "cover"),
    (true, true, 199, "c"),
    (true, true, 200, ""),
    (true, true, 201, "cover"),
  )

  faults = report(590, 610, width => {
    var boxes = cards(width)
    rect = Rect { ..boxes[2].rect, width: cover_width }
    boxes.push(Box { name: "cover", rect, stays_in: :nothing })
    if does_card_ask { boxes[2].may_overlap = ["cover"] }
    if does_cover_ask { boxes[3].may_overlap = ["c"] }
    page(width, boxes)
  })

  if wrapped.is_empty() {
    expect faults.is_empty()
  } else {
    expect faults == ["590-599: {wrapped} wraps alone below a, b (worst at 590: a row of 2)"]
  }
}

// The rest are limits that README.md gives.

test "a divider between rows hides a wrap" {
  expect report(320, 1440, width => page(width, spaced_cards(width))) == [c_wraps]
  expect report(320, 1440, width => {
    page(width, spaced_cards(width) + [Box("line", Rect(0, 104, width, 1))])
  }).is_empty()
}

// There are 10 px between the rows.
fn spaced_cards(width: Int) -> List<Box> {
  cards(width).map(card => Box { ..card, rect: Rect { ..card.rect, y: card.rect.y / 100 * 110 } })
}

test "columns of siblings that grow apart make up a wrap" {
  expect report(320, 1440, width => {
    half = width / 2
    photos = List.filled_by(4, at => Box("photo {at}", Rect(0, at * half, half, half)))
    notes = List.filled_by(4, at => Box("note {at}", Rect(half, at * 200, half, 200)))
    page(width, photos + notes)
  }).has("600-601: photo 3 wraps alone below note 3, photo 2 (worst at 600: a row of 2)")
}

test "a box that spans two rows makes up a wrap of the one beside it" {
  expect report(320, 600, width => {
    var boxes = flow(["a", "b", "c", "d", "e"], if width < 500 { 200 } else { 500 })
    if width < 500 { boxes[3].rect.height = 40 }
    page(width, boxes)
  }) == ["320-499: c wraps alone below a, b (worst at 320: a row of 2)"]
}

test "a narrower card that names one with a sticker is taken for another sticker" {
  expect report(400, 700, width => {
    var boxes = cards(width, may_overlap: ["a"])
    boxes[2].rect.width = 199
    page(width, boxes + [Box { name: "sticker", rect: Rect(10, 10, 20, 20), may_overlap: ["a"] }])
  }).is_empty()
}

test "stickers that name the page wrap along with their cards" {
  expect report(400, 700, width => page(width, cards(width).flat_map(card => {
    rect = Rect { ..card.rect, width: 20, height: 20 }
    [card, Box { name: "on {card.name}", rect, may_overlap: ["page"] }]
  }))) == [c_wraps, "400-599: on c wraps alone below on a, on b (worst at 400: a row of 2)"]
}
