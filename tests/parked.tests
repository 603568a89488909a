// Boxes that stay in nothing, and are wholly off their screen where nobody can scroll.
import layouts { Box, Fault, Overflow, Rect }
import random
import ./helpers { c_wraps, cards, cropped, page, report }
import ./scenes { Item, Scene, names, random_piles, random_rows, sweep }

test "a parked toast neither hides a wrap nor makes one up" {
  expect report(320, 1440, width => {
    page(width, cards(width) + [cropped("toast", Rect(width, 120, 200, 40))])
  }) == [c_wraps]
}

test "a parked skip link doesn't make a row with the logo" {
  expect report(320, 1440, width => page(width, [
    Box("logo", Rect(0, 0, 100, 40)),
    cropped("skip", Rect(-9999, 0, 100, 40)),
    Box("nav", if width < 400 { Rect(0, 40, 300, 40) } else { Rect(100, 0, 300, 40) }),
  ])) == []
}

test "a box is still in its row if a pixel of it is on the screen, or it can be scrolled to" {
  (inset, across, count) = each(
    (0, Overflow.shows, 1),
    (0, Overflow.clips, 1),
    (1, Overflow.shows, 0),
    (1, Overflow.clips, 0),
    (0, Overflow.scrolls, 0),
  )

  expect count
    == report(400, 600, width => {
      toasts: List<Box> = if width < 600 {
        [cropped("toast", Rect(width - inset, 120, 200, 40))]
      } else {
        []
      }

      Box { ..page(width, cards(width) + toasts), across }
    }).size
}

test "parked boxes still collide and jump" {
  expect report(760, 780, width => page(width, [
    Box("logo", Rect(0, 0, 100, 40)),
    cropped("drawer", Rect(if width == 768 { width } else { -100 }, 0, 100, 40)),
    cropped("skip", Rect(-9999, 50, 100, 40)),
    cropped("tip", Rect(-9999, 50, 100, 40)),
  ]))
    == [
      "760-780: skip collides with tip (worst at 760: 4000 px²)",
      "768: page briefly rearranges drawer, logo (2 boxes)",
    ]
}

fn wraps(scenes: [Scene], tolerance: Size) -> List<Fault> {
  sweep(scenes, tolerance: tolerance).filter(fault => fault.problem is :lone_wrap(_))
}

// Somewhere that touches a side of the screen for the root's children, or is just past it.
fn random_parking_place(edit rng: random.Rng, root: Item, width: Int) -> Rect {
  rect = Rect(rng.below(6), rng.below(5), rng.between(1, 8), rng.between(1, 3))
  gap = rng.below(2)
  var places: List<Rect> = [
    Rect { ..rect, x: -rect.width - gap },
    Rect { ..rect, y: -rect.height - gap },
  ]
  if root.across == :shows { places.push(Rect { ..rect, x: width + gap }) }
  if root.across == :clips { places.push(Rect { ..rect, x: root.rect.width + gap }) }
  if root.down == :clips { places.push(Rect { ..rect, y: root.rect.height + gap }) }
  places[rng.below(places.size)]
}

test "adding a box that's parked at every width changes none of its siblings' wraps" (seed: u32) {
  var rng = random.new(seed), scenes = each(random_rows(seed), random_piles(seed))
  tolerance = rng.below(2)
  without = wraps(scenes, tolerance)
  for edit scene in scenes {
    scene.items[0].across = Overflow.all[rng.below(3)]
    scene.items[0].down = Overflow.all[rng.below(3)]
    rect = random_parking_place(edit rng, scene.items[0], scene.width)
    may_overlap = rng.sample(names, rng.below(2))
    scene.items.push(Item { name: "parked", parent: "root", rect, may_overlap, stays_in: :nothing })
  }

  expect wraps(scenes, tolerance) == without
}
