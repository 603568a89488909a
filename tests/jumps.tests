import layouts { Box, Fault, Rect }
import random
import ./helpers { flow, page, report }
import ./scenes { Scene, random_scenes }

fn pair(width: Int, is_stacked: Bool) -> Box {
  page(width, flow(["a", "b"], if is_stacked { 100 } else { 200 }))
}

test "an arrangement that lasts for one width is a jump" {
  expect report(760, 780, width => pair(width, width == 768))
    == ["768: page briefly rearranges a, b (2 boxes)"]
}

test "five widths are brief, and six aren't" {
  expect report(760, 780, width => pair(width, 765 <= width <= 769))
    == ["765-769: page briefly rearranges a, b (worst at 765: 2 boxes)"]
  expect report(760, 780, width => pair(width, 765 <= width <= 770)).is_empty()
}

test "the caller can say how long a jump may be" {
  (longest_jump, count) = each((0, 0), (19, 0), (20, 1))
  faults = layouts.find_faults(700, 800, width => pair(width, 750 <= width < 770), longest_jump)
  expect faults.size == count
}

test "an arrangement at the end of the sweep isn't known to be brief" {
  expect report(760, 780, width => pair(width, width == 760 or width == 780)).is_empty()
  expect report(760, 780, width => pair(width, width == 761 or width == 779)).size == 2
}

test "an arrangement that flickers is one fault" {
  expect report(700, 800, width => pair(width, 740 <= width <= 760 and width % 2 == 0))
    == ["740-760: page briefly rearranges a, b (worst at 740: 2 boxes)"]
}

test "two breakpoints that disagree show both boxes, or neither" {
  (burger_until, links_from) = each((768, 768), (767, 769))
  expect report(760, 780, width => {
    var boxes = List<Box>()
    if width <= burger_until { boxes.push(Box("burger", Rect(0, 0, 40, 40))) }
    if width >= links_from { boxes.push(Box("links", Rect(40, 0, 400, 40))) }
    page(width, boxes)
  }) == ["768: page briefly rearranges burger, links (2 boxes)"]
}

test "a box that appears briefly is reported without its contents" {
  ad = Box("ad", Rect(0, 0, 200, 20), flow(["a", "b"], 200))
  expect report(760, 780, width => page(width, if width == 768 { [ad] } else { [] }))
    == ["768: page briefly rearranges ad (1 box)"]
}

test "a box that briefly has no area has vanished" {
  expect report(760, 780, width => page(width, [
    Box("ad", Rect(0, 0, 90, min((width - 768).abs(), 20))),
  ])) == ["768: page briefly rearranges ad (1 box)"]
}

test "the root can jump too" {
  expect report(
    760,
    780,
    width => Box(if width == 768 { "print" } else { "page" }, Rect(0, 0, 9, 9)),
  ) == ["768: the viewport briefly rearranges page, print (2 boxes)"]
}

test "unrelated changes that are close together aren't a jump" {
  expect report(760, 780, width => {
    var lower = flow(["c", "d"], if width < 770 { 100 } else { 200 })
    for edit box in lower { box.rect.y += 100 }
    page(width, pair(width, width < 768).children + lower)
  }).is_empty()
}

test "a brief overlap is only a collision" {
  expect report(190, 210, width => {
    var root = pair(width, width < 198)
    if width >= 198 { root.children[1].rect.x = width - 100 }
    root
  }) == ["198-199: a collides with b (worst at 198: 40 px²)"]
}

test "a jump is worst where the most boxes are out of place" {
  expect report(760, 780, width => {
    names: List<Str> = match width {
      768 => ["b", "a", "c"]
      769 => ["c", "b", "a"]
      else => ["a", "b", "c"]
    }

    page(width, flow(names, width))
  }) == ["768-769: page briefly rearranges a, b, c (worst at 769: 3 boxes)"]
}

test "a tall box that's briefly beside the top of a list is a jump" {
  expect report(760, 780, width => {
    aside = Box("aside", Rect(100, if width == 768 { 0 } else { 20 }, 100, 500))
    page(width, flow(["a", "b"], 100) + [aside])
  }) == ["768: page briefly rearranges a, aside (2 boxes)"]
}

test "any box that's missing at just one width is reported there" (seed: u32) {
  scene = random_scenes(seed)[0]
  for item in scene.items[1..] {
    if item.rect.width * item.rect.height == 0 { continue }
    without = Scene { ..scene, items: scene.items.filter(other => other.name != item.name) }
    faults = layouts.find_faults(20, 40, width => {
      if width == 30 { without.tree(scene.items[0]) } else { scene.tree(scene.items[0]) }
    })

    jump = layouts.Problem.jump(item.parent)
    expect faults.filter(fault => fault.problem is :jump(_)) == [
      Fault { problem: jump, from: 30, to: 30, worst_width: 30, severity: 1, related: [item.name] },
    ]
  }
}

test "two columns of squares don't jump when an odd width makes one a pixel taller" {
  expect report(320, 1440, width => {
    (left, right) = (width / 2, width - width / 2)
    Box("gallery", Rect(0, 0, width, 2 * right), [
      Box("a", Rect(0, 0, left, left)),
      Box("b", Rect(left, 0, right, right)),
      Box("c", Rect(0, left, left, left)),
      Box("d", Rect(left, right, right, right)),
    ])
  }).is_empty()
}

// Each photo keeps its shape and its place in its column, so its edges only drift past the others'.
test "columns of photos that grow with the width never jump" (seed: u32) {
  var rng = random.new(seed)
  (columns, gap) = (rng.between(2, 4), 8 * rng.below(3))
  shapes = List.filled_by(columns, _ => List.filled_by(4, _ => rng.between(10, 14)))
  faults = layouts.find_faults(600, 800, width => {
    var photos = List<Box>()
    for column, heights in shapes {
      left = column * width / columns
      across = (column + 1) * width / columns - left - gap
      var top = 0
      for twelfths in heights {
        photos.push(Box("{photos.size}", Rect(left, top, across, across * twelfths / 12)))
        top += across * twelfths / 12 + gap
      }
    }

    Box("gallery", Rect(0, 0, width, 9000), photos)
  })

  expect faults == []
}

test "a box in the next column has jumped once it's level with more than a quarter of its neighbor" {
  (rise, count) = each((25, 0), (26, 1))
  expect report(760, 780, width => page(width, [
    Box("intro", Rect(0, 0, 100, 100)),
    Box("ad", Rect(100, if width == 768 { 100 - rise } else { 100 }, 100, 400)),
  ])).size == count
}

test "a button that briefly drops below its title has jumped, though it stays on the right" {
  expect report(760, 780, width => page(width, [
    Box("title", Rect(0, 0, 300, 40)),
    Box("button", Rect(width - 100, if width == 768 { 40 } else { 0 }, 100, 40)),
  ])) == ["768: page briefly rearranges button, title (2 boxes)"]
}

test "a caption that's meant to lie on its photo, and briefly drops off it, has jumped" {
  expect report(760, 780, width => {
    rect = Rect(0, if width == 768 { 300 } else { 200 }, 200, 50)
    caption = Box { name: "caption", rect, may_overlap: ["photo"] }
    page(width, [Box("photo", Rect(0, 0, width, 300)), caption])
  }) == ["768: page briefly rearranges caption, photo (2 boxes)"]
}

test "a box that briefly goes to another side of a sibling, or on or off it, is always reported" {
  places = [(200, 200), (100, 200), (300, 200), (200, 100), (200, 300)]
  (usual, brief) = (each(0..5), each(0..5))
  if usual == brief { return }
  asker = each(0, 1, 2)
  faults = layouts.find_faults(760, 780, width => {
    (x, y) = places[if width == 768 { brief } else { usual }]
    var boxes: List<Box> = [Box("a", Rect(200, 200, 100, 100)), Box("b", Rect(x, y, 100, 100))]
    if asker < 2 { boxes[asker].may_overlap = [boxes[1 - asker].name] }
    page(width, boxes)
  })

  found = faults.map(fault => (fault.problem, fault.from, fault.to))
  collision = layouts.Problem.collision("a", "b")
  if asker == 2 and usual == 0 {
    expect found == [(collision, 760, 767), (collision, 769, 780)]
  } else if asker == 2 and brief == 0 {
    expect found == [(collision, 768, 768)]
  } else {
    expect found == [(:jump("page"), 768, 768)]
  }
}

test "an intended overlap that comes and goes with rounding isn't a jump" {
  expect report(760, 780, width => page(width, [
    Box("a", Rect(0, 0, width.ceil_div(2), 50)),
    Box { name: "b", rect: Rect(width / 2, 0, width / 2, 50), may_overlap: ["a"] },
  ])).is_empty()
}

// The rest are limits that README.md gives.

test "boxes that appear for good a few widths apart make a jump" {
  expect report(320, 1440, width => {
    var boxes: List<Box> = [Box("a", Rect(0, 0, 100, 40))]
    if width >= 768 { boxes.push(Box("b", Rect(100, 0, 100, 40))) }
    if width >= 770 { boxes.push(Box("c", Rect(200, 0, 100, 40))) }
    page(width, boxes)
  }) == ["768-769: page briefly rearranges b, c (worst at 768: 2 boxes)"]
}

test "two jumps that are close together join" {
  expect report(320, 1440, width => page(width, [
    Box("a", Rect(0, 0, 100, 40)),
    Box("b", if width is 768 | 774 { Rect(0, 40, 100, 40) } else { Rect(100, 0, 100, 40) }),
  ])) == ["768-774: page briefly rearranges a, b (worst at 768: 2 boxes)"]
}

test "a line that rounds to nothing at some widths is one long jump" {
  faults = layouts.find_faults(320, 1440, width => {
    (across, down) = (F64(width), F64(width) * 9.0 / 16.0)
    page(width, [
      Box("photo", Rect.rounded(0.0, 0.0, across, down)),
      Box("line", Rect.rounded(0.0, down, across, 0.5)),
    ])
  })

  expect faults.map(fault => "{fault}")
    == ["321-1438: page briefly rearranges line (worst at 321: 1 box)"]
}

test "a move that changes no sides is no jump" {
  expect report(760, 780, width => page(width, [
    Box("title", Rect(0, 0, 300, 40)),
    Box("button", Rect(if width == 768 { 300 } else { width - 100 }, 0, 100, 40)),
  ])).is_empty()
}
