import layouts { Box, Rect, Relation }
import ./helpers { flow, page }

fn ranges_of(relation: Relation, layout: fn(Int) -> Box) -> List<(Int, Int)> {
  spans = layouts.track_relations(90, 300, layout)
  spans.filter(span => span.relation == relation).map(span => (span.from, span.to))
}

test "relations begin and end at a breakpoint" {
  spans = layouts.track_relations(190, 210, width => page(width, flow(["a", "b"], width)))
  expect spans.map(span => "{span}") == [
    "190-210: page is inside the viewport",
    "190-210: a is inside page",
    "190-210: a is aligned with page at the left",
    "190-210: a is aligned with page at the top",
    "190-199: a is above b",
    "190-199: a is aligned with b at the left",
    "190-199: a is aligned with b at the center",
    "190-199: a is aligned with b at the right",
    "190-210: b is inside page",
    "190-199: b is aligned with page at the left",
    "200-210: a is beside b",
    "200-210: a is aligned with b at the top",
    "200-210: a is aligned with b at the middle",
    "200-210: a is aligned with b at the bottom",
    "200: b is aligned with page at the right",
    "200-210: b is aligned with page at the top",
  ]
}

test "a box is inside its parent from the width where it fits" {
  expect ranges_of(:inside("a", "page"), width => page(width, flow(["a"], width))) == [(100, 300)]
}

fn squeezed(width: Int) -> Box {
  page(width, [Box("b", Rect(width - 100, 0, 100, 20)), Box("a", Rect(0, 0, 100, 20))])
}

test "boxes that touch are beside each other, and not overlapping" {
  expect ranges_of(:overlapping("a", "b"), squeezed) == [(90, 199)]
  expect ranges_of(:beside("a", "b"), squeezed) == [(200, 300)]
}

test "a centered box stays centered when its margin is odd" {
  expect ranges_of(:aligned("logo", "page", :center), width => {
    page(width, [Box("logo", Rect((width - 50) / 2, 0, 50, 20))])
  }) == [(90, 300)]
}

test "a relation stops while one of its boxes is gone" {
  expect ranges_of(:inside("ad", "page"), width => {
    page(width, if width == 150 { [] } else { [Box("ad", Rect(0, 0, 9, 9))] })
  }) == [(90, 149), (151, 300)]
}

test "a relation carries on when its boxes move within the tree" {
  expect ranges_of(:aligned("a", "b", :left), width => {
    rect = Rect(0, 0, 9, 9)
    page(width, match width % 3 {
      0 => [Box("a", rect), Box("b", rect)]
      1 => [Box("a", rect, [Box("b", rect)])]
      else => [Box("b", rect, [Box("a", rect)])]
    })
  }) == [(90, 300)]
}

test "an overlap is worded with its boxes in order of their names" {
  expect layouts.track_relations(190, 210, squeezed)
    .any(span => "{span}" == "190-199: a overlaps b")
}
