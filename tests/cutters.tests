// Boxes that clip or scroll what sticks out of them.
import layouts { Box, Fault, Overflow, Rect }
import ./helpers { report }

fn page(width: Int, take children: List<Box>) -> Box {
  Box("page", Rect(0, 0, width, 5000), children)
}

test "a table is scrolled to, cut off or spilled, as its pane changes with the width" {
  expect report(320, 500, width => {
    across: Overflow = if width < 450 { :scrolls } else if width < 480 { :clips } else { :shows }
    children = [Box("table", Rect(width - 400, 0, 600, 100))]
    page(width, [Box { name: "pane", rect: Rect(0, 0, width, 100), children, across }])
  })
    == [
      "320-399: table is cut off at the left of pane (worst at 320: 80 px)",
      "450-479: table is cut off at the right of pane (worst at 450: 200 px)",
      "480-500: table spills past the right of pane (worst at 480: 200 px)",
    ]
}

// The map sticks out of every side of the pane.
fn map_in_pane(across: Overflow, down: Overflow) -> Box {
  children = [Box("map", Rect(9, 7, 103, 107))]
  Box { name: "pane", rect: Rect(10, 10, 100, 100), children, across, down }
}

test "each axis is cut in its own way, and nobody can scroll left or up" {
  expect report(320, 320, _ => map_in_pane(:clips, :scrolls)) == [
    "320: map is cut off at the left of pane (1 px)",
    "320: map is cut off at the right of pane (2 px)",
    "320: map is cut off at the top of pane (3 px)",
  ]

  expect report(320, 320, _ => map_in_pane(:shows, :clips)) == [
    "320: map spills past the left of pane (1 px)",
    "320: map spills past the right of pane (2 px)",
    "320: map is cut off at the top of pane (3 px)",
    "320: map is cut off at the bottom of pane (4 px)",
  ]
}

test "a cut-off at the left is one fault while its container goes from scrolling to clipping" {
  faults = layouts.find_faults(320, 330, width => {
    map_in_pane(if width < 325 { :scrolls } else { :clips }, :shows)
  })

  problem = layouts.Problem.cut_off("map", "pane", :left)
  expect faults.filter(fault => fault.problem == problem)
    == [Fault { problem, from: 320, to: 330, worst_width: 320, severity: 1, related: [] }]
}

test "a box that stays in nothing is cropped on purpose" {
  var pane = map_in_pane(each(Overflow.all), each(Overflow.all))
  pane.children[0].stays_in = :nothing
  expect report(320, 320, _ => pane).is_empty()
}
