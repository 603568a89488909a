import layouts { BadBox, BadRange, Box, Rect }
import ./helpers { page, report }

test "the layout is called once for each width, including both ends" {
  var widths = List<Int>()
  faults = layouts.find_faults(0, 3, width => {
    widths.push(width)
    page(width, [])
  })

  expect faults.is_empty() and widths == [0, 1, 2, 3]
}

test "a range that's empty or out of bounds is refused" {
  (from, to) = each((5, 4), (-1, 4), (1_000_000_000, 1_000_000_001), (0, Int.max_value()))
  expect layouts.find_faults(from, to, width => page(width, [])) fails BadRange { from, to }
}

test "a bad box is refused at the first width where it's bad" {
  expect layouts.find_faults(100, 200, width => page(width, [
    Box("ad", Rect(0, 0, 150 - width, 9)),
  ])) fails BadBox { name: "ad", width: 151, flaw: :negative_size }
}

data NoFont { width: Int }

test "the layout's own failure reaches the caller" {
  expect layouts.find_faults(1, 9, width => {
    if width == 4 { fail NoFont { width } }
    page(width, [])
  }) fails NoFont { width: 4 }
}

test "tracking relations calls the layout, and fails, as finding faults does" {
  var widths = List<Int>()
  expect layouts.track_relations(0, 9, width => {
    widths.push(width)
    if width == 3 { fail NoFont { width } }
    page(width, [])
  }) fails NoFont { width: 3 }

  expect widths == [0, 1, 2, 3]
  expect layouts.track_relations(5, 4, width => page(width, [])) fails BadRange { from: 5, to: 4 }
  expect layouts.track_relations(4, 5, width => page(width, [page(width, [])])) fails BadBox {
    name: "page",
    width: 4,
    flaw: :repeated_name,
  }
}
