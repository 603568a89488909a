import layouts { BadBox, BadRange, Box, Rect }
import ./helpers { page, report }

test "the layout is called once for each width, including both ends" {
  var widths = List<Int>()
  faults = layouts.find_faults(0, 3, width => {
    widths.push(width)
    page(width, [])
  })

  expect faults.is_empty() and widths == [0, 1, 2, 3]
}

test "a range that's empty or out of bounds is refused" {
  (from, to) = each((5, 4), (-1, 4), (1_000_000_000, 1_000_000_001), (0, Int.max_value()))
  expect layouts.find_faults(from, to, width => page(width, [])) fails BadRange { from, to }
}

test "a bad box is refused at the first width where it's bad" {
  expect layouts.find_faults(100, 200, width => page(width, [
    Box("ad", Rect(0, 0, 150 - width, 9)),
  ])) fails BadBox { name: "ad", width: 151, flaw: :negative_size }
}

data NoFont { width: Int }

test "the layout's own failure reaches the caller" {
  expect layouts.find_faults(1, 9, width => {
    if width == 4 { fail NoFont { width } }
    page(width, [])
  }) fails NoFont { width: 4 }
}
