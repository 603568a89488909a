// Jumps and wraps among siblings that overlap a little at one edge.
import layouts { Box, Rect }
import ./helpers { report }

fn page(width: Int, take children: List<Box>) -> Box {
  Box("page", Rect(0, 0, width, 5000), children)
}

const jump_at_768 = "768: page briefly rearranges a, b (2 boxes)"

// Side by side, they share a pixel at odd widths.
fn halves(width: Int, is_stacked: Bool) -> Box {
  across = if is_stacked { width } else { width.ceil_div(2) }
  (x, y) = if is_stacked { (0, 300) } else { (width / 2, 0) }
  page(width, [Box("a", Rect(0, 0, across, 300)), Box("b", Rect(x, y, across, 300))])
}

test "a breakpoint isn't a jump, though the columns then share a pixel at odd widths" {
  expect report(320, 1440, width => halves(width, width < 768), tolerance: 1) == []
  expect report(320, 1440, width => halves(width, width < 768))
    == List.filled_by(336, at => "{769 + 2 * at}: a collides with b (300 px²)")
}

test "columns that share a pixel at odd widths jump just where they stack" {
  at = each(768, 769)
  expect report(320, 1440, width => halves(width, width == at), tolerance: 1)
    == ["{at}: page briefly rearranges a, b (2 boxes)"]
}

fn buttons(width: Int, a: (Int, Int), b: (Int, Int), may_overlap: [Text] = []) -> Box {
  page(width, [
    Box("a", Rect(a.0, a.1, 100, 40)),
    Box { name: "b", rect: Rect(b.0, b.1, 100, 40), may_overlap },
  ])
}

test "buttons that share a border on purpose jump when they swap, stack or pile up" {
  (a, b) = each(((99, 0), (0, 0)), ((0, 0), (0, 39)), ((0, 0), (0, 0)))
  expect report(320, 1440, width => {
    if width == 768 { buttons(width, a, b, ["a"]) } else { buttons(width, (0, 0), (99, 0), ["a"]) }
  }) == [jump_at_768]
}

test "an overlap can drift past a nudge, but only by a nudge" {
  (usual, brief, count) = each((75, 74, 0), (74, 75, 0), (75, 50, 0), (75, 49, 1), (100, 74, 1))
  expect report(320, 1440, width => {
    buttons(width, (0, 0), (if width == 768 { brief } else { usual }, 0), ["a"])
  }).size == count
}

test "boxes that briefly stack into each other jump only if that's within the tolerance" {
  (tolerance, fault) = each((1, jump_at_768), (0, "768: a collides with b (100 px²)"))
  expect [fault] == report(
    320,
    1440,
    width => buttons(width, (0, 0), if width == 768 { (0, 39) } else { (100, 0) }),
    tolerance,
  )
}
