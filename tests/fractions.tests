import layouts { BadEdge, Box, Rect }
import ./helpers { page }

test "edges are rounded, and the size follows from them" {
  expect Rect.rounded(0.6, -0.5, 0.8, 2.0) == Rect(1, 0, 0, 2)
  expect Rect.rounded(0.4, -0.6, 0.2, 0.0) == Rect(0, -1, 1, 0)
}

test "fractional columns that touch never collide or spill" {
  columns = each(3, 6, 7, 12, 14)
  faults = layouts.find_faults(320, 1000, width => {
    step = F64(width) / F64(columns)
    page(
      width,
      List.filled_by(columns, at => Box("{at}", Rect.rounded(F64(at) * step, 0.0, step, 9.5))),
    )
  })

  expect faults.is_empty()
}

test "neighbors meet exactly, even when their shared edge is worked out in two ways" {
  columns = each(2..=16)
  for width in 320..=1000 {
    step = F64(width) / F64(columns)
    for at in 1..columns {
      left = Rect.rounded(F64(at - 1) * step, 0.0, step, 1.0)
      expect left.x + left.width == Rect.rounded(F64(at) * step, 0.0, step, 1.0).x
    }
  }
}

test "an edge that can't be rounded is refused" {
  value = each(0.0 / 0.0, F64.infinity(), 1e10, -1e300)
  expect Rect.rounded(0.0, 0.0, value, 1.0) fails BadEdge { .. }
  expect "{BadEdge { value: 2e9 }}"
    == "an edge at 2000000000 isn't within 1,000,000,000 px of the origin"
}
