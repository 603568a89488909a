import layouts { Box, Rect }

// A root that fills the viewport, and is tall enough for any test's boxes.
pub fn page(width: Int, take children: List<Box>) -> Box {
  Box("page", Rect(0, 0, width, 1000), children)
}

pub fn report(from: Int, to: Int, layout: fn(Int) -> Box, tolerance: Size = 0) -> List<Text> {
  layouts.find_faults(from, to, layout, tolerance: tolerance).map(fault => "{fault}")
}

// Boxes of 100 by 20 that fill each line before they start the next.
pub fn flow(names: [Str], width: Int, left: Int = 0) -> List<Box> {
  columns = max(1, (width - left) / 100)
  List.filled_by(
    names.size,
    i => Box(names[i], Rect(left + i % columns * 100, i / columns * 20, 100, 20)),
  )
}
