import layouts { Box, Rect }

// A root that fills the viewport, and is tall enough for any test's boxes.
pub fn page(width: Int, take children: List<Box>) -> Box {
  Box("page", Rect(0, 0, width, 1000), children)
}

pub fn report(from: Int, to: Int, layout: fn(Int) -> Box) -> List<Text> {
  layouts.find_faults(from, to, layout).map(fault => "{fault}")
}
