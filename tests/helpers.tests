import layouts { Box, Rect }

// A root that fills the viewport, and is tall enough for any test's boxes.
pub fn page(width: Int, take children: List<Box>) -> Box {
  Box("page", Rect(0, 0, width, 5000), children)
}

pub fn report(from: Int, to: Int, layout: fn(Int) -> Box, tolerance: Size = 0) -> List<Text> {
  layouts.find_faults(from, to, layout, tolerance: tolerance).map(fault => "{fault}")
}

// Boxes of 100 by 20 that fill each line before they start the next.
pub fn flow(names: [Str], width: Int, left: Int = 0) -> List<Box> {
  columns = max(1, (width - left) / 100)
  List.filled_by(
    names.size,
    i => Box(names[i], Rect(left + i % columns * 100, i / columns * 20, 100, 20)),
  )
}

// Cards named a, b, c and so on, which are 200 wide and fill rows that start 100 apart.
pub fn cards(
  width: Int,
  count: Size = 3,
  height: Int = 100,
  top: Int = 0,
  may_overlap: [Text] = [],
) -> List<Box> {
  columns = width / 200
  List.filled_by(count, at => {
    rect = Rect(at % columns * 200, top + at / columns * 100, 200, height)
    Box { name: "abcdefg"[at..at + 1], rect, may_overlap }
  })
}

// The one fault that three such cards have.
pub const c_wraps = "400-599: c wraps alone below a, b (worst at 400: a row of 2)"

pub fn on_screen(take name: Text, rect: Rect, take children: List<Box> = []) -> Box {
  Box { name, rect, children, stays_in: :viewport }
}

pub fn cropped(take name: Text, rect: Rect, take children: List<Box> = []) -> Box {
  Box { name, rect, children, stays_in: :nothing }
}
