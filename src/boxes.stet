// The tree that a caller's layout function returns.
import ./geometry { max_coordinate }

// A rectangle in whole pixels, measured from the page's top left corner and not from its parent's.
pub data Rect { x: Int, y: Int, width: Int, height: Int }

pub fn Rect.new(x: Int, y: Int, width: Int, height: Int) -> Rect { Rect { x, y, width, height } }

// An edge isn't a number, or is too far from the origin.
pub data BadEdge { value: F64 }

BadEdge is Shown {
  fn text(self) -> Text {
    "an edge at {@value} isn't within {max_coordinate.with_commas()} px of the origin"
  }
}

// Makes a rectangle from fractional pixels. It rounds the edges and not the size, so that boxes
// which touched before still do.
pub fn Rect.rounded(x: F64, y: F64, width: F64, height: F64) -> Rect fails BadEdge {
  (left, top) = (nearest_pixel(x), nearest_pixel(y))
  Rect(left, top, nearest_pixel(x + width) - left, nearest_pixel(y + height) - top)
}

// Two ways of working out one edge can land on either side of a half, which is a common value. The
// extra millionth sends both up.
fn nearest_pixel(value: F64) -> Int {
  (value + 0.500_001).floor().to_int(-max_coordinate, max_coordinate) else fail BadEdge { value }
}

// What a box has to stay in. A badge or a menu that hangs off its parent stays in the :viewport,
// and a photo that's cropped on purpose or a drawer that's parked off the screen stays in :nothing.
// On each axis, the nearest cutter that holds a box takes the viewport's place.
pub type Bounds = parent | viewport | nothing

// What a box does with whatever sticks out of it on one axis. One that clips or scrolls is a cutter
// on that axis, and cuts everything inside it at its own two edges.
pub type Overflow = shows | clips | scrolls

pub data Box {
  // Identifies the box from one width to the next, so no other box in the tree may have it.
  name: Text,
  rect: Rect,
  children: List<Box> = [],
  // The names of the boxes that this one and its contents are meant to overlap. A name also covers
  // what's inside that box. At widths where the two or their contents share a pixel, it covers the
  // boxes that hold it too, but not their other contents.
  may_overlap: List<Text> = [],
  stays_in: Bounds = :parent,
  across: Overflow = :shows,
  down: Overflow = :shows,
}

pub fn Box.new(take name: Text, rect: Rect, take children: List<Box> = []) -> Box {
  Box { name, rect, children }
}
