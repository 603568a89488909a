// The tree that a caller's layout function returns.

// A rectangle in whole pixels, measured from the page's top left corner and not from its parent's.
pub data Rect { x: Int, y: Int, width: Int, height: Int }

pub fn Rect.new(x: Int, y: Int, width: Int, height: Int) -> Rect { Rect { x, y, width, height } }

// What a box has to stay in. A badge or a menu that hangs off its parent stays in the :viewport,
// and a strip that scrolls or a drawer that's parked off the screen stays in :nothing.
pub type Bounds = parent | viewport | nothing

pub data Box {
  // Identifies the box from one width to the next, so no other box in the tree may have it.
  name: Text,
  rect: Rect,
  children: List<Box> = [],
  // The names of the boxes that this one and its contents are meant to overlap. A name also covers
  // what's inside that box, and the boxes that hold it, but not their other contents.
  may_overlap: List<Text> = [],
  stays_in: Bounds = :parent,
}

pub fn Box.new(take name: Text, rect: Rect, take children: List<Box> = []) -> Box {
  Box { name, rect, children }
}
