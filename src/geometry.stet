// Rectangles, and what can be said of two of them. x grows to the right, and y grows downward.

// The furthest that an edge may be from the origin. It lets any area fit in an Int.
pub const max_coordinate = 1_000_000_000

pub type Coordinate = Int where -max_coordinate <= it <= max_coordinate

pub type Side = left | right | top | bottom

// A rectangle that holds the pixels from its left and top edges up to, but not including, its right
// and bottom ones.
pub data Edges { left: Coordinate, top: Coordinate, right: Coordinate, bottom: Coordinate }

pub fn Edges.width(self) -> Int { @right - @left }

pub fn Edges.height(self) -> Int { @bottom - @top }

// The distance from one side to the opposite one.
pub fn Edges.length_from(self, side: Side) -> Int {
  match side {
    :left | :right => @right - @left
    :top | :bottom => @bottom - @top
  }
}

pub fn Edges.is_empty(self) -> Bool { @left >= @right or @top >= @bottom }

// Swaps across for down, which turns a row into a column.
pub fn Edges.transposed(self) -> Edges {
  Edges { left: @top, top: @left, right: @bottom, bottom: @right }
}

// The part that's in both rectangles. Its edges cross on an axis where they're apart, and are still
// right on the other.
pub fn Edges.intersection(self, other: Edges) -> Edges {
  Edges {
    left: max(@left, other.left),
    top: max(@top, other.top),
    right: min(@right, other.right),
    bottom: min(@bottom, other.bottom),
  }
}

// The number of pixels that are in both rectangles.
pub fn Edges.shared_area(self, other: Edges) -> Int {
  claim result >= 0 and (result > 0) == @overlaps(other)
  claim if @overlaps(other) {
    result
      == (min(@right, other.right) - max(@left, other.left))
        * (min(@bottom, other.bottom) - max(@top, other.top))
  }

  across = min(@right, other.right) - max(@left, other.left)
  down = min(@bottom, other.bottom) - max(@top, other.top)
  if across > 0 and down > 0 { across * down } else { 0 }
}

// The width or the height of the part that's in both rectangles, whichever is less.
pub fn Edges.shared_depth(self, other: Edges) -> Int {
  common = @intersection(other)
  if common.is_empty() { 0 } else { min(common.width(), common.length_from(:top)) }
}

pub fn Edges.overlaps(self, other: Edges) -> Bool {
  claim result == any x: Int, y: Int { @has_pixel(x, y) and other.has_pixel(x, y) }

  // Boxes that only touch never overlap.
  claim if @right == other.left or other.right == @left { not result }
  claim if @bottom == other.top or other.bottom == @top { not result }

  spec corner_x = max(@left, other.left)
  spec corner_y = max(@top, other.top)
  prove (@has_pixel(corner_x, corner_y) and other.has_pixel(corner_x, corner_y))
    == (@shares_columns(other) and @shares_rows(other))

  @shares_columns(other) and @shares_rows(other)
}

// Whether some vertical line passes through both rectangles.
pub fn Edges.shares_columns(self, other: Edges) -> Bool {
  max(@left, other.left) < min(@right, other.right)
}

// Whether some horizontal line passes through both rectangles.
pub fn Edges.shares_rows(self, other: Edges) -> Bool {
  max(@top, other.top) < min(@bottom, other.bottom)
}

// How far this rectangle reaches past one side of another. It's 0 or less if it doesn't.
pub fn Edges.overhang(self, container: Edges, side: Side) -> Int {
  match side {
    :left => container.left - @left
    :right => @right - container.right
    :top => container.top - @top
    :bottom => @bottom - container.bottom
  }
}

pub fn Edges.is_inside(self, container: Edges) -> Bool {
  claim result == every side: Side { @overhang(container, side) <= 0 }
  claim if result {
    every x: Int, y: Int {
      if @has_pixel(x, y) { container.has_pixel(x, y) }
    }
  }

  container.left <= @left
    and @right <= container.right
    and container.top <= @top
    and @bottom <= container.bottom
}

pub spec fn Edges.has_pixel(self, x: Int, y: Int) -> Bool {
  @left <= x < @right and @top <= y < @bottom
}
