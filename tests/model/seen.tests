// What each of the models gives.
import layouts { Problem }

// One problem at one width. It's a box's own unless it's an echo.
pub data Seen {
  problem: Problem,
  width: Int,
  severity: Int,
  related: List<Text> = [],
  is_own: Bool = true,
  // A wrap or a jump has none.
  depth: Int? = none,
}

pub fn Seen.is_deep(self, tolerance: Int) -> Bool {
  if @depth is some(depth) { depth > tolerance } else { true }
}
