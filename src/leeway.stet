// How far one sibling may run into the top of another, and still be as good as touching it.
//
// Three jobs ask that. Each allows the tolerance, up to a limit of its own, so that a large
// tolerance doesn't make everything touch:
//
//   The job                                     Its limit
//   Keeping rows apart, in wraps.stet           Half the upper box's height, rounded up
//   Not lying over a sibling, in layers.stet    Less than half the shorter box's height
//   Having a seam, in placements.stet           A nudge of the shorter box's height
//
// The limits shrink down that list, so two boxes with a seam are in separate rows, and neither lies
// over the other. The exception is a box of one or two pixels, which can have a seam with a sibling
// and lie over it too. Changing any limit changes what's reported.
import ./geometry { Edges }

// It goes by the upper box alone, so that each box can be trimmed once for all those below it.
pub inline fn between_rows(upper: Edges, tolerance: Size) -> Int {
  min(tolerance, upper.height().ceil_div(2))
}

// A sticker that's half on its card still lies over it.
pub inline fn within_a_layer(a: Edges, b: Edges, tolerance: Size) -> Int {
  min(tolerance, (min(a.height(), b.height()) - 1) / 2)
}

// Boxes that overlap by more than a nudge have no sides to keep.
pub inline fn at_a_seam(a: Edges, b: Edges, tolerance: Size) -> Int {
  min(tolerance, nudge_for(min(a.height(), b.height())))
}

// How far an edge may drift past another. It's more than a pixel, since rounding adds up down a
// column.
pub fn nudge_for(size: Int) -> Int { max(1, size / 4) }

pub proof fn the_limits_shrink(upper: Edges, lower: Edges, tolerance: Size) {
  require not upper.is_empty() and not lower.is_empty()

  spec for_rows = between_rows(upper, tolerance)
  spec for_layers = within_a_layer(upper, lower, tolerance)
  spec for_seams = at_a_seam(upper, lower, tolerance)
  claim for_layers <= for_rows and for_seams <= for_rows
  claim if upper.height() > 2 and lower.height() > 2 { for_seams <= for_layers }
}
