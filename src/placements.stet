// Which side of a sibling a box is on, and whether that has really changed from one width to the
// next.
import ./collisions
import ./contacts { Contacts }
import ./frames { Frame }
import ./geometry { Coordinate, Edges }
import ./leeway { nudge_for }

pub type Placement = above | below | left | right | over

// A box's position in its frame, its edges, and how deep its seams are. A seam is a collision with
// a sibling above or below, within both the tolerance and a nudge.
pub data Outline { at: Size, edges: Edges, top_seam: Coordinate = 0, bottom_seam: Coordinate = 0 }

// Returns an outline for each of the frame's nodes. `overlapping` has the pairs that share a pixel.
pub fn outlines_in(
  frame: Frame,
  overlapping: [(Size, Size)],
  contacts: Contacts,
  tolerance: Size,
) -> List<Outline> {
  var outlines =
    List.filled_by(frame.nodes.size, at => Outline { at, edges: frame.nodes[at].edges })
  for (a, b) in overlapping {
    if frame.nodes[a].parent != frame.nodes[b].parent { continue }
    (upper, lower) = if is_higher(outlines[a].edges, outlines[b].edges) { (a, b) } else { (b, a) }
    (one, other) = (outlines[upper].edges, outlines[lower].edges)
    depth = distance_to(:above, one, other)
    if depth <= leeway.at_a_seam(one, other, tolerance)
        and nearest_side(one, other) == :above
        and collisions.collide(frame, contacts, a, b) {
      outlines[upper].bottom_seam = max(outlines[upper].bottom_seam, depth)
      outlines[lower].top_seam = max(outlines[lower].top_seam, depth)
    }
  }

  outlines
}

// It goes by their middles.
fn is_higher(a: Edges, b: Edges) -> Bool { a.top + a.bottom < b.top + b.bottom }

// Where `a` is, as seen from `b`.
pub fn placement(a: Outline, b: Outline) -> Placement {
  side = nearest_side(a.edges, b.edges)
  if side is :left | :right {
    if is_above_but_for_a_seam(a, b) { return :above }
    if is_above_but_for_a_seam(b, a) { return :below }
  }

  side
}

// Where two rows collide, a box is also level with those in the other row's other columns.
fn is_above_but_for_a_seam(a: Outline, b: Outline) -> Bool {
  distance_to(:above, a.edges, b.edges) <= max(a.bottom_seam, b.top_seam)
    and meets_one_edge(:above, a.edges, b.edges)
}

// Boxes that overlap at one edge, by no more than a nudge, have the sides that they'd have if they
// only touched. At a corner, they're parted the shorter way.
fn nearest_side(a: Edges, b: Edges) -> Placement {
  claim if not a.is_empty() and not b.is_empty() {
    (result == :over)
      == (a.overlaps(b) and every side: Placement { not meets_one_edge(side, a, b) })
  }

  if a.bottom <= b.top { return :above }
  if b.bottom <= a.top { return :below }
  if a.right <= b.left { return :left }
  if b.right <= a.left { return :right }

  var nearest = Placement.over
  for side in Placement.all {
    if meets_one_edge(side, a, b)
        and (nearest == :over or distance_to(side, a, b) < distance_to(nearest, a, b)) {
      nearest = side
    }
  }

  nearest
}

// Two lines of a pixel that lie on each other are as near to one side as to the other.
fn meets_one_edge(side: Placement, a: Edges, b: Edges) -> Bool {
  distance = distance_to(side, a, b)
  distance <= nudge(side, a, b) and distance < distance_to(side, b, a)
}

// How far `a` would have to move to be wholly on one side of `b`.
fn distance_to(side: Placement, a: Edges, b: Edges) -> Int {
  match side {
    :above => max(0, a.bottom - b.top)
    :below => max(0, b.bottom - a.top)
    :left => max(0, a.right - b.left)
    :right => max(0, b.right - a.left)
    :over => 0
  }
}

fn nudge(side: Placement, a: Edges, b: Edges) -> Int {
  if side is :left | :right { return nudge_for(min(a.width(), b.width())) }
  nudge_for(min(a.height(), b.height()))
}

// Two siblings at one width, and where `a` is as seen from `b`. The depth is 0 unless they collide.
pub data Pair { a: Edges, b: Edges, placement: Placement, collision_depth: Int }

// Boxes that collide by more than a nudge are in no arrangement, though one can drift through that.
pub fn Pair.is_arranged(self) -> Bool { @placement != :over or @collision_depth == 0 }

// A box that's diagonally across from another goes from above it to beside it when one edge drifts
// past another, and rounding can send it back and forth. That's all one arrangement.
pub fn is_same_arrangement(one: Pair, other: Pair) -> Bool {
  if one.placement == other.placement { return one.is_arranged() == other.is_arranged() }
  (one.is_near(other) and other.is_near(one)) or one.has_slid(other) or other.has_slid(one)
}

// Whether a nudge would take `a` as far to the side that it's on in `other` as it is there.
fn Pair.is_near(self, other: Pair) -> Bool {
  side = other.placement
  distance_to(side, @a, @b) <= distance_to(side, other.a, other.b) + nudge(side, @a, @b)
}

// A box that overlapped a sibling's top or bottom is level with it once it slides off the end. If
// they had touched, that would only be a change of alignment.
fn Pair.has_slid(self, from: Pair) -> Bool {
  side = from.placement
  side is :above | :below
    and @placement is :left | :right
    and distance_to(side, @a, @b) <= min(distance_to(side, from.a, from.b), nudge(side, @a, @b))
}
