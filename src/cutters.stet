// What the boxes that clip or scroll do to those inside them.
import ./frames { Frame, Node }
import ./geometry { Edges, Side, max_coordinate }
import ./rules

// The nearest other box that holds this one and cuts it on this side, or else the viewport.
pub fn screen_of(frame: Frame, box: Size, side: Side) -> Size {
  claim terminates
  claim result == rules.screen(frame, box, side)

  var at = frame.cutter_around(box)
  while at > 0 and frame.nodes[at].overflow(side) == :shows {
    decreases at
    invariant (at < box or at == 0) and frame.holds(at, box)
    invariant every between in at + 1..box {
      if frame.holds(between, box) { not rules.cuts(frame.nodes[between], side) }
    }

    at = frame.cutter_around(at)
  }

  at
}

// The number of pixels that two boxes share, and the width or the height of those, whichever is
// less. Both are 0 if they share none.
pub data Overlap { area: Int, depth: Int }

// It goes by what's left of each box.
pub inline fn overlap(frame: Frame, a: Size, b: Size) -> Overlap {
  claim (result.area > 0) == rules.share_a_pixel(frame, a, b)

  (one, other) = (remnant(frame, a, b), remnant(frame, b, a))
  Overlap { area: one.shared_area(other), depth: one.shared_depth(other) }
}

// What's left of `box` once it's cut by each cutter that holds it and doesn't hold `other`.
pub fn remnant(frame: Frame, box: Size, other: Size) -> Edges {
  claim terminates
  claim box < frame.nodes.size and result == rules.remnant(frame, box, other)

  var edges = frame.nodes[box].edges, at = frame.cutter_around(box)
  proof rules.only_cutters_cut(frame, edges, frame.nodes[box].parent, at, other)
  while at > 0 and not frame.holds(at, other) {
    decreases at
    invariant rules.cut_from(frame, edges, at, other) == rules.remnant(frame, box, other)

    edges = edges.intersection(window(frame.nodes[at]))
    spec parent = frame.nodes[at].parent
    at = frame.cutter_around(at)
    proof rules.only_cutters_cut(frame, edges, parent, at, other)
  }

  edges
}

// Where a box lets its contents be seen.
pub fn window(node: Node) -> Edges {
  Edges {
    left: if node.across == :shows { -max_coordinate } else { node.edges.left },
    top: if node.down == :shows { -max_coordinate } else { node.edges.top },
    right: if node.across == :shows { max_coordinate } else { node.edges.right },
    bottom: if node.down == :shows { max_coordinate } else { node.edges.bottom },
  }
}
