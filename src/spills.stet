// Finds the boxes that stick out of their parent or the viewport.
import ./faults { Finding }
import ./frames { Frame, Node }
import ./geometry { Side }
import ./timelines { Sighting }

pub fn find(frame: Frame) -> List<Finding> {
  // Holders come before their contents, so a box is in `listed` by the time that it's reached.
  var findings = List<Finding>(), listed = Set<(Size, Side)>()
  for at, node in frame.nodes {
    container = container_of(frame, node) else continue
    if node.edges.is_inside(container.edges) { continue }
    for side in Side.all {
      findings.push(spill(frame, at, container, side, edit listed) else continue)
    }
  }

  findings
}

fn container_of(frame: Frame, node: Node) -> read Node? {
  from frame

  match node.stays_in {
    :parent => frame.nodes[node.parent]
    :viewport => frame.nodes[0]
    :nothing => none
  }
}

// `listed` has the boxes that are already listed under a fault, and on which side. It isn't enough
// that a box is within its parent, since a parent that may scroll has no fault to list it under.
fn spill(
  frame: Frame,
  at: Size,
  container: Node,
  side: Side,
  edit listed: Set<(Size, Side)>,
) -> Finding? {
  spec box = frame.nodes[at]
  spec limit = reach(container, side)

  claim (result is not none) == (reach(box, side) > limit)
  claim if result is some(found) {
    found.problem == :spill(box.name, container.name, side)
      and found.sighting.severity == reach(box, side) - limit
      and found.sighting.is_echo == (old listed).has((at, side))
  }

  // What it carries past the container is listed.
  claim if result is some(found) {
    every inner_at, inner in frame.nodes {
      if at < inner_at < box.end
          and limit
            < reach(inner, side)
            <= min(reach(box, side), reach(frame.nodes[inner.parent], side)) {
        found.sighting.related.has(inner.name)
      }
    }
  }

  node = frame.nodes[at]
  severity = node.edges.overhang(container.edges, side)
  if severity <= 0 { return none }

  is_echo = listed.has((at, side))
  var related = List<Text>()
  for inner_at in at + 1..node.end {
    // A descendant that reaches further out than this box is some inner box's doing.
    inner = frame.nodes[inner_at]
    overhang = inner.edges.overhang(container.edges, side)
    if not (0 < overhang <= severity and fits_parent(frame, inner, side)) { continue }
    related.push(inner.name)
    if not is_echo { listed.add((inner_at, side)) }
  }

  Finding {
    problem: :spill(node.name, container.name, side),
    sighting: Sighting { severity, related, is_echo },
  }
}

fn fits_parent(frame: Frame, node: Node, side: Side) -> Bool {
  node.edges.overhang(frame.nodes[node.parent].edges, side) <= 0
}

// How far out a box goes in one direction.
spec fn reach(node: Node, side: Side) -> Int {
  match side {
    :left => -node.edges.left
    :right => node.edges.right
    :top => -node.edges.top
    :bottom => node.edges.bottom
  }
}
