// Finds the boxes that stick out of their parent or the viewport.
import ./faults { Finding }
import ./frames { Frame, Node }
import ./geometry { Side }
import ./timelines { Sighting }

pub fn find(frame: Frame) -> List<Finding> {
  var findings = List<Finding>()
  for at, node in frame.nodes {
    container = container_of(frame, node) else continue
    if node.edges.is_inside(container.edges) { continue }
    for side in Side.all {
      if spill(frame, at, container, side) is some(finding) { findings.push(finding) }
    }
  }

  findings
}

fn container_of(frame: Frame, node: Node) -> read Node? {
  from frame

  match node.stays_in {
    :parent => frame.nodes[node.parent]
    :viewport => frame.nodes[0]
    :nothing => none
  }
}

fn spill(frame: Frame, at: Size, container: Node, side: Side) -> Finding? {
  spec box = frame.nodes[at]
  spec limit = reach(container, side)

  claim (result is not none) == (reach(box, side) > limit)
  claim if result is some(found) {
    found.problem == :spill(box.name, container.name, side)
      and found.sighting.severity == reach(box, side) - limit
      and found.sighting.is_echo == (reach(box, side) <= reach(frame.nodes[box.parent], side))
  }

  // What it carries past the container is listed.
  claim if result is some(found) {
    every inner in frame.nodes[at + 1..box.end] {
      if limit
          < reach(inner, side)
          <= min(reach(box, side), reach(frame.nodes[inner.parent], side)) {
        found.sighting.related.has(inner.name)
      }
    }
  }

  node = frame.nodes[at]
  severity = node.edges.overhang(container.edges, side)
  if severity <= 0 { return none }

  // A descendant that reaches further out than this box is some inner box's doing.
  related = frame.nodes[at + 1..node.end].filter_map(inner => {
    overhang = inner.edges.overhang(container.edges, side)
    if 0 < overhang <= severity and fits_parent(frame, inner, side) {
      copy inner.name
    } else {
      none
    }
  })

  is_echo = fits_parent(frame, node, side)
  Finding {
    problem: :spill(node.name, container.name, side),
    sighting: Sighting { severity, related, is_echo },
  }
}

fn fits_parent(frame: Frame, node: Node, side: Side) -> Bool {
  node.edges.overhang(frame.nodes[node.parent].edges, side) <= 0
}

// How far out a box goes in one direction.
spec fn reach(node: Node, side: Side) -> Int {
  match side {
    :left => -node.edges.left
    :right => node.edges.right
    :top => -node.edges.top
    :bottom => node.edges.bottom
  }
}
