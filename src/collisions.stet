// Finds the boxes that overlap without meaning to.
import ./faults { Finding }
import ./frames { Frame }
import ./timelines { Sighting }

pub fn find(frame: Frame) -> List<Finding> {
  // Each collision names two boxes that share a pixel, so never two that only touch.
  claim every finding in result {
    finding.problem is :collision(first, second) and any one in frame.nodes {
      any other in frame.nodes {
        one.name == first and other.name == second and one.edges.overlaps(other.edges)
      }
    }
  }

  pairs = colliding_pairs(frame)
  pairs.map(((a, b)) => {
    one = frame.nodes[a]
    other = frame.nodes[b]

    // If the box that holds one of them collides with the other, that's the fault to mend.
    is_echo = pairs.has((one.parent, b)) or pairs.has((a, other.parent))
    Finding {
      problem: if one.name < other.name {
        :collision(one.name, other.name)
      } else {
        :collision(other.name, one.name)
      },
      sighting: Sighting { severity: one.edges.shared_area(other.edges), is_echo },
    }
  })
}

// Each pair has its earlier position first. The boxes are visited from the top of the page down, so
// each is only compared with those that start before it ends.
fn colliding_pairs(frame: Frame) -> Set<(Size, Size)> {
  claim all_overlap(frame, result)

  var order: List<Size> = List.filled_by(frame.nodes.size - 1, at => at + 1)
  order.sort_by_int(at => frame.nodes[at].edges.top)

  var pairs = Set<(Size, Size)>()
  for rank, upper in order {
    invariant all_overlap(frame, pairs)

    edges = frame.nodes[upper].edges
    for lower in order[rank + 1..] {
      if frame.nodes[lower].edges.top >= edges.bottom { break }
      if collide(frame, upper, lower) { pairs.add((min(upper, lower), max(upper, lower))) }
    }
  }

  pairs
}

fn collide(frame: Frame, a: Size, b: Size) -> Bool {
  frame.nodes[a].edges.overlaps(frame.nodes[b].edges)
    and not are_nested(frame, a, b)
    and not may_overlap(frame, a, b)
    and not may_overlap(frame, b, a)
}

fn are_nested(frame: Frame, a: Size, b: Size) -> Bool { frame.holds(a, b) or frame.holds(b, a) }

// Whether `box`, or one that holds it, asks to overlap `other`. A box that holds them both has no
// say, or a dialog that may cover the page would excuse collisions among its own contents.
pub fn may_overlap(frame: Frame, box: Size, other: Size) -> Bool {
  claim terminates

  var at = box
  while at > 0 and not frame.holds(at, other) {
    decreases at

    for name in frame.nodes[at].may_overlap {
      if frame.position(name) is some(named) and are_nested(frame, named, other) { return true }
    }

    at = frame.nodes[at].parent
  }

  false
}

spec fn all_overlap(frame: Frame, pairs: Set<(Size, Size)>) -> Bool {
  every pair in pairs {
    pair.0 < frame.nodes.size
      and pair.1 < frame.nodes.size
      and frame.nodes[pair.0].edges.overlaps(frame.nodes[pair.1].edges)
  }
}
