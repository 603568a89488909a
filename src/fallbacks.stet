// Finds what's deeper than the tolerance, and could go untold once slight faults are left out.
//
// Two cards may overlap by a pixel while a badge on one covers much of the other. The cards' fault
// tells of both, but whether it's slight isn't known until the sweep ends. So the badge's collision
// is noted as a fallback.
import ./collisions
import ./contacts { Contacts }
import ./cutters
import ./faults { Fallback, Problem }
import ./frames { Frame }

// There's one for each deep collision where the boxes' holders collide too, but none deeply.
pub fn for_collisions(
  frame: Frame,
  overlapping: [(Size, Size)],
  contacts: Contacts,
  tolerance: Size,
) -> List<Fallback> {
  var found = List<Fallback>()
  for (a, b) in overlapping {
    found.push(for_pair(frame, contacts, a, b, tolerance) else continue)
  }

  found
}

fn for_pair(frame: Frame, contacts: Contacts, a: Size, b: Size, tolerance: Size) -> Fallback? {
  parents_depth = max(
    depth(frame, contacts, frame.nodes[a].parent, b),
    depth(frame, contacts, a, frame.nodes[b].parent),
  )

  if not 0 < parents_depth <= tolerance or depth(frame, contacts, a, b) <= tolerance { return none }

  var tellers = List<Problem>()
  others = frame.lineage(b)
  for x in frame.lineage(a) {
    for y in others {
      if not collisions.collide(frame, contacts, x, y) { continue }
      if (x, y) != (a, b) and depth(frame, contacts, x, y) > tolerance { return none }
      tellers.push(collisions.problem_of(frame, x, y))
    }
  }

  Fallback { problem: collisions.problem_of(frame, a, b), tellers }
}

fn depth(frame: Frame, contacts: Contacts, a: Size, b: Size) -> Int {
  if not collisions.collide(frame, contacts, a, b) { return 0 }
  cutters.remnant(frame, a, b).shared_depth(cutters.remnant(frame, b, a))
}
