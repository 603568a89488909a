// Finds what's deeper than the tolerance, and could go untold once slight faults are left out.
//
// Two cards may overlap by a pixel while a badge on one covers much of the other. The cards' fault
// tells of both, but whether it's slight isn't known until the sweep ends. So the badge's collision
// is noted as a fallback.
import ./collisions
import ./contacts { Contacts }
import ./cutters
import ./faults { Fallback, Finding, Problem }
import ./frames { Frame }
import ./geometry { Side }
import ./spills

// `collided` and `spilled` are this frame's findings. Only a shallow one calls for a search.
pub fn find(
  frame: Frame,
  overlapping: [(Size, Size)],
  contacts: Contacts,
  collided: [Finding],
  spilled: [Finding],
  tolerance: Size,
) -> List<Fallback> {
  var found = List<Fallback>()
  if collided.any(finding => finding.sighting.is_shallow) {
    for (a, b) in overlapping {
      found.push(for_pair(frame, contacts, a, b, tolerance) else continue)
    }
  }

  for side in Side.all {
    if not spilled.any(finding => is_shallow_on(finding, side)) { continue }
    for box in 1..frame.nodes.size {
      found.push(for_box(frame, box, side, tolerance) else continue)
    }
  }

  found
}

fn is_shallow_on(finding: Finding, side: Side) -> Bool {
  finding.sighting.is_shallow
    and finding.problem is :spill(_, _, past) | :cut_off(_, _, past)
    and past == side
}

// There's one if two boxes collide deeply, and their holders collide too, but none deeply.
fn for_pair(frame: Frame, contacts: Contacts, a: Size, b: Size, tolerance: Size) -> Fallback? {
  parents_depth = max(
    depth(frame, contacts, frame.nodes[a].parent, b),
    depth(frame, contacts, a, frame.nodes[b].parent),
  )

  if not 0 < parents_depth <= tolerance or depth(frame, contacts, a, b) <= tolerance { return none }

  var tellers = List<Problem>()
  others = frame.lineage(b)
  for x in frame.lineage(a) {
    for y in others {
      if not collisions.collide(frame, contacts, x, y) { continue }
      if (x, y) != (a, b) and depth(frame, contacts, x, y) > tolerance { return none }
      tellers.push(collisions.problem_of(frame, x, y))
    }
  }

  Fallback { problem: collisions.problem_of(frame, a, b), tellers }
}

fn depth(frame: Frame, contacts: Contacts, a: Size, b: Size) -> Int {
  if not collisions.collide(frame, contacts, a, b) { return 0 }
  cutters.remnant(frame, a, b).shared_depth(cutters.remnant(frame, b, a))
}

// There's one if a box has to be named or listed, and a shallow problem would tell of it.
fn for_box(frame: Frame, box: Size, side: Side, tolerance: Size) -> Fallback? {
  is_deep = spills.distance(frame, box, side) > tolerance
  if not is_deep and not is_deeply_cut(frame, box, side, tolerance) { return none }

  // A box's own deep spill is only told of by a fault whose mending would bring it back.
  screen = cutters.screen_of(frame, box, side)
  tellers = frame.lineage(box).filter(outer => {
    spills.names_or_lists(frame, outer, box, side)
      and (not is_deep
        or outer == box
        or (screen < outer and not spills.scrolls_off(frame, outer, side)))
  })

  shallow = try tellers.first_where(outer => spills.distance(frame, outer, side) <= tolerance)
  deep = tellers.last_where(outer => spills.distance(frame, outer, side) > tolerance)
  Fallback {
    problem: try spills.problem_of(frame, deep else shallow, side),
    tellers: tellers.filter_map(outer => spills.problem_of(frame, outer, side)),
  }
}

// Whether a box is past its nearest cutter by more than the tolerance, and not on purpose.
fn is_deeply_cut(frame: Frame, box: Size, side: Side, tolerance: Size) -> Bool {
  screen = cutters.screen_of(frame, box, side)
  screen > 0
    and spills.distance_from(frame.nodes[box], frame.nodes[screen], side) > tolerance
    and frame.lineage(box).all(at => at <= screen or frame.nodes[at].stays_in != :nothing)
}
