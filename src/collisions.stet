// Finds the boxes that overlap without meaning to.
import ./contacts { Contacts, are_all_contacts }
import ./cutters
import ./faults { Problem }
import ./findings { Finding }
import ./frames { Frame }
import ./pairs { are_all_pairs }
import ./rules
import ./timelines { Sighting }

pub fn find(
  frame: Frame,
  overlapping: [(Size, Size)],
  contacts: Contacts,
  tolerance: Size,
) -> List<Finding> {
  proved require are_all_pairs(frame, overlapping) and are_all_contacts(frame, contacts)

  // Each collision names two boxes that share a pixel, so never two that only touch.
  claim every finding in result {
    finding.problem is :collision(first, second) and any one in frame.nodes {
      any other in frame.nodes {
        one.name == first and other.name == second and one.edges.overlaps(other.edges)
      }
    }
  }

  claim every finding in result {
    rules.is_as_seen(frame, finding.problem, finding.sighting, tolerance)
  }

  // No collision is missed.
  claim every problem: Problem {
    if problem is :collision(_, _) and rules.severity(frame, problem) > 0 {
      any finding in result { finding.problem == problem }
    }
  }

  pairs = colliding_pairs(frame, overlapping, contacts)
  var findings = List<Finding>()
  for (a, b) in pairs {
    invariant every pair in pairs {
      _rest.has(pair) or any finding in findings {
        finding.problem == rules.collision_of(frame.nodes[pair.0], frame.nodes[pair.1])
      }
    }

    findings.push(finding_for(frame, pairs, a, b, tolerance))
  }

  findings
}

fn finding_for(
  frame: Frame,
  pairs: Set<(Size, Size)>,
  a: Size,
  b: Size,
  tolerance: Size,
) -> Finding {
  proved require are_all_collisions(frame, pairs) and pairs.has((a, b))
  claim rules.is_as_seen(frame, result.problem, result.sighting, tolerance)
  claim frame.nodes[a].edges.overlaps(frame.nodes[b].edges)
  claim result.problem is :collision(first, second)
    and ((first == frame.nodes[a].name and second == frame.nodes[b].name)
      or (first == frame.nodes[b].name and second == frame.nodes[a].name))

  one = frame.nodes[a]
  other = frame.nodes[b]

  // If the box that holds one of them collides with the other, that's the fault to mend.
  is_echo = pairs.has((one.parent, b)) or pairs.has((a, other.parent))
  overlap = cutters.overlap(frame, a, b)
  sighting = Sighting { severity: overlap.area, is_echo, is_shallow: overlap.depth <= tolerance }
  Finding { problem: problem_of(frame, a, b), sighting }
}

pub fn problem_of(frame: Frame, a: Size, b: Size) -> Problem {
  one = frame.nodes[a].name
  other = frame.nodes[b].name
  if one < other { :collision(one, other) } else { :collision(other, one) }
}

// Each pair has its earlier position first.
fn colliding_pairs(
  frame: Frame,
  overlapping: [(Size, Size)],
  contacts: Contacts,
) -> Set<(Size, Size)> {
  proved require are_all_pairs(frame, overlapping) and are_all_contacts(frame, contacts)
  claim are_all_collisions(frame, result)

  var pairs = Set<(Size, Size)>()
  for done, (a, b) in overlapping {
    invariant all_collide(frame, pairs)
    invariant every pair in overlapping[..done] {
      if rules.collides(frame, pair.0, pair.1) { pairs.has(pair) }
    }

    if not is_intended(frame, contacts, a, b) { pairs.add((a, b)) }
  }

  pairs
}

pub fn collide(frame: Frame, contacts: Contacts, a: Size, b: Size) -> Bool {
  claim if are_all_contacts(frame, contacts) { result == rules.collides(frame, a, b) }

  depth(frame, contacts, a, b) > 0
}

// How deeply two boxes collide, which is 0 if they don't.
pub fn depth(frame: Frame, contacts: Contacts, a: Size, b: Size) -> Int {
  claim if are_all_contacts(frame, contacts) { result == rules.collision_depth(frame, a, b) }

  if frame.are_kin(a, b) { return 0 }
  overlap = cutters.overlap(frame, a, b)
  if overlap.area == 0 or is_intended(frame, contacts, a, b) { 0 } else { overlap.depth }
}

fn is_intended(frame: Frame, contacts: Contacts, a: Size, b: Size) -> Bool {
  may_overlap(frame, contacts, a, b) or may_overlap(frame, contacts, b, a)
}

// Whether `box`, or one that holds it, asks to overlap `other`. A box that holds them both has no
// say, or a dialog that may cover the page would excuse collisions among its own contents.
pub fn may_overlap(frame: Frame, contacts: Contacts, box: Size, other: Size) -> Bool {
  spec are_unrelated =
    box < frame.nodes.size and other < frame.nodes.size and not frame.are_kin(box, other)

  claim terminates
  claim if are_unrelated and are_all_contacts(frame, contacts) {
    result == rules.asks_to_overlap(frame, box, other)
  }

  var at = box
  while at > 0 and not frame.holds(at, other) {
    decreases at
    invariant if are_unrelated and are_all_contacts(frame, contacts) {
      at < frame.nodes.size and frame.holds(at, box) and every asker in at + 1..frame.nodes.size {
        if frame.holds(asker, box) { not rules.excuses(frame, asker, other) }
      }
    }

    for name in frame.nodes[at].may_overlap {
      named = frame.position(name) else continue
      if frame.holds(named, other) { return true }
      if frame.holds(other, named) and contacts.has((at, named)) { return true }
    }

    at = frame.nodes[at].parent
  }

  false
}

spec fn are_all_collisions(frame: Frame, pairs: Set<(Size, Size)>) -> Bool {
  all_collide(frame, pairs) and every b in 0..frame.nodes.size {
    every a in 0..b {
      if rules.collides(frame, a, b) { pairs.has((a, b)) }
    }
  }
}

spec fn all_collide(frame: Frame, pairs: Set<(Size, Size)>) -> Bool {
  every pair in pairs { pair.0 < pair.1 and rules.collides(frame, pair.0, pair.1) }
}
