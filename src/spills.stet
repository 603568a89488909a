// Finds the boxes that stick out of what they have to stay in, and so spill or are cut off.
import ./cutters
import ./faults { Problem }
import ./findings { Finding }
import ./frames { Frame, Node }
import ./geometry { Side }
import ./rules
import ./timelines { Sighting }

pub fn find(frame: Frame, tolerance: Size) -> List<Finding> {
  claim are_spills(frame, result, tolerance)

  // No spill or cut-off is missed.
  claim every problem: Problem {
    if problem is :spill(_, _, _) | :cut_off(_, _, _) and rules.severity(frame, problem) > 0 {
      any finding in result { finding.problem == problem }
    }
  }

  var findings = List<Finding>(), listed = Set<(Size, Side)>()
  for at, node in frame.nodes {
    // Holders come before their contents, so a box is in `listed` by the time that it's reached.
    invariant every side: Side { lists_up_to(frame, listed, at, side) }

    if node.stays_in == :parent and node.edges.is_inside(frame.nodes[node.parent].edges) {
      continue
    }

    for rank, side in Side.all {
      invariant every done in 0..at {
        every each: Side { is_noted(frame, findings, done, each) }
      }

      invariant every each: Side {
        if Int(each) < rank { is_noted(frame, findings, at, each) }
      }

      invariant every each: Side {
        lists_up_to(frame, listed, if Int(each) < rank { at + 1 } else { at }, each)
      }

      container = container_of(frame, at, side) else continue
      findings.push(spill(frame, at, container, side, tolerance, edit listed) else continue)
    }
  }

  findings
}

fn container_of(frame: Frame, at: Size, side: Side) -> read Node? {
  from frame

  node = frame.nodes[at]
  match node.stays_in {
    :parent => frame.nodes[node.parent]
    :viewport => frame.nodes[cutters.screen_of(frame, at, side)]
    :nothing => none
  }
}

// How far a box is past one side of another. It's 0 if it isn't, or if it can be scrolled to.
pub fn distance_from(node: Node, container: Node, side: Side) -> Int {
  if container.overflow(side) == :scrolls and side is :right | :bottom { return 0 }
  max(0, node.edges.overhang(container.edges, side))
}

fn sticking_out(node: Node, container: Node, side: Side) -> Problem {
  match container.overflow(side) {
    :shows => :spill(node.name, container.name, side)
    :clips | :scrolls => :cut_off(node.name, container.name, side)
  }
}

pub fn distance(frame: Frame, at: Size, side: Side) -> Int {
  claim result == rules.distance(frame, at, side)

  container = container_of(frame, at, side) else return 0
  distance_from(frame.nodes[at], container, side)
}

pub fn problem_of(frame: Frame, at: Size, side: Side) -> Problem {
  claim rules.spill_of(frame, at, side) == result

  container = container_of(frame, at, side) else panic("a box that sticks out has a container")
  sticking_out(frame.nodes[at], container, side)
}

// Whether `outer` sticks out, and either is `box` or carries it.
pub fn names_or_lists(frame: Frame, outer: Size, box: Size, side: Side) -> Bool {
  proved require outer < frame.nodes.size and frame.holds(outer, box)
  claim result == rules.names_or_lists(frame, outer, box, side)

  container = container_of(frame, outer, side) else return false
  distance_from(frame.nodes[outer], container, side) > 0
    and (outer == box or carries(frame, outer, container, box, side))
}

// `listed` has the spills that another fault already accounts for. It isn't enough that a box is
// within its parent, since mending a parent that may scroll doesn't bring it onto the screen.
fn spill(
  frame: Frame,
  at: Size,
  container: Node,
  side: Side,
  tolerance: Size,
  edit listed: Set<(Size, Side)>,
) -> Finding? {
  proved require rules.container(frame, at, side) is some(around)
    and identical(container, frame.nodes[around])
  proved require lists_up_to(frame, listed, at, side)

  claim (result is not none) == (rules.distance(frame, at, side) > 0)
  claim if result is some(found) {
    found.problem == rules.sticking_out(frame.nodes[at], container, side)
      and rules.is_as_seen(frame, found.problem, found.sighting, tolerance)
  }

  claim lists_up_to(frame, listed, at + 1, side)
  claim every inner: Size, other: Side {
    other == side or listed.has((inner, other)) == (old listed).has((inner, other))
  }

  node = frame.nodes[at]
  severity = distance_from(node, container, side)
  if severity == 0 { return none }
  problem = sticking_out(node, container, side)

  is_echo = listed.has((at, side))
  prove every outer in 0..at {
    if rules.carries(frame, outer, at, side) and rules.screen(frame, at, side) < outer {
      node.stays_in == :viewport
    }
  } by {
    rules.carrying_in_one_screen(frame, outer, at, side)
  }

  prove is_echo == rules.is_carried(frame, at, side)
  is_cause = not is_echo and not scrolls_off(frame, at, side)
  var related = List<Text>()
  for inner_at in at + 1..node.end {
    invariant every name in related {
      frame.position(name) is some(inner) and rules.carries(frame, at, inner, side)
    }

    invariant every done in 0..inner_at {
      if rules.carries(frame, at, done, side) { related.has(frame.nodes[done].name) }
    }

    invariant every each: Size, other: Side {
      listed.has((each, other))
        == ((old listed).has((each, other))
          or (other == side
            and is_cause
            and each < inner_at
            and rules.carries(frame, at, each, side)
            and rules.screen(frame, each, side) < at
            and frame.nodes[each].stays_in == :viewport))
    }

    if not carries(frame, at, container, inner_at, side) { continue }
    inner = frame.nodes[inner_at]
    related.push(inner.name)

    // Any other box that's within its parent has no spill of its own. And moving a cutter doesn't
    // mend what's wrong inside it.
    if is_cause and inner.stays_in == :viewport and cutters.screen_of(frame, inner_at, side) < at {
      listed.add((inner_at, side))
    }
  }

  is_shallow = severity <= tolerance
  Finding { problem, sighting: Sighting { severity, related, is_echo, is_shallow } }
}

// Whether a faulty box takes what it leaves of a descendant past one side of its container.
fn carries(frame: Frame, at: Size, container: Node, inner_at: Size, side: Side) -> Bool {
  proved require rules.container(frame, at, side) is some(around)
    and identical(container, frame.nodes[around])
  proved require rules.distance(frame, at, side) > 0 and at < inner_at < frame.nodes[at].end
  claim result == rules.carries(frame, at, inner_at, side)

  outer = frame.nodes[at]
  inner = frame.nodes[inner_at]
  rest = cutters.remnant(frame, inner_at, outer.parent)

  // A box that had no length to begin with isn't cut away unless it's out of view.
  if rest.length_from(side) < min(1, inner.edges.length_from(side)) { return false }

  // A descendant that reaches further out than this box is some inner box's doing.
  rest.overhang(container.edges, side) > 0
    and rest.overhang(outer.edges, side) <= 0
    and (inner.stays_in == :viewport or rest.overhang(frame.nodes[inner.parent].edges, side) <= 0)
}

// Whether a box is off its screen as part of something that's allowed to be.
pub fn scrolls_off(frame: Frame, box: Size, side: Side) -> Bool {
  proved require box < frame.nodes.size
  claim terminates
  claim result == rules.scrolls_off(frame, box, side)

  screen = cutters.screen_of(frame, box, side)
  var at = box
  while frame.nodes[at].edges.overhang(frame.nodes[screen].edges, side) > 0 {
    decreases at
    invariant at < frame.nodes.size and (at == screen or rules.screen(frame, at, side) == screen)
    invariant (at != screen and rules.scrolls_off(frame, at, side))
      == rules.scrolls_off(frame, box, side)

    match frame.nodes[at].stays_in {
      :parent => at = frame.nodes[at].parent
      :viewport => return false
      :nothing => return true
    }
  }

  false
}

spec fn are_spills(frame: Frame, findings: [Finding], tolerance: Size) -> Bool {
  every finding in findings {
    finding.problem is :spill(_, _, _) | :cut_off(_, _, _)
      and rules.is_as_seen(frame, finding.problem, finding.sighting, tolerance)
  }
}

spec fn is_noted(frame: Frame, findings: [Finding], at: Size, side: Side) -> Bool {
  around = rules.container(frame, at, side) else return true
  rules.distance(frame, at, side) == 0 or any finding in findings {
    finding.problem == rules.sticking_out(frame.nodes[at], frame.nodes[around], side)
  }
}

// Whether `listed` has just the boxes that stay in the viewport, and that the faults of those
// before `end` account for on one side.
spec fn lists_up_to(frame: Frame, listed: Set<(Size, Side)>, end: Size, side: Side) -> Bool {
  every inner, node in frame.nodes {
    listed.has((inner, side))
      == (node.stays_in == :viewport and any outer in 0..end {
        rules.carries(frame, outer, inner, side)
          and rules.screen(frame, inner, side) < outer
          and not rules.is_carried(frame, outer, side)
          and not rules.scrolls_off(frame, outer, side)
      })
  }
}
