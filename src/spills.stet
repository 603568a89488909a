// Finds the boxes that stick out of what they have to stay in, and so spill or are cut off.
part proofs/spills

import ./cutters
import ./faults { Problem }
import ./findings { Finding }
import ./frames { Frame, Node }
import ./geometry { Side }
import ./rules
import ./timelines { Sighting }

pub fn find(frame: Frame, tolerance: Size) -> List<Finding> {
  claim are_spills(frame, result, tolerance)

  // No spill or cut-off is missed.
  claim every problem: Problem {
    if problem is :spill(_, _, _) | :cut_off(_, _, _) and rules.severity(frame, problem) > 0 {
      any finding in result { finding.problem == problem }
    }
  }

  var findings = List<Finding>(), echoes = Set<(Size, Side)>(), carried = List<Size>()
  for at, node in frame.nodes {
    // Holders come before their contents, so a box is in `echoes` by the time that it's reached.
    invariant every side: Side { has_echoes_up_to(frame, echoes, at, side) }

    if node.stays_in == :parent and node.edges.is_inside(frame.nodes[node.parent].edges) {
      continue
    }

    for rank, side in Side.all {
      invariant every done in 0..at {
        every each: Side { is_noted(frame, findings, done, each) }
      }

      invariant every each: Side {
        if Int(each) < rank { is_noted(frame, findings, at, each) }
      }

      invariant every each: Side {
        has_echoes_up_to(frame, echoes, if Int(each) < rank { at + 1 } else { at }, each)
      }

      container = container_of(frame, at, side) else continue
      if distance_from(node, container, side) == 0 { continue }
      gather_carried(edit carried, frame, at, container, side)
      is_echo = echoes.has((at, side))
      proof echoes_are_carried(frame, echoes, at, side)
      findings.push(finding_for(frame, at, container, side, carried, is_echo, tolerance))
      if not is_echo { mark_echoes(edit echoes, frame, at, side, carried) }
    }
  }

  findings
}

fn container_of(frame: Frame, at: Size, side: Side) -> read Node? {
  from frame

  node = frame.nodes[at]
  match node.stays_in {
    :parent => frame.nodes[node.parent]
    :viewport => frame.nodes[cutters.screen_of(frame, at, side)]
    :nothing => none
  }
}

// How far a box is past one side of another. It's 0 if it isn't, or if it can be scrolled to.
pub fn distance_from(node: Node, container: Node, side: Side) -> Int {
  if container.overflow(side) == :scrolls and side is :right | :bottom { return 0 }
  max(0, node.edges.overhang(container.edges, side))
}

fn sticking_out(node: Node, container: Node, side: Side) -> Problem {
  match container.overflow(side) {
    :shows => :spill(node.name, container.name, side)
    :clips | :scrolls => :cut_off(node.name, container.name, side)
  }
}

pub fn distance(frame: Frame, at: Size, side: Side) -> Int {
  claim result == rules.distance(frame, at, side)

  container = container_of(frame, at, side) else return 0
  distance_from(frame.nodes[at], container, side)
}

pub fn problem_of(frame: Frame, at: Size, side: Side) -> Problem {
  claim rules.spill_of(frame, at, side) == result

  container = container_of(frame, at, side) else panic("a box that sticks out has a container")
  sticking_out(frame.nodes[at], container, side)
}

// Whether `outer` sticks out, and either is `box` or carries it.
pub fn names_or_lists(frame: Frame, outer: Size, box: Size, side: Side) -> Bool {
  proved require outer < frame.nodes.size and frame.holds(outer, box)
  claim result == rules.names_or_lists(frame, outer, box, side)

  container = container_of(frame, outer, side) else return false
  distance_from(frame.nodes[outer], container, side) > 0
    and (outer == box or carries(frame, outer, container, box, side))
}

fn finding_for(
  frame: Frame,
  at: Size,
  container: Node,
  side: Side,
  carried: [Size],
  is_echo: Bool,
  tolerance: Size,
) -> Finding {
  proved require sticks_out_of(frame, at, container, side)
  proved require are_all_carried(frame, at, side, carried)
  proved require is_echo == rules.is_carried(frame, at, side)
  claim result.problem == rules.sticking_out(frame.nodes[at], container, side)
  claim rules.is_as_seen(frame, result.problem, result.sighting, tolerance)

  severity = distance_from(frame.nodes[at], container, side)
  related = carried.map(inner => frame.nodes[inner].name)
  Finding {
    problem: sticking_out(frame.nodes[at], container, side),
    sighting: Sighting { severity, related, is_echo, is_shallow: severity <= tolerance },
  }
}

// Marks the spills that mending this box's would mend too. It isn't enough that they're carried,
// since mending a box that may scroll off its screen doesn't bring them onto it.
fn mark_echoes(
  edit echoes: Set<(Size, Side)>,
  frame: Frame,
  at: Size,
  side: Side,
  carried: [Size],
) {
  proved require at < frame.nodes.size and are_all_carried(frame, at, side, carried)
  proved require has_echoes_up_to(frame, echoes, at, side) and not rules.is_carried(frame, at, side)
  claim has_echoes_up_to(frame, echoes, at + 1, side)
  claim every inner: Size, other: Side {
    other == side or echoes.has((inner, other)) == (old echoes).has((inner, other))
  }

  if carried.is_empty() or scrolls_off(frame, at, side) { return }
  for done, inner in carried {
    invariant every each: Size, other: Side {
      echoes.has((each, other))
        == ((old echoes).has((each, other))
          or (other == side
            and carried[..done].has(each)
            and frame.nodes[each].stays_in == :viewport
            and rules.screen(frame, each, side) < at))
    }

    // Any other box that's within its parent has no spill of its own. And moving a cutter doesn't
    // mend what's wrong inside it.
    if frame.nodes[inner].stays_in == :viewport and cutters.screen_of(frame, inner, side) < at {
      echoes.add((inner, side))
    }
  }
}

// Fills `carried` with the positions of the descendants that a faulty box carries. The list is
// reused, to save making one for each of thousands of spills.
fn gather_carried(edit carried: List<Size>, frame: Frame, at: Size, container: Node, side: Side) {
  proved require sticks_out_of(frame, at, container, side)
  claim are_all_carried(frame, at, side, carried)

  carried.clear()
  for inner in at + 1..frame.nodes[at].end {
    invariant every done in 0..inner {
      if rules.carries(frame, at, done, side) { carried.has(done) }
    }

    if carries(frame, at, container, inner, side) { carried.push(inner) }
  }
}

// Whether a faulty box takes what it leaves of a descendant past one side of its container.
fn carries(frame: Frame, at: Size, container: Node, inner_at: Size, side: Side) -> Bool {
  proved require sticks_out_of(frame, at, container, side) and at < inner_at < frame.nodes[at].end
  claim result == rules.carries(frame, at, inner_at, side)

  outer = frame.nodes[at]
  inner = frame.nodes[inner_at]
  rest = cutters.remnant(frame, inner_at, outer.parent)

  // A box that had no length to begin with isn't cut away unless it's out of view.
  if rest.length_from(side) < min(1, inner.edges.length_from(side)) { return false }

  // A descendant that reaches further out than this box is some inner box's doing.
  rest.overhang(container.edges, side) > 0
    and rest.overhang(outer.edges, side) <= 0
    and (inner.stays_in == :viewport or rest.overhang(frame.nodes[inner.parent].edges, side) <= 0)
}

// Whether a box is off its screen as part of something that's allowed to be.
pub fn scrolls_off(frame: Frame, box: Size, side: Side) -> Bool {
  proved require box < frame.nodes.size
  claim terminates
  claim result == rules.scrolls_off(frame, box, side)

  screen = cutters.screen_of(frame, box, side)
  var at = box
  while frame.nodes[at].edges.overhang(frame.nodes[screen].edges, side) > 0 {
    decreases at
    invariant at < frame.nodes.size and (at == screen or rules.screen(frame, at, side) == screen)
    invariant (at != screen and rules.scrolls_off(frame, at, side))
      == rules.scrolls_off(frame, box, side)

    match frame.nodes[at].stays_in {
      :parent => at = frame.nodes[at].parent
      :viewport => return false
      :nothing => return true
    }
  }

  false
}
