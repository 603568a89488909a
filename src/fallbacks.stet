// Finds what's deeper than the tolerance, and could go untold once slight faults are left out.
//
// Two cards may overlap by a pixel while a badge on one covers much of the other. The cards' fault
// tells of both, but whether it's slight isn't known until the sweep ends. So the badge's collision
// is noted as a fallback.
part proofs/fallbacks

import ./collisions
import ./contacts { Contacts, are_all_contacts }
import ./cutters
import ./faults { Problem }
import ./findings { Finding }
import ./frames { Frame }
import ./geometry { Side }
import ./listings { BoxSide }
import ./pairs { are_all_pairs }
import ./rules
import ./spills

// Something at one width that has to be told, and the problems whose faults would tell of it. If
// none of those stands, the fault of `problem` is reported, even if it's an echo or slight.
pub data Fallback { subject: Subject, problem: Problem, tellers: List<Problem> }

pub type Subject =
  // The fallback's own problem, which is a deep collision inside shallow ones.
  | buried_collision
  // Boxes that have to be named or listed. They don't bring out a slight fault where deep ones have
  // them all in their lists.
  | boxes(List<BoxSide>)

// Remembers the widths at which each fallback was found, until the sweep is over.
pub type FallbackLog {
  pub readonly widths: Map<Fallback, List<Int>> = Map(),
  by_width: ProofOnly<SpecMap<Int, List<Fallback>>> = proof_only(SpecMap()),
}
  claim every fallback: Fallback, width: Int {
    (@widths.get(fallback) is some(all) and all.has(width))
      == (@by_width.get(width) is some(found) and found.has(fallback))
  }

pub fn FallbackLog.new() -> FallbackLog {
  claim every width: Int { result.at(width).is_empty() }

  FallbackLog {}
}

pub spec fn FallbackLog.at(self, width: Int) -> [Fallback] { @by_width.get(width) else [] }

pub fn FallbackLog.record(edit self, width: Int, found: List<Fallback>) {
  proved require @at(width).is_empty()
  claim identical(@at(width), found)
  claim every other: Int {
    other == width or identical(@at(other), (old self).at(other))
  }

  for done, fallback in found {
    invariant every each: Fallback, other: Int {
      (@widths.get(each) is some(all) and all.has(other))
        == if other == width { found[..done].has(each) } else { (old self).at(other).has(each) }
    }

    @widths.get_or_insert(fallback, []).push(width)
  }

  @by_width = proof_only(@by_width.with_entry(width, found))
}

// `collided` and `spilled` are this frame's findings. Only a shallow one calls for a search.
pub fn find(
  frame: Frame,
  overlapping: [(Size, Size)],
  contacts: Contacts,
  collided: [Finding],
  spilled: [Finding],
  tolerance: Size,
) -> List<Fallback> {
  proved require are_all_pairs(frame, overlapping) and are_all_contacts(frame, contacts)
  proved require has_shallow_ones(frame, collided, spilled, tolerance)
  claim are_all_fallbacks(frame, result, tolerance)

  var found = List<Fallback>()
  if collided.any(finding => finding.sighting.is_shallow) {
    for done, (a, b) in overlapping {
      invariant are_real(frame, found, tolerance)
      invariant every pair in overlapping[..done] {
        has_pair(frame, found, pair.0, pair.1, tolerance)
      }

      found.push(for_pair(frame, contacts, a, b, tolerance) else continue)
    }
  }

  prove has_pairs(frame, found, tolerance) by {
    a_buried_pair_is_noticed(frame, collided, spilled, tolerance)
  }

  for rank, side in Side.all {
    invariant every each: Side {
      if Int(each) < rank { has_boxes(frame, found, frame.nodes.size, each, tolerance) }
    }

    proof a_shallow_teller_is_noticed(frame, collided, spilled, side, tolerance)
    if not spilled.any(finding => is_shallow_on(finding, side)) { continue }
    found.append(for_boxes(frame, side, tolerance))
  }

  found
}

// The boxes that one fault lists often have the same tellers, and then they share a fallback.
fn for_boxes(frame: Frame, side: Side, tolerance: Size) -> List<Fallback> {
  claim are_real(frame, result, tolerance)
  claim has_boxes(frame, result, frame.nodes.size, side, tolerance)

  var found = List<Fallback>()
  for box in 1..frame.nodes.size {
    next = for_box(frame, box, side, tolerance) else continue
    if edit found.last() is some(last)
        and last.problem == next.problem
        and last.tellers == next.tellers {
      spec before = last
      last.subject.add_boxes_of(next.subject)
      proof a_fallback_can_be_shared(frame, before, next, last, tolerance)
    } else {
      found.push(next)
    }
  }

  found
}

fn Subject.add_boxes_of(edit self, other: Subject) {
  proved require self is :boxes(_) and other is :boxes(_)

  if edit self is :boxes(boxes) and other is :boxes(more) { boxes.extend(more) }
}

fn is_shallow_on(finding: Finding, side: Side) -> Bool {
  finding.sighting.is_shallow
    and finding.problem is :spill(_, _, past) | :cut_off(_, _, past)
    and past == side
}

// There's one if two boxes collide deeply, and their holders collide too, but none deeply.
fn for_pair(frame: Frame, contacts: Contacts, a: Size, b: Size, tolerance: Size) -> Fallback? {
  proved require are_all_contacts(frame, contacts)
  claim if result is some(found) {
    rules.is_pair_fallback(frame, found, a, b, tolerance)
  } else {
    not rules.is_buried(frame, a, b, tolerance)
  }

  parents_depth = max(
    collisions.depth(frame, contacts, frame.nodes[a].parent, b),
    collisions.depth(frame, contacts, a, frame.nodes[b].parent),
  )

  if not 0 < parents_depth <= tolerance { return none }
  if collisions.depth(frame, contacts, a, b) <= tolerance { return none }

  var tellers = List<Problem>()
  (ones, others) = (frame.lineage(a), frame.lineage(b))
  for i, x in ones {
    invariant every one in ones[..i] {
      every other in others { is_checked(frame, tellers, one, other, a, b, tolerance) }
    }

    spec before = tellers
    for j, y in others {
      invariant before.is_prefix_of(tellers)
      invariant every teller in tellers { rules.is_collision_around(frame, teller, a, b) }
      invariant every other in others[..j] { is_checked(frame, tellers, x, other, a, b, tolerance) }

      depth = collisions.depth(frame, contacts, x, y)
      if depth == 0 { continue }
      proof deep_holders_bury_nothing(frame, x, y, a, b, tolerance)
      if (x, y) != (a, b) and depth > tolerance { return none }
      tellers.push(collisions.problem_of(frame, x, y))
    }
  }

  fallback = Fallback {
    subject: :buried_collision,
    problem: collisions.problem_of(frame, a, b),
    tellers,
  }

  proof checked_pairs_make_a_fallback(frame, fallback, ones, others, a, b, tolerance)
  fallback
}

// There's one if a box has to be named or listed, and a shallow problem would tell of it.
fn for_box(frame: Frame, box: Size, side: Side, tolerance: Size) -> Fallback? {
  proved require box < frame.nodes.size
  claim if result is some(found) {
    rules.is_box_fallback(frame, found, box, side, tolerance)
      and rules.is_for_its_boxes(frame, found, tolerance)
  } else {
    not is_at_risk(frame, box, side, tolerance)
  }

  is_deep = spills.distance(frame, box, side) > tolerance
  if not is_deep and not is_deeply_lost(frame, box, side, tolerance) { return none }

  tellers = tellers_of(frame, box, side, tolerance)
  if are_deep(frame, tellers, side, tolerance) { return none }
  prove is_at_risk(frame, box, side, tolerance)
  best = best_of(frame, tellers, side, tolerance)
  prove rules.is_best_teller(frame, best, box, side, tolerance)
  Fallback {
    subject: :boxes([BoxSide { name: frame.nodes[box].name, side }]),
    problem: spills.problem_of(frame, best, side),
    tellers: tellers.map(outer => spills.problem_of(frame, outer, side)),
  }
}

fn are_deep(frame: Frame, boxes: [Size], side: Side, tolerance: Size) -> Bool {
  claim result == every box in boxes { rules.distance(frame, box, side) > tolerance }

  boxes.all(box => spills.distance(frame, box, side) > tolerance)
}

fn tellers_of(frame: Frame, box: Size, side: Side, tolerance: Size) -> List<Size> {
  proved require box < frame.nodes.size
  claim every outer in result { rules.tells_of(frame, outer, box, side, tolerance) }
  claim every outer in 0..=box {
    if rules.tells_of(frame, outer, box, side, tolerance) { result.has(outer) }
  }

  var tellers = List<Size>()
  line = frame.lineage(box)
  for done, outer in line {
    invariant every earlier in line[..done] {
      if rules.tells_of(frame, earlier, box, side, tolerance) { tellers.has(earlier) }
    }

    if tells_of(frame, outer, box, side, tolerance) { tellers.push(outer) }
  }

  tellers
}

// A box's own deep spill is only told of by a fault whose mending would bring it back.
fn tells_of(frame: Frame, outer: Size, box: Size, side: Side, tolerance: Size) -> Bool {
  proved require outer < frame.nodes.size and frame.holds(outer, box)
  claim result == rules.tells_of(frame, outer, box, side, tolerance)

  if not spills.names_or_lists(frame, outer, box, side) { return false }
  if outer == box or spills.distance(frame, box, side) <= tolerance { return true }
  cutters.screen_of(frame, box, side) < outer and not spills.scrolls_off(frame, outer, side)
}

// The outermost deep teller lists the others. With none, the innermost is nearest to the trouble.
fn best_of(frame: Frame, tellers: [Size], side: Side, tolerance: Size) -> Size {
  claim tellers.has(result) and every other in tellers {
    if rules.distance(frame, result, side) > tolerance {
      rules.distance(frame, other, side) <= tolerance or result <= other
    } else {
      rules.distance(frame, other, side) <= tolerance and result >= other
    }
  }

  deep = tellers.filter(outer => spills.distance(frame, outer, side) > tolerance)
  deep.min() else tellers.max() else panic("a box with a fallback has a teller")
}

// Whether a box is off its screen by more than the tolerance, and not on purpose.
fn is_deeply_lost(frame: Frame, box: Size, side: Side, tolerance: Size) -> Bool {
  proved require box < frame.nodes.size
  claim result == rules.is_deeply_lost(frame, box, side, tolerance)

  screen = cutters.screen_of(frame, box, side)
  spills.distance_from(frame.nodes[box], frame.nodes[screen], side) > tolerance
    and frame.lineage(box).all(at => at <= screen or frame.nodes[at].stays_in != :nothing)
}
