part of sweeps

proof fn the_log_gives_a_report(
  log: FindingLog,
  noted: FallbackLog,
  frames: [Frame],
  found: [Fault],
  tolerance: Size,
) {
  require is_log_of(log, frames, tolerance) and has_fallbacks_of(noted, frames, tolerance)
  require every fault in found { log.bears_out(fault) }
  require every fault in found {
    log.stands(fault.problem, fault.from)
      or any width in fault.from..=fault.to { selection.needs(log, noted, fault.problem, width) }
  }

  require keeps_enough(log, noted, found) and selection.has_no_noise(log, noted, found)
  require faults.has_no_repeats(found) and faults.is_in_order(found)
  claim reports.is_report_of(found, frames, tolerance)

  prove every fault in found {
    if reports.is_defined(fault.problem) {
      reports.is_exact(fault, frames) and reports.is_deserved(fault, frames, tolerance)
    }
  } by {
    if log.stands(fault.problem, fault.from) {
      // What stands in the log stands in the frames.
      the_log_knows_what_stands(log, frames, fault.problem, fault.from, tolerance)
      what_is_borne_out_is_true(log, frames, fault, tolerance)
    } else {
      what_the_log_needs_is_needed(log, noted, frames, fault, tolerance)

      // A fallback's range is as exact as any other.
      what_is_borne_out_is_true(log, frames, fault, tolerance)
    }
  }

  prove every fault in found {
    if reports.is_defined(fault.problem) { reports.matters(fault, found, frames, tolerance) }
  } by {
    what_is_no_noise_matters(log, noted, frames, found, fault, tolerance)
  }

  // A fault that's reported with no tolerance, and isn't slight, is still reported.
  prove every problem: Problem, width: Int {
    if reports.stands(frames, problem, width, tolerance) { has_fault(found, problem, width) }
  } by {
    the_log_knows_what_stands(log, frames, problem, width, tolerance)
  }

  prove every frame in frames {
    reports.misses_nothing(found, frame, tolerance)
      and reports.shows_every_overlap(found, frame, tolerance)
      and reports.names_every_spill(found, frame, tolerance)
      and reports.names_all_that_is_lost(found, frame, tolerance)
  } by {
    a_frame_is_heeded(log, noted, found, frame, tolerance)
    every_overlap_is_shown(found, frame, noted.at(frame.width), tolerance)
    every_spill_is_named(found, frame, noted.at(frame.width), tolerance)
  }

  prove every frame in frames {
    reports.spares_touching_boxes(found, frame) and reports.spares_hidden_boxes(found, frame)
  } by {
    hidden_boxes_are_spared(found, frame)
  }
}

spec fn keeps_enough(log: FindingLog, noted: FallbackLog, found: [Fault]) -> Bool {
  selection.meets_all(log, noted, found) and every problem: Problem, width: Int {
    if log.stands(problem, width) { has_fault(found, problem, width) }
  }
}

proof fn what_is_borne_out_is_true(
  log: FindingLog,
  frames: [Frame],
  fault: Fault,
  tolerance: Size,
) {
  require is_log_of(log, frames, tolerance)
    and log.bears_out(fault)
    and reports.is_defined(fault.problem)
  require reports.stands(frames, fault.problem, fault.from, tolerance)
    or reports.is_needed(fault, frames, tolerance)
  claim reports.is_exact(fault, frames) and reports.is_deserved(fault, frames, tolerance)

  prove log.seen(fault.problem, fault.from) is not none
    and log.seen(fault.problem, fault.to) is not none

  first = frames[0].width
  prove every width in fault.from..=fault.to {
    frames[width - first].width == width
      and log.seen(fault.problem, width) is some(sighting)
      and rules.is_as_seen(frames[width - first], fault.problem, sighting, tolerance)
  }
}

proof fn the_log_knows_what_stands(
  log: FindingLog,
  frames: [Frame],
  problem: Problem,
  width: Int,
  tolerance: Size,
) {
  require is_log_of(log, frames, tolerance)
  claim reports.stands(frames, problem, width, tolerance)
    == (reports.is_defined(problem) and log.stands(problem, width))

  prove every from: Int, to: Int {
    if from <= width <= to and reports.stands_over(frames, problem, from, to, tolerance) {
      reports.is_defined(problem) and log.stands(problem, width)
    }
  } by {
    prove reports.is_defined(problem)
    prove log.stands_over(problem, from, to)
    findings.what_was_seen_makes_a_run_stand(log, problem, from, to, width)
  }

  prove every from: Int, to: Int {
    if reports.is_defined(problem) and log.stands_over(problem, from, to) {
      reports.stands_over(frames, problem, from, to, tolerance)
    }
  } by {
    prove log.seen(problem, from) is not none and log.seen(problem, to) is not none
    first = frames[0].width
    prove every each in from..=to {
      frames[each - first].width == each
        and log.seen(problem, each) is some(sighting)
        and rules.is_as_seen(frames[each - first], problem, sighting, tolerance)
    }
  }

  if log.stands(problem, width) { findings.a_run_stands_by_what_was_seen(log, problem, width) }
}

proof fn what_the_log_needs_is_needed(
  log: FindingLog,
  noted: FallbackLog,
  frames: [Frame],
  fault: Fault,
  tolerance: Size,
) {
  require is_log_of(log, frames, tolerance) and has_fallbacks_of(noted, frames, tolerance)
  require any width in fault.from..=fault.to { selection.needs(log, noted, fault.problem, width) }
  claim reports.is_needed(fault, frames, tolerance)

  prove every width in fault.from..=fault.to {
    if selection.needs(log, noted, fault.problem, width) {
      reports.is_needed(fault, frames, tolerance)
    }
  } by {
    frame = frames[width - frames[0].width]
    prove every teller: Problem {
      if reports.stands(frames, teller, width, tolerance) { log.stands(teller, width) }
    } by {
      the_log_knows_what_stands(log, frames, teller, width, tolerance)
    }

    prove every fallback in noted.at(width) {
      rules.is_fallback(frame, fallback, tolerance) and tolerance > 0
    } by {
      a_fallback_matters(frame, fallback, tolerance)
    }
  }
}

proof fn the_log_knows_what_is_slight(
  log: FindingLog,
  frames: [Frame],
  fault: Fault,
  tolerance: Size,
) {
  require is_log_of(log, frames, tolerance)
    and log.bears_out(fault)
    and reports.is_defined(fault.problem)
  claim log.is_slight(fault) == reports.is_slight(fault, frames, tolerance)

  prove log.seen(fault.problem, fault.from) is not none
    and log.seen(fault.problem, fault.to) is not none

  first = frames[0].width
  prove every width in fault.from..=fault.to {
    frames[width - first].width == width
      and log.seen(fault.problem, width) is some(sighting)
      and sighting.is_shallow == (rules.depth(frames[width - first], fault.problem) <= tolerance)
  }
}

proof fn what_is_no_noise_matters(
  log: FindingLog,
  noted: FallbackLog,
  frames: [Frame],
  found: [Fault],
  fault: Fault,
  tolerance: Size,
) {
  require is_log_of(log, frames, tolerance) and has_fallbacks_of(noted, frames, tolerance)
  require selection.has_no_noise(log, noted, found) and found.has(fault)
  require every other in found { log.bears_out(other) }
  require reports.is_defined(fault.problem)
  claim reports.matters(fault, found, frames, tolerance)

  prove every other in found {
    if reports.is_defined(other.problem) {
      log.is_slight(other) == reports.is_slight(other, frames, tolerance)
    }
  } by {
    the_log_knows_what_is_slight(log, frames, other, tolerance)
  }

  prove every width in fault.from..=fault.to {
    every fallback in noted.at(width) {
      if fallback.problem == fault.problem
          and selection.leaves_unlisted(log, found, fallback.subject, width)
          and reports.is_slight(fault, frames, tolerance) {
        reports.matters(fault, found, frames, tolerance)
      }
    }
  } by {
    frame = frames[width - frames[0].width]
    prove frame.width == width and rules.depth(frame, fault.problem) <= tolerance
    a_fallback_matters(frame, fallback, tolerance)
    prove fallback.subject is :boxes(boxes) and any box in boxes {
      reports.tells_of_a_loss(frame, fault.problem, box.name, box.side, tolerance)
        and every other in found {
          if other.lists(box.name, box.side, width) { reports.is_slight(other, frames, tolerance) }
        }
    }
  }
}

proof fn a_fallback_matters(frame: Frame, fallback: Fallback, tolerance: Size) {
  spec is_there = tolerance > 0 and rules.severity(frame, fallback.problem) > 0
  spec is_deep = rules.depth(frame, fallback.problem) > tolerance

  require rules.is_fallback(frame, fallback, tolerance)

  claim is_there
  claim is_deep
    or (fallback.subject is :boxes(boxes) and not boxes.is_empty() and every box in boxes {
      reports.tells_of_a_loss(frame, fallback.problem, box.name, box.side, tolerance)
    })

  if fallback.subject is :boxes(boxes) {
    prove rules.is_for_its_boxes(frame, fallback, tolerance) and not boxes.is_empty()
    prove every box in boxes {
      is_there
        and (is_deep
          or reports.tells_of_a_loss(frame, fallback.problem, box.name, box.side, tolerance))
    } by {
      if frame.position(box.name) is some(at) {
        a_box_fallback_matters(frame, fallback, at, box.side, tolerance)
      }
    }
  } else {
    prove every a: Size, b: Size {
      if rules.is_pair_fallback(frame, fallback, a, b, tolerance) { is_there and is_deep }
    } by {
      prove rules.is_buried(frame, a, b, tolerance)
      rules.a_collision_is_a_problem(frame, a, b)
      prove tolerance > 0
    }
  }
}

proof fn a_box_fallback_matters(
  frame: Frame,
  fallback: Fallback,
  box: Size,
  side: Side,
  tolerance: Size,
) {
  require box < frame.nodes.size and rules.is_box_fallback(frame, fallback, box, side, tolerance)

  spec does_matter = tolerance > 0
    and rules.severity(frame, fallback.problem) > 0
    and (rules.depth(frame, fallback.problem) > tolerance
      or reports.tells_of_a_loss(frame, fallback.problem, frame.nodes[box].name, side, tolerance))
  claim does_matter

  // A box that sticks out is one of its own tellers.
  prove if rules.distance(frame, box, side) > 0 { rules.tells_of(frame, box, box, side, tolerance) }

  // If even the best teller is shallow, then so is the box, which must be deeply lost instead.
  prove every best in 0..=box {
    if rules.is_best_teller(frame, best, box, side, tolerance)
        and rules.spill_of(frame, best, side) == fallback.problem {
      does_matter
    }
  } by {
    // The best teller's problem is really there, and names or lists the box.
    rules.a_spill_is_a_problem(frame, best, side)
    prove best == box or rules.is_related(frame, fallback.problem, frame.nodes[box].name)
  }
}

// Whether the faults have each deep problem that isn't an echo, and meet each of a frame's
// fallbacks.
spec fn heeds(found: [Fault], frame: Frame, noted: [Fallback], tolerance: Size) -> Bool {
  reports.misses_nothing(found, frame, tolerance)
    and fallbacks.are_all_fallbacks(frame, noted, tolerance)
    and every fallback in noted {
      has_fault(found, fallback.problem, frame.width)
        or selection.list_all(found, fallback.subject, frame.width)
        or any teller in fallback.tellers { has_fault(found, teller, frame.width) }
    }
}

proof fn a_frame_is_heeded(
  log: FindingLog,
  noted: FallbackLog,
  found: [Fault],
  frame: Frame,
  tolerance: Size,
) {
  require has_logged(log, frame, tolerance) and keeps_enough(log, noted, found)
  require fallbacks.are_all_fallbacks(frame, noted.at(frame.width), tolerance)
  claim heeds(found, frame, noted.at(frame.width), tolerance)

  prove every problem: Problem {
    if rules.depth(frame, problem) > tolerance and not rules.is_echo(frame, problem) {
      log.stands(problem, frame.width)
    }
  } by {
    prove log.seen(problem, frame.width) is some(sighting)
      and not sighting.is_echo
      and not sighting.is_shallow
    findings.what_was_seen_makes_a_run_stand(log, problem, frame.width, frame.width, frame.width)
  }

  prove every fallback in noted.at(frame.width) {
    has_fault(found, fallback.problem, frame.width)
      or selection.list_all(found, fallback.subject, frame.width)
      or any teller in fallback.tellers { log.stands(teller, frame.width) }
  } by {
    a_fallback_matters(frame, fallback, tolerance)
    prove log.seen(fallback.problem, frame.width) is not none
  }
}

proof fn every_overlap_is_shown(found: [Fault], frame: Frame, noted: [Fallback], tolerance: Size) {
  require heeds(found, frame, noted, tolerance)
  claim reports.shows_every_overlap(found, frame, tolerance)

  prove every a in 0..frame.nodes.size {
    every b in 0..frame.nodes.size {
      if rules.collision_depth(frame, a, b) > tolerance {
        reports.shows_overlap(found, frame, a, b)
      }
    }
  } by {
    an_overlap_is_shown(found, frame, noted, min(a, b), max(a, b), tolerance)
  }
}

// Going up through deep collisions has to end at one that's no echo, or that has a fallback.
proof fn an_overlap_is_shown(
  found: [Fault],
  frame: Frame,
  noted: [Fallback],
  a: Size,
  b: Size,
  tolerance: Size,
) {
  require heeds(found, frame, noted, tolerance)
  require a < b and rules.collision_depth(frame, a, b) > tolerance
  decreases a + b
  claim reports.shows_overlap(found, frame, a, b)

  rules.a_collision_is_a_problem(frame, a, b)
  if rules.is_buried(frame, a, b, tolerance) {
    prove any fallback in noted { rules.is_pair_fallback(frame, fallback, a, b, tolerance) }
    prove every fallback in noted {
      if rules.is_pair_fallback(frame, fallback, a, b, tolerance) {
        reports.shows_overlap(found, frame, a, b)
      }
    }
  } else if rules.is_echo(frame, rules.collision_of(frame.nodes[a], frame.nodes[b])) {
    prove every x in 0..=a {
      every y in 0..=b {
        if rules.collide_around(frame, x, y, a, b)
            and (x, y) != (a, b)
            and rules.collision_depth(frame, x, y) > tolerance {
          reports.shows_overlap(found, frame, a, b)
        }
      }
    } by {
      an_overlap_is_shown(found, frame, noted, x, y, tolerance)
    }

    unfold rules.is_buried(frame, a, b, tolerance)
  }
}

spec fn all_agree_with(found: [Fault], frame: Frame) -> Bool {
  every fault in found {
    if reports.is_defined(fault.problem) { reports.agrees_with(fault, frame) }
  }
}

proof fn every_spill_is_named(found: [Fault], frame: Frame, noted: [Fallback], tolerance: Size) {
  require heeds(found, frame, noted, tolerance) and all_agree_with(found, frame)
  claim reports.names_every_spill(found, frame, tolerance)
  claim reports.names_all_that_is_lost(found, frame, tolerance)

  prove every at, node in frame.nodes {
    every side: Side {
      if rules.distance(frame, at, side) > 0 or rules.is_lost(frame, at, side) {
        reports.names_spill(found, frame.width, node.name, side)
          or (rules.has_shallow_teller(frame, at, side, tolerance)
            and not rules.must_be_told(frame, at, side, tolerance))
      }
    }
  } by {
    if rules.distance(frame, at, side) > 0 {
      // The cause is the holder that carries the box, or else the box itself.
      a_spill_has_a_cause(frame, at, side, tolerance)
    } else {
      a_lost_box_has_a_cause(frame, at, at, side, tolerance)
    }

    a_box_is_named(found, frame, noted, at, side, tolerance)
  }
}

// Whether a problem that's no echo tells of a box.
spec fn has_cause(frame: Frame, box: Size, side: Side, tolerance: Size) -> Bool {
  any outer in 0..=box {
    rules.tells_of(frame, outer, box, side, tolerance) and not rules.is_carried(frame, outer, side)
  }
}

// If the cause is deep, it has a fault. If not, a box that must be told of has a fallback.
proof fn a_box_is_named(
  found: [Fault],
  frame: Frame,
  noted: [Fallback],
  box: Size,
  side: Side,
  tolerance: Size,
) {
  require heeds(found, frame, noted, tolerance) and all_agree_with(found, frame)
  require box < frame.nodes.size and has_cause(frame, box, side, tolerance)

  spec is_named = reports.names_spill(found, frame.width, frame.nodes[box].name, side)
  claim is_named
    or (rules.has_shallow_teller(frame, box, side, tolerance)
      and not rules.must_be_told(frame, box, side, tolerance))

  prove every outer in 0..=box {
    if rules.tells_of(frame, outer, box, side, tolerance) and not is_named {
      rules.spill_of(frame, outer, side) is some(problem)
        and not has_fault(found, problem, frame.width)
        and (rules.is_carried(frame, outer, side)
          or rules.distance(frame, outer, side) <= tolerance)
    }
  } by {
    rules.a_spill_is_a_problem(frame, outer, side)
  }

  if rules.has_shallow_teller(frame, box, side, tolerance)
      and rules.must_be_told(frame, box, side, tolerance) {
    prove any fallback in noted { rules.is_box_fallback(frame, fallback, box, side, tolerance) }
    prove every fallback in noted {
      if rules.is_box_fallback(frame, fallback, box, side, tolerance) { is_named }
    }
  }
}

proof fn a_spill_has_a_cause(frame: Frame, box: Size, side: Side, tolerance: Size) {
  require rules.distance(frame, box, side) > 0
  claim has_cause(frame, box, side, tolerance)
}

// Going up through holders that reach as far out as the box has to end at one that carries it.
proof fn a_lost_box_has_a_cause(frame: Frame, box: Size, outer: Size, side: Side, tolerance: Size) {
  require rules.is_lost(frame, box, side) and rules.distance(frame, box, side) == 0
  require reaches_as_far(frame, outer, box, side)
  decreases outer
  claim has_cause(frame, box, side, tolerance)

  if range_list(0, outer).first_where(at => reaches_as_far(frame, at, box, side)) is some(next) {
    a_lost_box_has_a_cause(frame, box, next, side, tolerance)
  } else {
    the_outermost_carries(frame, box, outer, side)
  }
}

proof fn the_outermost_carries(frame: Frame, box: Size, outer: Size, side: Side) {
  require rules.is_lost(frame, box, side) and rules.distance(frame, box, side) == 0
  require reaches_as_far(frame, outer, box, side)
  require every at in 0..outer { not reaches_as_far(frame, at, box, side) }
  claim rules.carries(frame, outer, box, side) and not rules.is_carried(frame, outer, side)

  // Its container is the screen or a holder that doesn't reach as far, so it sticks out.
  prove rules.distance(frame, outer, side) > 0

  rules.carrying_in_one_screen(frame, outer, box, side)
  prove every at in 0..outer {
    if rules.carries(frame, at, outer, side) and rules.screen(frame, outer, side) < at {
      reaches_as_far(frame, at, box, side)
    }
  } by {
    rules.carrying_in_one_screen(frame, at, outer, side)
  }
}

// Whether `outer` holds a box, is inside the same screen, and goes at least as far out.
spec fn reaches_as_far(frame: Frame, outer: Size, box: Size, side: Side) -> Bool {
  rules.screen(frame, box, side) < outer <= box < frame.nodes.size
    and frame.holds(outer, box)
    and rules.reach(frame.nodes[outer].edges, side) >= rules.reach(frame.nodes[box].edges, side)
}

proof fn hidden_boxes_are_spared(found: [Fault], frame: Frame) {
  require all_agree_with(found, frame)
  claim reports.spares_hidden_boxes(found, frame)

  prove every a in 0..frame.nodes.size {
    every b in 0..frame.nodes.size {
      if rules.share_a_pixel(frame, a, b) { reports.are_seen_to_meet(frame, a, b) }
    }
  } by {
    common = rules.remnant(frame, a, b).intersection(rules.remnant(frame, b, a))
    rules.a_remnant_is_what_shows(frame, a, b, common.left, common.top)

    // The same pixel shows in the other box.
    rules.a_remnant_is_what_shows(frame, b, a, common.left, common.top)
  }
}
