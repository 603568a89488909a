part of sweeps

proof fn the_log_gives_a_report(log: FaultLog, frames: [Frame], found: [Fault]) {
  require is_log_of(log, frames)
  require every fault in found { log.bears_out(fault) }
  require every problem: Problem, width: Int {
    if reports.is_defined(problem)
        and log.seen(problem, width) is some(sighting)
        and not sighting.is_echo {
      any fault in found { fault.problem == problem and fault.covers(width) }
    }
  }

  require faults.has_no_repeats(found) and faults.is_in_order(found)
  claim reports.is_report_of(found, frames)

  prove every fault in found {
    if reports.is_defined(fault.problem) {
      reports.is_exact(fault, frames) and reports.is_deserved(fault, frames)
    }
  } by {
    what_is_borne_out_is_true(log, frames, fault)
  }

  prove every frame in frames { reports.misses_nothing(found, frame) }

  prove every frame in frames { reports.shows_every_overlap(found, frame) } by {
    every_overlap_is_shown(found, frame)
  }

  prove every frame in frames {
    reports.names_every_spill(found, frame) and reports.spares_touching_boxes(found, frame)
  } by {
    every_spill_is_named(found, frame)
    touching_boxes_are_spared(found, frame)
  }

  prove every frame in frames {
    reports.names_all_that_is_lost(found, frame) and reports.spares_hidden_boxes(found, frame)
  } by {
    all_that_is_lost_is_named(found, frame)
    hidden_boxes_are_spared(found, frame)
  }
}

proof fn what_is_borne_out_is_true(log: FaultLog, frames: [Frame], fault: Fault) {
  require is_log_of(log, frames) and log.bears_out(fault) and reports.is_defined(fault.problem)
  claim reports.is_exact(fault, frames) and reports.is_deserved(fault, frames)

  prove log.seen(fault.problem, fault.from) is not none
    and log.seen(fault.problem, fault.to) is not none

  first = frames[0].width
  prove every width in fault.from..=fault.to {
    frames[width - first].width == width
      and log.seen(fault.problem, width) is some(sighting)
      and rules.is_as_seen(frames[width - first], fault.problem, sighting)
  }
}

proof fn every_overlap_is_shown(found: [Fault], frame: Frame) {
  require reports.misses_nothing(found, frame)
  claim reports.shows_every_overlap(found, frame)

  prove every a in 0..frame.nodes.size {
    every b in 0..frame.nodes.size {
      if rules.collides(frame, a, b) { reports.shows_overlap(found, frame, a, b) }
    }
  } by {
    an_overlap_is_shown(found, frame, a, b)
  }
}

// Going up from an echo to the pair that accounts for it has to end at a pair that isn't one.
proof fn an_overlap_is_shown(found: [Fault], frame: Frame, a: Size, b: Size) {
  require reports.misses_nothing(found, frame) and rules.collides(frame, a, b)
  decreases a + b
  claim reports.shows_overlap(found, frame, a, b)

  (one, other) = (frame.nodes[a], frame.nodes[b])
  if rules.collides(frame, one.parent, b) {
    an_overlap_is_shown(found, frame, one.parent, b)
  } else if rules.collides(frame, a, other.parent) {
    an_overlap_is_shown(found, frame, a, other.parent)
  } else {
    problem = if one.name < other.name {
      Problem.collision(one.name, other.name)
    } else {
      Problem.collision(other.name, one.name)
    }

    prove rules.severity(frame, problem) > 0 and not rules.is_echo(frame, problem)
  }
}

spec fn all_agree_with(found: [Fault], frame: Frame) -> Bool {
  every fault in found {
    if reports.is_defined(fault.problem) { reports.agrees_with(fault, frame) }
  }
}

proof fn every_spill_is_named(found: [Fault], frame: Frame) {
  require reports.misses_nothing(found, frame)
  require all_agree_with(found, frame)
  claim reports.names_every_spill(found, frame)

  prove every at, node in frame.nodes {
    every side: Side {
      if rules.distance(frame, at, side) > 0 {
        reports.names_spill(found, frame.width, node.name, side)
      }
    }
  } by {
    // The fault is that of the holder that carries the box, or else the box's own.
    outer = range_list(0, at).first_where(
      holder => rules.carries(frame, holder, at, side) and not rules.is_carried(frame, holder, side)
    ) else at
    if rules.container(frame, outer, side) is some(around) {
      problem = rules.sticking_out(frame.nodes[outer], frame.nodes[around], side)
      prove rules.severity(frame, problem) > 0 and not rules.is_echo(frame, problem)
      prove outer == at or rules.is_related(frame, problem, node.name)
    }
  }
}

proof fn touching_boxes_are_spared(found: [Fault], frame: Frame) {
  require all_agree_with(found, frame)
  claim reports.spares_touching_boxes(found, frame)
}

proof fn all_that_is_lost_is_named(found: [Fault], frame: Frame) {
  require reports.misses_nothing(found, frame) and all_agree_with(found, frame)
  require reports.names_every_spill(found, frame)
  claim reports.names_all_that_is_lost(found, frame)

  prove every at, node in frame.nodes {
    every side: Side {
      if reports.is_lost(frame, at, side) and rules.distance(frame, at, side) == 0 {
        reports.names_spill(found, frame.width, node.name, side)
      }
    }
  } by {
    a_lost_box_is_listed(found, frame, at, at, side)
  }
}

// Going up through holders that reach as far out as the box has to end at one whose fault lists it.
proof fn a_lost_box_is_listed(found: [Fault], frame: Frame, box: Size, outer: Size, side: Side) {
  require reports.misses_nothing(found, frame) and all_agree_with(found, frame)
  require reports.is_lost(frame, box, side) and rules.distance(frame, box, side) == 0
  require reaches_as_far(frame, outer, box, side)
  decreases outer
  claim reports.names_spill(found, frame.width, frame.nodes[box].name, side)

  if range_list(0, outer).first_where(at => reaches_as_far(frame, at, box, side)) is some(next) {
    a_lost_box_is_listed(found, frame, box, next, side)
  } else {
    the_outermost_carries(frame, box, outer, side)
    if rules.container(frame, outer, side) is some(around) {
      problem = rules.sticking_out(frame.nodes[outer], frame.nodes[around], side)
      prove rules.is_related(frame, problem, frame.nodes[box].name)
    }
  }
}

proof fn the_outermost_carries(frame: Frame, box: Size, outer: Size, side: Side) {
  require reports.is_lost(frame, box, side) and rules.distance(frame, box, side) == 0
  require reaches_as_far(frame, outer, box, side)
  require every at in 0..outer { not reaches_as_far(frame, at, box, side) }
  claim rules.carries(frame, outer, box, side) and not rules.is_carried(frame, outer, side)

  // Its container is the screen or a holder that doesn't reach as far, so it sticks out.
  prove rules.distance(frame, outer, side) > 0

  rules.carrying_in_one_screen(frame, outer, box, side)
  prove every at in 0..outer {
    if rules.carries(frame, at, outer, side) and rules.screen(frame, outer, side) < at {
      reaches_as_far(frame, at, box, side)
    }
  } by {
    rules.carrying_in_one_screen(frame, at, outer, side)
  }
}

// Whether `outer` holds a box, is inside the same screen, and goes at least as far out.
spec fn reaches_as_far(frame: Frame, outer: Size, box: Size, side: Side) -> Bool {
  rules.screen(frame, box, side) < outer <= box < frame.nodes.size
    and frame.holds(outer, box)
    and rules.reach(frame.nodes[outer].edges, side) >= rules.reach(frame.nodes[box].edges, side)
}

proof fn hidden_boxes_are_spared(found: [Fault], frame: Frame) {
  require all_agree_with(found, frame)
  claim reports.spares_hidden_boxes(found, frame)

  prove every a in 0..frame.nodes.size {
    every b in 0..frame.nodes.size {
      if rules.share_a_pixel(frame, a, b) { reports.are_seen_to_meet(frame, a, b) }
    }
  } by {
    common = rules.remnant(frame, a, b).intersection(rules.remnant(frame, b, a))
    rules.a_remnant_is_what_shows(frame, a, b, common.left, common.top)

    // The same pixel shows in the other box.
    rules.a_remnant_is_what_shows(frame, b, a, common.left, common.top)
  }
}
