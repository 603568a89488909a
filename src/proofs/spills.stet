part of spills

spec fn are_spills(frame: Frame, findings: [Finding], tolerance: Size) -> Bool {
  every finding in findings {
    finding.problem is :spill(_, _, _) | :cut_off(_, _, _)
      and rules.is_as_seen(frame, finding.problem, finding.sighting, tolerance)
  }
}

spec fn is_noted(frame: Frame, findings: [Finding], at: Size, side: Side) -> Bool {
  around = rules.container(frame, at, side) else return true
  rules.distance(frame, at, side) == 0 or any finding in findings {
    finding.problem == rules.sticking_out(frame.nodes[at], frame.nodes[around], side)
  }
}

// Whether `echoes` has just the boxes that stay in the viewport, and that the faults of those
// before `end` account for on one side.
spec fn has_echoes_up_to(frame: Frame, echoes: Set<(Size, Side)>, end: Size, side: Side) -> Bool {
  every inner, node in frame.nodes {
    echoes.has((inner, side))
      == (node.stays_in == :viewport and any outer in 0..end {
        rules.carries(frame, outer, inner, side)
          and rules.screen(frame, inner, side) < outer
          and not rules.is_carried(frame, outer, side)
          and not rules.scrolls_off(frame, outer, side)
      })
  }
}

spec fn sticks_out_of(frame: Frame, at: Size, container: Node, side: Side) -> Bool {
  rules.container(frame, at, side) is some(around)
    and identical(container, frame.nodes[around])
    and rules.distance(frame, at, side) > 0
}

spec fn are_all_carried(frame: Frame, at: Size, side: Side, carried: [Size]) -> Bool {
  (every inner in carried { rules.carries(frame, at, inner, side) })
    and every inner in 0..frame.nodes.size {
      if rules.carries(frame, at, inner, side) { carried.has(inner) }
    }
}

proof fn echoes_are_carried(frame: Frame, echoes: Set<(Size, Side)>, at: Size, side: Side) {
  require has_echoes_up_to(frame, echoes, at, side) and rules.distance(frame, at, side) > 0
  claim echoes.has((at, side)) == rules.is_carried(frame, at, side)

  prove every outer in 0..at {
    if rules.carries(frame, outer, at, side) and rules.screen(frame, at, side) < outer {
      frame.nodes[at].stays_in == :viewport
    }
  } by {
    rules.carrying_in_one_screen(frame, outer, at, side)
  }
}
