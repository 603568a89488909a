part of fallbacks

pub spec fn are_all_fallbacks(frame: Frame, found: [Fallback], tolerance: Size) -> Bool {
  opaque

  are_real(frame, found, tolerance)
    and has_pairs(frame, found, tolerance)
    and every side: Side { has_boxes(frame, found, frame.nodes.size, side, tolerance) }
}

spec fn are_real(frame: Frame, found: [Fallback], tolerance: Size) -> Bool {
  every fallback in found { rules.is_fallback(frame, fallback, tolerance) }
}

spec fn has_pairs(frame: Frame, found: [Fallback], tolerance: Size) -> Bool {
  every b in 0..frame.nodes.size {
    every a in 0..b { has_pair(frame, found, a, b, tolerance) }
  }
}

spec fn has_pair(frame: Frame, found: [Fallback], a: Size, b: Size, tolerance: Size) -> Bool {
  not rules.is_buried(frame, a, b, tolerance)
    or any fallback in found { rules.is_pair_fallback(frame, fallback, a, b, tolerance) }
}

spec fn has_boxes(frame: Frame, found: [Fallback], end: Size, side: Side, tolerance: Size) -> Bool {
  every box in 1..end {
    if is_at_risk(frame, box, side, tolerance) {
      any fallback in found { rules.is_box_fallback(frame, fallback, box, side, tolerance) }
    }
  }
}

spec fn is_at_risk(frame: Frame, box: Size, side: Side, tolerance: Size) -> Bool {
  rules.must_be_told(frame, box, side, tolerance)
    and rules.has_shallow_teller(frame, box, side, tolerance)
}

// Whether any collision of `x` and `y` is among the tellers, and doesn't spare `a` and `b` a
// fallback.
spec fn is_checked(
  frame: Frame,
  tellers: [Problem],
  x: Size,
  y: Size,
  a: Size,
  b: Size,
  tolerance: Size,
) -> Bool {
  not rules.collides(frame, x, y)
    or (tellers.has(rules.collision_of(frame.nodes[x], frame.nodes[y]))
      and ((x, y) == (a, b) or rules.collision_depth(frame, x, y) <= tolerance))
}

// Whether each shallow problem in the frame is among the findings of its kind, and is marked so.
pub spec fn has_shallow_ones(
  frame: Frame,
  collided: [Finding],
  spilled: [Finding],
  tolerance: Size,
) -> Bool {
  opaque

  every problem: Problem {
    if 0 < rules.depth(frame, problem) <= tolerance {
      if problem is :collision(_, _) {
        any finding in collided { finding.problem == problem and finding.sighting.is_shallow }
      } else {
        any finding in spilled { finding.problem == problem and finding.sighting.is_shallow }
      }
    }
  }
}

proof fn a_buried_pair_is_noticed(
  frame: Frame,
  collided: [Finding],
  spilled: [Finding],
  tolerance: Size,
) {
  require has_shallow_ones(frame, collided, spilled, tolerance)
  claim every a: Size, b: Size {
    if rules.is_buried(frame, a, b, tolerance) {
      any finding in collided { finding.sighting.is_shallow }
    }
  } by {
    (one, other) = (frame.nodes[a], frame.nodes[b])
    (x, y) = if rules.collides(frame, one.parent, b) { (one.parent, b) } else { (a, other.parent) }
    prove rules.collide_around(frame, x, y, a, b) and (x, y) != (a, b)
    prove rules.collision_depth(frame, x, y) <= tolerance
    rules.a_collision_is_a_problem(frame, x, y)
  }
}

proof fn a_shallow_teller_is_noticed(
  frame: Frame,
  collided: [Finding],
  spilled: [Finding],
  side: Side,
  tolerance: Size,
) {
  require has_shallow_ones(frame, collided, spilled, tolerance)
  claim every box: Size {
    if rules.has_shallow_teller(frame, box, side, tolerance) {
      any finding in spilled { is_shallow_on(finding, side) }
    }
  }

  prove every outer: Size {
    if 0 < rules.distance(frame, outer, side) <= tolerance {
      any finding in spilled { is_shallow_on(finding, side) }
    }
  } by {
    rules.a_spill_is_a_problem(frame, outer, side)
  }
}

proof fn deep_holders_bury_nothing(
  frame: Frame,
  x: Size,
  y: Size,
  a: Size,
  b: Size,
  tolerance: Size,
) {
  require x < frame.nodes.size and y < frame.nodes.size and frame.holds(x, a) and frame.holds(y, b)
  claim if (x, y) != (a, b) and rules.collision_depth(frame, x, y) > tolerance {
    not rules.is_buried(frame, a, b, tolerance)
  }
}

proof fn checked_pairs_make_a_fallback(
  frame: Frame,
  fallback: Fallback,
  ones: [Size],
  others: [Size],
  a: Size,
  b: Size,
  tolerance: Size,
) {
  require frame.is_line_from(ones, a, 0) and frame.is_line_from(others, b, 0)
  require rules.collision_depth(frame, a, b) > tolerance
  require rules.collides(frame, frame.nodes[a].parent, b)
    or rules.collides(frame, a, frame.nodes[b].parent)
  require every teller in fallback.tellers { rules.is_collision_around(frame, teller, a, b) }
  require every x in ones {
    every y in others { is_checked(frame, fallback.tellers, x, y, a, b, tolerance) }
  }

  require fallback.subject is :buried_collision
  require fallback.problem == rules.collision_of(frame.nodes[a], frame.nodes[b])
  claim rules.is_pair_fallback(frame, fallback, a, b, tolerance)

  prove every x in 0..=a {
    every y in 0..=b {
      if rules.collide_around(frame, x, y, a, b) {
        is_checked(frame, fallback.tellers, x, y, a, b, tolerance)
      }
    }
  } by {
    prove ones.has(x) and others.has(y)
  }

  prove rules.is_buried(frame, a, b, tolerance)
}

proof fn a_fallback_can_be_shared(
  frame: Frame,
  one: Fallback,
  other: Fallback,
  both: Fallback,
  tolerance: Size,
) {
  require rules.is_for_its_boxes(frame, one, tolerance)
    and rules.is_for_its_boxes(frame, other, tolerance)
  require both.problem == one.problem and both.problem == other.problem
  require both.tellers == one.tellers and both.tellers == other.tellers
  require one.subject is :boxes(first)
    and other.subject is :boxes(second)
    and both.subject is :boxes(all)
    and all == first + second
  claim rules.is_for_its_boxes(frame, both, tolerance)
  claim every box: Size, side: Side {
    if rules.is_box_fallback(frame, one, box, side, tolerance)
        or rules.is_box_fallback(frame, other, box, side, tolerance) {
      rules.is_box_fallback(frame, both, box, side, tolerance)
    }
  }
}
