// What a list of faults has to say about the frames that were swept, in the words that the claims
// use. It covers collisions, spills and cut-offs, which are what src/rules.stet defines.
import ./faults { Fault, Problem, has_no_repeats, is_in_order }
import ./frames { Frame }
import ./geometry { Edges, Side }
import ./rules

// `frames` has one for each tested width.
pub spec fn is_report_of(faults: [Fault], frames: [Frame]) -> Bool {
  opaque

  (every fault in faults {
    if is_defined(fault.problem) { is_exact(fault, frames) and is_deserved(fault, frames) }
  })
    and (every frame in frames { misses_nothing(faults, frame) })
    and (every frame in frames {
      shows_every_overlap(faults, frame) and names_every_spill(faults, frame)
    })
    and (every frame in frames { spares_touching_boxes(faults, frame) })
    and (every frame in frames {
      names_all_that_is_lost(faults, frame) and spares_hidden_boxes(faults, frame)
    })
    and has_no_repeats(faults)
    and is_in_order(faults)
}

// Whether src/rules.stet defines this kind of problem.
pub spec fn is_defined(problem: Problem) -> Bool {
  problem is :collision(_, _) | :spill(_, _, _) | :cut_off(_, _, _)
}

// The range has only tested widths, including the worst, and agrees with every frame.
pub spec fn is_exact(fault: Fault, frames: [Frame]) -> Bool {
  fault.covers(fault.worst_width)
    and (every width in fault.from..=fault.to {
      any frame in frames { frame.width == width }
    })
    and every frame in frames { agrees_with(fault, frame) }
}

// The problem is there if the width is in the range, and isn't if the width is next to it. It's no
// worse than at the worst width, and each box that it involves is listed.
pub spec fn agrees_with(fault: Fault, frame: Frame) -> Bool {
  severity = rules.severity(frame, fault.problem)
  if frame.width == fault.from - 1 or frame.width == fault.to + 1 { return severity == 0 }
  if not fault.covers(frame.width) { return true }

  severity > 0
    and fault.is_no_worse(frame.width, severity)
    and (frame.width != fault.worst_width or severity == fault.severity)
    and every node in frame.nodes {
      if rules.is_related(frame, fault.problem, node.name) { fault.related.has(node.name) }
    }
}

// The problem isn't another's doing throughout the range, and involves each box that's listed.
pub spec fn is_deserved(fault: Fault, frames: [Frame]) -> Bool {
  (any frame in frames {
    fault.covers(frame.width) and not rules.is_echo(frame, fault.problem)
  })
    and every name in fault.related {
      any frame in frames {
        fault.covers(frame.width) and rules.is_related(frame, fault.problem, name)
      }
    }
}

// Each problem in the frame has a fault, unless another problem accounts for it.
pub spec fn misses_nothing(faults: [Fault], frame: Frame) -> Bool {
  every problem: Problem {
    if rules.severity(frame, problem) > 0 and not rules.is_echo(frame, problem) {
      any fault in faults { fault.problem == problem and fault.covers(frame.width) }
    }
  }
}

// The rest is about what would mislead a user, whichever problems are taken for another's doing.

// Each overlap that nobody asked for has a fault, for its own two boxes or for ones that hold them.
pub spec fn shows_every_overlap(faults: [Fault], frame: Frame) -> Bool {
  every a in 0..frame.nodes.size {
    every b in 0..frame.nodes.size {
      if rules.collides(frame, a, b) { shows_overlap(faults, frame, a, b) }
    }
  }
}

pub spec fn shows_overlap(faults: [Fault], frame: Frame, a: Size, b: Size) -> Bool {
  any fault in faults {
    fault.covers(frame.width)
      and fault.problem is :collision(one, other)
      and frame.position(one) is some(x)
      and frame.position(other) is some(y)
      and ((frame.holds(x, a) and frame.holds(y, b)) or (frame.holds(x, b) and frame.holds(y, a)))
  }
}

// Each box that sticks out of its container, where nobody can scroll, has a fault for that side or
// is listed under one.
pub spec fn names_every_spill(faults: [Fault], frame: Frame) -> Bool {
  every at, node in frame.nodes {
    every side: Side {
      if rules.distance(frame, at, side) > 0 { names_spill(faults, frame.width, node.name, side) }
    }
  }
}

// Nothing is cut off without a fault for that side that names it or lists it.
pub spec fn names_all_that_is_lost(faults: [Fault], frame: Frame) -> Bool {
  every at, node in frame.nodes {
    every side: Side {
      if is_lost(frame, at, side) { names_spill(faults, frame.width, node.name, side) }
    }
  }
}

// Whether a box is past a side of its nearest cutter, or of the viewport if it has none, where
// nobody can scroll, and neither it nor a holder in there stays in nothing.
pub spec fn is_lost(frame: Frame, at: Size, side: Side) -> Bool {
  node = frame.nodes.get(at) else return false
  screen = rules.screen(frame, at, side)
  node.edges.overhang(frame.nodes[screen].edges, side) > 0
    and not (side == :right and frame.nodes[screen].across == :scrolls)
    and not (side == :bottom and frame.nodes[screen].down == :scrolls)
    and every holder in screen + 1..=at {
      if frame.holds(holder, at) { frame.nodes[holder].stays_in != :nothing }
    }
}

pub spec fn names_spill(faults: [Fault], width: Int, name: Text, side: Side) -> Bool {
  any fault in faults {
    fault.covers(width)
      and fault.problem is :spill(box, _, past) | :cut_off(box, _, past)
      and past == side
      and (box == name or fault.related.has(name))
  }
}

// Two boxes that are said to collide are both there, and each starts before the other ends.
pub spec fn spares_touching_boxes(faults: [Fault], frame: Frame) -> Bool {
  every fault in faults {
    if fault.covers(frame.width) and fault.problem is :collision(one, other) {
      frame.position(one) is some(x)
        and frame.position(other) is some(y)
        and cut_into_each_other(frame.nodes[x].edges, frame.nodes[y].edges)
    }
  }
}

spec fn cut_into_each_other(a: Edges, b: Edges) -> Bool {
  a.left < b.right and b.left < a.right and a.top < b.bottom and b.top < a.bottom
}

// Two boxes that are said to collide have a pixel in common that no cutter of just one of them
// hides.
pub spec fn spares_hidden_boxes(faults: [Fault], frame: Frame) -> Bool {
  every fault in faults {
    if fault.covers(frame.width) and fault.problem is :collision(one, other) {
      frame.position(one) is some(a)
        and frame.position(other) is some(b)
        and are_seen_to_meet(frame, a, b)
    }
  }
}

pub spec fn are_seen_to_meet(frame: Frame, a: Size, b: Size) -> Bool {
  any x: Int, y: Int {
    rules.shows_pixel(frame, a, b, x, y) and rules.shows_pixel(frame, b, a, x, y)
  }
}
