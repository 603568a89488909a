// What a list of faults has to say about the frames that were swept, in the words that the claims
// use. It covers collisions and spills, which are the problems that src/rules.stet defines.
import ./faults { Fault, Problem, has_no_repeats, is_in_order }
import ./frames { Frame }
import ./rules

// `frames` has one for each tested width.
pub spec fn is_report_of(faults: [Fault], frames: [Frame]) -> Bool {
  opaque

  (every fault in faults {
    if is_collision_or_spill(fault.problem) {
      is_exact(fault, frames) and is_deserved(fault, frames)
    }
  })
    and (every frame in frames { misses_nothing(faults, frame) })
    and has_no_repeats(faults)
    and is_in_order(faults)
}

pub spec fn is_collision_or_spill(problem: Problem) -> Bool {
  problem is :collision(_, _) | :spill(_, _, _)
}

// The problem is there at every width of the range, and not at a tested width next to it. It's no
// worse anywhere than at the worst width, and each box that it involves is listed.
pub spec fn is_exact(fault: Fault, frames: [Frame]) -> Bool {
  fault.covers(fault.worst_width)
    and (every width in fault.from..=fault.to {
      any frame in frames { frame.width == width }
    })
    and every frame in frames {
      severity = rules.severity(frame, fault.problem)
      if fault.covers(frame.width) {
        severity > 0
          and fault.is_no_worse(frame.width, severity)
          and (frame.width != fault.worst_width or severity == fault.severity)
          and every node in frame.nodes {
            if rules.is_related(frame, fault.problem, node.name) { fault.related.has(node.name) }
          }
      } else {
        severity == 0 or (frame.width != fault.from - 1 and frame.width != fault.to + 1)
      }
    }
}

// The problem isn't another's doing throughout the range, and involves each box that's listed.
pub spec fn is_deserved(fault: Fault, frames: [Frame]) -> Bool {
  (any frame in frames {
    fault.covers(frame.width) and not rules.is_echo(frame, fault.problem)
  })
    and every name in fault.related {
      any frame in frames {
        fault.covers(frame.width) and rules.is_related(frame, fault.problem, name)
      }
    }
}

// Each problem in the frame has a fault, unless another problem accounts for it.
pub spec fn misses_nothing(faults: [Fault], frame: Frame) -> Bool {
  every problem: Problem {
    if rules.severity(frame, problem) > 0 and not rules.is_echo(frame, problem) {
      any fault in faults { fault.problem == problem and fault.covers(frame.width) }
    }
  }
}
