// The log of what's found at each width, which keeps a timeline for each problem.
part proofs/findings

import ./faults { Fault, Problem }
import ./timelines { Run, Sighting, Timeline }

pub data Finding { problem: Problem, sighting: Sighting }

pub type FindingLog { pub readonly timelines: Map<Problem, Timeline> = Map() }

pub fn FindingLog.new() -> FindingLog {
  claim every problem: Problem, width: Int { result.seen(problem, width) is none }

  FindingLog {}
}

// What has been recorded of a problem at one width.
pub spec fn FindingLog.seen(self, problem: Problem, width: Int) -> Sighting? {
  if @timelines.get(problem) is some(timeline) { timeline.seen.get(width) } else { none }
}

// Each problem's widths have to be recorded in rising order.
pub fn FindingLog.record(edit self, width: Size, findings: [Finding]) {
  claim @adds_to(old self, width, findings)

  for done, finding in findings {
    invariant @adds_to(old self, width, findings[..done])

    @timelines.get_or_insert(finding.problem, Timeline.new()).record(width, finding.sighting)
  }
}

// Whether this log has all that `before` has, and these findings at this width, and nothing else.
pub spec fn FindingLog.adds_to(self, before: FindingLog, width: Int, findings: [Finding]) -> Bool {
  (every finding in findings { @seen(finding.problem, width) == finding.sighting })
    and every problem: Problem, other: Int {
      @seen(problem, other) == before.seen(problem, other)
        or (other == width and any finding in findings { finding.problem == problem })
    }
}

pub spec fn FindingLog.runs(self, problem: Problem) -> [Run] {
  if @timelines.get(problem) is some(timeline) { timeline.runs } else { [] }
}

pub fn FindingLog.run_at(self, problem: Problem, width: Int) -> read Run? {
  from self
  claim if result is some(found) {
    found.from <= width <= found.to and any run in @runs(problem) { identical(run, found) }
  }

  claim every run in @runs(problem) {
    if run.from <= width <= run.to { result is some(found) and identical(run, found) }
  }

  (try @timelines.get(problem)).run_at(width)
}

// Whether a problem has a run at this width that's neither an echo nor slight.
pub spec fn FindingLog.stands(self, problem: Problem, width: Int) -> Bool {
  opaque

  any run in @runs(problem) {
    run.from <= width <= run.to and not run.is_echo and not run.is_slight
  }
}

pub spec fn FindingLog.is_slight(self, fault: Fault) -> Bool {
  opaque

  every width in fault.from..=fault.to {
    @seen(fault.problem, width) is some(sighting) and sighting.is_shallow
  }
}

// Whether a fault says just what was recorded of its problem, over a whole range of widths.
pub spec fn FindingLog.bears_out(self, fault: Fault) -> Bool {
  opaque

  Fault { problem, from, to, worst_width, severity, related } = fault
  @seen(problem, from - 1) is none
    and @seen(problem, to + 1) is none
    and fault.covers(worst_width)
    and @seen(problem, worst_width)?.severity == severity
    and (every width in from..=to {
      @seen(problem, width) is some(sighting)
        and fault.is_no_worse(width, sighting.severity)
        and every name in sighting.related { related.has(name) }
    })
    and (every name in related {
      any width in from..=to {
        @seen(problem, width) is some(sighting) and sighting.related.has(name)
      }
    })
}

// Whether a problem was seen all through a range, and wasn't always an echo, or always shallow.
pub spec fn FindingLog.stands_over(self, problem: Problem, from: Int, to: Int) -> Bool {
  opaque

  (every width in from..=to { @seen(problem, width) is not none })
    and (any width in from..=to {
      @seen(problem, width) is some(sighting) and not sighting.is_echo
    })
    and any width in from..=to {
      @seen(problem, width) is some(sighting) and not sighting.is_shallow
    }
}
