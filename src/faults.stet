// What a sweep reports, and the log that builds it from what's seen at each width.
part proofs/faults

import ./geometry { Side }
import ./timelines { Run, Sighting, Timeline }

pub type Problem =
  // Two boxes that overlap, in order of their names. The severity is the area that they share.
  | collision(Text, Text)
  // A box, the container that it sticks out of, and the container's side. The severity is the
  // distance, and the related boxes are the descendants that it carries past that side.
  | spill(Text, Text, Side)
  // The same, where the container hides what sticks out of that side, and nobody can scroll to it.
  | cut_off(Text, Text, Side)
  // A box that's alone below a row that it's part of at other widths. The related boxes are that
  // row's, and the severity is how many it has.
  | lone_wrap(Text)
  // A parent whose children are briefly in another arrangement. The related boxes are those that
  // move, appear or vanish, and the severity is how many there are.
  | jump(Text)

// A problem that's there at every width from `from` to `to`, and not at a tested width next to
// them.
pub data Fault {
  problem: Problem,
  from: Int,
  to: Int,
  // The narrowest width at which the severity is greatest, and the severity there.
  worst_width: Int,
  severity: Int,
  // The other boxes that are involved at any of these widths, sorted by name.
  related: List<Text>,
}

pub spec fn Fault.covers(self, width: Int) -> Bool { @from <= width <= @to }

// Whether this severity at this width leaves the fault's worst width as the narrowest of the worst.
pub spec fn Fault.is_no_worse(self, width: Int, severity: Int) -> Bool {
  severity < @severity or (severity == @severity and width >= @worst_width)
}

Fault is Shown {
  fn text(self) -> Text {
    related = @related.join(", ")
    carrying = if @related.is_empty() { "" } else { ", carrying {related}" }
    (what, how_bad) = match @problem {
      :collision(one, other) => ("{one} collides with {other}", "{@severity} px²")
      :spill(box, container, side) =>
        ("{box} spills past the {side.name} of {container}{carrying}", "{@severity} px")
      :cut_off(box, container, side) =>
        ("{box} is cut off at the {side.name} of {container}{carrying}", "{@severity} px")
      :lone_wrap(box) => ("{box} wraps alone below {related}", "a row of {@severity}")
      :jump(parent) =>
        ("{parent} briefly rearranges {related}", @severity.with_noun("box", "boxes"))
    }

    if @from == @to { return "{@from}: {what} ({how_bad})" }
    "{@from}-{@to}: {what} (worst at {@worst_width}: {how_bad})"
  }
}

pub data Finding { problem: Problem, sighting: Sighting }

// Something at one width that has to be told, and the problems whose faults would tell of it. If
// none of those stands, the fault of `problem` is reported, even if it's an echo or slight.
pub data Fallback { problem: Problem, tellers: List<Problem> }

// The widths at which each fallback was found.
pub type Fallbacks = Map<Fallback, List<Int>>

pub type FaultLog { timelines: Map<Problem, Timeline> = Map() }

pub fn FaultLog.new() -> FaultLog {
  claim every problem: Problem, width: Int { result.seen(problem, width) is none }

  FaultLog {}
}

// What has been recorded of a problem at one width.
pub spec fn FaultLog.seen(self, problem: Problem, width: Int) -> Sighting? {
  if @timelines.get(problem) is some(timeline) { timeline.seen.get(width) } else { none }
}

// Each problem's widths have to be recorded in rising order.
pub fn FaultLog.record(edit self, width: Size, findings: [Finding]) {
  claim @adds_to(old self, width, findings)

  for done, finding in findings {
    invariant @adds_to(old self, width, findings[..done])

    @timelines.get_or_insert(finding.problem, Timeline.new()).record(width, finding.sighting)
  }
}

// Whether this log has all that `before` has, and these findings at this width, and nothing else.
pub spec fn FaultLog.adds_to(self, before: FaultLog, width: Int, findings: [Finding]) -> Bool {
  (every finding in findings { @seen(finding.problem, width) == finding.sighting })
    and every problem: Problem, other: Int {
      @seen(problem, other) == before.seen(problem, other)
        or (other == width and any finding in findings { finding.problem == problem })
    }
}

// Echoes and slight faults are dropped as whole ranges, and not width by width, which would cut a
// range short while its problem is still there.
pub fn FaultLog.faults(self, fallbacks: Fallbacks) -> List<Fault> {
  claim every fault in result { @bears_out(fault) }

  // Only an echo can be left out.
  claim every problem: Problem, width: Int {
    if @seen(problem, width) is some(sighting) and not sighting.is_echo {
      any fault in result { fault.problem == problem and fault.covers(width) }
    }
  }

  claim has_no_repeats(result) and is_in_order(result)

  needed = @needed_runs(fallbacks)
  var faults = List<Fault>()
  for problem, timeline in @timelines {
    invariant every fault in faults { @bears_out(fault) and not _rest.has(fault.problem) }
    invariant has_no_repeats(faults)
    invariant every done, earlier in @timelines {
      _rest.has(done) or has_runs(faults, done, earlier.runs)
    }

    spec before = faults
    for at, run in timeline.runs {
      invariant before.is_prefix_of(faults)
      invariant every fault in faults { @bears_out(fault) }
      invariant every fault in faults[before.size..] {
        fault.problem == problem and at > 0 and fault.from <= timeline.runs[at - 1].to
      }

      invariant has_no_repeats(faults)
      invariant has_runs(faults, problem, timeline.runs[..at])

      if not run.stands() and not needed.has((problem, run.from)) { continue }
      fault = fault_of(problem, run)
      proof a_run_is_borne_out(self, timeline, at, fault)
      faults.push(fault)
    }
  }

  faults.sort_by(fault => (fault.from, fault.to))
  faults
}

// The problem and first width of each run that has to be fallen back on.
fn FaultLog.needed_runs(self, fallbacks: Fallbacks) -> Set<(Problem, Int)> {
  var needed = Set<(Problem, Int)>()
  for fallback, widths in fallbacks {
    for width in widths {
      if fallback.tellers.any(teller => @stands(teller, width)) { continue }
      if @run_at(fallback.problem, width) is some(run) { needed.add((fallback.problem, run.from)) }
    }
  }

  needed
}

fn FaultLog.stands(self, problem: Problem, width: Int) -> Bool {
  @run_at(problem, width) is some(run) and run.stands()
}

fn FaultLog.run_at(self, problem: Problem, width: Int) -> read Run? {
  from self

  (try @timelines.get(problem)).run_at(width)
}

fn fault_of(problem: Problem, run: Run) -> Fault {
  claim result.problem == problem and reports(result, run)

  Fault {
    problem,
    from: run.from,
    to: run.to,
    worst_width: run.worst_width,
    severity: run.severity,
    related: run.related.keys().sorted(),
  }
}

spec fn reports(fault: Fault, run: Run) -> Bool {
  fault.from == run.from
    and fault.to == run.to
    and fault.worst_width == run.worst_width
    and fault.severity == run.severity
    and (every name in fault.related { run.related.has(name) })
    and (every name in run.related { fault.related.has(name) })
}

pub spec fn has_no_repeats(faults: [Fault]) -> Bool {
  every j in 0..faults.size {
    every i in 0..j {
      faults[i].problem != faults[j].problem or faults[i].from != faults[j].from
    }
  }
}

pub spec fn is_in_order(faults: [Fault]) -> Bool {
  every j in 0..faults.size {
    every i in 0..j {
      faults[i].from < faults[j].from
        or (faults[i].from == faults[j].from and faults[i].to <= faults[j].to)
    }
  }
}

// Whether a fault says just what was recorded of its problem, over a whole range of widths.
pub spec fn FaultLog.bears_out(self, fault: Fault) -> Bool {
  opaque

  Fault { problem, from, to, worst_width, severity, related } = fault
  @seen(problem, from - 1) is none
    and @seen(problem, to + 1) is none
    and fault.covers(worst_width)
    and @seen(problem, worst_width)?.severity == severity
    and (every width in from..=to {
      @seen(problem, width) is some(sighting)
        and fault.is_no_worse(width, sighting.severity)
        and every name in sighting.related { related.has(name) }
    })
    and (every name in related {
      any width in from..=to {
        @seen(problem, width) is some(sighting) and sighting.related.has(name)
      }
    })
    and (any width in from..=to {
      @seen(problem, width) is some(sighting) and not sighting.is_echo
    })
}
