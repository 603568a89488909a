part of faults

proof fn a_run_is_borne_out(log: FaultLog, timeline: Timeline, at: Size, fault: Fault) {
  require log.timelines.get(fault.problem) is some(kept) and identical(kept, timeline)
  require at < timeline.runs.size and reports(fault, timeline.runs[at])
  claim log.bears_out(fault)

  run = timeline.runs[at]
  prove every width: Int { log.seen(fault.problem, width) == timeline.seen.get(width) }
  prove every width in run.from..=run.to { timeline.seen.has(width) }
  prove every width in run.from..=run.to {
    timeline.seen.get(width) is some(sighting) and fault.is_no_worse(width, sighting.severity)
  }

  prove every width in run.from..=run.to {
    timeline.seen.get(width) is some(sighting)
      and every name in sighting.related { fault.related.has(name) }
  }

  prove every name in fault.related {
    any width, sighting in timeline.seen {
      run.from <= width <= run.to and sighting.related.has(name)
    }
  }

  unfold log.bears_out(fault)
}

// Whether each of these runs is among the faults, if it stands or is needed.
spec fn has_runs(
  faults: [Fault],
  problem: Problem,
  runs: [Run],
  needed: Set<(Problem, Int)>,
) -> Bool {
  every run in runs {
    not (run.stands() or needed.has((problem, run.from))) or any fault in faults {
      fault.problem == problem and fault.from == run.from and fault.to == run.to
    }
  }
}

spec fn are_wanted(log: FaultLog, faults: [Fault], needed: Set<(Problem, Int)>) -> Bool {
  every fault in faults { is_wanted(log, fault, needed) }
}

spec fn is_wanted(log: FaultLog, fault: Fault, needed: Set<(Problem, Int)>) -> Bool {
  opaque

  any run in log.runs(fault.problem) {
    fault.from == run.from
      and fault.to == run.to
      and (run.stands() or needed.has((fault.problem, run.from)))
  }
}

spec fn are_needed(log: FaultLog, fallbacks: FallbackLog, needed: Set<(Problem, Int)>) -> Bool {
  every key in needed { is_needed(log, fallbacks, key.0, key.1) }
}

spec fn is_needed(log: FaultLog, fallbacks: FallbackLog, problem: Problem, from: Int) -> Bool {
  opaque

  any run in log.runs(problem) {
    run.from == from and any width in run.from..=run.to { log.needs(fallbacks, problem, width) }
  }
}

spec fn is_met(log: FaultLog, needed: Set<(Problem, Int)>, fallback: Fallback, width: Int) -> Bool {
  (any teller in fallback.tellers { log.stands(teller, width) })
    or every run in log.runs(fallback.problem) {
      if run.from <= width <= run.to { needed.has((fallback.problem, run.from)) }
    }
}

proof fn the_wanted_runs_will_do(
  log: FaultLog,
  fallbacks: FallbackLog,
  needed: Set<(Problem, Int)>,
  faults: [Fault],
) {
  require are_wanted(log, faults, needed) and are_needed(log, fallbacks, needed)
  require every problem, timeline in log.timelines {
    has_runs(faults, problem, timeline.runs, needed)
  }

  require every fallback, widths in fallbacks.widths {
    every width in widths { is_met(log, needed, fallback, width) }
  }

  claim every fault in faults {
    log.stands(fault.problem, fault.from)
      or any width in fault.from..=fault.to { log.needs(fallbacks, fault.problem, width) }
  } by {
    prove is_wanted(log, fault, needed)
    prove log.stands(fault.problem, fault.from)
      or is_needed(log, fallbacks, fault.problem, fault.from)
  }

  claim every problem: Problem, width: Int {
    if log.stands(problem, width)
        or (log.seen(problem, width) is not none and log.needs(fallbacks, problem, width)) {
      has_fault(faults, problem, width)
    }
  } by {
    prove every fallback in fallbacks.at(width) { is_met(log, needed, fallback, width) }
    prove any run in log.runs(problem) {
      run.from <= width <= run.to and (run.stands() or needed.has((problem, run.from)))
    }
  }
}

pub proof fn a_run_stands_by_what_was_seen(log: FaultLog, problem: Problem, width: Int) {
  require log.stands(problem, width)
  claim any from: Int, to: Int { from <= width <= to and log.stands_over(problem, from, to) }

  prove every run in log.runs(problem) {
    if run.stands() { log.stands_over(problem, run.from, run.to) }
  }
}

// An unbroken stretch of widths is all in one run.
pub proof fn what_was_seen_makes_a_run_stand(
  log: FaultLog,
  problem: Problem,
  from: Int,
  to: Int,
  width: Int,
) {
  require from <= width <= to and log.stands_over(problem, from, to)
  claim log.stands(problem, width)

  prove log.seen(problem, width) is not none
  prove every run in log.runs(problem) {
    if run.from <= width <= run.to { run.stands() }
  } by {
    prove log.seen(problem, run.from - 1) is none and log.seen(problem, run.to + 1) is none
  }
}
