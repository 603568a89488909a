part of selection

proof fn a_run_is_borne_out(log: FindingLog, timeline: Timeline, at: Size, fault: Fault) {
  require log.timelines.get(fault.problem) is some(kept) and identical(kept, timeline)
  require at < timeline.runs.size and reports(fault, timeline.runs[at])
  claim log.bears_out(fault) and is_fault_of(log, fault, timeline.runs[at])

  run = timeline.runs[at]
  prove every width: Int { log.seen(fault.problem, width) == timeline.seen.get(width) }
  prove every width in run.from..=run.to { timeline.seen.has(width) }
  prove every width in run.from..=run.to {
    timeline.seen.get(width) is some(sighting) and fault.is_no_worse(width, sighting.severity)
  }

  prove every width in run.from..=run.to {
    timeline.seen.get(width) is some(sighting)
      and every name in sighting.related { fault.related.has(name) }
  }

  prove every name in fault.related {
    any width, sighting in timeline.seen {
      run.from <= width <= run.to and sighting.related.has(name)
    }
  }

  prove log.is_slight(fault) == run.is_slight
  unfold log.bears_out(fault)
}

spec fn is_fault_of(log: FindingLog, fault: Fault, run: Run) -> Bool {
  opaque

  claim if result {
    fault.from == run.from and fault.to == run.to and log.is_slight(fault) == run.is_slight
  }

  reports(fault, run) and log.is_slight(fault) == run.is_slight
}

// Whether each of these runs is among the faults, if it stands or is needed.
spec fn has_runs(
  log: FindingLog,
  faults: [Fault],
  problem: Problem,
  runs: [Run],
  needed: Set<(Problem, Int)>,
) -> Bool {
  every run in runs {
    not (run.stands() or needed.has((problem, run.from)))
      or any fault in faults { fault.problem == problem and is_fault_of(log, fault, run) }
  }
}

spec fn are_wanted(log: FindingLog, faults: [Fault], needed: Set<(Problem, Int)>) -> Bool {
  every fault in faults { is_wanted(log, fault, needed) }
}

spec fn is_wanted(log: FindingLog, fault: Fault, needed: Set<(Problem, Int)>) -> Bool {
  opaque

  any run in log.runs(fault.problem) {
    is_fault_of(log, fault, run) and (run.stands() or needed.has((fault.problem, run.from)))
  }
}

// Whether a run that's reported, and isn't slight, has a box in its list.
spec fn is_listed(log: FindingLog, needed: Set<(Problem, Int)>, box: BoxSide, width: Int) -> Bool {
  opaque

  any problem: Problem { any_lists(problem, log.runs(problem), needed, box, width) }
}

spec fn any_lists(
  problem: Problem,
  runs: [Run],
  needed: Set<(Problem, Int)>,
  box: BoxSide,
  width: Int,
) -> Bool {
  problem is :spill(_, _, side) | :cut_off(_, _, side) and side == box.side and any run in runs {
    run.from <= width <= run.to
      and run.related.has(box.name)
      and not run.is_slight
      and (run.stands() or needed.has((problem, run.from)))
  }
}

// Whether `needed` has just the slight runs that have to be fallen back on, or else the others.
spec fn is_round(
  log: FindingLog,
  fallbacks: FallbackLog,
  listed: Listings,
  is_slight: Bool,
  needed: Set<(Problem, Int)>,
) -> Bool {
  opaque

  are_needed(log, fallbacks, listed, is_slight, needed)
    and every fallback, widths in fallbacks.widths {
      every width in widths { is_met(log, listed, is_slight, needed, fallback, width) }
    }
}

spec fn are_needed(
  log: FindingLog,
  fallbacks: FallbackLog,
  listed: Listings,
  is_slight: Bool,
  needed: Set<(Problem, Int)>,
) -> Bool {
  every key in needed { is_needed(log, fallbacks, listed, is_slight, key.0, key.1) }
}

spec fn is_needed(
  log: FindingLog,
  fallbacks: FallbackLog,
  listed: Listings,
  is_slight: Bool,
  problem: Problem,
  from: Int,
) -> Bool {
  opaque

  any run in log.runs(problem) {
    run.from == from
      and run.is_slight == is_slight
      and any width in run.from..=run.to { is_unlisted(log, fallbacks, listed, problem, width) }
  }
}

spec fn is_unlisted(
  log: FindingLog,
  fallbacks: FallbackLog,
  listed: Listings,
  problem: Problem,
  width: Int,
) -> Bool {
  opaque

  claim if result { needs(log, fallbacks, problem, width) }

  needs(log, fallbacks, problem, width) and any fallback in fallbacks.at(width) {
    fallback.problem == problem and not are_in(listed, fallback.subject, width)
  }
}

spec fn are_in(listed: Listings, subject: Subject, width: Int) -> Bool {
  subject is :boxes(boxes) and every box in boxes { listed.has(box, width) }
}

spec fn is_met(
  log: FindingLog,
  listed: Listings,
  is_slight: Bool,
  needed: Set<(Problem, Int)>,
  fallback: Fallback,
  width: Int,
) -> Bool {
  (any teller in fallback.tellers { log.stands(teller, width) })
    or are_in(listed, fallback.subject, width)
    or every run in log.runs(fallback.problem) {
      if run.from <= width <= run.to and run.is_slight == is_slight {
        needed.has((fallback.problem, run.from))
      }
    }
}

// Whether `needed` has just the runs that have to be fallen back on, and `listed` has what those
// that aren't slight list.
spec fn is_all_that_is_needed(
  log: FindingLog,
  fallbacks: FallbackLog,
  listed: Listings,
  needed: Set<(Problem, Int)>,
) -> Bool {
  opaque

  (every problem: Problem {
    every run in log.runs(problem) {
      if needed.has((problem, run.from)) { is_called_for(log, fallbacks, listed, problem, run) }
    }
  })
    and every width: Int {
      every fallback in fallbacks.at(width) {
        is_met(log, listed, true, needed, fallback, width)
          and is_met(log, listed, false, needed, fallback, width)
          and every box: BoxSide { listed.has(box, width) == is_listed(log, needed, box, width) }
      }
    }
}

spec fn is_called_for(
  log: FindingLog,
  fallbacks: FallbackLog,
  listed: Listings,
  problem: Problem,
  run: Run,
) -> Bool {
  any width in run.from..=run.to {
    needs(log, fallbacks, problem, width)
      and (not run.is_slight or is_unlisted(log, fallbacks, listed, problem, width))
  }
}

proof fn two_rounds_find_what_is_needed(
  log: FindingLog,
  fallbacks: FallbackLog,
  empty: Listings,
  deep: Set<(Problem, Int)>,
  listed: Listings,
  slight: Set<(Problem, Int)>,
  needed: Set<(Problem, Int)>,
) {
  require is_round(log, fallbacks, empty, false, deep)
    and is_round(log, fallbacks, listed, true, slight)
  require every key: (Problem, Int) { needed.has(key) == (deep.has(key) or slight.has(key)) }
  require every box: BoxSide, width: Int {
    not empty.has(box, width)
      and (fallbacks.widths.is_empty()
        or listed.has(box, width) == is_listed(log, deep, box, width))
  }

  claim is_all_that_is_needed(log, fallbacks, listed, needed)

  prove every problem: Problem {
    every run in log.runs(problem) {
      if needed.has((problem, run.from)) {
        is_called_for(log, fallbacks, listed, problem, run)
          and (run.is_slight or deep.has((problem, run.from)))
      }
    }
  } by {
    prove every other in log.runs(problem) { other.from != run.from or identical(other, run) }
    if deep.has((problem, run.from)) {
      prove is_needed(log, fallbacks, empty, false, problem, run.from)
    } else {
      prove is_needed(log, fallbacks, listed, true, problem, run.from)
    }
  }

  prove every box: BoxSide, width: Int {
    is_listed(log, deep, box, width) == is_listed(log, needed, box, width)
  }

  prove every width: Int {
    every fallback in fallbacks.at(width) {
      is_met(log, listed, true, slight, fallback, width)
        and is_met(log, empty, false, deep, fallback, width)
        and not fallbacks.widths.is_empty()
    }
  }
}

proof fn the_wanted_runs_will_do(
  log: FindingLog,
  fallbacks: FallbackLog,
  listed: Listings,
  needed: Set<(Problem, Int)>,
  faults: [Fault],
) {
  require are_wanted(log, faults, needed) and is_all_that_is_needed(log, fallbacks, listed, needed)
  require every problem, timeline in log.timelines {
    has_runs(log, faults, problem, timeline.runs, needed)
  }

  claim every fault in faults {
    log.stands(fault.problem, fault.from)
      or any width in fault.from..=fault.to { needs(log, fallbacks, fault.problem, width) }
  } by {
    prove is_wanted(log, fault, needed)
  }

  claim every problem: Problem, width: Int {
    if log.stands(problem, width) { has_fault(faults, problem, width) }
  }

  claim meets_all(log, fallbacks, faults) and has_no_noise(log, fallbacks, faults)

  prove every width: Int {
    every fallback in fallbacks.at(width) {
      if are_in(listed, fallback.subject, width) {
        list_all(faults, fallback.subject, width)
      } else {
        leaves_unlisted(log, faults, fallback.subject, width)
      }
    }
  } by {
    prove every box: BoxSide {
      listed.has(box, width) == any fault in faults {
        fault.lists(box.name, box.side, width) and not log.is_slight(fault)
      }
    } by {
      faults_list_what_their_runs_do(log, needed, faults, box, width)
    }
  }

  prove every width: Int {
    every fallback in fallbacks.at(width) {
      if log.seen(fallback.problem, width) is not none
          and not are_in(listed, fallback.subject, width)
          and every teller in fallback.tellers { not log.stands(teller, width) } {
        has_fault(faults, fallback.problem, width)
      }
    }
  } by {
    prove any run in log.runs(fallback.problem) {
      run.from <= width <= run.to and needed.has((fallback.problem, run.from))
    }
  }

  prove every fault in faults {
    if log.is_slight(fault) {
      any width in fault.from..=fault.to {
        is_unlisted(log, fallbacks, listed, fault.problem, width)
      }
    }
  } by {
    prove is_wanted(log, fault, needed)
  }
}

proof fn faults_list_what_their_runs_do(
  log: FindingLog,
  needed: Set<(Problem, Int)>,
  faults: [Fault],
  box: BoxSide,
  width: Int,
) {
  require are_wanted(log, faults, needed)
  require every problem, timeline in log.timelines {
    has_runs(log, faults, problem, timeline.runs, needed)
  }

  claim is_listed(log, needed, box, width) == any fault in faults {
    fault.lists(box.name, box.side, width) and not log.is_slight(fault)
  }

  // Each fault comes from a run that's wanted, and each run that's wanted has a fault.
  prove every fault in faults {
    if fault.lists(box.name, box.side, width) and not log.is_slight(fault) {
      is_listed(log, needed, box, width)
    }
  } by {
    prove is_wanted(log, fault, needed)
    prove any_lists(fault.problem, log.runs(fault.problem), needed, box, width)
  }

  prove every problem: Problem {
    if any_lists(problem, log.runs(problem), needed, box, width) {
      any fault in faults {
        fault.lists(box.name, box.side, width) and not log.is_slight(fault)
      }
    }
  } by {
    prove has_runs(log, faults, problem, log.runs(problem), needed)
  }
}
