part of selection

// First, which runs are to be reported. These follow the three sorts that the module begins with.

spec fn is_chosen(log: FindingLog, fallbacks: FallbackLog, problem: Problem, run: Run) -> Bool {
  run.stands()
    or is_needed_deep_run(log, fallbacks, problem, run)
    or is_needed_slight_run(log, fallbacks, problem, run)
}

spec fn is_needed_deep_run(
  log: FindingLog,
  fallbacks: FallbackLog,
  problem: Problem,
  run: Run,
) -> Bool {
  opaque

  claim if result { not run.is_slight }

  not run.is_slight and any width in run.from..=run.to { needs(log, fallbacks, problem, width) }
}

spec fn is_needed_slight_run(
  log: FindingLog,
  fallbacks: FallbackLog,
  problem: Problem,
  run: Run,
) -> Bool {
  opaque

  claim if result { run.is_slight }

  run.is_slight and any width in run.from..=run.to {
    any fallback in fallbacks.at(width) {
      fallback.problem == problem
        and has_no_standing_teller(log, fallback, width)
        and not is_all_in_deep_lists(log, fallbacks, fallback.subject, width)
    }
  }
}

spec fn has_no_standing_teller(log: FindingLog, fallback: Fallback, width: Int) -> Bool {
  every teller in fallback.tellers { not log.stands(teller, width) }
}

spec fn is_all_in_deep_lists(
  log: FindingLog,
  fallbacks: FallbackLog,
  subject: Subject,
  width: Int,
) -> Bool {
  subject is :boxes(boxes) and every box in boxes { is_in_a_deep_list(log, fallbacks, box, width) }
}

// Whether a deep run that stands or is needed has a box in its list.
spec fn is_in_a_deep_list(
  log: FindingLog,
  fallbacks: FallbackLog,
  box: BoxSide,
  width: Int,
) -> Bool {
  opaque

  any problem: Problem {
    any run in log.runs(problem) {
      is_deep_and_lists(problem, run, box, width)
        and (run.stands() or is_needed_deep_run(log, fallbacks, problem, run))
    }
  }
}

spec fn is_deep_and_lists(problem: Problem, run: Run, box: BoxSide, width: Int) -> Bool {
  problem is :spill(_, _, side) | :cut_off(_, _, side)
    and side == box.side
    and run.from <= width <= run.to
    and run.related.has(box.name)
    and not run.is_slight
}

// Next, what the searches have found, when they're done and on the way.

spec fn are_the_needed_deep_runs(
  log: FindingLog,
  fallbacks: FallbackLog,
  needed: Set<RunId>,
) -> Bool {
  every problem: Problem {
    every run in log.runs(problem) {
      needed.has(RunId { problem, from: run.from })
        == is_needed_deep_run(log, fallbacks, problem, run)
    }
  }
}

spec fn has_only_needed_deep_runs(
  log: FindingLog,
  fallbacks: FallbackLog,
  needed: Set<RunId>,
) -> Bool {
  every id in needed {
    any run in log.runs(id.problem) {
      run.from == id.from and is_needed_deep_run(log, fallbacks, id.problem, run)
    }
  }
}

spec fn has_only_needed_slight_runs(
  log: FindingLog,
  fallbacks: FallbackLog,
  needed: Set<RunId>,
) -> Bool {
  every id in needed {
    any run in log.runs(id.problem) {
      run.from == id.from and is_needed_slight_run(log, fallbacks, id.problem, run)
    }
  }
}

// Whether `needed` has any deep run that this fallback needs at this width.
spec fn has_deep_run_for(
  log: FindingLog,
  needed: Set<RunId>,
  fallback: Fallback,
  width: Int,
) -> Bool {
  not has_no_standing_teller(log, fallback, width) or every run in log.runs(fallback.problem) {
    if run.from <= width <= run.to and not run.is_slight {
      needed.has(RunId { problem: fallback.problem, from: run.from })
    }
  }
}

// The same for a slight one.
spec fn has_slight_run_for(
  log: FindingLog,
  fallbacks: FallbackLog,
  needed: Set<RunId>,
  fallback: Fallback,
  width: Int,
) -> Bool {
  not has_no_standing_teller(log, fallback, width)
    or is_all_in_deep_lists(log, fallbacks, fallback.subject, width)
    or every run in log.runs(fallback.problem) {
      if run.from <= width <= run.to and run.is_slight {
        needed.has(RunId { problem: fallback.problem, from: run.from })
      }
    }
}

// Whether one of these runs is deep, has a box in its list, and stands or is in `needed`.
spec fn any_lists(
  problem: Problem,
  runs: [Run],
  needed: Set<RunId>,
  box: BoxSide,
  width: Int,
) -> Bool {
  any run in runs {
    is_deep_and_lists(problem, run, box, width)
      and (run.stands() or needed.has(RunId { problem, from: run.from }))
  }
}

spec fn are_the_deep_listings(log: FindingLog, fallbacks: FallbackLog, listings: Listings) -> Bool {
  every box: BoxSide, width: Int {
    listings.has(box, width) == is_in_a_deep_list(log, fallbacks, box, width)
  }
}

proof fn listings_are_of_the_deep_faults(
  log: FindingLog,
  fallbacks: FallbackLog,
  deep: Set<RunId>,
  listings: Listings,
) {
  require are_the_needed_deep_runs(log, fallbacks, deep)
  require every box: BoxSide, width: Int {
    listings.has(box, width)
      == any problem: Problem { any_lists(problem, log.runs(problem), deep, box, width) }
  }

  claim are_the_deep_listings(log, fallbacks, listings)
}

// Last, that the chosen runs make the right faults.

proof fn a_run_is_borne_out(log: FindingLog, timeline: Timeline, at: Size, fault: Fault) {
  require log.timelines.get(fault.problem) is some(kept) and identical(kept, timeline)
  require at < timeline.runs.size and reports(fault, timeline.runs[at])
  claim log.bears_out(fault) and is_fault_of(log, fault, timeline.runs[at])

  run = timeline.runs[at]
  prove every width: Int { log.seen(fault.problem, width) == timeline.seen.get(width) }
  prove every width in run.from..=run.to { timeline.seen.has(width) }
  prove every width in run.from..=run.to {
    timeline.seen.get(width) is some(sighting) and fault.is_no_worse(width, sighting.severity)
  }

  prove every width in run.from..=run.to {
    timeline.seen.get(width) is some(sighting)
      and every name in sighting.related { fault.related.has(name) }
  }

  prove every name in fault.related {
    any width, sighting in timeline.seen {
      run.from <= width <= run.to and sighting.related.has(name)
    }
  }

  prove log.is_slight(fault) == run.is_slight
  unfold log.bears_out(fault)
}

spec fn is_fault_of(log: FindingLog, fault: Fault, run: Run) -> Bool {
  opaque

  claim if result {
    fault.from == run.from and fault.to == run.to and log.is_slight(fault) == run.is_slight
  }

  reports(fault, run) and log.is_slight(fault) == run.is_slight
}

// Whether each of these runs that's chosen has its fault.
spec fn has_chosen_runs(
  log: FindingLog,
  fallbacks: FallbackLog,
  faults: [Fault],
  problem: Problem,
  runs: [Run],
) -> Bool {
  every run in runs {
    not is_chosen(log, fallbacks, problem, run)
      or any fault in faults { fault.problem == problem and is_fault_of(log, fault, run) }
  }
}

spec fn are_all_chosen(log: FindingLog, fallbacks: FallbackLog, faults: [Fault]) -> Bool {
  every fault in faults { is_from_a_chosen_run(log, fallbacks, fault) }
}

spec fn is_from_a_chosen_run(log: FindingLog, fallbacks: FallbackLog, fault: Fault) -> Bool {
  opaque

  any run in log.runs(fault.problem) {
    is_fault_of(log, fault, run) and is_chosen(log, fallbacks, fault.problem, run)
  }
}

proof fn the_chosen_runs_will_do(log: FindingLog, fallbacks: FallbackLog, faults: [Fault]) {
  require are_all_chosen(log, fallbacks, faults)
  require every problem, timeline in log.timelines {
    has_chosen_runs(log, fallbacks, faults, problem, timeline.runs)
  }

  claim every fault in faults {
    log.stands(fault.problem, fault.from)
      or any width in fault.from..=fault.to { needs(log, fallbacks, fault.problem, width) }
  } by {
    prove is_from_a_chosen_run(log, fallbacks, fault)
  }

  claim every problem: Problem, width: Int {
    if log.stands(problem, width) { has_fault(faults, problem, width) }
  }

  claim meets_all(log, fallbacks, faults) and has_no_noise(log, fallbacks, faults)

  prove every width: Int {
    every fallback in fallbacks.at(width) {
      if is_all_in_deep_lists(log, fallbacks, fallback.subject, width) {
        list_all(faults, fallback.subject, width)
      } else {
        leaves_unlisted(log, faults, fallback.subject, width)
      }
    }
  } by {
    prove every box: BoxSide {
      is_in_a_deep_list(log, fallbacks, box, width) == any fault in faults {
        fault.lists(box.name, box.side, width) and not log.is_slight(fault)
      }
    } by {
      faults_list_what_their_runs_do(log, fallbacks, faults, box, width)
    }
  }

  prove every width: Int {
    every fallback in fallbacks.at(width) {
      if log.seen(fallback.problem, width) is not none
          and not is_all_in_deep_lists(log, fallbacks, fallback.subject, width)
          and has_no_standing_teller(log, fallback, width) {
        has_fault(faults, fallback.problem, width)
      }
    }
  } by {
    prove needs(log, fallbacks, fallback.problem, width)
    prove any run in log.runs(fallback.problem) {
      run.from <= width <= run.to and is_chosen(log, fallbacks, fallback.problem, run)
    }
  }

  prove every fault in faults {
    if log.is_slight(fault) {
      any width in fault.from..=fault.to {
        any fallback in fallbacks.at(width) {
          fallback.problem == fault.problem
            and not is_all_in_deep_lists(log, fallbacks, fallback.subject, width)
        }
      }
    }
  } by {
    prove is_from_a_chosen_run(log, fallbacks, fault)
  }
}

proof fn faults_list_what_their_runs_do(
  log: FindingLog,
  fallbacks: FallbackLog,
  faults: [Fault],
  box: BoxSide,
  width: Int,
) {
  require are_all_chosen(log, fallbacks, faults)
  require every problem, timeline in log.timelines {
    has_chosen_runs(log, fallbacks, faults, problem, timeline.runs)
  }

  claim is_in_a_deep_list(log, fallbacks, box, width) == any fault in faults {
    fault.lists(box.name, box.side, width) and not log.is_slight(fault)
  }

  // Each fault comes from a run that's chosen, and each run that's chosen has a fault.
  prove every fault in faults {
    if fault.lists(box.name, box.side, width) and not log.is_slight(fault) {
      is_in_a_deep_list(log, fallbacks, box, width)
    }
  } by {
    prove is_from_a_chosen_run(log, fallbacks, fault)
  }

  prove every problem: Problem {
    every run in log.runs(problem) {
      if is_deep_and_lists(problem, run, box, width) and is_chosen(log, fallbacks, problem, run) {
        any fault in faults {
          fault.lists(box.name, box.side, width) and not log.is_slight(fault)
        }
      }
    }
  } by {
    prove has_chosen_runs(log, fallbacks, faults, problem, log.runs(problem))
  }
}
