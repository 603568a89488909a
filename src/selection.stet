// Chooses which runs are reported as faults, once the sweep is over.
part proofs/selection

import ./fallbacks { Fallback, FallbackLog, Subject }
import ./faults { Fault, Problem, has_fault, has_no_repeats, is_in_order }
import ./findings { FindingLog }
import ./listings { BoxSide, Listings }
import ./timelines { Run, Timeline }

// Echoes and slight faults are dropped as whole ranges, and not width by width, which would cut a
// range short while its problem is still there.
pub fn faults_to_report(log: FindingLog, fallbacks: FallbackLog) -> List<Fault> {
  claim every fault in result { log.bears_out(fault) }

  // The faults are just those that stand or are needed.
  claim every fault in result {
    log.stands(fault.problem, fault.from)
      or any width in fault.from..=fault.to { needs(log, fallbacks, fault.problem, width) }
  }

  claim every problem: Problem, width: Int {
    if log.stands(problem, width) { has_fault(result, problem, width) }
  }

  claim meets_all(log, fallbacks, result) and has_no_noise(log, fallbacks, result)
  claim has_no_repeats(result) and is_in_order(result)

  // Which slight runs are needed depends on what all the others list.
  deep = needed_runs(log, fallbacks, Listings(), is_slight: false)
  listed = if fallbacks.widths.is_empty() { Listings() } else { listings_of(log, deep) }
  slight = needed_runs(log, fallbacks, listed, is_slight: true)
  spec first = deep
  needed = deep.union(slight)
  proof two_rounds_find_what_is_needed(log, fallbacks, Listings(), first, listed, slight, needed)

  var faults = List<Fault>()
  for problem, timeline in log.timelines {
    invariant every fault in faults { log.bears_out(fault) and not _rest.has(fault.problem) }
    invariant has_no_repeats(faults) and are_wanted(log, faults, needed)
    invariant every done, earlier in log.timelines {
      _rest.has(done) or has_runs(log, faults, done, earlier.runs, needed)
    }

    spec before = faults
    for at, run in timeline.runs {
      invariant before.is_prefix_of(faults)
      invariant every fault in faults { log.bears_out(fault) }
      invariant every fault in faults[before.size..] {
        fault.problem == problem and at > 0 and fault.from <= timeline.runs[at - 1].to
      }

      invariant has_no_repeats(faults) and are_wanted(log, faults, needed)
      invariant has_runs(log, faults, problem, timeline.runs[..at], needed)

      if not run.stands() and not needed.has((problem, run.from)) { continue }
      fault = fault_of(problem, run)
      proof a_run_is_borne_out(log, timeline, at, fault)
      prove is_wanted(log, fault, needed)
      faults.push(fault)
    }
  }

  faults.sort_by(fault => (fault.from, fault.to))
  proof the_wanted_runs_will_do(log, fallbacks, listed, needed, faults)
  faults
}

// The problem and first width of each slight run that has to be fallen back on, or else of each
// other one.
fn needed_runs(
  log: FindingLog,
  fallbacks: FallbackLog,
  listed: Listings,
  is_slight: Bool,
) -> Set<(Problem, Int)> {
  claim is_round(log, fallbacks, listed, is_slight, result)

  var needed = Set<(Problem, Int)>()
  for fallback, widths in fallbacks.widths {
    invariant are_needed(log, fallbacks, listed, is_slight, needed)
    invariant every earlier, all in fallbacks.widths {
      _rest.has(earlier)
        or every width in all { is_met(log, listed, is_slight, needed, earlier, width) }
    }

    spec before = needed
    for done, width in widths {
      invariant are_needed(log, fallbacks, listed, is_slight, needed)
        and every key in before { needed.has(key) }
      invariant every earlier in widths[..done] {
        is_met(log, listed, is_slight, needed, fallback, earlier)
      }

      run = log.run_at(fallback.problem, width) else continue
      if run.is_slight != is_slight
          or is_told(log, fallback, width)
          or (fallback.subject is :boxes(boxes) and listed.has_all(boxes, width)) {
        continue
      }

      prove fallbacks.at(width).has(fallback)
      prove is_unlisted(log, fallbacks, listed, fallback.problem, width)
      prove is_needed(log, fallbacks, listed, is_slight, fallback.problem, run.from)
      needed.add((fallback.problem, run.from))
    }
  }

  needed
}

// What's listed by the runs that aren't slight, and that stand or are needed.
fn listings_of(log: FindingLog, needed: Set<(Problem, Int)>) -> Listings {
  claim every box: BoxSide, width: Int {
    result.has(box, width) == is_listed(log, needed, box, width)
  }

  var listed = Listings()
  for problem, timeline in log.timelines {
    invariant every box: BoxSide, width: Int {
      listed.has(box, width) == any done: Problem {
        not _rest.has(done) and any_lists(done, log.runs(done), needed, box, width)
      }
    }

    :spill(_, _, side) | :cut_off(_, _, side) = problem else continue
    spec before = listed
    for at, run in timeline.runs {
      invariant every box: BoxSide, width: Int {
        listed.has(box, width)
          == (before.has(box, width) or any_lists(problem, timeline.runs[..at], needed, box, width))
      }

      if not run.is_slight and (run.stands() or needed.has((problem, run.from))) {
        listed.add(run, side)
      }
    }
  }

  listed
}

fn is_told(log: FindingLog, fallback: Fallback, width: Int) -> Bool {
  claim result == any teller in fallback.tellers { log.stands(teller, width) }

  fallback.tellers.any(teller => log.run_at(teller, width) is some(run) and run.stands())
}

fn fault_of(problem: Problem, run: Run) -> Fault {
  claim result.problem == problem and reports(result, run)

  Fault {
    problem,
    from: run.from,
    to: run.to,
    worst_width: run.worst_width,
    severity: run.severity,
    related: run.related.keys().sorted(),
  }
}

spec fn reports(fault: Fault, run: Run) -> Bool {
  fault.from == run.from
    and fault.to == run.to
    and fault.worst_width == run.worst_width
    and fault.severity == run.severity
    and (every name in fault.related { run.related.has(name) })
    and (every name in run.related { fault.related.has(name) })
}

// Whether a problem is the fallback at this width for something that no standing run tells of.
pub spec fn needs(log: FindingLog, fallbacks: FallbackLog, problem: Problem, width: Int) -> Bool {
  opaque

  any fallback in fallbacks.at(width) {
    fallback.problem == problem
      and every teller in fallback.tellers { not log.stands(teller, width) }
  }
}

// Whether each fallback has its own fault, or a teller that stands, or has all its boxes listed.
pub spec fn meets_all(log: FindingLog, fallbacks: FallbackLog, faults: [Fault]) -> Bool {
  opaque

  every width: Int {
    every fallback in fallbacks.at(width) {
      log.seen(fallback.problem, width) is none
        or has_fault(faults, fallback.problem, width)
        or (any teller in fallback.tellers { log.stands(teller, width) })
        or list_all(faults, fallback.subject, width)
    }
  }
}

pub spec fn list_all(faults: [Fault], subject: Subject, width: Int) -> Bool {
  subject is :boxes(boxes) and every box in boxes {
    any fault in faults { fault.lists(box.name, box.side, width) }
  }
}

// Whether each slight fault is a fallback at a width where the others don't list all its boxes.
pub spec fn has_no_noise(log: FindingLog, fallbacks: FallbackLog, faults: [Fault]) -> Bool {
  opaque

  every fault in faults {
    not log.is_slight(fault) or any width in fault.from..=fault.to {
      any fallback in fallbacks.at(width) {
        fallback.problem == fault.problem and leaves_unlisted(log, faults, fallback.subject, width)
      }
    }
  }
}

pub spec fn leaves_unlisted(
  log: FindingLog,
  faults: [Fault],
  subject: Subject,
  width: Int,
) -> Bool {
  opaque

  :boxes(boxes) = subject else return true
  any box in boxes {
    every fault in faults {
      if fault.lists(box.name, box.side, width) { log.is_slight(fault) }
    }
  }
}
