// Chooses which runs are reported as faults, once the sweep is over. There are three sorts:
//
// 1. Those that stand, being neither echoes nor slight.
// 2. Deep ones that a fallback needs, since none of its tellers stands.
// 3. Slight ones that a fallback needs, unless the first two sorts list all its boxes.
//
// Each sort depends only on those before it, so they're found in that order.
part proofs/selection

import ./fallbacks { Fallback, FallbackLog, Subject }
import ./faults { Fault, Problem, has_fault, has_no_repeats, is_in_order }
import ./findings { FindingLog }
import ./listings { BoxSide, Listings }
import ./timelines { Run, Timeline }

// No two runs of one problem start at the same width.
data RunId { problem: Problem, from: Int }

// Echoes and slight faults are dropped as whole ranges, and not width by width, which would cut a
// range short while its problem is still there.
pub fn faults_to_report(log: FindingLog, fallbacks: FallbackLog) -> List<Fault> {
  claim every fault in result { log.bears_out(fault) }

  // The faults are just those that stand or are needed.
  claim every fault in result {
    log.stands(fault.problem, fault.from)
      or any width in fault.from..=fault.to { needs(log, fallbacks, fault.problem, width) }
  }

  claim every problem: Problem, width: Int {
    if log.stands(problem, width) { has_fault(result, problem, width) }
  }

  claim meets_all(log, fallbacks, result) and has_no_noise(log, fallbacks, result)
  claim has_no_repeats(result) and is_in_order(result)

  needed = needed_runs(log, fallbacks)
  var faults = List<Fault>()
  for problem, timeline in log.timelines {
    invariant every fault in faults { log.bears_out(fault) and not _rest.has(fault.problem) }
    invariant has_no_repeats(faults) and are_all_chosen(log, fallbacks, faults)
    invariant every done, earlier in log.timelines {
      _rest.has(done) or has_chosen_runs(log, fallbacks, faults, done, earlier.runs)
    }

    spec before = faults
    for at, run in timeline.runs {
      invariant before.is_prefix_of(faults)
      invariant every fault in faults { log.bears_out(fault) }
      invariant every fault in faults[before.size..] {
        fault.problem == problem and at > 0 and fault.from <= timeline.runs[at - 1].to
      }

      invariant has_no_repeats(faults) and are_all_chosen(log, fallbacks, faults)
      invariant has_chosen_runs(log, fallbacks, faults, problem, timeline.runs[..at])

      if not run.stands() and not needed.has(RunId { problem, from: run.from }) { continue }
      fault = fault_of(problem, run)
      proof a_run_is_borne_out(log, timeline, at, fault)
      prove is_from_a_chosen_run(log, fallbacks, fault)
      faults.push(fault)
    }
  }

  faults.sort_by(fault => (fault.from, fault.to))
  proof the_chosen_runs_will_do(log, fallbacks, faults)
  faults
}

// The runs that are reported for a fallback's sake.
fn needed_runs(log: FindingLog, fallbacks: FallbackLog) -> Set<RunId> {
  claim every problem: Problem {
    every run in log.runs(problem) {
      result.has(RunId { problem, from: run.from })
        == (is_needed_deep_run(log, fallbacks, problem, run)
          or is_needed_slight_run(log, fallbacks, problem, run))
    }
  }

  // Most sweeps have no fallbacks, and can skip the listings.
  if fallbacks.widths.is_empty() { return Set() }
  deep = needed_deep_runs(log, fallbacks)
  listings = listings_of(log, deep)
  proof listings_are_of_the_deep_faults(log, fallbacks, deep, listings)
  deep.union(needed_slight_runs(log, fallbacks, listings))
}

fn needed_deep_runs(log: FindingLog, fallbacks: FallbackLog) -> Set<RunId> {
  claim are_the_needed_deep_runs(log, fallbacks, result)

  var needed = Set<RunId>()
  for fallback, widths in fallbacks.widths {
    invariant has_only_needed_deep_runs(log, fallbacks, needed)
    invariant every earlier, all in fallbacks.widths {
      _rest.has(earlier) or every width in all { has_deep_run_for(log, needed, earlier, width) }
    }

    timeline = log.timelines.get(fallback.problem) else continue
    spec before = needed
    for done, width in widths {
      invariant has_only_needed_deep_runs(log, fallbacks, needed)
      invariant every id in before { needed.has(id) }
      invariant every earlier in widths[..done] { has_deep_run_for(log, needed, fallback, earlier) }

      run = timeline.run_at(width) else continue
      if run.is_slight or is_told(log, fallback, width) { continue }
      prove fallbacks.at(width).has(fallback)
      prove needs(log, fallbacks, fallback.problem, width)
      prove is_needed_deep_run(log, fallbacks, fallback.problem, run)
      needed.add(RunId { problem: fallback.problem, from: run.from })
    }
  }

  prove every width: Int {
    every fallback in fallbacks.at(width) { has_deep_run_for(log, needed, fallback, width) }
  }

  needed
}

fn needed_slight_runs(log: FindingLog, fallbacks: FallbackLog, listings: Listings) -> Set<RunId> {
  proved require are_the_deep_listings(log, fallbacks, listings)
  claim every problem: Problem {
    every run in log.runs(problem) {
      result.has(RunId { problem, from: run.from })
        == is_needed_slight_run(log, fallbacks, problem, run)
    }
  }

  var needed = Set<RunId>()
  for fallback, widths in fallbacks.widths {
    invariant has_only_needed_slight_runs(log, fallbacks, needed)
    invariant every earlier, all in fallbacks.widths {
      _rest.has(earlier)
        or every width in all { has_slight_run_for(log, fallbacks, needed, earlier, width) }
    }

    timeline = log.timelines.get(fallback.problem) else continue
    spec before = needed
    for done, width in widths {
      invariant has_only_needed_slight_runs(log, fallbacks, needed)
      invariant every id in before { needed.has(id) }
      invariant every earlier in widths[..done] {
        has_slight_run_for(log, fallbacks, needed, fallback, earlier)
      }

      run = timeline.run_at(width) else continue
      if not run.is_slight or is_told(log, fallback, width) { continue }
      if fallback.subject is :boxes(boxes) and listings.has_all(boxes, width) { continue }
      prove fallbacks.at(width).has(fallback)
      prove is_needed_slight_run(log, fallbacks, fallback.problem, run)
      needed.add(RunId { problem: fallback.problem, from: run.from })
    }
  }

  needed
}

// What's listed by the deep runs that stand or are needed.
fn listings_of(log: FindingLog, needed: Set<RunId>) -> Listings {
  claim every box: BoxSide, width: Int {
    result.has(box, width)
      == any problem: Problem { any_lists(problem, log.runs(problem), needed, box, width) }
  }

  var listings = Listings()
  for problem, timeline in log.timelines {
    invariant every box: BoxSide, width: Int {
      listings.has(box, width) == any done: Problem {
        not _rest.has(done) and any_lists(done, log.runs(done), needed, box, width)
      }
    }

    :spill(_, _, side) | :cut_off(_, _, side) = problem else continue
    spec before = listings
    for at, run in timeline.runs {
      invariant every box: BoxSide, width: Int {
        listings.has(box, width)
          == (before.has(box, width) or any_lists(problem, timeline.runs[..at], needed, box, width))
      }

      if not run.is_slight and (run.stands() or needed.has(RunId { problem, from: run.from })) {
        listings.add(run, side)
      }
    }
  }

  listings
}

fn is_told(log: FindingLog, fallback: Fallback, width: Int) -> Bool {
  claim result == any teller in fallback.tellers { log.stands(teller, width) }

  fallback.tellers.any(teller => log.run_at(teller, width) is some(run) and run.stands())
}

fn fault_of(problem: Problem, run: Run) -> Fault {
  claim result.problem == problem and reports(result, run)

  Fault {
    problem,
    from: run.from,
    to: run.to,
    worst_width: run.worst_width,
    severity: run.severity,
    related: run.related.keys().sorted(),
  }
}

spec fn reports(fault: Fault, run: Run) -> Bool {
  fault.from == run.from
    and fault.to == run.to
    and fault.worst_width == run.worst_width
    and fault.severity == run.severity
    and (every name in fault.related { run.related.has(name) })
    and (every name in run.related { fault.related.has(name) })
}

// Whether a problem is the fallback at this width for something that no standing run tells of.
pub spec fn needs(log: FindingLog, fallbacks: FallbackLog, problem: Problem, width: Int) -> Bool {
  opaque

  any fallback in fallbacks.at(width) {
    fallback.problem == problem
      and every teller in fallback.tellers { not log.stands(teller, width) }
  }
}

// Whether each fallback has its own fault, or a teller that stands, or has all its boxes listed.
pub spec fn meets_all(log: FindingLog, fallbacks: FallbackLog, faults: [Fault]) -> Bool {
  opaque

  every width: Int {
    every fallback in fallbacks.at(width) {
      log.seen(fallback.problem, width) is none
        or has_fault(faults, fallback.problem, width)
        or (any teller in fallback.tellers { log.stands(teller, width) })
        or list_all(faults, fallback.subject, width)
    }
  }
}

pub spec fn list_all(faults: [Fault], subject: Subject, width: Int) -> Bool {
  subject is :boxes(boxes) and every box in boxes {
    any fault in faults { fault.lists(box.name, box.side, width) }
  }
}

// Whether each slight fault is a fallback at a width where the others don't list all its boxes.
pub spec fn has_no_noise(log: FindingLog, fallbacks: FallbackLog, faults: [Fault]) -> Bool {
  opaque

  every fault in faults {
    not log.is_slight(fault) or any width in fault.from..=fault.to {
      any fallback in fallbacks.at(width) {
        fallback.problem == fault.problem and leaves_unlisted(log, faults, fallback.subject, width)
      }
    }
  }
}

pub spec fn leaves_unlisted(
  log: FindingLog,
  faults: [Fault],
  subject: Subject,
  width: Int,
) -> Bool {
  opaque

  :boxes(boxes) = subject else return true
  any box in boxes {
    every fault in faults {
      if fault.lists(box.name, box.side, width) { log.is_slight(fault) }
    }
  }
}
