part of faults

proof fn a_run_is_borne_out(log: FaultLog, timeline: Timeline, at: Size, fault: Fault) {
  require log.timelines.get(fault.problem) is some(kept) and identical(kept, timeline)
  require at < timeline.runs.size
    and not timeline.runs[at].is_echo
    and reports(fault, timeline.runs[at])
  claim log.bears_out(fault)

  run = timeline.runs[at]
  prove every width: Int { log.seen(fault.problem, width) == timeline.seen.get(width) }
  prove every width in run.from..=run.to { timeline.seen.has(width) }
  prove every width in run.from..=run.to {
    timeline.seen.get(width) is some(sighting) and fault.is_no_worse(width, sighting.severity)
  }

  prove every width in run.from..=run.to {
    timeline.seen.get(width) is some(sighting)
      and every name in sighting.related { fault.related.has(name) }
  }

  prove every name in fault.related {
    any width, sighting in timeline.seen {
      run.from <= width <= run.to and sighting.related.has(name)
    }
  }

  unfold log.bears_out(fault)
}

// Whether each of these runs is among the faults, unless it's an echo.
spec fn has_runs(faults: [Fault], problem: Problem, runs: [Run]) -> Bool {
  every run in runs {
    run.is_echo or any fault in faults {
      fault.problem == problem and fault.from == run.from and fault.to == run.to
    }
  }
}
