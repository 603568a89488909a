part of sweeps

proof fn the_log_gives_a_report(log: FaultLog, frames: [Frame], kept: [Fault]) {
  require is_log_of(log, frames)
  require every fault in kept { log.bears_out(fault) }
  require every problem: Problem, width: Int {
    if reports.is_collision_or_spill(problem)
        and log.seen(problem, width) is some(sighting)
        and not sighting.is_echo {
      any fault in kept { fault.problem == problem and fault.covers(width) }
    }
  }

  require faults.has_no_repeats(kept) and faults.is_in_order(kept)
  claim reports.is_report_of(kept, frames)

  prove every fault in kept {
    if reports.is_collision_or_spill(fault.problem) {
      reports.is_exact(fault, frames) and reports.is_deserved(fault, frames)
    }
  } by {
    what_is_borne_out_is_true(log, frames, fault)
  }

  prove every frame in frames { reports.misses_nothing(kept, frame) }

  unfold reports.is_report_of(kept, frames)
}

proof fn what_is_borne_out_is_true(log: FaultLog, frames: [Frame], fault: Fault) {
  require is_log_of(log, frames)
    and log.bears_out(fault)
    and reports.is_collision_or_spill(fault.problem)
  claim reports.is_exact(fault, frames) and reports.is_deserved(fault, frames)

  unfold log.bears_out(fault)
  prove log.seen(fault.problem, fault.from) is not none
    and log.seen(fault.problem, fault.to) is not none
  first = frames[0].width
  prove every width in fault.from..=fault.to {
    frames[width - first].width == width
      and log.seen(fault.problem, width) is some(sighting)
      and rules.is_as_seen(frames[width - first], fault.problem, sighting)
  }
}
