part of findings

pub proof fn a_run_stands_by_what_was_seen(log: FindingLog, problem: Problem, width: Int) {
  require log.stands(problem, width)
  claim any from: Int, to: Int { from <= width <= to and log.stands_over(problem, from, to) }

  prove every run in log.runs(problem) {
    if run.stands() { log.stands_over(problem, run.from, run.to) }
  }
}

// An unbroken stretch of widths is all in one run.
pub proof fn what_was_seen_makes_a_run_stand(
  log: FindingLog,
  problem: Problem,
  from: Int,
  to: Int,
  width: Int,
) {
  require from <= width <= to and log.stands_over(problem, from, to)
  claim log.stands(problem, width)

  prove log.seen(problem, width) is not none
  prove every run in log.runs(problem) {
    if run.from <= width <= run.to { run.stands() }
  } by {
    prove log.seen(problem, run.from - 1) is none and log.seen(problem, run.to + 1) is none
  }
}
