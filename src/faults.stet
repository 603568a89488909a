// What a sweep reports, and the log that builds it from what's seen at each width.
part proofs/faults

import ./geometry { Side }
import ./listings { BoxSide, Listings }
import ./timelines { Run, Sighting, Timeline }

pub type Problem =
  // Two boxes that overlap, in order of their names. The severity is the area that they share.
  | collision(Text, Text)
  // A box, the container that it sticks out of, and the container's side. The severity is the
  // distance, and the related boxes are the descendants that it carries past that side.
  | spill(Text, Text, Side)
  // The same, where the container hides what sticks out of that side, and nobody can scroll to it.
  | cut_off(Text, Text, Side)
  // A box that's alone below a row that it's part of at other widths. The related boxes are that
  // row's, and the severity is how many it has.
  | lone_wrap(Text)
  // A parent whose children are briefly in another arrangement. The related boxes are those that
  // move, appear or vanish, and the severity is how many there are.
  | jump(Text)

// A problem that's there at every width from `from` to `to`, and not at a tested width next to
// them.
pub data Fault {
  problem: Problem,
  from: Int,
  to: Int,
  // The narrowest width at which the severity is greatest, and the severity there.
  worst_width: Int,
  severity: Int,
  // The other boxes that are involved at any of these widths, sorted by name.
  related: List<Text>,
}

pub spec fn Fault.covers(self, width: Int) -> Bool { @from <= width <= @to }

// Whether this fault for one side has a box in its list, wherever in its range it carries it.
pub spec fn Fault.lists(self, name: Text, side: Side, width: Int) -> Bool {
  @covers(width)
    and @problem is :spill(_, _, past) | :cut_off(_, _, past)
    and past == side
    and @related.has(name)
}

// Whether this severity at this width leaves the fault's worst width as the narrowest of the worst.
pub spec fn Fault.is_no_worse(self, width: Int, severity: Int) -> Bool {
  severity < @severity or (severity == @severity and width >= @worst_width)
}

Fault is Shown {
  fn text(self) -> Text {
    related = @related.join(", ")
    carrying = if @related.is_empty() { "" } else { ", carrying {related}" }
    (what, how_bad) = match @problem {
      :collision(one, other) => ("{one} collides with {other}", "{@severity} px²")
      :spill(box, container, side) =>
        ("{box} spills past the {side.name} of {container}{carrying}", "{@severity} px")
      :cut_off(box, container, side) =>
        ("{box} is cut off at the {side.name} of {container}{carrying}", "{@severity} px")
      :lone_wrap(box) => ("{box} wraps alone below {related}", "a row of {@severity}")
      :jump(parent) =>
        ("{parent} briefly rearranges {related}", @severity.with_noun("box", "boxes"))
    }

    if @from == @to { return "{@from}: {what} ({how_bad})" }
    "{@from}-{@to}: {what} (worst at {@worst_width}: {how_bad})"
  }
}

pub data Finding { problem: Problem, sighting: Sighting }

// Something at one width that has to be told, and the problems whose faults would tell of it. If
// none of those stands, the fault of `problem` is reported, even if it's an echo or slight. But a
// slight one isn't, where faults that aren't slight have all the `boxes` in their lists.
pub data Fallback { problem: Problem, tellers: List<Problem>, boxes: List<BoxSide> = [] }

pub type FallbackLog {
  widths: Map<Fallback, List<Int>> = Map(),
  by_width: ProofOnly<SpecMap<Int, List<Fallback>>> = proof_only(SpecMap()),
}
  claim every fallback: Fallback, width: Int {
    (@widths.get(fallback) is some(all) and all.has(width))
      == (@by_width.get(width) is some(found) and found.has(fallback))
  }

pub fn FallbackLog.new() -> FallbackLog {
  claim every width: Int { result.at(width).is_empty() }

  FallbackLog {}
}

pub spec fn FallbackLog.at(self, width: Int) -> [Fallback] { @by_width.get(width) else [] }

pub fn FallbackLog.record(edit self, width: Int, found: List<Fallback>) {
  proved require @at(width).is_empty()
  claim identical(@at(width), found)
  claim every other: Int {
    other == width or identical(@at(other), (old self).at(other))
  }

  for done, fallback in found {
    invariant every each: Fallback, other: Int {
      (@widths.get(each) is some(all) and all.has(other))
        == if other == width { found[..done].has(each) } else { (old self).at(other).has(each) }
    }

    @widths.get_or_insert(fallback, []).push(width)
  }

  @by_width = proof_only(@by_width.with_entry(width, found))
}

pub type FaultLog { timelines: Map<Problem, Timeline> = Map() }

pub fn FaultLog.new() -> FaultLog {
  claim every problem: Problem, width: Int { result.seen(problem, width) is none }

  FaultLog {}
}

// What has been recorded of a problem at one width.
pub spec fn FaultLog.seen(self, problem: Problem, width: Int) -> Sighting? {
  if @timelines.get(problem) is some(timeline) { timeline.seen.get(width) } else { none }
}

// Each problem's widths have to be recorded in rising order.
pub fn FaultLog.record(edit self, width: Size, findings: [Finding]) {
  claim @adds_to(old self, width, findings)

  for done, finding in findings {
    invariant @adds_to(old self, width, findings[..done])

    @timelines.get_or_insert(finding.problem, Timeline.new()).record(width, finding.sighting)
  }
}

// Whether this log has all that `before` has, and these findings at this width, and nothing else.
pub spec fn FaultLog.adds_to(self, before: FaultLog, width: Int, findings: [Finding]) -> Bool {
  (every finding in findings { @seen(finding.problem, width) == finding.sighting })
    and every problem: Problem, other: Int {
      @seen(problem, other) == before.seen(problem, other)
        or (other == width and any finding in findings { finding.problem == problem })
    }
}

// Echoes and slight faults are dropped as whole ranges, and not width by width, which would cut a
// range short while its problem is still there.
pub fn FaultLog.faults(self, fallbacks: FallbackLog) -> List<Fault> {
  claim every fault in result { @bears_out(fault) }

  // The faults are just those that stand or are needed.
  claim every fault in result {
    @stands(fault.problem, fault.from)
      or any width in fault.from..=fault.to { @needs(fallbacks, fault.problem, width) }
  }

  claim every problem: Problem, width: Int {
    if @stands(problem, width) { has_fault(result, problem, width) }
  }

  claim @meets_all(fallbacks, result) and @has_no_noise(fallbacks, result)
  claim has_no_repeats(result) and is_in_order(result)

  // Which slight runs are needed depends on what all the others list.
  deep = @needed_runs(fallbacks, Listings(), is_slight: false)
  listed = if fallbacks.widths.is_empty() { Listings() } else { @listings(deep) }
  slight = @needed_runs(fallbacks, listed, is_slight: true)
  spec first = deep
  needed = deep.union(slight)
  proof two_rounds_find_what_is_needed(self, fallbacks, Listings(), first, listed, slight, needed)

  var faults = List<Fault>()
  for problem, timeline in @timelines {
    invariant every fault in faults { @bears_out(fault) and not _rest.has(fault.problem) }
    invariant has_no_repeats(faults) and are_wanted(self, faults, needed)
    invariant every done, earlier in @timelines {
      _rest.has(done) or has_runs(self, faults, done, earlier.runs, needed)
    }

    spec before = faults
    for at, run in timeline.runs {
      invariant before.is_prefix_of(faults)
      invariant every fault in faults { @bears_out(fault) }
      invariant every fault in faults[before.size..] {
        fault.problem == problem and at > 0 and fault.from <= timeline.runs[at - 1].to
      }

      invariant has_no_repeats(faults) and are_wanted(self, faults, needed)
      invariant has_runs(self, faults, problem, timeline.runs[..at], needed)

      if not run.stands() and not needed.has((problem, run.from)) { continue }
      fault = fault_of(problem, run)
      proof a_run_is_borne_out(self, timeline, at, fault)
      prove is_wanted(self, fault, needed)
      faults.push(fault)
    }
  }

  faults.sort_by(fault => (fault.from, fault.to))
  proof the_wanted_runs_will_do(self, fallbacks, listed, needed, faults)
  faults
}

// The problem and first width of each slight run that has to be fallen back on, or else of each
// other one.
fn FaultLog.needed_runs(
  self,
  fallbacks: FallbackLog,
  listed: Listings,
  is_slight: Bool,
) -> Set<(Problem, Int)> {
  claim is_round(self, fallbacks, listed, is_slight, result)

  var needed = Set<(Problem, Int)>()
  for fallback, widths in fallbacks.widths {
    invariant are_needed(self, fallbacks, listed, is_slight, needed)
    invariant every earlier, all in fallbacks.widths {
      _rest.has(earlier)
        or every width in all { is_met(self, listed, is_slight, needed, earlier, width) }
    }

    spec before = needed
    for done, width in widths {
      invariant are_needed(self, fallbacks, listed, is_slight, needed)
        and every key in before { needed.has(key) }
      invariant every earlier in widths[..done] {
        is_met(self, listed, is_slight, needed, fallback, earlier)
      }

      run = @run_at(fallback.problem, width) else continue
      if run.is_slight != is_slight
          or @is_told(fallback, width)
          or listed.has_all(fallback.boxes, width) {
        continue
      }

      prove fallbacks.at(width).has(fallback)
      prove is_unlisted(self, fallbacks, listed, fallback.problem, width)
      prove is_needed(self, fallbacks, listed, is_slight, fallback.problem, run.from)
      needed.add((fallback.problem, run.from))
    }
  }

  needed
}

// What's listed by the runs that aren't slight, and that stand or are needed.
fn FaultLog.listings(self, needed: Set<(Problem, Int)>) -> Listings {
  claim every box: BoxSide, width: Int {
    result.has(box, width) == is_listed(self, needed, box, width)
  }

  var listed = Listings()
  for problem, timeline in @timelines {
    invariant every box: BoxSide, width: Int {
      listed.has(box, width) == any done: Problem {
        not _rest.has(done) and any_lists(done, @runs(done), needed, box, width)
      }
    }

    :spill(_, _, side) | :cut_off(_, _, side) = problem else continue
    spec before = listed
    for at, run in timeline.runs {
      invariant every box: BoxSide, width: Int {
        listed.has(box, width)
          == (before.has(box, width) or any_lists(problem, timeline.runs[..at], needed, box, width))
      }

      if not run.is_slight and (run.stands() or needed.has((problem, run.from))) {
        listed.add(run, side)
      }
    }
  }

  listed
}

fn FaultLog.is_told(self, fallback: Fallback, width: Int) -> Bool {
  claim result == any teller in fallback.tellers { @stands(teller, width) }

  fallback.tellers.any(teller => @run_at(teller, width) is some(run) and run.stands())
}

// Whether a problem has a run at this width that's neither an echo nor slight.
pub spec fn FaultLog.stands(self, problem: Problem, width: Int) -> Bool {
  opaque

  any run in @runs(problem) {
    run.from <= width <= run.to and not run.is_echo and not run.is_slight
  }
}

// Whether a problem is the fallback at this width for something that no standing run tells of.
pub spec fn FaultLog.needs(self, fallbacks: FallbackLog, problem: Problem, width: Int) -> Bool {
  opaque

  any fallback in fallbacks.at(width) {
    fallback.problem == problem and every teller in fallback.tellers { not @stands(teller, width) }
  }
}

// Whether each fallback has its own fault, or a teller that stands, or has all its boxes listed.
pub spec fn FaultLog.meets_all(self, fallbacks: FallbackLog, faults: [Fault]) -> Bool {
  opaque

  every width: Int {
    every fallback in fallbacks.at(width) {
      @seen(fallback.problem, width) is none
        or has_fault(faults, fallback.problem, width)
        or (any teller in fallback.tellers { @stands(teller, width) })
        or list_all(faults, fallback.boxes, width)
    }
  }
}

pub spec fn list_all(faults: [Fault], boxes: [BoxSide], width: Int) -> Bool {
  not boxes.is_empty() and every box in boxes {
    any fault in faults { fault.lists(box.name, box.side, width) }
  }
}

// Whether each slight fault is a fallback at a width where the others don't list all its boxes.
pub spec fn FaultLog.has_no_noise(self, fallbacks: FallbackLog, faults: [Fault]) -> Bool {
  opaque

  every fault in faults {
    not @is_slight(fault) or any width in fault.from..=fault.to {
      any fallback in fallbacks.at(width) {
        fallback.problem == fault.problem and @leaves_unlisted(faults, fallback.boxes, width)
      }
    }
  }
}

pub spec fn FaultLog.leaves_unlisted(self, faults: [Fault], boxes: [BoxSide], width: Int) -> Bool {
  opaque

  boxes.is_empty() or any box in boxes {
    every fault in faults {
      if fault.lists(box.name, box.side, width) { @is_slight(fault) }
    }
  }
}

pub spec fn FaultLog.is_slight(self, fault: Fault) -> Bool {
  opaque

  every width in fault.from..=fault.to {
    @seen(fault.problem, width) is some(sighting) and sighting.is_shallow
  }
}

spec fn FaultLog.runs(self, problem: Problem) -> [Run] {
  if @timelines.get(problem) is some(timeline) { timeline.runs } else { [] }
}

fn FaultLog.run_at(self, problem: Problem, width: Int) -> read Run? {
  from self
  claim if result is some(found) {
    found.from <= width <= found.to and any run in @runs(problem) { identical(run, found) }
  }

  claim every run in @runs(problem) {
    if run.from <= width <= run.to { result is some(found) and identical(run, found) }
  }

  (try @timelines.get(problem)).run_at(width)
}

fn fault_of(problem: Problem, run: Run) -> Fault {
  claim result.problem == problem and reports(result, run)

  Fault {
    problem,
    from: run.from,
    to: run.to,
    worst_width: run.worst_width,
    severity: run.severity,
    related: run.related.keys().sorted(),
  }
}

spec fn reports(fault: Fault, run: Run) -> Bool {
  fault.from == run.from
    and fault.to == run.to
    and fault.worst_width == run.worst_width
    and fault.severity == run.severity
    and (every name in fault.related { run.related.has(name) })
    and (every name in run.related { fault.related.has(name) })
}

pub spec fn has_fault(faults: [Fault], problem: Problem, width: Int) -> Bool {
  any fault in faults { fault.problem == problem and fault.covers(width) }
}

pub spec fn has_no_repeats(faults: [Fault]) -> Bool {
  every j in 0..faults.size {
    every i in 0..j {
      faults[i].problem != faults[j].problem or faults[i].from != faults[j].from
    }
  }
}

pub spec fn is_in_order(faults: [Fault]) -> Bool {
  every j in 0..faults.size {
    every i in 0..j {
      faults[i].from < faults[j].from
        or (faults[i].from == faults[j].from and faults[i].to <= faults[j].to)
    }
  }
}

// Whether a fault says just what was recorded of its problem, over a whole range of widths.
pub spec fn FaultLog.bears_out(self, fault: Fault) -> Bool {
  opaque

  Fault { problem, from, to, worst_width, severity, related } = fault
  @seen(problem, from - 1) is none
    and @seen(problem, to + 1) is none
    and fault.covers(worst_width)
    and @seen(problem, worst_width)?.severity == severity
    and (every width in from..=to {
      @seen(problem, width) is some(sighting)
        and fault.is_no_worse(width, sighting.severity)
        and every name in sighting.related { related.has(name) }
    })
    and (every name in related {
      any width in from..=to {
        @seen(problem, width) is some(sighting) and sighting.related.has(name)
      }
    })
}

// Whether a problem was seen all through a range, and wasn't always an echo, or always shallow.
pub spec fn FaultLog.stands_over(self, problem: Problem, from: Int, to: Int) -> Bool {
  opaque

  (every width in from..=to { @seen(problem, width) is not none })
    and (any width in from..=to {
      @seen(problem, width) is some(sighting) and not sighting.is_echo
    })
    and any width in from..=to {
      @seen(problem, width) is some(sighting) and not sighting.is_shallow
    }
}
