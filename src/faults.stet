// What a sweep reports, and the log that builds it from what's seen at each width.
import ./geometry { Side }
import ./timelines { Run, Sighting, Timeline }

pub type Problem =
  // Two boxes that overlap, in order of their names. The severity is the area that they share.
  | collision(Text, Text)
  // A box, the container that it sticks out of, and the container's side. The severity is the
  // distance, and the related boxes are the descendants that it carries past that side.
  | spill(Text, Text, Side)
  // A box that's alone below a row that it's part of at other widths. The related boxes are that
  // row's, and the severity is how many it has.
  | lone_wrap(Text)
  // A parent whose children are briefly in another arrangement. The related boxes are those that
  // move, appear or vanish, and the severity is how many there are.
  | jump(Text)

// A problem that's there at every width from `from` to `to`, and not at a tested width next to
// them.
pub data Fault {
  problem: Problem,
  from: Int,
  to: Int,
  // The narrowest width at which the severity is greatest, and the severity there.
  worst_width: Int,
  severity: Int,
  // The other boxes that are involved at any of these widths, sorted by name.
  related: List<Text>,
}

Fault is Shown {
  fn text(self) -> Text {
    related = @related.join(", ")
    (what, how_bad) = match @problem {
      :collision(one, other) => ("{one} collides with {other}", "{@severity} px²")
      :spill(box, container, side) => {
        carrying = if @related.is_empty() { "" } else { ", carrying {related}" }
        ("{box} spills past the {side.name} of {container}{carrying}", "{@severity} px")
      }
      :lone_wrap(box) => ("{box} wraps alone below {related}", "a row of {@severity}")
      :jump(parent) =>
        ("{parent} briefly rearranges {related}", @severity.with_noun("box", "boxes"))
    }

    if @from == @to { return "{@from}: {what} ({how_bad})" }
    "{@from}-{@to}: {what} (worst at {@worst_width}: {how_bad})"
  }
}

pub data Finding { problem: Problem, sighting: Sighting }

pub type FaultLog { timelines: Map<Problem, Timeline> = Map() }

pub fn FaultLog.new() -> FaultLog { FaultLog {} }

// Each problem's widths have to be recorded in rising order.
pub fn FaultLog.record(edit self, width: Size, findings: [Finding]) {
  for finding in findings {
    @timelines.get_or_insert(finding.problem, Timeline.new()).record(width, finding.sighting)
  }
}

// Echoes are dropped as whole ranges, and not width by width, which would cut a range short while
// its problem is still there.
pub fn FaultLog.faults(self) -> List<Fault> {
  claim every fault in result {
    @timelines.get(fault.problem) is some(timeline)
      and any run in timeline.runs { not run.is_echo and reports(fault, run) }
  }

  claim every problem, timeline in @timelines {
    every run in timeline.runs {
      run.is_echo or any fault in result { fault.problem == problem and reports(fault, run) }
    }
  }

  var faults = List<Fault>()
  for problem, timeline in @timelines {
    for run in timeline.runs {
      if run.is_echo { continue }
      faults.push(Fault {
        problem,
        from: run.from,
        to: run.to,
        worst_width: run.worst_width,
        severity: run.severity,
        related: run.related.keys().sorted(),
      })
    }
  }

  faults.sort_by(fault => (fault.from, fault.to))
  faults
}

spec fn reports(fault: Fault, run: Run) -> Bool {
  fault.from == run.from
    and fault.to == run.to
    and fault.worst_width == run.worst_width
    and fault.severity == run.severity
}
