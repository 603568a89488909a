// Turns the widths at which one problem was seen into exact ranges.

// What's known of a problem at one width. An echo is a problem that another one accounts for, as
// when two labels collide because the cards that hold them do. A shallow one is no deeper than the
// tolerance.
pub data Sighting {
  severity: Int,
  related: List<Text> = [],
  is_echo: Bool = false,
  is_shallow: Bool = false,
}

// Consecutive widths with the same problem. It's an echo only if it's one at all of them, and
// it's slight only if it's shallow at all of them.
pub data Run {
  from: Int,
  to: Int,
  worst_width: Int,
  severity: Int,
  related: Set<Text>,
  is_echo: Bool,
  is_slight: Bool,
}

// Whether it's reported in its own right.
pub fn Run.stands(self) -> Bool { not @is_echo and not @is_slight }

pub type Timeline {
  pub readonly runs: List<Run> = [],
  // What has been recorded at each width.
  pub readonly seen: ProofOnly<SpecMap<Int, Sighting>> = proof_only(SpecMap()),
}
  // The problem was seen at every width of a run, and not at the widths just outside it.
  claim every run in @runs {
    every width in run.from..=run.to { @seen.has(width) }
  }
  claim every run in @runs { not @seen.has(run.from - 1) and not @seen.has(run.to + 1) }

  // Each width at which it was seen is in exactly one run.
  claim every width, _ in @seen {
    any run in @runs { run.from <= width <= run.to }
  }
  claim every i in 0..@runs.size {
    every j in 0..i { @runs[j].to < @runs[i].from }
  }

  // The worst width is the narrowest at which the severity is greatest.
  claim every run in @runs {
    run.from <= run.worst_width <= run.to
      and @seen.get(run.worst_width) is some(worst)
      and worst.severity == run.severity
  }
  claim every run in @runs {
    every width, sighting in @seen {
      if run.from <= width <= run.to {
        sighting.severity < run.severity
          or (sighting.severity == run.severity and width >= run.worst_width)
      }
    }
  }

  // A run has the boxes that were related at any of its widths, and no others.
  claim every run in @runs {
    every width, sighting in @seen {
      if run.from <= width <= run.to {
        every name in sighting.related { run.related.has(name) }
      }
    }
  }
  claim every run in @runs {
    every name in run.related {
      any width, sighting in @seen { run.from <= width <= run.to and sighting.related.has(name) }
    }
  }

  // A run is an echo exactly when it was one at all of its widths.
  claim every run in @runs {
    run.is_echo == every width, sighting in @seen {
      if run.from <= width <= run.to { sighting.is_echo }
    }
  }

  // A run is slight exactly when it was shallow at all of its widths.
  claim every run in @runs {
    run.is_slight == every width, sighting in @seen {
      if run.from <= width <= run.to { sighting.is_shallow }
    }
  }

pub fn Timeline.new() -> Timeline { Timeline {} }

pub fn Timeline.run_at(self, width: Int) -> read Run? {
  claim if result is some(found) {
    found.from <= width <= found.to and any run in @runs { identical(run, found) }
  }

  claim every run in @runs {
    if run.from <= width <= run.to { result is some(found) and identical(run, found) }
  }

  next = try @runs.get(@runs.partition_point(earlier => earlier.to < width))
  if next.from <= width { next } else { none }
}

// Widths have to be recorded in rising order.
pub fn Timeline.record(edit self, width: Size, sighting: Sighting) {
  require if @runs.last() is some(last) { last.to < width }
  claim not (old @seen).has(width) and @seen.get(width) == sighting
  claim every other: Int { other == width or @seen.get(other) == (old @seen).get(other) }

  Sighting { severity, related, is_echo, is_shallow } = sighting
  if edit @runs.last() is some(run) and run.to == width - 1 {
    run.to = width
    if severity > run.severity { (run.worst_width, run.severity) = (width, severity) }
    run.related.extend(related)
    run.is_echo = run.is_echo and is_echo
    run.is_slight = run.is_slight and is_shallow
  } else {
    @runs.push(Run {
      from: width,
      to: width,
      worst_width: width,
      severity,
      related: Set.of(related),
      is_echo,
      is_slight: is_shallow,
    })
  }

  @seen = proof_only(@seen.with_entry(width, sighting))
}
