fn runs_of(severities: [(Size, Int)]) -> List<(Int, Int, Int)> {
  var timeline = Timeline {}
  for (width, severity) in severities { timeline.record(width, Sighting { severity }) }
  timeline.runs.map(run => (run.from, run.to, run.worst_width))
}

test "a gap of one width splits a run" {
  expect runs_of([(0, 1), (1, 5), (2, 2), (4, 9)]) == [(0, 2, 1), (4, 4, 4)]
}

test "a tie for the worst goes to the narrowest width" {
  expect runs_of([(7, 1), (8, 3), (9, 3)]) == [(7, 9, 8)]
}

test "a run gathers its related boxes, and is an echo only if it always was" {
  var timeline = Timeline {}
  timeline.record(1, Sighting { severity: 1, related: ["a"], is_echo: true })
  timeline.record(2, Sighting { severity: 1, related: ["b", "a"] })
  timeline.record(3, Sighting { severity: 1, is_echo: true })
  timeline.record(5, Sighting { severity: 1, related: ["c"], is_echo: true })
  expect timeline.runs.map(run => run.related.keys()) == [["a", "b"], ["c"]]
  expect timeline.runs.map(run => run.is_echo) == [false, true]
}
