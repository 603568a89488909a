test "the same siblings give the same runs, whether they're listed or the rest are" {
  chosen = each(0..32)
  ranks: List<Size> = [3, 0, 4, 1, 2]
  listed = ranks.filter(rank => (chosen >> rank) % 2 == 1)
  runs = runs_around(ranks.filter(rank => not listed.has(rank)), 5)
  singles = listed.map(rank => Run.only(rank))
  expect merged(singles) == runs and merged(runs + singles) == runs
  for rank in 0..=5 {
    expect runs.any(run => run.from <= rank < run.to) == listed.has(rank)
  }
}
