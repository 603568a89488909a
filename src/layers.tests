test "the same siblings give the same ranges, whether they're listed or the rest are" {
  chosen = each(0..32)
  ranks: List<Size> = [3, 0, 4, 1, 2]
  listed = ranks.filter(rank => (chosen >> rank) % 2 == 1)
  ranges = ranges_around(ranks.filter(rank => not listed.has(rank)), 5)
  singles = listed.map(rank => RankRange.only(rank))
  expect merged(singles) == ranges and merged(ranges + singles) == ranges
  for rank in 0..=5 {
    expect ranges.any(range => range.from <= rank < range.to) == listed.has(rank)
  }
}
