import random
import ./placements { Pair, is_same_arrangement }

fn random_outline(edit rng: random.Rng, at: Size, spread: Int, least_height: Int) -> Outline {
  (left, top) = (4 * at + rng.below(8), rng.below(spread))
  edges = Edges {
    left,
    top,
    right: left + rng.between(1, 6),
    bottom: top + least_height + rng.below(9),
  }

  Outline { at, edges, top_seam: rng.below(3), bottom_seam: rng.below(3) }
}

fn is_rearranged(a: Move, b: Move) -> Bool {
  before = pair_of(a.before, b.before)
  after = pair_of(a.after else return true, b.after else return true)
  before.placement == :over or not is_same_arrangement(before, after)
}

fn pair_of(a: Outline, b: Outline) -> Pair {
  Pair { a: a.edges, b: b.edges, placement: placement(a, b), collision_depth: 0 }
}

test "no rearranged pair is skipped, going down or across" (seed: u32) {
  var rng = random.new(seed)
  (spread, least_height) = (rng.between(1, 30), rng.between(1, 12))
  first = List.filled_by(12, at => random_outline(edit rng, at, spread, least_height))
  second = List.filled_by(12, at => random_outline(edit rng, at, spread, least_height))
  moves = List.filled_by(12, at => match rng.below(20) {
    0 => Move { before: first[at], after: none }
    1..=4 => Move { before: first[at], after: second[at] }
    else => Move { before: first[at], after: first[at] }
  })

  var down = Set<(Size, Size)>(), across = Set<(Size, Size)>()
  each_candidate_pair(moves, (a, b) => { down.add((a.before.at, b.before.at)) })
  lineup = Lineup(moves, :across)
  each_candidate_going_across(moves, lineup, (a, b) => { across.add((a.before.at, b.before.at)) })
  for b in 0..moves.size {
    for a in 0..b {
      if not is_rearranged(moves[a], moves[b]) { continue }
      expect down.has((a, b)) or down.has((b, a))
      expect across.has((a, b)) or across.has((b, a))
    }
  }
}
