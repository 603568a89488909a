// Finds the siblings that may be rearranged from one frame to the next, without comparing every
// pair. These are *candidates*, and it's for the caller to say which have really jumped.
//
// A search lines the boxes up along one axis, and skips the pairs that stay in order with no
// overlap on it. It goes down the page, unless going across is much cheaper, as it is for a long
// strip.
// Neither way misses a pair:
//
// - Going down, a skipped pair is one above the other in both frames, so it's placed as it was.
// - Going across, a skipped pair stays apart across. That only settles its placement while the two
//   are level, since above and below come before left and right. So if it's rearranged, one box is
//   above the other in one frame, and more than a nudge from that in the other. A second search
//   finds the pairs that go that way, and the same search, run backward, finds those that come
//   back.
// - Either way, a pair that stays apart across is also skipped if neither box changes its level,
//   since nothing else decides its placement.
//
// A box that's gone from the next frame is a candidate with every other.
import ./geometry { Edges }
import ./leeway
import ./placements { Outline, placement }

// A child that's shown in one frame, and its outline in the next if it's still shown there.
pub data Move { before: read Outline, after: read Outline? }

// About how many comparisons for each box it costs to get ready to go across.
const cost_of_going_across = 32

// Visits every pair that's rearranged, and some that aren't. A pair may come more than once.
pub fn each_candidate_pair(moves: [Move], visit: fn(Move, Move)) {
  if moves.size < 2 { return }
  down = Lineup(moves, :down)
  effort = down.effort()
  if effort > cost_of_going_across {
    across = Lineup(moves, :across)
    if across.effort() + cost_of_going_across < effort {
      each_candidate_going_across(moves, across, visit)
      return
    }
  }

  down.each_unseparated_candidate(moves, visit)
}

fn each_candidate_going_across(moves: [Move], across: Lineup, visit: fn(Move, Move)) {
  across.each_unseparated_candidate(moves, visit)

  // In these two cases, no box starts or stops being above another.
  if across.slots.all(slot => slot.keeps_its_level) or stay_in_one_row(moves) { return }

  forward = moves.filter(move => move.after is not none)
  backward = forward.filter_map(move => Move { before: try move.after, after: move.before })
  each_pair_that_unstacks(forward, (a, b) => visit(forward[a], forward[b]))
  each_pair_that_unstacks(backward, (a, b) => visit(forward[a], forward[b]))
}

// Visits the positions of boxes that stay apart across, where one may go from above the other to
// more than a nudge from that. It allows every pair the deepest seam and the smallest nudge, which
// can only add candidates.
fn each_pair_that_unstacks(moves: [Move], visit: fn(Size, Size)) {
  var seam = 0, nudge = Int.max_value()
  for move in moves {
    seam = max(seam, max(move.before.top_seam, move.before.bottom_seam))
    if move.after is some(after) { nudge = min(nudge, leeway.nudge_for(after.edges.height())) }
  }

  slots = Lineup(moves, :down).slots
  for upper in slots {
    for lower in slots[slots.partition_point(other => other.start < upper.end - seam)..] {
      if upper.next_end - nudge <= lower.least_next_start { break }
      (one, other) = (moves[upper.move], moves[lower.move])
      if stay_apart_across(one, other) and may_be_rearranged(one, other) {
        visit(upper.move, lower.move)
      }
    }
  }
}

// Whether one horizontal line passes through all of these in both frames, and through no seam.
fn stay_in_one_row(moves: [Move]) -> Bool {
  var top = Int.min_value(), bottom = Int.max_value()
  for move in moves {
    (before, after) = (move.before, move.after else move.before)
    top = max(top, max(before.edges.top + before.top_seam, after.edges.top + after.top_seam))
    bottom = min(bottom, before.edges.bottom - before.bottom_seam)
    bottom = min(bottom, after.edges.bottom - after.bottom_seam)
  }

  top < bottom
}

fn may_be_rearranged(a: Move, b: Move) -> Bool {
  a_after = a.after else return true
  b_after = b.after else return true

  // An overlap that lasts can still stop being intended.
  before = placement(a.before, b.before)
  before == :over or placement(a_after, b_after) != before
}

// Whether its top, its bottom and its seams all stay as they are.
fn Move.keeps_its_level(self) -> Bool {
  after = @after else return true
  (@before.edges.top, @before.edges.bottom) == (after.edges.top, after.edges.bottom)
    and (@before.top_seam, @before.bottom_seam) == (after.top_seam, after.bottom_seam)
}

fn stay_apart_across(a: Move, b: Move) -> Bool { a.stays_left_of(b) or b.stays_left_of(a) }

fn Move.stays_left_of(self, other: Move) -> Bool {
  @before.edges.right <= other.before.edges.left
    and @after is some(after)
    and other.after is some(other_after)
    and after.edges.right <= other_after.edges.left
}

type Axis = down | across

// Where a rectangle starts and ends on this axis.
fn Axis.extent(self, edges: Edges) -> (Int, Int) {
  match self {
    :down => (edges.top, edges.bottom)
    :across => (edges.left, edges.right)
  }
}

// Moves in order of where they start on one axis, in the first frame.
data Lineup { slots: List<Slot> }

// A move's position in its list, and where it is on the lineup's axis.
data Slot {
  move: Size,
  start: Int,
  end: Int,
  next_end: Int,
  // The soonest that any box from this one on starts in the next frame.
  least_next_start: Int,
  // This is about its top and bottom, whichever the axis. It's kept here to save asking for each
  // pair.
  keeps_its_level: Bool,
}

// A box that's gone from the next frame counts as filling it, so that it's never skipped.
inline fn Lineup.new(moves: [Move], axis: Axis) -> Lineup {
  var slots = List.filled_by(moves.size, at => {
    move = moves[at]
    (start, end) = axis.extent(move.before.edges)
    (next_start, next_end) =
      move.after.map(after => axis.extent(after.edges)) else (Int.min_value(), Int.max_value())
    Slot {
      move: at,
      start,
      end,
      next_end,
      least_next_start: next_start,
      keeps_its_level: move.keeps_its_level(),
    }
  })

  slots.sort_by_int(slot => slot.start)
  for at in reverse 1..slots.size {
    slots[at - 1].least_next_start = min(slots[at - 1].least_next_start, slots[at].least_next_start)
  }

  Lineup { slots }
}

// Whether this box ends before all those from `other` on start, in both frames.
fn Slot.is_separated_from(self, other: Slot) -> Bool {
  @end <= other.start and @next_end <= other.least_next_start
}

// Guesses from a few of the boxes how many others each is compared with. A wrong guess only costs
// time.
fn Lineup.effort(self) -> Int {
  step = @slots.size / 16 + 1
  var total = 0
  for at in step / 2..@slots.size by step {
    total += @slots[at + 1..].partition_point(other => not @slots[at].is_separated_from(other))
  }

  total / 16
}

// Visits the candidates, apart from some that are separated on this axis in both frames.
fn Lineup.each_unseparated_candidate(self, moves: [Move], visit: fn(Move, Move)) {
  for first, a in @slots {
    for b in @slots[first + 1..] {
      if a.is_separated_from(b) { break }
      (one, other) = (moves[a.move], moves[b.move])
      if a.keeps_its_level and b.keeps_its_level and stay_apart_across(one, other) { continue }
      if may_be_rearranged(one, other) { visit(one, other) }
    }
  }
}
