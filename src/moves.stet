// Finds the siblings that may be rearranged from one frame to the next, without comparing every
// pair.
import ./geometry { Edges }
import ./leeway
import ./placements { Outline, placement }

// A child that's shown in one frame, and its outline in the next if it's still shown there.
pub data Move { before: read Outline, after: read Outline? }

// About how many comparisons for each box it costs to get ready to go across.
const cost_of_going_across = 32

// Most pairs in a long list are one above the other in both frames. Going down the page lets those
// be skipped together, so that the time doesn't grow with the square of the list's length. A long
// strip is skipped in the same way, by going across.
pub fn each_rearranged_pair(moves: [Move], visit: fn(Move, Move)) {
  if moves.size < 2 { return }
  down = Column(moves, edges => edges)
  effort = down.effort()
  if effort > cost_of_going_across {
    across = Column(moves, edges => edges.transposed())
    if across.effort() + cost_of_going_across < effort {
      each_pair_going_across(moves, across, visit)
      return
    }
  }

  down.each_unstacked_pair(moves, visit)
}

// Boxes that stay far apart across can still go from one above the other to side by side, or back.
fn each_pair_going_across(moves: [Move], across: Column, visit: fn(Move, Move)) {
  across.each_unstacked_pair(moves, visit)
  if across.slots.all(slot => slot.keeps_its_level) or stay_in_one_row(moves) { return }

  staying = moves.filter(move => move.after is not none)
  undone = staying.filter_map(move => Move { before: try move.after, after: move.before })
  each_pair_that_comes_level(staying, (a, b) => visit(staying[a], staying[b]))
  each_pair_that_comes_level(undone, (a, b) => visit(staying[a], staying[b]))
}

// Visits the positions of boxes that stay apart across, where one may go from above the other to
// more than a nudge from that.
fn each_pair_that_comes_level(moves: [Move], visit: fn(Size, Size)) {
  var seam = 0, nudge = Int.max_value()
  for move in moves {
    seam = max(seam, max(move.before.top_seam, move.before.bottom_seam))
    if move.after is some(after) { nudge = min(nudge, leeway.nudge_for(after.edges.height())) }
  }

  slots = Column(moves, edges => edges).slots
  for a in slots {
    for b in slots[slots.partition_point(other => other.top < a.bottom - seam)..] {
      if a.next_bottom - nudge <= b.highest { break }
      (one, other) = (moves[a.move], moves[b.move])
      if stay_apart_across(one, other) and may_be_rearranged(one, other) { visit(a.move, b.move) }
    }
  }
}

// Whether one horizontal line passes through all of these in both frames, and through no seam.
fn stay_in_one_row(moves: [Move]) -> Bool {
  var top = Int.min_value(), bottom = Int.max_value()
  for move in moves {
    (before, after) = (move.before, move.after else move.before)
    top = max(top, max(before.edges.top + before.top_seam, after.edges.top + after.top_seam))
    bottom = min(bottom, before.edges.bottom - before.bottom_seam)
    bottom = min(bottom, after.edges.bottom - after.bottom_seam)
  }

  top < bottom
}

fn may_be_rearranged(a: Move, b: Move) -> Bool {
  a_after = a.after else return true
  b_after = b.after else return true

  // An overlap that lasts can still stop being intended.
  before = placement(a.before, b.before)
  before == :over or placement(a_after, b_after) != before
}

fn Move.keeps_its_level(self) -> Bool {
  after = @after else return true
  (@before.edges.top, @before.edges.bottom) == (after.edges.top, after.edges.bottom)
    and (@before.top_seam, @before.bottom_seam) == (after.top_seam, after.bottom_seam)
}

fn stay_apart_across(a: Move, b: Move) -> Bool { a.stays_left_of(b) or b.stays_left_of(a) }

fn Move.stays_left_of(self, other: Move) -> Bool {
  @before.edges.right <= other.before.edges.left
    and @after is some(after)
    and other.after is some(other_after)
    and after.edges.right <= other_after.edges.left
}

// Moves from the top down, as they are in the first frame.
data Column { slots: List<Slot> }

data Slot {
  move: Size,
  top: Int,
  bottom: Int,
  next_bottom: Int,
  // The highest that any box from this one on is in the next frame.
  highest: Int,
  keeps_its_level: Bool,
}

// A box that's gone from the next frame counts as filling it, so that it's never skipped.
fn Column.new(moves: [Move], turned: fn(Edges) -> Edges) -> Column {
  var slots = List.filled_by(moves.size, at => {
    before = turned(moves[at].before.edges)
    after = moves[at].after.map(outline => turned(outline.edges))
    Slot {
      move: at,
      top: before.top,
      bottom: before.bottom,
      next_bottom: after?.bottom else Int.max_value(),
      highest: after?.top else Int.min_value(),
      keeps_its_level: moves[at].keeps_its_level(),
    }
  })

  slots.sort_by_int(slot => slot.top)
  for at in reverse 1..slots.size {
    slots[at - 1].highest = min(slots[at - 1].highest, slots[at].highest)
  }

  Column { slots }
}

// Whether this box is above all those from `other` on, in both frames.
fn Slot.is_clear_from(self, other: Slot) -> Bool {
  @bottom <= other.top and @next_bottom <= other.highest
}

// Guesses from a few of the boxes how many others each is compared with. A wrong guess only costs
// time.
fn Column.effort(self) -> Int {
  step = @slots.size / 16 + 1
  var total = 0
  for at in step / 2..@slots.size by step {
    total += @slots[at + 1..].partition_point(other => not @slots[at].is_clear_from(other))
  }

  total / 16
}

// Visits the pairs that may be rearranged, apart from some that are stacked in both frames.
fn Column.each_unstacked_pair(self, moves: [Move], visit: fn(Move, Move)) {
  for first, a in @slots {
    for b in @slots[first + 1..] {
      if a.is_clear_from(b) { break }
      (one, other) = (moves[a.move], moves[b.move])
      if a.keeps_its_level and b.keeps_its_level and stay_apart_across(one, other) { continue }
      if may_be_rearranged(one, other) { visit(one, other) }
    }
  }
}
