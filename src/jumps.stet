// Finds the arrangements that last for only a few widths.
//
// Two things are watched for each parent: which children it shows, and how each pair of them is
// placed. Pairs are timed separately, so that unrelated changes a few widths apart aren't a jump.
import ./collisions
import ./contacts { Contacts }
import ./faults { Finding }
import ./frames { Frame, Node, Width }
import ./geometry { Edges }
import ./timelines { Sighting }

type Placement = above | below | left | right | over

// A frame is kept with its contacts, which it takes to tell whether two of its boxes collide.
data Snapshot { frame: Frame, contacts: Contacts }

pub type JumpFinder {
  longest_jump: Size,
  // Enough of the latest frames to hold the longest jump and the width before it.
  recent: Deque<Snapshot>,
  // The boxes that are out of place, by width and parent.
  displaced: Map<(Width, Text), Set<Text>>,
}

pub fn JumpFinder.new(longest_jump: Size) -> JumpFinder {
  JumpFinder { longest_jump, recent: Deque(), displaced: Map() }
}

// A jump is noticed at the width after its last, so frames have to come in order with none left
// out.
pub fn JumpFinder.observe(edit self, take frame: Frame, take contacts: Contacts) {
  next = Snapshot { frame, contacts }
  if @recent.last() is some(Snapshot { frame: previous, .. }) {
    for parent in previous.nodes {
      for jump in @ended_jumps(previous, parent, next) {
        for width in jump.from..=previous.width {
          @displaced.get_or_insert((width, parent.name), Set()).extend(jump.boxes)
        }
      }
    }
  }

  @recent.push_back(next)
  if @recent.size - 1 > @longest_jump { @recent.pop_front() }
}

// Returns each finding with its width, narrowest first.
pub fn JumpFinder.findings(self) -> List<(Width, Finding)> {
  claim every found in result { found.1.problem is :jump(_) }

  var findings = @displaced.map(((width, parent), boxes) => {
    sighting = Sighting { severity: boxes.size, related: boxes.keys() }
    (width, Finding { problem: :jump(parent), sighting })
  })

  findings.sort_by_int(((width, _)) => width)
  findings
}

data Jump { from: Width, boxes: List<Text> }

// A child that's shown in one frame, and its edges in the next if it's still shown there.
data Move { name: Str, before: Edges, after: Edges? }

// The jumps among one parent's children that are there in `previous` and gone in `next`.
fn JumpFinder.ended_jumps(self, previous: Frame, parent: Node, next: Snapshot) -> List<Jump> {
  next_parent = next.frame.position(parent.name)
  var moves = parent.children.filter_map(at => {
    child = previous.nodes[at]
    if child.edges.is_empty() { return none }
    next_at = if next_parent is some(holder) {
      next.frame.shown_child(holder, child.name)
    } else {
      none
    }

    Move {
      name: child.name,
      before: child.edges,
      after: next_at.map(to => next.frame.nodes[to].edges),
    }
  })

  var jumps = List<Jump>()
  is_same_cast = next_parent is some(holder)
    and next.frame.nodes[holder].children.size == moves.size
    and moves.all(move => move.after is not none)
  if not is_same_cast
      and @brief_state(next, seen => shown_children(seen.frame, parent.name), (a, b) => a == b)
        is some(brief) {
    changed = brief.neighbors.flat_map(neighbor => {
      neighbor.difference(brief.state).union(brief.state.difference(neighbor)).keys()
    })

    jumps.push(Jump { from: brief.from, boxes: changed })
  }

  each_rearranged_pair(edit moves, (a, b) => {
    brief =
      @brief_state(next, seen => pair_in(seen, parent.name, a, b), is_same_arrangement) else return
    jumps.push(Jump { from: brief.from, boxes: [a, b] })
  })

  jumps
}

// Most pairs in a long list are one above the other in both frames. Going down the page lets those
// be skipped together, so that the time doesn't grow with the square of the list's length.
fn each_rearranged_pair(edit moves: [Move], visit: fn(Str, Str)) {
  if moves.size < 2 { return }

  // A long row is skipped in the same way, once it's turned into a column.
  if are_level(moves.map(move => move.before)) and are_level(moves.filter_map(move => move.after)) {
    for edit move in moves {
      move.before = move.before.transposed()
      move.after = move.after.map(edges => edges.transposed())
    }
  }

  moves.sort_by_int(move => move.before.top)

  // The highest that any box from each position on is in the next frame. One that's gone from it
  // counts as highest of all, so that it's never skipped.
  var highest: List<Int> = moves.map(move => move.after?.top else Int.min_value())
  for at in reverse 1..highest.size { highest[at - 1] = min(highest[at - 1], highest[at]) }

  for first, a in moves {
    for second in first + 1..moves.size {
      b = moves[second]
      if a.after is some(a_after) {
        if a.before.bottom <= b.before.top and a_after.bottom <= highest[second] { break }

        // An overlap that lasts can still stop being intended.
        before = placement(a.before, b.before)
        if before != :over and b.after is some(b_after) and placement(a_after, b_after) == before {
          continue
        }
      }

      visit(a.name, b.name)
    }
  }
}

// Whether one horizontal line passes through all of these.
fn are_level(boxes: [Edges]) -> Bool {
  lowest = boxes.max_by(box => box.top) else return true
  boxes.all(box => box.bottom > lowest.top)
}

// A state that held from `from` to the latest width, and the states on either side of it.
data BriefState<State: Owned> { from: Width, state: State, neighbors: List<State> }

// Returns the latest frame's state, if it began a few widths ago and doesn't last into `next`. One
// that reaches the start of the sweep may go on beyond it, so it isn't brief. And there has to be a
// state on at least one side, or the same jump would be reported for all that a box holds.
// `carries_on` compares the states at two consecutive widths.
fn JumpFinder.brief_state<State: Copy + Owned>(
  self,
  next: Snapshot,
  state_in: fn(Snapshot) -> State?,
  carries_on: fn(State, State) -> Bool,
) -> BriefState<State>? {
  state = try state_in(try @recent.last())
  after = state_in(next)
  if after is some(later) and carries_on(state, later) { return none }

  var earliest = state
  for at in reverse 1..@recent.size {
    before = state_in(@recent[at - 1])
    if before is some(earlier) and carries_on(earlier, earliest) {
      earliest = earlier
      continue
    }

    neighbors = [before, after].filter_map(neighbor => neighbor)
    if neighbors.is_empty() { return none }
    return BriefState { from: @recent[at].frame.width, state, neighbors }
  }

  none
}

fn shown_children(frame: Frame, parent: Str) -> Set<Text>? {
  var names = Set<Text>()
  for at in frame.nodes[try frame.position(parent)].children {
    if not frame.nodes[at].edges.is_empty() { names.add(frame.nodes[at].name) }
  }

  names
}

// Two siblings at one width, and where `a` is as seen from `b`.
data Pair { a: Edges, b: Edges, placement: Placement }

// Boxes that collide are in no arrangement, since that's a fault of its own.
fn pair_in(snapshot: Snapshot, parent: Str, first: Str, second: Str) -> Pair? {
  Snapshot { frame, contacts } = snapshot
  at = try frame.position(parent)
  (one, other) = (try frame.shown_child(at, first), try frame.shown_child(at, second))
  if collisions.collide(frame, contacts, one, other) { return none }
  (a, b) = (frame.nodes[one].edges, frame.nodes[other].edges)
  Pair { a, b, placement: placement(a, b) }
}

// A box that's diagonally across from another goes from above it to beside it when one edge drifts
// past another, and rounding can send it back and forth. That's all one arrangement.
fn is_same_arrangement(one: Pair, other: Pair) -> Bool {
  one.placement == other.placement
    or (one.is_nearly(other.placement) and other.is_nearly(one.placement))
}

fn Pair.is_nearly(self, placement: Placement) -> Bool {
  down = slack(@a.bottom - @a.top, @b.bottom - @b.top)
  across = slack(@a.right - @a.left, @b.right - @b.left)
  match placement {
    :above => @a.bottom <= @b.top + down
    :below => @b.bottom <= @a.top + down
    :left => @a.right <= @b.left + across
    :right => @b.right <= @a.left + across
    :over => true
  }
}

// How far an edge may drift past another. It's more than a pixel, since rounding adds up down a
// column.
fn slack(one_size: Int, other_size: Int) -> Int { max(1, min(one_size, other_size) / 4) }

// Where `a` is, as seen from `b`.
fn placement(a: Edges, b: Edges) -> Placement {
  claim if not a.is_empty() and not b.is_empty() { (result == :over) == a.overlaps(b) }

  if a.bottom <= b.top { return :above }
  if b.bottom <= a.top { return :below }
  if a.right <= b.left { return :left }
  if b.right <= a.left { return :right }
  :over
}
