// Finds the arrangements that last for only a few widths.
//
// Two things are watched for each parent: its *cast*, which is the children that it shows, and how
// each pair of them is placed. Pairs are timed separately, so that unrelated changes a few widths
// apart aren't a jump.
import ./collisions
import ./contacts { Contacts }
import ./findings { Finding }
import ./frames { Frame, Width }
import ./moves { Move, each_candidate_pair }
import ./placements { Outline, Pair, is_same_arrangement, placement }
import ./timelines { Sighting }

// A frame is kept with its contacts, which it takes to tell whether two of its boxes collide.
data Snapshot { frame: Frame, contacts: Contacts, outlines: List<Outline> }

pub type JumpFinder {
  longest_jump: Size,
  tolerance: Size,
  // Enough of the latest frames to hold the longest jump and the width before it.
  recent: Deque<Snapshot>,
  // The boxes that are out of place, by width and parent.
  displaced: Map<(Width, Text), Set<Text>>,
}

pub fn JumpFinder.new(longest_jump: Size, tolerance: Size) -> JumpFinder {
  JumpFinder { longest_jump, tolerance, recent: Deque(), displaced: Map() }
}

// A jump is noticed at the width after its last, so frames have to come in order with none left
// out.
pub fn JumpFinder.observe(
  edit self,
  take frame: Frame,
  overlapping: [(Size, Size)],
  take contacts: Contacts,
) {
  outlines = placements.outlines_in(frame, overlapping, contacts, @tolerance)
  next = Snapshot { frame, contacts, outlines }
  if @recent.last() is some(previous) {
    for at, parent in previous.frame.nodes {
      for jump in @ended_jumps(previous, at, next) {
        for width in jump.widths {
          @displaced.get_or_insert((width, parent.name), Set()).extend(jump.boxes)
        }
      }
    }
  }

  @recent.push_back(next)
  if @recent.size - 1 > @longest_jump { @recent.pop_front() }
}

// Returns each finding with its width, narrowest first.
pub fn JumpFinder.findings(self) -> List<(Width, Finding)> {
  claim every found in result { found.1.problem is :jump(_) }

  var findings = @displaced.map(((width, parent), boxes) => {
    sighting = Sighting { severity: boxes.size, related: boxes.keys() }
    (width, Finding { problem: :jump(parent), sighting })
  })

  findings.sort_by_int(((width, _)) => width)
  findings
}

data Jump { widths: List<Width>, boxes: List<Text> }

// The jumps among one parent's children that are there in `previous` and gone in `next`.
fn JumpFinder.ended_jumps(self, previous: Snapshot, parent_at: Size, next: Snapshot) -> List<Jump> {
  next_parent = next.frame.counterpart(previous.frame, parent_at)
  moves = moves_of_children(previous, parent_at, next, next_parent)
  is_surely_same_cast = next_parent is some(holder)
    and next.frame.nodes[holder].children.size == moves.size
    and moves.all(move => move.after is not none)

  var jumps = List<Jump>()
  if not is_surely_same_cast
      and @ended_cast_jump(previous.frame.nodes[parent_at].name, next) is some(jump) {
    jumps.push(jump)
  }

  each_candidate_pair(moves, (one, other) => {
    if @ended_pair_jump(previous.frame, one.before.at, other.before.at, next) is some(jump) {
      jumps.push(jump)
    }
  })

  jumps
}

// Where each child that a parent shows has gone. `next_parent` is that parent's position in `next`.
fn moves_of_children(
  previous: Snapshot,
  parent_at: Size,
  next: Snapshot,
  next_parent: Size?,
) -> List<Move> {
  previous.frame.nodes[parent_at].children.filter_map(at => {
    if previous.frame.nodes[at].edges.is_empty() { return none }
    next_at = if next_parent is some(holder) {
      next.frame.shown_child(holder, previous.frame, at)
    } else {
      none
    }

    Move { before: previous.outlines[at], after: next_at.map(to => next.outlines[to]) }
  })
}

// The boxes that came or went, if a parent's cast has been brief and changes in `next`.
fn JumpFinder.ended_cast_jump(self, parent: Str, next: Snapshot) -> Jump? {
  brief = try @brief_state(next, seen => shown_children(seen.frame, parent), (a, b) => a == b)
  changed = brief.neighbors.flat_map(neighbor => {
    neighbor.difference(brief.state).union(brief.state.difference(neighbor)).keys()
  })

  Jump { widths: @widths_where(brief.from, _ => true), boxes: changed }
}

// Two siblings in `latest`, if their arrangement has been brief and changes in `next`.
fn JumpFinder.ended_pair_jump(self, latest: Frame, a: Size, b: Size, next: Snapshot) -> Jump? {
  brief = try @brief_state(next, seen => pair_in(seen, latest, a, b), is_same_arrangement)
  if not brief.neighbors.any(pair => pair.is_arranged()) { return none }

  // A collision that's deeper than the tolerance is a fault of its own.
  widths = @widths_where(brief.from, seen => {
    pair = pair_in(seen, latest, a, b) else panic("an arrangement has both its boxes")
    pair.is_arranged() and pair.collision_depth <= @tolerance
  })

  Jump { widths, boxes: [latest.nodes[a].name, latest.nodes[b].name] }
}

fn JumpFinder.widths_where(self, from: Width, is_wanted: fn(Snapshot) -> Bool) -> List<Width> {
  @recent.filter_map(seen => {
    if seen.frame.width >= from and is_wanted(seen) { seen.frame.width } else { none }
  })
}

// A state that held from `from` to the latest width, and the states on either side of it.
data BriefState<State: Owned> { from: Width, state: State, neighbors: List<State> }

// Returns the latest frame's state, if it began a few widths ago and doesn't last into `next`. One
// that reaches the start of the sweep may go on beyond it, so it isn't brief. And there has to be a
// state on at least one side, or the same jump would be reported for all that a box holds.
// `carries_on` compares the states at two consecutive widths.
fn JumpFinder.brief_state<State: Copy + Owned>(
  self,
  next: Snapshot,
  state_in: fn(Snapshot) -> State?,
  carries_on: fn(State, State) -> Bool,
) -> BriefState<State>? {
  state = try state_in(try @recent.last())
  after = state_in(next)
  if after is some(later) and carries_on(state, later) { return none }

  var earliest = state
  for at in reverse 1..@recent.size {
    before = state_in(@recent[at - 1])
    if before is some(earlier) and carries_on(earlier, earliest) {
      earliest = earlier
      continue
    }

    neighbors = [before, after].filter_map(neighbor => neighbor)
    if neighbors.is_empty() { return none }
    return BriefState { from: @recent[at].frame.width, state, neighbors }
  }

  none
}

fn shown_children(frame: Frame, parent: Str) -> Set<Text>? {
  var names = Set<Text>()
  for at in frame.nodes[try frame.position(parent)].children {
    if not frame.nodes[at].edges.is_empty() { names.add(frame.nodes[at].name) }
  }

  names
}

// The positions are those of two siblings in `latest`.
fn pair_in(snapshot: Snapshot, latest: Frame, first: Size, second: Size) -> Pair? {
  Snapshot { frame, contacts, outlines } = snapshot
  at = try frame.counterpart(latest, latest.nodes[first].parent)
  (one, other) =
    (try frame.shown_child(at, latest, first), try frame.shown_child(at, latest, second))
  (a, b) = (frame.nodes[one].edges, frame.nodes[other].edges)
  collision_depth = if a.overlaps(b) { collisions.depth(frame, contacts, one, other) } else { 0 }
  Pair { a, b, placement: placement(outlines[one], outlines[other]), collision_depth }
}
