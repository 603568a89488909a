// A slow model of jumps, which follows every pair of siblings through every width.
import layouts { Rect, Side, viewport }
import ../scenes { Item, Scene }
import ./collisions { shared_depth, unintended_pixels }
import ./seen { Seen }
import ./trees { is_across, shown }

// A state is a list of words, or none where there's nothing to describe. If the state at `at` is
// brief, returns the positions on either side of it.
fn around_brief(states: [List<Text>?], at: Int, longest: Int) -> List<Int> {
  var first = at, last = at
  while first >= 0 and states[first] == states[at] { first -= 1 }
  while last < states.size and states[last] == states[at] { last += 1 }
  if states[at] is none or first < 0 or last == states.size or last - first - 1 > longest {
    return []
  }

  [first, last]
}

fn cast(scene: Scene, parent: Str) -> List<Text>? {
  if parent != viewport and not scene.items.any(item => item.name == parent) { return none }
  shown(scene, parent).map(item => item.name).sorted()
}

// How far one box has to move to be wholly past a side of another, and what counts as a nudge.
data Way { side: Side, distance: Int, nudge: Int }

fn way(a: Rect, b: Rect, side: Side) -> Way {
  distance = match side {
    :top => a.y + a.height - b.y
    :bottom => b.y + b.height - a.y
    :left => a.x + a.width - b.x
    :right => b.x + b.width - a.x
  }

  size = if is_across(side) { min(a.width, b.width) } else { min(a.height, b.height) }
  Way { side, distance: max(0, distance), nudge: max(4, size) / 4 }
}

// The shortest way to part two boxes, if a nudge will do, and the opposite way is longer.
fn way_apart(a: Rect, b: Rect) -> Way? {
  ways = [Side.top, :bottom, :left, :right]
    .map(side => way(a, b, side))
    .filter(one => one.distance <= one.nudge and one.distance < way(b, a, one.side).distance)
  try ways.min_by(one => one.distance)
}

// How far `upper` collides with the top of `lower`, or 0 unless that's as good as touching.
fn seam(scene: Scene, upper: Item, lower: Item, tolerance: Int) -> Int {
  Way { side, distance, .. } = way_apart(upper.rect, lower.rect) else return 0
  if side != :top or not 0 < distance <= tolerance { return 0 }
  if unintended_pixels(scene, upper.name, lower.name) > 0 { distance } else { 0 }
}

fn is_above_but_for_a_seam(scene: Scene, upper: Item, lower: Item, tolerance: Int) -> Bool {
  Way { distance, nudge, .. } = way(upper.rect, lower.rect, :top)
  if not 0 < distance <= nudge or distance >= way(lower.rect, upper.rect, :top).distance {
    return false
  }

  shown(scene, upper.parent).any(other => {
    distance <= max(seam(scene, upper, other, tolerance), seam(scene, other, lower, tolerance))
  })
}

// The side of `b` that `a` is on, if any, and how deeply they collide.
data Placement { a: Rect, b: Rect, side: Side?, depth: Int }

fn Placement.is_arranged(self) -> Bool { @side is not none or @depth == 0 }

fn placement(scene: Scene, parent: Str, first: Str, second: Str, tolerance: Int) -> Placement? {
  siblings = shown(scene, parent)
  a = try siblings.first_where(item => item.name == first)
  b = try siblings.first_where(item => item.name == second)
  var side = way_apart(a.rect, b.rect)?.side
  if side == :left or side == :right {
    if is_above_but_for_a_seam(scene, a, b, tolerance) { side = :top }
    if is_above_but_for_a_seam(scene, b, a, tolerance) { side = :bottom }
  }

  do_collide = unintended_pixels(scene, first, second) > 0
  depth = if do_collide { shared_depth(scene, first, second) } else { 0 }
  Placement { a: a.rect, b: b.rect, side, depth }
}

// Whether a nudge would put `a` as far to that side as it is in `other`.
fn Placement.is_near(self, other: Placement) -> Bool {
  side = other.side else return true
  here = way(@a, @b, side)
  here.distance - here.nudge <= way(other.a, other.b, side).distance
}

// Whether `a` is beside `b`, but is as far above or below it as when it counted as that in `other`.
fn Placement.has_slid_from(self, other: Placement) -> Bool {
  side = other.side else return false
  here = way(@a, @b, side)
  (@side == :left or @side == :right)
    and not is_across(side)
    and here.distance <= min(here.nudge, way(other.a, other.b, side).distance)
}

fn carries_on(before: Placement, now: Placement) -> Bool {
  if before.side == now.side { return before.is_arranged() == now.is_arranged() }
  (now.is_near(before) and before.is_near(now))
    or now.has_slid_from(before)
    or before.has_slid_from(now)
}

// Names a pair's arrangement in each scene by where it began.
fn arrangements(placements: [Placement?]) -> List<List<Text>?> {
  var states = List<List<Text>?>()
  for at in 0..placements.size {
    now = placements[at] else {
      states.push(none)
      continue
    }

    if at > 0 and placements[at - 1] is some(before) and carries_on(before, now) {
      states.push(states[at - 1])
    } else {
      states.push(["since {at}"])
    }
  }

  states
}

// The children of `parent` that are out of place in each scene.
fn displaced(scenes: [Scene], parent: Str, longest: Int, tolerance: Int) -> List<Set<Text>> {
  var boxes = scenes.map(_ => Set<Text>())
  casts = scenes.map(scene => cast(scene, parent))
  for at in 0..scenes.size {
    for side in around_brief(casts, at, longest) {
      if casts[at] is some(here) and casts[side] is some(there) {
        boxes[at].extend((here + there).filter(name => here.has(name) != there.has(name)))
      }
    }
  }

  children = Set.of(casts.flat_map(names => names else []))
  for a in children {
    for b in children {
      if a >= b { continue }
      placements = scenes.map(scene => placement(scene, parent, a, b, tolerance))
      states = arrangements(placements)
      for at in 0..scenes.size {
        now = placements[at] else continue
        if not now.is_arranged() or now.depth > tolerance { continue }
        neighbors = around_brief(states, at, longest).filter_map(side => placements[side])
        if neighbors.any(other => other.is_arranged()) { boxes[at].extend([a, b]) }
      }
    }
  }

  boxes
}

pub fn jumps(scenes: [Scene], longest: Int, tolerance: Int) -> List<Seen> {
  var found = List<Seen>()
  for parent in Set.of(scenes.flat_map(scene => scene.items.map(item => item.parent))) {
    for at, boxes in displaced(scenes, parent, longest, tolerance) {
      if boxes.is_empty() { continue }
      (width, related) = (scenes[at].width, boxes.keys())
      found.push(Seen { problem: :jump(parent), width, severity: boxes.size, related })
    }
  }

  found
}
