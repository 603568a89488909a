// Compares the reported faults with a slow model, which asks at each width whether each problem is
// there, and calls none of the package's code.
import layouts { Fault, Overflow, Problem, Rect, Side, viewport }
import ./scenes {
  Item, Scene, layout_of, pixels, random_creep, random_cutters, random_piles, random_rows,
  random_scenes, random_seams, stretches,
}

data Seen {
  problem: Problem,
  width: Int,
  severity: Int,
  related: List<Text> = [],
  is_own: Bool = true,
  // A wrap or a jump has none.
  depth: Int? = none,
}

// A box's name, and then those of the boxes that hold it.
fn lineage(scene: Scene, name: Str) -> List<Text> {
  var line: List<Text> = [name]
  if scene.items.first_where(item => item.name == name) is some(item) {
    line += lineage(scene, item.parent)
  }

  line
}

fn are_kin(scene: Scene, a: Str, b: Str) -> Bool {
  lineage(scene, a).has(b) or lineage(scene, b).has(a)
}

fn share_a_pixel(a: Rect, b: Rect) -> Bool {
  (any x in a.x..a.x + a.width { b.x <= x < b.x + b.width })
    and any y in a.y..a.y + a.height { b.y <= y < b.y + b.height }
}

// Whether a pixel is hidden by a cutter that holds `box`, and doesn't hold `other`.
fn is_hidden(scene: Scene, box: Str, other: Str, x: Int, y: Int) -> Bool {
  scene.items.any(cutter => {
    ((cutter.across != :shows and not 0 <= x - cutter.rect.x < cutter.rect.width)
        or (cutter.down != :shows and not 0 <= y - cutter.rect.y < cutter.rect.height))
      and lineage(scene, box).has(cutter.name)
      and not lineage(scene, other).has(cutter.name)
  })
}

fn common_pixels(scene: Scene, a: Str, b: Str) -> List<(Int, Int)> {
  if not share_a_pixel(scene.rect(a), scene.rect(b)) { return [] }
  pixels(scene.rect(a))
    .intersection(pixels(scene.rect(b)))
    .keys()
    .filter(((x, y)) => not is_hidden(scene, a, b, x, y) and not is_hidden(scene, b, a, x, y))
}

fn shared_pixels(scene: Scene, a: Str, b: Str) -> Int { common_pixels(scene, a, b).size }

fn shared_depth(scene: Scene, a: Str, b: Str) -> Int {
  common = common_pixels(scene, a, b)
  min(Set.of(common.map(((x, _)) => x)).size, Set.of(common.map(((_, y)) => y)).size)
}

fn with_contents(scene: Scene, name: Str) -> List<Item> {
  scene.items.filter(item => lineage(scene, item.name).has(name))
}

fn reaches(scene: Scene, asker: Str, named: Str) -> Bool {
  targets = with_contents(scene, named)
  with_contents(scene, asker).any(a => targets.any(b => shared_pixels(scene, a.name, b.name) > 0))
}

fn asks_to_overlap(scene: Scene, a: Str, b: Str) -> Bool {
  scene.items.any(asker => {
    lineage(scene, a).has(asker.name)
      and not lineage(scene, b).has(asker.name)
      and asker.may_overlap.any(name => {
        lineage(scene, b).has(name)
          or (lineage(scene, name).has(b) and reaches(scene, asker.name, name))
      })
  })
}

fn unintended_pixels(scene: Scene, a: Str, b: Str) -> Int {
  if are_kin(scene, a, b) or asks_to_overlap(scene, a, b) or asks_to_overlap(scene, b, a) {
    return 0
  }

  shared_pixels(scene, a, b)
}

fn collisions(scene: Scene) -> List<Seen> {
  scene.items.flat_map(a => scene.items.filter_map(b => {
    if a.name >= b.name { return none }
    severity = unintended_pixels(scene, a.name, b.name)
    if severity == 0 { return none }
    is_own =
      unintended_pixels(scene, a.parent, b.name) + unintended_pixels(scene, a.name, b.parent) == 0
    depth = shared_depth(scene, a.name, b.name)
    Seen { problem: :collision(a.name, b.name), width: scene.width, severity, is_own, depth }
  }))
}

// How far a box reaches in one direction.
fn reach(scene: Scene, name: Str, side: Side) -> Int {
  rect = scene.rect(name)
  match side {
    :left => -rect.x
    :right => rect.x + rect.width
    :top => -rect.y
    :bottom => rect.y + rect.height
  }
}

fn is_across(side: Side) -> Bool { side == :left or side == :right }

fn overflow(scene: Scene, name: Str, side: Side) -> Overflow {
  item = scene.items.first_where(other => other.name == name) else return :shows
  if is_across(side) { item.across } else { item.down }
}

fn can_scroll_past(scene: Scene, name: Str, side: Side) -> Bool {
  overflow(scene, name, side) == :scrolls and (side == :right or side == :bottom)
}

fn screen_of(scene: Scene, item: Item, side: Side) -> Text {
  lineage(scene, item.parent).first_where(name => overflow(scene, name, side) != :shows)
    else viewport
}

fn container_of(scene: Scene, item: Item, side: Side) -> Text {
  if item.stays_in == :viewport { screen_of(scene, item, side) } else { item.parent }
}

// The cutters on one axis among `outer` and the holders between it and `inner`.
fn cutters_between(scene: Scene, outer: Item, inner: Item, side: Side) -> List<Text> {
  lineage(scene, inner.parent)
    .filter(name => overflow(scene, name, side) != :shows and lineage(scene, name).has(outer.name))
}

// Where a box starts and ends on one axis.
fn ends(scene: Scene, name: Str, side: Side) -> (Int, Int) {
  rect = scene.rect(name)
  if is_across(side) { (rect.x, rect.x + rect.width) } else { (rect.y, rect.y + rect.height) }
}

// How far out these cutters let a box be seen, if they let any of it be. It's taken a pixel at a
// time, or whole if it has no length.
fn cut_reach(scene: Scene, name: Str, cutters: [Text], side: Side) -> Int? {
  (start, end) = ends(scene, name, side)
  pieces = List.filled_by(max(1, end - start), at => (start + at, min(start + at + 1, end)))
  windows = cutters.map(cutter => ends(scene, cutter, side))
  pieces
    .filter(((from, to)) => windows.all(((low, high)) => low <= from and to <= high))
    .map(((from, to)) => if side == :left or side == :top { -from } else { to })
    .max()
}

fn carries(scene: Scene, outer: Item, inner: Item, side: Side) -> Bool {
  if outer.stays_in == :nothing or not lineage(scene, inner.parent).has(outer.name) { return false }
  container = container_of(scene, outer, side)
  cutters = cutters_between(scene, outer, inner, side)
  edge = cut_reach(scene, inner.name, cutters, side) else return false
  not can_scroll_past(scene, container, side)
    and reach(scene, container, side) < edge <= reach(scene, outer.name, side)
    and (inner.stays_in == :viewport or edge <= reach(scene, inner.parent, side))
}

// How far out a box could be if it and its holders were all within their containers.
fn mended_reach(scene: Scene, name: Str, side: Side) -> Int {
  item = scene.items.first_where(other => other.name == name) else return reach(scene, name, side)
  if item.stays_in == :nothing { return reach(scene, name, side) }
  min(reach(scene, name, side), mended_reach(scene, container_of(scene, item, side), side))
}

// A spill is a box's own unless it's carried by a box whose spill is its own, and that would end up
// on the screen, with no cutter between them.
fn is_own_spill(scene: Scene, item: Item, side: Side) -> Bool {
  not scene.items.any(outer => {
    carries(scene, outer, item, side)
      and cutters_between(scene, outer, item, side).is_empty()
      and is_own_spill(scene, outer, side)
      and mended_reach(scene, outer.name, side) <= reach(scene, screen_of(scene, item, side), side)
  })
}

fn spills(scene: Scene, side: Side) -> List<Seen> {
  scene.items.filter_map(item => {
    container = container_of(scene, item, side)
    (limit, edge) = (reach(scene, container, side), reach(scene, item.name, side))
    if item.stays_in == :nothing or edge <= limit { return none }
    if can_scroll_past(scene, container, side) { return none }
    carried = scene.items.filter(inner => carries(scene, item, inner, side))
    Seen {
      problem: if overflow(scene, container, side) == :shows {
        :spill(item.name, container, side)
      } else {
        :cut_off(item.name, container, side)
      },
      width: scene.width,
      severity: edge - limit,
      related: carried.map(inner => inner.name),
      is_own: is_own_spill(scene, item, side),
      depth: edge - limit,
    }
  })
}

fn shown(scene: Scene, parent: Str) -> List<Item> {
  scene.children(parent).filter(item => item.rect.width * item.rect.height > 0)
}

fn is_parked(scene: Scene, item: Item) -> Bool {
  item.stays_in == :nothing and Side.all.any(side => {
    screen = screen_of(scene, item, side)
    (start, end) = ends(scene, item.name, side)
    (low, high) = ends(scene, screen, side)
    is_past = if side == :left or side == :top { end <= low } else { start >= high }
    is_past and not can_scroll_past(scene, screen, side)
  })
}

fn unparked(scene: Scene, parent: Str) -> List<Item> {
  shown(scene, parent).filter(item => not is_parked(scene, item))
}

// Whether `a` runs into `b` by no more than the tolerance, or half its own height rounded up.
fn is_above(a: Rect, b: Rect, tolerance: Int) -> Bool {
  overlap = a.y + a.height - b.y
  (a.y, a.height) != (b.y, b.height) and overlap <= tolerance and 2 * overlap <= a.height + 1
}

fn is_level(a: Rect, b: Rect, tolerance: Int) -> Bool {
  not is_above(a, b, tolerance) and not is_above(b, a, tolerance)
}

fn are_in_separate_rows(a: Rect, b: Rect, tolerance: Int) -> Bool {
  overlap = min(a.y + a.height - b.y, b.y + b.height - a.y)
  overlap <= tolerance and 2 * overlap < a.height and 2 * overlap < b.height
}

// Whether two boxes with the same top and bottom overlap, and each reaches further one way.
fn are_tucked(a: Rect, b: Rect) -> Bool {
  (a.y, a.height) == (b.y, b.height)
    and (a.x - b.x) * (a.x + a.width - b.x - b.width) > 0
    and share_a_pixel(a, b)
}

fn lies_over(scene: Scene, item: Item, other: Item, tolerance: Int) -> Bool {
  share_a_pixel(item.rect, other.rect)
    and not are_in_separate_rows(item.rect, other.rect, tolerance)
    and asks_to_overlap(scene, item.name, other.name)
    and not are_tucked(item.rect, other.rect)
    and (item.rect.width <= other.rect.width or not asks_to_overlap(scene, other.name, item.name))
}

fn is_backdrop(scene: Scene, item: Item, tolerance: Int) -> Bool {
  unparked(scene, item.parent)
    .any(other => other.rect.width < item.rect.width and lies_over(scene, other, item, tolerance))
}

fn has_as_backdrop(scene: Scene, item: Item, other: Item, tolerance: Int) -> Bool {
  item.rect.width < other.rect.width
    and item.may_overlap.any(name => are_kin(scene, name, other.name))
    and not are_tucked(item.rect, other.rect)
    and is_backdrop(scene, other, tolerance)
}

fn beneath(scene: Scene, item: Item, tolerance: Int) -> List<Text> {
  unparked(scene, item.parent)
    .filter(other => {
      lies_over(scene, item, other, tolerance) or has_as_backdrop(scene, item, other, tolerance)
    })
    .map(other => other.name)
}

// A box's row, and the nearest one above it.
data Seat { name: Text, row: List<Text>, row_above: List<Text> }

// Siblings make rows with those that lie over the same ones, unless they're level with two rows.
fn seats(scene: Scene, tolerance: Int) -> List<Seat> {
  layers = scene.items
    .filter(item => unparked(scene, item.parent).has(item))
    .group_by(item => (item.parent, beneath(scene, item, tolerance)))
  layers.values().flat_map(layer => {
    seated = layer.filter(item => {
      level = layer.filter(other => is_level(item.rect, other.rect, tolerance))
      not level.any(a => level.any(b => is_above(a.rect, b.rect, tolerance)))
    })

    seated.map(item => {
      higher = seated.filter(other => is_above(other.rect, item.rect, tolerance))
      nearest = higher.first_where(a => not higher.any(b => is_above(a.rect, b.rect, tolerance)))
      row_above = nearest.map(other => row_of(seated, other, tolerance)) else []
      Seat { name: item.name, row: row_of(seated, item, tolerance), row_above }
    })
  })
}

fn row_of(seated: [Item], item: Item, tolerance: Int) -> List<Text> {
  seated.filter(other => is_level(item.rect, other.rect, tolerance)).map(other => other.name)
}

fn wraps(scenes: [Scene], tolerance: Int) -> List<Seen> {
  all = scenes.flat_map(scene => seats(scene, tolerance).map(seat => (scene.width, seat)))
  all.filter_map(((width, lone)) => {
    related = lone.row_above
    if lone.row.size != 1 or related.size < 2 { return none }
    if not all.any(((_, seat)) => seat.row.has(lone.name) and related.has(seat.name)) {
      return none
    }

    Seen { problem: :lone_wrap(lone.name), width, severity: related.size, related }
  })
}

// A state is a list of words, or none where there's nothing to describe. If the state at `at` is
// brief, returns the positions on either side of it.
fn around_brief(states: [List<Text>?], at: Int, longest: Int) -> List<Int> {
  var first = at, last = at
  while first >= 0 and states[first] == states[at] { first -= 1 }
  while last < states.size and states[last] == states[at] { last += 1 }
  if states[at] is none or first < 0 or last == states.size or last - first - 1 > longest {
    return []
  }

  [first, last]
}

fn cast(scene: Scene, parent: Str) -> List<Text>? {
  if parent != viewport and not scene.items.any(item => item.name == parent) { return none }
  shown(scene, parent).map(item => item.name).sorted()
}

// How far one box has to move to be wholly past a side of another, and what counts as a nudge.
data Way { side: Side, distance: Int, nudge: Int }

fn way(a: Rect, b: Rect, side: Side) -> Way {
  distance = match side {
    :top => a.y + a.height - b.y
    :bottom => b.y + b.height - a.y
    :left => a.x + a.width - b.x
    :right => b.x + b.width - a.x
  }

  size = if is_across(side) { min(a.width, b.width) } else { min(a.height, b.height) }
  Way { side, distance: max(0, distance), nudge: max(4, size) / 4 }
}

// The shortest way to part two boxes, if a nudge will do, and the opposite way is longer.
fn way_apart(a: Rect, b: Rect) -> Way? {
  ways = [Side.top, :bottom, :left, :right]
    .map(side => way(a, b, side))
    .filter(one => one.distance <= one.nudge and one.distance < way(b, a, one.side).distance)
  try ways.min_by(one => one.distance)
}

// How far `upper` collides with the top of `lower`, or 0 unless that's as good as touching.
fn seam(scene: Scene, upper: Item, lower: Item, tolerance: Int) -> Int {
  Way { side, distance, .. } = way_apart(upper.rect, lower.rect) else return 0
  if side != :top or not 0 < distance <= tolerance { return 0 }
  if unintended_pixels(scene, upper.name, lower.name) > 0 { distance } else { 0 }
}

fn is_above_but_for_a_seam(scene: Scene, upper: Item, lower: Item, tolerance: Int) -> Bool {
  Way { distance, nudge, .. } = way(upper.rect, lower.rect, :top)
  if not 0 < distance <= nudge or distance >= way(lower.rect, upper.rect, :top).distance {
    return false
  }

  shown(scene, upper.parent).any(other => {
    distance <= max(seam(scene, upper, other, tolerance), seam(scene, other, lower, tolerance))
  })
}

// The side of `b` that `a` is on, if any, and how deeply they collide.
data Placement { a: Rect, b: Rect, side: Side?, depth: Int }

fn Placement.is_arranged(self) -> Bool { @side is not none or @depth == 0 }

fn placement(scene: Scene, parent: Str, first: Str, second: Str, tolerance: Int) -> Placement? {
  siblings = shown(scene, parent)
  a = try siblings.first_where(item => item.name == first)
  b = try siblings.first_where(item => item.name == second)
  var side = way_apart(a.rect, b.rect)?.side
  if side == :left or side == :right {
    if is_above_but_for_a_seam(scene, a, b, tolerance) { side = :top }
    if is_above_but_for_a_seam(scene, b, a, tolerance) { side = :bottom }
  }

  do_collide = unintended_pixels(scene, first, second) > 0
  depth = if do_collide { shared_depth(scene, first, second) } else { 0 }
  Placement { a: a.rect, b: b.rect, side, depth }
}

// Whether a nudge would put `a` as far to that side as it is in `other`.
fn Placement.is_near(self, other: Placement) -> Bool {
  side = other.side else return true
  here = way(@a, @b, side)
  here.distance - here.nudge <= way(other.a, other.b, side).distance
}

// Whether `a` is beside `b`, but is as far above or below it as when it counted as that in `other`.
fn Placement.has_slid_from(self, other: Placement) -> Bool {
  side = other.side else return false
  here = way(@a, @b, side)
  (@side == :left or @side == :right)
    and not is_across(side)
    and here.distance <= min(here.nudge, way(other.a, other.b, side).distance)
}

fn carries_on(before: Placement, now: Placement) -> Bool {
  if before.side == now.side { return before.is_arranged() == now.is_arranged() }
  (now.is_near(before) and before.is_near(now))
    or now.has_slid_from(before)
    or before.has_slid_from(now)
}

// Names a pair's arrangement in each scene by where it began.
fn arrangements(placements: [Placement?]) -> List<List<Text>?> {
  var states = List<List<Text>?>()
  for at in 0..placements.size {
    now = placements[at] else {
      states.push(none)
      continue
    }

    if at > 0 and placements[at - 1] is some(before) and carries_on(before, now) {
      states.push(states[at - 1])
    } else {
      states.push(["since {at}"])
    }
  }

  states
}

// The children of `parent` that are out of place in each scene.
fn displaced(scenes: [Scene], parent: Str, longest: Int, tolerance: Int) -> List<Set<Text>> {
  var boxes = scenes.map(_ => Set<Text>())
  casts = scenes.map(scene => cast(scene, parent))
  for at in 0..scenes.size {
    for side in around_brief(casts, at, longest) {
      if casts[at] is some(here) and casts[side] is some(there) {
        boxes[at].extend((here + there).filter(name => here.has(name) != there.has(name)))
      }
    }
  }

  children = Set.of(casts.flat_map(names => names else []))
  for a in children {
    for b in children {
      if a >= b { continue }
      placements = scenes.map(scene => placement(scene, parent, a, b, tolerance))
      states = arrangements(placements)
      for at in 0..scenes.size {
        now = placements[at] else continue
        if not now.is_arranged() or now.depth > tolerance { continue }
        neighbors = around_brief(states, at, longest).filter_map(side => placements[side])
        if neighbors.any(other => other.is_arranged()) { boxes[at].extend([a, b]) }
      }
    }
  }

  boxes
}

fn jumps(scenes: [Scene], longest: Int, tolerance: Int) -> List<Seen> {
  var found = List<Seen>()
  for parent in Set.of(scenes.flat_map(scene => scene.items.map(item => item.parent))) {
    for at, boxes in displaced(scenes, parent, longest, tolerance) {
      if boxes.is_empty() { continue }
      (width, related) = (scenes[at].width, boxes.keys())
      found.push(Seen { problem: :jump(parent), width, severity: boxes.size, related })
    }
  }

  found
}

fn Seen.is_deep(self, tolerance: Int) -> Bool {
  if @depth is some(depth) { depth > tolerance } else { true }
}

// Whether a collision is between these two boxes, or ones that hold them.
fn shows_overlap(scene: Scene, problem: Problem, a: Str, b: Str) -> Bool {
  holders = lineage(scene, a) + lineage(scene, b)
  problem is :collision(one, other) and holders.has(one) and holders.has(other)
}

fn names_or_lists(problem: Problem, related: [Text], name: Str, side: Side) -> Bool {
  problem is :spill(box, _, past) | :cut_off(box, _, past)
    and past == side
    and (box == name or related.has(name))
}

fn lists(fault: Fault, name: Str, side: Side, width: Int) -> Bool {
  fault.from <= width <= fault.to
    and fault.related.has(name)
    and names_or_lists(fault.problem, fault.related, name, side)
}

// The sightings that tell of a box, outermost first, or none if it needn't be told of.
fn tellers_of(scene: Scene, here: [Seen], item: Item, side: Side, tolerance: Int) -> List<Seen> {
  tellers = here.filter(seen => names_or_lists(seen.problem, seen.related, item.name, side))
  if not tellers.any(seen => not seen.related.has(item.name) and seen.is_deep(tolerance)) {
    return if is_deeply_lost(scene, item, side, tolerance) { tellers } else { [] }
  }

  screen = screen_of(scene, item, side)
  tellers.filter(seen => {
    seen.problem is :spill(box, _, _) | :cut_off(box, _, _)
      and not lineage(scene, screen).has(box)
      and mended_reach(scene, box, side) <= reach(scene, screen, side)
  })
}

// The problems that have to be reported in a scene, as well as those that are `told` already. None
// is reported for a box that's in the list of one of the `listing` faults.
fn untold(
  scene: Scene,
  here: [Seen],
  told: [Problem],
  listing: [Fault],
  tolerance: Int,
) -> List<Problem> {
  var problems = List<Problem>()
  for seen in here {
    :collision(a, b) = seen.problem else continue
    tellers = here.filter(other => shows_overlap(scene, other.problem, a, b))
    if tellers.any(other => told.has(other.problem)) { continue }
    if tellers.filter(other => other.is_deep(tolerance)) == [seen] { problems.push(seen.problem) }
  }

  for item in scene.items {
    for side in Side.all {
      tellers = tellers_of(scene, here, item, side, tolerance)
      if tellers.any(seen => told.has(seen.problem)) { continue }
      if listing.any(fault => lists(fault, item.name, side, scene.width)) { continue }
      innermost = tellers.last() else continue
      problems.push((tellers.first_where(seen => seen.is_deep(tolerance)) else innermost).problem)
    }
  }

  problems
}

// The fault for each stretch of a problem that's wanted.
fn faults_where(all: [Seen], is_wanted: fn([Seen]) -> Bool) -> List<Fault> {
  var faults = List<Fault>()
  for problem, sightings in all.group_by(seen => seen.problem) {
    for (from, to) in stretches(sightings.map(seen => seen.width)) {
      within = sightings.filter(seen => from <= seen.width <= to)
      related = Set.of(within.flat_map(seen => seen.related)).keys().sorted()
      if not is_wanted(within) { continue }
      worst = within.sorted_by(seen => (-seen.severity, seen.width))[0]
      faults.push(Fault {
        problem,
        from,
        to,
        worst_width: worst.width,
        severity: worst.severity,
        related,
      })
    }
  }

  faults
}

fn expected_faults(scenes: [Scene], all: [Seen], tolerance: Int) -> Set<Fault> {
  standing = faults_where(all, within => {
    within.any(seen => seen.is_own) and within.any(seen => seen.is_deep(tolerance))
  })

  if tolerance == 0 { return Set.of(standing) }
  deep = standing + needed_faults(scenes, all, standing, [], tolerance)
    .filter(fault => not is_slight(fault, all, tolerance))
  Set.of(deep + needed_faults(scenes, all, standing, deep, tolerance))
}

fn needed_faults(
  scenes: [Scene],
  all: [Seen],
  standing: [Fault],
  listing: [Fault],
  tolerance: Int,
) -> List<Fault> {
  needed = Map.of(scenes, scene => {
    here = all.filter(seen => seen.width == scene.width)
    told = standing.filter(fault => fault.from <= scene.width <= fault.to)
    (scene.width, untold(scene, here, told.map(fault => fault.problem), listing, tolerance))
  })

  faults_where(all, within => {
    within.any(seen => needed.get(seen.width) is some(problems) and problems.has(seen.problem))
  })
}

fn compare_with_model(scenes: [Scene], longest_jump: Size) {
  var all = List<Seen>()
  for scene in scenes {
    all += collisions(scene)
    for side in Side.all { all += spills(scene, side) }
  }

  for tolerance in 0..4 {
    faults = sweep(scenes, longest_jump, tolerance)
    rearranged = wraps(scenes, tolerance) + jumps(scenes, longest_jump, tolerance)
    expected = expected_faults(scenes, all + rearranged, tolerance)
    expect Set.of(faults) == expected and faults.size == expected.size
    expect faults.map(fault => (fault.from, fault.to)).is_sorted()
  }
}

fn sweep(scenes: [Scene], longest_jump: Size = 5, tolerance: Size = 0) -> List<Fault> {
  (from, to) = (scenes[0].width, scenes[scenes.size - 1].width)
  layouts.find_faults(from, to, width => layout_of(scenes, width), longest_jump, tolerance)
}

test "the faults are exactly the model's" (seed: u32) {
  compare_with_model(random_scenes(seed), longest_jump: Int(seed % 7))
}

test "the faults are exactly the model's when boxes keep changing rows" (seed: u32) {
  compare_with_model(random_rows(seed), longest_jump: 0)
}

test "the faults are exactly the model's when many boxes name each other" (seed: u32) {
  compare_with_model(random_piles(seed), longest_jump: 1)
}

test "the faults are exactly the model's when boxes clip and scroll" (seed: u32) {
  compare_with_model(random_cutters(seed), longest_jump: 1)
}

test "the faults are exactly the model's when small spills add up" (seed: u32) {
  compare_with_model(random_creep(seed), longest_jump: 1)
}

test "the faults are exactly the model's when siblings overlap a little" (seed: u32) {
  compare_with_model(random_seams(seed), longest_jump: Int(seed % 4) + 1)
}

test "the random layouts have every kind of fault" {
  var kinds = Set<Text>()
  for seed in 0..20 {
    (plain, cutting) = (random_scenes(u32(seed)), random_cutters(u32(seed)))
    for fault in layouts.find_faults(6, 21, width => layout_of(plain, width)) {
      kinds.add(kind_of(fault))
    }

    for fault in layouts.find_faults(6, 13, width => layout_of(cutting, width)) {
      if fault.problem is :cut_off(_, _, _) { kinds.add(kind_of(fault)) }
    }
  }

  expect kinds.size == 7
}

fn kind_of(fault: Fault) -> Text {
  match fault.problem {
    :collision(_, _) => "collision"
    :spill(_, _, _) => if fault.related.is_empty() { "spill" } else { "carrying spill" }
    :cut_off(_, _, _) => if fault.related.is_empty() { "cut-off" } else { "carrying cut-off" }
    :lone_wrap(_) => "wrap"
    :jump(_) => "jump"
  }
}

// The tests below are about what a user would miss, and don't depend on how faults are grouped.

fn is_reported(faults: [Fault], width: Int, matches: fn(Fault) -> Bool) -> Bool {
  faults.any(fault => fault.from <= width <= fault.to and matches(fault))
}

test "every unintended overlap is reported, for its own boxes or ones that hold them" (seed: u32) {
  scenes = random_scenes(seed)
  faults = layouts.find_faults(6, 21, width => layout_of(scenes, width))
  for scene in scenes {
    for seen in collisions(scene) {
      :collision(a, b) = seen.problem else continue
      holders = lineage(scene, a) + lineage(scene, b)
      expect is_reported(faults, scene.width, fault => {
        fault.problem is :collision(one, other) and holders.has(one) and holders.has(other)
      })
    }
  }
}

test "every box that's off the screen is named by a spill, unless it may scroll there" (seed: u32) {
  scenes = random_scenes(seed)
  faults = layouts.find_faults(6, 21, width => layout_of(scenes, width))
  for scene in scenes {
    for item in scene.items {
      line = lineage(scene, item.name)
      may_scroll = scene.items.any(outer => outer.stays_in == :nothing and line.has(outer.name))
      if may_scroll and item.stays_in != :viewport { continue }
      if item.rect.x >= 0 and item.rect.x + item.rect.width <= scene.width { continue }
      expect is_reported(faults, scene.width, fault => {
        fault.problem is :spill(box, _, _) and (box == item.name or fault.related.has(item.name))
      })
    }
  }
}

test "every box that's cut off is named or listed, unless it's cropped on purpose" (seed: u32) {
  scenes = random_cutters(seed)
  faults = layouts.find_faults(6, 13, width => layout_of(scenes, width))
  for scene in scenes {
    for item in scene.items {
      for side in Side.all.filter(each_side => is_cut_off(scene, item, each_side)) {
        expect is_reported(faults, scene.width, fault => {
          fault.problem is :spill(box, _, past) | :cut_off(box, _, past)
            and past == side
            and (box == item.name or fault.related.has(item.name))
        })
      }
    }
  }
}

fn is_cut_off(scene: Scene, item: Item, side: Side) -> Bool {
  cutter = screen_of(scene, item, side)
  inside = lineage(scene, item.name).filter(name => not lineage(scene, cutter).has(name))
  reach(scene, item.name, side) > reach(scene, cutter, side)
    and not can_scroll_past(scene, cutter, side)
    and not scene.items.any(outer => outer.stays_in == :nothing and inside.has(outer.name))
}

fn is_deeply_lost(scene: Scene, item: Item, side: Side, tolerance: Int) -> Bool {
  cutter = screen_of(scene, item, side)
  reach(scene, item.name, side) - reach(scene, cutter, side) > tolerance
    and is_cut_off(scene, item, side)
}

test "a tolerance hides nothing that's deeper than it" (seed: u32) {
  (scenes, tolerance) = (each(random_cutters(seed), random_creep(seed)), Int(seed % 3) + 1)
  faults = sweep(scenes, tolerance: tolerance)
  for scene in scenes {
    here = faults.filter(fault => fault.from <= scene.width <= fault.to)
    for seen in collisions(scene) {
      if seen.problem is :collision(a, b) and seen.is_deep(tolerance) {
        expect here.any(fault => shows_overlap(scene, fault.problem, a, b))
      }
    }

    for side in Side.all {
      deep = spills(scene, side).filter(seen => seen.is_deep(tolerance))
      for item in scene.items {
        if is_deeply_lost(scene, item, side, tolerance)
            or deep.any(seen => names_or_lists(seen.problem, [], item.name, side)) {
          expect here.any(fault => names_or_lists(fault.problem, fault.related, item.name, side))
        }
      }
    }
  }
}

fn is_slight(fault: Fault, all: [Seen], tolerance: Int) -> Bool {
  not all.any(seen => {
    seen.problem == fault.problem
      and fault.from <= seen.width <= fault.to
      and seen.is_deep(tolerance)
  })
}

test "a slight spill is only given for a box that's deeply lost, and in no deeper list" (
  seed: u32,
) {
  (scenes, tolerance) = (random_creep(seed), Int(seed % 3) + 1)
  faults = sweep(scenes, tolerance: tolerance)
  for side in Side.all {
    all = scenes.flat_map(scene => spills(scene, side))
    deep = faults.filter(fault => not is_slight(fault, all, tolerance))
    for fault in faults {
      if deep.has(fault) or not all.any(seen => seen.problem == fault.problem) { continue }
      expect scenes.any(
        scene => fault.from <= scene.width <= fault.to and scene.items.any(item => {
          names_or_lists(fault.problem, fault.related, item.name, side)
            and is_deeply_lost(scene, item, side, tolerance)
            and not deep.any(other => lists(other, item.name, side, scene.width))
        })
      )
    }
  }
}

test "in the random layouts, a tolerance brings out each kind of fault that another had hidden" {
  var kinds = Set<Text>()
  for seed in 0..100 {
    scenes = random_creep(u32(seed))
    strict = sweep(scenes)
    kinds.extend(sweep(scenes, tolerance: 1).filter(fault => not strict.has(fault)).map(kind_of))
  }

  expect kinds.size == 7
}
