// A slow model of which faults are reported, given all that the other models see.
import layouts { Fault, Problem, Side }
import ../scenes { Item, Scene, stretches }
import ./seen { Seen }
import ./spills { is_deeply_lost, mended_reach, reach }
import ./trees { lineage, screen_of }

pub fn expected_faults(scenes: [Scene], all: [Seen], tolerance: Int) -> Set<Fault> {
  standing = faults_where(all, within => {
    within.any(seen => seen.is_own) and within.any(seen => seen.is_deep(tolerance))
  })

  if tolerance == 0 { return Set.of(standing) }
  deep = standing + needed_faults(scenes, all, standing, [], tolerance)
    .filter(fault => not is_slight(fault, all, tolerance))
  Set.of(deep + needed_faults(scenes, all, standing, deep, tolerance))
}

fn needed_faults(
  scenes: [Scene],
  all: [Seen],
  standing: [Fault],
  listing: [Fault],
  tolerance: Int,
) -> List<Fault> {
  needed = Map.of(scenes, scene => {
    here = all.filter(seen => seen.width == scene.width)
    told = standing.filter(fault => fault.from <= scene.width <= fault.to)
    (scene.width, untold(scene, here, told.map(fault => fault.problem), listing, tolerance))
  })

  faults_where(all, within => {
    within.any(seen => needed.get(seen.width) is some(problems) and problems.has(seen.problem))
  })
}

// The fault for each stretch of a problem that's wanted.
fn faults_where(all: [Seen], is_wanted: fn([Seen]) -> Bool) -> List<Fault> {
  var faults = List<Fault>()
  for problem, sightings in all.group_by(seen => seen.problem) {
    for (from, to) in stretches(sightings.map(seen => seen.width)) {
      within = sightings.filter(seen => from <= seen.width <= to)
      related = Set.of(within.flat_map(seen => seen.related)).keys().sorted()
      if not is_wanted(within) { continue }
      worst = within.sorted_by(seen => (-seen.severity, seen.width))[0]
      faults.push(Fault {
        problem,
        from,
        to,
        worst_width: worst.width,
        severity: worst.severity,
        related,
      })
    }
  }

  faults
}

// The problems that have to be reported in a scene, as well as those that are `told` already. None
// is reported for a box that's in the list of one of the `listing` faults.
fn untold(
  scene: Scene,
  here: [Seen],
  told: [Problem],
  listing: [Fault],
  tolerance: Int,
) -> List<Problem> {
  var problems = List<Problem>()
  for seen in here {
    :collision(a, b) = seen.problem else continue
    tellers = here.filter(other => shows_overlap(scene, other.problem, a, b))
    if tellers.any(other => told.has(other.problem)) { continue }
    if tellers.filter(other => other.is_deep(tolerance)) == [seen] { problems.push(seen.problem) }
  }

  for item in scene.items {
    for side in Side.all {
      tellers = tellers_of(scene, here, item, side, tolerance)
      if tellers.any(seen => told.has(seen.problem)) { continue }
      if listing.any(fault => lists(fault, item.name, side, scene.width)) { continue }
      innermost = tellers.last() else continue
      problems.push((tellers.first_where(seen => seen.is_deep(tolerance)) else innermost).problem)
    }
  }

  problems
}

// The sightings that tell of a box, outermost first, or none if it needn't be told of.
fn tellers_of(scene: Scene, here: [Seen], item: Item, side: Side, tolerance: Int) -> List<Seen> {
  tellers = here.filter(seen => names_or_lists(seen.problem, seen.related, item.name, side))
  if not tellers.any(seen => not seen.related.has(item.name) and seen.is_deep(tolerance)) {
    return if is_deeply_lost(scene, item, side, tolerance) { tellers } else { [] }
  }

  screen = screen_of(scene, item, side)
  tellers.filter(seen => {
    seen.problem is :spill(box, _, _) | :cut_off(box, _, _)
      and not lineage(scene, screen).has(box)
      and mended_reach(scene, box, side) <= reach(scene, screen, side)
  })
}

pub fn is_slight(fault: Fault, all: [Seen], tolerance: Int) -> Bool {
  not all.any(seen => {
    seen.problem == fault.problem
      and fault.from <= seen.width <= fault.to
      and seen.is_deep(tolerance)
  })
}

// Whether a collision is between these two boxes, or ones that hold them.
pub fn shows_overlap(scene: Scene, problem: Problem, a: Str, b: Str) -> Bool {
  holders = lineage(scene, a) + lineage(scene, b)
  problem is :collision(one, other) and holders.has(one) and holders.has(other)
}

pub fn names_or_lists(problem: Problem, related: [Text], name: Str, side: Side) -> Bool {
  problem is :spill(box, _, past) | :cut_off(box, _, past)
    and past == side
    and (box == name or related.has(name))
}

pub fn lists(fault: Fault, name: Str, side: Side, width: Int) -> Bool {
  fault.from <= width <= fault.to
    and fault.related.has(name)
    and names_or_lists(fault.problem, fault.related, name, side)
}
