// Asks what a user would miss or be misled by in random layouts, however the faults are grouped.
import layouts { Fault, Side }
import ./scenes { random_creep, random_cutters, random_scenes, sweep }
import ./model/collisions { collisions }
import ./model/reports { is_slight, lists, names_or_lists, shows_overlap }
import ./model/spills { is_deeply_lost, is_lost, spills }
import ./model/trees { lineage }

fn is_reported(faults: [Fault], width: Int, matches: fn(Fault) -> Bool) -> Bool {
  faults.any(fault => fault.from <= width <= fault.to and matches(fault))
}

test "every unintended overlap is reported, for its own boxes or ones that hold them" (seed: u32) {
  scenes = random_scenes(seed)
  faults = sweep(scenes)
  for scene in scenes {
    for seen in collisions(scene) {
      :collision(a, b) = seen.problem else continue
      expect is_reported(faults, scene.width, fault => shows_overlap(scene, fault.problem, a, b))
    }
  }
}

test "every box that's off the screen is named by a spill, unless it may scroll there" (seed: u32) {
  scenes = random_scenes(seed)
  faults = sweep(scenes)
  for scene in scenes {
    for item in scene.items {
      line = lineage(scene, item.name)
      may_scroll = scene.items.any(outer => outer.stays_in == :nothing and line.has(outer.name))
      if may_scroll and item.stays_in != :viewport { continue }
      if item.rect.x >= 0 and item.rect.x + item.rect.width <= scene.width { continue }
      expect is_reported(faults, scene.width, fault => {
        fault.problem is :spill(box, _, _) and (box == item.name or fault.related.has(item.name))
      })
    }
  }
}

test "every box that's cut off is named or listed, unless it's cropped on purpose" (seed: u32) {
  scenes = random_cutters(seed)
  faults = sweep(scenes)
  for scene in scenes {
    for item in scene.items {
      for side in Side.all.filter(each_side => is_lost(scene, item, each_side)) {
        expect is_reported(faults, scene.width, fault => {
          names_or_lists(fault.problem, fault.related, item.name, side)
        })
      }
    }
  }
}

test "a tolerance hides nothing that's deeper than it" (seed: u32) {
  (scenes, tolerance) = (each(random_cutters(seed), random_creep(seed)), Int(seed % 3) + 1)
  faults = sweep(scenes, tolerance: tolerance)
  for scene in scenes {
    here = faults.filter(fault => fault.from <= scene.width <= fault.to)
    for seen in collisions(scene) {
      if seen.problem is :collision(a, b) and seen.is_deep(tolerance) {
        expect here.any(fault => shows_overlap(scene, fault.problem, a, b))
      }
    }

    for side in Side.all {
      deep = spills(scene, side).filter(seen => seen.is_deep(tolerance))
      for item in scene.items {
        if is_deeply_lost(scene, item, side, tolerance)
            or deep.any(seen => names_or_lists(seen.problem, [], item.name, side)) {
          expect here.any(fault => names_or_lists(fault.problem, fault.related, item.name, side))
        }
      }
    }
  }
}

test "a slight spill is only given for a box that's deeply lost, and in no deeper list" (
  seed: u32,
) {
  (scenes, tolerance) = (random_creep(seed), Int(seed % 3) + 1)
  faults = sweep(scenes, tolerance: tolerance)
  for side in Side.all {
    all = scenes.flat_map(scene => spills(scene, side))
    deep = faults.filter(fault => not is_slight(fault, all, tolerance))
    for fault in faults {
      if deep.has(fault) or not all.any(seen => seen.problem == fault.problem) { continue }
      expect scenes.any(
        scene => fault.from <= scene.width <= fault.to and scene.items.any(item => {
          names_or_lists(fault.problem, fault.related, item.name, side)
            and is_deeply_lost(scene, item, side, tolerance)
            and not deep.any(other => lists(other, item.name, side, scene.width))
        })
      )
    }
  }
}
