// Compares the reported faults with those of the slow models in model/, on random layouts.
import layouts { Fault, Side }
import ./scenes {
  Scene, random_creep, random_cutters, random_piles, random_rows, random_scenes, random_seams,
  sweep,
}
import ./model/collisions { collisions }
import ./model/jumps { jumps }
import ./model/reports { expected_faults }
import ./model/seen { Seen }
import ./model/spills { spills }
import ./model/wraps { wraps }

fn compare_with_model(scenes: [Scene], longest_jump: Size) {
  var all = List<Seen>()
  for scene in scenes {
    all += collisions(scene)
    for side in Side.all { all += spills(scene, side) }
  }

  for tolerance in 0..4 {
    faults = sweep(scenes, longest_jump, tolerance)
    rearranged = wraps(scenes, tolerance) + jumps(scenes, longest_jump, tolerance)
    expected = expected_faults(scenes, all + rearranged, tolerance)
    expect Set.of(faults) == expected and faults.size == expected.size
    expect faults.map(fault => (fault.from, fault.to)).is_sorted()
  }
}

test "the faults are exactly the model's" (seed: u32) {
  compare_with_model(random_scenes(seed), longest_jump: Int(seed % 7))
}

test "the faults are exactly the model's when boxes keep changing rows" (seed: u32) {
  compare_with_model(random_rows(seed), longest_jump: 0)
}

test "the faults are exactly the model's when many boxes name each other" (seed: u32) {
  compare_with_model(random_piles(seed), longest_jump: 1)
}

test "the faults are exactly the model's when boxes clip and scroll" (seed: u32) {
  compare_with_model(random_cutters(seed), longest_jump: 1)
}

test "the faults are exactly the model's when small spills add up" (seed: u32) {
  compare_with_model(random_creep(seed), longest_jump: 1)
}

test "the faults are exactly the model's when siblings overlap a little" (seed: u32) {
  compare_with_model(random_seams(seed), longest_jump: Int(seed % 4) + 1)
}

fn kind_of(fault: Fault) -> Text {
  match fault.problem {
    :collision(_, _) => "collision"
    :spill(_, _, _) => if fault.related.is_empty() { "spill" } else { "carrying spill" }
    :cut_off(_, _, _) => if fault.related.is_empty() { "cut-off" } else { "carrying cut-off" }
    :lone_wrap(_) => "wrap"
    :jump(_) => "jump"
  }
}

const every_kind: List<Text> = [
  "carrying cut-off", "carrying spill", "collision", "cut-off", "jump", "spill", "wrap",
]

test "the random layouts have every kind of fault" {
  var kinds = Set<Text>()
  for seed in 0..20 {
    (plain, cutting) = (random_scenes(u32(seed)), random_cutters(u32(seed)))
    for fault in sweep(plain) { kinds.add(kind_of(fault)) }

    for fault in sweep(cutting) {
      if fault.problem is :cut_off(_, _, _) { kinds.add(kind_of(fault)) }
    }
  }

  expect kinds.keys().sorted() == every_kind
}

test "in the random layouts, a tolerance brings out each kind of fault that another had hidden" {
  var kinds = Set<Text>()
  for seed in 0..100 {
    scenes = random_creep(u32(seed))
    strict = sweep(scenes)
    kinds.extend(sweep(scenes, tolerance: 1).filter(fault => not strict.has(fault)).map(kind_of))
  }

  expect kinds.keys().sorted() == every_kind
}
