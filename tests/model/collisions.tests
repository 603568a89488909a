// A slow model of collisions, which goes a pixel at a time.
import ../scenes { Item, Scene, pixels }
import ./seen { Seen }
import ./trees { are_kin, lineage, share_a_pixel }

// Whether a pixel is hidden by a cutter that holds `box`, and doesn't hold `other`.
fn is_hidden(scene: Scene, box: Str, other: Str, x: Int, y: Int) -> Bool {
  scene.items.any(cutter => {
    ((cutter.across != :shows and not 0 <= x - cutter.rect.x < cutter.rect.width)
        or (cutter.down != :shows and not 0 <= y - cutter.rect.y < cutter.rect.height))
      and lineage(scene, box).has(cutter.name)
      and not lineage(scene, other).has(cutter.name)
  })
}

fn common_pixels(scene: Scene, a: Str, b: Str) -> List<(Int, Int)> {
  if not share_a_pixel(scene.rect(a), scene.rect(b)) { return [] }
  pixels(scene.rect(a))
    .intersection(pixels(scene.rect(b)))
    .keys()
    .filter(((x, y)) => not is_hidden(scene, a, b, x, y) and not is_hidden(scene, b, a, x, y))
}

fn shared_pixels(scene: Scene, a: Str, b: Str) -> Int { common_pixels(scene, a, b).size }

pub fn shared_depth(scene: Scene, a: Str, b: Str) -> Int {
  common = common_pixels(scene, a, b)
  min(Set.of(common.map(((x, _)) => x)).size, Set.of(common.map(((_, y)) => y)).size)
}

fn with_contents(scene: Scene, name: Str) -> List<Item> {
  scene.items.filter(item => lineage(scene, item.name).has(name))
}

fn reaches(scene: Scene, asker: Str, named: Str) -> Bool {
  targets = with_contents(scene, named)
  with_contents(scene, asker).any(a => targets.any(b => shared_pixels(scene, a.name, b.name) > 0))
}

pub fn asks_to_overlap(scene: Scene, a: Str, b: Str) -> Bool {
  scene.items.any(asker => {
    lineage(scene, a).has(asker.name)
      and not lineage(scene, b).has(asker.name)
      and asker.may_overlap.any(name => {
        lineage(scene, b).has(name)
          or (lineage(scene, name).has(b) and reaches(scene, asker.name, name))
      })
  })
}

pub fn unintended_pixels(scene: Scene, a: Str, b: Str) -> Int {
  if are_kin(scene, a, b) or asks_to_overlap(scene, a, b) or asks_to_overlap(scene, b, a) {
    return 0
  }

  shared_pixels(scene, a, b)
}

pub fn collisions(scene: Scene) -> List<Seen> {
  scene.items.flat_map(a => scene.items.filter_map(b => {
    if a.name >= b.name { return none }
    severity = unintended_pixels(scene, a.name, b.name)
    if severity == 0 { return none }
    is_own =
      unintended_pixels(scene, a.parent, b.name) + unintended_pixels(scene, a.name, b.parent) == 0
    depth = shared_depth(scene, a.name, b.name)
    Seen { problem: :collision(a.name, b.name), width: scene.width, severity, is_own, depth }
  }))
}
