// Random layouts for the comparisons with a model. They're a few pixels across, so that boxes often
// touch, line up and overlap.
import layouts { Bounds, Box, Fault, Overflow, Rect }
import random

pub data Item {
  name: Text,
  parent: Text,
  rect: Rect,
  may_overlap: List<Text> = [],
  stays_in: Bounds = :parent,
  across: Overflow = :shows,
  down: Overflow = :shows,
}

// The boxes at one width, with each parent before its children.
pub data Scene { width: Int, items: List<Item> }

pub const names: List<Text> = ["root", "f", "b", "g", "a", "e", "c", "d"]

// Returns a scene for each width from 6 to 21. Each is a small change to the one before it, or a
// return to an earlier one.
pub fn random_scenes(seed: u32) -> List<Scene> {
  var rng = random.new(seed)
  is_grid = rng.chance(0.5)
  var items = List.filled_by(names.size, at => random_item(edit rng, at, is_grid))
  var history = List<List<Item>>()
  for _ in 0..16 {
    at = rng.below(names.size)
    match rng.below(8) {
      0 => items[at] = random_item(edit rng, at, is_grid)
      1 | 2 => items[at].rect = random_rect(edit rng, is_grid)
      3 => items[at].rect.x += rng.between(-1, 1)
      4 => if at > 0 { items[at].parent = "nowhere" }
      5 => if rng.choice(history) is some(earlier) { items = earlier }
      else => {}
    }

    history.push(items)
  }

  List.filled_by(history.size, at => Scene { width: at + 6, items: attached(history[at]) })
}

// Returns a scene for each width from 6 to 21, in which one of the root's children has moved to
// another row since the last. Wraps are common in these, and the row above a box often changes.
pub fn random_rows(seed: u32) -> List<Scene> {
  var rng = random.new(seed)
  var items = [Item { name: "root", parent: layouts.viewport, rect: Rect(0, 0, 6, 5) }]
    + List.filled_by(6, at => {
      Item { name: names[at + 1], parent: "root", rect: Rect(at, rng.below(5), 1, 1) }
    })

  List.filled_by(16, at => {
    items[rng.between(1, 6)].rect.y = rng.below(5)
    Scene { width: at + 6, items }
  })
}

// Returns a scene for each width from 6 to 13, in which six siblings of mixed widths move about two
// or three rows, and most name other boxes. Backdrops and tucks are common in these. The last box
// is inside one of the six.
pub fn random_piles(seed: u32) -> List<Scene> {
  var rng = random.new(seed)
  var items = [Item { name: "root", parent: layouts.viewport, rect: Rect(0, 0, 6, 3) }]
    + names[1..].map(name => Item {
      name,
      parent: if name == names[7] { names[rng.between(1, 6)] } else { names[0] },
      rect: random_tile(edit rng),
      may_overlap: rng.sample(names, rng.below(4)),
    })

  List.filled_by(8, at => {
    for _ in 0..2 { items[rng.between(1, 7)].rect = random_tile(edit rng) }
    Scene { width: at + 6, items }
  })
}

// Returns a scene for each width from 6 to 17, in which four siblings move about a grid, and are
// often a little larger than its cells. Overlaps of about a nudge are common in these.
pub fn random_seams(seed: u32) -> List<Scene> {
  var rng = random.new(seed)
  var items = [Item { name: "root", parent: layouts.viewport, rect: Rect(0, 0, 30, 30) }]
    + names[1..5].map(name => random_cell(edit rng, name))

  List.filled_by(12, step => {
    at = rng.between(1, 4)
    match rng.below(4) {
      0 => items[at].rect.x += rng.between(-3, 3)
      1 => items[at].rect.y += rng.between(-3, 3)
      else => items[at] = random_cell(edit rng, names[at])
    }

    Scene { width: step + 6, items }
  })
}

fn random_cell(edit rng: random.Rng, name: Str) -> Item {
  Item {
    name,
    parent: "root",
    rect: Rect(7 * rng.below(3), 7 * rng.below(2), rng.between(6, 10), rng.between(7, 10)),
    may_overlap: if rng.chance(0.2) { ["root"] } else { [] },
  }
}

// Returns a scene for each width from 6 to 13, in which the boxes are nested deeply, and many clip
// or scroll.
pub fn random_cutters(seed: u32) -> List<Scene> {
  var rng = random.new(seed)
  var items = List.filled_by(names.size, at => random_nested_item(edit rng, at))
  List.filled_by(8, step => {
    at = rng.below(names.size)
    items[at] = random_nested_item(edit rng, at)
    items[rng.below(names.size)].across = random_overflow(edit rng)
    items[rng.below(names.size)].down = random_overflow(edit rng)
    Scene { width: step + 6, items }
  })
}

// The same trees, with each edge of a box within a pixel or two of its parent's. Shallow spills are
// common in these, and often add up.
pub fn random_creep(seed: u32) -> List<Scene> {
  var rng = random.new(seed)
  var scenes = random_cutters(seed)
  var offsets = names.map(_ => random_offsets(edit rng))
  for edit scene in scenes {
    offsets[rng.below(names.size)] = random_offsets(edit rng)
    for at in 0..scene.items.size {
      parent = if at == 0 { Rect(0, 0, scene.width, 4) } else { scene.rect(scene.items[at].parent) }
      [left, top, right, bottom] = offsets[at]
      scene.items[at].rect = Rect(
        parent.x - left,
        parent.y - top,
        max(0, parent.width + left + right),
        max(0, parent.height + top + bottom),
      )
    }
  }

  scenes
}

fn random_offsets(edit rng: random.Rng) -> [Int; 4] {
  [rng.between(-1, 2), rng.between(-1, 1), rng.between(0, 1), rng.between(-2, 2)]
}

fn random_nested_item(edit rng: random.Rng, at: Size) -> Item {
  Item {
    name: names[at],
    parent: if at == 0 { layouts.viewport } else { names[rng.between(max(0, at - 3), at - 1)][..] },
    rect: Rect(rng.between(-1, 4), rng.between(-1, 3), rng.below(7), rng.below(6)),
    may_overlap: rng.sample(names, rng.below(2)),
    stays_in: if rng.chance(0.15) {
      :nothing
    } else if rng.chance(0.5) {
      :viewport
    } else {
      :parent
    },
    across: random_overflow(edit rng),
    down: random_overflow(edit rng),
  }
}

fn random_overflow(edit rng: random.Rng) -> Overflow {
  if rng.chance(0.5) { :shows } else { Overflow.all[rng.below(3)] }
}

fn random_tile(edit rng: random.Rng) -> Rect {
  Rect(rng.below(4), rng.below(2), rng.between(1, 3), if rng.chance(0.2) { 2 } else { 1 })
}

fn random_item(edit rng: random.Rng, at: Size, is_grid: Bool) -> Item {
  parent = if at == 0 {
    layouts.viewport
  } else {
    names[if is_grid and rng.chance(0.7) { 0 } else { rng.below(at) }][..]
  }

  Item {
    name: names[at],
    parent,
    rect: random_rect(edit rng, is_grid),
    may_overlap: rng.sample(names, if rng.chance(0.2) { rng.between(1, 2) } else { 0 }),
    stays_in: if rng.chance(0.7) { :parent } else { Bounds.all[rng.below(3)] },
  }
}

fn random_rect(edit rng: random.Rng, is_grid: Bool) -> Rect {
  if is_grid and rng.chance(0.85) { return Rect(3 * rng.below(4), 2 * rng.below(4), 3, 2) }
  Rect(rng.between(-1, 7), rng.between(-1, 5), rng.below(9), rng.below(7))
}

// Leaves out the items that have no path to the viewport.
fn attached(items: [Item]) -> List<Item> {
  var kept = List<Item>()
  for item in items {
    if item.parent == layouts.viewport or kept.any(other => other.name == item.parent) {
      kept.push(item)
    }
  }

  kept
}

pub fn Scene.children(self, parent: Str) -> List<Item> {
  @items.filter(item => item.parent == parent)
}

// Children come in reverse at some widths, which should make no difference.
pub fn Scene.tree(self, item: Item) -> Box {
  var children = @children(item.name).map(child => @tree(child))
  if @width % 3 == 0 { children.reverse() }
  Box {
    name: item.name,
    rect: item.rect,
    children,
    may_overlap: item.may_overlap,
    stays_in: item.stays_in,
    across: item.across,
    down: item.down,
  }
}

pub fn layout_of(scenes: [Scene], width: Int) -> Box {
  scene = scenes[width - scenes[0].width]
  scene.tree(scene.items[0])
}

pub fn sweep(scenes: [Scene], longest_jump: Size = 5, tolerance: Size = 0) -> List<Fault> {
  (from, to) = (scenes[0].width, scenes[scenes.size - 1].width)
  layouts.find_faults(from, to, width => layout_of(scenes, width), longest_jump, tolerance)
}

pub fn Scene.rect(self, name: Str) -> Rect {
  if name == layouts.viewport { return Rect(0, 0, @width, 1000) }
  (@items.first_where(item => item.name == name) else panic("no box is named {name}")).rect
}

pub fn pixels(rect: Rect) -> Set<(Int, Int)> {
  var all = Set<(Int, Int)>()
  for x in rect.x..rect.x + rect.width {
    for y in rect.y..rect.y + rect.height { all.add((x, y)) }
  }

  all
}

// The longest stretches of consecutive numbers in a rising list.
pub fn stretches(widths: [Int]) -> List<(Int, Int)> {
  starts = widths.filter(width => not widths.has(width - 1))
  ends = widths.filter(width => not widths.has(width + 1))
  List.filled_by(starts.size, at => (starts[at], ends[at]))
}
