// A slow model of spills and cut-offs.
import layouts { Side }
import ../scenes { Item, Scene }
import ./seen { Seen }
import ./trees { can_scroll_past, ends, lineage, overflow, screen_of }

// How far a box reaches in one direction.
pub fn reach(scene: Scene, name: Str, side: Side) -> Int {
  rect = scene.rect(name)
  match side {
    :left => -rect.x
    :right => rect.x + rect.width
    :top => -rect.y
    :bottom => rect.y + rect.height
  }
}

fn container_of(scene: Scene, item: Item, side: Side) -> Text {
  if item.stays_in == :viewport { screen_of(scene, item, side) } else { item.parent }
}

// The cutters on one axis among `outer` and the holders between it and `inner`.
fn cutters_between(scene: Scene, outer: Item, inner: Item, side: Side) -> List<Text> {
  lineage(scene, inner.parent)
    .filter(name => overflow(scene, name, side) != :shows and lineage(scene, name).has(outer.name))
}

// How far out these cutters let a box be seen, if they let any of it be. It's taken a pixel at a
// time, or whole if it has no length.
fn cut_reach(scene: Scene, name: Str, cutters: [Text], side: Side) -> Int? {
  (start, end) = ends(scene, name, side)
  pieces = List.filled_by(max(1, end - start), at => (start + at, min(start + at + 1, end)))
  windows = cutters.map(cutter => ends(scene, cutter, side))
  pieces
    .filter(((from, to)) => windows.all(((low, high)) => low <= from and to <= high))
    .map(((from, to)) => if side == :left or side == :top { -from } else { to })
    .max()
}

fn carries(scene: Scene, outer: Item, inner: Item, side: Side) -> Bool {
  if outer.stays_in == :nothing or not lineage(scene, inner.parent).has(outer.name) { return false }
  container = container_of(scene, outer, side)
  cutters = cutters_between(scene, outer, inner, side)
  edge = cut_reach(scene, inner.name, cutters, side) else return false
  not can_scroll_past(scene, container, side)
    and reach(scene, container, side) < edge <= reach(scene, outer.name, side)
    and (inner.stays_in == :viewport or edge <= reach(scene, inner.parent, side))
}

// How far out a box could be if it and its holders were all within their containers.
pub fn mended_reach(scene: Scene, name: Str, side: Side) -> Int {
  item = scene.items.first_where(other => other.name == name) else return reach(scene, name, side)
  if item.stays_in == :nothing { return reach(scene, name, side) }
  min(reach(scene, name, side), mended_reach(scene, container_of(scene, item, side), side))
}

// A spill is a box's own unless it's carried by a box whose spill is its own, and that would end up
// on the screen, with no cutter between them.
fn is_own_spill(scene: Scene, item: Item, side: Side) -> Bool {
  not scene.items.any(outer => {
    carries(scene, outer, item, side)
      and cutters_between(scene, outer, item, side).is_empty()
      and is_own_spill(scene, outer, side)
      and mended_reach(scene, outer.name, side) <= reach(scene, screen_of(scene, item, side), side)
  })
}

pub fn spills(scene: Scene, side: Side) -> List<Seen> {
  scene.items.filter_map(item => {
    container = container_of(scene, item, side)
    (limit, edge) = (reach(scene, container, side), reach(scene, item.name, side))
    if item.stays_in == :nothing or edge <= limit { return none }
    if can_scroll_past(scene, container, side) { return none }
    carried = scene.items.filter(inner => carries(scene, item, inner, side))
    Seen {
      problem: if overflow(scene, container, side) == :shows {
        :spill(item.name, container, side)
      } else {
        :cut_off(item.name, container, side)
      },
      width: scene.width,
      severity: edge - limit,
      related: carried.map(inner => inner.name),
      is_own: is_own_spill(scene, item, side),
      depth: edge - limit,
    }
  })
}

// Whether a box is past a side of its screen where nobody can scroll, and not on purpose.
pub fn is_lost(scene: Scene, item: Item, side: Side) -> Bool {
  screen = screen_of(scene, item, side)
  inside = lineage(scene, item.name).filter(name => not lineage(scene, screen).has(name))
  reach(scene, item.name, side) > reach(scene, screen, side)
    and not can_scroll_past(scene, screen, side)
    and not scene.items.any(outer => outer.stays_in == :nothing and inside.has(outer.name))
}

pub fn is_deeply_lost(scene: Scene, item: Item, side: Side, tolerance: Int) -> Bool {
  screen = screen_of(scene, item, side)
  reach(scene, item.name, side) - reach(scene, screen, side) > tolerance
    and is_lost(scene, item, side)
}
