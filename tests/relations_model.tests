// Compares the tracked relations with a slow model, which works them all out again at each width.
import layouts { Line, Rect, Relation, Span }
import ./scenes { Scene, layout_of, pixels, random_scenes, stretches }

fn is_aligned(a: Rect, b: Rect, line: Line) -> Bool {
  (position_in(a, line) - position_in(b, line)).abs() <= 0.5
}

fn position_in(rect: Rect, line: Line) -> F64 {
  match line {
    :left => F64(rect.x)
    :center => F64(rect.x) + F64(rect.width) / 2.0
    :right => F64(rect.x + rect.width)
    :top => F64(rect.y)
    :middle => F64(rect.y) + F64(rect.height) / 2.0
    :bottom => F64(rect.y + rect.height)
  }
}

fn relations_in(scene: Scene) -> List<Relation> {
  var found = List<Relation>()
  shown = scene.items.filter(item => item.rect.width * item.rect.height > 0)
  for a in shown {
    mine = pixels(a.rect)
    outer = scene.rect(a.parent)
    if mine.all(((x, y)) => 0 <= x - outer.x < outer.width and 0 <= y - outer.y < outer.height) {
      found.push(:inside(a.name, a.parent))
    }

    for b in shown {
      are_siblings = a.name != b.name and a.parent == b.parent
      if are_siblings {
        is_level = mine.any(((_, y)) => 0 <= y - b.rect.y < b.rect.height)
        if is_level and mine.all(((x, _)) => x < b.rect.x) { found.push(:beside(a.name, b.name)) }
        if mine.all(((_, y)) => y < b.rect.y) { found.push(:above(a.name, b.name)) }
        if a.name < b.name and mine.has_any(pixels(b.rect)) {
          found.push(:overlapping(a.name, b.name))
        }
      }

      if a.name < b.name and (are_siblings or a.parent == b.name or b.parent == a.name) {
        for line in Line.all {
          if is_aligned(a.rect, b.rect, line) { found.push(:aligned(a.name, b.name, line)) }
        }
      }
    }
  }

  found
}

test "the spans are exactly the model's" (seed: u32) {
  scenes = random_scenes(seed)
  var widths = Map<Relation, List<Int>>()
  for scene in scenes {
    for relation in relations_in(scene) { widths.get_or_insert(relation, []).push(scene.width) }
  }

  var expected = Set<Span>()
  for relation, held in widths {
    for (from, to) in stretches(held) { expected.add(Span { relation, from, to }) }
  }

  spans = layouts.track_relations(6, 21, width => layout_of(scenes, width))
  expect Set.of(spans) == expected and spans.size == expected.size
  expect spans.map(span => span.from).is_sorted()
}
