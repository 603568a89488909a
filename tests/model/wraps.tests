// A slow model of wraps, which compares every pair of siblings.
import layouts { Rect, Side }
import ../scenes { Item, Scene }
import ./collisions { asks_to_overlap }
import ./seen { Seen }
import ./trees { are_kin, can_scroll_past, ends, screen_of, share_a_pixel, shown }

fn is_parked(scene: Scene, item: Item) -> Bool {
  item.stays_in == :nothing and Side.all.any(side => {
    screen = screen_of(scene, item, side)
    (start, end) = ends(scene, item.name, side)
    (low, high) = ends(scene, screen, side)
    is_past = if side == :left or side == :top { end <= low } else { start >= high }
    is_past and not can_scroll_past(scene, screen, side)
  })
}

fn unparked(scene: Scene, parent: Str) -> List<Item> {
  shown(scene, parent).filter(item => not is_parked(scene, item))
}

// Whether `a` runs into `b` by no more than the tolerance, or half its own height rounded up.
fn is_above(a: Rect, b: Rect, tolerance: Int) -> Bool {
  overlap = a.y + a.height - b.y
  (a.y, a.height) != (b.y, b.height) and overlap <= tolerance and 2 * overlap <= a.height + 1
}

fn is_level(a: Rect, b: Rect, tolerance: Int) -> Bool {
  not is_above(a, b, tolerance) and not is_above(b, a, tolerance)
}

fn are_in_separate_rows(a: Rect, b: Rect, tolerance: Int) -> Bool {
  overlap = min(a.y + a.height - b.y, b.y + b.height - a.y)
  overlap <= tolerance and 2 * overlap < a.height and 2 * overlap < b.height
}

// Whether two boxes with the same top and bottom overlap, and each reaches further one way.
fn are_tucked(a: Rect, b: Rect) -> Bool {
  (a.y, a.height) == (b.y, b.height)
    and (a.x - b.x) * (a.x + a.width - b.x - b.width) > 0
    and share_a_pixel(a, b)
}

fn lies_over(scene: Scene, item: Item, other: Item, tolerance: Int) -> Bool {
  share_a_pixel(item.rect, other.rect)
    and not are_in_separate_rows(item.rect, other.rect, tolerance)
    and asks_to_overlap(scene, item.name, other.name)
    and not are_tucked(item.rect, other.rect)
    and (item.rect.width <= other.rect.width or not asks_to_overlap(scene, other.name, item.name))
}

fn is_backdrop(scene: Scene, item: Item, tolerance: Int) -> Bool {
  unparked(scene, item.parent)
    .any(other => other.rect.width < item.rect.width and lies_over(scene, other, item, tolerance))
}

fn has_as_backdrop(scene: Scene, item: Item, other: Item, tolerance: Int) -> Bool {
  item.rect.width < other.rect.width
    and item.may_overlap.any(name => are_kin(scene, name, other.name))
    and not are_tucked(item.rect, other.rect)
    and is_backdrop(scene, other, tolerance)
}

fn beneath(scene: Scene, item: Item, tolerance: Int) -> List<Text> {
  unparked(scene, item.parent)
    .filter(other => {
      lies_over(scene, item, other, tolerance) or has_as_backdrop(scene, item, other, tolerance)
    })
    .map(other => other.name)
}

// A box's row, and the nearest one above it.
data Seat { name: Text, row: List<Text>, row_above: List<Text> }

// Siblings make rows with those that lie over the same ones, unless they're level with two rows.
fn seats(scene: Scene, tolerance: Int) -> List<Seat> {
  layers = scene.items
    .filter(item => unparked(scene, item.parent).has(item))
    .group_by(item => (item.parent, beneath(scene, item, tolerance)))
  layers.values().flat_map(layer => {
    seated = layer.filter(item => {
      level = layer.filter(other => is_level(item.rect, other.rect, tolerance))
      not level.any(a => level.any(b => is_above(a.rect, b.rect, tolerance)))
    })

    seated.map(item => {
      higher = seated.filter(other => is_above(other.rect, item.rect, tolerance))
      nearest = higher.first_where(a => not higher.any(b => is_above(a.rect, b.rect, tolerance)))
      row_above = nearest.map(other => row_of(seated, other, tolerance)) else []
      Seat { name: item.name, row: row_of(seated, item, tolerance), row_above }
    })
  })
}

fn row_of(seated: [Item], item: Item, tolerance: Int) -> List<Text> {
  seated.filter(other => is_level(item.rect, other.rect, tolerance)).map(other => other.name)
}

pub fn wraps(scenes: [Scene], tolerance: Int) -> List<Seen> {
  all = scenes.flat_map(scene => seats(scene, tolerance).map(seat => (scene.width, seat)))
  all.filter_map(((width, lone)) => {
    related = lone.row_above
    if lone.row.size != 1 or related.size < 2 { return none }
    if not all.any(((_, seat)) => seat.row.has(lone.name) and related.has(seat.name)) {
      return none
    }

    Seen { problem: :lone_wrap(lone.name), width, severity: related.size, related }
  })
}
