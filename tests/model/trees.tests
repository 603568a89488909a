// What the models ask about a scene's tree and its boxes.
import layouts { Overflow, Rect, Side, viewport }
import ../scenes { Item, Scene }

// A box's name, and then those of the boxes that hold it.
pub fn lineage(scene: Scene, name: Str) -> List<Text> {
  var line: List<Text> = [name]
  if scene.items.first_where(item => item.name == name) is some(item) {
    line += lineage(scene, item.parent)
  }

  line
}

pub fn are_kin(scene: Scene, a: Str, b: Str) -> Bool {
  lineage(scene, a).has(b) or lineage(scene, b).has(a)
}

pub fn shown(scene: Scene, parent: Str) -> List<Item> {
  scene.children(parent).filter(item => item.rect.width * item.rect.height > 0)
}

pub fn share_a_pixel(a: Rect, b: Rect) -> Bool {
  (any x in a.x..a.x + a.width { b.x <= x < b.x + b.width })
    and any y in a.y..a.y + a.height { b.y <= y < b.y + b.height }
}

pub fn is_across(side: Side) -> Bool { side == :left or side == :right }

// Where a box starts and ends on one axis.
pub fn ends(scene: Scene, name: Str, side: Side) -> (Int, Int) {
  rect = scene.rect(name)
  if is_across(side) { (rect.x, rect.x + rect.width) } else { (rect.y, rect.y + rect.height) }
}

pub fn overflow(scene: Scene, name: Str, side: Side) -> Overflow {
  item = scene.items.first_where(other => other.name == name) else return :shows
  if is_across(side) { item.across } else { item.down }
}

pub fn can_scroll_past(scene: Scene, name: Str, side: Side) -> Bool {
  overflow(scene, name, side) == :scrolls and (side == :right or side == :bottom)
}

pub fn screen_of(scene: Scene, item: Item, side: Side) -> Text {
  lineage(scene, item.parent).first_where(name => overflow(scene, name, side) != :shows)
    else viewport
}
