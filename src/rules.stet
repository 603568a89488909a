// What counts as a collision, a spill or a cut-off at one width, in the words that the claims use.
// Nothing here runs, so keep it plain, and apart from the code that it judges.
part proofs/rules

import ./boxes { Overflow }
import ./fallbacks { Fallback }
import ./faults { Problem }
import ./frames { Frame, Node }
import ./geometry { Edges, Side }
import ./listings { BoxSide }
import ./timelines { Sighting }

// What's left of `box` once it's cut by each cutter that holds it and doesn't hold `other`.
pub spec fn remnant(frame: Frame, box: Size, other: Size) -> Edges {
  opaque

  require box < frame.nodes.size
  claim result.is_inside(frame.nodes[box].edges)

  cut_from(frame, frame.nodes[box].edges, frame.nodes[box].parent, other)
}

// Cuts a rectangle by `holder` and then by its holders, stopping short of any that holds `other`.
pub spec fn cut_from(frame: Frame, edges: Edges, holder: Size, other: Size) -> Edges {
  decreases holder
  claim result.is_inside(edges)

  if not 0 < holder < frame.nodes.size or frame.holds(holder, other) { return edges }
  cut_from(frame, cut_by(edges, frame.nodes[holder]), frame.nodes[holder].parent, other)
}

pub spec fn cut_by(edges: Edges, holder: Node) -> Edges {
  Edges {
    left: if cuts(holder, :left) { max(edges.left, holder.edges.left) } else { edges.left },
    top: if cuts(holder, :top) { max(edges.top, holder.edges.top) } else { edges.top },
    right: if cuts(holder, :right) { min(edges.right, holder.edges.right) } else { edges.right },
    bottom: if cuts(holder, :bottom) {
      min(edges.bottom, holder.edges.bottom)
    } else {
      edges.bottom
    },
  }
}

// Whether a pixel is beyond a box's edges on an axis where it's a cutter.
pub spec fn hides(node: Node, x: Int, y: Int) -> Bool {
  (node.across != :shows and not node.edges.left <= x < node.edges.right)
    or (node.down != :shows and not node.edges.top <= y < node.edges.bottom)
}

// Whether `box` has a pixel, and any cutter that hides it there holds `other` too.
pub spec fn shows_pixel(frame: Frame, box: Size, other: Size, x: Int, y: Int) -> Bool {
  box < frame.nodes.size
    and frame.nodes[box].edges.has_pixel(x, y)
    and every at, node in frame.nodes {
      if frame.holds(at, box) and hides(node, x, y) { frame.holds(at, other) }
    }
}

// A cutter that holds both boxes cuts neither, since what's out of view can come into view.
pub spec fn share_a_pixel(frame: Frame, a: Size, b: Size) -> Bool {
  a < frame.nodes.size
    and b < frame.nodes.size
    and remnant(frame, a, b).overlaps(remnant(frame, b, a))
}

// Whether two boxes share a pixel, when neither holds the other or asks to overlap it.
pub spec fn collides(frame: Frame, a: Size, b: Size) -> Bool {
  a < frame.nodes.size
    and b < frame.nodes.size
    and share_a_pixel(frame, a, b)
    and not are_kin(frame, a, b)
    and not asks_to_overlap(frame, a, b)
    and not asks_to_overlap(frame, b, a)
}

// The width or the height of what two boxes share, whichever is less, or 0 if they don't collide.
pub spec fn collision_depth(frame: Frame, a: Size, b: Size) -> Int {
  claim result >= 0 and (result > 0) == collides(frame, a, b)

  if not collides(frame, a, b) { return 0 }
  (one, other) = (remnant(frame, a, b), remnant(frame, b, a))
  min(
    min(one.right, other.right) - max(one.left, other.left),
    min(one.bottom, other.bottom) - max(one.top, other.top),
  )
}

pub spec fn collision_of(one: Node, other: Node) -> Problem {
  if one.name < other.name {
    :collision(one.name, other.name)
  } else {
    :collision(other.name, one.name)
  }
}

// Whether `box`, or a holder of it that doesn't also hold `other`, has a name that excuses `other`.
pub spec fn asks_to_overlap(frame: Frame, box: Size, other: Size) -> Bool {
  any asker in 0..frame.nodes.size {
    frame.holds(asker, box) and not frame.holds(asker, other) and excuses(frame, asker, other)
  }
}

// A name always excuses its box and that box's contents. It excuses its holders once it's reached.
pub spec fn excuses(frame: Frame, asker: Size, other: Size) -> Bool {
  require asker < frame.nodes.size

  other < frame.nodes.size and any name in frame.nodes[asker].may_overlap {
    frame.position(name) is some(named)
      and (frame.holds(named, other)
        or (frame.holds(other, named) and reaches(frame, asker, named)))
  }
}

// Whether `asker` or something in it shares a pixel with `named` or something in it.
pub spec fn reaches(frame: Frame, asker: Size, named: Size) -> Bool {
  asker < frame.nodes.size and named < frame.nodes.size and any a in 0..frame.nodes.size {
    any b in 0..frame.nodes.size {
      frame.holds(asker, a) and frame.holds(named, b) and share_a_pixel(frame, a, b)
    }
  }
}

spec fn are_kin(frame: Frame, a: Size, b: Size) -> Bool {
  a < frame.nodes.size and b < frame.nodes.size and (frame.holds(a, b) or frame.holds(b, a))
}

// How far out a box goes in one direction.
pub spec fn reach(edges: Edges, side: Side) -> Int {
  match side {
    :left => -edges.left
    :right => edges.right
    :top => -edges.top
    :bottom => edges.bottom
  }
}

// What a box does on the axis that a side is on.
pub spec fn overflow(node: Node, side: Side) -> Overflow {
  if side is :left | :right { node.across } else { node.down }
}

pub spec fn cuts(node: Node, side: Side) -> Bool { overflow(node, side) != :shows }

// The position of the nearest cutter on one axis that holds a box, or else of the viewport.
pub spec fn screen(frame: Frame, at: Size, side: Side) -> Size {
  decreases at
  claim result == 0
    or (result < at < frame.nodes.size
      and frame.holds(result, at)
      and cuts(frame.nodes[result], side))
  claim every between in result + 1..at {
    if at < frame.nodes.size and frame.holds(between, at) { not cuts(frame.nodes[between], side) }
  }

  if not 0 < at < frame.nodes.size { return 0 }
  parent = frame.nodes[at].parent
  if cuts(frame.nodes[parent], side) { parent } else { screen(frame, parent, side) }
}

// The position of what a box has to stay in on one side.
pub spec fn container(frame: Frame, at: Size, side: Side) -> Size? {
  node = try frame.nodes.get(at)
  match node.stays_in {
    :parent => node.parent
    :viewport => screen(frame, at, side)
    :nothing => none
  }
}

// How far a box sticks out of one side of its container. It's 0 if it doesn't, or if the container
// can be scrolled that way.
pub spec fn distance(frame: Frame, at: Size, side: Side) -> Int {
  around = container(frame, at, side) else return 0
  if overflow(frame.nodes[around], side) == :scrolls and side is :right | :bottom { return 0 }
  max(0, reach(frame.nodes[at].edges, side) - reach(frame.nodes[around].edges, side))
}

// What it's called when a box is some distance out of its container.
pub spec fn sticking_out(box: Node, around: Node, side: Side) -> Problem {
  if cuts(around, side) {
    :cut_off(box.name, around.name, side)
  } else {
    :spill(box.name, around.name, side)
  }
}

// Whether `inner` is a descendant that's past one side of `outer`'s container, no further out than
// `outer`, and within its own parent on that side unless it only has to stay in the viewport. That
// goes by what `outer` and the holders between them leave of it on that axis.
pub spec fn carries(frame: Frame, outer: Size, inner: Size, side: Side) -> Bool {
  opaque

  claim if result {
    outer < inner < frame.nodes.size
      and frame.holds(outer, inner)
      and distance(frame, outer, side) > 0
  }

  around = container(frame, outer, side) else return false
  node = frame.nodes.get(inner) else return false
  rest = remnant(frame, inner, frame.nodes[outer].parent)
  outer != inner
    and frame.holds(outer, inner)
    and distance(frame, outer, side) > 0
    and not is_cut_away(node.edges, rest, side)
    and reach(rest, side) > reach(frame.nodes[around].edges, side)
    and reach(rest, side) <= reach(frame.nodes[outer].edges, side)
    and (node.stays_in == :viewport
      or reach(rest, side) <= reach(frame.nodes[node.parent].edges, side))
}

// Whether a box has been cut on one axis, and has nothing left there.
spec fn is_cut_away(whole: Edges, rest: Edges, side: Side) -> Bool {
  if side is :left | :right {
    rest.left >= rest.right and (rest.left, rest.right) != (whole.left, whole.right)
  } else {
    rest.top >= rest.bottom and (rest.top, rest.bottom) != (whole.top, whole.bottom)
  }
}

// Whether a box is off one side of its screen, and could still be if nothing spilled.
pub spec fn scrolls_off(frame: Frame, at: Size, side: Side) -> Bool {
  decreases at

  node = frame.nodes.get(at) else return false
  around = screen(frame, at, side)
  at > 0
    and reach(node.edges, side) > reach(frame.nodes[around].edges, side)
    and match node.stays_in {
      :parent => node.parent != around and scrolls_off(frame, node.parent, side)
      :viewport => false
      :nothing => true
    }
}

// Whether a box is carried past one side by a holder whose spill is its own doing, and that would
// bring it back onto its screen. That takes a holder inside the same screen, since moving a cutter
// doesn't mend what's wrong in it.
pub spec fn is_carried(frame: Frame, at: Size, side: Side) -> Bool {
  decreases at

  any outer in 0..at {
    carries(frame, outer, at, side)
      and screen(frame, at, side) < outer
      and not is_carried(frame, outer, side)
      and not scrolls_off(frame, outer, side)
  }
}

// How bad a problem is in this frame, which is 0 if it isn't there.
pub spec fn severity(frame: Frame, problem: Problem) -> Int {
  match problem {
    :collision(one, other) => {
      a = frame.position(one) else return 0
      b = frame.position(other) else return 0
      if one < other and collides(frame, a, b) {
        remnant(frame, a, b).shared_area(remnant(frame, b, a))
      } else {
        0
      }
    }
    :spill(box, _, side) | :cut_off(box, _, side) => {
      at = frame.position(box) else return 0
      around = container(frame, at, side) else return 0
      is_so_called = problem == sticking_out(frame.nodes[at], frame.nodes[around], side)
      if is_so_called { distance(frame, at, side) } else { 0 }
    }
    else => 0
  }
}

// What the tolerance is compared with.
pub spec fn depth(frame: Frame, problem: Problem) -> Int {
  :collision(one, other) = problem else return severity(frame, problem)
  a = frame.position(one) else return 0
  b = frame.position(other) else return 0
  if one < other { collision_depth(frame, a, b) } else { 0 }
}

// Whether another problem in this frame accounts for this one.
pub spec fn is_echo(frame: Frame, problem: Problem) -> Bool {
  match problem {
    :collision(one, other) => {
      a = frame.position(one) else return false
      b = frame.position(other) else return false
      collides(frame, frame.nodes[a].parent, b) or collides(frame, a, frame.nodes[b].parent)
    }
    :spill(box, _, side) | :cut_off(box, _, side) =>
      frame.position(box) is some(at) and is_carried(frame, at, side)
    else => false
  }
}

// Whether a problem in this frame involves a box that it doesn't name.
pub spec fn is_related(frame: Frame, problem: Problem, name: Str) -> Bool {
  problem is :spill(box, _, side) | :cut_off(box, _, side)
    and frame.position(box) is some(outer)
    and frame.position(name) is some(inner)
    and carries(frame, outer, inner, side)
}

// Whether a problem is in this frame, and is just as the sighting says.
pub spec fn is_as_seen(
  frame: Frame,
  problem: Problem,
  sighting: Sighting,
  tolerance: Size,
) -> Bool {
  0 < sighting.severity
    and sighting.severity == severity(frame, problem)
    and sighting.is_echo == is_echo(frame, problem)
    and sighting.is_shallow == (depth(frame, problem) <= tolerance)
    and (every name in sighting.related { is_related(frame, problem, name) })
    and every node in frame.nodes {
      if is_related(frame, problem, node.name) { sighting.related.has(node.name) }
    }
}

// The rest is about what has to be told, whichever faults are slight.

// Whether a box is past a side of its nearest cutter, or of the viewport if it has none, where
// nobody can scroll, and neither it nor a holder in there stays in nothing.
pub spec fn is_lost(frame: Frame, at: Size, side: Side) -> Bool {
  node = frame.nodes.get(at) else return false
  around = screen(frame, at, side)
  node.edges.overhang(frame.nodes[around].edges, side) > 0
    and not (side == :right and frame.nodes[around].across == :scrolls)
    and not (side == :bottom and frame.nodes[around].down == :scrolls)
    and every holder in around + 1..=at {
      if frame.holds(holder, at) { frame.nodes[holder].stays_in != :nothing }
    }
}

// Whether a box is lost, and is off its screen by more than the tolerance.
pub spec fn is_deeply_lost(frame: Frame, at: Size, side: Side, tolerance: Size) -> Bool {
  around = screen(frame, at, side)
  is_lost(frame, at, side)
    and reach(frame.nodes[at].edges, side) - reach(frame.nodes[around].edges, side) > tolerance
}

pub spec fn must_be_told(frame: Frame, box: Size, side: Side, tolerance: Size) -> Bool {
  distance(frame, box, side) > tolerance or is_deeply_lost(frame, box, side, tolerance)
}

pub spec fn names_or_lists(frame: Frame, outer: Size, box: Size, side: Side) -> Bool {
  (outer == box and distance(frame, box, side) > 0) or carries(frame, outer, box, side)
}

// Whether a fault of `outer` would do to tell of `box`. If the box sticks out deeply itself, that
// takes one whose mending would bring it back.
pub spec fn tells_of(frame: Frame, outer: Size, box: Size, side: Side, tolerance: Size) -> Bool {
  opaque

  claim if result {
    0 < outer <= box < frame.nodes.size
      and frame.holds(outer, box)
      and distance(frame, outer, side) > 0
      and names_or_lists(frame, outer, box, side)
  }

  names_or_lists(frame, outer, box, side)
    and (distance(frame, box, side) <= tolerance
      or outer == box
      or (screen(frame, box, side) < outer and not scrolls_off(frame, outer, side)))
}

pub spec fn has_shallow_teller(frame: Frame, box: Size, side: Side, tolerance: Size) -> Bool {
  any outer in 0..=box {
    tells_of(frame, outer, box, side, tolerance) and distance(frame, outer, side) <= tolerance
  }
}

// The best is the outermost that's deep, or the innermost if none is.
pub spec fn is_best_teller(
  frame: Frame,
  best: Size,
  box: Size,
  side: Side,
  tolerance: Size,
) -> Bool {
  tells_of(frame, best, box, side, tolerance) and every other in 0..=box {
    if tells_of(frame, other, box, side, tolerance) {
      if distance(frame, other, side) > tolerance {
        distance(frame, best, side) > tolerance and best <= other
      } else {
        distance(frame, best, side) > tolerance or best >= other
      }
    }
  }
}

pub spec fn spill_of(frame: Frame, at: Size, side: Side) -> Problem? {
  around = try container(frame, at, side)
  sticking_out(frame.nodes[at], frame.nodes[around], side)
}

pub spec fn is_box_fallback(
  frame: Frame,
  fallback: Fallback,
  box: Size,
  side: Side,
  tolerance: Size,
) -> Bool {
  opaque

  must_be_told(frame, box, side, tolerance)
    and fallback.subject is :boxes(boxes)
    and boxes.has(BoxSide { name: frame.nodes[box].name, side })
    and has_shallow_teller(frame, box, side, tolerance)
    and (any best in 0..=box {
      is_best_teller(frame, best, box, side, tolerance)
        and spill_of(frame, best, side) == fallback.problem
    })
    and (every outer in 0..=box {
      if tells_of(frame, outer, box, side, tolerance)
          and spill_of(frame, outer, side) is some(teller) {
        fallback.tellers.has(teller)
      }
    })
    and every teller in fallback.tellers {
      any outer in 0..=box {
        tells_of(frame, outer, box, side, tolerance) and spill_of(frame, outer, side) == teller
      }
    }
}

// Whether `x` and `y` collide, and are `a` and `b` or boxes that hold them.
pub spec fn collide_around(frame: Frame, x: Size, y: Size, a: Size, b: Size) -> Bool {
  collides(frame, x, y) and frame.holds(x, a) and frame.holds(y, b)
}

// Whether a deep collision is an echo, though none of the boxes' holders collide deeply.
pub spec fn is_buried(frame: Frame, a: Size, b: Size, tolerance: Size) -> Bool {
  opaque

  claim if result { collides(frame, a, b) }

  collision_depth(frame, a, b) > tolerance
    and (collides(frame, frame.nodes[a].parent, b) or collides(frame, a, frame.nodes[b].parent))
    and every x in 0..=a {
      every y in 0..=b {
        if collide_around(frame, x, y, a, b) and (x, y) != (a, b) {
          collision_depth(frame, x, y) <= tolerance
        }
      }
    }
}

pub spec fn is_pair_fallback(
  frame: Frame,
  fallback: Fallback,
  a: Size,
  b: Size,
  tolerance: Size,
) -> Bool {
  opaque

  is_buried(frame, a, b, tolerance)
    and fallback.subject is :buried_collision
    and fallback.problem == collision_of(frame.nodes[a], frame.nodes[b])
    and (every x in 0..=a {
      every y in 0..=b {
        if collide_around(frame, x, y, a, b) {
          fallback.tellers.has(collision_of(frame.nodes[x], frame.nodes[y]))
        }
      }
    })
    and every teller in fallback.tellers { is_collision_around(frame, teller, a, b) }
}

pub spec fn is_collision_around(frame: Frame, problem: Problem, a: Size, b: Size) -> Bool {
  any x in 0..=a {
    any y in 0..=b {
      collide_around(frame, x, y, a, b) and problem == collision_of(frame.nodes[x], frame.nodes[y])
    }
  }
}

pub spec fn is_fallback(frame: Frame, fallback: Fallback, tolerance: Size) -> Bool {
  (any a: Size, b: Size { is_pair_fallback(frame, fallback, a, b, tolerance) })
    or is_for_its_boxes(frame, fallback, tolerance)
}

pub spec fn is_for_its_boxes(frame: Frame, fallback: Fallback, tolerance: Size) -> Bool {
  opaque

  fallback.subject is :boxes(boxes) and not boxes.is_empty() and every box in boxes {
    frame.position(box.name) is some(at)
      and is_box_fallback(frame, fallback, at, box.side, tolerance)
  }
}
