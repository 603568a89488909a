part of rules

pub proof fn a_remnant_is_what_shows(frame: Frame, box: Size, other: Size, x: Int, y: Int) {
  require box < frame.nodes.size and other < frame.nodes.size
  claim remnant(frame, box, other).has_pixel(x, y) == shows_pixel(frame, box, other, x, y)

  cutting_takes_what_is_hidden(frame, frame.nodes[box].edges, frame.nodes[box].parent, other, x, y)
}

proof fn cutting_takes_what_is_hidden(
  frame: Frame,
  edges: Edges,
  holder: Size,
  other: Size,
  x: Int,
  y: Int,
) {
  require holder < frame.nodes.size and other < frame.nodes.size
  decreases holder
  claim cut_from(frame, edges, holder, other).has_pixel(x, y)
    == (edges.has_pixel(x, y) and every at, node in frame.nodes {
      if frame.holds(at, holder) and hides(node, x, y) { frame.holds(at, other) }
    })

  node = frame.nodes[holder]
  if holder > 0 {
    cutting_takes_what_is_hidden(frame, cut_by(edges, node), node.parent, other, x, y)
  }
}

// Holders that aren't cutters can be skipped.
pub proof fn only_cutters_cut(frame: Frame, edges: Edges, holder: Size, outer: Size, other: Size) {
  require outer < frame.nodes.size and frame.holds(outer, holder)
  require every between in outer + 1..=holder {
    if frame.holds(between, holder) { not frame.nodes[between].is_cutter() }
  }

  decreases holder
  claim cut_from(frame, edges, holder, other) == cut_from(frame, edges, outer, other)

  if holder > outer {
    only_cutters_cut(frame, edges, frame.nodes[holder].parent, outer, other)
  }
}

// Going out from one holder to the nearest cutter around it adds only that holder's own cut.
pub proof fn one_more_cut(frame: Frame, edges: Edges, from: Size, holder: Size, next: Size) {
  require next < holder < frame.nodes.size
    and frame.holds(next, holder)
    and frame.holds(holder, from)
  require every between in next + 1..holder {
    if frame.holds(between, holder) { not frame.nodes[between].is_cutter() }
  }

  decreases from
  claim cut_from(frame, edges, from, next)
    == cut_by(cut_from(frame, edges, from, holder), frame.nodes[holder])

  node = frame.nodes[from]
  if from == holder {
    only_cutters_cut(frame, cut_by(edges, node), node.parent, next, next)
  } else {
    one_more_cut(frame, cut_by(edges, node), node.parent, holder, next)
  }
}

// With no cutter between them on that axis, one box carries another by their whole rectangles.
pub proof fn carrying_in_one_screen(frame: Frame, outer: Size, inner: Size, side: Side) {
  require screen(frame, inner, side) < outer < inner < frame.nodes.size
    and frame.holds(outer, inner)

  spec node = frame.nodes[inner]
  claim carries(frame, outer, inner, side)
    == (container(frame, outer, side) is some(around)
      and distance(frame, outer, side) > 0
      and reach(node.edges, side) > reach(frame.nodes[around].edges, side)
      and reach(node.edges, side) <= reach(frame.nodes[outer].edges, side)
      and (node.stays_in == :viewport
        or reach(node.edges, side) <= reach(frame.nodes[node.parent].edges, side)))

  each_axis_is_cut_alone(frame, node.edges, node.parent, frame.nodes[outer].parent, side)
}

proof fn each_axis_is_cut_alone(frame: Frame, edges: Edges, holder: Size, other: Size, side: Side) {
  spec rest = cut_from(frame, edges, holder, other)

  require holder < frame.nodes.size
  require every at, node in frame.nodes {
    if frame.holds(at, holder) and cuts(node, side) { frame.holds(at, other) }
  }

  decreases holder

  claim reach(rest, side) == reach(edges, side)
    and rest.length_from(side) == edges.length_from(side)

  node = frame.nodes[holder]
  if holder > 0 {
    each_axis_is_cut_alone(frame, cut_by(edges, node), node.parent, other, side)
  }
}

// What's said of two boxes by position holds of the problem that names them.
pub proof fn a_collision_is_a_problem(frame: Frame, a: Size, b: Size) {
  require collides(frame, a, b)

  spec problem = collision_of(frame.nodes[a], frame.nodes[b])
  claim severity(frame, problem) > 0 and depth(frame, problem) == collision_depth(frame, a, b)
  claim is_echo(frame, problem)
    == (collides(frame, frame.nodes[a].parent, b) or collides(frame, a, frame.nodes[b].parent))
}

pub proof fn a_spill_is_a_problem(frame: Frame, at: Size, side: Side) {
  require distance(frame, at, side) > 0
  claim spill_of(frame, at, side) is some(problem)
    and severity(frame, problem) == distance(frame, at, side)
    and depth(frame, problem) == distance(frame, at, side)
    and is_echo(frame, problem) == is_carried(frame, at, side)
}
