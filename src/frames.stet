// A layout at one width, checked and flattened so that boxes can be found by position or by name.
part proofs/frames

import ./boxes { Bounds, Box, Overflow, Rect }
import ./geometry { Coordinate, Edges, Side, max_coordinate }

// The name of the root's parent, which is as wide as the tested width and has no bottom.
pub const viewport = "the viewport"

pub type Width = Int where 0 <= it <= max_coordinate

pub type Flaw = repeated_name | negative_size | out_of_range

// The layout function returned a tree that has no clear meaning.
pub data BadBox { name: Text, width: Int, flaw: Flaw }

BadBox is Shown {
  fn text(self) -> Text {
    reason = match @flaw {
      :repeated_name => "has a name that's already in use"
      :negative_size => "has a negative size"
      :out_of_range => "has an edge more than {max_coordinate.with_commas()} px from the origin"
    }

    "at width {@width}, {@name} {reason}"
  }
}

// A node's descendants come straight after it, and `end` is the position after the last of them.
// The viewport is at position 0, and is its own parent.
pub data Node {
  name: Text,
  edges: Edges,
  parent: Size,
  end: Size,
  children: List<Size> = [],
  may_overlap: List<Text> = [],
  stays_in: Bounds = :nothing,
  across: Overflow = :shows,
  down: Overflow = :shows,
  // The box that it was made from. The viewport has none.
  source: ProofOnly<Box?> = proof_only(none),
}

// What this box does with whatever sticks out of one side.
pub fn Node.overflow(self, side: Side) -> Overflow {
  match side {
    :left | :right => @across
    :top | :bottom => @down
  }
}

pub fn Node.is_cutter(self) -> Bool { @across != :shows or @down != :shows }

pub type Frame {
  pub readonly width: Width,
  pub readonly nodes: List<Node>,
  positions: Map<Text, Size>,
  // The nearest cutter around each node, so that a search for cutters can skip all other holders.
  cutters: List<Size>,
}
  claim @nodes.first() is some(outermost) and is_viewport(outermost, @width)
  claim every node in @nodes { node.parent < @nodes.size }
  claim every at, node in @nodes { at == 0 or node.parent < at }
  claim every at, node in @nodes { at < node.end <= @nodes.size }

  // A node holds itself and all that its children hold, and nothing else.
  claim every outer in 0..@nodes.size {
    every inner in 1..@nodes.size {
      (outer < inner < @nodes[outer].end) == (outer <= @nodes[inner].parent < @nodes[outer].end)
    }
  }

  claim @nodes[0].end == @nodes.size and are_nested(@nodes, 0)

  // No two nodes have the same name.
  claim is_indexed(@nodes, @positions)
  claim are_nearest_cutters(@nodes, @cutters)

spec fn is_viewport(node: Node, width: Width) -> Bool {
  node.name == viewport
    and node.edges == Edges { left: 0, top: 0, right: width, bottom: max_coordinate }
    and node.parent == 0
    and node.stays_in == :nothing
    and node.across == :shows
    and node.down == :shows
}

spec fn is_indexed(nodes: [Node], positions: Map<Text, Size>) -> Bool {
  (every at, node in nodes { positions.get(node.name) == at })
    and every name, at in positions { at < nodes.size and nodes[at].name == name }
}

spec fn are_nearest_cutters(nodes: [Node], cutters: [Size]) -> Bool {
  opaque

  cutters.size == nodes.size and every at, cutter in cutters { cutter == nearest_cutter(nodes, at) }
}

spec fn nearest_cutter(nodes: [Node], at: Size) -> Size {
  decreases at

  parent = nodes.get(at)?.parent else return 0
  if parent >= at { return 0 }
  if nodes[parent].is_cutter() { parent } else { nearest_cutter(nodes, parent) }
}

fn nearest_cutters(nodes: [Node]) -> List<Size> {
  proved require every at, node in nodes { at == 0 or node.parent < at }
  claim are_nearest_cutters(nodes, result)

  var cutters: List<Size> = [0]
  for node in nodes[1..] {
    cutters.push(if nodes[node.parent].is_cutter() { node.parent } else { cutters[node.parent] })
  }

  cutters
}

// A frame with nothing but the viewport.
pub fn Frame.blank(width: Width) -> Frame {
  Draft { nodes, positions, .. } = take Draft(width)
  cutters = nearest_cutters(nodes)
  Frame { width, nodes, positions, cutters }
}

pub fn Frame.new(width: Width, take root: Box) -> Frame {
  claim if succeeds { result.width == width and result.is_made_from(old root) }

  var draft = Draft(width)
  draft.add(root, 0)
  draft.nodes[0].children.push(1)
  draft.nodes[0].end = draft.nodes.size
  cutters = nearest_cutters(draft.nodes)
  Frame { width, nodes: draft.nodes, positions: draft.positions, cutters }
}

// Whether the nodes are the viewport and then the boxes of this tree, with none added or left out.
pub spec fn Frame.is_made_from(self, root: Box) -> Bool {
  opaque

  @nodes.size > 1
    and @nodes[0].children == [1]
    and @nodes[1].parent == 0
    and is_from(@nodes[1], root)
    and (every at in 1..@nodes.size { mirrors_its_box(@nodes, at) })
    and every at in 1..@nodes.size { @nodes[@nodes[at].parent].children.has(at) }
}

spec fn is_from(node: Node, box: Box) -> Bool {
  node.source is some(source) and identical(source, box)
}

// Whether a node says what its box does, and has a child for each of that box's, in order.
spec fn mirrors_its_box(nodes: [Node], at: Size) -> Bool {
  nodes.get(at) is some(node)
    and node.source is some(box)
    and is_copy_of(node, box)
    and node.children.size == box.children.size
    and are_children(nodes, at, node.children, box.children)
}

spec fn is_copy_of(node: Node, box: Box) -> Bool {
  node.name == box.name
    and node.edges.left == box.rect.x
    and node.edges.top == box.rect.y
    and node.edges.right == box.rect.x + box.rect.width
    and node.edges.bottom == box.rect.y + box.rect.height
    and node.may_overlap == box.may_overlap
    and node.stays_in == box.stays_in
    and node.across == box.across
    and node.down == box.down
}

spec fn are_children(nodes: [Node], parent: Size, positions: [Size], boxes: [Box]) -> Bool {
  positions.size <= boxes.size and every rank, at in positions {
    parent < at < nodes.size
      and nodes[at].parent == parent
      and is_from(nodes[at], boxes[rank])
      and (rank == 0 or positions[rank - 1] < at)
  }
}

// A frame that's being built, in which a node's `end` isn't known until its descendants are added.
type Draft { width: Width, nodes: List<Node>, positions: Map<Text, Size> }

fn Draft.new(width: Width) -> Draft {
  edges = Edges { left: 0, top: 0, right: width, bottom: max_coordinate }
  var draft = Draft { width, nodes: [], positions: Map() }
  draft.nodes.push(Node { name: viewport, edges, parent: 0, end: 1 })
  draft.positions[viewport] = 0
  draft
}

// Appends a box and its descendants, and leaves it to the caller to update the parent.
fn Draft.add(edit self, take box: Box, parent: Size) {
  spec first = old @nodes.size

  proved require is_indexed(@nodes, @positions)
  claim terminates
  claim if succeeds {
    is_indexed(@nodes, @positions)
      and first < @nodes.size
      and (every at in 0..first { identical(@nodes[at], (old @nodes)[at]) })
      and @nodes[first].parent == parent
      and @nodes[first].end == @nodes.size
      and are_nested(@nodes, first)
  }

  claim if succeeds {
    is_from(@nodes[first], old box)
      and (every at in first..@nodes.size { mirrors_its_box(@nodes, at) })
      and every at in first + 1..@nodes.size { @nodes[@nodes[at].parent].children.has(at) }
  }

  source: ProofOnly<Box?> = proof_only(box)
  Box { name, rect, children, may_overlap, stays_in, across, down } = take box
  spec boxes = children
  if rect.width < 0 or rect.height < 0 { fail BadBox { name, width: @width, flaw: :negative_size } }
  edges = edges_of(rect) else fail BadBox { name, width: @width, flaw: :out_of_range }

  at = @nodes.size
  if @positions.put(name, at) is not none {
    fail BadBox { name, width: @width, flaw: :repeated_name }
  }

  @nodes.push(Node {
    name,
    edges,
    parent,
    end: at + 1,
    may_overlap,
    stays_in,
    across,
    down,
    source,
  })

  var child_positions = List<Size>()
  for rank, child in take children {
    // The children so far are finished, though this node isn't.
    invariant are_nested(@nodes, at + 1)
    invariant child_positions.size == rank and are_children(@nodes, at, child_positions, boxes)
    invariant every inner in at + 1..@nodes.size { mirrors_its_box(@nodes, inner) }

    child_positions.push(@nodes.size)

    // allow(deep-input): it goes only as deep as the tree that the caller's own code built.
    @add(child, at)
  }

  @nodes[at].children = child_positions
  @nodes[at].end = @nodes.size
}

// Whether each node from `first` on is followed by just its descendants, up to its `end`.
spec fn are_nested(nodes: [Node], first: Size) -> Bool {
  (every outer in first..nodes.size { outer < nodes[outer].end <= nodes.size })
    and every outer in first..nodes.size {
      every inner in outer + 1..nodes[outer].end {
        outer <= nodes[inner].parent < inner < nodes[nodes[inner].parent].end
          and nodes[inner].end <= nodes[outer].end
      }
    }
}

fn edges_of(rect: Rect) -> Edges? {
  claim if result is some(edges) {
    edges.left == rect.x
      and edges.right == rect.x + rect.width
      and edges.top == rect.y
      and edges.bottom == rect.y + rect.height
  }

  Edges {
    left: try Coordinate.of(rect.x),
    top: try Coordinate.of(rect.y),
    right: try Coordinate.of(try rect.x.checked_add(rect.width)),
    bottom: try Coordinate.of(try rect.y.checked_add(rect.height)),
  }
}

pub fn Frame.position(self, name: Str) -> Size? {
  claim if result is some(at) { at < @nodes.size and @nodes[at].name == name }
  claim every at, node in @nodes {
    if node.name == name { result == at }
  }

  try @positions.get(name)
}

// Whether `inner` is `outer` or one of its descendants.
pub fn Frame.holds(self, outer: Size, inner: Size) -> Bool {
  claim if outer < @nodes.size and inner < @nodes.size { result == @leads_up_to(inner, outer) }

  proof if outer < @nodes.size and inner < @nodes.size { descendants_come_next(self, outer, inner) }
  outer <= inner < @nodes[outer].end
}

// A box and then each of its holders in turn, short of the viewport.
pub fn Frame.lineage(self, box: Size) -> List<Size> {
  proved require box < @nodes.size
  claim terminates
  claim @is_line_from(result, box, 0)

  var line = List<Size>(), at = box
  while at > 0 {
    decreases at
    invariant at <= box and @holds(at, box) and @is_line_from(line, box, at)

    line.push(at)
    at = @nodes[at].parent
  }

  line
}

// Whether `line` has just `box` and its holders inside `outer`.
pub spec fn Frame.is_line_from(self, line: [Size], box: Size, outer: Size) -> Bool {
  box < @nodes.size
    and (every at in line { outer < at <= box and @holds(at, box) })
    and (every at in outer + 1..=box {
      if @holds(at, box) { line.has(at) }
    })
}

// Whether one of these holds the other.
pub fn Frame.are_kin(self, a: Size, b: Size) -> Bool { @holds(a, b) or @holds(b, a) }

// Whether going from child to parent any number of times leads from `inner` to `outer`.
spec fn Frame.leads_up_to(self, inner: Size, outer: Size) -> Bool {
  decreases inner

  inner == outer or (0 < inner < @nodes.size and @leads_up_to(@nodes[inner].parent, outer))
}

// The nearest other box that holds this one and cuts on either axis, or else the viewport.
pub fn Frame.cutter_around(self, at: Size) -> Size {
  claim at < @nodes.size and (result < at or result == 0) and @holds(result, at)
  claim every between in result + 1..at {
    if @holds(between, at) { not @nodes[between].is_cutter() }
  }

  proof if at < @nodes.size { no_cutter_is_nearer(self, at) }
  @cutters[at]
}

// The position of the box that's at `at` in another frame. It's usually the same, which saves a
// search.
pub fn Frame.counterpart(self, other: Frame, at: Size) -> Size? {
  name = other.nodes[at].name
  if @nodes.get(at) is some(node) and node.name == name { at } else { @position(name) }
}

// The same, if the box has an area here and is a child of the one at `parent`.
pub fn Frame.shown_child(self, parent: Size, other: Frame, other_at: Size) -> Size? {
  at = try @counterpart(other, other_at)
  if @nodes[at].parent == parent and not @nodes[at].edges.is_empty() { at } else { none }
}
