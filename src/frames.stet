// A layout at one width, checked and flattened so that boxes can be found by position or by name.
import ./boxes { Bounds, Box, Rect }
import ./geometry { Coordinate, Edges, max_coordinate }

// The name of the root's parent, which is as wide as the tested width and has no bottom.
pub const viewport = "the viewport"

pub type Width = Int where 0 <= it <= max_coordinate

pub type Flaw = repeated_name | negative_size | out_of_range

// The layout function returned a tree that has no clear meaning.
pub data BadBox { name: Text, width: Int, flaw: Flaw }

BadBox is Shown {
  fn text(self) -> Text {
    reason = match @flaw {
      :repeated_name => "has a name that's already in use"
      :negative_size => "has a negative size"
      :out_of_range => "has an edge more than {max_coordinate.with_commas()} px from the origin"
    }

    "at width {@width}, {@name} {reason}"
  }
}

// A node's descendants come straight after it, and `end` is the position after the last of them.
// The viewport is at position 0, and is its own parent.
pub data Node {
  name: Text,
  edges: Edges,
  parent: Size,
  end: Size,
  children: List<Size> = [],
  may_overlap: List<Text> = [],
  stays_in: Bounds = :nothing,
}

pub type Frame {
  pub readonly width: Width,
  pub readonly nodes: List<Node>,
  positions: Map<Text, Size>,
}
  claim every node in @nodes { node.parent < @nodes.size }
  claim every at, node in @nodes { at == 0 or node.parent < at }

// A frame with nothing but the viewport.
pub fn Frame.blank(width: Width) -> Frame {
  edges = Edges { left: 0, top: 0, right: width, bottom: max_coordinate }
  var frame = Frame { width, nodes: [], positions: Map() }
  frame.nodes.push(Node { name: viewport, edges, parent: 0, end: 1 })
  frame.positions[viewport] = 0
  frame
}

pub fn Frame.new(width: Width, take root: Box) -> Frame {
  var frame = Frame.blank(width)
  frame.add(root, 0)
  frame
}

fn Frame.add(edit self, take box: Box, parent: Size) {
  require parent < @nodes.size
  claim @nodes.size >= old @nodes.size
  claim terminates

  Box { name, rect, children, may_overlap, stays_in } = take box
  if rect.width < 0 or rect.height < 0 { fail BadBox { name, width: @width, flaw: :negative_size } }
  edges = edges_of(rect) else fail BadBox { name, width: @width, flaw: :out_of_range }

  at = @nodes.size
  if @positions.put(name, at) is not none {
    fail BadBox { name, width: @width, flaw: :repeated_name }
  }

  @nodes.push(Node { name, edges, parent, end: at + 1, may_overlap, stays_in })

  // allow(deep-input): it goes only as deep as the tree that the caller's own code built.
  for child in take children { @add(child, at) }
  @nodes[parent].children.push(at)
  @nodes[parent].end = @nodes.size
}

fn edges_of(rect: Rect) -> Edges? {
  claim if result is some(edges) {
    edges.left == rect.x
      and edges.right == rect.x + rect.width
      and edges.top == rect.y
      and edges.bottom == rect.y + rect.height
  }

  Edges {
    left: try Coordinate.of(rect.x),
    top: try Coordinate.of(rect.y),
    right: try Coordinate.of(try rect.x.checked_add(rect.width)),
    bottom: try Coordinate.of(try rect.y.checked_add(rect.height)),
  }
}

pub fn Frame.position(self, name: Str) -> Size? { try @positions.get(name) }

// Whether `inner` is `outer` or one of its descendants.
pub fn Frame.holds(self, outer: Size, inner: Size) -> Bool { outer <= inner < @nodes[outer].end }

// The edges of the box with this name, if it has an area and is a child of the one at `parent`.
pub fn Frame.shown_child(self, parent: Size, name: Str) -> Edges? {
  node = @nodes[try @position(name)]
  if node.parent == parent and not node.edges.is_empty() { node.edges } else { none }
}
