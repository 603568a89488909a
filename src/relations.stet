// Derives the relations between boxes at each width, and tracks where they begin and end.
import ./frames { Frame, Node, Width }
import ./geometry { Edges }

// :center is a vertical line, like :left and :right, and :middle is a horizontal one.
pub type Line = left | center | right | top | middle | bottom

pub type Relation =
  // A box lies within its parent.
  | inside(Text, Text)
  // A box is wholly to the left of a sibling, and they're level for at least a pixel.
  | beside(Text, Text)
  // A box ends before a sibling starts, going down the page.
  | above(Text, Text)
  // Two siblings, in order of their names, share a pixel, whether or not that's intended.
  | overlapping(Text, Text)
  // Two siblings or a child and its parent, in order of their names, have a line in common.
  | aligned(Text, Text, Line)

// A relation that holds at every width from `from` to `to`, and not at a tested width next to them.
pub data Span { relation: Relation, from: Int, to: Int }

Span is Shown {
  fn text(self) -> Text {
    what = match @relation {
      :inside(box, parent) => "{box} is inside {parent}"
      :beside(left, right) => "{left} is beside {right}"
      :above(upper, lower) => "{upper} is above {lower}"
      :overlapping(one, other) => "{one} overlaps {other}"
      :aligned(one, other, line) => "{one} is aligned with {other} at the {line.name}"
    }

    if @from == @to { "{@from}: {what}" } else { "{@from}-{@to}: {what}" }
  }
}

// Only a relation that begins or ends is looked up, since most carry on from one width to the next.
pub type RelationTracker {
  previous: Frame,
  spans: List<Span>,
  // The position in `spans` of each relation that holds in the previous frame.
  open: Map<Relation, Size>,
}

pub fn RelationTracker.new() -> RelationTracker {
  RelationTracker { previous: Frame.blank(0), spans: [], open: Map() }
}

// Frames have to come in order with none left out.
pub fn RelationTracker.observe(edit self, take frame: Frame) {
  for relation in relations_only_in(@previous, frame) {
    at = @open.swap_remove(relation) else panic("a relation begins before it ends")
    @spans[at].to = @previous.width
  }

  for relation in take relations_only_in(frame, @previous) {
    @open[relation] = @spans.size
    @spans.push(Span { relation, from: frame.width, to: frame.width })
  }

  @previous = frame
}

// Returns the spans in order of their first widths.
pub fn RelationTracker.finish(take self) -> List<Span> {
  RelationTracker { previous, spans, open } = take self
  var finished = spans
  for _, at in open { finished[at].to = previous.width }
  finished
}

// The relations that hold in one frame and not in the other.
fn relations_only_in(frame: Frame, other_frame: Frame) -> List<Relation> {
  counterparts = frame.nodes.map(node => other_frame.position(node.name))
  var relations = List<Relation>()
  each_related_pair(frame, (a, b) => {
    var facts = facts_of(frame, a, b)
    if counterparts[a] is some(other_a) and counterparts[b] is some(other_b) {
      facts &= ~facts_of(other_frame, other_a, other_b)
    }

    if facts == 0 { return }
    for fact in Fact.all {
      if (facts & fact.bit()) != 0 {
        relations.push(fact.relation(frame.nodes[a].name, frame.nodes[b].name))
      }
    }
  })

  relations
}

// Visits each child with its parent, and with each of its later siblings.
fn each_related_pair(frame: Frame, visit: fn(Size, Size)) {
  for at, parent in frame.nodes {
    for rank, child in parent.children {
      visit(child, at)
      for sibling in parent.children[rank + 1..] { visit(child, sibling) }
    }
  }
}

// What can be true of an ordered pair of boxes. A set of them is kept as bits, so that nothing is
// allocated for a pair that hasn't changed.
type Fact =
  | inside
  | left_of
  | right_of
  | above
  | below
  | overlapping
  | same_left
  | same_center
  | same_right
  | same_top
  | same_middle
  | same_bottom

fn Fact.bit(self) -> Int { 1 << Int(self) }

fn Fact.bit_if(self, is_true: Bool) -> Int {
  if is_true { @bit() } else { 0 }
}

fn Fact.relation(self, a: Str, b: Str) -> Relation {
  (first, second) = if a < b { (a, b) } else { (b, a) }
  match self {
    :inside => :inside(a, b)
    :left_of => :beside(a, b)
    :right_of => :beside(b, a)
    :above => :above(a, b)
    :below => :above(b, a)
    :overlapping => :overlapping(first, second)
    :same_left => :aligned(first, second, :left)
    :same_center => :aligned(first, second, :center)
    :same_right => :aligned(first, second, :right)
    :same_top => :aligned(first, second, :top)
    :same_middle => :aligned(first, second, :middle)
    :same_bottom => :aligned(first, second, :bottom)
  }
}

// A box with no area has no relations.
fn facts_of(frame: Frame, a: Size, b: Size) -> Int {
  one = frame.nodes[a]
  other = frame.nodes[b]
  if one.edges.is_empty() or other.edges.is_empty() { return 0 }

  // The viewport has no real bottom or middle to align with.
  if b == 0 {
    return Fact.inside.bit_if(one.parent == 0 and one.edges.is_inside(other.edges))
  }

  if one.parent == other.parent {
    return sibling_facts(one.edges, other.edges) | alignments(one.edges, other.edges)
  }

  if one.parent == b {
    return Fact.inside.bit_if(one.edges.is_inside(other.edges)) | alignments(one.edges, other.edges)
  }

  if other.parent == a { alignments(one.edges, other.edges) } else { 0 }
}

fn sibling_facts(a: Edges, b: Edges) -> Int {
  Fact.left_of.bit_if(a.right <= b.left and a.shares_rows(b))
    | Fact.right_of.bit_if(b.right <= a.left and a.shares_rows(b))
    | Fact.above.bit_if(a.bottom <= b.top)
    | Fact.below.bit_if(b.bottom <= a.top)
    | Fact.overlapping.bit_if(a.overlaps(b))
}

// Centers may be half a pixel apart, since a centered box can't split an odd margin evenly.
fn alignments(a: Edges, b: Edges) -> Int {
  Fact.same_left.bit_if(a.left == b.left)
    | Fact.same_center.bit_if((a.left + a.right - b.left - b.right).abs() <= 1)
    | Fact.same_right.bit_if(a.right == b.right)
    | Fact.same_top.bit_if(a.top == b.top)
    | Fact.same_middle.bit_if((a.top + a.bottom - b.top - b.bottom).abs() <= 1)
    | Fact.same_bottom.bit_if(a.bottom == b.bottom)
}
