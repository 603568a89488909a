// Groups siblings by which of the others they lie over. Cards on a backdrop make rows with each
// other, but a sticker on a card doesn't make a row of two.
import ./collisions
import ./contacts { Contacts }
import ./frames { Frame }
import ./geometry { Edges }
import ./leeway
import ./overlaps

pub fn among(
  frame: Frame,
  contacts: Contacts,
  siblings: [Size],
  tolerance: Size,
) -> List<List<Size>> {
  if siblings.all(at => frame.nodes[at].may_overlap.is_empty()) { return [siblings] }

  edges = siblings.map(at => frame.nodes[at].edges)
  var overlapped = List.filled(siblings.size, Overlapped {}), under_narrower = Set<Size>()
  for (first, second) in overlaps.pairs_in(edges) {
    if barely_overlap(edges[first], edges[second], tolerance) { continue }
    for (one, other) in [(first, second), (second, first)] {
      if are_tucked(edges[one], edges[other]) {
        overlapped[one].tucked.push(siblings[other])
      } else if is_on_top(frame, contacts, siblings[one], siblings[other]) {
        if edges[one].width() < edges[other].width() {
          under_narrower.add(siblings[other])
        } else {
          overlapped[one].covered.push(siblings[other])
        }
      }
    }
  }

  backdrops = Backdrops(frame, under_narrower.keys())
  var layers = Map<List<RankRange>, List<Size>>()
  for index, at in siblings {
    Overlapped { tucked, covered } = overlapped[index]
    var beneath = backdrops.named_by(frame, at, tucked)
    for sibling in covered { beneath.push(RankRange.only(backdrops.rank(sibling))) }
    layers.get_or_insert(merged(beneath), []).push(at)
  }

  layers.values()
}

// The siblings that a box is tucked against, and those that it lies over and is at least as wide
// as.
data Overlapped { tucked: List<Size> = [], covered: List<Size> = [] }

// Of two siblings that overlap, the one that asks is on top. If they both ask, the wider one isn't.
fn is_on_top(frame: Frame, contacts: Contacts, box: Size, sibling: Size) -> Bool {
  is_wider = frame.nodes[box].edges.width() > frame.nodes[sibling].edges.width()
  collisions.may_overlap(frame, contacts, box, sibling)
    and not (is_wider and collisions.may_overlap(frame, contacts, sibling, box))
}

// Whether two boxes that overlap are as good as touching at a top or a bottom, and so neither lies
// over the other.
fn barely_overlap(a: Edges, b: Edges, tolerance: Size) -> Bool {
  a.intersection(b).height() <= leeway.within_a_layer(a, b, tolerance)
}

// Whether two boxes that overlap are side by side in one row, and so neither lies over the other.
fn are_tucked(a: Edges, b: Edges) -> Bool {
  is_staggered = (a.left < b.left and a.right < b.right) or (b.left < a.left and b.right < a.right)
  is_staggered and a.top == b.top and a.bottom == b.bottom
}

// The siblings that a narrower one lies over, ranked from the widest down.
type Backdrops {
  // In the frame's order.
  positions: List<Size>,
  rank_at: Map<Size, Size>,
  widths_by_rank: List<Int>,
}

fn Backdrops.new(frame: Frame, take positions: List<Size>) -> Backdrops {
  positions.sort_by_int(at => at)
  var ranked = copy positions
  ranked.sort_by_int(at => -frame.nodes[at].edges.width())
  var rank_at = Map<Size, Size>()
  for rank, at in ranked { rank_at[at] = rank }
  Backdrops { positions, rank_at, widths_by_rank: ranked.map(at => frame.nodes[at].edges.width()) }
}

// A sibling that isn't a backdrop is ranked after all those that are.
fn Backdrops.rank(self, sibling: Size) -> Size {
  @rank_at.get(sibling) else (@positions.size + sibling)
}

// The backdrops that a box counts as lying over, whether it's on them or off them: the wider ones
// that it names and isn't tucked against.
fn Backdrops.named_by(self, frame: Frame, box: Size, tucked: [Size]) -> List<RankRange> {
  node = frame.nodes[box]
  wider = @widths_by_rank.partition_point(width => width > node.edges.width())
  if wider == 0 { return [] }

  named = node.may_overlap.filter_map(name => frame.position(name))
  gaps = tucked.map(at => @rank(at)).filter(rank => rank < wider)
  if named.any(at => frame.holds(at, node.parent)) { return ranges_around(gaps, wider) }
  named.filter_map(at => {
    rank = @rank(try @holding(frame, at))
    if rank < wider and not gaps.has(rank) { RankRange.only(rank) } else { none }
  })
}

// The backdrop that is this box, or holds it.
fn Backdrops.holding(self, frame: Frame, box: Size) -> Size? {
  nearest = try @positions.get(@positions.partition_point(at => at <= box) - 1)
  if frame.holds(nearest, box) { nearest } else { none }
}

// The siblings whose ranks go from `from` up to, but not including, `to`. Each of thousands of
// stickers that name the page lies over thousands of cards, which would be too many to list.
data RankRange { from: Size, to: Size }

fn RankRange.only(rank: Size) -> RankRange { RankRange { from: rank, to: rank + 1 } }

// Every rank below `end` except these.
fn ranges_around(gaps: [Size], end: Size) -> List<RankRange> {
  var ranges = List<RankRange>(), from = 0
  for gap in gaps.sorted() + [end] {
    if from < gap { ranges.push(RankRange { from, to: gap }) }
    from = gap + 1
  }

  ranges
}

// Sorts ranges of ranks and joins those that meet, so that the same siblings always give the same
// list.
fn merged(take ranges: List<RankRange>) -> List<RankRange> {
  if ranges.size < 2 { return ranges }
  var joined = List<RankRange>()
  for range in ranges.sorted_by(range => range.from) {
    if edit joined.last() is some(last) and range.from <= last.to {
      last.to = max(last.to, range.to)
    } else {
      joined.push(range)
    }
  }

  joined
}
