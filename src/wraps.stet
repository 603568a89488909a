// Finds the boxes that have dropped out of a row, and sit alone below it.
import ./contacts { Contacts }
import ./cutters
import ./findings { Finding }
import ./frames { Frame, Node, Width }
import ./geometry { Side }
import ./layers
import ./leeway
import ./spills
import ./timelines { Sighting }

pub type WrapFinder {
  tolerance: Size,
  // Every row of two or more boxes, which is how a box that has wrapped is told from a footer that
  // was always meant to be alone.
  rows: Set<List<Text>>,
  // Where each box has been alone below a row, narrowest first.
  stretches: Map<Text, List<Stretch>>,
}

// Consecutive widths at which a box is alone below the same row.
data Stretch { from: Width, to: Width, row: List<Text> }

// What's found at every width from `from` to `to`.
pub data Wrap { from: Width, to: Width, finding: Finding }

pub fn WrapFinder.new(tolerance: Size) -> WrapFinder {
  WrapFinder { tolerance, rows: Set(), stretches: Map() }
}

// Frames have to come in order.
pub fn WrapFinder.observe(edit self, frame: Frame, contacts: Contacts) {
  for parent in frame.nodes {
    if parent.children.size < 2 { continue }
    siblings = parent.children.filter(at => not is_parked(frame, at))
    for layer in layers.among(frame, contacts, siblings, @tolerance) {
      if layer.size < 2 { continue }
      rows = rows_of(layer.map(at => frame.nodes[at]), @tolerance)
      for at, row in rows {
        if row.size < 2 { continue }
        @rows.add(row)
        if rows.get(at + 1) is some([lone]) { @note_alone(lone, row, frame.width) }
      }
    }
  }
}

// Whether a box is wholly off its screen on purpose, where nobody can scroll to it.
fn is_parked(frame: Frame, at: Size) -> Bool {
  node = frame.nodes[at]
  node.stays_in == :nothing and Side.all.any(side => {
    distance = spills.distance_from(node, frame.nodes[cutters.screen_of(frame, at, side)], side)
    distance > 0 and distance >= node.edges.length_from(side)
  })
}

fn WrapFinder.note_alone(edit self, lone: Str, row: [Text], width: Width) {
  edit stretches = @stretches.get_or_insert(lone, [])
  if edit stretches.last() is some(last) and last.to == width - 1 and last.row == row {
    last.to = width
  } else {
    stretches.push(Stretch { from: width, to: width, row })
  }
}

// A box has wrapped only where it's below one that it shares a row with at some other width, which
// isn't known until the sweep is over. Each box's wraps come narrowest first.
pub fn WrapFinder.wraps(self) -> List<Wrap> {
  claim every wrap in result { wrap.finding.problem is :lone_wrap(_) }

  var row_mates = Map<Text, Set<Text>>()
  for row in @rows {
    for name in row {
      if @stretches.has(name) { row_mates.get_or_insert(name, Set()).extend(row) }
    }
  }

  var wraps = List<Wrap>()
  for lone, stretches in @stretches {
    mates = row_mates.get(lone) else continue
    for stretch in stretches {
      if not stretch.row.any(name => mates.has(name)) { continue }
      sighting = Sighting { severity: stretch.row.size, related: stretch.row }
      finding = Finding { problem: :lone_wrap(lone), sighting }
      wraps.push(Wrap { from: stretch.from, to: stretch.to, finding })
    }
  }

  wraps
}

// Groups siblings into rows, from the top down. A box that's level with two rows, as a sidebar or a
// backdrop is, belongs to neither, or it would join them into one.
fn rows_of(siblings: [read Node], tolerance: Size) -> List<List<Text>> {
  var bands = siblings.filter_map(node => band_of(node, tolerance))
  bands.sort_by_int(band => band.first)
  lasts = bands.map(band => band.last).sorted()

  var rows = List<List<Text>>(), row_last = Int.min_value()
  for band in bands {
    // It's level with two rows if one band that's level with it ends before another starts.
    soonest_last = lasts[lasts.partition_point(last => last < band.first)]
    next_row = bands.get(bands.partition_point(other => other.first <= soonest_last))
    if next_row is some(next) and next.first <= band.last { continue }

    if band.first > row_last { rows.push([]) }
    rows[rows.size - 1].push(band.name)
    row_last = max(row_last, band.last)
  }

  rows
}

// Going down the page, lines of pixels alternate with the edges between them. A level numbers both
// in that order: edge 0, pixel 0, edge 1, pixel 1 and so on.
type Level = Int

fn edge_level(y: Int) -> Level { 2 * y }

fn pixel_level(y: Int) -> Level { 2 * y + 1 }

// The part of a box's height that decides its row. Boxes are level if their bands share a level.
data Band { name: Str, first: Level, last: Level } where first <= last

// The leeway is trimmed off a box's bottom. That leaves a box of one pixel with only its top edge,
// where it's level with others like it, and with any box that goes across that edge.
fn band_of(node: Node, tolerance: Size) -> Band? {
  if node.edges.is_empty() { return none }
  top = node.edges.top
  bottom = node.edges.bottom - leeway.between_rows(node.edges, tolerance)
  if bottom == top {
    return Band { name: node.name, first: edge_level(top), last: edge_level(top) }
  }

  Band { name: node.name, first: pixel_level(top), last: pixel_level(bottom - 1) }
}
