// Finds the boxes that have dropped out of a row, and sit alone below it.
import ./collisions
import ./faults { Fault, Finding }
import ./frames { Frame, Node }
import ./timelines { Sighting }

// Remembers every row of two or more boxes, which is how a box that has wrapped is told from a
// footer that was always meant to be alone.
pub type WrapFinder { rows: Set<List<Text>> }

pub fn WrapFinder.new() -> WrapFinder { WrapFinder { rows: Set() } }

// Finds each box that's alone below a row. Once the sweep is over, `is_false_alarm` says which of
// them never wrapped.
pub fn WrapFinder.find(edit self, frame: Frame) -> List<Finding> {
  claim every finding in result { finding.problem is :lone_wrap(_) }

  var findings = List<Finding>()
  for parent in frame.nodes {
    if parent.children.size < 2 { continue }
    in_flow = parent.children.filter(at => not is_overlay(frame, at))
    rows = rows_of(in_flow.map(at => frame.nodes[at]))
    for at, row in rows {
      if row.size < 2 { continue }
      @rows.add(row)
      if rows.get(at + 1) is some([lone]) {
        findings.push(Finding {
          problem: :lone_wrap(lone),
          sighting: Sighting { severity: row.size, related: row },
        })
      }
    }
  }

  findings
}

pub fn WrapFinder.is_false_alarm(self, fault: Fault) -> Bool {
  claim if result { fault.problem is :lone_wrap(_) }

  :lone_wrap(lone) = fault.problem else return false
  above = Set.of(fault.related)
  not @rows.any(row => row.has(lone) and row.any(name => above.has(name)))
}

// Whether a box lies over a sibling on purpose. A sticker on a card doesn't make a row of two.
fn is_overlay(frame: Frame, at: Size) -> Bool {
  node = frame.nodes[at]
  not node.may_overlap.is_empty() and frame.nodes[node.parent].children.any(sibling => {
    node.edges.overlaps(frame.nodes[sibling].edges) and collisions.may_overlap(frame, at, sibling)
  })
}

// Groups siblings into rows, from the top down. A box that's level with two rows, as a sidebar or a
// backdrop is, belongs to neither, or it would join them into one.
fn rows_of(siblings: [read Node]) -> List<List<Text>> {
  var visible = siblings.filter(node => not node.edges.is_empty())
  visible.sort_by_int(node => node.edges.top)
  bottoms = visible.map(node => node.edges.bottom).sorted()

  var rows = List<List<Text>>(), row_bottom = Int.min_value()
  for node in visible {
    first_bottom = bottoms[bottoms.partition_point(bottom => bottom <= node.edges.top)]
    next_row = visible.get(visible.partition_point(other => other.edges.top < first_bottom))
    if next_row is some(next) and next.edges.top < node.edges.bottom { continue }

    if node.edges.top >= row_bottom { rows.push([]) }
    rows[rows.size - 1].push(node.name)
    row_bottom = max(row_bottom, node.edges.bottom)
  }

  rows
}
