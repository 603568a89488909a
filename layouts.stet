// Sweeps a layout function across widths, and finds the ranges where it's broken.

pub module

import ./src/boxes
import ./src/faults
import ./src/frames { Frame, Width }
import ./src/geometry
import ./src/relations { RelationTracker }
import ./src/reports
import ./src/sweeps { Sweep }

pub type Box = boxes.Box
pub type Rect = boxes.Rect
pub type Bounds = boxes.Bounds
pub type Overflow = boxes.Overflow
pub type Side = geometry.Side
pub type Fault = faults.Fault
pub type Problem = faults.Problem
pub type Relation = relations.Relation
pub type Line = relations.Line
pub type Span = relations.Span
pub type BadEdge = boxes.BadEdge
pub type BadBox = frames.BadBox
pub type Flaw = frames.Flaw

// The name that a report gives to the root's parent.
pub const viewport: Str = frames.viewport

// The range of widths is empty, or goes below 0 or past the largest coordinate.
pub data BadRange { from: Int, to: Int }

BadRange is Shown {
  fn text(self) -> Text {
    limit = geometry.max_coordinate.with_commas()
    "can't sweep from {@from} to {@to}: widths have to rise, and be between 0 and {limit}"
  }
}

// Calls `layout` once for each whole width from `from` to `to`, and returns the faults in order of
// their ranges. An arrangement is a jump if it lasts for no more than `longest_jump` widths. A
// collision, a spill or a cut-off is slight, and is left out, if it's never more than `tolerance`
// pixels deep. One is kept if it's needed to tell of a box that's further off its screen than that.
pub fn find_faults<E>(
  from: Int,
  to: Int,
  layout: fn(Int) -> Box fails E,
  longest_jump: Size = 5,
  tolerance: Size = 0,
) -> List<Fault> fails E | BadRange | BadBox {
  // The collisions, spills and cut-offs are exactly those of the trees that `layout` returned.
  claim if succeeds {
    any pages: List<Frame> {
      pages.size == to - from + 1
        and (every at, page in pages {
          page.width == from + at and page.is_made_from(layout(from + at))
        })
        and reports.is_report_of(result, pages, tolerance)
    }
  }

  (first, last) = checked_range(from, to)
  var sweep = Sweep(longest_jump, tolerance)
  for width in first..=last {
    invariant sweep.frames.size == width - first and sweep.tolerance == tolerance
    invariant every at, page in sweep.frames {
      page.width == first + at
        and layout(first + at) returns _
        and page.is_made_from(layout(first + at))
    }

    sweep.observe(Frame(width, layout(width)))
  }

  sweep.finish()
}

// Calls `layout` once for each whole width from `from` to `to`, and returns each range of widths
// over which a relation holds, in order of where they start.
pub fn track_relations<E>(from: Int, to: Int, layout: fn(Int) -> Box fails E) -> List<Span>
    fails E | BadRange | BadBox {
  (first, last) = checked_range(from, to)
  var tracker = RelationTracker()
  for width in first..=last { tracker.observe(Frame(width, layout(width))) }
  tracker.finish()
}

fn checked_range(from: Int, to: Int) -> (Width, Width) {
  claim succeeds == (0 <= from <= to <= 1_000_000_000)
  claim if succeeds { result == (from, to) }

  if not 0 <= from <= to <= geometry.max_coordinate { fail BadRange { from, to } }
  (from, to)
}
