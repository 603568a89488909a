// What a sweep reports, and how it's worded.
import ./geometry { Side }

pub type Problem =
  // Two boxes that overlap, in order of their names. The severity is the area that they share.
  | collision(Text, Text)
  // A box, the container that it sticks out of, and the container's side. The severity is the
  // distance, and the related boxes are the descendants that it carries past that side.
  | spill(Text, Text, Side)
  // The same, where the container hides what sticks out of that side, and nobody can scroll to it.
  | cut_off(Text, Text, Side)
  // A box that's alone below a row that it's part of at other widths. The related boxes are that
  // row's, and the severity is how many it has.
  | lone_wrap(Text)
  // A parent whose children are briefly in another arrangement. The related boxes are those that
  // move, appear or vanish, and the severity is how many there are.
  | jump(Text)

// A problem that's there at every width from `from` to `to`, and not at a tested width next to
// them.
pub data Fault {
  problem: Problem,
  from: Int,
  to: Int,
  // The narrowest width at which the severity is greatest, and the severity there.
  worst_width: Int,
  severity: Int,
  // The other boxes that are involved at any of these widths, sorted by name.
  related: List<Text>,
}

pub spec fn Fault.covers(self, width: Int) -> Bool { @from <= width <= @to }

// Whether this fault for one side has a box in its list, wherever in its range it carries it.
pub spec fn Fault.lists(self, name: Text, side: Side, width: Int) -> Bool {
  @covers(width)
    and @problem is :spill(_, _, past) | :cut_off(_, _, past)
    and past == side
    and @related.has(name)
}

// Whether this severity at this width leaves the fault's worst width as the narrowest of the worst.
pub spec fn Fault.is_no_worse(self, width: Int, severity: Int) -> Bool {
  severity < @severity or (severity == @severity and width >= @worst_width)
}

Fault is Shown {
  fn text(self) -> Text {
    related = @related.join(", ")
    carrying = if @related.is_empty() { "" } else { ", carrying {related}" }
    (what, how_bad) = match @problem {
      :collision(one, other) => ("{one} collides with {other}", "{@severity} px²")
      :spill(box, container, side) =>
        ("{box} spills past the {side.name} of {container}{carrying}", "{@severity} px")
      :cut_off(box, container, side) =>
        ("{box} is cut off at the {side.name} of {container}{carrying}", "{@severity} px")
      :lone_wrap(box) => ("{box} wraps alone below {related}", "a row of {@severity}")
      :jump(parent) =>
        ("{parent} briefly rearranges {related}", @severity.with_noun("box", "boxes"))
    }

    if @from == @to { return "{@from}: {what} ({how_bad})" }
    "{@from}-{@to}: {what} (worst at {@worst_width}: {how_bad})"
  }
}

pub spec fn has_fault(faults: [Fault], problem: Problem, width: Int) -> Bool {
  any fault in faults { fault.problem == problem and fault.covers(width) }
}

pub spec fn has_no_repeats(faults: [Fault]) -> Bool {
  every j in 0..faults.size {
    every i in 0..j {
      faults[i].problem != faults[j].problem or faults[i].from != faults[j].from
    }
  }
}

pub spec fn is_in_order(faults: [Fault]) -> Bool {
  every j in 0..faults.size {
    every i in 0..j {
      faults[i].from < faults[j].from
        or (faults[i].from == faults[j].from and faults[i].to <= faults[j].to)
    }
  }
}
