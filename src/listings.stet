// The widths at which a box is in the list of some fault for one side.
import ./geometry { Side }
import ./timelines { Run }

pub data BoxSide { name: Text, side: Side }

pub type Listings { ranges: Map<BoxSide, List<(Int, Int)>> = Map() }

pub fn Listings.new() -> Listings {
  claim every box: BoxSide, width: Int { not result.has(box, width) }

  Listings {}
}

pub spec fn Listings.has(self, box: BoxSide, width: Int) -> Bool {
  opaque

  @ranges.get(box) is some(ranges) and any range in ranges { range.0 <= width <= range.1 }
}

pub fn Listings.has_all(self, boxes: [BoxSide], width: Int) -> Bool {
  claim result == every box in boxes { @has(box, width) }

  boxes.all(box => {
    @ranges.get(box) is some(ranges) and ranges.any(((from, to)) => from <= width <= to)
  })
}

pub fn Listings.add(edit self, run: Run, side: Side) {
  claim every box: BoxSide, width: Int {
    @has(box, width)
      == ((old self).has(box, width)
        or (box.side == side and run.related.has(box.name) and run.from <= width <= run.to))
  }

  for name in run.related {
    invariant every box: BoxSide, width: Int {
      @has(box, width)
        == ((old self).has(box, width)
          or (box.side == side
            and run.related.has(box.name)
            and not _rest.has(box.name)
            and run.from <= width <= run.to))
    }

    @ranges.get_or_insert(BoxSide { name, side }, []).push((run.from, run.to))
  }
}
