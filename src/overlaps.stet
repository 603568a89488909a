// Finds which of many rectangles overlap, without comparing every pair.
import ./geometry { Edges }

// Returns the positions of each two that share a pixel, with the earlier position first.
pub fn pairs_in(boxes: [Edges]) -> List<(Size, Size)> {
  claim are_all_overlaps(boxes, result)

  if not is_mostly_across(boxes) { return pairs_going_down(boxes) }
  var turned = List<Edges>()
  for box in boxes { turned.push(box.transposed()) }
  pairs_going_down(turned)
}

// Guesses from a few of the boxes whether more are level with each other than are stacked, as in a
// strip that scrolls. A wrong guess only costs time.
fn is_mostly_across(boxes: [Edges]) -> Bool {
  var level = 0, stacked = 0
  for at in 0..boxes.size by boxes.size / 8 + 1 {
    level += boxes.count(box => box.shares_rows(boxes[at]))
    stacked += boxes.count(box => box.shares_columns(boxes[at]))
  }

  level > stacked
}

// The boxes are visited from the top down, so each is only compared with those that start before it
// ends.
fn pairs_going_down(boxes: [Edges]) -> List<(Size, Size)> {
  claim are_all_overlaps(boxes, result)

  var order: List<Size> = List.filled_by(boxes.size, at => at)
  order.sort_by_int(at => boxes[at].top)

  var pairs = List<(Size, Size)>()
  for rank, upper in order {
    invariant all_overlap(boxes, pairs)

    // Each box that has been visited has all its overlaps with later ones.
    invariant every done in 0..rank {
      every later in done + 1..order.size { is_noted(boxes, pairs, order[done], order[later]) }
    }

    for gap, lower in order[rank + 1..] {
      invariant every done in 0..rank {
        every later in done + 1..order.size { is_noted(boxes, pairs, order[done], order[later]) }
      }

      invariant every later in rank + 1..rank + 1 + gap {
        is_noted(boxes, pairs, upper, order[later])
      }

      if boxes[lower].top >= boxes[upper].bottom { break }
      if boxes[upper].overlaps(boxes[lower]) { pairs.push((min(upper, lower), max(upper, lower))) }
    }
  }

  // Any two boxes are both in the order, so an overlap was noted when the earlier one was visited.
  prove every b in 0..boxes.size {
    every a in 0..b { is_noted(boxes, pairs, a, b) }
  } by {
    if order.find(a) is some(i) and order.find(b) is some(j) {
      prove is_noted(boxes, pairs, order[min(i, j)], order[max(i, j)])
    }
  }

  pairs
}

pub spec fn are_all_overlaps(boxes: [Edges], pairs: [(Size, Size)]) -> Bool {
  all_overlap(boxes, pairs) and every b in 0..boxes.size {
    every a in 0..b {
      if boxes[a].overlaps(boxes[b]) { pairs.has((a, b)) }
    }
  }
}

spec fn all_overlap(boxes: [Edges], pairs: [(Size, Size)]) -> Bool {
  every pair in pairs {
    pair.0 <= pair.1 < boxes.size and boxes[pair.0].overlaps(boxes[pair.1])
  }
}

spec fn is_noted(boxes: [Edges], pairs: [(Size, Size)], a: Size, b: Size) -> Bool {
  a < boxes.size
    and b < boxes.size
    and (not boxes[a].overlaps(boxes[b]) or pairs.has((min(a, b), max(a, b))))
}
