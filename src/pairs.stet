// Finds the boxes that share a pixel, without comparing what one cutter hides with the rest of the
// page.
//
// If two boxes share a pixel, then either it's in view, or a cutter that holds them both hides it.
// So there's one search of all that's in view, and one for each cutter, of what sticks out of it.
import ./cutters
import ./frames { Frame }
import ./geometry { Edges }
import ./overlaps
import ./rules

// The positions of each two boxes that share a pixel, where neither holds the other. The earlier
// position comes first, and a pair may be given more than once.
pub fn overlapping_pairs(frame: Frame) -> List<(Size, Size)> {
  claim are_all_pairs(frame, result)

  var pairs = List<(Size, Size)>()
  for pieces in pieces_by_cutter(frame) {
    if pieces.size > 1 { add_pairs(edit pairs, frame, pieces) }
  }

  pairs
}

// What's left of a box inside one cutter, before that one cuts it too.
data Piece { box: Size, edges: Edges }

// At each cutter's position are the pieces that stick out of it, and at the viewport's are all that
// are left in view.
fn pieces_by_cutter(frame: Frame) -> List<List<Piece>> {
  var groups = List.filled(frame.nodes.size, List<Piece>())
  for box in 1..frame.nodes.size { add_pieces(edit groups, frame, box) }
  groups
}

fn add_pieces(edit groups: [List<Piece>], frame: Frame, box: Size) {
  var edges = frame.nodes[box].edges, at = frame.cutter_around(box)
  while at > 0 and not edges.is_empty() {
    window = cutters.window(frame.nodes[at])
    if not edges.is_inside(window) { groups[at].push(Piece { box, edges }) }
    edges = edges.intersection(window)
    at = frame.cutter_around(at)
  }

  if not edges.is_empty() { groups[0].push(Piece { box, edges }) }
}

fn add_pairs(edit pairs: List<(Size, Size)>, frame: Frame, pieces: [Piece]) {
  for (first, second) in overlaps.pairs_in(pieces.map(piece => piece.edges)) {
    (a, b) = (pieces[first].box, pieces[second].box)
    if not frame.are_kin(a, b) { pairs.push((min(a, b), max(a, b))) }
  }
}

pub spec fn are_all_pairs(frame: Frame, pairs: [(Size, Size)]) -> Bool {
  all_share_a_pixel(frame, pairs) and every b in 0..frame.nodes.size {
    every a in 0..b {
      if rules.share_a_pixel(frame, a, b) and not frame.are_kin(a, b) { pairs.has((a, b)) }
    }
  }
}

spec fn all_share_a_pixel(frame: Frame, pairs: [(Size, Size)]) -> Bool {
  every pair in pairs {
    pair.0 < pair.1 < frame.nodes.size and rules.share_a_pixel(frame, pair.0, pair.1)
  }
}
