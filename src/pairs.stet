// Finds the boxes that share a pixel, without comparing what one cutter hides with the rest of the
// page.
//
// If two boxes share a pixel, then either it's in view, or a cutter that holds them both hides it.
// So there's one search of all that's in view, and one for each cutter, of what sticks out of it.
part proofs/pairs

import ./cutters
import ./frames { Frame }
import ./geometry { Edges }
import ./overlaps
import ./rules

// The positions of each two boxes that share a pixel, where neither holds the other. The earlier
// position comes first, and a pair may be given more than once.
pub fn overlapping_pairs(frame: Frame) -> List<(Size, Size)> {
  claim are_all_pairs(frame, result)

  var pairs = List<(Size, Size)>()
  groups = pieces_by_cutter(frame)
  for done, pieces in groups {
    proof overlapping_pieces_share_a_pixel(frame, pieces, done)
    if pieces.size > 1 { add_pairs(edit pairs, frame, pieces) }
  }

  proof no_pair_is_missed(frame, groups, pairs)
  pairs
}

// What's left of a box inside one cutter, before that one cuts it too.
data Piece { box: Size, edges: Edges }

// At each cutter's position are the pieces that stick out of it, and at the viewport's are all that
// are left in view.
fn pieces_by_cutter(frame: Frame) -> List<List<Piece>> {
  claim are_real(frame, result)
  claim every box in 1..frame.nodes.size { has_pieces_of(frame, result, box, 0) }

  var groups = List.filled(frame.nodes.size, List<Piece>())
  for box in 1..frame.nodes.size {
    invariant are_real(frame, groups)
    invariant every done in 1..box { has_pieces_of(frame, groups, done, 0) }

    add_pieces(edit groups, frame, box)
  }

  groups
}

fn add_pieces(edit groups: [List<Piece>], frame: Frame, box: Size) {
  proved require box > 0 and are_real(frame, groups)
  claim are_real(frame, groups) and keeps_pieces(old groups, groups)
  claim has_pieces_of(frame, groups, box, 0)

  var edges = frame.nodes[box].edges, at = frame.cutter_around(box)
  proof a_piece_moves_out(frame, Piece { box, edges }, box, at)
  while at > 0 and not edges.is_empty() {
    decreases at
    invariant are_real(frame, groups) and keeps_pieces(old groups, groups)
    invariant is_piece_in(frame, Piece { box, edges }, at)
      and has_pieces_of(frame, groups, box, at + 1)

    window = cutters.window(frame.nodes[at])
    if not edges.is_inside(window) { groups[at].push(Piece { box, edges }) }
    next = frame.cutter_around(at)

    // What this cutter leaves is the box's piece in the next one.
    proof a_piece_moves_out(frame, Piece { box, edges }, at, next)
    (edges, at) = (edges.intersection(window), next)
  }

  proof what_is_cut_away_stays_so(frame, Piece { box, edges }, at)
  if not edges.is_empty() { groups[0].push(Piece { box, edges }) }
}

fn add_pairs(edit pairs: List<(Size, Size)>, frame: Frame, pieces: [Piece]) {
  proved require all_overlap(frame, pairs) and overlap_only_if_shared(frame, pieces)
  claim all_overlap(frame, pairs) and every pair in old pairs { pairs.has(pair) }
  claim has_pairs_among(frame, pairs, pieces)

  found = overlaps.pairs_in(pieces.map(piece => piece.edges))
  for done, (first, second) in found {
    invariant every pair in found[..done] {
      is_noted(frame, pairs, pieces[pair.0].box, pieces[pair.1].box)
    }

    (a, b) = (pieces[first].box, pieces[second].box)
    if not frame.are_kin(a, b) { pairs.push((min(a, b), max(a, b))) }
  }
}

pub spec fn are_all_pairs(frame: Frame, pairs: [(Size, Size)]) -> Bool {
  all_overlap(frame, pairs) and every b in 0..frame.nodes.size {
    every a in 0..b {
      if rules.share_a_pixel(frame, a, b) and not frame.are_kin(a, b) { pairs.has((a, b)) }
    }
  }
}

spec fn all_overlap(frame: Frame, pairs: [(Size, Size)]) -> Bool {
  every pair in pairs {
    pair.0 < pair.1 < frame.nodes.size
      and rules.share_a_pixel(frame, pair.0, pair.1)
      and not frame.are_kin(pair.0, pair.1)
  }
}

// Whether a piece is just what's left of its box inside one of that box's holders.
spec fn is_piece_in(frame: Frame, piece: Piece, holder: Size) -> Bool {
  holder < frame.nodes.size
    and frame.holds(holder, piece.box)
    and piece.edges == rules.remnant(frame, piece.box, holder)
}

spec fn are_real(frame: Frame, groups: [List<Piece>]) -> Bool {
  groups.size == frame.nodes.size and every at, pieces in groups {
    every piece in pieces { is_piece_in(frame, piece, at) }
  }
}

spec fn keeps_pieces(before: [List<Piece>], after: [List<Piece>]) -> Bool {
  before.size == after.size and every at, pieces in before {
    every piece in pieces { after[at].has(piece) }
  }
}

// Whether a box has each piece that it should, in the groups from position `first` on.
spec fn has_pieces_of(frame: Frame, groups: [List<Piece>], box: Size, first: Int) -> Bool {
  box < frame.nodes.size and groups.size == frame.nodes.size and every at, node in frame.nodes {
    edges = rules.remnant(frame, box, at)
    if first <= at
        and frame.holds(at, box)
        and not edges.is_empty()
        and (at == 0 or (at != box and node.is_cutter() and rules.cut_by(edges, node) != edges)) {
      groups[at].has(Piece { box, edges })
    }
  }
}

spec fn overlap_only_if_shared(frame: Frame, pieces: [Piece]) -> Bool {
  every a in pieces {
    every b in pieces {
      if a.edges.overlaps(b.edges) { rules.share_a_pixel(frame, a.box, b.box) }
    }
  }
}

spec fn has_pairs_among(frame: Frame, pairs: [(Size, Size)], pieces: [Piece]) -> Bool {
  every second in 0..pieces.size {
    every first in 0..second {
      if pieces[first].edges.overlaps(pieces[second].edges) {
        is_noted(frame, pairs, pieces[first].box, pieces[second].box)
      }
    }
  }
}

spec fn is_noted(frame: Frame, pairs: [(Size, Size)], a: Size, b: Size) -> Bool {
  a < frame.nodes.size
    and b < frame.nodes.size
    and (frame.are_kin(a, b) or pairs.has((min(a, b), max(a, b))))
}
