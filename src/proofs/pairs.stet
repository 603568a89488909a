part of pairs

proof fn a_piece_moves_out(frame: Frame, piece: Piece, holder: Size, next: Size) {
  require next < holder < frame.nodes.size and frame.holds(next, holder)
  require is_piece_in(frame, piece, holder)
    or piece == Piece { box: holder, edges: frame.nodes[holder].edges }
  require every between in next + 1..holder {
    if frame.holds(between, holder) { not frame.nodes[between].is_cutter() }
  }

  claim is_piece_in(
    frame,
    Piece { ..piece, edges: rules.cut_by(piece.edges, frame.nodes[holder]) },
    next,
  )

  node = frame.nodes[piece.box]
  if holder == piece.box {
    rules.only_cutters_cut(frame, node.edges, node.parent, next, next)
  } else {
    rules.one_more_cut(frame, node.edges, node.parent, holder, next)
  }
}

proof fn what_is_cut_away_stays_so(frame: Frame, piece: Piece, holder: Size) {
  require is_piece_in(frame, piece, holder)
  claim every outer in 0..=holder {
    if piece.edges.is_empty() and frame.holds(outer, piece.box) {
      rules.remnant(frame, piece.box, outer).is_empty()
    }
  } by {
    rest = rules.remnant(frame, piece.box, outer)
    rules.a_remnant_is_what_shows(frame, piece.box, outer, rest.left, rest.top)
    rules.a_remnant_is_what_shows(frame, piece.box, holder, rest.left, rest.top)
  }
}

// Any cutter that holds just one of two boxes is inside each holder of both.
proof fn overlapping_pieces_share_a_pixel(frame: Frame, pieces: [Piece], holder: Size) {
  require every piece in pieces { is_piece_in(frame, piece, holder) }
  claim overlap_only_if_shared(frame, pieces)

  prove every a in pieces {
    every b in pieces {
      if a.edges.overlaps(b.edges) { rules.share_a_pixel(frame, a.box, b.box) }
    }
  } by {
    (x, y) = (max(a.edges.left, b.edges.left), max(a.edges.top, b.edges.top))
    rules.a_remnant_is_what_shows(frame, a.box, holder, x, y)
    rules.a_remnant_is_what_shows(frame, b.box, holder, x, y)
    rules.a_remnant_is_what_shows(frame, a.box, b.box, x, y)
    rules.a_remnant_is_what_shows(frame, b.box, a.box, x, y)
  }
}

proof fn no_pair_is_missed(frame: Frame, groups: [List<Piece>], pairs: [(Size, Size)]) {
  require all_overlap(frame, pairs)
  require every box in 1..frame.nodes.size { has_pieces_of(frame, groups, box, 0) }
  require every pieces in groups { has_pairs_among(frame, pairs, pieces) }
  claim are_all_pairs(frame, pairs)

  prove every b in 0..frame.nodes.size {
    every a in 0..b {
      if rules.share_a_pixel(frame, a, b) and not frame.are_kin(a, b) { pairs.has((a, b)) }
    }
  } by {
    // The two meet in the group of the nearest cutter that hides a pixel which they share.
    Edges { left: x, top: y, .. } =
      rules.remnant(frame, a, b).intersection(rules.remnant(frame, b, a))
    at = nearest_hider(frame, a, x, y)
    rules.a_remnant_is_what_shows(frame, a, b, x, y)
    rules.a_remnant_is_what_shows(frame, b, a, x, y)

    // No nearer cutter hides the pixel in `a`.
    rules.a_remnant_is_what_shows(frame, a, at, x, y)

    // A cutter that hides the pixel in `b` holds `a` too, and so is no nearer.
    rules.a_remnant_is_what_shows(frame, b, at, x, y)
    prove rules.remnant(frame, a, at).has_pixel(x, y)
      and rules.remnant(frame, b, at).has_pixel(x, y)
    prove groups[at].has(Piece { box: a, edges: rules.remnant(frame, a, at) })
    prove groups[at].has(Piece { box: b, edges: rules.remnant(frame, b, at) })
  }
}

// The innermost holder of a box that hides a pixel, or else the viewport.
spec fn nearest_hider(frame: Frame, box: Size, x: Int, y: Int) -> Size {
  require box < frame.nodes.size
  decreases box
  claim result <= box and frame.holds(result, box)
  claim result == 0 or rules.hides(frame.nodes[result], x, y)
  claim every at in result + 1..=box {
    if frame.holds(at, box) { not rules.hides(frame.nodes[at], x, y) }
  }

  if box == 0 or rules.hides(frame.nodes[box], x, y) { return box }
  nearest_hider(frame, frame.nodes[box].parent, x, y)
}
