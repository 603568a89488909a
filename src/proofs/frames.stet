part of frames

proof fn descendants_come_next(frame: Frame, outer: Size, inner: Size) {
  require outer < frame.nodes.size and inner < frame.nodes.size
  decreases inner
  claim frame.leads_up_to(inner, outer) == (outer <= inner < frame.nodes[outer].end)

  if inner > 0 {
    descendants_come_next(frame, outer, frame.nodes[inner].parent)
  }
}

proof fn no_cutter_is_nearer(frame: Frame, at: Size) {
  spec nearest = nearest_cutter(frame.nodes, at)

  require at < frame.nodes.size
  decreases at

  claim (nearest < at or nearest == 0) and frame.holds(nearest, at)
  claim every between in nearest + 1..at {
    if frame.holds(between, at) { not frame.nodes[between].is_cutter() }
  }

  if at > 0 { no_cutter_is_nearer(frame, frame.nodes[at].parent) }
}
