part of frames

proof fn descendants_come_next(frame: Frame, outer: Size, inner: Size) {
  require outer < frame.nodes.size and inner < frame.nodes.size
  decreases inner
  claim frame.leads_up_to(inner, outer) == (outer <= inner < frame.nodes[outer].end)

  if inner > 0 {
    descendants_come_next(frame, outer, frame.nodes[inner].parent)
  }
}
