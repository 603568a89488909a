// What the boxes that clip or scroll do to those inside them.
import ./frames { Frame }
import ./geometry { Side }
import ./rules

// The nearest other box that holds this one and cuts it on this side, or else the viewport.
pub fn screen_of(frame: Frame, box: Size, side: Side) -> Size {
  claim terminates
  claim result == rules.screen(frame, box, side)

  var at = frame.cutter_around(box)
  while at > 0 and frame.nodes[at].overflow(side) == :shows {
    decreases at
    invariant (at < box or at == 0) and frame.holds(at, box)
    invariant every between in at + 1..box {
      if frame.holds(between, box) { not rules.cuts(frame.nodes[between], side) }
    }

    at = frame.cutter_around(at)
  }

  at
}
