// What counts as a collision at one width, in the words that the claims use. Nothing here runs, so
// keep it plain, and apart from the code that it judges.
import ./faults { Problem }
import ./frames { Frame }
import ./timelines { Sighting }

// Whether two boxes share a pixel, when neither holds the other or asks to overlap it.
pub spec fn collides(frame: Frame, a: Size, b: Size) -> Bool {
  a < frame.nodes.size
    and b < frame.nodes.size
    and frame.nodes[a].edges.overlaps(frame.nodes[b].edges)
    and not are_kin(frame, a, b)
    and not asks_to_overlap(frame, a, b)
    and not asks_to_overlap(frame, b, a)
}

// Whether `box`, or a holder of it that doesn't also hold `other`, names `other` or its kin.
pub spec fn asks_to_overlap(frame: Frame, box: Size, other: Size) -> Bool {
  any asker in 0..frame.nodes.size {
    frame.holds(asker, box) and not frame.holds(asker, other) and names_kin_of(frame, asker, other)
  }
}

pub spec fn names_kin_of(frame: Frame, asker: Size, other: Size) -> Bool {
  require asker < frame.nodes.size

  any name in frame.nodes[asker].may_overlap {
    frame.position(name) is some(named) and are_kin(frame, named, other)
  }
}

spec fn are_kin(frame: Frame, a: Size, b: Size) -> Bool {
  a < frame.nodes.size and b < frame.nodes.size and (frame.holds(a, b) or frame.holds(b, a))
}

// How bad a problem is in this frame, which is 0 if it isn't there.
pub spec fn severity(frame: Frame, problem: Problem) -> Int {
  match problem {
    :collision(one, other) => {
      a = frame.position(one) else return 0
      b = frame.position(other) else return 0
      if one < other and collides(frame, a, b) {
        frame.nodes[a].edges.shared_area(frame.nodes[b].edges)
      } else {
        0
      }
    }
    else => 0
  }
}

// Whether another problem in this frame accounts for this one.
pub spec fn is_echo(frame: Frame, problem: Problem) -> Bool {
  match problem {
    :collision(one, other) => {
      a = frame.position(one) else return false
      b = frame.position(other) else return false
      collides(frame, frame.nodes[a].parent, b) or collides(frame, a, frame.nodes[b].parent)
    }
    else => false
  }
}

// Whether a problem is in this frame, and is just as the sighting says.
pub spec fn is_as_seen(frame: Frame, problem: Problem, sighting: Sighting) -> Bool {
  0 < sighting.severity
    and sighting.severity == severity(frame, problem)
    and sighting.is_echo == is_echo(frame, problem)
    and sighting.related.is_empty()
}
