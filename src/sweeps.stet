// Takes a frame at each width in turn, and turns what the finders see in them into faults.
part proofs/sweeps

import ./collisions
import ./contacts { find_contacts }
import ./fallbacks
import ./faults { Fallback, Fallbacks, Fault, FaultLog, Problem }
import ./frames { Frame }
import ./geometry { Side }
import ./jumps { JumpFinder }
import ./pairs { overlapping_pairs }
import ./reports
import ./rules
import ./spills
import ./wraps { WrapFinder }

pub type Sweep {
  pub readonly tolerance: Size,
  log: FaultLog,
  noted: Fallbacks = Map(),
  wrap_finder: WrapFinder,
  jump_finder: JumpFinder,
  pub readonly frames: ProofOnly<List<Frame>> = proof_only([]),
}
  claim is_log_of(@log, @frames)

pub fn Sweep.new(longest_jump: Size, tolerance: Size) -> Sweep {
  claim result.frames.is_empty()

  Sweep {
    tolerance,
    log: FaultLog(),
    wrap_finder: WrapFinder(),
    jump_finder: JumpFinder(longest_jump),
  }
}

pub fn Sweep.observe(edit self, take frame: Frame) {
  proved require if @frames.last() is some(previous) { frame.width == previous.width + 1 }
  claim identical(@frames, old @frames + [old frame])

  overlapping = overlapping_pairs(frame)
  contacts = find_contacts(frame, overlapping)
  collided = collisions.find(frame, overlapping, contacts, @tolerance)
  spilled = spills.find(frame, @tolerance)
  note(
    edit @noted,
    frame.width,
    fallbacks.find(frame, overlapping, contacts, collided, spilled, @tolerance),
  )
  @log.record(frame.width, collided)
  @log.record(frame.width, spilled)
  prove has_logged(@log, frame)
  prove every earlier in @frames { earlier.width < frame.width and has_logged(@log, earlier) }
  @frames = proof_only(@frames + [frame])
  @wrap_finder.observe(frame, contacts)
  @jump_finder.observe(frame, contacts)
}

fn note(edit noted: Fallbacks, width: Int, found: [Fallback]) {
  for fallback in found { noted.get_or_insert(fallback, []).push(width) }
}

pub fn Sweep.finish(take self) -> List<Fault> {
  claim reports.is_report_of(result, (old self).frames)

  spec frames = @frames
  var log = @log
  for wrap in @wrap_finder.wraps() {
    for width in wrap.from..=wrap.to { log.record(width, [wrap.finding]) }
  }

  for (width, finding) in @jump_finder.findings() { log.record(width, [finding]) }

  found = log.faults(@noted)
  proof the_log_gives_a_report(log, frames, found)
  found
}

// Whether a log has just the collisions, spills and cut-offs of these frames, whose widths are
// consecutive.
spec fn is_log_of(log: FaultLog, frames: [Frame]) -> Bool {
  (every at, frame in frames {
    frame.width == frames[0].width + at and has_logged(log, frame)
  })
    and every problem: Problem, width: Int {
      if reports.is_defined(problem) and log.seen(problem, width) is not none {
        frames.size > 0 and frames[0].width <= width < frames[0].width + frames.size
      }
    }
}

spec fn has_logged(log: FaultLog, frame: Frame) -> Bool {
  every problem: Problem {
    if reports.is_defined(problem) {
      if log.seen(problem, frame.width) is some(sighting) {
        rules.is_as_seen(frame, problem, sighting)
      } else {
        rules.severity(frame, problem) == 0
      }
    }
  }
}
