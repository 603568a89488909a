// Takes a frame at each width in turn, and turns what the finders see in them into faults.
part proofs/sweeps

import ./collisions
import ./contacts { find_contacts }
import ./fallbacks { Fallback, FallbackLog }
import ./faults { Fault, Problem, has_fault }
import ./findings { FindingLog }
import ./frames { Frame }
import ./geometry { Side }
import ./jumps { JumpFinder }
import ./pairs { overlapping_pairs }
import ./reports
import ./rules
import ./selection
import ./spills
import ./wraps { WrapFinder }

pub type Sweep {
  pub readonly tolerance: Size,
  log: FindingLog,
  noted: FallbackLog,
  wrap_finder: WrapFinder,
  jump_finder: JumpFinder,
  pub readonly frames: ProofOnly<List<Frame>> = proof_only([]),
}
  claim is_log_of(@log, @frames, @tolerance)
  claim has_fallbacks_of(@noted, @frames, @tolerance)

pub fn Sweep.new(longest_jump: Size, tolerance: Size) -> Sweep {
  claim result.frames.is_empty() and result.tolerance == tolerance

  Sweep {
    tolerance,
    log: FindingLog(),
    noted: FallbackLog(),
    wrap_finder: WrapFinder(tolerance),
    jump_finder: JumpFinder(longest_jump, tolerance),
  }
}

pub fn Sweep.observe(edit self, take frame: Frame) {
  proved require if @frames.last() is some(previous) { frame.width == previous.width + 1 }
  claim identical(@frames, old @frames + [old frame]) and @tolerance == old @tolerance

  overlapping = overlapping_pairs(frame)
  contacts = find_contacts(frame, overlapping)
  collided = collisions.find(frame, overlapping, contacts, @tolerance)
  spilled = spills.find(frame, @tolerance)
  @noted.record(
    frame.width,
    fallbacks.find(frame, overlapping, contacts, collided, spilled, @tolerance),
  )
  @log.record(frame.width, collided)
  @log.record(frame.width, spilled)
  prove has_logged(@log, frame, @tolerance)
  prove every earlier in @frames {
    earlier.width < frame.width and has_logged(@log, earlier, @tolerance)
  }

  @frames = proof_only(@frames + [frame])
  @wrap_finder.observe(frame, contacts)
  @jump_finder.observe(frame, overlapping, contacts)
}

pub fn Sweep.finish(take self) -> List<Fault> {
  claim reports.is_report_of(result, (old self).frames, (old self).tolerance)

  spec before = self
  var log = @log
  for wrap in @wrap_finder.wraps() {
    for width in wrap.from..=wrap.to { log.record(width, [wrap.finding]) }
  }

  for (width, finding) in @jump_finder.findings() { log.record(width, [finding]) }

  found = selection.faults_to_report(log, @noted)
  proof the_log_gives_a_report(log, before.noted, before.frames, found, before.tolerance)
  found
}

// Whether a log has just the collisions, spills and cut-offs of these frames, whose widths are
// consecutive.
spec fn is_log_of(log: FindingLog, frames: [Frame], tolerance: Size) -> Bool {
  (every at, frame in frames {
    frame.width == frames[0].width + at and has_logged(log, frame, tolerance)
  })
    and every problem: Problem, width: Int {
      if reports.is_defined(problem) and log.seen(problem, width) is not none {
        frames.size > 0 and frames[0].width <= width < frames[0].width + frames.size
      }
    }
}

spec fn has_logged(log: FindingLog, frame: Frame, tolerance: Size) -> Bool {
  every problem: Problem {
    if reports.is_defined(problem) {
      if log.seen(problem, frame.width) is some(sighting) {
        rules.is_as_seen(frame, problem, sighting, tolerance)
      } else {
        rules.severity(frame, problem) == 0
      }
    }
  }
}

// Whether a log has just the fallbacks of these frames.
spec fn has_fallbacks_of(noted: FallbackLog, frames: [Frame], tolerance: Size) -> Bool {
  (every frame in frames {
    fallbacks.are_all_fallbacks(frame, noted.at(frame.width), tolerance)
  })
    and every width: Int {
      noted.at(width).is_empty()
        or (frames.size > 0 and frames[0].width <= width < frames[0].width + frames.size)
    }
}
