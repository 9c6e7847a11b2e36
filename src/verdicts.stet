// Compares the machines' settled frames, and gives the match its verdict.
import ./coverage { Shortfall, is_compared }
import ./disagreement { disagree }
import ./divergence { Divergence }
import ./settling { Settled }

pub type Verdict =
  | agreed(frames: List<Int>)
  | diverged(Divergence)
  | too_little_compared(agreed: List<Int>, shortfall: Shortfall)
  | nothing_compared

pub fn compare(machines: [Settled], tail: Int) -> Verdict {
  // A divergence is a settled frame on which two machines disagree.
  claim if result is :diverged(found) { disagree(machines, found.frame) }

  // If there is such a frame, the first one is reported.
  claim every frame: Int {
    if disagree(machines, frame) { result is :diverged(found) and found.frame <= frame }
  }

  // It says that nothing was compared exactly if no frame could be.
  claim (result is :nothing_compared) == every frame: Int { not is_compared(machines, frame) }

  // The frames reported as agreed are exactly those that were compared, each once and in order.
  claim if result is :agreed(frames) | :too_little_compared(frames, _) {
    frames.size > 0
      and (every frame: Int { frames.has(frame) == is_compared(machines, frame) })
      and every at in 1..frames.size { frames[at - 1] < frames[at] }
  }

  // A match passes only if few enough frames went uncompared, in all and on each machine.
  claim if result is :agreed(_) {
    not coverage.too_many_in_match(machines, tail)
      and not coverage.too_many_on_a_machine(machines, tail)
  }

  claim if result is :too_little_compared(_, shortfall) {
    coverage.is_shortfall(shortfall, machines, tail)
  }

  // A divergence has the right last agreed frame, count of later frames and hint.
  claim if result is :diverged(found) { divergence.is_accurate(found, machines) }

  if disagreement.first_frame(machines) is some(frame) {
    proof disagreement_is_compared(machines, frame)
    return :diverged(divergence.describe(machines, frame))
  }

  agreed = coverage.compared_frames(machines)
  if agreed.is_empty() { return :nothing_compared }
  match coverage.find_shortfall(machines, Set.of(agreed), tail) {
    some(shortfall) => :too_little_compared(agreed, shortfall)
    none => :agreed(agreed)
  }
}

// A machine can't differ from itself, so it takes two to disagree.
proof fn disagreement_is_compared(machines: [Settled], frame: Int) {
  require disagree(machines, frame)
  claim is_compared(machines, frame)
}
