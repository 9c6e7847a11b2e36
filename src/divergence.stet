// Compares the machines' settled frames.
import ./coverage { Shortfall, is_compared }
import ./settling { Settled, has_settled, ran_wrong }
import ./timeline { Run }

pub type Verdict =
  | agreed(frames: List<Int>)
  | diverged(Divergence)
  | too_little_compared(agreed: List<Int>, shortfall: Shortfall)
  | nothing_compared

// The parties to a divergence are the machines that settled its frame. The rest is about them
// alone.
pub data Divergence {
  frame: Int,
  last_agreed: Int?,
  later_compared: Int,  // How many later frames they all settled,
  later_agreed: Int,    // and how many of those they all agreed on.
  // The latest frame, up to this one, that two of them ran with different inputs.
  input_mismatch: Int?,
  // The latest earlier frame that only one of them settled, and that last ran on a wrong guess.
  missed_rewind: Int? = none,
}

// Both machines have settled the frame, and their final checksums for it differ.
spec fn differ(a: Settled, b: Settled, frame: Int) -> Bool {
  a.timeline.first_frame <= frame < a.end
    and b.timeline.first_frame <= frame < b.end
    and a.timeline.frames[frame - a.timeline.first_frame].latest.checksum
      != b.timeline.frames[frame - b.timeline.first_frame].latest.checksum
}

pub spec fn disagree(machines: [Settled], frame: Int) -> Bool {
  any a in machines {
    any b in machines { differ(a, b, frame) }
  }
}

// A machine can't differ from itself, so it takes two to disagree.
proof fn disagreement_is_compared(machines: [Settled], frame: Int) {
  require disagree(machines, frame)
  claim is_compared(machines, frame)
}

// The machines don't differ before this frame, or at all if there's none.
spec fn none_before(a: Settled, b: Settled, limit: Int?) -> Bool {
  every frame: Int {
    if differ(a, b, frame) { limit is some(first) and first <= frame }
  }
}

fn first_difference(a: Settled, b: Settled) -> Int? {
  claim if result is some(first) { differ(a, b, first) }
  claim none_before(a, b, result)

  for frame in max(a.timeline.first_frame, b.timeline.first_frame)..min(a.end, b.end) {
    if a.final_run(frame).checksum != b.final_run(frame).checksum { return frame }
  }

  none
}

// Each pair is compared for as long as both last, so one short log can't hide a later divergence.
fn first_disagreement(machines: [Settled]) -> Int? {
  claim if result is some(first) { disagree(machines, first) }
  claim every frame: Int {
    if disagree(machines, frame) { result is some(first) and first <= frame }
  }

  var earliest: Int? = none
  for i, a in machines {
    for b in machines {
      invariant every done in machines[..i] {
        every other in machines { none_before(done, other, earliest) }
      }

      if first_difference(a, b) is some(frame) { earliest = min(frame, earliest else frame) }
    }
  }

  earliest
}

// Whether the parties to the divergence that have settled the frame pass this test with each other.
fn all_alike(
  machines: [Settled],
  diverged: Int,
  frame: Int,
  are_alike: fn(Run, Run) -> Bool,
) -> Bool {
  first = machines.first_where(machine => machine.has_both(diverged, frame)) else return true
  machines.all(
    other => not other.has_both(diverged, frame)
      or are_alike(first.final_run(frame), other.final_run(frame))
  )
}

fn have_same_checksum(machines: [Settled], diverged: Int, frame: Int) -> Bool {
  all_alike(machines, diverged, frame, (a, b) => a.checksum == b.checksum)
}

fn have_same_inputs(machines: [Settled], diverged: Int, frame: Int) -> Bool {
  claim result == not ran_differently(machines, diverged, frame)

  all_alike(
    machines,
    diverged,
    frame,
    (a, b) => a.inputs.map(used => used.value) == b.inputs.map(used => used.value),
  )
}

// Every party to the divergence has settled the frame.
spec fn is_shared(machines: [Settled], diverged: Int, frame: Int) -> Bool {
  every machine in machines {
    if has_settled(machine, diverged) { has_settled(machine, frame) }
  }
}

// Two parties to the divergence settled the frame, and ran it with different inputs.
spec fn ran_differently(machines: [Settled], diverged: Int, frame: Int) -> Bool {
  any a in machines {
    any b in machines {
      has_settled(a, diverged)
        and has_settled(a, frame)
        and has_settled(b, diverged)
        and has_settled(b, frame)
        and final_inputs(a, frame) != final_inputs(b, frame)
    }
  }
}

spec fn final_inputs(machine: Settled, frame: Int) -> [Text] {
  run = machine.timeline.frames.get(frame - machine.timeline.first_frame)?.latest else return []
  run.inputs.map(used => used.value)
}

// Only one party to the divergence settled the frame, and last ran it on a wrong guess.
spec fn is_missed_alone(machines: [Settled], diverged: Int, frame: Int) -> Bool {
  machines.count(machine => has_settled(machine, diverged) and has_settled(machine, frame)) == 1
    and any machine in machines {
      has_settled(machine, diverged)
        and has_settled(machine, frame)
        and ran_wrong(machine.timeline, frame)
    }
}

fn missed_alone(machines: [Settled], diverged: Int, frame: Int) -> Bool {
  claim result == is_missed_alone(machines, diverged, frame)

  machines.count(machine => machine.has_both(diverged, frame)) == 1
    and machines.any(
      machine => machine.has_both(diverged, frame) and not machine.misguessed(frame).is_empty()
    )
}

fn last_missed_rewind(machines: [Settled], diverged: Int) -> Int? {
  claim if result is some(last) {
    last < diverged and is_missed_alone(machines, diverged, last)
  }

  claim every frame: Int {
    if frame < diverged and is_missed_alone(machines, diverged, frame) {
      result is some(last) and frame <= last
    }
  }

  starts = machines.filter_map(machine => if machine.has(diverged) {
    machine.timeline.first_frame
  } else {
    none
  })

  for frame in reverse (try starts.min())..diverged {
    if missed_alone(machines, diverged, frame) { return frame }
  }

  none
}

// The frames that every party to the divergence has settled, as a start and an end.
fn shared_frames(machines: [Settled], diverged: Int) -> (Int, Int) {
  proved require any machine in machines { has_settled(machine, diverged) }
  claim every frame: Int {
    is_shared(machines, diverged, frame) == (result.0 <= frame < result.1)
  }

  party = machines.first_where(machine => machine.has(diverged)) else panic("somebody diverged")
  var start: Int = party.timeline.first_frame, end = party.end
  for at, machine in machines {
    invariant every frame: Int {
      (has_settled(party, frame) and is_shared(machines[..at], diverged, frame))
        == (start <= frame < end)
    }

    if not machine.has(diverged) { continue }
    start = max(start, machine.timeline.first_frame)
    end = min(end, machine.end)
  }

  (start, end)
}

pub fn compare(machines: [Settled], tail: Int) -> Verdict {
  // A divergence is a settled frame on which two machines disagree.
  claim if result is :diverged(found) { disagree(machines, found.frame) }

  // If there is such a frame, the first one is reported.
  claim every frame: Int {
    if disagree(machines, frame) { result is :diverged(found) and found.frame <= frame }
  }

  // It says that nothing was compared exactly if no frame could be.
  claim (result is :nothing_compared) == every frame: Int { not is_compared(machines, frame) }

  // The frames reported as agreed are exactly those that were compared, each once and in order.
  claim if result is :agreed(frames) | :too_little_compared(frames, _) {
    frames.size > 0
      and (every frame: Int { frames.has(frame) == is_compared(machines, frame) })
      and every at in 1..frames.size { frames[at - 1] < frames[at] }
  }

  // A match passes only if few enough frames went uncompared, in all and on each machine.
  claim if result is :agreed(_) {
    not coverage.too_many_in_match(machines, tail)
      and not coverage.too_many_on_a_machine(machines, tail)
  }

  claim if result is :too_little_compared(_, shortfall) {
    coverage.is_shortfall(shortfall, machines, tail)
  }

  // The last agreed frame is the latest one before the divergence that all of its parties settled.
  claim if result is :diverged(found) {
    (if found.last_agreed is some(last) {
      last < found.frame and is_shared(machines, found.frame, last)
    })
      and every frame: Int {
        if frame < found.frame and is_shared(machines, found.frame, frame) {
          found.last_agreed is some(last) and frame <= last
        }
      }
  }

  // A later frame is counted exactly if they all settled it, so nobody seems to recover by leaving.
  claim if result is :diverged(found) {
    every frame: Int {
      if frame > found.frame {
        is_shared(machines, found.frame, frame) == (frame <= found.frame + found.later_compared)
      }
    }
  }

  // The hint names the latest frame, up to the divergence, that ran with different inputs.
  claim if result is :diverged(found) {
    (if found.input_mismatch is some(last) {
      last <= found.frame and ran_differently(machines, found.frame, last)
    })
      and every frame: Int {
        if frame <= found.frame and ran_differently(machines, found.frame, frame) {
          found.input_mismatch is some(last) and frame <= last
        }
      }
  }

  // The missed rewind is the latest before the divergence, on a frame that only one party settled.
  claim if result is :diverged(found) {
    (if found.missed_rewind is some(last) {
      last < found.frame and is_missed_alone(machines, found.frame, last)
    })
      and every frame: Int {
        if frame < found.frame and is_missed_alone(machines, found.frame, frame) {
          found.missed_rewind is some(last) and frame <= last
        }
      }
  }

  compared = coverage.compared_frames(machines)
  frame = first_disagreement(machines) else {
    if compared.is_empty() { return :nothing_compared }
    shortfall =
      coverage.find_shortfall(machines, Set.of(compared), tail) else return :agreed(compared)
    return :too_little_compared(compared, shortfall)
  }

  proof disagreement_is_compared(machines, frame)
  prove every other: Int {
    if ran_differently(machines, frame, other) { is_compared(machines, other) }
  }

  (start, end) = shared_frames(machines, frame)
  later = compared.filter(other => frame < other < end)
  :diverged(Divergence {
    frame,
    last_agreed: if start < frame { frame - 1 } else { none },
    later_compared: end - frame - 1,
    later_agreed: later.count(other => have_same_checksum(machines, frame, other)),
    input_mismatch: compared.last_where(
      other => other <= frame and not have_same_inputs(machines, frame, other)
    ),
    missed_rewind: last_missed_rewind(machines, frame),
  })
}
