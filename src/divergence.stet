// Describes a divergence. Its parties are the machines that settled its frame, and all that's said
// is about them alone.
import ./settling { Settled, has_settled, ran_wrong }
import ./timeline { Run }

pub data Divergence {
  frame: Int,
  last_agreed: Int?,
  later_compared: Int,  // How many later frames they all settled,
  later_agreed: Int,    // and how many of those they all agreed on.
  // The latest frame, up to this one, that two of them ran with different inputs.
  input_mismatch: Int?,
  // The latest earlier frame that only one of them settled, and that last ran on a wrong guess.
  missed_rewind: Int?,
}

// Whether the parties to the divergence that have settled the frame pass this test with each other.
fn all_alike(
  machines: [Settled],
  diverged: Int,
  frame: Int,
  are_alike: fn(Run, Run) -> Bool,
) -> Bool {
  first = machines.first_where(machine => machine.has_both(diverged, frame)) else return true
  machines.all(
    other => not other.has_both(diverged, frame)
      or are_alike(first.final_run(frame), other.final_run(frame))
  )
}

fn have_same_checksum(machines: [Settled], diverged: Int, frame: Int) -> Bool {
  all_alike(machines, diverged, frame, (a, b) => a.checksum == b.checksum)
}

fn have_same_inputs(machines: [Settled], diverged: Int, frame: Int) -> Bool {
  claim result == not ran_differently(machines, diverged, frame)

  all_alike(
    machines,
    diverged,
    frame,
    (a, b) => a.inputs.map(used => used.value) == b.inputs.map(used => used.value),
  )
}

// Every party to the divergence has settled the frame.
spec fn is_shared(machines: [Settled], diverged: Int, frame: Int) -> Bool {
  every machine in machines {
    if has_settled(machine, diverged) { has_settled(machine, frame) }
  }
}

// Two parties to the divergence settled the frame, and ran it with different inputs.
spec fn ran_differently(machines: [Settled], diverged: Int, frame: Int) -> Bool {
  any a in machines {
    any b in machines {
      has_settled(a, diverged)
        and has_settled(a, frame)
        and has_settled(b, diverged)
        and has_settled(b, frame)
        and final_inputs(a, frame) != final_inputs(b, frame)
    }
  }
}

spec fn final_inputs(machine: Settled, frame: Int) -> [Text] {
  run = machine.timeline.frames.get(frame - machine.timeline.first_frame)?.latest else return []
  run.inputs.map(used => used.value)
}

// Only one party to the divergence settled the frame, and last ran it on a wrong guess.
spec fn is_missed_alone(machines: [Settled], diverged: Int, frame: Int) -> Bool {
  machines.count(machine => has_settled(machine, diverged) and has_settled(machine, frame)) == 1
    and any machine in machines {
      has_settled(machine, diverged)
        and has_settled(machine, frame)
        and ran_wrong(machine.timeline, frame)
    }
}

// The first frame that any party to the divergence settled.
fn earliest_frame(machines: [Settled], diverged: Int) -> Int? {
  claim every machine in machines {
    if has_settled(machine, diverged) {
      result is some(first) and first <= machine.timeline.first_frame
    }
  }

  machines
    .filter_map(machine => if machine.has(diverged) {
      Int(machine.timeline.first_frame)
    } else {
      none
    })
    .min()
}

fn last_input_mismatch(machines: [Settled], diverged: Int) -> Int? {
  claim is_last_input_mismatch(result, machines, diverged)

  for frame in reverse (try earliest_frame(machines, diverged))..diverged + 1 {
    if not have_same_inputs(machines, diverged, frame) { return frame }
  }

  none
}

fn missed_alone(machines: [Settled], diverged: Int, frame: Int) -> Bool {
  claim result == is_missed_alone(machines, diverged, frame)

  machines.count(machine => machine.has_both(diverged, frame)) == 1
    and machines.any(
      machine => machine.has_both(diverged, frame) and not machine.misguessed(frame).is_empty()
    )
}

fn last_missed_rewind(machines: [Settled], diverged: Int) -> Int? {
  claim is_last_missed_rewind(result, machines, diverged)

  for frame in reverse (try earliest_frame(machines, diverged))..diverged {
    if missed_alone(machines, diverged, frame) { return frame }
  }

  none
}

// The frames that every party to the divergence has settled, as a start and an end.
fn shared_frames(machines: [Settled], diverged: Int) -> (Int, Int) {
  proved require any machine in machines { has_settled(machine, diverged) }
  claim every frame: Int {
    is_shared(machines, diverged, frame) == (result.0 <= frame < result.1)
  }

  party = machines.first_where(machine => machine.has(diverged)) else panic("somebody diverged")
  var start: Int = party.timeline.first_frame, end = party.end
  for at, machine in machines {
    invariant every frame: Int {
      (has_settled(party, frame) and is_shared(machines[..at], diverged, frame))
        == (start <= frame < end)
    }

    if not machine.has(diverged) { continue }
    start = max(start, machine.timeline.first_frame)
    end = min(end, machine.end)
  }

  (start, end)
}

// It's the latest frame before the divergence that all of its parties settled.
spec fn is_last_agreed(last_agreed: Int?, machines: [Settled], diverged: Int) -> Bool {
  (if last_agreed is some(last) { last < diverged and is_shared(machines, diverged, last) })
    and every frame: Int {
      if frame < diverged and is_shared(machines, diverged, frame) {
        last_agreed is some(last) and frame <= last
      }
    }
}

// A later frame is counted exactly if they all settled it, so nobody seems to recover by leaving.
spec fn is_later_count(count: Int, machines: [Settled], diverged: Int) -> Bool {
  every frame: Int {
    if frame > diverged {
      is_shared(machines, diverged, frame) == (frame <= diverged + count)
    }
  }
}

// It's the latest frame, up to the divergence, that ran with different inputs.
spec fn is_last_input_mismatch(found: Int?, machines: [Settled], diverged: Int) -> Bool {
  (if found is some(last) {
    last <= diverged and ran_differently(machines, diverged, last)
  })
    and every frame: Int {
      if frame <= diverged and ran_differently(machines, diverged, frame) {
        found is some(last) and frame <= last
      }
    }
}

// It's the latest missed rewind before the divergence, on a frame that only one party settled.
spec fn is_last_missed_rewind(found: Int?, machines: [Settled], diverged: Int) -> Bool {
  (if found is some(last) {
    last < diverged and is_missed_alone(machines, diverged, last)
  })
    and every frame: Int {
      if frame < diverged and is_missed_alone(machines, diverged, frame) {
        found is some(last) and frame <= last
      }
    }
}

pub spec fn is_accurate(found: Divergence, machines: [Settled]) -> Bool {
  is_last_agreed(found.last_agreed, machines, found.frame)
    and is_later_count(found.later_compared, machines, found.frame)
    and is_last_input_mismatch(found.input_mismatch, machines, found.frame)
    and is_last_missed_rewind(found.missed_rewind, machines, found.frame)
}

pub fn describe(machines: [Settled], frame: Int) -> Divergence {
  proved require any machine in machines { has_settled(machine, frame) }
  claim result.frame == frame and is_accurate(result, machines)

  (start, end) = shared_frames(machines, frame)
  var later_agreed = 0
  for later in frame + 1..end {
    if have_same_checksum(machines, frame, later) { later_agreed += 1 }
  }

  Divergence {
    frame,
    last_agreed: if start < frame { frame - 1 } else { none },
    later_compared: end - frame - 1,
    later_agreed,
    input_mismatch: last_input_mismatch(machines, frame),
    missed_rewind: last_missed_rewind(machines, frame),
  }
}
