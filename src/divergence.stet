// Describes a divergence. Its parties are the machines that settled its frame, and all that's said
// is about them alone.
import ./hints { Hint }
import ./settling { Settled, has_settled }

pub data Divergence {
  frame: Int,
  holders: Map<Text, List<Text>>,  // Each checksum for it, and the machines that have that one.
  last_agreed: Int?,
  later_compared: Int,  // How many later frames they all settled,
  later_agreed: Int,    // and how many of those they all agreed on.
  hint: Hint,
}

// Every party to the divergence has settled the frame.
spec fn is_shared(machines: [Settled], diverged: Int, frame: Int) -> Bool {
  every machine in machines {
    if has_settled(machine, diverged) { has_settled(machine, frame) }
  }
}

// It's the latest frame before the divergence that all of its parties settled.
spec fn is_last_agreed(last_agreed: Int?, machines: [Settled], diverged: Int) -> Bool {
  (if last_agreed is some(last) { last < diverged and is_shared(machines, diverged, last) })
    and every frame: Int {
      if frame < diverged and is_shared(machines, diverged, frame) {
        last_agreed is some(last) and frame <= last
      }
    }
}

// A later frame is counted exactly if they all settled it, so nobody seems to recover by leaving.
spec fn is_later_count(count: Int, machines: [Settled], diverged: Int) -> Bool {
  every frame: Int {
    if frame > diverged {
      is_shared(machines, diverged, frame) == (frame <= diverged + count)
    }
  }
}

pub spec fn is_accurate(found: Divergence, machines: [Settled]) -> Bool {
  is_last_agreed(found.last_agreed, machines, found.frame)
    and is_later_count(found.later_compared, machines, found.frame)
    and hints.is_right_hint(found.hint, machines, found.frame, found.last_agreed is not none)
}

pub fn describe(machines: [Settled], frame: Int) -> Divergence {
  proved require any machine in machines { has_settled(machine, frame) }
  claim result.frame == frame and is_accurate(result, machines)

  (start, end) = shared_frames(machines, frame)
  var later_agreed = 0
  for later in frame + 1..end {
    if have_same_checksum(machines, frame, later) { later_agreed += 1 }
  }

  agreed_before = start < frame
  Divergence {
    frame,
    holders: holders(machines, frame),
    last_agreed: if agreed_before { frame - 1 } else { none },
    later_compared: end - frame - 1,
    later_agreed,
    hint: hints.choose(machines, frame, agreed_before),
  }
}

// The frames that every party to the divergence has settled, as a start and an end.
fn shared_frames(machines: [Settled], diverged: Int) -> (Int, Int) {
  proved require any machine in machines { has_settled(machine, diverged) }
  claim every frame: Int {
    is_shared(machines, diverged, frame) == (result.0 <= frame < result.1)
  }

  party = machines.first_where(machine => machine.has(diverged)) else panic("somebody diverged")
  var start: Int = party.timeline.first_frame, end = party.end
  for at, machine in machines {
    invariant every frame: Int {
      (has_settled(party, frame) and is_shared(machines[..at], diverged, frame))
        == (start <= frame < end)
    }

    if not machine.has(diverged) { continue }
    start = max(start, machine.timeline.first_frame)
    end = min(end, machine.end)
  }

  (start, end)
}

// Whether the parties all have the same checksum for a frame that they share.
fn have_same_checksum(machines: [Settled], diverged: Int, frame: Int) -> Bool {
  first = machines.first_where(machine => machine.has(diverged)) else return true
  checksum = first.final_run(frame).checksum
  machines.all(other => not other.has(diverged) or other.final_run(frame).checksum == checksum)
}

fn holders(machines: [Settled], frame: Int) -> Map<Text, List<Text>> {
  var names = Map<Text, List<Text>>()
  for machine in machines {
    if not machine.has(frame) { continue }
    names.get_or_insert(machine.final_run(frame).checksum, []).push(machine.timeline.machine)
  }

  names
}
