// Compares the machines' settled frames.
import ./settling { Settled, ran_wrong }
import ./timeline { Run }

pub type Verdict =
  | agreed(frames: List<Int>)
  | diverged(Divergence)
  | too_little_compared(agreed: List<Int>, uncompared: Int)
  // Too little was compared on the machine at this position.
  | machine_unchecked(agreed: List<Int>, machine: Int, uncompared: Int)
  | nothing_compared

// The parties to a divergence are the machines that settled its frame. The rest is about them
// alone.
pub data Divergence {
  frame: Int,
  last_agreed: Int?,
  later_compared: Int,  // How many later frames they all settled,
  later_agreed: Int,    // and how many of those they all agreed on.
  // The latest frame, up to this one, that two of them ran with different inputs.
  input_mismatch: Int?,
  // The latest earlier frame that only one of them settled, and that last ran on a wrong guess.
  missed_rewind: Int? = none,
}

// Both machines have settled the frame, and their final checksums for it differ.
spec fn differ(a: Settled, b: Settled, frame: Int) -> Bool {
  a.timeline.first_frame <= frame < a.end
    and b.timeline.first_frame <= frame < b.end
    and a.timeline.frames[frame - a.timeline.first_frame].latest.checksum
      != b.timeline.frames[frame - b.timeline.first_frame].latest.checksum
}

pub spec fn disagree(machines: [Settled], frame: Int) -> Bool {
  any a in machines {
    any b in machines { differ(a, b, frame) }
  }
}

// Two or more machines have settled the frame.
pub spec fn is_compared(machines: [Settled], frame: Int) -> Bool {
  machines.count(machine => machine.timeline.first_frame <= frame < machine.end) >= 2
}

// Two or more machines showed the frame.
spec fn is_shown_twice(machines: [Settled], frame: Int) -> Bool {
  machines.count(machine => machine.timeline.first_frame <= frame < machine.timeline.shown_end())
    >= 2
}

// Two or more machines showed the frame, but it can't be compared.
spec fn is_uncompared(machines: [Settled], frame: Int) -> Bool {
  not is_compared(machines, frame) and is_shown_twice(machines, frame)
}

// There are more than `tail` such frames.
pub spec fn too_many_uncompared(machines: [Settled], tail: Int) -> Bool {
  any frames: [Int] {
    frames.size > tail
      and frames.all_distinct(frame => frame)
      and every frame in frames { is_uncompared(machines, frame) }
  }
}

// How many frames this machine and another showed, that aren't among its compared frames.
spec fn unchecked_count(machines: [Settled], machine: Settled) -> Int {
  range_list(machine.timeline.first_frame, machine.timeline.shown_end()).count(
    frame => is_shown_twice(machines, frame)
      and not (has_settled(machine, frame) and is_compared(machines, frame))
  )
}

pub spec fn has_unchecked_machine(machines: [Settled], tail: Int) -> Bool {
  any machine in machines { unchecked_count(machines, machine) > tail }
}

// The machine at this position has this count. No other has more, and no earlier one has as many.
spec fn is_least_checked(machines: [Settled], at: Int, count: Int) -> Bool {
  0 <= at < machines.size
    and unchecked_count(machines, machines[at]) == count
    and (every other in machines { unchecked_count(machines, other) <= count })
    and every earlier in 0..at { unchecked_count(machines, machines[earlier]) < count }
}

// A list that has each uncompared frame once is as long as any list of them can be.
proof fn counts_uncompared(machines: [Settled], all: [Int]) {
  require all.all_distinct(frame => frame)
  require every frame: Int { all.has(frame) == is_uncompared(machines, frame) }
  claim every limit: Int { too_many_uncompared(machines, limit) == (all.size > limit) }

  prove every frames: [Int] {
    if frames.all_distinct(frame => frame)
        and every frame in frames { is_uncompared(machines, frame) } {
      frames.size <= all.size
    }
  } by {
    pigeonhole(frames, frame => frame, all)
  }
}

// A machine can't differ from itself, so it takes two to disagree.
proof fn disagreement_is_compared(machines: [Settled], frame: Int) {
  require disagree(machines, frame)
  claim is_compared(machines, frame)
}

// The machines don't differ before this frame, or at all if there's none.
spec fn none_before(a: Settled, b: Settled, limit: Int?) -> Bool {
  every frame: Int {
    if differ(a, b, frame) { limit is some(first) and first <= frame }
  }
}

fn first_difference(a: Settled, b: Settled) -> Int? {
  claim if result is some(first) { differ(a, b, first) }
  claim none_before(a, b, result)

  for frame in max(a.timeline.first_frame, b.timeline.first_frame)..min(a.end, b.end) {
    if a.final_run(frame).checksum != b.final_run(frame).checksum { return frame }
  }

  none
}

// Each pair is compared for as long as both last, so one short log can't hide a later divergence.
fn first_disagreement(machines: [Settled]) -> Int? {
  claim if result is some(first) { disagree(machines, first) }
  claim every frame: Int {
    if disagree(machines, frame) { result is some(first) and first <= frame }
  }

  var earliest: Int? = none
  for i, a in machines {
    for b in machines {
      invariant every done in machines[..i] {
        every other in machines { none_before(done, other, earliest) }
      }

      if first_difference(a, b) is some(frame) { earliest = min(frame, earliest else frame) }
    }
  }

  earliest
}

// The frames that at least two of these spans cover, in order. Each span is a start and an end.
fn overlap(spans: [(Int, Int)]) -> List<Int> {
  claim every frame: Int {
    result.has(frame) == (spans.count(span => span.0 <= frame < span.1) >= 2)
  }

  claim every at in 1..result.size { result[at - 1] < result[at] }
  claim result.all_distinct(frame => frame)

  var counts = Map<Int, Int>()
  for at, (start, end) in spans {
    // Each frame's count is that of the spans so far that cover it.
    invariant every any_frame: Int {
      (counts.get(any_frame) else 0) == spans[..at].count(done => done.0 <= any_frame < done.1)
    }

    for frame in start..end {
      invariant every any_frame: Int {
        (counts.get(any_frame) else 0)
          == spans[..at].count(done => done.0 <= any_frame < done.1)
            + (if start <= any_frame < frame { 1 } else { 0 })
      }

      counts.increment(frame)
    }
  }

  counts.filter_map((frame, count) => if count >= 2 { frame } else { none }).sorted()
}

// The frames that at least two machines have settled, in order.
fn compared_frames(machines: [Settled]) -> List<Int> {
  claim every frame: Int { result.has(frame) == is_compared(machines, frame) }
  claim every at in 1..result.size { result[at - 1] < result[at] }

  overlap(machines.map(machine => (Int(machine.timeline.first_frame), machine.end)))
}

// For each machine, how many of its settled frames at least one other machine has settled too.
pub fn compared_counts(machines: [Settled]) -> List<Int> {
  claim result.size == machines.size
  claim every at, machine in machines {
    result[at] == range_list(machine.timeline.first_frame, machine.end)
      .count(frame => is_compared(machines, frame))
  }

  compared = Set.of(compared_frames(machines))
  machines.map(machine => count_settled(machine, compared))
}

fn count_settled(machine: Settled, frames: Set<Int>) -> Int {
  claim result
    == range_list(machine.timeline.first_frame, machine.end).count(frame => frames.has(frame))

  var count = 0
  for frame in machine.timeline.first_frame..machine.end {
    if frames.has(frame) { count += 1 }
  }

  count
}

// The frames that at least two machines showed.
fn shown_frames(machines: [Settled]) -> List<Int> {
  claim every frame: Int { result.has(frame) == is_shown_twice(machines, frame) }
  claim result.all_distinct(frame => frame)

  overlap(
    machines.map(machine => (Int(machine.timeline.first_frame), machine.timeline.shown_end()))
  )
}

// How many frames at least two machines showed, other than those that were compared.
fn count_uncompared(machines: [Settled], compared: Set<Int>) -> Int {
  proved require every frame: Int { compared.has(frame) == is_compared(machines, frame) }
  claim every limit: Int { (result > limit) == too_many_uncompared(machines, limit) }

  uncompared = shown_frames(machines).filter(frame => not compared.has(frame))
  proof counts_uncompared(machines, uncompared)
  uncompared.size
}

// The position of the machine on which the most frames went uncompared, and how many those are.
fn least_checked(machines: [Settled], compared: Set<Int>) -> (Int, Int) {
  proved require machines.size > 0
  proved require every frame: Int { compared.has(frame) == is_compared(machines, frame) }
  claim is_least_checked(machines, result.0, result.1)

  shown = Set.of(shown_frames(machines))
  counts = machines.map(machine => count_unchecked(machine, shown, compared))
  at = counts.find_max_by(count => count) else panic("there is a machine")
  (at, counts[at])
}

fn count_unchecked(machine: Settled, shown: Set<Int>, compared: Set<Int>) -> Int {
  claim result == range_list(machine.timeline.first_frame, machine.timeline.shown_end())
    .count(frame => shown.has(frame) and not (has_settled(machine, frame) and compared.has(frame)))

  var count = 0
  for frame in machine.timeline.first_frame..machine.timeline.shown_end() {
    if shown.has(frame) and not (machine.has(frame) and compared.has(frame)) { count += 1 }
  }

  count
}

// Whether the parties to the divergence that have settled the frame pass this test with each other.
fn all_alike(
  machines: [Settled],
  diverged: Int,
  frame: Int,
  are_alike: fn(Run, Run) -> Bool,
) -> Bool {
  first = machines.first_where(machine => machine.has_both(diverged, frame)) else return true
  machines.all(
    other => not other.has_both(diverged, frame)
      or are_alike(first.final_run(frame), other.final_run(frame))
  )
}

fn have_same_checksum(machines: [Settled], diverged: Int, frame: Int) -> Bool {
  all_alike(machines, diverged, frame, (a, b) => a.checksum == b.checksum)
}

fn have_same_inputs(machines: [Settled], diverged: Int, frame: Int) -> Bool {
  claim result == not ran_differently(machines, diverged, frame)

  all_alike(
    machines,
    diverged,
    frame,
    (a, b) => a.inputs.map(used => used.value) == b.inputs.map(used => used.value),
  )
}

spec fn has_settled(machine: Settled, frame: Int) -> Bool {
  machine.timeline.first_frame <= frame < machine.end
}

// Every party to the divergence has settled the frame.
spec fn is_shared(machines: [Settled], diverged: Int, frame: Int) -> Bool {
  every machine in machines {
    if has_settled(machine, diverged) { has_settled(machine, frame) }
  }
}

// Two parties to the divergence settled the frame, and ran it with different inputs.
spec fn ran_differently(machines: [Settled], diverged: Int, frame: Int) -> Bool {
  any a in machines {
    any b in machines {
      has_settled(a, diverged)
        and has_settled(a, frame)
        and has_settled(b, diverged)
        and has_settled(b, frame)
        and final_inputs(a, frame) != final_inputs(b, frame)
    }
  }
}

spec fn final_inputs(machine: Settled, frame: Int) -> [Text] {
  run = machine.timeline.frames.get(frame - machine.timeline.first_frame)?.latest else return []
  run.inputs.map(used => used.value)
}

// Only one party to the divergence settled the frame, and last ran it on a wrong guess.
spec fn is_missed_alone(machines: [Settled], diverged: Int, frame: Int) -> Bool {
  machines.count(machine => has_settled(machine, diverged) and has_settled(machine, frame)) == 1
    and any machine in machines {
      has_settled(machine, diverged)
        and has_settled(machine, frame)
        and ran_wrong(machine.timeline, frame)
    }
}

fn missed_alone(machines: [Settled], diverged: Int, frame: Int) -> Bool {
  claim result == is_missed_alone(machines, diverged, frame)

  machines.count(machine => machine.has_both(diverged, frame)) == 1
    and machines.any(
      machine => machine.has_both(diverged, frame) and not machine.misguessed(frame).is_empty()
    )
}

fn last_missed_rewind(machines: [Settled], diverged: Int) -> Int? {
  claim if result is some(last) {
    last < diverged and is_missed_alone(machines, diverged, last)
  }

  claim every frame: Int {
    if frame < diverged and is_missed_alone(machines, diverged, frame) {
      result is some(last) and frame <= last
    }
  }

  starts = machines.filter_map(machine => if machine.has(diverged) {
    machine.timeline.first_frame
  } else {
    none
  })

  for frame in reverse (try starts.min())..diverged {
    if missed_alone(machines, diverged, frame) { return frame }
  }

  none
}

// The frames that every party to the divergence has settled, as a start and an end.
fn shared_frames(machines: [Settled], diverged: Int) -> (Int, Int) {
  proved require any machine in machines { has_settled(machine, diverged) }
  claim every frame: Int {
    is_shared(machines, diverged, frame) == (result.0 <= frame < result.1)
  }

  party = machines.first_where(machine => machine.has(diverged)) else panic("somebody diverged")
  var start: Int = party.timeline.first_frame, end = party.end
  for at, machine in machines {
    invariant every frame: Int {
      (has_settled(party, frame) and is_shared(machines[..at], diverged, frame))
        == (start <= frame < end)
    }

    if not machine.has(diverged) { continue }
    start = max(start, machine.timeline.first_frame)
    end = min(end, machine.end)
  }

  (start, end)
}

// Up to `tail` frames may go uncompared, in all and on each machine, as a match's last few do.
pub fn compare(machines: [Settled], tail: Int) -> Verdict {
  // A divergence is a settled frame on which two machines disagree.
  claim if result is :diverged(found) { disagree(machines, found.frame) }

  // If there is such a frame, the first one is reported.
  claim every frame: Int {
    if disagree(machines, frame) { result is :diverged(found) and found.frame <= frame }
  }

  // It says that nothing was compared exactly if no frame could be.
  claim (result is :nothing_compared) == every frame: Int { not is_compared(machines, frame) }

  // The frames reported as agreed are exactly those that were compared, each once and in order.
  claim if result is :agreed(frames)
      | :too_little_compared(frames, _)
      | :machine_unchecked(frames, _, _) {
    frames.size > 0
      and (every frame: Int { frames.has(frame) == is_compared(machines, frame) })
      and every at in 1..frames.size { frames[at - 1] < frames[at] }
  }

  // A match passes only if few enough frames went uncompared. Otherwise their exact count is given.
  claim if result is :agreed(_) { not too_many_uncompared(machines, tail) }
  claim if result is :too_little_compared(_, count) {
    count > tail
      and too_many_uncompared(machines, tail)
      and too_many_uncompared(machines, count - 1)
      and not too_many_uncompared(machines, count)
  }

  // Nor does it pass if too many went uncompared on any one machine. If that's all that stops it,
  // the worst machine is named, with its exact count.
  claim if result is :agreed(_) { not has_unchecked_machine(machines, tail) }
  claim if result is :machine_unchecked(_, at, count) {
    count > tail
      and is_least_checked(machines, at, count)
      and not too_many_uncompared(machines, tail)
  }

  // The last agreed frame is the latest one before the divergence that all of its parties settled.
  claim if result is :diverged(found) {
    (if found.last_agreed is some(last) {
      last < found.frame and is_shared(machines, found.frame, last)
    })
      and every frame: Int {
        if frame < found.frame and is_shared(machines, found.frame, frame) {
          found.last_agreed is some(last) and frame <= last
        }
      }
  }

  // A later frame is counted exactly if they all settled it, so nobody seems to recover by leaving.
  claim if result is :diverged(found) {
    every frame: Int {
      if frame > found.frame {
        is_shared(machines, found.frame, frame) == (frame <= found.frame + found.later_compared)
      }
    }
  }

  // The hint names the latest frame, up to the divergence, that ran with different inputs.
  claim if result is :diverged(found) {
    (if found.input_mismatch is some(last) {
      last <= found.frame and ran_differently(machines, found.frame, last)
    })
      and every frame: Int {
        if frame <= found.frame and ran_differently(machines, found.frame, frame) {
          found.input_mismatch is some(last) and frame <= last
        }
      }
  }

  // The missed rewind is the latest before the divergence, on a frame that only one party settled.
  claim if result is :diverged(found) {
    (if found.missed_rewind is some(last) {
      last < found.frame and is_missed_alone(machines, found.frame, last)
    })
      and every frame: Int {
        if frame < found.frame and is_missed_alone(machines, found.frame, frame) {
          found.missed_rewind is some(last) and frame <= last
        }
      }
  }

  compared = compared_frames(machines)
  frame = first_disagreement(machines) else {
    if compared.is_empty() { return :nothing_compared }
    compared_set = Set.of(compared)
    uncompared = count_uncompared(machines, compared_set)
    if uncompared > tail { return :too_little_compared(compared, uncompared) }
    (machine, unchecked) = least_checked(machines, compared_set)
    if unchecked > tail { return :machine_unchecked(compared, machine, unchecked) }
    return :agreed(compared)
  }

  proof disagreement_is_compared(machines, frame)
  prove every other: Int {
    if ran_differently(machines, frame, other) { is_compared(machines, other) }
  }

  (start, end) = shared_frames(machines, frame)
  later = compared.filter(other => frame < other < end)
  :diverged(Divergence {
    frame,
    last_agreed: if start < frame { frame - 1 } else { none },
    later_compared: end - frame - 1,
    later_agreed: later.count(other => have_same_checksum(machines, frame, other)),
    input_mismatch: compared.last_where(
      other => other <= frame and not have_same_inputs(machines, frame, other)
    ),
    missed_rewind: last_missed_rewind(machines, frame),
  })
}
