// Counts the frames that the machines were compared on, and those that went uncompared, in the
// match as a whole and on each machine.
import ./settling { Settled, has_settled }

// More frames went uncompared than `--tail` allows.
pub type Shortfall = in_match(uncompared: Int) | on_machine(position: Int, uncompared: Int)

// Two or more machines have settled the frame.
pub spec fn is_compared(machines: [Settled], frame: Int) -> Bool {
  machines.count(machine => machine.timeline.first_frame <= frame < machine.end) >= 2
}

// Two or more machines showed the frame.
spec fn is_shown_twice(machines: [Settled], frame: Int) -> Bool {
  machines.count(machine => machine.timeline.first_frame <= frame < machine.timeline.shown_end())
    >= 2
}

// Two or more machines showed the frame, but it can't be compared.
spec fn is_uncompared_in_match(machines: [Settled], frame: Int) -> Bool {
  not is_compared(machines, frame) and is_shown_twice(machines, frame)
}

// There are more than `tail` such frames.
pub spec fn too_many_in_match(machines: [Settled], tail: Int) -> Bool {
  any frames: [Int] {
    frames.size > tail
      and frames.all_distinct(frame => frame)
      and every frame in frames { is_uncompared_in_match(machines, frame) }
  }
}

// How many frames this machine and another showed, that aren't among its compared frames.
spec fn uncompared_on_machine(machines: [Settled], machine: Settled) -> Int {
  range_list(machine.timeline.first_frame, machine.timeline.shown_end()).count(
    frame => is_shown_twice(machines, frame)
      and not (has_settled(machine, frame) and is_compared(machines, frame))
  )
}

pub spec fn too_many_on_a_machine(machines: [Settled], tail: Int) -> Bool {
  any machine in machines { uncompared_on_machine(machines, machine) > tail }
}

// The machine at this position has this count. No other has more, and no earlier one has as many.
spec fn is_worst_machine(machines: [Settled], at: Int, count: Int) -> Bool {
  0 <= at < machines.size
    and uncompared_on_machine(machines, machines[at]) == count
    and (every other in machines { uncompared_on_machine(machines, other) <= count })
    and every earlier in 0..at { uncompared_on_machine(machines, machines[earlier]) < count }
}

// The count is exact, and over the limit. A machine is named only if the match as a whole is within
// the limit, and it's the worst one.
pub spec fn is_shortfall(shortfall: Shortfall, machines: [Settled], tail: Int) -> Bool {
  match shortfall {
    :in_match(count) => count > tail
      and too_many_in_match(machines, tail)
      and too_many_in_match(machines, count - 1)
      and not too_many_in_match(machines, count)
    :on_machine(at, count) => count > tail
      and is_worst_machine(machines, at, count)
      and not too_many_in_match(machines, tail)
  }
}

// The frames that at least two of these spans cover, in order. Each span is a start and an end.
fn overlap(spans: [(Int, Int)]) -> List<Int> {
  claim every frame: Int {
    result.has(frame) == (spans.count(span => span.0 <= frame < span.1) >= 2)
  }

  claim every at in 1..result.size { result[at - 1] < result[at] }
  claim result.all_distinct(frame => frame)

  var counts = Map<Int, Int>()
  for at, (start, end) in spans {
    // Each frame's count is that of the spans so far that cover it.
    invariant every any_frame: Int {
      (counts.get(any_frame) else 0) == spans[..at].count(done => done.0 <= any_frame < done.1)
    }

    for frame in start..end {
      invariant every any_frame: Int {
        (counts.get(any_frame) else 0)
          == spans[..at].count(done => done.0 <= any_frame < done.1)
            + (if start <= any_frame < frame { 1 } else { 0 })
      }

      counts.increment(frame)
    }
  }

  counts.filter_map((frame, count) => if count >= 2 { frame } else { none }).sorted()
}

// The frames that at least two machines have settled, in order.
pub fn compared_frames(machines: [Settled]) -> List<Int> {
  claim every frame: Int { result.has(frame) == is_compared(machines, frame) }
  claim every at in 1..result.size { result[at - 1] < result[at] }

  overlap(machines.map(machine => (Int(machine.timeline.first_frame), machine.end)))
}

// For each machine, how many of its settled frames at least one other machine has settled too.
pub fn compared_counts(machines: [Settled]) -> List<Int> {
  claim result.size == machines.size
  claim every at, machine in machines {
    result[at] == range_list(machine.timeline.first_frame, machine.end)
      .count(frame => is_compared(machines, frame))
  }

  compared = Set.of(compared_frames(machines))
  machines.map(machine => count_settled(machine, compared))
}

fn count_settled(machine: Settled, frames: Set<Int>) -> Int {
  claim result
    == range_list(machine.timeline.first_frame, machine.end).count(frame => frames.has(frame))

  var count = 0
  for frame in machine.timeline.first_frame..machine.end {
    if frames.has(frame) { count += 1 }
  }

  count
}

// The frames that at least two machines showed.
fn frames_shown_twice(machines: [Settled]) -> List<Int> {
  claim every frame: Int { result.has(frame) == is_shown_twice(machines, frame) }
  claim result.all_distinct(frame => frame)

  overlap(
    machines.map(machine => (Int(machine.timeline.first_frame), machine.timeline.shown_end()))
  )
}

// Up to `tail` frames may go uncompared, in all and on each machine, as a match's last few do.
pub fn find_shortfall(machines: [Settled], compared: Set<Int>, tail: Int) -> Shortfall? {
  proved require machines.size > 0
  proved require every frame: Int { compared.has(frame) == is_compared(machines, frame) }
  claim match result {
    some(shortfall) => is_shortfall(shortfall, machines, tail)
    none => not too_many_in_match(machines, tail) and not too_many_on_a_machine(machines, tail)
  }

  shown_twice = frames_shown_twice(machines)
  in_match = shown_twice.filter(frame => not compared.has(frame))
  proof counts_uncompared(machines, in_match)
  if in_match.size > tail { return :in_match(in_match.size) }

  (position, on_machine) = worst_machine(machines, Set.of(shown_twice), compared)
  if on_machine > tail { :on_machine(position, on_machine) } else { none }
}

// A list that has each uncompared frame once is as long as any list of them can be.
proof fn counts_uncompared(machines: [Settled], all: [Int]) {
  require all.all_distinct(frame => frame)
  require every frame: Int { all.has(frame) == is_uncompared_in_match(machines, frame) }
  claim every limit: Int { too_many_in_match(machines, limit) == (all.size > limit) }

  prove every frames: [Int] {
    if frames.all_distinct(frame => frame)
        and every frame in frames { is_uncompared_in_match(machines, frame) } {
      frames.size <= all.size
    }
  } by {
    pigeonhole(frames, frame => frame, all)
  }
}

// The position of the machine on which the most frames went uncompared, and how many those are.
fn worst_machine(machines: [Settled], shown_twice: Set<Int>, compared: Set<Int>) -> (Int, Int) {
  proved require machines.size > 0
  proved require every frame: Int { shown_twice.has(frame) == is_shown_twice(machines, frame) }
  proved require every frame: Int { compared.has(frame) == is_compared(machines, frame) }
  claim is_worst_machine(machines, result.0, result.1)

  counts = machines.map(machine => count_on_machine(machine, shown_twice, compared))
  at = counts.find_max_by(count => count) else panic("there is a machine")
  (at, counts[at])
}

fn count_on_machine(machine: Settled, shown_twice: Set<Int>, compared: Set<Int>) -> Int {
  claim result == range_list(machine.timeline.first_frame, machine.timeline.shown_end()).count(
    frame => shown_twice.has(frame) and not (has_settled(machine, frame) and compared.has(frame))
  )

  var count = 0
  for frame in machine.timeline.first_frame..machine.timeline.shown_end() {
    if shown_twice.has(frame) and not (machine.has(frame) and compared.has(frame)) { count += 1 }
  }

  count
}
