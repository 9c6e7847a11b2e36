// Decides what to suggest as the cause of a divergence. Its parties are the machines that settled
// its frame, and the hint is about them alone.
import ./settling { Settled, has_settled, has_unmended_guess }

// The first of these that applies is given.
pub type Hint =
  // Two of them ran this frame with different inputs, which are quoted from each that settled it.
  | different_inputs(frame: Int, inputs: List<QuotedInput>)
  // Only this machine settled this earlier frame, and last ran it on these unmended guesses.
  | missed_rewind(frame: Int, machine: Text, inputs: List<QuotedInput>)
  | unknown_past  // No earlier frame could be compared on all of them.
  | simulation    // The same state and inputs gave different results.

// The value that a machine last ran a settled frame with, for one player, and the real input.
pub data QuotedInput { machine: Text, player: Text, used: Text, real: Text }

// Two parties to the divergence settled the frame, and ran it with different inputs.
spec fn ran_differently(machines: [Settled], diverged: Int, frame: Int) -> Bool {
  any a in machines {
    any b in machines {
      has_settled(a, diverged)
        and has_settled(a, frame)
        and has_settled(b, diverged)
        and has_settled(b, frame)
        and final_inputs(a, frame) != final_inputs(b, frame)
    }
  }
}

spec fn final_inputs(machine: Settled, frame: Int) -> [Text] {
  run = machine.timeline.frames.get(frame - machine.timeline.first_frame)?.latest else return []
  run.inputs.map(used => used.value)
}

// Only one party to the divergence settled the frame, and last ran it on an unmended guess.
spec fn is_missed_alone(machines: [Settled], diverged: Int, frame: Int) -> Bool {
  machines.count(machine => has_settled(machine, diverged) and has_settled(machine, frame)) == 1
    and any machine in machines {
      has_settled(machine, diverged)
        and has_settled(machine, frame)
        and has_unmended_guess(machine.timeline, frame)
    }
}

// It's the latest frame, up to the divergence, that ran with different inputs.
spec fn is_last_input_mismatch(found: Int?, machines: [Settled], diverged: Int) -> Bool {
  (if found is some(last) {
    last <= diverged and ran_differently(machines, diverged, last)
  })
    and every frame: Int {
      if frame <= diverged and ran_differently(machines, diverged, frame) {
        found is some(last) and frame <= last
      }
    }
}

// It's the latest missed rewind before the divergence, on a frame that only one party settled.
spec fn is_last_missed_rewind(found: Int?, machines: [Settled], diverged: Int) -> Bool {
  (if found is some(last) {
    last < diverged and is_missed_alone(machines, diverged, last)
  })
    and every frame: Int {
      if frame < diverged and is_missed_alone(machines, diverged, frame) {
        found is some(last) and frame <= last
      }
    }
}

pub spec fn is_right_hint(
  hint: Hint,
  machines: [Settled],
  diverged: Int,
  agreed_before: Bool,
) -> Bool {
  inputs_match = is_last_input_mismatch(none, machines, diverged)
  none_missed = is_last_missed_rewind(none, machines, diverged)
  match hint {
    :different_inputs(frame, _) => is_last_input_mismatch(frame, machines, diverged)
    :missed_rewind(frame, _, _) => inputs_match and is_last_missed_rewind(frame, machines, diverged)
    :unknown_past => inputs_match and none_missed and not agreed_before
    :simulation => inputs_match and none_missed and agreed_before
  }
}

pub fn choose(machines: [Settled], diverged: Int, agreed_before: Bool) -> Hint {
  claim is_right_hint(result, machines, diverged, agreed_before)

  if last_input_mismatch(machines, diverged) is some(frame) {
    return :different_inputs(frame, differing_inputs(machines, diverged, frame))
  }

  if last_missed_rewind(machines, diverged) is some(frame) {
    party = machines.first_where(machine => machine.has_both(diverged, frame))
      else panic("one settled it")
    inputs = party.unmended_players(frame).map(player => quote(party, frame, player))
    return :missed_rewind(frame, party.timeline.machine, inputs)
  }

  if agreed_before { :simulation } else { :unknown_past }
}

fn last_input_mismatch(machines: [Settled], diverged: Int) -> Int? {
  claim is_last_input_mismatch(result, machines, diverged)

  for frame in reverse (try earliest_frame(machines, diverged))..diverged + 1 {
    if not have_same_inputs(machines, diverged, frame) { return frame }
  }

  none
}

fn have_same_inputs(machines: [Settled], diverged: Int, frame: Int) -> Bool {
  claim result == not ran_differently(machines, diverged, frame)

  at = machines.find_where(machine => machine.has_both(diverged, frame)) else return true
  machines[at + 1..].all(
    other => not other.has_both(diverged, frame)
      or other.final_run(frame).inputs.map(used => used.value)
        == machines[at].final_run(frame).inputs.map(used => used.value)
  )
}

// Each party's input for the frame, for each player that they don't all have the same value for.
fn differing_inputs(machines: [Settled], diverged: Int, frame: Int) -> List<QuotedInput> {
  var differing = List<QuotedInput>()
  for player in 0..machines[0].timeline.players.size {
    inputs = machines.filter_map(machine => if machine.has_both(diverged, frame) {
      quote(machine, frame, player)
    } else {
      none
    })

    if inputs.any(input => input.used != inputs[0].used) { differing.append(inputs) }
  }

  differing
}

pub fn last_missed_rewind(machines: [Settled], diverged: Int) -> Int? {
  claim is_last_missed_rewind(result, machines, diverged)

  for frame in reverse (try earliest_frame(machines, diverged))..diverged {
    if missed_alone(machines, diverged, frame) { return frame }
  }

  none
}

fn missed_alone(machines: [Settled], diverged: Int, frame: Int) -> Bool {
  claim result == is_missed_alone(machines, diverged, frame)

  machines.count(machine => machine.has_both(diverged, frame)) == 1
    and machines.any(
      machine => machine.has_both(diverged, frame)
        and not machine.unmended_players(frame).is_empty()
    )
}

// The first frame that any party to the divergence settled.
fn earliest_frame(machines: [Settled], diverged: Int) -> Int? {
  claim every machine in machines {
    if has_settled(machine, diverged) {
      result is some(first) and first <= machine.timeline.first_frame
    }
  }

  machines
    .filter_map(machine => if machine.has(diverged) {
      Int(machine.timeline.first_frame)
    } else {
      none
    })
    .min()
}

fn quote(machine: Settled, frame: Int, player: Int) -> QuotedInput {
  QuotedInput {
    machine: machine.timeline.machine,
    player: machine.timeline.players[player],
    used: machine.final_run(frame).inputs[player].value,
    real: machine.real_input(frame, player),
  }
}
