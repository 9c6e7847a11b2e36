// Sums up how late each player's inputs came to one machine.
import ./corrections { Correction }
import ./timeline { Slot, Timeline }

data LateInput { frame: Int, player: Int, frames_late: Int }

// The median, the 95th percentile and the worst are in frames, and cover inputs that weren't blamed
// too.
pub data Lateness { player: Int, inputs: Int, blamed: Int, median: Int, p95: Int, worst: Int }

// Every input that first came after its frame had been shown.
fn late_inputs(rebuilt: Timeline) -> List<LateInput> {
  claim result.size == rebuilt.late_inputs
  claim every input: LateInput {
    result.has(input)
      == (rebuilt.confirmed.get((input.frame, input.player)) is some(real)
        and rebuilt.first_frame <= input.frame < real.shown_end
        and input.frames_late == real.shown_end - input.frame)
  }

  rebuilt.confirmed.filter_map((slot, real) => if rebuilt.first_frame <= slot.0 < real.shown_end {
    LateInput { frame: slot.0, player: slot.1, frames_late: real.shown_end - slot.0 }
  } else {
    none
  })
}

// At least this many in 100 of the delays are within the limit, and that's true of no lower one.
spec fn is_percentile(limit: Int, delays: [Int], percent: Int) -> Bool {
  100 * delays.count(delay => delay <= limit) >= percent * delays.size
    and 100 * delays.count(delay => delay < limit) < percent * delays.size
}

fn percentile(sorted: [Int], percent: Int) -> Int {
  proved require sorted.size > 0, sorted.is_sorted(), 1 <= percent <= 100
  claim is_percentile(result, sorted, percent)

  sorted[(sorted.size * percent).ceil_div(100) - 1]
}

spec fn is_blamed(input: LateInput, visible: [Correction]) -> Bool {
  any correction in visible {
    any mended in correction.blamed {
      mended.frame == input.frame and mended.player == input.player
    }
  }
}

fn blamed_slots(visible: [Correction]) -> Set<Slot> {
  claim every input: LateInput {
    result.has((input.frame, input.player)) == is_blamed(input, visible)
  }

  Set.of(
    visible.flat_map(correction => correction.blamed).map(mended => (mended.frame, mended.player))
  )
}

// The figures are those of these inputs.
spec fn sums_up(found: Lateness, inputs: [LateInput]) -> Bool {
  delays = inputs.map(input => input.frames_late)
  found.inputs == inputs.size
    and is_percentile(found.median, delays, 50)
    and is_percentile(found.p95, delays, 95)
    and is_percentile(found.worst, delays, 100)
}

fn lateness_of(player: Int, inputs: [LateInput], blamed: Set<Slot>) -> Lateness {
  proved require inputs.size > 0
  claim result.player == player and sums_up(result, inputs)
  claim result.blamed == inputs.count(input => blamed.has((input.frame, input.player)))

  delays = inputs.map(input => input.frames_late).sorted()
  Lateness {
    player,
    inputs: inputs.size,
    blamed: inputs.count(input => blamed.has((input.frame, input.player))),
    median: percentile(delays, 50),
    p95: percentile(delays, 95),
    worst: percentile(delays, 100),
  }
}

// One for each player with a late input, in order of name.
pub fn by_player(rebuilt: Timeline, visible: [Correction]) -> List<Lateness> {
  spec late = late_inputs(rebuilt)
  claim every found in result {
    found.inputs > 0 and sums_up(found, late.filter(input => input.player == found.player))
  }

  claim every found in result {
    found.blamed == late
      .filter(input => input.player == found.player)
      .count(input => is_blamed(input, visible))
  }

  claim every input in late {
    any found in result { found.player == input.player }
  }

  claim every at in 1..result.size { result[at - 1].player < result[at].player }

  blamed = blamed_slots(visible)
  groups = late_inputs(rebuilt).group_by(input => input.player)
  prove every player, inputs in groups {
    inputs.count(input => blamed.has((input.frame, input.player)))
      == late.filter(input => input.player == player).count(input => is_blamed(input, visible))
  }

  players = groups.keys().sorted()
  prove every at in 1..players.size { players[at - 1] < players[at] }
  players.map(player => lateness_of(player, groups[player], blamed))
}
