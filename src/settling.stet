// Decides which of a machine's frames are settled, so that their checksums can be compared.
import ./timeline { Run, Timeline }

// Why a frame isn't settled. Every later frame is built on it, so those aren't settled either.
pub type Holdup =
  | undone  // The log ends before the frame's replay.
  | unconfirmed(player: Int)
  | rewind_due(player: Int)  // The guess was wrong, and the log ends before its rewind is overdue.

// A machine's timeline, whose frames before `end` are settled.
pub type Settled {
  pub readonly timeline: Timeline,
  pub readonly end: Int,
  pub readonly holdup: Holdup?,  // What stops the frame at `end`, if there is one.
}
  claim @timeline.first_frame <= @end <= @timeline.next_frame

  // A settled frame's inputs were all confirmed.
  claim every frame in @timeline.first_frame..@end { is_confirmed(@timeline, frame) }

spec fn is_confirmed(timeline: Timeline, frame: Int) -> Bool {
  every player in 0..timeline.players.size { timeline.confirmed.has((frame, player)) }
}

// The frame's result can stand: it isn't undone, and it ran with each real input, or else the
// machine has had that input for more than `grace` frames and has done nothing about it.
spec fn can_stand(timeline: Timeline, frame: Int, grace: Int) -> Bool {
  timeline.first_frame <= frame < timeline.next_frame
    and every player, used in timeline.frames[frame - timeline.first_frame].latest.inputs {
      timeline.confirmed.get((frame, player)) is some(real)
        and (real.value == used.value or timeline.shown_end() - real.shown_end > grace)
    }
}

// The reason that's given for a frame's not settling is true.
spec fn holds_up(holdup: Holdup, timeline: Timeline, frame: Int) -> Bool {
  match holdup {
    :undone => frame >= timeline.next_frame
    :unconfirmed(player) =>
      0 <= player < timeline.players.size and not timeline.confirmed.has((frame, player))
    :rewind_due(player) => timeline.frames.get(frame - timeline.first_frame) is some(stale)
      and stale.latest.inputs.get(player) is some(used)
      and timeline.confirmed.get((frame, player)) is some(real)
      and used.is_guess
      and used.value != real.value
  }
}

fn find_holdup(timeline: Timeline, frame: Int, grace: Int) -> Holdup? {
  require timeline.first_frame <= frame < timeline.shown_end()
  claim (result is none) == can_stand(timeline, frame, grace)
  claim if result is none { is_confirmed(timeline, frame) }
  claim if result is some(holdup) { holds_up(holdup, timeline, frame) }

  if frame >= timeline.next_frame { return :undone }
  for player, used in timeline.frame(frame).latest.inputs {
    real = timeline.confirmed.get((frame, player)) else return :unconfirmed(player)
    frames_waited = timeline.shown_end() - real.shown_end
    if used.value != real.value and frames_waited <= grace { return :rewind_due(player) }
  }

  none
}

pub fn settle(take timeline: Timeline, grace: Int) -> Settled {
  claim identical(result.timeline, old timeline)

  // The settled frames are exactly those before the first one whose result can't stand.
  claim every frame in result.timeline.first_frame..result.end {
    can_stand(result.timeline, frame, grace)
  }

  claim not can_stand(result.timeline, result.end, grace)

  // If a frame that was shown isn't settled, a true reason is given.
  claim match result.holdup {
    some(holdup) =>
      result.end < result.timeline.shown_end() and holds_up(holdup, result.timeline, result.end)
    none => result.end == result.timeline.shown_end()
  }

  for frame in timeline.first_frame..timeline.shown_end() {
    if find_holdup(timeline, frame, grace) is some(holdup) {
      return Settled { timeline, end: frame, holdup }
    }
  }

  Settled { end: timeline.shown_end(), timeline, holdup: none }
}

pub spec fn has_settled(machine: Settled, frame: Int) -> Bool {
  machine.timeline.first_frame <= frame < machine.end
}

pub fn Settled.has(self, frame: Int) -> Bool { @timeline.first_frame <= frame < @end }

pub fn Settled.has_both(self, a: Int, b: Int) -> Bool { @has(a) and @has(b) }

pub fn Settled.final_run(self, frame: Int) -> read Run {
  require @has(frame)

  @timeline.frame(frame).latest
}

pub fn Settled.real_input(self, frame: Int, player: Int) -> Str {
  real = @timeline.confirmed.get((frame, player)) else panic("a settled input is confirmed")
  real.value
}

// The frame last ran with a value that isn't the real input.
pub spec fn has_unmended_guess(timeline: Timeline, frame: Int) -> Bool {
  timeline.frames.get(frame - timeline.first_frame) is some(found)
    and any player, used in found.latest.inputs {
      timeline.confirmed.get((frame, player)) is some(real) and used.value != real.value
    }
}

// The players whose wrong guesses the frame last ran on, in order. It's settled, so if there are
// any, its rewind was missed.
pub fn Settled.unmended_players(self, frame: Int) -> List<Int> {
  require @has(frame)
  claim (result.size > 0) == has_unmended_guess(@timeline, frame)

  var players = List<Int>()
  for player, used in @final_run(frame).inputs {
    if used.value != @real_input(frame, player) { players.push(player) }
  }

  players
}
