// One machine's match, rebuilt from its log: what it first showed of each frame, and what stands.
import ./events { FrameNumber }

// The input that a frame ran with, for one player.
pub data UsedInput { value: Text, is_guess: Bool }

// One simulation of a frame. Its inputs are in the order of the timeline's players.
pub data Run { inputs: List<UsedInput>, checksum: Text }

// Only a frame's first run is drawn. A replay happens off screen, and becomes the latest.
pub data Frame { seen: Run, latest: Run, run_count: Int }

// A real input. `shown_end` is the first frame that the machine hadn't shown when it came.
pub data Confirmed { value: Text, shown_end: Int }

// A frame's number, and a position in the timeline's players.
pub type Slot = (Int, Int)

// A late input that differs from the guess that its frame last ran with.
pub type WrongGuess {
  pub readonly frame: Int,
  pub readonly player: Int,
  pub readonly guess: Text,
  pub readonly real: Text,
  pub readonly frames_late: Int,
}
  claim @guess != @real

// What a rewind did. One that interrupts a replay is part of it, as nothing was drawn in between.
pub data Replay {
  screen_frame: Int,                     // The newest frame that had been shown.
  changed: List<Int> = [],               // The frames that it gave a different checksum.
  wrong_guesses: List<WrongGuess> = [],  // The guesses that it put right.
}

pub type Contradiction =
  | unknown_player(player: Text)
  | conflicts_with_real_input(frame: Int, player: Text)
  | missing_input(frame: Int, player: Text)
  | out_of_order(frame: Int, expected: Int)
  | rewind_out_of_range(frame: Int)

pub type Timeline {
  pub readonly machine: Text,
  pub readonly players: List<Text>,
  pub readonly first_frame: FrameNumber,
  pub readonly frames: List<Frame> = [],
  // The frame that runs next. Any from here on were undone by a rewind, and await their replay.
  pub readonly next_frame: Int,
  pub readonly confirmed: Map<Slot, Confirmed> = Map(),
  guesses: Map<Slot, Text> = Map(),
  pub readonly replays: List<Replay> = [],
  pub readonly late_inputs: Int = 0,
  pub readonly right_guesses: Int = 0,  // How many of the late inputs matched the guess.
}
  claim @first_frame <= @next_frame <= @first_frame + @frames.size
  claim every frame in @frames { frame.latest.inputs.size == @players.size }

// The players are sorted, so that a position means the same player on every machine.
pub fn Timeline.new(start: events.Start) -> Timeline {
  Timeline {
    machine: start.machine,
    players: start.players.sorted(),
    first_frame: start.first_frame,
    next_frame: start.first_frame,
  }
}

// The first frame that hasn't been shown.
pub fn Timeline.shown_end(self) -> Int { @first_frame + @frames.size }

pub fn Timeline.frame(self, number: Int) -> read Frame { @frames[number - @first_frame] }

pub fn Timeline.apply(edit self, event: events.Event) {
  // No event erases what the player saw.
  claim every index, before in old @frames { @frames[index].seen == before.seen }

  match event {
    :start(_) => panic("a start line begins a new timeline")
    :input(input) => @confirm(input)
    :guess(input) => @guess(input)
    :rewind(rewind) => @rewind(rewind.frame)
    :simulate(run) => @simulate(run.frame, run.checksum)
  }
}

fn Timeline.slot(self, input: events.Input) -> Slot {
  position = @players.find(input.player) else fail Contradiction.unknown_player(input.player)
  if @confirmed.get((input.frame, position)) is some(real) and real.value != input.value {
    fail Contradiction.conflicts_with_real_input(input.frame, input.player)
  }

  (input.frame, position)
}

// Networks send an input several times, so a repeat is allowed, and the first arrival counts.
fn Timeline.confirm(edit self, input: events.Input) {
  claim @frames == old @frames

  slot = @slot(input)
  if @confirmed.has(slot) { return }
  @confirmed[slot] = Confirmed { value: input.value, shown_end: @shown_end() }
  _ = @guesses.swap_remove(slot)

  if @first_frame <= input.frame < @shown_end() {
    @late_inputs += 1
    if @frame(input.frame).latest.inputs[slot.1].value == input.value { @right_guesses += 1 }
  }
}

// A guess holds for every later run of its frame, until a new guess or the real input comes.
fn Timeline.guess(edit self, input: events.Input) {
  claim @frames == old @frames

  slot = @slot(input)
  if not @confirmed.has(slot) { @guesses[slot] = input.value }
}

fn Timeline.rewind(edit self, frame: FrameNumber) {
  claim @frames == old @frames
  claim if succeeds { @next_frame == frame }

  if not (@first_frame <= frame <= @next_frame) { fail Contradiction.rewind_out_of_range(frame) }
  if @next_frame == @shown_end() { @replays.push(Replay { screen_frame: @shown_end() - 1 }) }
  @next_frame = frame
}

fn Timeline.input_for(self, frame: Int, position: Int) -> UsedInput {
  if @confirmed.get((frame, position)) is some(real) {
    return UsedInput { value: real.value, is_guess: false }
  }

  value =
    @guesses.get((frame, position)) else fail Contradiction.missing_input(frame, @players[position])
  UsedInput { value, is_guess: true }
}

// The late inputs that a replay of this frame would put in place of a different guess.
fn Timeline.wrong_guesses(self, frame: Int) -> List<WrongGuess> {
  claim every wrong in result { wrong.frame == frame and @is_wrong_guess(wrong) }
  claim every player, used in @frame(frame).latest.inputs {
    if used.is_guess
        and @confirmed.get((frame, player)) is some(real)
        and real.value != used.value {
      any wrong in result { wrong.player == player }
    }
  }

  var found = List<WrongGuess>()
  for player, used in @frame(frame).latest.inputs {
    real = @confirmed.get((frame, player)) else continue
    if used.is_guess and used.value != real.value {
      frames_late = real.shown_end - frame
      found.push(WrongGuess { frame, player, guess: used.value, real: real.value, frames_late })
    }
  }

  found
}

// The record quotes the guess that its frame last ran with, and the input that was confirmed.
spec fn Timeline.is_wrong_guess(self, wrong: WrongGuess) -> Bool {
  @frames.get(wrong.frame - @first_frame) is some(frame)
    and frame.latest.inputs.get(wrong.player) is some(used)
    and used.is_guess
    and used.value == wrong.guess
    and @confirmed.get((wrong.frame, wrong.player)) is some(real)
    and real.value == wrong.real
}

fn Timeline.simulate(edit self, frame: FrameNumber, checksum: Str) {
  // The result stands for this frame, and the other frames are left alone.
  claim if succeeds { @frame(frame).latest.checksum == checksum }
  claim every index, before in old @frames {
    @first_frame + index == frame or @frames[index] == before
  }

  // A frame's first run is what the player saw, and no replay erases it.
  claim if succeeds and frame == (old self).shown_end() {
    @frame(frame).seen == @frame(frame).latest
  }

  claim every index, before in old @frames { @frames[index].seen == before.seen }

  // A replayed frame is recorded as changed exactly if its checksum did, with its wrong guesses.
  claim if succeeds and frame < (old self).shown_end() {
    (old @replays).last() is some(before)
      and @replays.last() is some(after)
      and after.changed
        == before.changed
          + (if (old self).frame(frame).latest.checksum == checksum { [] } else { [frame] })
      and after.wrong_guesses == before.wrong_guesses + (old self).wrong_guesses(frame)
  }

  if frame != @next_frame { fail Contradiction.out_of_order(frame, @next_frame) }
  var inputs = List<UsedInput>()
  for position in 0..@players.size { inputs.push(@input_for(frame, position)) }
  run = Run { inputs, checksum }

  if frame == @shown_end() {
    @frames.push(Frame { seen: run, latest: run, run_count: 1 })
  } else {
    wrong_guesses = @wrong_guesses(frame)
    edit replayed = @frames[frame - @first_frame]
    edit replay = @replays[@replays.size - 1]
    replay.wrong_guesses.append(wrong_guesses)
    if replayed.latest.checksum != checksum { replay.changed.push(frame) }
    replayed.latest = run
    replayed.run_count += 1
  }

  @next_frame += 1
}
