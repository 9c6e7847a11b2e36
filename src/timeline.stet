// One machine's match, rebuilt from its log: what it first showed of each frame, and what stands.
import ./events { FrameNumber }

// The input that a frame ran with, for one player.
pub data UsedInput { value: Text, is_guess: Bool }

// One simulation of a frame. Its inputs are in the order of the timeline's players.
pub data Run { inputs: List<UsedInput>, checksum: Text }

// Only a frame's first run is drawn. A replay happens off screen, and becomes the latest.
pub data Frame { seen: Run, latest: Run, run_count: Int }

// A real input. `shown_end` is the first frame that the machine hadn't shown when it came.
pub data Confirmed { value: Text, shown_end: Int }

// A frame's number, and a position in the timeline's players.
pub type Slot = (Int, Int)

pub type Contradiction =
  | unknown_player(player: Text)
  | conflicts_with_real_input(frame: Int, player: Text)
  | missing_input(frame: Int, player: Text)
  | out_of_order(frame: Int, expected: Int)
  | rewind_out_of_range(frame: Int)

pub type Timeline {
  pub readonly machine: Text,
  pub readonly players: List<Text>,
  pub readonly first_frame: FrameNumber,
  pub readonly frames: List<Frame> = [],
  // The frame that runs next. Any from here on were undone by a rewind, and await their replay.
  pub readonly next_frame: Int,
  pub readonly confirmed: Map<Slot, Confirmed> = Map(),
  guesses: Map<Slot, Text> = Map(),
}
  claim @first_frame <= @next_frame <= @first_frame + @frames.size
  claim every frame in @frames { frame.latest.inputs.size == @players.size }

// The players are sorted, so that a position means the same player on every machine.
pub fn Timeline.new(start: events.Start) -> Timeline {
  Timeline {
    machine: start.machine,
    players: start.players.sorted(),
    first_frame: start.first_frame,
    next_frame: start.first_frame,
  }
}

// The first frame that hasn't been shown.
pub fn Timeline.shown_end(self) -> Int { @first_frame + @frames.size }

pub fn Timeline.frame(self, number: Int) -> read Frame { @frames[number - @first_frame] }

pub fn Timeline.apply(edit self, event: events.Event) {
  // No event erases what the player saw.
  claim every index, before in old @frames { @frames[index].seen == before.seen }

  match event {
    :start(_) => panic("a start line begins a new timeline")
    :input(input) => @confirm(input)
    :guess(input) => @guess(input)
    :rewind(rewind) => @rewind(rewind.frame)
    :simulate(run) => @simulate(run.frame, run.checksum)
  }
}

fn Timeline.slot(self, input: events.Input) -> Slot {
  position = @players.find(input.player) else fail Contradiction.unknown_player(input.player)
  if @confirmed.get((input.frame, position)) is some(real) and real.value != input.value {
    fail Contradiction.conflicts_with_real_input(input.frame, input.player)
  }

  (input.frame, position)
}

// Networks send an input several times, so a repeat is allowed, and the first arrival counts.
fn Timeline.confirm(edit self, input: events.Input) {
  claim @frames == old @frames

  slot = @slot(input)
  if @confirmed.has(slot) { return }
  @confirmed[slot] = Confirmed { value: input.value, shown_end: @shown_end() }
  _ = @guesses.swap_remove(slot)
}

// A guess holds for every later run of its frame, until a new guess or the real input comes.
fn Timeline.guess(edit self, input: events.Input) {
  claim @frames == old @frames

  slot = @slot(input)
  if not @confirmed.has(slot) { @guesses[slot] = input.value }
}

fn Timeline.rewind(edit self, frame: FrameNumber) {
  claim @frames == old @frames
  claim if succeeds { @next_frame == frame }

  if not (@first_frame <= frame <= @next_frame) { fail Contradiction.rewind_out_of_range(frame) }
  @next_frame = frame
}

fn Timeline.input_for(self, frame: Int, position: Int) -> UsedInput {
  if @confirmed.get((frame, position)) is some(real) {
    return UsedInput { value: real.value, is_guess: false }
  }

  value =
    @guesses.get((frame, position)) else fail Contradiction.missing_input(frame, @players[position])
  UsedInput { value, is_guess: true }
}

fn Timeline.simulate(edit self, frame: FrameNumber, checksum: Str) {
  // The result stands for this frame, and the other frames are left alone.
  claim if succeeds { @frame(frame).latest.checksum == checksum }
  claim every index, before in old @frames {
    @first_frame + index == frame or @frames[index] == before
  }

  // A frame's first run is what the player saw, and no replay erases it.
  claim if succeeds and frame == (old self).shown_end() {
    @frame(frame).seen == @frame(frame).latest
  }

  claim every index, before in old @frames { @frames[index].seen == before.seen }

  if frame != @next_frame { fail Contradiction.out_of_order(frame, @next_frame) }
  var inputs = List<UsedInput>()
  for position in 0..@players.size { inputs.push(@input_for(frame, position)) }
  run = Run { inputs, checksum }

  if frame == @shown_end() {
    @frames.push(Frame { seen: run, latest: run, run_count: 1 })
  } else {
    edit replayed = @frames[frame - @first_frame]
    replayed.latest = run
    replayed.run_count += 1
  }

  @next_frame += 1
}
