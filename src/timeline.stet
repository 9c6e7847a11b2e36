// One machine's match, rebuilt from its log: what it first showed of each frame, and what stands.
// A frame is shown by its first run. A replay runs shown frames again, after a rewind line.
import ./events { FrameNumber }

// The input that a frame ran with, for one player.
pub data UsedInput { value: Text, is_guess: Bool }

// One simulation of a frame. Its inputs are in the order of the timeline's players.
pub data Run { inputs: List<UsedInput>, checksum: Text }

// `seen` is the run that showed the frame. A replay replaces `latest`, but that's on screen only
// once a new frame is built on it, or the log ends with the replay finished.
pub data Frame { seen: Run, latest: Run, run_count: Int }

// A real input. `shown_end` is the first frame that the machine hadn't shown when it came.
pub data Confirmed { value: Text, shown_end: Int }

// A frame's number, and a position in the timeline's players.
pub type Slot = (Int, Int)

// A wrong guess that was on screen, and that a rewind mended: the real input came late, and the
// frame last ran with its value. A wrong guess that the frame still rests on is unmended.
pub type MendedGuess {
  pub readonly frame: Int,
  pub readonly player: Int,
  pub readonly guess: Text,
  pub readonly real: Text,
  pub readonly frames_late: Int,
}
  claim @guess != @real and @frames_late >= 1

// What the report counts as one rewind: all the replays between one new frame and the next, from
// before the first of them to after the last. They count as one, as the screen didn't change in
// between.
pub type Rewind {
  pub readonly screen_frame: Int,        // The newest frame that had been shown.
  pub readonly changed: List<Int> = [],  // The frames left with a different checksum.
  pub readonly mended_guesses: List<MendedGuess> = [],
}
  // The frames are in order, with no repeats.
  claim every later in 0..@changed.size {
    every earlier in 0..later { @changed[earlier] < @changed[later] }
  }

pub type Contradiction =
  | unknown_player(player: Text)
  | conflicts_with_real_input(frame: Int, player: Text)
  | missing_input(frame: Int, player: Text)
  | out_of_order(frame: Int, expected: Int)
  | rewind_out_of_range(frame: Int)

pub type Timeline {
  pub readonly machine: Text,
  pub readonly players: List<Text>,
  pub readonly first_frame: FrameNumber,
  pub readonly frames: List<Frame> = [],
  // The frame that runs next. Any from here on were undone by a rewind, and await their replay.
  pub readonly next_frame: Int,
  pub readonly confirmed: Map<Slot, Confirmed> = Map(),
  guesses: Map<Slot, Text> = Map(),
  has_rewound: Bool = false,  // Since the last new frame.
  // For each frame that has been replayed since the last new frame, the run that's still on screen.
  displaced: Map<Int, Run> = Map(),
  past_rewinds: List<Rewind> = [],  // Those that a new frame has followed.
  pub readonly late_inputs: Int = 0,
}
  claim @first_frame <= @next_frame <= @first_frame + @frames.size
  claim every frame in @frames { frame.latest.inputs.size == @players.size }
  claim every frame, run in @displaced {
    @first_frame <= frame < @first_frame + @frames.size and run.inputs.size == @players.size
  }

  // Every run that's kept agrees with the record of confirmed inputs.
  claim every index, frame in @frames {
    fits_record(frame.seen, @first_frame + index, @confirmed)
      and fits_record(frame.latest, @first_frame + index, @confirmed)
  }

  claim every frame, run in @displaced { fits_record(run, frame, @confirmed) }

  // An input is late if its frame had been shown when it came.
  claim @late_inputs == @confirmed.count((slot, real) => @first_frame <= slot.0 < real.shown_end)

  // Until a rewind, the latest runs are the ones on screen.
  claim if not @has_rewound {
    @next_frame == @first_frame + @frames.size and @displaced.is_empty()
  }

  // There's at most one rewind for each frame that's shown, and they're in order.
  claim is_in_screen_order(@past_rewinds)
  claim every rewind in @past_rewinds { rewind.screen_frame < @first_frame + @frames.size - 1 }

  // A confirmed input keeps its value and its first arrival, whatever comes later.
  claim every method {
    every slot, real in old @confirmed { @confirmed.get(slot) == real }
  }

spec fn is_in_screen_order(rewinds: [Rewind]) -> Bool {
  every at in 1..rewinds.size { rewinds[at - 1].screen_frame < rewinds[at].screen_frame }
}

// Each of the run's inputs is the one that was confirmed, or a guess for one that didn't come in
// time.
spec fn fits_record(run: Run, frame: Int, confirmed: Map<Slot, Confirmed>) -> Bool {
  every player, used in run.inputs {
    match confirmed.get((frame, player)) {
      some(real) => if used.is_guess { real.shown_end > frame } else { real.value == used.value }
      none => used.is_guess
    }
  }
}

// The players are sorted, so that a position means the same player on every machine.
pub fn Timeline.new(start: events.Start) -> Timeline {
  claim result.players.is_sorted() and is_permutation(result.players, start.players)
  claim result.first_frame == start.first_frame and result.frames.is_empty()
  claim result.confirmed.is_empty() and result.guesses.is_empty()
  claim result.past_rewinds.is_empty() and not result.has_rewound

  Timeline {
    machine: start.machine,
    players: start.players.sorted(),
    first_frame: start.first_frame,
    next_frame: start.first_frame,
  }
}

// The first frame that hasn't been shown.
pub fn Timeline.shown_end(self) -> Int { @first_frame + @frames.size }

pub fn Timeline.frame(self, number: Int) -> read Frame { @frames[number - @first_frame] }

fn Timeline.is_replaying(self) -> Bool { @next_frame < @shown_end() }

// The run of this frame that the picture on the screen is built on.
spec fn Timeline.on_screen(self, frame: Int) -> Run {
  @displaced.get(frame) else @frames[frame - @first_frame].latest
}

// Every rewind, in order. One after the last new frame reaches the screen too, unless the log ends
// in its replay.
pub fn Timeline.rewinds(self) -> List<Rewind> {
  claim @past_rewinds.is_prefix_of(result) and is_in_screen_order(result)
  claim result.size == @past_rewinds.size + (if @has_rewound { 1 } else { 0 })

  // Only a replay that finished can have changed what the player saw.
  claim every rewind in result[@past_rewinds.size..] {
    if @is_replaying() {
      rewind.changed.is_empty() and rewind.mended_guesses.is_empty()
    } else {
      describes(rewind, self, self)
    }
  }

  if not @has_rewound { return @past_rewinds }
  last = if @is_replaying() {
    Rewind { screen_frame: @shown_end() - 1 }
  } else {
    @describe_rewind()
  }

  @past_rewinds + [last]
}

// The run of this frame that the player is left with when the log ends.
fn Timeline.last_on_screen(self, frame: Int) -> read Run {
  if @is_replaying() and @displaced.get(frame) is some(run) { return run }
  @frame(frame).latest
}

// How many of the late inputs matched the guess. That isn't known as one arrives, since a guess may
// be replaced before it's on screen. Each of the other guesses was mended, or is still on screen.
pub fn Timeline.right_guesses(self) -> Int {
  mended = @rewinds().sum(rewind => rewind.mended_guesses.size)
  unmended = @confirmed.count(
    (slot, real) => @first_frame <= slot.0 < @shown_end()
      and @last_on_screen(slot.0).inputs[slot.1].value != real.value
  )
  @late_inputs - mended - unmended
}

// The line is about this frame and this player.
spec fn Timeline.is_for(self, input: events.Input, slot: Slot) -> Bool {
  input.frame == slot.0 and @players.find(input.player) == slot.1
}

// The real input if it has come, and otherwise the current guess.
spec fn Timeline.is_best_input(self, used: UsedInput, slot: Slot) -> Bool {
  match @confirmed.get(slot) {
    some(real) => not used.is_guess and used.value == real.value
    none => used.is_guess and @guesses.get(slot) == used.value
  }
}

// The line can't be true, given the ones before it.
spec fn Timeline.is_contradicted_by(self, event: events.Event) -> Bool {
  match event {
    :start(_) => false
    :input(input) | :guess(input) => not @players.has(input.player)
      or any slot, real in @confirmed { @is_for(input, slot) and real.value != input.value }
    :rewind(target) => target.frame < @first_frame or target.frame > @next_frame
    :simulate(run) => run.frame != @next_frame or any player in 0..@players.size {
      not @confirmed.has((run.frame, player)) and not @guesses.has((run.frame, player))
    }
  }
}

pub fn Timeline.apply(edit self, event: events.Event) {
  claim @machine == old @machine and @players == old @players and @first_frame == old @first_frame

  // A line is refused exactly if it contradicts the log so far.
  claim fails == (old self).is_contradicted_by(event)

  // An input is confirmed by its own line and no other, with the frames shown when that came.
  claim every slot: Slot {
    if not (old @confirmed).has(slot) {
      if succeeds and event is :input(input) and @is_for(input, slot) {
        @confirmed.get(slot) is some(real)
          and real.value == input.value
          and real.shown_end == (old self).shown_end()
      } else {
        not @confirmed.has(slot)
      }
    }
  }

  // Until then, the latest guess for it holds.
  claim every slot: Slot {
    if not @confirmed.has(slot) {
      if succeeds and event is :guess(guess) and @is_for(guess, slot) {
        @guesses.get(slot) == guess.value
      } else {
        @guesses.get(slot) == (old @guesses).get(slot)
      }
    }
  }

  // Only a simulation changes a frame. It gives its own frame a result, and leaves the others
  // alone.
  claim if succeeds and event is :simulate(run) {
    @shown_end() == max((old self).shown_end(), run.frame + 1)
      and @frame(run.frame).latest.checksum == run.checksum
      and (every player, used in @frame(run.frame).latest.inputs {
        @is_best_input(used, (run.frame, player))
      })
      and every index, before in old @frames {
        @first_frame + index == run.frame or @frames[index] == before
      }
  } else {
    @frames == old @frames
  }

  // A rewind line undoes its frame and the later ones, and each stays undone until it runs again.
  claim if succeeds {
    @next_frame == match event {
      :rewind(target) => target.frame
      :simulate(run) => run.frame + 1
      :start(_) | :input(_) | :guess(_) => old @next_frame
    }
  }

  // A frame's first run is what the player saw, and no event erases it.
  claim every frame in (old self).shown_end()..@shown_end() {
    @frame(frame).seen == @frame(frame).latest
  }

  claim every index, before in old @frames { @frames[index].seen == before.seen }

  // The screen changes only with a new frame, however many replays run before that.
  claim every frame in @first_frame..@shown_end() {
    @on_screen(frame)
      == if @shown_end() == (old self).shown_end() {
        (old self).on_screen(frame)
      } else {
        @frame(frame).latest
      }
  }

  // A rewind line is remembered until the next new frame.
  claim @has_rewound
    == (@shown_end() == (old self).shown_end()
      and (old @has_rewound or (succeeds and event is :rewind(_))))

  // Then all such lines are recorded as one rewind, against that screen. No record changes
  // afterward.
  claim (old @past_rewinds).is_prefix_of(@past_rewinds)
  claim if old @has_rewound and @shown_end() > (old self).shown_end() {
    @past_rewinds.size == (old @past_rewinds).size + 1
      and describes(@past_rewinds[@past_rewinds.size - 1], old self, self)
  } else {
    @past_rewinds == old @past_rewinds
  }

  match event {
    :start(_) => panic("a start line begins a new timeline")
    :input(input) => @confirm(input)
    :guess(input) => @guess(input)
    :rewind(target) => @rewind_to(target.frame)
    :simulate(run) => @simulate(run.frame, run.checksum)
  }
}

fn Timeline.slot(self, input: events.Input) -> Slot {
  position = @players.find(input.player) else fail Contradiction.unknown_player(input.player)
  if @confirmed.get((input.frame, position)) is some(real) and real.value != input.value {
    fail Contradiction.conflicts_with_real_input(input.frame, input.player)
  }

  (input.frame, position)
}

// Networks send an input several times, so a repeat is allowed, and the first arrival counts.
fn Timeline.confirm(edit self, input: events.Input) {
  slot = @slot(input)
  if @confirmed.has(slot) { return }
  shown_end = @shown_end()
  @confirmed[slot] = Confirmed { value: input.value, shown_end }
  _ = @guesses.swap_remove(slot)
  if @first_frame <= input.frame < shown_end { @late_inputs += 1 }
}

// A guess holds for every later run of its frame, until a new guess or the real input comes.
fn Timeline.guess(edit self, input: events.Input) {
  slot = @slot(input)
  if not @confirmed.has(slot) { @guesses[slot] = input.value }
}

fn Timeline.rewind_to(edit self, frame: FrameNumber) {
  if not (@first_frame <= frame <= @next_frame) { fail Contradiction.rewind_out_of_range(frame) }
  @has_rewound = true
  @next_frame = frame
}

fn Timeline.input_for(self, frame: Int, position: Int) -> UsedInput {
  if @confirmed.get((frame, position)) is some(real) {
    return UsedInput { value: real.value, is_guess: false }
  }

  value =
    @guesses.get((frame, position)) else fail Contradiction.missing_input(frame, @players[position])
  UsedInput { value, is_guess: true }
}

fn Timeline.inputs_for(self, frame: Int) -> List<UsedInput> {
  claim fails == any player in 0..@players.size {
    not @confirmed.has((frame, player)) and not @guesses.has((frame, player))
  }

  claim if succeeds {
    result.size == @players.size
      and every player, used in result { @is_best_input(used, (frame, player)) }
  }

  var inputs = List<UsedInput>()
  for position in 0..@players.size { inputs.push(@input_for(frame, position)) }
  inputs
}

// The rewind's record holds exactly the differences between the screen `before` and the latest runs
// `after`.
spec fn describes(rewind: Rewind, before: Timeline, after: Timeline) -> Bool {
  rewind.screen_frame == before.shown_end() - 1
    and (every frame: Int {
      rewind.changed.has(frame) == is_changed(before, after, frame)
    })
    and (every mended in rewind.mended_guesses { describes_guess(before, after, mended) })
    and every frame in before.first_frame..before.shown_end() {
      every player in 0..before.players.size {
        if is_mended(before, after, frame, player) {
          any mended in rewind.mended_guesses { mended.frame == frame and mended.player == player }
        }
      }
    }
}

spec fn is_changed(before: Timeline, after: Timeline, frame: Int) -> Bool {
  before.first_frame <= frame < before.shown_end()
    and after.frames.get(frame - after.first_frame) is some(now)
    and before.on_screen(frame).checksum != now.latest.checksum
}

// The frame was on screen with a wrong guess for this player. The real input has now come, and the
// frame has last run with its value, whether or not that was still a guess then.
spec fn is_mended(before: Timeline, after: Timeline, frame: Int, player: Int) -> Bool {
  before.first_frame <= frame < before.shown_end()
    and before.on_screen(frame).inputs.get(player) is some(on_screen)
    and after.frames.get(frame - after.first_frame) is some(now)
    and now.latest.inputs.get(player) is some(used)
    and after.confirmed.get((frame, player)) is some(real)
    and on_screen.is_guess
    and on_screen.value != real.value
    and used.value == real.value
}

// The record quotes the guess that was on screen, the input that was confirmed, and its delay.
spec fn describes_guess(before: Timeline, after: Timeline, mended: MendedGuess) -> Bool {
  is_mended(before, after, mended.frame, mended.player)
    and mended.guess == before.on_screen(mended.frame).inputs[mended.player].value
    and after.confirmed.get((mended.frame, mended.player)) is some(real)
    and mended.real == real.value
    and mended.frames_late == real.shown_end - mended.frame
}

// The late inputs whose values the frame's latest run used, in place of other guesses in
// `on_screen`. That run may have guessed a value before it came, since a game needn't replay a
// right guess.
fn Timeline.mended_guesses(self, frame: Int, on_screen: Run) -> List<MendedGuess> {
  proved require @first_frame <= frame < @shown_end() and on_screen == @on_screen(frame)
  claim every mended in result {
    mended.frame == frame and describes_guess(self, self, mended)
  }

  claim every player in 0..@players.size {
    if is_mended(self, self, frame, player) {
      any mended in result { mended.player == player }
    }
  }

  var found = List<MendedGuess>()
  for player, used in @frame(frame).latest.inputs {
    guess = on_screen.inputs[player].value
    real = @confirmed.get((frame, player)) else continue
    if guess != real.value and used.value == real.value {
      frames_late = real.shown_end - frame
      found.push(MendedGuess { frame, player, guess, real: real.value, frames_late })
    }
  }

  found
}

fn Timeline.describe_rewind(self) -> Rewind {
  claim describes(result, self, self)

  var changed = List<Int>(), mended_guesses = List<MendedGuess>()
  replayed = @displaced.keys().sorted()
  prove every frame: Int { replayed.has(frame) == @displaced.has(frame) }
  prove every later in 0..replayed.size {
    every earlier in 0..later { replayed[earlier] < replayed[later] }
  }

  for at, frame in replayed {
    invariant every done: Int {
      changed.has(done) == (replayed[..at].has(done) and is_changed(self, self, done))
    }

    invariant every done in replayed[..at] {
      every player in 0..@players.size {
        if is_mended(self, self, done, player) {
          any mended in mended_guesses { mended.frame == done and mended.player == player }
        }
      }
    }

    on_screen = @displaced[frame]
    if on_screen.checksum != @frame(frame).latest.checksum { changed.push(frame) }
    mended_guesses.append(@mended_guesses(frame, on_screen))
  }

  Rewind { screen_frame: @shown_end() - 1, changed, mended_guesses }
}

fn Timeline.simulate(edit self, frame: FrameNumber, checksum: Str) {
  if frame != @next_frame { fail Contradiction.out_of_order(frame, @next_frame) }
  run = Run { inputs: @inputs_for(frame), checksum }

  if frame == @shown_end() {
    if @has_rewound {
      @past_rewinds.push(@describe_rewind())
      @displaced.clear()
      @has_rewound = false
    }

    @frames.push(Frame { seen: run, latest: run, run_count: 1 })
  } else {
    edit replayed = @frames[frame - @first_frame]
    replayed.run_count += 1
    previous = replace(edit replayed.latest, run)
    if not @displaced.has(frame) { @displaced[frame] = previous }
  }

  @next_frame += 1
}
