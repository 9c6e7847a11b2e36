// Plays matches in a small rollback engine, where the truth is known, and checks the verdicts.
import random
import ./corrections
import ./events { Event }
import ./settling { Settled }
import ./timeline { Timeline }
import ./verdicts

const players: List<events.Word> = ["ann", "bob", "cat"]
const frame_count = 30
const max_delay = 6

// What each player really pressed, by player and then by frame.
type Presses = List<List<Int>>

fn random_presses(edit rng: random.Rng) -> Presses {
  var presses: Presses = [[], [], []]
  for edit buttons in presses {
    for _ in 0..frame_count {
      buttons.push(if rng.below(4) == 0 { rng.below(3) } else { buttons.last() else 0 })
    }
  }

  presses
}

// The state before each frame, and the buttons that each frame ran with.
data Screen { states: List<Int> = [1], used: Map<(Int, Int), Int> = Map() }

// The engine redrew its screen, and the past had changed.
data Jump { before: Screen, after: Screen, known: Map<(Int, Int), Int>, lines_logged: Int }

type Engine {
  bug_frame: Int?,  // The frame that this machine works out wrongly.
  last_line: Int?,  // The length that its log will be cut to.
  known: Map<(Int, Int), Int> = Map(),
  used: Map<(Int, Int), Int> = Map(),
  states: List<Int> = [1],  // The state before each frame.
  log: List<Event> = [],
  screen: Screen = Screen {},
  jumps: List<Jump> = [],
}

fn input(frame: Int, player: Int, button: Int) -> events.Input {
  events.Input { frame, player: players[player], value: "{button}" }
}

// Guesses that a player still holds the button of the frame before.
fn Engine.run_frame(edit self) {
  frame = @states.size - 1
  var state = @states[frame]
  for player in 0..players.size {
    button = @known.get((frame, player)) else (@used.get((frame - 1, player)) else 0)
    if not @known.has((frame, player)) { @record(:guess(input(frame, player, button))) }
    @used[(frame, player)] = button
    state = (state * 31 + button) % 1_000_000_007
  }

  if @bug_frame == frame { state += 1 }
  @states.push(state)
  @record(:simulate(events.Simulate { frame, checksum: "{state}" }))
}

// The engine draws each new frame, and once more as its log ends, unless it's replaying then.
fn Engine.record(edit self, take event: Event) {
  @log.push(event)
  has_new_frame = @states.size > @screen.states.size
  if has_new_frame or (@last_line == @log.size and not @is_replaying()) { @draw() }
}

fn Engine.is_replaying(self) -> Bool { @states.size < @screen.states.size }

fn Engine.draw(edit self) {
  after = Screen { states: @states, used: @used }
  if @states[..@screen.states.size] != @screen.states {
    @jumps.push(Jump { before: @screen, after, known: @known, lines_logged: @log.size })
  }

  @screen = after
}

// Rewinds to the first wrong guess, if there is one, and replays at most this many frames.
fn Engine.repair(edit self, max_frames: Int = frame_count) {
  wrong = @known.filter_map((slot, real) => if (@used.get(slot) else real) != real {
    slot.0
  } else {
    none
  })

  if wrong.min() is some(frame) and frame < @states.size - 1 {
    @states.truncate(frame + 1)
    @record(:rewind(events.RewindTo { frame }))
  }

  for _ in 0..max_frames {
    if @is_replaying() { @run_frame() }
  }
}

// Inputs come late and out of order, and the engine sometimes puts a rewind off for a tick or two.
// At other times it starts a replay at once, which the next input may interrupt.
fn play(
  presses: Presses,
  local: Int,
  bug_frame: Int?,
  edit rng: random.Rng,
  last_line: Int? = none,
) -> Engine {
  var arrivals = List.filled(frame_count + max_delay, List<(Int, Int)>())
  for frame in 0..frame_count {
    for player in 0..players.size {
      delay = if player == local { 0 } else { rng.below(max_delay) }
      arrivals[frame + delay].push((frame, player))
    }
  }

  var engine = Engine { bug_frame, last_line }
  for tick, slots in arrivals {
    for (frame, player) in slots {
      engine.known[(frame, player)] = presses[player][frame]
      engine.record(:input(input(frame, player, presses[player][frame])))
      if rng.below(4) == 0 { engine.repair(max_frames: rng.below(4)) }
    }

    if engine.is_replaying() or tick % 3 == 0 or rng.below(2) == 0 { engine.repair() }
    if tick < frame_count { engine.run_frame() }
  }

  engine.repair()
  engine
}

fn rebuild(machine: Str, log: [Event]) -> Timeline {
  var rebuilt = Timeline(events.Start { machine, players })
  for event in log { rebuilt.apply(event) }
  rebuilt
}

// Cat's machine has the bug, if there is one.
fn play_match(seed: u64, bug_frame: Int?, cuts_logs: Bool) -> List<Settled> {
  var rng = random.new(seed), machines = List<Settled>()
  presses = random_presses(edit rng)
  for local, name in players {
    log = play(presses, local, if name == "cat" { bug_frame } else { none }, edit rng).log
    kept = if cuts_logs { rng.below(log.size) } else { log.size }
    machines.push(settling.settle(rebuild(name, log[..kept]), 2))
  }

  machines
}

test "a sound game agrees on every frame" (seed: u64) {
  expect verdicts.compare(play_match(seed, none, false), tail: 0)
    == :agreed(List.filled_by(frame_count, i => i))
}

test "a sound game never diverges, wherever its logs are cut" (seed: u64) {
  expect verdicts.compare(play_match(seed, none, true), tail: 0) is not :diverged(_)
}

test "a planted bug is found at its frame" (seed: u64, position: u8) {
  bug_frame = Int(position) % frame_count
  :diverged(found) =
    verdicts.compare(play_match(seed, bug_frame, false), tail: 0) else panic("it was missed")
  expect found.frame == bug_frame
  expect found.hint == if bug_frame == 0 { :unknown_past } else { :simulation }
}

test "in a sound game, every correction is blamed on other players' real presses" (seed: u64) {
  var rng = random.new(seed)
  presses = random_presses(edit rng)
  for local, machine in play_match(seed, none, false) {
    for correction in corrections.visible_corrections(machine.timeline.rewinds()) {
      expect not correction.blamed.is_empty()
      for mended in correction.blamed {
        expect mended.player != local and 1 <= mended.frames_late < max_delay
        expect mended.real == "{presses[mended.player][mended.frame]}"
          and mended.guess != mended.real
      }
    }
  }
}

test "the corrections are the jumps that the engine drew, wherever its log ends" (seed: u64) {
  var rng = random.new(seed)
  presses = random_presses(edit rng)
  var rehearsal = copy rng
  size = play(presses, 0, none, edit rehearsal).log.size
  kept = each(size, rehearsal.below(size))
  engine = play(presses, 0, none, edit rng, last_line: kept)
  found = corrections.visible_corrections(rebuild("ann", engine.log[..kept]).rewinds())
  expect found.size == engine.jumps.count(jump => jump.lines_logged <= kept)
  for at, correction in found {
    Jump { before, after, known, .. } = engine.jumps[at]
    shown = List.filled_by(before.states.size - 1, frame => frame)
    expect correction.screen_frame == shown.last()
    expect correction.changed
      == shown.filter(frame => before.states[frame + 1] != after.states[frame + 1])
    for mended in correction.blamed {
      slot = (mended.frame, mended.player)
      expect (mended.guess, mended.real) == ("{before.used[slot]}", "{after.used[slot]}")
    }

    // Every guess that the jump mended, in a frame that changed, is blamed.
    slots = before.used.filter_map((slot, guess) => {
      is_mended = known.get(slot) is some(real) and real != guess and after.used[slot] == real
      if is_mended and correction.changed.has(slot.0) { slot } else { none }
    })

    expect correction.blamed.map(mended => (mended.frame, mended.player)) == slots.sorted()
  }
}
