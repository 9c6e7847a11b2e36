// Checks the analysis against a slow model that answers each question by searching the whole log.
// The logs are valid but senseless, so that they reach orders of events that no sound engine would.
import json
import random
import ./corrections
import ./coverage
import ./events { Event }
import ./hints
import ./lateness { Lateness }
import ./logs { BadLine, LogFile }
import ./settling { Settled }
import ./summary
import ./timeline { Timeline }
import ./verdicts

const players: List<events.Word> = ["ann", "bob"]

data Log { first_frame: Int, lines: List<Event> }

fn Log.before(self, at: Int) -> Log { Log { first_frame: @first_frame, lines: @lines[..at] } }

// The positions of the lines that ran this frame.
fn Log.runs(self, frame: Int) -> List<Int> {
  List
    .filled_by(@lines.size, at => at)
    .filter(at => @lines[at] is :simulate(run) and run.frame == frame)
}

fn Log.shown_end(self) -> Int {
  var frame = @first_frame
  while not @runs(frame).is_empty() { frame += 1 }
  frame
}

fn Log.next_frame(self) -> Int {
  for _, line in reverse @lines {
    if line is :simulate(run) { return run.frame + 1 }
    if line is :rewind(rewind) { return rewind.frame }
  }

  @first_frame
}

fn Log.arrival(self, frame: Int, player: Str) -> Int? {
  @lines.find_where(line => line is :input(real) and real.frame == frame and real.player == player)
}

// The real input if it has come, and otherwise the latest guess.
fn Log.best_input(self, frame: Int, player: Str) -> Text? {
  if @arrival(frame, player) is some(at) and @lines[at] is :input(real) { return real.value }
  for _, line in reverse @lines {
    if line is :guess(guess) and guess.frame == frame and guess.player == player {
      return guess.value
    }
  }

  none
}

fn Log.last_run(self, frame: Int) -> Int { @runs(frame).last() else panic("it never ran") }

fn Log.checksum_at(self, at: Int) -> Text {
  :simulate(run) = @lines[at] else panic("not a run")
  run.checksum
}

fn Log.last_used(self, frame: Int, player: Str) -> Text? {
  @before(@last_run(frame)).best_input(frame, player)
}

// The real input has come, and the frame last ran with its value.
fn Log.ran_right(self, frame: Int, player: Str) -> Bool {
  @arrival(frame, player) is not none and @last_used(frame, player) == @best_input(frame, player)
}

fn Log.is_settled(self, frame: Int, grace: Int) -> Bool {
  if not (@first_frame <= frame < @next_frame()) { return false }
  for earlier in @first_frame..=frame {
    for player in players {
      arrival = @arrival(earlier, player) else return false
      is_overdue = @shown_end() - @before(arrival).shown_end() > grace
      if @last_used(earlier, player) != @best_input(earlier, player) and not is_overdue {
        return false
      }
    }
  }

  true
}

// The model's own record of a visible correction.
data Correction { screen_frame: Int, changed: List<Int>, blamed: List<LateInput> }
data LateInput { frame: Int, player: Int }

fn Log.is_replaying(self) -> Bool { @next_frame() < @shown_end() }

// Compares the match as it stood before a rewind with how it stands now, ignoring all in between.
fn Log.correction_since(self, shown: Log) -> Correction? {
  var changed = List<Int>(), mended = List<LateInput>()
  for frame in @first_frame..shown.shown_end() {
    if shown.checksum_at(shown.last_run(frame)) != @checksum_at(@last_run(frame)) {
      changed.push(frame)
    }

    for position, player in players {
      if @ran_right(frame, player) and shown.last_used(frame, player) != @last_used(frame, player) {
        mended.push(LateInput { frame, player: position })
      }
    }
  }

  blamed = mended.filter(
    input => changed.has(input.frame)
      or (changed.first_where(later => later > input.frame) is some(next)
        and mended.all(other => other.frame != next))
  )
  if changed.is_empty() { return none }
  Correction { screen_frame: shown.shown_end() - 1, changed, blamed }
}

// The log as it was after each new frame, and at its end unless a replay was under way.
fn Log.screens(self) -> List<Log> {
  var screens = List<Log>()
  for frame in @first_frame..@shown_end() { screens.push(@before(@runs(frame)[0] + 1)) }
  if not @is_replaying() { screens.push(self) }
  screens
}

// All the rewinds that follow the same new frame are one.
fn Log.rewind_count(self) -> Int {
  rewinds = List.filled_by(@lines.size, at => at).filter(at => @lines[at] is :rewind(_))
  Set.of(rewinds.map(at => @before(at).shown_end())).size
}

fn Log.visible_corrections(self) -> List<Correction> {
  screens = @screens()
  var found = List<Correction>()
  for at in 1..screens.size {
    if screens[at].correction_since(screens[at - 1]) is some(correction) { found.push(correction) }
  }

  found
}

// For each input that came after its frame was shown, whether the last guess on screen matched it.
fn Log.late_inputs(self) -> List<Bool> {
  screens = @screens()
  var matches = List<Bool>()
  for frame in @first_frame..@shown_end() {
    for player in players {
      if @arrival(frame, player) is none { continue }
      guessing = screens.last_where(
        past => frame < past.shown_end() and not past.ran_right(frame, player)
      ) else continue
      matches.push(guessing.last_used(frame, player) == @best_input(frame, player))
    }
  }

  matches
}

fn Log.accepts(self, line: Event) -> Bool {
  match line {
    :start(_) => false
    :input(input) | :guess(input) => players.has(input.player)
      and (@arrival(input.frame, input.player) is none
        or @best_input(input.frame, input.player) == input.value)
    :rewind(rewind) => @first_frame <= rewind.frame <= @next_frame()
    :simulate(run) => run.frame == @next_frame()
      and players.all(player => @best_input(run.frame, player) is not none)
  }
}

// Runs the frame, and guesses this value for any player who has no input or guess yet.
fn Log.run_frame(edit self, frame: Int, value: Str, edit rng: random.Rng) {
  for player in players {
    if @best_input(frame, player) is none {
      @lines.push(:guess(events.Input { frame, player, value }))
    }
  }

  checksum = if rng.below(4) == 0 { "odd" } else { "usual" }
  @lines.push(:simulate(events.Simulate { frame, checksum }))
}

const usual_max_steps = 60

// Every frame that a random log of the usual length could show. It begins at frame 0 or 1, and each
// step runs at most one frame.
const all_frames: List<Int> = List.filled_by(1 + usual_max_steps, frame => frame)

fn random_log(edit rng: random.Rng, max_steps: Int = usual_max_steps) -> Log {
  var log = Log { first_frame: rng.below(2), lines: [] }
  for _ in 0..rng.below(max_steps) {
    next = log.next_frame()
    frame = rng.below(next + 2)
    player = players[rng.below(2)]
    value = "{rng.below(2)}"

    // Once an input has come, a line about it may only repeat it.
    real = if log.arrival(frame, player) is none { none } else { log.best_input(frame, player) }
    input = events.Input { frame, player, value: real else value }
    match rng.below(10) {
      0 => log.lines.push(:rewind(events.RewindTo {
        frame: max(log.first_frame, next - rng.below(4)),
      }))
      1 => log.lines.push(:guess(input))
      2..=6 => log.lines.push(:input(input))
      else => log.run_frame(next, value, edit rng)
    }
  }

  log
}

// A game that seldom moves on. It keeps revising its guesses for the last two frames, and
// replaying.
fn stalled_log(edit rng: random.Rng) -> Log {
  var log = Log { first_frame: 0, lines: [] }
  for _ in 0..rng.below(40) {
    end = log.shown_end()
    frame = max(end - 1 - rng.below(2), 0)
    input = events.Input { frame, player: players[rng.below(2)], value: "{rng.below(3)}" }
    step = rng.below(8)
    if step < 4 {
      line: Event = if step == 0 { :input(input) } else { :guess(input) }
      if log.accepts(line) { log.lines.push(line) }
      continue
    }

    if step < 7 { log.lines.push(:rewind(events.RewindTo { frame })) }
    for next in log.next_frame()..if step < 7 { end } else { end + 1 } {
      log.run_frame(next, input.value, edit rng)
    }
  }

  // It may end in a replay.
  log.before(max(log.lines.size - rng.below(2), 0))
}

fn Log.analyze(self, grace: Int) -> Settled {
  var rebuilt = Timeline(events.Start { machine: "any", players, first_frame: @first_frame })
  for line in @lines { rebuilt.apply(line) }
  settling.settle(rebuilt, grace)
}

test "one machine's frames and corrections match the model" (seed: u64) {
  var rng = random.new(seed)
  log = if each(true, false) { random_log(edit rng) } else { stalled_log(edit rng) }
  grace = rng.below(3)
  machine = log.analyze(grace)

  expect machine.timeline.shown_end() == log.shown_end()
  for number in log.first_frame..log.shown_end() {
    frame = machine.timeline.frame(number)
    runs = log.runs(number)
    expect frame.run_count == runs.size
    expect machine.has(number) == log.is_settled(number, grace)
    for (run, at) in [(frame.seen, runs[0]), (frame.latest, log.last_run(number))] {
      expect run.checksum == log.checksum_at(at)
      for position, player in players {
        expect run.inputs[position].value == log.before(at).best_input(number, player)
        expect run.inputs[position].is_guess == (log.before(at).arrival(number, player) is none)
      }
    }
  }

  visible = corrections.visible_corrections(machine.timeline.rewinds()).map(found => Correction {
    screen_frame: found.screen_frame,
    changed: found.changed,
    blamed: found.blamed.map(mended => LateInput { frame: mended.frame, player: mended.player }),
  })

  expect visible == log.visible_corrections()
  expect machine.timeline.rewinds().size == log.rewind_count()

  late = log.late_inputs()
  expect machine.timeline.late_inputs == late.size
  expect machine.timeline.right_guesses() == late.count(is_match => is_match)
}

// The log with a replay put in at this line, if one from this frame would repeat the same input
// values. It repeats the checksums too.
fn Log.with_repeat(self, at: Int, from: Int) -> Log? {
  past = @before(at)
  var replay: List<Event> = [:rewind(events.RewindTo { frame: from })]
  for frame in from..past.next_frame() {
    if players.any(name => past.best_input(frame, name) != past.last_used(frame, name)) {
      return none
    }

    replay.push(@lines[past.last_run(frame)])
  }

  Log { first_frame: @first_frame, lines: past.lines + replay + @lines[at..] }
}

test "a replay that repeats itself changes no blame, and no count of matches" (seed: u64) {
  var rng = random.new(seed)
  log = if each(true, false) { random_log(edit rng) } else { stalled_log(edit rng) }
  plain = log.analyze(0).timeline
  for at in 0..=log.lines.size {
    from = max(log.first_frame, log.before(at).next_frame() - 1 - rng.below(3))
    longer = log.with_repeat(at, from) else continue
    repeated = longer.analyze(0).timeline
    expect corrections.visible_corrections(repeated.rewinds())
      == corrections.visible_corrections(plain.rewinds())
    expect repeated.right_guesses() == plain.right_guesses()
  }
}

// The least lateness that at least this many in 100 of the delays are within.
fn least_within(delays: [Int], percent: Int) -> Int {
  var limit = 0
  while 100 * delays.count(delay => delay <= limit) < percent * delays.size { limit += 1 }
  limit
}

fn Log.lateness(self, player: Int) -> Lateness? {
  var delays = List<Int>()
  for frame in @first_frame..@shown_end() {
    arrival = @arrival(frame, players[player]) else continue
    if @runs(frame)[0] < arrival { delays.push(@before(arrival).shown_end() - frame) }
  }

  Lateness {
    player,
    inputs: delays.size,
    blamed: @visible_corrections()
      .sum(found => found.blamed.count(input => input.player == player)),
    median: least_within(delays, 50),
    p95: least_within(delays, 95),
    worst: try delays.max(),
  }
}

test "each player's lateness matches the model" (seed: u64) {
  var rng = random.new(seed)
  log = random_log(edit rng)
  rebuilt = log.analyze(0).timeline
  expect lateness.by_player(rebuilt, corrections.visible_corrections(rebuilt.rewinds()))
    == [0, 1].filter_map(player => log.lateness(player))
}

// How many different checksums these machines settled the frame with.
fn checksum_count(logs: [Log], frame: Int) -> Int {
  settled = logs.filter(log => log.is_settled(frame, 0))
  Set.of(settled.map(log => log.checksum_at(log.last_run(frame)))).size
}

fn has_mixed_inputs(logs: [Log], frame: Int) -> Bool {
  settled = logs.filter(log => log.is_settled(frame, 0))
  Set.of(settled.map(log => players.filter_map(player => log.last_used(frame, player)))).size >= 2
}

fn is_missed_alone(logs: [Log], frame: Int) -> Bool {
  [only] = logs.filter(log => log.is_settled(frame, 0)) else return false
  not players.all(player => only.ran_right(frame, player))
}

test "the verdict matches the model" (seed: u64) {
  var rng = random.new(seed), logs = List<Log>()
  for _ in 0..2 + rng.below(3) { logs.push(random_log(edit rng)) }
  compared = all_frames.filter(frame => logs.count(log => log.is_settled(frame, 0)) >= 2)
  disputed = all_frames.filter(frame => checksum_count(logs, frame) >= 2)
  in_match = all_frames.count(
    frame => not compared.has(frame) and logs.count(log => not log.runs(frame).is_empty()) >= 2
  )
  on_machines = logs.map(
    log => all_frames.count(
      frame => not log.runs(frame).is_empty()
        and logs.count(other => not other.runs(frame).is_empty()) >= 2
        and not (log.is_settled(frame, 0) and compared.has(frame))
    )
  )
  tail = each(rng.below(2 * in_match + 1), in_match)

  machines = logs.map(log => log.analyze(0))
  match verdicts.compare(machines, tail) {
    :nothing_compared => { expect compared.is_empty() }
    :agreed(frames) => {
      expect frames == compared and not frames.is_empty() and disputed.is_empty()
      expect in_match <= tail and on_machines.all(count => count <= tail)
    }
    :too_little_compared(frames, :on_machine(at, count)) => {
      expect frames == compared and not frames.is_empty() and disputed.is_empty()
      expect in_match <= tail and count > tail
      expect count == on_machines.max() and at == on_machines.find(count)
    }
    :too_little_compared(frames, :in_match(count)) => {
      expect frames == compared and not frames.is_empty() and disputed.is_empty()
      expect count == in_match and count > tail
    }
    :diverged(found) => {
      expect found.frame == disputed.first()

      parties = logs.filter(log => log.is_settled(found.frame, 0))
      shared = all_frames.filter(frame => parties.all(log => log.is_settled(frame, 0)))
      later = shared.filter(frame => frame > found.frame)
      expect found.last_agreed == shared.filter(frame => frame < found.frame).max()
      expect found.later_compared == later.size
      expect found.later_agreed == later.count(frame => checksum_count(parties, frame) == 1)

      mismatch =
        all_frames.last_where(frame => frame <= found.frame and has_mixed_inputs(parties, frame))
      missed =
        all_frames.last_where(frame => frame < found.frame and is_missed_alone(parties, frame))
      expect hints.last_missed_rewind(machines, found.frame) == missed
      expect match found.hint {
        :different_inputs(frame, _) => frame == mismatch
        :missed_rewind(frame, _, _) => mismatch is none and frame == missed
        :unknown_past => mismatch is none and missed is none and found.last_agreed is none
        :simulation => mismatch is none and missed is none and found.last_agreed is not none
      }
    }
  }
}

test "each machine's compared frames match the model" (seed: u64) {
  var rng = random.new(seed), logs = List<Log>()
  for _ in 0..1 + rng.below(4) { logs.push(random_log(edit rng)) }
  counts = coverage.compared_counts(logs.map(log => log.analyze(0)))
  for at, log in logs {
    others = logs[..at] + logs[at + 1..]
    expect counts[at] == all_frames.count(
      frame => log.is_settled(frame, 0) and others.any(other => other.is_settled(frame, 0))
    )
  }
}

fn blamed_names(correction: Correction) -> List<Text> {
  [0, 1]
    .filter(player => correction.blamed.any(input => input.player == player))
    .map(player => Text(players[player]))
}

fn cause_lines(found: [Correction]) -> List<Text> {
  blames = found.map(correction => blamed_names(correction))
  ann = (blames.count(names => names == ["ann"]), "from ann alone")
  bob = (blames.count(names => names == ["bob"]), "from bob alone")
  several = (blames.count(names => names.size >= 2), "from several players")
  nobody = (blames.count(names => names.is_empty()), "that no late input explains")
  rows = if bob.0 > ann.0 { [bob, ann, several, nobody] } else { [ann, bob, several, nobody] }
  rows.filter(((count, _)) => count > 0).map(((count, cause)) => "{count} {cause}")
}

fn deepest(burst: [Correction]) -> Correction {
  burst.first_where(one => burst.all(other => other.changed.size <= one.changed.size))
    else panic("it's empty")
}

// Picks the worst of the bursts that are left, `top` times.
fn burst_lines(found: [Correction], gap: Int, top: Int) -> List<Text> {
  var left = List<List<Correction>>()
  for at, correction in found {
    if at == 0 or correction.screen_frame - found[at - 1].screen_frame > gap { left.push([]) }
    left[left.size - 1].push(correction)
  }

  var lines: List<Text> = [left.size.with_noun("burst")]
  for _ in 0..min(top, left.size) {
    ranks = left.map(burst => (deepest(burst).changed.size, burst.size))
    burst = left.remove(
      ranks.find_where(rank => ranks.all(other => other <= rank)) else panic("none is left")
    )
    (first, last) = (burst[0].screen_frame, burst[burst.size - 1].screen_frame)
    worst = deepest(burst)
    during = if first == last { "frame {first}" } else { "frames {first}-{last}" }
    names = blamed_names(worst).join(", ")
    blame = if names == "" { "unexplained" } else { "blamed on {names}" }
    lines.push(
      "Burst of {burst.size.with_noun("correction")} at {during}, "
        + "worst at frame {worst.screen_frame}: {worst.changed.size.with_noun("frame")} changed, {blame}"
    )
  }

  lines
}

test "a summary's causes and bursts match the model, whatever the gap and the top" (seed: u64) {
  var rng = random.new(seed), logs = List<Log>()
  for _ in 0..1 + rng.below(3) { logs.push(random_log(edit rng, max_steps: 150)) }
  (gap, top) = (rng.below(4), rng.below(5))
  machines = logs.map(log => log.analyze(0))
  page = summary.render(verdicts.compare(machines, 0), machines, gap, top)
  parts = page.split_text("\n\n").map(part => part.lines().map(line => Text(line.trim())))

  found = logs.map(log => log.visible_corrections())
  all = found.flat_map(own => own)
  expect parts.size == 2 + logs.size
  expect parts[1] == ["All machines: {all.size.with_noun("correction")}"] + cause_lines(all)
  for at, log in logs {
    lines = parts[2 + at]
    if log.shown_end() == log.first_frame {
      expect lines.size == 1
      continue
    }

    rewinds = lines.find_where(line => line.ends_with("what was shown")) else panic("no rewinds")
    compared = lines.find_where(line => line.contains("compared with")) else panic("no frames")
    expect lines[rewinds + 1..compared] == cause_lines(found[at])
    expect lines[compared + 1..].filter(line => not line.contains("frames late"))
      == burst_lines(found[at], gap, top)
  }
}

test "a line is refused, with its number, exactly if the model refuses it" (seed: u64) {
  var rng = random.new(seed), file = LogFile([])
  log = random_log(edit rng)
  start = events.Start { machine: "any", players, first_frame: log.first_frame }
  for line in [Event.start(start)] + log.lines { file.add_line(json.encode(line)) }

  frame = rng.below(log.next_frame() + 2)
  input = events.Input { frame, player: (players + ["cat"])[rng.below(3)], value: "0" }
  last: Event = match rng.below(4) {
    0 => :input(input)
    1 => :guess(input)
    2 => :rewind(events.RewindTo { frame })
    else => :simulate(events.Simulate { frame, checksum: "any" })
  }

  refused_line: Int? = {
    file.add_line(json.encode(last))
    none
  } catch BadLine(bad) {
    bad.number
  }

  expect refused_line == if log.accepts(last) { none } else { log.lines.size + 2 }
}
