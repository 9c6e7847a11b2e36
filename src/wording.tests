import random
import ./shorthand { on_guesses, on_time, rebuild, settled, steady }

fn verdict_text(machines: [Settled]) -> Text {
  verdict_lines(verdicts.compare(machines, tail: 0), machines).join("\n")
}

test "a divergence quotes only what stood, on the machines that settled it" {
  corrected = "{on_guesses(0, "xx")} input 0 ann L; input 0 bob R; rewind 0; simulate 0 a0;"
  machines = [
    settled(corrected + on_time("a1 a2 a3", from: 1), "ann"),
    steady("a0 b1 a2 b3", "bob"),
    settled(on_guesses(0, "c0") + on_time("c1", from: 1), "cat"),
  ]
  expected = """
    Diverged at frame 1.
      Checksum a1 on ann
      Checksum b1 on bob
      They last agreed on frame 0.
      They agree on 1 of 2 later settled frames.
      They ran frame 0 with different inputs:
        On ann, bob's was confirmed as "R"
        On bob, bob's was confirmed as "N"
    """
  expect verdict_text(machines) == expected
}

test "a divergence doesn't seem to heal when the odd machine leaves" {
  machines = [steady("a b c d", "ann"), steady("a b c d", "bob"), steady("a x", "cat")]
  expect not verdict_text(machines).contains("They agree on")
}

test "a machine that joined with a wrong state isn't said to have agreed before" {
  machines = [steady("a b c", "ann"), steady("a b c", "bob"), steady("x", "cat", first_frame: 2)]
  expect not verdict_text(machines).contains("They last agreed")
}

test "a divergence isn't put down to the inputs of a machine that had left" {
  left = settled("input 0 ann L; input 0 bob U; simulate 0 a", "cat")
  machines = [steady("a b c", "ann"), steady("a b x", "bob"), left]
  expect verdict_text(machines).ends_with("so suspect the simulation.")
}

test "the simulation isn't blamed for a rewind that was missed before the other machine joined" {
  log = "{on_guesses(0, "x")} input 0 ann L; input 0 bob N;" + on_time("x ".repeat(19), from: 1)
  machines = [settled(log, "ann"), steady("a", "bob", first_frame: 15)]
  expected = """
      Their inputs match on every frame compared up to here, but ann missed a rewind of frame 0:
        On ann, ann's was guessed as "N", and never replayed after "L" arrived
    """
  expect verdict_text(machines).ends_with(expected)
}

// A machine that joins at any of the first frames, and stays for a few, with any inputs and
// checksums.
fn passer_by(name: Str, edit rng: random.Rng) -> Settled {
  first_frame = rng.below(3)
  var log = ""
  for frame in first_frame..first_frame + rng.below(6) {
    log.add("input {frame} ann L; input {frame} bob {if rng.below(5) == 0 { "U" } else { "N" }};")
    log.add("simulate {frame} {if rng.below(5) == 0 { "odd" } else { "usual" }};")
  }

  settled(log, name, first_frame)
}

test "a divergence reads the same without the machines that didn't settle its frame" (seed: u64) {
  var rng = random.new(seed), machines = List<Settled>()
  for name in ["ann", "bob", "cat", "dan"] { machines.push(passer_by(name, edit rng)) }
  :diverged(found) = verdicts.compare(machines, tail: 0) else return
  expect verdict_text(machines) == verdict_text(machines.filter(other => other.has(found.frame)))
}

test "the simulation is suspected exactly if the same state and inputs gave different results" (
  seed: u64,
) {
  var rng = random.new(seed)
  ann = passer_by("ann", edit rng)
  bob = passer_by("bob", edit rng)
  :diverged(found) = verdicts.compare([ann, bob], tail: 0) else return
  shared = List
    .filled_by(found.frame + 1, frame => frame)
    .filter(frame => ann.has(frame) and bob.has(frame))
  began_alike = shared.has(found.frame - 1)
  ran_alike = shared.all(frame => ann.final_run(frame).inputs == bob.final_run(frame).inputs)
  expect verdict_text([ann, bob]).contains("suspect the simulation") == (began_alike and ran_alike)
}

// A machine that ran these frames, and never replayed its wrong guesses, each a frame and a player.
data Careless { name: Text, first: Int, end: Int, unmended: List<(Int, Text)> }

fn careless(name: Str, edit rng: random.Rng) -> Careless {
  first = rng.below(6)
  var unmended = List<(Int, Text)>()
  for frame in first..4 {
    for player in ["ann", "bob"] {
      if rng.below(4) == 0 { unmended.push((frame, player)) }
    }
  }

  Careless { name, first, end: if rng.below(4) == 0 { 5 } else { 6 }, unmended }
}

fn Careless.unmended_players(self, frame: Int) -> List<Text> {
  @unmended.filter(slot => slot.0 == frame).map(slot => slot.1)
}

// The machines agree until frame 5, where each has a checksum of its own.
fn Careless.settle(self) -> Settled {
  var log = ""
  for frame in @first..@end {
    log.add("guess {frame} ann N; guess {frame} bob N;")
    for player in @unmended_players(frame) { log.add("guess {frame} {player} U;") }
    log.add("simulate {frame} {if frame == 5 { @name } else { "usual" }};")
    log.add("input {frame} ann N; input {frame} bob N;")
  }

  settling.settle(rebuild(log, @name, @first), 0)
}

test "if the inputs match, the hint names the last rewind that one machine alone missed" (
  seed: u64,
) {
  var rng = random.new(seed)
  logs = ["ann", "bob", "cat"].map(name => careless(name, edit rng))
  parties = logs.filter(log => log.end == 6)
  if parties.size < 2 { return }

  var inputs_match = true, missed: Text? = none
  for frame in 0..5 {
    present = parties.filter(log => log.first <= frame)
    if Set.of(present.map(log => log.unmended_players(frame))).size > 1 { inputs_match = false }
    [only] = present else continue
    lines = only.unmended_players(frame).map(
      player => "\n    On {only.name}, {player}'s was "
        + `guessed as "U", and never replayed after "N" arrived`
    )
    if not lines.is_empty() {
      missed =
        "on every frame compared up to here, but {only.name} missed a rewind of frame {frame}:"
          + lines.join("")
    }
  }

  otherwise = if parties.any(log => log.first == 5) {
    "on this frame, but they may have differed before it."
  } else {
    "on every frame compared up to here, so suspect the simulation."
  }

  (_, hint) = verdict_text(logs.map(log => log.settle())).cut_text("\n  Their inputs match ")
  expect (hint is not none) == inputs_match
  if hint is some(words) { expect words == (missed else otherwise) }
}
