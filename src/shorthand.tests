// Lets a test write a log briefly, as "input 0 ann L; guess 0 bob R; simulate 0 c0; rewind 0".
// An input or a guess may be for a range of frames, as in "input 0-5 ann L".
import json
import ./events { Event }
import ./settling { Settled }
import ./timeline { Timeline }

fn number(word: Str) -> Int { word.to_int() else panic("not a number: {word}") }

fn inputs(frames: Str, player: Str, value: Str) -> List<events.Input> {
  (first, last) = frames.cut('-')
  List.filled_by(number(last else first) - number(first) + 1, at => events.Input {
    frame: number(first) + at,
    player,
    value,
  })
}

pub fn events_of(log: Str) -> List<Event> {
  log.split(';').filter(step => not step.is_blank()).flat_map(step => match step.words().list() {
    ["input", frames, player, value] => inputs(frames, player, value).map(real => Event.input(real))
    ["guess", frames, player, value] =>
      inputs(frames, player, value).map(guess => Event.guess(guess))
    ["rewind", frame] => [Event.rewind(events.RewindTo { frame: number(frame) })]
    ["simulate", frame, checksum] => [
      Event.simulate(events.Simulate { frame: number(frame), checksum }),
    ]
    else => panic("not a step: {step}")
  })
}

fn names(players: Str) -> List<events.Word> { players.words().map(name => events.Word(name)) }

// Rebuilds one machine's side of a match, which is between ann and bob unless others are named.
pub fn rebuild(
  log: Str,
  machine: Str = "ann",
  first_frame: Int = 0,
  players: Str = "bob ann",
) -> Timeline {
  var rebuilt = Timeline(events.Start { machine, players: names(players), first_frame })
  for event in events_of(log) { rebuilt.apply(event) }
  rebuilt
}

// The machine that wrote this log, settled with the usual grace.
pub fn settled(log: Str, machine: Str = "ann", first_frame: Int = 0) -> Settled {
  settling.settle(rebuild(log, machine, first_frame), 10)
}

// Runs a frame for each of these checksums, with every input in time.
pub fn on_time(checksums: Str, from: Int = 0, bob: Str = "N") -> Text {
  var log = ""
  for at, checksum in checksums.words().list() {
    frame = from + at
    log.add("input {frame} ann L; input {frame} bob {bob}; simulate {frame} {checksum};")
  }

  log
}

// A machine whose whole log is such frames.
pub fn steady(checksums: Str, machine: Str = "ann", first_frame: Int = 0) -> Settled {
  settled(on_time(checksums, first_frame), machine, first_frame)
}

// Runs a frame on a guess that nobody does anything.
pub fn on_guesses(frame: Int, checksum: Str) -> Text {
  "guess {frame} ann N; guess {frame} bob N; simulate {frame} {checksum};"
}

// A log in full, as its machine would write it.
pub fn log_text(machine: Str, log: Str, first_frame: Int = 0, players: Str = "ann bob") -> Text {
  start = Event.start(events.Start { machine, players: names(players), first_frame })
  var text = "{json.encode(start)}\n"
  for event in events_of(log) { text.add("{json.encode(event)}\n") }
  text
}
