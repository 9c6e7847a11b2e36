// The log format: each line is a JSON object, and its "type" says which event it is.
import json { Json }

// JSON tools keep a number exact up to 2^53.
pub type FrameNumber = Int where 0 <= it < 1 << 53
pub type Word = Text where not it.is_empty(), "can't be empty"

pub type Event =
  | start(Start)        // The lines that follow were logged by this machine.
  | input(Input)        // A real input became known, from a local player or the network.
  | guess(Input)        // The machine guessed an input that it doesn't have yet.
  | rewind(RewindTo)    // The machine went back, to simulate this frame again.
  | simulate(Simulate)  // The machine ran a frame, and the game state then had this checksum.

// The same types by name, for a line that may not read as an event. A type's text fields are those
// that hold a name, a value or a checksum.
pub table EventType | text_fields: List<Text> {
  start             | ["machine", "players"]
  input             | ["player", "value"]
  guess             | ["player", "value"]
  rewind            | []
  simulate          | ["checksum"]
}

// No type of event is left out of the table.
claim every event: Event { EventType.from_name(event.name) is not none }

pub data Start { machine: Word, players: Players, first_frame: FrameNumber = 0 }
pub data Input { frame: FrameNumber, player: Text, value: Text }
pub data RewindTo { frame: FrameNumber }
pub data Simulate { frame: FrameNumber, checksum: Word }

pub type Players = List<Word>
  where not it.is_empty() and Set.of(it).size == it.size, "must name each player once"

pub Event is Json { tag = :member("type") }

// Accepts all valid JSON, however deep it is and whatever names it repeats.
pub const any_json = json.Options { allow_duplicates: true, keep_deeper_raw: true }

// Which of our types this value of "type" names, if any.
pub fn type_named(value: json.Node) -> EventType? { EventType.from_name(try value.as_text()) }

// Whether a text field has half a surrogate pair. `parse` reads every half as U+FFFD, so different
// strings would count as equal.
pub fn has_half_pair(line: [u8]) -> Bool {
  if not json.has_lone_surrogate(line) { return false }
  object = json.parse_with(line, any_json) catch _ { return false }
  event_type = type_named(object.at("type")) else return false
  event_type.text_fields.any(name => json.has_lone_surrogate(object.at(name).json()))
}

pub fn parse(line: [u8]) -> Event { json.decode<Event>(line) }

pub fn is_event(line: [u8]) -> Bool {
  _ = parse(line) catch _ { return false }
  true
}
