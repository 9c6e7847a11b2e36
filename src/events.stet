// The log format: each line is a JSON object, and its "type" says which event it is.
import json { Json }

// JSON tools keep a number exact up to 2^53.
pub type FrameNumber = Int where 0 <= it < 1 << 53
pub type Word = Text where not it.is_empty(), "can't be empty"

pub type Event =
  | start(Start)        // The lines that follow were logged by this machine.
  | input(Input)        // A real input became known, from a local player or the network.
  | guess(Input)        // The machine guessed an input that it doesn't have yet.
  | rewind(Rewind)      // The machine went back, to simulate this frame again.
  | simulate(Simulate)  // The machine ran a frame, and the game state then had this checksum.

pub data Start { machine: Word, players: Players, first_frame: FrameNumber = 0 }
pub data Input { frame: FrameNumber, player: Text, value: Text }
pub data Rewind { frame: FrameNumber }
pub data Simulate { frame: FrameNumber, checksum: Word }

pub type Players = List<Word>
  where not it.is_empty() and Set.of(it).size == it.size, "must name each player once"

pub Event is Json { tag = :member("type") }

// Accepts all valid JSON, however deep it is and whatever names it repeats.
pub const any_json = json.Options { allow_duplicates: true, keep_deeper_raw: true }

// The fields of an event of this type that hold a name, a value or a checksum.
fn text_fields(type_name: Str) -> List<Str> {
  match type_name {
    "start" => ["machine", "players"]
    "input" | "guess" => ["player", "value"]
    "simulate" => ["checksum"]
    else => []
  }
}

// Whether one of those has half a surrogate pair. `parse` reads every half as U+FFFD, so different
// strings would count as equal.
pub fn has_half_pair(line: [u8]) -> Bool {
  if not json.has_lone_surrogate(line) { return false }
  object = json.parse_with(line, any_json) catch _ { return false }
  type_name = object.at("type").as_text() else return false
  text_fields(type_name).any(name => json.has_lone_surrogate(object.at(name).json()))
}

pub fn parse(line: [u8]) -> Event { json.decode<Event>(line) }

pub fn is_event(line: [u8]) -> Bool {
  _ = parse(line) catch _ { return false }
  true
}

// Whether this is the "type" of one of Event's cases.
pub fn is_type(name: Str) -> Bool { name is "start" | "input" | "guess" | "rewind" | "simulate" }
