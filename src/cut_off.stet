// Tells a line that a crash cut off from one that's damaged in any other way.
import json
import ./events

// The line is the beginning of a JSON object, cut at any byte, with no event run on to it.
pub fn is_cut_off(line: [u8]) -> Bool { begins_an_object(line) and not ends_with_event(line) }

// The parser takes a number or a keyword that's cut off for a syntax error, so each of these is
// tried after the line.
const token_endings: List<Text> = ["", "0", "rue", "ue", "e", "alse", "lse", "se", "ull", "ll", "l"]

fn begins_an_object(line: [u8]) -> Bool {
  // Half a character is allowed wherever a whole one is.
  whole = line.trim_partial_char()
  text = concat([whole, if whole.size < line.size { "é" } else { "" }])
  line.starts_with(`{`) and token_endings.any(ending => ends_too_soon(concat([text, ending])))
}

fn ends_too_soon(text: [u8]) -> Bool {
  // The parser gives the same error for a string that ends in a control character.
  if text.last() is some(byte) and byte < ' ' { return false }
  _ = json.parse(text) catch e { return e.cause == :not_json and e.offset == text.size }
  false
}

// If a line is cut where a value could come next, an event that's run on passes for that value.
fn ends_with_event(line: [u8]) -> Bool {
  last_object(line) is some(object) and events.is_event(object)
}

// If the line ends with a closing brace, the object that it closes.
fn last_object(line: [u8]) -> [u8]? {
  var depth = 0, is_quoted = false
  for at, byte in reverse line {
    if is_quoted {
      is_quoted = byte != '"' or line[..at].ends_with(`\`)
      continue
    }

    match byte {
      '"' => is_quoted = true
      '}' => depth += 1
      '{' => depth -= 1
      else => {}
    }

    if depth == 0 {
      return if byte == '{' { line[at..] } else { none }
    }
  }

  none
}
