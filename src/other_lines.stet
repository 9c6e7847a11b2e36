// Tells the other lines in a game's log from our events, whole or damaged.
import json
import ./events { any_json }

pub type Kind =
  | other          // Plain text, or a whole JSON object that has none of our types.
  | event_in_text  // Plain text with a whole event in it, which mustn't be dropped.
  | ours           // It has one of our types, or is damaged and may have had one.

const byte_order_mark = "\u{feff}"

pub fn kind_of(line: [u8]) -> Kind {
  // An event is read through a byte-order mark, which joining two files can leave on any line.
  text = (line.strip_prefix(byte_order_mark) else line).trim_start()
  if not text.starts_with(`{`) {
    return if has_event(text) { :event_in_text } else { :other }
  }

  if is_other_object(text) { :other } else { :ours }
}

fn is_other_object(text: [u8]) -> Bool {
  {
    object = json.parse_with(text, any_json)
    not object.root().entries().any(member => names_our_type(member))
  } catch _ {
    false
  }
}

fn names_our_type(member: json.Member) -> Bool {
  member.name == "type" and events.type_named(member.value) is not none
}

// The text before an event may leave a quote open, so it's read both ways.
fn has_event(text: [u8]) -> Bool {
  text.has('{') and [false, true].any(starts_quoted => has_unquoted_event(text, starts_quoted))
}

// Tries each pair of matching braces. An inner object is emptied once it's been tried, so that
// deep nesting doesn't have its bytes parsed again at every level.
fn has_unquoted_event(text: [u8], starts_quoted: Bool) -> Bool {
  var kept = List<u8>(), open_braces = List<Int>(), is_quoted = starts_quoted, is_escaped = false
  for byte in text {
    kept.push(byte)
    if byte == '"' and not is_escaped { is_quoted = not is_quoted }
    is_escaped = byte == '\\' and not is_escaped
    if is_quoted { continue }

    if byte == '{' { open_braces.push(kept.size - 1) }
    if byte == '}' and open_braces.pop() is some(start) {
      if events.is_event(kept[start..]) { return true }
      if is_json(kept[start..]) {
        kept.remove_range(start + 1, kept.size - 1)
      } else {
        // Nor is anything around it JSON.
        open_braces.clear()
      }
    }
  }

  false
}

fn is_json(text: [u8]) -> Bool {
  _ = json.parse_with(text, any_json) catch _ { return false }
  true
}
