// Lists a machine's frames: what it first showed, and what finally stood.
import json
import printf
import unicode
import ./settling { Settled }
import ./timeline { Run }

// Lists the frames from `from` to `to`, including both.
pub fn render(settled: Settled, from: Int, to: Int) -> Text {
  rebuilt = settled.timeline
  title = printf.replace_control_chars(rebuilt.machine)

  var rows: List<List<Text>> = [
    ["frame", "runs", "first seen", "inputs", "final", "inputs", "status"],
  ]
  for number in max(from, rebuilt.first_frame)..min(to + 1, rebuilt.shown_end()) {
    frame = rebuilt.frame(number)
    rows.push([
      "{number}",
      "{frame.run_count}",
      frame.seen.checksum,
      inputs_text(rebuilt.players, frame.seen),
      frame.latest.checksum,
      inputs_text(rebuilt.players, frame.latest),
      status(settled, number),
    ])
  }

  if rows.size == 1 { return "Machine {title}: no frames to list\n" }
  "Machine {title}\n{unicode.format_table(rows, [:right, :right])}"
}

// A question mark follows each input that was a guess when the frame ran.
fn inputs_text(players: [Text], run: Run) -> Text {
  var parts = List<Text>()
  for player, used in run.inputs {
    mark = if used.is_guess { "?" } else { "" }
    parts.push("{players[player]}={value_text(used.value)}{mark}")
  }

  parts.join(" ")
}

// A value is quoted if it could be misread as a guess, or as more than one input.
fn value_text(value: Str) -> Text {
  needs_quotes =
    value.char_list().any(c => c is '?' | '"' or c.is_space() or c.is_unsafe_to_print())
  if needs_quotes { json.quote(value) } else { value }
}

fn status(settled: Settled, number: Int) -> Text {
  if number >= settled.timeline.next_frame { return "undone" }
  frame = settled.timeline.frame(number)
  standing = if settled.has(number) { "settled" } else { "unsettled" }
  if frame.seen.checksum == frame.latest.checksum { standing } else { "{standing}, corrected" }
}
