// Words what `report` and `summary` both print: the verdict, each machine's overview and a burst's
// title.
import json
import printf
import ./corrections { Burst, Correction }
import ./divergence { Divergence }
import ./hints { Hint, QuotedInput }
import ./settling { Holdup, Settled }
import ./timeline { Rewind, Timeline }
import ./verdicts { Verdict }

// Names and checksums come from players' machines, and mustn't control the terminal.
pub fn printable(lines: [Text]) -> Text {
  lines.map(line => printf.replace_control_chars(line) + "\n").join("")
}

fn span(first: Int, last: Int) -> Text {
  if first == last { "frame {first}" } else { "frames {first}-{last}" }
}

// Describes frames that are in order, as "frames 3-5", or "2 of frames 3-5" if there are holes.
pub fn frames_text(frames: [Int]) -> Text {
  first = frames[0]
  last = frames[frames.size - 1]
  if frames.size == last - first + 1 { return span(first, last) }
  "{frames.size.with_commas()} of {span(first, last)}"
}

pub fn verdict_lines(verdict: Verdict, machines: [Settled]) -> List<Text> {
  match verdict {
    :agreed(frames) => ["No divergence in {frames_text(frames)}, settled on two or more machines."]
    :too_little_compared(frames, :in_match(uncompared)) => [
      "No verdict. No divergence in {frames_text(frames)}, but {uncompared.with_noun("frame")}"
        + " that two or more machines showed couldn't be compared.",
    ]
    :too_little_compared(frames, :on_machine(at, uncompared)) => [
      "No verdict. No divergence in {frames_text(frames)}, but {uncompared.with_noun("frame")}"
        + " couldn't be compared on {machines[at].timeline.machine}.",
    ]
    :nothing_compared => ["No verdict. No frame is settled on more than one machine."]
    :diverged(found) => divergence_lines(found)
  }
}

fn divergence_lines(found: Divergence) -> List<Text> {
  var lines: List<Text> = ["Diverged at frame {found.frame}."]
  for checksum, names in found.holders { lines.push("  Checksum {checksum} on {names.join(", ")}") }
  lines.push(match found.last_agreed {
    some(frame) => "  They last agreed on frame {frame}."
    none => "  No earlier frame could be compared on all of them."
  })

  if found.later_compared > 0 {
    later = found.later_compared.with_noun("later settled frame")
    lines.push("  They agree on {found.later_agreed.with_commas()} of {later}.")
  }

  lines + hint_lines(found.hint)
}

fn hint_lines(hint: Hint) -> List<Text> {
  inputs_match = "Their inputs match on every frame compared up to here"
  match hint {
    :different_inputs(frame, inputs) =>
      ["  They ran frame {frame} with different inputs:"] + inputs.map(input => input_line(input))
    :missed_rewind(frame, machine, inputs) => [
      "  {inputs_match}, but {machine} missed a rewind of frame {frame}:",
    ] + inputs.map(input => input_line(input))
    :unknown_past => ["  Their inputs match on this frame, but they may have differed before it."]
    :simulation => ["  {inputs_match}, so suspect the simulation."]
  }
}

fn input_line(input: QuotedInput) -> Text {
  used = json.quote(input.used)
  history = if input.used == input.real {
    "confirmed as {used}"
  } else {
    "guessed as {used}, and never replayed after {json.quote(input.real)} arrived"
  }

  "    On {input.machine}, {input.player}'s was {history}"
}

// A machine's lines down to its rewinds.
pub fn overview_lines(machine: Settled, rewinds: [Rewind], visible: [Correction]) -> List<Text> {
  rebuilt = machine.timeline
  if rebuilt.frames.is_empty() { return ["Machine {rebuilt.machine} showed no frames."] }

  shown = span(rebuilt.first_frame, rebuilt.shown_end() - 1)
  settled = (machine.end - rebuilt.first_frame).with_commas()
  var lines: List<Text> = ["Machine {rebuilt.machine} showed {shown}, and settled {settled}."]
  if machine.holdup is some(holdup) {
    lines.push("  Frame {machine.end} isn't settled: {holdup_text(holdup, rebuilt)}.")
  }

  late = rebuilt.late_inputs.with_noun("late input")
  lines.push("  {late}, of which {rebuilt.right_guesses().with_commas()} matched the guess")
  lines.push(
    "  {rewinds.size.with_noun("rewind")}, of which {visible.size.with_commas()} changed what was shown"
  )

  lines
}

fn holdup_text(holdup: Holdup, rebuilt: Timeline) -> Text {
  match holdup {
    :undone => "the log ends before its replay"
    :unconfirmed(player) => "{rebuilt.players[player]}'s input was never confirmed"
    :rewind_due(player) =>
      "{rebuilt.players[player]}'s input was guessed wrong, and the log ends before a rewind"
  }
}

pub fn burst_title(burst: Burst) -> Text {
  during = span(burst[0].screen_frame, burst[burst.size - 1].screen_frame)
  "Burst of {burst.size.with_noun("correction")} at {during}"
}
