// Words the report: the verdict first, and then what each machine's player went through.
import json
import ./corrections { Burst, Correction }
import ./settling { Settled }
import ./timeline { Timeline }
import ./verdicts { Verdict }
import ./wording

pub fn render(verdict: Verdict, machines: [Settled], gap: Int) -> Text {
  var lines = wording.verdict_lines(verdict, machines)
  for machine in machines {
    lines.push("")
    lines.append(machine_lines(machine, gap))
  }

  wording.printable(lines)
}

fn machine_lines(machine: Settled, gap: Int) -> List<Text> {
  rewinds = machine.timeline.rewinds()
  visible = corrections.visible_corrections(rewinds)
  wording.overview_lines(machine, rewinds, visible)
    + corrections.bursts(visible, gap).flat_map(burst => burst_lines(burst, machine.timeline))
}

fn burst_lines(burst: Burst, rebuilt: Timeline) -> List<Text> {
  ["  {wording.burst_title(burst)}"]
    + burst.flat_map(correction => correction_lines(correction, rebuilt))
}

fn correction_lines(correction: Correction, rebuilt: Timeline) -> List<Text> {
  var lines: List<Text> = [
    "    At frame {correction.screen_frame}, {wording.frames_text(correction.changed)} changed",
  ]
  for mended in correction.blamed {
    arrival = "for frame {mended.frame} came {mended.frames_late.with_noun("frame")} late"
    values = "guessed {json.quote(mended.guess)}, was {json.quote(mended.real)}"
    lines.push("      {rebuilt.players[mended.player]}'s input {arrival}: {values}")
  }

  if correction.blamed.is_empty() { lines.push("      No late input explains this") }
  lines
}
