// Words the summary: the report's verdict, and then a few lines that sum up each machine's match.
import ./corrections
import ./divergence { Verdict }
import ./report
import ./settling { Settled }

pub fn render(verdict: Verdict, machines: [Settled]) -> Text {
  var lines = report.verdict_lines(verdict, machines)
  for machine in machines {
    replays = machine.timeline.replays()
    lines.push("")
    lines.append(report.overview_lines(machine, replays, corrections.visible_corrections(replays)))
  }

  report.printable(lines)
}
