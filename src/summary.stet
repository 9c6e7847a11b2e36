// Words the summary: the report's verdict, and then a few lines that sum up each machine's match.
import ./causes { Cause }
import ./corrections { Burst, Correction }
import ./coverage
import ./lateness { Lateness }
import ./settling { Settled }
import ./verdicts { Verdict }
import ./wording

pub fn render(verdict: Verdict, machines: [Settled], gap: Int, top: Int) -> Text {
  var all_visible = List<Correction>(), sections = List<Text>()
  compared = coverage.compared_counts(machines)
  for at, machine in machines {
    rewinds = machine.timeline.rewinds()
    visible = corrections.visible_corrections(rewinds)
    sections.push("")
    sections.append(wording.overview_lines(machine, rewinds, visible))
    if not machine.timeline.frames.is_empty() {
      sections.append(detail_lines(machine, visible, compared[at]))
      sections.append(burst_lines(corrections.bursts(visible, gap), top, machine.timeline.players))
    }

    all_visible.append(visible)
  }

  // Every machine has the same players, in the same order.
  totals = ["", "All machines: {all_visible.size.with_noun("correction")}"]
    + cause_lines(all_visible, machines[0].timeline.players, indent: "  ")
  wording.printable(wording.verdict_lines(verdict, machines) + totals + sections)
}

fn detail_lines(machine: Settled, visible: [Correction], compared: Int) -> List<Text> {
  players = machine.timeline.players
  cause_lines(visible, players, indent: "    ")
    + ["  {compared.with_noun("frame")} compared with another machine"]
    + lateness.by_player(machine.timeline, visible).map(found => lateness_line(found, players))
}

fn cause_lines(visible: [Correction], players: [Text], indent: Str) -> List<Text> {
  causes.count_by_cause(visible)
    .map(tally => "{indent}{tally.count.with_commas()} {cause_text(tally.cause, players)}")
}

fn cause_text(cause: Cause, players: [Text]) -> Text {
  match cause {
    :alone(player) => "from {players[player]} alone"
    :several => "from several players"
    :unexplained => "that no late input explains"
  }
}

fn lateness_line(found: Lateness, players: [Text]) -> Text {
  "  {players[found.player]}: {found.inputs.with_noun("late input")}, {found.blamed.with_commas()} blamed;"
    + " frames late: median {found.median.with_commas()}, 95% {found.p95.with_commas()},"
    + " worst {found.worst.with_commas()}"
}

fn burst_lines(bursts: [Burst], top: Int, players: [Text]) -> List<Text> {
  proved require every burst in bursts { burst.size > 0 }

  ["  {bursts.size.with_noun("burst")}"]
    + corrections.worst_first(bursts).first_items(top).map(burst => burst_line(burst, players))
}

fn burst_line(burst: Burst, players: [Text]) -> Text {
  proved require burst.size > 0

  worst = corrections.worst_of(burst)
  names = causes.blamed_players(worst).map(player => players[player])
  blame = if names.is_empty() { "unexplained" } else { "blamed on {names.join(", ")}" }
  "    {wording.burst_title(burst)}, worst at frame {worst.screen_frame}:"
    + " {worst.changed.size.with_noun("frame")} changed, {blame}"
}
