import ./shorthand { rebuild }
import ./timeline { Timeline }

// What the summary says about these machines, line by line.
fn lines_of(timelines: [Timeline]) -> List<Text> {
  machines = timelines.map(rebuilt => settling.settle(rebuilt, 10))
  render(verdicts.compare(machines, tail: 120), machines, gap: 15, top: 3)
    .lines()
    .map(line => Text(line))
}

// Each frame is shown on guesses, and corrected at once. Its entry lists whose guesses were wrong.
fn corrected(machine: Str, players: Str, wrong_by_frame: [Str]) -> Timeline {
  var log = ""
  for frame, wrong in wrong_by_frame {
    for player in players.words() { log.add("guess {frame} {player} N;") }
    log.add("simulate {frame} guessed;")
    for player in players.words() {
      log.add("input {frame} {player} {if wrong.words().has(player) { "R" } else { "N" }};")
    }

    log.add("rewind {frame}; simulate {frame} real;")
  }

  rebuild(log, machine, players: players)
}

test "players are listed by most corrections and then by their names' bytes, before other causes" {
  wrong: List<Str> = [
    "", "", "", "", "ann Zed", "ann émil", "Zed bob", "émil", "ann", "Zed", "bob", "bob",
  ]
  expect lines_of([corrected("tv", "émil bob idle ann Zed", wrong)])[2..10] == [
    "All machines: 12 corrections",
    "  2 from bob alone",
    "  1 from Zed alone",
    "  1 from ann alone",
    "  1 from émil alone",
    "  3 from several players",
    "  4 that no late input explains",
    "",
  ]
}

test "the machines' causes add up, whatever order their logs list the players in" {
  lines = lines_of([
    corrected("one", "ann bob", ["ann", "ann", "bob"]),
    corrected("two", "bob ann", ["bob", "bob"]),
  ])
  expect lines[2..6]
    == ["All machines: 5 corrections", "  3 from bob alone", "  2 from ann alone", ""]
  expect lines.filter(line => line.starts_with("    ") and line.ends_with("alone"))
    == ["    2 from ann alone", "    1 from bob alone", "    2 from bob alone"]
}

test "several inputs of one player are one cause" {
  log = """
    input 0 ann L; guess 0 bob N; simulate 0 a; input 1 ann L; guess 1 bob N; simulate 1 b;
    input 0 bob R; input 1 bob R; rewind 0; simulate 0 x; simulate 1 y
    """
  expect lines_of([rebuild(log)])[2..5] == ["All machines: 1 correction", "  1 from bob alone", ""]
}

test "a machine that showed no frames gets one line, even if it rewound" {
  expect lines_of([rebuild(each("", "input 0 bob N; rewind 0"))])[1..]
    == ["", "All machines: 0 corrections", "", "Machine ann showed no frames."]
}

test "a machine that the verdict never checked has no compared frames" {
  unchecked = rebuild("input 0 ann N; guess 0 bob N; simulate 0 real", "tv")
  lines =
    lines_of([corrected("ann", "ann bob", ["", ""]), corrected("bob", "ann bob", [""]), unchecked])
  expect lines[0].starts_with("No divergence in frame 0")
  expect lines.filter(line => line.contains("compared")) == [
    "  1 frame compared with another machine",
    "  1 frame compared with another machine",
    "  0 frames compared with another machine",
  ]
}

test "each player with a late input has a line, in order of name, whether blamed or not" {
  lines = lines_of([corrected("tv", "cat ann Zed", ["cat", "cat ann"])])
  expect lines.filter(line => line.contains("frames late")) == [
    "  Zed: 2 late inputs, 0 blamed; frames late: median 1, 95% 1, worst 1",
    "  ann: 2 late inputs, 1 blamed; frames late: median 1, 95% 1, worst 1",
    "  cat: 2 late inputs, 2 blamed; frames late: median 1, 95% 1, worst 1",
  ]
}

test "a burst's line names only the players blamed for its worst correction" {
  (wrong, blame) = each(("cat ann", "blamed on ann, cat"), ("", "unexplained"))
  expect lines_of([corrected("tv", "cat bob ann", [wrong, "bob"])]).last_items(2) == [
    "  1 burst",
    "    Burst of 2 corrections at frames 0-1, worst at frame 0: 1 frame changed, {blame}",
  ]
}

test "counts have commas, and frame numbers don't" {
  var log = "input 1000-2199 ann L; guess 1000-2199 bob N;"
  for frame in 1000..2200 { log.add("simulate {frame} guessed;") }
  log.add("input 1000-2199 bob R; rewind 1000;")
  for frame in 1000..2200 { log.add("simulate {frame} real;") }
  expect lines_of([rebuild(log, "ann", 1000), rebuild(log, "tv", 1000)]).last_items(4) == [
    "  1,200 frames compared with another machine",
    "  bob: 1,200 late inputs, 1,200 blamed; frames late: median 600, 95% 1,140, worst 1,200",
    "  1 burst",
    "    Burst of 1 correction at frame 2199, worst at frame 2199: 1,200 frames changed, blamed on bob",
  ]
}

test "a player's name can't control the terminal" {
  name = "\u{1b}[2J"
  page = lines_of([corrected("tv", "ann {name}", [name])]).join("\n")
  expect not page.contains("\u{1b}") and page.count("\u{fffd}[2J") == 4
}

test "a player whose late inputs all matched is never named, even when their frames changed" {
  lines = lines_of([corrected("tv", "ann bob cat", ["ann", "", "ann cat"])])
  expect lines.filter(line => line.contains("bob"))
    == ["  bob: 3 late inputs, 0 blamed; frames late: median 1, 95% 1, worst 1"]
}
