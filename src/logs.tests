import json
import random
import ./shorthand { log_text }

const one_frame = "input 0 ann L; input 0 bob R; simulate 0 a"

fn load(files: [Text]) -> Loaded {
  var loaded = Loaded { timelines: [], cut_off_lines: [], passed_over: 0 }
  for text in files {
    var file = LogFile(loaded.timelines)
    for line in text.lines() { file.add_line(line) }
    loaded = file.finish()
  }

  loaded
}

test "machines may have a file each, or share one" {
  ann = log_text("ann", one_frame)
  bob = log_text("bob", "")
  loaded = if each(true, false) { load([ann, bob]) } else { load(["{ann}\n{bob}"]) }
  expect loaded.timelines.map(machine => "{machine.machine} {machine.frames.size}")
    == ["ann 1", "bob 0"]
}

test "every file needs its own start line" {
  expect load([log_text("ann", ""), each("", `{"type":"rewind","frame":0}`)]) fails BadLine {
    number: 1,
    problem: :no_start,
  }
}

test "the logs have to be from different machines in one match" {
  ann = log_text("ann", "")
  expect load([ann, ann]) fails BadLine { number: 1, problem: :repeated_machine("ann") }
  expect load([ann, `{"type":"start","machine":"bob","players":["bob","cat"]}`]) fails BadLine {
    number: 1,
    problem: :different_players("ann"),
  }

  expect load([ann, `{"type":"start","machine":"bob","players":["bob","ann"]}`]).timelines.size == 2
}

test "a contradiction is reported with its line" {
  expect load([log_text("ann", "{one_frame}; simulate 0 b")]) fails BadLine {
    number: 5,
    problem: :contradiction(:out_of_order(0, 1)),
  }
}

test "blank lines count toward a line's number" {
  expect load([log_text("ann", "") + "\n \noops"]) fails BadLine {
    number: 4,
    problem: :malformed(_),
  }
}

test "a half-written line is forgiven only at the end of its log" {
  cut = log_text("ann", one_frame) + `{"type":"rew`
  expect load([cut]).cut_off_lines == [5]
  expect load([cut + "\n" + log_text("bob", "")]).cut_off_lines == [5]
  expect load([cut + "\n" + `{"type":"rewind","frame":0}`]) fails BadLine {
    number: 5,
    problem: :malformed(_),
  }

  expect load([log_text("ann", "") + each("oops", `{"type":"rewind",}`)]) fails BadLine {
    number: 2,
    problem: :malformed(_),
  }
}

test "a log that is cut anywhere after its start line can be read" {
  whole = log_text("ann", one_frame)
  size = each(log_text("ann", "").size..whole.size)
  expect load([whole[..size]]).timelines.size == 1
}

test "a line may be cut off anywhere, even just after an inner brace" {
  line = `{"net":{"ms":-1.5e3,"hops":[{}]},"type":"input","frame":1,"player":"bob","value":"é} "}`
  var file = LogFile([])
  for earlier in log_text("ann", one_frame).lines() { file.add_line(earlier) }
  file.add_line(line.bytes[..each(1..line.size)])
  expect file.finish().cut_off_lines == [5]
}

// The line at which the log is refused for half a surrogate pair, if it is.
fn half_pair_line(log: Str) -> Int? {
  _ = load([log]) catch BadLine(bad) {
    return if bad.problem.message().contains("half a surrogate pair") { bad.number } else { none }
  }

  none
}

// The text that these UTF-16 code units stand for, unless half a pair is among them.
fn text_of(units: [Int]) -> Text? {
  var text = "", at = 0
  while at < units.size {
    var code = units[at]
    if 0xd800 <= code < 0xdc00 and units.get(at + 1) is some(low) and 0xdc00 <= low < 0xe000 {
      code = 0x10000 + (code - 0xd800) * 0x400 + (low - 0xdc00)
      at += 1
    }

    text.push_char(try Char.of(u32(code)))
    at += 1
  }

  text
}

test "a name, a value or a checksum is read exactly as it's written, or is refused" (seed: u64) {
  var rng = random.new(seed)
  choices = [0x5c, 0xd7ff, 0xd800, 0xdbff, 0xdc00, 0xdfff, 0xe000, 0xfffd]
  units = List.filled_by(1 + rng.below(3), _ => choices[rng.below(choices.size)])
  written = units.map(unit => `\u` + unit.hex(4)).join("")
  (place, number) = each(("MACHINE", 1), ("PLAYER", 1), ("GUESS", 2), ("SUM", 3), ("REAL", 4))
  steps = "guess 0 PLAYER GUESS; simulate 0 SUM; input 0 PLAYER REAL"
  log = log_text("MACHINE", steps, players: "PLAYER")

  if text_of(units) is some(text) {
    expect load([log.replace(place, written)]).timelines
      == load([log.replace("\"{place}\"", json.quote(text))]).timelines
  } else {
    expect half_pair_line(log.replace(place, written)) == number
  }
}

// The events are generated, so this covers any field that's added to them.
test "half a pair is refused in each string that an event has, and ignored elsewhere" (
  event: Event,
) {
  line = json.encode(event)
  own = json.parse(line)
  for member in own.root().entries() {
    value = member.value.json()
    if member.name == "type" or not value.has('"') { continue }
    (before, after) = value.cut('"')
    spoiled = "\"{member.name}\":{before}\"" + `\ud801` + (after else "")
    expect half_pair_line(line.replace("\"{member.name}\":{value}", spoiled)) == 1
  }

  for name in ["note", `\ud801`, "machine", "players", "player", "value", "checksum"] {
    if own.root().get(name) is not none { continue }
    expect half_pair_line("\{\"{name}\":" + `"\ud801",` + line[1..]) is none
  }
}

table Spoiled    | line: Str {
  alike_players  | `{"type":"start","machine":"bob","players":["\ud801","\ud802"]}`
  escaped_name   | `{"type":"simulate","frame":0,"\u0063hecksum":"\uDC00"}`
  repeated_name  | `{"ms":1,"ms":2,"type":"simulate","frame":0,"checksum":"\ud801"}`
  after_a_slash  | `{"type":"simulate","frame":0,"checksum":"\\\ud801"}`
  before_a_whole | `{"type":"simulate","frame":0,"checksum":"\ud83d😀"}`
}

test "half a pair is found however its line is written, and whatever comes before it" {
  deep = `{"net":` + "[".repeat(20_000) + "]".repeat(20_000) + ","
  line = each("\{", "\u{feff}\{", deep) + each(Spoiled.all).line[1..]
  expect half_pair_line(log_text("ann", "") + each("\n", "\{\n") + line) == 3
}

test "an escaped backslash, or a cut between the halves of a pair, isn't half a pair" {
  log = log_text("ann", one_frame) + `{"type":"simulate","frame":1,"checksum":"`
  expect load([log.replace(`"a"`, `"\\ud801"`) + `\ud83d`]).cut_off_lines == [5]
}
