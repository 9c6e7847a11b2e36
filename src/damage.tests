// Draws damaged files, and checks exactly which lines count, which are ignored and which refused.
import json
import random
import ./logs { BadLine, Loaded, LogFile }

// A file that's accepted has a count of inputs for each machine, and the lines that were ignored.
type Outcome = accepted(inputs: List<Int>, ignored: List<Int>) | refused(line: Int)

fn load(lines: [List<u8>], is_mixed: Bool) -> Loaded {
  var file = LogFile([], is_mixed)
  for line in lines { file.add_line(line) }
  file.finish()
}

fn read_lines(lines: [List<u8>], is_mixed: Bool = false) -> Outcome {
  loaded = load(lines, is_mixed) catch BadLine(bad) { return :refused(bad.number) }
  :accepted(loaded.timelines.map(machine => Int(machine.confirmed.size)), loaded.cut_off_lines)
}

fn start_line(number: Int) -> Text {
  `{"type":"start","players":["ann"],"machine":"m` + "{number}\"}"
}

// It has each kind of JSON value, and nothing in it is an event but the whole.
fn input_line(number: Int) -> Text {
  `{"net":{"ms":-1.5e+3,"hops":[{"a":"\"{"},true,false,null]},"type":"input","player":"ann",`
    + `"value":"é} \\\u00e9😀","frame":`
    + "{number}}"
}

type Kind = start | input | empty | cut_off | garbled | other

data Line { kind: Kind, has_zeros: Bool, bytes: List<u8> }

fn random_line(number: Int, edit rng: random.Rng) -> Line {
  start = start_line(number)
  input = input_line(number)
  whole = if rng.below(2) == 0 { start } else { input }
  cut = whole.bytes[..1 + rng.below(whole.size - 1)]
  junk = [" x", "}", ",", `{"ty`, "\u{0}x"][rng.below(5)]
  (kind, text): (Kind, List<u8>) = match if number == 1 and rng.below(8) > 0 {
    0
  } else {
    rng.below(16)
  } {
    0..=4 => (:start, concat([start]))
    5..=7 => (:input, concat([input]))
    8..=9 => (:empty, [])
    10..=12 => (:cut_off, concat([cut]))
    13 => (:garbled, concat([whole, junk]))
    14 => (:garbled, concat([cut, if rng.below(2) == 0 { start } else { input }]))
    else => (:garbled, concat([["\u{0}", "x", "["][rng.below(3)], whole]))
  }

  padding = ["", "", "", " \t\r", "\u{0}", " \u{0}\u{0} \u{0}\r"][rng.below(6)]
  Line { kind, has_zeros: padding.has(0), bytes: concat([text, padding]) }
}

fn expected_outcome(lines: [Line]) -> Outcome {
  var inputs = List<Int>(), ignored = List<Int>()
  for at, line in lines {
    if line.kind is :start { inputs.push(0) }
    if line.kind is :empty and not line.has_zeros { continue }

    next_kind = lines[at + 1..].first_where(later => later.kind is not :empty)?.kind
    is_last = next_kind is none or next_kind == :start
    is_crashed = line.kind is :cut_off or line.has_zeros
    if inputs.is_empty() or line.kind is :garbled or (is_crashed and not is_last) {
      return :refused(at + 1)
    }

    if line.kind is :input { inputs[inputs.size - 1] += 1 }
    if line.kind is :cut_off { ignored.push(at + 1) }
  }

  if inputs.is_empty() { :refused(1) } else { :accepted(inputs, ignored) }
}

test "only what a crash leaves at a log's end is forgiven, and no event is lost" (seed: u64) {
  var rng = random.new(seed), lines = List<Line>()
  for number in 1..=1 + rng.below(7) { lines.push(random_line(number, edit rng)) }
  expect read_lines(lines.map(line => line.bytes)) == expected_outcome(lines)
}

fn random_other_line(edit rng: random.Rng) -> Line {
  texts: List<List<u8>> = [
    concat(["[net] ping 32 ms"]),
    concat([` [cfg] loaded {"vsync":true}`]),
    concat([[0xff], "}"]),
    concat([`{"type":"chat","text":"gg"}`]),
    concat(["\t", `{"sent":`, input_line(0), "}"]),
  ]
  padding = ["", "", "", "", " \r", "\u{0}", " \u{0}\u{0} \r"][rng.below(7)]
  Line {
    kind: :other,
    has_zeros: padding.has(0),
    bytes: concat([texts[rng.below(texts.size)], padding]),
  }
}

// Under --mixed an other line is as good as a blank one, with the same zero bytes at its end.
fn as_read(line: Line, is_mixed: Bool) -> Line {
  if line.kind is not :other { return line }
  Line { ..line, kind: if is_mixed { :empty } else { :garbled } }
}

test "other lines are passed over only if that's asked for, and change nothing else" (seed: u64) {
  var rng = random.new(seed), lines = List<Line>()
  for number in 1..=1 + rng.below(5) { lines.push(random_line(number, edit rng)) }
  other_count = rng.below(4)
  for _ in 0..other_count {
    other = random_other_line(edit rng)
    lines.insert(rng.below(lines.size + 1), other)
  }

  is_mixed = each(true, false)
  file = lines.map(line => line.bytes)
  outcome = read_lines(file, is_mixed)
  expect outcome == expected_outcome(lines.map(line => as_read(line, is_mixed)))
  if outcome is :accepted(_, _) { expect load(file, is_mixed).passed_over == other_count }
}

test "a crash at any byte after the start line leaves a log that --mixed accepts" (seed: u64) {
  var rng = random.new(seed), written = concat([start_line(1), "\n"])
  first_size = written.size
  for number in 2..6 {
    other =
      ["[net] ping 32 ms", "é {number}", ` [cfg] {"vsync":true}`, `{"type":"chat"}`][rng.below(4)]
    written.extend(if rng.below(3) == 0 { input_line(number) } else { other })
    written.push('\n')
  }

  kept = written[..first_size + rng.below(written.size - first_size)]
  zeros = "\u{0}".repeat(1 + rng.below(3)) + each("", " \n", "\n{start_line(9)}")
  crashed = load(concat([kept, zeros]).split('\n').map(line => copy line), is_mixed: true)
  plain = load(kept.split('\n').map(line => copy line), is_mixed: true)
  expect crashed.timelines[0] == plain.timelines[0]
  expect (crashed.passed_over, crashed.cut_off_lines) == (plain.passed_over, plain.cut_off_lines)
}

test "a cut-off line with an event run on to it is refused, wherever the cut is" {
  line = input_line(2)
  joined = concat([line.bytes[..each(1..=line.size)], each(start_line(3), input_line(3))])
  expect read_lines([concat([start_line(1)]), joined]) == :refused(2)
}

// Searches for a way to go on that makes the line an object, if it's at most five levels deep.
fn can_be_completed(line: [u8]) -> Bool {
  if not line.trim().starts_with(`{`) { return false }
  var values: List<List<u8>> = [
    [],
    [0x80, '"'],
    [0xa0, 0x80, '"'],
    [0x80, 0x80, '"'],
    [0x90, 0x80, 0x80, '"'],
    [0x80, 0x80, 0x80, '"'],
  ]
  for value in ["true", "false", "null", "0", `"\u0000"`, `n"`] {
    for at in 0..value.size { values.push(concat([value[at..]])) }
  }

  var closers: List<Text> = ["}"]
  for at in 0..15 { closers.append(["}" + closers[at], "]" + closers[at]]) }
  options = json.Options { allow_duplicates: true }
  for value in values {
    for member in ["", ":0"] {
      for closer in closers {
        _ = json.parse_with(concat([line, value, member, closer]), options) catch _ { continue }
        return true
      }
    }
  }

  false
}

test "a last line is ignored exactly if more bytes could make it an object" (seed: u64) {
  var rng = random.new(seed), line = input_line(2).into_bytes()
  line.truncate(1 + rng.below(line.size - 1))
  at = max(line.size - 1 - rng.below(each(3, line.size)), 0)
  marks = `{}[]":,\ 0.e-tu`
  line[at] = if rng.below(3) == 0 { u8(1 + rng.below(255)) } else { marks[rng.below(marks.size)] }

  outcome = read_lines([concat([start_line(1)]), line])
  expect (outcome == :accepted([0], [2])) == can_be_completed(line.trim())
}

test "a last line is refused if its very last byte is out of place" {
  before = `{"a":` + each("", "t", "1", "1.", "[", "\{", `"b`, `"\`, `"\u0`, `"b"`)
  for byte in u8(1)..=255 {
    line = concat([before, [byte]])
    is_ignored = read_lines([concat([start_line(1)]), line]) == :accepted([0], [2])
    expect (line, is_ignored) == (line, can_be_completed(line.trim()))
  }
}
