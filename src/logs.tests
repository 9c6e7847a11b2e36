import ./shorthand { log_text }

const one_frame = "input 0 ann L; input 0 bob R; simulate 0 a"

fn load(files: [Text]) -> Loaded {
  var loaded = Loaded { timelines: [], cut_off_lines: [], passed_over: 0 }
  for text in files {
    var file = LogFile(loaded.timelines)
    for line in text.lines() { file.add_line(line) }
    loaded = file.finish()
  }

  loaded
}

test "machines may have a file each, or share one" {
  ann = log_text("ann", one_frame)
  bob = log_text("bob", "")
  loaded = if each(true, false) { load([ann, bob]) } else { load(["{ann}\n{bob}"]) }
  expect loaded.timelines.map(machine => "{machine.machine} {machine.frames.size}")
    == ["ann 1", "bob 0"]
}

test "every file needs its own start line" {
  expect load([log_text("ann", ""), each("", `{"type":"rewind","frame":0}`)]) fails BadLine {
    number: 1,
    problem: :no_start,
  }
}

test "the logs have to be from different machines in one match" {
  ann = log_text("ann", "")
  expect load([ann, ann]) fails BadLine { number: 1, problem: :repeated_machine("ann") }
  expect load([ann, `{"type":"start","machine":"bob","players":["bob","cat"]}`]) fails BadLine {
    number: 1,
    problem: :different_players("ann"),
  }

  expect load([ann, `{"type":"start","machine":"bob","players":["bob","ann"]}`]).timelines.size == 2
}

test "a contradiction is reported with its line" {
  expect load([log_text("ann", "{one_frame}; simulate 0 b")]) fails BadLine {
    number: 5,
    problem: :contradiction(:out_of_order(0, 1)),
  }
}

test "blank lines count toward a line's number" {
  expect load([log_text("ann", "") + "\n \noops"]) fails BadLine {
    number: 4,
    problem: :malformed(_),
  }
}

test "a half-written line is forgiven only at the end of its log" {
  cut = log_text("ann", one_frame) + `{"type":"rew`
  expect load([cut]).cut_off_lines == [5]
  expect load([cut + "\n" + log_text("bob", "")]).cut_off_lines == [5]
  expect load([cut + "\n" + `{"type":"rewind","frame":0}`]) fails BadLine {
    number: 5,
    problem: :malformed(_),
  }

  expect load([log_text("ann", "") + each("oops", `{"type":"rewind",}`)]) fails BadLine {
    number: 2,
    problem: :malformed(_),
  }
}

test "a log that is cut anywhere after its start line can be read" {
  whole = log_text("ann", one_frame)
  size = each(log_text("ann", "").size..whole.size)
  expect load([whole[..size]]).timelines.size == 1
}

test "a line may be cut off anywhere, even just after an inner brace" {
  line = `{"net":{"ms":-1.5e3,"hops":[{}]},"type":"input","frame":1,"player":"bob","value":"é} "}`
  var file = LogFile([])
  for earlier in log_text("ann", one_frame).lines() { file.add_line(earlier) }
  file.add_line(line.bytes[..each(1..line.size)])
  expect file.finish().cut_off_lines == [5]
}
