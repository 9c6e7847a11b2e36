// Reading events out of a game's ordinary log, with `--mixed`.
import server/scenarios { CommandResult, run_command, write_file }
import ../main { ann_log, bob_log, refusal, with_program, write_log }
import ../shorthand { log_text }

with scenarios

const corrected_frames = """
  input 0 ann N; input 0 bob N; simulate 0 a0;
  input 1 ann N; guess 1 bob N; simulate 1 x1; input 1 bob L; rewind 1; simulate 1 a1;
  input 2 ann N; input 2 bob L; simulate 2 a2
  """

const timely_frames = """
  input 0 ann N; input 0 bob N; simulate 0 a0; input 1 ann N; input 1 bob L; simulate 1 a1;
  input 2 ann N; input 2 bob L; simulate 2 a2
  """

const corrected_report = """
  Machine ann showed frames 0-2, and settled 3.
    1 late input, of which 0 matched the guess
    1 rewind, of which 1 changed what was shown
    Burst of 1 correction at frame 1
      At frame 1, frame 1 changed
        bob's input for frame 1 came 1 frame late: guessed "N", was "L"
  """

// Adds lines to a log, in order, so that each has the given line number.
fn with_lines(log: Str, added: [(Int, Str)]) -> Text {
  var lines = log.lines().map(line => "{line}\n")
  for (number, line) in added { lines.insert(number - 1, "{line}\n") }
  lines.join("")
}

test "events are read out of a game's ordinary log" {
  ann = with_lines(log_text("ann", corrected_frames), [
    (1, "Skyduel 1.4.2 starting"),
    (2, `[cfg] loaded {"vsync":true}`),
    (7, ""),
    (8, `{"type":"chat","text":"gg"}`),
    (13, "  [net] ping 32 ms"),
    (16, `{"fps":60}`),
  ])
  expected = """
    No divergence in frames 0-2, settled on two or more machines.

    {corrected_report}

    Machine bob showed frames 0-2, and settled 3.
      0 late inputs, of which 0 matched the guess
      0 rewinds, of which 0 changed what was shown

    """
  with_program(() => {
    write_file("ann.log", ann)
    write_file("bob.log", log_text("bob", timely_frames))
    expect run_command("report ann.log bob.log --mixed") == CommandResult {
      stdout: expected,
      stderr: "diverged: ann.log: passed over 5 other lines\n",
    }
  })
}

test "--mixed gives the answer of the same files without their other lines" {
  command = each("report", "summary", "frames")
  other = concat([[0xff], " [net] ping\r\n \n", `{"type":"chat"}`, "\n"])
  mixed = log_text("ann", ann_log).lines().flat_map(line => concat([other, line, "\n"]))
  with_program(() => {
    write_log("ann", ann_log)
    write_log("bob", bob_log)
    plain = run_command("{command} ann bob")
    expect run_command("{command} ann bob --mixed") == plain

    write_file("ann", mixed)
    expect run_command("{command} ann bob --mixed")
      == CommandResult { ..plain, stderr: "diverged: ann: passed over 26 other lines\n" }
    expect run_command("{command} ann bob").exit_code == 2
  })
}

test "an object of another type is refused, unless --mixed is given" {
  ann = with_lines(log_text("ann", corrected_frames), [(9, `{"type":"ping","frame":1,"ms":32}`)])
  expected = """
    Machine ann
    frame  runs  first seen  inputs        final  inputs       status
        0     1  a0          ann=N bob=N   a0     ann=N bob=N  settled
        1     2  x1          ann=N bob=N?  a1     ann=N bob=L  settled, corrected
        2     1  a2          ann=N bob=L   a2     ann=N bob=L  settled

    """
  with_program(() => {
    write_file("ann.log", ann)
    write_file("bob.log", log_text("bob", timely_frames))
    expect run_command("report ann.log bob.log")
      == refusal(`ann.log:9: "type": must be start, input, guess, rewind or simulate`)
    expect run_command("frames ann.log --mixed")
      == CommandResult { stdout: expected, stderr: "diverged: ann.log: passed over 1 other line\n" }
  })
}

test "mixed logs may be joined on standard input" {
  ann = log_text("ann", corrected_frames)
  bob = with_lines(log_text("bob", timely_frames.replace("a2", "b2")), [(4, `{"type":7}`)])
  expected = """
    Diverged at frame 2.
      Checksum a2 on ann
      Checksum b2 on bob
      They last agreed on frame 1.
      Their inputs match on every frame compared up to here, so suspect the simulation.

    All machines: 1 correction
      1 from bob alone

    Machine ann showed frames 0-2, and settled 3.
      1 late input, of which 0 matched the guess
      1 rewind, of which 1 changed what was shown
        1 from bob alone
      3 frames compared with another machine
      bob: 1 late input, 1 blamed; frames late: median 1, 95% 1, worst 1
      1 burst
        Burst of 1 correction at frame 1, worst at frame 1: 1 frame changed, blamed on bob

    Machine bob showed frames 0-2, and settled 3.
      0 late inputs, of which 0 matched the guess
      0 rewinds, of which 0 changed what was shown
      3 frames compared with another machine
      0 bursts

    """
  with_program(() => {
    expect run_command("summary - --mixed", input: "==> ann.log <==\n{ann}\n==> bob.log <==\n{bob}")
      == CommandResult {
        exit_code: 1,
        stdout: expected,
        stderr: "diverged: -: passed over 3 other lines\n",
      }
  })
}

test "each file has one count of other lines, after its warnings" {
  with_program(() => {
    write_log("bob", bob_log)
    write_file("cat", log_text("cat", "") + "x\n".repeat(1199) + log_text("dan", "") + "x")
    expect run_command("frames cat bob - --mixed", input: log_text("ann", "") + "\{\nx").stderr
      == """
        diverged: cat: passed over 1,200 other lines
        diverged: -:2: the last line is cut off, and was ignored
        diverged: -: passed over 1 other line

        """
  })
}

test "--mixed still reads an event after a byte-order mark" {
  joined = "\u{feff}{log_text("ann", ann_log)}\u{feff}{log_text("bob", bob_log)}"
  with_program(() => {
    write_log("ann", ann_log)
    write_log("bob", bob_log)
    expect run_command("report - --mixed", input: joined) == run_command("report ann bob")
  })
}

test "--mixed passes over half a pair in other lines, but not an event in text" {
  log = log_text("ann", "")
  event = `{"type":"simulate","frame":0,"checksum":"\ud801"}`
  other = each(`[chat] \ud801`, `{"type":"chat","value":"\ud801"}`, `{"sent":` + event + "}")
  with_program(() => {
    expect run_command("frames - --mixed", input: log + other).exit_code == 0
    expect run_command("frames - --mixed", input: "{log}[net] {event}")
      == refusal("-:2: there is an event in this line of text, and it needs a line of its own")
    expect run_command("frames -", input: log + `{"sent":` + event).exit_code == 2
  })
}

test "a cut-off line is forgiven if only other lines follow it" {
  cut = log_text("bob", timely_frames).replace(`me":2,"checksum":"a2"}`, "")
  expected = """
    No divergence in frames 0-1, settled on two or more machines.

    {corrected_report}

    Machine bob showed frames 0-1, and settled 2.
      0 late inputs, of which 0 matched the guess
      0 rewinds, of which 0 changed what was shown

    """
  messages = """
    diverged: bob.log:11: the last line is cut off, and was ignored
    diverged: bob.log: passed over 2 other lines

    """
  with_program(() => {
    write_file("ann.log", log_text("ann", corrected_frames))
    write_file("bob.log", "Skyduel 1.4.2 starting\n{cut}Segmentation fault\n")
    expect run_command("report ann.log bob.log --mixed")
      == CommandResult { stdout: expected, stderr: messages }
  })
}

test "--mixed accepts a log that a crash left with an other line and zero bytes" {
  steps = "input 0-1 ann N; input 0-1 bob N; simulate 0 c0; simulate 1 c1"
  expected = """
    Diverged at frame 1.
      Checksum c1 on ann
      Checksum x1 on bob
      They last agreed on frame 0.
      Their inputs match on every frame compared up to here, so suspect the simulation.

    Machine ann showed frames 0-1, and settled 2.
      0 late inputs, of which 0 matched the guess
      0 rewinds, of which 0 changed what was shown

    Machine bob showed frames 0-1, and settled 2.
      0 late inputs, of which 0 matched the guess
      0 rewinds, of which 0 changed what was shown

    """
  messages = """
    diverged: ann.log: passed over 2 other lines
    diverged: bob.log: passed over 1 other line

    """
  zeros = "\u{0}".repeat(4)
  with_program(() => {
    write_file("ann.log", "[net] ping 32 ms\n{log_text("ann", steps)}[net] pi{zeros}")
    write_file(
      "bob.log",
      log_text("bob", steps.replace("c1", "x1")) + `{"type":"chat","text":"gg"}` + zeros,
    )
    expect run_command("report --mixed ann.log bob.log")
      == CommandResult { exit_code: 1, stdout: expected, stderr: messages }
  })
}

test "--mixed refuses zero bytes after an other line, unless they end a machine's log" {
  (log, line) = (log_text("ann", ""), each("x\u{0}", "\{}\u{0}"))
  with_program(() => {
    expect run_command("frames - --mixed", input: "{log}{line}\n" + `{"type":"rewind","frame":0}`)
      == refusal("-:2: there are zero bytes here, before the end of the log")
    expect run_command("frames - --mixed", input: "{line}\n{log}")
      == refusal("-:1: a log has to begin with a start line")
    expect run_command("frames - --mixed", input: "{log}{line}\n{log_text("bob", "")}\{").stderr
      == """
        diverged: -:4: the last line is cut off, and was ignored
        diverged: -: passed over 1 other line

        """
    expect run_command("frames -", input: log + line).exit_code == 2
  })
}

test "--mixed refuses text that has a whole event in it" {
  last = `{"type":"simulate","frame":2,"checksum":"zz"}`
  with_program(() => {
    write_log("ann", ann_log)
    write_file("bob", log_text("bob", bob_log) + "[net] ping {last}" + each("", "32 ms"))
    expect run_command("report ann bob --mixed")
      == refusal("bob:9: there is an event in this line of text, and it needs a line of its own")
  })
}

test "the message for refused text depends on whether it has an event, or zero bytes" {
  steps = "input 0 ann N; input 0 bob N; simulate 0 a"
  (rewind, zeros) = (`{"type":"rewind","frame":0}`, "\u{0}".repeat(3))
  (ending, message) = each(
    ("[net] pi{zeros}\n{rewind}\n", "there are zero bytes here, before the end of the log"),
    (
      "[net] ping {rewind}\n",
      "there is an event in this line of text, and it needs a line of its own",
    ),
    ("[net] ping {rewind}{zeros}", "must be JSON, but has a syntax error at byte 1"),
  )
  with_program(() => {
    write_file("ann.log", log_text("ann", steps))
    write_file("bob.log", log_text("bob", steps) + ending)
    expect run_command("report ann.log bob.log --mixed") == refusal("bob.log:5: {message}")
  })
}

test "--mixed reads any other line with a zero byte, a broken object or a bad event as before" {
  in_text = `x {"type":"rewind","frame":0}` + "\u{0}"
  line = each("x\u{0}x\u{0}", "\u{0}x", in_text, "\u{0}", "\{x}", `{"a":`, `{"type":"rewind"}`)
  log = log_text("ann", "") + line + each("", "\n" + `{"type":"rewind","frame":0}`)
  with_program(() => {
    expect run_command("frames - --mixed", input: log) == run_command("frames -", input: log)
  })
}

test "a refusal under --mixed counts every line, and gives no count of other lines" {
  bob = log_text("bob", timely_frames)
  banner = "Skyduel 1.4.2 starting"
  bad_event = with_lines(bob, [(1, banner), (3, `{"fps":60}`), (7, `{"type":"rewind"}`)])
  cut_chat =
    with_lines(bob, [(2, "[net] connected"), (6, `{"type":"chat","te`), (7, "[net] ping 32 ms")])
  no_events = "{banner}\n" + `{"type":"chat","text":"anyone here?"}` + "\n"
  with_program(() => {
    write_file("ann.log", log_text("ann", corrected_frames))
    write_file("bob.log", bad_event)
    expect run_command("report ann.log bob.log --mixed") == refusal(`bob.log:7: "frame": is needed`)
    write_file("bob.log", cut_chat)
    expect run_command("summary ann.log bob.log --mixed")
      == refusal("bob.log:6: must be JSON, but ends too soon")
    write_file("bob.log", each(no_events, ""))
    expect run_command("report ann.log bob.log --mixed")
      == refusal("bob.log:1: a log has to begin with a start line")
  })
}
