// Logs that contradict themselves, that a crash cut off, or that are damaged in other ways.
import server/scenarios { CommandResult, run_command, write_file }
import ../main { ann_log, bob_log, refusal, with_program, write_log }
import ../shorthand { log_text, on_time }

with scenarios

table Contradictory | lines: Str      | message: Str {
  stranger          | "input 0 cat L" | "cat isn't one of the start line's players"
  changed_input     | "input 1 bob N" | "bob's input for frame 1 was already confirmed, with another value"
  skipped_frame     | "simulate 4 a4" | "frame 4 ran when frame 3 was next"
  forward_rewind    | "rewind 4"      | "can't rewind to frame 4, which is ahead of the game or before the log began"
}

const half_pair_message = "a checksum, a value or a name has half a surrogate pair"

// A log of one frame, whose input and checksum are written into its JSON as they are given.
fn raw_log(machine: Str, value: Str, checksum: Str) -> Text {
  log_text(machine, "input 0 bob VALUE; simulate 0 CHECKSUM", players: "bob")
    .replace("VALUE", value)
    .replace("CHECKSUM", checksum)
}

test "a bad log is refused, with its file and line" {
  with_program(() => {
    write_log("ann", ann_log)
    write_log("cat", "input 0 ann L; simulate 0 a0")
    expect run_command("frames ann cat")
      == refusal("cat:3: frame 0 ran with neither an input nor a guess for bob")
    expect run_command("frames ann ann")
      == refusal("ann:1: there is already a log for the machine ann")
    expect run_command("frames x") == refusal("\"x\": no such file or folder")
  })
}

test "a contradiction after a divergence still gets no verdict" {
  bad = each(Contradictory.all)
  with_program(() => {
    write_log("bob", bob_log)
    write_file("cat", log_text("cat", ann_log.replace("a0", "zz") + bad.lines))
    expect run_command("{each("report", "summary")} bob cat") == refusal("cat:14: {bad.message}")
  })
}

test "a log that contradicts itself gets no summary" {
  ann = "input 0 ann N; input 0 bob N; simulate 0 z0; input 0 bob R"
  with_program(() => {
    write_log("ann", ann)
    expect run_command("summary ann")
      == refusal("ann:5: bob's input for frame 0 was already confirmed, with another value")
  })
}

test "a log that was cut off in a replay is read, with a warning" {
  cut = log_text("ann", "input 0 ann L; guess 0 bob N; simulate 0 a0; rewind 0") + `{"type":"sim`
  with_program(() => {
    outcome = run_command("frames -", input: cut)
    expect outcome.exit_code == 0 and outcome.stdout.ends_with("  undone\n")
    expect outcome.stderr == "diverged: -:6: the last line is cut off, and was ignored\n"
  })
}

test "a crashed log may have another joined after it, and may end in zero bytes" {
  ann = log_text("ann", on_time("a b")) + `{"type":"inp`
  bob = log_text("bob", on_time("a z", bob: "R")).trim() + "\u{0}".repeat(4)
  expected = """
    Diverged at frame 1.
      Checksum b on ann
      Checksum z on bob
      They last agreed on frame 0.
      They ran frame 1 with different inputs:
        On ann, bob's was confirmed as "N"
        On bob, bob's was confirmed as "R"

    Machine ann showed frames 0-1, and settled 2.
      0 late inputs, of which 0 matched the guess
      0 rewinds, of which 0 changed what was shown

    Machine bob showed frames 0-1, and settled 2.
      0 late inputs, of which 0 matched the guess
      0 rewinds, of which 0 changed what was shown

    """
  with_program(() => {
    write_file("match", "{ann}\n{bob}")
    expect run_command("report match") == CommandResult {
      exit_code: 1,
      stdout: expected,
      stderr: "diverged: match:8: the last line is cut off, and was ignored\n",
    }
  })
}

test "each log in a file may have crashed, but only at its end" {
  ann = log_text("ann", "") + `{"ty` + "\n\u{0}\n"
  with_program(() => {
    expect run_command("frames -", input: ann + log_text("bob", "") + `{`).stderr == """
      diverged: -:2: the last line is cut off, and was ignored
      diverged: -:5: the last line is cut off, and was ignored

      """
    expect run_command("frames -", input: log_text("ann", "") + "\u{0}\n" + `{`)
      == refusal("-:2: there are zero bytes here, before the end of the log")
  })
}

test "zero bytes with a start line run on are refused" {
  joined = log_text("ann", on_time("a b")) + "\u{0}\u{0}" + log_text("bob", "")
  with_program(() => {
    outcome = run_command("report -", input: joined)
    expect (outcome.exit_code, outcome.stdout) == (2, "")
    expect outcome.stderr.starts_with("diverged: -:8: must be JSON")
  })
}

test "a whole last event with junk after it is refused" {
  with_program(() => {
    write_log("ann", on_time("a b"))
    write_file("bob", log_text("bob", on_time("a z")).trim() + " x")
    outcome = run_command("report ann bob")
    expect (outcome.exit_code, outcome.stdout) == (2, "")
    expect outcome.stderr.starts_with("diverged: bob:7: must be JSON")
  })
}

// Changes one byte of a log, or cuts the log there.
test "a damaged log gets a report or a refusal, and never both" (position: u16, new_byte: u8?) {
  var damaged = log_text("ann", ann_log).into_bytes()
  index = Int(position) % damaged.size
  if new_byte is some(byte) { damaged[index] = byte } else { damaged.truncate(index) }
  with_program(() => {
    write_log("bob", bob_log)
    write_file("ann", damaged)
    outcome = run_command("report bob ann")
    if outcome.exit_code == 2 {
      expect outcome.stdout == "" and outcome.stderr.starts_with("diverged: ann:")
    } else {
      expect outcome.exit_code is 0 | 1 | 3 and outcome.stdout.contains("\nMachine bob showed")
    }
  })
}

test "checksums that differ in half a surrogate pair are refused" {
  with_program(() => {
    write_file("ann", raw_log("ann", "N", `\ud801`))
    write_file("bob", raw_log("bob", "N", `\ud802`))
    expect run_command("{each("report", "summary", "frames")} ann bob {each("", "--mixed")}")
      == refusal("ann:3: {half_pair_message}")
  })
}

test "whole pairs, U+FFFD and half a pair in an ignored field are read" {
  expected = """
    Diverged at frame 0.
      Checksum 😀 on ann
      Checksum 😁 on bob
      No earlier frame could be compared on all of them.
      Their inputs match on this frame, but they may have differed before it.

    Machine ann showed frame 0, and settled 1.
      0 late inputs, of which 0 matched the guess
      0 rewinds, of which 0 changed what was shown

    Machine bob showed frame 0, and settled 1.
      0 late inputs, of which 0 matched the guess
      0 rewinds, of which 0 changed what was shown

    """
  with_program(() => {
    write_file("ann", raw_log("ann", `\ufffd","note":"\ud801`, `\ud83d\ude00`))
    write_file("bob", raw_log("bob", `\ufffd`, `\ud83d\ude01`))
    expect run_command("report ann bob") == CommandResult { exit_code: 1, stdout: expected }
  })
}
