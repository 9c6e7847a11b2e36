// What `report` says about each machine's rewinds, corrections and bursts.
import server/scenarios { CommandResult, run_command }
import ../main { ann_log, bob_log, with_program, write_log }
import ../shorthand { log_text, on_time }

with scenarios

// Ann replays after each packet. The first makes her guess "R" for bob's frame 1, which was "N".
const first_packet = """
  input 0 ann L; guess 0 bob N; simulate 0 a; input 1 ann L; guess 1 bob N; simulate 1 b;
  input 0 bob R; guess 1 bob R; rewind 0; simulate 0 x; simulate 1 y;
  """

// Reports on this log of ann's, beside one of bob's that has every input in time.
fn expect_report(log: Str, ann_part: Str) {
  bob_part = """
    Machine bob showed frames 0-1, and settled 2.
      0 late inputs, of which 0 matched the guess
      0 rewinds, of which 0 changed what was shown
    """
  write_log("ann", log)
  write_log("bob", on_time("x", bob: "R") + on_time("z", from: 1))
  expect run_command("report ann bob") == CommandResult { stdout: "{ann_part}\n\n{bob_part}\n" }
}

test "an ordinary rewind is reported as a correction, and not a divergence" {
  expected = """
    No divergence in frames 0-1, settled on two or more machines.

    Machine ann showed frames 0-2, and settled 2.
      Frame 2 isn't settled: bob's input was never confirmed.
      1 late input, of which 0 matched the guess
      1 rewind, of which 1 changed what was shown
      Burst of 1 correction at frame 1
        At frame 1, frame 1 changed
          bob's input for frame 1 came 1 frame late: guessed "N", was "R"

    Machine bob showed frames 0-1, and settled 2.
      1 late input, of which 1 matched the guess
      0 rewinds, of which 0 changed what was shown

    """
  with_program(() => {
    write_log("ann", ann_log)
    write_log("bob", bob_log)
    expect run_command("report ann bob") == CommandResult { stdout: expected }
  })
}

test "a replay that ends as it began is no correction, and its input matched" {
  log = """
    input 0 ann L; guess 0 bob N; simulate 0 a; input 1 ann L; guess 1 bob N; simulate 1 b;
    guess 0 bob R; rewind 0; simulate 0 x; input 0 bob N; rewind 0; simulate 0 a; simulate 1 b
    """
  expected = """
    No verdict. No frame is settled on more than one machine.

    Machine ann showed frames 0-1, and settled 1.
      Frame 1 isn't settled: bob's input was never confirmed.
      1 late input, of which 1 matched the guess
      1 rewind, of which 0 changed what was shown

    """
  with_program(() => {
    expect run_command("report -", input: log_text("ann", log))
      == CommandResult { exit_code: 3, stdout: expected }
  })
}

test "a guess that's replaced before the next new frame was never seen" {
  log = """
    {first_packet} input 1 bob N; rewind 1; simulate 1 z;
    input 2 ann L; guess 2 bob N; simulate 2 w
    """
  expected = """
    No divergence in frames 0-1, settled on two or more machines.

    Machine ann showed frames 0-2, and settled 2.
      Frame 2 isn't settled: bob's input was never confirmed.
      2 late inputs, of which 1 matched the guess
      1 rewind, of which 1 changed what was shown
      Burst of 1 correction at frame 1
        At frame 1, frames 0-1 changed
          bob's input for frame 0 came 2 frames late: guessed "N", was "R"
    """
  with_program(() => expect_report(log, expected))
}

test "a guess that stands when a new frame runs was seen" {
  log = """
    {first_packet} input 2 ann L; guess 2 bob R; simulate 2 v;
    input 1 bob N; guess 2 bob N; rewind 1; simulate 1 z; simulate 2 w
    """
  expected = """
    No divergence in frames 0-1, settled on two or more machines.

    Machine ann showed frames 0-2, and settled 2.
      Frame 2 isn't settled: bob's input was never confirmed.
      2 late inputs, of which 0 matched the guess
      2 rewinds, of which 2 changed what was shown
      Burst of 2 corrections at frames 1-2
        At frame 1, frames 0-1 changed
          bob's input for frame 0 came 2 frames late: guessed "N", was "R"
        At frame 2, frames 1-2 changed
          bob's input for frame 1 came 2 frames late: guessed "R", was "N"
    """
  with_program(() => expect_report(log, expected))
}

test "a wrong guess is blamed though a replay guessed the real input just before it came" {
  ann = """
    input 0 ann N; guess 0 bob N; simulate 0 a; input 1 ann N; guess 1 bob N; simulate 1 b;
    input 0 bob R; guess 1 bob R; rewind 0; simulate 0 x; simulate 1 y;
    input 1 bob R; input 2 ann N; input 2 bob R; simulate 2 z
    """
  bob = "input 0-2 ann N; input 0-2 bob R; simulate 0 x; simulate 1 y; simulate 2 z"
  expected = """
    No divergence in frames 0-2, settled on two or more machines.

    Machine ann showed frames 0-2, and settled 3.
      2 late inputs, of which 0 matched the guess
      1 rewind, of which 1 changed what was shown
      Burst of 1 correction at frame 1
        At frame 1, frames 0-1 changed
          bob's input for frame 0 came 2 frames late: guessed "N", was "R"
          bob's input for frame 1 came 1 frame late: guessed "N", was "R"

    Machine bob showed frames 0-2, and settled 3.
      0 late inputs, of which 0 matched the guess
      0 rewinds, of which 0 changed what was shown

    """
  with_program(() => {
    write_log("ann", ann)
    write_log("bob", bob)
    expect run_command("report ann bob") == CommandResult { stdout: expected }
    expect run_command("summary ann bob").stdout.contains("bob: 2 late inputs, 2 blamed;")
    expect run_command("frames ann --from 1 --to 1").stdout
      .ends_with("ann=N bob=R?  settled, corrected\n")
  })
}

test "a replay's guess isn't taken for an input that comes later, or with another value" {
  log = """
    input 0 ann N; guess 0 bob N; simulate 0 a;
    guess 0 bob R; rewind 0; simulate 0 a2; input 0 bob R;
    input 1 ann N; guess 1 bob R; simulate 1 b;
    guess 1 bob L; rewind 1; simulate 1 b2;
    input 2 ann N; guess 2 bob L; simulate 2 c;
    input 1 bob L; guess 2 bob U; rewind 2; simulate 2 c2; input 2 bob D;
    input 3 ann N; input 3 bob D; simulate 3 d;
    rewind 2; simulate 2 c3; simulate 3 d2
    """
  expected = """
    No verdict. No frame is settled on more than one machine.

    Machine ann showed frames 0-3, and settled 4.
      3 late inputs, of which 1 matched the guess
      4 rewinds, of which 4 changed what was shown
      Burst of 4 corrections at frames 0-3
        At frame 0, frame 0 changed
          bob's input for frame 0 came 1 frame late: guessed "N", was "R"
        At frame 1, frame 1 changed
          No late input explains this
        At frame 2, frame 2 changed
          No late input explains this
        At frame 3, frames 2-3 changed
          bob's input for frame 2 came 1 frame late: guessed "U", was "D"

    """
  with_program(() => {
    write_log("ann", log)
    expect run_command("report ann") == CommandResult { exit_code: 3, stdout: expected }
    expect run_command("summary ann").stdout
      .contains("\n  2 from bob alone\n  2 that no late input explains\n")
  })
}

test "rewinds after the last new frame are one, and may undo each other" {
  log = """
    input 0 ann L; guess 0 bob N; simulate 0 a; input 1 ann L; guess 1 bob N; simulate 1 b;
    guess 1 bob R; rewind 1; simulate 1 y; input 0 bob N; input 1 bob N; rewind 1; simulate 1 b
    """
  expected = """
    No verdict. No frame is settled on more than one machine.

    Machine ann showed frames 0-1, and settled 2.
      2 late inputs, of which 2 matched the guess
      1 rewind, of which 0 changed what was shown

    """
  with_program(() => {
    expect run_command("report -", input: log_text("ann", log))
      == CommandResult { exit_code: 3, stdout: expected }
  })
}

test "rewinds make no correction if the log ends before the last is replayed" {
  expected = """
    No divergence in frame 0, settled on two or more machines.

    Machine ann showed frames 0-1, and settled 1.
      Frame 1 isn't settled: the log ends before its replay.
      2 late inputs, of which 1 matched the guess
      1 rewind, of which 0 changed what was shown
    """
  with_program(() => expect_report("{first_packet} input 1 bob N; rewind 1", expected))
}

test "--gap decides where a burst ends" {
  with_program(() => {
    write_log("ann", "{ann_log} input 2 bob U; rewind 2; simulate 2 b2")
    expect run_command("report ann").stdout.contains("Burst of 2 corrections at frames 1-2\n")
    expect run_command("report ann --gap 0").stdout.count("Burst of 1 correction") == 2
  })
}

test "the gap is 15 frames, unless it's given" {
  (distance, burst_count) = each((15, 1), (16, 2))
  log = "{on_time("q")} rewind 0; simulate 0 x; {on_time("q ".repeat(distance), from: 1)}"
    + "rewind {distance}; simulate {distance} x"
  with_program(() => {
    expect run_command("{each("report", "summary")} -", input: log_text("ann", log)).stdout
        .count("Burst of")
      == burst_count
  })
}
