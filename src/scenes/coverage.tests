// Whether a match that didn't diverge passes, and which frames count toward `--tail`.
import server/scenarios { CommandResult, run_command, write_file }
import ../main { bob_log, with_program, write_log }
import ../shorthand { log_text, on_time }

with scenarios

// Ann's log has lost the line that confirmed bob's input for this frame.
fn log_with_lost_input(lost: Int, frame_count: Int) -> Text {
  steps = on_time("q ".repeat(frame_count))
  log_text("ann", steps.replace("input {lost} bob", "guess {lost} bob"))
}

// In a match of three, these frames run with every input in time but ann's for the frame `lost`.
fn three_player_log(machine: Str, frame_count: Int, lost: Int? = none) -> Text {
  var log = ""
  for frame in 0..frame_count {
    log.add("{if frame == lost { "guess" } else { "input" }} {frame} ann N;")
    log.add("input {frame} bob N; input {frame} cat N; simulate {frame} c{frame};")
  }

  log_text(machine, log, players: "ann bob cat")
}

test "the frames reported as agreed leave out those that only one machine has" {
  later =
    "input 2 ann L; input 2 bob R; simulate 2 a2; input 3 ann L; input 3 bob R; simulate 3 a3;"
  with_program(() => {
    write_log("bob", bob_log)
    write_log("cat", bob_log + later)
    write_log("dan", "input 3 ann L; input 3 bob R; simulate 3 a3", first_frame: 3)
    outcome = run_command("report bob cat dan")
    expect outcome.exit_code == 0
      and outcome.stdout.starts_with("No divergence in 3 of frames 0-3,")
    expect run_command("report bob dan").exit_code == 3
  })
}

test "agreed frames and changed frames are counted if they have holes" {
  ann = """
    input 0-3 ann N; guess 0 bob N; input 1-3 bob N;
    simulate 0 a; simulate 1 x; simulate 2 c; simulate 3 y;
    input 0 bob R; rewind 0; simulate 0 a; simulate 1 b; simulate 2 c; simulate 3 d
    """
  bob = "input 0-1 ann N; input 0 bob R; input 1 bob N; simulate 0 a; simulate 1 b"
  cat = "input 3 ann N; input 3 bob N; simulate 3 d"
  expected = """
    No divergence in 3 of frames 0-3, settled on two or more machines.

    Machine ann showed frames 0-3, and settled 4.
      1 late input, of which 0 matched the guess
      1 rewind, of which 1 changed what was shown
      Burst of 1 correction at frame 3
        At frame 3, 2 of frames 1-3 changed
          bob's input for frame 0 came 4 frames late: guessed "N", was "R"

    Machine bob showed frames 0-1, and settled 2.
      0 late inputs, of which 0 matched the guess
      0 rewinds, of which 0 changed what was shown

    Machine cat showed frame 3, and settled 1.
      0 late inputs, of which 0 matched the guess
      0 rewinds, of which 0 changed what was shown

    """
  with_program(() => {
    write_log("ann", ann)
    write_log("bob", bob)
    write_log("cat", cat, first_frame: 3)
    expect run_command("report ann bob cat") == CommandResult { stdout: expected }
  })
}

test "a match that was mostly not compared gets no verdict" {
  with_program(() => {
    write_file("ann", log_with_lost_input(100, 1300))
    write_log("bob", on_time("q ".repeat(1300)).replace("900 q", "900 x"))
    outcome = run_command("report ann bob")
    expect outcome.exit_code == 3
    expect outcome.stdout.lines()[0]
      == "No verdict. No divergence in frames 0-99, but 1,200 frames that two or more machines showed couldn't be compared."
  })
}

test "--tail says how many frames may go uncompared" {
  (tail, exit_code, verdict) = each(
    (
      2,
      u8(3),
      "No verdict. No divergence in frames 0-1, but 3 frames that two or more machines showed couldn't be compared.",
    ),
    (3, u8(0), "No divergence in frames 0-1, settled on two or more machines."),
  )
  expected = """
    {verdict}

    Machine ann showed frames 0-5, and settled 2.
      Frame 2 isn't settled: bob's input was never confirmed.
      0 late inputs, of which 0 matched the guess
      0 rewinds, of which 0 changed what was shown

    Machine bob showed frames 0-4, and settled 5.
      0 late inputs, of which 0 matched the guess
      0 rewinds, of which 0 changed what was shown

    """
  with_program(() => {
    write_file("ann", log_with_lost_input(2, 6))
    write_log("bob", on_time("q ".repeat(5)).replace("4 q", "4 X"))
    expect run_command("report ann bob --tail {tail}")
      == CommandResult { exit_code, stdout: expected }
  })
}

test "the tail is 120 frames, unless it's given as 0 or more" {
  with_program(() => {
    write_file("ann", log_with_lost_input(1, 122))
    for (frame_count, exit_code) in [(121, 0), (122, 3)] {
      write_log("bob", on_time("q ".repeat(frame_count)))
      expect run_command("report ann bob").exit_code == exit_code
    }

    write_log("bob", on_time("q ".repeat(2)))
    expect run_command("report ann bob --tail 0").stdout.contains("in frame 0, but 1 frame that")
    expect run_command("report ann bob --tail -1").exit_code == 2
  })
}

test "a match gets no verdict if one machine of three was mostly not compared" {
  expected = """
    No verdict. No divergence in frames 0-3, but 3 frames couldn't be compared on cat.

    Machine ann showed frames 0-3, and settled 4.
      0 late inputs, of which 0 matched the guess
      0 rewinds, of which 0 changed what was shown

    Machine bob showed frames 0-3, and settled 4.
      0 late inputs, of which 0 matched the guess
      0 rewinds, of which 0 changed what was shown

    Machine cat showed frames 0-3, and settled 1.
      Frame 1 isn't settled: ann's input was never confirmed.
      0 late inputs, of which 0 matched the guess
      0 rewinds, of which 0 changed what was shown

    """
  with_program(() => {
    write_file("ann", three_player_log("ann", 4))
    write_file("bob", three_player_log("bob", 4))
    write_file("cat", three_player_log("cat", 4, lost: 1).replace("c2", "x2").replace("c3", "x3"))
    expect run_command("report ann bob cat --tail 2")
      == CommandResult { exit_code: 3, stdout: expected }
  })
}

test "the machine that was compared least is named, or the first given of a tie" {
  (args, frames) = each(
    ("ann bob cat", "1,000 frames couldn't be compared on cat"),
    ("ann bob dan cat --tail 0", "1,000 frames couldn't be compared on cat"),
    ("ann bob eve dan --tail 0", "1 frame couldn't be compared on eve"),
    ("dan ann bob eve --tail 0", "1 frame couldn't be compared on dan"),
  )
  with_program(() => {
    write_file("ann", three_player_log("ann", 1000))
    write_file("bob", three_player_log("bob", 1000))
    write_file("cat", three_player_log("cat", 1000, lost: 0))
    write_file("dan", three_player_log("dan", 2, lost: 1))
    write_file("eve", three_player_log("eve", 3, lost: 2))
    outcome = run_command("{each("report", "summary")} {args}")
    expect (outcome.exit_code, outcome.stdout.lines()[0])
      == (3, "No verdict. No divergence in frames 0-999, but {frames}.")
  })
}

test "each machine has a tail of its own, without the frames that it alone showed" {
  expected = """
    No divergence in frames 0-5, settled on two or more machines.

    All machines: 0 corrections

    Machine ann showed frames 0-5, and settled 6.
      0 late inputs, of which 0 matched the guess
      0 rewinds, of which 0 changed what was shown
      6 frames compared with another machine
      0 bursts

    Machine bob showed frames 0-5, and settled 4.
      Frame 4 isn't settled: ann's input was never confirmed.
      0 late inputs, of which 0 matched the guess
      0 rewinds, of which 0 changed what was shown
      4 frames compared with another machine
      0 bursts

    Machine cat showed frames 0-2, and settled 1.
      Frame 1 isn't settled: ann's input was never confirmed.
      0 late inputs, of which 0 matched the guess
      0 rewinds, of which 0 changed what was shown
      1 frame compared with another machine
      0 bursts

    Machine eve showed frames 0-7, and settled 8.
      0 late inputs, of which 0 matched the guess
      0 rewinds, of which 0 changed what was shown
      6 frames compared with another machine
      0 bursts

    """
  with_program(() => {
    write_file("ann", three_player_log("ann", 6))
    write_file("bob", three_player_log("bob", 6, lost: 4))
    write_file("cat", three_player_log("cat", 3, lost: 1))
    write_file("eve", three_player_log("eve", 8))
    expect run_command("summary ann bob cat eve --tail 2") == CommandResult { stdout: expected }
  })
}
