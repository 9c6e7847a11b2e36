// What `frames` lists.
import server/scenarios { CommandResult, run_command }
import ../main { ann_log, bob_log, refusal, with_program, write_log }
import ../shorthand { log_text, on_time }

with scenarios

test "frames lists what was first seen beside what stood" {
  expected = """
    Machine ann
    frame  runs  first seen  inputs        final  inputs        status
        0     1  a0          ann=L bob=N   a0     ann=L bob=N   settled
        1     2  xx          ann=L bob=N?  a1     ann=L bob=R   settled, corrected
        2     1  a2          ann=L bob=R?  a2     ann=L bob=R?  unsettled

    Machine bob
    frame  runs  first seen  inputs        final  inputs        status
        0     1  a0          ann=L? bob=N  a0     ann=L? bob=N  settled
        1     1  a1          ann=L bob=R   a1     ann=L bob=R   settled

    """
  with_program(() => {
    write_log("ann", ann_log)
    write_log("bob", bob_log)
    expect run_command("frames ann bob") == CommandResult { stdout: expected }
  })
}

test "frames can list a part of one machine" {
  expected = """
    Machine ann
    frame  runs  first seen  inputs        final  inputs       status
        1     2  xx          ann=L bob=N?  a1     ann=L bob=R  settled, corrected

    """
  with_program(() => {
    write_log("ann", ann_log)
    write_log("bob", bob_log)
    expect run_command("frames ann bob --machine ann --from 1 --to 1")
      == CommandResult { stdout: expected }
    expect run_command("frames ann --from 3").stdout == "Machine ann: no frames to list\n"
    expect run_command("frames ann --machine cat") == refusal("there is no log for the machine cat")
    expect run_command("frames ann --from 2 --to 1").exit_code == 2
  })
}

test "frames quotes a value that looks like a guess, and gives each frame's status" {
  log = """
    input 0-3 ann N; input 0 bob ok?; guess 1-3 bob N;
    simulate 0 a; simulate 1 b; simulate 2 c; simulate 3 d;
    input 1 bob R; guess 2 bob R; rewind 1; simulate 1 x; simulate 2 y
    """
  expected = """
    Machine ann
    frame  runs  first seen  inputs           final  inputs           status
        0     1  a           ann=N bob="ok?"  a      ann=N bob="ok?"  settled
        1     2  b           ann=N bob=N?     x      ann=N bob=R      settled, corrected
        2     2  c           ann=N bob=N?     y      ann=N bob=R?     unsettled, corrected
        3     1  d           ann=N bob=N?     d      ann=N bob=N?     undone

    """
  with_program(() => {
    write_log("ann", log)
    expect run_command("frames ann") == CommandResult { stdout: expected }
  })
}

test "--from and --to apply to every machine, even one that has none of those frames" {
  ann = "input 0-1 ann N; input 0-1 bob N; simulate 0 a; simulate 1 b"
  bob = "input 1-4 ann N; input 1-4 bob N; simulate 1 b; simulate 2 c; simulate 3 d; simulate 4 e"
  expected = """
    Machine ann: no frames to list

    Machine bob
    frame  runs  first seen  inputs       final  inputs       status
        2     1  c           ann=N bob=N  c      ann=N bob=N  settled
        3     1  d           ann=N bob=N  d      ann=N bob=N  settled

    """
  with_program(() => {
    write_log("ann", ann)
    write_log("bob", bob, first_frame: 1)
    expect run_command("frames ann bob --from 2 --to 3") == CommandResult { stdout: expected }
  })
}

test "frames begins where the log does, and a replay alone isn't marked as corrected" {
  log = log_text("ann", "{on_time("q", from: 90)} rewind 90; simulate 90 q", first_frame: 90)
  expected = """
    Machine ann
    frame  runs  first seen  inputs       final  inputs       status
       90     2  q           ann=L bob=N  q      ann=L bob=N  settled

    """
  with_program(() => {
    expect run_command("frames -", input: log) == CommandResult { stdout: expected }
  })
}

test "the grace is 10 frames, unless it's given" {
  (option, waited, status) =
    each(("", 10, "unsettled"), ("", 11, "settled"), ("--grace 9", 10, "settled"))
  log = "input 0 ann L; guess 0 bob U; simulate 0 z; input 0 bob N;"
    + on_time("q ".repeat(waited), from: 1)
  with_program(() => {
    expect run_command("frames - --to 0 {option}", input: log_text("ann", log)).stdout
      .ends_with("  {status}\n")
  })
}
