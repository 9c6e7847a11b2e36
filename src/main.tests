// These tests run the real main on a simulated machine.
import server/scenarios { CommandResult, run_command, start_command, write_file }
import ./shorthand { log_text }

// Ann guesses bob's input for frame 1 wrongly, and rewinds. She never hears of his next one.
const ann_log = """
  input 0 ann L; input 0 bob N; simulate 0 a0;
  input 1 ann L; guess 1 bob N; simulate 1 xx;
  input 1 bob R; rewind 1; simulate 1 a1;
  input 2 ann L; guess 2 bob R; simulate 2 a2;
  """

const bob_log = """
  input 0 bob N; guess 0 ann L; simulate 0 a0; input 0 ann L;
  input 1 bob R; input 1 ann L; simulate 1 a1;
  """

fn with_logs(scene: fn()) {
  scenarios.run(main, autostart: false, () => {
    write_file("ann", log_text("ann", ann_log))
    write_file("bob", log_text("bob", bob_log))
    scene()
  })
}

fn refusal(message: Str) -> CommandResult {
  CommandResult { exit_code: 2, stderr: "diverged: {message}\n" }
}

test "frames lists what was first seen beside what stood" with scenarios {
  expected = """
    Machine ann
    frame  runs  first seen  inputs        final  inputs        status
        0     1  a0          ann=L bob=N   a0     ann=L bob=N   settled
        1     2  xx          ann=L bob=N?  a1     ann=L bob=R   settled, corrected
        2     1  a2          ann=L bob=R?  a2     ann=L bob=R?  unsettled

    Machine bob
    frame  runs  first seen  inputs        final  inputs        status
        0     1  a0          ann=L? bob=N  a0     ann=L? bob=N  settled
        1     1  a1          ann=L bob=R   a1     ann=L bob=R   settled

    """
  with_logs(() => {
    expect run_command("frames ann bob") == CommandResult { stdout: expected }
  })
}

test "frames can list a part of one machine" with scenarios {
  expected = """
    Machine ann
    frame  runs  first seen  inputs        final  inputs       status
        1     2  xx          ann=L bob=N?  a1     ann=L bob=R  settled, corrected

    """
  with_logs(() => {
    expect run_command("frames ann bob --machine ann --from 1 --to 1")
      == CommandResult { stdout: expected }
    expect run_command("frames ann --from 3").stdout == "Machine ann: no frames to list\n"
    expect run_command("frames ann --machine cat") == refusal("there is no log for the machine cat")
    expect run_command("frames ann --from 2 --to 1").exit_code == 2
  })
}

test "a log that was cut off in a replay is read, with a warning" with scenarios {
  cut = log_text("ann", "input 0 ann L; guess 0 bob N; simulate 0 a0; rewind 0") + `{"type":"sim`
  with_logs(() => {
    outcome = run_command("frames -", input: cut)
    expect outcome.exit_code == 0 and outcome.stdout.ends_with("  undone\n")
    expect outcome.stderr == "diverged: -:6: the last line is cut off, and was ignored\n"
  })
}

test "a bad log is refused, with its file and line" with scenarios {
  with_logs(() => {
    write_file("cat", log_text("cat", "input 0 ann L; simulate 0 a0"))
    expect run_command("frames ann cat")
      == refusal("cat:3: frame 0 ran with neither an input nor a guess for bob")
    expect run_command("frames ann ann")
      == refusal("ann:1: there is already a log for the machine ann")
    expect run_command("frames x") == refusal("\"x\": no such file or folder")
  })
}

test "a reader that goes away ends the tool with 141" with scenarios {
  with_logs(() => {
    process = start_command("frames ann")
    process.close_output()
    expect process.wait_for_exit(1m) == 141
  })
}
