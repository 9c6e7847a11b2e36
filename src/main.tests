// Runs the real main on a simulated machine. The tests of each subject are in scenes/, and share
// these helpers.
import server/scenarios { CommandResult, run_command, start_command, write_file }
import ./shorthand { log_text }

// Ann guesses bob's input for frame 1 wrongly, and rewinds. She never hears of his next one.
pub const ann_log = """
  input 0 ann L; input 0 bob N; simulate 0 a0;
  input 1 ann L; guess 1 bob N; simulate 1 xx;
  input 1 bob R; rewind 1; simulate 1 a1;
  input 2 ann L; guess 2 bob R; simulate 2 a2;
  """

pub const bob_log = """
  input 0 bob N; guess 0 ann L; simulate 0 a0; input 0 ann L;
  input 1 bob R; input 1 ann L; simulate 1 a1;
  """

// The disk starts empty, so each test writes the logs that it reads.
pub fn with_program(scene: fn()) { scenarios.run(main, autostart: false, scene) }

// Writes a machine's log, in a file that has the machine's name.
pub fn write_log(machine: Str, log: Str, first_frame: Int = 0, players: Str = "ann bob") {
  write_file(machine, log_text(machine, log, first_frame, players))
}

pub fn refusal(message: Str) -> CommandResult {
  CommandResult { exit_code: 2, stderr: "diverged: {message}\n" }
}

test "a reader that goes away ends the tool with 141" with scenarios {
  with_program(() => {
    write_log("ann", ann_log)
    process = start_command("frames ann")
    process.close_output()
    expect process.wait_for_exit(1m) == 141
  })
}

test "a log can't control the terminal" with scenarios {
  escape = "\u{1b}"
  hostile = log_text("{escape}[2J", "input 0 ann {escape}; input 0 bob N; simulate 0 {escape}")
  with_program(() => {
    write_log("ann", ann_log)
    outcome = run_command(
      each("report ann -", "summary ann -", "frames -", "report - cat"),
      input: hostile + each("", hostile),
    )
    expect not (outcome.stdout + outcome.stderr).contains(escape)
  })
}
