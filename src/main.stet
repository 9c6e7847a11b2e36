// The command line. This is the only module that reads files or prints.
import cli
import io
import system
import ./coverage
import ./disagreement
import ./events { FrameNumber }
import ./frame_table
import ./logs { BadLine, LogFile }
import ./report
import ./settling { Settled }
import ./summary
import ./timeline { Timeline }
import ./verdicts { Verdict }

// Finds where the machines in an online match diverged, from their rollback logs.
data Options {
  command: Command,
  grace: FrameCount = 10,  // a rewind counts as missed once it's over this many frames late
  mixed: Bool,             // pass over the other lines in a game's log
}

type Command =
  | report(logs: LogFiles, ReportOptions)  // give the first divergence, and each machine's bursts
  // give the verdict, and sum up the match
  | summary(logs: LogFiles, ReportOptions, SummaryOptions)
  | frames(logs: LogFiles, FramesOptions)  // list what each machine first showed, and what stood

data ReportOptions {
  gap: FrameCount = 15,    // corrections this many frames apart, or fewer, are in one burst
  tail: FrameCount = 120,  // give no verdict if more frames than this couldn't be compared
}

data SummaryOptions {
  top: BurstCount = 3,  // list this many of each machine's worst bursts
}

data FramesOptions {
  machine: Text?,         // list only this machine
  from: FrameNumber = 0,  // the first frame to list
  to: FrameNumber?,       // the last frame to list
} where from <= (to else from), "--from is after --to"

type LogFiles = List<cli.FileOrDash> where it.size > 0
type FrameCount = Int where it >= 0
type BurstCount = Int where it >= 0

Options is cli.Cli { command as "COMMAND", grace as "--grace FRAMES" }

ReportOptions is cli.Cli { gap as "--gap FRAMES", tail as "--tail FRAMES" }

SummaryOptions is cli.Cli { top as "--top COUNT" }

FramesOptions is cli.Cli {
  machine as "--machine NAME", from as "--from FRAME", to as "--to FRAME"
}

// Stops the command with this message.
data Trouble { message: Text }

const trouble_code: u8 = 2

table exit_code(verdict: Verdict) -> u8 {
  :agreed(_)                 => 0
  :diverged(_)               => 1
  :too_little_compared(_, _) => 3
  :nothing_compared          => 3
}

fn print_message(message: Str) { Log.line("diverged: {system.unquoted_line(message)}") }

fn read_file(name: cli.FileOrDash, take earlier: List<Timeline>, is_mixed: Bool) -> List<Timeline> {
  var file = LogFile(earlier, is_mixed)
  loaded = {
    io.reader_or_stdin(name.path()).each_line(line => file.add_line(line))
    file.finish()
  } catch e {
    fail match e {
      BadLine(bad) => Trouble { message: "{name.text()}:{bad.number}: {bad.problem.message()}" }
      io.Error(reason) => Trouble { message: "{reason}" }
    }
  }

  for number in loaded.cut_off_lines {
    print_message("{name.text()}:{number}: the last line is cut off, and was ignored")
  }

  if loaded.passed_over > 0 {
    print_message("{name.text()}: passed over {loaded.passed_over.with_noun("other line")}")
  }

  take loaded.timelines
}

fn read_machines(names: [cli.FileOrDash], grace: Int, is_mixed: Bool) -> List<Settled> {
  var timelines = List<Timeline>(), machines = List<Settled>()
  for name in names { timelines = read_file(name, timelines, is_mixed) }
  for rebuilt in take timelines { machines.push(settling.settle(rebuilt, grace)) }
  machines
}

fn print(text: Str) {
  io.with_stdout(add => add(text)) catch e { fail Trouble { message: "output was lost: {e}" } }
}

// What a script may conclude from the exit code of `report` or `summary`.
spec fn is_right_exit_code(code: u8, machines: [Settled], tail: Int) -> Bool {
  if any frame: Int { disagreement.disagree(machines, frame) } {
    code == 1
  } else if any frame: Int { coverage.is_compared(machines, frame) } {
    is_thin =
      coverage.too_many_in_match(machines, tail) or coverage.too_many_on_a_machine(machines, tail)
    code == if is_thin { 3 } else { 0 }
  } else {
    code == 3
  }
}

fn print_report(machines: [Settled], options: ReportOptions) -> u8 {
  claim if succeeds { is_right_exit_code(result, machines, options.tail) }

  verdict = verdicts.compare(machines, options.tail)
  print(report.render(verdict, machines, options.gap))
  exit_code(verdict)
}

fn print_summary(machines: [Settled], options: ReportOptions, top: BurstCount) -> u8 {
  claim if succeeds { is_right_exit_code(result, machines, options.tail) }

  verdict = verdicts.compare(machines, options.tail)
  print(summary.render(verdict, machines, options.gap, top))
  exit_code(verdict)
}

fn list_frames(machines: [Settled], options: FramesOptions) -> u8 {
  var tables = List<Text>()
  for settled in machines {
    if options.machine is some(name) and name != settled.timeline.machine { continue }
    tables.push(
      frame_table.render(settled, options.from, options.to else settled.timeline.shown_end())
    )
  }

  if options.machine is some(name) and tables.is_empty() {
    fail Trouble { message: "there is no log for the machine {name}" }
  }

  print(tables.join("\n"))
  0
}

fn run(options: Options) -> u8 {
  claim if succeeds and options.command is :report(_, wanted) | :summary(_, wanted, _) {
    any read_machines(_, grace, is_mixed) returned machines {
      grace == options.grace
        and is_mixed == options.mixed
        and is_right_exit_code(result, machines, wanted.tail)
    }
  }

  match options.command {
    :report(names, wanted) =>
      print_report(read_machines(names, options.grace, options.mixed), wanted)
    :summary(names, wanted, listing) =>
      print_summary(read_machines(names, options.grace, options.mixed), wanted, listing.top)
    :frames(names, wanted) =>
      list_frames(read_machines(names, options.grace, options.mixed), wanted)
  }
}

fn main() -> u8 {
  // A log that contradicts itself gets no verdict, and no table.
  claim before print(_) { Timeline.apply never failed }
  claim if Timeline.apply failed _ { result == 2 }

  options = cli.read<Options>("diverged") catch e { return cli.report(e) }
  run(options) catch trouble {
    print_message(trouble.message)
    trouble_code
  }
}
