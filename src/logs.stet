// Turns the lines of a match's logs into one timeline for each machine.
import json
import ./events { Event }
import ./timeline { Contradiction, Timeline }

pub type Problem =
  | malformed(reason: Text)
  | no_start
  | repeated_machine(machine: Text)
  | different_players(other_machine: Text)
  | contradiction(Contradiction)

pub data BadLine { number: Int, problem: Problem }

pub fn Problem.message(self) -> Text {
  match self {
    :malformed(reason) => reason
    :no_start => "a log has to begin with a start line"
    :repeated_machine(machine) => "there is already a log for the machine {machine}"
    :different_players(other) => "these aren't the players in the log of {other}"
    :contradiction(:unknown_player(player)) => "{player} isn't one of the start line's players"
    :contradiction(:conflicts_with_real_input(frame, player)) =>
      "{player}'s input for frame {frame} was already confirmed, with another value"
    :contradiction(:missing_input(frame, player)) =>
      "frame {frame} ran with neither an input nor a guess for {player}"
    :contradiction(:out_of_order(frame, expected)) =>
      "frame {frame} ran when frame {expected} was next"
    :contradiction(:rewind_out_of_range(frame)) =>
      "can't rewind to frame {frame}, which is ahead of the game or before the log began"
  }
}

// Reads one file, which may hold several machines' logs, one after another.
pub type LogFile {
  timelines: List<Timeline>,
  earlier_machines: Size,  // How many of the timelines came from other files.
  line_number: Int = 0,
  cut_off: BadLine? = none,  // A half-written line, which is forgiven only if it's the last.
}

pub data Loaded { timelines: List<Timeline>, cut_off_line: Int? }

pub fn LogFile.new(take earlier: List<Timeline>) -> LogFile {
  LogFile { earlier_machines: earlier.size, timelines: earlier }
}

pub fn LogFile.add_line(edit self, raw_line: [u8]) {
  // A contradiction is never passed over, and a refusal gives the number of the line at fault.
  claim @line_number == old @line_number + 1
  claim if succeeds { Timeline.apply never failed }
  claim if fails BadLine(bad) { bad.number == @line_number or old @cut_off == bad }

  @line_number += 1
  line = raw_line.trim()
  if line.is_empty() { return }
  if @cut_off is some(earlier) { fail earlier }

  event = events.parse(line) catch e {
    bad = BadLine { number: @line_number, problem: :malformed("{e}") }
    if not is_half_written(line, e) { fail bad }
    @cut_off = bad
    return
  }

  @add_event(event) catch e {
    problem = match e {
      Problem(own) => own
      Contradiction(contradiction) => Problem.contradiction(contradiction)
    }

    fail BadLine { number: @line_number, problem }
  }
}

// A game that crashes may stop in the middle of a line. If that leaves a brace at its end, the
// brace is an inner one, and the parser runs out of text.
fn is_half_written(line: [u8], problem: json.Error) -> Bool {
  problem.cause == :not_json
    and line.starts_with(`{`)
    and (not line.ends_with(`}`) or problem.offset == line.size)
}

fn LogFile.add_event(edit self, event: Event) {
  if event is :start(start) { return @start_machine(Timeline(start)) }
  if @timelines.size == @earlier_machines { fail Problem.no_start }
  @timelines[@timelines.size - 1].apply(event)
}

fn LogFile.start_machine(edit self, take started: Timeline) {
  // No machine is compared with itself, or with one that had other players.
  claim succeeds == every other in old @timelines {
    other.machine != (old started).machine and other.players == (old started).players
  }

  for other in @timelines {
    if other.machine == started.machine { fail Problem.repeated_machine(started.machine) }
    if other.players != started.players { fail Problem.different_players(other.machine) }
  }

  @timelines.push(started)
}

pub fn LogFile.finish(take self) -> Loaded {
  if @timelines.size == @earlier_machines { fail BadLine { number: 1, problem: :no_start } }
  Loaded { cut_off_line: @cut_off?.number, timelines: take @timelines }
}
