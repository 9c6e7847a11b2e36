// Turns the lines of a match's logs into one timeline for each machine.
import ./cut_off { is_cut_off }
import ./events { Event }
import ./other_lines
import ./timeline { Contradiction, Timeline }

pub type Problem =
  | malformed(reason: Text)
  | half_pair
  | zero_bytes
  | event_in_text
  | no_start
  | repeated_machine(machine: Text)
  | different_players(other_machine: Text)
  | contradiction(Contradiction)

pub data BadLine { number: Int, problem: Problem }

pub fn Problem.message(self) -> Text {
  match self {
    :malformed(reason) => reason
    :half_pair => "a checksum, a value or a name has half a surrogate pair"
    :zero_bytes => "there are zero bytes here, before the end of the log"
    :event_in_text => "there is an event in this line of text, and it needs a line of its own"
    :no_start => "a log has to begin with a start line"
    :repeated_machine(machine) => "there is already a log for the machine {machine}"
    :different_players(other) => "these aren't the players in the log of {other}"
    :contradiction(:unknown_player(player)) => "{player} isn't one of the start line's players"
    :contradiction(:conflicts_with_real_input(frame, player)) =>
      "{player}'s input for frame {frame} was already confirmed, with another value"
    :contradiction(:missing_input(frame, player)) =>
      "frame {frame} ran with neither an input nor a guess for {player}"
    :contradiction(:out_of_order(frame, expected)) =>
      "frame {frame} ran when frame {expected} was next"
    :contradiction(:rewind_out_of_range(frame)) =>
      "can't rewind to frame {frame}, which is ahead of the game or before the log began"
  }
}

// Reads one file, which may hold several machines' logs, one after another.
pub type LogFile {
  timelines: List<Timeline>,
  earlier_machines: Size,  // How many of the timelines came from other files.
  is_mixed: Bool,          // The game's other lines are passed over.
  line_number: Int = 0,
  // A cut-off line, or one that ends in zero bytes. It's refused if its machine's log goes on.
  crash: BadLine? = none,
  cut_off_lines: List<Int> = [],
  passed_over: Int = 0,
}

pub data Loaded { timelines: List<Timeline>, cut_off_lines: List<Int>, passed_over: Int }

const padding = ascii_set(" \t\n\r\u{c}\u{0}")

pub fn LogFile.new(take earlier: List<Timeline>, is_mixed: Bool = false) -> LogFile {
  LogFile { earlier_machines: earlier.size, timelines: earlier, is_mixed }
}

pub fn LogFile.add_line(edit self, raw_line: [u8]) {
  // A contradiction is never passed over, and a refusal gives the number of the line at fault.
  claim @line_number == old @line_number + 1
  claim if succeeds { Timeline.apply never failed }
  claim if fails BadLine(bad) { bad.number == @line_number or old @crash == bad }
  claim @is_mixed == old @is_mixed

  // Only --mixed passes over a line, and never one that reads as an event or has a zero byte inside
  // it. Such a line is counted, and changes no timeline, and no crash before it. Zero bytes at its
  // end are a crash, and are refused before a start line, as they would be on a line of their own.
  claim if @passed_over != old @passed_over {
    @is_mixed
      and not raw_line.trim_end_chars(padding).has(0)
      and not events.is_event(raw_line.trim_end_chars(padding).trim_start())
      and fails == (raw_line.has(0) and @timelines.size == @earlier_machines)
      and identical(self, LogFile {
        ..old self,
        line_number: @line_number,
        passed_over: old @passed_over + 1,
        crash: if succeeds and raw_line.has(0) and old @crash is none {
          BadLine { number: @line_number, problem: :zero_bytes }
        } else {
          old @crash
        },
      })
  }

  @line_number += 1
  line = raw_line.trim_end_chars(padding)
  ends_in_zeros = raw_line[line.size..].has(0)
  if not line.is_empty() {
    @add_text(
      line.trim_start(),
      may_be_other: @is_mixed and not line.has(0),
      ends_in_zeros: ends_in_zeros,
    )
  }

  if ends_in_zeros { @note_crash(:zero_bytes) }
}

fn LogFile.add_text(edit self, line: [u8], may_be_other: Bool, ends_in_zeros: Bool) {
  // A line that's accepted is used as an event, listed for a warning, or counted as passed over.
  claim if succeeds {
    LogFile.add_event returned _
      or @cut_off_lines.has(@line_number)
      or (may_be_other and @passed_over == old @passed_over + 1)
  }

  if events.has_half_pair(line) { fail BadLine { number: @line_number, problem: :half_pair } }
  event = events.parse(line) catch e {
    kind: other_lines.Kind = if may_be_other { other_lines.kind_of(line) } else { :ours }
    if kind is :other {
      @passed_over += 1
      return
    }

    if @crash is some(earlier) { fail earlier }

    // A line with zero bytes that isn't passed over is refused just as it is without --mixed.
    if kind is :event_in_text and not ends_in_zeros {
      fail BadLine { number: @line_number, problem: :event_in_text }
    }

    problem = Problem.malformed("{e}")
    if not is_cut_off(line) { fail BadLine { number: @line_number, problem } }
    @note_crash(problem)
    @cut_off_lines.push(@line_number)
    return
  }

  if @crash.take() is some(earlier) and event is not :start(_) { fail earlier }
  @add_event(event) catch e {
    problem = match e {
      Problem(own) => own
      Contradiction(contradiction) => Problem.contradiction(contradiction)
    }

    fail BadLine { number: @line_number, problem }
  }
}

fn LogFile.note_crash(edit self, take problem: Problem) {
  if @timelines.size == @earlier_machines {
    fail BadLine { number: @line_number, problem: :no_start }
  }

  if @crash is none { @crash = BadLine { number: @line_number, problem } }
}

fn LogFile.add_event(edit self, event: Event) {
  if event is :start(start) { return @start_machine(Timeline(start)) }
  if @timelines.size == @earlier_machines { fail Problem.no_start }
  @timelines[@timelines.size - 1].apply(event)
}

fn LogFile.start_machine(edit self, take started: Timeline) {
  // No machine is compared with itself, or with one that had other players.
  claim succeeds == every other in old @timelines {
    other.machine != (old started).machine and other.players == (old started).players
  }

  for other in @timelines {
    if other.machine == started.machine { fail Problem.repeated_machine(started.machine) }
    if other.players != started.players { fail Problem.different_players(other.machine) }
  }

  @timelines.push(started)
}

pub fn LogFile.finish(take self) -> Loaded {
  if @timelines.size == @earlier_machines { fail BadLine { number: 1, problem: :no_start } }
  Loaded {
    passed_over: @passed_over,
    cut_off_lines: take @cut_off_lines,
    timelines: take @timelines,
  }
}
