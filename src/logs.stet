// Turns the lines of a match's logs into one timeline for each machine.
import ./cut_off { is_cut_off }
import ./events { Event }
import ./other_lines
import ./timeline { Contradiction, Timeline }

pub type Problem =
  | malformed(reason: Text)
  | half_pair
  | zero_bytes
  | event_in_text
  | no_start
  | repeated_machine(machine: Text)
  | different_players(other_machine: Text)
  | contradiction(Contradiction)

pub data BadLine { number: Int, problem: Problem }

pub fn Problem.message(self) -> Text {
  match self {
    :malformed(reason) => reason
    :half_pair => "a checksum, a value or a name has half a surrogate pair"
    :zero_bytes => "there are zero bytes here, before the end of the log"
    :event_in_text => "there is an event in this line of text, and it needs a line of its own"
    :no_start => "a log has to begin with a start line"
    :repeated_machine(machine) => "there is already a log for the machine {machine}"
    :different_players(other) => "these aren't the players in the log of {other}"
    :contradiction(:unknown_player(player)) => "{player} isn't one of the start line's players"
    :contradiction(:conflicts_with_real_input(frame, player)) =>
      "{player}'s input for frame {frame} was already confirmed, with another value"
    :contradiction(:missing_input(frame, player)) =>
      "frame {frame} ran with neither an input nor a guess for {player}"
    :contradiction(:out_of_order(frame, expected)) =>
      "frame {frame} ran when frame {expected} was next"
    :contradiction(:rewind_out_of_range(frame)) =>
      "can't rewind to frame {frame}, which is ahead of the game or before the log began"
  }
}

// Reads one file, which may hold several machines' logs, one after another.
pub type LogFile {
  timelines: List<Timeline>,
  earlier_machines: Size,  // How many of the timelines came from other files.
  is_mixed: Bool,          // The game's other lines are passed over.
  line_number: Int = 0,
  // A cut-off line, or one that ends in zero bytes. It's refused if its machine's log goes on.
  crash: BadLine? = none,
  cut_off_lines: List<Int> = [],
  passed_over: Int = 0,
}

pub data Loaded { timelines: List<Timeline>, cut_off_lines: List<Int>, passed_over: Int }

pub fn LogFile.new(take earlier: List<Timeline>, is_mixed: Bool = false) -> LogFile {
  LogFile { earlier_machines: earlier.size, timelines: earlier, is_mixed }
}

// Whether this file has had a start line.
fn LogFile.has_started(self) -> Bool { @timelines.size != @earlier_machines }

fn LogFile.bad_line(self, take problem: Problem) -> BadLine {
  BadLine { number: @line_number, problem }
}

// What a line is, apart from the padding at its end.
type Line =
  | blank
  | event(Event)
  | other                    // One of a game's other lines, in a file that's read as mixed.
  | cut_off(reason: Text)    // The beginning of a JSON object, as a crash leaves it.
  | half_pair                // One of our types, with half a surrogate pair in a field that's read.
  | event_in_text            // It would be an other line, but for a whole event in it.
  | malformed(reason: Text)  // Anything else.

const padding = ascii_set(" \t\n\r\u{c}\u{0}")

// This and `ends_in_zeros` run on every line, and calling them costs about 2% of a report.
inline fn classify(raw_line: [u8], is_mixed: Bool) -> Line {
  text = raw_line.trim_end_chars(padding).trim_start()
  if text.is_empty() { return :blank }
  if events.has_half_pair(text) { return :half_pair }

  event = events.parse(text) catch e {
    // A line with zero bytes is read just as it is without --mixed, unless they're all at its end
    // and it's passed over.
    if is_mixed and not text.has(0) {
      kind = other_lines.kind_of(text)
      if kind is :other { return :other }
      if kind is :event_in_text and not raw_line.has(0) { return :event_in_text }
    }

    return if is_cut_off(text) { :cut_off("{e}") } else { :malformed("{e}") }
  }

  :event(event)
}

inline fn ends_in_zeros(raw_line: [u8]) -> Bool {
  raw_line[raw_line.trim_end_chars(padding).size..].has(0)
}

pub fn LogFile.add_line(edit self, raw_line: [u8]) {
  // A contradiction is never passed over, and a refusal gives the number of the line at fault.
  claim @line_number == old @line_number + 1
  claim if succeeds { Timeline.apply never failed }
  claim if fails BadLine(bad) { bad.number == @line_number or old @crash == bad }
  claim @is_mixed == old @is_mixed

  // A line that's accepted is blank, used as an event, listed for a warning, or passed over.
  claim if succeeds {
    raw_line.trim_end_chars(padding).is_empty()
      or LogFile.add_event returned _
      or @cut_off_lines.has(@line_number)
      or @passed_over == old @passed_over + 1
  }

  // Only --mixed passes over a line, and never one that reads as an event or has a zero byte inside
  // it. Such a line is counted, and changes no timeline, and no crash before it. Zero bytes at its
  // end are a crash, and are refused before a start line, as they would be on a line of their own.
  claim if @passed_over != old @passed_over {
    @is_mixed
      and not raw_line.trim_end_chars(padding).has(0)
      and not events.is_event(raw_line.trim_end_chars(padding).trim_start())
      and fails == (raw_line.has(0) and @timelines.size == @earlier_machines)
      and identical(self, LogFile {
        ..old self,
        line_number: @line_number,
        passed_over: old @passed_over + 1,
        crash: if succeeds and raw_line.has(0) and old @crash is none {
          BadLine { number: @line_number, problem: :zero_bytes }
        } else {
          old @crash
        },
      })
  }

  @line_number += 1
  match classify(raw_line, @is_mixed) {
    :blank => {}
    :event(event) => @add_event(event)
    :other => @passed_over += 1
    :cut_off(reason) => @forgive_cut_off(reason)
    :half_pair => fail @bad_line(:half_pair)
    // If the log went on after a crash, that's the first fault.
    :event_in_text => fail @crash else @bad_line(:event_in_text)
    :malformed(reason) => fail @crash else @bad_line(:malformed(reason))
  }

  if ends_in_zeros(raw_line) { @note_crash(:zero_bytes) }
}

fn LogFile.forgive_cut_off(edit self, reason: Str) {
  if @crash is some(earlier) { fail earlier }
  @note_crash(:malformed(reason))
  @cut_off_lines.push(@line_number)
}

fn LogFile.note_crash(edit self, take problem: Problem) {
  if not @has_started() { fail @bad_line(:no_start) }
  if @crash is none { @crash = @bad_line(problem) }
}

fn LogFile.add_event(edit self, event: Event) {
  // A crash ends its machine's log, so only another's start line may follow it.
  if event is :start(start) {
    @crash = none
    return @start_machine(Timeline(start))
  }

  if @crash is some(earlier) { fail earlier }
  if not @has_started() { fail @bad_line(:no_start) }
  @timelines[@timelines.size - 1].apply(event) catch contradiction {
    fail @bad_line(:contradiction(contradiction))
  }
}

fn LogFile.start_machine(edit self, take started: Timeline) {
  // No machine is compared with itself, or with one that had other players.
  claim succeeds == every other in old @timelines {
    other.machine != (old started).machine and other.players == (old started).players
  }

  for other in @timelines {
    if other.machine == started.machine { fail @bad_line(:repeated_machine(started.machine)) }
    if other.players != started.players { fail @bad_line(:different_players(other.machine)) }
  }

  @timelines.push(started)
}

pub fn LogFile.finish(take self) -> Loaded {
  if not @has_started() { fail BadLine { number: 1, problem: :no_start } }
  Loaded {
    passed_over: @passed_over,
    cut_off_lines: take @cut_off_lines,
    timelines: take @timelines,
  }
}
