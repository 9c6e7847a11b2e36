# Where the Match Diverged

In an online match that uses rollback, each machine guesses the other players' inputs, and rewinds when the real ones arrive. Most rewinds are harmless, but sometimes the machines end up disagreeing about the match.

`diverged` tells the two apart. It reads a log from each machine, and rebuilds what each player first saw and what finally stood. It reports the first settled frame on which the machines disagreed, each machine's bursts of visible correction, and the late inputs behind them.

## Running it
Build it with `stet release -o out/diverged`. Then give `report` a log from each machine, or `-` for standard input.

    $ out/diverged report examples/ann.jsonl examples/bob.jsonl
    Diverged at frame 8.
      Checksum c2ffbf4d on ann
      Checksum 96c43d41 on bob
      They last agreed on frame 7.
      They agree on 0 of 1 later settled frame.
      Their inputs match on every frame compared up to here, so suspect the simulation.

    Machine ann showed frames 0-11, and settled 10.
      Frame 10 isn't settled: bob's input was never confirmed.
      10 late inputs, of which 8 matched the guess
      2 rewinds, of which 2 changed what was shown
      Burst of 2 corrections at frames 4-7
        At frame 4, frames 3-4 changed
          bob's input for frame 3 came 2 frames late: guessed "idle", was "left"
        At frame 7, frames 6-7 changed
          bob's input for frame 6 came 2 frames late: guessed "left", was "jump"

    Machine bob showed frames 0-11, and settled 10.
      Frame 10 isn't settled: ann's input was never confirmed.
      10 late inputs, of which 9 matched the guess
      1 rewind, of which 1 changed what was shown
      Burst of 1 correction at frame 3
        At frame 3, frames 2-3 changed
          ann's input for frame 2 came 2 frames late: guessed "idle", was "right"

Here rewinds made the game jump on both machines, which is ordinary. The real fault is at frame 8, where the same inputs gave different results.

| Exit code | Meaning |
|-|-|
| 0 | No divergence was found. |
| 1 | The machines diverged. |
| 2 | An option was bad, a log was unreadable or contradicted itself, or output was lost. |
| 3 | There is no verdict, because too little could be compared. |

`summary` takes the same logs and options, and has the same verdict and exit code. Use it on a long match. It says whose inputs made the game jump, how late they ran, and which bursts to look at first.

    $ out/diverged summary examples/ann.jsonl examples/bob.jsonl
    Diverged at frame 8.
      Checksum c2ffbf4d on ann
      Checksum 96c43d41 on bob
      They last agreed on frame 7.
      They agree on 0 of 1 later settled frame.
      Their inputs match on every frame compared up to here, so suspect the simulation.

    All machines: 3 corrections
      2 from bob alone
      1 from ann alone

    Machine ann showed frames 0-11, and settled 10.
      Frame 10 isn't settled: bob's input was never confirmed.
      10 late inputs, of which 8 matched the guess
      2 rewinds, of which 2 changed what was shown
        2 from bob alone
      10 frames compared with another machine
      bob: 10 late inputs, 2 blamed; frames late: median 2, 95% 2, worst 2
      1 burst
        Burst of 2 corrections at frames 4-7, worst at frame 4: 2 frames changed, blamed on bob

    Machine bob showed frames 0-11, and settled 10.
      Frame 10 isn't settled: ann's input was never confirmed.
      10 late inputs, of which 9 matched the guess
      1 rewind, of which 1 changed what was shown
        1 from ann alone
      10 frames compared with another machine
      ann: 10 late inputs, 1 blamed; frames late: median 2, 95% 2, worst 2
      1 burst
        Burst of 1 correction at frame 3, worst at frame 3: 2 frames changed, blamed on ann

`frames` lists the rebuilt frames, and exits with 0 or 2. A `?` marks an input that was a guess when the frame ran.

    $ out/diverged frames examples/ann.jsonl --from 2 --to 4
    Machine ann
    frame  runs  first seen  inputs               final     inputs               status
        2     1  e68ba18b    ann=right bob=idle?  e68ba18b  ann=right bob=idle?  settled
        3     2  d2ef51d4    ann=right bob=idle?  74ac03a9  ann=right bob=left   settled, corrected
        4     2  6d1ed4e6    ann=right bob=idle?  9bab0229  ann=right bob=left?  settled, corrected

| Option | Commands | What it does |
|-|-|-|
| `--mixed` | All | It reads the events out of a game's ordinary log. |
| `--grace 10` | All | A rewind counts as missed once it's more than this many frames late. |
| `--gap 15` | `report`, `summary` | Corrections this many frames apart, or fewer, are in one burst. |
| `--tail 120` | `report`, `summary` | A match passes only if at most this many frames went uncompared, in all and on each machine. |
| `--top 3` | `summary` | It lists this many of each machine's worst bursts. |
| `--machine`, `--from`, `--to` | `frames` | They choose one machine, and the first and last frames to list. |

The numbers in the table are the defaults.

## The log format
Each machine writes one JSON object a line, in the order that its simulation met the events. It has to log a checksum for every simulation of every frame, including replays. Other fields, such as a timestamp, are ignored.

| Line | Meaning |
|-|-|
| `{"type":"start","machine":"ann","players":["ann","bob"]}` | Begins a machine's log. Add `"first_frame"` if it isn't 0. The state before that frame mustn't rest on a guess. |
| `{"type":"input","frame":3,"player":"bob","value":"left"}` | A real input became known, from a local player or the network. It may be repeated. |
| `{"type":"guess","frame":3,"player":"bob","value":"idle"}` | A guess, which holds for that frame until a new guess or the real input comes. |
| `{"type":"simulate","frame":3,"checksum":"d2ef51d4"}` | The next frame ran, with an input or a guess for every player. The checksum is of the state after it. |
| `{"type":"rewind","frame":3}` | The machine went back, and frame 3 runs next. |

Values and checksums are strings, and are compared exactly, so write binary data as hex. If a player leaves, keep logging an `input` for them, or no later frame can settle. Logs may be joined into one file, with a line break between them.

If a crash cut off a log's last line, that line is ignored with a warning. Zero bytes at a log's end are ignored too. Any other damage gets the log refused, with its file and line. [NOTES.md](NOTES.md) has the fine points.

With `--mixed`, the events may be among a game's other lines, as long as each has a line of its own, with no prefix. It passes over plain text, and JSON objects whose "type" isn't one of the five above. The answer is that of the same files without those lines, and standard error says how many each file had.

## What the words mean
The verdict uses these words:
- A frame is **settled** on a machine if every input for it and for the frames before it was confirmed, and no replay of them is still due. A right guess needs no replay. A wrong one holds the frame back until it's replayed, or until the machine has shown more than `--grace` new frames since the real input came. That counts as a **missed rewind**.
- A machine's **compared frames** are those that it and at least one other machine settled.
- The machines **diverged** at the first frame that two of them settled with different checksums. That's reported even if later frames agree, and the report says how many do.
- A frame is **uncompared** in the match if two or more machines showed it, but fewer than two settled it. It's uncompared on a machine if that machine and another showed it, but it isn't among that machine's compared frames. There is **no verdict** if no frame could be compared, or if none diverged but either count is over `--tail`.
- A divergence's **hint** names the latest frame, up to its own, that its machines ran with different inputs. If there's none, it names the latest earlier frame that only one of them settled and that had a missed rewind. Failing that, it says to suspect the simulation if they all agreed on the frame before, and otherwise that their inputs may have differed earlier.

The lines about each machine use these:
- All of a machine's replays between one new frame and the next count as **one rewind**, and so do those after its last new frame. A log doesn't say when the screen was drawn, so several redraws of a stalled game are reported as one.
- A **visible correction** is a rewind whose last replay finished, and left a frame with a different checksum than it had before the first. Corrections no more than `--gap` frames apart are one **burst**.
- A late input is **blamed** if it differs from the guess that was on screen at the last new frame before the rewind, and the replay changed its frame. If only a later frame changed, it's blamed unless that frame had a wrong guess of its own. When no late input explains a correction, look for a changed guess, or a replay that isn't deterministic.
- A correction's **cause** is one player alone if all of its blamed inputs are theirs, several players if they belong to two or more, and otherwise no late input.
- A player's **lateness** covers all of their late inputs on that machine, blamed or not. The median is the least lateness that at least half of them are within, and "95%" is the least that at least 95 in 100 are within.
- A burst's **worst correction** changed the most frames, and is the earliest of any that tie. Bursts rank by that number of frames, then by more corrections, then by which came first.

## Limits
- A match that's shorter than `--tail` can pass on one compared frame. Frames that one machine alone showed never count toward `--tail`, so a match can also pass when one log is very short.
- `--mixed` passes over an event that's wrapped in another object, has a misspelled type, or begins after text and is torn across lines. Losing it can change the verdict.
- `--mixed` refuses text that quotes an event, such as `[net] ping {"type":"rewind","frame":3}`, since the event may be real. It also refuses a line that begins with `{` and isn't valid JSON, such as `{"fps":NaN}`, unless it's a cut-off last line.
- If an input reaches the checksum a frame later, the wrong player can be blamed.
- The hint may name an old, harmless difference in inputs. It can also say to suspect the simulation when two machines missed the same rewind before a third's log began.
- The state before a log's first frame is taken to be confirmed. So a log that begins on a wrong guess can show a false divergence, and is refused if it has the rewind that mends that guess.
- The match is held in memory. An hour of four players at 60 frames a second (420 MB of logs) takes about 3 seconds and under 1 GB. Every pair of machines is compared, so hundreds of logs take much longer for their size.

## What's proved, and what's tested
The analysis is proved, from a log's events to the values that the report and the summary are worded from. Reading the logs is mostly only tested, and so is all printing.

**Rebuilding a machine's frames is proved.**
- Each frame runs with the real inputs that have come, and otherwise with the latest guesses. A confirmed input keeps its value and its first arrival.
- A replay replaces its own frame's result, and never changes what was first seen.
- The settled frames are exactly those defined above, and the reason that's given for the first unsettled one is true.
- An event is a contradiction exactly if it names an unknown player, differs from a confirmed input, runs a frame out of order or with neither an input nor a guess for a player, or rewinds to a frame that's ahead of the game or before the log. The command then exits with 2, and prints no result.

**The verdict is proved.**
- A divergence is found exactly if two machines settled a frame with different checksums, and it's at the first such frame.
- Otherwise, the match passes exactly if some frame was compared, and no count of uncompared frames is over `--tail`. The agreed frames, the counts and the machine that's named are right.
- `report` and `summary` choose the exit code that matches the verdict.
- A divergence has the right last agreed frame, number of later frames and kind of hint, and the hint names the right frame.

**Corrections and blame are proved.**
- Each rewind that changed a frame is one correction, with exactly the frames that changed, and is in exactly one burst. A burst ends only at a gap of more than `--gap`.
- An input that matched the guess on screen is never blamed. Blame follows the rule above, among the inputs that came before the next new frame or the log's end, and whose value their frame last ran with. A blamed input is given with the guess that was on screen, its real value and its delay.
- Each correction has exactly one cause, and the causes add up to the corrections.
- The counts of late inputs and compared frames, each player's lateness, each burst's worst correction and the ranking of bursts are as defined above.

**One rule about `--mixed` is proved.** Only `--mixed` passes over a line, and never one that reads as an event. Passing over a line changes no machine's frames or inputs.

**These are only tested:**
- Tests alone check how a line is read as an event, which damage is forgiven, which lines `--mixed` passes over, and that no whole event is dropped. They also check the file and line of a refusal, and that a repeated machine or a log with other players stops the command.
- They check that every log and option reaches the proved functions, that each event goes to its own machine, and that the program exits with the code that was chosen.
- They check how many late inputs matched, that no input is blamed twice, and that a replay which repeats itself changes neither that count nor the blame.
- They check which machines had which checksum at a divergence, how many later frames agree, and the machines and inputs that a hint quotes.
- They check all that's printed, including that `summary` gives each machine its own figures and has the same verdict as `report`.

The proofs cover runs that don't panic or run out of memory, and take some of the standard library, such as its sorts, on trust. The claims share a little code with the program, which is only tested: `Timeline.shown_end`, `Timeline.frame`, `Timeline.is_replaying`, and the code that trims a line and reads it as an event.

Besides examples, the tests compare the program with slow models, on random logs and on damaged files. They also play matches in a toy rollback engine with planted bugs, and a script runs a long match through the built program. None of the logs came from a real game. To check it all, run `stet prove --thorough` and then `stet test --thorough --scripts`.
