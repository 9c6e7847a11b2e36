# Where the Match Diverged

`diverged` reads the logs of an online match that uses rollback, and rebuilds what each player first saw and what finally stood. It reports the first settled frame on which the machines disagreed, each machine's bursts of visible correction, and the late inputs behind them.

Build it with `stet release -o out/diverged`.

## Running it
`report` takes a log from each machine, or `-` for standard input. If the events are among a game's other lines, add `--mixed` to any command.

    $ out/diverged report examples/ann.jsonl examples/bob.jsonl
    Diverged at frame 8.
      Checksum c2ffbf4d on ann
      Checksum 96c43d41 on bob
      They last agreed on frame 7.
      They agree on 0 of 1 later settled frame.
      Their inputs match on every frame compared up to here, so suspect the simulation.

    Machine ann showed frames 0-11, and settled 10.
      Frame 10 isn't settled: bob's input was never confirmed.
      10 late inputs, of which 8 matched the guess
      2 rewinds, of which 2 changed what was shown
      Burst of 2 corrections at frames 4-7
        At frame 4, frames 3-4 changed
          bob's input for frame 3 came 2 frames late: guessed "idle", was "left"
        At frame 7, frames 6-7 changed
          bob's input for frame 6 came 2 frames late: guessed "left", was "jump"

    Machine bob showed frames 0-11, and settled 10.
      Frame 10 isn't settled: ann's input was never confirmed.
      10 late inputs, of which 9 matched the guess
      1 rewind, of which 1 changed what was shown
      Burst of 1 correction at frame 3
        At frame 3, frames 2-3 changed
          ann's input for frame 2 came 2 frames late: guessed "idle", was "right"

`summary` takes the same logs and options, and begins with the same verdict. Then it says whose inputs made the game jump, how late they ran, and which bursts to look at first. It lists each machine's worst `--top` (3) bursts.

    $ out/diverged summary examples/ann.jsonl examples/bob.jsonl
    Diverged at frame 8.
    ...

    All machines: 3 corrections
      2 from bob alone
      1 from ann alone

    Machine ann showed frames 0-11, and settled 10.
      Frame 10 isn't settled: bob's input was never confirmed.
      10 late inputs, of which 8 matched the guess
      2 rewinds, of which 2 changed what was shown
        2 from bob alone
      10 frames compared with another machine
      bob: 10 late inputs, 2 blamed; frames late: median 2, 95% 2, worst 2
      1 burst
        Burst of 2 corrections at frames 4-7, worst at frame 4: 2 frames changed, blamed on bob
    ...

`frames` lists the rebuilt frames, for every machine or for one `--machine`. A `?` marks an input that was a guess when the frame ran. A value is quoted if it has a `?`, a quote, a space or a control character.

    $ out/diverged frames examples/ann.jsonl --from 2 --to 4
    Machine ann
    frame  runs  first seen  inputs               final     inputs               status
        2     1  e68ba18b    ann=right bob=idle?  e68ba18b  ann=right bob=idle?  settled
        3     2  d2ef51d4    ann=right bob=idle?  74ac03a9  ann=right bob=left   settled, corrected
        4     2  6d1ed4e6    ann=right bob=idle?  9bab0229  ann=right bob=left?  settled, corrected

`report` and `summary` exit with 0 if no divergence was found, with 1 if one was, and with 3 if there's no verdict. That's when no frame could be compared, or when none diverged but more than `--tail` (120) frames that two or more machines showed couldn't be compared. The same limit then applies to each machine, counting the frames that it and another showed and that aren't among its compared frames. The machine with the highest count is named, or the first given of any that tie. Every command exits with 2 for a bad option, a log that's unreadable or contradicts itself, or lost output.

## What the words mean
- A frame is **settled** on a machine if every input for it and for the frames before it was confirmed, and no replay of them is still due. A right guess needs no replay. A wrong one holds the frame back until it's replayed, or until the machine has shown more than `--grace` (10) new frames since the real input came, which counts as a missed rewind.
- The machines **diverged** at the first frame that two of them settled with different checksums.
- A divergence's **hint** names the latest frame, up to its own, that its machines ran with different inputs. If there's none, it names the latest earlier frame that only one of them settled and that last ran on a wrong guess, as a missed rewind.
- All of a machine's rewinds between one new frame and the next count as **one rewind**, and so do those after its last new frame. A log doesn't say when the screen was drawn, so several redraws of a stalled game are reported as one.
- A **visible correction** is such a rewind, if its last replay finished, and left a frame with a different checksum than it had before the first. Corrections no more than `--gap` (15) frames apart are one **burst**.
- A late input is **blamed** if it differs from the guess that was on screen, which is the one that stood at the last new frame before the rewind, and the replay changed that frame. If only a later frame changed, it's blamed unless that frame had a wrong guess of its own. When no late input explains a correction, look for a changed guess, or a replay that isn't deterministic.
- If a frame's last replay ran on a guess, and the real input comes with that value before the next new frame or the log's end, the replay counts as having **run on the real input**. That goes for blame, causes and the count that matched, but `frames` still marks it as a guess.
- A correction's **cause** is one player alone if all of its blamed inputs are theirs, several players if they belong to two or more, and otherwise no late input. Players are listed first, by most corrections and then by name. Names are ordered by their bytes.
- A machine's **compared frames** are those that it and at least one other machine settled. If there are none, the verdict never checked it.
- A player's **lateness** covers all of their late inputs on that machine, blamed or not, each as late as when it first came. The median is the least lateness that at least half of them are within, and "95%" is the least that at least 95 in 100 are within.
- A burst's **worst correction** changed the most frames, and is the earliest of any that tie. Bursts rank by that number of frames, then by more corrections, then by which came first.

## The log format
Each machine writes one JSON object a line, in the order that its simulation met the events. Logs may be joined into one file. Other fields, such as a timestamp, are ignored.

| Line | Meaning |
|-|-|
| `{"type":"start","machine":"ann","players":["ann","bob"]}` | Begins a machine's log. Add `"first_frame"` if it isn't 0. The state before that frame mustn't rest on a guess. |
| `{"type":"input","frame":3,"player":"bob","value":"left"}` | A real input became known, from a local player or the network. It may be repeated. |
| `{"type":"guess","frame":3,"player":"bob","value":"idle"}` | A guess, which holds for that frame until a new guess or the real input comes. |
| `{"type":"simulate","frame":3,"checksum":"d2ef51d4"}` | The next frame ran, with an input or a guess for every player. The checksum is of the state after it. |
| `{"type":"rewind","frame":3}` | The machine went back, and frame 3 runs next. |

Values and checksums are strings, and are compared exactly. An event is refused if a checksum, a value, or a machine's or player's name has half a surrogate pair, such as a lone `\ud801`, so write binary data as hex. Whole pairs and U+FFFD are allowed, and so is half a pair in a field that's ignored. If a player leaves, keep logging an `input` for them, or no later frame can settle.

A machine's log ends at the end of its file, or before the next start line. Zero bytes and blank space at its end are passed over. If its last line is then the beginning of a JSON object, as when a crash cut it off, that line is ignored, with a warning. Every other damaged line is refused. That includes a cut-off line or zero bytes with a start line run on, so put a line break between logs when you join them.

### Events in a game's ordinary log
With `--mixed`, every command passes over two kinds of line, anywhere in a file or on standard input:
- Plain text, valid UTF-8 or not, which is a line that doesn't begin with `{` after any blank space.
- A whole JSON object whose "type" is missing, or isn't one of the five above. That includes a misspelled one.

The output and the exit code are those of the same files without these lines. So a cut-off line is still forgiven if only such lines follow it in its machine's log, and a file that has nothing else is refused. Line numbers count every line. Each accepted file that had any gets a count on standard error, which leaves out blank lines:

    diverged: ann.log: passed over 3 other lines

If a line would be passed over but for the zero bytes and blank space at its end, it's read as if a line break came before those, and counts as one other line. So a crash may leave `[net] pi` and zero bytes at the end of a machine's log, but zero bytes in the middle of one are refused.

Any other line with a zero byte, a line that begins with `{` and isn't valid JSON, and an event with a missing or bad field are read as they are without `--mixed`. Text that has a whole event in it, such as `[net] ping {"type":"rewind","frame":3}`, is refused, since passing over it could lose a real event. So give each event a line of its own, with no prefix.

### Size
The match is held in memory. An hour of four players at 60 frames a second (420 MB of logs) took about 3 seconds and under 1 GB, for `report` or `summary`. Every pair of machines is compared, so hundreds of logs take much longer for their size.

## What's proved, and what's tested
The proofs run from a log's events to the values that the report and the summary are worded from. Reading the logs is mostly only tested, and so is all printing. The proofs cover runs that don't panic or run out of memory, and take some of the standard library, such as its sorts, on trust. The claims share three one-line helpers with the code, which are only tested: `Timeline.shown_end`, `frame` and `is_replaying`. The claim on other lines also shares the code that trims a line and reads it as an event.

Proved:
- **Inputs.** An input is confirmed by its own line and no other, and then keeps its value and its first arrival. A frame runs with each real input that has come, and otherwise with the latest guess. An input is counted as late exactly if its frame had been shown.
- **Replays.** A replay's checksum replaces that frame's result and no other's. A frame's first run is kept as what was seen, and no event changes it.
- **Settling.** A machine's settled frames are exactly those before its first frame that has an unconfirmed input, was undone, or is still due a rewind. The reason that's given for that frame is true of it.
- **The verdict.** A divergence is only found at a frame that two machines settled with different final checksums. If there is such a frame, the first one is found. If there isn't, the agreed frames are exactly those that two or more machines settled. The match then passes, unless there are no such frames, or more than `--tail` frames that two or more machines showed went uncompared, in all or on any one machine. The count that's given is exact, and the machine that's named is the first with the highest count. `report` and `summary` each choose their exit code of 1, 0 or 3 to match.
- **Around a divergence.** The last agreed frame, and the later frames that are counted, are ones that every machine listed for the divergence has settled. The hint about inputs names the latest frame, up to the divergence, that two of those settled with different inputs, if there is one. The frame that's found for a missed rewind is the latest earlier one that only one of those settled and that last ran on a wrong guess, if there is one.
- **Corrections.** However many rewinds follow a new frame, they count as one. A frame counts as changed exactly if the last replay leaves it with another checksum than it had before them. None does if the log ends in that replay. Each rewind that changed a frame is one correction, and no other is.
- **Blame.** An input that matched the guess on screen is never blamed. A blamed input is given with that guess, its real value and its delay. Blame follows the rule above exactly, for the inputs that came before the next new frame or the log's end, and whose value their frame's last replay ran on. No other input is blamed for that rewind. If one of those was guessed wrong on screen, at or before a frame that changed, the correction blames some input.
- **Bursts.** Every correction is in exactly one burst, in order. A burst ends where the next correction is more than the gap away, and nowhere else.
- **Causes.** Each correction has exactly one cause, by the rule above. The causes are listed in order with their exact counts, and those add up to the corrections. A player is named as a cause only if a blamed input of theirs differed from its guess.
- **Compared frames.** Each machine's count is exact.
- **Lateness.** There are figures for exactly the players with a late input, in order. Each of those inputs counts once, and the count of blamed ones, the median, the 95% and the worst are as defined above.
- **Worst bursts.** The ranking has every burst once, in the order above. Each burst's worst correction, and the players blamed for it, are the right ones.
- **Refusals.** If a log contradicts itself, the command exits with 2, and prints no result. These count as contradictions, and nothing else does: an unknown player, an input or a guess that differs from a confirmed input, a frame that runs out of order or with neither an input nor a guess for a player, or a rewind to a frame that's ahead of the game or before the log began. The check for a log that has an earlier one's machine name, or other players, is proved too, but that the command stops there is only tested.
- **Other lines.** A line that's counted as passed over changes nothing but that count and the line number, except that zero bytes at its end are noted as a crash, or refused if no start line has come. That happens only in a file that's read as mixed, and never to a line that reads as an event or has a zero byte before its end.

Only tested:
- Reading a line as an event, refusing half a surrogate pair, deciding which damaged lines are forgiven, that no whole event is dropped, and naming the file and line of a refusal.
- Which lines `--mixed` passes over, finding an event in text, and that logs which are accepted without `--mixed` give the same answer with it.
- That every line, every log, `--grace`, `--gap` and `--mixed` reach the proved functions, that each event goes to its own machine, and that `main` exits with the code that the command chose.
- That `summary` gives each machine its own figures, adds up all of their corrections, lists the first `--top` bursts, and prints the same verdict as `report`.
- The count of late inputs that matched, how many frames after a divergence agree, which hint is given about its cause, the machine and players that a hint names, that no input is blamed twice, and that a replay which repeats itself changes neither the blame nor that count.
- All that's printed.

Besides examples, the tests compare the analysis and the refusals with slow models, on random logs and on damaged files. They play matches in a toy rollback engine, with planted bugs, interrupted replays and cut logs, and compare the corrections with what that engine drew. A script runs a long match through the built program. None of the logs came from a real game.
