# Reviews

## 2027-01-09, at e9571a5
One bug, in blame and its counts. No verdict or exit code went against README.md, and nothing panicked.

### What was tried
- 1,500 random matches of two or three players, from a rollback engine written for this review, with reordered and repeated packets and planted divergences. Half replayed once a frame, and half after each packet. The verdicts, corrections, blame and late inputs were compared with what the engine drew. Each match also ran under `--mixed`, with other lines put in.
- `--mixed` on 45 odd lines, such as lone surrogates, repeated names, 5,000 levels of nesting, invalid UTF-8, quoted events and lines of 70 MB.
- A last line cut at every byte, and then followed by nothing, zero bytes, text or a run-on event.
- The same log twice, a link, a pipe, a folder, the report piped back in, a full disk, control characters in names, frame 2^53 - 1, and the largest value of each option.
- An hour's log with a rewind on every frame, one with a rewind of 108,000 frames, and one with a huge burst among thousands of small ones. Each took under a second. 200 logs of a minute each took 4 seconds.

### Bug: a late input that differs from the guess on screen isn't blamed, and counts as matching
It happens when an engine replays after each packet, and two of a player's inputs come between one new frame and the next. Run `report` on this log:

    {"type":"start","machine":"ann","players":["ann","bob"]}
    {"type":"input","frame":0,"player":"ann","value":"N"}
    {"type":"guess","frame":0,"player":"bob","value":"N"}
    {"type":"simulate","frame":0,"checksum":"a"}
    {"type":"input","frame":1,"player":"ann","value":"N"}
    {"type":"guess","frame":1,"player":"bob","value":"N"}
    {"type":"simulate","frame":1,"checksum":"b"}
    {"type":"input","frame":0,"player":"bob","value":"R"}
    {"type":"guess","frame":1,"player":"bob","value":"R"}
    {"type":"rewind","frame":0}
    {"type":"simulate","frame":0,"checksum":"x"}
    {"type":"simulate","frame":1,"checksum":"y"}
    {"type":"input","frame":1,"player":"bob","value":"R"}
    {"type":"input","frame":2,"player":"ann","value":"N"}
    {"type":"input","frame":2,"player":"bob","value":"R"}
    {"type":"simulate","frame":2,"checksum":"z"}

**The right answer** blames both of bob's late inputs, and says that 0 matched. README.md blames a late input "if it differs from the guess that was on screen, which is the one that stood at the last new frame before the rewind, and the replay changed that frame". For frame 1 that guess was "N", the input was "R", and the checksum went from b to y. The input came before anything more was drawn.

**The program** leaves frame 1's input out, and `summary` says "2 late inputs, 1 blamed":

      2 late inputs, of which 1 matched the guess
      1 rewind, of which 1 changed what was shown
      Burst of 1 correction at frame 1
        At frame 1, frames 0-1 changed
          bob's input for frame 0 came 2 frames late: guessed "N", was "R"

It gives the right answer if both inputs come before the rewind, or if a needless replay of frame 1, with the same checksum, follows the second input. The player sees the same in all three.

In the random matches that replayed after each packet, this missed 1,447 of 12,882 wrong guesses, and changed no correction's cause. Those that replayed once a frame missed none. If an engine revises a guess and replays just before the real input comes, the correction gets "No late input explains this".

The count of matches is less clear than the blame. NOTES.md goes by "the last guess that was on screen", and the last line of src/timeline.tests expects such an input to match. But the ticket in 92dd87c gives blame and that count the same rule.

### For the owner to decide
README.md or NOTES.md allows each of these. Each was tried, and could hurt a user.
1. **A match can exit with 0 though a machine was hardly checked.** ann's log of 10,000 frames and bob's of 1 give "No divergence in frame 0". With three logs of 1,000 frames, where every checksum of cat's is wrong and cat's log lacks one input for frame 0, it's "No divergence in frames 0-999". A script that reads only the exit code passes both.
2. **The default `--tail` can pass a short match that diverged.** Two logs of 100 frames differ from frame 50, and one lacks an input for frame 1. That exits with 0, on one compared frame.
3. **`--mixed` refuses text that quotes an event, though the ticket passes over all plain text.** One line such as `[net] recv {"type":"input","frame":3,"player":"bob","value":"left"}`, or a player's `[chat] bob: {"type":"rewind","frame":3}`, gets the log refused. This is the first question in NOTES.md.
4. **`--mixed` can lose a real event, with only the count of other lines to show it.** Let bob's last line be the `simulate` that diverges. The exit code goes from 1 to 0 if it's wrapped, as `{"level":"warn","event":{…}}`, if its type is misspelled, or if it begins after some text and is torn across two lines.
5. **`--mixed` refuses a log over damage in a line that isn't ours.** Examples are a crash that leaves `[net] pi` and zero bytes at the end, `{"fps":NaN}`, a chat object in Latin-1, and `{net} ping`. The ticket asks for this.

The ticket in 92dd87c has settled two more, which act as described: a log that begins on a wrong guess, and one that ends after `--grace` with a rewind still to come, are both reported as divergences.

## 2027-01-09, at e7acba6
One new bug, which can change the verdict, but needs unusual text. Nothing panicked. The code hasn't changed since the review above, so its bug and its five gaps still stand.

### What was tried
- All that `report`, `summary` and `frames` print, and their exit codes, against a model written for this review, on 5,000 random matches. They had one to five machines, spectators, different first frames, interrupted replays, missed rewinds, CR LF, shuffled fields and small values of each option. Nothing differed. The model takes the rule in the bug above as it's built.
- Odd content in our own five events, with and without `--mixed`: escapes, repeated fields, huge numbers, deep nesting, and frames such as `0.0` and `-0`.
- Last lines with escapes, emoji, exponents and nested values, cut at every byte.
- UTF-16, gzip, tar, lines that end in CR alone, a slow pipe, closed streams, odd file names, and a log with its own report appended.
- An hour of four players with a rewind on every frame and one huge rewind among them, 16 logs of 64 players, 1.5 GB of zero bytes after a log, and millions of braces under `--mixed`. Each took under 6 seconds and 2 GB.

### Bug: different checksums or inputs count as equal if they differ only in half a surrogate pair
It takes a log that writes binary data as UTF-16 characters, such as a 16-bit button mask as one character. Python's `json.dumps(chr(0xd801))` writes such a string. Logs that use hex or words aren't affected. Run `report` on this log:

    {"type":"start","machine":"ann","players":["bob"]}
    {"type":"input","frame":0,"player":"bob","value":"N"}
    {"type":"simulate","frame":0,"checksum":"\ud801"}
    {"type":"start","machine":"bob","players":["bob"]}
    {"type":"input","frame":0,"player":"bob","value":"N"}
    {"type":"simulate","frame":0,"checksum":"\ud802"}

**The right answer** is "Diverged at frame 0" and exit code 1, as it is for `\uc801` and `\uc802`. README.md says that values and checksums "are compared exactly", and rule 2 in NOTES.md says that no divergence is missed. Refusing the line would be fair too, as invalid UTF-8 is refused.

**The program** says "No divergence in frame 0", and exits with 0, with no warning. So does `summary`.

Inputs go wrong too. Here ann's log ends just before an ordinary rewind:

    {"type":"start","machine":"ann","players":["bob"]}
    {"type":"guess","frame":0,"player":"bob","value":"\ud801"}
    {"type":"simulate","frame":0,"checksum":"a"}
    {"type":"input","frame":0,"player":"bob","value":"\ud802"}
    {"type":"start","machine":"bob","players":["bob"]}
    {"type":"input","frame":0,"player":"bob","value":"\ud802"}
    {"type":"simulate","frame":0,"checksum":"b"}

By rule 1, her frame isn't settled, so the right answer is no verdict and exit code 3. The program says "Diverged at frame 0" and "1 matched the guess", and exits with 1. If she does replay the frame, the correction gets "No late input explains this". A second `input` of `\ud803` for that frame isn't refused as a contradiction.

### For the owner to decide
README.md or NOTES.md allows each of these, and each was tried. The numbers go on from the list above.

6. **If an input shows in the checksum a frame later, the wrong player can be named.** Let bob's late input for frame 0 be what changes frame 1, and let cat's for frame 1 be guessed wrong too, with no effect yet. Only cat's is blamed, and `summary` says "1 from cat alone". In a game that always works that way, this can happen whenever two players' wrong guesses are a frame apart in one rewind.
7. **One old, harmless difference in inputs takes the place of "suspect the simulation".** ann never replays a wrong guess at frame 0 that changes nothing, the checksums agree up to frame 8999, and a simulation bug comes at 9000. The only hint is "They ran frame 0 with different inputs".
8. **The report can say to suspect the simulation though a log shows a missed rewind.** ann never replays a wrong guess at frame 0, it reaches the checksum at frame 5, and bob's log begins at frame 2. Frame 0 isn't compared, so her missed rewind is never named.
