# Reviews

## 2027-01-09, at e9571a5
One bug, in blame and its counts. No verdict or exit code went against README.md, and nothing panicked.

### What was tried
- 1,500 random matches of two or three players, from a rollback engine written for this review, with reordered and repeated packets and planted divergences. Half replayed once a frame, and half after each packet. The verdicts, corrections, blame and late inputs were compared with what the engine drew. Each match also ran under `--mixed`, with other lines put in.
- `--mixed` on 45 odd lines, such as lone surrogates, repeated names, 5,000 levels of nesting, invalid UTF-8, quoted events and lines of 70 MB.
- A last line cut at every byte, and then followed by nothing, zero bytes, text or a run-on event.
- The same log twice, a link, a pipe, a folder, the report piped back in, a full disk, control characters in names, frame 2^53 - 1, and the largest value of each option.
- An hour's log with a rewind on every frame, one with a rewind of 108,000 frames, and one with a huge burst among thousands of small ones. Each took under a second. 200 logs of a minute each took 4 seconds.

### Bug: a late input that differs from the guess on screen isn't blamed, and counts as matching
It happens when an engine replays after each packet, and two of a player's inputs come between one new frame and the next. Run `report` on this log:

    {"type":"start","machine":"ann","players":["ann","bob"]}
    {"type":"input","frame":0,"player":"ann","value":"N"}
    {"type":"guess","frame":0,"player":"bob","value":"N"}
    {"type":"simulate","frame":0,"checksum":"a"}
    {"type":"input","frame":1,"player":"ann","value":"N"}
    {"type":"guess","frame":1,"player":"bob","value":"N"}
    {"type":"simulate","frame":1,"checksum":"b"}
    {"type":"input","frame":0,"player":"bob","value":"R"}
    {"type":"guess","frame":1,"player":"bob","value":"R"}
    {"type":"rewind","frame":0}
    {"type":"simulate","frame":0,"checksum":"x"}
    {"type":"simulate","frame":1,"checksum":"y"}
    {"type":"input","frame":1,"player":"bob","value":"R"}
    {"type":"input","frame":2,"player":"ann","value":"N"}
    {"type":"input","frame":2,"player":"bob","value":"R"}
    {"type":"simulate","frame":2,"checksum":"z"}

**The right answer** blames both of bob's late inputs, and says that 0 matched. README.md blames a late input "if it differs from the guess that was on screen, which is the one that stood at the last new frame before the rewind, and the replay changed that frame". For frame 1 that guess was "N", the input was "R", and the checksum went from b to y. The input came before anything more was drawn.

**The program** leaves frame 1's input out, and `summary` says "2 late inputs, 1 blamed":

      2 late inputs, of which 1 matched the guess
      1 rewind, of which 1 changed what was shown
      Burst of 1 correction at frame 1
        At frame 1, frames 0-1 changed
          bob's input for frame 0 came 2 frames late: guessed "N", was "R"

It gives the right answer if both inputs come before the rewind, or if a needless replay of frame 1, with the same checksum, follows the second input. The player sees the same in all three.

In the random matches that replayed after each packet, this missed 1,447 of 12,882 wrong guesses, and changed no correction's cause. Those that replayed once a frame missed none. If an engine revises a guess and replays just before the real input comes, the correction gets "No late input explains this".

The count of matches is less clear than the blame. NOTES.md goes by "the last guess that was on screen", and the last line of src/timeline.tests expects such an input to match. But the ticket in 92dd87c gives blame and that count the same rule.

### For the owner to decide
README.md or NOTES.md allows each of these. Each was tried, and could hurt a user.
1. **A match can exit with 0 though a machine was hardly checked.** ann's log of 10,000 frames and bob's of 1 give "No divergence in frame 0". With three logs of 1,000 frames, where every checksum of cat's is wrong and cat's log lacks one input for frame 0, it's "No divergence in frames 0-999". A script that reads only the exit code passes both.
2. **The default `--tail` can pass a short match that diverged.** Two logs of 100 frames differ from frame 50, and one lacks an input for frame 1. That exits with 0, on one compared frame.
3. **`--mixed` refuses text that quotes an event, though the ticket passes over all plain text.** One line such as `[net] recv {"type":"input","frame":3,"player":"bob","value":"left"}`, or a player's `[chat] bob: {"type":"rewind","frame":3}`, gets the log refused. This is the first question in NOTES.md.
4. **`--mixed` can lose a real event, with only the count of other lines to show it.** Let bob's last line be the `simulate` that diverges. The exit code goes from 1 to 0 if it's wrapped, as `{"level":"warn","event":{…}}`, if its type is misspelled, or if it begins after some text and is torn across two lines.
5. **`--mixed` refuses a log over damage in a line that isn't ours.** Examples are a crash that leaves `[net] pi` and zero bytes at the end, `{"fps":NaN}`, a chat object in Latin-1, and `{net} ping`. The ticket asks for this.

The ticket in 92dd87c has settled two more, which act as described: a log that begins on a wrong guess, and one that ends after `--grace` with a rewind still to come, are both reported as divergences.
