# Notes

## Rules that must always hold
1. An ordinary rewind is never reported as a divergence. A frame's checksum is compared only if its inputs, and those of every frame before it, were all confirmed, and no rewind of it is still due.
2. The divergence that's reported is the first one, and none among the settled frames is missed. Two different checksums, values or names never count as equal.
3. `report` never exits with 0 if more than `--tail` frames went uncompared, in the match or on any one machine. `summary` always gives the same verdict and exit code.
4. A replay replaces a frame's result, and never erases what the player first saw.
5. A late input that matched the guess that the player saw is never blamed for a visible correction, nor makes its player a cause, however many replays ran between two new frames.
6. A finished replay that repeats the same input values and checksums never changes what's blamed, or how many inputs matched.
7. Every visible correction is in exactly one burst and under exactly one cause, whatever `--top` and `--gap` are. So the causes in `summary` add up to the corrections that `report` lists. A rewind that left every frame as it was is in neither.
8. A log that contradicts itself is refused, with its file and line, and gets no verdict.
9. A whole event is never dropped: it counts, or the log is refused. An event inside another whole object is only a value.
10. Only `--mixed` passes over lines of text or other JSON, and that's all that it changes. The verdict, the corrections and the frames are those of the same logs without those lines, read without `--mixed`.

## Other rules
### Damaged lines
- A machine's log ends at the end of its file, or before the next start line. Zero bytes and blank space at its end are ignored. Its last line counts as cut off if it's then the beginning of a JSON object.
- A cut-off line or zero bytes are refused anywhere else. That includes before a file's first start line, and with a start line run on.
- A last line that's cut off just after an inner object is refused if that object reads as an event, since it may be one that was run on.
- An event is refused if a checksum, a value, or a machine's or player's name has half a surrogate pair, such as a lone `\ud801`. Whole pairs and U+FFFD are allowed, and so is half a pair in a field that's ignored.

### Other lines, under `--mixed`
- Plain text is a line that doesn't begin with `{` after any blank space or a byte-order mark. It needn't be UTF-8.
- A whole object is passed over if it has no "type". One that repeats "type" is passed over only if none of its types is one of our five.
- Other lines may be anywhere in a file, even after a cut-off line. A file that has nothing else is refused.
- An other line that ends in zero bytes counts as one other line, and the zero bytes are read as if they had a line of their own. Any other line with a zero byte is read as it is without `--mixed`, and so is a broken object or an event with a missing or bad field.
- Line numbers count every line. The count of other lines leaves out blank ones.
- Each accepted file that had other lines gets its count after its warnings, even if a later file is refused.

### Events
- Frame numbers are below 2^53.
- Every log has to list the same players, in any order. A machine needn't be a player, so a spectator's log can be compared too.
- A guess for an input that's already confirmed is refused, unless it has the same value.

### Corrections and late inputs
- A frame's first simulation counts as seen, even if the game was catching up and didn't draw it.
- A correction is visible even if its changes die out before the frame that's on screen, since the player saw frames that didn't stand.
- If a log ends in a replay, the replays since its last new frame count as a rewind, but as no correction. The frames that they ran still replace their earlier results.
- An input that matches a frame's first guess is still blamed if a replay put another guess in its place, and a new frame then ran on that.
- If a frame's last replay ran on a guess, and the real input comes with that value before the next new frame or the log's end, the replay counts as having run on the real input. That goes for blame, causes and the count that matched, but `frames` still marks it as a guess.
- An input is late by the number of frames, from its own on, that had been shown when it first came. It's late even if its frame never settled. One that never came isn't late, and nor is one for a frame before the log's first.
- A late input counts as matching if it equals the last guess that was on screen for it, even if it came during a replay.

### The verdict
- Each pair of machines is compared on the frames that both settled, so one short log doesn't end the comparison of the others.
- If the match as a whole is within `--tail` but a machine isn't, the one with the most uncompared frames is named, or the first given of any that tie.
- A divergence's details are about the machines that settled its frame. The last agreed frame and the later frames are ones that all of those settled, and only their inputs are compared.
- A machine's compared frames include those at and after a divergence.

### Printing
- In `summary`, causes that name one player come first, by most corrections and then by name.
- Names are put in order by their bytes as logged, before control characters are replaced. Two names that then look alike are still counted apart.
- In `summary`, lateness is a count of frames, so it has commas, as in "worst 1,200".
- `frames` quotes a value that has a `?`, a quote, a space or a control character.
