# Notes

## Open questions about the spec
- **Should `--mixed` pass over plain text that has a whole event in it?** The ticket passes over all plain text, but rule 8 says that a whole event is never dropped. `[net] ping {"type":"rewind","frame":3}` may be a real event that was written in the middle of another line, and dropping it could change the verdict. So we keep rule 8, and refuse the log at that line. The cost is that a log which only quotes an event in its text is refused too.
- **Should the hint name a rewind that two machines both missed?** It only looks at frames that one of the divergence's machines alone settled. So if ann and bob both kept the same wrong guess for frame 0, and cat's log begins at frame 2, the report can still say to suspect the simulation.
- **What do a studio's logs look like?** The spec gives no format, so README.md defines one. It needs a checksum for every simulation of every frame.
- **Is a frame settled if its wrong guess was never replayed?** Its inputs are all confirmed, but the log may just have ended before the rewind. We hold it back until the machine has shown more than `--grace` new frames since the real input came. After that it's compared, since a missed rewind is a real way to diverge.
- **Does a disagreement that heals count as "lasting"?** We take lasting to mean that no rewind removed it. So it's reported even if later frames agree, and the report says that they do.
- **Can a log begin in the middle of play?** We take the state before its first frame to be confirmed. If it was really built on a wrong guess, the rewind that mends it is refused, and a log that ends before that rewind shows a false divergence at its first frame. The alternative is for the start line to say which frames were confirmed.

## Rules that must always hold
1. An ordinary rewind is never reported as a divergence. A frame's checksum is compared only if its inputs, and those of every frame before it, were all confirmed, and no rewind of it is still due.
2. The divergence that's reported is the first one, and none among the settled frames is missed.
3. A replay replaces a frame's result, and never erases what the player first saw.
4. A late input that matched the guess that the player saw is never blamed for a visible correction, however many replays ran between two new frames.
5. Every visible correction is in exactly one burst, and a rewind that left every frame as it was is in none.
6. A log that contradicts itself is refused, with its file and line, and gets no verdict.
7. `report` never exits with 0 if more than `--tail` frames that two machines showed went uncompared, or if any machine went uncompared on more than `--tail` frames that it and another showed.
8. A whole event is never dropped: it counts, or the log is refused.
9. `summary` counts every visible correction under exactly one cause, so the causes add up to the corrections that `report` lists, whatever `--top` and `--gap` are.
10. `summary` never gives another verdict or exit code than `report`.
11. A player whose late inputs all matched the guess is never named as a cause.
12. Without `--mixed`, no line of text or other JSON is passed over.
13. Logs that are accepted without `--mixed` give the same answer with it.
14. A line that's passed over never changes a verdict, a correction or a frame.
15. A finished replay that repeats the same input values and checksums never changes what's blamed, or how many inputs matched.
16. Two different checksums, values or names never count as equal.

## Other rules
- A frame's first simulation counts as seen, even if the game was catching up and didn't draw it.
- A correction is visible even if its changes die out before the frame that's on screen, since the player saw frames that didn't stand.
- An input that matches a frame's first guess is still blamed if a replay put another guess in its place, and a new frame then ran on that.
- If a log ends in a replay, the rewinds since its last new frame count as a rewind, but as no correction. The frames that they ran still replace their earlier results.
- An input is late by the number of frames, from its own on, that had been shown when it first came.
- A late input counts as matching if it equals the last guess that was on screen for it, even if it came during a replay.
- The state before a log's first frame is taken to be confirmed, and a rewind to before that frame is refused.
- A guess for an input that's already confirmed is refused, unless it has the same value.
- A last line that's cut off just after an inner object is refused if that object reads as an event, since it may be one that was run on.
- A cut-off line or zero bytes before a file's first start line are refused, as they end no machine's log. That includes zero bytes at the end of a line that `--mixed` passes over.
- A byte-order mark before a line's `{` doesn't make it plain text, since an event is read through one.
- An object that repeats "type" is passed over only if none of its types is one of our five. An event inside another whole object is only a value, and is passed over with it.
- A file's count of lines that were passed over comes after its warnings, and is given even if a later file is refused.
- Every log has to list the same players, in any order. A machine needn't be a player, so a spectator's log can be compared too.
- Each pair of machines is compared on the frames that both settled, so one short log doesn't end the comparison of the others.
- Frames that only one machine showed never count toward `--tail`. So a match can pass though one machine's log is very short.
- A divergence's details are about the machines that settled its frame. The last agreed frame and the later frames are ones that all of those settled, and only their inputs are compared.
- The report says to suspect the simulation only if those machines agreed on the frame before, their inputs match, and none missed a rewind of an earlier frame that it alone among them settled.
- In `summary`, lateness is a count of frames, so it has commas, as in "worst 1,200".
- `summary` counts an input as late even if its frame never settled. One that never came isn't late, and nor is one for a frame before the log's first.
- A machine's compared frames include those at and after a divergence.
- Names are put in order by their bytes as logged, before control characters are replaced. Two names that then look alike are still counted apart.
- Frame numbers are below 2^53.
