#!/bin/sh
# Runs $PROGRAM on a four-player match at 60 frames a second, 20 minutes long unless MINUTES is set.
set -eu

frames=$((${MINUTES:-20} * 3600))
bug_frame=$((frames - 100))

# Remote inputs come 3 frames late, and everybody changes buttons every 20 frames. So each machine
# guesses wrongly, and rewinds, once in 20 frames. The last machine goes wrong at the bug's frame.
write_log() {
  awk -v me="$1" -v frames="$frames" -v bug="$bug_frame" '
    function button(f) { return f < 0 ? 0 : int(f / 20) % 2 }
    function input(type, f, p, value) {
      printf "{\"type\":\"%s\",\"frame\":%d,\"player\":\"p%d\",\"value\":\"%d\"}\n", type, f, p, value
    }
    function remote(type, f, value,  p) { for (p = 1; p <= 4; p++) if (p != me) input(type, f, p, value) }
    function simulate(f, value,  state) {
      state = (value != button(f) ? "guessed" : "real") (me == 4 && f >= bug ? "-bug" : "")
      printf "{\"type\":\"simulate\",\"frame\":%d,\"checksum\":\"%x-%s\"}\n", f, f, state
    }
    BEGIN {
      printf "{\"type\":\"start\",\"machine\":\"p%d\",\"players\":[\"p1\",\"p2\",\"p3\",\"p4\"]}\n", me
      for (f = 0; f < frames; f++) {
        known = f - 3
        if (known >= 0) remote("input", known, button(known))
        if (button(known) != button(known - 1)) {
          printf "{\"type\":\"rewind\",\"frame\":%d}\n", known
          for (r = known; r < f; r++) {
            if (r > known) remote("guess", r, button(known))
            simulate(r, button(known))
          }
        }
        input("input", f, me, button(f))
        remote("guess", f, button(known))
        simulate(f, button(known))
      }
    }' > "p$1.jsonl"
}

for machine in 1 2 3 4; do write_log $machine; done

code=0
"$PROGRAM" report p1.jsonl p2.jsonl p3.jsonl p4.jsonl > report || code=$?
test "$code" = 1
test "$(head -n 1 report)" = "Diverged at frame $bug_frame."
test "$(grep -c 'Burst of 1 correction' report)" = $((4 * (frames / 20 - 1)))
test "$(grep -c 'came 3 frames late' report)" = $((4 * 3 * (frames / 20 - 1)))

# The summary has the same verdict, and fits on a page.
with_commas() { echo "$1" | sed -e :a -e 's/\(.*[0-9]\)\([0-9]\{3\}\)/\1,\2/;ta'; }
rewinds=$((frames / 20 - 1))
late="$(with_commas $((frames - 3))) late inputs, $(with_commas $rewinds) blamed"
code=0
"$PROGRAM" summary p1.jsonl p2.jsonl p3.jsonl p4.jsonl > summary || code=$?
test "$code" = 1
test "$(sed '/^$/q' summary)" = "$(sed '/^$/q' report)"
test "$(wc -l < summary)" -le 66
grep -qx "All machines: $(with_commas $((4 * rewinds))) corrections" summary
grep -qx "  $(with_commas $((4 * rewinds))) from several players" summary
test "$(grep -cx "  $(with_commas $((frames - 3))) frames compared with another machine" summary)" = 4
test "$(grep -cx "  p.: $late; frames late: median 3, 95% 3, worst 3" summary)" = 12
test "$(grep -cx "  $(with_commas $rewinds) bursts" summary)" = 4

# Among as many lines of the game's own, the events give the same answers.
awk '{ print; print (NR % 2 ? "[net] ping {\"ms\":32}" : "{\"type\":\"chat\",\"text\":\"gg\"}") }' \
  p1.jsonl > game.log
for command in report summary; do
  code=0
  "$PROGRAM" $command game.log p2.jsonl p3.jsonl p4.jsonl --mixed > mixed 2> err || code=$?
  test "$code" = 1
  cmp mixed $command
  test "$(cat err)" = "diverged: game.log: passed over $(with_commas $(wc -l < p1.jsonl)) other lines"
done

# One lost line hides the divergence, and the match mustn't pass.
grep -v '"input","frame":100,"player":"p2"' p1.jsonl > lost.jsonl
code=0
"$PROGRAM" report lost.jsonl p4.jsonl > report || code=$?
test "$code" = 3
head -n 1 report | tr -d , |
  grep -q "^No verdict. No divergence in frames 0-99 but $((frames - 100)) frames "

# Nor may it pass because two other machines agree.
grep -v '"input","frame":100,"player":"p2"' p4.jsonl > lost.jsonl
code=0
"$PROGRAM" report p1.jsonl p2.jsonl p3.jsonl lost.jsonl > report || code=$?
test "$code" = 3
head -n 1 report | grep -q "but $(with_commas $((frames - 100))) frames couldn't be compared on p4.$"

"$PROGRAM" frames p1.jsonl > table
test "$(grep -c ' settled' table)" = $((frames - 3))
test "$(grep -c 'corrected' table)" = $((3 * (frames / 20 - 1)))
