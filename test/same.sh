#!/bin/sh
# An editor may ask for the key to a puzzle that an earlier version made, so these sums never change.
set -e

# Prints one checksum for puzzles 0 to 19 of some categories.
sum_of() {
  printf '%s\n' "$@" > categories.txt
  for seed in $(seq 0 19); do "$PROGRAM" categories.txt --seed "$seed"; done | cksum
}

test "$(sum_of "Runners: Ann, Bob")" = "2780883140 12871"
test "$(sum_of "Runners: Ann, Bob" "Start times: 9:00, 9:05")" = "2992010598 23914"
test "$(sum_of "Runners: Ann, Bob, Cara" "Best time (h:mm): 1:20, 1:31, 1:45")" = "1981353026 45084"
test "$(sum_of "Runners: Ann, Bob, Cara, Dev, Eli" "Shirts: red, blue, green, gold, white" \
  "Hometowns: Bath, Derby, Leeds, Ripon, York")" = "881724742 113826"
test "$(sum_of "Runners: $(seq -s, -f r%g 8)" "Bibs (with *): $(seq -s, 8)")" = "3807963760 119376"
