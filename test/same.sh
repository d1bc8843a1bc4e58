#!/bin/sh
# An editor may ask for the key to a puzzle that an earlier version made, so these sums never change.
set -e

# Checks puzzles 0 to 19 of some categories. $1 lists those whose keys had to change when levels came.
# $2 is the sum of all but those keys, from the version before levels, and $3 is the sum of it all.
# Both leave out the name of the level, which that version didn't print.
check() {
  rekeyed=$1 kept_sum=$2 whole_sum=$3
  shift 3
  printf '%s\n' "$@" > categories.txt
  rm -f kept whole
  for seed in $(seq 0 19); do
    "$PROGRAM" categories.txt --seed "$seed" | sed -E '1s/, (easy|medium|hard)\)$/)/' > out
    cat out >> whole
    case " $rekeyed " in
      *" $seed "*) sed '/^KEY$/,$d' out >> kept ;;
      *) cat out >> kept ;;
    esac
  done

  test "$(cksum < kept)" = "$kept_sum"
  test "$(cksum < whole)" = "$whole_sum"
}

check "" "2780883140 12871" "2780883140 12871" "Runners: Ann, Bob"
check "2 3 8 10 11 18 19" "3112174627 17625" "1735440080 21529" \
  "Runners: Ann, Bob" "Start times: 9:00, 9:05"
check "6 8 14" "2612453220 39887" "2873019841 43838" \
  "Runners: Ann, Bob, Cara" "Best time (h:mm): 1:20, 1:31, 1:45"
check "6 12 13" "1804313613 99711" "3710726847 110237" "Runners: Ann, Bob, Cara, Dev, Eli" \
  "Shirts: red, blue, green, gold, white" "Hometowns: Bath, Derby, Leeds, Ripon, York"
check "" "3807963760 119376" "3807963760 119376" \
  "Runners: $(seq -s, -f r%g 8)" "Bibs (with *): $(seq -s, 8)"
