#!/bin/sh
# Makes puzzles far larger than a newsletter would print. The program checks each one itself.
set -e

for size in "12 4" "20 2" "4 12" "40 1"; do
  set -- $size
  for category in $(seq "$2"); do
    echo "Kind $category: $(seq -s, -f "k${category}e%g" "$1")"
  done > categories.txt

  "$PROGRAM" categories.txt --seed 1 --page page.svg --key key.svg > out
  test "$(grep -cE '^[0-9]+(st|nd|rd|th) ' out)" = "$1"
  test "$(grep -c 'class="block"' page.svg)" = $(($2 * ($2 + 1) / 2))
  test "$(tail -n 1 key.svg)" = "</svg>"
done

# A first name that's taken makes it try the runners one at a time, which is the slowest way.
echo "Runners: $(seq -s, -f "r%g Lee" 20)" > categories.txt
echo "Nicknames (*): r7,$(seq -s, -f "n%g" 19)" >> categories.txt
"$PROGRAM" categories.txt --seed 1 --first-names > out
test "$(grep -E '^[0-9]+\. ' out | grep -oE '[Rr][0-9]+ Lee' | tr R r | sort -u)" = "r7 Lee"

# A search with no match makes and checks all its 200 puzzles, here on both sides of the largest number.
for category in 1 2 3; do
  echo "Kind $category: $(seq -s, -f "k${category}e%g" 7)"
done > categories.txt

start=18446744073709551516 status=0
"$PROGRAM" categories.txt --seed $start --max-clues 1 > out 2> error || status=$?
test $status = 1
test ! -s out
grep -qE "from number $start \(fewest clues: easy [0-9]+, medium [0-9]+, hard [0-9]+\)$" error
