# Notes

## Open questions
- The spec doesn't say what "removing any clue allows another" is measured by. It's taken in the
  strong sense: a second table really fits the other clues. It isn't enough that the tick-and-cross
  solver gets stuck without the clue.
- The spec doesn't say whether "somewhere ahead" rules out "immediately ahead". Here it doesn't, as
  is usual in these puzzles, and the page tells the reader so.

## Rules that must always hold
1. Exactly one finishing table fits all the clues, and it's the one in the key.
2. Every clue is needed: take any one away, and another table fits the rest.
3. Every step in the key rests only on the clues and on earlier steps, and the steps reach the whole
   table with no guessing.
4. A clue means just what it says. "Somewhere ahead" and "immediately ahead" are never confused, and
   no two entries are described in the same words.
5. The readers' page has every clue and an empty grid, and gives nothing else away.
6. The same categories and seed always make the same puzzle.
