# Notes

## Open questions
None.

## Rules that must always hold
1. Exactly one finishing table fits all the clues, and it's the one in the key.
2. Every clue is needed: take any one away, and another table really fits the rest. It isn't enough that
   the tick-and-cross solver gets stuck without it.
3. Every step in the key rests only on the clues and on earlier steps, and the steps reach the whole
   table with no guessing.
4. A clue means just what it says. "Somewhere ahead" and "immediately ahead" are never confused, and no two
   entries or places are described alike. Words are alike if they differ only in case, invisible characters,
   the shape of an apostrophe or a hyphen, or full stops at the end of a word. A full stop ends a word if a
   space, a punctuation mark, a symbol or nothing comes next, unless it begins the word or stands alone.
   So "Ann (Jr.)" is "Ann (Jr)", but "A.C." isn't "AC", and ".5" isn't "5".
5. The readers' page has every clue, notes on what their terms mean, and an empty grid with a box for
   each pair of entries from different categories. Apart from its level, it gives nothing else away.
6. The same categories and number always make the same clues and result, in any version that accepts them.
   The text and both pages carry that number, and with no `--level` or `--max-clues` it remakes all three,
   given the same `--title` and `--first-names`.
7. A run that can't save both the page and the key changes neither, and leaves no new file.
8. The text and both pages show the level, and it's true: its moves solve the puzzle, an easier level's
   don't, and the key uses no harder ones.
9. `--level` and `--max-clues` give the first puzzle that matches, of 200 numbers in a row. If none does,
   nothing is printed or saved.
10. Names are only shortened by `--first-names`, and only in the clues and steps, so the lists, the grid and
    the result show each in full. The option changes nothing else: the same categories are accepted, with
    the same number, level, result, clues and steps, in the same order. A runner whose first name is shared
    or could be misread (README.md lists the ways) keeps the full name, and the others are still shortened.

## Other rules that a user would notice

### Clues and keys
- Besides the spec's three kinds of clue, a few give a pair away, as in "Ann was in red". They're
  commoner in very large puzzles.
- "Somewhere ahead" includes a lead of one place, and "next to" means one place apart. The page says so.
  A clue about order never points to a runner by place.
- A sentence that already ends in a full stop gets no second one, even if invisible characters follow it.
  Any other ending gets one, as in "Ann was from Westward Ho!."
- The key leaves out marks that the result doesn't depend on. A step may cite a tick for a cross in the
  same row or column.
- A key is first worked out with all five moves. If that goes beyond the puzzle's level, it's worked out
  afresh, and each use of move 3 then cites its one clue directly.
- If two first names only give a sentence two meanings together, the runner who's listed later stays
  whole. Who stays whole is the same for every puzzle number.

### Categories
- A race needs at least two runners. An entry can't hold a control character.
- Any kind of line break ends a line, and each run of other whitespace becomes one space.
- A line's list starts at its first colon that isn't in parentheses. A phrase comes just before it.
- Invisible characters don't affect how a phrase is recognized. Byte order marks that begin a line are
  dropped. Others in a heading or an entry are printed as typed, but a mark that changes the direction of
  text is refused there. The tags in a flag aren't invisible.
- A word in a heading is a run of letters, so "Kit/colour" holds the word colour and "Watercolours" doesn't.
  Only a whole heading counts as Runner or Name, and not "Runners (2026)" or "Dog names".
- A heading's singular is guessed from its ending and put in lower case, so "Calves" or "Pairs of shoes"
  comes out wrong. The editor can write the singular, or give a phrase.
- A heading is refused if another category has it, or if it's Place or Places. For those, and for one that
  gives the finishing order, case and invisible characters don't count, but punctuation does. Parentheses
  are only left aside for the finishing order, and not if more words follow them. So "Places (of birth)"
  and "Time (h:mm) of start" are fine.
- Categories are refused if two sentences with different meanings would be alike (rule 4), as with shirts
  of "red", "blue" and "Red or Blue", or if a name and a place would be, as with "2nd". Otherwise "fish and
  chips" and "in the 2nd wave" are fine.

### Options and pages
- `--page` and `--key` replace a file that's there, but never the categories, and the key never replaces
  the page. A link is followed, and stays a link.
- `--seed` takes any number from 0 to 2^64 - 1. A search with no `--seed` starts at 999,800 or below.
- `--max-clues` takes digits alone, and has no upper limit. A level is written in lower case.
- A title only wraps at ordinary spaces, and on each page by that page's width. A word that's too wide
  gets a line to itself, and only that line shrinks.
- An emoji is any character that Unicode lists as one, unless U+FE0E asks for it as text. Digits, #, *, ©, ®
  and ™ only count with U+FE0F or a keycap after them.
- The grid's boxes grow if a heading would otherwise be smaller than six points.
