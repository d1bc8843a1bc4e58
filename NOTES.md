# Notes

## Open questions
None.

## Rules that must always hold
1. Exactly one finishing table fits all the clues, and it's the one in the key.
2. Every clue is needed: take any one away, and another table really fits the rest. It isn't enough that
   the tick-and-cross solver gets stuck without it.
3. Every step in the key rests only on the clues and on earlier steps, and the steps reach the whole
   table with no guessing.
4. A clue means just what it says. "Somewhere ahead" and "immediately ahead" are never confused, and
   no two entries are described in the same words. Words are the same if they differ only in case,
   invisible characters, full stops at the end of a word, or the shape of an apostrophe or a hyphen.
5. The readers' page has every clue, notes on what their terms mean, and an empty grid with a box for
   each pair of entries from different categories. Apart from its level, it gives nothing else away.
6. The same categories and number always make the same clues and result, in any version that accepts them.
   The text and both pages carry that number, and with no `--level` or `--max-clues` it remakes all three,
   given the same `--title` and `--first-names`.
7. A run that can't save both the page and the key changes neither, and leaves no new file.
8. The text and both pages show the level, and it's true: its moves solve the puzzle, an easier level's
   don't, and the key uses no harder ones.
9. `--level` and `--max-clues` give the first puzzle that matches, of 200 numbers in a row. If none does,
   nothing is printed or saved.
10. `--first-names` only changes what the clues and steps call the runners. The number, level and result
    are the same, and so are the clues and steps, in the same order. Without it, no name is shortened.
11. The lists at the top of the text, the grid and the result show each name in full.
12. With `--first-names`, runners whose first names are shared, or could be misread in another way
    (README.md lists them), keep their full names. The others are still shortened.

## Other rules that a user would notice
- Besides the spec's three kinds of clue, a few give a pair away, as in "Ann was in red". They're
  commoner in very large puzzles.
- "Somewhere ahead" includes a lead of one place, and the page tells the reader so.
- A clue about order never points to a runner by place, and "next to" means one place apart.
- A sentence that already ends in a full stop gets no second one, even if invisible characters follow it.
  Any other ending gets one, as in "Ann was from Westward Ho!."
- The key leaves out marks that the result doesn't depend on. A step may cite a tick for a cross in the
  same row or column.
- A key only differs from the one that its number had before there were levels if that one went beyond its
  level. It's then worked out afresh, and each use of move 3 cites its one clue directly.
- A race needs at least two runners. An entry can't hold a comma or a control character.
- Any kind of line break ends a line. Blank lines and lines that begin with # are skipped, and each run
  of other whitespace becomes one space.
- Invisible characters don't affect how a heading or a phrase is recognized, or whether a line is blank or
  a comment. Byte order marks that begin a line are dropped. Others in a heading or an entry are printed as
  typed, but a mark that changes the direction of text is refused there. The tags in a flag aren't invisible.
- A line's list starts at its first colon that isn't in parentheses. A phrase comes just before it.
- A word in a heading is a run of letters, so "Kit/colour" holds the word colour and "Watercolours" doesn't.
  Only a whole heading counts as Runner or Name, and not "Runners (2026)" or "Dog names".
- A heading's singular is guessed from its ending and put in lower case, so "Calves" or "Pairs of shoes"
  comes out wrong. The editor can write the singular, or give a phrase.
- Categories are refused if two have the same heading, if one is called Place or Places, or if two
  entries, or an entry and a place, would be described alike (rule 4). Case and invisible characters
  don't count in a heading, but its punctuation does.
- A full stop ends a word if a space, a punctuation mark, a symbol or nothing comes next. So "Ann (Jr.)" is
  "Ann (Jr)", but "A.C." isn't "AC". One that begins a word or stands alone still counts, as in ".5".
- A heading that gives the finishing order (README.md lists them) is compared as other headings are. All the
  parentheses after it are left aside, unless more words follow, so "Time (h:mm) of start" is fine.
- Categories are also refused if a sentence could have two meanings, as with shirts of "red", "blue" and
  "Red or Blue", or if a name is a place, such as "2nd". Those are compared as in rule 4.
  Otherwise "fish and chips" and "in the 2nd wave" are fine.
- `--page` and `--key` replace a file that's there, but never the categories, and the key never replaces
  the page. A link is followed, and stays a link.
- A title only wraps at ordinary spaces, and on each page by that page's width. A word that's too wide
  gets a line to itself, and only that line shrinks.
- An emoji is any character that Unicode lists as one, unless U+FE0E asks for it as text. Digits, #, *, ©, ®
  and ™ only count with U+FE0F or a keycap after them.
- The grid's boxes grow if a heading would otherwise be smaller than six points.
- A fresh puzzle's number is below a million. `--seed` takes any number from 0 to 2^64 - 1.
- A search with no `--seed` starts at 999,800 or below, so all its 200 numbers are below a million.
- A level is written in lower case. `--max-clues` takes digits alone, and has no upper limit.
- First names are compared as entries are, so Dr. Patel and Dr Fox share one.
- If two first names only give a sentence two meanings together, the runner who's listed later stays
  whole. Who stays whole is the same for every puzzle number.
- `--first-names` neither refuses categories that are accepted without it, nor accepts any that aren't.
