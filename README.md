# Who Won the Race

A logic grid maker for a club newsletter. Give it some categories, and it invents the result of a race,
writes plain English clues about it, and prunes them until every clue is needed. Readers can solve each
puzzle with ticks and crosses, and never have to guess.

    stet build
    tmp/main examples/club.txt --seed 1 --page puzzle.svg --key key.svg

It prints the clues, the result and the key as text.

| Option | What it does |
|-|-|
| `--page FILE` | Saves the readers' page as SVG: the clues, the marking grid and a table to fill in. |
| `--key FILE` | Saves the key as SVG: the result, and the deductions in order. |
| `--seed N` | Makes puzzle number N. Without it you get a fresh one, with its number under or beside the title. |
| `--level NAME` | Searches for an `easy`, `medium` or `hard` puzzle. |
| `--max-clues N` | Searches for a puzzle with N clues or fewer. N is a whole number from 1 up. |
| `--first-names` | Calls the runners by their first names in the clues and the key's steps. |
| `--title TEXT` | Replaces "Who Won the Race?". |

A long title shrinks, down to size 18. If it still doesn't fit, it wraps at spaces, and the rest of the
page moves down. A single word that's too wide for its line still shrinks, in the title, in a clue and in
the key, and can end up too small to read. On both pages, every emoji gets at least the room that 🏃 gets.
Widths are estimates, and the viewer's font can still differ.

It exits with 1 for a mistake in the categories or a search with no match, 2 for a bad option or a file
that it can't read, and 3 if it can't write.

It saves both files or neither. A run that's refused, or can't save one of them, leaves every file as it
was and makes no new one. If only the printing fails, they stay saved. Both are written in full before
either replaces a file, and if that last step fails, the old contents are put back. A kill or a power cut
in mid-save isn't covered, and what's sent to a device such as /dev/stdout can't be taken back. If a file
can't be put back, because the disk keeps failing or you may not read the file, a line says so.

## Levels

The text and both pages give the puzzle's level beside its number. A reader has five moves:

1. Mark what one clue says about its own pair. A clue about order says that they're different runners.
2. Tick the last box left in a row or column of a block. Any tick crosses out the rest of both.
3. Take one clue, of any kind, and use the places left for one of its runners to rule out places for the
   other. So "Dev wasn't from Leeds" rules out 4th for Dev, once Leeds is 4th.
4. Where two things are ticked together, copy the marks of one to the other.
5. Cross out a pair because no place, or no entry of some third category, is open to both.

A puzzle is **easy** if moves 1 to 3 can give every entry its place, **medium** if they can't but moves 1
to 4 can, and otherwise **hard**. That depends on the clues alone. In examples/club.txt, puzzle 6 is easy,
18 is medium and 1 is hard.

The key keeps to the level. One step may make several marks in a row of the grid, and move 3 may cite the
step that marked its clue. These two kinds of step count as move 3, so an easy key may have them:

- One uses two clues at once: "Cara finished 1st. Cara wasn't from Ripon or York (steps 2 and 3). So
  whoever finished 1st wasn't from Ripon or York." See the club example's puzzle 28.
- One cites the step that marked "Cara was in blue" for a cross beside that tick: "Eli finished 1st. Eli
  wasn't in blue (step 2). So the runner in blue didn't finish 1st." See puzzle 45.

## Choosing a puzzle

    tmp/main examples/club.txt --level medium --max-clues 12

With either option or both, it tries 200 numbers in a row and gives the first puzzle that matches. It
starts at `--seed`, and after the largest number comes 0. Without `--seed` it starts at a fresh number, and
the one that it finds is below a million. The text and both pages carry the number that was found, and
`--seed` with that number makes them again, with no search.

If none matches, it prints and saves no puzzle, and tells you the fewest clues that they had at each level:

    race: no match in 200 puzzles from number 1 (fewest clues: easy 3, medium 3, hard none)

- Very small races lack some levels. With two runners or just one category, expect only easy puzzles, and
  with three runners, no hard ones. Four runners in two categories have all three.
- A search of a large race is slow, since it can take 200 times as long as one puzzle. That's about a second
  for the club example, a minute for nine runners in four categories, and hours for fifteen in six.

## Categories

Put one on each line, all with the same number of entries. The finishing places are added for you. Blank
lines and lines that begin with # are skipped. Invisible characters don't affect that, or how a heading is
recognized, so you can join files that each begin with a byte order mark.

    Runners: Ann, Bob, Cara, Dev, Eli
    Shirt colors: red, blue, green, gold, white
    Hometowns: Bath, Derby, Leeds, Ripon, York
    Snacks (who carried *): flapjack, raisins, mint cake, a banana, malt loaf

Names, shirts and hometowns are worded for you, as "Ann", "the runner in red" and "the runner from Bath".
A heading that it doesn't know, such as Pets, gives "the runner whose pet was …". To choose the words, add
a phrase in parentheses, with `*` for the entry. `(*)` alone means that the entries are names.
examples/fell-race.txt has more phrases.

An unknown heading that comes first gives plain names instead, unless it holds the word color or colour,
or a later category headed Runner or Name gives plain names. Plurals count, in any case. Nothing else
does, so "Running clubs" above "Athletes (*)" is still taken for the runners. Give it a phrase, or put the
runners first.

Two entries that would be described alike are refused, as "Sam B." and "Sam B" are. Case, invisible
characters and full stops at the end of a word don't set them apart. Nor does the shape of an apostrophe
(' ‘ ’ ʼ) or a hyphen (- and U+2010 to U+2015). "1.5" and "15" differ, and entries are printed as typed.
First names and sentences are compared in the same way. Other look-alikes aren't caught, such as a Latin
and a Cyrillic "A", or "l" and "I".

Entries are dealt out with no regard to the finishing order, so the fastest time could go to whoever came
last. A category is therefore refused if its heading is Time, Finish time, Finishing time, Medal or
Position, singular or plural, in any case and with anything in parentheses after it. Only those headings
are caught. "Start times" and "Best time (h:mm)" are accepted, but so are "Chip times" and "Prizes", which
could mislead a reader.

Five runners in three categories make about 12 clues and fill about an A4 page. Larger puzzles make a
larger page. There's no limit on size, but time grows quickly: ten runners in five categories take about
a second, and fifteen in six about a minute.

## First names

With `--first-names`, the clues and the key's steps say "Priya" for "Priya Raghunathan". The lists at the
top of the text, the grid and the result keep the full names, and the title and the other categories stay
as they are. A number gives the same puzzle with it or without. The pages don't record the option, so give
it again if you make the key later.

The runners are the first category that's worded as plain names, wherever it comes in the list. If there's
none, the option changes nothing.

A first name is all that comes before the first space. "Anne-Marie Roy" is "Anne-Marie" and "Olu" stays
"Olu", but "Mary Jo van Dijk" is "Mary", and "Dr Patel" comes out as "Dr".

A runner keeps the full name, while the others are still shortened, if the first name:

- is another runner's too, as with Ann Lee and Ann Roy, Ann Lee and plain Ann, or Dr. Patel and Dr Fox
- is an entry in another category of plain names, as with Eddie Lee and the nickname "Eddie"
- is a place, as in "2nd Lt Lee", or is only invisible characters
- would give a sentence two meanings, as "Al" and "Bo" would beside the nickname "Al or Bo"

## What's proved, and what's only tested

Every puzzle is **checked on every run**, before anything is printed or saved. It's **proved** that any
puzzle that passes that check (src/puzzle.stet, src/steps.stet, src/moves.stet) keeps these rules:

- Exactly one finishing table fits all the clues, and it's the puzzle's answer.
- Without any one clue, another table fits the rest.
- Each step follows from the clue and the earlier steps that it cites, and the steps give every entry
  its place.
- Each step's marks can be made by the moves of the puzzle's level, from any of the clues and the steps
  that it cites. In an easy key, each step either cites no other step or finds something about places.
- No key that only uses an easier level's moves can give every entry a place.

Those rules are about entries as numbers, before they're put into words. These are **proved** too, and
carry them toward what readers see:

| What's proved | What's only tested |
|-|-|
| No two entries or places are described in words that count as alike (src/categories.stet). | What counts as alike, and that good categories are accepted. |
| The sentences that the categories could give are listed first, and no puzzle is made if two are alike (src/main.stet, src/wording.stet). | That the list has every kind of sentence, and that clear categories aren't refused. |
| `--first-names` can only change a runner's name, and only to its first name. Two runners whose first names are alike both stay whole, and the two rules above still hold (src/first_names.stet). | That a runner is shortened whenever that's clear, and never to a blank or a place. |
| `--first-names` doesn't change the puzzle or the result. Without it, the clues and steps use the full names (src/main.stet, src/edition.stet). | That the lists and the grid show the full names. |
| Each checked clue and step is worded, in order, and there are no others. The result has each entry at its place in the answer (src/edition.stet). | Putting those into the printed text, and into the table's cells. |
| A step cites just the clue and the steps that were checked, by their numbers (src/wording.stet). | The English around the numbers. |
| What a step says of the runners means what was checked, even where "didn't finish 3rd, 4th or 5th" becomes "finished 1st or 2nd" (src/statement.stet). | Turning the runner, the entries and "was" or "wasn't" into English. |
| Each clue and step is passed to the drawing code once, in order, with the number that it's cited by. The key's table is passed the result (src/pages.stet). | The SVG that's drawn from them. |
| A search gives the first of its 200 puzzles that counts as a match, and only fails if none does. Then no puzzle is printed or saved (src/search.stet, src/main.stet). | That a puzzle counts as a match just when it has the level and length that you asked for. The exit code, and the message about the fewest clues. |
| With no search, a number gives its own puzzle. A fresh number is below a million (src/search.stet, src/main.stet). | That the text and both pages show the number. |
| The text and both pages come from one puzzle, which is the one that its number makes, with the level that was checked. `--page` gets the readers' page and `--key` the key (src/main.stet, src/edition.stet). | That the level is shown, that the files are saved, and that two names for one file are refused. |

The first three rows don't prove that a reader can tell two names or sentences apart. That case, invisible
characters, full stops at the end of a word and the shapes of apostrophes and hyphens are ignored is only
tested.

The compiler also checks that making, wording and drawing a puzzle use no clock, file or outside
randomness, so one version of the program always makes the same puzzle from the same categories and
number. That later versions make the same puzzles is only tested, on a hundred of them (test/same.sh).

The rest is **only tested**:

- That the maker finishes, and that what it makes passes the check. If it didn't pass, the program would
  stop with an error and save nothing.
- That the definitions of a table and of each kind of clue, which the proofs use, are the right ones.
  They're compared with a model that tries every table.
- That the definitions of the five moves are the right ones. They're compared with a model that tries
  every move.
- That a key from before there were levels only changed if it went beyond its level.
- The English, including "somewhere ahead" and "immediately ahead". test/reader.py reads the two pages,
  solves them from their sentences alone, and checks each step of the key. It tries names, "in", "from",
  "with", "who" and "whose" phrases, first names, and entries that are in two categories, and fails on a
  sentence that has two meanings. It also draws entries that hold the clues' own words, which have to read
  one way or be refused.
- That the readers' page explains those terms, and has no words but its headings, notes, clues and labels.
- That the pages can be used. test/layout.py works out where everything is drawn, with Helvetica's real
  widths. No text collides, leaves the page, or is too small or faint. Each pair of entries has one empty
  box, in line with its labels. The readers' table is blank, and the key's has the printed result.
  A title of any length is whole and at least size 18. A word of extreme length can still be too small.
  Every emoji gets its room.
- That both files are saved or neither. That's tried with links, folders and locked files, with a failure
  at each call to the disk, with a full disk, and with a run that fails while another is saving. Two runs
  that both save to the same files at once can leave one's page beside the other's key.
- Reading the categories and the options, and refusing a heading that gives the finishing order.
- How each heading is worded, wherever it comes and whatever invisible characters it holds, and that no
  sentence is given a second full stop.
