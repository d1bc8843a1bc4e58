# Who Won the Race

This program makes logic grid puzzles for a club newsletter. You list some categories, such as runners,
shirts and hometowns. It invents the result of a race, writes plain English clues about it, and prunes them
until every clue is needed. Readers can solve each puzzle with ticks and crosses, and never have to guess.

## An example

The file examples/club.txt holds these categories:

    Runners: Ann, Bob, Cara, Dev, Eli
    Shirt colors: red, blue, green, gold, white
    Hometowns: Bath, Derby, Leeds, Ripon, York

Build the program, and make puzzle number 1:

    stet build
    tmp/main examples/club.txt --seed 1 --page puzzle.svg --key key.svg

It prints the clues, the result and a key that explains how to work it out. Here is part of that text:

    Who Won the Race? (puzzle 1, hard)
    …
    CLUES
    1. Cara finished somewhere ahead of Ann.
    2. Dev wasn't from Leeds.
    3. The runner in gold and the runner from Derby finished next to each other.
    …
    RESULT
    Place  Runners  Shirt colors  Hometowns
    1st    Bob      gold          Bath
    2nd    Cara     red           Derby
    3rd    Dev      blue          Ripon
    4th    Eli      white         Leeds
    5th    Ann      green         York

    KEY
    …
    9. Cara finished somewhere ahead of Ann (clue 1). So Cara didn't finish 5th.
    …

It also saves two pages. puzzle.svg is for the readers, and has the clues, the marking grid and a table to
fill in. key.svg has the result and the deductions in order.

## Writing the categories

Put one category on each line, as a heading, a colon and a list. Every list needs the same number of
entries. The finishing places are added for you.

- A comma always splits an entry, even in quotes or before "Jr." So "Martin King, Jr." is two runners.
- Blank lines and lines that begin with # are skipped. A line such as "# of marathons: 1, 2, 3" is a comment
  too, and is dropped with no warning.
- Invisible characters don't affect which lines are skipped, or how a heading is recognized. So you can join
  files that each begin with a byte order mark.

Five runners in three categories make about 12 clues and fill about an A4 page. Larger puzzles make a
larger page. There's no limit on size, but time grows quickly. Ten runners in five categories take about
a second, and fifteen in six take about a minute.

### How entries are worded

Names, shirts and hometowns are worded for you, as "Ann", "the runner in red" and "the runner from Bath".
A heading that the program doesn't know, such as Pets, gives "the runner whose pet was …". To choose the
words, add a phrase in parentheses, with `*` for the entry:

    Snacks (who carried *): flapjack, raisins, mint cake, a banana, malt loaf

The phrase `(*)` means that the entries are plain names. examples/fell-race.txt has more phrases.

If the first heading is unknown, its entries are taken for plain names. That doesn't happen if the heading
holds the word color or colour, or if a later category headed Runner or Name gives plain names. Those words
may be plural, and in any case. Nothing else prevents it, so "Running clubs" above "Athletes (*)" is still
taken for the runners. Give it a phrase, or put the runners first.

Two categories can both be worded "in" or "from". With Shirts and Vests, a clue may say "The runner in white
was in blue", so give one of them a phrase, such as `(in the * vest)`.

### What's refused, and what isn't

Two entries are refused if they would be described alike, as "Sam B." and "Sam B" would. Case, invisible
characters and full stops at the end of a word don't set them apart. Nor does the shape of an apostrophe
(' ‘ ’ ʼ) or a hyphen (- and U+2010 to U+2015). "1.5" and "15" differ, and entries are printed as typed.
First names and sentences are compared in the same way. Other look-alikes aren't caught, such as a Latin
and a Cyrillic "A", or "l" and "I".

Entries are dealt out with no regard to the finishing order, so the fastest time could go to whoever came
last. A category is therefore refused if its heading is Time, Finish time, Finishing time, Medal or
Position, singular or plural, in any case and with anything in parentheses after it. Only those headings
are caught. "Start times" and "Best time (h:mm)" are accepted, but so are "Chip times" and "Prizes", which
could mislead a reader.

A category that lists the runners again, such as `Paced (who paced *): Ann, Bob, Cy`, is accepted too. It
can pair a runner with themselves, and a reader who rules that out will find no answer.

## Options

| Option | What it does |
|-|-|
| `--page FILE` | Saves the readers' page as SVG. |
| `--key FILE` | Saves the key as SVG. |
| `--seed N` | Makes puzzle number N. Without it you get a fresh puzzle, whose number is below a million. |
| `--level NAME` | Searches for an `easy`, `medium` or `hard` puzzle. |
| `--max-clues N` | Searches for a puzzle with N clues or fewer. N is a whole number from 1 up. |
| `--first-names` | Calls the runners by their first names in the clues and the key's steps. |
| `--title TEXT` | Replaces "Who Won the Race?". |

The program exits with 1 for a mistake in the categories or a search with no match, 2 for a bad option or
a file that it can't read, and 3 if it can't write.

### Making a puzzle again

The text and both pages show the puzzle's number, so you can make the key later with `--seed`. A number only
gives the same answer if the lists are in the same order, so keep the file as it was. If you swap Ann and
Bob in the example, it still says "puzzle 1, hard", but Ann wins.

### Saving the pages

A run saves both files or neither. If it's refused, or can't save one of them, it leaves every file as it
was and makes no new one. Both are written in full before either replaces a file, and if that last step
fails, the old contents are put back. If only the printing fails, they stay saved. There are some limits:

- A kill or a power cut in mid-save isn't covered. Two runs that save to the same files at once can also
  leave one's page beside the other's key.
- If a file can't be put back, because the disk keeps failing or you may not read the file, a line says so.
- What's sent to a device can't be taken back. With `--page /dev/stdout`, the text and its answer follow
  the SVG, so don't use that to make a file for readers.

### Long titles and words

A long title shrinks, down to size 18. If it still doesn't fit, it wraps at spaces, and the rest of the
page moves down. A single word that's too wide for its line still shrinks, in the title, in a clue and in
the key, and can end up too small to read. On both pages, every emoji gets at least the room that 🏃 gets.
Widths are estimates, and the viewer's font can still differ.

### First names

With `--first-names`, the clues and the key's steps say "Priya" for "Priya Raghunathan". The lists at the
top of the text, the grid and the result keep the full names, and the title and the other categories stay
as they are. A number gives the same puzzle with it or without. The pages don't record the option, so give
it again if you make the key later.

The runners are the first category that's worded as plain names, wherever it comes in the list. If there's
none, the option changes nothing.

A first name is all that comes before the first space. "Anne-Marie Roy" is "Anne-Marie" and "Olu" stays
"Olu", but "Mary Jo van Dijk" is "Mary", and "Dr Patel" comes out as "Dr".

A runner keeps the full name, while the others are still shortened, if the first name:

- is another runner's too, as with Ann Lee and Ann Roy, Ann Lee and plain Ann, or Dr. Patel and Dr Fox
- is an entry in another category of plain names, as with Eddie Lee and the nickname "Eddie"
- is a place, as in "2nd Lt Lee", or is only invisible characters
- would give a sentence two meanings, as "Al" and "Bo" would beside the nickname "Al or Bo"

## Levels

The text and both pages give the puzzle's level beside its number. A reader has five moves:

1. Mark what one clue says about its own pair. A clue about order says that they're different runners.
2. Tick the last box left in a row or column of a block. Any tick crosses out the rest of both.
3. Take one clue, of any kind, and use the places left for one of its runners to rule out places for the
   other. So "Dev wasn't from Leeds" rules out 4th for Dev, once Leeds is 4th.
4. Where two things are ticked together, copy the marks of one to the other.
5. Cross out a pair because no place, or no entry of some third category, is open to both.

A puzzle is **easy** if moves 1 to 3 can give every entry its place, **medium** if they can't but moves 1
to 4 can, and otherwise **hard**. That depends on the clues alone. In examples/club.txt, puzzle 6 is easy,
18 is medium and 1 is hard.

The key keeps to the level. One step may make several marks in a row of the grid, and move 3 may cite the
step that marked its clue. These two kinds of step count as move 3, so an easy key may have them:

- One uses two clues at once: "Cara finished 1st. Cara wasn't from Ripon or York (steps 2 and 3). So
  whoever finished 1st wasn't from Ripon or York." See the club example's puzzle 28.
- One cites the step that marked "Cara was in blue" for a cross beside that tick: "Eli finished 1st. Eli
  wasn't in blue (step 2). So the runner in blue didn't finish 1st." See puzzle 45.

### Searching for a level or a length

    tmp/main examples/club.txt --level medium --max-clues 12

With either option or both, the program tries 200 numbers in a row and gives the first puzzle that matches.
It starts at `--seed`, and after the largest number comes 0. Without `--seed` it starts at a fresh number,
and the one that it finds is below a million. The text and both pages carry the number that was found, and
`--seed` with that number makes them again, with no search.

If none matches, it prints and saves no puzzle, and tells you the fewest clues that they had at each level:

    race: no match in 200 puzzles from number 1 (fewest clues: easy 3, medium 3, hard none)

- Very small races lack some levels. With two runners or just one category, expect only easy puzzles, and
  with three runners, no hard ones. Four runners in two categories have all three.
- A search of a large race is slow, since it can take 200 times as long as one puzzle. That's about a second
  for the club example, a minute for nine runners in four categories, and hours for fifteen in six.

## What's proved, and what's only tested

`stet prove` runs the proofs, and `stet test --scripts` runs the tests.

### The puzzle's logic

Every puzzle is **checked on every run**, before anything is printed or saved. If one failed that check,
the program would stop with an error. It's **proved** that any puzzle that passes it keeps these rules
(src/puzzle.stet, src/steps.stet and src/moves.stet):

- Exactly one finishing table fits all the clues, and it's the puzzle's answer.
- Without any one clue, another table fits the rest.
- Each step follows from the clue and the earlier steps that it cites, and the steps give every entry
  its place.
- Each step's marks can be made by the moves of the puzzle's level, from any of the clues and the steps
  that it cites. In an easy key, each step either cites no other step or finds something about places.
- No key that only uses an easier level's moves can give every entry a place.

It's **only tested** that the program comes up with a puzzle that passes. The proofs also rely on definitions
of a table, of each kind of clue and of the five moves. Those are only tested too, against a model that tries
every table and every move.

### The words

Those rules treat entries as numbers. Some of the way from there to English is proved too.

- It's proved that no two entries or places are described in words that count as alike. What counts as
  alike is only tested, here and in the next two points, so it isn't proved that a reader can tell two names
  apart. It's also only tested that good categories are accepted (src/categories.stet).
- The program lists the sentences that the categories could give, and it's proved that no puzzle is made if
  two of them count as alike. It's only tested that the list has every kind of sentence, and that clear
  categories aren't refused (src/wording.stet).
- It's proved that `--first-names` can only change a runner's name, and only to its first name. Two runners
  whose first names count as alike both stay whole, and the two points above still hold. It's only tested
  that a runner is shortened whenever that's clear, and never to a blank or a place (src/first_names.stet).
- It's proved that `--first-names` doesn't change the puzzle or the result, and that without it the clues
  and steps use the full names. It's only tested that the lists and the grid show them (src/main.stet).
- It's proved that each checked clue and step is worded, in order, and that there are no others. The result
  has each entry at its place in the answer. Putting those into the printed text is only tested
  (src/edition.stet).
- It's proved that a step cites just the clue and the steps that were checked, by their numbers. What it
  says of the runners means what was checked, even where "didn't finish 3rd, 4th or 5th" becomes "finished
  1st or 2nd". Turning that into English is only tested (src/wording.stet and src/statement.stet).

The English itself is only tested, including "somewhere ahead" and "immediately ahead". test/reader.py reads
the two pages, solves them from their sentences alone, and checks each step of the key. It tries each kind
of phrase, first names, and entries that are in two categories, and fails on a sentence with two meanings.
It also tries entries that hold the clues' own words, which have to read one way or be refused. Other tests
cover how the categories and options are read, which headings are refused, how each heading is worded, and
how a sentence ends.

### Numbers and searches

- It's proved that with no search, a number gives its own puzzle, and that a fresh number is below a
  million (src/search.stet and src/main.stet).
- It's proved that a search gives the first of its 200 puzzles that counts as a match. It only fails if none
  does, and then no puzzle is printed or saved. It's only tested that a match has just the level and length
  that you asked for, and that a failed search gives the right message and exit code.
- The compiler checks that making, wording and drawing a puzzle use no clock, file or outside randomness.
  So one version of the program always makes the same puzzle from the same categories and number. It's only
  tested, on a hundred puzzles, that later versions make the same ones (test/same.sh), and that a key from
  before there were levels only changed if it went beyond its level.

### The pages

- It's proved that the text and both pages come from one puzzle, which is the one that its number makes,
  with the level that was checked. `--page` gets the readers' page, and `--key` gets the key
  (src/main.stet and src/edition.stet). It's only tested that they show the number and the level.
- It's proved that each clue and step is passed to the drawing code once, in order, with the number that
  it's cited by, and that the key's table is passed the result (src/pages.stet).

What's drawn from them is only tested. test/layout.py works out where everything is, with Helvetica's real
widths. It checks that no text collides, leaves the page, or is too small or faint, though a word of extreme
length can still be too small. Titles have to be whole and at least size 18, and every emoji has to get its
room. Each pair of entries needs one empty box, in line with its labels. The readers' table has to be blank,
and the key's has to hold the printed result. Other tests check that the readers' page explains the clues'
terms, and has no words but its headings, notes, clues and labels.

Saving is only tested too. The tests check that both files are saved or neither, and that two names for one
file are refused. They try links, folders and locked files, a failure at each call to the disk, a full disk,
and a run that fails while another is saving.
