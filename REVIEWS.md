# Reviews

## 2027-01-07, at 476b9c4

### What was tried
- 8,800 puzzles in 22 sizes, from 2 to 12 runners and 1 to 12 categories. None failed, each level agreed
  with a solver written for this review, and `--first-names` changed only the names.
- Times for up to 50 runners and up to 20 categories, which are as README.md says. Fifteen runners in six
  categories took 63 s, and a search of nine in four that had no match took 46 s.
- Shared first names, titles, initials, other scripts, markup, odd headings and the edges of each option.
  Both pages were looked at in a browser.
- Files that are cut short, empty or not UTF-8, links, pipes, devices, the program's own text as its input,
  two runs at once and a kill in mid-save.

### Bugs, worst first
**1. With `--first-names`, "Dr. Patel" and "Dr Fox" make a clue that names the wrong runner.**

    Runners: Dr. Patel, Dr Fox, Ann Lee

With `--first-names --seed 27`, it exits with 0 and no warning, and the clues are:

    1. Ann finished immediately ahead of Dr.
    2. Dr. didn't finish 1st.

The first "Dr." means Dr Fox, and the second means Dr. Patel. A reader who takes both for Dr. Patel, as
they're spelled, finds two tables (Ann, Patel, Fox and Fox, Ann, Patel), and neither is the key's (Ann, Fox,
Patel). Puzzle 8 says "Dr. finished somewhere ahead of Dr." The same happens with "J. Smith" and "J Jones".

Both runners should keep their full names, as Dr Patel and Dr Fox do. NOTES.md's rule 4 says that a clue
means just what it says, and README.md says that a runner stays whole if the first name would give a
sentence two meanings. Without the option, "Runners: Sam B., Sam B, Ann" has the same fault in puzzle 27,
and should be refused.

**2. With `--first-names`, a first name that's typed in two ways isn't seen as shared.**

    Runners: D'Arcy Lee, D’Arcy Roy, Ann Ng

The first apostrophe is straight and the second is curly, as when names are typed on different devices.
With `--first-names --seed 27`, the clues are "Ann finished immediately ahead of D’Arcy" and "D'Arcy didn't
finish 1st". Those are two runners, and a reader who takes them for one finds that several tables fit.
"Anne-Marie Lee" and "Anne‐Marie Roy", whose second hyphen is U+2010, do the same.

Both should keep their full names. By rule 4 no two entries are described in the same words, and README.md
says that a runner stays whole if the first name is another runner's too.

**3. A first category of colors is taken for the runners' names, unless its heading ends in "color(s)".**

    Shirt colors (2026): red, sky blue, green
    Runners: Ann Lee, Bob Roy, Cy Ng

With `--first-names --seed 2`, the clues include "Cy Ng and sky finished next to each other" and "Sky
finished somewhere ahead of Ann Lee". The color is cut short, and no runner is. "Colour of shirt" and
"Colors of shirts" do the same. Colors are worded as names without the option too.

README.md says that a first heading only gives plain names if it "isn't about colors". So "sky blue" should
be whole and in a phrase, and the runners should be Ann, Bob and Cy, as they are under "Shirt colors".

### For the owner to decide
None of these breaks a written rule, but each could spoil a newsletter with no warning.

- **A number doesn't fix the answer if the list is reordered.** Puzzle 1 of examples/club.txt is won by Bob.
  Swap Ann and Bob in the list, and it's still "puzzle 1, hard", but Ann wins. So a key that's made a month
  later from a re-sorted entry list looks right, and is wrong.
- **Other headings still give a finishing order that contradicts the places.** With "Runners: Ann Lee, Bob
  Roy, Cy Ng" and "Chip times: 20:01, 21:30, 25:00", puzzle 2's winner takes 25:00. Under "Finishing places"
  or "Place (overall)", with entries of 1st, 2nd and 3rd, the winner's is 3rd.
- **`--first-names` shortens any unknown category that comes first.** With "Running clubs: Ripon Runners,
  York Harriers, New Marske" above those runners, puzzle 1 says "New wasn't Bob Roy". That's the ticket's
  rule, but a heading of Runners could take precedence.
- **A page can still end up beside another puzzle's key.** Two runs at once, with different numbers and the
  same two files, did that in 24 of 200 tries, and both exited with 0. So did 9 of 400 runs that were killed
  at about the time of saving. The numbers on the two pages then differ.
