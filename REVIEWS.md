# Reviews

Bugs 1 to 5 below have since been fixed.

## 2027-01-07, at 476b9c4

### What was tried
- 8,800 puzzles in 22 sizes, from 2 to 12 runners and 1 to 12 categories. None failed, each level agreed
  with a solver written for this review, and `--first-names` changed only the names.
- Times for up to 50 runners and up to 20 categories, which are as README.md says. Fifteen runners in six
  categories took 63 s, and a search of nine in four that had no match took 46 s.
- Shared first names, titles, initials, other scripts, markup, odd headings and the edges of each option.
  Both pages were looked at in a browser.
- Files that are cut short, empty or not UTF-8, links, pipes, devices, the program's own text as its input,
  two runs at once and a kill in mid-save.

### Bugs, worst first
**1. With `--first-names`, "Dr. Patel" and "Dr Fox" make a clue that names the wrong runner.**

    Runners: Dr. Patel, Dr Fox, Ann Lee

With `--first-names --seed 27`, it exits with 0 and no warning, and the clues are:

    1. Ann finished immediately ahead of Dr.
    2. Dr. didn't finish 1st.

The first "Dr." means Dr Fox, and the second means Dr. Patel. A reader who takes both for Dr. Patel, as
they're spelled, finds two tables (Ann, Patel, Fox and Fox, Ann, Patel), and neither is the key's (Ann, Fox,
Patel). Puzzle 8 says "Dr. finished somewhere ahead of Dr." The same happens with "J. Smith" and "J Jones".

Both runners should keep their full names, as Dr Patel and Dr Fox do. NOTES.md's rule 4 says that a clue
means just what it says, and README.md says that a runner stays whole if the first name would give a
sentence two meanings. Without the option, "Runners: Sam B., Sam B, Ann" has the same fault in puzzle 27,
and should be refused.

**2. With `--first-names`, a first name that's typed in two ways isn't seen as shared.**

    Runners: D'Arcy Lee, D’Arcy Roy, Ann Ng

The first apostrophe is straight and the second is curly, as when names are typed on different devices.
With `--first-names --seed 27`, the clues are "Ann finished immediately ahead of D’Arcy" and "D'Arcy didn't
finish 1st". Those are two runners, and a reader who takes them for one finds that several tables fit.
"Anne-Marie Lee" and "Anne‐Marie Roy", whose second hyphen is U+2010, do the same.

Both should keep their full names. By rule 4 no two entries are described in the same words, and README.md
says that a runner stays whole if the first name is another runner's too.

**3. A first category of colors is taken for the runners' names, unless its heading ends in "color(s)".**

    Shirt colors (2026): red, sky blue, green
    Runners: Ann Lee, Bob Roy, Cy Ng

With `--first-names --seed 2`, the clues include "Cy Ng and sky finished next to each other" and "Sky
finished somewhere ahead of Ann Lee". The color is cut short, and no runner is. "Colour of shirt" and
"Colors of shirts" do the same. Colors are worded as names without the option too.

README.md says that a first heading only gives plain names if it "isn't about colors". So "sky blue" should
be whole and in a phrase, and the runners should be Ann, Bob and Cy, as they are under "Shirt colors".

### For the owner to decide
None of these breaks a written rule, but each could spoil a newsletter with no warning.

- **A number doesn't fix the answer if the list is reordered.** Puzzle 1 of examples/club.txt is won by Bob.
  Swap Ann and Bob in the list, and it's still "puzzle 1, hard", but Ann wins. So a key that's made a month
  later from a re-sorted entry list looks right, and is wrong.
- **Other headings still give a finishing order that contradicts the places.** With "Runners: Ann Lee, Bob
  Roy, Cy Ng" and "Chip times: 20:01, 21:30, 25:00", puzzle 2's winner takes 25:00. Under "Finishing places"
  or "Place (overall)", with entries of 1st, 2nd and 3rd, the winner's is 3rd.
- **`--first-names` shortens any unknown category that comes first.** With "Running clubs: Ripon Runners,
  York Harriers, New Marske" above those runners, puzzle 1 says "New wasn't Bob Roy". That's the ticket's
  rule, but a heading of Runners could take precedence.
- **A page can still end up beside another puzzle's key.** Two runs at once, with different numbers and the
  same two files, did that in 24 of 200 tries, and both exited with 0. So did 9 of 400 runs that were killed
  at about the time of saving. The numbers on the two pages then differ.

## 2027-01-07, second review, at 771f417

The code is the same as above, so those three bugs still stand. This review looked elsewhere.

### What was tried
- 188,000 small puzzles in 18 sizes, in search of a rare failure, and 540 of 8 to 12 runners, in search of a
  slow number. None failed, and the slowest took 12 s. What README.md says of small races' levels held.
- 1,400 puzzles against builds of two older commits. The text and both pages are as at 5a0ec63, and the clues
  and result as at c7de091. No key repeats a conclusion, or gives a step's conclusion as its own reason.
- 264 searches against the same numbers made one at a time, some across the largest number. Each gave the
  first match, or the right counts of the fewest clues.
- About 145,000 different characters in a title and an entry. The SVG was always well formed.
- Text measured in Chromium, with wide capitals, Greek, Cyrillic, Hebrew, Arabic and emoji.
- Lists written as prose or as CSV, files joined together, and categories that refer to each other.
- Saves to redirected output, hard links and long names, and a write that fails partway through the key.

### Bugs, worst first
Both are small. Neither makes a puzzle's answer wrong.

**4. An invisible character in a heading changes how the category is worded, and who the runners are.**

These are two files that each begin with a byte order mark, as some Windows programs save them:

    printf '\xef\xbb\xbfShirts: red, blue, green\r\n' > a.txt
    printf '\xef\xbb\xbfRunners: Ann Lee, Bob Roy, Cy Ng\r\n' > b.txt
    cat a.txt b.txt > both.txt
    tmp/main both.txt --seed 1 --first-names

It exits with 0, and clue 1 is "The runner whose runner was Cy Ng didn't finish 1st." No name is shortened.
It should be "Cy didn't finish 1st", as it is without the marks. README.md says that names and shirts are
worded for you, and the editor can see nothing wrong with the heading.

A zero-width space (U+200B) after "Shirts" does the like. With "red, sky blue, green" above those runners, the
colors are taken for names: "Green wasn't Bob Roy", and with `--first-names`, "Sky didn't finish 3rd". And
if a joined file begins with a comment, such as "# old: a, b, c", that becomes a category of the puzzle.

**5. Emoji such as ❄️ and ❤️ run off the page, and out of the grid's labels.**

    tmp/main examples/club.txt --seed 1 --page page.svg --key key.svg \
      --title "❄️❄️❄️❄️ Who Won the Winter Race? ❄️❄️❄️❄️"

In Chromium with Noto Color Emoji, the title ends at 811 on a page that's 794 wide, so its last snowflake is
cut off on both pages. It should shrink to fit, as a title with 🏃 does. README.md says that no text leaves
the page, and that a title of any length is whole.

With three runners and "Cheers (who got *): ❤️, ❤️❤️❤️, ❤️❤️❤️❤️❤️", the five hearts spill into a box of their
row. Above their column, one is hidden under the heading. Each label should fit its own cell.

### For the owner to decide
- **Two categories can both be worded "in" or "from".** With "Runners: Ann, Bob, Cy", "Shirts: red, blue,
  green" and "Vests: gold, white, black", puzzle 1 says "The runner in white was in blue." A reader has to
  work out from the grid that it isn't a contradiction.
- **A category that names the runners can pair one with themselves.** With those runners and "Paced (who
  paced *): Ann, Bob, Cy", someone paced themselves in 70 of 100 puzzles. A reader who rules that out finds
  no answer. "Spouses" does the same.
- **A heading that begins with # is dropped with no warning,** as in "# of marathons: 1, 2, 3". NOTES.md has
  the rule on comments, but README.md doesn't.
- **Commas split a quoted name.** `Runners: "Lee, Ann", "Roy, Bob"` makes a race of four, and "Martin King,
  Jr." is two runners. It's only refused if another category has a different count, or two pieces are alike.
- **`--page /dev/stdout` is followed by the answer.** Redirected to a file, it gives an SVG that isn't well
  formed and that ends with the result and the key. README.md mentions that device, but not this.
