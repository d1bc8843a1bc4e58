# Who Won the Race

A logic grid maker for a club newsletter. Give it some categories, and it invents the result of a race,
writes plain English clues about it, and prunes them until every clue is needed. Readers can solve each
puzzle with ticks and crosses, and never have to guess.

    stet build
    tmp/main examples/club.txt --seed 1 --page puzzle.svg --key key.svg

It prints the clues, the result and the key as text.

| Option | What it does |
|-|-|
| `--page FILE` | Saves the readers' page as SVG: the clues, the marking grid and a table to fill in. |
| `--key FILE` | Saves the key as SVG: the result, and the deductions in order. |
| `--seed N` | Makes puzzle number N. Without it you get a fresh one, with its number under or beside the title. |
| `--title TEXT` | Replaces "Who Won the Race?". |

It exits with 1 for a mistake in the categories, 2 for a bad option or a file that it can't read, and 3
if it can't write.

## Categories

Put one on each line, all with the same number of entries. The finishing places are added for you.

    Runners: Ann, Bob, Cara, Dev, Eli
    Shirt colors: red, blue, green, gold, white
    Hometowns: Bath, Derby, Leeds, Ripon, York
    Snacks (who carried *): flapjack, raisins, mint cake, a banana, malt loaf

Names, shirts and hometowns are worded for you, as "Ann", "the runner in red" and "the runner from Bath".
A heading that it doesn't know, such as Pets, gives "the runner whose pet was …", or plain names if it's
the first. To choose the words, add a phrase in parentheses, with `*` for the entry. `(*)` alone means
that the entries are names. examples/fell-race.txt has more phrases.

Five runners in three categories make about 12 clues and fill about an A4 page. Larger puzzles make a
larger page. There's no limit on size, but time grows quickly: ten runners in five categories take about
a second, and fifteen in six about a minute.

## What's proved, and what's only tested

Every puzzle is **checked on every run**, before anything is printed or saved. It's **proved** that any
puzzle that passes that check (src/puzzle.stet, src/steps.stet) keeps these rules:

- Exactly one finishing table fits all the clues, and it's the puzzle's answer.
- Without any one clue, another table fits the rest.
- Each step follows from the clue and the earlier steps that it cites, and the steps give every entry
  its place.

The proofs are about numbered entries and not about words. The rest is **only tested**:

- That the maker finishes, and that what it makes passes the check. If it didn't pass, the program would
  stop with an error and save nothing.
- That the definitions of a table and of each kind of clue, which the proofs use, are the right ones.
  They're compared with a model that tries every table.
- The English, including "somewhere ahead" and "immediately ahead", and the printed result. A script
  reads the two pages, solves them from their sentences alone, and checks each step of the key.
- Reading the categories, drawing the pages, and that a seed repeats its puzzle.
