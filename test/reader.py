#!/usr/bin/env python3
"""Reads the built program's two pages as a reader would, knowing only the English on them.

It solves each puzzle by its own search, tries it without each clue, and checks every sentence of the
key against just what that sentence cites. A sentence that could be read in two ways fails.
"""
import itertools
import os
import random
import re
import subprocess
import xml.etree.ElementTree as xml
from typing import NamedTuple

SVG = "{http://www.w3.org/2000/svg}"


class Category(NamedTuple):
    label: str  # what the editor writes before the colon
    runner: str  # how a reader expects a runner to be pointed out, with * for the entry
    after_was: str  # the same, after "was" or "wasn't"
    entries: list
    by_first_name: bool = False  # whether it's the runners, in a puzzle with --first-names

    def heading(self):
        return self.label.split(" (")[0]

    def spellings(self):
        """Each way that a clue might write an entry, with the entry as it is in the grid."""
        short = [(entry.split(" ")[0], entry) for entry in self.entries if self.by_first_name]
        return {*short, *zip(self.entries, self.entries)}


def category(label, runner, entries, after_was=None):
    return Category(label, runner, after_was or runner, entries.split(", "))


PLACE = category("Place", "whoever finished *", "1st, 2nd, 3rd, 4th, 5th, 6th")
RUNNERS = category("Runners", "*", "Ann, Bob, O'Neil, Zoë, Eli, R&B")
SHIRTS = category("Shirts", "the runner in *", "red, blue, green, gold, <white>, sky blue", "in *")
TOWNS = category("Hometowns", "the runner from *", "Bath, Derby, Leeds, Ripon, York, St Ives", "from *")
PETS = category("Pets (with the *)", "the runner with the *", "cat, dog, newt, pony, hen, goat")
SNACKS = category("Snacks (who ate *)", "the runner who ate *", "figs, fish and chips, a bun, jam, ham, pie")

# Each of these shares some entries with another category.
SURNAMES = category("Surnames (*)", "*", "de Vries, Bath, Lee, Ng, York, Smith-Jones")
COACHES = category("Coaches", "the runner whose coach was *", "Bob, Ann, Zoë, Kim, Max, Eli")
HATS = category("Hats (in the * hat)", "the runner in the * hat", "blue, red, gold, tan", "in the * hat")
CLUBS = category("Clubs (racing for *)", "the runner racing for *", "Derby, Bath, York, Ely", "racing for *")

# A first name could be any runner who has it, and two of these share one.
FULL_NAMES = category("Runners", "*", "Ann Lee, Mary Jo van Dijk, Olu, Ann Roy, Zoë O'Neil, de Vries")
FIRST_NAMES = FULL_NAMES._replace(by_first_name=True)

# An item is a category's heading and one of its entries.
PLACES = [("Place", place) for place in PLACE.entries]

# A statement is some items, and a test of their places.
ORDERINGS = [
    (" finished somewhere ahead of ", lambda a, b: a < b),
    (" finished immediately ahead of ", lambda a, b: a + 1 == b),
]
NEXT_TO = " finished next to each other"


def cuts(words, separator):
    """Each way to cut the words in two at the separator."""
    starts = [at for at in range(len(words)) if words.startswith(separator, at)]
    return [(words[:at], words[at + len(separator) :]) for at in starts]


def choices_in(words, form, within):
    """Yields each list of one or more items that the words could be, in this form."""
    before, after = form.split("*")
    if match := re.fullmatch(f"{re.escape(before)}(.*){re.escape(after)}", words):
        lists = [[*earlier.split(", "), last] for earlier, last in cuts(match[1], " or ")]
        for written in [[match[1]], *lists]:
            meant = [[entry for spelt, entry in within.spellings() if spelt == each] for each in written]
            for entries in itertools.product(*meant):
                yield [(within.heading(), entry) for entry in entries]


def runners_in(words, categories):
    """Each item that the words could point to. They may have been given a capital."""
    return [
        (each.heading(), entry)
        for each in [PLACE, *categories]
        for spelt, entry in each.spellings()
        if words in [described := each.runner.replace("*", spelt), described[0].upper() + described[1:]]
    ]


def readings(words, categories):
    """Yields each statement that the words could be taken for."""

    def pairs(first, second):
        return itertools.product(runners_in(first, categories), runners_in(second, categories))

    for verb, test in ORDERINGS:
        for halves in cuts(words, verb):
            yield from ((pair, test) for pair in pairs(*halves))

    if words.endswith(NEXT_TO):
        for halves in cuts(words.removesuffix(NEXT_TO), " and "):
            yield from ((pair, lambda a, b: abs(a - b) == 1) for pair in pairs(*halves))

    forms = [(each.after_was, each) for each in categories]
    for verb, test, objects in [
        (" was ", lambda place, *others: place in others, forms),
        (" wasn't ", lambda place, *others: place not in others, forms),
        (" finished ", lambda place, *others: place in others, [("*", PLACE)]),
        (" didn't finish ", lambda place, *others: place not in others, [("*", PLACE)]),
    ]:
        for (who, what), (form, within) in itertools.product(cuts(words, verb), objects):
            for choices in choices_in(what, form, within):
                yield from (([subject, *choices], test) for subject in runners_in(who, categories))


def statement(words, categories):
    found = list(readings(words, categories))
    assert len(found) == 1, f"{words}: has {len(found)} meanings"
    return found[0]


def opposite(said):
    entries, test = said
    return entries, lambda *places: not test(*places)


def tables(statements, runners, entries=()):
    """Yields each way to place the entries, and any that are mentioned, so that all is true."""
    unplaced = set(entries) | {entry for mentioned, _ in statements for entry in mentioned}
    placed = {place: at for at, place in enumerate(PLACES)}
    about = {entry: [said for said in statements if entry in said[0]] for entry in unplaced}

    def can_take(entry, place):
        tried = {**placed, entry: place}
        return all(placed[other] != place for other in placed if other[0] == entry[0]) and all(
            test(*(tried[each] for each in mentioned))
            for mentioned, test in about[entry]
            if all(each in tried for each in mentioned)
        )

    def search(options):
        if not options:
            yield dict(placed)
            return

        entry = min(options, key=lambda each: (len(options[each]), -len(about[each]), each))
        for place in options[entry]:
            placed[entry] = place
            yield from search(narrowed({e: left for e, left in options.items() if e != entry}))
            del placed[entry]

    def narrowed(options):
        return {e: [place for place in left if can_take(e, place)] for e, left in options.items()}

    return search(narrowed({entry: range(runners) for entry in unplaced - set(PLACES)}))


def follows(conclusion, premises, runners):
    return next(tables(premises + [opposite(conclusion)], runners), None) is None


def groups(path, name):
    found = [group for group in xml.parse(path).iter(SVG + "g") if group.get("class") == name]
    return [[text.text for text in group.iter(SVG + "text")] for group in found]


def paragraphs(path, name):
    found = groups(path, name)
    assert [lines[0] for lines in found] == [str(at + 1) for at in range(len(found))]
    return [" ".join(lines[1:]).removesuffix(".") for lines in found]


def cited_in(numbers, sources):
    positions = [int(number) - 1 for number in re.split(", | and ", numbers)]
    assert all(0 <= at < len(sources) for at in positions), f"{numbers}: not there, or not earlier"
    return [sources[at] for at in positions]


def check_step(step, clues, findings, runners, categories):
    """Checks one step against the clues and the findings before it, and returns its own."""
    if match := re.fullmatch(r"Clue (\d+) says that (.*)", step):
        premises, finding = cited_in(match[1], clues), statement(match[2], categories)
    else:
        *reasons, last = step.split(". ")
        assert last.startswith("So "), step
        premises, finding = [], statement(last[3:], categories)
        for reason in reasons:
            words, kind, numbers = re.fullmatch(r"(.*) \((clue|step)s? (.*)\)", reason).groups()
            cited = cited_in(numbers, clues if kind == "clue" else findings)
            premises.append(statement(words, categories))
            assert follows(premises[-1], cited, runners), f"{reason}: not in what it cites"

    assert follows(finding, premises, runners), f"{step}: doesn't follow"
    return finding


def check_printed(printed, heading, sentences):
    lines = printed.split(f"\n{heading}\n")[1].split("\n\n")[0].splitlines()
    numbered = [f"{at + 1}. {sentence}." for at, sentence in enumerate(sentences)]
    assert [line for line in lines if line[0].isdigit()] == numbered, f"{heading} differs from the page"


def run(categories, seed):
    print(f"{[(each.label, each.entries) for each in categories]}, seed {seed}", flush=True)
    with open("club.txt", "w", encoding="utf-8") as file:
        file.writelines(f"{each.label}: {', '.join(each.entries)}\n" for each in categories)

    options = ["--seed", str(seed), "--page", "page.svg", "--key", "key.svg"]
    options += ["--first-names" for each in categories if each.by_first_name]
    command = [os.environ["PROGRAM"], "club.txt", *options]
    return subprocess.run(command, capture_output=True, encoding="utf-8")


def check_puzzle(runners, categories, seed):
    chosen = [each._replace(entries=each.entries[:runners]) for each in categories]
    made = run(chosen, seed)
    assert made.returncode == 0, made.stderr
    printed = made.stdout
    check_printed(printed, "CLUES", paragraphs("page.svg", "clue"))
    check_printed(printed, "KEY", paragraphs("key.svg", "step"))

    # The key's table has a heading and then a cell for each place, a column at a time.
    [cells] = groups("key.svg", "table")
    columns = [cells[at : at + runners + 1] for at in range(0, len(cells), runners + 1)]
    answer = {(heading, cell): at for heading, *column in columns for at, cell in enumerate(column)}
    entries = [(each.heading(), entry) for each in chosen for entry in each.entries]

    def has_another_table(statements):
        found = tables(statements, runners, entries)
        return any(any(table[entry] != answer[entry] for entry in entries) for table in found)

    clues = [statement(words, chosen) for words in paragraphs("page.svg", "clue")]
    assert all(test(*(answer[entry] for entry in mentioned)) for mentioned, test in clues)
    assert not has_another_table(clues), "a second table fits"
    for at in range(len(clues)):
        assert has_another_table(clues[:at] + clues[at + 1 :]), f"clue {at + 1} isn't needed"

    findings = []
    for step in paragraphs("key.svg", "step"):
        findings.append(check_step(step, clues, findings, runners, chosen))

    assert not has_another_table(findings), "the key stops early"

    if printed.splitlines()[0].endswith(", easy)"):
        for step, (mentioned, _) in zip(paragraphs("key.svg", "step"), findings):
            assert "(step" not in step or set(mentioned) & set(PLACES), f"{step}: isn't easy"


def confusing(rng, runners):
    """Some categories whose entries are made of one another and of the clues' own words."""
    words = ["x", "y", "z", "Ian", "ıan"]
    forms = ["{}"] * 6 + ["{} or {}", "{} and {}", "in {}", "from {}", "{} was {}", "{} hat"]
    drawn = []
    for each in [RUNNERS, *rng.sample([SHIRTS, TOWNS, COACHES, HATS], 2)]:
        entries = set()
        while len(entries) < runners:
            entries.add(rng.choice(forms).format(*rng.sample(words, 2)))
        drawn.append(each._replace(entries=sorted(entries)))
    return drawn


def check_clear_or_refused(categories):
    """Either its puzzles read one way, or it's refused with a sentence that really reads two ways."""
    refusal = re.match('race: "(.*)" would have two meanings', run(categories, 0).stderr)
    if refusal:
        assert len(list(readings(refusal[1], categories))) > 1, f"{refusal[1]}: has one meaning"
    else:
        for seed in range(3):
            check_puzzle(len(categories[0].entries), categories, seed)
    return bool(refusal)


for runners, categories, puzzles in [
    (2, [RUNNERS, SHIRTS, TOWNS], 5),
    (3, [RUNNERS, SHIRTS, TOWNS, PETS], 10),
    (4, [RUNNERS, SHIRTS, TOWNS, PETS], 10),
    (5, [RUNNERS, SHIRTS, TOWNS], 20),
    (6, [RUNNERS, SHIRTS], 10),
    (3, [RUNNERS, SURNAMES, COACHES, SNACKS, TOWNS], 10),
    (4, [RUNNERS, SURNAMES, COACHES, SNACKS], 10),
    (4, [SHIRTS, HATS, TOWNS, CLUBS], 10),
    (5, [SNACKS, SURNAMES, RUNNERS], 10),
    (6, [RUNNERS, COACHES], 5),
    (3, [FIRST_NAMES, SHIRTS, COACHES], 10),
    (5, [TOWNS, FIRST_NAMES, COACHES], 10),
    (6, [FIRST_NAMES, SHIRTS], 5),
]:
    for seed in range(puzzles):
        check_puzzle(runners, categories, seed)

refusals = [check_clear_or_refused(confusing(random.Random(seed), 4)) for seed in range(150)]
assert 30 < sum(refusals) < 120, f"{sum(refusals)} were refused, so one side is barely tried"
