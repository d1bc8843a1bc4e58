#!/usr/bin/env python3
"""Reads the built program's two pages as a reader would, knowing only the English on them.

It solves each puzzle by its own search, tries it without each clue, and checks every sentence of the
key against just what that sentence cites.
"""
import os
import re
import subprocess
import xml.etree.ElementTree as xml

SVG = "{http://www.w3.org/2000/svg}"
PLACES = ["1st", "2nd", "3rd", "4th", "5th", "6th"]
CATEGORIES = [
    ("Runners", ["Ann", "Bob", "O'Neil", "Zoë", "Eli", "R&B"]),
    ("Shirts", ["red", "blue", "green", "gold", "<white>", "sky blue"]),
    ("Hometowns", ["Bath", "Derby", "Leeds", "Ripon", "York", "St Ives"]),
    ("Pets (with the *)", ["cat", "dog", "newt", "pony", "hen", "goat"]),
]
CATEGORY_OF = {entry: heading for heading, entries in CATEGORIES for entry in entries}

# A statement is some entries, and a test of their places.
ORDERINGS = [
    ("(.*) finished somewhere ahead of (.*)", lambda a, b: a < b),
    ("(.*) finished immediately ahead of (.*)", lambda a, b: a + 1 == b),
    ("(.*) and (.*) finished next to each other", lambda a, b: abs(a - b) == 1),
]


def entry_in(words):
    entry = re.sub("^([Ww]hoever finished |([Tt]he runner )?(in|from|with the) )", "", words)
    assert entry in CATEGORY_OF or entry in PLACES, words
    return entry


def statement(words):
    for pattern, test in ORDERINGS:
        if match := re.fullmatch(pattern, words):
            return [entry_in(who) for who in match.groups()], test

    who, verb, what = re.fullmatch("(.*) (wasn't|was|didn't finish|finished) (.*)", words).groups()
    choices = [entry_in(choice) for choice in re.split(", | or ", what)]
    was = "n't" not in verb
    return [entry_in(who)] + choices, lambda place, *others: (place in others) == was


def opposite(said):
    entries, test = said
    return entries, lambda *places: not test(*places)


def tables(statements, runners, entries=()):
    """Yields each way to place the entries, and any that are mentioned, so that all is true."""
    unplaced = set(entries) | {entry for mentioned, _ in statements for entry in mentioned}
    placed = {place: at for at, place in enumerate(PLACES)}
    about = {entry: [said for said in statements if entry in said[0]] for entry in unplaced}

    def can_take(entry, place):
        tried = {**placed, entry: place}
        return all(
            placed[other] != place for other in placed if CATEGORY_OF.get(other) == CATEGORY_OF[entry]
        ) and all(
            test(*(tried[each] for each in mentioned))
            for mentioned, test in about[entry]
            if all(each in tried for each in mentioned)
        )

    def search(options):
        if not options:
            yield dict(placed)
            return

        entry = min(options, key=lambda each: (len(options[each]), -len(about[each]), each))
        for place in options[entry]:
            placed[entry] = place
            yield from search(narrowed({e: left for e, left in options.items() if e != entry}))
            del placed[entry]

    def narrowed(options):
        return {e: [place for place in left if can_take(e, place)] for e, left in options.items()}

    return search(narrowed({entry: range(runners) for entry in unplaced - set(PLACES)}))


def follows(conclusion, premises, runners):
    return next(tables(premises + [opposite(conclusion)], runners), None) is None


def groups(path, name):
    found = [group for group in xml.parse(path).iter(SVG + "g") if group.get("class") == name]
    return [[text.text for text in group.iter(SVG + "text")] for group in found]


def paragraphs(path, name):
    found = groups(path, name)
    assert [lines[0] for lines in found] == [str(at + 1) for at in range(len(found))]
    return [" ".join(lines[1:]).removesuffix(".") for lines in found]


def check_step(step, clues, findings, runners):
    """Checks one step against the clues and the findings before it, and returns its own."""
    if match := re.fullmatch(r"Clue (\d+) says that (.*)", step):
        premises, finding = [clues[int(match[1]) - 1]], statement(match[2])
    else:
        *reasons, last = step.split(". ")
        assert last.startswith("So "), step
        premises, finding = [], statement(last[3:])
        for reason in reasons:
            words, kind, numbers = re.fullmatch(r"(.*) \((clue|step)s? (.*)\)", reason).groups()
            sources = clues if kind == "clue" else findings
            cited = [sources[int(number) - 1] for number in re.split(", | and ", numbers)]
            assert follows(statement(words), cited, runners), f"{reason}: not in what it cites"
            premises.append(statement(words))

    assert follows(finding, premises, runners), f"{step}: doesn't follow"
    return finding


def check_puzzle(runners, category_count, seed):
    chosen = [(heading, entries[:runners]) for heading, entries in CATEGORIES[:category_count]]
    with open("club.txt", "w", encoding="utf-8") as file:
        file.writelines(f"{heading}: {', '.join(entries)}\n" for heading, entries in chosen)

    options = ["--seed", str(seed), "--page", "page.svg", "--key", "key.svg"]
    subprocess.run([os.environ["PROGRAM"], "club.txt", *options], check=True, capture_output=True)

    # The key's table has a heading and then a cell for each place, a column at a time.
    [cells] = groups("key.svg", "table")
    answer = {cell: at % (runners + 1) - 1 for at, cell in enumerate(cells) if at % (runners + 1)}
    entries = [entry for _, listed in chosen for entry in listed]

    def has_another_table(statements):
        found = tables(statements, runners, entries)
        return any(any(table[entry] != answer[entry] for entry in entries) for table in found)

    clues = [statement(words) for words in paragraphs("page.svg", "clue")]
    assert all(test(*(answer[entry] for entry in mentioned)) for mentioned, test in clues)
    assert not has_another_table(clues), "a second table fits"
    for at in range(len(clues)):
        assert has_another_table(clues[:at] + clues[at + 1 :]), f"clue {at + 1} isn't needed"

    findings = []
    for step in paragraphs("key.svg", "step"):
        findings.append(check_step(step, clues, findings, runners))

    assert not has_another_table(findings), "the key stops early"


for runners, category_count, puzzles in [(2, 3, 5), (3, 4, 10), (4, 4, 10), (5, 3, 20), (6, 2, 10)]:
    for seed in range(puzzles):
        print(f"{runners} runners, {category_count} categories, seed {seed}", flush=True)
        check_puzzle(runners, category_count, seed)
