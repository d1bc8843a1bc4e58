#!/usr/bin/env python3
"""Looks at where everything is on the built program's two pages, to see that a reader can use them."""
import itertools
import os
import random
import re
import subprocess

from drawing import Box, Drawing, contrast

UNPRINTABLE_EDGE = 24  # a quarter of an inch
SMALLEST_TEXT = 8  # six points
LEAST_CONTRAST = 4.5  # what WCAG asks of body text
SMALLEST_TITLE = 18
SMALLEST_BOX = 19  # five millimeters
LEVELS = ["easy", "medium", "hard"]


def check_text_is_legible(drawing):
    paper, *marks = drawing.marks
    assert paper.kind == "fill" and paper.box == drawing.paper
    edge = UNPRINTABLE_EDGE
    printable = Box(edge, edge, paper.box.right - edge, paper.box.bottom - edge)
    for at, mark in enumerate(marks):
        assert printable.holds(mark.box), f"off the page: {mark}"
        if mark.kind != "text":
            continue

        background = paper
        for other_at, other in enumerate(marks):
            if other_at != at and mark.box.overlaps(other.box):
                is_behind = other.kind == "fill" and other_at < at and other.box.holds(mark.box)
                assert is_behind, f"{mark} collides with {other}"
                background = other

        assert mark.size >= SMALLEST_TEXT, f"too small: {mark}"
        assert contrast(mark.color, background.color) >= LEAST_CONTRAST, f"too faint: {mark}"


def bounds(marks):
    lefts, tops, rights, bottoms = zip(*(mark.box for mark in marks))
    return Box(min(lefts), min(tops), max(rights), max(bottoms))


def parts(drawing):
    """Each clue, step, panel, grid and table, as its class and its marks."""
    grouped = itertools.groupby(drawing.marks, lambda mark: mark.part)
    return [(name, list(marks)) for (name, _), marks in grouped if name]


def check_parts_are_apart(drawing):
    boxes = [(name, bounds(marks)) for name, marks in parts(drawing)]
    for (name, box), (other_name, other) in itertools.combinations(boxes, 2):
        assert not box.overlaps(other), f"the {name} at {box} runs into the {other_name} at {other}"


def check_reads_downward(lines):
    for line, below in itertools.pairwise(lines):
        assert below.box.left == line.box.left, f"out of line: {below}"
        assert 0 <= below.box.top - line.box.bottom < line.size, f"doesn't follow on: {below}"


def check_title(drawing, title):
    """The whole title is at the top in large type, with its subtitle and then all else below it."""
    texts = drawing.find("text")
    count = next(at for at, text in enumerate(texts) if re.match(r"(The key to p|P)uzzle \d+, ", text.words))
    lines, subtitle = texts[:count], texts[count]
    assert " ".join(line.words for line in lines) == title
    assert all(line.size >= SMALLEST_TITLE for line in lines), f"too small a title: {lines}"
    assert len(lines) == 1 or all(line.size == SMALLEST_TITLE for line in lines), lines
    check_reads_downward(lines)
    assert lines[-1].box.bottom < subtitle.box.top
    assert subtitle.box.bottom < bounds(drawing.marks[drawing.marks.index(subtitle) + 1 :]).top


def check_paragraphs(drawing, kind):
    """Each number is beside its own words, and they go down one column and then down the next."""
    paragraphs = [marks for name, marks in parts(drawing) if name == kind]
    assert paragraphs
    for number, *lines in paragraphs:
        assert number.box.top < lines[0].box.center()[1] < number.box.bottom, number
        assert 0 < lines[0].box.left - number.box.right < number.size, number
        check_reads_downward(lines)

    for (_, *lines), (number, following, *_) in itertools.pairwise(paragraphs):
        if number.box.left < bounds(lines).right:
            check_reads_downward([lines[-1], following])


class Ruling:
    """The ruled lines of a grid or a table."""

    def __init__(self, drawing, part):
        lines = drawing.find("line", part)
        assert all(contrast(line.color, "white") >= 2 for line in lines), "a line is too faint"
        self.upright = [line.box for line in lines if line.box.left == line.box.right]
        self.level = [line.box for line in lines if line.box.top == line.box.bottom]

    def cell_at(self, x, y):
        """The box between the nearest lines around a point, or None if a side is open."""
        xs = [line.left for line in self.upright if line.top <= y <= line.bottom]
        ys = [line.top for line in self.level if line.left <= x <= line.right]
        sides = [
            max((at for at in xs if at <= x), default=None),
            max((at for at in ys if at <= y), default=None),
            min((at for at in xs if at >= x), default=None),
            min((at for at in ys if at >= y), default=None),
        ]
        return None if None in sides else Box(*sides)


def grid_labels(page, ruling, categories):
    """The labels down the side and along the top, each as its heading, its entry and its cell."""
    texts = page.find("text", "grid")
    rows, columns = [], []
    for band in page.find("fill", "grid"):
        # A heading is written along a narrow band, which runs past the ends of its entries.
        inside = [text.words for text in texts if band.box.holds(text.box)]
        if len(inside) != 1:
            continue

        [heading], (left, top, right, bottom) = inside, band.box
        is_side = bottom - top > right - left
        if is_side:
            beside = [text for text in texts if top < text.box.center()[1] < bottom]
        else:
            beside = [text for text in texts if left < text.box.center()[0] < right]

        beside = sorted((text for text in beside if not band.box.holds(text.box)), key=lambda t: t.box)
        assert [text.words for text in beside] == categories[heading], f"under {heading}: {beside}"
        for text in beside:
            (rows if is_side else columns).append((heading, text.words, ruling.cell_at(*text.box.center())))

    return rows, columns


def check_grid(page, categories):
    """Following two labels leads to one empty box, for each pair from different categories."""
    ruling = Ruling(page, "grid")
    rows, columns = grid_labels(page, ruling, categories)
    painted = [mark.box for mark in page.marks[1:] if mark.kind != "line"] + ruling.upright + ruling.level
    pairs = []
    for (*down, row), (*across, column) in itertools.product(rows, columns):
        box = Box(column.left, row.top, column.right, row.bottom)
        assert not any(box.overlaps(other) for other in painted), f"{down} and {across}: not empty"
        if cell := ruling.cell_at(*box.center()):
            assert cell == box, f"{down} and {across}: {cell} doesn't line up with its labels"
            assert box.right - box.left == box.bottom - box.top >= SMALLEST_BOX, box
            pairs.append(sorted([tuple(down), tuple(across)]))

    items = sorted((heading, entry) for heading, entries in categories.items() for entry in entries)
    wanted = [[item, other] for item, other in itertools.combinations(items, 2) if item[0] != other[0]]
    assert sorted(pairs) == wanted, "a pair has no box, or has two"


def read_table(drawing):
    """The finishing table's rows, found by looking across from a place and down from a heading."""
    ruling, texts = Ruling(drawing, "table"), drawing.find("text", "table")
    top = min(text.box.top for text in texts)
    headings = sorted((text for text in texts if text.box.top == top), key=lambda text: text.box)
    places = sorted((text for text in texts if text.box.left == headings[0].box.left), key=lambda t: t.box)

    rows = [[heading.words for heading in headings]]
    for place in places[1:]:
        cells = [ruling.cell_at(heading.box.left, place.box.center()[1]) for heading in headings]
        assert len(set(cells)) == len(cells), "two columns share a cell"
        assert all(heading.box.right < cell.right for heading, cell in zip(headings, cells))
        rows.append([" ".join(text.words for text in texts if cell.holds(text.box)) for cell in cells])

    assert sum(cell != "" for row in rows for cell in row) == len(texts), "some words are in no cell"
    return rows


def ordinal(number):
    ending = "th" if number % 100 in [11, 12, 13] else {1: "st", 2: "nd", 3: "rd"}.get(number % 10, "th")
    return f"{number}{ending}"


def check_pages(categories, seed, title="Who Won the Race?", flags=()):
    print(f"{list(categories)}, seed {seed}", flush=True)
    with open("club.txt", "w", encoding="utf-8") as file:
        file.writelines(f"{heading}: {', '.join(entries)}\n" for heading, entries in categories.items())

    options = ["--seed", str(seed), "--title", title, "--page", "page.svg", "--key", "key.svg", *flags]
    printed = subprocess.check_output([os.environ["PROGRAM"], "club.txt", *options], encoding="utf-8")
    page, key = Drawing("page.svg"), Drawing("key.svg")
    assert printed.split("\n")[0] in [f"{title} (puzzle {seed}, {level})" for level in LEVELS]
    for drawing in [page, key]:
        check_title(drawing, title)
        check_text_is_legible(drawing)
        check_parts_are_apart(drawing)

    check_reads_downward(page.find("text", "notes"))
    check_paragraphs(page, "clue")
    check_paragraphs(key, "step")

    places = [ordinal(at + 1) for at, _ in enumerate(next(iter(categories.values())))]
    check_grid(page, {"Place": places, **categories})

    blank = [[place] + [""] * len(categories) for place in places]
    assert read_table(page) == [["Place", *categories], *blank]
    result = printed.split("\nRESULT\n")[1].split("\n\n")[0]
    assert read_table(key) == [re.split("  +", row) for row in result.splitlines()]


def numbered(runners, category_count):
    return {f"Kind {kind}": [f"k{kind}e{at}" for at in range(runners)] for kind in range(category_count)}


CLUB = {
    "Runners": ["Ann", "Bob", "Cara", "Dev", "Eli"],
    "Shirt colors": ["red", "blue", "green", "gold", "white"],
    "Hometowns": ["Bath", "Derby", "Leeds", "Ripon", "York"],
}

# Long, wide and narrow words, and letters from outside ASCII.
AWKWARD = {
    "Runners": ["Maximiliana Wolfeschlegelsteinhausen-Bergerdorff", "Zoë", "山田太郎"],
    "Home towns": ["Llanfairpwllgwyngyllgogerychwyrndrobwllllantysiliogogogoch", "Ely", "Å"],
    "Sponsors": ["WWW@MMM & OQG", "iiiiiiiiiiii", "<b>100%</b>"],
    "Snacks": ["a slice of bread and butter with rather too much jam on it", "tea", "0000000000"],
}

# With few runners, a heading has little room above its entries.
WORDY = {
    "Runners": ["Ann", "Bob", "Cara"],
    "Favourite post-race snacks": ["cake", "soup", "chips"],
    "Years since joining the club": ["one", "two", "ten"],
    "Hometowns": ["Bath", "Derby", "Leeds"],
    "Shirts": ["red", "blue", "green"],
}

for seed in range(5):
    check_pages(CLUB, seed)
    check_pages(AWKWARD, seed)
    check_pages(WORDY, seed)
    check_pages(AWKWARD, seed, flags=["--first-names"])

check_pages(CLUB, 2**64 - 1, title="The Borrowdale and District Harriers' Boxing Day Handicap, 2026")
title_words = "Ripon Harriers' Boxing Day Handicap 2026: Who Won the Race? A WWW & MMM Zoë ill".split()
for word_count in [*range(1, 30), 60, 200]:
    title = " ".join(random.Random(word_count).choices(title_words, k=word_count))
    check_pages(AWKWARD if word_count % 4 == 0 else CLUB, 1, title)

check_pages(CLUB, 1, title="❄️❄️❄️❄️ Who Won the Winter Race? ❄️❄️❄️❄️")
check_pages({"Runners": ["Ann", "Bob", "Cara"], "Cheers": ["❤️", "❤️❤️❤️", "❤️❤️❤️❤️❤️"]}, 1)

for runners, category_count in [(2, 1), (2, 2), (3, 1), (2, 9), (4, 6), (7, 3), (10, 4), (24, 1)]:
    check_pages(numbered(runners, category_count), 1)
