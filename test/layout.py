#!/usr/bin/env python3
"""Looks at where everything is on the built program's two pages, to see that a reader can use them."""
import itertools
import os
import subprocess

from drawing import Box, Drawing, contrast

UNPRINTABLE_EDGE = 24  # a quarter of an inch
SMALLEST_TEXT = 8  # six points
LEAST_CONTRAST = 4.5  # what WCAG asks of body text


def check_text_is_legible(drawing):
    paper, *marks = drawing.marks
    assert paper.kind == "fill" and paper.box == drawing.paper
    edge = UNPRINTABLE_EDGE
    printable = Box(edge, edge, paper.box.right - edge, paper.box.bottom - edge)
    for at, mark in enumerate(marks):
        assert printable.holds(mark.box), f"off the page: {mark}"
        if mark.kind != "text":
            continue

        background = paper
        for other_at, other in enumerate(marks):
            if other_at != at and mark.box.overlaps(other.box):
                is_behind = other.kind == "fill" and other_at < at and other.box.holds(mark.box)
                assert is_behind, f"{mark} collides with {other}"
                background = other

        assert mark.size >= SMALLEST_TEXT, f"too small: {mark}"
        assert contrast(mark.color, background.color) >= LEAST_CONTRAST, f"too faint: {mark}"


def bounds(marks):
    lefts, tops, rights, bottoms = zip(*(mark.box for mark in marks))
    return Box(min(lefts), min(tops), max(rights), max(bottoms))


def parts(drawing):
    """Each clue, step, panel, grid and table, as its class and its marks."""
    grouped = itertools.groupby(drawing.marks, lambda mark: mark.part)
    return [(name, list(marks)) for (name, _), marks in grouped if name]


def check_parts_are_apart(drawing):
    boxes = [(name, bounds(marks)) for name, marks in parts(drawing)]
    for (name, box), (other_name, other) in itertools.combinations(boxes, 2):
        assert not box.overlaps(other), f"the {name} at {box} runs into the {other_name} at {other}"


def check_reads_downward(lines):
    for line, below in itertools.pairwise(lines):
        assert below.box.left == line.box.left, f"out of line: {below}"
        assert 0 <= below.box.top - line.box.bottom < line.size, f"doesn't follow on: {below}"


def check_paragraphs(drawing, kind):
    """Each number is beside its own words, and they go down one column and then down the next."""
    paragraphs = [marks for name, marks in parts(drawing) if name == kind]
    assert paragraphs
    for number, *lines in paragraphs:
        assert number.box.top < lines[0].box.center()[1] < number.box.bottom, number
        assert 0 < lines[0].box.left - number.box.right < number.size, number
        check_reads_downward(lines)

    for (_, *lines), (number, following, *_) in itertools.pairwise(paragraphs):
        if number.box.left < bounds(lines).right:
            check_reads_downward([lines[-1], following])


def check_pages(categories, seed, title="Who Won the Race?"):
    print(f"{list(categories)}, seed {seed}", flush=True)
    with open("club.txt", "w", encoding="utf-8") as file:
        file.writelines(f"{heading}: {', '.join(entries)}\n" for heading, entries in categories.items())

    options = ["--seed", str(seed), "--title", title, "--page", "page.svg", "--key", "key.svg"]
    subprocess.run([os.environ["PROGRAM"], "club.txt", *options], check=True, capture_output=True)
    page, key = Drawing("page.svg"), Drawing("key.svg")
    for drawing in [page, key]:
        check_text_is_legible(drawing)
        check_parts_are_apart(drawing)

    check_reads_downward(page.find("text", "notes"))
    check_paragraphs(page, "clue")
    check_paragraphs(key, "step")


def numbered(runners, category_count):
    return {f"Kind {kind}": [f"k{kind}e{at}" for at in range(runners)] for kind in range(category_count)}


CLUB = {
    "Runners": ["Ann", "Bob", "Cara", "Dev", "Eli"],
    "Shirt colors": ["red", "blue", "green", "gold", "white"],
    "Hometowns": ["Bath", "Derby", "Leeds", "Ripon", "York"],
}

# Long, wide and narrow words, and letters from outside ASCII.
AWKWARD = {
    "Runners": ["Maximiliana Wolfeschlegelsteinhausen-Bergerdorff", "Zoë", "山田太郎"],
    "Home towns": ["Llanfairpwllgwyngyllgogerychwyrndrobwllllantysiliogogogoch", "Ely", "Å"],
    "Sponsors": ["WWW@MMM & OQG", "iiiiiiiiiiii", "<b>100%</b>"],
    "Snacks": ["a slice of bread and butter with rather too much jam on it", "tea", "0000000000"],
}

for seed in range(5):
    check_pages(CLUB, seed)
    check_pages(AWKWARD, seed)

check_pages(CLUB, 2**64 - 1, title="The Borrowdale and District Harriers' Boxing Day Handicap, 2026")
for runners, category_count in [(2, 1), (2, 2), (3, 1), (2, 9), (4, 6), (7, 3), (10, 4), (24, 1)]:
    check_pages(numbered(runners, category_count), 1)
