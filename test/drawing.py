"""Works out where a viewer would put everything in one of the program's SVG files.

It refuses any element or attribute that it doesn't know, since that could hide or move something.
"""
import re
import unicodedata
import xml.etree.ElementTree as xml
from typing import NamedTuple

ATTRIBUTES = {
    "svg": {"width", "height", "viewBox", "font-family"},
    "title": set(),
    "g": {"class", "transform"},
    "rect": {"x", "y", "width", "height", "fill", "stroke", "stroke-width"},
    "path": {"d", "stroke", "stroke-width"},
    "text": {"x", "y", "font-size", "font-weight", "fill", "text-anchor"},
}

# Helvetica's real widths from " " to "~", in thousandths of an em. The program only estimates them.
WIDTHS = {
    "normal": """
        278 278 355 556 556 889 667 191 333 333 389 584 278 333 278 278 556 556 556 556 556 556 556 556
        556 556 278 278 584 584 584 556 1015 667 667 722 722 667 611 778 722 278 500 667 556 833 722 778
        667 778 722 667 611 722 667 944 667 667 611 278 278 278 469 556 333 556 556 500 556 556 278 556
        556 222 222 500 222 833 556 556 556 556 333 500 278 556 500 722 500 500 500 334 260 334 584
    """.split(),
    "bold": """
        278 333 474 556 556 889 722 238 333 333 389 584 278 333 278 278 556 556 556 556 556 556 556 556
        556 556 333 333 584 584 584 611 975 722 722 722 722 667 611 778 722 278 556 722 611 833 722 778
        667 778 722 667 611 722 667 944 667 667 611 333 278 333 584 556 333 556 611 556 611 556 333 611
        611 278 278 556 278 889 611 611 611 611 389 556 333 611 556 778 556 556 500 389 280 389 584
    """.split(),
}
ASCENT, DESCENT = 0.75, 0.22

# A character that's asked for as an emoji, and how wide Noto Color Emoji draws it.
EMOJI, EMOJI_EMS = ".\ufe0f\u20e3?", 1.25


class Box(NamedTuple):
    left: float
    top: float
    right: float
    bottom: float

    def center(self):
        return (self.left + self.right) / 2, (self.top + self.bottom) / 2

    def overlaps(self, other):
        is_across = self.left < other.right and other.left < self.right
        return is_across and self.top < other.bottom and other.top < self.bottom

    def holds(self, other):
        is_across = self.left <= other.left and other.right <= self.right
        return is_across and self.top <= other.top and other.bottom <= self.bottom


class Mark(NamedTuple):
    """A line of text, a filled rectangle or a ruled line, whose box has no thickness."""

    kind: str
    box: Box
    color: str
    part: tuple  # the class of the outermost group that it's in, and that group's position
    words: str = ""
    size: float = 0


class Drawing:
    def __init__(self, path):
        root = xml.parse(path).getroot()
        assert root.get("viewBox") == f"0 0 {root.get('width')} {root.get('height')}"
        assert root.get("font-family").startswith("Helvetica")
        self.paper = Box(0, 0, int(root.get("width")), int(root.get("height")))

        # These are in the order that they're painted.
        tag_of(root)
        self.marks = [
            mark
            for at, child in enumerate(root)
            for mark in marks_in(child, lambda point: point, (child.get("class"), at))
        ]

    def find(self, kind, part=None):
        return [mark for mark in self.marks if mark.kind == kind and part in (None, mark.part[0])]


def tag_of(element):
    tag = element.tag.removeprefix("{http://www.w3.org/2000/svg}")
    assert set(element.attrib) <= ATTRIBUTES[tag], element.attrib
    return tag


def ems(words, weight):
    words, emoji_count = re.subn(EMOJI, "", words)
    total = emoji_count * EMOJI_EMS
    for char in unicodedata.normalize("NFD", re.sub("[“”]", '"', words)):
        if " " <= char <= "~":
            total += int(WIDTHS[weight][ord(char) - ord(" ")]) / 1000
        elif not unicodedata.combining(char):
            total += 1
    return total


def marks_in(element, place, part):
    """Yields an element's marks. Points are complex numbers, and `place` puts one on the paper."""

    def box(x, y, width, height):
        a, b = place(complex(x, y)), place(complex(x + width, y + height))
        return Box(min(a.real, b.real), min(a.imag, b.imag), max(a.real, b.real), max(a.imag, b.imag))

    def lines(*boxes):
        assert float(element.get("stroke-width")) >= 0.5
        return [Mark("line", each, element.get("stroke"), part) for each in boxes]

    tag = tag_of(element)
    if tag == "g":
        transform = element.get("transform", "translate(0 0)")
        x, y, angle = re.fullmatch(r"translate\((\d+) (\d+)\)(?: rotate\((-?90)\))?", transform).groups()
        origin, turn = complex(int(x), int(y)), {None: 1, "90": 1j, "-90": -1j}[angle]
        for child in element:
            yield from marks_in(child, lambda point: place(origin + point * turn), part)
    elif tag == "rect":
        x, y, width, height = (int(element.get(name)) for name in ["x", "y", "width", "height"])
        assert width > 0 and height > 0
        if element.get("fill") != "none":
            yield Mark("fill", box(x, y, width, height), element.get("fill"), part)
        if element.get("stroke"):
            yield from lines(box(x, y, width, 0), box(x, y + height, width, 0))
            yield from lines(box(x, y, 0, height), box(x + width, y, 0, height))
    elif tag == "path":
        for move in element.get("d").split("M")[1:]:
            x, y, direction, length = re.fullmatch(r"(\d+) (\d+)([hv])(\d+)", move).groups()
            extent = (int(length), 0) if direction == "h" else (0, int(length))
            yield from lines(box(int(x), int(y), *extent))
    elif tag == "text":
        size = float(element.get("font-size"))
        width = size * ems(element.text, element.get("font-weight"))
        x = int(element.get("x")) - width * {"start": 0, "middle": 0.5, "end": 1}[element.get("text-anchor")]
        inked = box(x, int(element.get("y")) - size * ASCENT, width, size * (ASCENT + DESCENT))
        yield Mark("text", inked, element.get("fill"), part, element.text, size)


def contrast(color, other):
    """The WCAG contrast ratio, from 1 for the same color to 21 for black on white."""

    def luminance(name):
        channels = [byte / 255 for byte in bytes.fromhex("ffffff" if name == "white" else name[1:])]
        linear = [c / 12.92 if c <= 0.04045 else ((c + 0.055) / 1.055) ** 2.4 for c in channels]
        return 0.2126 * linear[0] + 0.7152 * linear[1] + 0.0722 * linear[2]

    darker, lighter = sorted([luminance(color), luminance(other)])
    return (lighter + 0.05) / (darker + 0.05)
