import ./edition { Edition }
import ./first_names
import ./parser

fn made_from(text: Str, seed: u64) -> Edition {
  categories = parser.parse(text) catch _ { panic("these are valid") }
  edition.make("Race", categories, categories, seed)
}

const trio_with_towns =
  "Runners: Ann, Bob, Cara\nShirts: red, blue, green\nTowns: Bath, Leeds, York"

// The words in a piece of SVG, in the order that they're drawn.
fn words_in(svg: Str) -> Text {
  lines = svg.split_text("</text>").list()
  lines[..lines.size - 1].map(line => line.cut_last('>').1 else "").join(" ").replace("&#39;", "'")
}

// The words in each group of that class. Such a group mustn't hold another.
fn words_of(svg: Str, class: Str) -> List<Text> {
  svg.split_text("<g class=\"{class}\">").list()[1..].map(rest => words_in(rest.cut_text("</g>").0))
}

test "the page has every clue, word for word and in order" (seed: u64) {
  handout = made_from(trio_with_towns, seed).handout
  expect words_of(puzzle(handout), "clue")
    == List.filled_by(handout.clues.size, at => "{at + 1} {handout.clues[at]}")
}

test "the grid has a block for each pair of categories, and the table is blank" {
  svg = puzzle(made_from(trio_with_towns, 1).handout)
  expect svg.count("class=\"block\"") == 6
  expect words_of(svg, "labels") == [
    "Ann Bob Cara Runners",
    "red blue green Shirts",
    "Bath Leeds York Towns",
    "1st 2nd 3rd Place",
    "Bath Leeds York Towns",
    "red blue green Shirts",
  ]
  expect words_of(svg, "table") == ["Place 1st 2nd 3rd Runners Shirts Towns"]
}

test "the key has the result and every step, word for word and in order" (seed: u64) {
  made = made_from(trio_with_towns, seed)
  svg = key(made)
  expect words_of(svg, "step") == List.filled_by(made.steps.size, at => "{at + 1} {made.steps[at]}")

  runners = made.result_rows().map(row => row[1]).join(" ")
  expect words_of(svg, "table")[0].contains("Runners {runners} Shirts")
}

test "first names are in the clues and steps, and full names in the grid and the result" (
  seed: u64,
) {
  full: List<Text> = ["Ann Lee", "Bob Okafor", "Cara Singh"]
  text = trio_with_towns.replace("Ann, Bob, Cara", full.join(", "))
  categories = parser.parse(text)
  made = edition.make("Race", categories, first_names.shorten(categories), seed)
  (short, long) = (made_from(trio_with_towns, seed), made_from(text, seed))

  expect words_of(puzzle(made.handout), "clue") == words_of(puzzle(short.handout), "clue")
  expect words_of(key(made), "step") == words_of(key(short), "step")
  expect words_of(puzzle(made.handout), "labels") == words_of(puzzle(long.handout), "labels")
  expect words_of(key(made), "table") == words_of(key(long), "table")
  expect full.all(name => words_of(key(made), "table")[0].contains(name))
}

test "each sentence ends in one full stop, or in just those of its last entry" (seed: u64) {
  // What each entry ends in, and how a sentence that ends in that entry should end.
  (ending, last) = each(
    (" Jr.", " Jr."),
    ("...", "..."),
    (".\u{200b}", ".\u{200b}"),
    ("!", "!."),
    ("?", "?."),
    ("…", "…."),
    (" (Jr.)", " (Jr.)."),
  )
  marked = trio_with_towns.replace(",", "_,").replace("\n", "_\n") + "_"
  (pattern, made) = (made_from(marked, seed), made_from(marked.replace("_", ending), seed))
  for (shown, expected) in [
    (words_of(puzzle(made.handout), "clue"), words_of(puzzle(pattern.handout), "clue")),
    (words_of(key(made), "step"), words_of(key(pattern), "step")),
    (made.handout.clues + made.steps, pattern.handout.clues + pattern.steps),
  ] {
    expect shown == expected.map(words => words.replace("_.", last).replace("_", ending))
  }
}

test "the page says what each of the clues' terms means" {
  meanings = [
    "There were no ties, and each entry in the grid belongs to exactly one runner.",
    "“Immediately ahead” means that nobody finished in between.",
    "“Somewhere ahead” means any number of places ahead, perhaps only one.",
    "“Next to each other” means one place apart, in either order.",
  ]
  expect words_of(puzzle(made_from(trio_with_towns, 1).handout), "notes") == [meanings.join(" ")]
}

test "the page has its title, number and level, and no words that give more away" (seed: u64) {
  handout = made_from(trio_with_towns, seed).handout
  svg = puzzle(handout)
  top =
    "Race Puzzle {seed}, {handout.level.name}. Use the clues to work out who finished where. CLUES"
  parts = ["notes", "clue", "labels", "table"].flat_map(class => words_of(svg, class))
  expect words_in(svg) == "{top} {parts.join(" ")}"
}

test "the key has the same title, number and level, and says what a tick means" (seed: u64) {
  made = made_from(trio_with_towns, seed)
  svg = key(made)
  expect words_in(svg)
    == [
      "Race The key to puzzle {seed}, {made.handout.level.name}.",
      words_of(svg, "table")[0],
      "HOW TO WORK IT OUT",
      "A tick also crosses out the rest of its row and column in that block of the grid.",
      words_of(svg, "step").join(" "),
    ].join(" ")
}
