import unicode
import unicode
import ./race { Shape }
import ./typing

// What a clue calls the runner that has the first entry of a second category.
fn runner_under(label: Str) -> Text {
  category = parse("Runners: Ann, Bob\n{label}: red, blue").all[2]
  category.style.runner(category.entries[0])
}

fn problem_in(text: Str) -> Text {
  _ = parse(text) catch problem { return problem.text() }
  "none"
}

test "the places come first, and comments and spare whitespace are ignored" {
  read =
    parse("\u{feff}# Spring race\r\n\r\n  Harriers :\tAnn  Lee ,Bob\r\nBest (in *): 9:05, 9:30")
  expect read.all == [
    Category { heading: "Place", style: :place, entries: ["1st", "2nd"] },
    Category { heading: "Harriers", style: :name, entries: ["Ann Lee", "Bob"] },
    Category { heading: "Best", style: :phrase("in ", ""), entries: ["9:05", "9:30"] },
  ]
  expect read.shape() == Shape { runners: 2, categories: 3 }
}

test "a heading suggests a phrase, and the editor can give another" {
  expect runner_under("Shirt colors") == "the runner in red"
  expect runner_under("Cities") == "the runner from red"
  expect runner_under("Hat color") == "the runner whose hat color was red"
  expect runner_under("Watches") == "the runner whose watch was red"
  expect runner_under("Class") == "the runner whose class was red"
  expect runner_under("Lane (outer)") == "the runner whose lane (outer) was red"
  expect runner_under("Hats (in the * hat)") == "the runner in the red hat"
  expect runner_under("Nicknames (*)") == "red"
  expect parse("Shirts: red, blue").all[1].style == :phrase("in ", "")
}

test "a mistake is reported with its line" {
  expect problem_in("# nothing\n") == "there are no categories"
  expect problem_in("\nAnn, Bob").starts_with("line 2: expected a heading, a colon and a list")
  expect problem_in("(in *): red, blue") == "line 1: the heading is missing"
  expect problem_in("Runners: Ann, Bob,") == "line 1: an entry is blank"
  expect problem_in("Runners: Ann, \u{200b}") == "line 1: an entry is blank"
  expect problem_in("Runners: Ann").starts_with("line 1: a race needs two or more runners")
  expect problem_in("Hats (* *): a, b") == "line 1: a phrase can only have one *"
  expect problem_in("Runners: A\u{1b}, B") == "line 1: there's a character that can't be printed"
  expect problem_in("Runners: A, B\nPets: a, b, c")
    == "line 2: there are 3 entries here, but 2 in the first category"
  expect problem_in("Runners: A, B\nPlace: 1, 2")
    == "line 2: leave out the places, which every puzzle has"
  expect problem_in("Pets: a, b\npets: c, d")
    == "line 2: there's already a category called \"pets\""
}

test "no two entries may be described alike" {
  expect problem_in("Runners: Ann, ANN") == "line 1: two entries would both be called \"ANN\""
  expect problem_in("Shirts: red, blue\nHats (in *): green, red")
    == "line 2: two entries would both be called \"the runner in red\""
  expect problem_in("Shirts: red, blue\nHats (in the * hat): blue, red") == "none"
}

test "an entry can't be described as a place is" {
  expect problem_in("Runners: Ann, Whoever finished 2nd")
    == "line 1: two entries would both be called \"Whoever finished 2nd\""
}

test "a character that doesn't show can't tell two entries or headings apart" {
  pasted = each(
    "Ann\u{200b} Lee",
    "A\u{ad}nn Lee",
    "Ann \u{2060} Lee",
    "Ann Lee\u{feff}",
    "Ann\u{e0067} Lee",
  )
  expect problem_in("Runners: Ann Lee, {pasted}")
    == "line 1: two entries would both be called \"{pasted}\""
  expect problem_in("Ann Lee: a, b\n{pasted}: c, d")
    == "line 2: there's already a category called \"{pasted}\""
  expect problem_in("\u{200b}: Ann, Bob") == "line 1: the heading is missing"
}

test "two entries are refused just when a reader would take them for one" {
  (one, other, are_alike) = typing.two_words()
  text = each(
    "Runners: {one}, {other}",
    "Runners: {one} Lee, {other} Lee",
    "Dogs (with *'s dog): {one}, {other}",
    "Towns: {one}, Bath\nClubs: York, {other}",
  )
  problem = problem_in(text)
  expect if are_alike { problem.contains("would both be called") } else { problem == "none" }
}

test "a full stop counts if it doesn't end a word, and in a heading" {
  expect problem_in("Marks: 5, .5, ..5, ., .., 5 .") == "none"
  expect problem_in("No: a, b\nNo.: c, d\nTime.: e, f\nPlace.: g, h") == "none"
}

test "flags that differ only in their tags are different entries" {
  england = "🏴\u{e0067}\u{e0062}\u{e0065}\u{e006e}\u{e0067}\u{e007f}"
  wales = "🏴\u{e0067}\u{e0062}\u{e0077}\u{e006c}\u{e0073}\u{e007f}"
  expect problem_in("Countries: {england}, {wales}") == "none"
}

test "a heading or a phrase may hold a colon or more parentheses, inside its parentheses" {
  expect runner_under("Best time (h:mm)") == "the runner whose best time (h:mm) was red"
  expect runner_under("Starts (who set off at 9:*)") == "the runner who set off at 9:red"
  expect runner_under("Shoes (in size * (UK))") == "the runner in size red (UK)"
  expect runner_under("Hats (in a (muddy) * hat)") == "the runner in a (muddy) red hat"
}

test "a phrase that is left open, or comes too early, is refused" {
  expect problem_in("Hats (in *: red, blue") == "line 1: a ( has no ) before the colon"
  expect problem_in("Hats (in *) (2026): red, blue")
    == "line 1: a phrase has to come last, just before the colon"
}

// Something that an editor might write in a heading or a phrase.
table Remark | text: Str {
  word       | "best"
  aside      | "(UK)"
  unit       | "(h:mm)"
  nested     | "(men (over 40): road)"
}

fn written(remarks: [Remark]) -> Text { remarks.map(remark => " {remark.text}").join("") }

test "a label is read back as it was written" (
  heading: [Remark],
  before: [Remark],
  after: [Remark],
) {
  entries: List<Text> = ["9:05 (PB)", "*"]
  plain = Category { heading: "Kit{written(heading)}", style: :name, entries }
  expect parse("{plain.heading}: 9:05 (PB), *").all[1] == plain

  (start, end) = ("at{written(before)} 9:", written(after))
  expect parse("{plain.heading} ({start}*{end}): 9:05 (PB), *").all[1]
    == Category { ..plain, style: :phrase(start, end) }
}

test "a file whose lines end in CR has a category on each" {
  expect parse("Runners: Ann, Bob\rShirts: red, blue\r").shape()
    == Shape { runners: 2, categories: 3 }
}

// Each way that Unicode has to end a line.
const line_ends: List<Text> = [
  "\n",
  "\r\n",
  "\r",
  "\u{b}",
  "\u{c}",
  "\u{85}",
  "\u{2028}",
  "\u{2029}",
]

test "lines are read and counted alike, however each one ends" {
  (first, second) = (each(line_ends), each(line_ends))
  text = "Runners: Ann, Bob{first}# note{second}Shirts: red, blue{first} {second}"
  expect parse(text).all == parse("Runners: Ann, Bob\nShirts: red, blue").all
  expect problem_in("{text}Pets: cat,") == "line 5: an entry is blank"
}

test "a club's colors aren't where a runner is from" {
  expect runner_under("Club colours") == "the runner whose club colour was red"
}

test "the color of anything is worn or is called a color, wherever its line is" {
  owner = each("Runner", "Name", "Shirt", "Vest", "Home town", "City", "Country", "Club", "Hat")
  color = each("color", "colour")
  earlier = each("", "Runners: Ann, Bob\n")
  read = parse("{earlier}{owner} {color}{each("", "s")}: red, blue").all
  expect read[read.size - 1].style
    == if owner is "Shirt" | "Vest" {
      :phrase("in ", "")
    } else {
      :phrase("whose {owner.lower_ascii()} {color} was ", "")
    }
}

// How a heading is worded on the first line, with `later` below it.
fn first_style(label: Str, later: Str) -> Style {
  parse("{label}: red, blue\n{later}").all[1].style
}

fn later_style(label: Str) -> Style { parse("Towns: Bath, York\n{label}: red, blue").all[2].style }

test "a heading that holds the word color is worded alike wherever its line is" {
  word = each("color", "Colour", "COLORS", "colours")
  (start, end) = (each("", "Shirt ", "Hat-", "Kit/"), each("", " of shirt", " (2026)", "?"))
  heading = each("{start}{word}{end}", "Bib ({start}{word}{end})")
  expect later_style(heading) is :phrase(_, _)
  expect first_style(heading, each("", "Athletes (*): Ann, Bob")) == later_style(heading)
}

test "an unknown first heading gives names unless Runners or Names does so later" {
  heading = each("Running clubs", "Harriers", "Colorado crew", "Watercolours", "Runners (2026)")
  (label, lists_runners) = each(
    ("Runners", true),
    ("runner", true),
    ("NAMES", true),
    ("Name (*)", true),
    ("Runners (called *)", false),
    ("Runners (men) (*)", false),
    ("Nicknames (*)", false),
    ("Dog names", false),
    ("# Runners", false),
  )
  later = "{each("", "\nShirts: gold, white\n")}{label}: Ann, Bob"
  expect first_style(heading, later) == if lists_runners { later_style(heading) } else { :name }
}

test "a first heading that's known, or has a phrase, is worded alike whatever follows" {
  label = each("Names", "Shirts", "Cities", "Harriers (*)", "Hat colors (*)", "Pets (with *)")
  expect first_style(label, each("", "Runners: Ann, Bob")) == later_style(label)
}

test "a mistake in the runners' line isn't blamed on the first" {
  expect problem_in("Waves: 1st, 2nd\nRunners: Ann, Bob,") == "line 2: an entry is blank"
}

test "a heading's singular is spelled right" {
  expect runner_under("Companies") == "the runner whose company was red"
  expect runner_under("Ties") == "the runner whose tie was red"
}

// Things that a club might list for each runner, with plurals of every regular kind.
const nouns: List<(Text, Text)> = [
  "age/ages bib/bibs course/courses relay/relays time/times trainer/trainers shoe/shoes",
  "box/boxes class/classes coach/coaches dish/dishes sandwich/sandwiches watch/watches",
  "bus/buses headache/headaches moustache/moustaches quiche/quiches series/series",
  "buddy/buddies charity/charities company/companies county/counties family/families",
  "hobby/hobbies injury/injuries lolly/lollies nursery/nurseries puppy/puppies trophy/trophies",
  "beanie/beanies brownie/brownies calorie/calories cookie/cookies hoodie/hoodies movie/movies",
  "strategy/strategies pie/pies selfie/selfies smoothie/smoothies tie/ties",
  "canoe/canoes hero/heroes logo/logos motto/mottoes photo/photos potato/potatoes",
].join(" ")
  .words()
  .map(pair => (copy pair.cut('/').0, copy (pair.cut('/').1 else "")))

test "a clue has the singular, whether the heading does or not" {
  (one, many) = each(nouns)
  start = each("", "best ", "post-")
  heading = "{start}{each(one, many)}"
  if heading is "time" | "times" {
    expect problem_in("{heading}: red, blue").contains("would give the finishing order")
  } else {
    expect runner_under(heading) == "the runner whose {start}{one} was red"
  }
}

test "invisible characters with a space between them are blank" {
  expect problem_in("Runners: Ann, \u{200b} \u{200b}") == "line 1: an entry is blank"
}

test "whatever shows nothing is blank, as an entry or a heading" {
  unseen: List<Text> = ["", "\u{ad}", "\u{200b}", "\u{2060}", "\u{3164}", "\u{fe0f}", "\u{e0067}"]
  blank = "{each(unseen)}{each("", " ", "\u{a0}")}{each(unseen)}"
  expect problem_in("Runners: Ann, {blank}") == "line 1: an entry is blank"
  expect problem_in("{blank}: Ann, Bob") == "line 1: the heading is missing"
}

const invisibles: List<Text> = [
  "\u{feff}",
  "\u{200b}",
  "\u{ad}",
  "\u{200d}",
  "\u{2060}",
  "\u{fe0f}",
  "\u{e0067}",
]

// What a reader sees of each category's heading and first runner, or else of the refusal.
fn seen_in(text: Str, unseen: Str) -> Text {
  shown = parse(text).all
      .map(each => "{each.heading} / {each.style.runner(each.entries[0])}")
      .join(" / ") catch problem {
    problem.text()
  }

  unicode.words(shown.replace(unseen, "")).join(" ").replace("\" ", "\"").replace(" \"", "\"")
}

test "an invisible character before the colon changes nothing that a reader sees" {
  label = each(
    "Runners",
    "Name (*)",
    "Shirt colors",
    "Home towns",
    "Colour of hat",
    "Hobbies",
    "Best watches",
    "Pets (with *)",
    "Times (min)",
    "Place",
    "Clubs",
    "# old",
  )
  (unseen, at) = (each(invisibles), each(0..=label.size))
  pasted = each("{label[..at]}{unseen}{label[at..]}", "{unseen} {label} {unseen}")
  earlier = each("", "Clubs: Bath, York\n", "Harriers: Ann, Bob\n")
  expect seen_in("{earlier}{pasted}: red, blue", unseen)
    == seen_in("{earlier}{label}: red, blue", unseen)
}

test "a line that looks blank or like a comment is skipped, and still counted" {
  unseen = "{each(invisibles)}{each("", " ")}{each(invisibles)}"
  text = "Runners: Ann, Bob{each(line_ends)}{unseen}{each("", "# old: a, b")}\n"
  expect parse(text).all == parse("Runners: Ann, Bob").all
  expect problem_in("{text}Pets: cat,") == "line 3: an entry is blank"
}

test "an invisible character is printed as typed, unless it's a byte order mark that begins a line" {
  unseen = each(invisibles)
  start = if unseen == "\u{feff}" { "" } else { unseen }
  text = "Runners: Ann, Bob{each(line_ends)}\u{feff}{unseen}Hob{unseen}bies{unseen}: {unseen}a, b"
  expect parse(text).all[2] == Category {
    heading: "{start}Hob{unseen}bies{unseen}",
    style: :phrase("whose {start}hob{unseen}by{unseen} was ", ""),
    entries: ["{unseen}a", "b"],
  }
}

test "a runner can't be named like a place" {
  expect problem_in("Waves: 1st, 2nd\nAthletes (*): Ann, Bob")
    == "line 1: \"1st\" would be taken for a finishing place, so give this category a phrase"
  expect problem_in("Waves: 1st, 2nd\nRunners: Ann, Bob") == "none"
}

test "a place's name is only an entry if a phrase says what else it means" {
  entry = each("1st", "2ND", "3r\u{ad}d", "1st.")
  list = each("{entry}, Ann, Bob", "Ann, Bob, {entry}")
  earlier = "Shirts: red, blue, green\n"
  as_names = each("Waves", "Runners", "{earlier}Names", "{earlier}Waves (*)")
  expect problem_in("{as_names}: {list}")
    .contains("\"{entry}\" would be taken for a finishing place")
  expect problem_in("{each("{earlier}Waves", "Waves (in the * wave)")}: {list}") == "none"
}

test "a heading that gives the finishing order is refused, however it's written" {
  noun = each("Time", "Finish time", "Finishing time", "Medal", "Position") + each("", "s")
  heading = each(copy noun, noun.upper_ascii(), "\u{200b}{noun[..2]}\u{ad}{noun[2..]}")
  aside = each("", "(min)", " (men (over 40): road)", " (h:mm) \u{200b} (chip)")
  phrase = each("", " (who won *)", " (*)")
  (earlier, line) = each(("", 1), ("Runners: Ann, Bob\n\n", 3))
  expect problem_in("{earlier}{heading}{aside}{phrase}: 1st, 2nd")
    == "line {line}: \"{heading}\" would give the finishing order, which every puzzle has, "
      + "so leave it out or rename it"
}

test "any other heading is kept, even if it has one of those words" {
  heading = each(
    "Start times",
    "Best time (h:mm)",
    "Time trials",
    "Medallions",
    "Finish",
    "Splits (time)",
    "(Start) times",
    "Time (h:mm) of start",
    "Time (h:mm) of start (BST)",
    "Places (of birth)",
  )
  expect parse("Runners: Ann, Bob\n{heading}{each("", " (with *)")}: a, b").all[2].heading
    == heading
}

test "a ligature is spelled out to refuse a heading, but not to word one" {
  expect problem_in("\u{fb01}nish times: a, b").contains("would give the finishing order")
  expect runner_under("Ve\u{fb06}s") == "the runner whose ve\u{fb06} was red"
}

test "any text is read or refused" (label: Text, list: Text) {
  read = parse("{label}:{list},x") catch _ { return }
  expect read.all.all(category => category.entries.size == read.shape().runners)
}
