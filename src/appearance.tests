import ./categories { Category }
import ./parser { parse }
import ./parsing { problem_in }
import ./typing { line_ends }

test "two entries are refused just when a reader would take them for one" {
  (one, other, are_alike) = typing.two_words()
  text = each(
    "Runners: {one}, {other}",
    "Runners: {one} Lee, {other} Lee",
    "Dogs (with *'s dog): {one}, {other}",
    "Towns: {one}, Bath\nClubs: York, {other}",
  )
  problem = problem_in(text)
  expect if are_alike { problem.contains("would both be called") } else { problem == "none" }
}

test "a full stop counts if it doesn't end a word, and in a heading" {
  expect problem_in("Marks: 5, .5, ..5, ., .., 5 .") == "none"
  expect problem_in("No: a, b\nNo.: c, d\nTime.: e, f\nPlace.: g, h") == "none"
}

const invisibles: List<Text> = [
  "\u{feff}",
  "\u{200b}",
  "\u{ad}",
  "\u{200d}",
  "\u{2060}",
  "\u{3164}",
  "\u{fe0f}",
  "\u{e0067}",
]

test "a character that doesn't show can't tell two entries or headings apart" {
  unseen = each(invisibles)
  pasted = each("Ann{unseen} Lee", "A{unseen}nn Lee", "Ann {unseen} Lee", "Ann Lee{unseen}")
  expect problem_in("Runners: Ann Lee, {pasted}")
    == "line 1: two entries would both be called \"{pasted}\""
  expect problem_in("Ann Lee: a, b\n{pasted}: c, d")
    == "line 2: there's already a category called \"{pasted}\""
}

test "flags that differ only in their tags are different entries" {
  england = "🏴\u{e0067}\u{e0062}\u{e0065}\u{e006e}\u{e0067}\u{e007f}"
  wales = "🏴\u{e0067}\u{e0062}\u{e0077}\u{e006c}\u{e0073}\u{e007f}"
  expect problem_in("Countries: {england}, {wales}") == "none"
}

test "whatever shows nothing is blank, as an entry or a heading" {
  unseen: List<Text> = invisibles + [""]
  blank = "{each(unseen)}{each("", " ", "\u{a0}")}{each(unseen)}"
  expect problem_in("Runners: Ann, {blank}") == "line 1: an entry is blank"
  expect problem_in("{blank}: Ann, Bob") == "line 1: the heading is missing"
}

// What a reader sees of each category's heading and first runner, or else of the refusal.
fn seen_in(text: Str, unseen: Str) -> Text {
  shown = parse(text).all
      .map(each => "{each.heading} / {each.style.runner(each.entries[0])}")
      .join(" / ") catch problem {
    problem.text()
  }

  unicode.words(shown.replace(unseen, "")).join(" ").replace("\" ", "\"").replace(" \"", "\"")
}

test "an invisible character before the colon changes nothing that a reader sees" {
  label = each(
    "Runners",
    "Name (*)",
    "Shirt colors",
    "Home towns",
    "Colour of hat",
    "Hobbies",
    "Best watches",
    "Pets (with *)",
    "Times (min)",
    "Place",
    "Clubs",
    "# old",
  )
  (unseen, at) = (each(invisibles), each(0..=label.size))
  pasted = each("{label[..at]}{unseen}{label[at..]}", "{unseen} {label} {unseen}")
  earlier = each("", "Clubs: Bath, York\n", "Harriers: Ann, Bob\n")
  expect seen_in("{earlier}{pasted}: red, blue", unseen)
    == seen_in("{earlier}{label}: red, blue", unseen)
}

test "a line that looks blank or like a comment is skipped, and still counted" {
  unseen = "{each(invisibles)}{each("", " ")}{each(invisibles)}"
  text = "Runners: Ann, Bob{each(line_ends)}{unseen}{each("", "# old: a, b")}\n"
  expect parse(text).all == parse("Runners: Ann, Bob").all
  expect problem_in("{text}Pets: cat,") == "line 3: an entry is blank"
}

test "an invisible character is printed as typed, unless it's a byte order mark that begins a line" {
  unseen = each(invisibles)
  start = if unseen == "\u{feff}" { "" } else { unseen }
  text = "Runners: Ann, Bob{each(line_ends)}\u{feff}{unseen}Hob{unseen}bies{unseen}: {unseen}a, b"
  expect parse(text).all[2] == Category {
    heading: "{start}Hob{unseen}bies{unseen}",
    style: :phrase("whose {start}hob{unseen}by{unseen} was ", ""),
    entries: ["{unseen}a", "b"],
  }
}
