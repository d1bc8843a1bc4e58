// Reads the editor's categories, one on each line, as in "Hometown (from *): Bath, Leeds, York".
import unicode
import ./race { Item, Shape, places_category }

// How a clue points to the runner that an entry belongs to.
pub type Style =
  | name                               // Ann
  | phrase(before: Text, after: Text)  // the runner in the red shirt
  | place                              // whoever finished 3rd

pub data Category { heading: Text, style: Style, entries: List<Text> }

// The finishing places, and then the editor's categories.
pub type Categories { pub readonly all: List<Category> }

pub data Problem { line: Int?, message: Text }

Problem is Shown {
  fn text(self) -> Text {
    if @line is some(line) { "line {line}: {@message}" } else { @message }
  }
}

pub fn Categories.shape(self) -> Shape {
  Shape { runners: @all[places_category].entries.size, categories: @all.size }
}

pub fn Categories.entry(self, item: Item) -> Str { @all[item.category].entries[item.index] }

// Names the runner that an entry belongs to.
pub fn Style.runner(self, entry: Str) -> Text {
  match self {
    :name => entry
    :phrase(before, after) => "the runner {before}{entry}{after}"
    :place => "whoever finished {entry}"
  }
}

pub fn parse(text: Str) -> Categories {
  var all = List<Category>(), headings = Set<Text>(), runners = Set<Text>()
  for at, raw in text.trim_prefix("\u{feff}").lines() {
    line = unicode.words(raw).join(" ")
    if line.is_empty() or line.starts_with("#") { continue }

    {
      category = parse_line(line, is_first: all.is_empty())
      if all.is_empty() { add(places(category.entries.size), edit all, edit runners) }
      check_fits(category, all[places_category].entries.size, edit headings)
      add(category, edit all, edit runners)
    } catch Mistake { message } {
      fail Problem { line: at + 1, message }
    }
  }

  if all.is_empty() {
    fail Problem { line: none, message: "there are no categories" }
  }

  Categories { all }
}

data Mistake { message: Text }

fn refuse(take message: Text) -> never { fail Mistake { message } }

// False for what a terminal or an SVG file can't hold.
pub fn is_printable(text: Str) -> Bool {
  not text.chars.any(c => c.is_unsafe_to_print() or c is '\u{fffe}' | '\u{ffff}')
}

fn parse_line(line: Str, is_first: Bool) -> Category {
  if not is_printable(line) { refuse("there's a character that can't be printed") }
  (label, some(list)) = line.cut(':')
    else refuse("expected a heading, a colon and a list, as in \"Runners: Ann, Bob, Cara\"")

  (heading, phrase) = split_label(label.trim())
  if unicode.display_width(heading) == 0 { refuse("the heading is missing") }

  entries: List<Text> = list.split(',').map(entry => copy entry.trim())
  if entries.any(entry => unicode.display_width(entry) == 0) { refuse("an entry is blank") }
  if entries.size < 2 {
    refuse("a race needs two or more runners, so list two or more entries")
  }

  style = if phrase is some(given) { parse_phrase(given) } else { guess_style(heading, is_first) }
  Category { heading, style, entries }
}

// Splits off a phrase in parentheses. Without a *, as in "Age (years)", they're part of the
// heading.
fn split_label(label: Str) -> (Str, Str?) {
  (heading, rest) = label.cut_last('(')
  if rest is some(inside) and inside.strip_suffix(")") is some(phrase) and phrase.contains("*") {
    return (heading.trim(), phrase.trim())
  }

  (label, none)
}

fn parse_phrase(phrase: Str) -> Style {
  if phrase == "*" { return :name }
  [before, after] = phrase.split('*').list() else refuse("a phrase can only have one *")
  :phrase(before, after)
}

fn guess_style(heading: Str, is_first: Bool) -> Style {
  noun = singular(unicode.lower(heading))
  match noun.trim_suffix(" color").trim_suffix(" colour") {
    "runner" | "name" => :name
    "shirt" | "t-shirt" | "vest" | "singlet" | "jersey" | "color" | "colour" => :phrase("in ", "")
    "hometown" | "home town" | "town" | "city" | "village" | "country" | "club" =>
      :phrase("from ", "")
    else => if is_first { :name } else { :phrase("whose {noun} was ", "") }
  }
}

// Only knows regular plurals. For any other heading, the editor can give a phrase.
fn singular(noun: Str) -> Text {
  if ["ss", "us", "is"].any(ending => noun.ends_with(ending)) { return noun }
  if ["ches", "shes", "sses", "xes"].any(ending => noun.ends_with(ending)) {
    return noun.trim_suffix("es")
  }

  if ["ries", "ties", "bies"].any(ending => noun.ends_with(ending)) {
    return "{noun.trim_suffix("ies")}y"
  }

  noun.trim_suffix("s")
}

// Checks a category against the earlier ones, and records its heading.
fn check_fits(category: Category, count: Size, edit headings: Set<Text>) {
  if category.entries.size != count {
    refuse("there are {category.entries.size} entries here, but {count} in the first category")
  }

  heading = as_read(category.heading)
  if heading is "place" | "places" { refuse("leave out the places, which every puzzle has") }
  if not headings.add(heading) {
    refuse("there's already a category called \"{category.heading}\"")
  }
}

// Adds a category, unless it would name a runner in words that are taken. `runners` has those.
fn add(category: Category, edit all: List<Category>, edit runners: Set<Text>) {
  for entry in category.entries {
    runner = category.style.runner(entry)
    if not runners.add(as_read(runner)) { refuse("two entries would both be called \"{runner}\"") }
  }

  all.push(category)
}

// Leaves out the differences that a reader can't rely on: case, and characters that don't show.
fn as_read(words: Str) -> Text {
  var shown = ""
  for c in words.chars {
    // Tags are invisible themselves, but they tell England's flag from Scotland's.
    is_tag = c is '\u{e0020}'..='\u{e007f}'
    if is_tag or not unicode.is_default_ignorable(c) { shown.push_char(c) }
  }

  unicode.name_key(unicode.words(shown).join(" "))
}

fn places(count: Size) -> Category {
  Category {
    heading: "Place",
    style: :place,
    entries: List.filled_by(count, at => ordinal(at + 1)),
  }
}

fn ordinal(number: Int) -> Text {
  if 11 <= number % 100 <= 13 { return "{number}th" }
  match number % 10 {
    1 => "{number}st"
    2 => "{number}nd"
    3 => "{number}rd"
    else => "{number}th"
  }
}
