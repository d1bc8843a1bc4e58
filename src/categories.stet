// Reads the editor's categories, one on each line, as in "Hometown (from *): Bath, Leeds, York".
import ./appearance { as_read, caseless, has_nothing_to_read, is_printable, visible }
import ./headings
import ./lines { is_skipped, lines_of, split_line }
import ./mistake { Mistake, refuse }
import ./race { Item, Shape, places_category }

// How a clue points to the runner that an entry belongs to.
pub type Style =
  | name                               // Ann
  | phrase(before: Text, after: Text)  // the runner in the red shirt
  | place                              // whoever finished 3rd

pub data Category { heading: Text, style: Style, entries: List<Text> }

// The finishing places, and then the editor's categories.
pub type Categories { pub readonly all: List<Category> }
  // Every category has an entry for each runner.
  claim @all.size >= 2 and are_even(@all)

  // No two entries or places are described in the same words, or in words that are read alike.
  claim are_told_apart(@all)

spec fn are_even(all: [Category]) -> Bool {
  every category in all { category.entries.size == all[0].entries.size >= 2 }
}

spec fn are_told_apart(all: [Category]) -> Bool {
  every c, category in all {
    every d, other in all {
      every i in 0..category.entries.size {
        every j in 0..other.entries.size { (c == d and i == j) or differ(category, i, other, j) }
      }
    }
  }
}

spec fn differ(category: Category, i: Int, other: Category, j: Int) -> Bool {
  described(category, i) != described(other, j) and read_as(category, i) != read_as(other, j)
}

// The words for the runner that has one of the category's entries.
spec fn described(category: Category, index: Int) -> [u8] {
  entry = category.entries.get(index) else return []
  category.style.runner(entry).bytes
}

spec fn read_as(category: Category, index: Int) -> [u8] {
  entry = category.entries.get(index) else return []
  as_read(category.style.runner(entry)).bytes
}

pub data Problem { line: Int?, message: Text }

Problem is Shown {
  fn text(self) -> Text {
    if @line is some(line) { "line {line}: {@message}" } else { @message }
  }
}

pub fn Categories.shape(self) -> Shape {
  Shape { runners: @all[places_category].entries.size, categories: @all.size }
}

pub fn Categories.entry(self, item: Item) -> Str { @all[item.category].entries[item.index] }

// The same categories with other entries in one of them. It's none if one of those would be blank,
// or could be taken for a place or for another entry.
pub fn Categories.with_entries(self, column: Size, entries: [Text]) -> Categories? {
  require column < @all.size and entries.size == @all[column].entries.size
  claim if result is some(made) {
    made.all.size == @all.size and every at, category in @all {
      made.all[at] == if at == column { Category { ..category, entries } } else { category }
    }
  }

  var changed = copy @all
  changed[column].entries = entries
  if entries.any(entry => has_nothing_to_read(entry))
      or named_like_place(changed[column], @all[places_category].entries) is not none {
    return none
  }

  var all = List<Category>(), runners = Set<Text>()
  for category in changed {
    add(category, edit all, edit runners) catch Mistake { .. } { return none }
  }

  Categories { all }
}

// Names the runner that an entry belongs to.
pub fn Style.runner(self, entry: Str) -> Text {
  match self {
    :name => entry
    :phrase(before, after) => "the runner {before}{entry}{after}"
    :place => "whoever finished {entry}"
  }
}

pub fn parse(text: Str) -> Categories {
  var all = List<Category>(), taken = Set<Text>(), runners = Set<Text>()
  file_lines = lines_of(text)
  has_runners = file_lines.any(line => lists_runners(line))
  for at, line in file_lines {
    // `runners` has every description so far, which is how `add` can tell that a new one differs.
    invariant all.size != 1 and are_even(all) and are_told_apart(all) and are_recorded(all, runners)

    if is_skipped(line) { continue }

    {
      category = parse_line(line, may_be_runners: all.is_empty() and not has_runners)
      if all.is_empty() { add(places(category.entries.size), edit all, edit runners) }
      check_fits(category, all[places_category].entries, edit taken)
      add(category, edit all, edit runners)
    } catch Mistake { message } {
      fail Problem { line: at + 1, message }
    }
  }

  if all.is_empty() {
    fail Problem { line: none, message: "there are no categories" }
  }

  Categories { all }
}

// True if the line is headed Runners or Names, and its entries are plain names.
fn lists_runners(line: Str) -> Bool {
  (heading, phrase, _) = split_line(line) catch Mistake { .. } { return false }
  headings.is_about_runners(heading)
    and if phrase is some(given) { means_names(given) } else { true }
}

fn parse_line(line: Str, may_be_runners: Bool) -> Category {
  if not is_printable(line) { refuse("there's a character that can't be printed") }
  (heading, phrase, list) = split_line(line)
  if has_nothing_to_read(heading) { refuse("the heading is missing") }

  entries: List<Text> = list.split(',').map(entry => copy entry.trim())
  if entries.any(entry => has_nothing_to_read(entry)) { refuse("an entry is blank") }
  if entries.size < 2 {
    refuse("a race needs two or more runners, so list two or more entries")
  }

  style = if phrase is some(given) {
    parse_phrase(given)
  } else {
    headings.guess_style(heading, may_be_runners)
  }

  Category { heading, style, entries }
}

fn means_names(phrase: Str) -> Bool { visible(phrase) == "*" }

fn parse_phrase(phrase: Str) -> Style {
  if means_names(phrase) { return :name }
  [before, after] = phrase.split('*').list() else refuse("a phrase can only have one *")
  :phrase(before, after)
}

// Checks a category against the earlier ones, and records its heading.
fn check_fits(category: Category, place_names: [Text], edit taken: Set<Text>) {
  bare = headings.without_asides(category.heading)
  if headings.gives_order(bare) {
    advice = "so leave it out or rename it"
    refuse("\"{bare}\" would give the finishing order, which every puzzle has, {advice}")
  }

  count = place_names.size
  if category.entries.size != count {
    refuse("there are {category.entries.size} entries here, but {count} in the first category")
  }

  if named_like_place(category, place_names) is some(entry) {
    refuse("\"{entry}\" would be taken for a finishing place, so give this category a phrase")
  }

  if headings.is_about_places(category.heading) {
    refuse("leave out the places, which every puzzle has")
  }

  if not taken.add(caseless(category.heading)) {
    refuse("there's already a category called \"{category.heading}\"")
  }
}

fn named_like_place(category: Category, place_names: [Text]) -> Text? {
  if category.style is not :name { return none }
  category.entries.first_where(entry => place_names.has(as_read(entry)))
}

// Adds a category, unless it would name a runner in words that are taken. `runners` has those.
fn add(category: Category, edit all: List<Category>, edit runners: Set<Text>) {
  proved require are_told_apart(all) and are_recorded(all, runners)
  claim if succeeds {
    all == old all + [category] and are_told_apart(all) and are_recorded(all, runners)
  }

  for at, entry in category.entries {
    invariant every words in old runners { runners.has(words) }
    invariant every i in 0..at {
      is_recorded(category, i, runners)
        and not is_recorded(category, i, old runners)
        and every j in 0..i { differ(category, j, category, i) }
    }

    runner = category.style.runner(entry)
    if not runners.add(as_read(runner)) { refuse("two entries would both be called \"{runner}\"") }
  }

  all.push(category)
}

spec fn is_recorded(category: Category, index: Int, runners: Set<Text>) -> Bool {
  entry = category.entries.get(index) else return false
  category.style.runner(entry) returns _
    and as_read(category.style.runner(entry)) returns _
    and runners.has(as_read(category.style.runner(entry)))
}

spec fn are_recorded(all: [Category], runners: Set<Text>) -> Bool {
  every category in all {
    every index in 0..category.entries.size { is_recorded(category, index, runners) }
  }
}

fn places(count: Size) -> Category {
  Category {
    heading: "Place",
    style: :place,
    entries: List.filled_by(count, at => ordinal(at + 1)),
  }
}

fn ordinal(number: Int) -> Text {
  if 11 <= number % 100 <= 13 { return "{number}th" }
  match number % 10 {
    1 => "{number}st"
    2 => "{number}nd"
    3 => "{number}rd"
    else => "{number}th"
  }
}
