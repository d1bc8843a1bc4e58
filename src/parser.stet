// Reads the editor's categories, one on each line, as in "Hometown (from *): Bath, Leeds, York".
import ./appearance { caseless, has_nothing_to_read, is_printable, visible }
import ./categories { Builder, Categories, Category, Style }
import ./headings
import ./lines { is_skipped, lines_of, split_line }
import ./mistake { Mistake, refuse }
import ./race { places_category }

pub data Problem { line: Int?, message: Text }

Problem is Shown {
  fn text(self) -> Text {
    if @line is some(line) { "line {line}: {@message}" } else { @message }
  }
}

pub fn parse(text: Str) -> Categories {
  file_lines = lines_of(text)
  has_runners_line = file_lines.any(line => lists_runners(line))
  var builder = Builder.new(), used_headings = Set<Text>()
  for at, line in file_lines {
    if is_skipped(line) { continue }

    {
      is_first = builder.all.is_empty()
      category = parse_line(line, may_be_runners: is_first and not has_runners_line)
      if is_first { builder.add(categories.places(category.entries.size)) }

      check_gives_no_order(category.heading)
      check_entries(category, builder.all[places_category].entries)
      reserve_heading(category.heading, edit used_headings)
      builder.add(category)
    } catch Mistake { message } {
      fail Problem { line: at + 1, message }
    }
  }

  builder.finish() else fail Problem { line: none, message: "there are no categories" }
}

// True if the line is headed Runners or Names, and its entries are plain names.
fn lists_runners(line: Str) -> Bool {
  (heading, phrase, _) = split_line(line) catch Mistake { .. } { return false }
  headings.is_about_runners(heading)
    and if phrase is some(given) { means_names(given) } else { true }
}

fn parse_line(line: Str, may_be_runners: Bool) -> Category {
  if not is_printable(line) { refuse("there's a character that can't be printed") }
  (heading, phrase, list) = split_line(line)
  if has_nothing_to_read(heading) { refuse("the heading is missing") }

  entries: List<Text> = list.split(',').map(entry => copy entry.trim())
  if entries.any(entry => has_nothing_to_read(entry)) { refuse("an entry is blank") }
  if entries.size < 2 {
    refuse("a race needs two or more runners, so list two or more entries")
  }

  style = if phrase is some(given) {
    parse_phrase(given)
  } else {
    headings.guess_style(heading, may_be_runners)
  }

  Category { heading, style, entries }
}

fn means_names(phrase: Str) -> Bool { visible(phrase) == "*" }

fn parse_phrase(phrase: Str) -> Style {
  if means_names(phrase) { return :name }
  [before, after] = phrase.split('*').list() else refuse("a phrase can only have one *")
  :phrase(before, after)
}

fn check_gives_no_order(heading: Str) {
  bare = headings.without_asides(heading)
  if headings.gives_order(bare) {
    advice = "so leave it out or rename it"
    refuse("\"{bare}\" would give the finishing order, which every puzzle has, {advice}")
  }
}

// There has to be an entry for each place, and none that would be taken for one.
fn check_entries(category: Category, place_names: [Text]) {
  count = place_names.size
  if category.entries.size != count {
    refuse("there are {category.entries.size} entries here, but {count} in the first category")
  }

  if category.name_like_a_place(place_names) is some(entry) {
    refuse("\"{entry}\" would be taken for a finishing place, so give this category a phrase")
  }
}

// Records a heading, unless the places or an earlier category have it. "Pet" and "Pets" can be told
// apart in the grid, so this compares whole headings and not their nouns.
fn reserve_heading(heading: Str, edit used: Set<Text>) {
  if headings.is_about_places(heading) { refuse("leave out the places, which every puzzle has") }
  if not used.add(caseless(heading)) { refuse("there's already a category called \"{heading}\"") }
}
