// A puzzle in the editor's words: all that the text and the pages show.
import unicode
import ./categories { Categories }
import ./moves { Level }
import ./puzzle { Puzzle }
import ./race { Table }
import ./search { Match, Wish }
import ./wording

// What readers get. It has no answer, so a page that's drawn from it can't give one away.
pub data Handout { title: Text, seed: u64, level: Level, categories: Categories, clues: List<Text> }

pub type Edition {
  pub readonly handout: Handout,
  pub readonly steps: List<Text>,
  pub readonly worded: Categories,  // the categories as the clues and steps word them
  checked: Puzzle,
}
  // It's the puzzle that its number makes, and shows the level that was checked.
  claim @checked == puzzle.make(@handout.categories.shape(), @handout.seed)
  claim @checked.shape == @handout.categories.shape() == @worded.shape()
  claim @handout.level == @checked.level

  // It words each clue and step that was checked, in the same order, and no others.
  claim @handout.clues.size == @checked.clues.size
  claim every at, clue in @checked.clues { @handout.clues[at] == wording.clue(@worded, clue) }
  claim @steps.size == @checked.steps.size
  claim every at, step in @checked.steps {
    @steps[at] == wording.step(@worded, @checked.clues, step)
  }

// Words the first puzzle from number `start` on that meets the wish. Its clues and steps use
// `worded`, and all the rest uses `categories`.
pub fn make(
  title: Str,
  categories: Categories,
  worded: Categories,
  start: u64,
  wish: Wish = Wish {},
) -> Edition uses nothing {
  proved require worded.shape() == categories.shape()
  claim if succeeds {
    result.handout.title == title
      and result.handout.categories == categories
      and result.worded == worded
  }

  claim if succeeds {
    result.handout.seed == search.first_match(categories.shape(), start, wish).seed
  }

  claim if succeeds { result.handout.seed -% start < 200 }
  claim if wish.level is none and wish.max_clues is none {
    succeeds and result.handout.seed == start
  }

  Match { seed, made: checked } = search.first_match(categories.shape(), start, wish)
  clues = checked.clues.map(clue => wording.clue(worded, clue))
  steps = checked.steps.map(step => wording.step(worded, checked.clues, step))
  handout = Handout { title, seed, level: checked.level, categories, clues }
  Edition { handout, steps, worded, checked }
}

// The finishing table: a row for each place, with an entry of each category.
pub fn Edition.result_rows(self) -> List<List<Text>> {
  claim result.size == @checked.shape.runners
  claim every row in result { row.size == @checked.shape.categories }

  // Each entry is in its category's column, and in the row of the place that it has in the answer.
  claim every column, category in @handout.categories.all {
    every index, entry in category.entries {
      result[@checked.answer.places[column][index]][column] == entry
    }
  }

  categories = @handout.categories
  List.filled_by(categories.shape().runners, place => row_for(categories, @checked.answer, place))
}

fn row_for(categories: Categories, answer: Table, place: Size) -> List<Text> {
  proved require categories.shape().allows(answer)
  claim result.size == categories.all.size
  claim every column, category in categories.all {
    every index, entry in category.entries {
      if answer.places[column][index] == place { result[column] == entry }
    }
  }

  List.filled_by(
    categories.all.size,
    category => copy categories.entry(answer.item_at(category, place)),
  )
}

pub fn Edition.text(self) -> Text uses nothing {
  lists = @handout.categories.all[1..].map(each => "{each.heading}: {each.entries.join(", ")}")
  table = [@handout.categories.all.map(category => category.heading)] + @result_rows()
  sections = [
    "{@handout.title} (puzzle {@handout.seed}, {@handout.level.name})",
    lists.join("\n"),
    wording.conventions.join("\n"),
    "CLUES\n{numbered(@handout.clues)}",
    "RESULT\n{unicode.format_table(table, []).trim_end()}",
    "KEY\n{wording.key_convention}\n{numbered(@steps)}",
  ]
  sections.join("\n\n") + "\n"
}

fn numbered(lines: [Text]) -> Text {
  // These are the numbers that the key's sentences cite.
  claim result.bytes
    == range_list(0, lines.size)
      .map(at => signed_decimal(at + 1) + ". ".bytes + lines[at].bytes)
      .join("\n".bytes)

  List.filled_by(lines.size, at => "{at + 1}. {lines[at]}").join("\n")
}
