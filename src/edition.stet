// A puzzle in the editor's words: all that the text and the pages show.
import unicode
import ./categories { Categories }
import ./moves { Level }
import ./puzzle { Puzzle }
import ./race { Table }
import ./search { Match, Wish }
import ./wording

// What readers get. It has no answer, so a page that's drawn from it can't give one away.
pub data Handout { title: Text, seed: u64, level: Level, names: Categories, clues: List<Text> }

pub type Edition {
  pub readonly handout: Handout,
  pub readonly steps: List<Text>,
  pub readonly called: Categories,  // what the clues and steps call the entries
  checked: Puzzle,
}
  // It's the puzzle that its number makes, and shows the level that was checked.
  claim @checked == puzzle.make(@handout.names.shape(), @handout.seed)
  claim @checked.shape == @handout.names.shape() == @called.shape()
  claim @handout.level == @checked.level

  // It words each clue and step that was checked, in the same order, and no others.
  claim @handout.clues.size == @checked.clues.size
  claim every at, clue in @checked.clues { @handout.clues[at] == wording.clue(@called, clue) }
  claim @steps.size == @checked.steps.size
  claim every at, step in @checked.steps {
    @steps[at] == wording.step(@called, @checked.clues, step)
  }

// Words the first puzzle from number `start` on that meets the wish. Its clues and steps use
// `called`, and all the rest uses `names`.
pub fn make(
  title: Str,
  names: Categories,
  called: Categories,
  start: u64,
  wish: Wish = Wish {},
) -> Edition uses nothing {
  proved require called.shape() == names.shape()
  claim if succeeds {
    result.handout.title == title and result.handout.names == names and result.called == called
  }

  claim if succeeds {
    result.handout.seed == search.first_match(names.shape(), start, wish).seed
  }

  claim if succeeds { result.handout.seed -% start < 200 }
  claim if wish.level is none and wish.max_clues is none {
    succeeds and result.handout.seed == start
  }

  Match { seed, made: checked } = search.first_match(names.shape(), start, wish)
  clues = checked.clues.map(clue => wording.clue(called, clue))
  steps = checked.steps.map(step => wording.step(called, checked.clues, step))
  handout = Handout { title, seed, level: checked.level, names, clues }
  Edition { handout, steps, called, checked }
}

// The finishing table: a row for each place, with an entry of each category.
pub fn Edition.result_rows(self) -> List<List<Text>> {
  claim result.size == @checked.shape.runners
  claim every row in result { row.size == @checked.shape.categories }

  // Each entry is in its category's column, and in the row of the place that it has in the answer.
  claim every column, category in @handout.names.all {
    every index, entry in category.entries {
      result[@checked.answer.places[column][index]][column] == entry
    }
  }

  names = @handout.names
  List.filled_by(names.shape().runners, place => row_for(names, @checked.answer, place))
}

fn row_for(names: Categories, answer: Table, place: Size) -> List<Text> {
  proved require names.shape().allows(answer)
  claim result.size == names.all.size
  claim every column, category in names.all {
    every index, entry in category.entries {
      if answer.places[column][index] == place { result[column] == entry }
    }
  }

  List.filled_by(names.all.size, category => copy names.entry(answer.item_at(category, place)))
}

pub fn Edition.text(self) -> Text uses nothing {
  lists = @handout.names.all[1..].map(each => "{each.heading}: {each.entries.join(", ")}")
  table = [@handout.names.all.map(category => category.heading)] + @result_rows()
  sections = [
    "{@handout.title} (puzzle {@handout.seed}, {@handout.level.name})",
    lists.join("\n"),
    wording.conventions.join("\n"),
    "CLUES\n{numbered(@handout.clues)}",
    "RESULT\n{unicode.format_table(table, []).trim_end()}",
    "KEY\n{wording.key_convention}\n{numbered(@steps)}",
  ]
  sections.join("\n\n") + "\n"
}

fn numbered(lines: [Text]) -> Text {
  // These are the numbers that the key's sentences cite.
  claim result.bytes
    == range_list(0, lines.size)
      .map(at => signed_decimal(at + 1) + ". ".bytes + lines[at].bytes)
      .join("\n".bytes)

  List.filled_by(lines.size, at => "{at + 1}. {lines[at]}").join("\n")
}
