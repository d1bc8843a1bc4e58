// A puzzle in the editor's words: all that the text and the pages show.
import unicode
import ./categories { Categories }
import ./puzzle
import ./race { Table }
import ./wording

// What readers get. It has no answer, so a page that's drawn from it can't give one away.
pub data Handout { title: Text, seed: u64, names: Categories, clues: List<Text> }

pub data Edition { handout: Handout, answer: Table, steps: List<Text> }

pub fn make(title: Str, names: Categories, seed: u64) -> Edition {
  made = puzzle.make(names.shape(), seed)
  clues = made.clues.map(clue => wording.clue(names, clue))
  Edition {
    handout: Handout { title, seed, names, clues },
    answer: made.answer,
    steps: made.steps.map(step => wording.step(names, made.clues, step)),
  }
}

// The finishing table: a row for each place, with an entry of each category.
pub fn Edition.result_rows(self) -> List<List<Text>> {
  names = @handout.names
  var rows = List<List<Text>>()
  for place in 0..names.shape().runners {
    items = List.filled_by(names.all.size, category => @answer.item_at(category, place))
    rows.push(items.map(item => copy names.entry(item)))
  }

  rows
}

pub fn Edition.text(self) -> Text {
  lists = @handout.names.all[1..].map(each => "{each.heading}: {each.entries.join(", ")}")
  table = [@handout.names.all.map(category => category.heading)] + @result_rows()
  sections = [
    "{@handout.title} (puzzle {@handout.seed})",
    lists.join("\n"),
    wording.conventions.join("\n"),
    "CLUES\n{numbered(@handout.clues)}",
    "RESULT\n{unicode.format_table(table, []).trim_end()}",
    "KEY\n{wording.key_convention}\n{numbered(@steps)}",
  ]
  sections.join("\n\n") + "\n"
}

fn numbered(lines: [Text]) -> Text {
  List.filled_by(lines.size, at => "{at + 1}. {lines[at]}").join("\n")
}
