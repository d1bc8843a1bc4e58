// Looks through puzzles in order of number, for one of the level and length that the editor wants.
import ./moves { Level }
import ./puzzle { Puzzle }
import ./race { Shape }

pub const tries = 200

// If it asks for nothing, every puzzle meets it.
pub data Wish { level: Level? = none, max_clues: Size? = none }

pub fn Wish.is_met_by(self, made: Puzzle) -> Bool {
  (if @level is some(level) { made.level == level } else { true })
    and (if @max_clues is some(most) { made.clues.size <= most } else { true })
}

pub data Match { seed: u64, made: Puzzle }

// `fewest_clues` only has the levels that some puzzle had.
pub data NoMatch { start: u64, fewest_clues: Map<Level, Size> }

pub fn NoMatch.message(self) -> Text {
  counts = Level.all.map(level => {
    if @fewest_clues.get(level) is some(count) {
      "{level.name} {count}"
    } else {
      "{level.name} none"
    }
  })

  "no match in {tries} puzzles from number {@start} (fewest clues: {counts.join(", ")})"
}

pub fn first_match(shape: Shape, start: u64, wish: Wish) -> Match uses nothing {
  var fewest_clues = Map<Level, Size>()
  for tried in 0..tries {
    seed = start +% u64(tried)  // After the largest number comes 0.
    made = puzzle.make(shape, seed)
    if wish.is_met_by(made) { return Match { seed, made } }

    edit fewest = fewest_clues.get_or_insert(made.level, made.clues.size)
    fewest = min(fewest, made.clues.size)
  }

  fail NoMatch { start, fewest_clues }
}
