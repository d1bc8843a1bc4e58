// The search that --level and --max-clues ask for. It tries puzzles in order of number.
import ./moves { Level }
import ./puzzle { Puzzle }
import ./race { Shape }

pub const tries = 200

// If it asks for nothing, every puzzle meets it.
pub data Wish { level: Level? = none, max_clues: Size? = none }

pub fn Wish.is_met_by(self, made: Puzzle) -> Bool {
  (if @level is some(level) { made.level == level } else { true })
    and (if @max_clues is some(most) { made.clues.size <= most } else { true })
}

pub data Match { seed: u64, made: Puzzle }

// `fewest_clues` only has the levels that some puzzle had.
pub data NoMatch { start: u64, fewest_clues: Map<Level, Size> }

pub fn NoMatch.message(self) -> Text {
  counts = Level.all.map(level => {
    if @fewest_clues.get(level) is some(count) {
      "{level.name} {count}"
    } else {
      "{level.name} none"
    }
  })

  "no match in {tries} puzzles from number {@start} (fewest clues: {counts.join(", ")})"
}

pub fn first_match(shape: Shape, start: u64, wish: Wish) -> Match uses nothing {
  // It gives a puzzle that meets the wish, with its own number, which is one of the 200.
  claim if succeeds {
    result.made == puzzle.make(shape, result.seed) and result.made.shape == shape
  }

  claim if succeeds { wish.is_met_by(result.made) and result.seed -% start < 200 }

  // It passes over no match, and only fails if there's none.
  claim if succeeds {
    every at in 0..Int(result.seed -% start) {
      not wish.is_met_by(puzzle.make(shape, start +% u64(at)))
    }
  }

  claim if fails {
    every at in 0..200 { not wish.is_met_by(puzzle.make(shape, start +% u64(at))) }
  }

  // So a number alone always gives its own puzzle.
  claim if wish.level is none and wish.max_clues is none { succeeds and result.seed == start }

  var fewest_clues = Map<Level, Size>()
  for tried in 0..tries {
    seed = start +% u64(tried)  // After the largest number comes 0.
    made = puzzle.make(shape, seed)
    if wish.is_met_by(made) { return Match { seed, made } }

    edit fewest = fewest_clues.get_or_insert(made.level, made.clues.size)
    fewest = min(fewest, made.clues.size)
  }

  fail NoMatch { start, fewest_clues }
}
