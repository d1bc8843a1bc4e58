// Looks for a second table by trial and error, to show that a clue can't be spared.
import ./grid { Grid, Mark }
import ./race { Clue, Item, Shape, Table, place_item, places_category }
import ./solver { Solver }

// Returns a table other than `answer` that fits the clues. It tries at most `guesses` guesses, so
// none doesn't show that there's no such table.
pub fn find_rival(shape: Shape, clues: [Clue], answer: Table, guesses: Size) -> Table? {
  var guesses_left = guesses
  guess_from(Grid.new(shape), clues, answer, edit guesses_left)
}

fn guess_from(take start: Grid, clues: [Clue], answer: Table, edit guesses_left: Size) -> Table? {
  var solver = Solver.new(start)
  solver.run(clues) catch _ { return none }
  if solver.table() is some(table) {
    return if table == answer { none } else { table }
  }

  item = most_limited(solver.grid)
  for place, box in solver.grid.row(item, places_category) {
    if box == :cross { continue }
    if guesses_left == 0 { return none }
    guesses_left -= 1

    var guessed = copy solver.grid
    _ = guessed.add(Mark { subject: item, other: place_item(place), is_tick: true }) catch _ {
      panic("a blank box can take a tick")
    }

    if guess_from(guessed, clues, answer, edit guesses_left) is some(rival) { return rival }
  }

  none
}

// Of the items that have no place yet, the one with the fewest places open to it.
fn most_limited(grid: Grid) -> Item {
  unplaced = grid.shape.entries().filter(item => grid.ticked(item, places_category) is none)
  unplaced.min_by(item => grid.row(item, places_category).count(box => box == :blank))
    else panic("an unfinished grid has an item with no place")
}
