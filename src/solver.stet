// The tick-and-cross solver. It makes only the deductions that a reader would, and never guesses.
import ./grid { Contradiction, Grid, Mark }
import ./moves { Level }
import ./race { Clue, Item, Shape, Table, place_item, places_category }

// Which of a reader's five moves made a mark. moves.stet defines them, and checks them apart from
// this code.
pub type Reason =
  | stated(clue: Size)              // Move 1: the clue says whether its two items are one runner.
  | only_one_left                   // Move 2: the rest of the subject's row is crossed out.
  | placed(clue: Size)              // Move 3: the clue's other item limits the subject's place.
  | carried(via: Item)              // Move 4: the subject shares the marks of `via`, its tick.
  | nothing_shared(category: Size)  // Move 5: no item of the category is open to both.

pub data Deduction { mark: Mark, reason: Reason }

// It only makes the moves of its level.
pub type Solver {
  level: Level,
  pub readonly grid: Grid,
  pub readonly deductions: List<Deduction> = [],
}

pub fn Solver.new(grid: Grid, level: Level = :hard) -> Solver { Solver { level, grid } }

// Solves as far as it can from an empty grid. Some table has to fit the clues.
pub fn solve(shape: Shape, clues: [Clue], level: Level = :hard) -> Solver {
  var solver = Solver.new(Grid.new(shape), level)
  solver.run(clues) catch _ { panic("the clues contradict each other") }
  solver
}

// The easiest level whose moves give every entry its place.
pub fn level_of(shape: Shape, clues: [Clue]) -> Level {
  if solve(shape, clues, :easy).is_finished() { return :easy }
  if solve(shape, clues, :medium).is_finished() { :medium } else { :hard }
}

// Makes moves 1 to 5, in that order, until none applies. It only turns to a harder move when the
// easier ones are stuck. Every level has the first three.
pub fn Solver.run(edit self, clues: [Clue]) {
  @mark_stated(clues)
  loop {
    before = @deductions.size
    @tick_last_boxes()
    if @deductions.size == before { @mark_places(clues) }
    if @deductions.size == before and @level.last_move >= 4 { @carry_marks() }
    if @deductions.size == before and @level.last_move >= 5 { @cross_unshared() }
    if @deductions.size == before { return }
  }
}

// The finishing table, once every item has a place.
pub fn Solver.table(self) -> Table? {
  shape = @grid.shape
  var places: List<List<Size>> = [List.filled_by(shape.runners, place => place)]
  for category in 1..shape.categories {
    var row = List<Size>()
    for item in shape.items_in(category) {
      row.push((try @grid.ticked(item, places_category)).index)
    }

    places.push(row)
  }

  Table { places }
}

pub fn Solver.is_finished(self) -> Bool { @table() is not none }

fn Solver.deduce(edit self, subject: Item, other: Item, is_tick: Bool, reason: Reason) {
  mark = Mark { subject, other, is_tick }
  if @grid.add(mark) { @deductions.push(Deduction { mark, reason }) }
}

// Move 1: marks what each clue says about its own pair.
fn Solver.mark_stated(edit self, clues: [Clue]) {
  for number, clue in clues {
    is_tick = clue.relation == :same
    if clue.first.category != clue.second.category {
      @deduce(clue.first, clue.second, is_tick, :stated(number))
    } else if is_tick != (clue.first == clue.second) {
      fail Contradiction {}
    }
  }
}

// Move 2: ticks each box that's the last in its row. `Grid.add` makes the crosses beside a tick.
fn Solver.tick_last_boxes(edit self) {
  shape = @grid.shape
  for own in 0..shape.categories {
    for category in 0..shape.categories {
      if category == own { continue }
      for index in 0..shape.runners { @tick_last_box(Item { category: own, index }, category) }
    }
  }
}

fn Solver.tick_last_box(edit self, subject: Item, category: Size) {
  row = @grid.row(subject, category)
  index = row.find_where(box => box != :cross) else fail Contradiction {}
  if row[index] == :blank and not row[index + 1..].has(:blank) {
    @deduce(subject, Item { category, index }, true, :only_one_left)
  }
}

// Move 3: uses each clue, and the places left for one of its runners, to limit the other's.
fn Solver.mark_places(edit self, clues: [Clue]) {
  for number, clue in clues {
    // Above the easy level, carrying a clue's mark finds all that these would.
    if clue.relation is :same | :different and @level != :easy { continue }
    before = @deductions.size
    for subject in [clue.first, clue.second] {
      if not subject.is_place() {
        @mark_places_of(subject, clue, number)
      } else if not @has_room(clue, subject, subject.index) {
        fail Contradiction {}
      }
    }

    // A reader would tick a row's last box before going on to the next clue, so the key does too.
    if @deductions.size > before { @tick_last_boxes() }
  }
}

fn Solver.may_finish(self, item: Item, place: Size) -> Bool {
  if item.is_place() { item.index == place } else { @grid.box(item, place_item(place)) != :cross }
}

fn Solver.has_room(self, clue: Clue, subject: Item, place: Size) -> Bool {
  partner = clue.partner(subject)
  for other in 0..@grid.shape.runners {
    if clue.lets(subject, place, other) and @may_finish(partner, other) { return true }
  }

  false
}

// Rules out each place of the subject's that would leave no room for its partner in the clue.
fn Solver.mark_places_of(edit self, subject: Item, clue: Clue, number: Size) {
  var ruled_out = List<Size>(), kept_count = 0, last_kept: Size = 0
  for place in 0..@grid.shape.runners {
    if not @may_finish(subject, place) { continue }
    if @has_room(clue, subject, place) {
      kept_count += 1
      last_kept = place
    } else {
      ruled_out.push(place)
    }
  }

  if kept_count == 1 and not ruled_out.is_empty() {
    @deduce(subject, place_item(last_kept), true, :placed(number))
  } else {
    for place in ruled_out { @deduce(subject, place_item(place), false, :placed(number)) }
  }
}

// Move 4: where two items are ticked together, copies the marks of one to the other.
fn Solver.carry_marks(edit self) {
  shape = @grid.shape
  for subject in shape.items_in(places_category) + shape.entries() {
    for through in 0..shape.categories {
      via = @grid.ticked(subject, through) else continue
      for category in 0..shape.categories {
        if category != through and category != subject.category {
          @carry_row(subject, via, category)
        }
      }
    }
  }
}

fn Solver.carry_row(edit self, subject: Item, via: Item, category: Size) {
  if @grid.ticked(via, category) is some(other) {
    return @deduce(subject, other, true, :carried(via))
  }

  for index in 0..@grid.shape.runners {
    other = Item { category, index }
    if @grid.box(via, other) == :cross { @deduce(subject, other, false, :carried(via)) }
  }
}

// Move 5: crosses out each pair for which nothing in some third category is open to both.
fn Solver.cross_unshared(edit self) {
  shape = @grid.shape
  for subject in shape.entries() {
    for category in 0..shape.categories {
      // Taking each box from one side is enough.
      if category != places_category and category <= subject.category { continue }
      for index in 0..shape.runners {
        other = Item { category, index }
        if @grid.box(subject, other) == :blank and @unshared(subject, other) is some(unshared) {
          @deduce(subject, other, false, :nothing_shared(unshared))
        }
      }
    }
  }
}

// A third category in which each item is crossed out for one or other of these two.
fn Solver.unshared(self, item: Item, other: Item) -> Size? {
  for category in 0..@grid.shape.categories {
    if category == item.category or category == other.category { continue }
    own = @grid.row(item, category)
    theirs = @grid.row(other, category)
    if every i in 0..own.size { own[i] == :cross or theirs[i] == :cross } { return category }
  }

  none
}
