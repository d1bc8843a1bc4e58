// A puzzle that's fit to print. The maker and the solver only propose one, and `check` decides.
import ./key
import ./maker { Draft }
import ./moves { Level, Reader }
import ./race { Clue, Item, Shape, Table, place_item }
import ./solver
import ./steps { Step, is_sound, is_true_of }

pub type Puzzle {
  pub readonly shape: Shape,
  pub readonly answer: Table,
  pub readonly clues: List<Clue>,
  pub readonly steps: List<Step>,
  pub readonly level: Level,
  rivals: List<Table>,
}
  // The answer fits all the clues, and no other table does.
  claim solves(@shape, @answer, @clues)
  claim every table: Table {
    if solves(@shape, table, @clues) { table == @answer }
  }

  // Without any one clue, another table fits.
  claim @rivals.size == @clues.size
  claim every at in 0..@clues.size {
    @rivals[at] != @answer and solves_all_but(@shape, @rivals[at], @clues, at)
  }

  // Each step rests only on the clues and earlier steps, and the steps give every entry its place.
  claim every at in 0..@steps.size { is_sound(@shape, @clues, @steps[..at], @steps[at]) }
  claim places_everyone(@shape, @answer, @steps)

  // Each of a step's findings can be put in one sentence.
  claim every step in @steps { step.is_sayable(@shape) }

  // The key only uses the level's moves, so they solve the puzzle.
  claim Reader { level: @level, shape: @shape, clues: @clues }.can_follow(@steps)
  claim if @level == :easy { @steps.all(step => is_about_clue_or_places(step)) }

  // No key that only uses an easier level's moves does.
  claim every easier: Level, other_key: List<Step> {
    if easier.last_move < @level.last_move
        and Reader { level: easier, shape: @shape, clues: @clues }.can_follow(other_key) {
      not moves.ticks_all_places(@shape, other_key)
    }
  }

pub type Flaw =
  | wrong_answer
  | unneeded_clue
  | unsound_step
  | unsayable_step
  | unfinished_key
  | key_above_level
  | level_too_high

pub fn make(shape: Shape, seed: u64) -> Puzzle uses nothing {
  claim result.shape == shape

  draft = maker.draft(shape, seed)
  level = solver.level_of(shape, draft.clues)
  steps = key_for(shape, draft.clues, level)
  check(shape, draft, level, steps) catch flaw { panic("the maker's puzzle has a flaw: {flaw}") }
}

// A number keeps the key that it had before there were levels, when the solver always had all five
// moves, unless that key goes beyond its level.
fn key_for(shape: Shape, clues: [Clue], level: Level) -> List<Step> {
  by_all_moves = key.explain(shape, clues, solver.solve(shape, clues).deductions)
  if keeps_to_level(Reader { level, shape, clues }, by_all_moves) { return by_all_moves }
  key.explain(shape, clues, solver.solve(shape, clues, level).deductions)
}

fn check(shape: Shape, draft: Draft, level: Level, steps: [Step]) -> Puzzle {
  Draft { answer, clues, rivals } = draft
  if not solves(shape, answer, clues) { fail Flaw.wrong_answer }
  if not needs_every_clue(shape, answer, clues, rivals) { fail Flaw.unneeded_clue }
  if not all_follow(shape, clues, steps) { fail Flaw.unsound_step }
  if not steps.all(step => step.is_sayable(shape)) { fail Flaw.unsayable_step }
  if not places_everyone(shape, answer, steps) { fail Flaw.unfinished_key }
  if not keeps_to_level(Reader { level, shape, clues }, steps) { fail Flaw.key_above_level }
  if not needs_level(shape, clues, level) { fail Flaw.level_too_high }

  // So the key is itself the reason why no other table fits.
  prove every table: Table {
    if solves(shape, table, clues) { table == answer }
  } by {
    key_is_true(shape, table, clues, steps, steps.size)
    key_leaves_one_table(shape, table, answer, steps)
  }

  Puzzle { shape, answer, clues, steps, level, rivals }
}

fn solves(shape: Shape, table: Table, clues: [Clue]) -> Bool {
  shape.allows(table) and clues.all(clue => shape.has_items_of(clue) and table.fits(clue))
}

fn solves_all_but(shape: Shape, table: Table, clues: [Clue], removed: Size) -> Bool {
  shape.allows(table) and every at in 0..clues.size {
    at == removed or (shape.has_items_of(clues[at]) and table.fits(clues[at]))
  }
}

fn needs_every_clue(shape: Shape, answer: Table, clues: [Clue], rivals: [Table]) -> Bool {
  rivals.size == clues.size and every at in 0..clues.size {
    rivals[at] != answer and solves_all_but(shape, rivals[at], clues, at)
  }
}

fn all_follow(shape: Shape, clues: [Clue], steps: [Step]) -> Bool {
  claim if result {
    every at in 0..steps.size { is_sound(shape, clues, steps[..at], steps[at]) }
  }

  for at, step in steps {
    if not step.follows(shape, clues, steps[..at]) { return false }
  }

  true
}

fn keeps_to_level(reader: Reader, steps: [Step]) -> Bool {
  reader.can_follow(steps)
    and (reader.level != :easy or steps.all(step => is_about_clue_or_places(step)))
}

fn needs_level(shape: Shape, clues: [Clue], level: Level) -> Bool {
  claim every easier: Level, other_key: List<Step> {
    if result
        and easier.last_move < level.last_move
        and Reader { level: easier, shape, clues }.can_follow(other_key) {
      not moves.ticks_all_places(shape, other_key)
    }
  }

  (level == :easy or gets_stuck(Reader { level: :easy, shape, clues }))
    and (level != :hard or gets_stuck(Reader { level: :medium, shape, clues }))
}

// The solver only proposes where the reader gets stuck.
fn gets_stuck(reader: Reader) -> Bool {
  deductions = solver.solve(reader.shape, reader.clues, reader.level).deductions
  reader.is_stuck_at(deductions.map(each => key.finding_of(each.mark)))
}

// True if the step cites no other step, or finds something about places. Every step of an easy key
// has to. Moves 1 to 3 only get a place from a clue and from other places, so a pair of entries
// that's worked out from earlier steps is of no use to a reader who lacks moves 4 and 5.
// `can_follow` alone would let such a step in, as when it ticks the last box for Ann's shirt.
fn is_about_clue_or_places(step: Step) -> Bool {
  step.grounds.is_empty()
    or step.finding.subject.is_place()
    or step.finding.others.all(other => other.is_place())
}

// True if, for each entry, some step ticks the place that it has in the answer.
fn places_everyone(shape: Shape, answer: Table, steps: [Step]) -> Bool {
  shape.allows(answer) and every category in 1..shape.categories {
    every index in 0..shape.runners { is_placed(answer, steps, Item { category, index }) }
  }
}

fn is_placed(answer: Table, steps: [Step], item: Item) -> Bool {
  steps.any(
    step => step.finding.is_tick and step.finding.covers(item, place_item(answer.place(item)))
  )
}

// The first `count` steps of a sound key are true of any table that fits the clues.
proof fn key_is_true(shape: Shape, table: Table, clues: [Clue], steps: [Step], count: Int) {
  require solves(shape, table, clues) and 0 <= count <= steps.size
  require every at in 0..steps.size { is_sound(shape, clues, steps[..at], steps[at]) }
  claim every at in 0..count { is_true_of(table, steps[at].finding) }

  if count > 0 { key_is_true(shape, table, clues, steps, count - 1) }
}

proof fn key_leaves_one_table(shape: Shape, table: Table, answer: Table, steps: [Step]) {
  require shape.allows(table) and places_everyone(shape, answer, steps)
  require every at in 0..steps.size { is_true_of(table, steps[at].finding) }
  claim table == answer

  prove every category in 0..shape.categories {
    table.places[category] == answer.places[category]
  } by {
    prove every index in 0..shape.runners {
      table.places[category][index] == answer.places[category][index]
    } by {
      if category > 0 { prove is_placed(answer, steps, Item { category, index }) }
    }
  }
}
