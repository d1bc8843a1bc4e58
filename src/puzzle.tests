import ./model
import ./steps { Finding, Ground }

const shape = Shape { runners: 4, categories: 3 }

fn Puzzle.draft(self) -> Draft { Draft { answer: @answer, clues: @clues, rivals: @rivals } }

test "the maker's puzzles pass the check" (seed: u64) {
  size = Shape { runners: each(2, 3, 5), categories: each(2, 4) }
  expect make(size, seed).shape == size
}

test "an answer that breaks a clue is refused" {
  made = make(shape, 1)
  expect check(
    shape,
    Draft { ..made.draft(), answer: made.rivals[0] },
    made.level,
    made.steps,
  ) fails :wrong_answer
}

test "a clue that's given twice is refused, whatever its rival" {
  made = make(shape, 1)
  clues = made.clues + [made.clues[0]]
  rivals = made.rivals + [each(made.rivals[0], made.answer)]
  expect check(
    shape,
    Draft { answer: made.answer, clues, rivals },
    made.level,
    made.steps,
  ) fails :unneeded_clue
}

test "a key that's out of order or stops early is refused" {
  made = make(shape, 1)
  expect check(shape, made.draft(), made.level, made.steps.reversed()) fails :unsound_step
  expect check(
    shape,
    made.draft(),
    made.level,
    made.steps[..made.steps.size - 1],
  ) fails :unfinished_key
}

test "clues that leave two tables are refused" {
  made = make(shape, 1)
  last = made.clues.size - 1
  draft = Draft { answer: made.answer, clues: made.clues[..last], rivals: made.rivals[..last] }
  expect check(shape, draft, made.level, made.steps) fails :unsound_step
}

test "a step that's true, but that no sentence could say, is refused" {
  made = make(shape, 1)
  subject = Item { category: 1, index: 0 }
  (other, place) = (Item { category: 1, index: 1 }, made.answer.place(subject))
  placed =
    made.steps.find_where(step => is_placed(made.answer, [step], subject)) else panic("never")
  finding = each(
    Finding { subject, others: [], is_tick: false },
    Finding { subject, others: [place_item(place), place_item(place)], is_tick: true },
    Finding { subject, others: [other, place_item((place + 1) % 4)], is_tick: false },
  )
  extra = Step { clue: none, grounds: [Ground { finding, steps: [placed] }], finding }
  expect check(shape, made.draft(), made.level, made.steps + [extra]) fails :unsayable_step
}

// The shape of examples/club.txt.
const club_shape = Shape { runners: 5, categories: 4 }

test "a key that goes beyond the level is refused" {
  (seed, level) = each((6, Level.easy), (18, Level.easy), (1, Level.easy), (1, Level.medium))
  made = make(club_shape, u64(seed))
  expect check(
    club_shape,
    made.draft(),
    level,
    key.with_all_moves(made.shape, made.clues),
  ) fails :key_above_level
}

test "a level is refused if an easier one solves the puzzle" {
  (seed, level) = each((6, Level.medium), (6, Level.hard), (18, Level.hard))
  made = make(club_shape, u64(seed))
  expect check(club_shape, made.draft(), level, made.steps) fails :level_too_high
}

test "a puzzle has the level that the model gives its clues" (seed: u64) {
  made = make(Shape { runners: each(2, 4), categories: each(2, 4) }, seed)
  expect made.level.name == model.level_name(made.shape, made.clues)
}

test "the club's puzzle 6 gets a new key, but an easy key that kept to its level stays" {
  (seed, stays) = each((6, false), (3, true), (28, true), (45, true))
  made = make(club_shape, u64(seed))
  expect made.level == :easy and (made.steps == key.with_all_moves(made.shape, made.clues)) == stays
}

test "a key only changes if it's easy, and found a pair of entries from other steps" (seed: u64) {
  made = make(Shape { runners: each(2, 3, 5), categories: each(3, 4) }, seed)
  by_all_moves = key.with_all_moves(made.shape, made.clues)
  strays = by_all_moves.any(step => {
    step.grounds.size > 0
      and step.finding.subject.category > 0
      and step.finding.others[0].category > 0
  })

  expect (made.steps != by_all_moves) == (made.level == :easy and strays)
}
