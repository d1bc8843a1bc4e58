import ./steps { Finding, Ground }

const shape = Shape { runners: 4, categories: 3 }

fn Puzzle.draft(self) -> Draft { Draft { answer: @answer, clues: @clues, rivals: @rivals } }

test "the maker's puzzles pass the check" (seed: u64) {
  size = Shape { runners: each(2, 3, 5), categories: each(2, 4) }
  expect make(size, seed).shape == size
}

test "an answer that breaks a clue is refused" {
  made = make(shape, 1)
  expect check(
    shape,
    Draft { ..made.draft(), answer: made.rivals[0] },
    made.steps,
  ) fails :wrong_answer
}

test "a clue that's given twice is refused, whatever its rival" {
  made = make(shape, 1)
  clues = made.clues + [made.clues[0]]
  rivals = made.rivals + [each(made.rivals[0], made.answer)]
  expect check(shape, Draft { answer: made.answer, clues, rivals }, made.steps) fails :unneeded_clue
}

test "a key that's out of order or stops early is refused" {
  made = make(shape, 1)
  expect check(shape, made.draft(), made.steps.reversed()) fails :unsound_step
  expect check(shape, made.draft(), made.steps[..made.steps.size - 1]) fails :unfinished_key
}

test "clues that leave two tables are refused" {
  made = make(shape, 1)
  last = made.clues.size - 1
  draft = Draft { answer: made.answer, clues: made.clues[..last], rivals: made.rivals[..last] }
  expect check(shape, draft, made.steps) fails :unsound_step
}

test "a step that's true, but that no sentence could say, is refused" {
  made = make(shape, 1)
  subject = Item { category: 1, index: 0 }
  (other, place) = (Item { category: 1, index: 1 }, made.answer.place(subject))
  placed =
    made.steps.find_where(step => is_placed(made.answer, [step], subject)) else panic("never")
  finding = each(
    Finding { subject, others: [], is_tick: false },
    Finding { subject, others: [place_item(place), place_item(place)], is_tick: true },
    Finding { subject, others: [other, place_item((place + 1) % 4)], is_tick: false },
  )
  extra = Step { clue: none, grounds: [Ground { finding, steps: [placed] }], finding }
  expect check(shape, made.draft(), made.steps + [extra]) fails :unsayable_step
}
