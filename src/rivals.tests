import ./model { AnyClue, all_tables, fitting, small }

test "it finds a second table just when there is one" (told: List<AnyClue>, pick: u8) {
  tables = all_tables(small)
  answer = tables[Int(pick) % tables.size]
  clues = told.map(each => each.clue()).filter(clue => model.is_true(clue, answer))
  rivals = fitting(tables, clues).filter(table => table != answer)
  match find_rival(small, clues, answer, 1000) {
    some(rival) => { expect rivals.has(rival) }
    none => { expect rivals.is_empty() }
  }
}

test "it gives up when it runs out of guesses" {
  expect find_rival(small, [], all_tables(small)[0], 1) is none
}
