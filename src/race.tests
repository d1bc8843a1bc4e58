import ./model { AnyClue, all_tables, ann, bob, cara, clue, is_true, small }

test "somewhere ahead is any lead, and immediately ahead is a lead of one" {
  table = Table { places: [[0, 1, 2], [0, 1, 2], [2, 1, 0]] }
  expect table.fits(clue(ann, :somewhere_ahead, bob))
  expect table.fits(clue(ann, :somewhere_ahead, cara))
  expect table.fits(clue(ann, :immediately_ahead, bob))
  expect not table.fits(clue(ann, :immediately_ahead, cara))
  expect not table.fits(clue(bob, :immediately_ahead, ann))
  expect table.fits(clue(bob, :next_to, ann))
}

test "a clue means what the model says" (told: AnyClue) {
  for table in all_tables(small) {
    expect table.fits(told.clue()) == is_true(told.clue(), table)
  }
}

test "every order of finishing is allowed" {
  tables = all_tables(small)
  expect tables.size == 36
  expect tables.all(table => small.allows(table))
}

test "a tie, a place too many, a missing item and misnumbered places aren't allowed" {
  expect not small.allows(Table { places: [[0, 1, 2], [0, 0, 2], [0, 1, 2]] })
  expect not small.allows(Table { places: [[0, 1, 2], [0, 1, 3], [0, 1, 2]] })
  expect not small.allows(Table { places: [[0, 1, 2], [0, 1], [0, 1, 2]] })
  expect not small.allows(Table { places: [[0, 1, 2], [0, 1, 2]] })
  expect not small.allows(Table { places: [[1, 0, 2], [0, 1, 2], [0, 1, 2]] })
}
