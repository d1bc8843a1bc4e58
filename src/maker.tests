import ./model { all_tables, fitting }

test "one table fits the clues, and more do without any one of them" {
  (runners, categories) = each((2, 2), (2, 4), (3, 2), (3, 4), (4, 3), (6, 2))
  shape = Shape { runners, categories }
  tables = all_tables(shape)
  for seed in 0..25 {
    made = draft(shape, u64(seed))
    expect fitting(tables, made.clues) == [made.answer]
    for at, rival in made.rivals {
      others = fitting(tables, made.clues[..at] + made.clues[at + 1..])
      expect others.has(rival) and rival != made.answer
    }

    expect made.rivals.size == made.clues.size
    expect solver.solve(shape, made.clues).table() == made.answer
  }
}

test "a clue that only the solver needs gets no rival" {
  // Whoever is next to two others comes second of three, but no rule of the solver's sees that.
  (ann, bob, cara) = (model.ann, model.bob, model.cara)
  clues = [
    model.clue(bob, :same, race.place_item(1)),
    model.clue(ann, :next_to, bob),
    model.clue(cara, :next_to, bob),
    model.clue(ann, :somewhere_ahead, cara),
  ]
  shape = Shape { runners: 3, categories: 2 }
  answer = Table { places: [[0, 1, 2], [0, 1, 2]] }
  expect not solver.solve(shape, clues[1..]).is_finished()

  candidates = clues.map(clue => Candidate { clue })
  var maker = Maker { shape, answer, rng: random.new(0), candidates }
  expect maker.find_rivals() == 0
}

test "a seed always gives the same puzzle, and another seed gives another" {
  shape = Shape { runners: 5, categories: 4 }
  expect draft(shape, 7) == draft(shape, 7)
  expect draft(shape, 7).answer != draft(shape, 8).answer
}

test "each kind of clue has a fair share, and few give a pair away" {
  var clues = List<Clue>()
  for seed in 0..20 {
    clues.append(draft(Shape { runners: 5, categories: 4 }, u64(seed)).clues)
  }

  for relation in Relation.all {
    count = clues.count(clue => clue.relation == relation)
    expect if relation == :same { 0 < count * 8 < clues.size } else { count * 7 > clues.size }
  }
}
