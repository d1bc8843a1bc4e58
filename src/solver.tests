import ./maker
import ./model { AnyClue, all_tables, ann, blue, bob, cara, clue, fitting, green, lead, red, small }

test "a chain of clues gives the whole table" {
  clues = [
    clue(ann, :somewhere_ahead, bob),
    clue(bob, :somewhere_ahead, cara),
    clue(red, :immediately_ahead, blue),
    clue(ann, :different, red),
  ]
  expect solve(small, clues).table() == Table { places: [[0, 1, 2], [0, 1, 2], [1, 2, 0]] }
  expect not solve(small, clues[..3]).is_finished()
}

test "immediately ahead fixes a place that somewhere ahead leaves open" {
  last = clue(bob, :same, place_item(2))
  expect solve(small, [last, clue(ann, :immediately_ahead, bob)]).grid.ticked(ann, places_category)
    == place_item(1)
  expect solve(small, [last, clue(ann, :somewhere_ahead, bob)]).grid.ticked(ann, places_category)
    is none
}

test "a tick carries marks across" {
  solver = solve(small, [clue(ann, :same, red), clue(red, :different, place_item(0))])
  expect solver.deductions.last()?.reason == :carried(red)
  expect solver.grid.box(ann, place_item(0)) == :cross
}

test "two items with no place in common are different runners" {
  shape = Shape { runners: 4, categories: 3 }
  solver = solve(shape, [
    clue(ann, :somewhere_ahead, bob),
    clue(bob, :somewhere_ahead, cara),
    clue(red, :somewhere_ahead, blue),
    clue(blue, :somewhere_ahead, green),
  ])
  mark = Mark { subject: ann, other: green, is_tick: false }
  expect solver.deductions.has(Deduction { mark, reason: :nothing_shared(places_category) })
}

test "every mark is true of every table that fits the clues" (told: List<AnyClue>) {
  // Random clues seldom finish a grid without a head start.
  start: List<Clue> = [
    clue(ann, :somewhere_ahead, bob),
    clue(bob, :somewhere_ahead, cara),
    clue(red, :immediately_ahead, blue),
  ]
  clues = start[..each(0, 3)] + told.map(any_clue => any_clue.clue())
  tables = fitting(all_tables(small), clues)
  var solver = Solver.new(Grid.new(small))
  solver.run(clues) catch _ {
    expect tables.is_empty()
    return
  }

  for deduction in solver.deductions {
    mark = deduction.mark
    expect tables.all(table => (lead(table, mark.subject, mark.other) == 0) == mark.is_tick)
  }

  if solver.table() is some(table) { expect tables == [table] }
}

test "a place takes on the marks of the runner who finished there" {
  solver = solve(small, [clue(ann, :same, place_item(0)), clue(ann, :different, red)])
  mark = Mark { subject: place_item(0), other: red, is_tick: false }
  expect solver.deductions.has(Deduction { mark, reason: :carried(ann) })
}

test "a row's last box is ticked before the next clue is read" {
  clues = [
    clue(ann, :different, place_item(0)),
    clue(bob, :different, place_item(2)),
    clue(ann, :somewhere_ahead, cara),
    clue(red, :somewhere_ahead, blue),
  ]
  deductions = solve(small, clues).deductions
  ticked = deductions.find_where(each => each.reason == :only_one_left) else panic("never")
  expect deductions[ticked + 1].reason == :placed(3)
}

test "a false clue about two places is a contradiction" {
  var solver = Solver.new(Grid.new(small))
  expect solver.run([clue(place_item(1), :immediately_ahead, place_item(0))]) fails Contradiction {}
}

test "an easy reader rules out places with a clue of any kind, but copies no marks" {
  clues = [clue(ann, :same, place_item(0)), clue(ann, :different, red), clue(bob, :same, blue)]
  expect solve(small, clues, :easy).grid.ticked(green, places_category) == place_item(0)

  placed = [clue(ann, :same, place_item(0)), clue(red, :same, place_item(0))]
  expect solve(small, placed, :easy).grid.box(ann, red) == :blank
  expect solve(small, placed, :medium).grid.box(ann, red) == :tick
}

test "in the club example, puzzle 1 is hard, 6 is easy and 18 is medium" {
  shape = Shape { runners: 5, categories: 4 }
  (seed, level) = each((1, Level.hard), (6, Level.easy), (18, Level.medium))
  expect level_of(shape, maker.draft(shape, u64(seed)).clues) == level
}

test "each level marks just what the model's moves do, whatever order the clues are in" {
  (runners, categories) = each((2, 2), (2, 4), (3, 3), (3, 5), (4, 4), (5, 4), (6, 3))
  shape = Shape { runners, categories }
  for seed in 0..20 {
    clues = maker.draft(shape, u64(seed)).clues
    expect level_of(shape, clues).name == model.level_name(shape, clues)
    for (level, last_move) in [(Level.easy, 3), (Level.medium, 4), (Level.hard, 5)] {
      marked = model.marked_by(shape, clues, last_move)
      grid = solve(shape, clues, level).grid
      expect solve(shape, clues.reversed(), level).grid == grid
      for item in shape.entries() {
        for other in shape.items_in(places_category) + shape.entries() {
          box = grid.box(item, other)
          expect marked.get((item, other)) == if box == :blank { none } else { box == :tick }
        }
      }
    }
  }
}
