import ./maker
import ./model { ann, bob, cara, clue }

// The key that the solver gives if it may use all five moves, as it did before there were levels.
pub fn with_all_moves(shape: Shape, clues: [Clue]) -> List<Step> {
  explain(shape, clues, solver.solve(shape, clues).deductions)
}

test "a step cites its clue and the steps that it needs" {
  clues = [clue(ann, :same, place_item(0)), clue(ann, :immediately_ahead, bob)]
  placed: List<Finding> = [(ann, 0), (bob, 1), (cara, 2)].map(((subject, place)) => {
    Finding { subject, others: [place_item(place)], is_tick: true }
  })

  crossed = Finding { subject: place_item(2), others: [ann, bob], is_tick: false }
  last = Finding { subject: place_item(2), others: [cara], is_tick: true }
  expect with_all_moves(Shape { runners: 3, categories: 2 }, clues) == [
    Step { clue: 0, grounds: [], finding: placed[0] },
    Step { clue: 1, grounds: [Ground { finding: placed[0], steps: [0] }], finding: placed[1] },
    Step { clue: none, grounds: [Ground { finding: crossed, steps: [0, 1] }], finding: last },
  ]
}

test "every step follows, every clue is used, and no step leads nowhere" {
  (runners, categories) = each((2, 2), (2, 5), (3, 4), (4, 4), (5, 4), (6, 3))
  shape = Shape { runners, categories }
  for seed in 0..20 {
    clues = maker.draft(shape, u64(seed)).clues
    steps = with_all_moves(shape, clues)
    for at, step in steps {
      expect step.follows(shape, clues, steps[..at])

      found = step.finding
      is_placing = found.is_tick and (found.subject.is_place() or found.others[0].is_place())
      expect is_placing or steps.any(later => later.grounds.any(ground => ground.steps.has(at)))
    }

    for number in 0..clues.size { expect steps.any(step => step.clue == number) }
  }
}
