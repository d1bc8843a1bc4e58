import ./maker
import ./model { ann, blue, bob, cara, clue, green, red, small }
import ./steps { Ground, cross, tick }

const first = place_item(0)
const second = place_item(1)
const third = place_item(2)

// The easiest level at which a step that cites these facts can have this finding.
fn level_for(clues: [Clue], facts: [Finding], finding: Finding) -> Level? {
  marks = Marks.of(small, facts)
  level = try Level.all.first_where(
    each => Reader { level: each, shape: small, clues }.can_find(marks, finding)
  )
  level
}

test "marking a clue's own pair is easy" {
  expect level_for([clue(ann, :same, red)], [], tick(red, ann)) == :easy
  expect level_for([clue(ann, :next_to, red)], [], cross(ann, [red])) == :easy
  expect level_for([clue(ann, :next_to, red)], [], tick(ann, red)) is none
  expect level_for([clue(ann, :same, red)], [], cross(ann, [red])) is none
}

test "settling a row or a column is easy" {
  expect level_for([], [cross(ann, [red, blue])], tick(ann, green)) == :easy
  expect level_for([], [cross(red, [ann, bob])], tick(cara, red)) == :easy
  expect level_for([], [tick(ann, red)], cross(red, [bob, cara])) == :easy
  expect level_for([], [cross(ann, [red])], tick(ann, green)) is none
}

test "ruling out a place is easy with a clue, and medium with a mark that no clue gives" {
  facts = [tick(red, third), cross(ann, [red])]
  expect level_for([clue(ann, :different, red)], facts, cross(ann, [third])) == :easy
  expect level_for([], facts, cross(ann, [third])) == :medium

  linked = [tick(red, third), tick(ann, red)]
  expect level_for([clue(ann, :same, red)], linked, tick(ann, third)) == :easy
  expect level_for([clue(ann, :same, red)], linked, tick(third, ann)) == :easy
  expect level_for([], linked, tick(ann, third)) == :medium
}

test "a clue about order only rules out the places that it leaves no room for" {
  facts = [tick(bob, third)]
  expect level_for([clue(ann, :immediately_ahead, bob)], facts, tick(ann, second)) == :easy
  expect level_for([clue(ann, :somewhere_ahead, bob)], facts, cross(ann, [first])) is none
}

test "copying a place's marks to its runner is medium" {
  expect level_for([], [tick(ann, second), cross(red, [second])], cross(ann, [red])) == :medium
}

test "finding that nothing is open to both is hard" {
  expect level_for([], [cross(ann, [first]), cross(red, [second, third])], cross(ann, [red]))
    == :hard
  expect level_for([], [cross(ann, [red]), cross(first, [blue, green])], cross(ann, [first]))
    == :hard
}

test "a step only has the marks of the earlier steps that it cites" {
  reader = Reader {
    level: :easy,
    shape: small,
    clues: [clue(ann, :same, first), clue(ann, :different, red)],
  }

  placed = Step { clue: 0, grounds: [], finding: tick(ann, first) }
  next = Step {
    clue: 1,
    grounds: [Ground { finding: placed.finding, steps: [0] }],
    finding: cross(red, [first]),
  }

  expect reader.can_follow([placed, next])
  expect not reader.can_follow([next, placed])
  expect not reader.can_follow([placed, Step { ..next, grounds: [] }])
}

test "a reader is stuck just where the model's moves run out short of the end" {
  shape = Shape { runners: 4, categories: 4 }
  for seed in 0..30 {
    clues = maker.draft(shape, u64(seed)).clues
    needed = Level.from_name(model.level_name(shape, clues)) else panic("it's a level")
    for level in Level.all {
      reader = Reader { level, shape, clues }
      for last_move in 3..=5 {
        marked = model.marked_by(shape, clues, last_move)
        findings =
          marked.map((pair, is_tick) => Finding { subject: pair.0, others: [pair.1], is_tick })
        has_run_out = marked.size >= model.marked_by(shape, clues, level.last_move).size
        expect reader.is_stuck_at(findings) == (has_run_out and last_move < needed.last_move)
      }

      expect not reader.is_stuck_at([])
    }
  }
}
