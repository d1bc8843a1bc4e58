import ./model { AnyClue, AnyItem, all_tables, ann, blue, bob, cara, clue, green, lead, red, small }

pub fn tick(subject: Item, other: Item) -> Finding {
  Finding { subject, others: [other], is_tick: true }
}

pub fn cross(subject: Item, others: [Item]) -> Finding {
  Finding { subject, others, is_tick: false }
}

fn from_clue(finding: Finding) -> Step { Step { clue: 0, grounds: [], finding } }

// True if the finding follows from earlier steps that found these facts.
fn follows_from(clues: [Clue], facts: [Finding], finding: Finding) -> Bool {
  grounds = List.filled_by(facts.size, at => Ground { finding: facts[at], steps: [at] })
  step = Step { clue: if clues.is_empty() { none } else { 0 }, grounds, finding }
  step.follows(small, clues, facts.map(fact => from_clue(fact)))
}

test "each rule of the grid is accepted" {
  expect follows_from([clue(ann, :same, red)], [], tick(red, ann))
  expect follows_from([clue(ann, :next_to, red)], [], cross(ann, [red]))
  expect follows_from([clue(ann, :somewhere_ahead, bob)], [], cross(ann, [place_item(2)]))
  expect follows_from([], [cross(ann, [red, blue])], tick(ann, green))
  expect follows_from([], [tick(ann, red), tick(red, place_item(1))], tick(ann, place_item(1)))
  expect follows_from([], [tick(ann, red), cross(red, [place_item(1)])], cross(ann, [
    place_item(1),
  ]))
}

test "somewhere ahead doesn't pass for immediately ahead" {
  facts = [tick(bob, place_item(2))]
  expect follows_from([clue(ann, :immediately_ahead, bob)], facts, tick(ann, place_item(1)))
  expect not follows_from([clue(ann, :somewhere_ahead, bob)], facts, tick(ann, place_item(1)))
}

test "a step can't use what it doesn't cite, or cite what isn't before it" {
  clues = [clue(ann, :same, red)]
  earlier = [from_clue(tick(ann, red))]
  ground = Ground { finding: cross(cara, [red]), steps: [0] }
  step = Step { clue: none, grounds: [ground], finding: ground.finding }
  expect step.follows(small, clues, earlier)
  expect not step.follows(small, clues, [])
  expect not Step { ..step, grounds: [] }.follows(small, clues, earlier)
  expect not Step { ..step, grounds: [Ground { ..ground, steps: [] }] }.follows(
    small, clues, earlier,
  )
  expect not Step { ..earlier[0], clue: 1 }.follows(small, clues, [])
}

data AnyMark { subject: AnyItem, other: AnyItem, is_tick: Bool }

fn AnyMark.finding(self) -> Finding {
  Finding { subject: @subject.item(), others: [@other.item()], is_tick: @is_tick }
}

fn AnyMark.holds(self, table: Table) -> Bool {
  (lead(table, @subject.item(), @other.item()) == 0) == @is_tick
}

test "what's accepted is true of every table that fits what's cited" (
  told: AnyClue,
  facts: List<AnyMark>,
  mark: AnyMark,
) {
  if not follows_from([told.clue()], facts.map(fact => fact.finding()), mark.finding()) { return }
  for table in model.fitting(all_tables(small), [told.clue()]) {
    if facts.all(fact => fact.holds(table)) { expect mark.holds(table) }
  }
}
