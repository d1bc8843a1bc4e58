// The steps of a key, and the check that each follows from what it cites. The check shares nothing
// with the solver, and never sees the answer.
import ./race { Clue, Item, Shape, Table, place_item }

// Ticks or crosses in the boxes where `subject` meets each of `others`.
pub data Finding { subject: Item, others: List<Item>, is_tick: Bool }

// Something that a step relies on, and the positions of the earlier steps that showed it.
pub data Ground { finding: Finding, steps: List<Size> }

// `clue` is the position of the clue that the step uses, if it uses one.
pub data Step { clue: Size?, grounds: List<Ground>, finding: Finding }

pub spec fn place_in(table: Table, item: Item) -> Int {
  places = table.places.get(item.category) else return -1
  places.get(item.index) else -1
}

pub spec fn one_runner(table: Table, item: Item, other: Item) -> Bool {
  place_in(table, item) == place_in(table, other)
}

pub spec fn is_true_of(table: Table, finding: Finding) -> Bool {
  every other in finding.others { one_runner(table, finding.subject, other) == finding.is_tick }
}

// The table is a possible result, of which these facts are true.
spec fn agrees(shape: Shape, table: Table, facts: [Finding]) -> Bool {
  shape.allows(table) and every fact in facts { is_true_of(table, fact) }
}

spec fn obeys(table: Table, clue: Clue?) -> Bool {
  if clue is some(cited) { table.fits(cited) } else { true }
}

// The step cites only a real clue and earlier steps. Each of its grounds is true wherever the steps
// that it cites are, and its finding is true wherever its clue and its grounds are.
pub spec fn is_sound(shape: Shape, clues: [Clue], earlier: [Step], step: Step) -> Bool {
  (if step.clue is some(at) { at < clues.size and shape.has_items_of(clues[at]) } else { true })
    and (every ground in step.grounds { is_supported(shape, earlier, ground) })
    and every table: Table {
      not shape.allows(table)
        or (step.clue is some(at) and not table.fits(clues[at]))
        or (any ground in step.grounds { not is_true_of(table, ground.finding) })
        or is_true_of(table, step.finding)
    }
}

pub spec fn is_supported(shape: Shape, earlier: [Step], ground: Ground) -> Bool {
  (every at in ground.steps { at < earlier.size }) and every table: Table {
    not shape.allows(table)
      or (any at in ground.steps { not is_true_of(table, earlier[at].finding) })
      or is_true_of(table, ground.finding)
  }
}

pub fn Step.follows(self, shape: Shape, clues: [Clue], earlier: [Step]) -> Bool {
  claim if result { is_sound(shape, clues, earlier, self) }

  var clue: Clue? = none
  if @clue is some(at) {
    cited = clues.get(at) else return false
    if not shape.has_items_of(cited) { return false }
    clue = cited
  }

  @grounds.all(ground => ground.is_shown_by(shape, earlier))
    and can_find(shape, clue, @grounds.map(ground => ground.finding), @finding)
}

fn Ground.is_shown_by(self, shape: Shape, earlier: [Step]) -> Bool {
  claim if result { is_supported(shape, earlier, self) }

  if @steps.any(at => at >= earlier.size) { return false }
  is_marked(shape, @steps.map(at => earlier[at].finding), @finding)
}

fn Finding.is_within(self, shape: Shape) -> Bool {
  shape.has(@subject) and @others.all(other => shape.has(other))
}

// True if it's one tick, or some crosses in one row of one block, which is all that a sentence can
// say.
pub fn Finding.is_sayable(self, shape: Shape) -> Bool {
  @is_within(shape)
    and (if @is_tick { @others.size == 1 } else { @others.size >= 1 })
    and @others.all(other => other.category == @others[0].category)
}

pub fn Step.is_sayable(self, shape: Shape) -> Bool {
  @finding.is_sayable(shape) and @grounds.all(ground => ground.finding.is_sayable(shape))
}

// True if a reader who had marked the facts would see the finding on the grid, with no reasoning.
fn is_marked(shape: Shape, facts: [Finding], finding: Finding) -> Bool {
  claim every table: Table {
    if result and agrees(shape, table, facts) { is_true_of(table, finding) }
  }

  if not finding.is_within(shape) { return false }
  if finding.is_tick {
    finding.others.all(other => is_stated(facts, finding.subject, other, true))
  } else {
    finding.others.all(other => is_crossed(shape, facts, finding.subject, other))
  }
}

// True if one rule gets from the clue and the facts to each of the finding's marks.
fn can_find(shape: Shape, clue: Clue?, facts: [Finding], finding: Finding) -> Bool {
  require if clue is some(cited) { shape.has_items_of(cited) }
  claim every table: Table {
    if result and agrees(shape, table, facts) and obeys(table, clue) { is_true_of(table, finding) }
  }

  if not finding.is_within(shape) { return false }
  if finding.is_tick {
    finding.others.all(other => can_tick(shape, clue, facts, finding.subject, other))
  } else {
    finding.others.all(other => can_cross(shape, clue, facts, finding.subject, other))
  }
}

fn is_stated(facts: [Finding], item: Item, other: Item, is_tick: Bool) -> Bool {
  claim every table: Table {
    if result and (every fact in facts { is_true_of(table, fact) }) {
      one_runner(table, item, other) == is_tick
    }
  }

  facts.any(fact => fact.is_tick == is_tick and fact.covers(item, other))
}

pub fn Finding.covers(self, item: Item, other: Item) -> Bool {
  (@subject == item and @others.has(other)) or (@subject == other and @others.has(item))
}

// True if the box has a cross, or there's a tick elsewhere in its row or its column.
fn is_crossed(shape: Shape, facts: [Finding], item: Item, other: Item) -> Bool {
  require shape.has(item) and shape.has(other)
  claim every table: Table {
    if result and agrees(shape, table, facts) { not one_runner(table, item, other) }
  }

  (item.category == other.category and item.index != other.index)
    or is_stated(facts, item, other, false)
    or is_ticked_elsewhere(shape, facts, item, other)
    or is_ticked_elsewhere(shape, facts, other, item)
}

fn is_ticked_elsewhere(shape: Shape, facts: [Finding], item: Item, other: Item) -> Bool {
  require shape.has(item) and shape.has(other)
  claim every table: Table {
    if result and agrees(shape, table, facts) { not one_runner(table, item, other) }
  }

  any index in 0..shape.runners {
    index != other.index and is_stated(facts, item, Item { ..other, index }, true)
  }
}

pub fn is_about(clue: Clue, item: Item, other: Item) -> Bool {
  (clue.first == item and clue.second == other) or (clue.first == other and clue.second == item)
}

fn can_cross(shape: Shape, clue: Clue?, facts: [Finding], item: Item, other: Item) -> Bool {
  require shape.has(item) and shape.has(other)
  require if clue is some(cited) { shape.has_items_of(cited) }
  claim every table: Table {
    if result and agrees(shape, table, facts) and obeys(table, clue) {
      not one_runner(table, item, other)
    }
  }

  if is_crossed(shape, facts, item, other) { return true }
  if clue is some(cited) {
    if cited.relation != :same and is_about(cited, item, other) { return true }
    if other.is_place() and leaves_no_room(shape, cited, facts, item, other.index) { return true }
  }

  any category in 0..shape.categories { share_nothing(shape, facts, item, other, category) }
}

// True if every place that the clue would leave for the item's partner is crossed out.
fn leaves_no_room(shape: Shape, clue: Clue, facts: [Finding], item: Item, place: Size) -> Bool {
  require shape.has_items_of(clue)
  claim every table: Table {
    if result and agrees(shape, table, facts) and table.fits(clue) {
      place_in(table, item) != place
    }
  }

  if item != clue.first and item != clue.second { return false }
  partner = clue.partner(item)
  for other in 0..shape.runners {
    invariant every table: Table {
      if agrees(shape, table, facts) and table.fits(clue) and place_in(table, item) == place {
        place_in(table, partner) >= other
      }
    }

    is_open = not is_crossed(shape, facts, partner, place_item(other))
    if is_open and clue.lets(item, place, other) { return false }
  }

  true
}

// True if everything in the category is crossed out for one or other of the two items.
fn share_nothing(shape: Shape, facts: [Finding], item: Item, other: Item, category: Size) -> Bool {
  require shape.has(item) and shape.has(other) and category < shape.categories
  claim every table: Table {
    if result and agrees(shape, table, facts) { not one_runner(table, item, other) }
  }

  proof has_a_match(shape, item, category)
  for index in 0..shape.runners {
    invariant every table: Table {
      if agrees(shape, table, facts) and one_runner(table, item, other) {
        match_in(table, item, category) >= index
      }
    }

    option = Item { category, index }
    if not is_crossed(shape, facts, item, option) and not is_crossed(shape, facts, other, option) {
      return false
    }
  }

  true
}

fn can_tick(shape: Shape, clue: Clue?, facts: [Finding], item: Item, other: Item) -> Bool {
  require shape.has(item) and shape.has(other)
  require if clue is some(cited) { shape.has_items_of(cited) }
  claim every table: Table {
    if result and agrees(shape, table, facts) and obeys(table, clue) {
      one_runner(table, item, other)
    }
  }

  if clue is some(cited) and cited.relation == :same and is_about(cited, item, other) {
    return true
  }

  if facts.any(fact => links(facts, item, fact.subject, other)) { return true }

  proof has_a_match(shape, item, other.category)
  for index in 0..shape.runners {
    invariant every table: Table {
      if agrees(shape, table, facts) and obeys(table, clue) and not one_runner(table, item, other) {
        match_in(table, item, other.category) >= index
      }
    }

    if index != other.index and not can_cross(shape, clue, facts, item, Item { ..other, index }) {
      return false
    }
  }

  true
}

fn links(facts: [Finding], item: Item, via: Item, other: Item) -> Bool {
  is_stated(facts, item, via, true) and is_stated(facts, via, other, true)
}

// The index of the item in that category that belongs to the same runner as `item`.
pub spec fn match_in(table: Table, item: Item, category: Size) -> Int {
  places = table.places.get(category) else return -1
  places.find_where(place => place == place_in(table, item)) else -1
}

// Whatever the result, an item's runner has some item of each category.
pub proof fn has_a_match(shape: Shape, item: Item, category: Size) {
  require shape.has(item) and category < shape.categories
  claim every table: Table {
    if shape.allows(table) {
      0 <= match_in(table, item, category) < shape.runners
        and table.places[category][match_in(table, item, category)] == place_in(table, item)
    }
  } by {
    prove table.place(item) < shape.runners
    prove table.places[category].has(table.place(item))
  }
}
