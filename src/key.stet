// Turns the solver's deductions into the steps of a key. It finds what each deduction rests on,
// leaves out those that lead nowhere, and joins neighbors that one sentence can cover.
import ./grid { Mark }
import ./race { Clue, Item, Shape, place_item, places_category }
import ./solver { Deduction }
import ./steps { Finding, Ground, Step }

// A mark that a deduction relies on, and the position of the deduction that showed it.
data Support { mark: Mark, source: Size }

// The deductions, indexed by the boxes that they marked.
type History {
  shape: Shape,
  clues: [Clue],
  deductions: [Deduction],
  ticks: Map<(Item, Size), Support> = Map(),  // by item and category
  crosses: Map<(Item, Item), Size> = Map(),
}

// The deductions have to give every entry a place.
pub fn explain(shape: Shape, clues: [Clue], deductions: [Deduction]) -> List<Step> {
  history = History.new(shape, clues, deductions)
  var steps = List<Step>(), step_of = Map<Size, Size>(), previous: Deduction? = none
  for at in history.needed() {
    deduction = deductions[at]
    mark = deduction.mark
    if previous is some(before) and can_join(before, deduction) {
      steps[steps.size - 1].finding.others.push(mark.other)
    } else {
      steps.push(Step { clue: clue_of(deduction), grounds: [], finding: finding_of(mark) })
    }

    last = steps.size - 1
    for support in history.supports(at) {
      add_ground(edit steps[last].grounds, support.mark, step_of[support.source])
    }

    step_of[at] = last
    previous = deduction
  }

  steps
}

pub fn finding_of(mark: Mark) -> Finding {
  Finding { subject: mark.subject, others: [mark.other], is_tick: mark.is_tick }
}

fn clue_of(deduction: Deduction) -> Size? {
  match deduction.reason {
    :stated(clue) | :placed(clue) => clue
    :only_one_left | :carried(_) | :nothing_shared(_) => none
  }
}

// Crosses in one row for one reason make one step.
fn can_join(before: Deduction, after: Deduction) -> Bool {
  before.reason == after.reason
    and before.reason is :placed(_) | :carried(_)
    and not before.mark.is_tick
    and is_in_row(after.mark, finding_of(before.mark))
}

fn is_in_row(mark: Mark, finding: Finding) -> Bool {
  mark.subject == finding.subject
    and mark.other.category == finding.others[0].category
    and mark.is_tick == finding.is_tick
}

fn add_ground(edit grounds: List<Ground>, mark: Mark, step: Size) {
  if edit grounds.first_where(each => is_in_row(mark, each.finding)) is some(ground) {
    _ = ground.finding.others.push_unique(mark.other)
    _ = ground.steps.push_unique(step)
    ground.steps.sort()
  } else {
    grounds.push(Ground { finding: finding_of(mark), steps: [step] })
  }
}

fn History.new(shape: Shape, clues: [Clue], deductions: [Deduction]) -> History {
  var history = History { shape, clues, deductions }
  for source, deduction in deductions {
    made = deduction.mark
    for mark in [made, Mark { ..made, subject: made.other, other: made.subject }] {
      if mark.is_tick {
        history.ticks[(mark.subject, mark.other.category)] = Support { mark, source }
      } else {
        history.crosses[(mark.subject, mark.other)] = source
      }
    }
  }

  history
}

// The positions of the deductions that place an entry, and of all that those rest on, in order.
fn History.needed(self) -> List<Size> {
  var needed = Set<Size>()
  for item in @shape.entries() { needed.add(@ticks[(item, places_category)].source) }
  for at in reverse 0..@deductions.size {
    if needed.has(at) { needed.extend(@supports(at).map(support => support.source)) }
  }

  needed.keys().sorted()
}

fn History.tick_before(self, at: Size, item: Item, category: Size) -> Support? {
  tick = try @ticks.get((item, category))
  if tick.source < at { tick } else { none }
}

// What showed, before deduction `at`, that two items are different runners. Ticks come first, since
// the key needs most of them anyway.
fn History.cross_before(self, at: Size, item: Item, other: Item) -> Support? {
  if @tick_before(at, item, other.category) is some(tick) {
    return if tick.mark.other == other { none } else { tick }
  }

  source = @tick_before(at, other, item.category)?.source else try @crosses.get((item, other))
  if source >= at { return none }
  Support { mark: Mark { subject: item, other, is_tick: false }, source }
}

// What showed that the clue's other item had no place that would go with this one of the subject's.
fn History.no_room_before(
  self,
  at: Size,
  clue: Clue,
  subject: Item,
  place: Size,
) -> List<Support>? {
  var supports = List<Support>()
  for other in 0..@shape.runners {
    if clue.lets(subject, place, other) {
      supports.push(try @cross_before(at, clue.partner(subject), place_item(other)))
    }
  }

  supports
}

fn History.supports(self, at: Size) -> List<Support> {
  @find_supports(at) else panic("the solver only uses marks that it has made")
}

fn History.find_supports(self, at: Size) -> List<Support>? {
  Mark { subject, other, is_tick } = @deductions[at].mark
  rest_of_row = @shape.items_in(other.category).filter(item => item != other)
  var supports = List<Support>()
  match @deductions[at].reason {
    :stated(_) => {}
    :placed(clue) if is_tick => for place in rest_of_row {
      no_room = @no_room_before(at, @clues[clue], subject, place.index)
      supports.append(no_room else [try @cross_before(at, subject, place)])
    }
    :placed(clue) => supports = try @no_room_before(at, @clues[clue], subject, other.index)
    :only_one_left => for item in rest_of_row {
      supports.push(try @cross_before(at, subject, item))
    }
    :carried(via) => {
      supports.push(try @tick_before(at, subject, via.category))
      supports.push(try (@tick_before(at, via, other.category) else @cross_before(at, via, other)))
    }
    :nothing_shared(category) => for item in @shape.items_in(category) {
      supports.push(try (@cross_before(at, subject, item) else @cross_before(at, other, item)))
    }
  }

  supports
}
