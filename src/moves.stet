// A reader's five moves, and the levels that they define. This is the check on a puzzle's level,
// so it shares no rule with the solver.
//
// 1. Mark what one clue says about its own pair.
// 2. Tick the last box left in a row or column of a block. Any tick crosses out the rest of both.
// 3. Use one clue, and the places left for one of its runners, to rule out places for the other.
// 4. Where two things are ticked together, copy the marks of one to the other.
// 5. Cross out a pair because nothing in some third category is open to both.
import ./grid { Mark }
import ./race { Clue, Item, Shape, place_item }
import ./steps { Finding, Step, is_about }

// A puzzle's level is the first whose moves can give every entry its place.
pub table Level | last_move: Int {
  easy          | 3
  medium        | 4
  hard          | 5
}

// What a reader has marked so far.
type Marks { made: Set<Mark> }

// A box is the same from either side.
fn mark_of(item: Item, other: Item, is_tick: Bool) -> Mark {
  if item.category < other.category {
    Mark { subject: item, other, is_tick }
  } else {
    Mark { subject: other, other: item, is_tick }
  }
}

fn Marks.has(self, item: Item, other: Item, is_tick: Bool) -> Bool {
  @made.has(mark_of(item, other, is_tick))
}

// A tick also crosses out the rest of its row and column.
fn Marks.add(edit self, shape: Shape, item: Item, other: Item, is_tick: Bool) {
  claim every full: Marks {
    if is_box(shape, item, other)
        and has_crosses_beside_ticks(shape, full)
        and is_within(old self, full)
        and full.has(item, other, is_tick) {
      is_within(self, full)
    }
  }

  _ = @made.add(mark_of(item, other, is_tick))
  if not is_tick { return }

  for index in 0..shape.runners {
    if index != other.index { _ = @made.add(mark_of(item, Item { ..other, index }, false)) }
    if index != item.index { _ = @made.add(mark_of(Item { ..item, index }, other, false)) }
  }
}

fn Marks.of(shape: Shape, findings: [Finding]) -> Marks {
  claim every full: Marks {
    if has_crosses_beside_ticks(shape, full)
        and (every found in findings { shows(shape, full, found) }) {
      is_within(result, full)
    }
  }

  var marks = Marks { made: Set() }
  for found in findings {
    for other in found.others { marks.add(shape, found.subject, other, found.is_tick) }
  }

  marks
}

// Someone who has the clues, and knows the moves of one level.
pub data Reader { level: Level, shape: Shape, clues: List<Clue> }

// True if the mark is there already, or one of the reader's moves makes it.
fn Reader.can_mark(self, marks: Marks, item: Item, other: Item, is_tick: Bool) -> Bool {
  marks.has(item, other, is_tick)
    or @has_move(marks, item, other, is_tick)
    or @has_move(marks, other, item, is_tick)
}

// The five moves in order, as seen from `item`.
fn Reader.has_move(self, marks: Marks, item: Item, other: Item, is_tick: Bool) -> Bool {
  @clues.any(clue => is_about(clue, item, other) and is_tick == (clue.relation == :same))
    or settles_row(@shape, marks, item, other, is_tick)
    or (not is_tick and @clues.any(clue => rules_out_place(@shape, marks, clue, item, other)))
    or (@level.last_move >= 4 and can_copy(@shape, marks, item, other, is_tick))
    or (@level.last_move >= 5 and not is_tick and share_nothing(@shape, marks, item, other))
}

fn settles_row(shape: Shape, marks: Marks, item: Item, other: Item, is_tick: Bool) -> Bool {
  if is_tick {
    every index in 0..shape.runners {
      index == other.index or marks.has(item, Item { ..other, index }, false)
    }
  } else {
    any index in 0..shape.runners {
      index != other.index and marks.has(item, Item { ..other, index }, true)
    }
  }
}

fn rules_out_place(shape: Shape, marks: Marks, clue: Clue, item: Item, place: Item) -> Bool {
  place.is_place()
    and (item == clue.first or item == clue.second)
    and every left in 0..shape.runners {
      not clue.lets(item, place.index, left)
        or marks.has(clue.partner(item), place_item(left), false)
    }
}

fn can_copy(shape: Shape, marks: Marks, item: Item, other: Item, is_tick: Bool) -> Bool {
  any category in 0..shape.categories {
    category != item.category and category != other.category and any index in 0..shape.runners {
      marks.has(item, Item { category, index }, true)
        and marks.has(Item { category, index }, other, is_tick)
    }
  }
}

fn share_nothing(shape: Shape, marks: Marks, item: Item, other: Item) -> Bool {
  any category in 0..shape.categories {
    category != item.category and category != other.category and every index in 0..shape.runners {
      marks.has(item, Item { category, index }, false)
        or marks.has(other, Item { category, index }, false)
    }
  }
}

// True if the reader's moves make each step's marks from those of the steps that it cites.
pub fn Reader.can_follow(self, key: [Step]) -> Bool {
  every at in 0..key.size {
    @can_find(Marks.of(@shape, cited_by(key[at], key[..at])), key[at].finding)
  }
}

fn cited_by(step: Step, earlier: [Step]) -> List<Finding> {
  step.grounds.flat_map(ground => ground.steps).filter_map(at => earlier.get(at)?.finding)
}

fn Reader.can_find(self, marks: Marks, found: Finding) -> Bool {
  found.others.all(other => @can_conclude(marks, found.subject, other, found.is_tick))
}

// A step that crosses out all but one box of a row or a column may go straight on to tick it.
fn Reader.can_conclude(self, marks: Marks, item: Item, other: Item, is_tick: Bool) -> Bool {
  if not is_box(@shape, item, other) { return false }
  @can_mark(marks, item, other, is_tick)
    or (is_tick and (@can_cross_rest(marks, item, other) or @can_cross_rest(marks, other, item)))
}

fn Reader.can_cross_rest(self, marks: Marks, item: Item, other: Item) -> Bool {
  every index in 0..@shape.runners {
    index == other.index or @can_mark(marks, item, Item { ..other, index }, false)
  }
}

fn is_box(shape: Shape, item: Item, other: Item) -> Bool {
  shape.has(item) and shape.has(other) and item.category != other.category
}

// True if these findings leave some entry with no place, and the reader has no move that adds to
// them.
pub fn Reader.is_stuck_at(self, findings: [Finding]) -> Bool {
  // Then no key that the reader can follow places every entry, whatever order it takes things in.
  claim every key: List<Step> {
    if result and @can_follow(key) { not ticks_all_places(@shape, key) }
  }

  marks = Marks.of(@shape, findings)
  if not @has_no_move(marks) or has_all_places(@shape, marks) { return false }

  prove every key: List<Step> {
    if @can_follow(key) { not ticks_all_places(@shape, key) }
  } by {
    places_stay_within(self, marks, key)
  }

  true
}

fn Reader.has_no_move(self, marks: Marks) -> Bool {
  every category in 0..@shape.categories {
    every index in 0..@shape.runners { @has_no_move_for(marks, Item { category, index }) }
  }
}

fn Reader.has_no_move_for(self, marks: Marks, item: Item) -> Bool {
  every category in 0..@shape.categories {
    category == item.category or every index in 0..@shape.runners {
      not @has_new_move(marks, item, Item { category, index }, true)
        and not @has_new_move(marks, item, Item { category, index }, false)
    }
  }
}

fn Reader.has_new_move(self, marks: Marks, item: Item, other: Item, is_tick: Bool) -> Bool {
  not marks.has(item, other, is_tick) and @has_move(marks, item, other, is_tick)
}

fn has_all_places(shape: Shape, marks: Marks) -> Bool {
  every category in 1..shape.categories {
    every index in 0..shape.runners { has_a_place(shape, marks, Item { category, index }) }
  }
}

fn has_a_place(shape: Shape, marks: Marks, item: Item) -> Bool {
  any place in 0..shape.runners { marks.has(item, place_item(place), true) }
}

// True if, for each entry, some step ticks a place.
pub spec fn ticks_all_places(shape: Shape, key: [Step]) -> Bool {
  every category in 1..shape.categories {
    every index in 0..shape.runners { ticks_a_place(shape, key, Item { category, index }) }
  }
}

pub spec fn ticks_a_place(shape: Shape, key: [Step], item: Item) -> Bool {
  any place in 0..shape.runners {
    any step in key {
      step.finding.is_tick and step.finding.covers(item, place_item(place))
    }
  }
}

spec fn is_within(marks: Marks, full: Marks) -> Bool {
  every mark: Mark { not marks.made.has(mark) or full.made.has(mark) }
}

spec fn shows(shape: Shape, marks: Marks, found: Finding) -> Bool {
  every other in found.others {
    is_box(shape, found.subject, other) and marks.has(found.subject, other, found.is_tick)
  }
}

spec fn has_crosses_beside_ticks(shape: Shape, marks: Marks) -> Bool {
  every item: Item, other: Item, index: Size {
    if is_box(shape, item, other) and marks.has(item, other, true) and index < shape.runners {
      (index == other.index or marks.has(item, Item { ..other, index }, false))
        and (index == item.index or marks.has(Item { ..item, index }, other, false))
    }
  }
}

// No move adds to `full`, so none gets outside it from a part of it.
proof fn move_stays_within(
  reader: Reader,
  full: Marks,
  marks: Marks,
  item: Item,
  other: Item,
  is_tick: Bool,
) {
  require reader.has_no_move(full) and is_within(marks, full) and is_box(reader.shape, item, other)
  claim if reader.has_move(marks, item, other, is_tick) { full.has(item, other, is_tick) }

  prove reader.has_no_move_for(full, item)
  prove not reader.has_new_move(full, item, other, is_tick)
  prove if reader.has_move(marks, item, other, is_tick) {
    reader.has_move(full, item, other, is_tick)
  }
}

proof fn last_box_stays_within(reader: Reader, full: Marks, marks: Marks, item: Item, other: Item) {
  require reader.has_no_move(full) and is_within(marks, full) and is_box(reader.shape, item, other)
  claim if reader.can_cross_rest(marks, item, other) { full.has(item, other, true) }

  if reader.can_cross_rest(marks, item, other) {
    prove every index in 0..reader.shape.runners {
      index == other.index or full.has(item, Item { ..other, index }, false)
    } by {
      move_stays_within(reader, full, marks, item, Item { ..other, index }, false)
      move_stays_within(reader, full, marks, Item { ..other, index }, item, false)
    }

    move_stays_within(reader, full, full, item, other, true)
  }
}

proof fn finding_stays_within(reader: Reader, full: Marks, marks: Marks, found: Finding) {
  require reader.has_no_move(full) and is_within(marks, full) and reader.can_find(marks, found)
  claim shows(reader.shape, full, found)

  prove every other in found.others {
    is_box(reader.shape, found.subject, other) and full.has(found.subject, other, found.is_tick)
  } by {
    // A step can reach its box from either side.
    move_stays_within(reader, full, marks, found.subject, other, found.is_tick)
    move_stays_within(reader, full, marks, other, found.subject, found.is_tick)
    last_box_stays_within(reader, full, marks, found.subject, other)

    // It may be the last box of its column, and not of its row.
    last_box_stays_within(reader, full, marks, other, found.subject)
  }
}

proof fn ticks_get_their_crosses(reader: Reader, full: Marks) {
  require reader.has_no_move(full)
  claim has_crosses_beside_ticks(reader.shape, full)

  prove every item: Item, other: Item, index: Size {
    if is_box(reader.shape, item, other)
        and full.has(item, other, true)
        and index < reader.shape.runners {
      (index == other.index or full.has(item, Item { ..other, index }, false))
        and (index == item.index or full.has(Item { ..item, index }, other, false))
    }
  } by {
    move_stays_within(reader, full, full, item, Item { ..other, index }, false)
    move_stays_within(reader, full, full, other, Item { ..item, index }, false)
  }
}

// The first `count` steps of a key that the reader can follow find nothing outside `full`.
proof fn key_stays_within(reader: Reader, full: Marks, key: [Step], count: Int) {
  require 0 <= count <= key.size <= Size.max_items()
  require reader.has_no_move(full) and reader.can_follow(key)
  claim every at in 0..count { shows(reader.shape, full, key[at].finding) }

  if count > 0 {
    last = count - 1
    key_stays_within(reader, full, key, last)
    ticks_get_their_crosses(reader, full)
    cited = cited_by(key[last], key[..last])
    finding_stays_within(reader, full, Marks.of(reader.shape, cited), key[last].finding)
  }
}

proof fn places_stay_within(reader: Reader, full: Marks, key: [Step]) {
  require key.size <= Size.max_items()
  require reader.has_no_move(full) and reader.can_follow(key)
  claim if ticks_all_places(reader.shape, key) { has_all_places(reader.shape, full) }

  key_stays_within(reader, full, key, key.size)
}
