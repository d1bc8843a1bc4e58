// A reader's five moves, and the levels that they define. This is the check on a puzzle's level,
// so it shares no rule with the solver.
//
// 1. Mark what one clue says about its own pair.
// 2. Tick the last box left in a row or column of a block. Any tick crosses out the rest of both.
// 3. Use one clue, and the places left for one of its runners, to rule out places for the other.
// 4. Where two things are ticked together, copy the marks of one to the other.
// 5. Cross out a pair because nothing in some third category is open to both.
import ./grid { Mark }
import ./race { Clue, Item, Shape, place_item }
import ./steps { Finding, Step, is_about }

// A puzzle's level is the first whose moves can give every entry its place.
pub table Level | last_move: Int {
  easy          | 3
  medium        | 4
  hard          | 5
}

pub table next_easier(level: Level) -> Level? {
  :easy   => none
  :medium => :easy
  :hard   => :medium
}

// What a reader has marked so far.
type Marks { made: Set<Mark> }

// A box is the same from either side.
fn mark_of(item: Item, other: Item, is_tick: Bool) -> Mark {
  if item.category < other.category {
    Mark { subject: item, other, is_tick }
  } else {
    Mark { subject: other, other: item, is_tick }
  }
}

fn Marks.has(self, item: Item, other: Item, is_tick: Bool) -> Bool {
  @made.has(mark_of(item, other, is_tick))
}

// A tick also crosses out the rest of its row and column.
fn Marks.add(edit self, shape: Shape, item: Item, other: Item, is_tick: Bool) {
  _ = @made.add(mark_of(item, other, is_tick))
  if not is_tick { return }

  for index in 0..shape.runners {
    if index != other.index { _ = @made.add(mark_of(item, Item { ..other, index }, false)) }
    if index != item.index { _ = @made.add(mark_of(Item { ..item, index }, other, false)) }
  }
}

fn Marks.of(shape: Shape, findings: [Finding]) -> Marks {
  var marks = Marks { made: Set() }
  for found in findings {
    for other in found.others { marks.add(shape, found.subject, other, found.is_tick) }
  }

  marks
}

// Someone who has the clues, and knows the moves of one level.
pub data Reader { level: Level, shape: Shape, clues: List<Clue> }

// True if the mark is there already, or one of the reader's moves makes it.
fn Reader.can_mark(self, marks: Marks, item: Item, other: Item, is_tick: Bool) -> Bool {
  marks.has(item, other, is_tick)
    or @has_move(marks, item, other, is_tick)
    or @has_move(marks, other, item, is_tick)
}

// The five moves in order, as seen from `item`.
fn Reader.has_move(self, marks: Marks, item: Item, other: Item, is_tick: Bool) -> Bool {
  @clues.any(clue => is_about(clue, item, other) and is_tick == (clue.relation == :same))
    or settles_row(@shape, marks, item, other, is_tick)
    or (not is_tick and @clues.any(clue => rules_out_place(@shape, marks, clue, item, other)))
    or (@level.last_move >= 4 and can_copy(@shape, marks, item, other, is_tick))
    or (@level.last_move >= 5 and not is_tick and share_nothing(@shape, marks, item, other))
}

fn settles_row(shape: Shape, marks: Marks, item: Item, other: Item, is_tick: Bool) -> Bool {
  if is_tick {
    every index in 0..shape.runners {
      index == other.index or marks.has(item, Item { ..other, index }, false)
    }
  } else {
    any index in 0..shape.runners {
      index != other.index and marks.has(item, Item { ..other, index }, true)
    }
  }
}

fn rules_out_place(shape: Shape, marks: Marks, clue: Clue, item: Item, place: Item) -> Bool {
  place.is_place()
    and (item == clue.first or item == clue.second)
    and every left in 0..shape.runners {
      not clue.lets(item, place.index, left)
        or marks.has(clue.partner(item), place_item(left), false)
    }
}

fn can_copy(shape: Shape, marks: Marks, item: Item, other: Item, is_tick: Bool) -> Bool {
  any category in 0..shape.categories {
    category != item.category and category != other.category and any index in 0..shape.runners {
      marks.has(item, Item { category, index }, true)
        and marks.has(Item { category, index }, other, is_tick)
    }
  }
}

fn share_nothing(shape: Shape, marks: Marks, item: Item, other: Item) -> Bool {
  any category in 0..shape.categories {
    category != item.category and category != other.category and every index in 0..shape.runners {
      marks.has(item, Item { category, index }, false)
        or marks.has(other, Item { category, index }, false)
    }
  }
}

// True if the reader's moves make each step's marks from those of the steps that it cites.
pub fn Reader.can_follow(self, key: [Step]) -> Bool {
  every at in 0..key.size {
    @can_find(Marks.of(@shape, cited_by(key[at], key[..at])), key[at].finding)
  }
}

fn cited_by(step: Step, earlier: [Step]) -> List<Finding> {
  step.grounds.flat_map(ground => ground.steps).filter_map(at => earlier.get(at)?.finding)
}

fn Reader.can_find(self, marks: Marks, found: Finding) -> Bool {
  found.others.all(other => @can_conclude(marks, found.subject, other, found.is_tick))
}

// A step that crosses out all but one box of a row or a column may go straight on to tick it.
fn Reader.can_conclude(self, marks: Marks, item: Item, other: Item, is_tick: Bool) -> Bool {
  if not is_box(@shape, item, other) { return false }
  @can_mark(marks, item, other, is_tick)
    or (is_tick and (@can_cross_rest(marks, item, other) or @can_cross_rest(marks, other, item)))
}

fn Reader.can_cross_rest(self, marks: Marks, item: Item, other: Item) -> Bool {
  every index in 0..@shape.runners {
    index == other.index or @can_mark(marks, item, Item { ..other, index }, false)
  }
}

fn is_box(shape: Shape, item: Item, other: Item) -> Bool {
  shape.has(item) and shape.has(other) and item.category != other.category
}

// True if these findings leave some entry with no place, and the reader has no move that adds to
// them.
pub fn Reader.is_stuck_at(self, findings: [Finding]) -> Bool {
  marks = Marks.of(@shape, findings)
  @has_no_move(marks) and not has_all_places(@shape, marks)
}

fn Reader.has_no_move(self, marks: Marks) -> Bool {
  every category in 0..@shape.categories {
    every index in 0..@shape.runners { @has_no_move_for(marks, Item { category, index }) }
  }
}

fn Reader.has_no_move_for(self, marks: Marks, item: Item) -> Bool {
  every category in 0..@shape.categories {
    category == item.category or every index in 0..@shape.runners {
      not @has_new_move(marks, item, Item { category, index }, true)
        and not @has_new_move(marks, item, Item { category, index }, false)
    }
  }
}

fn Reader.has_new_move(self, marks: Marks, item: Item, other: Item, is_tick: Bool) -> Bool {
  not marks.has(item, other, is_tick) and @has_move(marks, item, other, is_tick)
}

fn has_all_places(shape: Shape, marks: Marks) -> Bool {
  every category in 1..shape.categories {
    every index in 0..shape.runners {
      any place in 0..shape.runners { marks.has(Item { category, index }, place_item(place), true) }
    }
  }
}
