// A slow and obvious model for the tests, which tries every table and every move. It uses only the
// code's types.
import ./race { Clue, Item, Relation, Shape, Table }

pub const ann = Item { category: 1, index: 0 }
pub const bob = Item { category: 1, index: 1 }
pub const cara = Item { category: 1, index: 2 }
pub const red = Item { category: 2, index: 0 }
pub const blue = Item { category: 2, index: 1 }
pub const green = Item { category: 2, index: 2 }

// Those three runners and three shirts.
pub const small = Shape { runners: 3, categories: 3 }

pub fn clue(first: Item, relation: Relation, second: Item) -> Clue {
  Clue { first, relation, second }
}

fn orders(count: Size) -> List<List<Size>> {
  if count == 0 { return [[]] }
  var all = List<List<Size>>()
  for shorter in orders(count - 1) {
    for at in 0..count { all.push(shorter[..at] + [count - 1] + shorter[at..]) }
  }

  all
}

pub fn all_tables(shape: Shape) -> List<Table> {
  rows = orders(shape.runners)
  var tables: List<Table> = [Table { places: [List.filled_by(shape.runners, place => place)] }]
  for _ in 1..shape.categories {
    tables = tables.flat_map(table => rows.map(row => Table { places: table.places + [row] }))
  }

  tables
}

// How many places the second runner finished behind the first.
pub fn lead(table: Table, first: Item, second: Item) -> Int {
  table.places[second.category][second.index] - table.places[first.category][first.index]
}

pub fn is_true(told: Clue, table: Table) -> Bool {
  gap = lead(table, told.first, told.second)
  match told.relation {
    :same => gap == 0
    :different => gap != 0
    :somewhere_ahead => gap >= 1
    :immediately_ahead => gap == 1
    :next_to => gap.abs() == 1
  }
}

pub fn fitting(tables: [Table], clues: [Clue]) -> List<Table> {
  tables.filter(table => clues.all(told => is_true(told, table)))
}

// Any item or clue of the small shape, for generated tests.
pub type Third = Int where 0 <= it <= 2
pub data AnyItem { category: Third, index: Third }
pub data AnyClue { first: AnyItem, relation: Relation, second: AnyItem }

pub fn AnyItem.item(self) -> Item { Item { category: @category, index: @index } }
pub fn AnyClue.clue(self) -> Clue { clue(@first.item(), @relation, @second.item()) }

// A reader's marks, each stored both ways round. True is a tick.
type Marked = Map<(Item, Item), Bool>

fn row_of(shape: Shape, category: Size) -> List<Item> {
  List.filled_by(shape.runners, index => Item { category, index })
}

// The items of a category that `item` might still go with.
fn left_for(shape: Shape, marked: Marked, item: Item, category: Size) -> List<Item> {
  if item.category == category { return [item] }
  row_of(shape, category).filter(other => marked.get((item, other)) != false)
}

fn allows_places(relation: Relation, first: Item, second: Item) -> Bool {
  is_true(clue(ann, relation, bob), Table { places: [[], [first.index, second.index]] })
}

// Every mark that one of moves 1 to `last_move` can make next.
fn next_marks(
  shape: Shape,
  clues: [Clue],
  marked: Marked,
  last_move: Int,
) -> List<(Item, Item, Bool)> {
  var made: List<(Item, Item, Bool)> =
    clues.map(told => (told.first, told.second, told.relation == :same))
  for told in clues {
    firsts = left_for(shape, marked, told.first, 0)
    seconds = left_for(shape, marked, told.second, 0)
    for place in row_of(shape, 0) {
      if not seconds.any(left => allows_places(told.relation, place, left)) {
        made.push((told.first, place, false))
      }

      if not firsts.any(left => allows_places(told.relation, left, place)) {
        made.push((told.second, place, false))
      }
    }
  }

  items = List.filled_by(shape.categories, category => row_of(shape, category)).join([])
  for item in items {
    for category in 0..shape.categories {
      if category == item.category { continue }
      left = left_for(shape, marked, item, category)
      if left is [last] { made.push((item, last, true)) }
      for ticked in left.filter(each => marked.get((item, each)) == true) {
        for other in items {
          if other.category == category and other != ticked { made.push((item, other, false)) }
          if last_move >= 4 and marked.get((ticked, other)) is some(is_tick) {
            made.push((item, other, is_tick))
          }
        }
      }

      for other in items {
        if last_move >= 5 and left.all(each => marked.get((other, each)) == false) {
          made.push((item, other, false))
        }
      }
    }
  }

  made.filter(((item, other, _)) => item.category != other.category)
}

// All that moves 1 to `last_move` can mark. Some table has to fit the clues.
pub fn marked_by(shape: Shape, clues: [Clue], last_move: Int) -> Map<(Item, Item), Bool> {
  var marked: Marked = Map()
  loop {
    before = marked.size
    for (item, other, is_tick) in next_marks(shape, clues, marked, last_move) {
      marked[(item, other)] = is_tick
      marked[(other, item)] = is_tick
    }

    if marked.size == before { return marked }
  }
}

pub fn level_name(shape: Shape, clues: [Clue]) -> Text {
  for (last_move, name) in [(3, "easy"), (4, "medium")] {
    placed =
      marked_by(shape, clues, last_move).count((pair, is_tick) => is_tick and pair.1.category == 0)
    if placed == shape.runners * (shape.categories - 1) { return name }
  }

  "hard"
}
