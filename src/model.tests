// A slow and obvious model for the tests, which tries every table. It uses only the code's types.
import ./race { Clue, Item, Relation, Shape, Table }

pub const ann = Item { category: 1, index: 0 }
pub const bob = Item { category: 1, index: 1 }
pub const cara = Item { category: 1, index: 2 }
pub const red = Item { category: 2, index: 0 }
pub const blue = Item { category: 2, index: 1 }
pub const green = Item { category: 2, index: 2 }

// Those three runners and three shirts.
pub const small = Shape { runners: 3, categories: 3 }

pub fn clue(first: Item, relation: Relation, second: Item) -> Clue {
  Clue { first, relation, second }
}

fn orders(count: Size) -> List<List<Size>> {
  if count == 0 { return [[]] }
  var all = List<List<Size>>()
  for shorter in orders(count - 1) {
    for at in 0..count { all.push(shorter[..at] + [count - 1] + shorter[at..]) }
  }

  all
}

pub fn all_tables(shape: Shape) -> List<Table> {
  rows = orders(shape.runners)
  var tables: List<Table> = [Table { places: [List.filled_by(shape.runners, place => place)] }]
  for _ in 1..shape.categories {
    tables = tables.flat_map(table => rows.map(row => Table { places: table.places + [row] }))
  }

  tables
}

// How many places the second runner finished behind the first.
pub fn lead(table: Table, first: Item, second: Item) -> Int {
  table.places[second.category][second.index] - table.places[first.category][first.index]
}

pub fn is_true(told: Clue, table: Table) -> Bool {
  gap = lead(table, told.first, told.second)
  match told.relation {
    :same => gap == 0
    :different => gap != 0
    :somewhere_ahead => gap >= 1
    :immediately_ahead => gap == 1
    :next_to => gap.abs() == 1
  }
}

pub fn fitting(tables: [Table], clues: [Clue]) -> List<Table> {
  tables.filter(table => clues.all(told => is_true(told, table)))
}

// Any item or clue of the small shape, for generated tests.
pub type Third = Int where 0 <= it <= 2
pub data AnyItem { category: Third, index: Third }
pub data AnyClue { first: AnyItem, relation: Relation, second: AnyItem }

pub fn AnyItem.item(self) -> Item { Item { category: @category, index: @index } }
pub fn AnyClue.clue(self) -> Clue { clue(@first.item(), @relation, @second.item()) }
