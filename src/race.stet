// What a race's result is, and what a clue says about it. There are no names here, only numbers.

// The finishing places are a category like any other, so that the grid can have boxes for them.
pub const places_category = 0

// The size of a puzzle. `categories` counts the places too.
pub data Shape { runners: Size, categories: Size } where runners >= 2 and categories >= 2

// One entry of one category, such as Ann, red or 3rd. Each stands for the runner that it belongs
// to.
pub data Item { category: Size, index: Size }

// The winner's place is 0.
pub fn place_item(place: Size) -> Item { Item { category: places_category, index: place } }

pub fn Item.is_place(self) -> Bool { @category == places_category }

pub fn Shape.has(self, item: Item) -> Bool { item.category < @categories and item.index < @runners }

pub fn Shape.items_in(self, category: Size) -> List<Item> {
  List.filled_by(@runners, index => Item { category, index })
}

// Every item but the places.
pub fn Shape.entries(self) -> List<Item> {
  var entries = List<Item>()
  for category in 1..@categories { entries.append(@items_in(category)) }
  entries
}

// A finishing table. For each category, it has the place of each item.
pub data Table { places: List<List<Size>> }

pub fn Table.place(self, item: Item) -> Size { @places[item.category][item.index] }

pub fn Table.item_at(self, category: Size, place: Size) -> Item {
  index = @places[category].find(place) else panic("every category fills every place")
  Item { category, index }
}

// True if no two items share a place, and no place is empty.
fn is_ranking(places: [Size], runners: Size) -> Bool {
  places.size == runners
    and places.all(place => place < runners)
    and (every i in 0..runners {
      every j in 0..runners { i == j or places[i] != places[j] }
    })
    and (every place in 0..runners { places.has(place) })
}

// True if a race of this shape could have ended this way.
pub fn Shape.allows(self, table: Table) -> Bool {
  table.places.size == @categories
    and table.places.all(places => is_ranking(places, @runners))
    and (every place in 0..@runners { table.places[places_category][place] == place })
}

pub type Relation = same | different | somewhere_ahead | immediately_ahead | next_to

// True if runners who finished in these two places are related in this way.
pub fn Relation.holds(self, first: Size, second: Size) -> Bool {
  match self {
    :same => first == second
    :different => first != second
    :somewhere_ahead => first < second
    :immediately_ahead => first + 1 == second
    :next_to => first + 1 == second or second + 1 == first
  }
}

pub data Clue { first: Item, relation: Relation, second: Item }

pub fn Shape.has_items_of(self, clue: Clue) -> Bool { @has(clue.first) and @has(clue.second) }

pub fn Table.fits(self, clue: Clue) -> Bool {
  clue.relation.holds(@place(clue.first), @place(clue.second))
}

pub fn Table.fits_all(self, clues: [Clue]) -> Bool { clues.all(clue => @fits(clue)) }

// One of a clue's two items, as seen from the other.
pub fn Clue.partner(self, item: Item) -> Item {
  if item == @first { @second } else { @first }
}

// True if the clue lets `item`, which is one of its two, have this place while its partner has
// that.
pub fn Clue.lets(self, item: Item, place: Size, partner_place: Size) -> Bool {
  if item == @first {
    @relation.holds(place, partner_place)
  } else {
    @relation.holds(partner_place, place)
  }
}
