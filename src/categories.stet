// The editor's categories, in which every entry can be told from every other.
import ./appearance { as_read, has_nothing_to_read }
import ./mistake { Mistake, refuse }
import ./race { Item, Shape, places_category }

// How a clue points to the runner that an entry belongs to.
pub type Style =
  | name                               // Ann
  | phrase(before: Text, after: Text)  // the runner in the red shirt
  | place                              // whoever finished 3rd

pub data Category { heading: Text, style: Style, entries: List<Text> }

// The finishing places, and then the editor's categories.
pub type Categories { pub readonly all: List<Category> }
  // Every category has an entry for each runner.
  claim @all.size >= 2 and are_even(@all)

  // No two entries or places are described in the same words, or in words that are read alike.
  claim are_told_apart(@all)

spec fn are_even(all: [Category]) -> Bool {
  every category in all { category.entries.size == all[0].entries.size >= 2 }
}

spec fn are_told_apart(all: [Category]) -> Bool {
  every c, category in all {
    every d, other in all {
      every i in 0..category.entries.size {
        every j in 0..other.entries.size { (c == d and i == j) or differ(category, i, other, j) }
      }
    }
  }
}

spec fn differ(category: Category, i: Int, other: Category, j: Int) -> Bool {
  described(category, i) != described(other, j) and read_as(category, i) != read_as(other, j)
}

// The words for the runner that has one of the category's entries.
spec fn described(category: Category, index: Int) -> [u8] {
  entry = category.entries.get(index) else return []
  category.style.runner(entry).bytes
}

spec fn read_as(category: Category, index: Int) -> [u8] {
  entry = category.entries.get(index) else return []
  as_read(category.style.runner(entry)).bytes
}

pub fn Categories.shape(self) -> Shape {
  Shape { runners: @all[places_category].entries.size, categories: @all.size }
}

pub fn Categories.entry(self, item: Item) -> Str { @all[item.category].entries[item.index] }

// Names the runner that an entry belongs to.
pub fn Style.runner(self, entry: Str) -> Text {
  match self {
    :name => entry
    :phrase(before, after) => "the runner {before}{entry}{after}"
    :place => "whoever finished {entry}"
  }
}

// The same categories with other entries in one of them. It's none if one of those would be blank,
// or could be taken for a place or for another entry.
pub fn Categories.with_entries(self, column: Size, entries: [Text]) -> Categories? {
  require column < @all.size and entries.size == @all[column].entries.size
  claim if result is some(made) {
    made.all.size == @all.size and every at, category in @all {
      made.all[at] == if at == column { Category { ..category, entries } } else { category }
    }
  }

  var changed = copy @all
  changed[column].entries = entries
  if entries.any(entry => has_nothing_to_read(entry))
      or changed[column].name_like_a_place(@all[places_category].entries) is not none {
    return none
  }

  var builder = Builder.new()
  for at, category in changed {
    invariant builder.all == changed[..at]

    builder.add(category) catch Mistake { .. } { return none }
  }

  builder.finish()
}

// A plain name of the category's that would be taken for one of the places.
pub fn Category.name_like_a_place(self, place_names: [Text]) -> Text? {
  if @style is not :name { return none }
  @entries.first_where(entry => place_names.has(as_read(entry)))
}

// Collects categories one at a time. It's the only way to make `Categories`.
pub type Builder { pub readonly all: List<Category>, descriptions: Set<Text> }
  claim are_even(@all) and are_told_apart(@all)

  // It has every description so far, which is how `add` can tell that a new one differs.
  claim are_recorded(@all, @descriptions)

pub fn Builder.new() -> Builder { Builder { all: [], descriptions: Set() } }

// Adds a category, unless it would describe a runner in words that are taken.
pub fn Builder.add(edit self, category: Category) {
  proved require are_even(@all + [category])
  claim if succeeds { @all == old @all + [category] }

  for at, entry in category.entries {
    invariant every words in old @descriptions { @descriptions.has(words) }
    invariant every i in 0..at {
      is_recorded(category, i, @descriptions)
        and not is_recorded(category, i, old @descriptions)
        and every j in 0..i { differ(category, j, category, i) }
    }

    description = category.style.runner(entry)
    if not @descriptions.add(as_read(description)) {
      refuse("two entries would both be called \"{description}\"")
    }
  }

  @all.push(category)
}

// It's none unless there's a category besides the places.
pub fn Builder.finish(self) -> Categories? {
  if @all.size >= 2 { Categories { all: @all } } else { none }
}

spec fn is_recorded(category: Category, index: Int, descriptions: Set<Text>) -> Bool {
  entry = category.entries.get(index) else return false
  category.style.runner(entry) returns _
    and as_read(category.style.runner(entry)) returns _
    and descriptions.has(as_read(category.style.runner(entry)))
}

spec fn are_recorded(all: [Category], descriptions: Set<Text>) -> Bool {
  every category in all {
    every index in 0..category.entries.size { is_recorded(category, index, descriptions) }
  }
}

pub fn places(count: Size) -> Category {
  Category {
    heading: "Place",
    style: :place,
    entries: List.filled_by(count, at => ordinal(at + 1)),
  }
}

fn ordinal(number: Int) -> Text {
  if 11 <= number % 100 <= 13 { return "{number}th" }
  match number % 10 {
    1 => "{number}st"
    2 => "{number}nd"
    3 => "{number}rd"
    else => "{number}th"
  }
}
