// Calls the runners by their first names, wherever a reader could still tell who's meant.
import ./appearance
import ./categories { Categories }
import ./wording

// The categories as the clues and steps word them with --first-names.
pub fn shorten(categories: Categories) -> Categories uses nothing {
  claim result.shape() == categories.shape() and only_shortens_runners(categories, result)

  // It gives no sentence a second meaning.
  claim if wording.double_meaning(categories) is none { wording.double_meaning(result) is none }

  // A reader who looks for a shortened name in the grid finds just one runner who has it.
  claim every c, category in categories.all {
    every i, name in category.entries {
      every j, other in category.entries {
        if i != j and result.all[c].entries[i] != name {
          first_name_as_read(name) != first_name_as_read(other)
        }
      }
    }
  }

  column = categories.all.find_where(category => category.style is :name) else return categories
  full = categories.all[column].entries
  wanted = List.filled_by(full.size, at => {
    if is_shared(full, at) { copy full[at] } else { copy first_name(full[at]) }
  })

  if if_clear(categories, column, wanted) is some(shortened) { return shortened }

  // Some first name would be misread, so take them one at a time, and leave those runners whole.
  var shortened = categories
  for at, name in wanted {
    invariant only_shortens_runners(categories, shortened)
    invariant every i, entry in shortened.all[column].entries {
      entry == full[i] or entry == wanted[i]
    }

    var entries = copy shortened.all[column].entries
    entries[at] = name
    if if_clear(categories, column, entries) is some(further) { shortened = further }
  }

  shortened
}

// Every entry is where it was, and is whole unless it's a runner's own first name.
spec fn only_shortens_runners(categories: Categories, shortened: Categories) -> Bool {
  shortened.all.size == categories.all.size and every c, category in categories.all {
    shortened.all[c].style == category.style
      and shortened.all[c].entries.size == category.entries.size
      and every i, entry in shortened.all[c].entries {
        entry == category.entries[i]
          or (are_runners(categories, c) and is_first_name(entry.bytes, category.entries[i].bytes))
      }
  }
}

spec fn are_runners(categories: Categories, column: Int) -> Bool {
  0 <= column < categories.all.size
    and categories.all[column].style is :name
    and every earlier in 0..column { categories.all[earlier].style is not :name }
}

spec fn is_first_name(first: [u8], full: [u8]) -> Bool {
  not first.has(' ') and (first == full or full.starts_with(first + [' ']))
}

fn first_name(name: Str) -> Str {
  claim is_first_name(result.bytes, name.bytes)

  name.cut(' ').0
}

// True if another runner has this one's first name.
fn is_shared(full: [Text], at: Size) -> Bool {
  own = first_name_as_read(full[at])
  full.count(name => first_name_as_read(name) == own) > 1
}

fn first_name_as_read(name: Str) -> Text { first_name(appearance.as_read(name)) }

// Gives the runners these names, if they pass the checks that the editor's own had to.
fn if_clear(categories: Categories, column: Size, entries: [Text]) -> Categories? {
  shortened = try categories.with_entries(column, entries)
  if wording.double_meaning(shortened) is none { shortened } else { none }
}
