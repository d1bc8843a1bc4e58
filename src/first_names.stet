// Calls the runners by their first names, wherever a reader could still tell who's meant.
import ./categories { Categories }
import ./wording

// The categories as the clues and steps word them with --first-names.
pub fn shorten(names: Categories) -> Categories uses nothing {
  column = names.all.find_where(category => category.style is :name) else return names
  full = names.all[column].entries
  wanted = List.filled_by(full.size, at => {
    if is_shared(full, at) { copy full[at] } else { copy first_name(full[at]) }
  })

  if if_clear(names, column, wanted) is some(called) { return called }

  // Some first name would be misread, so take them one at a time, and leave those runners whole.
  var called = names
  for at, name in wanted {
    var entries = copy called.all[column].entries
    entries[at] = name
    if if_clear(names, column, entries) is some(shorter) { called = shorter }
  }

  called
}

fn first_name(name: Str) -> Str { name.cut(' ').0 }

// True if another runner has this one's first name.
fn is_shared(full: [Text], at: Size) -> Bool {
  own = first_name_as_read(full[at])
  full.count(name => first_name_as_read(name) == own) > 1
}

fn first_name_as_read(name: Str) -> Text { first_name(categories.as_read(name)) }

// Gives the runners these names, if they pass the checks that the editor's own had to.
fn if_clear(names: Categories, column: Size, entries: [Text]) -> Categories? {
  called = try names.with_entries(column, entries)
  if wording.double_meaning(called) is none { called } else { none }
}
