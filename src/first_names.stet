// Calls the runners by their first names, wherever a reader could still tell who's meant.
import ./appearance
import ./categories { Categories }
import ./wording

// The categories as the clues and steps word them with --first-names.
pub fn shorten(names: Categories) -> Categories uses nothing {
  claim result.shape() == names.shape() and only_shortens_runners(names, result)

  // It gives no sentence a second meaning.
  claim if wording.double_meaning(names) is none { wording.double_meaning(result) is none }

  // A reader who looks for a shortened name in the grid finds just one runner who has it.
  claim every c, category in names.all {
    every i, name in category.entries {
      every j, other in category.entries {
        if i != j and result.all[c].entries[i] != name {
          first_name_as_read(name) != first_name_as_read(other)
        }
      }
    }
  }

  column = names.all.find_where(category => category.style is :name) else return names
  full = names.all[column].entries
  wanted = List.filled_by(full.size, at => {
    if is_shared(full, at) { copy full[at] } else { copy first_name(full[at]) }
  })

  if if_clear(names, column, wanted) is some(called) { return called }

  // Some first name would be misread, so take them one at a time, and leave those runners whole.
  var called = names
  for at, name in wanted {
    invariant only_shortens_runners(names, called)
    invariant every i, entry in called.all[column].entries {
      entry == full[i] or entry == wanted[i]
    }

    var entries = copy called.all[column].entries
    entries[at] = name
    if if_clear(names, column, entries) is some(shorter) { called = shorter }
  }

  called
}

// Every entry is where it was, and is whole unless it's a runner's own first name.
spec fn only_shortens_runners(names: Categories, called: Categories) -> Bool {
  called.all.size == names.all.size and every c, category in names.all {
    called.all[c].style == category.style
      and called.all[c].entries.size == category.entries.size
      and every i, entry in called.all[c].entries {
        entry == category.entries[i]
          or (are_runners(names, c) and is_first_name(entry.bytes, category.entries[i].bytes))
      }
  }
}

spec fn are_runners(names: Categories, column: Int) -> Bool {
  0 <= column < names.all.size
    and names.all[column].style is :name
    and every earlier in 0..column { names.all[earlier].style is not :name }
}

spec fn is_first_name(first: [u8], full: [u8]) -> Bool {
  not first.has(' ') and (first == full or full.starts_with(first + [' ']))
}

fn first_name(name: Str) -> Str {
  claim is_first_name(result.bytes, name.bytes)

  name.cut(' ').0
}

// True if another runner has this one's first name.
fn is_shared(full: [Text], at: Size) -> Bool {
  own = first_name_as_read(full[at])
  full.count(name => first_name_as_read(name) == own) > 1
}

fn first_name_as_read(name: Str) -> Text { first_name(appearance.as_read(name)) }

// Gives the runners these names, if they pass the checks that the editor's own had to.
fn if_clear(names: Categories, column: Size, entries: [Text]) -> Categories? {
  called = try names.with_entries(column, entries)
  if wording.double_meaning(called) is none { called } else { none }
}
