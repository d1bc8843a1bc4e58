// What one sentence of the key says. It may be turned around to read better, but it's proved to
// mean the same as the finding that was checked.
import ./race { Item, Shape, Table }
import ./steps { Finding, is_true_of, one_runner, place_in }

// The subject was one of `choices`, or none of them. They're all in one category.
pub data Statement { subject: Item, choices: List<Item>, was: Bool }

pub spec fn is_so(table: Table, said: Statement) -> Bool {
  (any choice in said.choices { one_runner(table, said.subject, choice) }) == said.was
}

// It can be worded, and it's true of just the same results as the finding.
pub spec fn means(shape: Shape, said: Statement, found: Finding) -> Bool {
  said.choices.size >= 1
    and (every choice in said.choices { choice.category == found.others[0].category })
    and every table: Table {
      not shape.allows(table) or is_so(table, said) == is_true_of(table, found)
    }
}

pub fn plain(shape: Shape, found: Finding) -> Statement {
  proved require found.is_sayable(shape)
  claim means(shape, result, found)

  choices = found.others.sorted_by(item => item.index)
  Statement { subject: found.subject, choices, was: found.is_tick }
}

// "Ann finished 1st or 2nd" is easier to take in than a longer list of where she didn't.
pub fn shortest(shape: Shape, found: Finding) -> Statement {
  proved require found.is_sayable(shape)
  claim means(shape, result, found)

  category = found.others[0].category
  left = shape.items_in(category).filter(item => not found.others.has(item))
  if found.is_tick or not 2 <= left.size < found.others.size { return plain(shape, found) }

  proof steps.has_a_match(shape, found.subject, category)
  prove every table: Table {
    if shape.allows(table) {
      is_true_of(table, found) == any choice in left { one_runner(table, found.subject, choice) }
    }
  } by {
    spec matching = Item { category, index: steps.match_in(table, found.subject, category) }
    prove one_runner(table, found.subject, matching)
    prove shape.items_in(category)[matching.index] == matching
    prove left.has(matching) == not found.others.has(matching)
  }

  Statement { subject: found.subject, choices: left, was: true }
}
