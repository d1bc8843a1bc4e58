// Puts clues and steps into plain English.
import unicode
import ./appearance
import ./categories { Categories }
import ./race { Clue, Item, Relation, places_category }
import ./statement { Statement }
import ./steps { Ground, Step }

// What a reader is told before the clues, so that each has only one meaning.
pub const conventions: List<Text> = [
  "There were no ties, and each entry in the grid belongs to exactly one runner.",
  "“Immediately ahead” means that nobody finished in between.",
  "“Somewhere ahead” means any number of places ahead, perhaps only one.",
  "“Next to each other” means one place apart, in either order.",
]

pub const key_convention =
  "A tick also crosses out the rest of its row and column in that block of the grid."

pub fn clue(categories: Categories, told: Clue) -> Text {
  ended(capitalized(clue_clause(categories, told)))
}

// A sentence that a reader could take in two ways, as "Ann was in red or blue" if those are three
// shirts. There's none for most categories, even if their entries hold "and" or "or".
pub fn double_meaning(categories: Categories) -> Text? {
  // If there's none, any two sentences differ in a way that a reader can rely on.
  claim if result is none { read_differently(possible_clauses(categories)) }

  var seen = Set<Text>()
  clauses = possible_clauses(categories)
  for at, clause in clauses {
    // The sentences so far differ, and `seen` has them all, so one that it lacks differs too.
    invariant read_differently(clauses[..at])
    invariant every i in 0..at { seen.has(appearance.as_read(capitalized(clauses[i]))) }

    sentence = capitalized(clause)
    if not seen.add(appearance.as_read(sentence)) { return sentence }
  }

  none
}

spec fn read_differently(clauses: [Text]) -> Bool {
  every i in 0..clauses.size {
    every j in 0..i {
      appearance.as_read(capitalized(clauses[i])) != appearance.as_read(capitalized(clauses[j]))
    }
  }
}

// One clause for each thing that a reader might expect to be told.
fn possible_clauses(categories: Categories) -> List<Text> {
  shape = categories.shape()
  (entries, places) = (shape.entries(), shape.items_in(places_category))
  (subjects, items) = (entries + places, places + entries)
  var clauses = List<Text>()
  for was in [true, false] {
    for subject in subjects {
      for other in items { clauses.push(says_of(categories, subject, [other], was)) }
    }

    // A list reads the same after any runner, and a longer one only adds commas, which no entry
    // has.
    for first in items {
      for second in shape.items_in(first.category) {
        clauses.push(says_of(categories, entries[0], [first, second], was))
      }
    }
  }

  for relation in Relation.all.filter(each => each is not :same | :different) {
    for first in entries {
      for second in entries {
        clauses.push(clue_clause(categories, Clue { first, relation, second }))
      }
    }
  }

  clauses
}

// A step's reasons, each with where it comes from, and then what follows from them.
pub fn step(categories: Categories, clues: [Clue], made: Step) -> Text {
  proved require made.is_sayable(categories.shape())
  claim if quotes_clue(clues, made) {
    made.grounds.is_empty()
      and made.clue is some(at)
      and result == "Clue {at + 1} says that {ended(conclusion(categories, made))}"
  } else {
    result
      == (reasons(categories, clues, made) + ["So {ended(conclusion(categories, made))}"]).join(" ")
  }

  found = ended(conclusion(categories, made))
  if quotes_clue(clues, made) and made.clue is some(at) { return "Clue {at + 1} says that {found}" }

  (reasons(categories, clues, made) + ["So {found}"]).join(" ")
}

// True if the step only marks what a clue says about a pair.
fn quotes_clue(clues: [Clue], made: Step) -> Bool {
  made.grounds.is_empty() and made.clue is some(at) and clues[at].relation is :same | :different
}

// A sentence for the step's clue, if it has one, and for each of its grounds.
fn reasons(categories: Categories, clues: [Clue], made: Step) -> List<Text> {
  proved require made.is_sayable(categories.shape())

  // Each ends with the numbers of just what the check found that it rests on.
  spec first = if made.clue is none { 0 } else { 1 }
  claim result.size == first + made.grounds.size
  claim if made.clue is some(at) {
    result[0] == "{capitalized(clue_clause(categories, clues[at]))} (clue {at + 1})."
  }

  claim every at, ground in made.grounds {
    result[first + at] == "{capitalized(premise(categories, ground))} ({citation(ground.steps)})."
  }

  var sentences = made.grounds.map(ground => {
    "{capitalized(premise(categories, ground))} ({citation(ground.steps)})."
  })

  if made.clue is some(at) {
    sentences.insert(0, "{capitalized(clue_clause(categories, clues[at]))} (clue {at + 1}).")
  }

  sentences
}

fn citation(steps: [Size]) -> Text {
  claim result.bytes == (if steps.size == 1 { "step " } else { "steps " }).bytes + listed(steps)

  noun = if steps.size == 1 { "step" } else { "steps" }
  "{noun} {series(steps.map(at => "{at + 1}"), "and")}"
}

// The numbers that a reader sees beside these positions, as in "1, 4 and 5".
spec fn listed(positions: [Size]) -> [u8] {
  last = positions.last() else return []
  if positions.size == 1 { return signed_decimal(last + 1) }
  earlier = positions[..positions.size - 1].map(at => signed_decimal(at + 1))
  earlier.join(", ".bytes) + " and ".bytes + signed_decimal(last + 1)
}

fn clue_clause(categories: Categories, told: Clue) -> Text {
  first = runner(categories, told.first)
  second = runner(categories, told.second)
  match told.relation {
    :same => says(categories, told.first, [told.second], true)
    :different => says(categories, told.first, [told.second], false)
    :somewhere_ahead => "{first} finished somewhere ahead of {second}"
    :immediately_ahead => "{first} finished immediately ahead of {second}"
    :next_to => "{first} and {second} finished next to each other"
  }
}

// The claims on these two tie a step's words to statements that mean what was checked.
fn premise(categories: Categories, ground: Ground) -> Text {
  proved require ground.finding.is_sayable(categories.shape())
  claim result == stated(categories, statement.shortest(categories.shape(), ground.finding))

  stated(categories, statement.shortest(categories.shape(), ground.finding))
}

fn conclusion(categories: Categories, made: Step) -> Text {
  proved require made.finding.is_sayable(categories.shape())
  claim result == stated(categories, statement.plain(categories.shape(), made.finding))

  stated(categories, statement.plain(categories.shape(), made.finding))
}

fn stated(categories: Categories, said: Statement) -> Text {
  says(categories, said.subject, said.choices, said.was)
}

// Says that the subject was one of `others`, or none of them. They're all in one category.
fn says(categories: Categories, subject: Item, others: [Item], was: Bool) -> Text {
  if others is [other] and reads_better_first(categories, other, than: subject) {
    says_of(categories, other, [subject], was)
  } else {
    says_of(categories, subject, others, was)
  }
}

// The same, but always with the subject first.
fn says_of(categories: Categories, subject: Item, others: [Item], was: Bool) -> Text {
  who = runner(categories, subject)
  choices = series(others.map(item => copy categories.entry(item)), "or")
  verb = if was { "was" } else { "wasn't" }
  style = categories.all[others[0].category].style
  match style {
    :place => if was { "{who} finished {choices}" } else { "{who} didn't finish {choices}" }
    :phrase(before, after) if can_follow_was(before) => "{who} {verb} {before}{choices}{after}"
    :phrase(_, _) | :name => "{who} {verb} {style.runner(choices)}"
  }
}

// A name goes first and a place last: "Ann finished 2nd", and not "whoever finished 2nd was Ann".
fn reads_better_first(categories: Categories, item: Item, than: Item) -> Bool {
  rank(categories, item) < rank(categories, than)
}

fn rank(categories: Categories, item: Item) -> Int {
  match categories.all[item.category].style {
    :name => 0
    :phrase(_, _) => 1
    :place => 2
  }
}

// "Ann was in red" is good English, but "Ann was who ate a banana" isn't.
fn can_follow_was(phrase: Str) -> Bool {
  shown = appearance.visible(phrase)
  word = shown.cut(' ').0
  word is "in" | "from" | "on" | "at" | "aged" or word.ends_with("ing")
}

fn runner(categories: Categories, item: Item) -> Text {
  categories.all[item.category].style.runner(categories.entry(item))
}

fn series(words: [Text], conjunction: Str) -> Text {
  last = words.size - 1
  if last == 0 { words[0] } else { "{words[..last].join(", ")} {conjunction} {words[last]}" }
}

fn capitalized(clause: Str) -> Text {
  first = clause.chars.first() else panic("a clause is never empty")
  "{unicode.title_char(first)}{clause[first.utf8_size()..]}"
}

// Adds a full stop, unless the clause ends in an entry's own, as in "ahead of Bob Jr."
fn ended(clause: Str) -> Text {
  claim result == clause or result == "{clause}."

  if appearance.visible(clause).ends_with(".") { clause } else { "{clause}." }
}
