// Puts clues and steps into plain English.
import unicode
import ./categories { Categories }
import ./race { Clue, Item }
import ./statement { Statement }
import ./steps { Ground, Step }

// What a reader is told before the clues, so that each has only one meaning.
pub const conventions: List<Text> = [
  "There were no ties, and each entry in the grid belongs to exactly one runner.",
  "“Immediately ahead” means that nobody finished in between.",
  "“Somewhere ahead” means any number of places ahead, perhaps only one.",
  "“Next to each other” means one place apart, in either order.",
]

pub const key_convention =
  "A tick also crosses out the rest of its row and column in that block of the grid."

pub fn clue(names: Categories, told: Clue) -> Text { sentence(clue_clause(names, told)) }

// A step's reasons, each with where it comes from, and then what follows from them.
pub fn step(names: Categories, clues: [Clue], made: Step) -> Text {
  proved require made.is_sayable(names.shape())

  found = stated(names, statement.plain(names.shape(), made.finding))
  var sentences = List<Text>()
  if made.clue is some(at) {
    if clues[at].relation is :same | :different { return "Clue {at + 1} says that {found}." }
    sentences.push(sentence("{clue_clause(names, clues[at])} (clue {at + 1})"))
  }

  for ground in made.grounds { sentences.push(sentence(ground_clause(names, ground))) }
  sentences.push("So {found}.")
  sentences.join(" ")
}

fn clue_clause(names: Categories, told: Clue) -> Text {
  first = runner(names, told.first)
  second = runner(names, told.second)
  match told.relation {
    :same => says(names, told.first, [told.second], true)
    :different => says(names, told.first, [told.second], false)
    :somewhere_ahead => "{first} finished somewhere ahead of {second}"
    :immediately_ahead => "{first} finished immediately ahead of {second}"
    :next_to => "{first} and {second} finished next to each other"
  }
}

fn ground_clause(names: Categories, ground: Ground) -> Text {
  proved require ground.finding.is_sayable(names.shape())

  fact = stated(names, statement.shortest(names.shape(), ground.finding))
  noun = if ground.steps.size == 1 { "step" } else { "steps" }
  "{fact} ({noun} {series(ground.steps.map(at => "{at + 1}"), "and")})"
}

fn stated(names: Categories, said: Statement) -> Text {
  says(names, said.subject, said.choices, said.was)
}

// Says that the subject was one of `others`, or none of them. They're all in one category.
fn says(names: Categories, subject: Item, others: [Item], was: Bool) -> Text {
  if others is [other] and reads_better_first(names, other, than: subject) {
    return says(names, other, [subject], was)
  }

  who = runner(names, subject)
  choices = series(others.map(item => copy names.entry(item)), "or")
  verb = if was { "was" } else { "wasn't" }
  style = names.all[others[0].category].style
  match style {
    :place => if was { "{who} finished {choices}" } else { "{who} didn't finish {choices}" }
    :phrase(before, after) if can_follow_was(before) => "{who} {verb} {before}{choices}{after}"
    :phrase(_, _) | :name => "{who} {verb} {style.runner(choices)}"
  }
}

// A name goes first and a place last: "Ann finished 2nd", and not "whoever finished 2nd was Ann".
fn reads_better_first(names: Categories, item: Item, than: Item) -> Bool {
  rank(names, item) < rank(names, than)
}

fn rank(names: Categories, item: Item) -> Int {
  match names.all[item.category].style {
    :name => 0
    :phrase(_, _) => 1
    :place => 2
  }
}

// "Ann was in red" is good English, but "Ann was who ate a banana" isn't.
fn can_follow_was(phrase: Str) -> Bool {
  word = phrase.cut(' ').0
  word is "in" | "from" | "on" | "at" | "aged" or word.ends_with("ing")
}

fn runner(names: Categories, item: Item) -> Text {
  names.all[item.category].style.runner(names.entry(item))
}

fn series(words: [Text], conjunction: Str) -> Text {
  last = words.size - 1
  if last == 0 { words[0] } else { "{words[..last].join(", ")} {conjunction} {words[last]}" }
}

fn sentence(clause: Str) -> Text {
  first = clause.chars.first() else panic("a clause is never empty")
  "{unicode.title_char(first)}{clause[first.utf8_size()..]}."
}
