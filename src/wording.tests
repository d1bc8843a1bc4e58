import server/scenarios { CommandResult, run_command, write_file }
import ./main { check_prints, with_tool }
import ./model { ann, blue, bob, cara, red }
import ./parser
import ./race { Relation, place_item }
import ./steps { cross }
import ./typing

const cat = Item { category: 3, index: 0 }

fn categories() -> Categories {
  parser.parse("""
    Runners: Ann, Bob, Cara, Dev, Eli
    Shirts: red, blue, green, gold, white
    Pets (with the *): cat, dog, fish, newt, pony
    """) catch _ {
    panic("these are valid")
  }
}

fn worded(first: Item, relation: Relation, second: Item) -> Text {
  clue(categories(), Clue { first, relation, second })
}

test "each kind of clue has its own words" {
  expect worded(ann, :somewhere_ahead, red) == "Ann finished somewhere ahead of the runner in red."
  expect worded(red, :immediately_ahead, ann)
    == "The runner in red finished immediately ahead of Ann."
  expect worded(ann, :next_to, bob) == "Ann and Bob finished next to each other."
  expect worded(red, :same, ann) == "Ann was in red."
  expect worded(cat, :different, blue) == "The runner with the cat wasn't in blue."
  expect worded(ann, :different, cat) == "Ann wasn't the runner with the cat."
  expect worded(ann, :different, place_item(0)) == "Ann didn't finish 1st."
  expect worded(red, :same, place_item(2)) == "The runner in red finished 3rd."
}

test "two clues that read the same mean the same" {
  shape = categories().shape()
  items = shape.items_in(0)[..2] + [ann, bob, red, blue, cat]
  var meanings = Map<Text, Clue>()
  for first in items {
    for second in items {
      for relation in Relation.all {
        told = Clue { first, relation, second }
        seen = meanings.get_or_insert(clue(categories(), told), told)
        is_mirror = seen == Clue { first: second, relation, second: first }
        expect seen == told or (is_mirror and relation is :same | :different)
      }
    }
  }
}

test "a step gives its clue, its grounds and its finding" {
  clues = [model.clue(red, :different, ann), model.clue(red, :somewhere_ahead, bob)]
  expect step(categories(), clues, Step { clue: 0, grounds: [], finding: cross(red, [ann]) })
    == "Clue 1 says that Ann wasn't in red."

  late = [place_item(4), place_item(2), place_item(3)]
  grounds = [Ground { finding: cross(bob, late), steps: [0, 3, 4] }]
  finding = cross(red, [place_item(1), place_item(2)])
  expect step(categories(), clues, Step { clue: 1, grounds, finding })
    == "The runner in red finished somewhere ahead of Bob (clue 2). "
      + "Bob finished 1st or 2nd (steps 1, 4 and 5). So the runner in red didn't finish 2nd or 3rd."

  expect stated(
    categories(),
    statement.plain(categories().shape(), cross(place_item(0), [cara, ann])),
  ) == "whoever finished 1st wasn't Ann or Cara"
}

test "a step that needs more than its clue doesn't say that the clue says it" {
  clues = [model.clue(ann, :same, red)]
  grounds = [Ground { finding: cross(red, [place_item(0)]), steps: [9] }]
  expect step(categories(), clues, Step { clue: 0, grounds, finding: cross(ann, [place_item(0)]) })
    == "Ann was in red (clue 1). The runner in red didn't finish 1st (step 10). "
      + "So Ann didn't finish 1st."
}

test "case and invisible characters don't tell two sentences apart" {
  // The last entry of each makes a sentence read like one about the others.
  (earlier, entry) = each(
    ("Runners: Ann, Bob, Cara\nShirts: red, blue", "red or blue"),
    ("Shirts: red, blue\nRunners: Ann", "in red"),
    ("Pairs: al, al and bo, cy", "bo and cy"),
  )
  (start, end) = (entry[..entry.size - 1], entry[entry.size - 1..])
  written = each(entry.upper_ascii(), "{start}{end.upper_ascii()}", "{start}\u{ad}{end}")
  clashing = parser.parse("{earlier}, {written}")
  expect double_meaning(clashing) is not none
  expect double_meaning(parser.parse("{earlier}, {written}x")) is none
}

test "a sentence has two meanings just when a reader would take its words for others" {
  (one, other, are_alike) = typing.two_words()
  shirts = parser.parse("Shirts: {one}, red, {other} or red")
  expect (double_meaning(shirts) is not none) == are_alike
}

test "an invisible character in a phrase doesn't change how a clue is worded" {
  phrase = each("in *", "racing for *", "with *")
  at = each(0..=phrase.size)
  plain = parser.parse("Runners: Ann, Bob\nKit ({phrase}): red, blue")
  pasted = parser.parse("Runners: Ann, Bob\nKit ({phrase[..at]}\u{200b}{phrase[at..]}): red, blue")
  told = model.clue(ann, :same, red)
  expect clue(pasted, told).replace("\u{200b}", "") == clue(plain, told)
}

// The tests from here on run the real main on a simulated machine.

test "a sentence that ends in an entry's full stop gets no second one" with scenarios {
  text = """
    Runners: Ann B., Ann C., Bob Jr.
    Clubs (from *): Ripon A.C., Otley A.C., Westward Ho!
    Distances (who ran * miles): 1.5, 15, 150
    """
  check_prints("full-stops", text, "--seed 1")
}

test "categories that would give a sentence two meanings are refused" with scenarios {
  (text, sentence) = each(
    ("Runners: Ann, Bob, Cara\nShirts: red, blue, red or blue", "Ann was in red or blue"),
    ("Runners: Ann, Bob, Cara\nShirts: red, blue, Red or Blue", "Ann was in red or blue"),
    ("Runners: Ann, in red\nShirts: red, blue", "Ann was in red"),
    ("Pairs: Al, Al and Bo, Bo and Cy, Cy", "Al and Bo and Cy finished next to each other"),
    ("Runners: Ian, ıan", "Ian finished 1st"),
  )
  with_tool(() => {
    write_file("odd", text)
    message = "race: \"{sentence}\" would have two meanings, so reword an entry or a phrase\n"
    expect run_command("odd") == CommandResult { exit_code: 1, stderr: message }
  })
}

test "an entry may hold \"and\" or \"or\" if it can only be read one way" with scenarios {
  with_tool(() => {
    write_file("odd", "Runners: Ann, Bob, Cara\nShirts: red, red and white, white or cream")
    expect run_command("odd").exit_code == 0
  })
}
