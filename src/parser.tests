import ./parsing { problem_in }
import ./race { Shape }

test "the places come first, and comments and spare whitespace are ignored" {
  read =
    parse("\u{feff}# Spring race\r\n\r\n  Harriers :\tAnn  Lee ,Bob\r\nBest (in *): 9:05, 9:30")
  expect read.all == [
    Category { heading: "Place", style: :place, entries: ["1st", "2nd"] },
    Category { heading: "Harriers", style: :name, entries: ["Ann Lee", "Bob"] },
    Category { heading: "Best", style: :phrase("in ", ""), entries: ["9:05", "9:30"] },
  ]
  expect read.shape() == Shape { runners: 2, categories: 3 }
}

test "a mistake is reported with its line" {
  expect problem_in("# nothing\n") == "there are no categories"
  expect problem_in("\nAnn, Bob").starts_with("line 2: expected a heading, a colon and a list")
  expect problem_in("(in *): red, blue") == "line 1: the heading is missing"
  expect problem_in("Runners: Ann, Bob,") == "line 1: an entry is blank"
  expect problem_in("Runners: Ann").starts_with("line 1: a race needs two or more runners")
  expect problem_in("Hats (* *): a, b") == "line 1: a phrase can only have one *"
  expect problem_in("Runners: A\u{1b}, B") == "line 1: there's a character that can't be printed"
  expect problem_in("Runners: A, B\nPets: a, b, c")
    == "line 2: there are 3 entries here, but 2 in the first category"
  expect problem_in("Runners: A, B\nPlace: 1, 2")
    == "line 2: leave out the places, which every puzzle has"
  expect problem_in("Pets: a, b\npets: c, d")
    == "line 2: there's already a category called \"pets\""
}

test "no two entries or places may be described alike" {
  expect problem_in("Runners: Ann, ANN") == "line 1: two entries would both be called \"ANN\""
  expect problem_in("Shirts: red, blue\nHats (in *): green, red")
    == "line 2: two entries would both be called \"the runner in red\""
  expect problem_in("Shirts: red, blue\nHats (in the * hat): blue, red") == "none"
  expect problem_in("Runners: Ann, Whoever finished 2nd")
    == "line 1: two entries would both be called \"Whoever finished 2nd\""
}

test "a mistake in the runners' line isn't blamed on the first" {
  expect problem_in("Waves: 1st, 2nd\nRunners: Ann, Bob,") == "line 2: an entry is blank"
}

test "a place's name is only an entry if a phrase says what else it means" {
  entry = each("1st", "2ND", "3r\u{ad}d", "1st.")
  list = each("{entry}, Ann, Bob", "Ann, Bob, {entry}")
  earlier = "Shirts: red, blue, green\n"
  as_names = each("Waves", "Runners", "{earlier}Names", "{earlier}Waves (*)")
  expect problem_in("{as_names}: {list}")
    .contains("\"{entry}\" would be taken for a finishing place")
  expect problem_in("{each("{earlier}Waves", "Waves (in the * wave)")}: {list}") == "none"

  // A first heading that isn't known only gives names if no later one is Runners or Names.
  expect problem_in("Waves: 1st, 2nd\nAthletes (*): Ann, Bob")
    == "line 1: \"1st\" would be taken for a finishing place, so give this category a phrase"
  expect problem_in("Waves: 1st, 2nd\nRunners: Ann, Bob") == "none"
}

test "any text is read or refused" (label: Text, list: Text) {
  read = parse("{label}:{list},x") catch _ { return }
  expect read.all.all(category => category.entries.size == read.shape().runners)
}
