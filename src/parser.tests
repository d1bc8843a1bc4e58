import server/scenarios { CommandResult, read_file, run_command, write_file }
import ./main { check_prints, trio, with_tool }
import ./parsing { problem_in }
import ./race { Shape }

test "the places come first, and comments and spare whitespace are ignored" {
  read =
    parse("\u{feff}# Spring race\r\n\r\n  Harriers :\tAnn  Lee ,Bob\r\nBest (in *): 9:05, 9:30")
  expect read.all == [
    Category { heading: "Place", style: :place, entries: ["1st", "2nd"] },
    Category { heading: "Harriers", style: :name, entries: ["Ann Lee", "Bob"] },
    Category { heading: "Best", style: :phrase("in ", ""), entries: ["9:05", "9:30"] },
  ]
  expect read.shape() == Shape { runners: 2, categories: 3 }
}

test "a mistake is reported with its line" {
  expect problem_in("# nothing\n") == "there are no categories"
  expect problem_in("\nAnn, Bob").starts_with("line 2: expected a heading, a colon and a list")
  expect problem_in("(in *): red, blue") == "line 1: the heading is missing"
  expect problem_in("Runners: Ann, Bob,") == "line 1: an entry is blank"
  expect problem_in("Runners: Ann").starts_with("line 1: a race needs two or more runners")
  expect problem_in("Hats (* *): a, b") == "line 1: a phrase can only have one *"
  expect problem_in("Runners: A\u{1b}, B") == "line 1: there's a character that can't be printed"
  expect problem_in("Runners: A, B\nPets: a, b, c")
    == "line 2: there are 3 entries here, but 2 in the first category"
  expect problem_in("Runners: A, B\nPlace: 1, 2")
    == "line 2: leave out the places, which every puzzle has"
  expect problem_in("Pets: a, b\npets: c, d")
    == "line 2: there's already a category called \"pets\""
}

test "no two entries or places may be described alike" {
  expect problem_in("Runners: Ann, ANN") == "line 1: two entries would both be called \"ANN\""
  expect problem_in("Shirts: red, blue\nHats (in *): green, red")
    == "line 2: two entries would both be called \"the runner in red\""
  expect problem_in("Shirts: red, blue\nHats (in the * hat): blue, red") == "none"
  expect problem_in("Runners: Ann, Whoever finished 2nd")
    == "line 1: two entries would both be called \"Whoever finished 2nd\""
}

test "a mistake in the runners' line isn't blamed on the first" {
  expect problem_in("Waves: 1st, 2nd\nRunners: Ann, Bob,") == "line 2: an entry is blank"
}

test "a place's name is only an entry if a phrase says what else it means" {
  entry = each("1st", "2ND", "3r\u{ad}d", "1st.")
  list = each("{entry}, Ann, Bob", "Ann, Bob, {entry}")
  earlier = "Shirts: red, blue, green\n"
  as_names = each("Waves", "Runners", "{earlier}Names", "{earlier}Waves (*)")
  expect problem_in("{as_names}: {list}")
    .contains("\"{entry}\" would be taken for a finishing place")
  expect problem_in("{each("{earlier}Waves", "Waves (in the * wave)")}: {list}") == "none"

  // A first heading that isn't known only gives names if no later one is Runners or Names.
  expect problem_in("Waves: 1st, 2nd\nAthletes (*): Ann, Bob")
    == "line 1: \"1st\" would be taken for a finishing place, so give this category a phrase"
  expect problem_in("Waves: 1st, 2nd\nRunners: Ann, Bob") == "none"
}

test "any text is read or refused" (label: Text, list: Text) {
  read = parse("{label}:{list},x") catch _ { return }
  expect read.all.all(category => category.entries.size == read.shape().runners)
}

// The tests from here on run the real main on a simulated machine.

test "colors or clubs that come first aren't taken for the runners" with scenarios {
  (name, earlier, seed) = each(
    ("colour-first", "Colour of shirt: red, sky blue, green\nAthletes (*)", 2),
    ("clubs-first", "Running clubs: Ripon Runners, York Harriers, New Marske\nRunners", 1),
  )
  check_prints(name, "{earlier}: Ann Lee, Bob Roy, Cy Ng\n", "--seed {seed} --first-names")
}

test "files that each begin with a byte order mark can be joined" with scenarios {
  files: List<Text> = [
    "Shirts: red, blue, green",
    "# old: a, b, c",
    "",
    "Runners: Ann Lee, Bob Roy, Cy Ng",
  ]
  joined = files.map(file => "\u{feff}{file}\r\n").join("")
  check_prints("joined", joined, "--seed 1 --first-names")
}

test "shirts are still worn if a zero-width space follows their heading" with scenarios {
  text = "Shirts\u{200b}: red, sky blue, green\nRunners: Ann Lee, Bob Roy, Cy Ng\n"
  check_prints("zero-width", text, "--seed 1")
}

test "a line that begins with # is skipped, and each heading's singular is guessed" with scenarios {
  text = """
    # of marathons: 1, 2, 3
    Runners: Ann, Bob, Cy
    Hobbies: chess, golf, darts
    Ties: plain, spotted, striped
    Cities: Ely, Leeds, York
    """
  check_prints("guessed-singulars", text, "--seed 1")
}

test "a heading may hold Places or Time if it says more" with scenarios {
  text = "Runners: Ann, Bob\nPlaces (of birth): Ely, York\nTime (h:mm) of start: 9:00, 9:05\n"
  check_prints("asides", text, "--seed 1")
}

test "two runners are refused if only a full stop sets them apart" with scenarios {
  with_tool(() => {
    write_file("c", "Runners: Sam B., Sam B, Ann\n")
    message = "race: line 1: two entries would both be called \"Sam B\"\n"
    expect run_command("c --seed 27") == CommandResult { exit_code: 1, stderr: message }
  })
}

test "times are refused, and nothing is printed or saved" with scenarios {
  with_tool(() => {
    write_file("timed", "Runners: Ann, Bob, Cara\nTimes: 20:01, 21:30, 25:00\n")
    message = "race: line 2: \"Times\" would give the finishing order, which every puzzle has, "
      + "so leave it out or rename it\n"
    expect run_command("timed --seed 2 --page page.svg --key key.svg")
      == CommandResult { exit_code: 1, stderr: message }
    expect read_file("page.svg") is none and read_file("key.svg") is none

    write_file("medals", "{trio}MEDAL (who won *): gold, silver, bronze\n")
    refusal = run_command("medals --seed 1")
    expect refusal.exit_code == 1 and refusal.stderr.starts_with("race: line 3: \"MEDAL\" would")
  })
}

test "a mistake in the categories is reported with its line" with scenarios {
  (text, start) = each(
    ("Waves: 1st, 2nd\nAthletes (*): Ann, Bob\n", "line 1: \"1st\" would be taken for a finishing"),
    ("Runners: Ann, \u{301}\n", "line 1: an entry is blank"),
    ("Runners: Ann, Bob\r\u{200b}\r\u{301}\r", "line 3: expected a heading, a colon and a list"),
  )
  with_tool(() => {
    write_file("c", text)
    ran = run_command("c --seed 1")
    expect ran.exit_code == 1 and ran.stdout == "" and ran.stderr.starts_with("race: {start}")
  })
}
