// These tests run the real main on a simulated machine. Other modules' tests use the helpers too.
import server/scenarios { CommandResult, main_host, read_file, run_command, write_file }

pub const trio = "Runners: Ann, Bob, Cara\nShirts: red, blue, green\n"
const uneven = "Runners: Ann, Bob, Cara\nShirts: red, blue\n"

pub fn with_tool(scene: fn()) {
  scenarios.run(main, autostart: false, files: [("trio", trio), ("uneven", uneven)], scene)
}

const expected_files = embed "../test/expected/"

// What the file of that name in test/expected/ holds.
fn expected(name: Str) -> Text {
  (_, contents) = expected_files.first_where(each => each.0 == name) else panic("it's there")
  contents.utf8_lossy()
}

// Checks that some categories print just what the file of that name in test/expected/ holds.
fn check_prints(name: Str, text: Str, options: Str) {
  with_tool(() => {
    write_file("c", text)
    expect run_command("c {options}") == CommandResult { stdout: expected("{name}.txt") }
  })
}

// Every name in the working folder and below it, with what a file holds.
pub fn all_files() -> Map<Text, List<u8>> {
  main_host().run_function(() => {
    Map.of(io.walk(".", _ => true), entry => {
      (copy entry.name, if entry.stat.kind is :file { io.read(entry.path) } else { [] })
    })
  })
}

fn number_in(printed: Str) -> Text {
  printed.lines()[0].trim_prefix("Who Won the Race? (puzzle ").cut(',').0
}

test "it prints the clues, the result and the key" with scenarios {
  with_tool(() => {
    expect run_command("trio --seed 1") == CommandResult { stdout: expected("trio-1.txt") }
    expect run_command("trio --seed 1 --title Relay").stdout.starts_with("Relay (puzzle 1, easy)\n")
  })
}

const club: [u8] = embed "../examples/club.txt"

test "the club's puzzle 1 has the same text and pages as ever, byte for byte" with scenarios {
  with_tool(() => {
    write_file("club", club)
    expect run_command("club --seed 1 --page puzzle.svg --key key.svg")
      == CommandResult { stdout: expected("club-1.txt") }
    expect read_file("puzzle.svg") == expected("club-1-page.svg")
    expect read_file("key.svg") == expected("club-1-key.svg")
  })
}

test "the text and both pages show the level" with scenarios {
  (seed, level) = each((1, "hard"), (6, "easy"), (18, "medium"))
  with_tool(() => {
    write_file("club", club)
    ran = run_command("club --seed {seed} --page page.svg --key key.svg")
    expect ran.stdout.starts_with("Who Won the Race? (puzzle {seed}, {level})\n")

    subtitle = "Puzzle {seed}, {level}. Use the clues to work out who finished where."
    expect (read_file("page.svg") else "").contains(">{subtitle}<")
    expect (read_file("key.svg") else "").contains(">The key to puzzle {seed}, {level}.<")
  })
}

test "a fresh puzzle can be made again from its number" with scenarios {
  with_tool(() => {
    fresh = run_command("trio")
    seed = number_in(fresh.stdout)
    expect run_command("trio --seed {seed}") == fresh
  })
}

test "a fresh puzzle's pages have its number, and it makes them both again" with scenarios {
  with_tool(() => {
    fresh = run_command("trio --page page.svg --key key.svg")
    seed = number_in(fresh.stdout)
    level =
      fresh.stdout.lines()[0].trim_prefix("Who Won the Race? (puzzle {seed}, ").trim_suffix(")")
    expect (read_file("page.svg") else "").contains(">Puzzle {seed}, {level}. ")
    expect (read_file("key.svg") else "").contains(">The key to puzzle {seed}, {level}.<")

    // An editor may only ask for the key when the next issue is due.
    expect run_command("trio --seed {seed} --key later-key.svg") == fresh
    expect run_command("trio --seed {seed} --page later-page.svg") == fresh
    expect read_file("later-key.svg") == read_file("key.svg")
    expect read_file("later-page.svg") == read_file("page.svg")
  })
}

const four = "Runners: Ann, Bob, Cara, Dev\nShirt colors: red, blue, green, gold\n"
const four_with_towns = four + "Hometowns: Bath, Derby, Leeds, Ripon\n"
const three = "Runners: Ann, Bob, Cara\nShirt colors: red, blue, green\n"

test "it gives the first match, and that number alone remakes the text and both pages"
    with scenarios {
  (text, options, seed) = each(
    (three, "--seed 4", 4),
    (four, "--seed 1 --level hard", 13),
    (four, "--seed 2 --level medium --max-clues 6", 16),
    (three, "--seed 18446744073709551614 --level easy", 0),
    (four_with_towns, "--seed 436 --max-clues 6", 635),
    (three, "--seed 4 --max-clues 99999999999999999999999", 4),
  )
  with_tool(() => {
    write_file("c", text)
    found = run_command("c {options} --page page.svg --key key.svg")
    expect found == CommandResult { stdout: expected("search-{seed}.txt") }
    expect run_command("c --seed {seed} --page later-page.svg --key later-key.svg") == found
    expect read_file("later-page.svg") == read_file("page.svg")
    expect read_file("later-key.svg") == read_file("key.svg")
  })
}

test "with no match it prints and saves nothing, and gives each level's fewest clues"
    with scenarios {
  (text, options, ending) = each(
    (three, "--seed 1 --level hard", "1 (fewest clues: easy 3, medium 3, hard none)"),
    (three, "--seed 1 --level easy --max-clues 1", "1 (fewest clues: easy 3, medium 3, hard none)"),
    (four_with_towns, "--seed 435 --max-clues 6", "435 (fewest clues: easy 7, medium 7, hard 7)"),
  )
  with_tool(() => {
    write_file("c", text)
    write_file("page.svg", "last month's")
    before = all_files()
    expect run_command("c {options} --page page.svg --key key.svg") == CommandResult {
      exit_code: 1,
      stderr: "race: no match in 200 puzzles from number {ending}\n",
    }

    expect all_files() == before
  })
}

test "a bad level or number of clues is refused" with scenarios {
  with_tool(() => {
    for (option, values) in [
      ("--level", "tricky,Easy,e,1,"),
      ("--max-clues", "0,00,-1,2.5,1e3,six,"),
    ] {
      for value in values.split(',') {
        ran = run_command("trio {option}={value}")
        expect ran.exit_code == 2 and ran.stdout == "" and ran.stderr.contains(option)
      }
    }
  })
}

test "a fresh search finds a short number that makes its puzzle again" with scenarios {
  with_tool(() => {
    fresh = run_command("trio --level medium")
    seed = number_in(fresh.stdout)
    expect seed.size <= 6 and fresh.stdout.contains("(puzzle {seed}, medium)\n")
    expect run_command("trio --seed {seed}") == fresh
  })
}

const full_names = "Runners: Ann Lee, Bob Okafor, Cara Singh\nShirt colors: red, blue, green\n"

test "--first-names shortens the runners in the clues and steps, and nothing else" with scenarios {
  (text, options, name) = each(
    (full_names, "--seed 4 --first-names", "short"),
    (full_names, "--seed 4", "full"),
    (
      "Runners: Anne-Marie Roy, Olu, Mary Jo van Dijk, Tomás O'Hara\n"
        + "Hometowns: New York, St Ives, Bath, Milton Keynes\n",
      "--seed 3 --first-names",
      "odd",
    ),
    (
      "Coaches (coached by *): Pat Doyle, Sue Marsh, Tim Frost\n"
        + "Names: Ann Lee, Bob Okafor, Cara Singh\n"
        + "Nicknames (*): Mountain Goat, Steady Eddie, Pocket Rocket\n",
      "--seed 2 --title \"Ann Lee's Last Race\" --first-names",
      "coached",
    ),
    (
      "Runners: Ann Lee, Bob Okafor, Cara Singh, Dev Patel\nShirt colors: red, blue, green, gold\n",
      "--seed 2 --level medium --max-clues 6 --first-names",
      "searched",
    ),
    (
      "Shirts: sky blue, dark red\nHometowns: New York, St Ives\n",
      "--seed 1 --first-names",
      "nameless",
    ),
    (
      "Runners: Ann Lee, Ann Roy, Eddie Fox, Cy Ng\nNicknames (*): Eddie, Goat, Rocket, Hare\n",
      "--seed 1 --first-names",
      "misread",
    ),
  )
  check_prints("first-names-{name}", text, options)
}

test "two runners with one first name are told apart in the same puzzle" with scenarios {
  with_tool(() => {
    write_file("c", full_names.replace("Cara", "Ann"))
    whole = run_command("c --seed 4").stdout
    expect whole.contains("\n1. The runner in green finished immediately ahead of Ann Lee.\n")
    shortened = whole.replace("Bob Okafor was", "Bob was").replace("Bob Okafor fin", "Bob fin")
    expect shortened != whole
    expect run_command("c --seed 4 --first-names") == CommandResult { stdout: shortened }
  })
}

test "--first-names takes no value, and a run that fails without it fails in the same way"
    with scenarios {
  with_tool(() => {
    expect run_command("trio --first-names=yes").exit_code == 2
    expect run_command("--first-names trio --seed 1") == run_command("trio --seed 1")

    write_file("full", full_names)
    write_file("odd", "Runners: Ann Lee, in red\nShirts: red, blue")
    for command in ["uneven", "odd", "full --seed 1 --level hard"] {
      refusal = run_command(command)
      expect refusal.exit_code == 1 and run_command("{command} --first-names") == refusal
    }
  })
}

test "runners stay whole if only a full stop or a mark's shape sets their first names apart"
    with scenarios {
  (name, runners, seed) = each(
    ("doctors", "Dr. Patel, Dr Fox, Ann Lee", 27),
    ("look-alikes", "D'Arcy Lee, D’Arcy Roy, Anne-Marie Lee, Anne\u{2010}Marie Roy, Cy Ng", 1),
  )
  check_prints(name, "Runners: {runners}\n", "--seed {seed} --first-names")
}

test "two runners are refused if only a full stop sets them apart" with scenarios {
  with_tool(() => {
    write_file("c", "Runners: Sam B., Sam B, Ann\n")
    message = "race: line 1: two entries would both be called \"Sam B\"\n"
    expect run_command("c --seed 27") == CommandResult { exit_code: 1, stderr: message }
  })
}

test "colors or clubs that come first aren't taken for the runners" with scenarios {
  (name, earlier, seed) = each(
    ("colour-first", "Colour of shirt: red, sky blue, green\nAthletes (*)", 2),
    ("clubs-first", "Running clubs: Ripon Runners, York Harriers, New Marske\nRunners", 1),
  )
  check_prints(name, "{earlier}: Ann Lee, Bob Roy, Cy Ng\n", "--seed {seed} --first-names")
}

test "files that each begin with a byte order mark can be joined" with scenarios {
  files: List<Text> = [
    "Shirts: red, blue, green",
    "# old: a, b, c",
    "",
    "Runners: Ann Lee, Bob Roy, Cy Ng",
  ]
  joined = files.map(file => "\u{feff}{file}\r\n").join("")
  check_prints("joined", joined, "--seed 1 --first-names")
}

test "shirts are still worn if a zero-width space follows their heading" with scenarios {
  text = "Shirts\u{200b}: red, sky blue, green\nRunners: Ann Lee, Bob Roy, Cy Ng\n"
  check_prints("zero-width", text, "--seed 1")
}

test "a sentence that ends in an entry's full stop gets no second one" with scenarios {
  text = """
    Runners: Ann B., Ann C., Bob Jr.
    Clubs (from *): Ripon A.C., Otley A.C., Westward Ho!
    Distances (who ran * miles): 1.5, 15, 150
    """
  check_prints("full-stops", text, "--seed 1")
}

test "a line that begins with # is skipped, and each heading's singular is guessed" with scenarios {
  text = """
    # of marathons: 1, 2, 3
    Runners: Ann, Bob, Cy
    Hobbies: chess, golf, darts
    Ties: plain, spotted, striped
    Cities: Ely, Leeds, York
    """
  check_prints("guessed-singulars", text, "--seed 1")
}

test "a heading may hold Places or Time if it says more" with scenarios {
  text = "Runners: Ann, Bob\nPlaces (of birth): Ely, York\nTime (h:mm) of start: 9:00, 9:05\n"
  check_prints("asides", text, "--seed 1")
}

test "a mistake in the categories is reported with its line" with scenarios {
  (text, start) = each(
    ("Waves: 1st, 2nd\nAthletes (*): Ann, Bob\n", "line 1: \"1st\" would be taken for a finishing"),
    ("Runners: Ann, \u{301}\n", "line 1: an entry is blank"),
    ("Runners: Ann, Bob\r\u{200b}\r\u{301}\r", "line 3: expected a heading, a colon and a list"),
  )
  with_tool(() => {
    write_file("c", text)
    ran = run_command("c --seed 1")
    expect ran.exit_code == 1 and ran.stdout == "" and ran.stderr.starts_with("race: {start}")
  })
}

type HighestDraw {}

HighestDraw is Random {
  fn below(self, n: Int) -> Int { n - 1 }
  fn bytes(self, n: Int) -> List<u8> { List.filled(n, u8(255)) }
}

test "the last number that a fresh run can try is 999,999" with Random = HighestDraw {} {
  expect fresh_start(Wish {}) == 999_999
  expect fresh_start(each(Wish { level: :hard }, Wish { max_clues: 9 })) + 199 == 999_999
}

test "each mistake has its message and its exit code" with scenarios {
  with_tool(() => {
    message = "race: line 2: there are 2 entries here, but 3 in the first category\n"
    expect run_command("uneven") == CommandResult { exit_code: 1, stderr: message }
    expect run_command("x")
      == CommandResult { exit_code: 2, stderr: "race: \"x\": no such file or folder\n" }
    expect run_command("trio --seed -1").exit_code == 2
    expect run_command("trio --title=").stderr.contains("has to be one line of text")
    expect run_command("trio --title=\u{ad}").stderr.contains("has to be one line of text")
  })
}

test "times are refused, and nothing is printed or saved" with scenarios {
  with_tool(() => {
    write_file("timed", "Runners: Ann, Bob, Cara\nTimes: 20:01, 21:30, 25:00\n")
    message = "race: line 2: \"Times\" would give the finishing order, which every puzzle has, "
      + "so leave it out or rename it\n"
    expect run_command("timed --seed 2 --page page.svg --key key.svg")
      == CommandResult { exit_code: 1, stderr: message }
    expect read_file("page.svg") is none and read_file("key.svg") is none

    write_file("medals", "{trio}MEDAL (who won *): gold, silver, bronze\n")
    refusal = run_command("medals --seed 1")
    expect refusal.exit_code == 1 and refusal.stderr.starts_with("race: line 3: \"MEDAL\" would")
  })
}

test "categories that would give a sentence two meanings are refused" with scenarios {
  (text, sentence) = each(
    ("Runners: Ann, Bob, Cara\nShirts: red, blue, red or blue", "Ann was in red or blue"),
    ("Runners: Ann, Bob, Cara\nShirts: red, blue, Red or Blue", "Ann was in red or blue"),
    ("Runners: Ann, in red\nShirts: red, blue", "Ann was in red"),
    ("Pairs: Al, Al and Bo, Bo and Cy, Cy", "Al and Bo and Cy finished next to each other"),
    ("Runners: Ian, ıan", "Ian finished 1st"),
  )
  with_tool(() => {
    write_file("odd", text)
    message = "race: \"{sentence}\" would have two meanings, so reword an entry or a phrase\n"
    expect run_command("odd") == CommandResult { exit_code: 1, stderr: message }
  })
}

test "an entry may hold \"and\" or \"or\" if it can only be read one way" with scenarios {
  with_tool(() => {
    write_file("odd", "Runners: Ann, Bob, Cara\nShirts: red, red and white, white or cream")
    expect run_command("odd").exit_code == 0
  })
}
