// These tests run the real main on a simulated machine. Other modules' tests use the helpers too.
import server/scenarios { CommandResult, main_host, read_file, run_command, write_file }

pub const trio = "Runners: Ann, Bob, Cara\nShirts: red, blue, green\n"
const uneven = "Runners: Ann, Bob, Cara\nShirts: red, blue\n"

pub fn with_tool(scene: fn()) {
  scenarios.run(main, autostart: false, files: [("trio", trio), ("uneven", uneven)], scene)
}

const expected_files = embed "../test/expected/"

// What the file of that name in test/expected/ holds.
pub fn expected(name: Str) -> Text {
  (_, contents) = expected_files.first_where(each => each.0 == name) else panic("it's there")
  contents.utf8_lossy()
}

// Checks that some categories print just what the file of that name in test/expected/ holds.
pub fn check_prints(name: Str, text: Str, options: Str) {
  with_tool(() => {
    write_file("c", text)
    expect run_command("c {options}") == CommandResult { stdout: expected("{name}.txt") }
  })
}

// Every name in the working folder and below it, with what a file holds.
pub fn all_files() -> Map<Text, List<u8>> {
  main_host().run_function(() => {
    Map.of(io.walk(".", _ => true), entry => {
      (copy entry.name, if entry.stat.kind is :file { io.read(entry.path) } else { [] })
    })
  })
}

pub fn number_in(printed: Str) -> Text {
  printed.lines()[0].trim_prefix("Who Won the Race? (puzzle ").cut(',').0
}

test "it prints the clues, the result and the key" with scenarios {
  with_tool(() => {
    expect run_command("trio --seed 1") == CommandResult { stdout: expected("trio-1.txt") }
    expect run_command("trio --seed 1 --title Relay").stdout.starts_with("Relay (puzzle 1, easy)\n")
  })
}

const club: [u8] = embed "../examples/club.txt"

test "the club's puzzle 1 has the same text and pages as ever, byte for byte" with scenarios {
  with_tool(() => {
    write_file("club", club)
    expect run_command("club --seed 1 --page puzzle.svg --key key.svg")
      == CommandResult { stdout: expected("club-1.txt") }
    expect read_file("puzzle.svg") == expected("club-1-page.svg")
    expect read_file("key.svg") == expected("club-1-key.svg")
  })
}

test "the text and both pages show the level" with scenarios {
  (seed, level) = each((1, "hard"), (6, "easy"), (18, "medium"))
  with_tool(() => {
    write_file("club", club)
    ran = run_command("club --seed {seed} --page page.svg --key key.svg")
    expect ran.stdout.starts_with("Who Won the Race? (puzzle {seed}, {level})\n")

    subtitle = "Puzzle {seed}, {level}. Use the clues to work out who finished where."
    expect (read_file("page.svg") else "").contains(">{subtitle}<")
    expect (read_file("key.svg") else "").contains(">The key to puzzle {seed}, {level}.<")
  })
}

test "a fresh puzzle can be made again from its number" with scenarios {
  with_tool(() => {
    fresh = run_command("trio")
    seed = number_in(fresh.stdout)
    expect run_command("trio --seed {seed}") == fresh
  })
}

test "a fresh puzzle's pages have its number, and it makes them both again" with scenarios {
  with_tool(() => {
    fresh = run_command("trio --page page.svg --key key.svg")
    seed = number_in(fresh.stdout)
    level =
      fresh.stdout.lines()[0].trim_prefix("Who Won the Race? (puzzle {seed}, ").trim_suffix(")")
    expect (read_file("page.svg") else "").contains(">Puzzle {seed}, {level}. ")
    expect (read_file("key.svg") else "").contains(">The key to puzzle {seed}, {level}.<")

    // An editor may only ask for the key when the next issue is due.
    expect run_command("trio --seed {seed} --key later-key.svg") == fresh
    expect run_command("trio --seed {seed} --page later-page.svg") == fresh
    expect read_file("later-key.svg") == read_file("key.svg")
    expect read_file("later-page.svg") == read_file("page.svg")
  })
}

test "a bad level or number of clues is refused" with scenarios {
  with_tool(() => {
    for (option, values) in [
      ("--level", "tricky,Easy,e,1,"),
      ("--max-clues", "0,00,-1,2.5,1e3,six,"),
    ] {
      for value in values.split(',') {
        ran = run_command("trio {option}={value}")
        expect ran.exit_code == 2 and ran.stdout == "" and ran.stderr.contains(option)
      }
    }
  })
}

type HighestDraw {}

HighestDraw is Random {
  fn below(self, n: Int) -> Int { n - 1 }
  fn bytes(self, n: Int) -> List<u8> { List.filled(n, u8(255)) }
}

test "the last number that a fresh run can try is 999,999" with Random = HighestDraw {} {
  expect fresh_start(Wish {}) == 999_999
  expect fresh_start(each(Wish { level: :hard }, Wish { max_clues: 9 })) + 199 == 999_999
}

test "each mistake has its message and its exit code" with scenarios {
  with_tool(() => {
    message = "race: line 2: there are 2 entries here, but 3 in the first category\n"
    expect run_command("uneven") == CommandResult { exit_code: 1, stderr: message }
    expect run_command("x")
      == CommandResult { exit_code: 2, stderr: "race: \"x\": no such file or folder\n" }
    expect run_command("trio --seed -1").exit_code == 2
    expect run_command("trio --title=").stderr.contains("has to be one line of text")
    expect run_command("trio --title=\u{ad}").stderr.contains("has to be one line of text")
  })
}
