// These tests run the real main on a simulated machine.
import server/scenarios { CommandResult, read_file, run_command, write_file }

const club = "Runners: Ann, Bob, Cara\nShirts: red, blue, green\n"
const uneven = "Runners: Ann, Bob, Cara\nShirts: red, blue\n"

fn with_tool(scene: fn()) {
  scenarios.run(main, autostart: false, files: [("club", club), ("uneven", uneven)], scene)
}

fn number_in(printed: Str) -> Text {
  printed.lines()[0].trim_prefix("Who Won the Race? (puzzle ").trim_suffix(")")
}

const club_puzzle: [u8] = embed "../test/club-1.txt"

test "it prints the clues, the result and the key" with scenarios {
  with_tool(() => {
    expect run_command("club --seed 1") == CommandResult { stdout: club_puzzle.utf8_lossy() }
    expect run_command("club --seed 1 --title Relay").stdout.starts_with("Relay (puzzle 1)\n")
  })
}

test "a fresh puzzle can be made again from its number" with scenarios {
  with_tool(() => {
    fresh = run_command("club")
    seed = number_in(fresh.stdout)
    expect run_command("club --seed {seed}") == fresh
  })
}

test "a fresh puzzle's pages have its number, and it makes them both again" with scenarios {
  with_tool(() => {
    fresh = run_command("club --page page.svg --key key.svg")
    seed = number_in(fresh.stdout)
    expect (read_file("page.svg") else "").contains(">Puzzle {seed}. ")
    expect (read_file("key.svg") else "").contains(">The key to puzzle {seed}.<")

    // An editor may only ask for the key when the next issue is due.
    expect run_command("club --seed {seed} --key later-key.svg") == fresh
    expect run_command("club --seed {seed} --page later-page.svg") == fresh
    expect read_file("later-key.svg") == read_file("key.svg")
    expect read_file("later-page.svg") == read_file("page.svg")
  })
}

test "each mistake has its message and its exit code" with scenarios {
  with_tool(() => {
    message = "race: line 2: there are 2 entries here, but 3 in the first category\n"
    expect run_command("uneven") == CommandResult { exit_code: 1, stderr: message }
    expect run_command("x")
      == CommandResult { exit_code: 2, stderr: "race: \"x\": no such file or folder\n" }
    expect run_command("club --seed -1").exit_code == 2
    expect run_command("club --title=").stderr.contains("has to be one line of text")
    expect run_command("club --title=\u{ad}").stderr.contains("has to be one line of text")
  })
}

test "times are refused, and nothing is printed or saved" with scenarios {
  with_tool(() => {
    write_file("timed", "Runners: Ann, Bob, Cara\nTimes: 20:01, 21:30, 25:00\n")
    message = "race: line 2: \"Times\" would give the finishing order, which every puzzle has, "
      + "so leave it out or rename it\n"
    expect run_command("timed --seed 2 --page page.svg --key key.svg")
      == CommandResult { exit_code: 1, stderr: message }
    expect read_file("page.svg") is none and read_file("key.svg") is none
  })
}

test "categories that would give a sentence two meanings are refused" with scenarios {
  (text, sentence) = each(
    ("Runners: Ann, Bob, Cara\nShirts: red, blue, red or blue", "Ann was in red or blue"),
    ("Runners: Ann, in red\nShirts: red, blue", "Ann was in red"),
    ("Pairs: Al, Al and Bo, Bo and Cy, Cy", "Al and Bo and Cy finished next to each other"),
    ("Runners: Ian, ıan", "Ian finished 1st"),
  )
  with_tool(() => {
    write_file("odd", text)
    message = "race: \"{sentence}\" would have two meanings, so reword an entry or a phrase\n"
    expect run_command("odd") == CommandResult { exit_code: 1, stderr: message }
  })
}

test "an entry may hold \"and\" or \"or\" if it can only be read one way" with scenarios {
  with_tool(() => {
    write_file("odd", "Runners: Ann, Bob, Cara\nShirts: red, red and white, white or cream")
    expect run_command("odd").exit_code == 0
  })
}

test "it saves the page, but never over the categories" with scenarios {
  with_tool(() => {
    expect run_command("club --seed 1 --page page.svg") == run_command("club --seed 1")
    expect (read_file("page.svg") else "").contains("Ann finished somewhere ahead of Bob.")

    message = "race: --page would overwrite the categories\n"
    expect run_command("club --page ./club") == CommandResult { exit_code: 2, stderr: message }
    expect read_file("club") == club
    expect run_command("club --page missing/page.svg").exit_code == 3
  })
}

test "it saves the key, but never where readers would get it" with scenarios {
  with_tool(() => {
    expect run_command("club --seed 1 --key key.svg").exit_code == 0
    expect (read_file("key.svg") else "").contains("Clue 2 says that Cara")
    expect run_command("club --key club").exit_code == 2

    refusal = CommandResult { exit_code: 2, stderr: "race: --page and --key name the same file\n" }
    expect run_command("club --page new.svg --key ./new.svg") == refusal
    expect read_file("new.svg") is none
    expect run_command("club --page key.svg --key key.svg") == refusal
  })
}

test "the page isn't replaced if the key can't be saved" with scenarios {
  with_tool(() => {
    expect run_command("club --seed 1 --page p.svg --key k.svg").exit_code == 0
    page = read_file("p.svg")
    message = "race: \"nodir/k.svg\": no such file or folder\n"
    expect run_command("club --seed 2 --page p.svg --key nodir/k.svg")
      == CommandResult { exit_code: 3, stderr: message }
    expect read_file("p.svg") == page
  })
}
