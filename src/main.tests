// These tests run the real main on a simulated machine.
import file_details
import system { FakeDisk }
import server/scenarios {
  CommandResult, main_host, read_file, read_file_bytes, run_command, write_file,
}

const trio = "Runners: Ann, Bob, Cara\nShirts: red, blue, green\n"
const uneven = "Runners: Ann, Bob, Cara\nShirts: red, blue\n"

fn with_tool(scene: fn()) {
  scenarios.run(main, autostart: false, files: [("trio", trio), ("uneven", uneven)], scene)
}

const expected_files = embed "../test/expected/"

// What the file of that name in test/expected/ holds.
fn expected(name: Str) -> Text {
  (_, contents) = expected_files.first_where(each => each.0 == name) else panic("it's there")
  contents.utf8_lossy()
}

// Checks that some categories print just what the file of that name in test/expected/ holds.
fn check_prints(name: Str, text: Str, options: Str) {
  with_tool(() => {
    write_file("c", text)
    expect run_command("c {options}") == CommandResult { stdout: expected("{name}.txt") }
  })
}

fn number_in(printed: Str) -> Text {
  printed.lines()[0].trim_prefix("Who Won the Race? (puzzle ").cut(',').0
}

test "it prints the clues, the result and the key" with scenarios {
  with_tool(() => {
    expect run_command("trio --seed 1") == CommandResult { stdout: expected("trio-1.txt") }
    expect run_command("trio --seed 1 --title Relay").stdout.starts_with("Relay (puzzle 1, easy)\n")
  })
}

const club: [u8] = embed "../examples/club.txt"

test "the club's puzzle 1 has the same text and pages as ever, byte for byte" with scenarios {
  with_tool(() => {
    write_file("club", club)
    expect run_command("club --seed 1 --page puzzle.svg --key key.svg")
      == CommandResult { stdout: expected("club-1.txt") }
    expect read_file("puzzle.svg") == expected("club-1-page.svg")
    expect read_file("key.svg") == expected("club-1-key.svg")
  })
}

test "the text and both pages show the level" with scenarios {
  (seed, level) = each((1, "hard"), (6, "easy"), (18, "medium"))
  with_tool(() => {
    write_file("club", club)
    ran = run_command("club --seed {seed} --page page.svg --key key.svg")
    expect ran.stdout.starts_with("Who Won the Race? (puzzle {seed}, {level})\n")

    subtitle = "Puzzle {seed}, {level}. Use the clues to work out who finished where."
    expect (read_file("page.svg") else "").contains(">{subtitle}<")
    expect (read_file("key.svg") else "").contains(">The key to puzzle {seed}, {level}.<")
  })
}

test "a fresh puzzle can be made again from its number" with scenarios {
  with_tool(() => {
    fresh = run_command("trio")
    seed = number_in(fresh.stdout)
    expect run_command("trio --seed {seed}") == fresh
  })
}

test "a fresh puzzle's pages have its number, and it makes them both again" with scenarios {
  with_tool(() => {
    fresh = run_command("trio --page page.svg --key key.svg")
    seed = number_in(fresh.stdout)
    level =
      fresh.stdout.lines()[0].trim_prefix("Who Won the Race? (puzzle {seed}, ").trim_suffix(")")
    expect (read_file("page.svg") else "").contains(">Puzzle {seed}, {level}. ")
    expect (read_file("key.svg") else "").contains(">The key to puzzle {seed}, {level}.<")

    // An editor may only ask for the key when the next issue is due.
    expect run_command("trio --seed {seed} --key later-key.svg") == fresh
    expect run_command("trio --seed {seed} --page later-page.svg") == fresh
    expect read_file("later-key.svg") == read_file("key.svg")
    expect read_file("later-page.svg") == read_file("page.svg")
  })
}

const four = "Runners: Ann, Bob, Cara, Dev\nShirt colors: red, blue, green, gold\n"
const four_with_towns = four + "Hometowns: Bath, Derby, Leeds, Ripon\n"
const three = "Runners: Ann, Bob, Cara\nShirt colors: red, blue, green\n"

test "it gives the first match, and that number alone remakes the text and both pages"
    with scenarios {
  (text, options, seed) = each(
    (three, "--seed 4", 4),
    (four, "--seed 1 --level hard", 13),
    (four, "--seed 2 --level medium --max-clues 6", 16),
    (three, "--seed 18446744073709551614 --level easy", 0),
    (four_with_towns, "--seed 436 --max-clues 6", 635),
    (three, "--seed 4 --max-clues 99999999999999999999999", 4),
  )
  with_tool(() => {
    write_file("c", text)
    found = run_command("c {options} --page page.svg --key key.svg")
    expect found == CommandResult { stdout: expected("search-{seed}.txt") }
    expect run_command("c --seed {seed} --page later-page.svg --key later-key.svg") == found
    expect read_file("later-page.svg") == read_file("page.svg")
    expect read_file("later-key.svg") == read_file("key.svg")
  })
}

test "with no match it prints and saves nothing, and gives each level's fewest clues"
    with scenarios {
  (text, options, ending) = each(
    (three, "--seed 1 --level hard", "1 (fewest clues: easy 3, medium 3, hard none)"),
    (three, "--seed 1 --level easy --max-clues 1", "1 (fewest clues: easy 3, medium 3, hard none)"),
    (four_with_towns, "--seed 435 --max-clues 6", "435 (fewest clues: easy 7, medium 7, hard 7)"),
  )
  with_tool(() => {
    write_file("c", text)
    write_file("page.svg", "last month's")
    before = all_files()
    expect run_command("c {options} --page page.svg --key key.svg") == CommandResult {
      exit_code: 1,
      stderr: "race: no match in 200 puzzles from number {ending}\n",
    }

    expect all_files() == before
  })
}

test "a bad level or number of clues is refused" with scenarios {
  with_tool(() => {
    for (option, values) in [
      ("--level", "tricky,Easy,e,1,"),
      ("--max-clues", "0,00,-1,2.5,1e3,six,"),
    ] {
      for value in values.split(',') {
        ran = run_command("trio {option}={value}")
        expect ran.exit_code == 2 and ran.stdout == "" and ran.stderr.contains(option)
      }
    }
  })
}

test "a fresh search finds a short number that makes its puzzle again" with scenarios {
  with_tool(() => {
    fresh = run_command("trio --level medium")
    seed = number_in(fresh.stdout)
    expect seed.size <= 6 and fresh.stdout.contains("(puzzle {seed}, medium)\n")
    expect run_command("trio --seed {seed}") == fresh
  })
}

const full_names = "Runners: Ann Lee, Bob Okafor, Cara Singh\nShirt colors: red, blue, green\n"

test "--first-names shortens the runners in the clues and steps, and nothing else" with scenarios {
  (text, options, name) = each(
    (full_names, "--seed 4 --first-names", "short"),
    (full_names, "--seed 4", "full"),
    (
      "Runners: Anne-Marie Roy, Olu, Mary Jo van Dijk, Tomás O'Hara\n"
        + "Hometowns: New York, St Ives, Bath, Milton Keynes\n",
      "--seed 3 --first-names",
      "odd",
    ),
    (
      "Coaches (coached by *): Pat Doyle, Sue Marsh, Tim Frost\n"
        + "Names: Ann Lee, Bob Okafor, Cara Singh\n"
        + "Nicknames (*): Mountain Goat, Steady Eddie, Pocket Rocket\n",
      "--seed 2 --title \"Ann Lee's Last Race\" --first-names",
      "coached",
    ),
    (
      "Runners: Ann Lee, Bob Okafor, Cara Singh, Dev Patel\nShirt colors: red, blue, green, gold\n",
      "--seed 2 --level medium --max-clues 6 --first-names",
      "searched",
    ),
    (
      "Shirts: sky blue, dark red\nHometowns: New York, St Ives\n",
      "--seed 1 --first-names",
      "nameless",
    ),
    (
      "Runners: Ann Lee, Ann Roy, Eddie Fox, Cy Ng\nNicknames (*): Eddie, Goat, Rocket, Hare\n",
      "--seed 1 --first-names",
      "misread",
    ),
  )
  check_prints("first-names-{name}", text, options)
}

test "two runners with one first name are told apart in the same puzzle" with scenarios {
  with_tool(() => {
    write_file("c", full_names.replace("Cara", "Ann"))
    whole = run_command("c --seed 4").stdout
    expect whole.contains("\n1. The runner in green finished immediately ahead of Ann Lee.\n")
    shortened = whole.replace("Bob Okafor was", "Bob was").replace("Bob Okafor fin", "Bob fin")
    expect shortened != whole
    expect run_command("c --seed 4 --first-names") == CommandResult { stdout: shortened }
  })
}

test "--first-names takes no value, and a run that fails without it fails in the same way"
    with scenarios {
  with_tool(() => {
    expect run_command("trio --first-names=yes").exit_code == 2
    expect run_command("--first-names trio --seed 1") == run_command("trio --seed 1")

    write_file("full", full_names)
    write_file("odd", "Runners: Ann Lee, in red\nShirts: red, blue")
    for command in ["uneven", "odd", "full --seed 1 --level hard"] {
      refusal = run_command(command)
      expect refusal.exit_code == 1 and run_command("{command} --first-names") == refusal
    }
  })
}

test "runners stay whole if only a full stop or a mark's shape sets their first names apart"
    with scenarios {
  (name, runners, seed) = each(
    ("doctors", "Dr. Patel, Dr Fox, Ann Lee", 27),
    ("look-alikes", "D'Arcy Lee, D’Arcy Roy, Anne-Marie Lee, Anne\u{2010}Marie Roy, Cy Ng", 1),
  )
  check_prints(name, "Runners: {runners}\n", "--seed {seed} --first-names")
}

test "two runners are refused if only a full stop sets them apart" with scenarios {
  with_tool(() => {
    write_file("c", "Runners: Sam B., Sam B, Ann\n")
    message = "race: line 1: two entries would both be called \"Sam B\"\n"
    expect run_command("c --seed 27") == CommandResult { exit_code: 1, stderr: message }
  })
}

test "colors or clubs that come first aren't taken for the runners" with scenarios {
  (name, earlier, seed) = each(
    ("colour-first", "Colour of shirt: red, sky blue, green\nAthletes (*)", 2),
    ("clubs-first", "Running clubs: Ripon Runners, York Harriers, New Marske\nRunners", 1),
  )
  check_prints(name, "{earlier}: Ann Lee, Bob Roy, Cy Ng\n", "--seed {seed} --first-names")
}

test "files that each begin with a byte order mark can be joined" with scenarios {
  files: List<Text> = [
    "Shirts: red, blue, green",
    "# old: a, b, c",
    "",
    "Runners: Ann Lee, Bob Roy, Cy Ng",
  ]
  joined = files.map(file => "\u{feff}{file}\r\n").join("")
  check_prints("joined", joined, "--seed 1 --first-names")
}

test "shirts are still worn if a zero-width space follows their heading" with scenarios {
  text = "Shirts\u{200b}: red, sky blue, green\nRunners: Ann Lee, Bob Roy, Cy Ng\n"
  check_prints("zero-width", text, "--seed 1")
}

test "a sentence that ends in an entry's full stop gets no second one" with scenarios {
  text = """
    Runners: Ann B., Ann C., Bob Jr.
    Clubs (from *): Ripon A.C., Otley A.C., Westward Ho!
    Distances (who ran * miles): 1.5, 15, 150
    """
  check_prints("full-stops", text, "--seed 1")
}

test "a line that begins with # is skipped, and each heading's singular is guessed" with scenarios {
  text = """
    # of marathons: 1, 2, 3
    Runners: Ann, Bob, Cy
    Hobbies: chess, golf, darts
    Ties: plain, spotted, striped
    Cities: Ely, Leeds, York
    """
  check_prints("guessed-singulars", text, "--seed 1")
}

test "a heading may hold Places or Time if it says more" with scenarios {
  text = "Runners: Ann, Bob\nPlaces (of birth): Ely, York\nTime (h:mm) of start: 9:00, 9:05\n"
  check_prints("asides", text, "--seed 1")
}

test "a mistake in the categories is reported with its line" with scenarios {
  (text, start) = each(
    ("Waves: 1st, 2nd\nAthletes (*): Ann, Bob\n", "line 1: \"1st\" would be taken for a finishing"),
    ("Runners: Ann, \u{301}\n", "line 1: an entry is blank"),
    ("Runners: Ann, Bob\r\u{200b}\r\u{301}\r", "line 3: expected a heading, a colon and a list"),
  )
  with_tool(() => {
    write_file("c", text)
    ran = run_command("c --seed 1")
    expect ran.exit_code == 1 and ran.stdout == "" and ran.stderr.starts_with("race: {start}")
  })
}

type HighestDraw {}

HighestDraw is Random {
  fn below(self, n: Int) -> Int { n - 1 }
  fn bytes(self, n: Int) -> List<u8> { List.filled(n, u8(255)) }
}

test "the last number that a fresh run can try is 999,999" with Random = HighestDraw {} {
  expect fresh_start(Wish {}) == 999_999
  expect fresh_start(each(Wish { level: :hard }, Wish { max_clues: 9 })) + 199 == 999_999
}

test "each mistake has its message and its exit code" with scenarios {
  with_tool(() => {
    message = "race: line 2: there are 2 entries here, but 3 in the first category\n"
    expect run_command("uneven") == CommandResult { exit_code: 1, stderr: message }
    expect run_command("x")
      == CommandResult { exit_code: 2, stderr: "race: \"x\": no such file or folder\n" }
    expect run_command("trio --seed -1").exit_code == 2
    expect run_command("trio --title=").stderr.contains("has to be one line of text")
    expect run_command("trio --title=\u{ad}").stderr.contains("has to be one line of text")
  })
}

test "times are refused, and nothing is printed or saved" with scenarios {
  with_tool(() => {
    write_file("timed", "Runners: Ann, Bob, Cara\nTimes: 20:01, 21:30, 25:00\n")
    message = "race: line 2: \"Times\" would give the finishing order, which every puzzle has, "
      + "so leave it out or rename it\n"
    expect run_command("timed --seed 2 --page page.svg --key key.svg")
      == CommandResult { exit_code: 1, stderr: message }
    expect read_file("page.svg") is none and read_file("key.svg") is none

    write_file("medals", "{trio}MEDAL (who won *): gold, silver, bronze\n")
    refusal = run_command("medals --seed 1")
    expect refusal.exit_code == 1 and refusal.stderr.starts_with("race: line 3: \"MEDAL\" would")
  })
}

test "categories that would give a sentence two meanings are refused" with scenarios {
  (text, sentence) = each(
    ("Runners: Ann, Bob, Cara\nShirts: red, blue, red or blue", "Ann was in red or blue"),
    ("Runners: Ann, Bob, Cara\nShirts: red, blue, Red or Blue", "Ann was in red or blue"),
    ("Runners: Ann, in red\nShirts: red, blue", "Ann was in red"),
    ("Pairs: Al, Al and Bo, Bo and Cy, Cy", "Al and Bo and Cy finished next to each other"),
    ("Runners: Ian, ıan", "Ian finished 1st"),
  )
  with_tool(() => {
    write_file("odd", text)
    message = "race: \"{sentence}\" would have two meanings, so reword an entry or a phrase\n"
    expect run_command("odd") == CommandResult { exit_code: 1, stderr: message }
  })
}

test "an entry may hold \"and\" or \"or\" if it can only be read one way" with scenarios {
  with_tool(() => {
    write_file("odd", "Runners: Ann, Bob, Cara\nShirts: red, red and white, white or cream")
    expect run_command("odd").exit_code == 0
  })
}

test "it saves the page, but never over the categories" with scenarios {
  with_tool(() => {
    expect run_command("trio --seed 1 --page page.svg") == run_command("trio --seed 1")
    expect (read_file("page.svg") else "").contains("Ann finished somewhere ahead of Bob.")

    message = "race: --page would overwrite the categories\n"
    expect run_command("trio --page ./trio") == CommandResult { exit_code: 2, stderr: message }
    expect read_file("trio") == trio
    expect run_command("trio --page missing/page.svg").exit_code == 3
  })
}

test "it saves the key, but never where readers would get it" with scenarios {
  with_tool(() => {
    expect run_command("trio --seed 1 --key key.svg").exit_code == 0
    expect (read_file("key.svg") else "").contains("Clue 2 says that Cara")
    message = "race: --key would overwrite the categories\n"
    expect run_command("trio --seed 1 --key {each("trio", "./trio")}")
      == CommandResult { exit_code: 2, stderr: message }

    refusal = CommandResult { exit_code: 2, stderr: "race: --page and --key name the same file\n" }
    expect run_command("trio --page new.svg --key ./new.svg") == refusal
    expect read_file("new.svg") is none
    expect run_command("trio --page key.svg --key key.svg") == refusal
  })
}

test "the page isn't replaced if the key can't be saved" with scenarios {
  with_tool(() => {
    expect run_command("trio --seed 1 --page p.svg --key k.svg").exit_code == 0
    page = read_file("p.svg")
    message = "race: \"nodir/k.svg\": no such file or folder\n"
    expect run_command("trio --seed 2 --page p.svg --key nodir/k.svg")
      == CommandResult { exit_code: 3, stderr: message }
    expect read_file("p.svg") == page
  })
}

// Every name in the working folder and below it, with what a file holds.
fn all_files() -> Map<Text, List<u8>> {
  main_host().run_function(() => {
    Map.of(io.walk(".", _ => true), entry => {
      (copy entry.name, if entry.stat.kind is :file { io.read(entry.path) } else { [] })
    })
  })
}

// Each kind of place that an editor might name. `file` is where a save would end up.
table Target | path: Str     | file: Str? {
  fresh      | "new.svg"     | "new.svg"
  respelled  | "./new.svg"   | "new.svg"
  dangling   | "to-new"      | "new.svg"
  elsewhere  | "out/new.svg" | "out/new.svg"
  earlier    | "old.svg"     | "old.svg"
  linked     | "to-old"      | "old.svg"
  binary     | "photo"       | "photo"
  folder     | "out"         | none
  no_folder  | "nodir/x.svg" | none
  in_a_file  | "photo/x.svg" | none
  read_only  | "locked.svg"  | none
}

// Makes those places, and returns the page and the key of puzzle 2.
fn prepare_targets() -> (List<u8>, List<u8>) {
  expect run_command("trio --seed 2 --page p2 --key k2").exit_code == 0
  for name in ["old.svg", "locked.svg", "out/other"] { write_file(name, "last month's") }
  write_file("photo", [0xff, 0, 0xfe])
  main_host().run_function(() => {
    file_details.make_symlink("new.svg", "to-new")
    file_details.make_symlink("old.svg", "to-old")
    file_details.chmod("locked.svg", 0o444)
    (io.read("p2"), io.read("k2"))
  })
}

// Checks that a run saves both files and changes nothing else, or else fails and changes nothing.
// Returns its exit code.
fn save_both_or_neither(page: Target, key: Target, break_disk: fn(edit FakeDisk)) -> Int {
  (page_svg, key_svg) = prepare_targets()
  var wanted = all_files()
  main_host().edit_disk(disk => break_disk(edit disk))
  ran = run_command("trio --seed 2 --page {page.path} --key {key.path}")
  main_host().edit_disk(disk => {
    disk.failing_calls = []
    disk.syncs_before_failure = none
  })

  if ran.exit_code == 0 {
    wanted[page.file else panic("the page can't go there")] = page_svg
    wanted[key.file else panic("the key can't go there")] = key_svg
  } else {
    expect ran.stdout == "" and not ran.stderr.contains("may not be as it was")
  }

  expect all_files() == wanted
  ran.exit_code
}

test "both files are saved or neither, wherever they're sent" with scenarios {
  (page, key) = (each(Target.all), each(Target.all))
  is_one_file = page.file is not none and page.file == key.file
  is_refused = is_one_file or (page == key and page is :folder | :read_only)
  can_save = page.file is not none and key.file is not none
  with_tool(() => {
    expect save_both_or_neither(page, key, _ => {})
      == if is_refused { 2 } else if can_save { 0 } else { 3 }
  })
}

test "both files are saved or neither, whichever call to the disk fails" with scenarios {
  (page, key) = each((Target.earlier, Target.dangling), (Target.dangling, Target.binary))
  last = 150
  working_calls = each(0..=last)
  with_tool(() => {
    exit_code = save_both_or_neither(page, key, disk => { disk.failing_calls = [working_calls] })
    if working_calls == last { expect exit_code == 0 }
  })
}

test "both files are saved or neither, if the disk fills up or stops syncing" with scenarios {
  (page, key) = each((Target.earlier, Target.dangling), (Target.dangling, Target.binary))
  (is_full, room) = (each(true, false), each(0..=8))
  with_tool(() => {
    exit_code = save_both_or_neither(page, key, disk => {
      if is_full { disk.free_bytes = room * 4000 } else { disk.syncs_before_failure = room }
    })

    if room == 0 { expect exit_code == 3 }
    if room == 8 { expect exit_code == 0 }
  })
}

test "two spellings of a new file are refused on a disk that ignores case" with scenarios {
  with_tool(() => {
    main_host().edit_disk(disk => { disk.ignores_case = true })
    before = all_files()
    expect run_command("trio --page new.svg --key NEW.svg").exit_code == 2
    expect all_files() == before
  })
}

test "both files stay saved if only the printing fails" with scenarios {
  with_tool(() => {
    (page_svg, key_svg) = prepare_targets()
    running = scenarios.start_command("trio --seed 2 --page old.svg --key new.svg")
    running.close_output()
    expect running.wait_for_exit(1m) == 3
    expect all_files().get("old.svg") == page_svg and all_files().get("new.svg") == key_svg
  })
}

test "a run that can't put a file back says so" with scenarios {
  with_tool(() => {
    write_file("key.svg", "last month's")
    var warnings = 0
    for working_changes in 0..20 {
      main_host().edit_disk(disk => {
        disk.failing_changes = [working_changes] + List.filled(20, 0)
      })

      ran = run_command("trio --seed 2 --page page.svg --key key.svg")
      main_host().edit_disk(disk => { disk.failing_changes = [] })
      if ran.exit_code != 0 and read_file("key.svg") != "last month's" {
        expect ran.exit_code == 3
        expect ran.stderr.contains("race: a file may not be as it was: \"key.svg\": ")
        warnings += 1
      }

      write_file("key.svg", "last month's")
    }

    expect warnings > 0
  })
}

test "either file can go to a device" with scenarios {
  with_tool(() => {
    (page_svg, key_svg) = prepare_targets()
    write_file("/dev/printer", "")
    expect run_command("trio --seed 2 --page /dev/printer --key new.svg").exit_code == 0
    expect run_command("trio --seed 2 --page old.svg --key /dev/null").exit_code == 0
    expect read_file("/dev/printer")?.bytes == page_svg
    expect all_files().get("old.svg") == page_svg and all_files().get("new.svg") == key_svg
  })
}

test "a run that fails doesn't undo one that's saving beside it" with scenarios {
  with_tool(() => {
    (page_svg, key_svg) = prepare_targets()
    simulate(only: [], () => {
      bad = scenarios.start_command("trio --seed {each(2, 3)} --page old.svg --key nodir/k.svg")
      good = scenarios.start_command("trio --seed 2 --page old.svg --key new.svg")
      expect bad.wait_for_exit(1m) == 3 and good.wait_for_exit(1m) == 0
    })

    expect all_files().get("old.svg") == page_svg and all_files().get("new.svg") == key_svg
  })
}

test "a file that may not be read is left alone or replaced, like any other" with scenarios {
  with_tool(() => {
    (page_svg, _) = prepare_targets()
    main_host().run_function(() => file_details.chmod("old.svg", 0))
    expect run_command("trio --page old.svg")
      == CommandResult { exit_code: 3, stderr: "race: \"old.svg\": access is denied\n" }

    main_host().run_function(() => file_details.chmod("old.svg", 0o200))
    expect run_command("trio --seed 2 --page old.svg --key nodir/k.svg").stderr.lines().size == 1
    expect read_file("old.svg") == "last month's"
    expect run_command("trio --seed 2 --page old.svg --key new.svg").exit_code == 0
    expect read_file_bytes("old.svg") == page_svg
  })
}
