import server/scenarios { CommandResult, read_file, run_command, write_file }
import ./main { all_files, expected, number_in, with_tool }
import ./maker
import ./model { small }

test "a level and a length work alone or together" {
  shape = Shape { runners: 4, categories: 3 }
  expect first_match(shape, 1, Wish {}).seed == 1
  expect first_match(shape, 1, Wish { level: :hard }).seed == 13
  expect first_match(shape, 13, Wish { level: :hard }).seed == 13
  expect first_match(shape, 2, Wish { level: :medium, max_clues: 6 }).seed == 16
}

test "after the largest number comes 0" {
  expect first_match(small, 18446744073709551614, Wish { level: :easy }).seed == 0
}

test "the 200th number is tried, and the 201st isn't" {
  (shape, wish) = (Shape { runners: 4, categories: 4 }, Wish { max_clues: 6 })
  expect first_match(shape, 436, wish).seed == 635
  expect first_match(shape, 435, wish) fails NoMatch { start: 435, .. }
}

test "it finds what a look through the model's levels does" {
  shape = Shape { runners: 4, categories: 3 }
  start = u64(each(0, 5000))
  seen = List.filled_by(200, at => {
    clues = maker.draft(shape, start + u64(at)).clues
    (model.level_name(shape, clues), clues.size)
  })

  fewest = ["easy", "medium", "hard"].map(name => {
    "{name} {seen.filter(each => each.0 == name).map(each => each.1).min() else panic("it has each level")}"
  })

  level: Level? = each(none, Level.easy, Level.medium, Level.hard)
  for max_clues in 3..=7 {
    found = "{first_match(shape, start, Wish { level, max_clues }).seed}" catch e { e.message() }
    first =
      seen.find_where(each => (level is none or level?.name == each.0) and each.1 <= max_clues)
    if first is some(at) {
      expect found == "{start + u64(at)}"
    } else {
      expect found
        == "no match in 200 puzzles from number {start} (fewest clues: {fewest.join(", ")})"
    }
  }
}

// The tests from here on run the real main on a simulated machine.

const four = "Runners: Ann, Bob, Cara, Dev\nShirt colors: red, blue, green, gold\n"
const four_with_towns = four + "Hometowns: Bath, Derby, Leeds, Ripon\n"
const three = "Runners: Ann, Bob, Cara\nShirt colors: red, blue, green\n"

test "it gives the first match, and that number alone remakes the text and both pages"
    with scenarios {
  (text, options, seed) = each(
    (three, "--seed 4", 4),
    (four, "--seed 1 --level hard", 13),
    (four, "--seed 2 --level medium --max-clues 6", 16),
    (three, "--seed 18446744073709551614 --level easy", 0),
    (four_with_towns, "--seed 436 --max-clues 6", 635),
    (three, "--seed 4 --max-clues 99999999999999999999999", 4),
  )
  with_tool(() => {
    write_file("c", text)
    found = run_command("c {options} --page page.svg --key key.svg")
    expect found == CommandResult { stdout: expected("search-{seed}.txt") }
    expect run_command("c --seed {seed} --page later-page.svg --key later-key.svg") == found
    expect read_file("later-page.svg") == read_file("page.svg")
    expect read_file("later-key.svg") == read_file("key.svg")
  })
}

test "with no match it prints and saves nothing, and gives each level's fewest clues"
    with scenarios {
  (text, options, ending) = each(
    (three, "--seed 1 --level hard", "1 (fewest clues: easy 3, medium 3, hard none)"),
    (three, "--seed 1 --level easy --max-clues 1", "1 (fewest clues: easy 3, medium 3, hard none)"),
    (four_with_towns, "--seed 435 --max-clues 6", "435 (fewest clues: easy 7, medium 7, hard 7)"),
  )
  with_tool(() => {
    write_file("c", text)
    write_file("page.svg", "last month's")
    before = all_files()
    expect run_command("c {options} --page page.svg --key key.svg") == CommandResult {
      exit_code: 1,
      stderr: "race: no match in 200 puzzles from number {ending}\n",
    }

    expect all_files() == before
  })
}

test "a fresh search finds a short number that makes its puzzle again" with scenarios {
  with_tool(() => {
    fresh = run_command("trio --level medium")
    seed = number_in(fresh.stdout)
    expect seed.size <= 6 and fresh.stdout.contains("(puzzle {seed}, medium)\n")
    expect run_command("trio --seed {seed}") == fresh
  })
}
