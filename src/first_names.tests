import server/scenarios { CommandResult, run_command, write_file }
import ./main { check_prints, with_tool }
import ./parser
import ./typing

// Each category's entries, as the clues would word them.
fn shortened_in(text: Str) -> Text {
  categories = parser.parse(text) catch _ { panic("these are valid") }
  expect wording.double_meaning(categories) is none
  shorten(categories).all[1..].map(category => category.entries.join(", ")).join("; ")
}

test "a first name is all that comes before the first space" {
  expect shortened_in("Runners: Anne-Marie Roy, Mary Jo van Dijk, Olu, Dr Patel, Tomás\u{a0}O'Hara")
    == "Anne-Marie, Mary, Olu, Dr, Tomás"
}

test "only the first category of plain names is shortened, wherever it comes" {
  expect shortened_in("""
    Coaches (coached by *): Pat Doyle, Sue Marsh
    Names: Ann Lee, Pat Okafor
    Nicknames (*): Mountain Goat, Steady Eddie
    """)
    == "Pat Doyle, Sue Marsh; Ann, Pat; Mountain Goat, Steady Eddie"
  expect shortened_in("Harriers (*): Ann Lee, Bob Roy\nRunners: Cy Ng, Di Fox")
    == "Ann, Bob; Cy Ng, Di Fox"
  expect shortened_in("Harriers: Ann Lee, Bob Roy\nRunners: Cy Ng, Di Fox")
    == "Ann Lee, Bob Roy; Cy, Di"
}

test "with no plain names, nothing is shortened" {
  expect shortened_in("Runners (called *): Ann Lee, Bob Roy\nHometowns: New York, St Ives")
    == "Ann Lee, Bob Roy; New York, St Ives"
}

test "runners who share a first name stay whole, and the others don't" {
  other = each("Ann Roy", "Ann", "ANN Roy", "A\u{ad}nn Roy", "\u{200b} Ann Roy", "Ann Lee Jr")
  expect shortened_in("Runners: Ann Lee, Bob Okafor, {other}") == "Ann Lee, Bob, {other}"
  expect shortened_in("Runners: {other}, Ann Lee, Bob Okafor") == "{other}, Ann Lee, Bob"
  expect shortened_in("Runners: Dr Patel, Zoë Ng, Dr Fox, Zoe\u{308} Roy, Zoe Lee")
    == "Dr Patel, Zoë Ng, Dr Fox, Zoe\u{308} Roy, Zoe"
}

test "a runner stays whole just when a reader would take the first name for someone else" {
  (one, other, are_alike) = typing.two_words()
  (lee, roy) = if are_alike { ("{one} Lee", "{other} Roy") } else { (one, other) }
  expect shortened_in("Runners: {one} Lee, {other} Roy, Cy Ng") == "{lee}, {roy}, Cy"
  expect shortened_in("Runners: {one} Lee, Cy Ng\nNicknames (*): {other}, Goat")
    == "{lee}, Cy; {other}, Goat"
}

test "a runner stays whole if the first name is blank, a place or another entry" {
  name = each("\u{200b} Lee", "2nd Lt Lee", "2ND Lt Lee", "2nd. Lt Lee", "Eddie Lee", "EDDIE Lee")
  expect shortened_in("Runners: Ann Roy, {name}, Cy Ng\nNicknames (*): Goat, Eddie, Rocket")
    == "Ann, {name}, Cy; Goat, Eddie, Rocket"
}

test "a first name may be a surname, or an entry that has a phrase" {
  expect shortened_in("Runners: Ann Lee, Lee Roy, Paris Ng\nHometowns: Bath, Paris, Lee")
    == "Ann, Lee, Paris; Bath, Paris, Lee"
}

test "a runner stays whole if the first name would give a sentence two meanings" {
  expect shortened_in("Runners: Al Lee, Bo Roy, Cy Ng\nNicknames (*): Al or Bo, Goat, Rocket")
    == "Al, Bo Roy, Cy; Al or Bo, Goat, Rocket"
  expect shortened_in("Runners: Al Lee, Cy Ng\nPairs (*): Al and Bo, Bo and Cy")
    == "Al, Cy Ng; Al and Bo, Bo and Cy"
  expect shortened_in("Runners: Ian Lee, ıan Roy") == "Ian, ıan Roy"
}

test "everyone is shortened if that's clear, even if it wouldn't be halfway through" {
  expect shortened_in("Runners: Al Lee, Bo Roy\nNicknames (*): Al or Bo Roy, Goat")
    == "Al, Bo; Al or Bo Roy, Goat"
}

test "any runners are called by first or full names that the editor could have listed" {
  pool: List<Text> = ["Al", "Al Lee", "al Roy", "Bo Lee", "Cy Ng", "1st Lt Fox", "Di or Bo"]
  full = [each(pool), each(pool), each(pool)].map(name => copy name)
  nicknames = "Nicknames (*): Cy, Al or Bo, Goat"
  categories = parser.parse("Runners: {full.join(", ")}\n{nicknames}") catch _ { return }
  if wording.double_meaning(categories) is not none { return }

  short = shorten(categories)
  entries = short.all[1].entries
  expect parser.parse("Runners: {entries.join(", ")}\n{nicknames}").all == short.all
  expect wording.double_meaning(short) is none

  // A name that was shortened fits just one of the names in the grid.
  for at, entry in entries {
    fitting = full.filter(name => name.lower_ascii().words().first() == entry.lower_ascii())
    expect entry == full[at] or fitting == [full[at]]
  }
}

// The tests from here on run the real main on a simulated machine.

const full_names = "Runners: Ann Lee, Bob Okafor, Cara Singh\nShirt colors: red, blue, green\n"

test "--first-names shortens the runners in the clues and steps, and nothing else" with scenarios {
  (text, options, name) = each(
    (full_names, "--seed 4 --first-names", "short"),
    (full_names, "--seed 4", "full"),
    (
      "Runners: Anne-Marie Roy, Olu, Mary Jo van Dijk, Tomás O'Hara\n"
        + "Hometowns: New York, St Ives, Bath, Milton Keynes\n",
      "--seed 3 --first-names",
      "odd",
    ),
    (
      "Coaches (coached by *): Pat Doyle, Sue Marsh, Tim Frost\n"
        + "Names: Ann Lee, Bob Okafor, Cara Singh\n"
        + "Nicknames (*): Mountain Goat, Steady Eddie, Pocket Rocket\n",
      "--seed 2 --title \"Ann Lee's Last Race\" --first-names",
      "coached",
    ),
    (
      "Runners: Ann Lee, Bob Okafor, Cara Singh, Dev Patel\nShirt colors: red, blue, green, gold\n",
      "--seed 2 --level medium --max-clues 6 --first-names",
      "searched",
    ),
    (
      "Shirts: sky blue, dark red\nHometowns: New York, St Ives\n",
      "--seed 1 --first-names",
      "nameless",
    ),
    (
      "Runners: Ann Lee, Ann Roy, Eddie Fox, Cy Ng\nNicknames (*): Eddie, Goat, Rocket, Hare\n",
      "--seed 1 --first-names",
      "misread",
    ),
  )
  check_prints("first-names-{name}", text, options)
}

test "two runners with one first name are told apart in the same puzzle" with scenarios {
  with_tool(() => {
    write_file("c", full_names.replace("Cara", "Ann"))
    whole = run_command("c --seed 4").stdout
    expect whole.contains("\n1. The runner in green finished immediately ahead of Ann Lee.\n")
    shortened = whole.replace("Bob Okafor was", "Bob was").replace("Bob Okafor fin", "Bob fin")
    expect shortened != whole
    expect run_command("c --seed 4 --first-names") == CommandResult { stdout: shortened }
  })
}

test "runners stay whole if only a full stop or a mark's shape sets their first names apart"
    with scenarios {
  (name, runners, seed) = each(
    ("doctors", "Dr. Patel, Dr Fox, Ann Lee", 27),
    ("look-alikes", "D'Arcy Lee, D’Arcy Roy, Anne-Marie Lee, Anne\u{2010}Marie Roy, Cy Ng", 1),
  )
  check_prints(name, "Runners: {runners}\n", "--seed {seed} --first-names")
}

test "--first-names takes no value, and a run that fails without it fails in the same way"
    with scenarios {
  with_tool(() => {
    expect run_command("trio --first-names=yes").exit_code == 2
    expect run_command("--first-names trio --seed 1") == run_command("trio --seed 1")

    write_file("full", full_names)
    write_file("odd", "Runners: Ann Lee, in red\nShirts: red, blue")
    for command in ["uneven", "odd", "full --seed 1 --level hard"] {
      refusal = run_command(command)
      expect refusal.exit_code == 1 and run_command("{command} --first-names") == refusal
    }
  })
}
