import ./parser { parse }
import ./parsing { problem_in, runner_under }

test "a heading suggests a phrase, and the editor can give another" {
  expect runner_under("Shirt colors") == "the runner in red"
  expect runner_under("Cities") == "the runner from red"
  expect runner_under("Hat color") == "the runner whose hat color was red"
  expect runner_under("Watches") == "the runner whose watch was red"
  expect runner_under("Class") == "the runner whose class was red"
  expect runner_under("Lane (outer)") == "the runner whose lane (outer) was red"
  expect runner_under("Hats (in the * hat)") == "the runner in the red hat"
  expect runner_under("Nicknames (*)") == "red"
  expect parse("Shirts: red, blue").all[1].style == :phrase("in ", "")
}

test "the color of anything is worn or is called a color, wherever its line is" {
  owner = each("Runner", "Name", "Shirt", "Vest", "Home town", "City", "Country", "Club", "Hat")
  color = each("color", "colour")
  earlier = each("", "Runners: Ann, Bob\n")
  read = parse("{earlier}{owner} {color}{each("", "s")}: red, blue").all
  style = read[read.size - 1].style
  before = if owner is "Shirt" | "Vest" {
    "in "
  } else {
    "whose {owner.lower_ascii()} {color} was "
  }

  expect style == :phrase(before, "") and style.runner("red") == "the runner {before}red"
}

// How a heading is worded on the first line, with `later` below it.
fn first_style(label: Str, later: Str) -> Style {
  parse("{label}: red, blue\n{later}").all[1].style
}

fn later_style(label: Str) -> Style { parse("Towns: Bath, York\n{label}: red, blue").all[2].style }

test "a heading that holds the word color is worded alike wherever its line is" {
  word = each("color", "Colour", "COLORS", "colours")
  (start, end) = (each("", "Shirt ", "Hat-", "Kit/"), each("", " of shirt", " (2026)", "?"))
  heading = each("{start}{word}{end}", "Bib ({start}{word}{end})")
  expect later_style(heading) is :phrase(_, _)
  expect first_style(heading, each("", "Athletes (*): Ann, Bob")) == later_style(heading)
}

test "an unknown first heading gives names unless Runners or Names does so later" {
  heading = each("Running clubs", "Harriers", "Colorado crew", "Watercolours", "Runners (2026)")
  (label, lists_runners) = each(
    ("Runners", true),
    ("runner", true),
    ("NAMES", true),
    ("Name (*)", true),
    ("Runners (called *)", false),
    ("Runners (men) (*)", false),
    ("Nicknames (*)", false),
    ("Dog names", false),
    ("# Runners", false),
  )
  later = "{each("", "\nShirts: gold, white\n")}{label}: Ann, Bob"
  expect first_style(heading, later) == if lists_runners { later_style(heading) } else { :name }
}

test "a first heading that's known, or has a phrase, is worded alike whatever follows" {
  label = each("Names", "Shirts", "Cities", "Harriers (*)", "Hat colors (*)", "Pets (with *)")
  expect first_style(label, each("", "Runners: Ann, Bob")) == later_style(label)
}

test "a heading that gives the finishing order is refused, however it's written" {
  noun = each("Time", "Finish time", "Finishing time", "Medal", "Position") + each("", "s")
  heading = each(copy noun, noun.upper_ascii(), "\u{200b}{noun[..2]}\u{ad}{noun[2..]}")
  aside = each("", "(min)", " (men (over 40): road)", " (h:mm) \u{200b} (chip)")
  phrase = each("", " (who won *)", " (*)")
  (earlier, line) = each(("", 1), ("Runners: Ann, Bob\n\n", 3))
  expect problem_in("{earlier}{heading}{aside}{phrase}: 1st, 2nd")
    == "line {line}: \"{heading}\" would give the finishing order, which every puzzle has, "
      + "so leave it out or rename it"
}

test "any other heading is kept, even if it has one of those words" {
  heading = each(
    "Start times",
    "Best time (h:mm)",
    "Time trials",
    "Medallions",
    "Finish",
    "Splits (time)",
    "(Start) times",
    "Time (h:mm) of start",
    "Time (h:mm) of start (BST)",
    "Places (of birth)",
  )
  expect parse("Runners: Ann, Bob\n{heading}{each("", " (with *)")}: a, b").all[2].heading
    == heading
}
