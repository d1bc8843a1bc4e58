import ./categories { Category }
import ./parser { parse }
import ./parsing { problem_in, runner_under }
import ./typing { line_ends }

test "lines are read and counted alike, however each one ends" {
  (first, second) = (each(line_ends), each(line_ends))
  plain = parse("Runners: Ann, Bob\nShirts: red, blue").all
  expect plain.size == 3
  expect parse("Runners: Ann, Bob{first}Shirts: red, blue{second}").all == plain

  text = "Runners: Ann, Bob{first}# note{second}Shirts: red, blue{first} {second}"
  expect parse(text).all == plain
  expect problem_in("{text}Pets: cat,") == "line 5: an entry is blank"
}

test "a heading or a phrase may hold a colon or more parentheses, inside its parentheses" {
  expect runner_under("Best time (h:mm)") == "the runner whose best time (h:mm) was red"
  expect runner_under("Starts (who set off at 9:*)") == "the runner who set off at 9:red"
  expect runner_under("Shoes (in size * (UK))") == "the runner in size red (UK)"
  expect runner_under("Hats (in a (muddy) * hat)") == "the runner in a (muddy) red hat"
}

test "a phrase that is left open, or comes too early, is refused" {
  expect problem_in("Hats (in *: red, blue") == "line 1: a ( has no ) before the colon"
  expect problem_in("Hats (in *) (2026): red, blue")
    == "line 1: a phrase has to come last, just before the colon"
}

// Something that an editor might write in a heading or a phrase.
table Remark | text: Str {
  word       | "best"
  aside      | "(UK)"
  unit       | "(h:mm)"
  nested     | "(men (over 40): road)"
}

fn written(remarks: [Remark]) -> Text { remarks.map(remark => " {remark.text}").join("") }

test "a label is read back as it was written" (
  heading: [Remark],
  before: [Remark],
  after: [Remark],
) {
  entries: List<Text> = ["9:05 (PB)", "*"]
  plain = Category { heading: "Kit{written(heading)}", style: :name, entries }
  expect parse("{plain.heading}: 9:05 (PB), *").all[1] == plain

  (start, end) = ("at{written(before)} 9:", written(after))
  expect parse("{plain.heading} ({start}*{end}): 9:05 (PB), *").all[1]
    == Category { ..plain, style: :phrase(start, end) }
}
