// Helpers for the tests of how categories are read.
import ./parser { parse }

// What a clue calls the runner that has the first entry of a second category.
pub fn runner_under(label: Str) -> Text {
  category = parse("Runners: Ann, Bob\n{label}: red, blue").all[2]
  category.style.runner(category.entries[0])
}

pub fn problem_in(text: Str) -> Text {
  _ = parse(text) catch problem { return problem.text() }
  "none"
}
