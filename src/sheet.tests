const body = Font { size: 10.0 }

test "wrapping keeps every word, and each line fits" {
  text = "The runner in red finished immediately ahead of the runner from Ripon."
  lines = body.wrap(text, 120)
  expect lines.size > 2 and lines.join(" ") == text
  expect body.widest(lines) <= 120
}

test "a line only shrinks if it's too wide" {
  expect body.line(0, 0, "0000000000", 100).text().contains("font-size=\"10.0\"")
  expect body.line(0, 0, "00000000000000000000", 57).text().contains("font-size=\"5.0\"")
}

test "a sheet is A4 until it has to grow" {
  var sheet = Sheet.new("Race", "Puzzle 1", 100)
  expect sheet.svg().contains("viewBox=\"0 0 794 1123\"")

  sheet = Sheet.new("Race", "Puzzle 1", 1000)
  sheet.y = 2000
  expect sheet.svg().contains("viewBox=\"0 0 1096 2048\"")
}

test "a long title wraps at size 18" {
  title = "Ripon Harriers Boxing Day Handicap 2026: Who Won the Race? A Prize Puzzle for Members"
  svg = Sheet.new(title, "Puzzle 1", 0).svg()
  expect svg.count("font-size=\"18.0\"") == 2
}

test "the editor's words can't become markup" {
  svg = Sheet.new("<b>Tom & Jerry", "", 0).svg()
  expect svg.contains("&lt;b&gt;Tom &amp; Jerry") and not svg.contains("<b>")
}
