const body = Font { size: 10.0 }

test "wrapping keeps every word, and each line fits" {
  text = "The runner in red finished immediately ahead of the runner from Ripon."
  lines = body.wrap(text, 120)
  expect lines.size > 2 and lines.join(" ") == text
  expect body.widest(lines) <= 120
}

test "a line only shrinks if it's too wide" {
  expect body.line(0, 0, "0000000000", 100).text().contains("font-size=\"10.0\"")
  expect body.line(0, 0, "00000000000000000000", 57).text().contains("font-size=\"5.0\"")
}

// Every character that Unicode lists as an emoji.
fn emoji_chars() -> List<Char> {
  ranges = unicode.property_ranges("Emoji") else panic("it's a property")
  var chars = List<Char>()
  for at in 0..ranges.size by 2 {
    for code in ranges[at]..=ranges[at + 1] {
      chars.push(Char.of(u32(code)) else panic("it's a character"))
    }
  }

  chars
}

test "every emoji gets at least the room that a runner does" {
  // These are only emoji if something after them says so.
  text = "#*0123456789©®™".char_list()
  ending = each("", "\u{fe0f}", "\u{20e3}", "\u{fe0f}\u{20e3}", "🏽", "\u{fe0f}\u{200d}♀\u{fe0f}")
  (font, start) = (each(body, title_font), each("", "Go "))
  for c in emoji_chars().filter(c => ending != "" or not text.has(c)) {
    expect font.measure("{start}{c}{ending}!") >= font.measure("{start}🏃!")
  }
}

test "only an emoji that was short of room gets more" {
  for (text, width) in [
    ("#1*", 171),
    ("©®™", 225),
    ("❤\u{fe0e}", 75),
    ("é→\u{fe0f}", 150),
    ("❤️❄1️⃣", 450),
    ("🇬🇧", 150),
    ("🏃🏽‍♀️", 375),
  ] {
    expect Font { size: 100.0 }.measure(text).round() == F64(width)
  }
}

test "a sheet is A4 until it has to grow" {
  var sheet = Sheet.new("Race", "Puzzle 1", 100)
  expect sheet.svg().contains("viewBox=\"0 0 794 1123\"")

  sheet = Sheet.new("Race", "Puzzle 1", 1000)
  sheet.y = 2000
  expect sheet.svg().contains("viewBox=\"0 0 1096 2048\"")
}

test "a long title wraps at size 18" {
  title = "Ripon Harriers Boxing Day Handicap 2026: Who Won the Race? A Prize Puzzle for Members"
  svg = Sheet.new(title, "Puzzle 1", 0).svg()
  expect svg.count("font-size=\"18.0\"") == 2
}

// A sheet's lines of text, each as its words and its size.
fn texts_on(sheet: Sheet) -> List<(Text, F64)> {
  sheet.svg().split_text("<text ").list()[1..].map(rest => {
    size = (rest.cut_text("font-size=\"").1 else "").cut('"').0.to_float() else panic("no size")
    (copy (rest.cut('>').1 else "").cut('<').0, size)
  })
}

test "a title that fits on a line at size 18 or more stays there, as it was typed" {
  // This is 718.9 wide at size 18, and a little less room still rounds to that size.
  title = "{"0".repeat(30)}  {"0".repeat(30)}mii"
  (room, size) = each((1300, 32.0), (1000, 25.0), (719, 18.0), (717, 18.0))
  sheet = Sheet.new(title, "Puzzle 1", room + 70)
  expect texts_on(sheet) == [(title, size), ("Puzzle 1", 14.0)]
  expect sheet.y == margin + 76
}

test "a size counts as 18 just when it's drawn as 18" {
  edge = smallest_title_font.size - size_rounding
  expect edge.to_fixed(1) == "17.9" and F64.from_bits(edge.bits() + 1).to_fixed(1) == "18.0"
}

test "only a word that's too wide for a line is smaller than 18" {
  word = "0".repeat(100)
  expect texts_on(Sheet.new("The {word} Race", "Puzzle 1", 0))
    == [("The", 18.0), (copy word, 10.0), ("Race", 18.0), ("Puzzle 1", 14.0)]
  expect texts_on(Sheet.new(word, "Puzzle 1", 0)) == [(word, 10.0), ("Puzzle 1", 14.0)]
}

test "the editor's words can't become markup" {
  svg = Sheet.new("<b>Tom & Jerry", "", 0).svg()
  expect svg.contains("&lt;b&gt;Tom &amp; Jerry") and not svg.contains("<b>")
}
