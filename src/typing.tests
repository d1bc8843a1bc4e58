// Ways to type the same thing, for the tests of what a reader can tell apart.

// What may come inside a name. A reader can only tell two apart if they're in different lists.
const middles: List<List<Text>> = [
  [""],
  ["."],
  ["'", "‘", "’", "ʼ", ".'", ".ʼ"],
  ["-", "\u{2010}", "\u{2011}", "\u{2012}", "\u{2013}", "\u{2014}", "\u{2015}", ".-"],
]

// The same, for the end of a word.
const ends: List<List<Text>> = [
  ["", ".", "...", ".\u{200b}", "\u{200b}."],
  ["!", "!.", ".!"],
  ["'", "’", "ʼ."],
]

// Tries each way to type two words that start alike, and says whether a reader takes them for one.
pub fn two_words() -> (Text, Text, Bool) {
  (start, marks, rest) = each(("Jo", middles, "Ann"), ("1", middles, "5"), ("Dr", ends, ""))
  (one, other) = (each(marks), each(marks))
  ("{start}{each(one)}{rest}", "{start}{each(other)}{rest}", one == other)
}

// Each way that Unicode has to end a line.
pub const line_ends: List<Text> = [
  "\n",
  "\r\n",
  "\r",
  "\u{b}",
  "\u{c}",
  "\u{85}",
  "\u{2028}",
  "\u{2029}",
]
