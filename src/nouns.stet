// Turns a heading into a noun, so that no rule on headings has to deal with case, plurals or
// invisible characters itself.
import unicode
import ./appearance { caseless, is_space_or_invisible, visible }

// The noun that a clue is worded from, as "hobby" is for "Hobbies".
pub fn for_wording(heading: Str) -> Text { singular(unicode.lower(visible(heading))) }

// The noun that's compared with a list of words. It only differs from `for_wording` in that it
// also respells letters, such as "ß" as "ss" and "ﬁ" as "fi", which a clue has to keep.
pub fn for_matching(heading: Str) -> Text { singular(caseless(heading)) }

// The same, for each run of letters in the heading.
pub fn words_for_matching(heading: Str) -> List<Text> {
  unicode.split_where(caseless(heading), c => not unicode.is_letter(c)).map(word => singular(word))
}

// `for_wording`, with the heading's spaces and invisible characters back where they were. Some of
// those join letters or emoji, so they can't be left out of a clue.
pub fn as_printed(heading: Str) -> Text {
  var letters =
    for_wording(heading).char_list().filter(c => not is_space_or_invisible(c)).reversed()
  var spelled = ""
  for c in unicode.lower(heading).chars {
    if is_space_or_invisible(c) {
      spelled.push_char(c)
    } else if letters.pop() is some(letter) {
      spelled.push_char(letter)
    }
  }

  spelled
}

// Their plurals look like those of "puppy", "watch" and "hero", but only lose the s.
const ending_in_e: List<Text> = [
  "auntie beanie bootie brownie budgie calorie collie cookie freebie goalie goodie hoodie magpie",
  "movie onesie pie rookie sarnie selfie smoothie sweetie tie veggie zombie",
  "ache brioche headache moustache mustache quiche canoe oboe shoe toe",
].join(" ")
  .words()
  .map(word => copy word)

// Only knows regular plurals. For any other heading, the editor can write the singular.
fn singular(noun: Str) -> Text {
  last_word = unicode.split_suffix_where(noun, c => unicode.is_letter(c)).1
  if last_word is "series" | "species" or ["ss", "us", "is"].any(ending => noun.ends_with(ending)) {
    return noun
  }

  stem = noun.trim_suffix("s")
  if ending_in_e.has(last_word.trim_suffix("s")) { return stem }
  if ["ches", "shes", "sses", "xes", "oes", "buses"].any(ending => noun.ends_with(ending)) {
    return noun.trim_suffix("es")
  }

  if noun.strip_suffix("ies") is some(start) { "{start}y" } else { stem }
}
