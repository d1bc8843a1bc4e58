// What a heading means: how to word its entries, and whether it's about the runners or the result.
import ./appearance { has_nothing_to_read }
import ./categories { Style }
import ./nouns

// How to word a category that has no phrase.
pub fn guess_style(heading: Str, may_be_runners: Bool) -> Style {
  noun = nouns.for_wording(heading)
  colored = noun.strip_suffix(" color") else noun.strip_suffix(" colour")
  match noun {
    _ if is_worn(colored else noun) => :phrase("in ", "")
    _ if is_about_runners(heading) => :name
    "hometown" | "home town" | "town" | "city" | "village" | "country" | "club" =>
      :phrase("from ", "")
    _ if may_be_runners and not mentions_color(heading) => :name
    else => :phrase("whose {nouns.as_printed(heading)} was ", "")
  }
}

pub fn is_about_runners(heading: Str) -> Bool { nouns.for_wording(heading) is "runner" | "name" }

fn is_worn(noun: Str) -> Bool {
  noun is "shirt" | "t-shirt" | "vest" | "singlet" | "jersey" | "color" | "colour"
}

fn mentions_color(heading: Str) -> Bool {
  nouns.words_for_matching(heading).any(word => word is "color" | "colour")
}

pub fn is_about_places(heading: Str) -> Bool { nouns.for_matching(heading) == "place" }

// Readers would expect these to follow the places, but entries are dealt out at random.
pub fn gives_order(heading: Str) -> Bool {
  nouns.for_matching(heading) is "time" | "finish time" | "finishing time" | "medal" | "position"
}

// Leaves out the parentheses after a heading, as in "Times (min) (chip)", unless more words follow.
pub fn without_asides(heading: Str) -> Str {
  start = heading.cut('(').0
  var depth = 0, later_words = ""
  for c in heading[start.size..].chars {
    match c {
      '(' => depth += 1
      ')' if depth > 0 => depth -= 1
      else => if depth == 0 { later_words.push_char(c) }
    }
  }

  if has_nothing_to_read(later_words) { start.trim() } else { heading }
}
