// What a reader sees of some text, and so which texts count as alike.
import unicode

// False for what a terminal or an SVG file can't hold.
pub fn is_printable(text: Str) -> Bool {
  not text.chars.any(c => c.is_unsafe_to_print() or c is '\u{fffe}' | '\u{ffff}')
}

// True for a character that isn't drawn, such as a zero-width space or a soft hyphen. An accent
// that's typed after its letter has no width either, but it is drawn, so it isn't invisible.
fn is_invisible(c: Char) -> Bool { unicode.is_default_ignorable(c) }

pub fn is_space_or_invisible(c: Char) -> Bool { c.is_space() or is_invisible(c) }

// True if the text couldn't serve as an entry, a heading or a title. That's so if nothing is left
// of it by `visible`, but also if it only has accents, with no letter to put them on.
pub fn has_nothing_to_read(text: Str) -> Bool {
  text.chars.all(c => is_space_or_invisible(c) or unicode.char_width(c) == 0)
}

// Leaves out the invisible characters, and any spare spaces that were around them. Accents stay,
// since they tell Zoë from Zoe.
pub fn visible(words: Str) -> Text {
  var shown = "", is_in_flag = false
  for c in words.chars {
    if not is_invisible(c) {
      shown.push_char(c)
      is_in_flag = c == '🏴'
    } else if is_in_flag and c is '\u{e0020}'..='\u{e007f}' {
      // Tags are invisible themselves, but they tell England's flag from Scotland's.
      shown.push_char(c)
    }
  }

  unicode.words(shown).join(" ")
}

// Leaves out case, and invisible characters.
pub fn caseless(words: Str) -> Text { unicode.name_key(visible(words)) }

// Leaves out the differences that a reader can't rely on: case, invisible characters, the
// shape of an apostrophe or a hyphen, and full stops at the end of a word.
pub fn as_read(words: Str) -> Text {
  var kept = "", is_in_word = false, stops: Size = 0
  for typed in caseless(words).chars {
    c = plain_shape(typed)
    if c == '.' and is_in_word {
      stops += 1
      continue
    }

    // Full stops count if the word goes on after them, as in "1.5".
    if stops > 0 and c != ' ' and not unicode.is_punctuation_or_symbol(c) {
      kept.add(".".repeat(stops))
    }

    kept.push_char(c)
    is_in_word = c is not ' ' | '.'
    stops = 0
  }

  kept
}

fn plain_shape(c: Char) -> Char {
  match c {
    '‘' | '’' | 'ʼ' => '\''
    '\u{2010}'..='\u{2015}' => '-'
    else => c
  }
}
