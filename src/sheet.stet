// A sheet of paper that's filled from the top down, and saved as SVG. Lengths are in CSS pixels.
import markup
import unicode
import unicode/wrapping

pub const margin = 48

// A sheet is A4, and grows if it has to.
const a4_width = 794
const a4_height = 1123

pub const ink = "#1b2a41"
pub const accent = "#b5322a"
pub const gray = "#59647a"
pub const rule = "#a9b1bf"
pub const tint = "#f0f2f6"

pub type Anchor = start | middle | end

pub data Font { size: F64, color: Text = ink, is_bold: Bool = false, anchor: Anchor = :start }

// A generous guess at Helvetica's widths, since the viewer chooses the real font.
fn char_ems(c: Char) -> F64 {
  match c {
    ' ' | 'i' | 'j' | 'l' | 'f' | 't' | 'I' | '.' | ',' | '\'' => 0.29
    'r' | '(' | ')' | '-' | '“' | '”' => 0.34
    'm' | 'w' | 'M' | 'W' | '@' | '%' => 0.95
    'A'..='Z' | '&' => 0.76
    '!'..='~' => 0.57
    else => 0.75 * F64(unicode.char_width(c))
  }
}

// The text's width, added to that of any text before it. Adding a character at a time means that
// the total rounds alike however the text is split up.
fn ems(text: Str, before: F64 = 0.0) -> F64 {
  var total = before
  for c in text.chars { total += char_ems(c) }
  total
}

// The first and last code point of each run of characters that can be emoji.
const emoji_ranges: List<Int> = unicode.property_ranges("Emoji") else panic("it's a property")

fn is_emoji(grapheme: Str) -> Bool {
  first = grapheme.chars.first() else panic("a grapheme is never empty")

  // Helvetica has these itself, so they're text unless a selector or a keycap follows.
  is_drawn_as_emoji = if first is ' '..='~' | '©' | '®' | '™' {
    grapheme.chars.any(c => c is '\u{fe0f}' | '\u{20e3}')
  } else {
    not grapheme.contains("\u{fe0e}")
  }

  is_drawn_as_emoji and emoji_ranges.chunks(2).any(range => range[0] <= Int(first) <= range[1])
}

const runner_emoji = "🏃"

// Widths by character make an emoji such as ❤ too narrow, so the runner is measured in its place.
// A joined emoji that's wider keeps the room for all its parts, in case the font draws them apart.
fn Font.measure(self, text: Str) -> F64 {
  var total = 0.0
  for grapheme in unicode.graphemes(text) {
    is_too_narrow = is_emoji(grapheme) and ems(grapheme) < ems(runner_emoji)
    total = ems(if is_too_narrow { runner_emoji } else { grapheme }, before: total)
  }

  total * @size * if @is_bold { 1.1 } else { 1.0 }
}

pub fn Font.widest(self, texts: [Text]) -> Int {
  widths = texts.map(text => @measure(text).ceil().to_int() else panic("a width is finite"))
  widths.max() else 0
}

pub fn Font.wrap(self, text: Str, width: Int) -> List<Text> {
  wrapping.at_spaces(text, F64(width), word => @measure(word))
}

// The font's own size, or a smaller one at which the text fits in `room`.
fn Font.fitted_size(self, text: Str, room: Int) -> F64 {
  @size * min(1.0, F64(room) / @measure(text))
}

// One line of text, with its baseline at y. It shrinks if it would be wider than `room`.
pub fn Font.line(self, x: Int, y: Int, text: Str, room: Int) -> Html {
  size = @fitted_size(text, room).to_fixed(1)
  weight = if @is_bold { "bold" } else { "normal" }
  """
    <text x="{x}" y="{y}" font-size="{size}" font-weight="{weight}" fill="{@color}" text-anchor="{@anchor.name}">{text}</text>

    """
}

pub fn filled(x: Int, y: Int, width: Int, height: Int, color: Str) -> Html {
  "<rect x=\"{x}\" y=\"{y}\" width=\"{width}\" height=\"{height}\" fill=\"{color}\"/>\n"
}

pub fn outline(x: Int, y: Int, width: Int, height: Int, color: Str, thickness: F64) -> Html {
  """
    <rect x="{x}" y="{y}" width="{width}" height="{height}" fill="none" stroke="{color}" stroke-width="{thickness}"/>

    """
}

// Names some parts, for whoever restyles the file or takes it apart.
pub fn group(class: Str, parts: [Html]) -> Html { "<g class=\"{class}\">\n{parts}</g>\n" }

// `width` is the room between the margins, and `y` is where the next thing goes.
pub type Sheet { title: Text, pub readonly width: Int, pub y: Int, parts: List<Html> = [] }

const title_font = Font { size: 32.0, is_bold: true }
const smallest_title_font = Font { ..title_font, size: 18.0 }
const title_line_height = 23
const subtitle_font = Font { size: 14.0, color: gray }

// Sizes are drawn to one decimal place, so one that's less than this far below 18 is drawn as 18.
const size_rounding = 0.05

// A title shrinks to fit one line, but only so far. Then it wraps.
fn title_lines(title: Str, room: Int) -> (Font, List<Text>) {
  size = title_font.fitted_size(title, room)
  if size > smallest_title_font.size - size_rounding { return (title_font, [title]) }
  (smallest_title_font, smallest_title_font.wrap(title, room))
}

// The header is laid out around the flag, which is in the top left corner. The title is beside its
// upper half, and the subtitle is just above its bottom edge.
const flag_squares = 6  // along each side
const square_size = 9
const flag_size = flag_squares * square_size
const title_indent = flag_size + 16
const title_baseline = flag_size / 2
const subtitle_baseline = flag_size - 2
const header_height = flag_size + 22

// Starts a sheet with a checkered flag and a title. It has at least `width` between its margins.
pub fn Sheet.new(title: Str, subtitle: Str, width: Int) -> Sheet {
  var sheet = Sheet { title, width: max(width, a4_width - 2 * margin), y: margin }
  sheet.draw_flag()

  (x, room) = (margin + title_indent, sheet.width - title_indent)
  (font, lines) = title_lines(title, room)
  for at, line in lines {
    // Each further line moves the rest of the page down.
    if at > 0 { sheet.y += title_line_height }
    sheet.add(font.line(x, sheet.y + title_baseline, line, room))
  }

  sheet.add(subtitle_font.line(x, sheet.y + subtitle_baseline, subtitle, room))
  sheet.y += header_height
  sheet
}

fn Sheet.draw_flag(edit self) {
  for row in 0..flag_squares {
    for column in 0..flag_squares {
      (x, y) = (margin + column * square_size, margin + row * square_size)
      if (row + column) % 2 == 0 { @add(filled(x, y, square_size, square_size, ink)) }
    }
  }

  @add(outline(margin, margin, flag_size, flag_size, ink, 1.0))
}

pub fn Sheet.add(edit self, take part: Html) { @parts.push(part) }

// A section's heading has a line under it, and then some space.
const heading_baseline = 12
const underline_top = heading_baseline + 6
const heading_height = underline_top + 10

pub fn Sheet.heading(edit self, text: Str) {
  font = Font { size: 12.0, color: accent, is_bold: true }
  @add(font.line(margin, @y + heading_baseline, text, @width))
  @add(filled(margin, @y + underline_top, @width, 1, rule))
  @y += heading_height
}

pub fn Sheet.svg(self) -> Text {
  width = @width + 2 * margin
  height = max(@y + margin, a4_height)
  picture: Html = """
    <svg xmlns="http://www.w3.org/2000/svg" width="{width}" height="{height}" viewBox="0 0 {width} {height}" font-family="Helvetica, Arial, 'Liberation Sans', sans-serif">
    <title>{@title}</title>
    {filled(0, 0, width, height, "white")}{@parts}</svg>

    """
  picture.text()
}
