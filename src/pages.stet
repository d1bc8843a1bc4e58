// Lays out the readers' page and the key's.
import markup
import ./categories { Categories }
import ./edition { Edition, Handout }
import ./race { places_category }
import ./sheet { Font, Sheet, accent, filled, gray, group, ink, margin, outline, rule, tint }
import ./staircase
import ./wording

const gap = 20
const paragraph_gap = 4
const descender_room = 4  // between a paragraph's baselines and the bottoms of its lines
const number_gap = 8      // between a paragraph and its number

const notes_width = 172
const notes_side_padding = 10
const notes_end_padding = 4  // at the panel's top and bottom
const note_gap = 7           // after each note

// The key's one note is a line by itself, above the steps.
const key_note_baseline = 10
const key_note_height = key_note_baseline + 12

const row_height = 24
const cell_baseline = row_height / 2 + 5  // Half a capital's height below the middle centers it.
const cell_padding = 10

const clue_font = Font { size: 13.0 }
const step_font = Font { size: 11.5 }
const note_font = Font { size: 11.5, color: gray }
const cell_font = Font { size: 13.0 }

pub fn puzzle(handout: Handout) -> Text uses nothing {
  // Each clue is drawn once, in order, with the number that the key cites it by.
  claim draw_numbered.calls.size == handout.clues.size
  claim before draw_numbered(number: number, text: text) {
    number == draw_numbered.calls.size + 1 and handout.clues.get(number - 1) == text
  }

  categories = handout.categories
  subtitle =
    "Puzzle {handout.seed}, {handout.level.name}. Use the clues to work out who finished where."
  var page =
    Sheet.new(handout.title, subtitle, max(staircase.width(categories), table_width(categories)))

  page.heading("CLUES")
  clues_width = page.width - notes_width - gap
  notes_end = draw_notes(edit page, margin + clues_width + gap)
  for at, clue in handout.clues {
    draw_numbered(edit page, "clue", at + 1, clue_font, clue, margin, clues_width)
  }

  page.y = max(page.y, notes_end) + gap
  staircase.draw(edit page, categories)
  page.y += gap

  places = categories.all[places_category].entries
  draw_table(
    edit page,
    categories,
    places.map(place => [place] + List.filled(categories.all.size - 1, "")),
  )
  page.svg()
}

pub fn key(made: Edition) -> Text uses nothing {
  // The table is drawn from the result, and each step is drawn once, in order, with its number.
  claim draw_table.calls.size == 1
  claim before draw_table(rows: rows) { rows == made.result_rows() }
  claim draw_numbered.calls.size == made.steps.size
  claim before draw_numbered(number: number, text: text) {
    number == draw_numbered.calls.size + 1 and made.steps.get(number - 1) == text
  }

  categories = made.handout.categories
  subtitle = "The key to puzzle {made.handout.seed}, {made.handout.level.name}."
  var page = Sheet.new(made.handout.title, subtitle, table_width(categories))
  draw_table(edit page, categories, made.result_rows())
  page.y += gap

  page.heading("HOW TO WORK IT OUT")
  page.add(note_font.line(margin, page.y + key_note_baseline, wording.key_convention, page.width))
  page.y += key_note_height
  draw_steps(edit page, made.steps)
  page.svg()
}

// Draws the steps in two columns of about the same height.
fn draw_steps(edit page: Sheet, steps: [Text]) {
  width = (page.width - gap) / 2
  line_count = steps.sum(step => step_font.wrap(step, width - indent(step_font)).size)
  top = page.y
  halfway = top + (line_count * line_height(step_font) + steps.size * paragraph_gap) / 2

  var x = margin, bottom = top
  for at, step in steps {
    if x == margin and page.y >= halfway {
      x += width + gap
      page.y = top
    }

    draw_numbered(edit page, "step", at + 1, step_font, step, x, width)
    bottom = max(bottom, page.y)
  }

  page.y = bottom
}

// Draws a panel that says what the clues' words mean, and returns where it ends.
fn draw_notes(edit page: Sheet, x: Int) -> Int {
  room = notes_width - 2 * notes_side_padding
  var lines = List<Html>(), y = page.y + notes_end_padding
  for note in wording.conventions {
    for line in note_font.wrap(note, room) {
      y += line_height(note_font)
      lines.push(note_font.line(x + notes_side_padding, y, line, room))
    }

    y += note_gap
  }

  // The panel goes behind the lines, but its height is only known now.
  bottom = y + notes_end_padding
  page.add(filled(x, page.y, notes_width, bottom - page.y, tint))
  page.add(group("notes", lines))
  bottom
}

fn line_height(font: Font) -> Int { (font.size * 1.3).round().to_int() else panic("it's finite") }

// The room for a number of up to three digits in front of a paragraph.
fn indent(font: Font) -> Int { font.widest(["000"]) + 6 }

fn draw_numbered(
  edit page: Sheet,
  class: Str,
  number: Int,
  font: Font,
  text: Str,
  x: Int,
  width: Int,
) {
  (left, room) = (x + indent(font), width - indent(font))
  number_font = Font { ..font, color: accent, is_bold: true, anchor: :end }
  height = line_height(font)
  var parts: List<Html> = [
    number_font.line(left - number_gap, page.y + height - descender_room, "{number}", left - x),
  ]
  for line in font.wrap(text, room) {
    page.y += height
    parts.push(font.line(left, page.y - descender_room, line, room))
  }

  page.add(group(class, parts))
  page.y += paragraph_gap
}

// The least width of each column of the finishing table. It doesn't depend on the answer.
fn column_widths(categories: Categories) -> List<Int> {
  bold = Font { ..cell_font, is_bold: true }
  categories.all.map(
    category => bold.widest(category.entries + [category.heading]) + 2 * cell_padding
  )
}

fn table_width(categories: Categories) -> Int { column_widths(categories).sum() }

// The editor's categories share the room that's left over, and the places stay narrow. The last
// column takes what doesn't divide evenly, so that the table ends at the margin.
fn stretched_widths(categories: Categories, total: Int) -> List<Int> {
  var widths = column_widths(categories)
  spare = total - widths.sum()
  sharing = widths.size - 1
  for edit width in widths[1..] { width += spare / sharing }
  widths[widths.size - 1] += spare % sharing
  widths
}

// Draws the finishing table across the page, with a row for each place.
fn draw_table(edit page: Sheet, categories: Categories, rows: [List<Text>]) {
  heading_font = Font { ..cell_font, color: "white", is_bold: true }
  var parts: List<Html> = [filled(margin, page.y, page.width, row_height, ink)], x = margin
  for column, width in stretched_widths(categories, page.width) {
    heading = categories.all[column].heading
    parts.push(heading_font.line(x + cell_padding, page.y + cell_baseline, heading, width))
    for at, row in rows {
      y = page.y + (at + 1) * row_height
      if column == places_category { parts.push(filled(x, y, width, row_height, tint)) }
      parts.push(outline(x, y, width, row_height, rule, thickness: 0.75))
      if not row[column].is_empty() {
        parts.push(cell_font.line(x + cell_padding, y + cell_baseline, row[column], width))
      }
    }

    x += width
  }

  height = (rows.size + 1) * row_height
  parts.push(outline(margin, page.y, page.width, height, ink, thickness: 1.5))
  page.add(group("table", parts))
  page.y += height
}
