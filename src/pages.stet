// Lays out the readers' page and the key's.
import markup
import ./categories { Categories }
import ./edition { Edition, Handout }
import ./race { places_category }
import ./sheet { Font, Sheet, accent, filled, gray, group, ink, margin, outline, rule, tint }
import ./staircase
import ./wording

const gap = 20
const paragraph_gap = 4
const notes_width = 172
const row_height = 24
const cell_padding = 10
const clue_font = Font { size: 13.0 }
const step_font = Font { size: 11.5 }
const note_font = Font { size: 11.5, color: gray }
const cell_font = Font { size: 13.0 }

pub fn puzzle(handout: Handout) -> Text uses nothing {
  // Each clue is drawn once, in order, with the number that the key cites it by.
  claim draw_numbered.calls.size == handout.clues.size
  claim before draw_numbered(number: number, text: text) {
    number == draw_numbered.calls.size + 1 and handout.clues.get(number - 1) == text
  }

  categories = handout.categories
  subtitle =
    "Puzzle {handout.seed}, {handout.level.name}. Use the clues to work out who finished where."
  var page =
    Sheet.new(handout.title, subtitle, max(staircase.width(categories), table_width(categories)))

  page.heading("CLUES")
  clues_width = page.width - notes_width - gap
  notes_end = draw_notes(edit page, margin + clues_width + gap)
  for at, clue in handout.clues {
    draw_numbered(edit page, "clue", at + 1, clue_font, clue, margin, clues_width)
  }

  page.y = max(page.y, notes_end) + gap
  staircase.draw(edit page, categories)
  page.y += gap

  places = categories.all[places_category].entries
  draw_table(
    edit page,
    categories,
    places.map(place => [place] + List.filled(categories.all.size - 1, "")),
  )
  page.svg()
}

pub fn key(made: Edition) -> Text uses nothing {
  // The table is drawn from the result, and each step is drawn once, in order, with its number.
  claim draw_table.calls.size == 1
  claim before draw_table(rows: rows) { rows == made.result_rows() }
  claim draw_numbered.calls.size == made.steps.size
  claim before draw_numbered(number: number, text: text) {
    number == draw_numbered.calls.size + 1 and made.steps.get(number - 1) == text
  }

  categories = made.handout.categories
  subtitle = "The key to puzzle {made.handout.seed}, {made.handout.level.name}."
  var page = Sheet.new(made.handout.title, subtitle, table_width(categories))
  draw_table(edit page, categories, made.result_rows())
  page.y += gap

  page.heading("HOW TO WORK IT OUT")
  page.add(note_font.line(margin, page.y + 10, wording.key_convention, page.width))
  page.y += 22
  draw_steps(edit page, made.steps)
  page.svg()
}

// Draws the steps in two columns of about the same height.
fn draw_steps(edit page: Sheet, steps: [Text]) {
  width = (page.width - gap) / 2
  line_count = steps.sum(step => step_font.wrap(step, width - indent(step_font)).size)
  top = page.y
  halfway = top + (line_count * line_height(step_font) + steps.size * paragraph_gap) / 2

  var x = margin, bottom = top
  for at, step in steps {
    if x == margin and page.y >= halfway {
      x += width + gap
      page.y = top
    }

    draw_numbered(edit page, "step", at + 1, step_font, step, x, width)
    bottom = max(bottom, page.y)
  }

  page.y = bottom
}

// Draws a panel that says what the clues' words mean, and returns where it ends.
fn draw_notes(edit page: Sheet, x: Int) -> Int {
  room = notes_width - 2 * cell_padding
  var lines = List<Html>(), y = page.y + 4
  for note in wording.conventions {
    for line in note_font.wrap(note, room) {
      y += 15
      lines.push(note_font.line(x + cell_padding, y, line, room))
    }

    y += 7
  }

  page.add(filled(x, page.y, notes_width, y + 4 - page.y, tint))
  page.add(group("notes", lines))
  y + 4
}

fn line_height(font: Font) -> Int { (font.size * 1.3).round().to_int() else panic("it's finite") }

// The room for a number of up to three digits in front of a paragraph.
fn indent(font: Font) -> Int { font.widest(["000"]) + 6 }

fn draw_numbered(
  edit page: Sheet,
  class: Str,
  number: Int,
  font: Font,
  text: Str,
  x: Int,
  width: Int,
) {
  (left, room) = (x + indent(font), width - indent(font))
  number_font = Font { ..font, color: accent, is_bold: true, anchor: :end }
  height = line_height(font)
  var parts: List<Html> = [number_font.line(left - 8, page.y + height - 4, "{number}", left - x)]
  for line in font.wrap(text, room) {
    page.y += height
    parts.push(font.line(left, page.y - 4, line, room))
  }

  page.add(group(class, parts))
  page.y += paragraph_gap
}

// The least width of each column of the finishing table. It doesn't depend on the answer.
fn column_widths(categories: Categories) -> List<Int> {
  bold = Font { ..cell_font, is_bold: true }
  categories.all.map(
    category => bold.widest(category.entries + [category.heading]) + 2 * cell_padding
  )
}

fn table_width(categories: Categories) -> Int { column_widths(categories).sum() }

// Draws the finishing table across the page, with a row for each place.
fn draw_table(edit page: Sheet, categories: Categories, rows: [List<Text>]) {
  spare = (page.width - table_width(categories)) / (categories.all.size - 1)
  var parts: List<Html> = [filled(margin, page.y, page.width, row_height, ink)], x = margin
  for column, least in column_widths(categories) {
    is_place = column == places_category
    is_last = column == categories.all.size - 1
    width = if is_last { margin + page.width - x } else if is_place { least } else { least + spare }
    heading_font = Font { ..cell_font, color: "white", is_bold: true }
    parts.push(
      heading_font.line(x + cell_padding, page.y + 17, categories.all[column].heading, width)
    )
    for at, row in rows {
      y = page.y + (at + 1) * row_height
      if is_place { parts.push(filled(x, y, width, row_height, tint)) }
      parts.push(outline(x, y, width, row_height, rule, 0.75))
      if not row[column].is_empty() {
        parts.push(cell_font.line(x + cell_padding, y + 17, row[column], width))
      }
    }

    x += width
  }

  height = (rows.size + 1) * row_height
  parts.push(outline(margin, page.y, page.width, height, ink, 1.5))
  page.add(group("table", parts))
  page.y += height
}
