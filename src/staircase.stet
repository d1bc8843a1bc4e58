// Draws the empty marking grid: a staircase of blocks, one for each pair of categories.
import markup
import ./categories { Categories, Category }
import ./race { places_category }
import ./sheet { Font, Sheet, filled, group, ink, margin, outline, rule, tint }

const band = 20  // the thickness of a heading's band
const padding = 7
const entry_font = Font { size: 12.0 }
const heading_font = Font { size: 11.0, color: "white", is_bold: true, anchor: :middle }
const smallest_heading_font = Font { ..heading_font, size: 8.0 }

// The categories along the top and down the side. Row r has blocks in all but the last r columns.
fn columns(categories: Categories) -> [Category] { categories.all[1..] }

fn rows(categories: Categories) -> List<Category> {
  [categories.all[places_category]] + categories.all[2..].reversed()
}

// Boxes shrink to keep the grid on the page, but stay large enough for a pencil, and for a block's
// heading to be read.
fn box_size(categories: Categories) -> Int {
  runners = categories.shape().runners
  heading_room = smallest_heading_font.widest(categories.all.map(each => each.heading)) + padding
  max((400 / (columns(categories).size * runners)).clamp(22, 44), heading_room.ceil_div(runners))
}

// The room that headings and entries take, beside or above the boxes.
fn label_room(labeled: [Category]) -> Int {
  band + entry_font.widest(labeled.flat_map(category => category.entries)) + 2 * padding
}

pub fn width(categories: Categories) -> Int {
  label_room(rows(categories))
    + columns(categories).size * categories.shape().runners * box_size(categories)
}

pub fn draw(edit page: Sheet, categories: Categories) {
  (across, down) = (columns(categories), rows(categories))
  (box, runners) = (box_size(categories), categories.shape().runners)
  block = box * runners
  start = margin + (page.width - width(categories)) / 2
  (left, top) = (start + label_room(down), page.y + label_room(across))

  var parts = List<Html>()
  for at, category in across {
    // A column's labels are a row's, turned to read upward.
    turned = labels(category, box, top - page.y, is_turned: true)
    parts.push("<g transform=\"translate({left + at * block} {top}) rotate(-90)\">\n{turned}</g>\n")
  }

  for at, category in down {
    y = top + at * block
    level = labels(category, box, left - start, is_turned: false)
    parts.push("<g transform=\"translate({start} {y})\">\n{level}</g>\n")
    for column in 0..across.size - at { parts.push(boxes(left + column * block, y, box, runners)) }
  }

  page.add(group("grid", parts))
  page.y = top + down.size * block
}

// A category's entries and its band, drawn at the origin. The band is at the end that's further
// from the boxes, which is the right-hand one if the labels will be turned.
fn labels(category: Category, box: Int, room: Int, is_turned: Bool) -> Html {
  block = box * category.entries.size
  (band_x, entries_x) = if is_turned { (room - band, 0) } else { (0, band) }
  var parts: List<Html> = [filled(entries_x, 0, room - band, block, tint)]
  for at, entry in category.entries {
    parts.push(outline(entries_x, at * box, room - band, box, rule, 0.75))
    parts.push(entry_font.line(entries_x + padding, at * box + box / 2 + 4, entry, room))
  }

  heading = heading_font.line(0, 4, category.heading, block - padding)
  angle = if is_turned { 90 } else { -90 }
  parts.push(filled(band_x, 1, band, block - 2, ink))
  parts.push(
    "<g transform=\"translate({band_x + band / 2} {block / 2}) rotate({angle})\">{heading}</g>\n"
  )
  parts.push(outline(0, 0, room, block, ink, 1.5))
  group("labels", parts)
}

fn boxes(x: Int, y: Int, box: Int, count: Int) -> Html {
  block = box * count
  var parts = List<Html>()
  for at in 1..count {
    path = "M{x + at * box} {y}v{block}M{x} {y + at * box}h{block}"
    parts.push("<path d=\"{path}\" stroke=\"{rule}\" stroke-width=\"0.75\"/>\n")
  }

  parts.push(outline(x, y, block, block, ink, 1.5))
  group("block", parts)
}
