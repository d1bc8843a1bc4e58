import cli
import io
import system
import ./appearance
import ./edition { Edition }
import ./failure { Failure }
import ./first_names
import ./moves { Level }
import ./pages
import ./parser
import ./saving { Output }
import ./search { Wish }
import ./wording

// A seed that's picked for the editor is short enough to print on the page and type again.
const fresh_seeds = 1_000_000

type Title = Text
  where not appearance.has_nothing_to_read(it) and appearance.is_printable(it),
    "has to be one line of text"

// It's read by hand so that no number is too large. One that's clamped is still more than any
// puzzle has.
data ClueLimit { most: Size }

ClueLimit is Shown {
  fn text(self) -> Text { "{@most}" }
}

ClueLimit is FromText {
  misfit = "has to be a whole number from 1 up"

  fn read(text: Str) -> ClueLimit? {
    most = try text.bytes.parse_size_clamped()
    if most >= 1 { ClueLimit { most } } else { none }
  }
}

// Invents a race, and prints a logic puzzle about it, with its result and its key.
data Options {
  file: cli.File,                      // a category on each line, as in "Runners: Ann, Bob, Cara"
  page: cli.File?,                     // save the clues and the marking grid as SVG
  key: cli.File?,                      // save the result and the deductions as SVG
  seed: u64?,                          // make puzzle number N, or start the search there
  level: Level?,                       // search for a puzzle of this level
  max_clues: ClueLimit?,               // search for a puzzle with N clues or fewer
  first_names: Bool,                   // call the runners by first name in the clues and steps
  title: Title = "Who Won the Race?",  // the heading
}

Options is cli.Cli {
  file as "CATEGORIES",
  page as "--page FILE",
  key as "--key FILE",
  seed as "--seed N",
  level as "--level",
  max_clues as "--max-clues N",
  first_names as "--first-names",
  title as "--title TEXT"
}

fn Options.wish(self) -> Wish { Wish { level: @level, max_clues: @max_clues?.most } }

// A search starts early enough that the last number that it may try is short too.
fn fresh_start(wish: Wish) -> u64 {
  claim result < 1_000_000
  claim if wish.level is not none or wish.max_clues is not none { result + 199 < 1_000_000 }

  later_tries = if wish == Wish {} { 0 } else { search.tries - 1 }
  u64(Random.below(fresh_seeds - later_tries))
}

// `run` is the only way to save a file, or to put one back.
claim never uses files except [
  files.read,
  saving.save_by_draft,
  Output.save_directly,
  Output.put_back,
]

claim never uses saving.save_by_draft except [run]
claim never uses Output.save_directly except [run]
claim never uses Output.put_back except [run]

fn run(options: Options) {
  // A run makes one edition, from the number, level and length that were asked for.
  claim edition.make.calls.size <= 1
  claim before edition.make(start: start) { options.seed is none or options.seed == start }
  claim before edition.make(wish: asked) {
    asked.level == options.level and asked.max_clues == options.max_clues?.most
  }

  // A fresh puzzle's number is below a million, even after a search.
  claim before io.write_stdout(_) {
    last edition.make returned made and (options.seed is not none or made.handout.seed < 1_000_000)
  }

  // Its categories have been searched for a sentence with two meanings.
  claim before edition.make(categories: chosen) { wording.double_meaning(chosen) is none }
  claim before edition.make(worded: chosen) { wording.double_meaning(chosen) is none }

  // --first-names only reaches the clues and steps. All else has the categories as they were read.
  claim before edition.make(categories: full, worded: for_clues) {
    last parser.parse returned read_in
      and full == read_in
      and for_clues == if options.first_names { first_names.shorten(full) } else { full }
  }

  // Both pages and the printed text come from it, and the key only goes to the key's file.
  claim before saving.save_by_draft(file, svg) {
    last edition.make returned made and belongs_in(file, svg, options, made)
  }

  claim before Output.save_directly(saved) {
    last edition.make returned made and belongs_in(saved.file, saved.svg, options, made)
  }

  claim before io.write_stdout(printed) {
    last edition.make returned made and printed == made.text().bytes
  }

  text = io.read_text(options.file.path()) catch e { fail Failure.bad_files("{e}") }
  categories = parser.parse(text) catch problem { fail Failure.bad_categories(problem.text()) }
  if wording.double_meaning(categories) is some(sentence) {
    advice = "so reword an entry or a phrase"
    fail Failure.bad_categories("\"{sentence}\" would have two meanings, {advice}")
  }

  saving.check_files_differ(options.file, options.page, options.key)

  wish = options.wish()
  worded = if options.first_names { first_names.shorten(categories) } else { copy categories }
  start = options.seed else fresh_start(wish)
  made = edition.make(options.title, categories, worded, start, wish) catch e {
    fail Failure.no_match(e.message())
  }

  page = options.page.map(file => Output(file, pages.puzzle(made.handout)))
  key = options.key.map(file => Output(file, pages.key(made)))
  saving.save_or_undo(page, key)
  io.write_stdout(made.text()) catch e { fail Failure.not_written("{e}") }
}

spec fn belongs_in(file: cli.File, svg: Str, options: Options, made: Edition) -> Bool {
  (identical(options.page, some(file)) and svg == pages.puzzle(made.handout))
    or (identical(options.key, some(file)) and svg == pages.key(made))
}

fn report_error(exit_code: u8, message: Str) -> u8 {
  io.report(exit_code, "race: {system.unquoted_line(message)}")
}

fn main() -> u8 {
  options = cli.read<Options>("race") catch e { return cli.report(e) }
  run(options) catch failure {
    return match failure {
      :bad_categories(message) | :no_match(message) => report_error(1, message)
      :bad_files(message) => report_error(2, message)
      :not_written(message) => report_error(3, message)
    }
  }

  0
}
