import cli
import io
import system
import ./categories
import ./edition
import ./pages

// A seed that's picked for the editor is short enough to print on the page and type again.
const fresh_seeds = 1_000_000

type Title = Text
  where not it.is_blank() and categories.is_printable(it), "has to be one line of text"

// Invents a race, and prints a logic puzzle about it, with its result and its key.
data Options {
  file: cli.File,                      // a category on each line, as in "Runners: Ann, Bob, Cara"
  page: cli.File?,                     // save the clues and the marking grid as SVG
  key: cli.File?,                      // save the result and the deductions as SVG
  seed: u64?,                          // make puzzle number N, and not a fresh one
  title: Title = "Who Won the Race?",  // the heading
}

Options is cli.Cli {
  file as "CATEGORIES",
  page as "--page FILE",
  key as "--key FILE",
  seed as "--seed N",
  title as "--title TEXT"
}

type Failure = bad_categories(Text) | bad_files(Text) | not_written(Text)

const same_outputs = "--page and --key name the same file"

fn run(options: Options) {
  text = io.read_text(options.file.path()) catch e { fail Failure.bad_files("{e}") }
  names = categories.parse(text) catch problem { fail Failure.bad_categories(problem.text()) }
  refuse_same(options.page, options.file, "--page would overwrite the categories")
  refuse_same(options.key, options.file, "--key would overwrite the categories")
  refuse_same(options.key, options.page, same_outputs)

  made = edition.make(options.title, names, options.seed else u64(Random.below(fresh_seeds)))
  if options.page is some(file) { save(file, pages.puzzle(made.handout)) }

  // Two names for a new file only turn out to be the same once it exists.
  refuse_same(options.key, options.page, same_outputs)
  if options.key is some(file) { save(file, pages.key(made)) }
  io.write_stdout(made.text()) catch e { fail Failure.not_written("{e}") }
}

fn refuse_same(output: cli.File?, other: cli.File?, message: Str) {
  (some(first), some(second)) = (output, other) else return
  is_same = io.is_same_file(first.path(), second.path()) catch e { fail Failure.bad_files("{e}") }
  if is_same { fail Failure.bad_files(message) }
}

fn save(file: cli.File, svg: Str) {
  io.save(file.path(), svg) catch e { fail Failure.not_written("{e}") }
}

fn report_error(exit_code: u8, message: Str) -> u8 {
  io.report(exit_code, "race: {system.unquoted_line(message)}")
}

fn main() -> u8 {
  options = cli.read<Options>("race") catch e { return cli.report(e) }
  run(options) catch failure {
    return match failure {
      :bad_categories(message) => report_error(1, message)
      :bad_files(message) => report_error(2, message)
      :not_written(message) => report_error(3, message)
    }
  }

  0
}
