import cli
import io
import system
import ./categories
import ./edition

// A seed that's picked for the editor is short enough to print on the page and type again.
const fresh_seeds = 1_000_000

type Title = Text
  where not it.is_blank() and categories.is_printable(it), "has to be one line of text"

// Invents a race, and prints a logic puzzle about it, its result and its key.
data Options {
  file: cli.File,  // categories, one on each line, as in "Runners: Ann, Bob, Cara"
  seed: u64?,  // make puzzle number N, and not a fresh one
  title: Title = "Who Won the Race?",  // the heading
}

Options is cli.Cli {
  file as "CATEGORIES", seed as "--seed N", title as "--title TEXT"
}

fn report_error(exit_code: u8, message: Str) -> u8 {
  io.report(exit_code, "race: {system.unquoted_line(message)}")
}

fn main() -> u8 {
  options = cli.read<Options>("race") catch e { return cli.report(e) }
  text = io.read_text(options.file.path()) catch e { return report_error(2, "{e}") }
  names = categories.parse(text) catch problem { return report_error(1, problem.text()) }

  made = edition.make(options.title, names, options.seed else u64(Random.below(fresh_seeds)))
  io.write_stdout(made.text()) catch e { return report_error(3, "{e}") }
  0
}
