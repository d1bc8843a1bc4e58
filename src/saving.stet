// Saves the page and the key: both of them, or neither.
import cli
import file_changes
import file_details
import io
import ./failure { Failure }

type Contents = missing | bytes(List<u8>) | unreadable(io.Stat) | not_a_file

// `replaced` is what the file held, and is none until a save is about to change it.
pub type Output { pub readonly file: cli.File, pub readonly svg: Text, replaced: Contents? = none }

pub fn Output.new(take file: cli.File, take svg: Text) -> Output { Output { file, svg } }

const one_file_for_both = "--page and --key name the same file"

// Refuses a page or a key that would replace the categories, or each other.
pub fn check_files_differ(categories: cli.File, page: cli.File?, key: cli.File?) {
  refuse_same(page, categories, "--page would overwrite the categories")
  refuse_same(key, categories, "--key would overwrite the categories")
  refuse_same(key, page, one_file_for_both)
}

fn refuse_same(output: cli.File?, other: cli.File?, message: Str) {
  (some(first), some(second)) = (output, other) else return
  is_same = io.is_same_file(first.path(), second.path()) catch e { fail Failure.bad_files("{e}") }
  if is_same { fail Failure.bad_files(message) }
}

// Saves whichever were asked for. If that fails, it puts back any file that it had replaced.
pub fn save_or_undo(take page: Output?, take key: Output?) {
  save_all(edit page, edit key) catch problem {
    undo_or_warn(page)
    undo_or_warn(key)
    fail match problem {
      io.Error(e) => Failure.not_written("{e}")
      Failure(refusal) => refusal
    }
  }
}

fn save_all(edit page: Output?, edit key: Output?) {
  if edit page is some(page_output) {
    if edit key is some(key_output) {
      save_both(edit page_output, edit key_output)
    } else {
      page_output.save()
    }
  } else if edit key is some(key_output) {
    key_output.save()
  }
}

// The key's file is replaced first, and the page's last. Both are written in full before that, so a
// failure seldom needs undoing.
fn save_both(edit page: Output, edit key: Output) {
  is_page_saved = save_by_draft(page.file, page.svg, before_replacing: () => {
    key.save()

    // Two names for a new file only turn out to be the same once it exists.
    refuse_same(key.file, page.file, one_file_for_both)
    page.replaced = contents_of(page.file)
  })

  if is_page_saved { return }

  // With no draft, the page goes first, so that the key is left alone if the page is out of reach.
  page.save_directly()
  key.save()
  refuse_same(key.file, page.file, one_file_for_both)
}

fn Output.save(edit self) {
  is_saved = save_by_draft(@file, @svg, before_replacing: () => { @replaced = contents_of(@file) })
  if not is_saved { @save_directly() }
}

// Writes the SVG to a temporary file, which replaces the real one unless `before_replacing` fails.
// Returns false if no such draft can be started there, as for a device.
fn save_by_draft<E>(file: cli.File, svg: Str, before_replacing: fn() fails E | io.Error) -> Bool {
  var has_draft = false
  file_changes.save_by_writer(file.path(), draft => {
    has_draft = true
    draft.add(svg)
    draft.sync()
    before_replacing()
  }) catch io.Error(error) {
    if has_draft { fail error }
  }

  has_draft
}

// This can also write to a device, such as /dev/stdout. It removes any temporary file that a failed
// draft left, and gives its own reason if the place is out of reach.
fn Output.save_directly(edit self) {
  @replaced = contents_of(@file) catch io.Error { reason: :denied, .. } { none }
  io.save(@file.path(), @svg)
}

fn undo_or_warn(output: Output?) {
  saved = output else return
  saved.put_back() catch e { Log.line("race: a file may not be as it was: {e}") }
}

// Undoes a save, however far that got. Nothing is synced, since a failed sync may be the reason.
fn Output.put_back(self) {
  replaced = @replaced else return
  now = contents_of(@file)
  if now == replaced { return }

  match replaced {
    :unreadable(_) => fail io.error(@file.path(), :denied)
    _ if now != :bytes(copy @svg.bytes) => {}  // Someone else has changed it since.
    :bytes(bytes) => io.save(@file.path(), bytes, durable: false)

    // If the name is a link, the save made the file that it leads to.
    :missing => io.remove(file_details.resolve_link(@file.path()), durable: false)
    :not_a_file => {}
  }
}

fn contents_of(file: cli.File) -> Contents {
  stat = io.stat(file.path()) else return :missing
  if stat.kind is not :file { return :not_a_file }
  Contents.bytes(io.read(file.path())) catch io.Error { reason: :denied, .. } { :unreadable(stat) }
}
