// A file that a run saves, and can put back as it was if the run doesn't save its other file.
import cli
import file_changes
import file_details
import io

type Contents = missing | bytes(List<u8>) | unreadable(io.Stat) | not_a_file

// `replaced` is what the file held, and is none until a save is about to change it.
pub type Output { pub readonly file: cli.File, pub readonly svg: Text, replaced: Contents? = none }

pub fn Output.new(take file: cli.File, take svg: Text) -> Output { Output { file, svg } }

// Writes the SVG to a temporary file, calls `meanwhile`, and only then replaces the real file. So
// that isn't touched if `meanwhile` fails.
pub fn Output.save<E>(edit self, meanwhile: fn() fails E | io.Error) {
  var has_begun = false
  file_changes.save_by_writer(@file.path(), writer => {
    has_begun = true
    writer.add(@svg)
    writer.sync()
    meanwhile()
    @replaced = contents_of(@file)
  }) catch io.Error(error) {
    if has_begun { fail error }

    // A plain save can also write to a device, such as /dev/stdout. It removes any temporary file
    // that the false start left, and gives its own reason if the place is out of reach.
    @replaced = contents_of(@file) catch io.Error { reason: :denied, .. } { none }
    io.save(@file.path(), @svg)
    meanwhile()
  }
}

// Undoes `save`, however far that got. Nothing is synced, since a failed sync may be the reason.
pub fn Output.put_back(self) {
  replaced = @replaced else return
  now = contents_of(@file)
  if now == replaced { return }

  match replaced {
    :unreadable(_) => fail io.error(@file.path(), :denied)
    _ if now != :bytes(copy @svg.bytes) => {}  // Someone else has changed it since.
    :bytes(bytes) => io.save(@file.path(), bytes, durable: false)

    // If the name is a link, the save made the file that it leads to.
    :missing => io.remove(file_details.resolve_link(@file.path()), durable: false)
    :not_a_file => {}
  }
}

fn contents_of(file: cli.File) -> Contents {
  stat = io.stat(file.path()) else return :missing
  if stat.kind is not :file { return :not_a_file }
  Contents.bytes(io.read(file.path())) catch io.Error { reason: :denied, .. } { :unreadable(stat) }
}
