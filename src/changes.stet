// Notices what other programs do to a collection during the count. All of the checks are here.
//
// A source keeps the `io.Stat` that it was listed with, which comes with a folder's listing and
// costs no more. It shows a new size or time, or another file at that name. A `Version` shows more,
// but takes a call of its own, so it's only used in this module, for a file that's being read.
//
//   What changed                          Caught by      Which compares
//   A folder's names, as it was listed    check_folder   its listed stat with its stat afterwards
//   A file, before it was opened          watch_file     its listed stat with the open file's
//   A file, while it was read             watch_file     its versions before the read and after
//   A link or a folder on a file's path   watch_file     its listed stat with its path's afterwards
//   Standard input, before it was read    watch_stdin    its listed stat with /dev/stdin's
//   Standard input, while it was read     watch_stdin    its versions before the read and after
//
// Some changes need no check, because the reading fails: a file that's gone can't be opened, and
// one that's cut short ends too soon. A pipe or a device has nothing to compare.
import file_details
import io
import system { FileTime }
import unix { Metadata }
import ./spans { chunk_bytes }

pub type Verdict = unchanged | changed

// How a file is at one moment. Unlike its stat alone, this also differs once the file has been
// renamed or removed, or written and then given its old time.
data Version { stat: io.Stat, changed: FileTime, links: Int }

// A folder has changed if it has gained, lost or renamed an entry, or is no longer at its path. It
// was `listed` at about the time `start`, or later.
pub fn check_folder(path: Path, listed: io.Stat, start: Moment) -> Verdict {
  now = file_details.metadata(path, follow: true) else return :changed

  // A sync tool may put the folder's time back, but the disk records when it did so.
  was_reset =
    now.changed != now.modified and FileTime.of(start) < now.changed <= FileTime.of(Clock.now())
  if was_reset or version_in(now).stat != listed { :changed } else { :unchanged }
}

// Opens a file, and passes it to `read` with its present size. If it has changed since it was
// listed, the spans that the cores read may be parts of different texts.
pub fn watch_file(path: Path, listed: io.Stat, read: fn(io.File, Int) fails io.Error) -> Verdict {
  file = io.open(path)
  opened = version_of(file)
  read(file, opened.stat.size)
  if opened.stat != listed or version_of(file) != opened { return :changed }

  // A file of one chunk was read at once, so it's spared this lookup, which would slow a folder of
  // many.
  if listed.size > chunk_bytes and io.stat(path) != listed { :changed } else { :unchanged }
}

// Returns the stat to list standard input with, if it's a file.
pub fn stat_of_stdin() -> io.Stat? { version_of_stdin()?.stat }

// Passes standard input to `read`. It can only be found to have changed if it's a file.
pub fn watch_stdin(listed: io.Stat?, read: fn(take io.Reader) fails io.Error) -> Verdict {
  before = version_of_stdin()
  if io.open_stdin() is some(file) {
    // This works even where there's no /dev/stdin.
    opened = version_of(file)
    read(file.reader())
    if version_of(file) != opened { return :changed }
  } else {
    read(io.stdin())
  }

  if before?.stat != listed or version_of_stdin() != before { :changed } else { :unchanged }
}

fn version_of(file: io.File) -> Version { version_in(file_details.metadata_of(file)) }

// If standard input is a file, this describes it, even if it has to be read as a stream.
fn version_of_stdin() -> Version? {
  details = try (file_details.metadata("/dev/stdin", follow: true) catch _ { return none })
  if details.kind == :file { version_in(details) } else { none }
}

fn version_in(details: Metadata) -> Version {
  Metadata { kind, size, modified, device, inode, changed, links, .. } = details
  Version { stat: io.Stat { kind, size, modified, device, inode }, changed, links }
}
