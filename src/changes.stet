// Notices what other programs do to a collection during the count.
import file_details
import io
import system { FileTime }
import unix { Metadata }

// How a file is at one moment. Unlike its stat alone, this also differs once the file has been
// renamed or removed, or written and then given its old time.
pub data Version { stat: io.Stat, changed: FileTime, links: Int }

pub fn version_of(file: io.File) -> Version { version_in(file_details.metadata_of(file)) }

// If standard input is a file, this describes it, even if it has to be read as a stream.
pub fn version_of_stdin() -> Version? {
  details = try (file_details.metadata("/dev/stdin", follow: true) catch _ { return none })
  if details.kind == :file { version_in(details) } else { none }
}

// Returns true if a folder has gained, lost or renamed an entry, or is no longer at its path. It
// was `listed` at about the time `start`, or later.
pub fn in_folder(path: Path, listed: io.Stat, start: Moment) -> Bool {
  now = file_details.metadata(path, follow: true) else return true

  // A sync tool may put the folder's time back, but the disk records when it did so.
  was_reset =
    now.changed != now.modified and FileTime.of(start) < now.changed <= FileTime.of(Clock.now())
  was_reset or version_in(now).stat != listed
}

fn version_in(details: Metadata) -> Version {
  Metadata { kind, size, modified, device, inode, changed, links, .. } = details
  Version { stat: io.Stat { kind, size, modified, device, inode }, changed, links }
}
