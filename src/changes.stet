// Notices what other programs do to a collection during the count.
import file_details
import io
import system { FileTime }
import unix { Metadata }

// Returns true if a folder has gained, lost or renamed an entry, or is no longer at its path. It
// was `listed` at about the time `start`, or later.
pub fn in_folder(path: Path, listed: io.Stat, start: Moment) -> Bool {
  now = file_details.metadata(path, follow: true) else return true

  // A sync tool may put the folder's time back, but the disk records when it did so.
  was_reset =
    now.changed != now.modified and FileTime.of(start) < now.changed <= FileTime.of(Clock.now())
  was_reset or stat_in(now) != listed
}

fn stat_in(details: Metadata) -> io.Stat {
  Metadata { kind, size, modified, device, inode, .. } = details
  io.Stat { kind, size, modified, device, inode }
}
