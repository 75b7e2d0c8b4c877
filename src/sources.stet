// Finds the files that make up a collection.
import cores
import io
import ./changes

// One text to read. The name is for its warnings.
pub data Source { name: Text, kind: Kind }

// `listed` is how a file was when it was listed. Standard input only has one if it's a file.
pub type Kind =
  | file(path: Path, size: Size, listed: io.Stat)
  | stream(path: Path)  // a pipe or a device
  | stdin(listed: io.Stat?)

// The bytes that can be shared out among the cores. Only a file that has a path can be cut.
pub fn Source.size(self) -> Size {
  if @kind is :file(_, size, _) { size } else { 0 }
}

pub table Problem | message: LogLine {
  not_a_file      | "skipped, since it isn't a regular file"
  not_utf8        | "some bytes aren't UTF-8, and were read as spaces"
  has_zeros       | "has zero bytes, so it may be UTF-16 or not text"
  changed         | "changed during the count, so its counts may be wrong"
}

// Something that may have made the report wrong.
pub data Warning { name: Text, problem: Problem }

// A folder stands for the files below it, apart from hidden ones. Anything else stands for itself.
pub fn list(path: Path?, name: Str, edit warnings: List<Warning>) -> List<Source> {
  named = path else return [Source { name, kind: :stdin(changes.stat_of_stdin()) }]
  stat = io.stat(named) else fail io.error(named, :missing)
  match stat.kind {
    :folder => files_below(named, stat, name, edit warnings)
    :file => [file_source(name, named, stat)]
    else => [Source { name, kind: :stream(named) }]
  }
}

// A pipe's text can only be read once. This doesn't open either, since that may wait for a writer.
pub fn are_one_pipe(first: Path?, second: Path?) -> Bool {
  pipe_at(first) is some(a) and pipe_at(second) is some(b) and a.is_same_file(b)
}

// If a path can't be looked at, listing it will say why.
fn pipe_at(path: Path?) -> io.Stat? {
  stat = try (io.stat(path else "/dev/stdin") catch _ { return none })
  if stat.kind == :pipe { stat } else { none }
}

// Folders are listed one at a time, so text that moves meanwhile could be missed or found twice.
// But if none has changed by the end, these are just the files that they have at that moment.
fn files_below(
  folder: Path,
  stat: io.Stat,
  folder_name: Str,
  edit warnings: List<Warning>,
) -> List<Source> {
  start = Clock.now()
  var entries = io.walk(folder, below => not is_hidden(below))
  entries.retain(entry => not is_hidden(entry.name))

  // The folder itself is checked like those below it.
  entries.insert(0, io.WalkEntry { name: "", path: folder, stat })
  have_changed = cores.map(entries, entry => {
    entry.stat.kind == :folder and changes.check_folder(entry.path, entry.stat, start) == :changed
  })

  var sources = List<Source>()
  for at, entry in entries {
    name = if at == 0 { folder_name } else { "{folder_name.trim_suffix("/")}/{entry.name}" }
    match entry.stat.kind {
      :file => sources.push(file_source(name, entry.path, entry.stat))
      :folder => if have_changed[at] { warnings.push(Warning { name, problem: :changed }) }
      else => warnings.push(Warning { name, problem: :not_a_file })
    }
  }

  sources
}

fn file_source(take name: Text, path: Path, stat: io.Stat) -> Source {
  size = Size.of(stat.size) else fail io.error(path, :too_large)
  Source { name, kind: :file(path, size, stat) }
}

fn is_hidden(path: Str) -> Bool { path.starts_with(".") or path.contains("/.") }
