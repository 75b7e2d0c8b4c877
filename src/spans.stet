// Reads one span of a source, in chunks. The shares were cut without looking at the text, so this
// also finds where a span really starts and ends.
import io
import ./changes { Verdict }
import ./joiner
import ./plan { Plan }
import ./scanner { is_separator }
import ./shares { Span }
import ./sources { Source }

// A chunk stays in its core's cache between being read and being counted.
pub const chunk_bytes = 64 << 10

// Passes a span's text to `visit` in chunks, and says whether its source has changed meanwhile.
pub fn read_span(
  source: Source,
  span: Span,
  plan: Plan,
  edit buffer: [u8],
  visit: fn([u8]),
) -> Verdict {
  match source.kind {
    // A file that's listed as empty may still have text, as those in /proc do.
    :file(path, 0, listed) => {
      changes.watch_file(path, listed, (file, _) => read_to_end(file.reader(), visit))
    }
    :file(path, _, listed) => changes.watch_file(path, listed, (file, size) => {
      read_between_cuts(file, size, span, plan, edit buffer, visit)
    })
    :stdin(listed) => changes.watch_stdin(listed, reader => read_to_end(reader, visit))
    :stream(path) => {
      file = io.open(path)
      read_to_end(file.reader(), visit)
      :unchanged
    }
  }
}

fn read_to_end(take reader: io.Reader, visit: fn([u8])) {
  while reader.next() is some(chunk) { visit(chunk) }
}

// A span may end inside a word or a break, so it and the next span both move that end on to the
// first place where the file can be cut.
fn read_between_cuts(
  file: io.File,
  file_size: Int,
  span: Span,
  plan: Plan,
  edit buffer: [u8],
  visit: fn([u8]),
) {
  start = if span.from == 0 { 0 } else { next_cut(file, span.from, span.to, plan) }

  // If all of the span is inside one word, an earlier span reads it.
  if start == span.to { return }
  end = if span.to is some(to) { next_cut(file, to, none, plan) } else { max(file_size, start) }

  for at in start..end by chunk_bytes {
    wanted = min(chunk_bytes, end - at)
    size = file.read_at(at, edit buffer[..wanted])
    visit(buffer[..size])

    // Either the file has shrunk, or it's one like those in /sys, whose size is only a guess.
    if size < wanted {
      if file.size() < end { fail file.error(:busy) }
      return
    }
  }
}

// Returns the first place in from..to where the file can be cut, or else the end of that stretch.
fn next_cut(file: io.File, from: Size, to: Size?, plan: Plan) -> Size {
  if plan.joins_hyphens {
    // It takes the byte before a separator to tell that it isn't in a break.
    search(file, from - 1, to, joiner.first_cut)
  } else {
    search(file, from, to, (_, chunk) => chunk.find_where(is_separator))
  }
}

// `find` is given the byte before each chunk, if that was read, and looks for a place in the chunk.
fn search(file: io.File, from: Size, to: Size?, find: fn(u8?, [u8]) -> Size?) -> Size {
  var reader = if to is some(end) { file.reader(from, end - from) } else { file.reader(from) }
  var at = from, before: u8? = none
  while reader.next() is some(chunk) {
    if find(before, chunk) is some(offset) { return at + offset }
    at += chunk.size
    before = chunk.last()
  }

  at
}
