// Reads a collection and counts its words. Each core counts a share of the text into a tally of its
// own, so there are no locks, and the tallies are added up at the end.
import cores
import io
import ./counter { Counter }
import ./scanner { is_separator }
import ./shares { Span }
import ./sources { Source, Warning }
import ./tally { Tally }

// Less text than this isn't worth another core.
const min_share_bytes = 1 << 20

// Several cores may have read parts of one damaged file, so the warnings are a set.
data Counted { tally: Tally, warnings: Set<Warning> }

pub fn count_words(sources: [Source], edit warnings: List<Warning>) -> Tally {
  even_share = sources.sum(source => Int(source.size)).ceil_div(cores.count())
  counted = count_in_shares(sources, max(even_share, min_share_bytes))
  warnings.append(counted.warnings.keys().sorted_by(warning => warning.name[..]))
  counted.tally
}

fn count_in_shares(sources: [Source], share_bytes: Size) -> Counted {
  divided = shares.divide(sources.map(source => source.size), share_bytes)
  var results = cores.map(divided, share => count_share(sources, share))

  // Each round adds the results up in pairs, on all cores.
  while results.size > 1 {
    later = results.split_off(results.size.ceil_div(2))
    results[..later.size].parallel_each((i, edit counted) => counted.merge(later[i]))
  }

  results.remove(0)
}

fn Counted.merge(edit self, other: Counted) {
  @tally.merge(other.tally)
  @warnings.add_all(other.warnings)
}

fn count_share(sources: [Source], share: [Span]) -> Counted {
  var counter = Counter.new(random_seed()), warnings = Set<Warning>()
  for span in share {
    source = sources[span.source]
    var reader = open_span(source, span)
    while reader.next() is some(chunk) { counter.add(chunk) }
    if not counter.end_text() {
      warnings.add(Warning { name: source.name, problem: :not_utf8 })
    }
  }

  Counted { tally: counter.finish(random_seed()), warnings }
}

// A cut may fall inside a word, so the spans on both sides of it move it on to the next separator.
fn open_span(source: Source, span: Span) -> io.Reader {
  path = source.path else return io.stdin()
  file = io.open(path)
  start = if span.from == 0 { 0 } else { next_separator(file, span.from) }
  to = span.to else return file.into_reader(start)
  end = next_separator(file, to)
  if end < start { fail file.error(:changed) }
  file.into_reader(start, end - start)
}

// Returns the position of the first separator from `from` on, or else of the end of the file.
fn next_separator(file: io.File, from: Size) -> Size {
  var reader = file.reader(from), at = from
  while reader.next() is some(chunk) {
    if chunk.find_where(is_separator) is some(offset) { return at + offset }
    at += chunk.size
  }

  at
}

// Each tally gets its own, which also makes it hard to write a text whose words all collide.
fn random_seed() -> u64 { u64(Random.below(Int.max_value())) }
