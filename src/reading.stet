// Reads a collection and counts its words, with a share of the text for each core.
import cores
import io
import ./counter { Counter }
import ./scanner { is_separator }
import ./shards { Sharding, Shards }
import ./shares { Span }
import ./sources { Source, Warning }
import ./spelling
import ./vocabulary { Vocabulary }

// Less text than this isn't worth another core.
const min_share_bytes = 1 << 20

// With this much text, the tables are likely to be large enough to gain from huge pages.
const huge_page_bytes = 32 << 20

// Several cores may have read parts of one damaged file, so the warnings are a set.
data Counted { vocabulary: Vocabulary, warnings: Set<Warning> }

pub fn count_words(sources: [Source], edit warnings: List<Warning>) -> Vocabulary {
  bytes = sources.sum(source => Int(source.size))
  if bytes >= huge_page_bytes { cores.use_huge_pages() }
  counted = count_in_shares(sources, max(bytes.ceil_div(cores.count()), min_share_bytes))
  warnings.append(counted.warnings.keys().sorted_by(warning => warning.name[..]))
  counted.vocabulary
}

fn count_in_shares(sources: [Source], share_bytes: Size) -> Counted {
  divided = shares.divide(sources.map(source => source.size), share_bytes)
  sharding = Sharding.new(random_seed())
  var warnings = Set<Warning>()
  var all = shards.new(random_seed())
  with Shards = edit all {
    for found in cores.map(divided, share => count_share(sources, share, sharding)) {
      warnings.add_all(found)
    }
  }

  runs = shards.into_tallies(all)
  Counted { vocabulary: spelling.words_of(sharding, runs), warnings }
}

fn count_share(sources: [Source], share: [Span], sharding: Sharding) -> Set<Warning> {
  var counter = Counter.new(sharding, random_seed()), warnings = Set<Warning>()
  for span in share {
    source = sources[span.source]
    var reader = open_span(source, span)
    while reader.next() is some(chunk) { counter.add(chunk) }
    if not counter.end_text() {
      warnings.add(Warning { name: source.name, problem: :not_utf8 })
    }
  }

  counter.finish()
  warnings
}

// A cut may fall inside a word, so the spans on both sides of it move it on to the next separator.
fn open_span(source: Source, span: Span) -> io.Reader {
  path = source.path else return io.stdin()
  file = io.open(path)
  start = if span.from == 0 { 0 } else { next_separator(file, span.from) }
  to = span.to else return file.into_reader(start)
  end = next_separator(file, to)
  if end < start { fail file.error(:changed) }
  file.into_reader(start, end - start)
}

// Returns the position of the first separator from `from` on, or else of the end of the file.
fn next_separator(file: io.File, from: Size) -> Size {
  var reader = file.reader(from), at = from
  while reader.next() is some(chunk) {
    if chunk.find_where(is_separator) is some(offset) { return at + offset }
    at += chunk.size
  }

  at
}

// This makes it hard to write a text whose words all collide.
fn random_seed() -> u64 { u64(Random.below(Int.max_value())) }
