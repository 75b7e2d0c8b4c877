// Reads a collection and counts its words.
import io
import ./counter { Counter }
import ./sources { Source, Warning }
import ./tally { Tally }

pub fn count_words(sources: [Source], edit warnings: List<Warning>) -> Tally {
  var counter = Counter.new(random_seed())
  for source in sources {
    var reader = io.reader_or_stdin(source.path)
    while reader.next() is some(chunk) { counter.add(chunk) }
    if not counter.end_text() {
      warnings.push(Warning { name: source.name, problem: :not_utf8 })
    }
  }

  counter.finish(random_seed())
}

// Each tally needs a seed of its own. If one were filled in the order of another that has the same
// seed, its words would pile up in one stretch of its slots.
fn random_seed() -> u64 { u64(Random.below(Int.max_value())) }
