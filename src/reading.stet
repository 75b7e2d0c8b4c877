// Reads a collection and counts its words.
import io
import ./counter { Counter }
import ./tally { Tally }

// Reads standard input if there's no path.
pub fn count_words(path: Path?) -> Tally {
  var counter = Counter.new(random_seed()), reader = io.reader_or_stdin(path)
  while reader.next() is some(chunk) { counter.add(chunk) }
  counter.finish(random_seed())
}

// Each tally needs a seed of its own. If one were filled in the order of another that has the same
// seed, its words would pile up in one stretch of its slots.
fn random_seed() -> u64 { u64(Random.below(Int.max_value())) }
