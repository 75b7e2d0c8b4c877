import random
import ./keys { Key }

// This keeps what a cache hands on, whether as a miss or as a count.
type Trial { cache: Box<WordCache>, scanner: Box<Scanner>, counts: Map<Text, Int> = Map() }

fn Trial.new(seed: u64) -> Trial {
  Trial { cache: Box.of(WordCache.new(seed)), scanner: Box.of(Scanner.new()) }
}

fn word_in(key: Key<2>) -> Text { keys.with_word(key, word => word.utf8_lossy()) }

// Returns the words that missed.
fn Trial.count(edit self, text: Str) -> List<Text> {
  _ = @scanner.scan(text + " ".repeat(scanner.block_bytes + scanner.lookahead), text.size)
  @cache.count(@scanner)
  missed = List.filled_by(@cache.misses, i => word_in([@cache.miss_low[i], @cache.miss_high[i]]))
  for word in missed { @counts.increment(word) }
  missed
}

fn Trial.end_period(edit self) {
  for slot in 0..slot_count {
    counted = @cache.take_count(slot) else continue
    @counts.get_or_insert(word_in(counted.key), 0) += counted.count
  }

  @cache.start_period()
}

test "each use is handed on once, even if every word competes for one slot" (seed: u64) {
  var rng = random.new(seed), trial = Trial.new(seed), model = Map<Text, Int>()
  if rng.below(2) == 0 { trial.cache.factor = 0 }
  for _ in 0..5 {
    words = List.filled_by(rng.below(100), _ => "a".repeat(rng.below(16)) + "{rng.below(2)}")
    for word in words { model.increment(word) }
    _ = trial.count(words.join(" "))
    if rng.below(5) == 0 { trial.end_period() }
  }

  trial.end_period()
  expect trial.counts == model
}

test "a word is cached after its first batch, unless it has over 12 bytes" {
  var trial = Trial.new(1)
  text = "abcdefghijkl abcdefghijklm"
  expect trial.count(text) == ["abcdefghijkl", "abcdefghijklm"]
  expect trial.count(text) == ["abcdefghijklm"]
}

test "a word that goes unused for a period gives up its slot" {
  var trial = Trial.new(1)
  trial.cache.factor = 0
  expect trial.count("old new") == ["old", "new"]
  expect trial.count("old new") == ["new"]
  trial.end_period()
  expect trial.count("new") == ["new"]
  trial.end_period()
  expect trial.count("new") == ["new"]
  expect trial.count("old new") == ["old"]
}
