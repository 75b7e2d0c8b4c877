import ./shards { Sharding, shard_count }
import ./tally { Tally }
import ./vocabulary { Vocabulary }

// Returns a tally's contents, and checks that it has no word twice.
pub fn counts_in(tally: Tally) -> Map<Text, Int> {
  var counts = Map<Text, Int>()
  tally.each((word, count) => add_once(edit counts, word, count))
  counts
}

// This does the same for a vocabulary.
pub fn words_in(vocabulary: Vocabulary) -> Map<Text, Int> {
  var counts = Map<Text, Int>()
  vocabulary.each((word, count) => add_once(edit counts, word, count))
  counts
}

fn add_once(edit counts: Map<Text, Int>, word: [u8], count: Int) {
  text = word.utf8_lossy()
  expect not counts.has(text)
  counts[text] = count
}

pub fn vocabulary_of(counts: [(Str, Size)], seed: u64 = 1) -> Vocabulary {
  sharding = Sharding.new(seed)
  var tallies = List.filled_by(shard_count, _ => Tally.new(seed))
  for (word, count) in counts { tallies[sharding.of_word(word)].add(word, count) }
  Vocabulary.new(sharding, tallies)
}
