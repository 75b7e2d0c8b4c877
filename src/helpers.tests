import ./shards { Sharding, shard_count }
import ./tally { Tally }
import ./vocabulary { Vocabulary }
import ./word_table { Count }

// Returns a tally's contents, and checks that it has no word twice.
pub fn counts_in(tally: Tally) -> Map<Text, Int> {
  var counts = Map<Text, Int>()
  (up_to_8, up_to_16, up_to_24, longer) = tally.into_tables()
  var least: Count = 1
  up_to_8.each(edit least, (word, count, edit _) => add_once(edit counts, word, count))
  up_to_16.each(edit least, (word, count, edit _) => add_once(edit counts, word, count))
  up_to_24.each(edit least, (word, count, edit _) => add_once(edit counts, word, count))
  longer.each(edit least, (word, count, edit _) => add_once(edit counts, word, count))
  counts
}

// This does the same for a vocabulary.
pub fn words_in(vocabulary: Vocabulary) -> Map<Text, Int> {
  var counts = Map<Text, Int>()
  vocabulary.each(1, (word, count, edit _) => add_once(edit counts, word, count))
  counts
}

fn add_once(edit counts: Map<Text, Int>, word: [u8], count: Int) {
  text = word.utf8_lossy()
  expect not counts.has(text)
  counts[text] = count
}

// Returns the entries and the bytes of each of a tally's tables.
pub fn sizes_in(tally: Tally) -> List<(Int, Int)> {
  (a, b, c, d) = tally.into_tables()
  [(a.size, a.bytes()), (b.size, b.bytes()), (c.size, c.bytes()), (d.size, d.bytes())]
}

pub fn vocabulary_of(counts: [(Str, Size)], seed: u64 = 1) -> Vocabulary {
  sharding = Sharding.new(seed)
  var tallies = List.filled_by(shard_count, _ => Tally.new(seed))
  for (word, count) in counts { tallies[sharding.of_word(word)].add(word, count) }
  Vocabulary.new(sharding, tallies)
}
