import ./helpers { sizes_in, vocabulary_of, words_in }
import ./word_table

test "its tables are the size that one tally's would be, whatever the seed" {
  (length, size, seed) = (each(8, 16, 24, 25), each(0, 8, 9, 128, 129, 600), each(u64(1), 2))
  words = List.filled_by(size, number => number.zero_pad(length))
  vocabulary = vocabulary_of(words.map(word => (word[..], Size(3))), seed)
  var tally = Tally.new(1)
  for word in words { tally.add(word, 3) }
  expect vocabulary.usage.map(usage => (Int(usage.entries), usage.bytes)) == sizes_in(tally)
  expect vocabulary.total == tally.total
  expect words_in(vocabulary) == Map.of(words, word => (word, 3))
  expect words.all(word => vocabulary.count_of(word) == 3)
  expect vocabulary.count_of("x".repeat(length)) == 0
}

test "a large table stays in parts, unless its words are split very unevenly" {
  words = List.filled_by(4000, number => "{number}")
  uneven = words.filter(word => Sharding.new(1).of_word(word) == 3)
  expect vocabulary_of(words.map(word => (word[..], Size(1)))).up_to_8.is_split()

  vocabulary = vocabulary_of(uneven.map(word => (word[..], Size(1))))
  expect not vocabulary.up_to_8.is_split()
  expect vocabulary.usage[0].bytes == 16 * word_table.slots_for(uneven.size)
  expect uneven.all(word => vocabulary.count_of(word) == 1)
}

test "shrinking keeps the words, and the sizes that the counting ended with" {
  (length, size) = (each(8, 16, 24), each(0, 1, 7, 8, 600))
  words = List.filled_by(size, number => number.zero_pad(length))
  before = vocabulary_of(words.map(word => (word[..], Size(3))))
  var after = copy before
  after.shrink()
  expect words_in(after) == words_in(before) and after.usage == before.usage
  expect words.all(word => after.count_of(word) == 3)
  expect after.count_of("x".repeat(length)) == 0
  expect after.up_to_8.memory() < before.usage[0].bytes
}
