import ./helpers { add_words }

test "words with the same hash stay apart" {
  // The hash pads a word with zeros, so these two collide whatever the seed is.
  (short, long) = ("a".repeat(25), "a".repeat(25) + "\u{0}")
  expect keys.hash_bytes(short, 5) == keys.hash_bytes(long, 5)

  var table = LongTable.new(5)
  table.add(short, 1)
  table.add(long, 2)
  expect (table.count_of(short), table.count_of(long)) == (1, 2)
}

test "growing keeps every word and its count" {
  var table = LongTable.new(7), counts = Map<Text, Int>()
  for number in 1..=1000 { table.add(number.zero_pad(30), number) }
  add_words(edit counts, table)
  expect counts.size == 1000
  expect counts.all((word, count) => word.to_int() == count and table.count_of(word) == count)
}

test "a word's bytes are stored once" {
  var table = LongTable.new(0)
  for _ in 0..3 { table.add("a".repeat(100), 1) }
  expect table.memory() == initial_slots * slot_bytes + 100
}
