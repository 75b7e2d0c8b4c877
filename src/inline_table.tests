import ./helpers { add_words }

fn add_batch<n>(edit table: InlineTable<n>, words: [Text]) {
  var parts = words.flat_map(word => keys.pack<n>(word).list())
  table.add_each(edit parts)
}

// The words are few, so that many are repeated, and many differ in only one half of their keys.
type Half = Int where 1 <= it <= 8

fn word_of(low: Half, high: Half) -> Text { low.zero_pad(8) + "x".repeat(high) }

test "it has the same counts as a Map" (batches: List<List<(Half, Half)>>, seed: u64) {
  var table = InlineTable.new<2>(seed), model = Map<Text, Int>()
  for batch in batches {
    words = batch.map(((low, high)) => word_of(low, high))
    add_batch(edit table, words)
    for word in words { model.increment(word) }
  }

  expect table.size == model.size
  for low in 1..=8 {
    for high in 1..=8 {
      word = word_of(low, high)
      expect table.count_of(word) == (model.get(word) else 0)
    }
  }
}

test "a batch may have more keys than are looked up at once, and make the table grow" {
  var table = InlineTable.new<1>(0)
  add_batch(edit table, List.filled_by(900, i => "{i % 300}"))
  expect table.size == 300
  for i in 0..300 { expect table.count_of("{i}") == 3 }
}

test "a search wraps around from the last slot to the first" {
  var table = InlineTable.new<1>(0)
  colliding = List
    .filled_by(200, i => "{i}")
    .filter(word => home_slot(table.slots, 0, keys.pack<1>(word)) == initial_slots - 1)
  for _ in 0..2 { add_batch(edit table, colliding[..3]) }
  expect table.size == 3
  expect table.slots[1] == Slot { key: keys.pack<1>(colliding[2]), count: 2 }

  // So does the closing of a gap.
  expect table.remove(keys.pack<1>(colliding[0])) == 2
  expect colliding[1..3].all(word => table.count_of(word) == 2)
}

test "growing keeps every word and its count" {
  var table = InlineTable.new<1>(7), counts = Map<Text, Int>()
  for number in 1..=1000 { table.add(keys.pack<1>("{number}"), number) }
  add_words(edit counts, table)
  expect counts.size == 1000 and counts.all((word, count) => word.to_int() == count)
}

test "a slot takes its key's bytes and 8 for the count" {
  expect InlineTable.new<1>(0).memory() == 16 * initial_slots
  expect InlineTable.new<3>(0).memory() == 32 * initial_slots
}

test "the other keys can be found after any are removed" (seed: u64, is_kept: [Bool; 8]) {
  var table = InlineTable.new<1>(seed)
  for number in 1..=8 { table.add(keys.pack<1>("{number}"), number) }
  var taken = WordList.new()
  _ = table.retain(_ => true, word => is_kept[word[0] - '1'], edit taken)
  for number in 1..=8 {
    expect table.count_of("{number}") == if is_kept[number - 1] { number } else { 0 }
  }
}

test "a word that's too long for the table has a count of 0" {
  var table = InlineTable.new<1>(0)
  table.add_word("85477580", 1)
  expect table.count_of("854775807") == 0
}
