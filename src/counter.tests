import random
import ./helpers { counts_in }

// The plain version reads the whole text a character at a time, and counts in a Map.
fn plain_counts(text: [u8]) -> Map<Text, Int> {
  var counts = Map<Text, Int>()
  words.each_word(text, word => { counts.increment(word) })
  counts
}

fn count_in_chunks(text: [u8], chunk_bytes: Int) -> Tally {
  var counter = Counter.new(1)
  for chunk in text.chunks(chunk_bytes) { counter.add(chunk) }
  counter.finish(2)
}

fn expect_plain_counts(text: [u8], chunk_bytes: Int) {
  tally = count_in_chunks(text, chunk_bytes)
  expected = plain_counts(text)
  expect counts_in(tally) == expected
  expect tally.total == expected.values().sum()
}

const pieces: List<Text> = [
  " ",
  " ",
  "\n",
  "-",
  "\u{0}",
  "a",
  "B",
  "7",
  "aaaaaaa",
  "aaaaaaaa",
  "'",
  "’",
  "—",
  "É",
  "e\u{301}",
  "\u{301}",
  "\u{ad}",
  "Σ",
  "語",
  "𐐀",
]

test "it agrees with the plain version, wherever the text is cut" (seed: u64, chunk_bytes: u16) {
  var rng = random.new(seed), text = ""
  for _ in 0..rng.below(1500) { text.add(pieces[rng.below(pieces.size)]) }
  expect_plain_counts(text, Int(chunk_bytes) + 1)
}

test "it agrees with the plain version on any bytes" (text: List<u8>, chunk_bytes: u8) {
  expect_plain_counts(text, Int(chunk_bytes) + 1)
}

test "it agrees with the plain version on what each byte does" {
  expect_plain_counts(concat(["x", [u8(each(0..256))], "y"]), 3)
}

test "a word is whole wherever it crosses the end of a block or a batch" {
  spaces = " ".repeat(each(block_bytes, batch_bytes) - each(0..=26))
  expect_plain_counts(spaces + "a".repeat(each(1, 8, 9, 16, 17, 24, 25)), 1 << 16)
}

test "a batch has room for as many words as can fit in it" {
  text = each("", " ", "b") + "a ".repeat(2 * batch_bytes)
  expect_plain_counts(text, 1 << 16)
}

test "a word may be longer than a batch and a chunk" {
  word = "Long".repeat(batch_bytes)
  tally = count_in_chunks("{word} {word} {word}s", 1000)
  expect counts_in(tally) == Map.of_pairs([(word.lower_ascii(), 2), (word.lower_ascii() + "s", 1)])
}

test "the last word of one text isn't joined to the first of the next" {
  var counter = Counter.new(1)
  counter.add("one")
  expect counter.end_text()
  counter.add("two")
  expect counts_in(counter.finish(2)) == Map.of_pairs([("one", 1), ("two", 1)])
}

test "it notices each text that isn't UTF-8, and not a character that a chunk cuts" {
  var counter = Counter.new(1)
  damaged = each(concat(["caf", [0xe9], " ok"]), concat(["ok caf", [0xc3]]))
  for chunk in damaged.chunks(1) { counter.add(chunk) }
  expect not counter.end_text()
  for chunk in "café 語".bytes.chunks(1) { counter.add(chunk) }
  expect counter.end_text()
}
