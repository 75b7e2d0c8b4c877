import bytes
import random
import tasks
import ./census { Census }
import ./helpers { counts_in, words_in }
import ./shards { Shards }
import ./spelling
import ./vocabulary { Vocabulary }
import ./words

with Documents = Ignoring {}

// The plain version reads the whole text a character at a time, and counts in a Map.
fn plain_counts(text: [u8]) -> Map<Text, Int> {
  var counts = Map<Text, Int>()
  words.each_word(text, word => { counts.increment(word) })
  counts
}

// Returns the words of all the texts, and whether each was UTF-8. It also checks a census of them.
fn count_texts(texts: [[u8]], chunk_bytes: Int) -> (Vocabulary, List<Bool>) {
  sharding = Sharding.new(1)
  var all = shards.new(2), are_utf8 = List<Bool>(), documents = Census.new(4)
  with Shards = edit all, Documents = edit documents {
    var counter = Counter.new(sharding, 3)
    for text in texts {
      Documents.start(none)
      for chunk in text.chunks(chunk_bytes) { counter.add(chunk) }
      are_utf8.push(counter.end_text())
    }

    counter.finish()
  }

  expect_plain_census(documents, texts)
  (spelling.words_of(sharding, shards.into_tallies(all)), are_utf8)
}

fn expect_plain_census(documents: Census, texts: [[u8]]) {
  used = texts.map(plain_counts)
  expect documents.total() == used.count(counts => not counts.is_empty())
  for word in used.flat_map(counts => counts.keys()) {
    expect documents.count_of(word) == used.count(counts => counts.has(word))
  }
}

fn expect_plain_counts(text: [u8], chunk_bytes: Int) {
  (counted, are_utf8) = count_texts([text], chunk_bytes)
  expected = plain_counts(text)
  expect words_in(counted) == expected
  expect expected.all((word, count) => counted.count_of(word) == count)
  expect are_utf8 == [text.utf8() is not none]
  expect counted.total == expected.values().sum()
}

const pieces: List<Text> = [
  " ",
  " ",
  "\n",
  "-",
  "\u{0}",
  "a",
  "B",
  "7",
  "aaaaaaa",
  "aaaaaaaa",
  "'",
  "’",
  "—",
  "É",
  "e\u{301}",
  "\u{301}",
  "\u{ad}",
  "Σ",
  "語",
  "，",
  "🙂",
  "𐐀",
]

test "it agrees with the plain version, wherever the text is cut" (seed: u64, chunk_bytes: u16) {
  var rng = random.new(seed), text = ""
  for _ in 0..rng.below(1500) { text.add(pieces[rng.below(pieces.size)]) }
  expect_plain_counts(text, Int(chunk_bytes) + 1)
}

test "the census has each word of several texts, wherever they're cut" (
  seed: u64,
  chunk_bytes: u8,
) {
  var rng = random.new(seed)
  texts = List.filled_by(5, _ => {
    List.filled_by(rng.below(200), _ => pieces[rng.below(pieces.size)]).join("")
  })

  _ = count_texts(texts.map(text => text.bytes), Int(chunk_bytes) + 1)
}

test "it agrees with the plain version on any bytes" (text: List<u8>, chunk_bytes: u8) {
  expect_plain_counts(text, Int(chunk_bytes) + 1)
}

test "it agrees with the plain version on what each byte does" {
  expect_plain_counts(concat(["x", [u8(each(0..256))], "y"]), 3)
}

test "a word is whole wherever it crosses the end of a block or a batch" {
  spaces = " ".repeat(each(block_bytes, batch_bytes) - each(0..=26))
  expect_plain_counts(spaces + "a".repeat(each(1, 8, 9, 16, 17, 24, 25)), 1 << 16)
}

test "a batch has room for as many words as can fit in it" {
  text = each("", " ", "b") + "a ".repeat(2 * batch_bytes)
  expect_plain_counts(text, 1 << 16)
}

test "a word may be longer than a batch and a chunk" {
  word = "Long".repeat(batch_bytes)
  (counted, _) = count_texts(["{word} {word} {word}s"], 1000)
  expect words_in(counted) == Map.of_pairs([(word.lower_ascii(), 2), (word.lower_ascii() + "s", 1)])
}

test "the last word of one text isn't joined to the first of the next" {
  (counted, are_utf8) = count_texts(["one", "two"], 9)
  expect are_utf8 == [true, true]
  expect words_in(counted) == Map.of_pairs([("one", 1), ("two", 1)])
}

test "it notices each text that isn't UTF-8, and not a character that a chunk cuts" {
  damaged = each(
    concat(["caf", [0xe9], " ok"]),
    concat(["ok caf", [0xc3]]),
    concat(["a".repeat(batch_bytes), [0xe9], " ok"]),
  )

  expect count_texts([damaged, "café 語"], 1).1 == [false, true]
}

test "words with no ASCII between them are counted as they come, and not kept together" {
  gap = each("，".bytes, "\u{a0}".bytes, "×".bytes, "—".bytes, "🙂".bytes, [0xff], [0x80])
  text = List.filled_by(700, i => concat([["語", "b", "é𐐨"][i * i % 7 % 3], gap])).flatten()
  var all = shards.new(2)
  with Shards = edit all {
    var counter = Counter.new(Sharding.new(1), 3)
    for chunk in text.chunks(each(29, 2500)) {
      counter.add(chunk)
      expect counter.pending.size < 2 * block_bytes
    }

    counter.finish()
  }

  expect shards.into_tallies(all).sum(tally => counts_in(tally).size) == 3
}

// These are apostrophes, gaps, marks and invisible characters. Only a gap divides words by itself.
const fillers = "''’’ ?—，\u{301}\u{64e}\u{93f}\u{e31}\u{1d167}\u{ad}\u{200d}\u{fe0f}\u{e0041}"

const few_words: List<Text> = ["whale", "don't", "é𐐨", "語", "की"]

// Returns a text of `few_words`, and their counts. What divides them is made of a few kinds of
// fillers, and is different each time. Now and then it's longer than a batch.
fn divided_text(seed: u64) -> (Text, Map<Text, Int>) {
  var rng = random.new(seed), text = "", counts = Map<Text, Int>()
  kinds = List.filled_by(2 + rng.below(4), _ => "{rng.choice(fillers.char_list()) else ' '}")
  for _ in 0..400 {
    var divider = ""
    for _ in 0..=rng.below(4) {
      divider.add(kinds[rng.below(kinds.size)].repeat(if rng.below(400) == 0 { 3000 } else { 1 }))
    }

    if words.list("a{divider}b") != ["a", "b"] { continue }
    word = few_words[rng.below(few_words.size)]
    text.add(word + divider)
    counts.increment(word)
  }

  (text, counts)
}

fn size_of(counter: Counter) -> Int { bytes.memory_size(counter) else panic("it's plain data") }

type ChunkBytes = Int where 1 <= it <= 5000

test "only the words are kept, whatever divides them" (seed: u64, chunk_bytes: ChunkBytes) {
  (text, expected) = divided_text(seed)
  sharding = Sharding.new(1)
  var all = shards.new(2)
  with Shards = edit all {
    var counter = Counter.new(sharding, 3)

    // A buffer's size is rounded up, to as much as twice its contents.
    limit = size_of(counter) + 2 * (chunk_bytes + block_bytes)
    for chunk in text.bytes.chunks(chunk_bytes) {
      counter.add(chunk)
      expect size_of(counter) <= limit
    }

    expect counter.end_text()
    counter.finish()
  }

  // A word can only be quoted in a few ways, so an apostrophe may stay on each side of it.
  tallies = shards.into_tallies(all)
  for run in tallies.flat_map(tally => counts_in(tally).keys()) {
    straight = run.replace("’", "'")
    bare = straight.trim_prefix("'").trim_suffix("'")
    expect bare.is_empty() or few_words.has(bare)
  }

  expect words_in(spelling.words_of(sharding, tallies)) == expected
}

test "it agrees with the plain version on text that has no ASCII gap" (seed: u64, chunk_bytes: u8) {
  var rng = random.new(seed), text = List<u8>()
  unspaced = pieces.filter(piece => not is_separator(piece[0]))
  for _ in 0..rng.below(300) {
    piece = unspaced[rng.below(unspaced.size)].repeat(if rng.below(20) == 0 { 70 } else { 1 })
    text.extend(piece.bytes[Int(rng.below(90) == 0)..piece.size].first_items(rng.below(300)))
  }

  expect_plain_counts(text, Int(chunk_bytes) + 1)
}

test "a ’ that ends a run wasn't inside a word, whatever byte is next" {
  expect_plain_counts(concat(["x’", [u8(each(0..=128))], "y"]), 9)
}

test "counters that take turns with the same shards lose nothing" {
  texts = List.filled_by(3, number => {
    List.filled_by(80, i => "{"a".repeat(i % 30)}{(i + number) % 7} Don’t ").join("")
  })

  sharding = Sharding.new(1)
  var all = shards.new(2)
  with Shards = edit all {
    _ = simulate(() => tasks.map(texts, text => {
      var counter = Counter.new(sharding, 3)
      for chunk in text.bytes.chunks(500) {
        counter.add(chunk)
        counter.empty_cache()
        counter.outbox.send_all()
        _ = tasks.yield_now()
      }

      counter.finish()
    }))
  }

  counted = spelling.words_of(sharding, shards.into_tallies(all))
  expect words_in(counted) == plain_counts(texts.join(" "))
}
