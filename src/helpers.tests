import tasks
import unicode
import ./shards { Sharding, shard_count }
import ./tally { Tally }
import ./vocabulary { Vocabulary }
import ./word_table { WordTable }

// Returns a tally's contents, and checks that it has no word twice.
pub fn counts_in(tally: Tally) -> Map<Text, Int> {
  var counts = Map<Text, Int>()
  (up_to_8, up_to_16, up_to_24, longer) = tally.into_tables()
  add_words(edit counts, up_to_8)
  add_words(edit counts, up_to_16)
  add_words(edit counts, up_to_24)
  add_words(edit counts, longer)
  counts
}

pub fn add_words<T: WordTable>(edit counts: Map<Text, Int>, table: T) {
  var from = 0, word = List<u8>()
  while table.next_word(from, 1, edit word) is some(found) {
    add_once(edit counts, word, found.count)
    from = found.slot + 1
  }
}

// This is like `counts_in`, for a vocabulary.
pub fn words_in(vocabulary: Vocabulary) -> Map<Text, Int> {
  var counts = Map<Text, Int>(), from = 0, word = List<u8>()
  while vocabulary.next_word(from, 1, edit word) is some(found) {
    add_once(edit counts, word, found.count)
    from = found.slot + 1
  }

  counts
}

fn add_once(edit counts: Map<Text, Int>, word: [u8], count: Int) {
  text = word.utf8_lossy()
  expect not counts.has(text)
  counts[text] = count
}

// Returns the entries and the bytes of each of a tally's tables.
pub fn sizes_in(tally: Tally) -> List<(Int, Int)> {
  (a, b, c, d) = tally.into_tables()
  [(a.size, a.memory()), (b.size, b.memory()), (c.size, c.memory()), (d.size, d.memory())]
}

pub fn vocabulary_of(counts: [(Str, Size)], seed: u64 = 1) -> Vocabulary {
  sharding = Sharding.new(seed)
  var tallies = List.filled_by(shard_count, _ => Tally.new(seed))
  for (word, count) in counts { tallies[sharding.of_word(word)].add(word, count) }
  Vocabulary.new(sharding, tallies)
}

// Stops the test unless the work is in proportion to the number of words. A test measures time in
// steps, so this doesn't depend on the machine.
pub fn in_linear_time<R: Owned + Copy>(words: Int, work: concurrent fn() -> R) -> R {
  tasks.isolated(limits: tasks.Limits { cpu: :total(3us * words) }, work)
}

// Divides a whole text at each line that's the divider, and keeps even the empty stretches.
pub fn plain_documents(text: [u8], divider: [u8]) -> List<List<u8>> {
  var documents: List<List<u8>> = [[]]
  lines = text.split('\n').list()
  for number, line in lines {
    has_lf = number < lines.size - 1
    start = if number == 0 and line.starts_with([0xef, 0xbb, 0xbf]) { 3 } else { 0 }
    end = if has_lf and line.ends_with("\r") { line.size - 1 } else { line.size }
    if line[start..end] == divider {
      documents.push([])
    } else {
      documents[documents.size - 1].extend(concat([line, if has_lf { "\n" } else { "" }]))
    }
  }

  documents
}

// Drops the breaks from a whole text, a character at a time. A byte that isn't UTF-8 becomes
// U+FFFD.
pub fn plain_joined(text: [u8]) -> Text {
  chars = text.utf8_lossy().char_list()
  var joined = "", at = 0, has_letter = false, follows_letter = false
  while at < chars.size {
    if follows_letter and break_end(chars, at) is some(end) { at = end }
    c = chars[at]
    is_visible = not unicode.is_default_ignorable(c)
    is_mark = unicode.category(c) is :nonspacing_mark | :spacing_mark | :enclosing_mark
    if is_visible and not is_mark { has_letter = unicode.is_letter(c) }
    follows_letter = has_letter and is_visible
    joined.push_char(c)
    at += 1
  }

  joined
}

// If a break starts at `start` and a letter follows it, returns where that letter is.
fn break_end(chars: [Char], start: Int) -> Int? {
  if chars[start] is not '-' | '\u{2010}' | '\u{ad}' { return none }
  var at = start + 1
  while (try chars.get(at)) is ' ' | '\t' { at += 1 }
  if chars[at] == '\r' { at += 1 }
  if (try chars.get(at)) != '\n' { return none }
  at += 1
  while (try chars.get(at)) is ' ' | '\t' { at += 1 }
  if unicode.is_letter(chars[at]) and not unicode.is_default_ignorable(chars[at]) {
    at
  } else {
    none
  }
}
