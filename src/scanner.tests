import random
import ./words

type Kind = letter | mark | apostrophe | invisible | gap

fn kind_of(c: Char) -> Kind {
  if c is '\'' | '’' { return :apostrophe }
  if not words.list("{c}").is_empty() { return :letter }
  if words_between(c) == 2 { return :gap }
  if words.list("a{c}b") == ["ab"] { :invisible } else { :mark }
}

fn is_in_word(kinds: [Kind], at: Int) -> Bool {
  follows_letter = kinds[..at].last_where(kind => kind is not :mark | :invisible) == :letter
  next = kinds[at + 1..].find_where(kind => kind != :invisible).map(k => at + 1 + k)
  match kinds[at] {
    :letter => true
    :mark => follows_letter
    :apostrophe => follows_letter and next is some(k) and kinds[k] == :letter
    :invisible => {
      before = kinds[..at].find_last_where(kind => kind != :invisible)
      before is some(j) and next is some(k) and is_in_word(kinds, j) and is_in_word(kinds, k)
    }
    :gap => false
  }
}

// The plain version reads a character at a time.
fn plain_runs(text: [u8]) -> List<List<u8>> {
  var chars = List<Char>(), next_bytes = List<u8>(), at = 0
  while at < text.size {
    (c, size) = text.decode_char(at) else (' ', 1)
    at += size
    chars.push(c)
    next_bytes.push(text.get(at) else ' ')
  }

  // An apostrophe that's in no word stays if it's by itself, unless it's curly and a space or the
  // like is next.
  kinds = chars.map(kind_of)
  is_stray = List.filled_by(kinds.size, i => kinds[i] != :gap and not is_in_word(kinds, i))
  var spaced = ""
  for i, c in chars {
    is_alone = is_stray.get(i - 1) != true and is_stray.get(i + 1) != true
    stays = is_alone and (c == '\'' or (c == '’' and next_bytes[i] >= '0'))
    spaced.push_char(if stays or is_in_word(kinds, i) { c } else { ' ' })
  }

  spaced.bytes.lower_ascii().words().map(run => run.list())
}

fn words_between(c: Char) -> Int {
  var found = 0
  words.each_word("a{c}b", _ => { found += 1 })
  found
}

// What follows the separator is there to be left out.
fn expect_plain_runs(text: [u8]) {
  var scanner = Box.of(Scanner {}), short = List<List<u8>>(), long = List<List<u8>>()
  is_utf8 = scanner.scan(concat([text, " next", [u8(0xff)], " more".repeat(14)]), text.size)
  for i in 0..scanner.short_runs {
    keys.with_word([scanner.low[i], scanner.high[i]], run => short.push(run.list()))
  }

  for i in 0..scanner.long_runs { long.push(scanner.long_run(i).list()) }
  expected = plain_runs(text)
  expect short == expected.filter(run => run.size <= 16)
  expect long == expected.filter(run => run.size > 16)
  expect is_utf8 == (text.utf8() is not none)
  expect scanner.low[scanner.short_runs..][..16].all(half => half == 0)
  expect scanner.high[scanner.short_runs..][..16].all(half => half == 0)
}

const pieces: List<Text> = [" ", ",", "a", "Z", "9", "'", "’", "“", "—", "é", "語", "，", "×", "🙂"]
  + ["abcdefgh", "\u{301}", "\u{93f}", "\u{ad}"]

test "it finds the plain version's runs" (seed: u64) {
  var rng = random.new(seed), text = ""
  for _ in 0..rng.below(800) { text.add(pieces[rng.below(pieces.size)]) }
  expect_plain_runs(text.first_bytes(batch_bytes - 1))
}

test "it finds the plain version's runs in any bytes" (text: List<u8>) {
  expect_plain_runs(text.first_items(batch_bytes - 1))
}

test "a run is whole wherever it crosses the end of a block" {
  expect_plain_runs(" ".repeat(block_bytes - each(0..=18)) + "a".repeat(each(1, 8, 9, 16, 17)))
}

test "only punctuation that's never in a word ends a run" {
  c = Char.of(each(u32(0x2000)..0x2040)) else panic("these are all characters")
  text = "{"a".repeat(each(61, 62, 63, 64))}{c}b"
  expect_plain_runs(text)
  if plain_runs(text).size == 2 {
    var found = 0
    words.each_word(text, _ => { found += 1 })
    expect found == 2
  }
}

// The vector code decides for all of these, or else a table does.
test "each character of up to three bytes ends a run just if it ends a word" {
  set_time_limit(120s)
  var scanner = Box.of(Scanner {})
  for from in 0..0x10000 by 256 {
    chars = List.filled_by(256, k => Char.of(u32(from + k)) else ' ')
    text = chars.map(c => "a{c}b ").join("")
    expect scanner.scan(text + " ".repeat(block_bytes + lookahead), text.size)
    expect scanner.short_runs == chars.sum(words_between)
  }
}

test "each character of up to three bytes can start a run just if it can start a word" {
  set_time_limit(120s)
  var scanner = Box.of(Scanner {})
  for from in 0..0x10000 by 256 {
    chars = List.filled_by(256, k => Char.of(u32(from + k)) else ' ')
    text = chars.map(c => "{c}{c} ").join("")
    expect scanner.scan(text + " ".repeat(block_bytes + lookahead), text.size)
    expect scanner.short_runs == words.list(text).size
  }
}

test "fillers that are in no word are taken out wherever they cross the end of a block" {
  fillers = each("''", "’'", "'’", "'\u{301}", "\u{ad}'\u{ad}’", "，\u{93f}", "\u{200d} \u{64e}")
  expect_plain_runs("{"a".repeat(block_bytes - each(0..=9))}{fillers}b")
}

// These are the bytes at the edges of each range that UTF-8 treats differently.
const edge_bytes: List<u8> = [' ', 0x80, 0x94, 0xbf, 0xc0, 0xc1, 0xc2, 0xdf, 0xe0, 0xe2, 0xed, 0xff]

test "the quick check passes nothing that isn't UTF-8, even across blocks" {
  var scanner = Box.of(Scanner {}), text = List.filled(2 * block_bytes + lookahead, u8(' '))
  at = each(0, 61, 62, 63)
  for a in edge_bytes {
    for b in edge_bytes {
      for c in edge_bytes {
        text[at..at + 3].copy_from([a, b, c])
        expect scanner.scan(text, at + 3) == (text.utf8() is not none)
      }
    }
  }
}
