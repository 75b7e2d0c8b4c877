import random
import ./words

// The plain version reads a character at a time.
fn plain_runs(text: [u8]) -> List<List<u8>> {
  var spaced = List<u8>(), at = 0
  while at < text.size {
    (c, size) = text.decode_char(at) else (' ', 1)
    is_gap = match c {
      '\'' => false
      '’' => (text.get(at + size) else ' ') < '0'
      else => words_between(c) == 2
    }

    if is_gap { spaced.push(' ') } else { spaced.extend(text[at..at + size]) }
    at += size
  }

  spaced.lower_ascii().words().map(run => run.list())
}

fn words_between(c: Char) -> Int {
  var found = 0
  words.each_word("a{c}b", _ => { found += 1 })
  found
}

// What follows the separator is there to be left out.
fn expect_plain_runs(text: [u8]) {
  var scanner = Box.of(Scanner {}), short = List<List<u8>>(), long = List<List<u8>>()
  is_utf8 = scanner.scan(concat([text, " next", [u8(0xff)], " more".repeat(14)]), text.size)
  for i in 0..scanner.short_runs {
    keys.with_word([scanner.low[i], scanner.high[i]], run => short.push(run.list()))
  }

  for i in 0..scanner.long_runs { long.push(scanner.long_run(i).list()) }
  expected = plain_runs(text)
  expect short == expected.filter(run => run.size <= 16)
  expect long == expected.filter(run => run.size > 16)
  expect is_utf8 == (text.utf8() is not none)
  expect scanner.low[scanner.short_runs..][..16].all(half => half == 0)
  expect scanner.high[scanner.short_runs..][..16].all(half => half == 0)
}

const pieces: List<Text> = [
  " ", ",", "a", "Z", "9", "'", "’", "“", "—", "é", "語", "，", "×", "🙂", "abcdefgh",
]

test "it finds the plain version's runs" (seed: u64) {
  var rng = random.new(seed), text = ""
  for _ in 0..rng.below(800) { text.add(pieces[rng.below(pieces.size)]) }
  expect_plain_runs(text.first_bytes(batch_bytes - 1))
}

test "it finds the plain version's runs in any bytes" (text: List<u8>) {
  expect_plain_runs(text.first_items(batch_bytes - 1))
}

test "a run is whole wherever it crosses the end of a block" {
  expect_plain_runs(" ".repeat(block_bytes - each(0..=18)) + "a".repeat(each(1, 8, 9, 16, 17)))
}

test "only punctuation that's never in a word ends a run" {
  c = Char.of(each(u32(0x2000)..0x2040)) else panic("these are all characters")
  text = "{"a".repeat(each(61, 62, 63, 64))}{c}b"
  expect_plain_runs(text)
  if plain_runs(text).size == 2 {
    var found = 0
    words.each_word(text, _ => { found += 1 })
    expect found == 2
  }
}

// The vector code decides for all of these, or else a table does.
test "each character of up to three bytes ends a run just if it ends a word" {
  set_time_limit(120s)
  var scanner = Box.of(Scanner {})
  for from in 0..0x10000 by 256 {
    chars = List.filled_by(256, k => Char.of(u32(from + k)) else ' ')
    text = chars.map(c => "a{c}b ").join("")
    expect scanner.scan(text + " ".repeat(block_bytes + lookahead), text.size)
    expect scanner.short_runs == chars.sum(words_between)
  }
}

// These are the bytes at the edges of each range that UTF-8 treats differently.
const edge_bytes: List<u8> = [' ', 0x80, 0x94, 0xbf, 0xc0, 0xc1, 0xc2, 0xdf, 0xe0, 0xe2, 0xed, 0xff]

test "the quick check passes nothing that isn't UTF-8, even across blocks" {
  var scanner = Box.of(Scanner {}), text = List.filled(2 * block_bytes + lookahead, u8(' '))
  at = each(0, 61, 62, 63)
  for a in edge_bytes {
    for b in edge_bytes {
      for c in edge_bytes {
        text[at..at + 3].copy_from([a, b, c])
        expect scanner.scan(text, at + 3) == (text.utf8() is not none)
      }
    }
  }
}
