import random
import sim
import ./helpers { plain_joined }

fn joined(text: [u8], chunk_bytes: Int) -> List<u8> {
  var joiner = Joiner.new(), passed = List<u8>()
  for chunk in text.chunks(chunk_bytes) {
    joiner.add(chunk, [])
    passed.extend(joiner.passed)
    expect joiner.held.size <= 7
  }

  joiner.finish()
  passed + joiner.passed
}

fn words_of(text: Str) -> Text { words.list(joined(text, each(1, 2, 3, 100))).join(" ") }

test words_of {
  "exam-\nple EXAM-\r\nPLE"                      => "example example"
  "fea\u{2010}\nture fea\u{ad}\nture"            => "feature feature"
  "fea- \t\r\n\t ture"                           => "feature"
  "a-\nb-\nc-\nd"                                => "abcd"
  "the\u{301}-\na\u{302}tre Мос-\nква 𐐀-\n𐐀"     => "théâtre москва 𐐨𐐨"
  "a-b c- d e-\rf g-\r \nh i-\r\r\nj"            => "a b c d e f g h i j"
  "a--\nb c\u{ad}-\nd e-\u{ad}\nf g -\nh"        => "a b c d e f g h"
  "a—\nb c–\nd e\u{2011}\nf g-\u{a0}\nh"         => "a b c d e f g h"
  "a-\n\nb c-\n \nd e-\n\rf g-\n-\nh"            => "a b c d e f g h"
  "1-\n2 a-\n3 4-\nb c'-\nd e-\n'f g-\n\u{301}h" => "1 2 a 3 4 b c d e f g h"
  "hy\u{ad}phen a\u{ad} b c\u{ad}\rd"            => "hyphen a b c d"
  "-\na b-\n"                                    => "a b"
}

const halves: List<Text> = ["a", "B", "é", "А", "í", "語", "𐐀", "ﬁ", "e\u{301}", "की"]
const hyphens: List<Text> = ["-", "\u{2010}", "\u{ad}"]
const indents: List<Text> = ["", "", " ", "\t", " \t  "]
const line_endings: List<Text> = ["\n", "\r\n"]
const strays: List<Text> = ["-", "\u{ad}", " ", "\r", "\n", "7", "'", "\u{301}", "\u{200d}", "–"]

fn one_of(edit rng: random.Rng, choices: [Text]) -> Text { choices[rng.below(choices.size)] }

fn some_break(edit rng: random.Rng) -> Text {
  [hyphens, indents, line_endings, indents].map(choices => one_of(edit rng, choices)).join("")
}

type ChunkBytes = Int where 1 <= it <= 40

test "a word that's broken anywhere comes out as it was" (seed: u64, chunk_bytes: ChunkBytes) {
  var rng = random.new(seed), whole = "", broken = ""
  for _ in 0..20 {
    parts = List.filled_by(1 + rng.below(4), _ => one_of(edit rng, halves))
    whole.add(parts.join("") + " ")
    broken.add(parts.join(some_break(edit rng)) + " ")
  }

  expect joined(broken, chunk_bytes) == whole.bytes
}

test "it agrees with the plain version on damaged breaks, wherever the text is cut" (
  seed: u64,
  chunk_bytes: ChunkBytes,
) {
  var rng = random.new(seed), text = List<u8>()
  for _ in 0..rng.below(20) {
    for choices in [halves, hyphens, indents, line_endings, indents] {
      while rng.below(8) == 0 { text.extend(one_of(edit rng, strays)) }
      if rng.below(12) > 0 { text.extend(one_of(edit rng, choices)) }
      if rng.below(150) == 0 { _ = text.pop() }
    }
  }

  passed = joined(text, chunk_bytes)
  expect words.list(passed) == words.list(plain_joined(text))
  expect (passed.utf8() is none) == (text.utf8() is none)
}

test "it agrees with the plain version on what each byte does to a break" {
  var text = copy "a- \r\n b".bytes
  text.insert(each(0..=text.size), u8(each(0..256)))
  expect words.list(joined(text, 2)) == words.list(plain_joined(text))
}

test "a break may have any number of blanks, and its letter any number of marks" {
  (letter, blank) = ("a" + "\u{301}".repeat(500), " \t".repeat(500))
  expect joined("{letter}-{blank}\n{blank}b", 7) == "{letter}b".bytes
}

test "nothing is joined across a document's end, and the ends keep their places" {
  var joiner = Joiner.new()
  joiner.add("a-\nb-\n", [])
  expect joiner.passed == "ab".bytes and joiner.ends.is_empty()
  joiner.add("c-\nd-\ne-\nf", [0, 6, 6])
  expect joiner.passed == "-\ncd-\nef".bytes and joiner.ends == [2, 6, 6]
}

test "it allocates nothing once its buffers have grown" {
  var joiner = Joiner.new()
  chunk = "ple, an exam-\nple. An exam- \n "
  for _ in 0..2 { joiner.add(chunk, [5]) }
  expect sim.bytes_allocated(() => joiner.add(chunk, [5])) == 0
}
