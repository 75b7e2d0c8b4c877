import sim
import ./helpers { in_linear_time }

table Spelling | run: Str                                   | word: Str {
  sea          | "sea"                                      | "sea"
  quoted       | "'sea’"                                    | "sea"
  seas         | "sea's"                                    | "sea's"
  curly        | "sea’s"                                    | "sea's"
  lower        | "école"                                    | "école"
  upper        | "École"                                    | "école"
  decomposed   | "e\u{301}cole'"                            | "école"
  medium       | "lighthouse"                               | "lighthouse"
  wide         | "counterrevolutionaries"                   | "counterrevolutionaries"
  long         | "antidisestablishmentarianism"             | "antidisestablishmentarianism"
  hyphenated   | "\u{ad}antidisestablishmentarian\u{ad}ism" | "antidisestablishmentarianism"
  apostrophe   | "'"                                        | ""
}

type Core = Int where 0 <= it < 3
type Cut = first | last

// A whole document, or a part of one that's cut, and the core that reads it.
data Part { core: Core, cut: Cut?, spellings: List<Spelling> }

test "a word has just the documents that use it, whichever cores read them" (parts: List<Part>) {
  var counted = List.filled_by(3, core => Census.new(u64(core))), model = Set<(Text, Text)>()
  for at, part in parts {
    edit census = counted[part.core]
    census.start(part.cut.map(cut => CutNumber(if cut == :first { 0 } else { users.max_cut - 1 })))
    for spelling in part.spellings {
      census.add_run(spelling.run)
      document = if part.cut is some(cut) { "{cut}" } else { "{at}" }
      if spelling.word != "" { model.add((document, spelling.word)) }
    }
  }

  all = merged(counted)
  expect all.total() == Set.of(model.map(((document, _)) => document)).size
  for spelling in Spelling.all {
    expect all.count_of(spelling.word) == model.count(((_, word)) => word == spelling.word)
  }
}

// One document, whose words are the numbers from `first` on.
fn census_of(seed: u64, first: Int, words: Int, word_bytes: Int) -> Census {
  var census = Census.new(seed)
  census.start(none)
  for number in first..first + words { census.add_run(number.zero_pad(word_bytes)) }
  census
}

const many = 16_000

// With the same seed, one table's slots are in just the order of the other's, which is the worst.
test "merging takes time in proportion to the words, whatever the censuses' sizes and seeds" {
  (ours, theirs, their_first) =
    each((1, many, 0), (many, 1, 0), (many, many, 0), (many, many, many))
  (our_bytes, their_bytes) = each((8, 8), (16, 16), (24, 24), (25, 25), (8, 16), (24, 25), (25, 8))
  censuses = [
    census_of(4, 0, ours, our_bytes),
    census_of(each(u64(4), 5), their_first, theirs, their_bytes),
  ]

  all = in_linear_time(ours + theirs, () => merged(censuses))
  expect all.total() == 2 and all.users.sum(users => users.count()) == ours + theirs
}

test "one more use allocates nothing, in the same document or in a new one" {
  run = each(Spelling.all).run
  var census = Census.new(1)
  census.start(none)
  census.add_run(run)
  expect 0 == sim.bytes_allocated(() => {
    for _ in 0..1000 {
      census.add_run(run)
      census.start(none)
    }
  })
}

test "nothing is kept unless a document starts" {
  var census = Census.new(1)
  expect sim.bytes_allocated(() => census.add_run("École")) == 0
  expect census.total() == 0 and census.count_of("école") == 0
}

// A census takes a run that it knows as a word to be that word, so respelling it has to change
// nothing.
test "a word that has been respelled is spelled as itself" {
  for code in 0..0x30000 {
    c = Char.of(u32(code)) else continue
    for word in words.list("{c} Σ{c}\u{301}") { expect words.list(word) == [word] }
  }
}
