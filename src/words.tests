import sim

fn split(text: [u8]) -> Text {
  var found = List<Text>()
  each_word(text, word => found.push(word))
  found.join(" ")
}

test "spaces and punctuation separate words" {
  expect split("") == ""
  expect split(" ...\n") == ""
  expect split("A well-known\tB2B_firm, in 1984.") == "a well known b2b firm in 1984"
  expect split("“one”—two…three\u{a0}four\u{200b}five") == "one two three four five"
  expect split("a\u{0}b") == "a b"
}

test "an apostrophe only counts inside a word" {
  expect split("Don't don’t rock'n'roll") == "don't don't rock'n'roll"
  expect split("'tis ‘quoted’ dogs' ' a''b") == "tis quoted dogs a b"
}

test "case and the way that an accent was typed don't count, but the accent does" {
  expect split("CAFÉ cafe\u{301} cafe") == "café café cafe"
  expect split("Москва ΟΔΟΣ οδος") == "москва οδος οδος"
}

test "only the seven Latin ligatures are spelled out" {
  expect split("\u{fb00} \u{fb01} \u{fb02} \u{fb03} \u{fb04} \u{fb05} \u{fb06}")
    == "ff fi fl ffi ffl st st"
  expect split("ß æ œ ĳ ſ don\u{2bc}t \u{fb13} İ") == "ß æ œ ĳ ſ don\u{2bc}t \u{fb13} i\u{307}"
}

test "a mark stays with its letter, and is no word by itself" {
  expect split("हिन्दी भाषा") == "हिन्दी भाषा"
  expect split("\u{301} \u{301}a ❤\u{fe0f}") == "a"
}

test "invisible characters are left out" { expect split("\u{feff}hy\u{ad}phen") == "hyphen" }

test "a byte that isn't UTF-8 separates words" {
  expect split(concat(["caf", [0xe9], "s ok", [0xc3]])) == "caf s ok"
}

test "a word that was found is found again as it is" (text: Text) {
  expect split(split(text)) == split(text)
}

test "a splitter allocates nothing for a word that's no longer than one it has had" {
  var splitter = Splitter.new(), found = 0
  splitter.add("Whale's''", _ => {})
  allocated = sim.bytes_allocated(() => splitter.add("Sea''whale’s’’ﬁn''", _ => { found += 1 }))
  expect allocated == 0 and found == 3
}

test without_accents {
  "école" => "ecole"
  "don't" => "don't"
  "हिन्दी" => "हिन्दी"
}

test "a digit, a numeral, a mark or an invisible character isn't a letter" {
  expect starts_with_letter(each("a1", "É", "ж", "語", "𐐀", "ﬁ", "\u{2bc}"))
  expect not starts_with_letter(each("", "1a", "٣", "Ⅻ", "'a", " a", "\u{301}a", "\u{3164}"))
}

// It's the same wherever the text is cut in two.
fn ending_of(text: Str) -> Ending {
  (chars, cut) = (text.char_list().map(c => "{c}"), each(0..=text.char_count()))
  Ending.other.after(chars[..cut].join("")).after(chars[cut..].join(""))
}

test ending_of {
  "1a"                => :letter
  "𐐀"                 => :letter
  "e\u{323}\u{302}"   => :letter
  "की"                => :letter
  "র\u{200d}\u{9cd}"  => :letter
  "e\u{301}\u{ad}"    => :letter_and_invisible
  ""                  => :other
  "a1"                => :other
  "a1\u{301}"         => :other
  "a'\u{301}"         => :other
  "a \u{200d}\u{301}" => :other
}

test "a byte that isn't UTF-8 comes between a letter and what follows" {
  damaged = concat(["é", [each(u8(0x80), 0xc3, 0xff)], each("", "\u{301}")])
  expect Ending.letter.after(damaged) == :other
}
