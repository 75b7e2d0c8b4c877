// What a word is, how it's spelled once case is set aside, and how words are ordered.
import masks
import unicode

// A letter stands for a digit too. A mark is an accent or a vowel sign, which belongs to the letter
// before it. An invisible character, such as a soft hyphen, neither adds to a word nor ends one.
type Role = letter | mark | apostrophe | invisible | separator

const zero_width_space: Char = '\u{200b}'
const ascii_letters = ascii_set_where(c => c is 'a'..='z' | 'A'..='Z' | '0'..='9')

fn role_of(c: Char) -> Role {
  if c is '\'' | '’' { return :apostrophe }
  if c == zero_width_space { return :separator }
  if unicode.is_default_ignorable(c) { return :invisible }
  match unicode.category(c) {
    :uppercase_letter | :lowercase_letter | :titlecase_letter => :letter
    :modifier_letter | :other_letter | :decimal_number | :letter_number => :letter
    :nonspacing_mark | :spacing_mark | :enclosing_mark => :mark
    else => :separator
  }
}

// A gap is a character that's never in a word, or a byte that isn't UTF-8. Returns the size of the
// one that starts at `at`, or else 0. That takes up to three bytes on each side to tell.
pub fn gap_size(text: [u8], at: Size) -> Size {
  require at < text.size
  claim at + result <= text.size
  claim if text[at] >= 128 {
    every i in at..at + result { text[i] >= 128 }
  }

  if text.decode_char(at) is some((c, size)) {
    return if role_of(c) == :separator { size } else { 0 }
  }

  for back in 1..=3 {
    if text.decode_char(at - back) is some((_, size)) and size > back { return 0 }
  }

  1
}

// Returns false if no separator begins with these three bytes, which begin a character that isn't
// ASCII. It's much quicker than `gap_size`.
pub inline fn may_be_gap(first: u8, second: u8, third: u8) -> Bool {
  (row, column) = if first < 0xe0 {
    (Int(first & 31), second)
  } else {
    (64 * Int(first & 15) + Int(second & 63), third)
  }

  (first >= 0xf0) | ((separator_bits[row] >> (column & 63)) & 1 != 0)
}

// This has a bit for each character of up to three bytes.
const separator_bits: List<u64> = List.filled_by(1024, row => {
  masks.bitmask_x64(k => Char.of(u32(64 * row + k)) is some(c) and role_of(c) == :separator)
})

// Calls `visit` with each word of the text, in lower case, with its accents composed and its
// ligatures spelled out. A byte that isn't UTF-8 separates words.
pub fn each_word(text: [u8], visit: fn(Str)) {
  var splitter = Splitter.new()
  splitter.add(text, word => visit(standard_spelling(word)))
  splitter.end_word(word => visit(standard_spelling(word)))
}

// Finds the words of a text that comes in parts, and keeps nothing but the word that it's in. It
// leaves their case and accents as they are.
pub type Splitter {
  word: Text = "",
  // An apostrophe is held back until a letter shows that it's inside the word.
  holds_apostrophe: Bool = false,
}

pub fn Splitter.new() -> Splitter { Splitter {} }

pub fn Splitter.is_in_word(self) -> Bool { not @word.is_empty() }

// Calls `visit` with each word that this part ends. A part can't end inside a character.
pub fn Splitter.add(edit self, part: [u8], visit: fn(Str)) {
  var at = 0
  while at < part.size {
    (c, size) = part.decode_char(at) else (' ', 1)
    at += size
    is_open = @is_in_word() and not @holds_apostrophe
    match role_of(c) {
      :letter => {
        if @holds_apostrophe { @word.push('\'') }
        @holds_apostrophe = false
        add_letter(edit @word, c)

        // Any ASCII letters and digits that follow are added at once, which is much quicker.
        end = part.skip(at, ascii_letters)
        if end > at and part[at..end].utf8() is some(letters) { @word.add(letters) }
        at = end
      }
      :mark if is_open => @word.push_char(c)
      :apostrophe if is_open => @holds_apostrophe = true
      :invisible => {}
      :mark | :apostrophe | :separator => @end_word(visit)
    }
  }
}

fn Splitter.end_word(edit self, visit: fn(Str)) {
  if @is_in_word() { visit(@word) }
  @word.clear()
  @holds_apostrophe = false
}

fn add_letter(edit word: Text, letter: Char) {
  match letter {
    'ﬀ' => word.add("ff")
    'ﬁ' => word.add("fi")
    'ﬂ' => word.add("fl")
    'ﬃ' => word.add("ffi")
    'ﬄ' => word.add("ffl")
    'ﬅ' | 'ﬆ' => word.add("st")
    else => word.push_char(letter)
  }
}

pub fn list(text: [u8]) -> List<Text> {
  var found = List<Text>()
  each_word(text, word => found.push(word))
  found
}

fn standard_spelling(word: Str) -> Text {
  if word.is_ascii() { word.lower_ascii() } else { unicode.nfc(unicode.lower(word)) }
}

// Alphabetical order goes by this first, and then by the word itself.
pub fn without_accents(word: Str) -> Text {
  if word.is_ascii() { return word }
  var bare = ""
  for c in unicode.nfd(word).chars {
    if c is not '\u{300}'..='\u{36f}' { bare.push_char(c) }
  }

  bare
}
