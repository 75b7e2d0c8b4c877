// What a word is, how it's spelled once case is set aside, and how words are ordered.
import unicode

// A letter stands for a digit too. A mark is an accent or a vowel sign, which belongs to the letter
// before it. An invisible character, such as a soft hyphen, neither adds to a word nor ends one.
type Role = letter | mark | apostrophe | invisible | separator

const zero_width_space: Char = '\u{200b}'
const ascii_letters = ascii_set_where(c => c is 'a'..='z' | 'A'..='Z' | '0'..='9')

inline fn role_of(c: Char) -> Role { roles.get(Int(c)) else find_role(c) }

// This has the role of each character of up to three bytes.
const roles: List<Role> = List.filled_by(0x10000, code => find_role(Char.of(u32(code)) else ' '))

fn find_role(c: Char) -> Role {
  if c is '\'' | '’' { return :apostrophe }
  if c == zero_width_space { return :separator }
  if unicode.is_default_ignorable(c) { return :invisible }
  match unicode.category(c) {
    :uppercase_letter | :lowercase_letter | :titlecase_letter => :letter
    :modifier_letter | :other_letter | :decimal_number | :letter_number => :letter
    :nonspacing_mark | :spacing_mark | :enclosing_mark => :mark
    else => :separator
  }
}

// A gap is a character that's never in a word, or a byte that isn't UTF-8. Returns the size of the
// one that starts at `at`, or else 0. That takes up to three bytes on each side to tell.
pub fn gap_size(text: [u8], at: Size) -> Size {
  require at < text.size
  claim at + result <= text.size
  claim if text[at] >= 128 {
    every i in at..at + result { text[i] >= 128 }
  }

  if text.decode_char(at) is some((c, size)) {
    return if role_of(c) == :separator { size } else { 0 }
  }

  for back in 1..=3 {
    if text.decode_char(at - back) is some((_, size)) and size > back { return 0 }
  }

  1
}

// A filler is a mark, an apostrophe or an invisible character. Whether it's in a word depends on
// what's around it.
pub data Fillers { size: Size, are_in_word: Bool }

// Returns the fillers that the text begins with, up to any mark that's in a word. `follows_word`
// says that a word's letter or mark comes just before them.
pub fn leading_fillers(text: [u8], follows_word: Bool) -> Fillers {
  claim result.size <= text.size and every i in 0..result.size { may_be_filler(text[i]) }

  var at = 0, is_open = follows_word, holds_apostrophe = false
  while text.decode_char(at) is some((c, size)) {
    role = role_of(c)
    if role == :letter or (role == :mark and is_open) {
      return Fillers { size: at, are_in_word: is_open or holds_apostrophe }
    }

    // The role is enough to tell, but the prover needs the byte too.
    if role == :separator or not may_be_filler(text[at]) { break }
    if role != :invisible { (holds_apostrophe, is_open) = (is_open, false) }
    at += size
  }

  Fillers { size: at, are_in_word: false }
}

// A character that begins with any other byte isn't one.
pub inline fn may_be_filler(byte: u8) -> Bool { (byte >= 128) | (byte == '\'') }

// Returns false if the character that begins with these three bytes, and isn't ASCII, is a letter,
// or a mark that follows something. It's much quicker than decoding it.
pub inline fn may_be_outside_word(first: u8, second: u8, third: u8, is_first: Bool) -> Bool {
  (row, column) = if first < 0xe0 {
    (Int(first & 31), second)
  } else {
    (64 * Int(first & 15) + Int(second & 63), third)
  }

  role = roles[64 * row + Int(column & 63)]
  (first >= 0xf0) | ((role != :letter) & ((role != :mark) | is_first))
}

// Unlike a role, this tells a letter from a digit.
fn is_letter(c: Char) -> Bool { role_of(c) == :letter and unicode.is_letter(c) }

pub fn starts_with_letter(text: [u8]) -> Bool {
  text.decode_char(0) is some((c, _)) and is_letter(c)
}

// A text ends with a letter even if that has marks. If invisible characters follow, it doesn't,
// though one more mark would still belong to the letter.
pub type Ending = letter | letter_and_invisible | other

// Returns how a text ends once `part` is added to it.
pub fn Ending.after(self, part: [u8]) -> Ending {
  if part.is_empty() { return self }
  (last, _) = last_char(part) else return :other
  var end = part.size
  while last_char(part[..end]) is some((c, size)) and role_of(c) is :mark | :invisible {
    end -= size
  }

  has_letter = if end == 0 {
    self != :other
  } else {
    last_char(part[..end]) is some((c, _)) and is_letter(c)
  }

  if not has_letter { return :other }
  if role_of(last) == :invisible { :letter_and_invisible } else { :letter }
}

fn last_char(text: [u8]) -> (Char, Size)? {
  start = try text.find_last_where(byte => byte is not 0x80..=0xbf)
  (c, size) = try text.decode_char(start)
  if start + size == text.size { (c, size) } else { none }
}

// Calls `visit` with each word of the text, in lower case, with its accents composed and its
// ligatures spelled out. A byte that isn't UTF-8 separates words.
pub fn each_word(text: [u8], visit: fn(Str)) {
  var splitter = Splitter.new()
  splitter.add(text, word => visit(standard_spelling(word)))
  splitter.end_word(word => visit(standard_spelling(word)))
}

// Finds the words of a text that comes in parts, and keeps nothing but the word that it's in. It
// spells out their ligatures, but only puts their ASCII letters in lower case.
pub type Splitter {
  word: Text = "",
  // An apostrophe is held back until a letter shows that it's inside the word.
  holds_apostrophe: Bool = false,
}

pub fn Splitter.new() -> Splitter { Splitter {} }

pub fn Splitter.is_in_word(self) -> Bool { not @word.is_empty() }

// Calls `visit` with each word that this part ends. A part can't end inside a character.
pub fn Splitter.add(edit self, part: [u8], visit: fn(Str)) {
  var at = 0
  while at < part.size {
    (c, size) = part.decode_char(at) else (' ', 1)
    at += size
    is_open = @is_in_word() and not @holds_apostrophe
    match role_of(c) {
      :letter => {
        if @holds_apostrophe { @word.push('\'') }
        @holds_apostrophe = false
        add_letter(edit @word, c)

        // Any ASCII letters and digits that follow are added at once, which is much quicker.
        end = part.skip(at, ascii_letters)
        if end > at and part[at..end].utf8() is some(letters) { @word.add(letters) }
        at = end
      }
      :mark if is_open => @word.push_char(c)
      :apostrophe if is_open => @holds_apostrophe = true
      :invisible => {}
      :mark | :apostrophe | :separator => @end_word(visit)
    }
  }
}

fn Splitter.end_word(edit self, visit: fn(Str)) {
  @word.lower_from(0)
  if @is_in_word() { visit(@word) }
  @word.clear()
  @holds_apostrophe = false
}

fn add_letter(edit word: Text, letter: Char) {
  match letter {
    'ﬀ' => word.add("ff")
    'ﬁ' => word.add("fi")
    'ﬂ' => word.add("fl")
    'ﬃ' => word.add("ffi")
    'ﬄ' => word.add("ffl")
    'ﬅ' | 'ﬆ' => word.add("st")
    else => word.push_char(letter)
  }
}

pub fn list(text: [u8]) -> List<Text> {
  var found = List<Text>()
  each_word(text, word => found.push(word))
  found
}

fn standard_spelling(word: Str) -> Text {
  if word.is_ascii() { word } else { unicode.nfc(unicode.lower(word)) }
}

// Alphabetical order goes by this first, and then by the word itself.
pub fn without_accents(word: Str) -> Text {
  if word.is_ascii() { return word }
  var bare = ""
  for c in unicode.nfd(word).chars {
    if c is not '\u{300}'..='\u{36f}' { bare.push_char(c) }
  }

  bare
}
