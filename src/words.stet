// What a word is, how it's spelled once case is set aside, and how words are ordered.
import unicode

// A letter stands for a digit too. A mark is an accent or a vowel sign, which belongs to the letter
// before it. An invisible character, such as a soft hyphen, neither adds to a word nor ends one.
type Role = letter | mark | apostrophe | invisible | separator

const zero_width_space: Char = '\u{200b}'

fn role_of(c: Char) -> Role {
  if c is '\'' | '’' { return :apostrophe }
  if c == zero_width_space { return :separator }
  if unicode.is_default_ignorable(c) { return :invisible }
  match unicode.category(c) {
    :uppercase_letter | :lowercase_letter | :titlecase_letter => :letter
    :modifier_letter | :other_letter | :decimal_number | :letter_number => :letter
    :nonspacing_mark | :spacing_mark | :enclosing_mark => :mark
    else => :separator
  }
}

// Calls `visit` with each word of the text, in lower case and with its accents composed. A byte
// that isn't UTF-8 separates words.
pub fn each_word(text: [u8], visit: fn(Str)) {
  // An apostrophe is held back until a letter shows that it's inside the word.
  var word = "", holds_apostrophe = false, at = 0
  while at < text.size {
    (c, size) = text.decode_char(at) else (' ', 1)
    at += size
    is_open = not word.is_empty() and not holds_apostrophe
    match role_of(c) {
      :letter => {
        if holds_apostrophe { word.push('\'') }
        holds_apostrophe = false
        word.push_char(c)
      }
      :mark if is_open => word.push_char(c)
      :apostrophe if is_open => holds_apostrophe = true
      :invisible => {}
      :mark | :apostrophe | :separator => {
        if not word.is_empty() { visit(standard_spelling(word)) }
        word.clear()
        holds_apostrophe = false
      }
    }
  }

  if not word.is_empty() { visit(standard_spelling(word)) }
}

fn standard_spelling(word: Str) -> Text {
  if word.is_ascii() { word.lower_ascii() } else { unicode.nfc(unicode.lower(word)) }
}

// Alphabetical order goes by this first, and then by the word itself.
pub fn without_accents(word: Str) -> Text {
  if word.is_ascii() { return word }
  var bare = ""
  for c in unicode.nfd(word).chars {
    if c is not '\u{300}'..='\u{36f}' { bare.push_char(c) }
  }

  bare
}
