// Joins words that are hyphenated at a line's end, by dropping the break between their halves. The
// text arrives in chunks, and only what may be the start of a break is held back.
import ./scanner { is_separator }
import ./words { Ending }

const blanks = ascii_set(" \t")

pub type Joiner {
  // The text that `add` or `finish` has just let through, and where in it documents end.
  pub readonly passed: List<u8> = [],
  pub readonly ends: List<Size> = [],
  // An unfinished break or character, or both.
  held: List<u8> = [],
  // How the text before that ends.
  ending: Ending = :other,
}

pub fn Joiner.new() -> Joiner { Joiner {} }

// Adds the next chunk of a text. A document ends at each of `ends`, and nothing is joined there.
pub fn Joiner.add(edit self, chunk: [u8], ends: [Size]) {
  @drop_passed()
  var start = 0
  for end in ends {
    @join(chunk[start..end])
    @end_document()
    @ends.push(@passed.size)
    start = end
  }

  @join(chunk[start..])
}

pub fn Joiner.finish(edit self) {
  @drop_passed()
  @end_document()
}

fn Joiner.drop_passed(edit self) {
  @passed.clear()
  @ends.clear()
}

fn Joiner.end_document(edit self) {
  @passed.extend(@held)
  @held.clear()
  @ending = :other
}

fn Joiner.join(edit self, part: [u8]) {
  @held.extend(part)
  whole = @held.trim_partial_char().size
  hyphen = unfinished_break(@held[..whole]) else Hyphen { start: whole, end: whole }
  add_joined(edit @passed, @held[..hyphen.start], @ending)
  @ending = @ending.after(@held[..hyphen.start])

  // A break's blanks can go on forever, so one byte stands for all that follows its hyphen.
  if hyphen.end < whole {
    if @held[hyphen.end..whole].has('\n') { @held[whole - 1] = '\n' }
    @held.remove_range(hyphen.end, whole - 1)
  }

  @held.remove_range(0, hyphen.start)
}

// Adds a text to `joined`, without its breaks. `before` is how the text that it follows ends.
fn add_joined(edit joined: List<u8>, text: [u8], before: Ending) {
  var done = 0, from = 0
  while text[from..].find('\n') is some(offset) {
    line_end = from + offset
    from = line_end + 1
    hyphen = last_hyphen(text[..line_end]) else continue
    next = text.skip(from, blanks)
    if before.after(text[..hyphen.start]) == :letter and words.starts_with_letter(text[next..]) {
      joined.extend(text[done..hyphen.start])
      (done, from) = (next, next)
    }
  }

  joined.extend(text[done..])
}

data Hyphen { start: Size, end: Size }

// Returns the hyphen that a line ends with, apart from any blanks and then a CR.
fn last_hyphen(line: [u8]) -> Hyphen? {
  bare = (line.strip_suffix("\r") else line).trim_end_chars(blanks)
  before = try without_hyphen(bare)
  Hyphen { start: before.size, end: bare.size }
}

fn without_hyphen(text: [u8]) -> [u8]? {
  text.strip_suffix("-") else text.strip_suffix("\u{2010}") else text.strip_suffix("\u{ad}")
}

// Returns the hyphen of a break that the text may end in the middle of.
fn unfinished_break(text: [u8]) -> Hyphen? {
  last_hyphen(text.trim_end_chars(blanks).strip_suffix("\n") else text)
}

// Returns the first place in a chunk where the text can be cut, and its parts joined and counted
// apart. `before` is the byte before the chunk, if that's known.
pub fn first_cut(before: u8?, chunk: [u8]) -> Size? {
  for at, byte in chunk {
    previous = if at == 0 { before else continue } else { chunk[at - 1] }
    if can_cut(previous, byte) { return at }
  }

  none
}

fn can_cut(before: u8, after: u8) -> Bool {
  // U+2010 ends with 0x90, and U+00AD with 0xad.
  may_be_in_break = after == '-' or before is '-' | 0x90 | 0xad | ' ' | '\t' | '\r' | '\n'
  is_separator(after) and not may_be_in_break
}
