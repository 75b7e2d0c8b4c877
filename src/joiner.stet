// Joins words that are hyphenated at a line's end, by dropping the break between their halves. The
// text arrives in chunks, and only what may be the start of a break is held back.
part proofs/joiner

import ./scanner { is_separator }
import ./words { Ending }

const blanks = ascii_set(" \t")

pub type Joiner {
  // The text that `add` or `finish` has just let through, and where in it documents end.
  pub readonly passed: List<u8> = [],
  pub readonly ends: List<Size> = [],
  // An unfinished break or character, or both.
  held: List<u8> = [],
  // How the text before that ends.
  ending: Ending = :other,
}

pub fn Joiner.new() -> Joiner { Joiner {} }

// Adds the next chunk of a text. A document ends at each of `ends`, and nothing is joined there.
pub fn Joiner.add(edit self, chunk: [u8], ends: [Size]) {
  @drop_passed()
  var start = 0
  for end in ends {
    @join(chunk[start..end])
    @end_document()
    @ends.push(@passed.size)
    start = end
  }

  @join(chunk[start..])
}

pub fn Joiner.finish(edit self) {
  @drop_passed()
  @end_document()
}

fn Joiner.drop_passed(edit self) {
  @passed.clear()
  @ends.clear()
}

fn Joiner.end_document(edit self) {
  @passed.extend(@held)
  @held.clear()
  @ending = :other
}

fn Joiner.join(edit self, part: [u8]) {
  // However long a break is, no more than a hyphen, a byte and part of a character is held back.
  claim @held.size <= 7

  @held.extend(part)
  whole = @held.trim_partial_char().size
  hyphen = unfinished_break(@held[..whole]) else Range { start: whole, end: whole }
  add_joined(edit @passed, @held[..hyphen.start], @ending)
  @ending = @ending.after(@held[..hyphen.start])

  // A break's blanks can go on forever, so one byte stands for all that follows its hyphen.
  if hyphen.end < whole {
    if @held[hyphen.end..whole].has('\n') { @held[whole - 1] = '\n' }
    @held.remove_range(hyphen.end, whole - 1)
  }

  @held.remove_range(0, hyphen.start)
}

// Adds a text to `joined`, without its breaks. `before` is how the text that it follows ends.
fn add_joined(edit joined: List<u8>, text: [u8], before: Ending) {
  claim joined == old joined + without_breaks(text, 0, before)

  var done = 0
  while next_break(text, done, before) is some(found) {
    // What's been added, and what's still to come, make up the whole answer.
    invariant joined + without_breaks(text, done, before)
      == old joined + without_breaks(text, 0, before)

    proof unbroken_text_stays(text, done, found.start, before)
    joined.extend(text[done..found.start])
    done = found.end
  }

  proof unbroken_text_stays(text, done, text.size, before)
  joined.extend(text[done..])
}

data Range { start: Size, end: Size }

// Returns the first break from `from` on that's between two letters.
fn next_break(text: [u8], from: Size, before: Ending) -> Range? {
  require from <= text.size
  claim if result is some(found) {
    from <= found.start
      and break_end(text, found.start) == found.end
      and joins(text, found.start, before)
  }

  claim every start in from..(result?.start else text.size) { not joins(text, start, before) }

  var line = from
  while text[line..].find('\n') is some(length) {
    invariant from <= line <= text.size
    invariant every start in from..line { not joins(text, start, before) }

    hyphen = last_hyphen(text[line..line + length])
    proof only_break_in_line(text, line, length)
    if hyphen is some(found) {
      (start, end) = (line + found.start, text.skip(line + length + 1, blanks))
      if is_between_letters(text, start, end, before) { return Range { start, end } }
    }

    line += length + 1
  }

  none
}

fn is_between_letters(text: [u8], start: Size, end: Size, before: Ending) -> Bool {
  before.after(text[..start]) == :letter and words.starts_with_letter(text[end..])
}

// The text from `at` on, without each break that's between two letters.
spec fn without_breaks(text: [u8], at: Int, before: Ending) -> [u8] {
  decreases text.size - at

  byte = text.get(at) else return []
  if joins(text, at, before) and break_end(text, at) is some(end) {
    return without_breaks(text, end, before)
  }

  [byte] + without_breaks(text, at + 1, before)
}

spec fn joins(text: [u8], start: Int, before: Ending) -> Bool {
  break_end(text, start) is some(end) and is_between_letters(text, start, end, before)
}

// A break is one hyphen, any blanks, one line ending and any blanks. Returns the end of the one
// that's at `start`.
spec fn break_end(text: [u8], start: Int) -> Int? {
  claim if result is some(end) { 0 <= start < end <= text.size }

  line_end = text.skip(try hyphen_end(text, start), blanks)
  if text.get(line_end) == '\n' { return text.skip(line_end + 1, blanks) }
  if text.get(line_end) == '\r' and text.get(line_end + 1) == '\n' {
    return text.skip(line_end + 2, blanks)
  }

  none
}

spec fn hyphen_end(text: [u8], start: Int) -> Int? {
  if text.get(start) == '-' { return start + 1 }
  if text.get(start) == 0xc2 and text.get(start + 1) == 0xad { return start + 2 }
  if text.get(start) == 0xe2 and text.get(start + 1) == 0x80 and text.get(start + 2) == 0x90 {
    return start + 3
  }

  none
}

// Returns the hyphen that a line ends with, apart from any blanks and then a CR.
fn last_hyphen(line: [u8]) -> Range? {
  bare = (line.strip_suffix("\r") else line).trim_end_chars(blanks)
  before = try without_hyphen(bare)
  Range { start: before.size, end: bare.size }
}

fn without_hyphen(text: [u8]) -> [u8]? {
  text.strip_suffix("-") else text.strip_suffix("\u{2010}") else text.strip_suffix("\u{ad}")
}

// Returns the hyphen of a break that the text may end in the middle of.
fn unfinished_break(text: [u8]) -> Range? {
  last_hyphen(text.trim_end_chars(blanks).strip_suffix("\n") else text)
}

// Returns the first place in a chunk where the text can be cut, and its parts joined and counted
// apart. `before` is the byte before the chunk, if that's known.
pub fn first_cut(before: u8?, chunk: [u8]) -> Size? {
  claim if result is some(at) {
    can_cut(if at == 0 { before else '-' } else { chunk[at - 1] }, chunk[at])
  }

  for at, byte in chunk {
    previous = if at == 0 { before else continue } else { chunk[at - 1] }
    if can_cut(previous, byte) { return at }
  }

  none
}

fn can_cut(before: u8, after: u8) -> Bool {
  // U+2010 ends with 0x90, and U+00AD with 0xad.
  may_be_in_break = after == '-' or before is '-' | 0x90 | 0xad | ' ' | '\t' | '\r' | '\n'
  is_separator(after) and not may_be_in_break
}

// So the core that reads a break has all of it, and the letters on both sides.
pub proof fn no_cut_is_in_a_break(text: [u8], start: Size, at: Size) {
  require 0 < at < text.size, break_end(text, start) is some(end) and start <= at <= end
  claim not can_cut(text[at - 1], text[at])
}
