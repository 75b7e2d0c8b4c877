// Why looking back from each line's end finds every break.
part of joiner

proof fn only_break_in_line(text: [u8], line: Size, length: Size) {
  require line + length < text.size, text[line + length] == '\n'
  require every at in line..line + length { text[at] != '\n' }
  claim every start in line..=line + length {
    break_end(text, start)
      == if last_hyphen(text[line..line + length])?.start == start - line {
        text.skip(line + length + 1, blanks)
      } else {
        none
      }
  }
}

proof fn unbroken_text_stays(text: [u8], from: Size, to: Size, before: Ending) {
  require from <= to <= text.size, every start in from..to { not joins(text, start, before) }
  decreases to - from
  claim without_breaks(text, from, before) == text[from..to] + without_breaks(text, to, before)

  if from < to { unbroken_text_stays(text, from + 1, to, before) }
}
