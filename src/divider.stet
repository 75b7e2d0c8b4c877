// Takes out the lines that divide a text into documents. The text arrives in chunks, and a line is
// only held back while it's short enough to be the divider.

const byte_order_mark = "\u{feff}"

pub type Divider {
  line: List<u8>,
  // This is what's left of the last chunk, and of any line that was held back before it.
  text: List<u8> = [],
  // Where in `text` a divider was taken out.
  pub readonly ends: List<Size> = [],
  // Where in `text` the unfinished line starts. It's none if that's too long to be the divider.
  line_start: Size? = 0,
  is_first_line: Bool = true,
  was_found: Bool = false,
}

pub fn Divider.new(line: [u8]) -> Divider { Divider { line } }

// Returns the text that `add` or `finish` has just let through.
pub fn Divider.passed(self) -> [u8] { @text[..@line_start else @text.size] }

pub fn Divider.add(edit self, chunk: [u8]) {
  // However long a line is, no more than a divider, a byte-order mark and a CR is held back.
  claim @text.size - @passed().size <= @line.size + 4

  @drop_passed()
  var rest = chunk
  while rest.find('\n') is some(at) {
    @text.extend(rest[..=at])
    @end_line()
    rest = rest[at + 1..]
  }

  @text.extend(rest)
  longest = byte_order_mark.size + @line.size + "\r".size
  if @line_start is some(start) and @text.size - start > longest { @line_start = none }
}

// Ends the text, whose last line needs no ending.
pub fn Divider.finish(edit self) {
  @drop_passed()
  @end_line()
}

// Returns false if it has taken out any bytes that aren't UTF-8.
pub fn Divider.took_only_utf8(self) -> Bool { not @was_found or @line.utf8() is not none }

fn Divider.drop_passed(edit self) {
  @text.remove_range(0, @passed().size)
  @ends.clear()
  if @line_start is not none { @line_start = 0 }
}

fn Divider.end_line(edit self) {
  if @line_start is some(start) and content_of(@text[start..], @is_first_line) == @line {
    @text.truncate(start)
    @ends.push(start)
    @was_found = true
  }

  (@line_start, @is_first_line) = (@text.size, false)
}

inline fn content_of(line: [u8], is_first: Bool) -> [u8] {
  unmarked = if is_first { line.strip_prefix(byte_order_mark) else line } else { line }
  unmarked.strip_suffix("\r\n") else unmarked.strip_suffix("\n") else unmarked
}
