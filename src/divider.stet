// Finds the lines that divide a text into documents. The text arrives in chunks, and nothing is
// kept of a line once it's too long to be the divider.

const byte_order_mark = "\u{feff}"

pub type Divider {
  line: List<u8>,
  // The line that the text so far ends in, unless that's too long and has been passed on.
  held: List<u8> = [],
  is_too_long: Bool = false,
  is_first_line: Bool = true,
  was_found: Bool = false,
}

pub fn Divider.new(line: [u8]) -> Divider { Divider { line } }

// Calls `visit` with the text, apart from its dividers, and says of each part whether one follows.
pub fn Divider.add(edit self, chunk: [u8], visit: fn([u8], Bool)) {
  first_end = chunk.find('\n') else return @hold(chunk, visit)
  @hold(chunk[..=first_end], visit)
  @end_line(visit)

  var from = first_end + 1, start = from
  while chunk[start..].find('\n') is some(size) {
    end = start + size + 1
    if without_ending(chunk[start..end]) == @line {
      visit(chunk[from..start], true)
      (from, @was_found) = (end, true)
    }

    start = end
  }

  visit(chunk[from..start], false)
  @hold(chunk[start..], visit)
}

// Call this at the end of the text too, since its last line needs no ending.
pub fn Divider.end_line(edit self, visit: fn([u8], Bool)) {
  line = if @is_first_line { @held.strip_prefix(byte_order_mark) else @held } else { @held }
  if not @is_too_long and without_ending(line) == @line {
    visit([], true)
    @was_found = true
  } else {
    visit(@held, false)
  }

  @held.clear()
  (@is_too_long, @is_first_line) = (false, false)
}

// Returns false if it has taken out any bytes that aren't UTF-8.
pub fn Divider.took_only_utf8(self) -> Bool { not @was_found or @line.utf8() is not none }

fn Divider.hold(edit self, part: [u8], visit: fn([u8], Bool)) {
  longest = byte_order_mark.size + @line.size + "\r\n".size
  if not @is_too_long and @held.size + part.size <= longest { return @held.extend(part) }
  visit(@held, false)
  visit(part, false)
  @held.clear()
  @is_too_long = true
}

inline fn without_ending(line: [u8]) -> [u8] {
  line.strip_suffix("\r\n") else line.strip_suffix("\n") else line
}
