import ./helpers { plain_documents }

fn divide(text: [u8], line: [u8], chunk_bytes: Int) -> List<List<u8>> {
  var divider = Divider.new(line), documents: List<List<u8>> = [[]]
  for chunk in text.chunks(chunk_bytes) {
    divider.add(chunk)
    add_passed(edit documents, divider)
    expect divider.text.size - divider.passed().size <= line.size + 4
  }

  divider.finish()
  add_passed(edit documents, divider)
  documents
}

fn add_passed(edit documents: List<List<u8>>, divider: Divider) {
  var start = 0
  for end in divider.ends {
    documents[documents.size - 1].extend(divider.passed()[start..end])
    documents.push([])
    start = end
  }

  documents[documents.size - 1].extend(divider.passed()[start..])
}

// This has a | for each divider.
fn shown(text: Str, line: Str) -> Text {
  divide(text, line, each(1, 2, 100)).join("|").utf8_lossy()
}

test shown {
  "a\nEND\nb", "END"                          => "a\n|b"
  "END\r\nEND\na\r\nEND", "END"               => "||a\r\n|"
  "end\nEND \n END\nENDEND\nEN\n", "END"      => "end\nEND \n END\nENDEND\nEN\n"
  "a\rEND\nEND\r\r\nEND\r", "END"             => "a\rEND\nEND\r\r\nEND\r"
  "\u{feff}END\r\n\u{feff}END\n", "END"       => "|\u{feff}END\n"
  "\u{feff}\u{feff}END\n", "END"              => "\u{feff}\u{feff}END\n"
  "\u{feff}END\n\u{feff}END\n", "\u{feff}END" => "\u{feff}END\n|"
  "a long line, and its END\nb", "END"        => "a long line, and its END\nb"
  "\u{feff}\na\n\r\nb\n \nc", ""              => "|a\n|b\n \nc"
}

table Piece | text: Str {
  lf        | "\n"
  cr        | "\r"
  crlf      | "\r\n"
  mark      | "\u{feff}"
  a         | "a"
  a_line    | "a\n"
  long      | "bbbbbbb"
}

type ChunkBytes = Int where 1 <= it <= 20

test "it agrees with the plain version, wherever the text is cut" (
  pieces: List<Piece>,
  chunk_bytes: ChunkBytes,
) {
  (text, line) = (pieces.map(piece => piece.text).join(""), each("", "a", "aa", "\u{feff}a"))
  expect divide(text, line, chunk_bytes) == plain_documents(text, line)
}
