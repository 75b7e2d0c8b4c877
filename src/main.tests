// These tests run the real main on a simulated machine.
import file_details
import sim
import unicode
import server/scenarios { CommandResult, main_host, run_command, start_command, write_file }

const sea = "The whale! The whale, the sea and the ship’s incomprehensibilities.\n"
const land = "The farm and the field, and the farm.\n"

const samples = [("sea", sea), ("land", land)]

// Runs a scene on a machine that has the tool and these files. Each is a path and its text.
fn with_files(files: [(Str, Str)], scene: fn()) {
  contents = files.map(((path, text)) => (path, text.bytes))
  scenarios.run(main, autostart: false, files: contents, scene)
}

const sample_report = """
  Words read
  words  different  collection
     10          6  sea
      8          4  land

  Commonest in sea
  count   share  word
      4  40.00%  the
      2  20.00%  whale
      1  10.00%  and

  Commonest in land
  count   share  word
      3  37.50%  the
      2  25.00%  and
      2  25.00%  farm

  Distinctive of sea (minimum count 2)
  here  there  times as often  word
     2      0            3.20  whale
     4      3            1.07  the

  Distinctive of land (minimum count 2)
  here  there  times as often  word
     2      0            5.00  farm
     2      1            2.50  and

  Tables for sea
  entries  bytes  bytes per entry  word size
        5    256             51.2  1-8
        0    384                -  9-16
        1    512            512.0  17-24
        0    512                -  25+
        6  1,664            277.3  all

  Tables for land
  entries  bytes  bytes per entry  word size
        4    256             64.0  1-8
        0    384                -  9-16
        0    512                -  17-24
        0    512                -  25+
        4  1,664            416.0  all

  """

test "a whole report" with scenarios {
  with_files(samples, () => {
    expect run_command("sea land -n 3 -m 2") == CommandResult { stdout: sample_report }
  })
}

test "either collection can be standard input" with scenarios {
  with_files(samples, () => {
    expect run_command("- land", input: sea).stdout.contains("10          6  standard input\n")
    expect run_command("sea -", input: land).stdout.contains("8          4  standard input\n")
  })
}

test "a folder is all the files below it, apart from hidden ones" with scenarios {
  files = [
    ("books/a", "one"),
    ("books/more/b", "two three"),
    ("books/.hidden", "four"),
    ("books/more/.git/c", "five"),
    ("land", land),
  ]
  with_files(files, () => {
    ran = run_command("books land")
    expect ran.exit_code == 0 and ran.stdout.contains("3          3  books\n")
  })
}

test "text that isn't UTF-8 is counted, with a warning" with scenarios {
  with_files(samples, () => {
    write_file("old", concat(["na", [0xef], "ve ", [0xff], " text"]))
    ran = run_command("sea old")
    expect ran.exit_code == 1 and ran.stdout.contains("3          3  old\n")
    expect ran.stderr == "tally: old: some bytes aren't UTF-8, and were read as spaces\n"
  })
}

test "a collection may be empty" with scenarios {
  with_files(samples, () => {
    write_file("empty", "")
    ran = run_command("empty sea -m 1")
    expect ran.exit_code == 0
    expect ran.stdout.contains("Commonest in empty\n(none)\n")
    expect ran.stdout.contains("Distinctive of sea (minimum count 1)\n(none)\n")
  })
}

test "a mistake in the command gives no report" with scenarios {
  with_files(samples, () => {
    expect run_command("sea x")
      == CommandResult { exit_code: 2, stderr: "tally: \"x\": no such file or folder\n" }
    expect run_command("x y").stderr == "tally: \"x\": no such file or folder\n"
    for arguments in ["sea", "- -", "sea land -n 0", "sea land -m 0", "sea land sea"] {
      ran = run_command(arguments)
      expect ran.exit_code == 2 and ran.stdout == ""
    }

    expect run_command("--help").stdout.contains("--min-count")
  })
}

test "a reader that goes away ends the tool with 141" with scenarios {
  with_files(samples, () => {
    process = start_command("sea land")
    process.close_output()
    expect process.wait_for_exit(1m) == 141
  })
}

test "a reader that goes away doesn't hide a warning" with scenarios {
  with_files(samples, () => {
    write_file("old", concat(["na", [0xef], "ve"]))
    process = start_command("sea old")
    process.close_output()
    expect process.wait_for_exit(1m) == 141
    expect process.stderr() == "tally: old: some bytes aren't UTF-8, and were read as spaces\n"
  })
}

// Runs the tool on two files, called a and b.
fn compare(a: [u8], b: [u8], options: Str) -> CommandResult {
  write_file("a", a)
  write_file("b", b)
  run_command("a b {options}")
}

test "a word that's set with a ligature isn't distinctive for it" with scenarios {
  with_files([], () => {
    typed = "The first official offer: fly, Office, baffle, last, most.\n"
    ran = compare("The ﬁrst ofﬁcial oﬀer: ﬂy, Oﬃce, baﬄe, laﬅ, moﬆ.\n", typed, "-m 1")
    expect ran.stdout.contains("Distinctive of a (minimum count 1)\n(none)\n")
    expect ran.stdout.contains("Distinctive of b (minimum count 1)\n(none)\n")
    expect ran == compare(typed, typed, "-m 1")
  })
}

test "a ligature is printed and ordered as its letters, and the last takes an accent"
    with scenarios {
  with_files([], () => {
    ran = compare(
      "fig ﬁg FIG fog ﬁn fen ﬁ\u{301}sica física\n",
      "fog fog fog fen fen fen fig zoo\n",
      "-m 2",
    )

    expect ran.exit_code == 0 and ran.stdout.contains("""
      Commonest in a
      count   share  word
          3  37.50%  fig
          2  25.00%  física
          1  12.50%  fen
          1  12.50%  fin
          1  12.50%  fog

      """)
    expect ran.stdout.contains("""
      Distinctive of a (minimum count 2)
      here  there  times as often  word
         2      0            4.00  física
         3      1            3.00  fig

      """)
  })
}

test "no other spellings are joined" with scenarios {
  with_files([], () => {
    ran = compare("Maße don\u{2bc}t œuvre ĳs\n", "Masse don't oeuvre ijs\n", "-m 1")
    expect ran.exit_code == 0 and ran.stdout.contains("""
      Distinctive of a (minimum count 1)
      here  there  times as often  word
         1      0            2.00  don\u{2bc}t
         1      0            2.00  maße
         1      0            2.00  ĳs
         1      0            2.00  œuvre

      """)
  })
}

// The pieces of a text, as they're typed and as a typesetter may set them.
table Piece   | typed: Str | set: Str {
  ff          | "ff"       | "\u{fb00}"
  fi          | "fi"       | "\u{fb01}"
  fl          | "fl"       | "\u{fb02}"
  ffi         | "ffi"      | "\u{fb03}"
  ffl         | "ffl"      | "\u{fb04}"
  long_st     | "st"       | "\u{fb05}"
  st          | "st"       | "\u{fb06}"
  letter      | "F"        | "F"
  letters     | "gggggggg" | "gggggggg"
  sigma       | "Σ"        | "Σ"
  acute       | "\u{301}"  | "\u{301}"
  dot         | "\u{307}"  | "\u{307}"
  soft_hyphen | "\u{ad}"   | "\u{ad}"
  apostrophe  | "’"        | "’"
  space       | " "        | " "
  comma       | ", "       | ", "
}

test "setting a text with ligatures changes nothing in its report" (pieces: List<Piece>)
    with scenarios {
  (typed, set) =
    (pieces.map(piece => piece.typed).join(""), pieces.map(piece => piece.set).join(""))
  with_files([], () => {
    expect compare("{set} {typed}", set, "-m 1") == compare("{typed} {typed}", typed, "-m 1")
  })
}

const has_zeros = "has zero bytes, so it may be UTF-16 or not text"

test "UTF-16 is counted as single letters, with a warning" with scenarios {
  with_files([], () => {
    ran = compare("T\0h\0e\0 \0w\0h\0a\0l\0e\0\n\0", "The whale\n", "-n 3 -m 2")
    expect ran.exit_code == 1 and ran.stderr == "tally: a: {has_zeros}\n"
    expect ran.stdout.contains("    8          6  a\n")
    expect ran.stdout == compare("T h e w h a l e", "The whale\n", "-n 3 -m 2").stdout
  })
}

test "a zero byte gets a warning at the end of a file in a folder" with scenarios {
  files = [("books/one.txt", "the sea\n"), ("books/two.txt", "the whale\0"), ("land", land)]
  with_files(files, () => {
    ran = run_command("books land")
    expect ran.exit_code == 1 and ran.stderr == "tally: books/two.txt: {has_zeros}\n"
    expect ran.stdout.contains("    4          3  books\n")
  })
}

test "zero bytes get a warning in standard input" with scenarios {
  with_files(samples, () => {
    ran = run_command("land -", input: "\0whale\0whale sea\n")
    expect ran.exit_code == 1 and ran.stderr == "tally: standard input: {has_zeros}\n"
    expect ran.stdout.contains("    3          2  standard input\n")
  })
}

test "the warning for zero bytes follows the one for bytes that aren't UTF-8" with scenarios {
  with_files([], () => {
    expect compare(concat(["\0a ", [0xff]]), "", "").stderr
      == "tally: a: some bytes aren't UTF-8, and were read as spaces\ntally: a: {has_zeros}\n"
  })
}

test "the warning for zero bytes is one line, whatever the file's name" with scenarios {
  files = [("books/my\nbook", "\0"), ("land", land)]
  with_files(files, () => {
    expect run_command("books land").stderr == "tally: books/my\\x0abook: {has_zeros}\n"
  })
}

test "zero bytes get one warning in a file that's in both collections" with scenarios {
  with_files([], () => {
    write_file("wide", "a\0b\0")
    ran = run_command("wide wide")
    expect ran.exit_code == 1 and ran.stderr == "tally: wide: {has_zeros}\n"
  })
}

test "each warning is given once, without quotes, for a file that's in both collections"
    with scenarios {
  with_files([], () => {
    write_file("books/my book", concat(["a\0", [0xff]]))
    write_file("books/other", concat(["b", [0xff]]))
    ran = run_command("books books")
    expect ran.exit_code == 1 and ran.stderr == """
      tally: books/my book: some bytes aren't UTF-8, and were read as spaces
      tally: books/my book: {has_zeros}
      tally: books/other: some bytes aren't UTF-8, and were read as spaces

      """
  })
}

test "a chain of words and apostrophes has the report that it would with spaces" with scenarios {
  with_files([], () => {
    spaced = "whale sea don't ship don't ".repeat(3)
    ran = compare("''whale''sea’’don't'’ship'''don’t''".repeat(3), spaced, "-m 1")
    expect ran.exit_code == 0 and ran.stdout.contains("   15          4  a\n")
    expect ran == compare(spaced, spaced, "-m 1")
  })
}

test "a folder can be both collections" with scenarios {
  files = [("books/one.txt", "the sea\n"), ("books/two.txt", "the whale\n")]
  with_files(files, () => {
    ran = run_command("books books")
    expect ran.exit_code == 0 and ran.stdout.count("    4          3  books\n") == 2
  })
}

// Expects a whole report, and no warning. `lists` is all of it but the two "Tables for" sections,
// which are worked out from that. So a commonest list has to show each word of over 8 bytes.
fn expect_report(arguments: Str, lists: Str, input: Str = "") {
  sections = lists.split_text("\n\n").list()
  tables = [0, 1].map(at => plain_tables(sections[0].lines()[2 + at], sections[1 + at]))
  expect run_command(arguments, input: input)
    == CommandResult { stdout: "{lists}\n{tables.join("\n")}" }
}

table WordSize | label: Str | slot_bytes: Int {
  up_to_8      | "1-8"      | 16
  up_to_16     | "9-16"     | 24
  up_to_24     | "17-24"    | 32
  longer       | "25+"      | 32
}

// Returns a collection's "Tables for" section, given its row of "Words read" and its commonest
// list.
fn plain_tables(totals: Str, commonest: Str) -> Text {
  different = totals.words().list()[1].replace(",", "").to_int() else panic("it's a number")
  lines = commonest.lines()
  shown = lines.filter(line => line.contains("%")).filter_map(line => line.words().last())
  var rows: List<List<Text>> = [["entries", "bytes", "bytes per entry", "word size"]], all_bytes = 0
  for size in WordSize.all {
    words = shown.filter(word => min((word.size - 1) / 8, 3) == Int(size))
    entries = words.size + if size == :up_to_8 { different - shown.size } else { 0 }
    var slots = 16
    while slots < 2 * entries { slots *= 2 }
    bytes = slots * size.slot_bytes + if size == :longer { words.join("").size } else { 0 }
    rows.push(plain_row(entries, bytes, size.label))
    all_bytes += bytes
  }

  rows.push(plain_row(different, all_bytes, "all"))
  name = lines[0].trim_prefix("Commonest in ")
  "Tables for {name}\n{unicode.format_table(rows, [:right, :right, :right])}"
}

fn plain_row(entries: Int, bytes: Int, label: Str) -> List<Text> {
  per_entry = if entries == 0 { "-" } else { (F64(bytes) / F64(entries)).to_fixed(1) }
  [entries.with_commas(), bytes.with_commas(), per_entry, label]
}

test "one article's subject isn't distinctive of its collection" with scenarios {
  files = [
    ("sea/1.txt", "Ahab, Ahab, Ahab, Ahab and the ship.\n"),
    ("sea/2.txt", "The ship and the whale.\n"),
    ("sea/more/3.txt", "A whale, a ship, a gull.\n"),
    ("sea/empty.txt", "...\n"),
    ("sea/.draft", "Ahab\n"),
    ("land/1.txt", "The farm and the plough, the plough.\n"),
    ("land/2.txt", "The farm and a ship.\n"),
  ]

  lists = """
    Words read
    words  different  documents  collection
       18          7          3  sea
       12          6          2  land

    Commonest in sea
    count   share  documents  word
        4  22.22%          1  ahab
        3  16.67%          1  a

    Commonest in land
    count   share  documents  word
        4  33.33%          2  the
        2  16.67%          2  and

    Distinctive of sea (minimum count 2, minimum documents 2)
    here  there  times as often  documents here  documents there  word
       2      0            2.67               2                0  whale
       3      1            2.00               3                1  ship

    Distinctive of land (minimum count 2, minimum documents 2)
    here  there  times as often  documents here  documents there  word
       2      0            6.00               2                0  farm
       4      3            2.00               2                2  the

    """

  with_files(files, () => expect_report("sea land -n 2 -m 2 -d 2", lists))
}

test "a document counts once for all of its spellings of a word" with scenarios {
  files = [
    ("a/1", "École école' e\u{301}cole ﬁrst First don’t don't\n"),
    ("a/2", "'ÉCOLE' first''first\n"),
    ("b", "first and last\n"),
  ]

  lists = """
    Words read
    words  different  documents  collection
       10          3          2  a
        3          3          1  b

    Commonest in a
    count   share  documents  word
        4  40.00%          2  école
        4  40.00%          2  first
        2  20.00%          1  don't

    Commonest in b
    count   share  documents  word
        1  33.33%          1  and
        1  33.33%          1  first
        1  33.33%          1  last

    Distinctive of a (minimum count 1, minimum documents 1)
    here  there  times as often  documents here  documents there  word
       4      0            2.40               2                0  école
       2      0            1.20               1                0  don't
       4      1            1.20               2                1  first

    Distinctive of b (minimum count 1, minimum documents 1)
    here  there  times as often  documents here  documents there  word
       1      0            6.67               1                0  and
       1      0            6.67               1                0  last

    """

  with_files(files, () => expect_report("a b --top 3 --min-count 1 --min-documents 1", lists))
}

test "documents are counted for words of every size" with scenarios {
  files = [
    (
      "a/1",
      """
        pneumonoultramicroscopicsilicovolcanoconiosis counterrevolutionaries lighthouse sea
        pneumonoultramicroscopicsilicovolcanoconiosis counterrevolutionaries lighthouse sea

        """,
    ),
    (
      "a/2",
      """
        Pneumonoultramicroscopicsilicovolcanoconiosis Counterrevolutionaries lighthouses

        """,
    ),
    ("b", "sea sea sea sea farm farm farm farm farm farm farm\n"),
  ]

  report = """
    Words read
    words  different  documents  collection
       11          5          2  a
       11          2          1  b

    Commonest in a
    count   share  documents  word
        3  27.27%          2  counterrevolutionaries
        3  27.27%          2  pneumonoultramicroscopicsilicovolcanoconiosis
        2  18.18%          1  lighthouse

    Commonest in b
    count   share  documents  word
        7  63.64%          1  farm
        4  36.36%          1  sea

    Distinctive of a (minimum count 1, minimum documents 2)
    here  there  times as often  documents here  documents there  word
       3      0            6.00               2                0  counterrevolutionaries
       3      0            6.00               2                0  pneumonoultramicroscopicsilicovolcanoconiosis

    Distinctive of b (minimum count 1, minimum documents 2)
    (none)

    Tables for a
    entries  bytes  bytes per entry  word size
          1    256            256.0  1-8
          2    384            192.0  9-16
          1    512            512.0  17-24
          1    557            557.0  25+
          5  1,709            341.8  all

    Tables for b
    entries  bytes  bytes per entry  word size
          2    256            128.0  1-8
          0    384                -  9-16
          0    512                -  17-24
          0    512                -  25+
          2  1,664            832.0  all

    """

  with_files(files, () => {
    expect run_command("a b -n 3 -m 1 -d 2") == CommandResult { stdout: report }
  })
}

test "the minimum of documents is at least 1" with scenarios {
  with_files(samples, () => {
    ran = run_command("sea sea -d 0")
    expect ran.exit_code == 2 and ran.stdout == "" and ran.stderr.contains("at least 1")
  })
}

test "a collection with no words has no documents" with scenarios {
  with_files([], () => {
    ran = compare("' ... '", sea, "-d 1")
    expect ran.exit_code == 0 and ran.stdout.contains("    0          0          0  a\n")
  })
}

test "a divider matches a whole line, and its own words aren't counted" with scenarios {
  files = [
    (
      "archive",
      "\u{feff}NEXT STORY\r\nwhale whale\r\nNEXT STORY\r\nNEXT STORY\r\n* * *\r\nNEXT STORY\r\nwhale\r\nnext story\r\nNEXT STORY \r\nwhale\r\nNEXT STORY",
    ),
    ("plain", "the next farm\n"),
  ]

  lists = """
    Words read
    words  different  documents  collection
        8          3          2  archive
        3          3          1  plain

    Commonest in archive
    count   share  documents  word
        4  50.00%          2  whale
        2  25.00%          1  next
        2  25.00%          1  story

    Commonest in plain
    count   share  documents  word
        1  33.33%          1  farm
        1  33.33%          1  next
        1  33.33%          1  the

    Distinctive of archive (minimum count 1, minimum documents 1)
    here  there  times as often  documents here  documents there  word
       4      0            3.00               2                0  whale
       2      0            1.50               1                0  story

    Distinctive of plain (minimum count 1, minimum documents 1)
    here  there  times as often  documents here  documents there  word
       1      0            5.33               1                0  farm
       1      0            5.33               1                0  the
       1      2            1.33               1                1  next

    """

  with_files(files, () => expect_report("archive plain --divider 'NEXT STORY' -n 3 -m 1", lists))
}

test "a divider divides each file of a folder, and standard input" with scenarios {
  files = [("books/1", "sea gull\n---\nsea\n----\nsea gull"), ("books/2", "sea\n---\n")]
  lists = """
    Words read
    words  different  documents  collection
        6          2          3  books
        5          2          2  standard input

    Commonest in books
    count   share  documents  word
        4  66.67%          3  sea
        2  33.33%          2  gull

    Commonest in standard input
    count   share  documents  word
        4  80.00%          2  farm
        1  20.00%          1  sea

    Distinctive of books (minimum count 1, minimum documents 3)
    here  there  times as often  documents here  documents there  word
       4      1            3.33               3                1  sea

    Distinctive of standard input (minimum count 1, minimum documents 3)
    (none)

    """

  input = "farm farm farm\n---\nfarm sea\n"
  with_files(files, () => expect_report("books - --divider=--- -d 3 -n 3 -m 1", lists, input))
}

test "an empty divider makes each paragraph a document" with scenarios {
  files = [
    ("a", "whale whale\nsea\n\n\n\nwhale sea\n \nsea gull\n\ngull\n"),
    ("b", "farm farm farm\r\n\r\nsea\r\n"),
  ]

  lists = """
    Words read
    words  different  documents  collection
        8          3          3  a
        4          2          2  b

    Commonest in a
    count   share  documents  word
        3  37.50%          2  sea
        3  37.50%          2  whale
        2  25.00%          2  gull

    Commonest in b
    count   share  documents  word
        3  75.00%          1  farm
        1  25.00%          1  sea

    Distinctive of a (minimum count 3, minimum documents 2)
    here  there  times as often  documents here  documents there  word
       3      0            3.00               2                0  whale
       3      1            1.50               2                1  sea

    Distinctive of b (minimum count 3, minimum documents 2)
    (none)

    """

  with_files(files, () => expect_report("a b --divider '' -d 2 -n 3 -m 3", lists))
}

test "a divider can't have a line break" with scenarios {
  line = each("one\ntwo", "one\r", "\n")
  with_files(samples, () => {
    ran = run_command("sea sea --divider '{line}'")
    expect ran.exit_code == 2 and ran.stdout == "" and ran.stderr.contains("line break")
  })
}

test "a divider may look like an option" with scenarios {
  line = each("---", "--", "-", "-d")
  with_files([], () => {
    ran = compare("sea\n{line}\nsea\n", "farm", "--divider {line}")
    expect ran.exit_code == 0 and ran.stdout.contains("    2          1          2  a\n")
  })
}

test "numbers of documents have commas" with scenarios {
  with_files([], () => {
    ran = compare("sea\n\n".repeat(1200), "farm farm", "--divider= -d 1000")
    expect ran.stdout.contains("1,200          1      1,200  a\n") and ran.stdout.contains("""
      Distinctive of a (minimum count 5, minimum documents 1000)
       here  there  times as often  documents here  documents there  word
      1,200      0            4.00           1,200                0  sea

      """)
  })
}

test "a broken word is one use of the whole word, with --join-hyphens" with scenarios {
  files = [
    ("a", "An exam-\nple, an EXAM-\r\nPLE and an example.\n"),
    ("b", "An example and an exam.\n"),
  ]

  lists = """
    Words read
    words  different  collection
        7          3  a
        5          4  b

    Commonest in a
    count   share  word
        3  42.86%  an
        3  42.86%  example
        1  14.29%  and

    Commonest in b
    count   share  word
        2  40.00%  an
        1  20.00%  and
        1  20.00%  exam
        1  20.00%  example

    Distinctive of a (minimum count 1)
    here  there  times as often  word
       3      1            2.14  example
       3      2            1.07  an

    Distinctive of b (minimum count 1)
    here  there  times as often  word
       1      0            2.80  exam
       1      1            1.40  and

    """

  with_files(files, () => expect_report("a b -m 1 --join-hyphens", lists))
}

test "a broken word is two words without --join-hyphens" with scenarios {
  files = [
    ("a", "An exam-\nple, an EXAM-\r\nPLE and an example.\n"),
    ("b", "An example and an exam.\n"),
  ]

  lists = """
    Words read
    words  different  collection
        9          5  a
        5          4  b

    Commonest in a
    count   share  word
        3  33.33%  an
        2  22.22%  exam
        2  22.22%  ple
        1  11.11%  and
        1  11.11%  example

    Commonest in b
    count   share  word
        2  40.00%  an
        1  20.00%  and
        1  20.00%  exam
        1  20.00%  example

    Distinctive of a (minimum count 1)
    here  there  times as often  word
       2      0            2.22  ple
       2      1            1.11  exam

    Distinctive of b (minimum count 1)
    here  there  times as often  word
       1      1            1.80  and
       1      1            1.80  example
       2      3            1.20  an

    """

  with_files(files, () => expect_report("a b -m 1", lists))
}

test "each kind of hyphen is joined, with any blanks and any number of times" with scenarios {
  files = [
    ("a", "    The fea\u{2010}\n    ture, the fea\u{ad}\nture, the fea- \t\n\t ture.\n"),
    ("b", "The in-\nter-\nnation-\nal well-\nknown feature.\n"),
  ]

  lists = """
    Words read
    words  different  collection
        6          2  a
        4          4  b

    Commonest in a
    count   share  word
        3  50.00%  feature
        3  50.00%  the

    Commonest in b
    count   share  word
        1  25.00%  feature
        1  25.00%  international
        1  25.00%  the
        1  25.00%  wellknown

    Distinctive of a (minimum count 1)
    here  there  times as often  word
       3      1            2.00  feature
       3      1            2.00  the

    Distinctive of b (minimum count 1)
    here  there  times as often  word
       1      0            3.00  international
       1      0            3.00  wellknown

    """

  with_files(files, () => expect_report("a b -m 1 -j", lists))
}

test "nothing but a break between two letters is joined" with scenarios {
  files = [
    ("a", "well-known sea--\nship sea -\nship sea—\nship sea–\nship sea-\n\nship sea- ship\n"),
    ("b", "1914-\n1918 mid-\n1918 1914-\nera sea-\n\"ship\" sea.-\nship\n"),
  ]

  lists = """
    Words read
    words  different  collection
       14          4  a
       10          6  b

    Commonest in a
    count   share  word
        6  42.86%  sea
        6  42.86%  ship
        1   7.14%  known
        1   7.14%  well

    Commonest in b
    count   share  word
        2  20.00%  1914
        2  20.00%  1918
        2  20.00%  sea
        2  20.00%  ship
        1  10.00%  era
        1  10.00%  mid

    Distinctive of a (minimum count 1)
    here  there  times as often  word
       6      2            2.14  sea
       6      2            2.14  ship
       1      0            1.43  known
       1      0            1.43  well

    Distinctive of b (minimum count 1)
    here  there  times as often  word
       2      0            5.60  1914
       2      0            5.60  1918
       1      0            2.80  era
       1      0            2.80  mid

    """

  with_files(files, () => expect_report("a b -m 1 -j", lists))
}

test "the halves of a broken word may be in any script, and in standard input" with scenarios {
  files = [("b", "théâtre\n")]
  lists = """
    Words read
    words  different  collection
        5          4  standard input
        1          1  b

    Commonest in standard input
    count   share  word
        2  40.00%  théâtre
        1  20.00%  editor's
        1  20.00%  office
        1  20.00%  москва

    Commonest in b
    count    share  word
        1  100.00%  théâtre

    Distinctive of standard input (minimum count 1)
    (none)

    Distinctive of b (minimum count 1)
    here  there  times as often  word
       1      2            2.50  théâtre

    """

  input = "thé-\nâtre the\u{301}-\na\u{302}tre Мос-\nква of-\nﬁce edi-\ntor’s\n"
  with_files(files, () => expect_report("- b -m 1 -j", lists, input))
}

test "a broken word counts for its document" with scenarios {
  files = [
    ("a/1", "The har-\npoon, the harpoon.\n"),
    ("a/2", "A har-\npoon.\n"),
    ("b", "The farm and the field.\n"),
  ]

  lists = """
    Words read
    words  different  documents  collection
        6          3          2  a
        5          4          1  b

    Commonest in a
    count   share  documents  word
        3  50.00%          2  harpoon
        2  33.33%          1  the
        1  16.67%          1  a

    Commonest in b
    count   share  documents  word
        2  40.00%          1  the
        1  20.00%          1  and
        1  20.00%          1  farm
        1  20.00%          1  field

    Distinctive of a (minimum count 2, minimum documents 2)
    here  there  times as often  documents here  documents there  word
       3      0            5.00               2                0  harpoon

    Distinctive of b (minimum count 2, minimum documents 2)
    (none)

    """

  with_files(files, () => expect_report("a b -m 2 -d 2 -j", lists))
}

test "breaking a text's words changes nothing in its report, with --join-hyphens" (
  pieces: List<Piece>,
) with scenarios {
  whole = pieces.map(piece => "{piece.set}Σﬁ").join("")
  broken = pieces.map(piece => "{piece.set}Σ-\n  ﬁ").join("")
  with_files([], () => {
    expect compare(broken, "{broken} a", "-m 1 -j") == compare(whole, "{whole} a", "-m 1")
  })
}

test "an archive of a thousand words is counted beside a short note" with scenarios {
  numbers = List.filled_by(1000, i => "{i + 1}\n").join("")
  files = [("f/archive", numbers[..]), ("f/note", "A note.\n"), ("land", "the farm\n")]
  lists = """
    Words read
    words  different  documents  collection
    1,002      1,002          2  f
        2          2          1  land

    Commonest in f
    count  share  documents  word
        1  0.10%          1  1
        1  0.10%          1  10
        1  0.10%          1  100

    Commonest in land
    count   share  documents  word
        1  50.00%          1  farm
        1  50.00%          1  the

    Distinctive of f (minimum count 5, minimum documents 1)
    (none)

    Distinctive of land (minimum count 5, minimum documents 1)
    (none)

    """

  with_files(files, () => expect_report("f land --divider --- -n 3", lists))
}

test "a divided archive's documents are added to those of the files beside it" with scenarios {
  farms = "the farm\n".repeat(8)
  files = [
    ("f/archive", "The whale, the whale.\n---\nA whale.\n---\nThe sea, the sea.\n"),
    ("f/note", "WHALE and sea.\n"),
    ("f/old/empty", "---\n"),
    ("land", farms[..]),
  ]

  lists = """
    Words read
    words  different  documents  collection
       13          5          4  f
       16          2          1  land

    Commonest in f
    count   share  documents  word
        4  30.77%          2  the
        4  30.77%          3  whale
        3  23.08%          2  sea
        1   7.69%          1  a
        1   7.69%          1  and

    Commonest in land
    count   share  documents  word
        8  50.00%          1  farm
        8  50.00%          1  the

    Distinctive of f (minimum count 2, minimum documents 3)
    here  there  times as often  documents here  documents there  word
       4      0            9.85               3                0  whale

    Distinctive of land (minimum count 2, minimum documents 3)
    (none)

    """

  with_files(files, () => expect_report("f land --divider --- -m 2 -d 3", lists))
}

test "a word's documents are added up across files, whatever its case" with scenarios {
  farms = "the farm\n".repeat(8)
  files = [("g/1", "Я1 Я2 я2\n"), ("g/2", "я2 Я3\n"), ("g/3", "Я3 Я4 Я2\n"), ("land", farms[..])]
  lists = """
    Words read
    words  different  documents  collection
        8          4          3  g
       16          2          1  land

    Commonest in g
    count   share  documents  word
        4  50.00%          3  я2
        2  25.00%          2  я3
        1  12.50%          1  я1
        1  12.50%          1  я4

    Commonest in land
    count   share  documents  word
        8  50.00%          1  farm
        8  50.00%          1  the

    Distinctive of g (minimum count 1, minimum documents 2)
    here  there  times as often  documents here  documents there  word
       4      0           16.00               3                0  я2
       2      0            8.00               2                0  я3

    Distinctive of land (minimum count 1, minimum documents 2)
    (none)

    """

  with_files(files, () => expect_report("g land -d 2 -m 1", lists))
}

test "a folder that nothing touches gets no warning, whatever is hidden in it" with scenarios {
  files = [
    ("c/a/aaaa", "a\n"),
    ("c/a/aaab", "a\n"),
    ("c/b/aaaa", "b\n"),
    ("c/new/deep/aaaa", "a\n"),
    ("c/.swap", "hidden\n"),
    ("c/.old/aaaa", "hidden\n"),
    ("land", "the farm\n"),
  ]

  lists = """
    Words read
    words  different  collection
        4          2  c
        2          2  land

    Commonest in c
    count   share  word
        3  75.00%  a
        1  25.00%  b

    Commonest in land
    count   share  word
        1  50.00%  farm
        1  50.00%  the

    Distinctive of c (minimum count 1)
    here  there  times as often  word
       3      0            3.00  a

    Distinctive of land (minimum count 1)
    here  there  times as often  word
       1      0            4.00  farm
       1      0            4.00  the

    """

  with_files(files, () => expect_report("c land -m 1", lists))
}

test "standard input that nothing touches is divided with no warning" with scenarios {
  files = [("land", "the farm\n")]
  lists = """
    Words read
    words  different  documents  collection
        5          2          2  standard input
        2          2          1  land

    Commonest in standard input
    count   share  documents  word
        3  60.00%          2  whale
        2  40.00%          2  sea

    Commonest in land
    count   share  documents  word
        1  50.00%          1  farm
        1  50.00%          1  the

    Distinctive of standard input (minimum count 1, minimum documents 1)
    here  there  times as often  documents here  documents there  word
       3      0            2.40               2                0  whale
       2      0            1.60               2                0  sea

    Distinctive of land (minimum count 1, minimum documents 1)
    here  there  times as often  documents here  documents there  word
       1      0            5.00               1                0  farm
       1      0            5.00               1                0  the

    """

  input = "whale sea\n---\nwhale sea\nwhale\n"
  with_files(files, () => expect_report("- land -m 1 --divider ---", lists, input))
}

test "a form feed isn't part of a break, and a line with a stray space isn't a divider"
    with scenarios {
  files = [("page", "An exam-\n\u{c}ple.\n--- \nAn exam-\nple.\n"), ("land", "the farm\n")]
  lists = """
    Words read
    words  different  documents  collection
        5          4          1  page
        2          2          1  land

    Commonest in page
    count   share  documents  word
        2  40.00%          1  an
        1  20.00%          1  exam
        1  20.00%          1  example
        1  20.00%          1  ple

    Commonest in land
    count   share  documents  word
        1  50.00%          1  farm
        1  50.00%          1  the

    Distinctive of page (minimum count 1, minimum documents 1)
    here  there  times as often  documents here  documents there  word
       2      0            1.60               1                0  an

    Distinctive of land (minimum count 1, minimum documents 1)
    here  there  times as often  documents here  documents there  word
       1      0            5.00               1                0  farm
       1      0            5.00               1                0  the

    """

  with_files(files, () => expect_report("page land -j -m 1 --divider ---", lists))
}

// Runs the tool, and has another program meddle just before one of its file operations. Returns
// none if the tool ended first.
fn run_meddled(
  arguments: Str,
  operation: Int,
  meddle: concurrent fn() fails io.Error,
) -> CommandResult? {
  (ran, meddled) = sim.pause_at_file_operation(
    operation,
    1m,
    () => run_command(arguments),
    _ => {
      _ = tasks.sleep(1s)
      main_host().run_function(() => {
        meddle() catch e { panic("the fake disk has no faults, but gave {e}") }
      })
    },
  )

  if meddled is none { none } else { ran }
}

fn tells_of_change(ran: CommandResult) -> Bool {
  match ran.exit_code {
    1 => ran.stderr.ends_with(": changed during the count, so its counts may be wrong\n")
    2 => ran.stdout == "" and ran.stderr != ""
    else => false
  }
}

// No command in these tests has this many file operations.
const max_operations = 40

const folder_files = [
  ("c/a/1", "one"),
  ("c/a/2", "two"),
  ("c/b/deep/3", "three"),
  ("c/4", "four"),
  ("land", land),
]

const taken_names: List<Text> = ["4", "a", "a/1", "a/2", "b", "b/deep", "b/deep/3"]
const free_names: List<Text> = ["new", "a/new", "b/new", "b/deep/new"]

// If both names are taken, they're swapped. So all of the text stays in the folder.
fn move(from: Str, to: Str, restores_times: Bool) {
  folder = io.Folder.open_to_edit("c")
  time = file_details.metadata_of(folder).modified
  if folder.exists(to) { _ = folder.swap(from, to) } else { folder.rename(from, to) }

  // A sync tool does this.
  if restores_times {
    file_details.set_metadata(folder, modified: time)
    for entry in folder.walk("", _ => true) {
      if entry.stat.kind == :folder {
        file_details.set_metadata(folder, entry.name, modified: time)
      }
    }
  }
}

test "text that stays in its folder is counted once under whatever name, or I'm told"
    with scenarios {
  (from, to) = (each(taken_names), each(taken_names + free_names))
  if to.starts_with(from) or from.starts_with(to) or (taken_names.has(to) and to < from) { return }
  (restores_times, operation) = (each(false, true), each(1..=max_operations))
  with_files(folder_files, () => {
    untouched = run_command("c land")
    ran = run_meddled("c land", operation, () => move(from, to, restores_times)) else return
    expect operation < max_operations and (ran == untouched or tells_of_change(ran))
  })
}

fn add_hidden_file(folder: Str) { io.Folder.open_to_edit(".").save("{folder}/.swap", "") }

test "a folder that changes as it's listed is named in a warning, unless it's hidden"
    with scenarios {
  // A change needs no warning before the listing or after it. The first three file operations look
  // at the operands, and the next four list c, c/a, c/b and c/b/deep.
  (folder, operation) = (each("c", "c/b/deep", "c/.git"), each(4..=7))
  with_files(folder_files, () => {
    write_file("c/.git/index", "hidden")
    untouched = run_command("c land")
    expect untouched.exit_code == 0

    warning = "tally: {folder}: changed during the count, so its counts may be wrong\n"
    warned = CommandResult { ..untouched, exit_code: 1, stderr: warning }
    expect run_meddled("c land", operation, () => add_hidden_file(folder))
      == if folder == "c/.git" { untouched } else { warned }
  })
}
