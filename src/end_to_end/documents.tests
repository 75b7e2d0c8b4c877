// Counting each file as a document, with --min-documents.
import server/scenarios { CommandResult, run_command }
import ../main { with_files }
import ./helpers { compare, expect_report, sea }

test "one article's subject isn't distinctive of its collection" with scenarios {
  files = [
    ("sea/1.txt", "Ahab, Ahab, Ahab, Ahab and the ship.\n"),
    ("sea/2.txt", "The ship and the whale.\n"),
    ("sea/more/3.txt", "A whale, a ship, a gull.\n"),
    ("sea/empty.txt", "...\n"),
    ("sea/.draft", "Ahab\n"),
    ("land/1.txt", "The farm and the plough, the plough.\n"),
    ("land/2.txt", "The farm and a ship.\n"),
  ]

  lists = """
    Words read
    words  different  documents  collection
       18          7          3  sea
       12          6          2  land

    Commonest in sea
    count   share  documents  word
        4  22.22%          1  ahab
        3  16.67%          1  a

    Commonest in land
    count   share  documents  word
        4  33.33%          2  the
        2  16.67%          2  and

    Distinctive of sea (minimum count 2, minimum documents 2)
    here  there  times as often  documents here  documents there  word
       2      0            2.67               2                0  whale
       3      1            2.00               3                1  ship

    Distinctive of land (minimum count 2, minimum documents 2)
    here  there  times as often  documents here  documents there  word
       2      0            6.00               2                0  farm
       4      3            2.00               2                2  the

    """

  with_files(files, () => expect_report("sea land -n 2 -m 2 -d 2", lists))
}

test "a document counts once for all of its spellings of a word" with scenarios {
  files = [
    ("a/1", "École école' e\u{301}cole ﬁrst First don’t don't\n"),
    ("a/2", "'ÉCOLE' first''first\n"),
    ("b", "first and last\n"),
  ]

  lists = """
    Words read
    words  different  documents  collection
       10          3          2  a
        3          3          1  b

    Commonest in a
    count   share  documents  word
        4  40.00%          2  école
        4  40.00%          2  first
        2  20.00%          1  don't

    Commonest in b
    count   share  documents  word
        1  33.33%          1  and
        1  33.33%          1  first
        1  33.33%          1  last

    Distinctive of a (minimum count 1, minimum documents 1)
    here  there  times as often  documents here  documents there  word
       4      0            2.40               2                0  école
       2      0            1.20               1                0  don't
       4      1            1.20               2                1  first

    Distinctive of b (minimum count 1, minimum documents 1)
    here  there  times as often  documents here  documents there  word
       1      0            6.67               1                0  and
       1      0            6.67               1                0  last

    """

  with_files(files, () => expect_report("a b --top 3 --min-count 1 --min-documents 1", lists))
}

test "a word's documents are added up across files, whatever its case" with scenarios {
  farms = "the farm\n".repeat(8)
  files = [("g/1", "Я1 Я2 я2\n"), ("g/2", "я2 Я3\n"), ("g/3", "Я3 Я4 Я2\n"), ("land", farms[..])]
  lists = """
    Words read
    words  different  documents  collection
        8          4          3  g
       16          2          1  land

    Commonest in g
    count   share  documents  word
        4  50.00%          3  я2
        2  25.00%          2  я3
        1  12.50%          1  я1
        1  12.50%          1  я4

    Commonest in land
    count   share  documents  word
        8  50.00%          1  farm
        8  50.00%          1  the

    Distinctive of g (minimum count 1, minimum documents 2)
    here  there  times as often  documents here  documents there  word
       4      0           16.00               3                0  я2
       2      0            8.00               2                0  я3

    Distinctive of land (minimum count 1, minimum documents 2)
    (none)

    """

  with_files(files, () => expect_report("g land -d 2 -m 1", lists))
}

test "documents are counted for words of every size" with scenarios {
  files = [
    (
      "a/1",
      """
        pneumonoultramicroscopicsilicovolcanoconiosis counterrevolutionaries lighthouse sea
        pneumonoultramicroscopicsilicovolcanoconiosis counterrevolutionaries lighthouse sea

        """,
    ),
    (
      "a/2",
      """
        Pneumonoultramicroscopicsilicovolcanoconiosis Counterrevolutionaries lighthouses

        """,
    ),
    ("b", "sea sea sea sea farm farm farm farm farm farm farm\n"),
  ]

  report = """
    Words read
    words  different  documents  collection
       11          5          2  a
       11          2          1  b

    Commonest in a
    count   share  documents  word
        3  27.27%          2  counterrevolutionaries
        3  27.27%          2  pneumonoultramicroscopicsilicovolcanoconiosis
        2  18.18%          1  lighthouse

    Commonest in b
    count   share  documents  word
        7  63.64%          1  farm
        4  36.36%          1  sea

    Distinctive of a (minimum count 1, minimum documents 2)
    here  there  times as often  documents here  documents there  word
       3      0            6.00               2                0  counterrevolutionaries
       3      0            6.00               2                0  pneumonoultramicroscopicsilicovolcanoconiosis

    Distinctive of b (minimum count 1, minimum documents 2)
    (none)

    Tables for a
    entries  bytes  bytes per entry  word size
          1    256            256.0  1-8
          2    384            192.0  9-16
          1    512            512.0  17-24
          1    557            557.0  25+
          5  1,709            341.8  all

    Tables for b
    entries  bytes  bytes per entry  word size
          2    256            128.0  1-8
          0    384                -  9-16
          0    512                -  17-24
          0    512                -  25+
          2  1,664            832.0  all

    """

  with_files(files, () => {
    expect run_command("a b -n 3 -m 1 -d 2") == CommandResult { stdout: report }
  })
}

test "a collection with no words has no documents" with scenarios {
  with_files([], () => {
    ran = compare("' ... '", sea, "-d 1")
    expect ran.exit_code == 0 and ran.stdout.contains("    0          0          0  a\n")
  })
}
