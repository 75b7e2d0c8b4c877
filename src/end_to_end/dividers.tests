// Cutting a file into documents, with --divider.
import server/scenarios
import ../main { with_files }
import ./helpers { compare, expect_report }

test "a divider matches a whole line, and its own words aren't counted" with scenarios {
  files = [
    (
      "archive",
      "\u{feff}NEXT STORY\r\nwhale whale\r\nNEXT STORY\r\nNEXT STORY\r\n* * *\r\nNEXT STORY\r\nwhale\r\nnext story\r\nNEXT STORY \r\nwhale\r\nNEXT STORY",
    ),
    ("plain", "the next farm\n"),
  ]

  lists = """
    Words read
    words  different  documents  collection
        8          3          2  archive
        3          3          1  plain

    Commonest in archive
    count   share  documents  word
        4  50.00%          2  whale
        2  25.00%          1  next
        2  25.00%          1  story

    Commonest in plain
    count   share  documents  word
        1  33.33%          1  farm
        1  33.33%          1  next
        1  33.33%          1  the

    Distinctive of archive (minimum count 1, minimum documents 1)
    here  there  times as often  documents here  documents there  word
       4      0            3.00               2                0  whale
       2      0            1.50               1                0  story

    Distinctive of plain (minimum count 1, minimum documents 1)
    here  there  times as often  documents here  documents there  word
       1      0            5.33               1                0  farm
       1      0            5.33               1                0  the
       1      2            1.33               1                1  next

    """

  with_files(files, () => expect_report("archive plain --divider 'NEXT STORY' -n 3 -m 1", lists))
}

test "a divider divides each file of a folder, and standard input" with scenarios {
  files = [("books/1", "sea gull\n---\nsea\n----\nsea gull"), ("books/2", "sea\n---\n")]
  lists = """
    Words read
    words  different  documents  collection
        6          2          3  books
        5          2          2  standard input

    Commonest in books
    count   share  documents  word
        4  66.67%          3  sea
        2  33.33%          2  gull

    Commonest in standard input
    count   share  documents  word
        4  80.00%          2  farm
        1  20.00%          1  sea

    Distinctive of books (minimum count 1, minimum documents 3)
    here  there  times as often  documents here  documents there  word
       4      1            3.33               3                1  sea

    Distinctive of standard input (minimum count 1, minimum documents 3)
    (none)

    """

  input = "farm farm farm\n---\nfarm sea\n"
  with_files(files, () => expect_report("books - --divider=--- -d 3 -n 3 -m 1", lists, input))
}

test "an empty divider makes each paragraph a document" with scenarios {
  files = [
    ("a", "whale whale\nsea\n\n\n\nwhale sea\n \nsea gull\n\ngull\n"),
    ("b", "farm farm farm\r\n\r\nsea\r\n"),
  ]

  lists = """
    Words read
    words  different  documents  collection
        8          3          3  a
        4          2          2  b

    Commonest in a
    count   share  documents  word
        3  37.50%          2  sea
        3  37.50%          2  whale
        2  25.00%          2  gull

    Commonest in b
    count   share  documents  word
        3  75.00%          1  farm
        1  25.00%          1  sea

    Distinctive of a (minimum count 3, minimum documents 2)
    here  there  times as often  documents here  documents there  word
       3      0            3.00               2                0  whale
       3      1            1.50               2                1  sea

    Distinctive of b (minimum count 3, minimum documents 2)
    (none)

    """

  with_files(files, () => expect_report("a b --divider '' -d 2 -n 3 -m 3", lists))
}

test "numbers of documents have commas" with scenarios {
  with_files([], () => {
    ran = compare("sea\n\n".repeat(1200), "farm farm", "--divider= -d 1000")
    expect ran.stdout.contains("1,200          1      1,200  a\n") and ran.stdout.contains("""
      Distinctive of a (minimum count 5, minimum documents 1000)
       here  there  times as often  documents here  documents there  word
      1,200      0            4.00           1,200                0  sea

      """)
  })
}

test "a divided archive's documents are added to those of the files beside it" with scenarios {
  farms = "the farm\n".repeat(8)
  files = [
    ("f/archive", "The whale, the whale.\n---\nA whale.\n---\nThe sea, the sea.\n"),
    ("f/note", "WHALE and sea.\n"),
    ("f/old/empty", "---\n"),
    ("land", farms[..]),
  ]

  lists = """
    Words read
    words  different  documents  collection
       13          5          4  f
       16          2          1  land

    Commonest in f
    count   share  documents  word
        4  30.77%          2  the
        4  30.77%          3  whale
        3  23.08%          2  sea
        1   7.69%          1  a
        1   7.69%          1  and

    Commonest in land
    count   share  documents  word
        8  50.00%          1  farm
        8  50.00%          1  the

    Distinctive of f (minimum count 2, minimum documents 3)
    here  there  times as often  documents here  documents there  word
       4      0            9.85               3                0  whale

    Distinctive of land (minimum count 2, minimum documents 3)
    (none)

    """

  with_files(files, () => expect_report("f land --divider --- -m 2 -d 3", lists))
}

test "an archive of a thousand words is counted beside a short note" with scenarios {
  numbers = List.filled_by(1000, i => "{i + 1}\n").join("")
  files = [("f/archive", numbers[..]), ("f/note", "A note.\n"), ("land", "the farm\n")]
  lists = """
    Words read
    words  different  documents  collection
    1,002      1,002          2  f
        2          2          1  land

    Commonest in f
    count  share  documents  word
        1  0.10%          1  1
        1  0.10%          1  10
        1  0.10%          1  100

    Commonest in land
    count   share  documents  word
        1  50.00%          1  farm
        1  50.00%          1  the

    Distinctive of f (minimum count 5, minimum documents 1)
    (none)

    Distinctive of land (minimum count 5, minimum documents 1)
    (none)

    """

  with_files(files, () => expect_report("f land --divider --- -n 3", lists))
}
