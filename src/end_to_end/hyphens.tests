// Joining words that are broken at a line's end, with --join-hyphens.
import server/scenarios
import ../main { with_files }
import ./helpers { Piece, compare, expect_report }

test "a broken word is one use of the whole word, with --join-hyphens" with scenarios {
  files = [
    ("a", "An exam-\nple, an EXAM-\r\nPLE and an example.\n"),
    ("b", "An example and an exam.\n"),
  ]

  lists = """
    Words read
    words  different  collection
        7          3  a
        5          4  b

    Commonest in a
    count   share  word
        3  42.86%  an
        3  42.86%  example
        1  14.29%  and

    Commonest in b
    count   share  word
        2  40.00%  an
        1  20.00%  and
        1  20.00%  exam
        1  20.00%  example

    Distinctive of a (minimum count 1)
    here  there  times as often  word
       3      1            2.14  example
       3      2            1.07  an

    Distinctive of b (minimum count 1)
    here  there  times as often  word
       1      0            2.80  exam
       1      1            1.40  and

    """

  with_files(files, () => expect_report("a b -m 1 --join-hyphens", lists))
}

test "a broken word is two words without --join-hyphens" with scenarios {
  files = [
    ("a", "An exam-\nple, an EXAM-\r\nPLE and an example.\n"),
    ("b", "An example and an exam.\n"),
  ]

  lists = """
    Words read
    words  different  collection
        9          5  a
        5          4  b

    Commonest in a
    count   share  word
        3  33.33%  an
        2  22.22%  exam
        2  22.22%  ple
        1  11.11%  and
        1  11.11%  example

    Commonest in b
    count   share  word
        2  40.00%  an
        1  20.00%  and
        1  20.00%  exam
        1  20.00%  example

    Distinctive of a (minimum count 1)
    here  there  times as often  word
       2      0            2.22  ple
       2      1            1.11  exam

    Distinctive of b (minimum count 1)
    here  there  times as often  word
       1      1            1.80  and
       1      1            1.80  example
       2      3            1.20  an

    """

  with_files(files, () => expect_report("a b -m 1", lists))
}

test "breaking a text's words changes nothing in its report, with --join-hyphens" (
  pieces: List<Piece>,
) with scenarios {
  whole = pieces.map(piece => "{piece.set}Σﬁ").join("")
  broken = pieces.map(piece => "{piece.set}Σ-\n  ﬁ").join("")
  with_files([], () => {
    expect compare(broken, "{broken} a", "-m 1 -j") == compare(whole, "{whole} a", "-m 1")
  })
}

test "each kind of hyphen is joined, with any blanks and any number of times" with scenarios {
  files = [
    ("a", "    The fea\u{2010}\n    ture, the fea\u{ad}\nture, the fea- \t\n\t ture.\n"),
    ("b", "The in-\nter-\nnation-\nal well-\nknown feature.\n"),
  ]

  lists = """
    Words read
    words  different  collection
        6          2  a
        4          4  b

    Commonest in a
    count   share  word
        3  50.00%  feature
        3  50.00%  the

    Commonest in b
    count   share  word
        1  25.00%  feature
        1  25.00%  international
        1  25.00%  the
        1  25.00%  wellknown

    Distinctive of a (minimum count 1)
    here  there  times as often  word
       3      1            2.00  feature
       3      1            2.00  the

    Distinctive of b (minimum count 1)
    here  there  times as often  word
       1      0            3.00  international
       1      0            3.00  wellknown

    """

  with_files(files, () => expect_report("a b -m 1 -j", lists))
}

test "nothing but a break between two letters is joined" with scenarios {
  files = [
    ("a", "well-known sea--\nship sea -\nship sea—\nship sea–\nship sea-\n\nship sea- ship\n"),
    ("b", "1914-\n1918 mid-\n1918 1914-\nera sea-\n\"ship\" sea.-\nship\n"),
  ]

  lists = """
    Words read
    words  different  collection
       14          4  a
       10          6  b

    Commonest in a
    count   share  word
        6  42.86%  sea
        6  42.86%  ship
        1   7.14%  known
        1   7.14%  well

    Commonest in b
    count   share  word
        2  20.00%  1914
        2  20.00%  1918
        2  20.00%  sea
        2  20.00%  ship
        1  10.00%  era
        1  10.00%  mid

    Distinctive of a (minimum count 1)
    here  there  times as often  word
       6      2            2.14  sea
       6      2            2.14  ship
       1      0            1.43  known
       1      0            1.43  well

    Distinctive of b (minimum count 1)
    here  there  times as often  word
       2      0            5.60  1914
       2      0            5.60  1918
       1      0            2.80  era
       1      0            2.80  mid

    """

  with_files(files, () => expect_report("a b -m 1 -j", lists))
}

test "a form feed isn't part of a break, and a line with a stray space isn't a divider"
    with scenarios {
  files = [("page", "An exam-\n\u{c}ple.\n--- \nAn exam-\nple.\n"), ("land", "the farm\n")]
  lists = """
    Words read
    words  different  documents  collection
        5          4          1  page
        2          2          1  land

    Commonest in page
    count   share  documents  word
        2  40.00%          1  an
        1  20.00%          1  exam
        1  20.00%          1  example
        1  20.00%          1  ple

    Commonest in land
    count   share  documents  word
        1  50.00%          1  farm
        1  50.00%          1  the

    Distinctive of page (minimum count 1, minimum documents 1)
    here  there  times as often  documents here  documents there  word
       2      0            1.60               1                0  an

    Distinctive of land (minimum count 1, minimum documents 1)
    here  there  times as often  documents here  documents there  word
       1      0            5.00               1                0  farm
       1      0            5.00               1                0  the

    """

  with_files(files, () => expect_report("page land -j -m 1 --divider ---", lists))
}

test "the halves of a broken word may be in any script, and in standard input" with scenarios {
  files = [("b", "théâtre\n")]
  lists = """
    Words read
    words  different  collection
        5          4  standard input
        1          1  b

    Commonest in standard input
    count   share  word
        2  40.00%  théâtre
        1  20.00%  editor's
        1  20.00%  office
        1  20.00%  москва

    Commonest in b
    count    share  word
        1  100.00%  théâtre

    Distinctive of standard input (minimum count 1)
    (none)

    Distinctive of b (minimum count 1)
    here  there  times as often  word
       1      2            2.50  théâtre

    """

  input = "thé-\nâtre the\u{301}-\na\u{302}tre Мос-\nква of-\nﬁce edi-\ntor’s\n"
  with_files(files, () => expect_report("- b -m 1 -j", lists, input))
}

test "a broken word counts for its document" with scenarios {
  files = [
    ("a/1", "The har-\npoon, the harpoon.\n"),
    ("a/2", "A har-\npoon.\n"),
    ("b", "The farm and the field.\n"),
  ]

  lists = """
    Words read
    words  different  documents  collection
        6          3          2  a
        5          4          1  b

    Commonest in a
    count   share  documents  word
        3  50.00%          2  harpoon
        2  33.33%          1  the
        1  16.67%          1  a

    Commonest in b
    count   share  documents  word
        2  40.00%          1  the
        1  20.00%          1  and
        1  20.00%          1  farm
        1  20.00%          1  field

    Distinctive of a (minimum count 2, minimum documents 2)
    here  there  times as often  documents here  documents there  word
       3      0            5.00               2                0  harpoon

    Distinctive of b (minimum count 2, minimum documents 2)
    (none)

    """

  with_files(files, () => expect_report("a b -m 2 -d 2 -j", lists))
}

test "nothing is joined from one file to the next, or across a divider" with scenarios {
  files = [
    ("book/1", "An exam-\n"),
    ("book/2", "ple of a ship"),
    ("book/3", "wreck\n"),
    ("archive", "An exam-\nEND\nple, an exam-\nple.\n"),
  ]

  lists = """
    Words read
    words  different  documents  collection
        7          7          3  book
        5          4          2  archive

    Commonest in book
    count   share  documents  word
        1  14.29%          1  a
        1  14.29%          1  an
        1  14.29%          1  exam
        1  14.29%          1  of
        1  14.29%          1  ple
        1  14.29%          1  ship
        1  14.29%          1  wreck

    Commonest in archive
    count   share  documents  word
        2  40.00%          2  an
        1  20.00%          1  exam
        1  20.00%          1  example
        1  20.00%          1  ple

    Distinctive of book (minimum count 1, minimum documents 1)
    here  there  times as often  documents here  documents there  word
       1      0            1.43               1                0  a
       1      0            1.43               1                0  of
       1      0            1.43               1                0  ship
       1      0            1.43               1                0  wreck

    Distinctive of archive (minimum count 1, minimum documents 1)
    here  there  times as often  documents here  documents there  word
       2      1            2.80               2                1  an
       1      0            2.80               1                0  example
       1      1            1.40               1                1  exam
       1      1            1.40               1                1  ple

    """

  with_files(files, () => expect_report("book archive -j --divider END -m 1", lists))
}
