// The report's sections, and which words get on its lists.
import server/scenarios { CommandResult, run_command, write_file }
import ../main { with_files }
import ./helpers { expect_report, samples }

const sample_report = """
  Words read
  words  different  collection
     10          6  sea
      8          4  land

  Commonest in sea
  count   share  word
      4  40.00%  the
      2  20.00%  whale
      1  10.00%  and

  Commonest in land
  count   share  word
      3  37.50%  the
      2  25.00%  and
      2  25.00%  farm

  Distinctive of sea (minimum count 2)
  here  there  times as often  word
     2      0            3.20  whale
     4      3            1.07  the

  Distinctive of land (minimum count 2)
  here  there  times as often  word
     2      0            5.00  farm
     2      1            2.50  and

  Tables for sea
  entries  bytes  bytes per entry  word size
        5    256             51.2  1-8
        0    384                -  9-16
        1    512            512.0  17-24
        0    512                -  25+
        6  1,664            277.3  all

  Tables for land
  entries  bytes  bytes per entry  word size
        4    256             64.0  1-8
        0    384                -  9-16
        0    512                -  17-24
        0    512                -  25+
        4  1,664            416.0  all

  """

test "a whole report" with scenarios {
  with_files(samples, () => {
    expect run_command("sea land -n 3 -m 2") == CommandResult { stdout: sample_report }
  })
}

test "a collection may be empty" with scenarios {
  with_files(samples, () => {
    write_file("empty", "")
    ran = run_command("empty sea -m 1")
    expect ran.exit_code == 0
    expect ran.stdout.contains("Commonest in empty\n(none)\n")
    expect ran.stdout.contains("Distinctive of sea (minimum count 1)\n(none)\n")
  })
}

test "by default a list has 20 words, and a distinctive word needs 5 uses" with scenarios {
  farms = "the farm\n".repeat(10)
  files = [
    (
      "sea",
      "whale whale whale whale whale gull gull gull gull a b c d e f g h i j k l m n o p q r s t\n",
    ),
    ("land", farms[..]),
  ]

  lists = """
    Words read
    words  different  collection
       29         22  sea
       20          2  land

    Commonest in sea
    count   share  word
        5  17.24%  whale
        4  13.79%  gull
        1   3.45%  a
        1   3.45%  b
        1   3.45%  c
        1   3.45%  d
        1   3.45%  e
        1   3.45%  f
        1   3.45%  g
        1   3.45%  h
        1   3.45%  i
        1   3.45%  j
        1   3.45%  k
        1   3.45%  l
        1   3.45%  m
        1   3.45%  n
        1   3.45%  o
        1   3.45%  p
        1   3.45%  q
        1   3.45%  r

    Commonest in land
    count   share  word
       10  50.00%  farm
       10  50.00%  the

    Distinctive of sea (minimum count 5)
    here  there  times as often  word
       5      0            6.90  whale

    Distinctive of land (minimum count 5)
    here  there  times as often  word
      10      0           29.00  farm
      10      0           29.00  the

    """

  with_files(files, () => expect_report("sea land", lists))
}

test "a word isn't distinctive for missing from a collection that's too small" with scenarios {
  files = [
    ("long", "sea sea sea sea sea gull gull gull gull whale ship ship mast mast mast oar\n"),
    ("short", "sea farm\n"),
  ]

  lists = """
    Words read
    words  different  collection
       16          6  long
        2          2  short

    Commonest in long
    count   share  word
        5  31.25%  sea
        4  25.00%  gull
        3  18.75%  mast
        2  12.50%  ship
        1   6.25%  oar
        1   6.25%  whale

    Commonest in short
    count   share  word
        1  50.00%  farm
        1  50.00%  sea

    Distinctive of long (minimum count 1)
    (none)

    Distinctive of short (minimum count 1)
    here  there  times as often  word
       1      0           16.00  farm
       1      5            1.60  sea

    """

  with_files(files, () => expect_report("long short -m 1", lists))
}

test "nothing is distinctive if a collection is empty" with scenarios {
  files = [("empty", ""), ("land", "the farm\n")]
  lists = """
    Words read
    words  different  collection
        0          0  empty
        2          2  land

    Commonest in empty
    (none)

    Commonest in land
    count   share  word
        1  50.00%  farm
        1  50.00%  the

    Distinctive of empty (minimum count 1)
    (none)

    Distinctive of land (minimum count 1)
    (none)

    """

  with_files(files, () => expect_report("empty land -m 1", lists))
}

test "a word is in the table for its bytes, apart from longer ones that begin with it"
    with scenarios {
  a = "abcdefgh abcdefghi abcdefghi abcdefghijklmnop abcdefghijklmnopq abcdefghijklmnopq "
    + "abcdefghijklmnopqrstuvwx abcdefghijklmnopqrstuvwxy abcdefghijklmnopqrstuvwxy éééé "
    + "ééééa\n"
  b = "abcdefgh abcdefgh abcdefghi abcdefghijklmnop abcdefghijklmnop abcdefghijklmnopq "
    + "abcdefghijklmnopqrstuvwx abcdefghijklmnopqrstuvwx abcdefghijklmnopqrstuvwxy\n"
  files = [("a", a[..]), ("b", b[..])]

  report = """
    Words read
    words  different  collection
       11          8  a
        9          6  b

    Commonest in a
    count   share  word
        2  18.18%  abcdefghi
        2  18.18%  abcdefghijklmnopq
        2  18.18%  abcdefghijklmnopqrstuvwxy
        1   9.09%  abcdefgh
        1   9.09%  abcdefghijklmnop
        1   9.09%  abcdefghijklmnopqrstuvwx
        1   9.09%  éééé
        1   9.09%  ééééa

    Commonest in b
    count   share  word
        2  22.22%  abcdefgh
        2  22.22%  abcdefghijklmnop
        2  22.22%  abcdefghijklmnopqrstuvwx
        1  11.11%  abcdefghi
        1  11.11%  abcdefghijklmnopq
        1  11.11%  abcdefghijklmnopqrstuvwxy

    Distinctive of a (minimum count 2)
    here  there  times as often  word
       2      1            1.64  abcdefghi
       2      1            1.64  abcdefghijklmnopq
       2      1            1.64  abcdefghijklmnopqrstuvwxy

    Distinctive of b (minimum count 2)
    here  there  times as often  word
       2      1            2.44  abcdefgh
       2      1            2.44  abcdefghijklmnop
       2      1            2.44  abcdefghijklmnopqrstuvwx

    Tables for a
    entries  bytes  bytes per entry  word size
          2    256            128.0  1-8
          3    384            128.0  9-16
          2    512            256.0  17-24
          1    537            537.0  25+
          8  1,689            211.1  all

    Tables for b
    entries  bytes  bytes per entry  word size
          1    256            256.0  1-8
          2    384            192.0  9-16
          2    512            256.0  17-24
          1    537            537.0  25+
          6  1,689            281.5  all

    """

  with_files(files, () => {
    expect run_command("a b -m 2") == CommandResult { stdout: report }
  })
}
