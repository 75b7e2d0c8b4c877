// Which spellings count as the same word.
import server/scenarios
import ../main { with_files }
import ./helpers { Piece, compare, expect_report }

test "a word that's set with a ligature isn't distinctive for it" with scenarios {
  with_files([], () => {
    typed = "The first official offer: fly, Office, baffle, last, most.\n"
    ran = compare("The ﬁrst ofﬁcial oﬀer: ﬂy, Oﬃce, baﬄe, laﬅ, moﬆ.\n", typed, "-m 1")
    expect ran.stdout.contains("Distinctive of a (minimum count 1)\n(none)\n")
    expect ran.stdout.contains("Distinctive of b (minimum count 1)\n(none)\n")
    expect ran == compare(typed, typed, "-m 1")
  })
}

test "a ligature is printed and ordered as its letters, and the last takes an accent"
    with scenarios {
  with_files([], () => {
    ran = compare(
      "fig ﬁg FIG fog ﬁn fen ﬁ\u{301}sica física\n",
      "fog fog fog fen fen fen fig zoo\n",
      "-m 2",
    )

    expect ran.exit_code == 0 and ran.stdout.contains("""
      Commonest in a
      count   share  word
          3  37.50%  fig
          2  25.00%  física
          1  12.50%  fen
          1  12.50%  fin
          1  12.50%  fog

      """)
    expect ran.stdout.contains("""
      Distinctive of a (minimum count 2)
      here  there  times as often  word
         2      0            4.00  física
         3      1            3.00  fig

      """)
  })
}

test "setting a text with ligatures changes nothing in its report" (pieces: List<Piece>)
    with scenarios {
  (typed, set) =
    (pieces.map(piece => piece.typed).join(""), pieces.map(piece => piece.set).join(""))
  with_files([], () => {
    expect compare("{set} {typed}", set, "-m 1") == compare("{typed} {typed}", typed, "-m 1")
  })
}

test "no other spellings are joined" with scenarios {
  with_files([], () => {
    ran = compare("Maße don\u{2bc}t œuvre ĳs\n", "Masse don't oeuvre ijs\n", "-m 1")
    expect ran.exit_code == 0 and ran.stdout.contains("""
      Distinctive of a (minimum count 1)
      here  there  times as often  word
         1      0            2.00  don\u{2bc}t
         1      0            2.00  maße
         1      0            2.00  ĳs
         1      0            2.00  œuvre

      """)
  })
}

test "a chain of words and apostrophes has the report that it would with spaces" with scenarios {
  with_files([], () => {
    spaced = "whale sea don't ship don't ".repeat(3)
    ran = compare("''whale''sea’’don't'’ship'''don’t''".repeat(3), spaced, "-m 1")
    expect ran.exit_code == 0 and ran.stdout.contains("   15          4  a\n")
    expect ran == compare(spaced, spaced, "-m 1")
  })
}

test "order sets accents aside, a soft hyphen is dropped, and a zero-width space ends a word"
    with scenarios {
  files = [
    ("a", "øre zebra École ecoles ecole 1984\n"),
    ("b", "hy\u{ad}phen hyphen sea\u{200b}gull 你好世界，再见\n"),
  ]

  lists = """
    Words read
    words  different  collection
        6          6  a
        6          5  b

    Commonest in a
    count   share  word
        1  16.67%  1984
        1  16.67%  ecole
        1  16.67%  école
        1  16.67%  ecoles
        1  16.67%  zebra
        1  16.67%  øre

    Commonest in b
    count   share  word
        2  33.33%  hyphen
        1  16.67%  gull
        1  16.67%  sea
        1  16.67%  你好世界
        1  16.67%  再见

    Distinctive of a (minimum count 1)
    here  there  times as often  word
       1      0            2.00  1984
       1      0            2.00  ecole
       1      0            2.00  école
       1      0            2.00  ecoles
       1      0            2.00  zebra
       1      0            2.00  øre

    Distinctive of b (minimum count 1)
    here  there  times as often  word
       2      0            4.00  hyphen
       1      0            2.00  gull
       1      0            2.00  sea
       1      0            2.00  你好世界
       1      0            2.00  再见

    """

  with_files(files, () => expect_report("a b -m 1", lists))
}
