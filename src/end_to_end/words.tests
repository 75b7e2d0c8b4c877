// Which spellings count as the same word.
import server/scenarios
import ../main { with_files }
import ./helpers { Piece, compare }

test "a word that's set with a ligature isn't distinctive for it" with scenarios {
  with_files([], () => {
    typed = "The first official offer: fly, Office, baffle, last, most.\n"
    ran = compare("The ﬁrst ofﬁcial oﬀer: ﬂy, Oﬃce, baﬄe, laﬅ, moﬆ.\n", typed, "-m 1")
    expect ran.stdout.contains("Distinctive of a (minimum count 1)\n(none)\n")
    expect ran.stdout.contains("Distinctive of b (minimum count 1)\n(none)\n")
    expect ran == compare(typed, typed, "-m 1")
  })
}

test "a ligature is printed and ordered as its letters, and the last takes an accent"
    with scenarios {
  with_files([], () => {
    ran = compare(
      "fig ﬁg FIG fog ﬁn fen ﬁ\u{301}sica física\n",
      "fog fog fog fen fen fen fig zoo\n",
      "-m 2",
    )

    expect ran.exit_code == 0 and ran.stdout.contains("""
      Commonest in a
      count   share  word
          3  37.50%  fig
          2  25.00%  física
          1  12.50%  fen
          1  12.50%  fin
          1  12.50%  fog

      """)
    expect ran.stdout.contains("""
      Distinctive of a (minimum count 2)
      here  there  times as often  word
         2      0            4.00  física
         3      1            3.00  fig

      """)
  })
}

test "setting a text with ligatures changes nothing in its report" (pieces: List<Piece>)
    with scenarios {
  (typed, set) =
    (pieces.map(piece => piece.typed).join(""), pieces.map(piece => piece.set).join(""))
  with_files([], () => {
    expect compare("{set} {typed}", set, "-m 1") == compare("{typed} {typed}", typed, "-m 1")
  })
}

test "no other spellings are joined" with scenarios {
  with_files([], () => {
    ran = compare("Maße don\u{2bc}t œuvre ĳs\n", "Masse don't oeuvre ijs\n", "-m 1")
    expect ran.exit_code == 0 and ran.stdout.contains("""
      Distinctive of a (minimum count 1)
      here  there  times as often  word
         1      0            2.00  don\u{2bc}t
         1      0            2.00  maße
         1      0            2.00  ĳs
         1      0            2.00  œuvre

      """)
  })
}

test "a chain of words and apostrophes has the report that it would with spaces" with scenarios {
  with_files([], () => {
    spaced = "whale sea don't ship don't ".repeat(3)
    ran = compare("''whale''sea’’don't'’ship'''don’t''".repeat(3), spaced, "-m 1")
    expect ran.exit_code == 0 and ran.stdout.contains("   15          4  a\n")
    expect ran == compare(spaced, spaced, "-m 1")
  })
}
