import ./census { Census, Documents }
import ./helpers { vocabulary_of }

fn listed(entries: [Entry]) -> Text { entries.map(entry => entry.word).join(" ") }

test "the commonest words come from all four tables, and ties are alphabetical across them" {
  (a, b, c) = ("a".repeat(25), "b".repeat(17), "c".repeat(9))
  words = vocabulary_of([("d", 2), (c, 2), (b, 2), (a, 2), ("rare", 1), ("the", 9)])
  expect listed(commonest(words, 5)) == "the {a} {b} {c} d"
}

test "a word needs the minimum count in its own collection" {
  here = vocabulary_of([("four", 4), ("five", 5), ("the", 10)])
  there = vocabulary_of([("four", 1), ("the", 100)])
  expect listed(distinctive(here, there, 5, 9)) == "five"
  expect listed(distinctive(here, there, 4, 9)) == "five four"
}

test "it goes by rates, so the larger count may be the rarer use" {
  small = vocabulary_of([("sea", 5), ("even", 5), ("the", 10)])
  large = vocabulary_of([("sea", 20), ("even", 50), ("the", 130)])
  expect listed(distinctive(small, large, 1, 9)) == "sea"
  expect listed(distinctive(large, small, 1, 9)) == "the"
  expect times_as_often(Uses { count: 5, total: 20 }, Uses { count: 20, total: 200 }) == 2.5
}

test "a missing word counts as half a use" {
  here = vocabulary_of([("b", 5), ("a", 10), ("c", 10), ("d", 11)])
  there = vocabulary_of([("a", 1), ("c", 1), ("d", 1), ("the", 33)])
  expect listed(distinctive(here, there, 1, 9)) == "d a b c"
}

test "a word isn't distinctive for missing from a text too short to expect it in" {
  here = vocabulary_of([("rare", 5), ("the", 995)])
  expect listed(distinctive(here, vocabulary_of([("the", 10)]), 1, 9)) == ""
  expect listed(distinctive(here, vocabulary_of([]), 1, 9)) == ""
  expect listed(distinctive(vocabulary_of([]), here, 1, 9)) == ""
}

type Few = Int where 0 <= it <= 9
type Small = Int where 1 <= it <= 3

test "a short list is the start of the full one" (counts: List<(Few, Few)>, limit: Small) {
  names = List.filled_by(counts.size, i => "w{i}")
  var here = List<(Str, Size)>(), there = List<(Str, Size)>()
  for i, (a, b) in counts {
    if a > 0 { here.push((names[i], a)) }
    if b > 0 { there.push((names[i], b)) }
  }

  (first, second, all) = (vocabulary_of(here), vocabulary_of(there), counts.size + 1)
  expect commonest(first, limit) == commonest(first, all).first_items(limit)
  expect distinctive(first, second, 1, limit)
    == distinctive(first, second, 1, all).first_items(limit)
}

test "a word that's in too few documents gives its place to the next best" {
  var here = vocabulary_of([("ahab", 9), ("whale", 5), ("ship", 3), ("gull", 2)])
  there = vocabulary_of([("farm", 99)])
  expect listed(distinctive(here, there, 3, 2, min_documents: 1)) == "ahab whale"
  expect listed(distinctive(here, there, 3, 2, min_documents: 2)) == ""

  var documents = Census.new(1)
  with Documents = edit documents {
    for document in ["ahab whale ship gull", "whale ship gull", "ship gull"] {
      Documents.start(none)
      for word in document.words() { Documents.add_run(word) }
    }
  }

  here.census = documents
  expect listed(distinctive(here, there, 3, 2, min_documents: 2)) == "whale ship"
  expect listed(distinctive(here, there, 3, 2, min_documents: 3)) == "ship"
  expect listed(distinctive(here, there, 3, 2, min_documents: 4)) == ""
}
