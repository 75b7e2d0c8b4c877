fn best(limit: Limit, offers: [(Str, Size, Int)]) -> Text {
  var list = Shortlist.new(limit)
  for (word, count, divisor) in offers { list.offer(word, Score { count, divisor }) }
  list.finish().map(entry => entry.word).join(" ")
}

test "equal fractions tie, and ties are alphabetical" {
  expect best(9, [("c", 2, 1), ("b", 6, 3), ("z", 7, 3), ("a", 4, 2)]) == "z a b c"
}

test "an accent only decides between words that are otherwise the same" {
  offers = ["zebra", "école", "ecoles", "ecole", "dog"].map(word => (word, Size(1), 1))
  expect best(9, offers) == "dog ecole école ecoles zebra"
}

test "scores that a float couldn't tell apart don't tie" {
  expect best(1, [("a", 1 << 55, 1 << 56), ("b", (1 << 55) + 1, 1 << 56)]) == "b"
}

type Small = Int where 1 <= it <= 4

test "it keeps what a full sort would" (offers: List<(u8, Small, Small)>, limit: Small) {
  named = offers.map(((name, count, divisor)) => ("w{name}", count, divisor))
  var list = Shortlist.new(limit)
  for (word, count, divisor) in named { list.offer(word, Score { count, divisor }) }

  // Every divisor goes into 12.
  sorted = named.sorted_by(((word, count, divisor)) => (-12 * count / divisor, word[..]))
  expect list.finish().map(entry => entry.word) == sorted.first_items(limit).map(offer => offer.0)
}
