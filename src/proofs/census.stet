// Why a census gives each word its own users, and adds a document to them just once.
part of census

// Only words have places, and no two have the same one.
spec fn are_numbered(places: Places, size: Int) -> Bool {
  (every word: List<u8> {
    places.of(word) == 0 or (0 < places.of(word) < size and spells(word, word))
  })
    and every a: List<u8>, b: List<u8> {
      if places.of(a) == places.of(b) > 0 { a == b }
    }
}

spec fn are_respelled(respelled: Places, places: Places) -> Bool {
  every run: List<u8> {
    respelled.of(run) == 0
      or (words_in(run).size == 1 and respelled.of(run) == places.of(words_in(run)[0]))
  }
}

// It's in the same document, and no word has moved.
spec fn Census.follows(self, before: Census) -> Bool {
  @document == before.document and @batch_places == before.batch_places and every word: List<u8> {
    before.places.of(word) == 0 or @places.of(word) == before.places.of(word)
  }
}

// The word's users have been merged with those at `place` in `others`, unless that's 0.
spec fn Census.has_merged(self, before: Census, word: [u8], place: Int, others: [Users]) -> Bool {
  if place == 0 { return @users_of(word) == before.users_of(word) }
  others.get(place) is some(other) and @users_of(word).is_merged(before.users_of(word), other)
}

// The word's place, if the table has it in a slot in from..to.
spec fn place_between<T: WordTable + Owned>(
  table: PlaceTable<T>,
  word: [u8],
  from: Int,
  to: Int,
) -> Int {
  if from <= table.slot_of(word) < to { table.of(word) } else { 0 }
}

// Each pair has its word's places, and is the only one for that word.
spec fn are_paired(pairs: [Pair], places: Places) -> Bool {
  every at, pair in pairs {
    pair.ours == places.of(pair.word) > 0
      and pair.theirs > 0
      and their_place(pairs[..at], pair.word) == 0
  }
}

spec fn their_place(pairs: [Pair], word: [u8]) -> Int {
  pairs.sum(pair => if pair.word == word { Int(pair.theirs) } else { 0 })
}

// A second use in the same document adds nothing.
proof fn seen_in_turn(
  first: Census,
  second: Census,
  third: Census,
  earlier: fn(Choice) -> Int,
  run: [u8],
) {
  require second.document == first.document
  require every choice: Choice {
    earlier(choice) >= 0 and second.has_seen(first, choice, earlier(choice))
  }

  require every choice: Choice { third.has_seen(second, choice, uses_in(run, choice)) }
  claim every choice: Choice {
    third.has_seen(first, choice, earlier(choice) + uses_in(run, choice))
  }
}
