// Finds a word's place in a census's list of users. It's a tally that has the place where a count
// would be, so that it can use the same four tables. No other module needs to know that.
import ./inline_table { InlineTable }
import ./keys { Key }
import ./long_table { LongTable }
import ./tally { Tally, can_be_counted }
import ./word_table { WordTable }

// Places start at 1, and 0 means that a word has none.
pub type Place = Size

pub type Places { tally: Tally }

pub spec fn Places.of(self, word: [u8]) -> Int { @tally.uses_of(word) }

// The seed decides where words go in the tables, and nothing else.
pub fn Places.new(seed: u64) -> Places {
  claim every word: List<u8> { result.of(word) == 0 }

  Places { tally: Tally.new(seed) }
}

pub inline fn Places.find(self, word: [u8]) -> Place {
  claim if can_be_counted(word) { result == @of(word) }

  @tally.count_of(word)
}

// This is for a word of up to 16 bytes.
pub inline fn Places.find_halves(self, key: Key<2>, word: ProofOnly<List<u8>>) -> Place {
  proved require keys.holds(key, word), word.size > 0, not word.has(0)
  claim result == @of(word)

  @tally.count_of_halves(key, word)
}

// Starts fetching what `find_halves` will need.
pub inline fn Places.prefetch(self, key: Key<2>) { @tally.prefetch(key) }

pub fn Places.insert(edit self, word: [u8], place: Place) {
  require place > 0
  proved require @of(word) == 0
  claim every other: List<u8> {
    @of(other) == if other == word { place } else { (old self).of(other) }
  }

  @tally.add(word, place)
}

// This is like `WordTable.make_room_for`.
pub fn Places.make_room_for(edit self, other: Places) {
  claim every word: List<u8> { @of(word) == (old self).of(word) }

  @tally.make_room_for(other.tally)
}

// Each word is in one of these, which can be gone through in the order of their slots.
pub fn Places.into_tables(
  take self,
) -> (
  PlaceTable<InlineTable<1>>,
  PlaceTable<InlineTable<2>>,
  PlaceTable<InlineTable<3>>,
  PlaceTable<LongTable>,
) {
  claim every word: List<u8> {
    @of(word) == result.0.of(word) + result.1.of(word) + result.2.of(word) + result.3.of(word)
  }

  (a, b, c, d) = (take @tally).into_tables()
  (PlaceTable(a), PlaceTable(b), PlaceTable(c), PlaceTable(d))
}

// The places of the words of one size.
pub type PlaceTable<T: WordTable + Owned> { words: T }

// A word's place, and the number of the slot that says so.
pub data Placed { place: Place, slot: Int }

pub spec fn PlaceTable.of(self, word: [u8]) -> Int { @words.uses_of(word) }
pub spec fn PlaceTable.slot_of(self, word: [u8]) -> Int { @words.slot_of(word) }

fn PlaceTable.new<T: WordTable + Owned>(take words: T) -> PlaceTable<T> { PlaceTable { words } }

// Finds the first word from slot `from` on, and puts it in `word`.
pub inline fn PlaceTable.next_word(self, from: Size, edit word: List<u8>) -> Placed? {
  found = try @words.next_word(from, 1, edit word)
  Placed { place: found.count, slot: found.slot }
}
