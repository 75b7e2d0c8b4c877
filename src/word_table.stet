// What the tables for short and long words have in common.
//
// Beware of piling up. Words come out of a table in the order of their hashes. If they're added in
// that order to a smaller table that hashes them alike, they crowd into one part of it until it
// grows, and the time goes up with the square of their number. So code that moves many words from
// table to table needs one of these remedies:
//
// - If all of another table's words are coming, grow first. `make_room_for` does that when censuses
//   are merged, and `SplitTable.new` resizes before it merges.
// - If they're filling a new table whose size isn't known yet, give it another seed, as
//   `LongTable.retain` does. That makes their order mean nothing there.
// - If the table is in use already, and only adding them will show how many are new, shuffle them
//   first. spelling.stet does that with `WordList.shuffle`, since a run's hash may be much like its
//   word's.
//
// Each has a test that uses `in_linear_time`.
import ./shards { Sharding }

pub const initial_slots = 16
pub const max_slots = 1 << 56

// A word that's in a table has been used at least once.
pub type Count = Int where it >= 1

// A word's count, and the number of the slot that it's in.
pub data Found { count: Count, slot: Int }

pub trait WordTable {
  // The word is of the size that this kind of table takes.
  spec is_for(word: [u8]) -> Bool

  // The sum of the counts.
  spec total(self) -> Int

  // All the uses that any slot has for the word, whether or not a search would find them.
  spec uses_of(self, word: [u8]) -> Int
    claim result >= 0 and (Self.is_for(word) or result == 0)

  spec slot_of(self, word: [u8]) -> Int
    claim 0 <= result < max_slots

  entries(self) -> Size

  // The bytes that it takes, including its empty slots.
  memory(self) -> Int

  count_of(self, word: [u8]) -> Size
    claim if Self.is_for(word) { result == @uses_of(word) }

  // Finds the first word from slot `from` on whose count is at least `least`, and puts it in
  // `word`.
  next_word(self, from: Size, least: Count, edit word: List<u8>) -> Found?
    claim if result is some(found) {
      Self.is_for(word)
        and found.count == @uses_of(word)
        and found.count >= least
        and found.slot == @slot_of(word)
        and from <= found.slot < max_slots
    }
    claim every other: List<u8> {
      if @uses_of(other) >= least and @slot_of(other) >= from {
        result is some(found) and (other == word or found.slot < @slot_of(other))
      }
    }

  // Returns true if all of its words belong to this shard.
  is_for_shard(self, sharding: Sharding, shard: Int) -> Bool
    claim if result {
      every word: List<u8> { @uses_of(word) == 0 or sharding.shard_of(word) == shard }
    }

  // The number has to be a power of two, and more than `entries`.
  resize(edit self, slot_count: Size)
    claim @total() == (old self).total()
    claim every word: List<u8> { @uses_of(word) == (old self).uses_of(word) }

  // Frees empty slots. That makes searches longer, so it's for a table that's finished.
  shrink(edit self)
    claim @total() == (old self).total()
    claim every word: List<u8> { @uses_of(word) == (old self).uses_of(word) }

  // Grows to the size that it would have with the other's words too. Call this before adding them,
  // or they'll pile up.
  make_room_for(edit self, other: Self)
    claim @total() == (old self).total()
    claim every word: List<u8> { @uses_of(word) == (old self).uses_of(word) }

  merge(edit self, other: Self)
    claim @total() == (old self).total() + other.total()
    claim every word: List<u8> {
      @uses_of(word) == (old self).uses_of(word) + other.uses_of(word)
    }
}

// Returns how many slots a table with so many words has. At least half of them are empty, so a
// search soon reaches one.
pub fn slots_for(entries: Int) -> Size {
  var slot_count = initial_slots
  while slot_count < 2 * entries { slot_count *= 2 }
  slot_count
}

// A search wraps around from the last slot to the first.
pub inline fn next_slot<T>(slots: [T], at: Int) -> Int {
  require 0 <= at < slots.size

  if at + 1 == slots.size { 0 } else { at + 1 }
}

// A search from the slot `from` looks at `at` before it gets to `to`.
pub spec fn passes(from: Int, at: Int, to: Int) -> Bool {
  if from <= to { from <= at < to } else { at >= from or at < to }
}
