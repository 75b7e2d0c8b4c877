// Counts words that are too long for a key. Each is stored once, end to end with the others, and
// its slot says where.
part proofs/long_table

import ./keys
import ./shards { Sharding }
import ./word_list { WordList }
import ./word_table { Count, Found, WordTable, initial_slots, next_slot, passes, slots_for }

const slot_bytes = 32

// Any shorter word fits in a key.
pub const min_word_bytes = 25

// A slot is empty if its count is 0. The hash saves reading words that only share a neighborhood.
data Slot { hash: u64, start: Size, end: Size, count: Size }

const empty_slot = Slot { hash: 0, start: 0, end: 0, count: 0 }

// The number of slots is a power of two. As words are added, at least half of them are kept empty.
pub type LongTable { slots: List<Slot>, spellings: List<u8>, seed: u64, pub readonly size: Size }
  where slots.size > 0
  claim has_distinct_words(@slots, @spellings, @seed) and has_no_gaps(@slots)
  claim @size == @slots.count(slot => slot.count > 0)

pub LongTable is WordTable {
  spec fn is_for(word: [u8]) -> Bool { word.size >= min_word_bytes }
  spec fn total(self) -> Int { total_in(@slots) }

  spec fn uses_of(self, word: [u8]) -> Int { uses_in(@slots, @spellings, word) }

  spec fn slot_of(self, word: [u8]) -> Int { max(slot_with(@slots, @spellings, word), 0) }

  fn entries(self) -> Size { @size }
  fn memory(self) -> Int { @slots.size * slot_bytes + @spellings.size }

  fn count_of(self, word: [u8]) -> Size {
    @slots[@find_slot(word, keys.hash_bytes(word, @seed))].count
  }

  fn next_word(self, from: Size, least: Count, edit word: List<u8>) -> Found? {
    proof slots_have_the_uses(@slots, @spellings, @seed)
    for at in from..@slots.size {
      slot = @slots[at]
      if slot.count < least { continue }
      word.clear()
      word.extend(@word_in(slot))
      return Found { count: slot.count, slot: at }
    }

    none
  }

  fn is_for_shard(self, sharding: Sharding, shard: Int) -> Bool {
    @slots.all(slot => slot.count == 0 or sharding.of_word(@word_in(slot)) == shard)
  }

  fn resize(edit self, slot_count: Size) {
    if slot_count != @slots.size { @rebuild(slot_count) }
  }

  // The number of slots has to stay a power of two.
  fn shrink(edit self) {}

  fn make_room_for(edit self, other: LongTable) {
    missing = other.slots.count(slot => slot.count > 0 and @count_of(other.word_in(slot)) == 0)
    @resize(slots_for(@size + missing))
  }

  fn merge(edit self, other: LongTable) {
    for at, slot in other.slots {
      invariant every word: List<u8> {
        @uses_of(word)
          == (old self).uses_of(word) + uses_in(other.slots[..at], other.spellings, word)
      }

      if slot.count > 0 { @add(other.word_in(slot), slot.count) }
    }
  }
}

spec fn total_in(slots: [Slot]) -> Int { slots.sum(slot => slot.count) }

spec fn uses_in(slots: [Slot], spellings: [u8], word: [u8]) -> Int {
  slots.sum(slot => if spelled(slot, spellings) == word { Int(slot.count) } else { 0 })
}

spec fn spelled(slot: Slot, spellings: [u8]) -> [u8] {
  if slot.start <= slot.end <= spellings.size { spellings[slot.start..slot.end] } else { [] }
}

pub fn LongTable.new(seed: u64) -> LongTable {
  claim result.total() == 0
  claim every word: List<u8> { result.uses_of(word) == 0 }

  LongTable { slots: List.filled(initial_slots, empty_slot), spellings: [], seed, size: 0 }
}

pub fn LongTable.add(edit self, word: [u8], count: Size) {
  require count > 0, word.size >= min_word_bytes
  claim @total() == (old self).total() + count
  claim every other: List<u8> {
    @uses_of(other) == (old self).uses_of(other) + if other == word { count } else { 0 }
  }

  hash = keys.hash_bytes(word, @seed)
  at = @find_slot(word, hash)
  if @slots[at].count > 0 {
    @slots[at].count += count
    return
  }

  start = @spellings.size
  @spellings.extend(word)
  proof more_spellings_change_nothing(@slots, (old self).spellings, word, @seed)
  @slots[at] = Slot { hash, start, end: @spellings.size, count }
  @size += 1
  if 2 * @size > @slots.size { @rebuild(2 * @slots.size) }
}

// Moves each word for which `keep` returns false to `taken`, and returns the sum of their counts.
pub inline fn LongTable.retain(edit self, keep: fn([u8]) -> Bool, edit taken: WordList) -> Size {
  claim @total() == (old self).total() - result
    and taken.held(none) == (old taken).held(none) + result
  claim every word: List<u8> {
    @uses_of(word) + taken.held(word) == (old self).uses_of(word) + (old taken).held(word)
  }

  // With the same seed, the words would pile up in the new table (see word_table.stet).
  var kept = LongTable.new(@seed +% 1), removed: Size = 0
  for at, slot in @slots {
    invariant kept.total() + removed == total_in(@slots[..at])
    invariant taken.held(none) == (old taken).held(none) + removed
    invariant every word: List<u8> {
      kept.uses_of(word) + taken.held(word)
        == uses_in(@slots[..at], @spellings, word) + (old taken).held(word)
    }

    if slot.count == 0 { continue }
    word = @word_in(slot)
    if keep(word) {
      kept.add(word, slot.count)
    } else {
      taken.push(word, slot.count)
      removed += slot.count
    }
  }

  self = kept
  removed
}

fn LongTable.word_in(self, slot: Slot) -> [u8] { @spellings[slot.start..slot.end] }

// Returns the slot that holds the word, or else the empty one where it belongs.
fn LongTable.find_slot(self, word: [u8], hash: u64) -> Int {
  proved require hash == hash_of(word, @seed)
  claim 0 <= result < @slots.size and @slots[result].count == @uses_of(word)
  claim if @slots[result].count > 0 {
    spelled(@slots[result], @spellings) == word
  } else {
    is_reached(@slots, hash, result) and is_absent(@slots, @spellings, word)
  }

  var at = home_slot(@slots.size, hash)
  while @slots[at].count > 0 and not (@slots[at].hash == hash and @word_in(@slots[at]) == word) {
    invariant 0 <= at < @slots.size and every j in 0..@slots.size {
      if passes(home(@slots.size, hash), j, at) {
        @slots[j].count > 0 and spelled(@slots[j], @spellings) != word
      }
    }

    at = next_slot(@slots, at)
  }

  at
}

fn LongTable.rebuild(edit self, slot_count: Size) {
  require slot_count > @size
  claim @total() == (old self).total()
  claim every word: List<u8> { @uses_of(word) == (old self).uses_of(word) }

  var rebuilt = List.filled(slot_count, empty_slot)
  for at, slot in @slots {
    invariant rebuilt.size == slot_count and total_in(rebuilt) == total_in(@slots[..at])

    invariant rebuilt.count(each => each.count > 0) == @slots[..at].count(each => each.count > 0)
    invariant every i in at..@slots.size {
      @slots[i].count == 0 or is_absent(rebuilt, @spellings, spelled(@slots[i], @spellings))
    }

    if slot.count > 0 { rebuilt[first_empty_slot(rebuilt, slot.hash)] = slot }
  }

  @slots = rebuilt
}

fn first_empty_slot(slots: [Slot], hash: u64) -> Int {
  require slots.size > 0
  claim 0 <= result < slots.size and slots[result].count == 0 and is_reached(slots, hash, result)

  var at = home_slot(slots.size, hash)
  while slots[at].count > 0 { at = next_slot(slots, at) }

  at
}

inline fn home_slot(slot_count: Size, hash: u64) -> Int {
  require slot_count > 0
  claim result == home(slot_count, hash)

  Int(hash & u64(slot_count - 1))
}
