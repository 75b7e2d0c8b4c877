// One of a finished collection's four tables. It's in one part for each shard, or else in one part.
import ./shards { Sharding, shard_count }
import ./word_table { Count, Found, WordTable, max_slots, slots_for }

pub type SplitTable<T: WordTable + Owned> { sharding: Sharding, parts: List<T> }
  where parts.size == 1 or parts.size == shard_count
  // Each word is only in the part where it's looked up.
  claim @parts.size == 1 or every shard, part in @parts { is_shard(part, @sharding, shard) }

spec fn is_shard<T: WordTable>(part: T, sharding: Sharding, shard: Int) -> Bool {
  every word: List<u8> { part.uses_of(word) == 0 or sharding.shard_of(word) == shard }
}

pub spec fn SplitTable.total(self) -> Int { @parts.sum(part => part.total()) }

// All the uses that any part has for the word.
pub spec fn SplitTable.uses_of(self, word: [u8]) -> Int {
  claim result >= 0 and (T.is_for(word) or result == 0)

  @parts.sum(part => part.uses_of(word))
}

// This numbers the slots of all the parts in a row.
pub spec fn SplitTable.slot_of(self, word: [u8]) -> Int {
  claim 0 <= result < max_split_slots

  @part_of(word) * max_slots + @parts[@part_of(word)].slot_of(word)
}

pub const max_split_slots = shard_count * max_slots

spec fn SplitTable.part_of(self, word: [u8]) -> Int {
  if @parts.size == 1 { 0 } else { @sharding.shard_of(word) }
}

// Gives the parts as many slots in all as one table with their words would have, so that a table's
// size doesn't depend on how the words happened to be split. Most large parts are right already.
pub fn SplitTable.new<T: WordTable + Owned>(
  sharding: Sharding,
  take given: List<T>,
) -> SplitTable<T> {
  require given.size == shard_count
  claim result.total() == given.sum(part => part.total())
  claim every word: List<u8> {
    result.uses_of(word) == given.sum(part => part.uses_of(word))
  }

  var parts = take given
  spec before = parts
  slot_count = slots_for(parts.sum(part => Int(part.entries())))
  share = slot_count / shard_count
  if share >= slots_for(0) and parts.all(part => 4 * part.entries() <= 3 * share) {
    parts.parallel_each((at, edit part) => {
      invariant parts.size == shard_count and have_same_uses(parts, before)

      part.resize(share)
      if not part.is_for_shard(sharding, at) { panic("each word is counted in its own shard") }
    })
  } else {
    others = parts.split_off(1)
    parts[0].resize(slot_count)
    for at, other in others {
      invariant parts.size == 1 and parts[0].total() == before[..at + 1].sum(part => part.total())

      parts[0].merge(other)
    }
  }

  SplitTable { sharding, parts }
}

pub fn SplitTable.shrink(edit self) {
  claim @total() == (old self).total()
  claim every word: List<u8> { @uses_of(word) == (old self).uses_of(word) }

  @parts.parallel_each((_, edit part) => part.shrink())
}

spec fn have_same_uses<T: WordTable>(a: [T], b: [T]) -> Bool {
  a.size == b.size and every i in 0..a.size {
    a[i].total() == b[i].total()
      and every word: List<u8> { a[i].uses_of(word) == b[i].uses_of(word) }
  }
}

pub fn SplitTable.count_of(self, word: [u8]) -> Size {
  claim if T.is_for(word) { result == @uses_of(word) }

  @parts[if @parts.size == 1 { 0 } else { @sharding.of_word(word) }].count_of(word)
}

// This is like `WordTable.next_word`.
pub fn SplitTable.next_word(self, from: Int, least: Count, edit word: List<u8>) -> Found? {
  require from >= 0
  claim if result is some(found) {
    T.is_for(word)
      and found.count == @uses_of(word)
      and found.count >= least
      and found.slot == @slot_of(word)
      and from <= found.slot < max_split_slots
  }

  claim every other: List<u8> {
    if @uses_of(other) >= least and @slot_of(other) >= from {
      result is some(found) and (other == word or found.slot < @slot_of(other))
    }
  }

  proof one_part_has_all_uses(self)
  for number in from / max_slots..@parts.size {
    invariant every other: List<u8> {
      if @uses_of(other) >= least and @slot_of(other) >= from { @part_of(other) >= number }
    }

    start = number * max_slots
    found = @parts[number].next_word(max(from - start, 0), least, edit word) else continue
    return Found { ..found, slot: start + found.slot }
  }

  none
}

pub fn SplitTable.entries(self) -> Size { @parts.sum(part => Int(part.entries())) }
pub fn SplitTable.memory(self) -> Int { @parts.sum(part => part.memory()) }
pub fn SplitTable.is_split(self) -> Bool { @parts.size > 1 }

proof fn one_part_has_all_uses<T: WordTable + Owned>(table: SplitTable<T>) {
  claim every word: List<u8> {
    table.uses_of(word) == table.parts[table.part_of(word)].uses_of(word)
  }
}
