// Counts words that are too long for a key. Each is stored once, end to end with the others, and
// its slot says where.
import ./keys
import ./word_table { Count, WordTable, initial_slots }

const slot_bytes = 32

// A slot is empty if its count is 0. The hash saves reading words that only share a neighborhood.
data Slot { hash: u64, start: Size, end: Size, count: Size }

const empty_slot = Slot { hash: 0, start: 0, end: 0, count: 0 }

// The number of slots is a power of two. As words are added, at least half of them are kept empty.
pub type LongTable { slots: List<Slot>, spellings: List<u8>, seed: u64, pub readonly size: Size }
  where slots.size > 0

pub LongTable is WordTable {
  fn entries(self) -> Size { @size }
  fn memory(self) -> Int { @bytes() }

  fn resize(edit self, slot_count: Size) {
    if slot_count != @slots.size { @rebuild(slot_count) }
  }

  fn add_all(edit self, other: LongTable) { @merge(other) }
}

// The sum of the counts.
pub spec fn LongTable.total(self) -> Int { total_in(@slots) }

spec fn total_in(slots: [Slot]) -> Int { slots.sum(slot => slot.count) }

pub fn LongTable.new(seed: u64) -> LongTable {
  claim result.total() == 0

  LongTable { slots: List.filled(initial_slots, empty_slot), spellings: [], seed, size: 0 }
}

pub fn LongTable.add(edit self, word: [u8], count: Size) {
  require count > 0
  claim @total() == (old self).total() + count

  hash = keys.hash_bytes(word, @seed)
  at = @find_slot(word, hash)
  if @slots[at].count > 0 {
    @slots[at].count += count
    return
  }

  start = @spellings.size
  @spellings.extend(word)
  @slots[at] = Slot { hash, start, end: @spellings.size, count }
  @size += 1
  if 2 * @size > @slots.size { @rebuild(2 * @slots.size) }
}

pub fn LongTable.merge(edit self, other: LongTable) {
  claim @total() == (old self).total() + other.total()

  for slot in other.slots {
    if slot.count > 0 { @add(other.word_in(slot), slot.count) }
  }
}

// Removes each word for which `keep` returns false, and returns the sum of their counts.
pub inline fn LongTable.retain(edit self, keep: fn([u8], Size) -> Bool) -> Size {
  claim @total() == (old self).total() - result

  // With the same seed, the words would pile up in the new table as it grows.
  var kept = LongTable.new(@seed +% 1), removed: Size = 0
  for at, slot in @slots {
    invariant kept.total() + removed == total_in(@slots[..at])

    if slot.count == 0 { continue }
    word = @word_in(slot)
    if keep(word, slot.count) { kept.add(word, slot.count) } else { removed += slot.count }
  }

  self = kept
  removed
}

pub fn LongTable.count_of(self, word: [u8]) -> Size {
  @slots[@find_slot(word, keys.hash_bytes(word, @seed))].count
}

// This is like `InlineTable.each`.
pub inline fn LongTable.each(self, edit least: Count, visit: fn([u8], Size, edit Count)) {
  for slot in @slots {
    if slot.count >= least { visit(@word_in(slot), slot.count, edit least) }
  }
}

// Returns the memory that the slots and the words take.
pub fn LongTable.bytes(self) -> Int { @slots.size * slot_bytes + @spellings.size }

fn LongTable.word_in(self, slot: Slot) -> [u8] { @spellings[slot.start..slot.end] }

// Returns the slot that holds the word, or else the empty one where it belongs.
fn LongTable.find_slot(self, word: [u8], hash: u64) -> Int {
  claim @slots[result].count == 0 or @word_in(@slots[result]) == word

  probe(@slots, hash, slot => slot.hash == hash and @word_in(slot) == word)
}

fn LongTable.rebuild(edit self, slot_count: Size) {
  require slot_count > @size
  claim @total() == (old self).total()

  var rebuilt = List.filled(slot_count, empty_slot)
  for slot in @slots {
    if slot.count > 0 { rebuilt[probe(rebuilt, slot.hash, _ => false)] = slot }
  }

  @slots = rebuilt
}

// Returns the first slot from the hash's own that's empty or is a match.
inline fn probe(slots: [Slot], hash: u64, is_match: fn(Slot) -> Bool) -> Int {
  require slots.size > 0

  var at = Int(hash & u64(slots.size - 1))
  while slots[at].count > 0 and not is_match(slots[at]) { at = (at + 1) & (slots.size - 1) }
  at
}
