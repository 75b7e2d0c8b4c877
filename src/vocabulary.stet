// A collection's words and their counts, once the counting is over.
import ./census { Census }
import ./choice { Choice }
import ./inline_table { InlineTable }
import ./long_table { LongTable }
import ./shards { Sharding, shard_count }
import ./split_table { SplitTable, max_split_slots }
import ./tally { Tally, can_be_counted }
import ./word_table { Count, Found, WordTable }

pub type Vocabulary {
  up_to_8: SplitTable<InlineTable<1>>,
  up_to_16: SplitTable<InlineTable<2>>,
  up_to_24: SplitTable<InlineTable<3>>,
  longer: SplitTable<LongTable>,
  pub readonly total: Size,
  // This describes the tables as they were when the counting ended.
  pub readonly usage: List<TableUsage>,
  // Without this, all of the collection is one document.
  pub census: Census? = none,
}
  // The counts add up to the total that's printed.
  claim @total == @up_to_8.total() + @up_to_16.total() + @up_to_24.total() + @longer.total()

// How many different words a table has, and the memory that they take.
pub data TableUsage { word_bytes: Text, entries: Size, bytes: Int }

// All the uses that any table has for the word.
pub spec fn Vocabulary.uses_of(self, word: [u8]) -> Int {
  @up_to_8.uses_of(word) + @up_to_16.uses_of(word) + @up_to_24.uses_of(word) + @longer.uses_of(word)
}

pub spec fn Vocabulary.held(self, choice: Choice) -> Int {
  if choice is some(word) { @uses_of(word) } else { @total }
}

// This numbers the slots of all four tables in a row.
pub spec fn Vocabulary.slot_of(self, word: [u8]) -> Int {
  if word.size <= 8 { return @up_to_8.slot_of(word) }
  if word.size <= 16 { return max_split_slots + @up_to_16.slot_of(word) }
  if word.size <= 24 { return 2 * max_split_slots + @up_to_24.slot_of(word) }
  3 * max_split_slots + @longer.slot_of(word)
}

pub fn Vocabulary.new(sharding: Sharding, take tallies: List<Tally>) -> Vocabulary {
  require tallies.size == shard_count
  claim result.total == tallies.sum(tally => tally.total)
  claim every word: List<u8> {
    result.uses_of(word) == tallies.sum(tally => tally.uses_of(word))
  }

  total = tallies.sum(tally => Int(tally.total))
  var a = List<InlineTable<1>>(), b = List<InlineTable<2>>(), c = List<InlineTable<3>>()
  var d = List<LongTable>()
  for at, tally in take tallies {
    invariant a.size == at and b.size == at and c.size == at and d.size == at
    invariant (old tallies)[..at].sum(done => done.total)
      == total_in(a) + total_in(b) + total_in(c) + total_in(d)
    invariant every word: List<u8> {
      (old tallies)[..at].sum(done => done.uses_of(word))
        == uses_in(a, word) + uses_in(b, word) + uses_in(c, word) + uses_in(d, word)
    }

    tables = tally.into_tables()
    a.push(tables.0)
    b.push(tables.1)
    c.push(tables.2)
    d.push(tables.3)
  }

  (up_to_8, up_to_16) = (SplitTable.new(sharding, a), SplitTable.new(sharding, b))
  (up_to_24, longer) = (SplitTable.new(sharding, c), SplitTable.new(sharding, d))
  usage = [
    usage_of("1-8", up_to_8),
    usage_of("9-16", up_to_16),
    usage_of("17-24", up_to_24),
    usage_of("25+", longer),
  ]

  Vocabulary { up_to_8, up_to_16, up_to_24, longer, total, usage }
}

spec fn total_in<T: WordTable>(parts: [T]) -> Int { parts.sum(part => part.total()) }

spec fn uses_in<T: WordTable>(parts: [T], word: [u8]) -> Int {
  parts.sum(part => part.uses_of(word))
}

// Frees most of the empty slots, which are over half of the memory.
pub fn Vocabulary.shrink(edit self) {
  claim @total == old @total
  claim every word: List<u8> { @uses_of(word) == (old self).uses_of(word) }

  @up_to_8.shrink()
  @up_to_16.shrink()
  @up_to_24.shrink()
}

pub fn Vocabulary.count_of(self, word: [u8]) -> Size {
  claim if can_be_counted(word) { result == @uses_of(word) }

  match word.size {
    0..=8 => @up_to_8.count_of(word)
    9..=16 => @up_to_16.count_of(word)
    17..=24 => @up_to_24.count_of(word)
    else => @longer.count_of(word)
  }
}

// How many documents have any words.
pub fn Vocabulary.documents(self) -> Int {
  if @census is some(census) { census.total() } else { Int(@total > 0) }
}

pub fn Vocabulary.documents_with(self, word: [u8]) -> Int {
  if @census is some(census) { census.count_of(word) } else { Int(@count_of(word) > 0) }
}

// Finds the first word from slot `from` on whose count is at least `least`, and puts it in `word`.
// Most words are rare, so a caller can save much of the work by raising `least` as it goes.
pub fn Vocabulary.next_word(self, from: Int, least: Count, edit word: List<u8>) -> Found? {
  require from >= 0
  claim if result is some(found) {
    can_be_counted(word)
      and found.count == @uses_of(word)
      and found.count >= least
      and found.slot == @slot_of(word)
      and found.slot >= from
  }

  claim every other: List<u8> {
    if @uses_of(other) >= least and @slot_of(other) >= from {
      result is some(found) and (other == word or found.slot < @slot_of(other))
    }
  }

  next_in(@up_to_8, 0, from, least, edit word)
    else next_in(@up_to_16, max_split_slots, from, least, edit word)
    else next_in(@up_to_24, 2 * max_split_slots, from, least, edit word)
    else next_in(@longer, 3 * max_split_slots, from, least, edit word)
}

// The table's slots are numbered from `start`.
inline fn next_in<T: WordTable + Owned>(
  table: SplitTable<T>,
  start: Int,
  from: Int,
  least: Count,
  edit word: List<u8>,
) -> Found? {
  found = try table.next_word(max(from - start, 0), least, edit word)
  Found { ..found, slot: start + found.slot }
}

fn usage_of<T: WordTable + Owned>(word_bytes: Str, table: SplitTable<T>) -> TableUsage {
  TableUsage { word_bytes, entries: table.entries(), bytes: table.memory() }
}
