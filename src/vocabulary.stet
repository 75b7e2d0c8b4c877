// A collection's words and their counts, once the counting is over.
import ./inline_table { InlineTable }
import ./long_table { LongTable }
import ./shards { Sharding, shard_count }
import ./tally { Tally }
import ./word_table { Count, WordTable, slots_for }

// Each of the four tables is in one part for each shard, or else in one part.
pub type Vocabulary {
  sharding: Sharding,
  up_to_8: List<InlineTable<1>>,
  up_to_16: List<InlineTable<2>>,
  up_to_24: List<InlineTable<3>>,
  longer: List<LongTable>,
  pub readonly total: Size,
  // This describes the tables as they were when the counting ended.
  pub readonly usage: List<TableUsage> = [],
}

// How many different words a table has, and the memory that they take.
pub data TableUsage { word_bytes: Text, entries: Size, bytes: Int }

// Each word has to be in the tally that `sharding` chooses for it.
pub fn Vocabulary.new(sharding: Sharding, take tallies: List<Tally>) -> Vocabulary {
  require tallies.size == shard_count

  total = tallies.sum(tally => Int(tally.total))
  var all = Vocabulary { sharding, up_to_8: [], up_to_16: [], up_to_24: [], longer: [], total }
  for tally in take tallies {
    (up_to_8, up_to_16, up_to_24, longer) = tally.into_tables()
    all.up_to_8.push(up_to_8)
    all.up_to_16.push(up_to_16)
    all.up_to_24.push(up_to_24)
    all.longer.push(longer)
  }

  even_out(edit all.up_to_8)
  even_out(edit all.up_to_16)
  even_out(edit all.up_to_24)
  even_out(edit all.longer)
  all.usage = [
    usage_of("1-8", all.up_to_8),
    usage_of("9-16", all.up_to_16),
    usage_of("17-24", all.up_to_24),
    usage_of("25+", all.longer),
  ]

  all
}

// Frees most of the empty slots, which are over half of the memory.
pub fn Vocabulary.shrink(edit self) {
  @up_to_8.parallel_each((_, edit part) => part.shrink())
  @up_to_16.parallel_each((_, edit part) => part.shrink())
  @up_to_24.parallel_each((_, edit part) => part.shrink())
}

// Gives the parts as many slots in all as one table with their words would have, so that a table's
// size doesn't depend on how the words happened to be split. Most large parts are right already.
fn even_out<T: WordTable + Owned>(edit parts: List<T>) {
  require parts.size == shard_count

  slot_count = slots_for(parts.sum(part => Int(part.entries())))
  share = slot_count / shard_count
  if share >= slots_for(0) and parts.all(part => 4 * part.entries() <= 3 * share) {
    parts.parallel_each((_, edit part) => part.resize(share))
  } else {
    others = parts.split_off(1)
    parts[0].resize(slot_count)
    for other in others { parts[0].add_all(other) }
  }
}

pub fn Vocabulary.count_of(self, word: [u8]) -> Size {
  shard = @sharding.of_word(word)
  match word.size {
    0..=8 => @up_to_8[shard % @up_to_8.size].count_of(word)
    9..=16 => @up_to_16[shard % @up_to_16.size].count_of(word)
    17..=24 => @up_to_24[shard % @up_to_24.size].count_of(word)
    else => @longer[shard % @longer.size].count_of(word)
  }
}

// Calls `visit` with each word whose count is at least `least`, in no particular order. Most words
// are rare, so `visit` can save much of the work by raising its last argument as it goes.
pub inline fn Vocabulary.each(self, least: Count, visit: fn([u8], Size, edit Count)) {
  var floor: Count = least
  for part in @up_to_8 { part.each(edit floor, visit) }
  for part in @up_to_16 { part.each(edit floor, visit) }
  for part in @up_to_24 { part.each(edit floor, visit) }
  for part in @longer { part.each(edit floor, visit) }
}

fn usage_of<T: WordTable>(word_bytes: Str, parts: [T]) -> TableUsage {
  entries = parts.sum(part => Int(part.entries()))
  TableUsage { word_bytes, entries, bytes: parts.sum(part => part.memory()) }
}
