// The count of each word, kept in whichever of four tables suits its length.
import ./inline_table { InlineTable }
import ./keys { Key, pack }
import ./long_table { LongTable }

pub type Tally {
  up_to_8: InlineTable<1>,
  up_to_16: InlineTable<2>,
  up_to_24: InlineTable<3>,
  longer: LongTable,
  // The number of uses that were added. It's counted apart from the tables.
  pub readonly total: Size,
}
  claim @total == @up_to_8.total() + @up_to_16.total() + @up_to_24.total() + @longer.total()

// How many integers a key has.
pub type Width = Int where 1 <= it <= 3

// The seed decides where words go in the tables, and nothing else.
pub fn Tally.new(seed: u64) -> Tally {
  Tally {
    up_to_8: InlineTable.new<1>(seed),
    up_to_16: InlineTable.new<2>(seed),
    up_to_24: InlineTable.new<3>(seed),
    longer: LongTable.new(seed),
    total: 0,
  }
}

// The word can't have a zero byte, since that's what a key is padded with.
pub fn Tally.add(edit self, word: [u8], count: Size) {
  require count > 0
  claim @total == old @total + count

  match word.size {
    0..=8 => @up_to_8.add(pack<1>(word), count)
    9..=16 => @up_to_16.add(pack<2>(word), count)
    17..=24 => @up_to_24.add(pack<3>(word), count)
    else => @longer.add(word, count)
  }

  @total += count
}

// Counts one use of each of some keys of `width` integers, which are end to end. It overwrites
// them.
pub fn Tally.add_keys(edit self, width: Width, edit parts: [u64]) {
  require parts.size % width == 0
  claim @total == old @total + parts.size / width

  match width {
    1 => @up_to_8.add_each(edit parts)
    2 => @up_to_16.add_each(edit parts)
    else => @up_to_24.add_each(edit parts)
  }

  @total += parts.size / width
}

// Starts fetching the slot for a word of up to 16 bytes, which will be added soon.
pub fn Tally.prefetch(self, key: Key<2>) {
  if key[1] == 0 { @up_to_8.prefetch([key[0]]) } else { @up_to_16.prefetch(key) }
}

// Removes each word for which `keep` returns false, and takes its uses off the total. A short word
// is kept without asking unless `is_suspect` is true of one of its key's integers.
pub inline fn Tally.retain(edit self, is_suspect: fn(u64) -> Bool, keep: fn([u8], Size) -> Bool) {
  @total -= @up_to_8.retain(is_suspect, keep)
  @total -= @up_to_16.retain(is_suspect, keep)
  @total -= @up_to_24.retain(is_suspect, keep)
  @total -= @longer.retain(keep)
}

pub fn Tally.count_of(self, word: [u8]) -> Size {
  match word.size {
    0..=8 => @up_to_8.count_of(pack<1>(word))
    9..=16 => @up_to_16.count_of(pack<2>(word))
    17..=24 => @up_to_24.count_of(pack<3>(word))
    else => @longer.count_of(word)
  }
}

pub fn Tally.into_tables(take self) -> (InlineTable<1>, InlineTable<2>, InlineTable<3>, LongTable) {
  (take @up_to_8, take @up_to_16, take @up_to_24, take @longer)
}
