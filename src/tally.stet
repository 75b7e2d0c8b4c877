// The count of each word, kept in whichever of four tables suits its length.
import ./choice { Choice, in_halves, in_key, in_keys, keys_are_counted }
import ./inline_table { InlineTable }
import ./keys { Key }
import ./long_table { LongTable }
import ./word_list

pub type Tally {
  up_to_8: InlineTable<1>,
  up_to_16: InlineTable<2>,
  up_to_24: InlineTable<3>,
  longer: LongTable,
  // The number of uses that were added. It's counted apart from the tables.
  pub readonly total: Size,
}
  claim @total == @up_to_8.total() + @up_to_16.total() + @up_to_24.total() + @longer.total()

// All the uses that any of the tables has for the word.
pub spec fn Tally.uses_of(self, word: [u8]) -> Int {
  @up_to_8.uses_of(word) + @up_to_16.uses_of(word) + @up_to_24.uses_of(word) + @longer.uses_of(word)
}

pub spec fn Tally.held(self, choice: Choice) -> Int {
  if choice is some(word) { @uses_of(word) } else { @total }
}

// How many integers a key has.
pub type Width = Int where 1 <= it <= 3

// The seed decides where words go in the tables, and nothing else.
pub fn Tally.new(seed: u64) -> Tally {
  claim result.total == 0 and every word: List<u8> { result.uses_of(word) == 0 }

  Tally {
    up_to_8: InlineTable.new<1>(seed),
    up_to_16: InlineTable.new<2>(seed),
    up_to_24: InlineTable.new<3>(seed),
    longer: LongTable.new(seed),
    total: 0,
  }
}

// A short word can't have a zero byte, since that's what a key is padded with.
pub fn can_be_counted(word: [u8]) -> Bool { word.size > 24 or (word.size > 0 and not word.has(0)) }

pub fn Tally.add(edit self, word: [u8], count: Size) {
  require count > 0
  claim @total == old @total + count
  claim every other: List<u8> {
    @uses_of(other) == (old self).uses_of(other) + if other == word { count } else { 0 }
  }

  if not can_be_counted(word) { panic("a word has no zero byte, and isn't empty") }
  match word.size {
    0..=8 => @up_to_8.add_word(word, count)
    9..=16 => @up_to_16.add_word(word, count)
    17..=24 => @up_to_24.add_word(word, count)
    else => @longer.add(word, count)
  }

  @total += count
}

// Counts one use of each of some keys of `width` integers, which are end to end. It overwrites
// them.
pub fn Tally.add_keys(edit self, width: Width, edit parts: [u64]) {
  require parts.size % width == 0
  claim @total == old @total + parts.size / width
  claim every choice: Choice {
    @held(choice) == (old self).held(choice) + in_keys(width, old parts, choice)
  }

  proof keys_are_counted(width, parts)
  match width {
    1 => @up_to_8.add_each(edit parts)
    2 => @up_to_16.add_each(edit parts)
    else => @up_to_24.add_each(edit parts)
  }

  @total += parts.size / width
}

// Adds uses of a word of up to 16 bytes.
pub fn Tally.add_halves(edit self, key: Key<2>, count: Size) {
  require count > 0
  claim every choice: Choice {
    @held(choice)
      == (old self).held(choice) + if in_halves(key[0], key[1], choice) == 0 { 0 } else { count }
  }

  if key[1] == 0 { @up_to_8.add([key[0]], count) } else { @up_to_16.add(key, count) }
  @total += count
}

// This is like `WordTable.make_room_for`.
pub fn Tally.make_room_for(edit self, other: Tally) {
  claim every word: List<u8> { @uses_of(word) == (old self).uses_of(word) }

  @up_to_8.make_room_for(other.up_to_8)
  @up_to_16.make_room_for(other.up_to_16)
  @up_to_24.make_room_for(other.up_to_24)
  @longer.make_room_for(other.longer)
}

// Starts fetching the slot for a word of up to 16 bytes, which will be added soon.
pub fn Tally.prefetch(self, key: Key<2>) {
  if key[1] == 0 { @up_to_8.prefetch([key[0]]) } else { @up_to_16.prefetch(key) }
}

// Removes each word for which `keep` returns false, and returns those. A short word is kept without
// asking unless `is_suspect` is true of one of its key's integers.
pub inline fn Tally.retain(
  edit self,
  is_suspect: fn(u64) -> Bool,
  keep: fn([u8]) -> Bool,
) -> word_list.WordList {
  claim every choice: Choice {
    @held(choice) + result.held(choice) == (old self).held(choice)
  }

  var taken = word_list.WordList.new()
  @total -= @up_to_8.retain(is_suspect, keep, edit taken)
  @total -= @up_to_16.retain(is_suspect, keep, edit taken)
  @total -= @up_to_24.retain(is_suspect, keep, edit taken)
  @total -= @longer.retain(keep, edit taken)
  taken
}

pub fn Tally.count_of(self, word: [u8]) -> Size {
  claim if can_be_counted(word) { result == @uses_of(word) }

  match word.size {
    0..=8 => @up_to_8.count_of(word)
    9..=16 => @up_to_16.count_of(word)
    17..=24 => @up_to_24.count_of(word)
    else => @longer.count_of(word)
  }
}

// This is for a word of up to 16 bytes.
pub inline fn Tally.count_of_halves(self, key: Key<2>, word: ProofOnly<List<u8>>) -> Size {
  proved require keys.holds(key, word), word.size > 0, not word.has(0)
  claim result == @uses_of(word)

  proof if word.size > 8 { keys.identifies(key, word) } else { keys.identifies([key[0]], word) }
  if key[1] == 0 { @up_to_8.count_of_key([key[0]]) } else { @up_to_16.count_of_key(key) }
}

pub fn Tally.into_tables(take self) -> (InlineTable<1>, InlineTable<2>, InlineTable<3>, LongTable) {
  claim @total == result.0.total() + result.1.total() + result.2.total() + result.3.total()
  claim every word: List<u8> {
    @uses_of(word)
      == result.0.uses_of(word)
        + result.1.uses_of(word)
        + result.2.uses_of(word)
        + result.3.uses_of(word)
  }

  (take @up_to_8, take @up_to_16, take @up_to_24, take @longer)
}
