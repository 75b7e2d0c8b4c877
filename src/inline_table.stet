// Counts short words in a hash table whose slots hold the words themselves. Finding a word reads
// one slot or a few neighbors, compares n integers in each, and follows no pointer.
part proofs/inline_table

import ./keys { Key }
import ./shards { Sharding }
import ./word_list { WordList }
import ./word_table { Count, Found, WordTable, initial_slots, next_slot, passes, slots_for }

const prefetch_distance = 32

// A slot is empty if its count is 0.
data Slot<n> { key: Key<n>, count: Size }

// As words come and go, the number of slots is kept at `slots_for(size)`. A table has another
// number while it waits for the words that it made room for, and once its counting has ended.
pub type InlineTable<n> { slots: List<Slot<n>>, seed: u64, pub readonly size: Size }
  where slots.size > 0
  claim is_searchable(@slots, @seed)
  claim @size == @slots.count(slot => slot.count > 0)

pub InlineTable<n> is WordTable {
  spec fn is_for(word: [u8]) -> Bool { keys.fits<n>(word) }
  spec fn total(self) -> Int { total_in(@slots) }

  spec fn uses_of(self, word: [u8]) -> Int {
    if keys.fits<n>(word) { @uses_of_key(keys.key_of<n>(word)) } else { 0 }
  }

  spec fn slot_of(self, word: [u8]) -> Int { max(slot_with(@slots, keys.key_of<n>(word)), 0) }

  fn entries(self) -> Size { @size }
  fn memory(self) -> Int { @slots.size * (8 * n + 8) }

  fn count_of(self, word: [u8]) -> Size {
    if word.size > 8 * n { 0 } else { @count_of_key(keys.pack<n>(word)) }
  }

  fn next_word(self, from: Size, least: Count, edit word: List<u8>) -> Found? {
    proof slots_have_the_uses(@slots)
    for at in from..@slots.size {
      slot = @slots[at]
      if slot.count < least { continue }
      var bytes = [u8(0); 8 * n]
      size = keys.unpack(slot.key, edit bytes)
      word.clear()
      word.extend(bytes[..size])
      prove keys.is_whole(slot.key)
      proof keys.identifies(slot.key, word)
      return Found { count: slot.count, slot: at }
    }

    none
  }

  fn is_for_shard(self, sharding: Sharding, shard: Int) -> Bool {
    // This has no branch that depends on whether a slot is full.
    proof slots_have_the_uses(@slots)
    @slots.count(slot => (slot.count > 0) & (sharding.of_parts(slot.key) != shard)) == 0
  }

  fn resize(edit self, slot_count: Size) {
    if slot_count != @slots.size { @rebuild(slot_count) }
  }

  // This leaves one slot in eight empty.
  fn shrink(edit self) { @rebuild(@size + @size / 7 + 1) }

  fn make_room_for(edit self, other: InlineTable<n>) {
    missing = other.slots.count(slot => slot.count > 0 and @count_of_key(slot.key) == 0)
    @resize(slots_for(@size + missing))
  }

  fn merge(edit self, other: InlineTable<n>) {
    for at, slot in other.slots {
      invariant every key: Key<n> {
        @uses_of_key(key) == (old self).uses_of_key(key) + uses_in(other.slots[..at], key)
      }

      if slot.count > 0 { @add(slot.key, slot.count) }
    }
  }
}

spec fn total_in<n>(slots: [Slot<n>]) -> Int { slots.sum(slot => slot.count) }

// All the uses that any slot has for the key, whether or not a search would find them.
pub spec fn InlineTable.uses_of_key<n>(self, key: Key<n>) -> Int { uses_in(@slots, key) }

spec fn uses_in<n>(slots: [Slot<n>], key: Key<n>) -> Int {
  slots.sum(slot => if slot.key == key { Int(slot.count) } else { 0 })
}

// Each key holds a word, no key is stored twice, and no empty slot comes between a key and its
// home.
spec fn is_searchable<n>(slots: [Slot<n>], seed: u64) -> Bool {
  slots.size > 0 and has_distinct_words(slots) and has_no_gaps(slots, seed, -1)
}

pub fn InlineTable.new<n>(seed: u64) -> InlineTable<n> {
  claim result.total() == 0
  claim every key: Key<n> { result.uses_of_key(key) == 0 }

  InlineTable { slots: empty_slots<n>(initial_slots), seed, size: 0 }
}

pub inline fn InlineTable.add<n>(edit self, key: Key<n>, count: Size) {
  require count > 0
  claim @total() == (old self).total() + count
  claim every other: Key<n> {
    @uses_of_key(other) == (old self).uses_of_key(other) + if other == key { count } else { 0 }
  }

  at = find_slot(@slots, @seed, key)
  if @slots[at].count > 0 { @slots[at].count += count } else { @insert(at, key, count) }
}

pub inline fn InlineTable.add_word<n>(edit self, word: [u8], count: Size) {
  require count > 0, word.size <= 8 * n
  proved require keys.fits<n>(word)
  claim @total() == (old self).total() + count
  claim every other: List<u8> {
    @uses_of(other) == (old self).uses_of(other) + if other == word { count } else { 0 }
  }

  key = keys.pack<n>(word)
  proof keys.identifies(key, word)
  @add(key, count)
}

// Only this allocates when a word is added, and it's only called for a new one.
inline fn InlineTable.insert<n>(edit self, at: Int, key: Key<n>, count: Size) {
  require count > 0
  proved require is_place_for(@slots, @seed, key, at), @uses_of_key(key) == 0
  claim @total() == (old self).total() + count
  claim every other: Key<n> {
    @uses_of_key(other) == (old self).uses_of_key(other) + if other == key { count } else { 0 }
  }

  proof search_finds_all_uses(@slots, @seed, key, at)
  if not keys.is_whole(key) { panic("a key holds a word of its table's size") }
  @slots[at] = Slot { key, count }
  @size += 1
  if 2 * @size > @slots.size { @rebuild(slots_for(@size)) }
}

// Counts one use of each of some keys, which are end to end. It overwrites them.
pub fn InlineTable.add_each<n>(edit self, edit parts: [u64]) {
  require parts.size % n == 0
  claim n * (@total() - (old self).total()) == parts.size
  claim every key: Key<n> {
    @uses_of_key(key) == (old self).uses_of_key(key) + keys.listed<n>(old parts).count_of(key)
  }

  claim every word: List<u8> {
    @uses_of(word) == (old self).uses_of(word) + keys.uses_among<n>(old parts, word)
  }

  unknown = count_known(edit @slots, @seed, edit parts)
  spec known = self
  spec rest = keys.listed<n>(parts)
  for i in 0..unknown {
    invariant @total() == known.total() + i
    invariant every key: Key<n> {
      @uses_of_key(key) == known.uses_of_key(key) + rest[..i].count_of(key)
    }

    @add(keys.at<n>(parts, i), 1)
  }
}

// Counts the keys that are in the table already. Moves the others to the front, and returns how
// many. A large table isn't in the cache, so each key's slot is fetched well before it's needed.
simd fn count_known<n>(edit slots: [Slot<n>], seed: u64, edit parts: [u64]) -> Size {
  require slots.size > 0
  proved require is_searchable(slots, seed)
  spec given = keys.listed<n>(old parts)
  claim has_same_keys(slots, old slots)
  claim result <= given.size and total_in(slots) == total_in(old slots) + given.size - result
  claim every key: Key<n> {
    uses_in(slots, key) + keys.listed<n>(parts)[..result].count_of(key)
      == uses_in(old slots, key) + given.count_of(key)
  }

  claim every key in keys.listed<n>(parts)[..result] { uses_in(slots, key) == 0 }
  claim never allocates

  count = parts.size / n
  var homes = [Size(0); prefetch_distance], unknown = 0
  for i in 0..min(count, prefetch_distance) {
    homes[i] = fetch_home(slots, seed, keys.at<n>(parts, i))
  }

  spec var missed: [Key<n>] = []
  for i in 0..count {
    invariant has_same_keys(slots, old slots) and 0 <= unknown <= i
    invariant total_in(slots) == total_in(old slots) + i - unknown
    invariant every j in i..min(count, i + prefetch_distance) {
      homes[j % prefetch_distance] == home(slots.size, seed, given[j])
    }

    invariant every j in i..count { keys.listed<n>(parts)[j] == given[j] }

    // The keys that weren't found are at the front, where they overwrite only keys that are done.
    invariant missed.size == unknown
      and every j in 0..unknown { keys.listed<n>(parts)[j] == missed[j] }
    invariant every key: Key<n> {
      uses_in(slots, key) + missed.count_of(key)
        == uses_in(old slots, key) + given[..i].count_of(key)
    }

    key = keys.at<n>(parts, i)
    from = homes[i % prefetch_distance]
    if i + prefetch_distance < count {
      homes[i % prefetch_distance] =
        fetch_home(slots, seed, keys.at<n>(parts, i + prefetch_distance))
    }

    if not count_if_known(edit slots, proof_only(seed), from, key) {
      keys.put(edit parts, unknown, key)
      unknown += 1
      spec missed = missed + [key]
    }
  }

  prove keys.listed<n>(parts)[..unknown] == missed
  unknown
}

inline fn count_if_known<n>(
  edit slots: [Slot<n>],
  seed: ProofOnly<u64>,
  from: Int,
  key: Key<n>,
) -> Bool {
  require 0 <= from < slots.size
  proved require is_searchable(slots, seed), from == home(slots.size, seed, key)
  claim result == (uses_in(old slots, key) > 0)
  claim has_same_keys(slots, old slots) and total_in(slots) == total_in(old slots) + Int(result)
  claim every other: Key<n> {
    uses_in(slots, other) == uses_in(old slots, other) + Int(result and other == key)
  }

  at = search(slots, from, key)
  if slots[at].count == 0 { return false }
  slots[at].count += 1
  true
}

pub fn InlineTable.prefetch<n>(self, key: Key<n>) { _ = fetch_home(@slots, @seed, key) }

inline fn fetch_home<n>(slots: [Slot<n>], seed: u64, key: Key<n>) -> Int {
  require slots.size > 0
  claim result == home(slots.size, seed, key)

  at = home_slot(slots, seed, key)
  slots.prefetch(at)
  at
}

// Moves each word for which `keep` returns false to `taken`, and returns the sum of their counts. A
// word is kept without asking unless `is_suspect` is true of one of its key's integers.
pub inline fn InlineTable.retain<n>(
  edit self,
  is_suspect: fn(u64) -> Bool,
  keep: fn([u8]) -> Bool,
  edit taken: WordList,
) -> Size {
  claim @total() == (old self).total() - result
    and taken.held(none) == (old taken).held(none) + result
  claim every word: List<u8> {
    @uses_of(word) + taken.held(word) == (old self).uses_of(word) + (old taken).held(word)
  }

  var unwanted = List<Key<n>>(), removed: Size = 0
  for slot in @slots {
    invariant every key in unwanted { is_word(key) }

    if slot.key.any(is_suspect) and slot.count > 0 {
      if not keys.with_word(slot.key, keep) { unwanted.push(slot.key) }
    }
  }

  for key in unwanted {
    invariant @total() == (old self).total() - removed
      and taken.held(none) == (old taken).held(none) + removed
    invariant every word: List<u8> {
      @uses_of(word) + taken.held(word) == (old self).uses_of(word) + (old taken).held(word)
    }

    var bytes = [u8(0); 8 * n]
    size = keys.unpack(key, edit bytes)
    prove keys.is_whole(key) by { unfold is_word(key) }
    proof keys.identifies(key, bytes[..size])
    count = @remove(key)
    taken.push(bytes[..size], count)
    removed += count
  }

  if slots_for(@size) != @slots.size { @rebuild(slots_for(@size)) }
  removed
}

// Removes a key, and returns its count.
fn InlineTable.remove<n>(edit self, key: Key<n>) -> Size {
  claim @total() == (old self).total() - result
  claim result == (old self).uses_of_key(key)
  claim every other: Key<n> {
    @uses_of_key(other) == if other == key { 0 } else { (old self).uses_of_key(other) }
  }

  var gap = find_slot(@slots, @seed, key)
  proof search_finds_all_uses(@slots, @seed, key, gap)
  if @slots[gap].count == 0 { return 0 }
  removed = replace(edit @slots[gap], empty_slot<n>())
  @size -= 1
  spec emptied = @slots

  // A search would stop at the gap, so move back each later key whose search passes it.
  var at = next_slot(@slots, gap)
  while @slots[at].count > 0 {
    invariant 0 <= gap < @slots.size and 0 <= at < @slots.size and @slots[gap].count == 0
    invariant is_permutation(@slots, emptied)

    // Only the gap can stop a search, and not for the keys that have been looked at.
    invariant has_distinct_words(@slots) and has_no_gaps(@slots, @seed, gap)
    invariant every i in 0..@slots.size {
      if @slots[i].count > 0 and (at == gap or passes(gap, i, at)) {
        not passes(home(@slots.size, @seed, @slots[i].key), gap, i)
      }
    }

    from = home_slot(@slots, @seed, @slots[at].key)
    if steps(@slots, from, at) >= steps(@slots, gap, at) {
      @slots.swap(gap, at)
      gap = at
    }

    at = next_slot(@slots, at)
  }

  removed.count
}

pub fn InlineTable.count_of_key<n>(self, key: Key<n>) -> Size {
  claim result == @uses_of_key(key)

  // No other slot has the key: not before this one, by the search, and not after it, by the type.
  at = find_slot(@slots, @seed, key)
  proof search_finds_all_uses(@slots, @seed, key, at)
  @slots[at].count
}

fn InlineTable.rebuild<n>(edit self, slot_count: Size) {
  require slot_count > @size
  claim @total() == (old self).total()
  claim every key: Key<n> { @uses_of_key(key) == (old self).uses_of_key(key) }

  var rebuilt = empty_slots<n>(slot_count)
  for at, slot in @slots {
    invariant rebuilt.count(each => each.count > 0) == @slots[..at].count(each => each.count > 0)
    invariant every moved in rebuilt {
      every i in at..@slots.size {
        moved.count == 0 or @slots[i].count == 0 or moved.key != @slots[i].key
      }
    }

    if slot.count > 0 { rebuilt[first_empty_slot(rebuilt, @seed, slot.key)] = slot }
  }

  @slots = rebuilt
}

fn empty_slot<n>() -> Slot<n> { Slot { key: [u64(0); n], count: 0 } }

fn empty_slots<n>(size: Size) -> List<Slot<n>> { List.filled(size, empty_slot<n>()) }

// Returns the slot that holds the key, or else the empty one where it belongs.
inline fn find_slot<n>(slots: [Slot<n>], seed: u64, key: Key<n>) -> Int {
  require slots.size > 0
  claim is_place_for(slots, seed, key, result)

  search(slots, home_slot(slots, seed, key), key)
}

// Returns the first slot from `from` on that's empty or has the key.
inline fn search<n>(slots: [Slot<n>], from: Int, key: Key<n>) -> Int {
  require 0 <= from < slots.size
  claim 0 <= result < slots.size and (slots[result].count == 0 or slots[result].key == key)
  claim every j in 0..slots.size {
    if passes(from, j, result) { slots[j].count > 0 and slots[j].key != key }
  }

  var at = from
  while not keys.are_equal(slots[at].key, key) and slots[at].count > 0 { at = next_slot(slots, at) }

  at
}

inline fn first_empty_slot<n>(slots: [Slot<n>], seed: u64, key: Key<n>) -> Int {
  require slots.size > 0
  claim 0 <= result < slots.size and slots[result].count == 0
  claim every j in 0..slots.size {
    if passes(home(slots.size, seed, key), j, result) { slots[j].count > 0 }
  }

  var at = home_slot(slots, seed, key)
  while slots[at].count > 0 { at = next_slot(slots, at) }

  at
}

inline fn home_slot<n>(slots: [Slot<n>], seed: u64, key: Key<n>) -> Int {
  require slots.size > 0
  claim result == home(slots.size, seed, key) and 0 <= result < slots.size

  // This scales the hash's low half, which is the better mixed, to any number of slots.
  proof unfold home(slots.size, seed, key)
  Int(keys.hash(key, seed).rotate_left(32).mul_high(u64(slots.size)))
}

// Returns how many steps a search takes from one slot to another.
fn steps<n>(slots: [Slot<n>], from: Int, to: Int) -> Int {
  if to >= from { to - from } else { to + slots.size - from }
}
