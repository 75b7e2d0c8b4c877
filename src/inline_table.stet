// Counts short words in a hash table whose slots hold the words themselves. Finding a word reads
// one slot or a few neighbors, compares n integers in each, and follows no pointer.
import ./keys { Key }
import ./word_table { Count, WordTable, initial_slots, slots_for }

const prefetch_distance = 32

// A slot is empty if its count is 0.
data Slot<n> { key: Key<n>, count: Size }

// As words come and go, the number of slots is kept at `slots_for(size)`.
pub type InlineTable<n> { slots: List<Slot<n>>, seed: u64, pub readonly size: Size }
  where slots.size > 0

pub InlineTable<n> is WordTable {
  fn entries(self) -> Size { @size }
  fn memory(self) -> Int { @bytes() }

  fn resize(edit self, slot_count: Size) {
    if slot_count != @slots.size { @rebuild(slot_count) }
  }

  fn add_all(edit self, other: InlineTable<n>) { @merge(other) }
}

// The sum of the counts.
pub spec fn InlineTable.total<n>(self) -> Int { total_in(@slots) }

spec fn total_in<n>(slots: [Slot<n>]) -> Int { slots.sum(slot => slot.count) }

pub fn InlineTable.new<n>(seed: u64) -> InlineTable<n> {
  claim result.total() == 0

  InlineTable { slots: empty_slots<n>(initial_slots), seed, size: 0 }
}

pub inline fn InlineTable.add<n>(edit self, key: Key<n>, count: Size) {
  require count > 0
  claim @total() == (old self).total() + count

  edit slot = @slots[find_slot(@slots, @seed, key)]
  if slot.count > 0 {
    slot.count += count
    return
  }

  slot = Slot { key, count }
  @size += 1
  if 2 * @size > @slots.size { @rebuild(slots_for(@size)) }
}

// Counts one use of each of some keys, which are end to end. It overwrites them.
pub fn InlineTable.add_each<n>(edit self, edit parts: [u64]) {
  require parts.size % n == 0
  claim n * (@total() - (old self).total()) == parts.size

  unknown = count_known(edit @slots, @seed, edit parts)
  for i in 0..unknown { @add(keys.at<n>(parts, i), 1) }
}

// Counts the keys that are in the table already. Moves the others to the front, and returns how
// many. A large table isn't in the cache, so each key's slot is fetched well before it's needed.
simd fn count_known<n>(edit slots: [Slot<n>], seed: u64, edit parts: [u64]) -> Size {
  require slots.size > 0
  claim total_in(slots) == total_in(old slots) + parts.size / n - result
  claim never allocates

  count = parts.size / n
  var homes = [Size(0); prefetch_distance], unknown = 0
  for i in 0..min(count, prefetch_distance) {
    homes[i] = fetch_home(slots, seed, keys.at<n>(parts, i))
  }

  for i in 0..count {
    key = keys.at<n>(parts, i)
    var at = homes[i % prefetch_distance]
    if i + prefetch_distance < count {
      homes[i % prefetch_distance] =
        fetch_home(slots, seed, keys.at<n>(parts, i + prefetch_distance))
    }

    while not keys.are_equal(slots[at].key, key) and slots[at].count > 0 {
      at = next_slot(slots, at)
    }

    if slots[at].count > 0 {
      slots[at].count += 1
    } else {
      parts[n * unknown..][..n].copy_from(key)
      unknown += 1
    }
  }

  unknown
}

pub fn InlineTable.prefetch<n>(self, key: Key<n>) { _ = fetch_home(@slots, @seed, key) }

inline fn fetch_home<n>(slots: [Slot<n>], seed: u64, key: Key<n>) -> Int {
  require slots.size > 0

  home = home_slot(slots, seed, key)
  slots.prefetch(home)
  home
}

pub fn InlineTable.merge<n>(edit self, other: InlineTable<n>) {
  claim @total() == (old self).total() + other.total()

  for slot in other.slots {
    if slot.count > 0 { @add(slot.key, slot.count) }
  }
}

// Removes each word for which `keep` returns false, and returns the sum of their counts. A word is
// kept without asking unless `is_suspect` is true of one of its key's integers.
pub inline fn InlineTable.retain<n>(
  edit self,
  is_suspect: fn(u64) -> Bool,
  keep: fn([u8], Size) -> Bool,
) -> Size {
  claim @total() == (old self).total() - result

  var unwanted = List<Key<n>>(), removed: Size = 0
  for slot in @slots {
    if slot.key.any(is_suspect) and slot.count > 0 {
      if not keys.unpack(slot.key, word => keep(word, slot.count)) { unwanted.push(slot.key) }
    }
  }

  for key in unwanted { removed += @remove(key) }
  if slots_for(@size) != @slots.size { @rebuild(slots_for(@size)) }
  removed
}

// Removes a key that's in the table, and returns its count.
fn InlineTable.remove<n>(edit self, key: Key<n>) -> Size {
  claim @total() == (old self).total() - result

  var gap = find_slot(@slots, @seed, key)
  removed = replace(edit @slots[gap], empty_slot<n>())
  @size -= 1

  // A search would stop at the gap, so move back each later key whose search passes it.
  var at = next_slot(@slots, gap)
  while @slots[at].count > 0 {
    home = home_slot(@slots, @seed, @slots[at].key)
    if steps(@slots, home, at) >= steps(@slots, gap, at) {
      @slots.swap(gap, at)
      gap = at
    }

    at = next_slot(@slots, at)
  }

  removed.count
}

pub fn InlineTable.count_of<n>(self, key: Key<n>) -> Size {
  @slots[find_slot(@slots, @seed, key)].count
}

// Calls `visit` with each word whose count is at least `least`, in no particular order. It may
// raise `least` as it goes.
pub inline fn InlineTable.each<n>(self, edit least: Count, visit: fn([u8], Size, edit Count)) {
  for slot in @slots {
    if slot.count >= least {
      keys.unpack(slot.key, word => visit(word, slot.count, edit least))
    }
  }
}

// Returns the memory that the slots take, whether they're full or empty.
pub fn InlineTable.bytes<n>(self) -> Int { @slots.size * (8 * n + 8) }

// Leaves one slot in eight empty. That makes searches longer, so it's for a table that's finished.
pub fn InlineTable.shrink<n>(edit self) {
  claim @total() == (old self).total()

  @rebuild(@size + @size / 7 + 1)
}

fn InlineTable.rebuild<n>(edit self, slot_count: Size) {
  require slot_count > @size
  claim @total() == (old self).total()

  var rebuilt = empty_slots<n>(slot_count)
  for at, slot in @slots {
    invariant total_in(rebuilt) == total_in(@slots[..at])

    if slot.count > 0 { rebuilt[probe(rebuilt, @seed, slot.key, _ => false)] = slot }
  }

  @slots = rebuilt
}

fn empty_slot<n>() -> Slot<n> { Slot { key: [u64(0); n], count: 0 } }

fn empty_slots<n>(size: Size) -> List<Slot<n>> { List.filled(size, empty_slot<n>()) }

// Returns the slot that holds the key, or else the empty one where it belongs.
inline fn find_slot<n>(slots: [Slot<n>], seed: u64, key: Key<n>) -> Int {
  require slots.size > 0
  claim slots[result].key == key or slots[result].count == 0

  probe(slots, seed, key, slot => slot.key == key)
}

// Returns the first slot from the key's home that's empty or is a match.
inline fn probe<n>(slots: [Slot<n>], seed: u64, key: Key<n>, is_match: fn(Slot<n>) -> Bool) -> Int {
  require slots.size > 0

  var at = home_slot(slots, seed, key)
  while not is_match(slots[at]) and slots[at].count > 0 { at = next_slot(slots, at) }
  at
}

inline fn home_slot<n>(slots: [Slot<n>], seed: u64, key: Key<n>) -> Int {
  require slots.size > 0

  // This scales the hash's low half, which is the better mixed, to any number of slots.
  Int(keys.hash(key, seed).rotate_left(32).mul_high(u64(slots.size)))
}

// A search wraps around from the last slot to the first.
inline fn next_slot<n>(slots: [Slot<n>], at: Int) -> Int {
  require 0 <= at < slots.size

  if at + 1 == slots.size { 0 } else { at + 1 }
}

// Returns how many steps a search takes from one slot to another.
fn steps<n>(slots: [Slot<n>], from: Int, to: Int) -> Int {
  if to >= from { to - from } else { to + slots.size - from }
}
