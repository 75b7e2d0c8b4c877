// Counts short words in a hash table whose slots hold the words themselves. Finding a word reads
// one slot or a few neighbors, compares n integers in each, and follows no pointer.
import hint
import ./keys { Key }

const initial_slots = 16
const prefetch_distance = 16

// A slot is empty if its count is 0.
data Slot<n> { key: Key<n>, count: Size }

// At least half of the slots are empty, so a search soon reaches one. Their number is a power of
// two, and depends only on how many words there are.
pub type InlineTable<n> { slots: List<Slot<n>>, seed: u64, pub readonly size: Size }
  where slots.size > 0

pub fn InlineTable.new<n>(seed: u64) -> InlineTable<n> {
  InlineTable { slots: empty_slots<n>(initial_slots), seed, size: 0 }
}

pub inline fn InlineTable.add<n>(edit self, key: Key<n>, count: Size) {
  require count > 0

  edit slot = @slots[find_slot(@slots, @seed, key)]
  if slot.count > 0 {
    slot.count += count
    return
  }

  slot = Slot { key, count }
  @size += 1
  if 2 * @size > @slots.size { @grow() }
}

// Counts one use of each key.
pub fn InlineTable.add_each<n>(edit self, batch: [Key<n>]) {
  for i, key in batch {
    // A large table isn't in the cache, so start fetching a later key's slot now.
    if batch.get(i + prefetch_distance) is some(later) {
      @slots.prefetch(home_slot(@slots, @seed, later))
    }

    @add(key, 1)
  }
}

pub fn InlineTable.count_of<n>(self, key: Key<n>) -> Size {
  @slots[find_slot(@slots, @seed, key)].count
}

// Calls `visit` with each word and its count, in no particular order.
pub inline fn InlineTable.each<n>(self, visit: fn([u8], Size)) {
  for slot in @slots {
    if slot.count > 0 { keys.unpack(slot.key, word => visit(word, slot.count)) }
  }
}

// Returns the memory that the slots take, whether they're full or empty.
pub fn InlineTable.bytes<n>(self) -> Int { @slots.size * (8 * n + 8) }

fn InlineTable.grow<n>(edit self) {
  hint.no_inline()
  var larger = empty_slots<n>(2 * @slots.size)
  for slot in @slots {
    if slot.count > 0 { larger[find_slot(larger, @seed, slot.key)] = slot }
  }

  @slots = larger
}

fn empty_slots<n>(size: Size) -> List<Slot<n>> {
  List.filled(size, Slot { key: [u64(0); n], count: 0 })
}

// Returns the slot that holds the key, or else the empty one where it belongs.
inline fn find_slot<n>(slots: [Slot<n>], seed: u64, key: Key<n>) -> Int {
  require slots.size > 0

  var at = home_slot(slots, seed, key)
  while slots[at].key != key and slots[at].count > 0 { at = (at + 1) & (slots.size - 1) }
  at
}

inline fn home_slot<n>(slots: [Slot<n>], seed: u64, key: Key<n>) -> Int {
  require slots.size > 0

  Int(keys.hash(key, seed) & u64(slots.size - 1))
}
