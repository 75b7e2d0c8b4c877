// What the tables for short and long words have in common.

pub const initial_slots = 16

// A word that's in a table has been used at least once.
pub type Count = Int where it >= 1

pub trait WordTable {
  entries(self) -> Size

  // The bytes that it takes, including its empty slots.
  memory(self) -> Int

  // The number has to be a power of two, and more than `entries`.
  resize(edit self, slot_count: Size)
  add_all(edit self, other: Self)
}

// Returns how many slots a table with so many words has. At least half of them are empty, so a
// search soon reaches one.
pub fn slots_for(entries: Int) -> Size {
  var slot_count = initial_slots
  while slot_count < 2 * entries { slot_count *= 2 }
  slot_count
}

// A search wraps around from the last slot to the first.
pub inline fn next_slot<T>(slots: [T], at: Int) -> Int {
  require 0 <= at < slots.size

  if at + 1 == slots.size { 0 } else { at + 1 }
}

// A search from the slot `from` looks at `at` before it gets to `to`.
pub spec fn passes(from: Int, at: Int, to: Int) -> Bool {
  if from <= to { from <= at < to } else { at >= from or at < to }
}
