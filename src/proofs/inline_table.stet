// Why a search of an inline table finds all of a key's uses.
part of inline_table

spec fn has_distinct_words<n>(slots: [Slot<n>]) -> Bool {
  every i in 0..slots.size {
    if slots[i].count > 0 {
      is_word(slots[i].key) and every j in 0..slots.size {
        j == i or slots[j].count == 0 or slots[j].key != slots[i].key
      }
    }
  }
}

spec fn is_word<n>(key: Key<n>) -> Bool {
  opaque
  keys.is_whole(key)
}

// The slot at `exception` may be a gap.
spec fn has_no_gaps<n>(slots: [Slot<n>], seed: u64, exception: Int) -> Bool {
  every i in 0..slots.size {
    every j in 0..slots.size {
      if slots[i].count > 0 and slots[j].count == 0 and j != exception {
        not passes(home(slots.size, seed, slots[i].key), j, i)
      }
    }
  }
}

spec fn home<n>(slot_count: Int, seed: u64, key: Key<n>) -> Int {
  opaque

  claim if slot_count > 0 { 0 <= result < slot_count }

  Int(keys.hash(key, seed).rotate_left(32)) * slot_count / (1 << 64)
}

// Says what a search has found if it stops at `at`.
spec fn is_place_for<n>(slots: [Slot<n>], seed: u64, key: Key<n>, at: Int) -> Bool {
  0 <= at < slots.size
    and (slots[at].count == 0 or slots[at].key == key)
    and every j in 0..slots.size {
      if passes(home(slots.size, seed, key), j, at) { slots[j].count > 0 and slots[j].key != key }
    }
}

proof fn search_finds_all_uses<n>(slots: [Slot<n>], seed: u64, key: Key<n>, at: Int) {
  require is_searchable(slots, seed), is_place_for(slots, seed, key, at)
  claim uses_in(slots, key) == slots[at].count
  claim if slots[at].count == 0 {
    every slot in slots { slot.count == 0 or slot.key != key }
  }
}

spec fn has_same_keys<n>(a: [Slot<n>], b: [Slot<n>]) -> Bool {
  a.size == b.size and every i in 0..a.size {
    a[i].key == b[i].key and (a[i].count > 0) == (b[i].count > 0)
  }
}

spec fn slot_with<n>(slots: [Slot<n>], key: Key<n>) -> Int {
  slots.find_where(slot => slot.count > 0 and slot.key == key) else -1
}

proof fn slots_have_the_uses<n>(slots: [Slot<n>]) {
  require has_distinct_words(slots)
  claim every key: Key<n> {
    at = slot_with(slots, key)
    if at < 0 { uses_in(slots, key) == 0 } else { uses_in(slots, key) == slots[at].count }
  }
}
