// Why a search of the table of long words finds all of a word's uses.
part of long_table

// Each full slot has a long word and its hash, and no word is stored twice.
spec fn has_distinct_words(slots: [Slot], spellings: [u8], seed: u64) -> Bool {
  every i in 0..slots.size {
    word = spelled(slots[i], spellings)
    if slots[i].count > 0 {
      word.size >= min_word_bytes
        and slots[i].hash == hash_of(word, seed)
        and every j in 0..slots.size {
          j == i or slots[j].count == 0 or spelled(slots[j], spellings) != word
        }
    }
  }
}

spec fn has_no_gaps(slots: [Slot]) -> Bool {
  every i in 0..slots.size { slots[i].count == 0 or is_reached(slots, slots[i].hash, i) }
}

// No empty slot comes between the hash's home and `at`.
spec fn is_reached(slots: [Slot], hash: u64, at: Int) -> Bool {
  every j in 0..slots.size {
    slots[j].count > 0 or not passes(home(slots.size, hash), j, at)
  }
}

spec fn is_absent(slots: [Slot], spellings: [u8], word: [u8]) -> Bool {
  every slot in slots { slot.count == 0 or spelled(slot, spellings) != word }
}

spec fn hash_of(word: [u8], seed: u64) -> u64 {
  if word.size <= 1 << 48 { keys.hash_bytes(word, seed) } else { 0 }
}

spec fn home(slot_count: Int, hash: u64) -> Int {
  opaque

  claim if slot_count > 0 { 0 <= result < slot_count }

  if 0 < slot_count <= 1 << 56 { Int(hash & u64(slot_count - 1)) } else { 0 }
}

proof fn more_spellings_change_nothing(slots: [Slot], spellings: [u8], more: [u8], seed: u64) {
  require has_distinct_words(slots, spellings, seed)
  claim every slot in slots {
    slot.count == 0 or spelled(slot, spellings + more) == spelled(slot, spellings)
  }

  claim every word: List<u8> {
    uses_in(slots, spellings + more, word) == uses_in(slots, spellings, word)
  }
}

spec fn slot_with(slots: [Slot], spellings: [u8], word: [u8]) -> Int {
  slots.find_where(slot => slot.count > 0 and spelled(slot, spellings) == word) else -1
}

proof fn slots_have_the_uses(slots: [Slot], spellings: [u8], seed: u64) {
  require has_distinct_words(slots, spellings, seed)
  claim every word: List<u8> {
    at = slot_with(slots, spellings, word)
    uses_in(slots, spellings, word) == if at < 0 { 0 } else { slots[at].count }
  }
}
