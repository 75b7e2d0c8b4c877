// For claims that follow uses from place to place. Each is made for every choice, so it covers both
// the total and each word's own count.
import ./keys { Key }

// One word, or none for all of them.
pub type Choice = List<u8>?

// Each of these is how many uses of the chosen words something stands for.
pub spec fn in_word(word: [u8], choice: Choice) -> Int {
  if choice is some(chosen) { Int(chosen == word) } else { 1 }
}

pub spec fn in_key<n>(key: Key<n>, choice: Choice) -> Int {
  opaque

  claim 0 <= result <= 1 and (choice is not none or result == 1)

  if choice is some(word) { Int(keys.fits<n>(word) and key == keys.key_of<n>(word)) } else { 1 }
}

// A key of two halves stands for a key of one if its high half is 0.
pub spec fn in_halves(low: u64, high: u64, choice: Choice) -> Int {
  if high == 0 { in_key<1>([low], choice) } else { in_key<2>([low, high], choice) }
}

pub spec fn in_all_halves(low: [u64], high: [u64], count: Int, choice: Choice) -> Int {
  require 0 <= count <= low.size, count <= high.size

  range_list(0, count).sum(i => in_halves(low[i], high[i], choice))
}

pub proof fn key_stands_for_word<n>(key: Key<n>, word: [u8]) {
  require keys.holds(key, word), keys.fits<n>(word)
  claim every choice: Choice { in_key<n>(key, choice) == in_word(word, choice) } by {
    keys.identifies(key, word)
    unfold in_key<n>(key, choice)
  }
}

pub proof fn halves_stand_for_word(low: u64, high: u64, word: [u8]) {
  require keys.holds([low, high], word), word.size > 0, not word.has(0)
  claim low != 0
  claim every choice: Choice { in_halves(low, high, choice) == in_word(word, choice) }

  prove u8.wrap(low) == word[0] and u8.wrap(high) == (word.get(8) else 0)

  if word.size > 8 {
    key_stands_for_word<2>([low, high], word)
  } else {
    keys.same_bytes(high, 0)
    key_stands_for_word<1>([low], word)
  }
}
