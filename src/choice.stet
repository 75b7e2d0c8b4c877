// For claims that follow uses from place to place. Each is made for every choice, so it covers both
// the total and each word's own count.
import ./keys { Key }

// One word, or none for all of them.
pub type Choice = List<u8>?

// Each of these is how many uses of the chosen words something stands for.
pub spec fn in_word(word: [u8], choice: Choice) -> Int {
  if choice is some(chosen) { Int(chosen == word) } else { 1 }
}

pub spec fn in_runs(runs: [List<u8>], choice: Choice) -> Int {
  claim choice is not none or result == runs.size

  runs.sum(run => in_word(run, choice))
}

pub spec fn in_key<n>(key: Key<n>, choice: Choice) -> Int {
  opaque

  claim 0 <= result <= 1 and (choice is not none or result == 1)

  if choice is some(word) { Int(keys.fits<n>(word) and key == keys.key_of<n>(word)) } else { 1 }
}

// These keys are end to end.
pub spec fn in_keys(width: Int, parts: [u64], choice: Choice) -> Int {
  match width {
    1 => keys.listed<1>(parts).sum(key => in_key<1>(key, choice))
    2 => keys.listed<2>(parts).sum(key => in_key<2>(key, choice))
    else => keys.listed<3>(parts).sum(key => in_key<3>(key, choice))
  }
}

// A key of two halves stands for a key of one if its high half is 0.
pub spec fn in_halves(low: u64, high: u64, choice: Choice) -> Int {
  if high == 0 { in_key<1>([low], choice) } else { in_key<2>([low, high], choice) }
}

pub spec fn in_all_halves(low: [u64], high: [u64], count: Int, choice: Choice) -> Int {
  require 0 <= count <= low.size, count <= high.size

  range_list(0, count).sum(i => in_halves(low[i], high[i], choice))
}

pub proof fn one_more_key<n>(parts: [u64], key: Key<n>) {
  require parts.size % n == 0
  claim every choice: Choice {
    in_keys(n, parts + key, choice) == in_keys(n, parts, choice) + in_key<n>(key, choice)
  }

  prove keys.listed<n>(parts + key) == keys.listed<n>(parts) + [key]
}

pub proof fn more_halves(low: [u64], high: [u64], from: Int, to: Int, count: Int) {
  require 0 <= from <= from + count <= to <= min(low.size, high.size)
  decreases count
  claim every choice: Choice {
    in_all_halves(low, high, from + count, choice)
      == in_all_halves(low, high, from, choice)
        + in_all_halves(low[from..to], high[from..to], count, choice)
  }

  if count > 0 { more_halves(low, high, from, to, count - 1) }
}

pub proof fn keys_are_counted(width: Int, parts: [u64]) {
  require 1 <= width <= 3
  claim in_keys(width, parts, none) == parts.size / width
  claim every word: List<u8> {
    in_keys(width, parts, word) == match width {
      1 => keys.uses_among<1>(parts, word)
      2 => keys.uses_among<2>(parts, word)
      else => keys.uses_among<3>(parts, word)
    }
  } by {
    word_is_counted<1>(parts, word)
    word_is_counted<2>(parts, word)
    word_is_counted<3>(parts, word)
  }
}

proof fn word_is_counted<n>(parts: [u64], word: [u8]) {
  claim keys.listed<n>(parts).sum(key => in_key<n>(key, word)) == keys.uses_among<n>(parts, word)

  prove every key in keys.listed<n>(parts) {
    in_key<n>(key, word) == Int(keys.fits<n>(word) and key == keys.key_of<n>(word))
  }
}

pub proof fn key_stands_for_word<n>(key: Key<n>, word: [u8]) {
  require keys.holds(key, word), keys.fits<n>(word)
  claim every choice: Choice { in_key<n>(key, choice) == in_word(word, choice) } by {
    keys.identifies(key, word)
  }
}

pub proof fn halves_stand_for_word(low: u64, high: u64, word: [u8]) {
  require keys.holds([low, high], word), word.size > 0, not word.has(0)
  claim low != 0
  claim every choice: Choice { in_halves(low, high, choice) == in_word(word, choice) }

  if word.size > 8 {
    key_stands_for_word<2>([low, high], word)
  } else {
    key_stands_for_word<1>([low], word)
  }
}
