// Short words as integers, and the hash that places a word in a table.

// A word of up to 8 * n bytes, with zeros after it. No word has a zero byte, so the zeros mark its
// end, and a word never has the same key as a longer one that begins with it.
pub type Key<n> = [u64; n]

pub inline fn pack<n>(word: [u8]) -> Key<n> {
  require word.size <= 8 * n
  claim holds(result, word)

  var key = [u64(0); n]
  for i in 0..n { key[i] = word[min(8 * i, word.size)..].load_le64_padded() }
  key
}

// Returns one of several keys that are end to end.
pub inline fn at<n>(parts: [u64], index: Size) -> Key<n> {
  require n * index + n <= parts.size
  claim result == listed<n>(parts)[index]

  var key = [u64(0); n]
  for i in 0..n { key[i] = parts[n * index + i] }
  key
}

// Replaces one of several keys that are end to end.
pub inline fn put<n>(edit parts: [u64], index: Size, key: Key<n>) {
  require n * index + n <= parts.size
  claim every i in 0..parts.size / n {
    listed<n>(parts)[i] == if i == index { key } else { listed<n>(old parts)[i] }
  }

  parts[n * index..][..n].copy_from(key)
}

// Compares all the integers, with no branch.
pub inline fn are_equal<n>(a: Key<n>, b: Key<n>) -> Bool {
  claim result == (a == b)

  var differences = u64(0)
  for i in 0..n { differences |= a[i] ^ b[i] }
  differences == 0
}

// Writes the word that the key holds at the start of `bytes`, and returns its size.
pub inline fn unpack<n>(key: Key<n>, edit bytes: [u8]) -> Size {
  require bytes.size >= 8 * n
  claim result <= 8 * n
  claim if is_whole(key) { fits<n>(bytes[..result]) and holds(key, bytes[..result]) }

  var size = 0
  for i in 0..n {
    invariant every j in 0..8 * i { bytes[j] == byte_of(key, j) }
    invariant if i > 0 and is_whole(key) { size == 8 * (i - 1) + bytes_in(key[i - 1]) }

    bytes.store_le64(8 * i, key[i])
    size += bytes_in(key[i])
  }

  size
}

inline fn bytes_in(part: u64) -> Int {
  claim 0 <= result <= 8
  claim if zeros_in(part) == 0 { result == 8 }
  claim if part != 0 { result > 0 }
  claim if part == up_to_zero(part) {
    every k in 0..8 { (u8.wrap(part >> (8 * k)) != 0) == (k < result) }
  }

  part.bit_width().ceil_div(8)
}

// Calls `visit` with the word that the key holds.
pub inline fn with_word<n, R: Owned>(key: Key<n>, visit: fn([u8]) -> R) -> R {
  var bytes = [u8(0); 8 * n]
  size = unpack(key, edit bytes)
  visit(bytes[..size])
}

// Returns true if the key holds a word that needs all of its integers.
pub inline fn is_whole<n>(key: Key<n>) -> Bool {
  key[..n - 1].all(part => zeros_in(part) == 0)
    and key[n - 1] != 0
    and key[n - 1] == up_to_zero(key[n - 1])
}

// Clears the bytes after the first one that's zero.
pub inline fn up_to_zero(bytes: u64) -> u64 {
  zeros = zeros_in(bytes)
  bytes & (zeros ^ (zeros -% 1))
}

// Returns 0 if no byte is zero. Otherwise, its lowest bit is the top bit of the first such byte.
pub inline fn zeros_in(bytes: u64) -> u64 {
  (bytes -% 0x0101_0101_0101_0101) & ~bytes & 0x8080_8080_8080_8080
}

pub inline fn hash<n>(key: Key<n>, seed: u64) -> u64 {
  var state = seed
  for part in key { state = mix(state ^ part) }
  state
}

pub fn hash_bytes(word: [u8], seed: u64) -> u64 {
  var state = seed
  for at in 0..word.size by 8 { state = mix(state ^ word[at..].load_le64_padded()) }
  state
}

// Spreads each bit over the whole result. The factor is 2^64 over the golden ratio.
inline fn mix(bits: u64) -> u64 {
  factor = u64(0x9e37_79b9_7f4a_7c15)
  (bits *% factor) ^ bits.mul_high(factor)
}

// The keys that are end to end in `parts`.
pub spec fn listed<n>(parts: [u64]) -> [Key<n>] {
  claim result.size == parts.size / n
  claim every index in 0..result.size {
    every i in 0..n { result[index][i] == parts[n * index + i] }
  }

  range_list(0, parts.size / n).map(index => key_at<n>(parts, index))
}

pub spec fn uses_among<n>(parts: [u64], word: [u8]) -> Int {
  if fits<n>(word) { listed<n>(parts).count_of(key_of<n>(word)) } else { 0 }
}

spec fn key_at<n>(parts: [u64], index: Int) -> Key<n> {
  claim every i in 0..n { result[i] == (parts.get(n * index + i) else 0) }

  var key = [u64(0); n]
  for i in 0..n { key[i] = parts.get(n * index + i) else 0 }
  key
}

// The word belongs in a key of n integers.
pub spec fn fits<n>(word: [u8]) -> Bool { 8 * (n - 1) < word.size <= 8 * n and not word.has(0) }

// The key that stands for a word.
pub spec fn key_of<n>(word: [u8]) -> Key<n> {
  opaque

  claim if word.size <= 8 * n { holds(result, word) }

  if word.size <= 8 * n { pack<n>(word) } else { [u64(0); n] }
}

// Just one word has this key.
pub proof fn identifies<n>(key: Key<n>, word: [u8]) {
  require holds(key, word), fits<n>(word)
  claim key == key_of<n>(word)
  claim every other: List<u8> {
    if fits<n>(other) and key_of<n>(other) == key { other == word }
  }

  one_key_for_each_word(key, key_of<n>(word), word)
  prove every other: List<u8> {
    if fits<n>(other) and key_of<n>(other) == key { other == word }
  }
}

// The key has the word's bytes in order, and then zeros.
pub spec fn holds(key: [u64], word: [u8]) -> Bool {
  word.size <= 8 * key.size and every i in 0..key.size {
    every k in 0..8 { u8.wrap(key[i] >> (8 * k)) == (word.get(8 * i + k) else 0) }
  }
}

spec fn byte_of(key: [u64], at: Int) -> u8 {
  require 0 <= at < 8 * key.size

  u8.wrap(key[at / 8] >> (8 * (at % 8)))
}

// No word has two keys.
pub proof fn one_key_for_each_word(a: [u64], b: [u64], word: [u8]) {
  require holds(a, word), holds(b, word), a.size == b.size
  claim a == b
}

// No key stands for two words, even if one is the beginning of the other.
pub proof fn one_word_for_each_key(key: [u64], a: [u8], b: [u8]) {
  require holds(key, a), holds(key, b), not a.has(0), not b.has(0)
  claim a == b

  // The key decides each byte of the first word.
  prove every at in 0..8 * key.size { (a.get(at) else 0) == u8.wrap(key[at / 8] >> (8 * (at % 8))) }

  // It decides the second word's too.
  prove every at in 0..8 * key.size { (b.get(at) else 0) == u8.wrap(key[at / 8] >> (8 * (at % 8))) }

  // So where one word ends, the other has a zero, which means that it ends too.
  prove (a.get(min(a.size, b.size)) else 0) == (b.get(min(a.size, b.size)) else 0)
}
