// Short words as integers, and the hash that places a word in a table.

// A word of up to 8 * n bytes, with zeros after it. No word has a zero byte, so the zeros mark its
// end, and a word never has the same key as a longer one that begins with it.
pub type Key<n> = [u64; n]

pub inline fn pack<n>(word: [u8]) -> Key<n> {
  require word.size <= 8 * n
  claim holds(result, word)

  var key = [u64(0); n]
  for i in 0..n { key[i] = word[min(8 * i, word.size)..].load_le64_padded() }
  key
}

// Returns one of several keys that are end to end.
pub inline fn at<n>(parts: [u64], index: Size) -> Key<n> {
  require n * index + n <= parts.size

  var key = [u64(0); n]
  for i in 0..n { key[i] = parts[n * index + i] }
  key
}

// Compares all the integers, with no branch.
pub inline fn are_equal<n>(a: Key<n>, b: Key<n>) -> Bool {
  claim result == (a == b)

  var differences = u64(0)
  for i in 0..n { differences |= a[i] ^ b[i] }
  differences == 0
}

// Calls `visit` with the word that the key holds.
pub inline fn unpack<n, R: Owned>(key: Key<n>, visit: fn([u8]) -> R) -> R {
  var bytes = [u8(0); 8 * n], size = 0
  for i in 0..n {
    bytes.store_le64(8 * i, key[i])
    size += key[i].bit_width().ceil_div(8)
  }

  visit(bytes[..size])
}

// Returns 0 if no byte is zero. Otherwise, its lowest bit is the top bit of the first such byte.
pub inline fn zeros_in(bytes: u64) -> u64 {
  (bytes -% 0x0101_0101_0101_0101) & ~bytes & 0x8080_8080_8080_8080
}

pub inline fn hash<n>(key: Key<n>, seed: u64) -> u64 {
  var state = seed
  for part in key { state = mix(state ^ part) }
  state
}

pub fn hash_bytes(word: [u8], seed: u64) -> u64 {
  var state = seed
  for at in 0..word.size by 8 { state = mix(state ^ word[at..].load_le64_padded()) }
  state
}

// Spreads each bit over the whole result. The factor is 2^64 over the golden ratio.
inline fn mix(bits: u64) -> u64 {
  factor = u64(0x9e37_79b9_7f4a_7c15)
  (bits *% factor) ^ bits.mul_high(factor)
}

// The key has the word's bytes in order, and then zeros.
spec fn holds(key: [u64], word: [u8]) -> Bool {
  word.size <= 8 * key.size and every i in 0..key.size {
    every k in 0..8 { u8.wrap(key[i] >> (8 * k)) == (word.get(8 * i + k) else 0) }
  }
}

// No key stands for two words, even if one is the beginning of the other.
pub proof fn one_word_for_each_key(key: [u64], a: [u8], b: [u8]) {
  require holds(key, a), holds(key, b), not a.has(0), not b.has(0)
  claim a == b

  // The key decides each byte of the first word.
  prove every at in 0..8 * key.size { (a.get(at) else 0) == u8.wrap(key[at / 8] >> (8 * (at % 8))) }

  // It decides the second word's too.
  prove every at in 0..8 * key.size { (b.get(at) else 0) == u8.wrap(key[at / 8] >> (8 * (at % 8))) }

  // So where one word ends, the other has a zero, which means that it ends too.
  prove (a.get(min(a.size, b.size)) else 0) == (b.get(min(a.size, b.size)) else 0)
}
