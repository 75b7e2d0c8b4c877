// The tallies that all cores count into. Each word belongs to one shard, and each shard has its own
// lock, so cores seldom wait for each other and no word is stored twice.
import ./choice { Choice, in_halves }
import ./keys { Key }
import ./tally { Tally, Width }

const shard_bits = 4
pub const shard_count = 1 << shard_bits
pub type ShardNumber = Int where 0 <= it < shard_count

pub data KeyCount { key: Key<2>, count: Size }

pub spec fn KeyCount.uses(self, choice: Choice) -> Int {
  if in_halves(@key[0], @key[1], choice) == 0 { 0 } else { @count }
}

// A lock is slow to take, so each operation adds many words.
pub port Shards {
  // The keys are end to end, and are overwritten.
  add_keys(shard: Int, width: Width, edit parts: [u64])
  add_counts(shard: Int, counts: [KeyCount])

  // Word i is from bounds[i] to bounds[i + 1].
  add_long_words(shard: Int, bytes: [u8], bounds: [Size])
}

pub locked type Shard { tally: Tally }

pub Shard is Shards {
  fn add_keys(edit self, _shard: Int, width: Width, edit parts: [u64]) {
    @tally.add_keys(width, edit parts)
  }

  fn add_counts(edit self, _shard: Int, counts: [KeyCount]) {
    for counted in counts { @tally.prefetch(counted.key) }
    for counted in counts {
      keys.with_word(counted.key, word => @tally.add(word, counted.count))
    }
  }

  fn add_long_words(edit self, _shard: Int, bytes: [u8], bounds: [Size]) {
    for i in 1..bounds.size { @tally.add(bytes[bounds[i - 1]..bounds[i]], 1) }
  }
}

// Decides which shard each word belongs to. It's cheaper than a table's hash, since an uneven split
// only costs time.
pub type Sharding { factor: u64 }

pub fn Sharding.new(seed: u64) -> Sharding { Sharding { factor: keys.hash([2], seed) | 1 } }

pub inline fn Sharding.of_key(self, low: u64, high: u64) -> ShardNumber {
  Int(((low +% high) *% @factor) >> (64 - shard_bits))
}

// This is `of_word`, for claims.
pub spec fn Sharding.shard_of(self, word: [u8]) -> Int {
  opaque

  claim 0 <= result < shard_count

  if word.size <= 1 << 48 { @of_word(word) } else { 0 }
}

pub fn Sharding.of_word(self, word: [u8]) -> ShardNumber {
  if word.size > 16 {
    return Int(keys.hash_bytes(word, @factor) >> (64 - shard_bits))
  }

  [low, high] = keys.pack<2>(word)
  @of_key(low, high)
}

pub fn new(seed: u64) -> List<Shard> {
  List.filled_by(shard_count, _ => Shard { tally: Tally.new(seed) })
}

pub fn into_tallies(take shards: List<Shard>) -> List<Tally> {
  var tallies = List<Tally>()
  for shard in take shards { tallies.push(take shard.tally) }
  tallies
}
