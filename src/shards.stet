// The tallies that all cores count into. Each word belongs to one shard, and each shard has its own
// lock, so cores seldom wait for each other and no word is stored twice.
import ./choice { Choice, in_halves, in_keys, in_word }
import ./keys { Key }
import ./tally { Tally, Width }

const shard_bits = 4
pub const shard_count = 1 << shard_bits
pub type ShardNumber = Int where 0 <= it < shard_count

pub data KeyCount { key: Key<2>, count: Size }

pub spec fn KeyCount.uses(self, choice: Choice) -> Int {
  if in_halves(@key[0], @key[1], choice) == 0 { 0 } else { @count }
}

// A lock is slow to take, so each operation adds many words.
pub port Shards {
  // The keys are end to end, and are overwritten. So a claim about the call reads `given`.
  add_keys(shard: Int, width: Width, edit parts: [u64], given: ProofOnly<List<u64>>)
    proved require given == parts

  add_counts(shard: Int, counts: [KeyCount])

  // Word i is from bounds[i] to bounds[i + 1].
  add_long_words(shard: Int, bytes: [u8], bounds: [Size])
}

pub fn send_keys(shard: Int, width: Width, edit parts: [u64]) {
  claim every choice: Choice { sent(choice) == in_keys(width, old parts, choice) }

  given: ProofOnly<List<u64>> = proof_only(parts)
  Shards.add_keys(shard, width, edit parts, given)
}

// How many uses of the chosen words a function has sent to the shards.
pub spec fn sent(choice: Choice) -> Int {
  Shards.add_keys.calls.sum(call => in_keys(call.args.width, call.args.given, choice))
    + Shards.add_counts.calls.sum(call => in_counts(call.args.counts, choice))
    + Shards.add_long_words.calls.sum(call => in_words(call.args.bytes, call.args.bounds, choice))
}

pub spec fn in_counts(counts: [KeyCount], choice: Choice) -> Int {
  counts.sum(counted => counted.uses(choice))
}

pub spec fn in_words(bytes: [u8], bounds: [Size], choice: Choice) -> Int {
  if bounds.size < 2 { return 0 }
  (start, end) = (bounds[bounds.size - 2], bounds[bounds.size - 1])
  last = if 0 <= start <= end <= bytes.size { in_word(bytes[start..end], choice) } else { 0 }
  in_words(bytes, bounds[..bounds.size - 1], choice) + last
}

// A shard's tally gains just the uses that it's sent.
pub locked type Shard { tally: Tally }

pub Shard is Shards {
  fn add_keys(
    edit self,
    _shard: Int,
    width: Width,
    edit parts: [u64],
    _given: ProofOnly<List<u64>>,
  ) {
    claim every choice: Choice {
      @tally.held(choice) == (old @tally).held(choice) + in_keys(width, old parts, choice)
    }

    @tally.add_keys(width, edit parts)
  }

  fn add_counts(edit self, _shard: Int, counts: [KeyCount]) {
    claim every choice: Choice {
      @tally.held(choice) == (old @tally).held(choice) + in_counts(counts, choice)
    }

    for counted in counts { @tally.prefetch(counted.key) }
    for at, counted in counts {
      invariant every choice: Choice {
        @tally.held(choice) == (old @tally).held(choice) + in_counts(counts[..at], choice)
      }

      @tally.add_halves(counted.key, counted.count)
    }
  }

  fn add_long_words(edit self, _shard: Int, bytes: [u8], bounds: [Size]) {
    claim every choice: Choice {
      @tally.held(choice) == (old @tally).held(choice) + in_words(bytes, bounds, choice)
    }

    for i in 1..bounds.size {
      invariant every choice: Choice {
        @tally.held(choice)
          == (old @tally).held(choice) + in_words(bytes, bounds.first_items(i), choice)
      }

      @tally.add(bytes[bounds[i - 1]..bounds[i]], 1)
    }
  }
}

// Decides which shard each word belongs to. It's cheaper than a table's hash, since an uneven split
// only costs time.
pub type Sharding { factor: u64 }

pub fn Sharding.new(seed: u64) -> Sharding { Sharding { factor: keys.hash([2], seed) | 1 } }

pub inline fn Sharding.of_key(self, low: u64, high: u64) -> ShardNumber {
  Int(((low +% high) *% @factor) >> (64 - shard_bits))
}

// A key of up to two integers goes where its halves would.
pub inline fn Sharding.of_parts<n>(self, key: Key<n>) -> ShardNumber {
  var high = u64(0)
  for part in key[1..] { high +%= part }
  @of_key(key[0], high)
}

// The shard that a word belongs to.
pub spec fn Sharding.shard_of(self, word: [u8]) -> Int {
  claim 0 <= result < shard_count

  if word.size <= 8 { return @of_parts(keys.key_of<1>(word)) }
  if word.size <= 16 { return @of_parts(keys.key_of<2>(word)) }
  if word.size <= 24 { return @of_parts(keys.key_of<3>(word)) }
  if word.size <= 1 << 48 { @of_long_word(word) } else { 0 }
}

pub fn Sharding.of_word(self, word: [u8]) -> ShardNumber {
  claim result == @shard_of(word)

  match word.size {
    0..=8 => @of_parts(keys.pack<1>(word))
    9..=16 => @of_parts(keys.pack<2>(word))
    17..=24 => @of_parts(keys.pack<3>(word))
    else => @of_long_word(word)
  }
}

fn Sharding.of_long_word(self, word: [u8]) -> ShardNumber {
  Int(keys.hash_bytes(word, @factor) >> (64 - shard_bits))
}

pub fn new(seed: u64) -> List<Shard> {
  List.filled_by(shard_count, _ => Shard { tally: Tally.new(seed) })
}

pub fn into_tallies(take shards: List<Shard>) -> List<Tally> {
  var tallies = List<Tally>()
  for shard in take shards { tallies.push(take shard.tally) }
  tallies
}
