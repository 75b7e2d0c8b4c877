// Holds one core's words until there are enough for a shard to be worth locking. All of its room
// is allocated when it's made.
import ./choice {
  Choice, in_all_halves, in_key, in_keys, in_word, key_stands_for_word, one_more_key,
}
import ./keys { Key, pack }
import ./queues { Queues, keys_per_check }
import ./scanner { RunCount, run_room }
import ./shards { KeyCount, ShardNumber, Sharding, Shards, in_counts, in_words, sent, shard_count }

// The rarer kinds of words are sent in smaller groups.
const group_size = 80
const group_bytes = 32 * group_size
type Filled = Int where 0 <= it < group_size

// These hold the words that are too rare to need a loop without branches.
data WideKeys { parts: [u64; 3 * group_size] = [0; 3 * group_size], size: Filled = 0 }

data Counts {
  items: [KeyCount; group_size] = [KeyCount { key: [0, 0], count: 0 }; group_size],
  size: Filled = 0,
}

// Word i is from bounds[i] to bounds[i + 1].
data LongWords {
  bytes: [u8; group_bytes] = [0; group_bytes],
  bounds: [Size; group_size + 1] = [0; group_size + 1],
  size: Filled = 0,
}

pub type Outbox {
  sharding: Sharding,
  queues: Queues,
  wide_keys: List<WideKeys> = List.filled(shard_count, WideKeys {}),
  counts: List<Counts> = List.filled(shard_count, Counts {}),
  long_words: List<LongWords> = List.filled(shard_count, LongWords {}),
}

pub fn Outbox.new(sharding: Sharding) -> Outbox { Outbox { sharding, queues: Queues.new() } }

// Adds one use of each of the first `count` keys, whose halves are in `low` and `high`.
pub fn Outbox.add_keys(edit self, low: [u64; run_room], high: [u64; run_room], count: RunCount) {
  for from in 0..count by keys_per_check {
    to = from + keys_per_check
    @queues.add(@sharding, low[from..to], high[from..to], min(keys_per_check, count - from))
  }
}

// Adds one use of a word of any length.
pub fn Outbox.add_word(edit self, word: [u8]) {
  shard = @sharding.of_word(word)
  if 16 < word.size <= 24 {
    @wide_keys[shard].add(shard, pack<3>(word))
  } else {
    @long_words[shard].add(shard, word)
  }
}

pub fn Outbox.add_count(edit self, key: Key<2>, count: Size) {
  shard = @sharding.of_key(key[0], key[1])
  @counts[shard].add(shard, KeyCount { key, count })
}

pub fn Outbox.send_all(edit self) {
  @queues.send_all()
  for shard in 0..shard_count {
    @wide_keys[shard].send(shard, @wide_keys[shard].size)
    @counts[shard].send(shard, @counts[shard].size)
    @long_words[shard].send(shard, @long_words[shard].size)
  }
}

inline fn WideKeys.add(edit self, shard: ShardNumber, key: Key<3>) {
  @parts[3 * @size..3 * @size + 3].copy_from(key)
  if @size + 1 < group_size { @size += 1 } else { @send(shard, group_size) }
}

fn WideKeys.send(edit self, shard: ShardNumber, size: Size) {
  if size > 0 { shards.send_keys(shard, 3, edit @parts[..3 * size]) }
  @size = 0
}

fn Counts.add(edit self, shard: ShardNumber, counted: KeyCount) {
  @items[@size] = counted
  if @size + 1 < group_size { @size += 1 } else { @send(shard, group_size) }
}

fn Counts.send(edit self, shard: ShardNumber, size: Size) {
  if size > 0 { Shards.add_counts(shard, @items[..size]) }
  @size = 0
}

fn LongWords.add(edit self, shard: ShardNumber, word: [u8]) {
  if word.size > group_bytes { return Shards.add_long_words(shard, word, [0, word.size]) }
  if @bounds[@size] + word.size > group_bytes { @send(shard, @size) }
  (start, end) = (@bounds[@size], @bounds[@size] + word.size)
  @bytes[start..end].copy_from(word)
  @bounds[@size + 1] = end
  if @size + 1 < group_size { @size += 1 } else { @send(shard, group_size) }
}

fn LongWords.send(edit self, shard: ShardNumber, size: Size) {
  if size > 0 { Shards.add_long_words(shard, @bytes, @bounds[..=size]) }
  @size = 0
}
