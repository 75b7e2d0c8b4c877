// Holds one core's words until there are enough for a shard to be worth locking. All of its room
// is allocated when it's made.
import ./choice {
  Choice, in_all_halves, in_key, in_keys, in_word, key_stands_for_word, more_halves, one_more_key,
}
import ./keys { Key, pack }
import ./queues { Queues, keys_per_check }
import ./scanner { RunCount, run_room }
import ./shards { KeyCount, ShardNumber, Sharding, Shards, in_counts, in_words, sent, shard_count }

// The rarer kinds of words are sent in smaller groups.
const group_size = 80
const group_bytes = 32 * group_size
type Filled = Int where 0 <= it < group_size

// These hold the words that are too rare to need a loop without branches.
data WideKeys { parts: [u64; 3 * group_size] = [0; 3 * group_size], size: Filled = 0 }

data Counts {
  items: [KeyCount; group_size] = [KeyCount { key: [0, 0], count: 0 }; group_size],
  size: Filled = 0,
}

// Word i is from bounds[i] to bounds[i + 1].
type LongWords {
  bytes: [u8; group_bytes] = [0; group_bytes],
  bounds: [Size; group_size + 1] = [0; group_size + 1],
  size: Filled = 0,
}
  claim every i in 0..@size { @bounds[i] <= @bounds[@size] }

pub type Outbox {
  sharding: Sharding,
  queues: Queues,
  wide_keys: List<WideKeys> = List.filled(shard_count, WideKeys {}),
  counts: List<Counts> = List.filled(shard_count, Counts {}),
  long_words: List<LongWords> = List.filled(shard_count, LongWords {}),
} where wide_keys.size == shard_count, counts.size == shard_count, long_words.size == shard_count

// How many uses of the chosen words are waiting. Each method claims that what it's given is either
// waiting or sent.
pub spec fn Outbox.held(self, choice: Choice) -> Int {
  @queues.held(choice)
    + @wide_keys.sum(group => group.held(choice))
    + @counts.sum(group => group.held(choice))
    + @long_words.sum(group => group.held(choice))
}

spec fn WideKeys.held(self, choice: Choice) -> Int {
  claim @size > 0 or result == 0

  in_keys(3, @parts[..3 * @size], choice)
}

spec fn Counts.held(self, choice: Choice) -> Int { in_counts(@items[..@size], choice) }
spec fn LongWords.held(self, choice: Choice) -> Int { in_words(@bytes, @bounds[..=@size], choice) }

pub fn Outbox.new(sharding: Sharding) -> Outbox {
  claim every choice: Choice { result.held(choice) == 0 }

  Outbox { sharding, queues: Queues.new() }
}

// Adds one use of each of the first `count` keys, whose halves are in `low` and `high`.
pub fn Outbox.add_keys(edit self, low: [u64; run_room], high: [u64; run_room], count: RunCount) {
  claim every choice: Choice {
    @held(choice) + sent(choice)
      == (old self).held(choice) + in_all_halves(low, high, count, choice)
  }

  for from in 0..count by keys_per_check {
    (to, size) = (from + keys_per_check, min(keys_per_check, count - from))
    proof more_halves(low, high, from, to, size)
    @queues.add(@sharding, low[from..to], high[from..to], size)
  }
}

// Adds one use of a word of any length.
pub fn Outbox.add_word(edit self, word: [u8]) {
  proved require word.size > 24 or not word.has(0)
  claim every choice: Choice {
    @held(choice) + sent(choice) == (old self).held(choice) + in_word(word, choice)
  }

  shard = @sharding.of_word(word)
  if 16 < word.size <= 24 {
    key = pack<3>(word)
    proof key_stands_for_word(key, word)
    @wide_keys[shard].add(shard, key)
  } else {
    @long_words[shard].add(shard, word)
  }
}

pub fn Outbox.add_count(edit self, counted: KeyCount) {
  claim every choice: Choice {
    @held(choice) + sent(choice) == (old self).held(choice) + counted.uses(choice)
  }

  shard = @sharding.of_key(counted.key[0], counted.key[1])
  @counts[shard].add(shard, counted)
}

pub fn Outbox.send_all(edit self) {
  claim every choice: Choice {
    @held(choice) == 0 and sent(choice) == (old self).held(choice)
  }

  @queues.send_all()
  for shard in 0..shard_count {
    invariant every choice: Choice { @held(choice) + sent(choice) == (old self).held(choice) }
    invariant every done in 0..shard {
      @wide_keys[done].size == 0 and @counts[done].size == 0 and @long_words[done].size == 0
    }

    @wide_keys[shard].send(shard, @wide_keys[shard].size)
    @counts[shard].send(shard, @counts[shard].size)
    @long_words[shard].send(shard, @long_words[shard].size)
  }
}

inline fn WideKeys.add(edit self, shard: ShardNumber, key: Key<3>) {
  claim every choice: Choice {
    @held(choice) + sent(choice) == (old self).held(choice) + in_key<3>(key, choice)
  }

  @parts[3 * @size..3 * @size + 3].copy_from(key)
  proof one_more_key<3>((old @parts)[..3 * @size], key)
  if @size + 1 < group_size { @size += 1 } else { @send(shard, group_size) }
}

fn WideKeys.send(edit self, shard: ShardNumber, size: Size) {
  require size <= group_size
  claim @size == 0
    and every choice: Choice { sent(choice) == in_keys(3, (old @parts)[..3 * size], choice) }

  if size > 0 { shards.send_keys(shard, 3, edit @parts[..3 * size]) }
  @size = 0
}

fn Counts.add(edit self, shard: ShardNumber, counted: KeyCount) {
  claim every choice: Choice {
    @held(choice) + sent(choice) == (old self).held(choice) + counted.uses(choice)
  }

  @items[@size] = counted
  if @size + 1 < group_size { @size += 1 } else { @send(shard, group_size) }
}

fn Counts.send(edit self, shard: ShardNumber, size: Size) {
  require size <= group_size
  claim @size == 0
    and every choice: Choice { sent(choice) == in_counts((old @items)[..size], choice) }

  if size > 0 { Shards.add_counts(shard, @items[..size]) }
  @size = 0
}

fn LongWords.add(edit self, shard: ShardNumber, word: [u8]) {
  claim every choice: Choice {
    @held(choice) + sent(choice) == (old self).held(choice) + in_word(word, choice)
  }

  if word.size > group_bytes { return Shards.add_long_words(shard, word, [0, word.size]) }
  if @bounds[@size] + word.size > group_bytes { @send(shard, @size) }
  spec before = self
  (start, end) = (@bounds[@size], @bounds[@size] + word.size)
  @bytes[start..end].copy_from(word)
  @bounds[@size + 1] = end
  proof later_bytes_change_nothing(before.bytes, @bytes, before.bounds[..=@size], start)
  if @size + 1 < group_size { @size += 1 } else { @send(shard, group_size) }
}

fn LongWords.send(edit self, shard: ShardNumber, size: Size) {
  require size <= group_size
  claim @size == 0 and every choice: Choice {
    sent(choice) == in_words(old @bytes, (old @bounds)[..=size], choice)
  }

  if size > 0 { Shards.add_long_words(shard, @bytes, @bounds[..=size]) }
  @size = 0
}

proof fn later_bytes_change_nothing(before: [u8], after: [u8], bounds: [Size], end: Int) {
  require 0 <= end <= before.size, before.size == after.size, before[..end] == after[..end]
  require every bound in bounds { bound <= end }
  decreases bounds.size
  claim every choice: Choice {
    in_words(after, bounds, choice) == in_words(before, bounds, choice)
  }

  if bounds.size >= 2 {
    later_bytes_change_nothing(before, after, bounds[..bounds.size - 1], end)
  }
}
