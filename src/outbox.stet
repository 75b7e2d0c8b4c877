// Holds one core's words until there are enough for a shard to be worth locking. All of its room
// is allocated when it's made.
import masks
import ./keys { Key, pack }
import ./scanner { RunCount, run_room }
import ./shards { KeyCount, ShardNumber, Sharding, Shards, shard_count }

// A queue is sent once it has this many keys.
const keys_per_send = 512

// The rarer kinds of words are sent in smaller groups.
const group_size = 80
const group_bytes = 32 * group_size
type Filled = Int where 0 <= it < group_size

// The queues are checked after this many keys, so each has room for that many more.
const keys_per_check = 128
const queue_cells = 2 * (keys_per_send + keys_per_check) + 8

// Queue 2 * shard has that shard's keys of one integer, and the next has its keys of two. One more
// takes what a loop writes when it overshoots.
const queue_count = 2 * shard_count
const spare_queue = queue_count
type Queue = u32 where it <= spare_queue

fn start_of(queue: Queue) -> u32 { queue * queue_cells }

inline fn width_of(queue: Queue) -> u32 { 1 + queue % 2 }

// These hold the words that are too rare to need a loop without branches.
data WideKeys { parts: [u64; 3 * group_size] = [0; 3 * group_size], size: Filled = 0 }

data Counts {
  items: [KeyCount; group_size] = [KeyCount { key: [0, 0], count: 0 }; group_size],
  size: Filled = 0,
}

// Word i is from bounds[i] to bounds[i + 1].
data LongWords {
  bytes: [u8; group_bytes] = [0; group_bytes],
  bounds: [Size; group_size + 1] = [0; group_size + 1],
  size: Filled = 0,
}

pub type Outbox {
  sharding: Sharding,
  cells: List<u64> = List.filled((queue_count + 1) * queue_cells, 0),
  ends: List<u32> = List.filled_by(queue_count + 1, queue => start_of(u32(queue))),
  wide_keys: List<WideKeys> = List.filled(shard_count, WideKeys {}),
  counts: List<Counts> = List.filled(shard_count, Counts {}),
  long_words: List<LongWords> = List.filled(shard_count, LongWords {}),
} where ends.size == queue_count + 1

pub fn Outbox.new(sharding: Sharding) -> Outbox { Outbox { sharding } }

// Adds one use of each of the first `count` keys, whose halves are in `low` and `high`.
pub fn Outbox.add_keys(edit self, low: [u64; run_room], high: [u64; run_room], count: RunCount) {
  for from in 0..count by keys_per_check {
    to = from + keys_per_check
    var full = @enqueue(low[from..to], high[from..to], min(keys_per_check, count - from))
    while full != 0 {
      @send_queue(u32(masks.first_set_bit(full)))
      full = masks.clear_first_set_bit(full)
    }
  }
}

// Returns a bit for each queue that's ready to send.
simd fn Outbox.enqueue(edit self, low: [u64], high: [u64], count: Size) -> u64 {
  require low.size == keys_per_check, high.size == keys_per_check, count <= keys_per_check

  var queues = [Queue(0); keys_per_check]
  sharding = @sharding
  for from in 0..count by 16 {
    var chosen = [Queue(0); 16]
    for k in 0..16 {
      shard = sharding.of_key(low[from + k], high[from + k])
      chosen[k] = u32(2 * shard + Int(high[from + k] != 0))
    }

    for k in 0..16 {
      queues[from + k] = if from + k < count { chosen[k] } else { spare_queue }
    }
  }

  edit ends = @ends[..queue_count + 1]
  edit cells = @cells[..]
  ends[spare_queue] = start_of(spare_queue)

  // Four keys go through each step together, for the same reason as in WordCache.count_hits. A
  // key's high half is always written, and is written over if it's 0.
  for i in 0..count by 4 {
    (a, b, c, d) = (queues[i], queues[i + 1], queues[i + 2], queues[i + 3])
    (at_a, at_b) = (reserve(edit ends, a), reserve(edit ends, b))
    (at_c, at_d) = (reserve(edit ends, c), reserve(edit ends, d))

    // The queues are too large for the fastest cache. Fetching ahead for half of the keys is
    // enough.
    cells.prefetch(at_a + 16)
    cells.prefetch(at_c + 16)
    (cells[at_a], cells[at_a + 1]) = (low[i], high[i])
    (cells[at_b], cells[at_b + 1]) = (low[i + 1], high[i + 1])
    (cells[at_c], cells[at_c + 1]) = (low[i + 2], high[i + 2])
    (cells[at_d], cells[at_d + 1]) = (low[i + 3], high[i + 3])
  }

  masks.bitmask_x32(queue => ends[queue] >= full_ends[queue])
}

const full_ends: List<u32> = List.filled_by(queue_count, queue => {
  start_of(u32(queue)) + width_of(u32(queue)) * keys_per_send
})

inline fn reserve(edit ends: [u32], queue: Queue) -> Int {
  require ends.size == queue_count + 1

  at = ends[queue]
  ends[queue] = at + width_of(queue)
  at
}

fn Outbox.send_queue(edit self, queue: Queue) {
  shards.send_keys(queue / 2, width_of(queue), edit @cells[start_of(queue)..@ends[queue]])
  @ends[queue] = start_of(queue)
}

// Adds one use of a word of any length.
pub fn Outbox.add_word(edit self, word: [u8]) {
  shard = @sharding.of_word(word)
  if 16 < word.size <= 24 {
    @wide_keys[shard].add(shard, pack<3>(word))
  } else {
    @long_words[shard].add(shard, word)
  }
}

pub fn Outbox.add_count(edit self, key: Key<2>, count: Size) {
  shard = @sharding.of_key(key[0], key[1])
  @counts[shard].add(shard, KeyCount { key, count })
}

pub fn Outbox.send_all(edit self) {
  for queue in 0..queue_count { @send_queue(u32(queue)) }
  for shard in 0..shard_count {
    @wide_keys[shard].send(shard, @wide_keys[shard].size)
    @counts[shard].send(shard, @counts[shard].size)
    @long_words[shard].send(shard, @long_words[shard].size)
  }
}

inline fn WideKeys.add(edit self, shard: ShardNumber, key: Key<3>) {
  @parts[3 * @size..3 * @size + 3].copy_from(key)
  if @size + 1 < group_size { @size += 1 } else { @send(shard, group_size) }
}

fn WideKeys.send(edit self, shard: ShardNumber, size: Size) {
  if size > 0 { shards.send_keys(shard, 3, edit @parts[..3 * size]) }
  @size = 0
}

fn Counts.add(edit self, shard: ShardNumber, counted: KeyCount) {
  @items[@size] = counted
  if @size + 1 < group_size { @size += 1 } else { @send(shard, group_size) }
}

fn Counts.send(edit self, shard: ShardNumber, size: Size) {
  if size > 0 { Shards.add_counts(shard, @items[..size]) }
  @size = 0
}

fn LongWords.add(edit self, shard: ShardNumber, word: [u8]) {
  if word.size > group_bytes { return Shards.add_long_words(shard, word, [0, word.size]) }
  if @bounds[@size] + word.size > group_bytes { @send(shard, @size) }
  (start, end) = (@bounds[@size], @bounds[@size] + word.size)
  @bytes[start..end].copy_from(word)
  @bounds[@size + 1] = end
  if @size + 1 < group_size { @size += 1 } else { @send(shard, group_size) }
}

fn LongWords.send(edit self, shard: ShardNumber, size: Size) {
  if size > 0 { Shards.add_long_words(shard, @bytes, @bounds[..=size]) }
  @size = 0
}
