// Holds one core's words until there are enough for a shard to be worth locking.
import masks
import ./keys { Key, pack }
import ./scanner { RunCount, run_room }
import ./shards { KeyCount, Sharding, Shards, shard_count }

// A queue is sent once it has this many keys, or a list of longer words once it has this many
// bytes.
const keys_per_send = 512
const bytes_per_send = 2048

// The queues are checked after this many keys, so each has room for that many more.
const keys_per_check = 128
const queue_cells = 2 * (keys_per_send + keys_per_check) + 8

// Queue 2 * shard has that shard's keys of one integer, and the next has its keys of two. One more
// takes what a loop writes when it overshoots.
const queue_count = 2 * shard_count
const spare_queue = queue_count
type Queue = u32 where it <= spare_queue

fn start_of(queue: Queue) -> u32 { queue * queue_cells }

inline fn width_of(queue: Queue) -> u32 { 1 + queue % 2 }

// The words that are too rare to need a loop without branches.
data Sundries { three_wide: List<u64> = [], long_words: List<u8> = [], counts: List<KeyCount> = [] }

pub type Outbox {
  sharding: Sharding,
  cells: List<u64> = List.filled((queue_count + 1) * queue_cells, 0),
  ends: List<u32> = List.filled_by(queue_count + 1, queue => start_of(u32(queue))),
  sundries: List<Sundries> = List.filled(shard_count, Sundries {}),
} where ends.size == queue_count + 1

pub fn Outbox.new(sharding: Sharding) -> Outbox { Outbox { sharding } }

// Adds one use of each of the first `count` keys, whose halves are in `low` and `high`.
pub fn Outbox.add_keys(edit self, low: [u64; run_room], high: [u64; run_room], count: RunCount) {
  for from in 0..count by keys_per_check {
    to = from + keys_per_check
    var full = @enqueue(low[from..to], high[from..to], min(keys_per_check, count - from))
    while full != 0 {
      @send_queue(u32(masks.first_set_bit(full)))
      full = masks.clear_first_set_bit(full)
    }
  }
}

// Returns a bit for each queue that's ready to send.
simd fn Outbox.enqueue(edit self, low: [u64], high: [u64], count: Size) -> u64 {
  require low.size == keys_per_check, high.size == keys_per_check, count <= keys_per_check
  claim never allocates

  var queues = [Queue(0); keys_per_check]
  sharding = @sharding
  for from in 0..count by 16 {
    var chosen = [Queue(0); 16]
    for k in 0..16 {
      shard = sharding.of_key(low[from + k], high[from + k])
      chosen[k] = u32(2 * shard + Int(high[from + k] != 0))
    }

    for k in 0..16 {
      queues[from + k] = if from + k < count { chosen[k] } else { spare_queue }
    }
  }

  edit ends = @ends[..queue_count + 1]
  edit cells = @cells[..]
  ends[spare_queue] = start_of(spare_queue)

  // Four keys go through each step together, for the same reason as in WordCache.count_hits. A
  // key's high half is always written, and is written over if it's 0.
  for i in 0..count by 4 {
    (a, b, c, d) = (queues[i], queues[i + 1], queues[i + 2], queues[i + 3])
    (at_a, at_b) = (reserve(edit ends, a), reserve(edit ends, b))
    (at_c, at_d) = (reserve(edit ends, c), reserve(edit ends, d))

    // The queues are too large for the fastest cache. Fetching ahead for half of the keys is
    // enough.
    cells.prefetch(at_a + 16)
    cells.prefetch(at_c + 16)
    (cells[at_a], cells[at_a + 1]) = (low[i], high[i])
    (cells[at_b], cells[at_b + 1]) = (low[i + 1], high[i + 1])
    (cells[at_c], cells[at_c + 1]) = (low[i + 2], high[i + 2])
    (cells[at_d], cells[at_d + 1]) = (low[i + 3], high[i + 3])
  }

  masks.bitmask_x32(queue => ends[queue] >= full_ends[queue])
}

const full_ends: List<u32> = List.filled_by(queue_count, queue => {
  start_of(u32(queue)) + width_of(u32(queue)) * keys_per_send
})

inline fn reserve(edit ends: [u32], queue: Queue) -> Int {
  require ends.size == queue_count + 1

  at = ends[queue]
  ends[queue] = at + width_of(queue)
  at
}

fn Outbox.send_queue(edit self, queue: Queue) {
  Shards.add_keys(queue / 2, width_of(queue), edit @cells[start_of(queue)..@ends[queue]])
  @ends[queue] = start_of(queue)
}

// Adds one use of a word of any length.
pub fn Outbox.add_word(edit self, word: [u8]) {
  shard = @sharding.of_word(word)
  edit sundries = @sundries[shard]
  if 16 < word.size <= 24 {
    sundries.three_wide.extend(pack<3>(word))
  } else {
    sundries.long_words.extend(word)
    sundries.long_words.push(0)
  }

  if 8 * sundries.three_wide.size + sundries.long_words.size >= bytes_per_send {
    sundries.send(shard)
  }
}

pub fn Outbox.add_count(edit self, key: Key<2>, count: Size) {
  shard = @sharding.of_key(key[0], key[1])
  edit sundries = @sundries[shard]
  sundries.counts.push(KeyCount { key, count })
  if 24 * sundries.counts.size >= bytes_per_send { sundries.send(shard) }
}

fn Sundries.send(edit self, shard: Int) {
  if not @three_wide.is_empty() { Shards.add_keys(shard, 3, edit @three_wide) }
  if not @long_words.is_empty() { Shards.add_long_words(shard, @long_words) }
  if not @counts.is_empty() { Shards.add_counts(shard, @counts) }
  @three_wide.clear()
  @long_words.clear()
  @counts.clear()
}

pub fn Outbox.send_all(edit self) {
  for queue in 0..queue_count { @send_queue(u32(queue)) }
  for shard, edit sundries in @sundries { sundries.send(shard) }
}
