// One core's queues of keys of up to 16 bytes, which wait until a shard is worth locking.
part proofs/queues

import masks
import ./choice { Choice, in_all_halves, in_halves, in_keys, one_more_key }
import ./shards { Sharding, sent, shard_count }

// A queue is sent once it has this many keys.
pub const keys_per_send = 512

// The queues are checked after this many keys, so each has room for that many more.
pub const keys_per_check = 128
const queue_cells = 2 * (keys_per_send + keys_per_check) + 8

// Queue 2 * shard has that shard's keys of one integer, and the next has its keys of two. One more
// takes what a loop writes when it overshoots.
const queue_count = 2 * shard_count
const spare_queue = queue_count
type Queue = u32 where it <= spare_queue

fn start_of(queue: Queue) -> u32 { queue * queue_cells }

inline fn width_of(queue: Queue) -> u32 { 1 + queue % 2 }

pub type Queues { cells: List<u64>, ends: List<u32> } where ends.size == queue_count + 1
  // None is full, so none can run into the next before it's checked again.
  claim have_at_most(@cells, @ends, keys_per_send - 1)

// How many uses of the chosen words are waiting.
pub spec fn Queues.held(self, choice: Choice) -> Int { held_in(@cells, @ends, choice) }

pub fn Queues.new() -> Queues {
  claim every choice: Choice { result.held(choice) == 0 }

  cells = List.filled((queue_count + 1) * queue_cells, u64(0))
  ends = List.filled_by(queue_count + 1, queue => start_of(u32(queue)))
  proof nothing_is_held(cells, ends)
  Queues { cells, ends }
}

// Adds one use of each of the first `count` keys, whose halves are in `low` and `high`.
pub inline fn Queues.add(edit self, sharding: Sharding, low: [u64], high: [u64], count: Size) {
  require low.size == keys_per_check, high.size == keys_per_check, count <= keys_per_check
  claim every choice: Choice {
    @held(choice) + sent(choice)
      == (old self).held(choice) + in_all_halves(low, high, count, choice)
  }

  var full = enqueue(edit @cells, edit @ends, sharding, low, high, count)
  while full != 0 {
    invariant every queue in 0..64 { has_bit(full, queue) == is_full(@ends, queue) }

    // A queue that's sent moves its uses from one term to the other.
    invariant every choice: Choice {
      held_in(@cells, @ends, choice) + sent(choice)
        == (old self).held(choice) + in_all_halves(low, high, count, choice)
    }

    send(edit @cells, edit @ends, u32(masks.first_set_bit(full)))
    full = masks.clear_first_set_bit(full)
  }
}

pub fn Queues.send_all(edit self) {
  claim every choice: Choice {
    @held(choice) == 0 and sent(choice) == (old self).held(choice)
  }

  for queue in 0..queue_count { send(edit @cells, edit @ends, u32(queue)) }

  proof nothing_is_held(@cells, @ends)
}

// Returns a bit for each queue that's ready to send.
simd fn enqueue(
  edit cells: [u64],
  edit ends: [u32],
  sharding: Sharding,
  low: [u64],
  high: [u64],
  count: Size,
) -> u64 {
  require low.size == keys_per_check, high.size == keys_per_check, count <= keys_per_check
  require ends.size == queue_count + 1
  proved require have_at_most(cells, ends, keys_per_send - 1)
  claim have_at_most(cells, ends, keys_per_send + keys_per_check)
  claim every queue in 0..64 { has_bit(result, queue) == is_full(ends, queue) }
  claim every choice: Choice {
    held_in(cells, ends, choice)
      == held_in(old cells, old ends, choice) + in_all_halves(low, high, count, choice)
  }

  var queues = [Queue(0); keys_per_check]
  for from in 0..count by 16 {
    invariant from % 16 == 0 and every i in 0..from { suits(queues[i], high[i], i < count) }

    var chosen = [Queue(0); 16]
    for k in 0..16 {
      shard = sharding.of_key(low[from + k], high[from + k])
      chosen[k] = u32(2 * shard + Int(high[from + k] != 0))
    }

    for k in 0..16 {
      queues[from + k] = if from + k < count { chosen[k] } else { spare_queue }
    }
  }

  ends[spare_queue] = start_of(spare_queue)
  proof one_queue_changes(old cells, old ends, cells, ends, spare_queue)

  // Four keys go through each step together, for the same reason as in WordCache.count_hits. A
  // key's high half is always written, and is written over if it's 0.
  spec first = Progress { cells, ends, keys: 0 }
  for i in 0..count by 4 {
    invariant i % 4 == 0 and Progress { cells, ends, keys: i }.follows(first, low, high, count)

    spec before = Progress { cells, ends, keys: i }
    (a, b, c, d) = (queues[i], queues[i + 1], queues[i + 2], queues[i + 3])
    (at_a, at_b) = (reserve(edit ends, a), reserve(edit ends, b))
    (at_c, at_d) = (reserve(edit ends, c), reserve(edit ends, d))

    // The queues are too large for the fastest cache. Fetching ahead for half of the keys is
    // enough.
    cells.prefetch(at_a + 16)
    cells.prefetch(at_c + 16)
    (cells[at_a], cells[at_a + 1]) = (low[i], high[i])
    (cells[at_b], cells[at_b + 1]) = (low[i + 1], high[i + 1])
    (cells[at_c], cells[at_c + 1]) = (low[i + 2], high[i + 2])
    (cells[at_d], cells[at_d + 1]) = (low[i + 3], high[i + 3])

    // That's the same as adding them one at a time.
    proof {
      second = before.then(a, low[i], high[i])
      third = second.then(b, low[i + 1], high[i + 1])
      fourth = third.then(c, low[i + 2], high[i + 2])
      one_more(before, first, low, high, count, a)
      one_more(second, first, low, high, count, b)
      one_more(third, first, low, high, count, c)
      one_more(fourth, first, low, high, count, d)
      prove Progress { cells, ends, keys: i + 4 } == fourth.then(d, low[i + 3], high[i + 3])
    }
  }

  masks.bitmask_x32(queue => ends[queue] >= full_ends[queue])
}

const full_ends: List<u32> = List.filled_by(queue_count, queue => {
  start_of(u32(queue)) + width_of(u32(queue)) * keys_per_send
})

inline fn reserve(edit ends: [u32], queue: Queue) -> Int {
  require ends.size == queue_count + 1

  at = ends[queue]
  ends[queue] = at + width_of(queue)
  at
}

fn send(edit cells: [u64], edit ends: [u32], queue: Queue) {
  proved require queue < queue_count, have_at_most(cells, ends, keys_per_send + keys_per_check)
  claim ends == (old ends).with_item_at(queue, start_of(queue))
  claim every choice: Choice {
    held_in(cells, ends, choice) + sent(choice) == held_in(old cells, old ends, choice)
  }

  shards.send_keys(queue / 2, width_of(queue), edit cells[start_of(queue)..ends[queue]])
  ends[queue] = start_of(queue)
  proof one_queue_changes(old cells, old ends, cells, ends, queue)
}
