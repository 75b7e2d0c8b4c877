// Why the queues neither lose a key nor write over one.
part of queues

spec fn start(queue: Int) -> Int { queue * queue_cells }

spec fn width(queue: Int) -> Int {
  if queue % 2 == 0 { 1 } else { 2 }
}

spec fn have_at_most(cells: [u64], ends: [u32], keys: Int) -> Bool {
  cells.size == (queue_count + 1) * queue_cells
    and ends.size == queue_count + 1
    and every queue in 0..queue_count {
      used = ends[queue] - start(queue)
      if queue % 2 == 0 { 0 <= used <= keys } else { 0 <= used <= 2 * keys and used % 2 == 0 }
    }
}

spec fn is_full(ends: [u32], queue: Int) -> Bool {
  0 <= queue < min(queue_count, ends.size)
    and ends[queue] - start(queue) >= width(queue) * keys_per_send
}

spec fn contents(cells: [u64], ends: [u32], queue: Int) -> [u64] {
  if 0 <= queue < ends.size and start(queue) <= ends[queue] <= cells.size {
    cells[start(queue)..ends[queue]]
  } else {
    []
  }
}

spec fn held_at(cells: [u64], ends: [u32], queue: Int, choice: Choice) -> Int {
  if queue < queue_count { in_keys(width(queue), contents(cells, ends, queue), choice) } else { 0 }
}

spec fn held_in(cells: [u64], ends: [u32], choice: Choice) -> Int {
  opaque
  range_list(0, ends.size).sum(queue => held_at(cells, ends, queue, choice))
}

proof fn nothing_is_held(cells: [u64], ends: [u32]) {
  require ends.size == queue_count + 1,
    every queue in 0..queue_count { ends[queue] == start(queue) }
  claim every choice: Choice { held_in(cells, ends, choice) == 0 }
}

proof fn one_queue_changes(
  cells: [u64],
  ends: [u32],
  new_cells: [u64],
  new_ends: [u32],
  queue: Int,
) {
  require have_at_most(cells, ends, keys_per_send + keys_per_check), 0 <= queue <= spare_queue
  require new_cells.size == cells.size, new_ends.size == ends.size
  require every other in 0..queue_count { other == queue or new_ends[other] == ends[other] }
  require every at in 0..cells.size {
    start(queue) <= at < start(queue + 1) or new_cells[at] == cells[at]
  }

  claim every choice: Choice {
    held_in(new_cells, new_ends, choice) - held_at(new_cells, new_ends, queue, choice)
      == held_in(cells, ends, choice) - held_at(cells, ends, queue, choice)
  } by {
    sum_differs_at(
      range_list(0, ends.size),
      queue,
      each => held_at(new_cells, new_ends, each, choice),
      each => held_at(cells, ends, each, choice),
    )
  }
}

// A key goes to a queue of its width, and what overshoots goes to the spare one.
spec fn suits(queue: Int, high: u64, is_wanted: Bool) -> Bool {
  if is_wanted {
    0 <= queue < queue_count and (queue % 2 == 0) == (high == 0)
  } else {
    queue == spare_queue
  }
}

// The queues, once `enqueue` has dealt with so many keys.
spec data Progress { cells: List<u64>, ends: List<u32>, keys: Int }

spec fn Progress.then(self, queue: Int, low: u64, high: u64) -> Progress {
  at = @ends.get(queue) else return self
  if at + 2 > min(@cells.size, 1 << 31) { return self }
  Progress {
    cells: @cells.with_item_at(at, low).with_item_at(at + 1, high),
    ends: @ends.with_item_at(queue, u32(at + width(queue))),
    keys: @keys + 1,
  }
}

spec fn Progress.follows(self, first: Progress, low: [u64], high: [u64], count: Int) -> Bool {
  0 <= @keys <= keys_per_check
    and 0 <= count <= min(low.size, high.size)
    and have_at_most(@cells, @ends, keys_per_send - 1 + @keys)
    and 0 <= @ends[spare_queue] - start(spare_queue) <= @keys
    and every choice: Choice {
      held_in(@cells, @ends, choice)
        == held_in(first.cells, first.ends, choice)
          + in_all_halves(low, high, min(@keys, count), choice)
    }
}

proof fn one_more(now: Progress, first: Progress, low: [u64], high: [u64], count: Int, queue: Int) {
  require now.follows(first, low, high, count), now.keys < keys_per_check
  require low.size == keys_per_check, high.size == keys_per_check
  require suits(queue, high[now.keys], now.keys < count)

  spec next = now.then(queue, low[now.keys], high[now.keys])
  claim next.keys == now.keys + 1 and next.follows(first, low, high, count)

  one_queue_changes(now.cells, now.ends, next.cells, next.ends, queue)
  (had, has) = (contents(now.cells, now.ends, queue), contents(next.cells, next.ends, queue))
  if now.keys < count {
    if high[now.keys] == 0 {
      prove has == had + [low[now.keys]]
      one_more_key<1>(had, [low[now.keys]])
    } else {
      prove has == had + [low[now.keys], high[now.keys]]
      one_more_key<2>(had, [low[now.keys], high[now.keys]])
    }
  }
}
