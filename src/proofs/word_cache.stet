// What each of the cache's loops leaves for the next, and why no use is lost between them.
part of word_cache

type Cells = [u64; cell_count]

// A loop over rows of runs goes on to the end of the last row.
spec fn padded(runs: Int, row: Int) -> Int {
  require row > 0

  (runs + row - 1) / row * row
}

spec fn is_slot(home: Int) -> Bool { 0 <= home < 2 * slot_count and home % 2 == 0 }

// What one use at this home counts for. In a spare or an empty slot, that's nothing.
spec fn hit(cells: Cells, home: Int, choice: Choice) -> Int {
  if not is_slot(home) or cells[home] == 0 { return 0 }
  in_halves(cells[home], cells[home + 1] % one_use, choice)
}

spec fn held_at(cells: Cells, slot: Int, choice: Choice) -> Int {
  if not is_slot(2 * slot) or hit(cells, 2 * slot, choice) == 0 { return 0 }
  cells[2 * slot + 1] / one_use
}

spec fn held_in(cells: Cells, choice: Choice) -> Int {
  opaque
  range_list(0, slot_count).sum(slot => held_at(cells, slot, choice))
}

spec fn has_no_counts(cells: Cells, slots: Int) -> Bool {
  every slot in 0..min(slots, slot_count) { cells[2 * slot + 1] < one_use }
}

proof fn nothing_is_held(cells: Cells) {
  require has_no_counts(cells, slot_count)
  claim every choice: Choice { held_in(cells, choice) == 0 }
}

proof fn one_slot_changes(before: Cells, after: Cells, slot: Int) {
  require slot >= 0, every at in 0..cell_count { at / 2 == slot or after[at] == before[at] }
  claim every choice: Choice {
    held_in(after, choice) - held_at(after, slot, choice)
      == held_in(before, choice) - held_at(before, slot, choice)
  } by {
    sum_differs_at(
      range_list(0, slot_count),
      min(slot, slot_count - 1),
      each => held_at(after, each, choice),
      each => held_at(before, each, choice),
    )
  }
}

spec fn has_fetched(
  found: [u64; 2 * run_room],
  cells: Cells,
  homes: [Home; run_room],
  runs: Int,
) -> Bool {
  runs <= run_room and every i in 0..runs {
    found[2 * i] == cells[homes[i]] and found[2 * i + 1] == cells[homes[i] + 1]
  }
}

spec fn is_marked(marks: [u8], i: Int) -> Bool {
  0 <= i < 8 * marks.size and has_bit(marks[i / 8], i % 8)
}

spec fn has_key(cells: Cells, home: Home, low: u64, high: u64) -> Bool {
  cells[home] == low and cells[home + 1] % one_use == high
}

// A miss goes to a spare slot, and a hit to the slot that has its key.
spec fn is_routed(cells: Cells, home: Home, is_miss: Bool, low: u64, high: u64) -> Bool {
  home % 2 == 0
    and if is_miss { not is_slot(home) } else { is_slot(home) and has_key(cells, home, low, high) }
}

spec fn has_same_keys(a: Cells, b: Cells) -> Bool {
  every home in 0..cell_count {
    every choice: Choice { hit(a, home, choice) == hit(b, home, choice) }
  }
}

spec fn hits(cells: Cells, homes: [Home; run_room], runs: Int, choice: Choice) -> Int {
  decreases runs

  if not (0 < runs <= run_room) { return 0 }
  hits(cells, homes, runs - 1, choice) + hit(cells, homes[runs - 1], choice)
}

spec fn has_counted(cells: Cells, first: Cells, homes: [Home; run_room], runs: Int) -> Bool {
  has_same_keys(cells, first) and every choice: Choice {
    held_in(cells, choice) == held_in(first, choice) + hits(first, homes, runs, choice)
  }
}

proof fn eight_more_hits(cells: Cells, homes: [Home; run_room], from: Int) {
  require 0 <= from <= run_room - 8
  claim every choice: Choice {
    hits(cells, homes, from + 8, choice)
      == hits(cells, homes, from, choice)
        + hit(cells, homes[from], choice)
        + hit(cells, homes[from + 1], choice)
        + hit(cells, homes[from + 2], choice)
        + hit(cells, homes[from + 3], choice)
        + hit(cells, homes[from + 4], choice)
        + hit(cells, homes[from + 5], choice)
        + hit(cells, homes[from + 6], choice)
        + hit(cells, homes[from + 7], choice)
  }
}

spec fn marked(marks: [u8], before: Int) -> [Int] {
  range_list(0, before).filter(i => is_marked(marks, i))
}

proof fn mask_has_the_marks(marks: [u8], from: Int, end: Int, mask: u64) {
  require 0 <= from < end
  require every k in 0..64 {
    has_bit(mask, k) == (from + k < end and is_marked(marks, from + k))
  }

  claim marked(marks, min(from + 64, end)) == marked(marks, from) + set_bits.places(mask, from)

  stop = min(from + 64, end)
  set_bits.are_those_that(mask, from, 0, i => i < end and is_marked(marks, i))
  range_list_join(0, from, stop)
  range_list_join(from, stop, from + 64)
  prove range_list(stop, from + 64).filter(i => i < end and is_marked(marks, i)).size == 0
}

spec fn has_keys_at(low: [u64], high: [u64], batch: Scanner, places: [Int]) -> Bool {
  places.size <= low.size and places.size <= high.size and every i, at in places {
    0 <= at < run_room and low[i] == batch.low[at] and high[i] == batch.high[at]
  }
}

// The first `count` of the wanted keys are there, and `rest` has the others' places.
spec fn has_listed(
  low: [u64],
  high: [u64],
  batch: Scanner,
  wanted: [Int],
  rest: [Int],
  count: Int,
) -> Bool {
  done = min(count, wanted.size)
  count >= 0 and has_keys_at(low, high, batch, wanted[..done]) and rest == wanted[done..]
}

spec fn at_places(batch: Scanner, places: [Int], choice: Choice) -> Int {
  places.sum(at => if 0 <= at < run_room {
    in_halves(batch.low[at], batch.high[at], choice)
  } else {
    0
  })
}

proof fn more_keys(low: [u64], high: [u64], batch: Scanner, done: [Int], more: [Int]) {
  require has_keys_at(low, high, batch, done), done.size + 68 <= min(low.size, high.size)
  require has_keys_at(low[done.size..done.size + 68], high[done.size..done.size + 68], batch, more)
  claim has_keys_at(low, high, batch, done + more)
}

proof fn listed_keys_add_up(low: [u64], high: [u64], batch: Scanner, places: [Int]) {
  require has_keys_at(low, high, batch, places)
  decreases places.size
  claim every choice: Choice {
    in_all_halves(low, high, places.size, choice) == at_places(batch, places, choice)
  }

  if places.size > 0 {
    listed_keys_add_up(low, high, batch, places[..places.size - 1])
  }
}

proof fn hits_and_misses_add_up(cache: WordCache, batch: Scanner, end: Int) {
  require batch.has_keys(), 0 <= end <= batch.short_runs + 16
  require every i in 0..end {
    is_routed(cache.cells, cache.homes[i], is_marked(cache.is_miss, i), batch.low[i], batch.high[i])
  }

  decreases end

  spec runs = min(end, batch.short_runs)
  claim every choice: Choice {
    hits(cache.cells, cache.homes, end, choice)
        + at_places(batch, marked(cache.is_miss, runs), choice)
      == in_all_halves(batch.low, batch.high, runs, choice)
  }

  if end > 0 { hits_and_misses_add_up(cache, batch, end - 1) }
}
