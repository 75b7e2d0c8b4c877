// What each stage of a scan leaves for the next, and why its keys then hold the runs.
part of scanner

spec fn are_folded(text: [u8], folded: [u8], size: Int) -> Bool {
  size <= text.size
    and size <= folded.size
    and every at in 0..size { is_folded(text[at], folded[at]) }
}

spec fn are_scanned(text: [u8], folded: [u8], size: Int) -> Bool {
  size <= folded.size and every at in 0..size { is_scanned(text, at, folded[at]) }
}

spec fn marks_bytes(in_run: [u64], folded: [u8], blocks: Int) -> Bool {
  blocks < in_run.size and blocks * 64 <= folded.size and every block in 0..blocks {
    every k in 0..64 {
      has_bit(in_run[block + 1], k) == (folded[block * 64 + k] != 0)
    }
  }
}

spec fn is_in_run(batch: [u8], at: Int) -> Bool { 0 <= at < batch.size and batch[at] != 0 }

spec fn marks_batch(in_run: [u64], batch: [u8]) -> Bool {
  every i in 0..in_run.size {
    every k in 0..64 { has_bit(in_run[i], k) == is_in_run(batch, (i - 1) * 64 + k) }
  }
}

spec fn marks_edges(mask: u64, before: u64, here: u64) -> Bool {
  every k in 0..64 {
    has_bit(mask, k)
      == (has_bit(here, k) and not if k == 0 { has_bit(before, 63) } else { has_bit(here, k - 1) })
  }
}

spec fn marks_stretches(mask: u64, here: u64, next: u64) -> Bool {
  every k in 0..64 {
    has_bit(mask, k) == every j in 0..17 { has_bit(here, k + j) or has_bit(next, k + j - 64) }
  }
}

spec fn marks_starts_in(short: u64, long: u64, batch: [u8], block: Int) -> Bool {
  every k in 0..64 {
    has_bit(short, k) == starts_short_run(batch, block * 64 + k)
      and has_bit(long, k) == starts_long_run(batch, block * 64 + k)
  }
}

spec fn marks_starts(short: [u64; max_blocks], long: [u64; max_blocks], batch: [u8]) -> Bool {
  every block in 0..max_blocks { marks_starts_in(short[block], long[block], batch, block) }
}

proof fn masks_give_starts(in_run: [u64], batch: [u8], block: Int, starts: u64, over_16: u64) {
  require marks_batch(in_run, batch), 0 <= block < in_run.size - 2
  require marks_edges(starts, in_run[block], in_run[block + 1])
  require marks_stretches(over_16, in_run[block + 1], in_run[block + 2])
  claim marks_starts_in(starts & ~over_16, starts & over_16, batch, block)
}

proof fn one_more_block(
  short: [u64; max_blocks],
  long: [u64; max_blocks],
  batch: [u8],
  block: Int,
) {
  require marks_starts(short, long, batch), 0 <= block < max_blocks

  spec start = block * 64
  claim short_places(batch, start + 64)
    == short_places(batch, start) + set_bits.places(short[block], start)
  claim long_places(batch, start + 64)
    == long_places(batch, start) + set_bits.places(long[block], start)

  range_list_join(0, start, start + 64)
  set_bits.are_those_that(short[block], start, 0, at => starts_short_run(batch, at))
  set_bits.are_those_that(long[block], start, 0, at => starts_long_run(batch, at))
}

proof fn no_long_runs_between(
  short: [u64; max_blocks],
  long: [u64; max_blocks],
  batch: [u8],
  from: Int,
  to: Int,
) {
  require marks_starts(short, long, batch), 0 <= from <= to <= max_blocks
  require every block in from..to { long[block] == 0 }
  decreases to - from
  claim long_places(batch, to * 64) == long_places(batch, from * 64)

  if from < to {
    no_long_runs_between(short, long, batch, from, to - 1)
    one_more_block(short, long, batch, to - 1)
  }
}

proof fn none_after_the_end(batch: [u8], end: Int) {
  require end >= batch.size
  claim short_places(batch, end) == short_places(batch, batch.size)
  claim long_places(batch, end) == long_places(batch, batch.size)
}

// Each head has the 16 bytes at one of the places.
spec fn has_heads(heads: [u8], text: [u8], places: [Int]) -> Bool {
  16 * places.size <= heads.size and every i in 0..places.size {
    0 <= places[i] <= text.size - 16
      and every j in 0..16 { heads[16 * i + j] == text[places[i] + j] }
  }
}

// The first k of the wanted heads are there, and `starts` has the rest.
spec fn has_copied(heads: [u8], text: [u8], wanted: [Int], starts: u64, k: Int) -> Bool {
  done = min(k, wanted.size)
  k >= 0 and has_heads(heads, text, wanted[..done]) and set_bits.places(starts, 0) == wanted[done..]
}

proof fn more_heads(
  before: [u8],
  heads: [u8],
  folded: [u8],
  places: [Int],
  starts: u64,
  block: Int,
) {
  spec used = 16 * places.size

  require has_heads(before, folded, places),
    used + 1024 <= heads.size,
    heads[..used] == before[..used]
  require 0 <= block, block * 64 + 80 <= folded.size
  require has_heads(heads[used..][..1024], folded[block * 64..][..80], set_bits.places(starts, 0))

  claim has_heads(heads, folded, places + set_bits.places(starts, block * 64))

  set_bits.shift(starts, block * 64)
}

spec fn is_cut(heads: [u8], i: Int, low: u64, high: u64) -> Bool {
  0 <= i
    and 16 * i + 16 <= heads.size <= 16 * run_room
    and low == up_to_zero(heads.load_le64(16 * i))
    and high
      == if zeros_in(heads.load_le64(16 * i)) == 0 {
        up_to_zero(heads.load_le64(16 * i + 8))
      } else {
        0
      }
}

proof fn cutting_keeps_a_run(head: [u8], first: u64, second: u64, run: [u8]) {
  require head.size == 16, run.size <= 16, run == head[..run.size], not run.has(0)
  require run.size == 16 or head[run.size] == 0
  require every k in 0..8 {
    u8.wrap(first >> (8 * k)) == head[k] and u8.wrap(second >> (8 * k)) == head[8 + k]
  }

  claim keys.holds(
    [up_to_zero(first), if zeros_in(first) == 0 { up_to_zero(second) } else { 0 }],
    run,
  )

  cutting_a_half(first, min(run.size, 8))
  if run.size >= 8 { cutting_a_half(second, run.size - 8) }
}

proof fn cutting_a_half(half: u64, size: Int) {
  require 0 <= size <= 8, size == 8 or u8.wrap(half >> (8 * size)) == 0
  require every k in 0..8 { k >= size or u8.wrap(half >> (8 * k)) != 0 }
  claim (zeros_in(half) == 0) == (size == 8) by bits
  claim every k in 0..8 {
    u8.wrap(up_to_zero(half) >> (8 * k)) == if k < size { u8.wrap(half >> (8 * k)) } else { 0 }
  } by bits
}

proof fn head_makes_key(
  heads: [u8],
  folded: [u8],
  size: Int,
  i: Int,
  at: Int,
  low: u64,
  high: u64,
) {
  require 0 <= size <= folded.size - 16, folded[size] == 0, starts_short_run(folded[..size], at)
  require is_cut(heads, i, low, high), every j in 0..16 { heads[16 * i + j] == folded[at + j] }
  claim keys.holds([low, high], run_at(folded[..size], at))

  cutting_keeps_a_run(
    folded[at..at + 16],
    heads.load_le64(16 * i),
    heads.load_le64(16 * i + 8),
    run_at(folded[..size], at),
  )
}

proof fn heads_make_keys(scanner: Scanner) {
  spec short = short_places(scanner.batch(), scanner.size)

  require scanner.short_runs == short.size, scanner.folded[scanner.size] == 0
  require has_heads(scanner.heads, scanner.folded, short)
  require every at in 16 * short.size..16 * (short.size + 24) { scanner.heads[at] == 0 }
  require every i in 0..short.size + 16 {
    is_cut(scanner.heads, i, scanner.low[i], scanner.high[i])
  }

  claim every i, at in short {
    keys.holds([scanner.low[i], scanner.high[i]], run_at(scanner.batch(), at))
  } by {
    head_makes_key(
      scanner.heads,
      scanner.folded,
      scanner.size,
      i,
      at,
      scanner.low[i],
      scanner.high[i],
    )
  }

  claim every i in short.size..short.size + 16 { scanner.low[i] == 0 and scanner.high[i] == 0 }
}

spec fn at_places(batch: [u8], places: [Int], choice: Choice) -> Int {
  places.sum(at => in_word(run_at(batch, at), choice))
}

proof fn keys_stand_for_runs(scanner: Scanner) {
  require scanner.has_every_run()

  spec batch = scanner.batch()
  spec short = short_places(batch, scanner.size)
  claim scanner.has_keys()
  claim every choice: Choice {
    in_all_halves(scanner.low, scanner.high, short.size, choice) == at_places(batch, short, choice)
  }

  prove every i, at in short {
    scanner.low[i] != 0 and stand_for(scanner.low[i], scanner.high[i], run_at(batch, at))
  } by {
    halves_stand_for_word(scanner.low[i], scanner.high[i], run_at(batch, at))
  }

  keys_add_up(scanner.low, scanner.high, batch, short)
}

spec fn stand_for(low: u64, high: u64, run: [u8]) -> Bool {
  every choice: Choice { in_halves(low, high, choice) == in_word(run, choice) }
}

proof fn keys_add_up(low: [u64], high: [u64], batch: [u8], places: [Int]) {
  require places.size <= min(low.size, high.size)
  require every i, at in places { stand_for(low[i], high[i], run_at(batch, at)) }
  decreases places.size
  claim every choice: Choice {
    in_all_halves(low, high, places.size, choice) == at_places(batch, places, choice)
  }

  if places.size > 0 { keys_add_up(low, high, batch, places[..places.size - 1]) }
}

proof fn runs_are_short_or_long(batch: [u8], end: Int) {
  require end >= 0
  decreases end

  spec (short, long) = (short_places(batch, end), long_places(batch, end))
  spec runs = range_list(0, end).filter(at => starts_run(batch, at)).map(at => run_at(batch, at))
  claim short.size + long.size == runs.size
  claim every choice: Choice {
    at_places(batch, short, choice) + at_places(batch, long, choice) == in_runs(runs, choice)
  }

  if end > 0 {
    runs_are_short_or_long(batch, end - 1)
    range_list_join(0, end - 1, end)
  }
}

pub proof fn lists_have_every_run(scanner: Scanner, weight: fn([u8]) -> Int) {
  claim scanner.short_list().sum(run => weight(run)) + scanner.long_list().sum(run => weight(run))
    == runs_in(scanner.batch()).sum(run => weight(run))

  weights_add_up(scanner.batch(), scanner.size, weight)
}

proof fn weights_add_up(batch: [u8], end: Int, weight: fn([u8]) -> Int) {
  require end >= 0
  decreases end
  claim short_places(batch, end).map(at => run_at(batch, at)).sum(run => weight(run))
      + long_places(batch, end).map(at => run_at(batch, at)).sum(run => weight(run))
    == range_list(0, end)
      .filter(at => starts_run(batch, at))
      .map(at => run_at(batch, at))
      .sum(run => weight(run))

  if end > 0 {
    weights_add_up(batch, end - 1, weight)
    range_list_join(0, end - 1, end)
  }
}
