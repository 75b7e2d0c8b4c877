// Counts the commonest runs in a table that's small enough to stay in its core's cache.
//
// A run of up to 12 bytes has one slot that it may be in, and any other run is a miss. Each step is
// a loop of its own over a whole batch, and none has a branch that depends on a word.
//
// The text is taken in periods. At the start of one, runs that miss move into the empty slots. At
// its end, the counts are handed over, and the runs that were seldom used are thrown out.
part proofs/word_cache

import masks
import ./choice { Choice, in_all_halves, in_halves }
import ./keys
import ./scanner { RunCount, Scanner, run_room }
import ./set_bits
import ./shards { KeyCount }

const slot_bits = 14
pub const slot_count = 1 << slot_bits
type SlotNumber = Int where 0 <= it < slot_count

// Misses are counted in these, in turn, so that counting needs no test.
const spare_slots = 8

// These are numbers of runs. The longest period is far too short for a count to outgrow its u32.
const first_period = 1 << 16
const longest_period = 1 << 23
const runs_to_fill_slots = 16 * slot_count

// A run keeps its slot if it's at least one in this many.
const rarest_kept = 16 * slot_count

// A slot is two integers. The first is the low half of a key, or 0 if the slot is empty. The second
// has the count above the 32 bits of the high half.
const one_use = u64(1) << 32
const cell_count = 2 * (slot_count + spare_slots)
type Home = u32 where it <= cell_count - 2

pub type WordCache {
  cells: [u64; cell_count] = [0; cell_count],
  factor: u64,
  period: Size = first_period,
  runs_in_period: Size = 0,
  // These are scratch space, with an item, a slot or a bit for each run of a batch.
  homes: [Home; run_room] = [0; run_room],
  found: [u64; 2 * run_room] = [0; 2 * run_room],
  is_miss: [u8; run_room / 8] = [0; run_room / 8],
  // The keys of the last batch's misses.
  pub readonly miss_low: [u64; run_room] = [0; run_room],
  pub readonly miss_high: [u64; run_room] = [0; run_room],
  pub readonly misses: RunCount = 0,
}

// How many uses of the chosen words it has counted, and not yet handed over.
pub spec fn WordCache.held(self, choice: Choice) -> Int { held_in(@cells, choice) }

// The seed decides which runs compete for a slot, and nothing else.
pub fn WordCache.new(seed: u64) -> WordCache {
  claim every choice: Choice { result.held(choice) == 0 }

  cache = WordCache { factor: keys.hash([1], seed) | 1 }
  proof nothing_is_held(cache.cells)
  cache
}

// Counts each of the scanner's short runs that's in the cache, and lists the others.
pub fn WordCache.count(edit self, batch: Scanner) {
  proved require batch.has_keys()

  // Each run is either counted or listed, just once and as itself.
  claim every choice: Choice {
    @held(choice) + in_all_halves(@miss_low, @miss_high, @misses, choice)
      == (old self).held(choice) + in_all_halves(batch.low, batch.high, batch.short_runs, choice)
  }

  claim never allocates

  @find_homes(batch)
  @fetch_slots(batch.short_runs)
  @compare(batch)
  proof hits_and_misses_add_up(self, batch, padded(batch.short_runs, 8))
  @count_hits(batch.short_runs)
  @list_misses(batch)
  if @runs_in_period < runs_to_fill_slots { @admit_misses() }
  @runs_in_period += batch.short_runs
}

pub fn WordCache.is_period_over(self) -> Bool { @runs_in_period >= @period }

// The slots before this one have handed over their counts.
pub spec fn WordCache.is_taken_before(self, slot: Int) -> Bool { has_no_counts(@cells, slot) }

// Hands over a slot's count. At the end of a period, call this for each slot in turn.
pub inline fn WordCache.take_count(edit self, slot: SlotNumber) -> KeyCount? {
  claim if (old self).is_taken_before(slot) { @is_taken_before(slot + 1) }
  claim every choice: Choice {
    taken = if result is some(counted) { counted.uses(choice) } else { 0 }
    @held(choice) == (old self).held(choice) - taken
  }

  at = 2 * slot
  (low, high, count) = (@cells[at], @cells[at + 1] % one_use, Int(@cells[at + 1] / one_use))
  is_kept = count >= @period.ceil_div(rarest_kept)
  (@cells[at], @cells[at + 1]) = if is_kept { (low, high) } else { (0, 0) }
  proof one_slot_changes((old self).cells, @cells, slot)

  // The keys of zeros that follow a batch may have been counted in an empty slot.
  if count > 0 and low != 0 { KeyCount { key: [low, high], count } } else { none }
}

pub fn WordCache.start_period(edit self) {
  proved require @is_taken_before(slot_count)
  claim every choice: Choice { @held(choice) == 0 and (old self).held(choice) == 0 }

  @cells[2 * slot_count..].fill(0)

  (@period, @runs_in_period) = (min(2 * @period, longest_period), 0)
}

inline fn home_of(low: u64, high: u64, factor: u64) -> Home {
  claim is_slot(result)

  u32(((low +% high) *% factor) >> (64 - slot_bits)) * 2
}

simd fn WordCache.find_homes(edit self, batch: Scanner) {
  claim every i in 0..padded(batch.short_runs, 16) { is_slot(@homes[i]) }

  factor = @factor
  for from in 0..batch.short_runs by 16 {
    invariant from % 16 == 0 and every i in 0..from { is_slot(@homes[i]) }

    var homes = [Home(0); 16]
    for k in 0..16 {
      homes[k] = home_of(batch.low[from + k], batch.high[from + k], factor)
    }

    for k in 0..16 { @homes[from + k] = homes[k] }
  }
}

simd fn WordCache.fetch_slots(edit self, runs: RunCount) {
  claim has_fetched(@found, @cells, @homes, padded(runs, 16))

  for from in 0..runs by 16 {
    invariant from % 16 == 0 and has_fetched(@found, @cells, @homes, from)

    for k in 0..16 {
      home = Int(@homes[from + k])
      @found[2 * (from + k)..][..2].copy_from(@cells[home..home + 2])
    }
  }
}

// Marks the misses, and moves their homes to the spare slots.
simd fn WordCache.compare(edit self, batch: Scanner) {
  spec end = padded(batch.short_runs, 16)
  proved require has_fetched(@found, @cells, @homes, end), every i in 0..end { is_slot(@homes[i]) }
  claim every i in 0..end {
    is_routed(@cells, @homes[i], is_marked(@is_miss, i), batch.low[i], batch.high[i])
  }

  for from in 0..batch.short_runs by 16 {
    invariant every i in 0..from {
      is_routed(@cells, @homes[i], is_marked(@is_miss, i), batch.low[i], batch.high[i])
    }

    invariant from % 16 == 0

    var found = [u64(0); 32], differences = [u64(0); 16]
    for k in 0..32 { found[k] = @found[2 * from + k] }
    for k in 0..16 {
      differences[k] =
        difference(found[2 * k], found[2 * k + 1], batch.low[from + k], batch.high[from + k])
    }

    mark(edit @is_miss, from, masks.bitmask_x16(k => differences[k] != 0))
    for k in 0..16 {
      spare = u32(2 * (slot_count + k % spare_slots))
      @homes[from + k] = if differences[k] != 0 { spare } else { @homes[from + k] }
    }
  }
}

inline fn difference(first_cell: u64, second_cell: u64, low: u64, high: u64) -> u64 {
  claim (result == 0) == (first_cell == low and second_cell % one_use == high)

  (first_cell ^ low) | ((second_cell % one_use) ^ high)
}

inline fn mark(edit marks: [u8], from: Size, mask: u16) {
  require from + 16 <= 8 * marks.size
  proved require from % 8 == 0
  claim every i in 0..from { is_marked(marks, i) == is_marked(old marks, i) }
  claim every k in 0..16 { is_marked(marks, from + k) == has_bit(mask, k) }

  marks.store_le16(from / 8, mask)
}

// Eight homes are read before any count is written. Where speculative store bypass is disabled, as
// in many virtual machines, a read waits until the address of every earlier write is known.
simd fn WordCache.count_hits(edit self, runs: RunCount) {
  proved require every i in 0..padded(runs, 8) { @homes[i] % 2 == 0 }
  claim every choice: Choice {
    @held(choice) == (old self).held(choice) + hits(old @cells, @homes, padded(runs, 8), choice)
  }

  for from in 0..runs by 8 {
    invariant from % 8 == 0 and has_counted(@cells, old @cells, @homes, from)

    prove from + 8 <= padded(runs, 8)
    homes = @homes[from..from + 8]
    (a, b, c, d) = (homes[0], homes[1], homes[2], homes[3])
    (e, f, g, h) = (homes[4], homes[5], homes[6], homes[7])
    count_four(edit @cells, a, b, c, d)
    count_four(edit @cells, e, f, g, h)
    proof eight_more_hits(old @cells, @homes, from)
  }
}

inline fn count_four(edit cells: [u64; cell_count], a: Home, b: Home, c: Home, d: Home) {
  proved require a % 2 == 0, b % 2 == 0, c % 2 == 0, d % 2 == 0
  claim has_same_keys(cells, old cells)
  claim every choice: Choice {
    held_in(cells, choice)
      == held_in(old cells, choice)
        + hit(old cells, a, choice)
        + hit(old cells, b, choice)
        + hit(old cells, c, choice)
        + hit(old cells, d, choice)
  }

  count_one(edit cells, a)
  count_one(edit cells, b)
  count_one(edit cells, c)
  count_one(edit cells, d)
}

inline fn count_one(edit cells: [u64; cell_count], home: Home) {
  proved require home % 2 == 0
  claim has_same_keys(cells, old cells)
  claim every choice: Choice {
    held_in(cells, choice) == held_in(old cells, choice) + hit(old cells, home, choice)
  }

  cells[Int(home) + 1] += one_use
  proof one_slot_changes(old cells, cells, home / 2)
}

simd fn WordCache.list_misses(edit self, batch: Scanner) {
  claim every choice: Choice {
    in_all_halves(@miss_low, @miss_high, @misses, choice)
      == at_places(batch, marked(@is_miss, batch.short_runs), choice)
  }

  var listed = 0
  for from in 0..batch.short_runs by 64 {
    invariant listed == marked(@is_miss, from).size
    invariant has_keys_at(@miss_low, @miss_high, batch, marked(@is_miss, from))

    var misses = marks_at(@is_miss, from, batch.short_runs)
    spec done = marked(@is_miss, from)
    spec wanted = set_bits.places(misses, from)
    count = misses.count_ones()
    edit low = @miss_low[listed..listed + 68]
    edit high = @miss_high[listed..listed + 68]
    for i in 0..count by 4 {
      invariant has_listed(low, high, batch, wanted, set_bits.places(misses, from), i)

      for k in 0..4 {
        invariant has_listed(low, high, batch, wanted, set_bits.places(misses, from), i + k)

        run = from + masks.first_set_bit(misses)
        misses = masks.clear_first_set_bit(misses)
        (low[i + k], high[i + k]) = (batch.low[run], batch.high[run])
      }
    }

    prove has_keys_at(low, high, batch, wanted)
    listed += count
    proof more_keys(@miss_low, @miss_high, batch, done, wanted)
  }

  proof listed_keys_add_up(@miss_low, @miss_high, batch, marked(@is_miss, batch.short_runs))
  @misses = listed
}

// Returns 64 of the marks, without any from `end` on.
inline fn marks_at(marks: [u8], from: Size, end: Size) -> u64 {
  require from + 64 <= 8 * marks.size, from < end
  proved require from % 8 == 0
  claim marked(marks, min(from + 64, end)) == marked(marks, from) + set_bits.places(result, from)

  past_end = max(from + 64 - end, 0)
  mask = marks.load_le64(from / 8) & (u64.max_value() >> past_end)
  proof mask_has_the_marks(marks, from, end, mask)
  mask
}

// A run that moves in is still a miss this time, so it starts with no uses.
fn WordCache.admit_misses(edit self) {
  claim every choice: Choice { @held(choice) == (old self).held(choice) }

  for i in 0..@misses {
    (low, high) = (@miss_low[i], @miss_high[i])
    home = Int(home_of(low, high, @factor))
    if (@cells[home] == 0) & (high < one_use) { (@cells[home], @cells[home + 1]) = (low, high) }
  }
}
