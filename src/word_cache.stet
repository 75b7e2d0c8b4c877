// Counts the commonest runs in a table that's small enough to stay in its core's cache.
//
// A run of up to 12 bytes has one slot that it may be in, and any other run is a miss. Each step is
// a loop of its own over a whole batch, and none has a branch that depends on a word.
//
// The text is taken in periods. At the start of one, runs that miss move into the empty slots. At
// its end, the counts are handed over, and the runs that were seldom used are thrown out.
import masks
import ./keys { Key }
import ./scanner { RunCount, Scanner, run_room }

const slot_bits = 14
const slot_count = 1 << slot_bits

// Misses are counted in these, in turn, so that counting needs no test.
const spare_slots = 8

// These are numbers of runs. The longest period is far too short for a count to outgrow its u32.
const first_period = 1 << 16
const longest_period = 1 << 23
const runs_to_fill_slots = 16 * slot_count

// A run keeps its slot if it's at least one in this many.
const rarest_kept = 16 * slot_count

// A slot is two integers. The first is the low half of a key, or 0 if the slot is empty. The second
// has the count above the 32 bits of the high half.
const one_use = u64(1) << 32
const cell_count = 2 * (slot_count + spare_slots)
type Home = u32 where it <= cell_count - 2

pub type WordCache {
  cells: [u64; cell_count] = [0; cell_count],
  factor: u64,
  period: Size = first_period,
  runs_in_period: Size = 0,
  // These are scratch space, with an item, a slot or a bit for each run of a batch.
  homes: [Home; run_room] = [0; run_room],
  found: [u64; 2 * run_room] = [0; 2 * run_room],
  is_miss: [u8; run_room / 8] = [0; run_room / 8],
  // The keys of the last batch's misses.
  pub readonly miss_low: [u64; run_room] = [0; run_room],
  pub readonly miss_high: [u64; run_room] = [0; run_room],
  pub readonly misses: RunCount = 0,
}

// The seed decides which runs compete for a slot, and nothing else.
pub fn WordCache.new(seed: u64) -> WordCache { WordCache { factor: keys.hash([1], seed) | 1 } }

// Counts each of the scanner's short runs that's in the cache, and lists the others.
pub fn WordCache.count(edit self, batch: Scanner) {
  claim never allocates

  @find_homes(batch)
  @fetch_slots(batch.short_runs)
  @compare(batch)
  @count_hits(batch.short_runs)
  @list_misses(batch)
  if @runs_in_period < runs_to_fill_slots { @admit_misses() }
  @runs_in_period += batch.short_runs
}

pub fn WordCache.is_period_over(self) -> Bool { @runs_in_period >= @period }

// Calls `visit` with each key that was counted in this period, and starts the next.
pub inline fn WordCache.end_period(edit self, visit: fn(Key<2>, Size)) {
  least = @period.ceil_div(rarest_kept)
  for at in 0..2 * slot_count by 2 {
    (low, high, count) = (@cells[at], @cells[at + 1] % one_use, Int(@cells[at + 1] / one_use))

    // The keys of zeros that follow a batch may have been counted in an empty slot.
    if count > 0 and low != 0 { visit([low, high], count) }
    (@cells[at], @cells[at + 1]) = if count >= least { (low, high) } else { (0, 0) }
  }

  @cells[2 * slot_count..].fill(0)
  (@period, @runs_in_period) = (min(2 * @period, longest_period), 0)
}

inline fn home_of(low: u64, high: u64, factor: u64) -> Home {
  u32(((low +% high) *% factor) >> (64 - slot_bits)) * 2
}

simd fn WordCache.find_homes(edit self, batch: Scanner) {
  factor = @factor
  for from in 0..batch.short_runs by 16 {
    var homes = [Home(0); 16]
    for k in 0..16 {
      homes[k] = home_of(batch.low[from + k], batch.high[from + k], factor)
    }

    for k in 0..16 { @homes[from + k] = homes[k] }
  }
}

simd fn WordCache.fetch_slots(edit self, runs: RunCount) {
  for from in 0..runs by 16 {
    for k in 0..16 {
      home = Int(@homes[from + k])
      @found[2 * (from + k)..][..2].copy_from(@cells[home..home + 2])
    }
  }
}

// Marks the misses, and moves their homes to the spare slots.
simd fn WordCache.compare(edit self, batch: Scanner) {
  for from in 0..batch.short_runs by 16 {
    var found = [u64(0); 32], differences = [u64(0); 16]
    for k in 0..32 { found[k] = @found[2 * from + k] }
    for k in 0..16 {
      differences[k] =
        (found[2 * k] ^ batch.low[from + k]) | ((found[2 * k + 1] % one_use) ^ batch.high[from + k])
    }

    @is_miss.store_le16(from / 8, masks.bitmask_x16(k => differences[k] != 0))
    for k in 0..16 {
      spare = u32(2 * (slot_count + k % spare_slots))
      @homes[from + k] = if differences[k] != 0 { spare } else { @homes[from + k] }
    }
  }
}

// Eight homes are read before any count is written. Where speculative store bypass is disabled, as
// in many virtual machines, a read waits until the address of every earlier write is known.
simd fn WordCache.count_hits(edit self, runs: RunCount) {
  for from in 0..runs by 8 {
    homes = @homes[from..from + 8]
    (a, b, c, d) = (homes[0], homes[1], homes[2], homes[3])
    (e, f, g, h) = (homes[4], homes[5], homes[6], homes[7])
    count_four(edit @cells, a, b, c, d)
    count_four(edit @cells, e, f, g, h)
  }
}

inline fn count_four(edit cells: [u64; cell_count], a: Home, b: Home, c: Home, d: Home) {
  cells[Int(a) + 1] += one_use
  cells[Int(b) + 1] += one_use
  cells[Int(c) + 1] += one_use
  cells[Int(d) + 1] += one_use
}

simd fn WordCache.list_misses(edit self, batch: Scanner) {
  var listed = 0
  for from in 0..batch.short_runs by 64 {
    past_end = max(from + 64 - batch.short_runs, 0)
    var misses = @is_miss.load_le64(from / 8) & (u64.max_value() >> past_end)
    count = misses.count_ones()
    edit low = @miss_low[listed..listed + 68]
    edit high = @miss_high[listed..listed + 68]
    for i in 0..count by 4 {
      for k in 0..4 {
        run = from + masks.first_set_bit(misses)
        misses = masks.clear_first_set_bit(misses)
        (low[i + k], high[i + k]) = (batch.low[run], batch.high[run])
      }
    }

    listed += count
  }

  @misses = listed
}

// A run that moves in is still a miss this time, so it starts with no uses.
fn WordCache.admit_misses(edit self) {
  for i in 0..@misses {
    (low, high) = (@miss_low[i], @miss_high[i])
    home = Int(home_of(low, high, @factor))
    if (@cells[home] == 0) & (high < one_use) { (@cells[home], @cells[home + 1]) = (low, high) }
  }
}
