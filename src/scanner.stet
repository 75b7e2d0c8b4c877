// Cuts a stretch of text into runs, with vector code.
//
// A run ends at each gap, which is a character that's never in a word or a byte that isn't UTF-8.
// It also ends at marks, apostrophes and invisible characters that are in no word, as in a''b,
// unless they're just one apostrophe. Its ASCII letters are put in lower case. So a run has at most
// one word, and most are one already.
part proofs/scanner

import masks
import ./choice { Choice, halves_stand_for_word, in_all_halves, in_halves, in_runs, in_word }
import ./keys { up_to_zero, zeros_in }
import ./set_bits
import ./words { may_be_filler }

pub const block_bytes = 64
const max_blocks = 32

// This much text is scanned at a time. Its keys fit in the fastest cache.
pub const batch_bytes = max_blocks * block_bytes

// A scan reads this many bytes past its last block, to finish a character that starts there and see
// what follows it.
pub const lookahead = 3

// A batch has at most one run for every two bytes. The rest is for loops that overshoot.
pub const max_runs = batch_bytes / 2
pub const run_room = max_runs + 2 * block_bytes

const max_short_bytes = 16
const max_long_runs = batch_bytes / max_short_bytes
const usual_runs = 14

pub type RunCount = Int where 0 <= it <= max_runs
type LongRunCount = Int where 0 <= it <= max_long_runs
type Place = Int where 0 <= it < batch_bytes
type Blocks = Int where 1 <= it <= max_blocks

// Each mask has a bit for each byte of a block.
pub type Scanner {
  // The text, with a zero in place of each byte that isn't in a run.
  folded: [u8; batch_bytes + block_bytes] = [0; batch_bytes + block_bytes],
  size: Place = 0,
  // Block b's mask is at b + 1, with an empty one on each side.
  in_run: [u64; max_blocks + 8] = [0; max_blocks + 8],
  // Where the characters start that the vector code can't tell from gaps.
  unfamiliar: [u64; max_blocks] = [0; max_blocks],
  // Where the apostrophes start that may have another filler after them.
  doubtful: [u64; max_blocks] = [0; max_blocks],
  short_starts: [u64; max_blocks] = [0; max_blocks],
  long_starts: [u64; max_blocks] = [0; max_blocks],
  // The 16 bytes at the start of each short run.
  heads: [u8; 16 * run_room] = [0; 16 * run_room],
  // The two halves of the key of each run of up to 16 bytes. At least 16 keys of zeros follow them.
  pub readonly low: [u64; run_room] = [0; run_room],
  pub readonly high: [u64; run_room] = [0; run_room],
  pub readonly short_runs: RunCount = 0,
  // Where each longer run starts.
  long_places: [Place; max_long_runs] = [0; max_long_runs],
  pub readonly long_runs: LongRunCount = 0,
}

// The batch that was scanned last, in lower case and with zeros between its runs.
pub spec fn Scanner.batch(self) -> [u8] { @folded[..@size] }

pub spec fn starts_run(batch: [u8], at: Int) -> Bool {
  0 <= at < batch.size and batch[at] != 0 and (at == 0 or batch[at - 1] == 0)
}

pub spec fn run_at(batch: [u8], at: Int) -> [u8] {
  if 0 <= at <= batch.size { batch[at..][..batch[at..].find_or_end(0)] } else { [] }
}

// All of a batch's runs, in order.
pub spec fn runs_in(batch: [u8]) -> [List<u8>] {
  range_list(0, batch.size).filter(at => starts_run(batch, at)).map(at => run_at(batch, at))
}

spec fn starts_short_run(batch: [u8], at: Int) -> Bool {
  starts_run(batch, at) and run_at(batch, at).size <= max_short_bytes
}

spec fn starts_long_run(batch: [u8], at: Int) -> Bool {
  starts_run(batch, at) and run_at(batch, at).size > max_short_bytes
}

spec fn short_places(batch: [u8], before: Int) -> [Int] {
  range_list(0, before).filter(at => starts_short_run(batch, at))
}

spec fn long_places(batch: [u8], before: Int) -> [Int] {
  range_list(0, before).filter(at => starts_long_run(batch, at))
}

// There's one key for each short run, which holds that run, and one place for each long one.
pub spec fn Scanner.has_every_run(self) -> Bool {
  short = short_places(@batch(), @size)
  @short_runs == short.size
    and (every i, at in short { keys.holds([@low[i], @high[i]], run_at(@batch(), at)) })
    and (every i in @short_runs..@short_runs + 16 { @low[i] == 0 and @high[i] == 0 })
    and @long_places[..@long_runs] == long_places(@batch(), @size)
    and @folded[@size] == 0
}

// The runs that have keys, and the others.
pub spec fn Scanner.short_list(self) -> [List<u8>] {
  short_places(@batch(), @size).map(at => run_at(@batch(), at))
}

pub spec fn Scanner.long_list(self) -> [List<u8>] {
  long_places(@batch(), @size).map(at => run_at(@batch(), at))
}

// No run's key begins with 0, and those that follow them do.
pub spec fn Scanner.has_keys(self) -> Bool {
  every i in 0..@short_runs + 16 { (@low[i] != 0) == (i < @short_runs) }
}

// The uses of the chosen words among the first `count` long runs.
pub spec fn Scanner.in_long_runs(self, count: LongRunCount, choice: Choice) -> Int {
  at_places(@batch(), @long_places[..count], choice)
}

pub fn Scanner.new() -> Scanner { Scanner {} }

// Returns true for a gap that's ASCII.
pub inline fn is_separator(byte: u8) -> Bool {
  not (byte >= 128 or byte is 'a'..='z' | 'A'..='Z' | '0'..='9' | '\'')
}

// Finds the runs in text[..end], where a gap starts at `end`. The text has to go on to the end of
// that block, and `lookahead` more. Returns false if text[..end] isn't UTF-8.
pub fn Scanner.scan(edit self, text: [u8], end: Size) -> Bool {
  require end < batch_bytes, text.size >= (end / block_bytes + 1) * block_bytes + lookahead
  claim @batch().size == end and @has_every_run()
  claim @has_keys() and @short_runs + @long_runs == runs_in(@batch()).size
  claim every choice: Choice {
    in_all_halves(@low, @high, @short_runs, choice) + @in_long_runs(@long_runs, choice)
      == in_runs(runs_in(@batch()), choice)
  }

  claim every at in 0..end { is_scanned(text, at, @batch()[at]) }
  claim never allocates

  blocks = end / block_bytes + 1
  is_utf8 = @fold(text, blocks) or text[..end].utf8() is not none
  @clear_gaps(text[..blocks * block_bytes + lookahead], blocks, is_utf8)
  @end_batch(end)
  @find_starts()
  @list_long_runs()
  @copy_heads(blocks)
  @cut_keys()
  proof heads_make_keys(self)
  proof keys_stand_for_runs(self)
  proof runs_are_short_or_long(@batch(), @size)
  is_utf8
}

// A byte stays in its run, in lower case, unless it's part of a gap. Which of the bytes that aren't
// ASCII are in gaps is only tested.
pub spec fn is_folded(byte: u8, folded: u8) -> Bool {
  if byte >= 128 { return folded == byte or folded == 0 }
  folded == if byte.is_letter() or byte.is_digit() or byte == '\'' { byte.lower_ascii() } else { 0 }
}

// A scan may also take out an apostrophe, but only one that's next to another, or to a byte that
// isn't ASCII. Which of those it takes out is only tested.
pub spec fn is_scanned(text: [u8], at: Int, folded: u8) -> Bool {
  if not (0 <= at < text.size) { return false }
  is_in_company = is_unplain_at(text, at - 1) or is_unplain_at(text, at + 1)
  is_folded(text[at], folded) or (text[at] == '\'' and is_in_company and folded == 0)
}

spec fn is_unplain_at(text: [u8], at: Int) -> Bool {
  0 <= at < text.size and (text[at] == '\'' or text[at] >= 128)
}

// Returns one of the runs of over 16 bytes.
pub fn Scanner.long_run(self, index: Size) -> [u8] {
  require index < @long_runs
  proved require @has_every_run()
  claim result == run_at(@batch(), @long_places[index]) and not result.has(0)
  claim every choice: Choice {
    @in_long_runs(index + 1, choice) == @in_long_runs(index, choice) + in_word(result, choice)
  }

  rest = @folded[@long_places[index]..@size]
  rest[..rest.find_or_end(0)]
}

inline fn Scanner.end_batch(edit self, end: Place) {
  proved require marks_bytes(@in_run, @folded, end / block_bytes + 1)
  claim @size == end and @folded[end] == 0 and @batch() == (old @folded)[..end]
  claim marks_batch(@in_run, @batch())

  last = end / block_bytes + 1
  (@size, @folded[end]) = (end, 0)
  @in_run[0] = 0
  @in_run[last] = bits_below(@in_run[last], end % block_bytes)
  @in_run[last + 1..].fill(0)
}

inline fn bits_below(mask: u64, end: Int) -> u64 {
  require 0 <= end < 64
  claim every k in 0..64 { has_bit(result, k) == (k < end and has_bit(mask, k)) }

  mask & ((u64(1) << end) - 1)
}

inline fn Scanner.list_long_runs(edit self) {
  proved require marks_starts(@short_starts, @long_starts, @batch())
  claim @long_places[..@long_runs] == long_places(@batch(), @size)

  var blocks = @blocks_with_long_runs(), found = 0
  spec var done = 0
  while blocks != 0 {
    invariant every k in 0..64 {
      has_bit(blocks, k) == (done <= k < max_blocks and @long_starts[k] != 0)
    }

    invariant @long_places[..found] == long_places(@batch(), done * block_bytes)

    block = masks.first_set_bit(blocks)
    blocks = masks.clear_first_set_bit(blocks)
    proof no_long_runs_between(@short_starts, @long_starts, @batch(), done, block)
    proof one_more_block(@short_starts, @long_starts, @batch(), block)
    var starts = @long_starts[block]
    while starts != 0 {
      invariant @long_places[..found] + set_bits.places(starts, block * block_bytes)
        == long_places(@batch(), (block + 1) * block_bytes)

      @long_places[found] = block * block_bytes + masks.first_set_bit(starts)
      starts = masks.clear_first_set_bit(starts)
      found += 1
    }

    spec done = block + 1
  }

  proof no_long_runs_between(@short_starts, @long_starts, @batch(), done, max_blocks)
  proof none_after_the_end(@batch(), batch_bytes)
  @long_runs = found
}

simd fn Scanner.blocks_with_long_runs(self) -> u64 {
  claim every k in 0..64 {
    has_bit(result, k) == (k < max_blocks and @long_starts[k] != 0)
  }

  masks.bitmask_x32(block => @long_starts[block] != 0)
}

// Fills in `folded` and `in_run`. Returns true if the blocks have only the characters that are
// usual in Western prose, which shows that they're UTF-8: those of one or two bytes, and those of
// three that begin with 0xe2.
simd fn Scanner.fold(edit self, text: [u8], blocks: Blocks) -> Bool {
  require text.size >= blocks * block_bytes + lookahead
  claim marks_bytes(@in_run, @folded, blocks) and are_folded(text, @folded, blocks * block_bytes)

  // A character may run over into the next block.
  var punctuation_over = u64(0), continues_over = u64(0), unusual = u64(0)
  for block in 0..blocks {
    at = block * block_bytes
    var first = [u8(0); 64], second = [u8(0); 64], third = [u8(0); 64], fourth = [u8(0); 64]
    for k in 0..64 { first[k] = text[at + k] }
    for k in 0..64 { second[k] = text[at + k + 1] }
    for k in 0..64 { third[k] = text[at + k + 2] }
    for k in 0..64 { fourth[k] = text[at + k + 3] }

    not_ascii = masks.bitmask_x64(k => first[k] >= 128)
    continues = masks.bitmask_x64(k => i8.wrap(first[k]) < -64)
    leads_three = masks.bitmask_x64(k => first[k] == 0xe2)
    leads = leads_three | masks.bitmask_x64(k => is_within(first[k], 0xc2, 0xdf))
    unusual |= continues ^ ((leads <<% 1) | (leads_three <<% 2) | continues_over)
    unusual |= not_ascii ^ continues ^ leads
    continues_over = (leads >> 63) | (leads_three >> 62)

    // These are U+2010 to U+2027. One of them is ’, which may be an apostrophe unless a space, a
    // comma or the like is next.
    general =
      leads_three & masks.bitmask_x64(k => (second[k] == 0x80) & is_within(third[k], 0x90, 0xa7))
    curly = general & masks.bitmask_x64(k => third[k] == 0x99)
    doubtful = (curly & masks.bitmask_x64(k => may_be_filler(fourth[k])))
      | masks.bitmask_x64(k => (first[k] == '\'') & may_be_filler(second[k]))
    @doubtful[block] = doubtful

    // Multiplying by 7 spreads each bit over its character's three bytes.
    marks = general & ~doubtful & (~curly | masks.bitmask_x64(k => fourth[k] < '0'))
    punctuation = (marks *% 7) | punctuation_over
    punctuation_over = marks.mul_high(7)

    @in_run[block + 1] = fold_block(first, not_ascii & ~punctuation, edit @folded[at..at + 64])

    // These are the Latin and Cyrillic letters. × and ÷ are among the first.
    letters = masks.bitmask_x64(k => {
      (is_within(first[k], 0xc3, 0xca) & (second[k] | 32 != 0xb7)) | (first[k] | 1 == 0xd1)
    })

    @unfamiliar[block] = not_ascii & ~(continues | general | letters)
  }

  unusual == 0
}

// Returns a bit for each byte that's in a run. `kept` has those for the bytes that aren't ASCII.
inline fn fold_block(text: [u8; 64], kept: u64, edit folded: [u8]) -> u64 {
  require folded.size == 64
  proved require every k in 0..64 { text[k] >= 128 or not has_bit(kept, k) }
  claim every k in 0..64 {
    has_bit(result, k) == (folded[k] != 0) and is_folded(text[k], folded[k])
  }

  in_run = kept
    | masks.bitmask_x64(k => is_within(text[k] | 32, 'a', 'z'))
    | masks.bitmask_x64(k => is_within(text[k], '0', '9'))
    | masks.bitmask_x64(k => text[k] == '\'')

  // Digits and the apostrophe already have the bit that makes a letter lower case.
  for k in 0..64 {
    invariant every j in 0..k {
      has_bit(in_run, j) == (folded[j] != 0) and is_folded(text[j], folded[j])
    }

    lower = if text[k] >= 128 { text[k] } else { text[k] | 32 }
    folded[k] = if (in_run >> k) & 1 != 0 { lower } else { 0 }
  }

  in_run
}

// Takes out the gaps that `fold` left in, and the fillers that are in no word. Otherwise words with
// only those between them would make ever more different runs, and the tables would grow with the
// text. An apostrophe by itself can stay, as in dogs', since a word has at most one on each side.
simd fn Scanner.clear_gaps(edit self, text: [u8], blocks: Blocks, is_utf8: Bool) {
  require text.size == blocks * block_bytes + lookahead
  proved require marks_bytes(@in_run, @folded, blocks),
    are_folded(text, @folded, blocks * block_bytes)
  claim marks_bytes(@in_run, @folded, blocks) and are_scanned(text, @folded, blocks * block_bytes)

  var done = 0
  for block in 0..blocks {
    start = block * block_bytes
    var places = @in_run[block + 1]
    if is_utf8 {
      starts = starts_in(@in_run[block], @in_run[block + 1])
      places = @doubtful[block]
        | worth_decoding(text[start..][..block_bytes + lookahead], @unfamiliar[block], starts)
    }

    while places != 0 {
      at = start + masks.first_set_bit(places)
      places = masks.clear_first_set_bit(places)
      if at >= done and may_be_filler(text[at]) { done = @clear_from(text, blocks, at) }
    }
  }
}

// Deals with any gap that starts at `at`, and with the fillers that are next. Returns their end.
inline fn Scanner.clear_from(edit self, text: [u8], blocks: Blocks, at: Size) -> Size {
  require text.size == blocks * block_bytes + lookahead, at < text.size
  proved require marks_bytes(@in_run, @folded, blocks),
    are_scanned(text, @folded, blocks * block_bytes)
  claim marks_bytes(@in_run, @folded, blocks) and are_scanned(text, @folded, blocks * block_bytes)

  from = if text[at] < 128 { at } else { at + words.gap_size(text, at) }
  for i in at..from { @clear(i) }

  follows_word = from > 0 and @folded[from - 1] != 0
  fillers = words.leading_fillers(text[from..], follows_word)
  end = from + fillers.size
  is_one_apostrophe = fillers.size == 1 or text[from..end] == "’"
  if not fillers.are_in_word and not is_one_apostrophe {
    for i in from..end { @clear(i) }
  }

  end
}

// Returns those of a block's unfamiliar characters that may be in no word.
inline fn worth_decoding(text: [u8], unfamiliar: u64, starts: u64) -> u64 {
  require text.size == block_bytes + lookahead

  if unfamiliar == 0 { return 0 }
  letters = masks.bitmask_x64(k => is_common_letter(text[k], text[k + 1], text[k + 2]))
  marks = masks.bitmask_x64(k => is_common_mark(text[k], text[k + 1], text[k + 2]))
  var possible = u64(0), places = unfamiliar & ~letters & (starts | ~marks)
  while places != 0 {
    at = masks.first_set_bit(places)
    places = masks.clear_first_set_bit(places)
    is_first = (starts >> at) & 1 != 0
    possible |= u64(words.may_be_outside_word(text[at], text[at + 1], text[at + 2], is_first)) << at
  }

  possible
}

// This is true of most letters of a few more scripts, which then cost little more than Latin ones.
inline fn is_common_letter(first: u8, second: u8, third: u8) -> Bool {
  greek = ((first == 0xce) & (second > 0xa2)) | ((first == 0xcf) & (second < 0xb6))
  hebrew = (first == 0xd7) & is_within(second, 0x90, 0xaa)
  arabic = ((first == 0xd8) & (second >= 0xa0)) | ((first == 0xd9) & (second < 0x8b))
  devanagari = (first == 0xe0) & (second == 0xa4) & is_within(third, 0x84, 0xb9)
  chinese_or_korean = is_within(first, 0xe5, 0xe9) | is_within(first, 0xeb, 0xec)
  greek | hebrew | arabic | devanagari | chinese_or_korean
}

// This is true of those scripts' marks, and of some letters and digits that are numbered with them.
inline fn is_common_mark(first: u8, second: u8, third: u8) -> Bool {
  arabic = (first == 0xd9) & (second < 0xaa)
  devanagari = (first == 0xe0) & ((second == 0xa4) | ((second == 0xa5) & (third < 0xa4)))
  arabic | devanagari
}

inline fn Scanner.clear(edit self, at: Size) {
  claim @folded == (old @folded).with_item_at(at, 0)
  claim every blocks in 0..=max_blocks {
    if marks_bytes(old @in_run, old @folded, blocks) { marks_bytes(@in_run, @folded, blocks) }
  }

  @folded[at] = 0
  @in_run[at / block_bytes + 1] &= ~(u64(1) << (at % block_bytes))
}

inline fn is_within(byte: u8, low: u8, high: u8) -> Bool { byte -% low <= high -% low }

simd fn Scanner.find_starts(edit self) {
  proved require marks_batch(@in_run, @batch())
  claim marks_starts(@short_starts, @long_starts, @batch())

  for from in 0..max_blocks by 8 {
    for k in 0..8 {
      invariant every done in 0..from + k {
        marks_starts_in(@short_starts[done], @long_starts[done], @batch(), done)
      }

      block = from + k
      starts = starts_in(@in_run[block], @in_run[block + 1])
      over_16 = long_stretches(@in_run[block + 1], @in_run[block + 2])
      proof masks_give_starts(@in_run, @batch(), block, starts, over_16)
      @short_starts[block] = starts & ~over_16
      @long_starts[block] = starts & over_16
    }
  }
}

inline fn starts_in(before: u64, here: u64) -> u64 {
  claim marks_edges(result, before, here)

  here & ~((here <<% 1) | (before >> 63))
}

inline fn long_stretches(here: u64, next: u64) -> u64 {
  claim marks_stretches(result, here, next) by bits

  Stretches { here, next }.longer(1).longer(2).longer(4).longer(8).longer(1).here
}

// The places in two blocks where so many bytes in a row are in a run.
data Stretches { here: u64, next: u64 }

// Asks for `extra` more bytes, which can't be more than are asked for already.
inline fn Stretches.longer(self, extra: Int) -> Stretches {
  require 0 < extra < 64

  Stretches {
    here: @here & ((@here >> extra) | (@next <<% (64 - extra))),
    next: @next & (@next >> extra),
  }
}

simd fn Scanner.copy_heads(edit self, blocks: Blocks) {
  proved require marks_starts(@short_starts, @long_starts, @batch()), @size <= blocks * block_bytes
  claim @short_runs == short_places(@batch(), @size).size
  claim has_heads(@heads, @folded, short_places(@batch(), @size))
  claim every at in 16 * @short_runs..16 * (@short_runs + 24) { @heads[at] == 0 }

  var found = 0
  for block in 0..blocks {
    invariant found == short_places(@batch(), block * block_bytes).size
    invariant has_heads(@heads, @folded, short_places(@batch(), block * block_bytes))

    proof one_more_block(@short_starts, @long_starts, @batch(), block)
    spec before = @heads
    starts = @short_starts[block]
    text = @folded[block * block_bytes..][..block_bytes + max_short_bytes]
    copy_block(text, starts, edit @heads[16 * found..][..16 * block_bytes])
    proof more_heads(
      before,
      @heads,
      @folded,
      short_places(@batch(), block * block_bytes),
      starts,
      block,
    )
    found += starts.count_ones()
  }

  proof none_after_the_end(@batch(), blocks * block_bytes)
  @short_runs = found
  @heads[16 * found..][..16 * 24].fill(0)
}

inline fn copy_block(text: [u8], all_starts: u64, edit heads: [u8]) {
  require text.size == block_bytes + 16, heads.size == 16 * block_bytes
  claim has_heads(heads, text, set_bits.places(all_starts, 0))

  // Most blocks have at most `usual_runs`. Copying that many, wanted or not, is quicker than a loop
  // whose end can't be predicted. The compiler unrolls a loop of seven, but not one of them all.
  spec wanted = set_bits.places(all_starts, 0)
  var starts = all_starts
  for k in 0..7 {
    copy_next(text, proof_only(wanted), edit starts, edit heads, k)
  }

  for k in 7..usual_runs {
    invariant has_copied(heads, text, wanted, starts, k)

    copy_next(text, proof_only(wanted), edit starts, edit heads, k)
  }

  for k in usual_runs..all_starts.count_ones() {
    copy_next(text, proof_only(wanted), edit starts, edit heads, k)
  }
}

inline fn copy_next(
  text: [u8],
  wanted: ProofOnly<List<Int>>,
  edit starts: u64,
  edit heads: [u8],
  k: Int,
) {
  require text.size == block_bytes + 16, heads.size == 16 * block_bytes, 0 <= k < block_bytes
  proved require has_copied(heads, text, wanted, starts, k)
  claim has_copied(heads, text, wanted, starts, k + 1)

  at = masks.first_set_bit(starts)
  heads[16 * k..16 * k + 16].copy_from(text[at..at + 16])
  starts = masks.clear_first_set_bit(starts)
}

// Makes each head a key, by clearing what follows its first zero.
simd fn Scanner.cut_keys(edit self) {
  claim every i in 0..@short_runs + 16 { is_cut(@heads, i, @low[i], @high[i]) }

  for from in 0..@short_runs + 16 by 8 {
    invariant every i in 0..from { is_cut(@heads, i, @low[i], @high[i]) }

    var halves = [u64(0); 16], low = [u64(0); 8], high = [u64(0); 8]
    for k in 0..16 { halves[k] = @heads.load_le64(16 * from + 8 * k) }
    for k in 0..8 { low[k] = halves[2 * k] }
    for k in 0..8 { high[k] = halves[2 * k + 1] }
    for k in 0..8 { @low[from + k] = up_to_zero(low[k]) }
    for k in 0..8 {
      @high[from + k] = if zeros_in(low[k]) == 0 { up_to_zero(high[k]) } else { 0 }
    }
  }
}
