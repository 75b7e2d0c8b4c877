// Cuts a stretch of text into runs, with vector code.
//
// A run ends at each gap, which is a character that's never in a word or a byte that isn't UTF-8.
// Its ASCII letters are put in lower case. Most runs are one word already.
import masks
import ./keys { up_to_zero, zeros_in }
import ./words

pub const block_bytes = 64
const max_blocks = 32

// This much text is scanned at a time. Its keys fit in the fastest cache.
pub const batch_bytes = max_blocks * block_bytes

// A scan reads this many bytes past its last block, to finish a character that starts there and see
// what follows it.
pub const lookahead = 3

// A batch has at most one run for every two bytes. The rest is for loops that overshoot.
pub const max_runs = batch_bytes / 2
pub const run_room = max_runs + 2 * block_bytes

const max_short_bytes = 16
const usual_runs = 14

pub type RunCount = Int where 0 <= it <= max_runs
type Blocks = Int where 1 <= it <= max_blocks

// Each mask has a bit for each byte of a block.
pub type Scanner {
  // The text, with a zero in place of each byte that isn't in a run.
  folded: [u8; batch_bytes + block_bytes] = [0; batch_bytes + block_bytes],
  // Block b's mask is at b + 1, with an empty one on each side.
  in_run: [u64; max_blocks + 8] = [0; max_blocks + 8],
  // Where the characters start that the vector code can't tell from gaps.
  unfamiliar: [u64; max_blocks] = [0; max_blocks],
  short_starts: [u64; max_blocks] = [0; max_blocks],
  long_starts: [u64; max_blocks] = [0; max_blocks],
  // The 16 bytes at the start of each short run.
  heads: [u8; 16 * run_room] = [0; 16 * run_room],
  // The two halves of the key of each run of up to 16 bytes. At least 16 keys of zeros follow them.
  pub readonly low: [u64; run_room] = [0; run_room],
  pub readonly high: [u64; run_room] = [0; run_room],
  pub readonly short_runs: RunCount = 0,
}

pub fn Scanner.new() -> Scanner { Scanner {} }

// Returns true for a gap that's ASCII.
pub inline fn is_separator(byte: u8) -> Bool {
  not (byte >= 128 or byte is 'a'..='z' | 'A'..='Z' | '0'..='9' | '\'')
}

// Finds the runs in text[..end], where a gap starts at `end`. The text has to go on to the end of
// that block, and `lookahead` more. Returns false if text[..end] isn't UTF-8.
pub fn Scanner.scan(edit self, text: [u8], end: Size) -> Bool {
  require end < batch_bytes, text.size >= (end / block_bytes + 1) * block_bytes + lookahead
  claim never allocates

  blocks = end / block_bytes + 1
  is_utf8 = @fold(text, blocks) or text[..end].utf8() is not none
  @clear_gaps(text, blocks, is_utf8)
  @folded[end] = 0
  @in_run[blocks] &= (u64(1) << (end % block_bytes)) - 1
  @in_run[blocks + 1..].fill(0)
  @find_starts()
  @copy_heads(blocks)
  @cut_keys()
  is_utf8
}

// Calls `visit` with each run of over 16 bytes.
pub inline fn Scanner.each_long_run(self, visit: fn([u8])) {
  var blocks = @blocks_with_long_runs()
  while blocks != 0 {
    block = masks.first_set_bit(blocks)
    blocks = masks.clear_first_set_bit(blocks)
    var starts = @long_starts[block]
    while starts != 0 {
      rest = @folded[block * block_bytes + masks.first_set_bit(starts)..]
      starts = masks.clear_first_set_bit(starts)
      visit(rest[..rest.find_or_end(0)])
    }
  }
}

simd fn Scanner.blocks_with_long_runs(self) -> u64 {
  masks.bitmask_x32(block => @long_starts[block] != 0)
}

// Fills in `folded` and `in_run`. Returns true if the blocks have only the characters that are
// usual in Western prose, which shows that they're UTF-8: those of one or two bytes, and those of
// three that begin with 0xe2.
simd fn Scanner.fold(edit self, text: [u8], blocks: Blocks) -> Bool {
  require text.size >= blocks * block_bytes + lookahead

  // A character may run over into the next block.
  var punctuation_over = u64(0), continues_over = u64(0), unusual = u64(0)
  for block in 0..blocks {
    at = block * block_bytes
    var first = [u8(0); 64], second = [u8(0); 64], third = [u8(0); 64], fourth = [u8(0); 64]
    for k in 0..64 { first[k] = text[at + k] }
    for k in 0..64 { second[k] = text[at + k + 1] }
    for k in 0..64 { third[k] = text[at + k + 2] }
    for k in 0..64 { fourth[k] = text[at + k + 3] }

    not_ascii = masks.bitmask_x64(k => first[k] >= 128)
    continues = masks.bitmask_x64(k => i8.wrap(first[k]) < -64)
    leads_three = masks.bitmask_x64(k => first[k] == 0xe2)
    leads = leads_three | masks.bitmask_x64(k => is_within(first[k], 0xc2, 0xdf))
    unusual |= continues ^ ((leads <<% 1) | (leads_three <<% 2) | continues_over)
    unusual |= not_ascii ^ continues ^ leads
    continues_over = (leads >> 63) | (leads_three >> 62)

    // These are U+2010 to U+2027. One of them is ’, which may be an apostrophe unless a space, a
    // comma or the like is next. Multiplying by 7 spreads each bit over its character's three
    // bytes.
    general =
      leads_three & masks.bitmask_x64(k => (second[k] == 0x80) & is_within(third[k], 0x90, 0xa7))
    marks = general & masks.bitmask_x64(k => (third[k] != 0x99) | (fourth[k] < '0'))

    punctuation = (marks *% 7) | punctuation_over
    punctuation_over = marks.mul_high(7)

    in_run = (not_ascii & ~punctuation)
      | masks.bitmask_x64(k => is_within(first[k] | 32, 'a', 'z'))
      | masks.bitmask_x64(k => is_within(first[k], '0', '9'))
      | masks.bitmask_x64(k => first[k] == '\'')

    // Digits and the apostrophe already have the bit that makes a letter lower case.
    for k in 0..64 {
      lower = if first[k] >= 128 { first[k] } else { first[k] | 32 }
      @folded[at + k] = if (in_run >> k) & 1 != 0 { lower } else { 0 }
    }

    @in_run[block + 1] = in_run

    // These are the Latin and Cyrillic letters. × and ÷ are among the first.
    letters = masks.bitmask_x64(k => {
      (is_within(first[k], 0xc3, 0xca) & (second[k] | 32 != 0xb7)) | (first[k] | 1 == 0xd1)
    })

    @unfamiliar[block] = not_ascii & ~(continues | general | letters)
  }

  unusual == 0
}

// Takes out the gaps that `fold` left in. Otherwise words with only those between them would make
// ever more different runs, and the tables would grow with the text.
simd fn Scanner.clear_gaps(edit self, text: [u8], blocks: Blocks, is_utf8: Bool) {
  require text.size >= blocks * block_bytes + lookahead

  for block in 0..blocks {
    start = block * block_bytes
    var places = @in_run[block + 1]
    if is_utf8 {
      places = possible_gaps(text[start..][..block_bytes + lookahead], @unfamiliar[block])
    }

    while places != 0 {
      at = start + masks.first_set_bit(places)
      places = masks.clear_first_set_bit(places)
      if text[at] < 128 { continue }
      for i in at..at + words.gap_size(text, at) { @clear(i) }
    }
  }
}

// Returns those of a block's unfamiliar characters that are worth decoding.
inline fn possible_gaps(text: [u8], unfamiliar: u64) -> u64 {
  require text.size == block_bytes + lookahead

  if unfamiliar == 0 { return 0 }
  var possible = u64(0)
  var places =
    unfamiliar & ~masks.bitmask_x64(k => { is_common_letter(text[k], text[k + 1], text[k + 2]) })

  while places != 0 {
    at = masks.first_set_bit(places)
    places = masks.clear_first_set_bit(places)
    possible |= u64(words.may_be_gap(text[at], text[at + 1], text[at + 2])) << at
  }

  possible
}

// This is true of most letters of a few more scripts, which then cost little more than Latin ones.
inline fn is_common_letter(first: u8, second: u8, third: u8) -> Bool {
  greek = ((first == 0xce) & (second > 0xa2)) | ((first == 0xcf) & (second < 0xb6))
  hebrew = (first == 0xd7) & is_within(second, 0x90, 0xaa)
  arabic = ((first == 0xd8) & (second >= 0xa0)) | ((first == 0xd9) & (second < 0xaa))
  devanagari = (first == 0xe0) & ((second == 0xa4) | ((second == 0xa5) & (third < 0xa4)))
  chinese_or_korean = is_within(first, 0xe5, 0xe9) | is_within(first, 0xeb, 0xec)
  greek | hebrew | arabic | devanagari | chinese_or_korean
}

inline fn Scanner.clear(edit self, at: Size) {
  @folded[at] = 0
  @in_run[at / block_bytes + 1] &= ~(u64(1) << (at % block_bytes))
}

inline fn is_within(byte: u8, low: u8, high: u8) -> Bool { byte -% low <= high -% low }

simd fn Scanner.find_starts(edit self) {
  for from in 0..max_blocks by 8 {
    for k in 0..8 {
      block = from + k
      here = Stretches { here: @in_run[block + 1], next: @in_run[block + 2] }
      starts = here.here & ~((here.here <<% 1) | (@in_run[block] >> 63))
      over_16 = here.longer(1).longer(2).longer(4).longer(8).longer(1).here
      @short_starts[block] = starts & ~over_16
      @long_starts[block] = starts & over_16
    }
  }
}

// The places in two blocks where so many bytes in a row are in a run.
data Stretches { here: u64, next: u64 }

// Asks for `extra` more bytes, which can't be more than are asked for already.
inline fn Stretches.longer(self, extra: Int) -> Stretches {
  require 0 < extra < 64

  Stretches {
    here: @here & ((@here >> extra) | (@next <<% (64 - extra))),
    next: @next & (@next >> extra),
  }
}

simd fn Scanner.copy_heads(edit self, blocks: Blocks) {
  var found = 0
  for block in 0..blocks {
    var starts = @short_starts[block]
    count = starts.count_ones()
    text = @folded[block * block_bytes..][..block_bytes + max_short_bytes]
    edit room = @heads[16 * found..][..16 * block_bytes]

    // Most blocks have at most `usual_runs`. Copying that many, wanted or not, is quicker than a
    // loop whose end can't be predicted.
    copy_seven(text, edit starts, edit room[..7 * 16])
    copy_seven(text, edit starts, edit room[7 * 16..14 * 16])
    for k in usual_runs..count { copy_next(text, edit starts, edit room[16 * k..16 * k + 16]) }
    found += count
  }

  @short_runs = found
  @heads[16 * found..][..16 * 24].fill(0)
}

// The compiler unrolls a loop of seven, but not one of `usual_runs`.
inline fn copy_seven(text: [u8], edit starts: u64, edit heads: [u8]) {
  require text.size == block_bytes + 16, heads.size == 7 * 16

  for k in 0..7 {
    copy_next(text, edit starts, edit heads[16 * k..16 * k + 16])
  }
}

inline fn copy_next(text: [u8], edit starts: u64, edit head: [u8]) {
  require text.size == block_bytes + 16, head.size == 16

  at = masks.first_set_bit(starts)
  head.copy_from(text[at..at + 16])
  starts = masks.clear_first_set_bit(starts)
}

// Makes each head a key, by clearing what follows its first zero.
simd fn Scanner.cut_keys(edit self) {
  for from in 0..@short_runs + 16 by 8 {
    var halves = [u64(0); 16], low = [u64(0); 8], high = [u64(0); 8]
    for k in 0..16 { halves[k] = @heads.load_le64(16 * from + 8 * k) }
    for k in 0..8 { low[k] = halves[2 * k] }
    for k in 0..8 { high[k] = halves[2 * k + 1] }
    for k in 0..8 { @low[from + k] = up_to_zero(low[k]) }
    for k in 0..8 {
      @high[from + k] = if zeros_in(low[k]) == 0 { up_to_zero(high[k]) } else { 0 }
    }
  }
}
