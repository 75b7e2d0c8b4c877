// Counts the words of a text that arrives in chunks.
//
// Unicode's rules are too slow to apply to every use of a word. So the text is first cut into runs,
// at the ASCII bytes that can't be in any word, and the runs are counted as they are. Most are one
// word already. The others, such as “dogs' or here—there, are split into words at the end, once
// for each different run however often it was used.
import masks
import ./tally { Tally }
import ./words

const block_bytes = 64
const usual_edges = 28

// The runs in this much text are counted together. Their edges and keys fit in the fastest cache.
const batch_bytes = 32 * block_bytes

pub type Counter {
  runs: Tally,
  // The end of the text so far, which the next chunk may continue. It has no separator.
  pending: List<u8>,
  is_utf8: Bool,
  edges: List<Size>,
}

pub fn Counter.new(seed: u64) -> Counter {
  Counter {
    runs: Tally.new(seed),
    pending: [],
    is_utf8: true,
    edges: List.filled(batch_bytes + 1, 0),
  }
}

// Returns true for a byte that's never part of a word, whatever is around it.
pub inline fn is_separator(byte: u8) -> Bool {
  not (byte >= 128 or byte is 'a'..='z' | 'A'..='Z' | '0'..='9' | '\'')
}

// Adds the next chunk of a text, which may be cut anywhere.
pub fn Counter.add(edit self, chunk: [u8]) {
  if chunk.find_last_where(is_separator) is some(cut) {
    @pending.extend(chunk[..cut])
    @count_pending()
    @pending.extend(chunk[cut + 1..])
  } else {
    @pending.extend(chunk)
  }
}

// Ends a text, so that its last word isn't joined to the first of the next. Returns false if
// any of it wasn't UTF-8.
pub fn Counter.end_text(edit self) -> Bool {
  @count_pending()
  replace(edit @is_utf8, true)
}

fn Counter.count_pending(edit self) {
  if @pending.utf8() is none { @is_utf8 = false }

  // The spaces end the last run, fill its block, and leave room for a key's load to overshoot.
  @pending.grow_to((@pending.size + 8).round_up(block_bytes), ' ')

  var kept = 0
  for from in 0..@pending.size by batch_bytes {
    to = min(from + batch_bytes, @pending.size)
    found = find_edges(edit @pending[..to], from, edit @edges, kept)

    // A run that hasn't ended yet leaves its start for the next batch.
    kept = found % 2
    @runs.add_each(@pending, edit @edges[..found - kept])
    if kept == 1 { @edges[0] = @edges[found - 1] }
  }

  @pending.clear()
}

// Returns the count of each word. The seed is for a second tally, and should differ from the first.
pub fn Counter.finish(take self, seed: u64) -> Tally {
  @count_pending()
  var tally = take @runs, split = Tally.new(seed)
  tally.retain((run, count) => {
    is_word = run.all(byte => byte < 128 and byte != '\'')
    if not is_word { words.each_word(run, word => split.add(word, count)) }
    is_word
  })

  tally.merge(split)
  tally
}

// Puts the ASCII letters of text[from..] in lower case, and stores each position there where a run
// starts or ends. `kept` is 1 if `edges` has the start of an unfinished run, or else 0. Returns how
// many edges there are now.
simd fn find_edges(edit text: [u8], from: Size, edit edges: [Size], kept: Int) -> Int {
  require (text.size - from) % block_bytes == 0, 0 <= kept <= 1, edges.size > text.size - from

  var found = kept, was_in_run = u64(kept)
  for at in from..text.size by block_bytes {
    edit block = text[at..at + block_bytes]
    for k in 0..block_bytes { block[k] = block[k].lower_ascii() }
    in_run = ~masks.bitmask_x64(k => is_separator(block[k]))

    var changes = in_run ^ ((in_run <<% 1) | was_in_run)
    was_in_run = in_run >> 63

    // Most blocks have at most `usual_edges`. Storing that many, wanted or not, is quicker than a
    // loop whose end can't be predicted.
    edit room = edges[found..found + block_bytes]
    count = changes.count_ones()
    for k in 0..usual_edges {
      room[k] = at + masks.first_set_bit(changes)
      changes = masks.clear_first_set_bit(changes)
    }

    for k in usual_edges..count {
      room[k] = at + masks.first_set_bit(changes)
      changes = masks.clear_first_set_bit(changes)
    }

    found += count
  }

  found
}
