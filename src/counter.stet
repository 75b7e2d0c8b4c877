// Counts the words of a text that arrives in chunks.
//
// Unicode's rules are too slow to apply to every use of a word. So the text is first cut into runs,
// which are counted as they are. Most are one word already. The others, such as dogs' or École, are
// made into words at the end, once for each different run however often it was used.
import ./keys
import ./scanner { Scanner, batch_bytes, block_bytes, is_separator, lookahead }
import ./tally { Tally }
import ./word_cache { WordCache }
import ./words

pub type Counter {
  runs: Tally,
  scanner: Box<Scanner>,
  cache: Box<WordCache>,
  // The end of the text so far, which hasn't been counted yet.
  pending: List<u8> = [],
  is_utf8: Bool = true,
  // This is scratch space for the keys of one and of two integers.
  narrow: List<u64> = [],
  wide: List<u64> = [],
}

pub fn Counter.new(seed: u64) -> Counter {
  Counter {
    runs: Tally.new(seed),
    scanner: Box.of(Scanner.new()),
    cache: Box.of(WordCache.new(seed)),
  }
}

// Adds the next chunk of a text, which may be cut anywhere.
pub fn Counter.add(edit self, chunk: [u8]) {
  var rest = chunk
  if not @pending.is_empty() {
    cut = chunk.find_where(is_separator) else return @pending.extend(chunk)
    @pending.extend(chunk[..cut])
    @count_pending()
    rest = chunk[cut..]
  }

  counted = @count_most_of(rest)
  @pending.extend(rest[counted..])
}

// Ends a text, so that its last word isn't joined to the first of the next. Returns false if
// any of it wasn't UTF-8.
pub fn Counter.end_text(edit self) -> Bool {
  @count_pending()
  replace(edit @is_utf8, true)
}

fn Counter.count_pending(edit self) {
  // The spaces end the last run, and are all that's left uncounted.
  var text = @pending.take()
  text.grow_by(block_bytes + lookahead, ' ')
  _ = @count_most_of(text)
  text.clear()
  @pending = text
}

// Counts up to a separator near the end of the text, and returns how many bytes that is. It leaves
// less than a block and the lookahead, or else one unfinished run.
fn Counter.count_most_of(edit self, text: [u8]) -> Size {
  var at: Size = 0
  while text.size - at >= block_bytes + lookahead {
    rest = text[at..]
    batch = rest[..min(batch_bytes, (rest.size - lookahead).round_down(block_bytes))]
    if batch.find_last_where(is_separator) is some(end) {
      @count_batch(rest, end)
      at += end + 1
    } else {
      end = rest.find_where(is_separator) else break
      if rest[..end].utf8() is none { @is_utf8 = false }
      @runs.add(rest[..end].lower_ascii(), 1)
      at += end + 1
    }
  }

  at
}

fn Counter.count_batch(edit self, text: [u8], end: Size) {
  if not @scanner.scan(text, end) { @is_utf8 = false }
  @scanner.each_long_run(run => @runs.add(run, 1))
  @cache.count(@scanner)

  // A word's length can't be predicted, so each key is written to both lists, and kept in one.
  @narrow.grow_to(@cache.misses, 0)
  @wide.grow_to(2 * @cache.misses, 0)
  var wide = 0
  for i in 0..@cache.misses {
    (low, high) = (@cache.miss_low[i], @cache.miss_high[i])
    @narrow[i - wide] = low
    (@wide[2 * wide], @wide[2 * wide + 1]) = (low, high)
    wide += Int(high != 0)
  }

  @runs.add_keys(1, edit @narrow[..@cache.misses - wide])
  @runs.add_keys(2, edit @wide[..2 * wide])
  if @cache.is_period_over() { @empty_cache() }
}

fn Counter.empty_cache(edit self) {
  @cache.end_period((key, count) => keys.unpack(key, run => @runs.add(run, count)))
}

// Returns the count of each word. The seed is for a second tally, and should differ from the first.
pub fn Counter.finish(take self, seed: u64) -> Tally {
  @count_pending()
  @empty_cache()
  var tally = take @runs, split = Tally.new(seed)
  tally.retain((run, count) => {
    is_word = run.all(byte => byte < 128 and byte != '\'')
    if not is_word { words.each_word(run, word => split.add(word, count)) }
    is_word
  })

  tally.merge(split)
  tally
}
