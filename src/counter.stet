// Counts the runs of a text that arrives in chunks. Each core has a counter of its own, which
// counts the commonest runs itself and sends the others to the shards.
import ./outbox { Outbox }
import ./scanner { Scanner, batch_bytes, block_bytes, is_separator, lookahead }
import ./shards { Sharding }
import ./word_cache { WordCache }
import ./words

pub type Counter {
  scanner: Box<Scanner>,
  cache: Box<WordCache>,
  outbox: Outbox,
  // The end of the text so far, which hasn't been counted yet.
  pending: List<u8> = [],
  is_utf8: Bool = true,
}

// The seed is for the cache, and may differ from core to core.
pub fn Counter.new(sharding: Sharding, seed: u64) -> Counter {
  Counter {
    scanner: Box.of(Scanner.new()),
    cache: Box.of(WordCache.new(seed)),
    outbox: Outbox.new(sharding),
  }
}

// Adds the next chunk of a text, which may be cut anywhere.
pub fn Counter.add(edit self, chunk: [u8]) {
  var rest = chunk
  if not @pending.is_empty() {
    cut = safe_cut(chunk) else return @pending.extend(chunk)
    @pending.extend(chunk[..cut])
    @count_pending()
    rest = chunk[cut..]
  }

  counted = @count_most_of(rest)
  @pending.extend(rest[counted..])
}

// Returns where a gap starts in a chunk, whatever comes before the chunk and after it.
fn safe_cut(chunk: [u8]) -> Size? {
  chunk.find_where(is_separator) else first_gap(chunk, lookahead)
}

// Looks from `from` on, but not in the last bytes, which may be a character that's cut off.
fn first_gap(text: [u8], from: Size) -> Size? {
  for at in from..text.size - lookahead {
    if starts_gap(text, at) { return at }
  }

  none
}

fn last_gap(text: [u8], before: Size) -> Size? {
  require before <= text.size

  if text[..before].find_last_where(is_separator) is some(at) { return at }
  for at in reverse 0..before {
    if starts_gap(text, at) { return at }
  }

  none
}

inline fn starts_gap(text: [u8], at: Size) -> Bool {
  if text[at] < 128 { is_separator(text[at]) } else { words.gap_size(text, at) > 0 }
}

// Ends a text, so that its last word isn't joined to the first of the next. Returns false if
// any of it wasn't UTF-8.
pub fn Counter.end_text(edit self) -> Bool {
  @count_pending()
  replace(edit @is_utf8, true)
}

fn Counter.count_pending(edit self) {
  // The spaces end the last run, and are all that's left uncounted.
  var text = @pending.take()
  text.grow_by(block_bytes + lookahead, ' ')
  _ = @count_most_of(text)
  text.clear()
  @pending = text
}

// Counts up to a gap near the end of the text, and returns how many bytes that is. It leaves
// less than a block and the lookahead, or else one unfinished run.
fn Counter.count_most_of(edit self, text: [u8]) -> Size {
  var at: Size = 0
  while text.size - at >= block_bytes + lookahead {
    rest = text[at..]
    batch = min(batch_bytes, (rest.size - lookahead).round_down(block_bytes))
    if last_gap(rest, batch) is some(end) {
      @count_batch(rest, end)
      at += end
    } else {
      end = first_gap(rest, batch) else break
      @outbox.add_word(rest[..end].lower_ascii())
      at += end
    }

    gap = text.decode_char(at)
    if gap is none { @is_utf8 = false }
    at += gap?.1 else 1
  }

  at
}

fn Counter.count_batch(edit self, text: [u8], end: Size) {
  if not @scanner.scan(text, end) { @is_utf8 = false }
  @scanner.each_long_run(run => @outbox.add_word(run))
  @cache.count(@scanner)
  @outbox.add_keys(@cache.miss_low, @cache.miss_high, @cache.misses)
  if @cache.is_period_over() { @empty_cache() }
}

fn Counter.empty_cache(edit self) {
  @cache.end_period((key, count) => @outbox.add_count(key, count))
}

// Sends the shards all that they don't have yet.
pub fn Counter.finish(take self) {
  @count_pending()
  @empty_cache()
  @outbox.send_all()
}
