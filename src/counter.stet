// Counts the runs of a text that arrives in chunks. Each core has a counter of its own, which
// counts the commonest runs itself and sends the others to the shards.
import ./census { Documents }
import ./choice { Choice, in_runs }
import ./outbox { Outbox }
import ./scanner { Scanner, batch_bytes, block_bytes, is_separator, lookahead }
import ./shards { KeyCount, Sharding, Shards, sent }
import ./tally { Width }
import ./users { CutNumber }
import ./word_cache { WordCache }
import ./words { Splitter }

pub type Counter {
  scanner: Box<Scanner>,
  cache: Box<WordCache>,
  outbox: Outbox,
  // The end of the text so far, which hasn't been counted yet.
  pending: List<u8> = [],
  // Text that goes too long without a gap is given to this. Any word that it's in comes before
  // `pending`.
  splitter: Splitter = Splitter.new(),
  is_utf8: Bool = true,
  // The runs that it has found, and how many. They're counted apart from the cache and the outbox.
  found: ProofOnly<List<List<u8>>> = proof_only([]),
  pub readonly runs: Size = 0,
}
  claim @runs == @found.size

  // Each run that's found is sent to the shards once, as itself, unless it's still waiting.
  claim every method { has_sent(self, old self) }

// How many uses of the chosen words it has found, and no longer has.
pub spec fn Counter.gone(self, choice: Choice) -> Int {
  in_runs(@found, choice) - @cache.held(choice) - @outbox.held(choice)
}

pub spec fn has_sent(now: Counter, before: Counter) -> Bool {
  every choice: Choice { sent(choice) == now.gone(choice) - before.gone(choice) }
}

// The seed is for the cache, and may differ from core to core.
pub fn Counter.new(sharding: Sharding, seed: u64) -> Counter {
  claim result.runs == 0 and every choice: Choice { result.gone(choice) == 0 }

  Counter {
    scanner: Box.of(Scanner.new()),
    cache: Box.of(WordCache.new(seed)),
    outbox: Outbox.new(sharding),
  }
}

// Adds the next chunk of a text, which may be cut anywhere.
pub fn Counter.add(edit self, chunk: [u8]) {
  var rest = chunk
  if not @pending.is_empty() or @splitter.is_in_word() {
    cut = safe_cut(chunk) else return @add_without_gap(chunk)
    @pending.extend(chunk[..cut])
    @count_pending()
    rest = chunk[cut..]
  }

  counted = @count_most_of(rest)
  @pending.extend(rest[counted..])
}

// Such a chunk may still have many words, as in a''b''c, so it can't be kept until a gap comes.
fn Counter.add_without_gap(edit self, chunk: [u8]) {
  var text = @pending.take()
  text.extend(chunk)
  whole = text.trim_partial_char().size
  @split(text[..whole])
  text.remove_range(0, whole)
  @pending = text
}

// Returns where a gap starts in a chunk, whatever comes before the chunk and after it.
fn safe_cut(chunk: [u8]) -> Size? {
  chunk.find_where(is_separator) else first_gap(chunk, lookahead)
}

// Looks from `from` on, but not in the last bytes, which may be a character that's cut off.
fn first_gap(text: [u8], from: Size) -> Size? {
  for at in from..text.size - lookahead {
    if starts_gap(text, at) { return at }
  }

  none
}

fn last_gap(text: [u8], before: Size) -> Size? {
  require before <= text.size

  if text[..before].find_last_where(is_separator) is some(at) { return at }
  for at in reverse 0..before {
    if starts_gap(text, at) { return at }
  }

  none
}

inline fn starts_gap(text: [u8], at: Size) -> Bool {
  if text[at] < 128 { is_separator(text[at]) } else { words.gap_size(text, at) > 0 }
}

// Ends a text, so that its last word isn't joined to the first of the next. Returns false if
// any of it wasn't UTF-8.
pub fn Counter.end_text(edit self) -> Bool {
  @count_pending()
  replace(edit @is_utf8, true)
}

// Adds the next chunk of a text that's being divided. A new document starts at each of `ends`.
pub fn Counter.add_divided(edit self, chunk: [u8], ends: [Size]) {
  var start = 0
  for end in ends {
    invariant has_sent(self, old self)

    // Each scan has a fixed cost, so a short document gets just one, and an empty one gets none.
    if end - start < batch_bytes {
      @pending.extend(chunk[start..end])
    } else {
      @add(chunk[start..end])
    }

    if not @pending.is_empty() or @splitter.is_in_word() { @count_pending() }
    Documents.start(none)
    start = end
  }

  @add(chunk[start..])
}

fn Counter.count_pending(edit self) {
  // The spaces end the last run, and are all that's left uncounted.
  var text = @pending.take()
  text.grow_by(block_bytes + lookahead, ' ')
  if @splitter.is_in_word() {
    @split(text)
  } else {
    _counted = @count_most_of(text)

    // So none is dropped.
    prove text[text.size - lookahead - 1] == ' ' and _counted >= old @pending.size
  }

  text.clear()
  @pending = text
}

// Counts up to a gap near the end of the text, and returns how many bytes that is. It leaves
// less than a block and the lookahead, or else one unfinished run.
fn Counter.count_most_of(edit self, text: [u8]) -> Size {
  claim result <= text.size
  claim text.size - result < block_bytes + lookahead
    or every at in result..text.size - lookahead { not is_separator(text[at]) }

  var at = @count_batches(text)
  while text.size - at >= block_bytes + lookahead and first_gap(text, at) is some(end) {
    invariant has_sent(self, old self)

    @split(text[at..end])
    @split(" ")  // This ends the last word.
    at = end + @pass_gap(text[end..])
    at += @count_batches(text[at..])
  }

  at
}

// This is the slow way to count, a character at a time. Each word that it finds is a run.
fn Counter.split(edit self, text: [u8]) {
  if text.utf8() is none { @is_utf8 = false }
  var splitter = replace(edit @splitter, Splitter.new())
  splitter.add(text, word => @count_run(word))
  @splitter = splitter
}

fn Counter.count_run(edit self, run: [u8]) {
  require run.size > 24 or not run.has(0)
  claim @found == old @found + [run]

  (@found, @runs) = (proof_only(@found + [run]), @runs + 1)
  @outbox.add_word(run)
  Documents.add_run(run)
}

// This is like `count_most_of`, but it also stops at a run that fills a whole batch.
fn Counter.count_batches(edit self, text: [u8]) -> Size {
  var at: Size = 0
  while text.size - at >= block_bytes + lookahead {
    rest = text[at..]
    batch = min(batch_bytes, (rest.size - lookahead).round_down(block_bytes))
    end = last_gap(rest, batch) else break
    @count_batch(rest, end)
    at += end + @pass_gap(rest[end..])
  }

  at
}

// Returns the size of the gap that the text begins with.
fn Counter.pass_gap(edit self, text: [u8]) -> Size {
  if text.decode_char(0) is some((_, size)) { return size }
  @is_utf8 = false
  1
}

fn Counter.count_batch(edit self, text: [u8], end: Size) {
  claim @found == old @found + scanner.runs_in(@scanner.batch())
  claim @scanner.batch().size == end
    and every at in 0..end { scanner.is_scanned(text, at, @scanner.batch()[at]) }

  if not @scanner.scan(text, end) { @is_utf8 = false }
  @found = proof_only(@found + scanner.runs_in(@scanner.batch()))
  @runs += @scanner.short_runs + @scanner.long_runs
  Documents.add_batch(@scanner)
  for i in 0..@scanner.long_runs {
    invariant every choice: Choice {
      @outbox.held(choice) + sent(choice)
        == (old @outbox).held(choice) + @scanner.in_long_runs(i, choice)
    }

    @outbox.add_word(@scanner.long_run(i))
  }

  @cache.count(@scanner)
  @outbox.add_keys(@cache.miss_low, @cache.miss_high, @cache.misses)
  prove has_sent(self, old self)
  if @cache.is_period_over() { @empty_cache() }
}

fn Counter.empty_cache(edit self) {
  claim every choice: Choice { @cache.held(choice) == 0 }

  for slot in 0..word_cache.slot_count {
    if @cache.take_count(slot) is some(counted) { @outbox.add_count(counted) }
  }

  @cache.start_period()
}

// Sends the shards all that they don't have yet.
pub fn Counter.finish(edit self) {
  claim every choice: Choice { @gone(choice) == in_runs(@found, choice) }
  claim @gone(none) == @runs

  @count_pending()
  @empty_cache()
  @outbox.send_all()
}

// Nothing allocates on a run's way to the shards, if it has under 64 bytes. A shard does allocate
// for a new word, and so does a census, so this is claimed with some that ignore what they're sent.
pub fn count_without_shards(edit counter: Counter, text: [u8]) {
  claim never allocates

  with Shards, Documents = Ignoring {} {
    _ = counter.count_batches(text)
    counter.empty_cache()
    counter.outbox.send_all()
  }
}

type Ignoring {}

Ignoring is Shards {
  fn add_keys(self, _shard: Int, _width: Width, edit _parts: [u64], _given: ProofOnly<List<u64>>) {}
  fn add_counts(self, _shard: Int, _counts: [KeyCount]) {}
  fn add_long_words(self, _shard: Int, _bytes: [u8], _bounds: [Size]) {}
}

Ignoring is Documents {
  fn start(self, _cut: CutNumber?) {}
  fn add_batch(self, _batch: Scanner) {}
  fn add_run(self, _run: [u8]) {}
}
