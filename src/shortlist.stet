// Picks the words with the highest scores, without sorting or even copying most of the others.
import ./words

// A score is the fraction count / divisor. It's never rounded, so a tie is always a true one.
pub data Score { count: Size, divisor: Int where it > 0 }

fn Score.beats(self, other: Score) -> Bool {
  i128(@count) * other.divisor > i128(other.count) * @divisor
}

pub data Entry { word: Text, without_accents: Text, score: Score }

fn Entry.comes_before(self, other: Entry) -> Bool {
  if @score.beats(other.score) { return true }
  if other.score.beats(@score) { return false }
  if @without_accents != other.without_accents { return @without_accents < other.without_accents }
  @word < other.word
}

pub type Limit = Int where it >= 1

pub type Shortlist {
  limit: Limit,
  pub readonly entries: List<Entry>,
  // The last entry that was kept when the list was last trimmed. A new one has to come before it.
  bar: Entry?,
}

pub fn Shortlist.new(limit: Limit) -> Shortlist { Shortlist { limit, entries: [], bar: none } }

pub fn Shortlist.offer(edit self, spelling: [u8], score: Score) {
  claim every entry in @entries { entry.score == score or (old @entries).has(entry) }

  if @bar is some(bar) and bar.score.beats(score) { return }
  word = spelling.utf8() else panic("a word is UTF-8")
  entry = Entry { word, without_accents: words.without_accents(word), score }
  if @bar is some(bar) and not entry.comes_before(bar) { return }

  @entries.push(entry)
  if @entries.size / 2 >= @limit {
    @trim()
    @bar = @entries.last()
  }
}

// A score is never more than its count, so no word with a lower count than this can get in.
pub fn Shortlist.least_count(self) -> Int {
  if @bar is some(bar) { bar.score.count.ceil_div(bar.score.divisor) } else { 0 }
}

// Returns the best entries, best first, with ties in alphabetical order.
pub fn Shortlist.finish(take self) -> List<Entry> {
  claim is_in_order(result)
  claim every entry in result { (old @entries).has(entry) }

  @trim()
  @entries
}

fn Shortlist.trim(edit self) {
  claim is_in_order(@entries)
  claim every entry in @entries { (old @entries).has(entry) }

  @entries.sort_with((a, b) => a.comes_before(b))
  @entries.truncate(@limit)
}

// No score is above an earlier one, and words whose scores are equal are in alphabetical order.
pub spec fn is_in_order(entries: [Entry]) -> Bool {
  every later in 0..entries.size {
    every earlier in 0..later { may_precede(entries[earlier], entries[later]) }
  }
}

spec fn may_precede(a: Entry, b: Entry) -> Bool {
  lead = a.score.count * b.score.divisor - b.score.count * a.score.divisor
  lead > 0
    or (lead == 0
      and (a.without_accents < b.without_accents
        or (a.without_accents == b.without_accents and a.word <= b.word)))
}
