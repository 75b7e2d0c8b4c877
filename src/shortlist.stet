// Picks the words with the highest scores, without sorting or even copying most of the others.
import ./words

// A score is the fraction count / divisor. It's never rounded, so a tie is always a true one.
pub data Score { count: Size, divisor: Int where it > 0 }

fn Score.beats(self, other: Score) -> Bool {
  i128(@count) * other.divisor > i128(other.count) * @divisor
}

pub data Entry { word: Text, without_accents: Text, score: Score }

fn Entry.comes_before(self, other: Entry) -> Bool {
  if @score.beats(other.score) { return true }
  if other.score.beats(@score) { return false }
  if @without_accents != other.without_accents { return @without_accents < other.without_accents }
  @word < other.word
}

pub type Limit = Int where it >= 1

pub type Shortlist {
  limit: Limit,
  entries: List<Entry>,
  // The last entry that was kept when the list was last trimmed. A new one has to come before it.
  bar: Entry?,
}

pub fn Shortlist.new(limit: Limit) -> Shortlist { Shortlist { limit, entries: [], bar: none } }

pub fn Shortlist.offer(edit self, spelling: [u8], score: Score) {
  if @bar is some(bar) and bar.score.beats(score) { return }
  word = spelling.utf8() else panic("a word is UTF-8")
  entry = Entry { word, without_accents: words.without_accents(word), score }
  if @bar is some(bar) and not entry.comes_before(bar) { return }

  @entries.push(entry)
  if @entries.size / 2 >= @limit {
    @trim()
    @bar = @entries.last()
  }
}

// Returns the best entries, best first, with ties in alphabetical order.
pub fn Shortlist.finish(take self) -> List<Entry> {
  @trim()
  @entries
}

fn Shortlist.trim(edit self) {
  @entries.sort_with((a, b) => a.comes_before(b))
  @entries.truncate(@limit)
}
