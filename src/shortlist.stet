// Picks the words with the highest scores, without sorting or even copying most of the others.
part proofs/shortlist

import ./words

// A score is the fraction count / divisor. It's never rounded, so a tie is always a true one.
pub data Score { count: Size, divisor: Int where it > 0 }

fn Score.beats(self, other: Score) -> Bool {
  i128(@count) * other.divisor > i128(other.count) * @divisor
}

pub type Entry { pub readonly word: Text, without_accents: Text, pub readonly score: Score }
  claim @without_accents == words.without_accents(@word)

fn Entry.comes_before(self, other: Entry) -> Bool {
  claim result == not may_precede(other, self)

  if @score.beats(other.score) { return true }
  if other.score.beats(@score) { return false }
  if @without_accents != other.without_accents { return @without_accents < other.without_accents }
  @word < other.word
}

pub type Limit = Int where it >= 1

pub type Shortlist {
  pub readonly limit: Limit,
  pub readonly entries: List<Entry>,
  // The last entry that was kept when the list was last trimmed. A new one has to come before it.
  bar: Entry?,
}
  claim if @bar is some(bar) { is_outranked(@entries, @limit, bar) }

// The entry is on the list, or else the list has enough that are at least as good.
pub spec fn Shortlist.accounts_for(self, entry: Entry) -> Bool {
  @entries.has(entry) or is_outranked(@entries, @limit, entry)
}

pub fn Shortlist.new(limit: Limit) -> Shortlist { Shortlist { limit, entries: [], bar: none } }

pub fn Shortlist.offer(edit self, spelling: [u8], score: Score) {
  claim @limit == old @limit
  claim every entry in @entries {
    (entry.word.bytes == spelling and entry.score == score) or (old @entries).has(entry)
  }

  claim every entry: Entry {
    if (entry.word.bytes == spelling and entry.score == score) or (old self).accounts_for(entry) {
      @accounts_for(entry)
    }
  }

  claim if has_no_repeats(old @entries)
      and (old @entries).all(entry => entry.word.bytes != spelling) {
    has_no_repeats(@entries)
  }

  proof if @bar is some(bar) { worse_are_outranked(@entries, @limit, bar) }
  if @bar is some(bar) and bar.score.beats(score) { return }
  word = spelling.utf8() else panic("a word is UTF-8")
  entry = Entry { word, without_accents: words.without_accents(word), score }
  if @bar is some(bar) and not entry.comes_before(bar) { return }

  @entries.push(entry)
  if @entries.size / 2 >= @limit {
    trim(edit @entries, @limit)
    @bar = @entries.last()
  }
}

// A score is never more than its count, so no word with a lower count than this can get in.
pub fn Shortlist.least_count(self) -> Int {
  claim every entry: Entry {
    if entry.score.count < result { @accounts_for(entry) }
  }

  bar = @bar else return 0
  bar.score.count.ceil_div(bar.score.divisor)
}

// Returns the best entries, best first, with ties in alphabetical order.
pub fn Shortlist.finish(take self) -> List<Entry> {
  claim is_in_order(result) and result.size <= @limit
  claim every entry in result { @entries.has(entry) }
  claim if has_no_repeats(@entries) { has_no_repeats(result) }
  claim every entry: Entry {
    if @accounts_for(entry) { is_placed(entry, result, @limit) }
  }

  var entries = take @entries
  trim(edit entries, @limit)
  entries
}

fn trim(edit entries: List<Entry>, limit: Limit) {
  claim is_in_order(entries) and entries.size == min(old entries.size, limit)
  claim every entry in entries { (old entries).has(entry) }
  claim if has_no_repeats(old entries) { has_no_repeats(entries) }
  claim every entry: Entry {
    if is_outranked(old entries, limit, entry) { is_outranked(entries, limit, entry) }
  }

  claim every entry in old entries { entries.has(entry) or is_outranked(entries, limit, entry) }

  entries.sort_with((a, b) => a.comes_before(b))
  proof the_first_are_enough(entries, limit)
  entries.truncate(limit)
}

// The entry is on the list, or else the list is full of better ones.
pub spec fn is_placed(entry: Entry, list: [Entry], limit: Int) -> Bool {
  list.has(entry) or (list.size == limit and every listed in list { may_precede(listed, entry) })
}

pub spec fn has_no_repeats(entries: [Entry]) -> Bool {
  every later in 0..entries.size {
    every earlier in 0..later { entries[earlier].word != entries[later].word }
  }
}

// No score is above an earlier one, and words whose scores are equal are in alphabetical order.
pub spec fn is_in_order(entries: [Entry]) -> Bool {
  every later in 0..entries.size {
    every earlier in 0..later { may_precede(entries[earlier], entries[later]) }
  }
}

spec fn may_precede(a: Entry, b: Entry) -> Bool {
  lead = a.score.count * b.score.divisor - b.score.count * a.score.divisor
  lead > 0
    or (lead == 0
      and (a.without_accents < b.without_accents
        or (a.without_accents == b.without_accents and a.word <= b.word)))
}
