// Which words are the commonest in a collection, and which set it apart from another.
import ./shortlist { Entry, Limit, Score, Shortlist }
import ./vocabulary { Vocabulary }
import ./word_table { Count, Found }

// How often a collection uses a word, and how many words it has in all.
pub data Uses { count: Size, total: Size }

// A word that's never used counts as half a use, so that it can be divided by.
fn Uses.halves(self) -> Int { max(2 * @count, 1) }

// Returns how many times as often the word is used here as there, for the collections' sizes.
pub fn times_as_often(here: Uses, there: Uses) -> F64 {
  2.0 * F64(here.count) * F64(there.total) / (F64(there.halves()) * F64(here.total))
}

// A word is distinctive if it meets the minimum, and `times_as_often` is over 1 before rounding.
pub fn is_distinctive(here: Uses, there: Uses, min_count: Int) -> Bool {
  claim if result { here.count >= min_count }

  // The word really is a larger share of this collection than of the other.
  claim if result { here.count * there.total > there.count * here.total }
  claim if there.count > 0 and here.count >= min_count {
    result == (here.count * there.total > there.count * here.total)
  }

  here.count >= min_count and 2 * i128(here.count) * there.total > i128(there.halves()) * here.total
}

pub fn commonest(words: Vocabulary, limit: Limit) -> List<Entry> {
  claim shortlist.is_in_order(result)

  var best = Shortlist.new(limit)
  var from = 0, word = List<u8>()
  while words.next_word(from, max(best.least_count(), 1), edit word) is some(found) {
    best.offer(word, Score { count: found.count, divisor: 1 })
    from = found.place + 1
  }

  best.finish()
}

// Returns the most lopsided of the words that are distinctive of `words`.
pub fn distinctive(
  words: Vocabulary,
  other: Vocabulary,
  min_count: Int,
  limit: Limit,
) -> List<Entry> {
  claim every entry in result { entry.score.count >= min_count }
  claim shortlist.is_in_order(result)

  var best = Shortlist.new(limit)
  var from = 0, word = List<u8>(), least: Count = max(min_count, 1)
  while words.next_word(from, least, edit word) is some(Found { count, place }) {
    invariant every entry in best.entries { entry.score.count >= min_count }

    there = Uses { count: other.count_of(word), total: other.total }
    if is_distinctive(Uses { count, total: words.total }, there, min_count) {
      // The totals are the same for every word, so they don't affect the order.
      best.offer(word, Score { count, divisor: there.halves() })
      least = max(least, best.least_count())
    }

    from = place + 1
  }

  best.finish()
}
