// Which words are the commonest in a collection, and which set it apart from another.
import ./shortlist { Entry, Limit, Score, Shortlist }
import ./vocabulary { Vocabulary }

// How often a collection uses a word, and how many words it has in all.
pub data Uses { count: Size, total: Size }

// A word that's never used counts as half a use, so that it can be divided by.
fn Uses.halves(self) -> Int { max(2 * @count, 1) }

// Returns how many times as often the word is used here as there, for the collections' sizes.
pub fn times_as_often(here: Uses, there: Uses) -> F64 {
  2.0 * F64(here.count) * F64(there.total) / (F64(there.halves()) * F64(here.total))
}

// As far as its uses go, a word is distinctive if it meets the minimum count, and `times_as_often`
// is over 1 before rounding.
pub fn is_distinctive(here: Uses, there: Uses, min_count: Int) -> Bool {
  claim if result { here.count >= min_count }

  // The word really is a larger share of this collection than of the other.
  claim if result { here.count * there.total > there.count * here.total }
  claim if there.count > 0 and here.count >= min_count {
    result == (here.count * there.total > there.count * here.total)
  }

  here.count >= min_count and 2 * i128(here.count) * there.total > i128(there.halves()) * here.total
}

fn is_widespread(words: Vocabulary, word: [u8], min_documents: Int?) -> Bool {
  least = min_documents else return true
  words.documents_with(word) >= least
}

// The entry has a word of the collection, and its count.
spec fn is_counted(entry: Entry, words: Vocabulary) -> Bool {
  entry.score.count == words.uses_of(entry.word) > 0 and entry.score.divisor == 1
}

pub fn commonest(words: Vocabulary, limit: Limit) -> List<Entry> {
  claim every entry in result { is_counted(entry, words) }
  claim shortlist.is_in_order(result) and shortlist.has_no_repeats(result) and result.size <= limit

  // No better word is left out.
  claim every entry: Entry {
    if is_counted(entry, words) { shortlist.is_placed(entry, result, limit) }
  }

  var best = Shortlist.new(limit), from = 0, word = List<u8>()
  while words.next_word(from, max(best.least_count(), 1), edit word) is some(found) {
    invariant every entry in best.entries {
      is_counted(entry, words) and words.slot_of(entry.word) < from
    }

    invariant every entry: Entry {
      if is_counted(entry, words) and words.slot_of(entry.word) < from { best.accounts_for(entry) }
    }

    best.offer(word, Score { count: found.count, divisor: 1 })
    from = found.slot + 1
  }

  best.finish()
}

// The entry has a word that's distinctive of `words`, and its score comes from the two counts.
spec fn is_lopsided(
  entry: Entry,
  words: Vocabulary,
  other: Vocabulary,
  min_count: Int,
  min_documents: Int?,
) -> Bool {
  here = words.uses_of(entry.word)
  halves_there = max(2 * other.uses_of(entry.word), 1)
  entry.score.count == here
    and entry.score.divisor == halves_there
    and here >= min_count
    and (if min_documents is some(least) {
      words.documents_with(entry.word) >= least
    } else {
      true
    })
    and 2 * here * other.total > halves_there * words.total
}

// Returns the most lopsided of the words that are distinctive of `words`.
pub fn distinctive(
  words: Vocabulary,
  other: Vocabulary,
  min_count: Int,
  limit: Limit,
  min_documents: Int? = none,
) -> List<Entry> {
  // Each word meets both minimums, and really is a larger share of this collection than of the
  // other.
  claim every entry in result {
    (here, there) = (words.uses_of(entry.word), other.uses_of(entry.word))
    here >= min_count and here * other.total > there * words.total
  }

  claim if min_documents is some(least) {
    every entry in result { words.documents_with(entry.word) >= least }
  }

  claim every entry in result { is_lopsided(entry, words, other, min_count, min_documents) }
  claim shortlist.is_in_order(result) and shortlist.has_no_repeats(result) and result.size <= limit

  // No better word is left out.
  claim every entry: Entry {
    if is_lopsided(entry, words, other, min_count, min_documents) {
      shortlist.is_placed(entry, result, limit)
    }
  }

  var best = Shortlist.new(limit), from = 0, word = List<u8>()
  least = max(min_count, 1)
  while words.next_word(from, max(best.least_count(), least), edit word) is some(found) {
    invariant every entry in best.entries {
      is_lopsided(entry, words, other, min_count, min_documents)
        and words.slot_of(entry.word) < from
    }

    invariant every entry: Entry {
      if is_lopsided(entry, words, other, min_count, min_documents)
          and words.slot_of(entry.word) < from {
        best.accounts_for(entry)
      }
    }

    there = Uses { count: other.count_of(word), total: other.total }
    if is_distinctive(Uses { count: found.count, total: words.total }, there, min_count)
        and is_widespread(words, word, min_documents) {
      // The totals are the same for every word, so they don't affect the order.
      best.offer(word, Score { count: found.count, divisor: there.halves() })
    }

    from = found.slot + 1
  }

  best.finish()
}
