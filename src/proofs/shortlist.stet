// Why a shortlist never throws out one of the best entries.
part of shortlist

spec fn is_outranked(entries: [Entry], limit: Int, entry: Entry) -> Bool {
  entries.count(other => may_precede(other, entry)) >= limit
}

proof fn worse_are_outranked(entries: [Entry], limit: Int, bar: Entry) {
  require is_outranked(entries, limit, bar)
  claim every entry: Entry {
    if may_precede(bar, entry) { is_outranked(entries, limit, entry) }
  } by {
    prove every other in entries {
      if may_precede(other, bar) { may_precede(other, entry) }
    }
  }
}

proof fn the_first_are_enough(entries: [Entry], limit: Int) {
  require is_in_order(entries), limit > 0
  claim every entry: Entry {
    if is_outranked(entries, limit, entry) { is_outranked(entries[..limit], limit, entry) }
  } by {
    the_first_outrank(entries, limit, entry)
  }

  claim every at in limit..entries.size { is_outranked(entries[..limit], limit, entries[at]) }
}

proof fn the_first_outrank(entries: [Entry], limit: Int, entry: Entry) {
  require is_in_order(entries), limit > 0, is_outranked(entries, limit, entry)
  claim limit <= entries.size and every other in entries[..limit] { may_precede(other, entry) }
}
