import ./tally { Tally }

// Returns a tally's contents, and checks that it has no word twice.
pub fn counts_in(tally: Tally) -> Map<Text, Int> {
  var counts = Map<Text, Int>()
  tally.each((word, count) => {
    text = word.utf8_lossy()
    expect not counts.has(text)
    counts[text] = count
  })

  counts
}

pub fn tally_of(counts: [(Str, Size)]) -> Tally {
  var tally = Tally.new(1)
  for (word, count) in counts { tally.add(word, count) }
  tally
}
