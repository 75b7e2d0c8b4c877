import sim

test "a shard allocates nothing for a short word that it has" {
  word = "a".repeat(each(1, 8, 9, 16, 17, 24))
  width = Width(word.size.ceil_div(8))
  var shard = Shard { tally: Tally.new(1) }, key = keys.pack<3>(word)
  shard.tally.add(word, 1)
  counts = [KeyCount { key: [key[0], key[1]], count: 2 }]
  given: ProofOnly<List<u64>> = proof_only(key[..width])
  expect 0 == sim.bytes_allocated(() => {
    shard.add_keys(0, width, edit key[..width], given)
    if width <= 2 { shard.add_counts(0, counts) }
  })

  expect shard.tally.count_of(word) == if width <= 2 { 4 } else { 2 }
}
