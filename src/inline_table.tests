// The keys are few, so that many are repeated, and many differ in only one of their halves.
type Half = u64 where 1 <= it <= 8

test "it has the same counts as a Map" (batches: List<List<(Half, Half)>>, seed: u64) {
  var table = InlineTable.new<2>(seed), model = Map<(u64, u64), Int>()
  for batch in batches {
    table.add_each(batch.map(((low, high)) => [u64(low), u64(high)]))
    for (low, high) in batch { model.increment((low, high)) }
  }

  expect table.size == model.size
  for low in 1..=8 {
    for high in 1..=8 {
      expect table.count_of([u64(low), u64(high)]) == (model.get((u64(low), u64(high))) else 0)
    }
  }
}

test "a search wraps around from the last slot to the first" {
  var table = InlineTable.new<1>(0)
  colliding = List
    .filled_by(200, i => [u64(i + 1)])
    .filter(key => home_slot(table.slots, 0, key) == initial_slots - 1)
  table.add_each(colliding[..3])
  table.add_each(colliding[..3])
  expect table.size == 3
  expect table.slots[1] == Slot { key: colliding[2], count: 2 }
}

test "growing keeps every word and its count" {
  var table = InlineTable.new<1>(7), seen = 0
  for number in 1..=1000 { table.add(keys.pack<1>("{number}"), number) }
  table.each((word, count) => {
    expect word.to_int() == count
    seen += 1
  })

  expect seen == 1000
}

test "a slot takes its key's bytes and 8 for the count" {
  expect InlineTable.new<1>(0).bytes() == 16 * initial_slots
  expect InlineTable.new<3>(0).bytes() == 32 * initial_slots
}
