import ./helpers { counts_in }
import ./queues { keys_per_send }

test "a queue that's nearly full has room for a whole batch of one word" {
  word = "a".repeat(each(8, 9))
  [low, high] = pack<2>(word)
  sharding = Sharding.new(1)
  var all = shards.new(1)
  with Shards = edit all {
    var outbox = Outbox.new(sharding)
    outbox.add_keys([low; run_room], [high; run_room], keys_per_send - 1)
    outbox.add_keys([low; run_room], [high; run_room], scanner.max_runs)
    outbox.send_all()
  }

  tallies = shards.into_tallies(all)
  expected = Map.of_pairs([(word, keys_per_send - 1 + scanner.max_runs)])
  expect counts_in(tallies[sharding.of_word(word)]) == expected
  expect tallies.count(tally => tally.total > 0) == 1
}

test "a word goes to the same shard however it's added" (seed: u64) {
  sharding = Sharding.new(seed)
  words = List.filled_by(40, i => "a".repeat(i + 1))
  var all = shards.new(seed)
  with Shards = edit all {
    var outbox = Outbox.new(sharding)
    for word in words {
      for _ in 0..3 { outbox.add_word(word) }
      if word.size <= 16 { outbox.add_count(KeyCount { key: pack<2>(word), count: 4 }) }
    }

    outbox.send_all()
  }

  tallies = shards.into_tallies(all)
  for word in words {
    expect tallies[sharding.of_word(word)].count_of(word) == if word.size <= 16 { 7 } else { 3 }
  }
}

test "a group is sent whole, whether it runs out of places or of bytes" {
  length = each(1, 16, 17, 24, 25, 32, 33, group_bytes, group_bytes + 1)
  (word, uses) = ("a".repeat(length), group_size + each(-1, 0, 1))
  var all = shards.new(1)
  with Shards = edit all {
    var outbox = Outbox.new(Sharding.new(1))
    for _ in 0..uses {
      if length <= 16 {
        outbox.add_count(KeyCount { key: pack<2>(word), count: 1 })
      } else {
        outbox.add_word(word)
      }
    }

    outbox.send_all()
  }

  tally = shards.into_tallies(all)[Sharding.new(1).of_word(word)]
  expect counts_in(tally) == Map.of_pairs([(word, uses)])
}
