import ./helpers { counts_in, in_linear_time, sizes_in }
import ./shards { Sharding, shard_count }

type Length = Int where 1 <= it <= 34
type Count = Int where 1 <= it <= 1000

// These words share their beginnings, and differ at most in their length and one letter.
data Use { length: Length, odd_letter: Length?, count: Count }

fn Use.word(self) -> Text {
  List.filled_by(@length, i => if @odd_letter == i + 1 { "b" } else { "a" }).join("")
}

test "it has the same counts as a Map, and they add up to its total" (added: List<Use>, seed: u64) {
  var tally = Tally.new(seed), model = Map<Text, Int>()
  for use in added {
    tally.add(use.word(), use.count)
    model.get_or_insert(use.word(), 0) += use.count
  }

  expect counts_in(tally) == model
  expect model.all((word, count) => tally.count_of(word) == count)
  expect tally.total == model.values().sum()
}

fn tally_of_uses(added: [Use], seed: u64) -> Tally {
  var tally = Tally.new(seed)
  for use in added { tally.add(use.word(), use.count) }
  tally
}

fn expect_same(tally: Tally, expected: Tally) {
  expect counts_in(tally) == counts_in(expected)
  expect counts_in(expected).all((word, count) => tally.count_of(word) == count)
  expect tally.total == expected.total and sizes_in(tally) == sizes_in(expected)
}

test "merging is like adding the other's words" (first: List<Use>, second: List<Use>, seed: u64) {
  var (up_to_8, up_to_16, up_to_24, longer) = tally_of_uses(first, 0).into_tables()
  other = tally_of_uses(second, seed)
  up_to_8.merge(other.up_to_8)
  up_to_16.merge(other.up_to_16)
  up_to_24.merge(other.up_to_24)
  longer.merge(other.longer)
  total = (first + second).sum(use => Int(use.count))
  expect_same(
    Tally { up_to_8, up_to_16, up_to_24, longer, total },
    tally_of_uses(first + second, 0),
  )
}

test "removing words is like never adding them" (added: List<Use>, seed: u64) {
  var tally = tally_of_uses(added, seed)
  _ = tally.retain(_ => true, word => not word.has('b'))
  expect_same(tally, tally_of_uses(added.filter(use => not use.word().has('b')), 0))
}

test "the words that are left can be found, in tables that have shrunk" {
  length = each(8, 16, 24, 25)
  var tally = Tally.new(1), expected = Tally.new(2)
  for number in 1..=600 { tally.add(number.zero_pad(length), number) }
  for number in 3..=600 by 3 { expected.add(number.zero_pad(length), number) }
  _ = tally.retain(_ => true, word => word.to_int() is some(number) and number % 3 == 0)
  expect_same(tally, expected)
}

test "removing words takes time in proportion to the words, wherever they differ" {
  (many, length, differ_first) = (16_000, each(8, 16, 24, 25, 32), each(false, true))
  var tally = Tally.new(each(u64(4), 5))
  for number in 0..many {
    word = number.zero_pad(length).bytes
    tally.add(if differ_first { word.reversed() } else { word }, 1)
  }

  expect many == in_linear_time(many, () => {
    var rest = copy tally
    rest.retain(_ => true, word => not word.has('7')).size() + rest.total
  })
}

test "words that differ only in length stay apart, each in the table for its length" {
  var tally = Tally.new(1)
  for length in 1..=40 { tally.add("a".repeat(length), length) }
  for length in 1..=40 { expect tally.count_of("a".repeat(length)) == length }
  expect sizes_in(tally).map(sizes => sizes.0) == [8, 8, 8, 16]
}

test "a word that was never added has a count of 0" {
  var tally = Tally.new(1)
  length = each(7, 8, 15, 16, 23, 24, 25)
  tally.add("a".repeat(length), 1)
  expect tally.count_of("a".repeat(length + 1)) == 0
  expect tally.count_of("a".repeat(length - 1)) == 0
}

test "a count can pass 32 bits" {
  var tally = Tally.new(1)
  word = "a".repeat(each(8, 16, 24, 25))
  for _ in 0..3 { tally.add(word, 1 << 31) }
  expect tally.count_of(word) == 3 << 31
}

test "a table knows whether its words belong to a shard" (seed: u64) {
  (word, sharding) = ("a".repeat(each(8, 9, 16, 17, 24, 25)), Sharding.new(seed))
  var tally = Tally.new(1)
  tally.add(word, 1)
  for shard in 0..shard_count {
    is_for_shard = tally.up_to_8.is_for_shard(sharding, shard)
      and tally.up_to_16.is_for_shard(sharding, shard)
      and tally.up_to_24.is_for_shard(sharding, shard)
      and tally.longer.is_for_shard(sharding, shard)
    expect is_for_shard == (shard == sharding.of_word(word))
  }
}
