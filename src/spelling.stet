// Makes the runs that were counted into words. Unicode's rules are too slow to apply to every use
// of a word, so they're applied here, once for each different run such as dogs' or École.
part proofs/spelling

import parallel
import ./choice { Choice, in_word }
import ./keys { zeros_in }
import ./shards { Sharding, shard_count }
import ./tally { Tally }
import ./vocabulary { Vocabulary }
import ./word_list { Counted, WordList, in_list }
import ./words

pub fn words_of(sharding: Sharding, take runs: List<Tally>) -> Vocabulary {
  require runs.size == shard_count

  var tallies = take runs
  _ = respell(edit tallies, sharding)
  Vocabulary.new(sharding, tallies)
}

// Takes out the runs that aren't words as they stand, and returns those by shard.
fn respell(edit tallies: List<Tally>, sharding: Sharding) -> List<WordList> {
  require tallies.size == shard_count
  claim tallies.size == shard_count

  // Each word in those runs gains its run's count, and nothing else changes.
  claim every choice: Choice {
    held_in(tallies, choice) + result.sum(runs => runs.held(choice))
      == held_in(old tallies, choice) + result.sum(runs => in_words_of(runs.contents, choice))
  }

  var taken = List.filled(shard_count, WordList.new())
  parallel.each_index(shard_count, shard => {
    invariant tallies.size == shard_count and taken.size == shard_count
    invariant every i in shard..shard_count { taken[i].contents.size == 0 }
    invariant every choice: Choice {
      held_in(tallies, choice) + taken.sum(runs => runs.held(choice))
        == held_in(old tallies, choice)
    }

    taken[shard] = tallies[shard].retain(has_unplain_byte, is_word)
  })

  moves = parallel.map(taken, runs => words_by_shard(runs, sharding))
  spec kept = tallies
  tallies.parallel_each((shard, edit tally) => {
    invariant tallies.size == shard_count
    invariant every choice: Choice {
      held_in(tallies, choice) == held_in(kept, choice) + moved_before(moves, shard, choice)
    }

    proof one_more_shard(moves, shard)
    add_moves(edit tally, moves, shard)
  })

  proof all_are_moved(moves, taken)
  taken
}

spec fn held_in(tallies: [Tally], choice: Choice) -> Int {
  tallies.sum(tally => tally.held(choice))
}

// How many uses of the chosen words there are in the runs, once they're spelled as words.
spec fn in_words_of(runs: [Counted], choice: Choice) -> Int {
  runs.sum(run => times(words.list(run.word), run.count, choice))
}

spec fn times(found: [Text], count: Int, choice: Choice) -> Int {
  found.sum(word => if in_word(word, choice) == 0 { 0 } else { count })
}

fn is_word(run: [u8]) -> Bool {
  if run.all(is_plain) { return true }
  var is_same = false
  words.each_word(run, word => { is_same = word.bytes == run })
  is_same
}

fn words_by_shard(runs: WordList, sharding: Sharding) -> List<WordList> {
  claim result.size == shard_count
  claim every choice: Choice {
    result.sum(list => list.held(choice)) == in_words_of(runs.contents, choice)
  }

  var lists = List.filled(shard_count, WordList.new())
  for i in 0..runs.size() {
    invariant lists.size == shard_count
    invariant every choice: Choice {
      lists.sum(list => list.held(choice)) == in_words_of(runs.contents[..i], choice)
    }

    (run, count) = runs.get(i)
    found = words.list(run)
    for at, word in found {
      invariant lists.size == shard_count
      invariant every choice: Choice {
        lists.sum(list => list.held(choice))
          == in_words_of(runs.contents[..i], choice) + times(found[..at], count, choice)
      }

      lists[sharding.of_word(word)].push(word, count)
    }
  }

  // In the order of the runs' slots, the words would pile up (see word_table.stet).
  for edit list in lists { list.shuffle() }
  lists
}

fn add_moves(edit tally: Tally, moves: [List<WordList>], shard: Size) {
  claim every choice: Choice {
    tally.held(choice) == (old tally).held(choice) + moved_to(moves, shard, choice)
  }

  for lists in moves { add_list(edit tally, lists[shard]) }
}

fn add_list(edit tally: Tally, list: WordList) {
  claim every choice: Choice {
    tally.held(choice) == (old tally).held(choice) + list.held(choice)
  }

  for i in 0..list.size() {
    invariant every choice: Choice {
      tally.held(choice) == (old tally).held(choice) + in_list(list.contents[..i], choice)
    }

    (word, count) = list.get(i)
    tally.add(word, count)
  }
}

// A run that has only these bytes is a word already.
fn is_plain(byte: u8) -> Bool { byte < 128 and byte != '\'' }

// Tests eight bytes at once.
inline fn has_unplain_byte(bytes: u64) -> Bool {
  ((bytes & 0x8080_8080_8080_8080) | zeros_in(bytes ^ 0x2727_2727_2727_2727)) != 0
}
