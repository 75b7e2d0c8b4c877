// Makes the runs that were counted into words. Unicode's rules are too slow to apply to every use
// of a word, so they're applied here, once for each different run such as dogs' or École.
import parallel
import ./keys { zeros_in }
import ./shards { Sharding, shard_count }
import ./tally { Tally }
import ./vocabulary { Vocabulary }
import ./words

data Moved { word: Text, count: Size }

// The words that one shard's runs turned out to have, in a list for each shard that they belong to.
type Moves = List<List<Moved>>

pub fn words_of(sharding: Sharding, take runs: List<Tally>) -> Vocabulary {
  var moves = List.filled(runs.size, Moves())
  parallel.each_index(runs.size, shard => {
    moves[shard] = take_out_non_words(edit runs[shard], sharding)
  })

  runs.parallel_each((shard, edit tally) => {
    for from_one_shard in moves {
      for moved in from_one_shard[shard] { tally.add(moved.word, moved.count) }
    }
  })

  Vocabulary.new(sharding, runs)
}

// Removes each run that isn't a word as it stands, and returns the words in those.
fn take_out_non_words(edit runs: Tally, sharding: Sharding) -> Moves {
  var moves = List.filled(shard_count, List<Moved>())
  runs.retain(has_unplain_byte, (run, count) => {
    if run.all(is_plain) { return true }
    var is_word = false
    words.each_word(run, word => {
      if word.bytes == run {
        is_word = true
      } else {
        moves[sharding.of_word(word)].push(Moved { word, count })
      }
    })

    is_word
  })

  moves
}

// A run that has only these bytes is a word already.
fn is_plain(byte: u8) -> Bool { byte < 128 and byte != '\'' }

// Tests eight bytes at once.
inline fn has_unplain_byte(bytes: u64) -> Bool {
  ((bytes & 0x8080_8080_8080_8080) | zeros_in(bytes ^ 0x2727_2727_2727_2727)) != 0
}
