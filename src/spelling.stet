// Makes the runs that were counted into words. Unicode's rules are too slow to apply to every use
// of a word, so they're applied here, once for each different run such as dogs' or École.
import parallel
import ./shards { Sharding }
import ./tally { Tally }
import ./vocabulary { Vocabulary }
import ./words

data Moved { shard: Size, word: Text, count: Size }

pub fn words_of(sharding: Sharding, take runs: List<Tally>) -> Vocabulary {
  var shards = runs.map(_ => List<Moved>())
  parallel.each_index(runs.size, shard => {
    shards[shard] = take_out_non_words(edit runs[shard], sharding)
  })

  runs.parallel_each((shard, edit tally) => {
    for list in shards {
      for moved in list {
        if moved.shard == shard { tally.add(moved.word, moved.count) }
      }
    }
  })

  Vocabulary.new(sharding, runs)
}

// Removes each run that isn't a word as it stands, and returns the words in those.
fn take_out_non_words(edit runs: Tally, sharding: Sharding) -> List<Moved> {
  var moved = List<Moved>()
  runs.retain((run, count) => {
    if run.all(byte => byte < 128 and byte != '\'') { return true }
    var is_word = false
    words.each_word(run, word => {
      if word.bytes == run {
        is_word = true
      } else {
        moved.push(Moved { shard: sharding.of_word(word), word, count })
      }
    })

    is_word
  })

  moved
}
