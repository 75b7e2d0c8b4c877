// Makes the runs that were counted into words. Unicode's rules are too slow to apply to every use
// of a word, so they're applied here, once for each different run such as dogs' or École.
import parallel
import ./keys { zeros_in }
import ./shards { Sharding, shard_count }
import ./tally { Tally }
import ./vocabulary { Vocabulary }
import ./words

// Words that are on their way to one shard. They're end to end, each followed by a zero.
data Moved { words: List<u8> = [], counts: List<Size> = [] }

fn Moved.push(edit self, word: [u8], count: Size) {
  @words.extend(word)
  @words.push(0)
  @counts.push(count)
}

fn Moved.add_to(self, edit tally: Tally) {
  var rest = @words[..]
  for count in @counts {
    end = rest.find_or_end(0)
    tally.add(rest[..end], count)
    rest = rest[end + 1..]
  }
}

pub fn words_of(sharding: Sharding, take runs: List<Tally>) -> Vocabulary {
  var moves = List.filled(runs.size, List<Moved>())
  parallel.each_index(runs.size, shard => {
    moves[shard] = take_out_non_words(edit runs[shard], sharding)
  })

  runs.parallel_each((shard, edit tally) => {
    for from_one_shard in moves { from_one_shard[shard].add_to(edit tally) }
  })

  Vocabulary.new(sharding, runs)
}

// Removes each run that isn't a word as it stands, and returns the words in those, by shard.
fn take_out_non_words(edit runs: Tally, sharding: Sharding) -> List<Moved> {
  var moves = List.filled(shard_count, Moved {})
  runs.retain(has_unplain_byte, (run, count) => {
    if run.all(is_plain) { return true }
    var is_word = false
    words.each_word(run, word => {
      if word.bytes == run {
        is_word = true
      } else {
        moves[sharding.of_word(word)].push(word, count)
      }
    })

    is_word
  })

  moves
}

// A run that has only these bytes is a word already.
fn is_plain(byte: u8) -> Bool { byte < 128 and byte != '\'' }

// Tests eight bytes at once.
inline fn has_unplain_byte(bytes: u64) -> Bool {
  ((bytes & 0x8080_8080_8080_8080) | zeros_in(bytes ^ 0x2727_2727_2727_2727)) != 0
}
