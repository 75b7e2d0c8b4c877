import ./helpers { counts_in, in_linear_time }

test "eight bytes are tested as they would be one at a time" (bytes: [u8; 8]) {
  expect has_unplain_byte(bytes.load_le64(0)) == not bytes.all(is_plain)
}

test "one byte decides it, wherever it is" {
  var bytes = [u8(each(0, 0x26, 0x28)); 8]
  at = each(0..8)
  for byte in 0..256 {
    bytes[at] = u8(byte)
    expect has_unplain_byte(bytes.load_le64(0)) == not is_plain(u8(byte))
  }
}

// A run's hash may be much like its word's, so at worst the runs come in the order of their words'
// slots.
test "respelling takes time in proportion to the words, whatever order they come in" {
  (word_bytes, sharding) = (each(8, 16, 24, 25), Sharding.new(1))
  var plain = Tally.new(1), runs = WordList.new()
  for number in 0..20_000 * shard_count {
    word = number.zero_pad(word_bytes)
    if sharding.of_word(word) == 0 { plain.add(word, 1) }
  }

  for word, count in counts_in(plain) { runs.push("{word}'", count) }
  moves = [words_by_shard(runs, sharding)]
  expect plain.total == in_linear_time(plain.total, () => {
    var tally = Tally.new(1)
    add_moves(edit tally, moves, 0)
    tally.total
  })
}
