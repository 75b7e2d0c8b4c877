type Word = List<u8> where it.size <= 24 and not it.has(0)

test "a key is the word's bytes, with zeros after them" {
  expect pack<1>("ab") == [0x6261]
  expect pack<2>("aaaaaaaab") == [0x6161_6161_6161_6161, 0x62]
}

test "a key gives its word back" (word: Word) {
  with_word(pack<3>(word), found => { expect found == word })
}

test "a key of any length gives its word back" {
  word = "abcdefghijklmnopqrstuvwx".bytes[..each(0..=24)]
  with_word(pack<3>(word), found => { expect found == word })
}

test "a key is whole just if it holds a word that needs all of it" {
  expect is_whole(pack<2>("abcdefghijklmnop".bytes[..each(9..=16)]))
  expect not is_whole(pack<2>(each("", "a", "abcdefgh", "abc\u{0}efghi", "abcdefghi\u{0}k")))
}
