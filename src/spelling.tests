test "eight bytes are tested as they would be one at a time" (bytes: [u8; 8]) {
  expect has_unplain_byte(bytes.load_le64(0)) == not bytes.all(is_plain)
}

test "one byte decides it, wherever it is" {
  var bytes = [u8(each(0, 0x26, 0x28)); 8]
  at = each(0..8)
  for byte in 0..256 {
    bytes[at] = u8(byte)
    expect has_unplain_byte(bytes.load_le64(0)) == not is_plain(u8(byte))
  }
}
