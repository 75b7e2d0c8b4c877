test "a large source is cut, and small ones share a core" {
  expect divide([25, 5, 0], 15, _ => true) == [
    [Span { source: 0, from: 0, to: 15 }],
    [
      Span { source: 0, from: 15, to: none },
      Span { source: 1, from: 0, to: none },
      Span { source: 2, from: 0, to: none },
    ],
  ]
}

test "a source that can't be cut ends its share" {
  (first, second, third) = (
    Span { source: 0, from: 0, to: none },
    Span { source: 1, from: 0, to: none },
    Span { source: 2, from: 0, to: none },
  )
  expect divide([5, 25, 25], 15, _ => false) == [[first, second], [third]]
}

test "each byte is in exactly one share, and none is too large" (sizes: List<u8>, extra: u8) {
  share_bytes = Int(extra) + 1
  var source = 0, at = 0
  for share in divide(sizes.map(size => Size(size)), share_bytes, _ => true) {
    expect share.sum(span => (span.to else sizes[span.source]) - span.from) <= share_bytes
    for span in share {
      expect (span.source, span.from) == (source, at)
      (source, at) = if span.to is some(to) { (source, to) } else { (source + 1, 0) }
    }
  }

  expect source == sizes.size
}
