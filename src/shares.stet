// Divides a collection's bytes among the cores.

// The bytes from..to of a source. If `to` is none, the span runs to the source's end, wherever that
// turns out to be.
pub data Span { source: Size, from: Size, to: Size? }

// Lays the sources end to end, and cuts them into shares of `share_bytes`. There's always at least
// one share. A pipe has a size of 0, so it's never cut.
pub fn divide(sizes: [Size], share_bytes: Size) -> List<List<Span>> {
  require share_bytes > 0

  var shares = List<List<Span>>(), share = List<Span>(), room = share_bytes
  for source, size in sizes {
    var from: Size = 0
    while size - from > room {
      if room > 0 { share.push(Span { source, from, to: from + room }) }
      shares.push(share.take())
      (from, room) = (from + room, share_bytes)
    }

    share.push(Span { source, from, to: none })
    room -= size - from
  }

  shares.push(share)
  shares
}
