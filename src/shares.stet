// Divides a collection's bytes among the cores. The text is cut into many small shares, and each
// core takes the next when it's free, so a slow core doesn't hold up the others.

// Less text than this isn't worth another core.
const min_share_bytes = 1 << 20
const max_share_bytes = 4 << 20

// The bytes from..to of a source. If `to` is none, the span runs to the source's end, wherever that
// turns out to be.
pub data Span { source: Size, from: Size, to: Size? }

pub fn bytes_in_each(all_bytes: Int, cores: Int) -> Size {
  all_bytes.ceil_div(cores).clamp(min_share_bytes, max_share_bytes)
}

// Lays the sources end to end, and cuts them into shares of `share_bytes`. There's always at least
// one share. A pipe has a size of 0, so it's never cut. A source that can't be cut makes its share
// larger instead.
pub fn divide(sizes: [Size], share_bytes: Size, can_cut: fn(Size) -> Bool) -> List<List<Span>> {
  require share_bytes > 0
  claim follow_on(result.flat_map(share => share), sizes, (sizes.size, 0))
  claim every share in result {
    every span in share { can_cut(span.source) or (span.from == 0 and span.to is none) }
  }

  var shares = List<List<Span>>(), share = List<Span>(), room = share_bytes
  for source, size in sizes {
    var from: Size = 0
    while size - from > room and (room == 0 or can_cut(source)) {
      invariant follow_on(shares.flat_map(done => done) + share, sizes, (source, from))

      if room > 0 { share.push(Span { source, from, to: from + room }) }
      shares.push(share.take())
      (from, room) = (from + room, share_bytes)
    }

    share.push(Span { source, from, to: none })
    room = max(room - (size - from), 0)
  }

  shares.push(share)
  shares
}

// The first span starts at the first source's start, each of the others starts where the last one
// ended, and they reach `end`, which is a source and a position in it. So no byte is in two, or in
// none.
spec fn follow_on(spans: [Span], sizes: [Size], end: (Int, Int)) -> Bool {
  last = spans.last() else return end == (0, 0)
  reaches_end = match last.to {
    some(to) => end == (last.source, to) and last.from < to < (sizes.get(last.source) else 0)
    none => end == (last.source + 1, 0)
  }

  reaches_end and follow_on(spans[..spans.size - 1], sizes, (last.source, last.from))
}

// Hands out the shares' numbers, in order.
pub type Dealer { dealt: Size = 0, shares: Size }

pub locked port Shares = Dealer { next, stop }

pub fn Dealer.new(shares: Size) -> Dealer { Dealer { shares } }

fn Dealer.next(edit self) -> Size? {
  // No number is skipped or repeated, and they don't run out early.
  claim match result {
    some(share) => share == old @dealt and @dealt == share + 1 and share < @shares
    none => @dealt == old @dealt and @dealt >= @shares
  }

  claim @shares == old @shares

  if @dealt >= @shares { return none }
  @dealt += 1
  @dealt - 1
}

fn Dealer.stop(edit self) { @dealt = @shares }
