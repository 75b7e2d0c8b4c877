// Counts the documents that use a word, in the same room however many there are.

// Only this many of a collection's documents can be cut up among the cores.
pub const max_cut = 64
pub type CutNumber = Int where 0 <= it < max_cut

// A whole document is read by one core, which numbers those from 1 as it comes to them. One that's
// cut has the same number on every core.
pub type Document = whole(Size) | cut(CutNumber)

pub type Users {
  whole: Size = 0,
  // The last whole document that was added. Those before it have ended, so they can't come again.
  last: Size = 0,
  // This has a bit for each cut document, so one that several cores add still counts once.
  cut: u64 = 0,
}

pub fn Users.new() -> Users { Users {} }

pub fn Users.count(self) -> Int { @whole + @cut.count_ones() }

pub inline fn Users.add(edit self, document: Document) {
  match document {
    :whole(number) => (@whole, @last) = (@whole + Int(number != @last), number)
    :cut(number) => @cut |= u64(1) << number
  }
}

// Adds the documents that another core found.
pub fn Users.merge(edit self, other: Users) {
  @whole += other.whole
  @cut |= other.cut
}
