// Counts the documents that use a word, in the same room however many there are.

// Only this many of a collection's documents can be cut up among the cores.
pub const max_cut = 64
pub type CutNumber = Int where 0 <= it < max_cut

// A whole document is read by one core, which numbers those from 1 as it comes to them. One that's
// cut has the same number on every core.
pub type Document = whole(Size) | cut(CutNumber)

pub type Users {
  pub readonly whole: Size = 0,
  // The last whole document that was added. Those before it have ended, so they can't come again.
  pub readonly last: Size = 0,
  // This has a bit for each cut document, so one that several cores add still counts once.
  pub readonly cut: u64 = 0,
}

pub spec fn Users.size(self) -> Int { @whole + @cut.count_ones() }

// The document has been counted. This is only for one that hasn't ended.
pub spec fn Users.has(self, document: Document) -> Bool {
  match document {
    :whole(number) => @last == number
    :cut(number) => has_bit(@cut, number)
  }
}

// The document is counted once, and no cut document is forgotten or added with it.
pub spec fn Users.has_gained(self, before: Users, document: Document) -> Bool {
  @has(document) and @size() == before.size() + Int(not before.has(document)) and match document {
    :whole(_) => @cut == before.cut
    :cut(number) => @last == before.last and @cut == before.cut | (u64(1) << number)
  }
}

// No whole document is read by two cores, and a cut one counts if either found the word in it.
pub spec fn Users.is_merged(self, a: Users, b: Users) -> Bool {
  @whole == a.whole + b.whole and @cut == a.cut | b.cut and @last == a.last
}

pub fn Users.new() -> Users { Users {} }

pub fn Users.count(self) -> Int {
  claim result == @size()

  @whole + @cut.count_ones()
}

pub inline fn Users.add(edit self, document: Document) {
  claim @has_gained(old self, document)

  match document {
    :whole(number) => (@whole, @last) = (@whole + Int(number != @last), number)
    :cut(number) => @cut = with_bit(@cut, number)
  }
}

inline fn with_bit(mask: u64, bit: CutNumber) -> u64 {
  claim has_bit(result, bit)
    and result.count_ones() == mask.count_ones() + Int(not has_bit(mask, bit)) by bits

  mask | (u64(1) << bit)
}

// Adds the documents that another core found.
pub fn Users.merge(edit self, other: Users) {
  claim @is_merged(old self, other)

  @whole += other.whole
  @cut |= other.cut
}
