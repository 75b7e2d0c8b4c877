// Words with counts, end to end, so that adding one seldom allocates.
import ./choice { Choice, in_word }
import ./keys

pub data Counted { word: List<u8>, count: Size }

data Item { start: Size, end: Size, count: Size }

pub type WordList {
  bytes: List<u8> = [],
  items: List<Item> = [],
  pub readonly contents: ProofOnly<List<Counted>> = proof_only([]),
}
  claim @contents.size == @items.size and every i, item in @items {
    item.start <= item.end <= @bytes.size
      and @contents[i].word == @bytes[item.start..item.end]
      and @contents[i].count == item.count
  }

// How many uses of the chosen words it has.
pub spec fn WordList.held(self, choice: Choice) -> Int { in_list(@contents, choice) }

pub spec fn in_list(list: [Counted], choice: Choice) -> Int {
  list.sum(counted => if in_word(counted.word, choice) == 0 { 0 } else { Int(counted.count) })
}

pub fn WordList.new() -> WordList {
  claim result.contents.size == 0

  WordList {}
}

pub fn WordList.size(self) -> Size {
  claim result == @contents.size

  @items.size
}

pub fn WordList.push(edit self, word: [u8], count: Size) {
  claim @contents == old @contents + [Counted { word, count }]

  start = @bytes.size
  @bytes.extend(word)
  @items.push(Item { start, end: @bytes.size, count })
  @contents = proof_only(@contents + [Counted { word, count }])
}

pub fn WordList.shuffle(edit self) {
  claim every choice: Choice { @held(choice) == (old self).held(choice) }

  for at in 1..@items.size {
    other = Int(keys.hash([u64(at), 0], 0).mul_high(u64(at + 1)))
    @items.swap(at, other)
    @contents = proof_only(swapped(@contents, at, other))
  }
}

spec fn swapped(list: [Counted], i: Int, j: Int) -> List<Counted> {
  require 0 <= i < list.size, 0 <= j < list.size

  var items = copy list
  items.swap(i, j)
  items
}

pub fn WordList.get(self, index: Size) -> ([u8], Size) {
  require index < @items.size
  claim result.0 == @contents[index].word and result.1 == @contents[index].count

  item = @items[index]
  (@bytes[item.start..item.end], item.count)
}
