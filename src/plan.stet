// Decides where a collection's documents are, whether its broken words are joined, and which of its
// files can be cut up among the cores.
import ./divider { Divider }
import ./joiner { Joiner }
import ./pipeline { Pipeline }
import ./users { CutNumber, max_cut }

// What a document is. A stretch ends at the given line, or at the end of its file.
pub type Unit = file | stretch(List<u8>)

// Documents are counted and shown just if there's one of these. A distinctive word has to be in at
// least `minimum` of them.
pub data DocumentRule { unit: Unit, minimum: Int }

// There's no `unit` unless a census is needed. `large` lists the documents that are cut. A file
// that has a divider is always read whole.
pub type Plan { unit: Unit?, large: List<Size>, pub readonly joins_hyphens: Bool }
  claim @large.size < max_cut

// A file is large if it's more than a 64th of the text. So fewer than 64 are, and a core that reads
// any other by itself doesn't keep the rest waiting for long.
pub fn Plan.new(unit: Unit?, sizes: [Size], joins_hyphens: Bool = false) -> Plan {
  if unit != :file { return Plan { unit, large: [], joins_hyphens } }

  // A lone file is the only document, so a word's count shows whether that uses it.
  if sizes.size == 1 { return Plan { unit: none, large: [], joins_hyphens } }
  least = sizes.sum(size => Int(size)) / max_cut
  var large = List<Size>()
  for source, size in sizes {
    invariant large.size * (least + 1) <= sizes[..source].sum()

    if size > least { large.push(source) }
  }

  Plan { unit, large, joins_hyphens }
}

pub fn Plan.needs_census(self) -> Bool { @unit is not none }

pub fn Plan.pipeline(self) -> Pipeline {
  match (@unit, @joins_hyphens) {
    (some(:stretch(line)), true) => :both(Divider.new(line), Joiner.new())
    (some(:stretch(line)), false) => :divided(Divider.new(line))
    (_, true) => :joined(Joiner.new())
    (_, false) => :direct
  }
}

pub fn Plan.cut_number(self, source: Size) -> CutNumber? {
  // So no two documents have the same number.
  claim if result is some(number) { @large[number] == source }

  CutNumber(try @large.find(source))
}

pub fn Plan.can_cut(self, source: Size) -> Bool {
  not @needs_census() or @cut_number(source) is not none
}
