// What the tests of the whole program share, besides `with_files` in ../main.tests.
import unicode
import server/scenarios { CommandResult, run_command, write_file }

pub const sea = "The whale! The whale, the sea and the ship’s incomprehensibilities.\n"
pub const land = "The farm and the field, and the farm.\n"
pub const samples = [("sea", sea), ("land", land)]

// Runs the tool on two files, called a and b.
pub fn compare(a: [u8], b: [u8], options: Str) -> CommandResult {
  write_file("a", a)
  write_file("b", b)
  run_command("a b {options}")
}

// Expects a whole report, and no warning. `lists` is all of it but the two "Tables for" sections,
// which are worked out from that. So a commonest list has to show each word of over 8 bytes.
pub fn expect_report(arguments: Str, lists: Str, input: Str = "") {
  sections = lists.split_text("\n\n").list()
  tables = [0, 1].map(at => plain_tables(sections[0].lines()[2 + at], sections[1 + at]))
  expect run_command(arguments, input: input)
    == CommandResult { stdout: "{lists}\n{tables.join("\n")}" }
}

table WordSize | label: Str | slot_bytes: Int {
  up_to_8      | "1-8"      | 16
  up_to_16     | "9-16"     | 24
  up_to_24     | "17-24"    | 32
  longer       | "25+"      | 32
}

// Returns a collection's "Tables for" section, given its row of "Words read" and its commonest
// list.
fn plain_tables(totals: Str, commonest: Str) -> Text {
  different = totals.words().list()[1].replace(",", "").to_int() else panic("it's a number")
  lines = commonest.lines()
  shown = lines.filter(line => line.contains("%")).filter_map(line => line.words().last())
  var rows: List<List<Text>> = [["entries", "bytes", "bytes per entry", "word size"]], all_bytes = 0
  for size in WordSize.all {
    words = shown.filter(word => min((word.size - 1) / 8, 3) == Int(size))
    entries = words.size + if size == :up_to_8 { different - shown.size } else { 0 }
    var slots = 16
    while slots < 2 * entries { slots *= 2 }
    bytes = slots * size.slot_bytes + if size == :longer { words.join("").size } else { 0 }
    rows.push(plain_row(entries, bytes, size.label))
    all_bytes += bytes
  }

  rows.push(plain_row(different, all_bytes, "all"))
  name = lines[0].trim_prefix("Commonest in ")
  "Tables for {name}\n{unicode.format_table(rows, [:right, :right, :right])}"
}

fn plain_row(entries: Int, bytes: Int, label: Str) -> List<Text> {
  per_entry = if entries == 0 { "-" } else { (F64(bytes) / F64(entries)).to_fixed(1) }
  [entries.with_commas(), bytes.with_commas(), per_entry, label]
}

// The pieces of a text, as they're typed and as a typesetter may set them.
pub table Piece | typed: Str | set: Str {
  ff            | "ff"       | "\u{fb00}"
  fi            | "fi"       | "\u{fb01}"
  fl            | "fl"       | "\u{fb02}"
  ffi           | "ffi"      | "\u{fb03}"
  ffl           | "ffl"      | "\u{fb04}"
  long_st       | "st"       | "\u{fb05}"
  st            | "st"       | "\u{fb06}"
  letter        | "F"        | "F"
  letters       | "gggggggg" | "gggggggg"
  sigma         | "Σ"        | "Σ"
  acute         | "\u{301}"  | "\u{301}"
  dot           | "\u{307}"  | "\u{307}"
  soft_hyphen   | "\u{ad}"   | "\u{ad}"
  apostrophe    | "’"        | "’"
  space         | " "        | " "
  comma         | ", "       | ", "
}
