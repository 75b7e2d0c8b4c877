// The text that the command prints. Each table has its words in the last column, so that one long
// word doesn't widen the other rows.
import parallel
import printf
import unicode
import ./ranking { Uses }
import ./shortlist { Limit }
import ./vocabulary { TableUsage, Vocabulary }

pub data Collection { name: Text, words: Vocabulary }

type Row = List<Text>

// Documents are only shown if there's a minimum of them.
pub fn comparison(
  first: Collection,
  second: Collection,
  top: Limit,
  min_count: Int,
  min_documents: Int?,
) -> Text {
  shows_documents = min_documents is not none
  lists = parallel.filled_by(4, number => match number {
    0 => commonest(first, top, shows_documents)
    1 => commonest(second, top, shows_documents)
    2 => distinctive(first, second, top, min_count, min_documents)
    else => distinctive(second, first, top, min_count, min_documents)
  })

  ([totals(first, second, shows_documents)] + lists + [memory(first), memory(second)]).join("\n")
}

fn totals(first: Collection, second: Collection, shows_documents: Bool) -> Text {
  var headings: Row = ["words", "different"]
  if shows_documents { headings.push("documents") }
  rows = [total_row(first, shows_documents), total_row(second, shows_documents)]
  section("Words read", headings + ["collection"], rows)
}

fn total_row(collection: Collection, shows_documents: Bool) -> Row {
  different = collection.words.usage.sum(usage => Int(usage.entries))
  var row: Row = [collection.words.total.with_commas(), different.with_commas()]
  if shows_documents { row.push(collection.words.documents().with_commas()) }
  row + [collection.name]
}

fn commonest(collection: Collection, top: Limit, shows_documents: Bool) -> Text {
  rows: List<Row> = ranking.commonest(collection.words, top).map(entry => {
    percent = 100.0 * F64(entry.score.count) / F64(collection.words.total)
    var row: Row = [entry.score.count.with_commas(), "{percent.to_fixed(2)}%"]
    if shows_documents { row.push(documents_cell(collection, entry.word)) }
    row + [entry.word]
  })

  var headings: Row = ["count", "share"]
  if shows_documents { headings.push("documents") }
  section("Commonest in {collection.name}", headings + ["word"], rows)
}

fn distinctive(
  collection: Collection,
  other: Collection,
  top: Limit,
  min_count: Int,
  min_documents: Int?,
) -> Text {
  best = ranking.distinctive(collection.words, other.words, min_count, top, min_documents)
  rows: List<Row> = best.map(entry => {
    here = Uses { count: entry.score.count, total: collection.words.total }
    there = Uses { count: other.words.count_of(entry.word), total: other.words.total }
    times = ranking.times_as_often(here, there)
    var row: Row = [here.count.with_commas(), there.count.with_commas(), times.to_fixed(2)]
    if min_documents is not none {
      row += [documents_cell(collection, entry.word), documents_cell(other, entry.word)]
    }

    row + [entry.word]
  })

  var minimums = "minimum count {min_count}", headings: Row = ["here", "there", "times as often"]
  if min_documents is some(least) {
    minimums.add(", minimum documents {least}")
    headings += ["documents here", "documents there"]
  }

  section("Distinctive of {collection.name} ({minimums})", headings + ["word"], rows)
}

fn documents_cell(collection: Collection, word: Str) -> Text {
  collection.words.documents_with(word).with_commas()
}

fn memory(collection: Collection) -> Text {
  tables = collection.words.usage
  all = TableUsage {
    word_bytes: "all",
    entries: tables.sum(usage => Int(usage.entries)),
    bytes: tables.sum(usage => usage.bytes),
  }

  rows: List<Row> = (tables + [all]).map(usage => {
    per_entry = if usage.entries == 0 {
      "-"
    } else {
      (F64(usage.bytes) / F64(usage.entries)).to_fixed(1)
    }

    [usage.entries.with_commas(), usage.bytes.with_commas(), per_entry, usage.word_bytes]
  })

  section(
    "Tables for {collection.name}",
    ["entries", "bytes", "bytes per entry", "word size"],
    rows,
  )
}

fn section(title: Str, headings: Row, rows: List<Row>) -> Text {
  body = if rows.is_empty() {
    "(none)\n"
  } else {
    unicode.format_table([headings] + rows, List.filled(headings.size - 1, unicode.Align.right))
  }

  "{printf.replace_control_chars(title)}\n{body}"
}
