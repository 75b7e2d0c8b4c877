// The text that the command prints. Each table has its words in the last column, so that one long
// word doesn't widen the other rows.
import parallel
import printf
import unicode
import ./ranking { Uses }
import ./shortlist { Limit }
import ./vocabulary { TableUsage, Vocabulary }

pub data Collection { name: Text, words: Vocabulary }

type Row = List<Text>

pub fn comparison(first: Collection, second: Collection, top: Limit, min_count: Int) -> Text {
  lists = parallel.filled_by(4, number => match number {
    0 => commonest(first, top)
    1 => commonest(second, top)
    2 => distinctive(first, second, top, min_count)
    else => distinctive(second, first, top, min_count)
  })

  ([totals(first, second)] + lists + [memory(first), memory(second)]).join("\n")
}

fn totals(first: Collection, second: Collection) -> Text {
  section("Words read", ["words", "different", "collection"], [total_row(first), total_row(second)])
}

fn total_row(collection: Collection) -> Row {
  different = collection.words.usage.sum(usage => Int(usage.entries))
  [collection.words.total.with_commas(), different.with_commas(), collection.name]
}

fn commonest(collection: Collection, top: Limit) -> Text {
  rows: List<Row> = ranking.commonest(collection.words, top).map(entry => {
    percent = 100.0 * F64(entry.score.count) / F64(collection.words.total)
    [entry.score.count.with_commas(), "{percent.to_fixed(2)}%", entry.word]
  })

  section("Commonest in {collection.name}", ["count", "share", "word"], rows)
}

fn distinctive(collection: Collection, other: Collection, top: Limit, min_count: Int) -> Text {
  rows: List<Row> = ranking.distinctive(collection.words, other.words, min_count, top)
    .map(entry => {
      here = Uses { count: entry.score.count, total: collection.words.total }
      there = Uses { count: other.words.count_of(entry.word), total: other.words.total }
      times = ranking.times_as_often(here, there)
      [here.count.with_commas(), there.count.with_commas(), times.to_fixed(2), entry.word]
    })

  title = "Distinctive of {collection.name} (minimum count {min_count})"
  section(title, ["here", "there", "times as often", "word"], rows)
}

fn memory(collection: Collection) -> Text {
  tables = collection.words.usage
  all = TableUsage {
    word_bytes: "all",
    entries: tables.sum(usage => Int(usage.entries)),
    bytes: tables.sum(usage => usage.bytes),
  }

  rows: List<Row> = (tables + [all]).map(usage => {
    per_entry = if usage.entries == 0 {
      "-"
    } else {
      (F64(usage.bytes) / F64(usage.entries)).to_fixed(1)
    }

    [usage.entries.with_commas(), usage.bytes.with_commas(), per_entry, usage.word_bytes]
  })

  section(
    "Tables for {collection.name}",
    ["entries", "bytes", "bytes per entry", "word size"],
    rows,
  )
}

fn section(title: Str, headings: Row, rows: List<Row>) -> Text {
  body = if rows.is_empty() {
    "(none)\n"
  } else {
    unicode.format_table([headings] + rows, List.filled(headings.size - 1, unicode.Align.right))
  }

  "{printf.replace_control_chars(title)}\n{body}"
}
