// The text that the command prints. Each table has its words in the last column, so that one long
// word doesn't widen the other rows.
import parallel
import printf
import unicode
import ./plan { DocumentRule }
import ./ranking { Uses }
import ./shortlist { Entry, Limit }
import ./vocabulary { TableUsage, Vocabulary }

pub data Collection { name: Text, words: Vocabulary }

pub data Settings { top: Limit, min_count: Int, documents: DocumentRule? }

data Column { heading: Text, cells: List<Text> }

pub fn comparison(first: Collection, second: Collection, settings: Settings) -> Text {
  lists = parallel.filled_by(4, number => match number {
    0 => commonest(first, settings)
    1 => commonest(second, settings)
    2 => distinctive(first, second, settings)
    else => distinctive(second, first, settings)
  })

  ([totals(first, second, settings)] + lists + [memory(first), memory(second)]).join("\n")
}

fn totals(first: Collection, second: Collection, settings: Settings) -> Text {
  var columns: List<Column> = [
    counts("words", [first.words.total, second.words.total]),
    counts("different", [all_tables(first).entries, all_tables(second).entries]),
  ]

  if settings.documents is not none {
    columns.push(counts("documents", [first.words.documents(), second.words.documents()]))
  }

  columns.push(Column { heading: "collection", cells: [first.name, second.name] })
  section("Words read", columns)
}

fn commonest(collection: Collection, settings: Settings) -> Text {
  best = ranking.commonest(collection.words, settings.top)
  shares = best.map(entry => {
    percent = 100.0 * F64(entry.score.count) / F64(collection.words.total)
    "{percent.to_fixed(2)}%"
  })

  var columns: List<Column> = [
    counts("count", best.map(entry => Int(entry.score.count))),
    Column { heading: "share", cells: shares },
  ]

  if settings.documents is not none { columns.push(documents("documents", best, collection)) }
  columns.push(Column { heading: "word", cells: best.map(entry => entry.word) })
  section("Commonest in {collection.name}", columns)
}

fn distinctive(collection: Collection, other: Collection, settings: Settings) -> Text {
  (words, min_count) = (collection.words, settings.min_count)
  best =
    ranking.distinctive(words, other.words, min_count, settings.top, settings.documents?.minimum)
  here = best.map(entry => Int(entry.score.count))
  there = best.map(entry => Int(other.words.count_of(entry.word)))
  times = List.filled_by(best.size, at => {
    ranking.times_as_often(
      Uses { count: here[at], total: words.total },
      Uses { count: there[at], total: other.words.total },
    ).to_fixed(2)
  })

  var minimums = "minimum count {min_count}"
  var columns: List<Column> = [
    counts("here", here),
    counts("there", there),
    Column { heading: "times as often", cells: times },
  ]

  if settings.documents is some(rule) {
    minimums.add(", minimum documents {rule.minimum}")
    columns.push(documents("documents here", best, collection))
    columns.push(documents("documents there", best, other))
  }

  columns.push(Column { heading: "word", cells: best.map(entry => entry.word) })
  section("Distinctive of {collection.name} ({minimums})", columns)
}

fn memory(collection: Collection) -> Text {
  tables = collection.words.usage + [all_tables(collection)]
  section("Tables for {collection.name}", [
    counts("entries", tables.map(usage => Int(usage.entries))),
    counts("bytes", tables.map(usage => usage.bytes)),
    Column { heading: "bytes per entry", cells: tables.map(bytes_per_entry) },
    Column { heading: "word size", cells: tables.map(usage => usage.word_bytes) },
  ])
}

fn all_tables(collection: Collection) -> TableUsage {
  tables = collection.words.usage
  TableUsage {
    word_bytes: "all",
    entries: tables.sum(usage => Int(usage.entries)),
    bytes: tables.sum(usage => usage.bytes),
  }
}

fn bytes_per_entry(usage: TableUsage) -> Text {
  if usage.entries == 0 { "-" } else { (F64(usage.bytes) / F64(usage.entries)).to_fixed(1) }
}

fn counts(heading: Str, numbers: [Int]) -> Column {
  Column { heading, cells: numbers.map(number => number.with_commas()) }
}

// How many of the collection's documents use each of the words.
fn documents(heading: Str, entries: [Entry], collection: Collection) -> Column {
  counts(heading, entries.map(entry => collection.words.documents_with(entry.word)))
}

fn section(title: Str, take columns: List<Column>) -> Text {
  alignments = List.filled(columns.size - 1, unicode.Align.right)
  body = if columns[0].cells.is_empty() {
    "(none)\n"
  } else {
    unicode.format_table(into_rows(columns), alignments)
  }

  "{printf.replace_control_chars(title)}\n{body}"
}

// The first row has the headings.
fn into_rows(take columns: List<Column>) -> List<List<Text>> {
  var rows = List.filled(1 + columns[0].cells.size, List<Text>())
  for column in take columns {
    rows[0].push(column.heading)
    for at, cell in take column.cells { rows[1 + at].push(cell) }
  }

  rows
}
