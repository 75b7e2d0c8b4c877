// tally [--top N] [--min-count N] [--min-documents N] [--divider LINE] [-j] FIRST SECOND
import cli
import io
import system
import tasks
import ./plan { DocumentRule, Plan, Unit }
import ./reading
import ./report { Collection, Settings }
import ./sources { Source, Warning }

type Positive = Int where it >= 1, "has to be at least 1"

// Compares the words of two collections of text. Each is a file, a folder, or - for standard input.
data Options {
  first: cli.FileOrDash,
  second: cli.FileOrDash,
  top: Positive = 20,  // how many words each list shows
  min_count: Positive = 5,  // how often a collection has to use a word for it to be distinctive
  min_documents: Positive?,  // count documents, and how many have to use a distinctive word
  divider: cli.AnyText?,  // count documents, and start a new one at each line that's exactly LINE
  join_hyphens: Bool,  // join the halves of a word that's hyphenated at a line's end
}
  where first.file() is not none or second.file() is not none, "only one collection can be -",
    divider is not some(line) or is_one_line(line.text()), "--divider can't have a line break"

fn is_one_line(text: Str) -> Bool { not text.has('\r') and not text.has('\n') }

Options is cli.Cli {
  first as "FIRST",
  second as "SECOND",
  top as "-n --top N",
  min_count as "-m --min-count N",
  min_documents as "-d --min-documents N",
  divider as "--divider LINE",
  join_hyphens as "-j --join-hyphens"
}

// Either option turns on document counts.
fn Options.document_rule(self) -> DocumentRule? {
  if @divider is none and @min_documents is none { return none }
  unit: Unit = match @divider {
    some(line) => :stretch(system.raw_name_bytes(line.text()))
    none => :file
  }

  DocumentRule { unit, minimum: @min_documents else 1 }
}

fn Options.settings(self) -> Settings {
  Settings { top: @top, min_count: @min_count, documents: @document_rule() }
}

fn main() -> u8 {
  options = cli.read<Options>("tally") catch e { return cli.report(e) }
  if sources.are_one_pipe(options.first.path(), options.second.path()) {
    return io.report(2, "tally: both collections are the same pipe")
  }

  var warnings = List<Warning>()
  (first, second) = read_both(options, edit warnings) catch e { return io.report(2, "tally: {e}") }
  text = report.comparison(first, second, options.settings())

  // A print would end the program if its reader had gone, as after `| head`, and lose the warnings.
  io.write_stdout(text) catch e {
    warn(warnings)
    if e.reason is :closed { return 141 }
    return io.report(3, "tally: the output is incomplete: {e}")
  }

  warn(warnings)
  if warnings.is_empty() { 0 } else { 1 }
}

fn warn(warnings: [Warning]) {
  // A file that's in both collections has its warnings twice.
  for warning in Set.of(warnings) {
    Log.line("tally: {system.unquoted_line(warning.name)}: {warning.problem.message}")
  }
}

fn read_both(options: Options, edit warnings: List<Warning>) -> (Collection, Collection) {
  // A random seed makes it hard to write a text whose words all collide. Both collections get the
  // same one, so that looking up one's words in the other reads its tables in order.
  seed = u64(Random.below(Int.max_value()))

  // Listing a large folder only takes one core, so the second is listed while the first is counted.
  // A failure there has to wait its turn, in case the first fails too.
  (first, second) = tasks.all(
    () => {
      var collection = read(list(options.first), options, seed, edit warnings)
      collection.words.shrink()  // This makes room for the second collection's tables.
      collection
    },
    () => Attempt.listed(list(options.second)) catch e { Attempt.failed(e) },
  )

  match take second {
    :listed(listing) => (first, read(listing, options, seed, edit warnings))
    :failed(e) => fail e
  }
}

data Listing { name: Text, sources: List<Source>, warnings: List<Warning> }
type Attempt = listed(Listing) | failed(io.Error)

fn list(operand: cli.FileOrDash) -> Listing {
  name = if operand.file() is none { "standard input" } else { operand.text() }
  var warnings = List<Warning>()
  found = sources.list(operand.path(), name, edit warnings)
  Listing { name, sources: found, warnings }
}

fn read(
  take listing: Listing,
  options: Options,
  seed: u64,
  edit warnings: List<Warning>,
) -> Collection {
  warnings.extend(listing.warnings)
  sizes = listing.sources.map(source => source.size())
  plan = Plan.new(options.document_rule()?.unit, sizes, options.join_hyphens)
  words = reading.count_words(listing.sources, plan, seed, edit warnings)
  Collection { name: listing.name, words }
}
