// Reads a collection and counts its words. Each core takes shares of the text until none is left,
// and for each span of a share:
//
//   spans.stet reads it in chunks, while changes.stet watches its source,
//   pipeline.stet takes any dividers and breaks out of each chunk, and
//   counter.stet counts what's left, into the shards and the core's census.
//
// Those are then made into the collection's vocabulary.
import cores
import io
import ./census { Census, Documents }
import ./counter { Counter }
import ./plan { Plan }
import ./shards { Sharding, Shards, sent }
import ./shares { Dealer, Shares, Span }
import ./sources { Problem, Source, Warning }
import ./spans { chunk_bytes, read_span }
import ./spelling
import ./vocabulary { Vocabulary }

// With this much text, the tables are likely to be large enough to gain from huge pages.
const huge_page_bytes = 32 << 20

// Several cores may have read parts of one damaged file, so the warnings are a set.
data WordsRead { vocabulary: Vocabulary, warnings: Set<Warning> }

// How one core's work ended.
data Outcome { runs: Size, warnings: Set<Warning>, failure: Failure? }
data Failure { share: Size, error: io.Error }

// The plan has to be the one for these sources. The seed decides where words go in the tables, and
// nothing else.
pub fn count_words(
  sources: [Source],
  plan: Plan,
  seed: u64,
  edit warnings: List<Warning>,
) -> Vocabulary {
  bytes = sources.sum(source => Int(source.size()))
  if bytes >= huge_page_bytes { cores.use_huge_pages() }
  counted = count_in_shares(sources, plan, shares.bytes_in_each(bytes, cores.count()), seed)
  warnings.append(
    counted.warnings.keys().sorted_by(warning => (warning.name[..], Int(warning.problem)))
  )
  counted.vocabulary
}

fn count_in_shares(sources: [Source], plan: Plan, share_bytes: Size, seed: u64) -> WordsRead {
  sizes = sources.map(source => source.size())
  divided = shares.divide(sizes, share_bytes, source => plan.can_cut(source))
  sharding = Sharding.new(seed)
  core_seeds = List.filled_by(min(divided.size, cores.count()), core => seed ^ u64(core))
  var all = shards.new(seed)
  each_core = with Shards = edit all, Shares = Dealer.new(divided.size) {
    cores.map(core_seeds, own => {
      var documents = Census.new(seed)
      outcome = with Documents = edit documents {
        count_shares(sources, plan, divided, sharding, own)
      }

      (outcome, documents)
    })
  }

  var outcomes = List<Outcome>(), censuses = List<Census>()
  for (outcome, documents) in take each_core {
    outcomes.push(outcome)
    censuses.push(documents)
  }

  // Every share before one that failed was read, so this is the failure that one core would find.
  failures = outcomes.filter_map(outcome => outcome.failure)
  if failures.min_by(failure => failure.share) is some(first) { fail first.error }

  // Each core is proved to send just the runs that it found. This checks that they all arrived.
  tallies = shards.into_tallies(all)
  if tallies.sum(tally => Int(tally.total)) != outcomes.sum(outcome => Int(outcome.runs)) {
    panic("the shards have each run that was found")
  }

  warnings = Set.of(outcomes.flat_map(outcome => outcome.warnings.keys()))
  documents = if plan.needs_census() { census.merged(censuses) } else { none }
  var vocabulary = spelling.words_of(sharding, tallies)
  vocabulary.census = documents
  WordsRead { vocabulary, warnings }
}

fn count_shares(
  sources: [Source],
  plan: Plan,
  divided: [List<Span>],
  sharding: Sharding,
  seed: u64,
) -> Outcome {
  claim if result.failure is none { sent(none) == result.runs }

  // Unless it fails, it takes shares until none is left, and reads each of their spans once.
  claim if result.failure is none { Shares.next returned none and Shares.stop never called }
  claim if result.failure is none {
    count_span.calls.size == spans_dealt(divided).size
      and every span in spans_dealt(divided) { count_span(span: span) called }
  }

  // No failure and no problem with the text goes unreported.
  claim if result.failure is none { count_span never failed }
  claim if result.warnings.is_empty() { count_span never returned [_, ..] }

  var counter = Counter.new(sharding, seed)
  var warnings = Set<Warning>(), buffer = List.filled(chunk_bytes, u8(0))
  while Shares.next() is some(share) {
    for at, span in divided[share] {
      invariant count_span.calls.size + divided[share].size - at == spans_dealt(divided).size
      invariant every dealt in spans_dealt(divided) {
        count_span(span: dealt) called or divided[share][at..].has(dealt)
      }

      invariant sent(none) == counter.gone(none) and count_span never failed
      invariant if warnings.is_empty() { count_span never returned [_, ..] }

      source = sources[span.source]
      problems = count_span(source, span, plan, edit buffer, edit counter) catch error {
        Shares.stop()
        return Outcome { runs: counter.runs, warnings, failure: Failure { share, error } }
      }

      for problem in problems { warnings.add(Warning { name: source.name, problem }) }
    }
  }

  counter.finish()
  Outcome { runs: counter.runs, warnings, failure: none }
}

spec fn spans_dealt(divided: [List<Span>]) -> [Span] {
  Shares.next.calls.flat_map(call => spans_in(divided, call.result else none))
}

spec fn spans_in(divided: [List<Span>], share: Size?) -> [Span] {
  if share is some(number) and number < divided.size { divided[number] } else { [] }
}

fn count_span(
  source: Source,
  span: Span,
  plan: Plan,
  edit buffer: [u8],
  edit counter: Counter,
) -> List<Problem> {
  claim sent(none) == counter.gone(none) - (old counter).gone(none)
  claim if succeeds and result.is_empty() { Counter.end_text returned true }

  if plan.needs_census() { Documents.start(plan.cut_number(span.source)) }
  var has_zeros = false, pipeline = plan.pipeline()
  verdict = read_span(source, span, plan, edit buffer, chunk => {
    has_zeros = has_zeros or chunk.has(0)
    pipeline.add(chunk, edit counter)
  })

  pipeline.finish(edit counter)

  var problems = List<Problem>()
  if has_zeros { problems.push(:has_zeros) }
  if verdict == :changed { problems.push(:changed) }
  if not counter.end_text() or not pipeline.took_only_utf8() { problems.push(:not_utf8) }
  problems
}
