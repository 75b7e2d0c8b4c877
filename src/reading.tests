import system { FakeDisk, OpenFile }
import tasks
import ./changes { Verdict }
import ./helpers { plain_documents, plain_joined, words_in }
import ./plan { Unit }
import ./words

with Fs, Disk, FileInfo, FileControl = FakeDisk.new()

fn source_named(name: Str) -> Source {
  var warnings = List<Warning>()
  sources.list("./{name}", name, edit warnings)[0]
}

// Writes each text to a file of its own.
fn list_files(contents: [List<u8>]) -> List<Source> {
  var listed = List<Source>()
  for number, content in contents {
    Fs.files["file{number}"] = content
    listed.push(source_named("file{number}"))
  }

  listed
}

fn count_listed(
  listed: [Source],
  share_bytes: Size,
  unit: Unit? = none,
  joins_hyphens: Bool = false,
) -> WordsRead {
  plan = Plan.new(unit, listed.map(source => source.size()), joins_hyphens)
  count_in_shares(listed, plan, share_bytes, 1)
}

fn count_files(
  contents: [List<u8>],
  share_bytes: Size,
  unit: Unit? = none,
  joins_hyphens: Bool = false,
) -> WordsRead {
  count_listed(list_files(contents), share_bytes, unit, joins_hyphens)
}

// Reads a source as one span.
fn read_whole(source: Source, visit: fn([u8])) -> Verdict {
  var buffer = List.filled(chunk_bytes, u8(0))
  plan = Plan.new(none, [source.size()])
  read_span(source, Span { source: 0, from: 0, to: none }, plan, edit buffer, visit)
}

test "the counts and the tables' sizes are the same wherever the shares are cut" {
  contents = ["One don’t  two, naïveté one", "", "two", "two\n"].map(text => copy text.bytes)
  counted = count_files(contents, each(1..=40))
  expected: Map<Text, Int> = Map.of_pairs([("one", 2), ("don't", 1), ("two", 3), ("naïveté", 1)])
  expect words_in(counted.vocabulary) == expected and counted.vocabulary.total == 7
  expect counted.vocabulary.usage == count_files(contents, 100).vocabulary.usage
  expect counted.warnings.is_empty()
}

test "a word that spans several shares and reads is counted once" {
  word = "a".repeat(20_000)
  counted = count_files([copy "b {word} b".bytes], 3000)
  expect words_in(counted.vocabulary) == Map.of_pairs([("b", 2), (word, 1)])
}

test "a damaged file gets one warning, however many cores read it" {
  counted = count_files([copy "fine".bytes, [0xff, ' ', 0xff, ' ', 0xff]], 2)
  expect counted.warnings.keys() == [Warning { name: "file1", problem: :not_utf8 }]
}

test "if one core can't read its share, there's no count" {
  Fs.denied = ["file1"]
  expect count_files([copy "one".bytes, copy "two".bytes], 2) fails io.Error { reason: :denied, .. }
}

test "of several files that can't be read, the first is the one that's reported" {
  Fs.denied = ["file1", "file2", "file3"]
  _ = count_files(List.filled(4, copy "one".bytes), each(2, 3, 100)) catch e {
    expect "{e}".contains("file1")
    return
  }

  expect false
}

test "a file of several chunks is read to its end" {
  size = chunk_bytes + each(-1, 0, 1)
  counted = count_files([copy "{" ".repeat(size - 3)}end".bytes], 1 << 20)
  expect words_in(counted.vocabulary) == Map.of_pairs([("end", 1)])
}

test "a file that shrinks while it's read is a failure" {
  Fs.files["file"] = List.filled(2 * chunk_bytes, 'a')
  expect read_whole(source_named("file"), _ => {
    Fs.files["file"] = List.filled(chunk_bytes + 1, 'a')
  }) fails io.Error { reason: :busy, .. }
}

// What another program can do to a file. An editor usually saves by putting a new one in its place.
type Change = replace(Text) | rewrite(Text)

fn make(change: Change) {
  match change {
    :replace(text) => io.save("./book", text)
    :rewrite(text) => {
      file = io.open_to_write("./book")
      file.write_at(0, text)
      file.resize(text.size)
    }
  }
}

// Changes the book just before one of the reads.
type Meddler { change: Change, reads_before: Int }

Meddler is Disk {
  fn read_at_yielding(self, file: OpenFile, at: Int, edit into: [u8]) -> Disk.read_at_yielding {
    if Disk.read_at.calls.size == @reads_before {
      make(@change) catch e { panic("the fake disk has no faults, but gave {e}") }
    }

    match Disk.read_at(file, at, edit into) {
      :ok(size) => :ok(size)
      :failed(reason) => :failed(reason)
    }
  }

  forward open, open_like, open_to_change, open_above, save_target, draft, draft_in_turn, draft_like
  forward create_to_replace, publish, copy_range, read_at, write_at, sync, sync_yielding, resize
  forward reserve, truncate_and_reopen, size, stat_file, lock, is_locked, sync_parent, unlink
  forward keep_open, free_space, close, real_path
}

fn count_while_changing(
  text: Str,
  change: Change,
  reads_before: Int,
  share_bytes: Size,
  unit: Unit? = none,
) -> WordsRead {
  Fs.write_file("book", text)
  _ = tasks.sleep(1s)
  listed = [source_named("book")]
  with Disk = Meddler { change, reads_before } { count_listed(listed, share_bytes, unit) }
}

test "a file that's saved again while it's read gets a warning" {
  counted = count_while_changing("whale ".repeat(9), :replace("farm ".repeat(12)), 1, 6)
  expect counted.warnings.keys() == [Warning { name: "book", problem: :changed }]
}

test "a file that's saved again while it's divided gets a warning" {
  counted = count_while_changing("whale ".repeat(9), :replace("new"), 0, 6, :stretch("---".bytes))
  expect counted.warnings.keys() == [Warning { name: "book", problem: :changed }]
}

test "a change is noticed in a file that's standard input" {
  is_changed = each(false, true)
  Fs.write_file("book", "whale")
  _ = tasks.sleep(1s)
  Stdin.open_file.answer_next(:ok(io.open("./book").into_handle()))
  verdict = read_whole(Source { name: "standard input", kind: :stdin(none) }, chunk => {
    expect chunk == "whale"
    if is_changed {
      make(:rewrite("farms")) catch e { panic("the fake disk gave {e}") }
    }
  })

  expect (verdict == :changed) == is_changed
}

type Word = a | sea | whale
type Book = List<Word> where it.size <= 12
type Few = Int where 1 <= it <= 16

fn text_of(book: Book) -> Text { book.map(word => "{word}").join(" ") }

fn counts_of(book: Book) -> Map<Text, Int> {
  var counts = Map<Text, Int>()
  for word in book { counts.increment("{word}") }
  counts
}

test "the counts are those of a text that the file really had, or else I'm told" (
  before: Book,
  after: Book,
  is_replaced: Bool,
  read: Few,
  share_bytes: Few,
) {
  change: Change = if is_replaced { :replace(text_of(after)) } else { :rewrite(text_of(after)) }
  counted = count_while_changing(text_of(before), change, read - 1, share_bytes) catch e {
    expect e.reason is :busy | :changed and text_of(after).size < text_of(before).size
    return
  }

  counts = words_in(counted.vocabulary)
  if counted.warnings.is_empty() {
    expect counts == counts_of(before) or counts == counts_of(after)
  } else {
    expect Disk.read_at.calls.size >= read  // So the change was made.
  }
}

test "I'm told of a file just if it changes before its last read, however it's counted" (
  before: Book,
  after: Book,
  is_replaced: Bool,
  read: Few,
  share_bytes: Few,
) {
  change: Change = if is_replaced { :replace(text_of(after)) } else { :rewrite(text_of(after)) }
  unit: Unit? = each(none, :file, :stretch("sea".bytes))
  counted = count_while_changing(text_of(before), change, read - 1, share_bytes, unit) catch e {
    expect e.reason is :busy | :changed and text_of(after).size < text_of(before).size
    return
  }

  was_changed = Disk.read_at.calls.size >= read
  expect counted.warnings.has(Warning { name: "book", problem: :changed }) == was_changed
}

fn told_of_zeros(counted: WordsRead) -> List<Text> {
  told = counted.warnings.keys().filter(warning => warning.problem == :has_zeros)
  told.map(warning => warning.name).sorted()
}

// Zeros are rare enough here for many files to have just one, or none.
const some_bytes: List<u8> = [0, 1, ' ', ' ', '\n', '\'', 'a', 'a', 'a', 'a', 0x80, 0xc3, 0xff]
type Content = List<u8> where it.size <= 30
type Contents = List<Content> where it.size <= 4

test "I'm told of just the files that have a zero byte, however they're shared out" (
  drawn: Contents,
  share_bytes: Few,
) {
  contents = drawn.map(bytes => bytes.map(byte => some_bytes[Int(byte) % some_bytes.size]))
  with_zeros = List.filled_by(contents.size, i => i).filter(i => contents[i].has(0))
  expect told_of_zeros(count_files(contents, share_bytes)) == with_zeros.map(i => "file{i}")
}

test "a zero byte is noticed on either side of a share's or a chunk's end" {
  (share_bytes, size) = (chunk_bytes + 100, 2 * chunk_bytes)
  var content = List.filled(size, each(u8(' '), 'a'))
  content[each(0, chunk_bytes - 1, chunk_bytes, share_bytes - 1, share_bytes, size - 1)] = 0
  expect told_of_zeros(count_files([content], share_bytes)) == ["file0"]
}

// Checks all of a vocabulary's counts against the documents that it should have come from.
fn expect_documents(vocabulary: Vocabulary, documents: [List<u8>]) {
  var uses = Map<Text, Int>(), users = Map<Text, Int>()
  for document in documents {
    for word in words.list(document) { uses.increment(word) }
    for word in Set.of(words.list(document)) { users.increment(word) }
  }

  expect words_in(vocabulary) == uses
  expect vocabulary.documents() == documents.count(document => words.list(document).size > 0)
  for word, count in users { expect vocabulary.documents_with(word) == count }
  expect vocabulary.documents_with("absent") == 0
}

table Piece | text: Str {
  sea       | "sea "
  quoted    | "'Sea' "
  lower     | "école "
  upper     | "ÉCOLE’ "
  chain     | "ﬁrst''first''"
  long      | "pneumonoultramicroscopicsilicovolcanoconiosis "
  divider   | "\nNEXT\n"
  crlf      | "\r\nNEXT\r\n"
  next      | "NEXT"
  no_word   | "' … "
}

type Pieces = List<Piece> where it.size <= 6
type Files = List<Pieces> where it.size <= 5

test "a file counts once for each word that it uses, however it's shared out" (
  files: Files,
  has_huge_file: Bool,
  share_bytes: Few,
) {
  // Beside a huge file, the others are too small to be cut.
  var contents = files.map(pieces => concat(pieces.map(piece => piece.text.bytes)))
  if has_huge_file {
    contents.insert(files.size / 2, copy "sea{" ".repeat(5000)}Sea".bytes)
  }

  size = if has_huge_file { 20 * share_bytes } else { share_bytes }
  counted = count_files(contents, size, :file).vocabulary
  expect_documents(counted, contents)
  expect counted.usage == count_files(contents, size).vocabulary.usage
}

test "cores that take turns with the parts of a file count it once" {
  contents = List.filled_by(each(3, 63, 64), i => copy "École sea w{i % 7} école' Sea".bytes)
  listed = list_files(contents)
  counted = simulate(only: [], () => count_listed(listed, 12, :file))
  expect_documents(counted.vocabulary, contents)
}

test "each stretch between dividers counts once for each word that it uses" (
  files: Files,
  share_bytes: Few,
) {
  contents = files.map(pieces => concat(pieces.map(piece => piece.text.bytes)))
  line = each("NEXT", "").bytes
  counted = count_files(contents, share_bytes, :stretch(line)).vocabulary
  expect_documents(counted, contents.flat_map(content => plain_documents(content, line)))
}

test "a divider is found where it crosses the end of a chunk, and ends even a huge word" {
  content = concat([each("a", " ").repeat(chunk_bytes - each(0..=8)), "\r\nNEXT\r\nsea"])
  counted = count_files([content], 1000, :stretch("NEXT".bytes)).vocabulary
  expect_documents(counted, plain_documents(content, "NEXT"))
}

test "a divided file is warned of, whether the damage is in a document or in its divider" {
  line: List<u8> = ['a', 0xff]
  contents = [concat([[0xfe], "\n", line, "\nsea"]), concat(["sea\n", line]), concat(["sea"])]
  expect count_files(contents, 100, :stretch(line)).warnings
    == Set.of(["file0", "file1"].map(name => Warning { name, problem: :not_utf8 }))
  expect count_files([concat([[0xfe], "\n\nsea"])], 100, :stretch([])).warnings.size == 1
}

fn joined(documents: [List<u8>]) -> List<List<u8>> {
  documents.map(document => copy plain_joined(document).bytes)
}

test "a broken word is joined wherever the shares are cut, but not to the next file" {
  broken = "exam-\nple exam\u{2010} \t\r\n\t ple, ex\u{ad}\nam-\n ple exam-\n"
  counted = count_files([copy broken.bytes, copy "ple".bytes], each(1..=60), joins_hyphens: true)
  expect words_in(counted.vocabulary) == Map.of_pairs([("example", 3), ("exam", 1), ("ple", 1)])
  expect counted.warnings.is_empty()
}

test "a break is dropped where it crosses the end of a chunk or a share, however long it is" {
  (start, blanks) = (" ".repeat(chunk_bytes - each(0..=12)), " ".repeat(each(1, 2 * chunk_bytes)))
  content = copy "{start}é\u{2010}{blanks}\r\n{blanks}é sea".bytes
  counted = count_files([content], each(chunk_bytes, 1 << 20), joins_hyphens: true)
  expect words_in(counted.vocabulary) == Map.of_pairs([("éé", 1), ("sea", 1)])
}

test "no word is joined to a divider or across one, and joining makes and hides none" {
  content = concat(["a-\nEND-\nb-\nc\nE-\nND-\n\nd-\nEND-\nEND-\ne-"])
  counted = count_files([content], 100, :stretch("END-".bytes), true).vocabulary
  expect_documents(counted, ["a", "bc end d", "e"].map(text => copy text.bytes))
}

test "joining hides no damage, and a damaged break isn't dropped" {
  contents = [concat(["a-\n", [0xc3]]), concat(["b", [0xad], "\nc"]), concat(["d-\0\ne"])]
  counted = count_files(contents, each(1, 100), joins_hyphens: true)
  expect counted.vocabulary.total == 5 and counted.warnings == count_files(contents, 100).warnings
  expect counted.warnings.size == 3
}

const typeset: List<Text> = [
  "sea",
  "sea",
  "É",
  "\u{301}",
  "7",
  "'",
  " ",
  "-",
  "\n",
  "-\n",
  "-\n",
  "\u{ad}\r\n",
  "\u{2010}\t\n ",
  "\nsea-\n",
]

type Typeset = List<Content> where it.size <= 3

test "joining agrees with the plain version on each document, however it's shared out" (
  drawn: Typeset,
  share_bytes: Few,
) {
  contents = drawn.map(picks => concat(picks.map(pick => typeset[Int(pick) % typeset.size].bytes)))
  expect_documents(count_files(contents, share_bytes, :file, true).vocabulary, joined(contents))

  line = each("sea-", "").bytes
  divided = count_files(contents, share_bytes, :stretch(line), true).vocabulary
  expect_documents(divided, joined(contents.flat_map(content => plain_documents(content, line))))
}

test "cores that take turns with the parts of a file join each of its words once" {
  Fs.write_file("book", "exam-\n  ple sea ".repeat(5))
  listed = [source_named("book")]
  counted = simulate(only: [], () => count_listed(listed, 7, joins_hyphens: true))
  expect words_in(counted.vocabulary) == Map.of_pairs([("example", 5), ("sea", 5)])
}
