# tally

Compares the vocabulary of two collections of text. For each, it prints the commonest words, the
words that set it apart from the other, and the bytes that each entry of its tables takes.

    stet build -o tmp/tally
    echo 'The whale! The whale, the sea and the ship.' > tmp/sea
    echo 'The farm and the field, and the farm.' > tmp/land
    tmp/tally tmp/sea tmp/land --top 3 --min-count 2

Part of what that prints:

    Distinctive of tmp/sea (minimum count 2)
    here  there  times as often  word
       2      0            3.56  whale
       4      3            1.19  the

A collection is a UTF-8 file, a folder of them, a pipe, or `-` for standard input. The two can't be
the same pipe, since it can only be read once. `--top` is the length of each list (20), and
`--min-count` is how often a collection has to use a word for it to be called distinctive (5). "Times
as often" allows for the collections' sizes, and counts a word that's missing from the other as half a
use there. NOTES.md says what a word is.

The ligatures ﬀ, ﬁ, ﬂ, ﬃ, ﬄ, ﬅ and ﬆ count as their letters, so "ﬁrst" is "first". Words that differ in
ß, æ, œ, ĳ, İ or the letter ʼ (U+02BC) are counted apart: "Maße" isn't "Masse", "œuvre" isn't
"oeuvre", and "donʼt" isn't "don't". Such a word can be called distinctive just for how it's spelled.

It exits with 1 if it printed the report but warns that some text was skipped, wasn't UTF-8, had zero
bytes (as UTF-16 does) or changed during the count, with 2 if the command was wrong or a file couldn't
be read, with 3 if output was lost, and with 141 if its reader stopped early, as `head` does. It still
warns in the last two cases.

Text that's renamed or moved inside its folder during the count is still counted once, or else you get
a warning or no report. So you do if a file is written or replaced while it's read, even on standard
input. A file that's added during the count may be left out. Changes are seen by the times that the
disk keeps, so one can be missed within a tick of the last, which is 2 seconds on FAT. Standard input
that's partly read, or open for writing too, is only watched where the system has /dev/stdin.

## Hyphenated text
Typeset and scanned text breaks words at the margin, and each half counts as a word. With `-j` or
`--join-hyphens`, the halves are one word, in both collections:

    printf 'An exam-\nple, a well-\nknown example.\n' > tmp/page
    tmp/tally tmp/page tmp/land --join-hyphens

    Commonest in tmp/page
    count   share  word
        2  40.00%  example
        1  20.00%  a
        1  20.00%  an
        1  20.00%  wellknown

**Nothing can tell a compound from a broken word,** so "well-" and "known" on the next line become
"wellknown". Inside a line, "well-known" is still two words.

It drops each *break* that's between two letters. That's one hyphen ("-", U+2010 or the soft hyphen
U+00AD) and one line ending (LF or CR LF), with any spaces or tabs on either side of the line ending.
The letters may be of any script, and have accents. It doesn't join at two hyphens, a dash, an empty
line, a divider, a digit or punctuation, so "1914-" and "1918" stay two words. Nor does it join
across a form feed, so a word that's broken at the end of a page of text from a PDF stays in halves.

On 2 GB of hyphenated text, it takes about a fifth more time, and no more memory.

## Documents
One long article can fill a distinctive list. With `-d N` or `--min-documents N`, the report shows how
many documents use each word, and a word is only distinctive of a collection if at least N of its
documents do. Each file or pipe is a document, unless it has no words. Here "ahab" is left out:

    mkdir tmp/books
    echo 'Ahab, Ahab, Ahab and the whale.' > tmp/books/1
    echo 'The whale and the sea.' > tmp/books/2
    tmp/tally tmp/books tmp/land --min-count 2 --min-documents 2

    Distinctive of tmp/books (minimum count 2, minimum documents 2)
    here  there  times as often  documents here  documents there  word
       2      0            2.91               2                0  whale

`--divider LINE` is for an archive that's one big file. In both collections, each line that's exactly
LINE ends a document, and its own words aren't counted. With `--divider ''`, each paragraph is a
document. A line with a stray space isn't a divider, so `--- ` doesn't match `---`, and a line that has
just a space doesn't end a paragraph. A divider turns on document counts too, and N is 1 unless you
give it.

    printf 'The whale, the whale.\n---\nA whale.\n---\nThe sea.\n' > tmp/archive
    tmp/tally tmp/archive tmp/land --divider --- --top 2

    Commonest in tmp/archive
    count   share  documents  word
        3  37.50%          2  the
        3  37.50%          2  whale

**Document counts take memory besides what the "Tables for" sections show.** Each core has its own
copy of the different spellings that it has met, in two to four slots each, and 24 more bytes for each
word. That's about 85 MB a core for a million words, however many documents there are and however long.
When a collection has been counted, its cores' copies are merged into one. A file that's being divided
is counted on one core, so it has one copy. A collection that's one undivided file or pipe needs none.
Setting `STET_CORES` to fewer cores saves memory, and takes longer.

For one collection of 2 GB with a million different words, on four cores of a shared virtual machine:

| The text | Option | Seconds | MB |
|-|-|-|-|
| One file, or 40,000 | neither | 1.5 (4.5 on one core) | 90 |
| One file | `-d 2` | 1.5 | 90 |
| 40,000 files | `-d 2` | 4.5 | 430 |
| One file of 5 million paragraphs | `--divider ''` | 12 | 160 |
| One file of 36 million paragraphs | `--divider ''` | 24 | 160 |

## How it works
| A word of | Is kept as | In a slot of |
|-|-|-|
| 1 to 8 bytes | one integer | 16 bytes |
| 9 to 16 bytes | two integers | 24 bytes |
| 17 to 24 bytes | three integers | 32 bytes |
| 25 bytes or more | bytes in one shared list | 32 bytes |

Each core scans its share of the text 64 bytes at a time, and counts the commonest words in a small
cache of its own. It queues the rest for the four tables, which all cores share, in 16 shards with a
lock each. Memory grows with the number of different spellings, and not with the text. Until the
counting ends, `École` and `école'` are two spellings.

On four cores of a shared virtual machine, a 2 GB file and 2 GB of articles, with a million different
words each, take 2 to 3 seconds and about 110 MB. 15 million words that are all different take under
2 seconds and 600 MB. A pipe is counted on one core, and so is a file with no ASCII space, line break
or punctuation, apart from apostrophes. Cores wait for each other on a text that's mostly one long word.

With `--join-hyphens`, each core drops the breaks from its text before it's scanned. A share then can't
start at a hyphen, or just after a hyphen, a space or a line ending, so a file that has no other place
to cut is counted on one core.

To count documents, each core also looks up its words in a *census*, which has each word's number of
documents and the last of them. So one core has to read all of a document. The exception is an
undivided file that's over a 64th of its collection. The cores share it, and each word has a bit for it.

## What's proved
The scanner cuts the text into *runs*, most of which are words already. They go through each core's
cache and queues to the shards. When the counting ends, a run such as `dogs'` is respelled as its
word. Each of these stages is proved by itself. **No proof goes all the way from a file to the report,**
so it's only tested that the words which were counted are the words in your text. Nothing is proved
about how long a count takes.

**Counting**
- The scanner finds each run of a batch once, and its keys hold just those runs. Each ASCII letter
  and digit is in a run, in lower case. So is each `'`, unless it's next to another or to a byte that
  isn't ASCII. Any other ASCII byte ends a run.
- A core sends the shards each run that it found, once and as itself, whatever its cache and queues
  do on the way. A shard's counts and its total gain just what it's sent.
- Two different words never share a key or a count, even if one is the beginning of the other. A
  table has each word once, and finds it with its own count, however it grows, shrinks, is merged or
  has words removed.
- A run that's respelled gives its count to each of its words, and no other count changes.
- A finished collection has the counts that its shards had, and they add up to its total.
- The cores' shares of the text cover each byte of each file once. Unless a read fails, every share is
  dealt to one core, which starts on each part of it once. That it reads all of that part is only tested.

**Documents**
- When a census is given runs, each of their words gains the current document, unless it has that one
  already, and no other word changes. That holds for any spelling, and for the total of documents.
- A new document starts out counted for no word. A file that the cores share keeps its bit.
- When the cores' censuses are merged, a word has the sum of the documents that they read whole, and
  each shared file once if any of them found it there.
- A file that was chosen to be read whole is in one share. At most 63 files get a bit, each its own.
- However long a line is, the divider holds back at most 4 bytes more than LINE from chunk to chunk.

**Joining**
- Every break between two letters is dropped, and nothing else is. The proof covers finding and dropping
  the hyphen, the blanks and the line ending, within one chunk of text. The check for a letter on each
  side is only tested, and so is carrying text over from one chunk to the next.
- A place that's picked to cut a file is never inside a break, or at either end of one.
- However long a break is, at most 7 bytes are held back from chunk to chunk.

**The lists**
- Any word of a collection qualifies for its commonest list. A word qualifies as distinctive if it meets
  the minimum count, and is a larger share of its own collection than of the other, where a missing word
  counts as half a use. Its number of documents, as the report shows it, has to meet any minimum too.
- Each list has only words that qualify, once each and with the counts that the tables have for them.
  It's in order of count, or of "times as often" before rounding, and ties are in alphabetical order.
- A word that qualifies is only left out if the list is full of words that come before it.

**Allocation**
- Counting one more use of a word of up to 24 bytes allocates nothing. That's proved for scanning it,
  for sending it to a shard, and for the loop there that counts known words. It's only tested for the
  rest of a shard's code, for text that goes around the scanner, and for a census that has met the
  spelling before. The buffers that hold text do allocate when they grow.
- A table only inserts a word that it doesn't have.

## What's checked as it runs
The program stops with a panic, and prints no report, unless:
- the shards' totals add up to the number of runs that the cores found;
- each word is in the shard where it will be looked up;
- each new key holds a word of its table's size, and no short word that's added has a zero byte;
- each word that a census respells would stay the same if it were respelled again.

## What's only tested
- What a word is: which apostrophes and characters beyond ASCII end one, which runs need respelling,
  and how case, accents and ligatures are dealt with, in a word and in alphabetical order.
- That no word is split or lost where a text is cut into shares, chunks and batches. The tests compare
  the counts with a plain version's on generated text that's cut at any point.
- That the right words are found in text that goes around the scanner. That's a stretch which fills a
  whole batch or chunk with no space or punctuation, such as a huge word or a long chain like `a''b''c`.
- Which lines are dividers, which files are read whole, and that each core's census is given all of
  its runs and told where each document starts. So is counting a lone file as one document. The tests
  compare each word's documents with a plain version's, on generated files that are cut at any point.
- That a broken word counts as the whole word, from file to report. That takes in a break that crosses
  the end of a chunk, starting and ending each share at the place that was picked, and joining nothing
  across a divider. The tests compare it with a plain version, and with the same text unbroken.
- Reading files, noticing that one changed, has a zero byte or isn't UTF-8, and telling you. All
  that's proved is that a core passes on a failed read, and at least one warning if it meets any.
  test/changes.py changes a file in the middle of a count, for each way to give it and each option.
- That text which moves inside its folder is counted once, or you're told. A test tries each move in a
  small folder, before each of the program's file operations.
- Time. Tests allow a fixed number of steps for each word as censuses are merged and runs are
  respelled, and test/speed.py compares counting documents on one core and on several.
- Refusing one pipe as both collections. test/pipes.py tries each pair of several names for it.
- Printing the report, with its percentages, "times as often", and the tables' entries and bytes.
- Memory. test/memory.py checks that it stays the same when a text without spaces is twice as long,
  and that 48 MB of `whale''sea''` takes what it would with spaces. A test of generated text checks
  that only the words are kept, whatever divides them. test/document_memory.py checks that it stays the
  same with four times as many documents, or with documents four times as long.

test/large.py checks the built program's lists on 300 MB, with one core and with several.
test/documents.py checks every word's documents in the same text as a folder, an archive and a pipe.
test/hyphens.py checks that hyphenated text, once joined, has the report of the same text whole, and that
memory stays the same when a break has four times as many spaces.
