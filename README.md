# tally

`tally` is a command for editors who want to know which words set one body of writing apart from
another. It counts every word in two collections of text, which can be several gigabytes each. Then it
prints each one's commonest words, the words that it uses most out of proportion to the other, and
the memory that its words take.

## Comparing two collections
This builds the program, writes two small texts and compares them:

    mkdir -p tmp
    stet build -o tmp/tally
    echo 'The whale! The whale, the sea and the ship.' > tmp/sea
    echo 'The farm and the field, and the farm.' > tmp/land
    tmp/tally tmp/sea tmp/land --top 3 --min-count 2

The report begins like this:

    Words read
    words  different  collection
        9          5  tmp/sea
        8          4  tmp/land

    Commonest in tmp/sea
    count   share  word
        4  44.44%  the
        2  22.22%  whale
        1  11.11%  and

    Commonest in tmp/land
    count   share  word
        3  37.50%  the
        2  25.00%  and
        2  25.00%  farm

    Distinctive of tmp/sea (minimum count 2)
    here  there  times as often  word
       2      0            3.56  whale
       4      3            1.19  the

    Distinctive of tmp/land (minimum count 2)
    here  there  times as often  word
       2      0            4.50  farm
       2      1            2.25  and

    Tables for tmp/sea
    entries  bytes  bytes per entry  word size
          5    256             51.2  1-8
          0    384                -  9-16
          0    512                -  17-24
          0    512                -  25+
          5  1,664            332.8  all

It has four kinds of section:
- **Words read** says how many words each collection has, and how many different ones.
- **Commonest** lists the words that a collection uses most, with each one's share of all its words.
- **Distinctive** lists the words that it uses more often than the other does, with their counts in
  this collection ("here") and in the other ("there"). The highest "times as often" comes first. That
  allows for the collections' sizes, and counts a word that's missing from the other as half a use.
- **Tables** shows how many different words there are of each size, in bytes, and the memory that
  the tables for them take. The report ends with one of these for each collection.

In every list, ties are in alphabetical order.

A collection is a UTF-8 file, a folder of them, a pipe, or `-` for standard input. The two can't be
the same pipe, since it can only be read once. These are the options:

| Option | What it does |
|-|-|
| `-n N`, `--top N` | Each list shows up to N words. The default is 20. |
| `-m N`, `--min-count N` | A word is only distinctive of a collection that uses it at least N times. The default is 5. |
| `-d N`, `--min-documents N` | Documents are counted, and a word is only distinctive if at least N of its collection's documents use it. |
| `--divider LINE` | Documents are counted, and a new one starts at each line that's exactly LINE. |
| `-j`, `--join-hyphens` | The halves of a word that's hyphenated at a line's end count as one word. |
| `-h`, `--help` | It prints the options. |

## Documents
One long article can fill a distinctive list. With `--min-documents N`, the report shows how many
documents use each word, and a word is only distinctive of a collection if at least N of its documents
do. Each file or pipe is a document, unless it has no words. Here "ahab" is left out:

    mkdir -p tmp/books
    echo 'Ahab, Ahab, Ahab and the whale.' > tmp/books/1
    echo 'The whale and the sea.' > tmp/books/2
    tmp/tally tmp/books tmp/land --min-count 2 --min-documents 2

The report then has this list:

    Distinctive of tmp/books (minimum count 2, minimum documents 2)
    here  there  times as often  documents here  documents there  word
       2      0            2.91               2                0  whale

`--divider LINE` is for an archive that's one big file. In both collections, each line that's exactly
LINE ends a document, and its own words aren't counted. With `--divider ''`, each paragraph is a
document. A line with a stray space isn't a divider, so `--- ` doesn't match `---`, and a line that has
just a space doesn't end a paragraph. A divider turns on document counts too, and N is 1 unless you
give it. This archive has three documents:

    printf 'The whale, the whale.\n---\nA whale.\n---\nThe sea.\n' > tmp/archive
    tmp/tally tmp/archive tmp/land --divider --- --top 2

The report then has this list:

    Commonest in tmp/archive
    count   share  documents  word
        3  37.50%          2  the
        3  37.50%          2  whale

## Hyphenated text
Typeset and scanned text breaks words at the margin, and each half counts as a word. With
`--join-hyphens`, the halves are one word, in both collections:

    printf 'An exam-\nple, a well-\nknown example.\n' > tmp/page
    tmp/tally tmp/page tmp/land --join-hyphens

The report then has this list:

    Commonest in tmp/page
    count   share  word
        2  40.00%  example
        1  20.00%  a
        1  20.00%  an
        1  20.00%  wellknown

**Nothing can tell a compound from a broken word,** so "well-" and "known" on the next line become
"wellknown". Inside a line, "well-known" is still two words.

It drops each *break* that's between two letters. That's one hyphen ("-", U+2010 or the soft hyphen
U+00AD) and one line ending (LF or CR LF), with any spaces or tabs on either side of the line ending.
The letters may be of any script, and have accents. It doesn't join at two hyphens, a dash, an empty
line, a divider, a digit or punctuation, so "1914-" and "1918" stay two words. Nor does it join
across a form feed, so a word that's broken at the end of a page of text from a PDF stays in halves.

## What a word is
A word is a run of letters and digits in any script, with any apostrophes inside it, and its case is
ignored. NOTES.md has the details.

The ligatures ﬀ, ﬁ, ﬂ, ﬃ, ﬄ, ﬅ and ﬆ count as their letters, so "ﬁrst" is "first". Words that differ in
ß, æ, œ, ĳ, İ or the letter ʼ (U+02BC) are counted apart: "Maße" isn't "Masse", "œuvre" isn't
"oeuvre", and "donʼt" isn't "don't". Such a word can be called distinctive just for how it's spelled.

## Warnings and exit codes
| Code | What it means |
|-|-|
| 0 | It printed the report, and has no warning. |
| 1 | It printed the report, but warns that some text was skipped, wasn't UTF-8, had zero bytes (as UTF-16 does) or changed during the count. |
| 2 | The command was wrong or a file couldn't be read, so there's no report. |
| 3 | Some of the output was lost. It still gives any warnings. |
| 141 | Its reader stopped early, as `head` does. It still gives any warnings. |

Text that's renamed or moved inside its folder during the count is still counted once, or else you get
a warning or no report. You also get a warning or no report if a file is written or replaced while it's
read, even on standard input. That has three limits:
- A file that's added during the count may be left out.
- Changes are seen by the times that the disk keeps, so one can be missed within a tick of the last,
  which is 2 seconds on FAT.
- Standard input that's partly read, or open for writing too, is only watched where the system has
  /dev/stdin.

## Time and memory
These figures are for one collection, on four cores of a shared virtual machine. Each text of 2 GB has
a million different words.

| The text | Option | Seconds | MB |
|-|-|-|-|
| 2 GB in one file, or in 40,000 | none | 1.5 (4.5 on one core) | 90 |
| 2 GB in one file | `-d 2` | 1.5 | 90 |
| 2 GB in 40,000 files | `-d 2` | 4.5 | 430 |
| 2 GB in one file of 5 million paragraphs | `--divider ''` | 12 | 160 |
| 2 GB in one file of 36 million paragraphs | `--divider ''` | 24 | 160 |
| 2 GB of hyphenated text | `-j` | a fifth more than without it | the same as without it |
| 15 million words that are all different | none | under 2 | 600 |

Memory grows with the number of different spellings, and not with the text. Until the counting ends,
`École` and `école'` are two spellings.

**Document counts take memory besides what the "Tables for" sections show.** Each core has its own
copy of the different spellings that it has met, in two to four slots each, and 24 more bytes for each
word. That's about 85 MB a core for a million words, however many documents there are and however long.
When a collection has been counted, its cores' copies are merged into one. A file that's being divided
has one copy, and a collection that's one undivided file or pipe needs none. Setting `STET_CORES` to
fewer cores saves memory, and takes longer.

The cores share the work, but each of these is counted on just one:
- a pipe, or a file that's being divided;
- a file with no ASCII space, line break or punctuation, apart from apostrophes;
- with `--join-hyphens`, a file in which each of those is a hyphen, or comes just after a hyphen, a
  space, a tab or a line ending.

Cores also wait for each other on a text that's mostly one long word.

## What's proved and what's only tested
Four things that you rely on are proved. Two different words never share a count in the tables, even
if one is the beginning of the other. A collection's counts add up to its total. A word is only called
distinctive if it meets the minimums, and really is a larger share of its own collection than of the
other. Each list has the best of the words that were counted, in order.

**No proof goes all the way from a file to the report,** so it's only tested that the words which were
counted are the words in your text. Noticing a change to a file, and printing the report, are only
tested too. Nothing is proved about how long a count takes.

The rest of this page is for programmers. It describes the stages of a count, each of which is proved
by itself, and says just how far those proofs go.

### How it works
The text is cut into *shares*, which the cores take in turn and read in *chunks*. With `--divider`, the
*divider* takes those lines out of each chunk, and with `--join-hyphens`, the breaks are dropped next.

The *scanner* then cuts a *batch* of the text into *runs*, 64 bytes at a time. Most runs are words
already. Each core counts the commonest in a small *cache* of its own, and queues the rest for four
tables. All cores share those, in 16 *shards* with a lock each. When the counting ends, a run such as
`dogs'` is *respelled* as its word. In the first three tables, a word is kept as its *key*:

| A word of | Is kept as | In a slot of |
|-|-|-|
| 1 to 8 bytes | one integer | 16 bytes |
| 9 to 16 bytes | two integers | 24 bytes |
| 17 to 24 bytes | three integers | 32 bytes |
| 25 bytes or more | bytes in one shared list | 32 bytes |

To count documents, each core also looks up its words in a *census*, which has each word's number of
documents and the last of them. So one core has to read all of a document. The exception is an
undivided file that's over a 64th of its collection. The cores share it, and each word has a bit for it.

### What each stage is proved to do
**Counting**
- The scanner finds each run of a batch once, and its keys hold just those runs. Each ASCII letter
  and digit is in a run, in lower case. So is each `'`, unless it's next to another or to a byte that
  isn't ASCII. Any other ASCII byte ends a run.
- A core sends the shards each run that it found, once and as itself, whatever its cache and queues
  do on the way. A shard's counts and its total gain just what it's sent.
- Two different words never share a key or a count, even if one is the beginning of the other. A
  table has each word once, and finds it with its own count, however it grows, shrinks, is merged or
  has words removed.
- A run that's respelled gives its count to each of its words, and no other count changes.
- A finished collection has the counts that its shards had, and they add up to its total.
- The cores' shares of the text cover each byte of each file once. Unless a read fails, every share is
  dealt to one core, which starts on each part of it once. That it reads all of that part is only tested.

**Documents**
- When a census is given runs, each of their words gains the current document, unless it has that one
  already, and no other word changes. That holds for any spelling, and for the total of documents.
- A new document starts out counted for no word. A file that the cores share keeps its bit.
- When the cores' censuses are merged, a word has the sum of the documents that they read whole, and
  each shared file once if any of them found it there.
- A file that was chosen to be read whole is in one share. At most 63 files get a bit, each its own.
- However long a line is, the divider holds back at most 4 bytes more than LINE from chunk to chunk.

**Joining**
- Every break between two letters is dropped, and nothing else is. The proof covers finding and dropping
  the hyphen, the blanks and the line ending, within one chunk of text. The check for a letter on each
  side is only tested, and so is carrying text over from one chunk to the next.
- A place that's picked to cut a file is never inside a break, or at either end of one.
- However long a break is, at most 7 bytes are held back from chunk to chunk.

**The lists**
- Any word of a collection qualifies for its commonest list. A word qualifies as distinctive if it meets
  the minimum count, and is a larger share of its own collection than of the other, where a missing word
  counts as half a use. Its number of documents, as the report shows it, has to meet any minimum too.
- Each list has only words that qualify, once each and with the counts that the tables have for them.
  It's in order of count, or of "times as often" before rounding, and ties are in alphabetical order.
- A word that qualifies is only left out if the list is full of words that come before it.

**Allocation**
- Counting one more use of a word of up to 24 bytes allocates nothing. That's proved for scanning it,
  for sending it to a shard, and for the loop there that counts known words. It's only tested for the
  rest of a shard's code, for text that goes around the scanner, and for a census that has met the
  spelling before. The buffers that hold text do allocate when they grow.
- A table only inserts a word that it doesn't have.

### What's checked as it runs
The program stops with a panic, and prints no report, unless:
- the shards' totals add up to the number of runs that the cores found;
- each word is in the shard where it will be looked up;
- each new key holds a word of its table's size, and no short word that's added has a zero byte;
- each word that a census respells would stay the same if it were respelled again.

### What's only tested
- What a word is: which apostrophes and characters beyond ASCII end one, which runs need respelling,
  and how case, accents and ligatures are dealt with, in a word and in alphabetical order.
- That no word is split or lost where a text is cut into shares, chunks and batches. The tests compare
  the counts with a plain version's on generated text that's cut at any point.
- That the right words are found in text that goes around the scanner. That's a stretch which fills a
  whole batch or chunk with no space or punctuation, such as a huge word or a long chain like `a''b''c`.
- Which lines are dividers, which files are read whole, and that each core's census is given all of
  its runs and told where each document starts. So is counting a lone file as one document. The tests
  compare each word's documents with a plain version's, on generated files that are cut at any point.
- That a broken word counts as the whole word, from file to report. That takes in a break that crosses
  the end of a chunk, starting and ending each share at the place that was picked, and joining nothing
  across a divider. The tests compare it with a plain version, and with the same text unbroken.
- Reading files, noticing that one changed, has a zero byte or isn't UTF-8, and telling you. All
  that's proved is that a core passes on a failed read, and at least one warning if it meets any.
  test/changes.py changes a file in the middle of a count, for each way to give it and each option.
- That text which moves inside its folder is counted once, or you're told. A test tries each move in a
  small folder, before each of the program's file operations.
- Time. Tests allow a fixed number of steps for each word as censuses are merged and runs are
  respelled, and test/speed.py compares counting documents on one core and on several.
- Refusing one pipe as both collections. test/pipes.py tries each pair of several names for it.
- Printing the report, with its percentages, "times as often", and the tables' entries and bytes.
- Memory. test/memory.py checks that it stays the same when a text without spaces is twice as long,
  and that 48 MB of `whale''sea''` takes what it would with spaces. A test of generated text checks
  that only the words are kept, whatever divides them. test/document_memory.py checks that it stays the
  same with four times as many documents, or with documents four times as long.

test/large.py checks the built program's lists on 300 MB, with one core and with several.
test/documents.py checks every word's documents in the same text as a folder, an archive and a pipe.
test/hyphens.py checks that hyphenated text, once joined, has the report of the same text whole, and that
memory stays the same when a break has four times as many spaces.

The tests of the whole program are in src/main.tests and src/end_to_end/. To check everything, run
`stet prove --thorough` and then `stet test --thorough --scripts`.
