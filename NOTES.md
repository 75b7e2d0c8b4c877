# Notes

## Open questions
None.

## Rules that must always hold
1. Each collection's counts add up to the number of words that were read from it.
2. Two different words are never counted as one, even if one is the beginning of the other.
3. A word is never split, lost or counted twice because of where it falls in a file.
4. A word is called distinctive of a collection only if it meets both the minimum count and the
   minimum of documents there, and that collection really does use it more often.
5. A list has the best words, best first, and ties are in alphabetical order.
6. Counting one more use of a short word allocates nothing. When documents are counted, each core may
   store a spelling the first time that it meets it, so that memory grows with the number of cores.
7. If some text couldn't be read, or changed while it was read, I'm told.
8. Memory grows with the number of different spellings, and not with the length of the text,
   whatever divides its words. Nor does it grow with the number of documents in a file, or with
   their length.
9. Setting a text with the ligatures U+FB00 to U+FB06 changes nothing in its report.
10. I'm told of every file that has a zero byte, wherever in it the byte falls.
11. A word's number of documents is exactly how many use it. A document counts once for a word,
    however often and in whatever spellings it uses it, however large it is, and on any number of
    cores.
12. Without `--divider` or `--min-documents`, no documents are counted, so they take no time or
    memory, and the report doesn't mention them.
13. With `--join-hyphens`, a word that's broken at a line's end counts as the same word as when it's
    written whole.
14. Without `--join-hyphens`, nothing is joined, and joining takes no time or memory.
15. Counting documents is never much slower on several cores than on one, and twice as many different
    words take about twice as long.
16. Text that's in a collection for the whole count, under whatever name, is counted exactly once, or
    I'm told.
17. If a file changes while it's read, I'm told, however it was given and whatever the options.

## Other rules
- A word is a run of letters and digits in any script, with any apostrophes inside it. So "don't" and
  "1984" are words, and "well-known" is two. So is `a''b`.
- Two spellings are the same word if they have the same lower case, by Unicode's rule for no
  particular language. So "STRASSE" isn't "straße", and Turkish "İyi" isn't "iyi".
- An accent after a ligature belongs to its last letter.
- A curly apostrophe counts as a straight one, and an accent is the same however it was typed.
- Invisible characters, such as a soft hyphen, are dropped, though for rule 8 one that's inside a word
  is part of its spelling. A zero-width space separates words.
- A script that's written without spaces, such as Chinese, is only divided at punctuation.
- A byte that isn't UTF-8 separates words, and its file gets a warning.
- A zero byte separates words too, even if it's there on purpose. No encoding is guessed at. Its file
  gets one warning, which follows any for bytes that aren't UTF-8.
- No warning has quotes around a name like "my book", or is repeated for a file that's in both
  collections under the same name. That goes by the name, so `book` and `./book` each get their own.
- A file that changes between being listed and being read to its end gets a warning. That's judged by
  its size, its time and whether it's still the same file. If it's removed first, or cut short in the
  middle of a read, there's no report.
- While a file is being read, renaming or removing it counts as a change too. So does anything else
  that the disk records, such as putting its time back, linking to it or changing its permissions.
- Standard input is judged in the same way if it's a file, even one that's partly read or open for
  writing too. Only what's left of it is counted.
- A folder gets a warning if any name in it, even a hidden one, is added, removed or renamed while its
  collection is being listed. A file that's added later is left out silently, and one that's renamed
  later, before it's read, leaves no report.
- One pipe as both collections is refused, by whatever names, before either is read. A file, a folder
  or a device can be given twice.
- A word never runs from one file into the next.
- A break, which `--join-hyphens` drops, is exactly this between two letters: one hyphen ("-", U+2010
  or U+00AD), any spaces or tabs, one LF or CR LF, and any spaces or tabs. There can be any number.
- The letter before a break may have any number of accents or vowel signs. A digit of any script, a
  numeral such as Ⅻ, an apostrophe or an invisible character on either side keeps the halves apart.
- Dividers are found before anything is joined, and no word is joined to a divider or across one.
- A file, a pipe or standard input is a document, unless it has no words. A divider cuts it into
  several, and a stretch with no words isn't one either.
- A divider matches a whole line, byte for byte. A line ends with LF, CR LF or its file, so a CR with
  no LF after it is part of the line. Only one byte-order mark, at the very start, isn't part of one.
- A divider's own words aren't counted. If it isn't UTF-8, a file that has it still gets that warning.
- A divider may be empty or begin with a dash, but one that has a CR or an LF is a wrong command.
- Words that are in too few documents are left out before a distinctive list is cut to its length.
  That minimum changes no score and no commonest list, and gives no warning if nothing can meet it.
- In a folder, names that begin with a period are left out silently. Links, pipes and devices there
  are left out with a warning.
- A word's score for being lopsided is how many times as often one collection uses it as the other
  does, for their sizes. A word that the other never uses is scored as half a use there.
- The count that has to meet the minimum is the word's count in the collection that it's called
  distinctive of, and not the two counts together.
- A word isn't distinctive for being missing from a collection that's too small to expect half a use
  of it. So nothing is distinctive if either collection is empty.
- Alphabetical order is no one language's. Words are compared without their accents first, and by
  Unicode's numbering, so "école" comes before "zebra", but "øre" comes after it.
- A word's size is its bytes of UTF-8, in lower case and with its ligatures spelled out.
- Bytes per entry is a finished table's slots, full or empty, plus its long words' bytes, over its
  number of different words. It leaves out the memory that's only used while counting. A table is
  measured when its counting ends, so it doesn't show that the first collection's are then shrunk.
- The report is the same on any number of cores.
