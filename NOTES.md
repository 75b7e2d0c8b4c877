# Notes

## Open questions
None.

## Rules that must always hold
1. Each collection's counts add up to the number of words that were read from it.
2. Two different words are never counted as one, even if one is the beginning of the other.
3. A word is never split, lost or counted twice because of where it falls in a file, and the report
   is the same on any number of cores.
4. A word is called distinctive of a collection only if it meets both the minimum count and the
   minimum of documents there, and that collection really does use it more often.
5. A list has the best words, best first, and ties are in alphabetical order.
6. A word's number of documents is exactly how many use it. A document counts once for a word,
   however often and in whatever spellings it uses it, and however large it is.
7. Setting a text with the ligatures U+FB00 to U+FB06 changes nothing in its report. With
   `--join-hyphens`, a word that's broken at a line's end counts as it would if it were written whole.
8. Text that's in a collection for the whole count, under whatever name, is counted exactly once, or
   I'm told. I'm told of any text that couldn't be read, and of any file that changes while it's read,
   however it was given and whatever the options.
9. I'm told of every file that has a zero byte, wherever in it the byte falls.
10. Counting one more use of a short word allocates nothing. When documents are counted, each core may
    store a spelling the first time that it meets it, so that memory grows with the number of cores.
11. Memory grows with the number of different spellings, and not with the length of the text,
    whatever divides its words. Nor does it grow with the number of documents in a file, or with
    their length.
12. Counting documents is never much slower on several cores than on one, and twice as many different
    words take about twice as long.
13. Documents are only counted and shown, and words are only joined, if an option asks for it.
    Otherwise those jobs take no time or memory.

## Other rules
SPEC.md and README.md give the main ones. These are the rest.

### Words
- "don't" and "1984" are words, but `a''b` is two, since a word has one apostrophe at a time.
- A word never runs from one file into the next.
- Two spellings are the same word if they have the same lower case, by Unicode's rule for no
  particular language. So "STRASSE" isn't "straße", and Turkish "İyi" isn't "iyi".
- A curly apostrophe counts as a straight one, and an accent is the same however it was typed. An
  accent after a ligature belongs to its last letter.
- Invisible characters, such as a soft hyphen, are dropped, though for rule 11 one that's inside a word
  is part of its spelling. A zero-width space separates words.
- A script that's written without spaces, such as Chinese, is only divided at punctuation.
- A byte that isn't UTF-8 separates words. So does a zero byte, even if it's there on purpose. No
  encoding is guessed at.

### Breaks and dividers
- A word can have any number of breaks, and the letter before one may have any number of accents or
  vowel signs. A digit of any script, a numeral such as Ⅻ, an apostrophe or an invisible character on
  either side keeps the halves apart.
- Dividers are found before anything is joined, so joining neither makes one nor hides one.
- A divider is compared byte for byte. A line ends with LF, CR LF or its file, so a CR with no LF
  after it is part of the line. Only one byte-order mark, at the very start, isn't part of one.
- A stretch between dividers that has no words isn't a document.
- A divider that has a CR or an LF is a wrong command. If one isn't UTF-8, a file that has it still
  gets the warning for that.

### Collections and warnings
- In a folder, names that begin with a period are left out silently. Links, pipes and devices there
  are left out with a warning.
- One pipe as both collections is refused by whatever names, before either is read. A file, a folder
  or a device can be given twice.
- If standard input is a file that's partly read, only what's left of it is counted.
- A file gets one warning for its zero bytes, which follows any for bytes that aren't UTF-8.
- No warning has quotes around a name like "my book", or is repeated for a file that's in both
  collections under the same name. That goes by the name, so `book` and `./book` each get their own.
- From when a file is listed until it has been read, it counts as changed if its size or its time is
  different, or it's no longer the same file. While it's being read, anything else that the disk
  records counts too, such as renaming it, removing it, putting its time back, linking to it or
  changing its permissions. A file on standard input is judged in the same way.
- A folder counts as changed if any name in it, even a hidden one, is added, removed or renamed while
  its collection is being listed. A file that's added later is left out silently.
- There's no report if a file that was listed is removed or renamed before it's read, or is cut short
  in the middle of a read.

### The report
- A word isn't distinctive for being missing from a collection that's too small to expect half a use
  of it. So nothing is distinctive if either collection is empty.
- Words that are in too few documents are left out before a distinctive list is cut to its length.
  That minimum changes no score and no commonest list, and gives no warning if nothing can meet it.
- Alphabetical order is no one language's. Words are compared without their accents first, and by
  Unicode's numbering, so "école" comes before "zebra", but "øre" comes after it.
- A word's size is its bytes of UTF-8, in lower case and with its ligatures spelled out.
- Bytes per entry is a finished table's slots, full or empty, plus its long words' bytes, over its
  number of different words. It leaves out the memory that's only used while counting. A table is
  measured when its counting ends, so it doesn't show that the first collection's are then shrunk.
