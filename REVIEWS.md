# Reviews

## 2027-01-07, of 33ef2a9
Two bugs. Times are on four cores, and `land` is a file that says "the farm".

### 1. Counting documents in a folder can take a minute where half a second would do

    mkdir f; seq 1 1000000 > f/archive; echo 'A note.' > f/note
    tally f land --divider ---

**It should** take about half a second, as it does with `STET_CORES=1`, or with `f/archive` in place of
`f`. That's 7 MB of text, and README.md gives 12 seconds for 2 GB with as many different words.

**It took** 64 to 69 seconds, four times out of four. The report was the same as on one core. Half as
many words took 15 seconds, and two million were stopped at 40. About one run in four is quick, so try
it several times.

It doesn't need numbers. A 160 MB archive of 30,000 made-up articles, with 945,000 different words,
took 17 to 20 seconds beside that note, against 1.4 on one core. `-d 2` can be slow too:
`seq -f 'Я%.0f' 1 4000000`, split into 200 files, took 12 to 20 seconds, against 8 on one core.

### 2. A file on standard input can change with no warning, once a line of it has been read

    yes 'whale sea' | head -c 400000000 > c
    (sleep 0.1; : > c) &
    { read -r title; tally - land; } < c

**It should** warn and exit with 1, or give no report and exit with 2, as `tally - land < c` does. Rule 7
in NOTES.md says that I'm told if text changed while it was read.

**It printed** a report of about 14 million of the 80 million words, with no warning, and exited with 0.
It's just as silent if the file is overwritten in place, when the report mixes the old text with the
new, and if standard input is opened with `<> c`.

### For the owner to decide
These look deliberate, but could mislead a user. None gives a warning.
- `-j` leaves "exam" and "ple" apart if a form feed follows the line ending, as at the end of a page of
  text from a PDF. So it does if the hyphen has a soft hyphen before it, or a no-break space after it.
- A divider has to match exactly. So `--- ` isn't `---`, and with `--divider ''`, a line that has one
  space doesn't end a paragraph. Documents are then merged, and words can miss `--min-documents`.
- A file that's replaced by a rename once it's open is counted as it was. NOTES.md can be read as
  promising a warning there. A file that's added to a folder during the count is left out.

### What I tried, and found right
- 7,500 generated pairs of collections against an independent model, comparing the counts, documents,
  lists, tables' entries, warnings and exit code. They mixed breaks, dividers, accents, apostrophes,
  invisible characters and bad bytes, on 1 to 7 cores, in folders and in pipes fed as little as a byte
  at a time.
- Each character of Unicode 14 in ten settings, composed and decomposed, with and without `-j`. The only
  differences were for a sigma beside U+0295 or U+1171E, which I put down to Unicode's version.
- Links, a folder inside the other, odd and very long names, 100,000 damaged files, the program piped
  into itself, a full disk, extreme options, and a named file that's cut short, added to or overwritten.
- 10 million different words, one word of 200 MB, a million accents on one letter, and 100 MB each of
  random bytes, apostrophes and soft hyphens.

I didn't try a file that's unreadable for lack of permission.

## 2027-01-07, of af3670c
The program is the same as above, so those two bugs still stand. I looked elsewhere, and found one more.

### 3. Text that's renamed while its folder is being listed is left out, with no warning

    mkdir -p c/a c/b c/c
    for d in a b c; do yes $d | head -50000 | split -l 1 -a 4 - c/$d/; done
    (sleep 0.03; mv c/a c/new) & tally c land

**It should** count all 150,000 words, since every file is inside `c` the whole time. Or else it should
warn and exit with 1, or give no report and exit with 2, as it does if the rename comes a little later.
Rule 7 in NOTES.md says that I'm told if some text couldn't be read.

**It printed** a report of 100,000 words, without "a", gave no warning, and exited with 0, five times
out of five. It does the same when `c` is the second collection. The subfolder has to be one that the
listing hasn't reached, and that order depends on the disk. So if it exits with 2, rename `b` or `c`.

Single files go missing too. When 200 of a folder's 100,000 files were given a new suffix just after the
start, 68 to 104 of them were left out, with exit 0, six times out of six. Here the listing takes a
fraction of a second, so a user would need bad luck, a slow disk, or a sync tool at work in the folder.

### For the owner to decide
These follow NOTES.md, but could mislead a user. None gives a warning.
- A divider that matches no line leaves the archive as one document. That happens if its lines end with
  just a CR. And if it was made by `cat` from files that each begin with a byte-order mark and the
  divider, only the first divider is found.
- "don‘t", "don´t" and the same with a backtick are each "don" and "t". Catalan "col·lecció" and Hebrew
  "צה״ל" are two words each, and so are "H₂O" and "1,000". Full-width "ＡＢ" isn't "ab", and "µm" with
  the micro sign isn't "μm" with the Greek letter.
- Alphabetical order sets aside only the accents U+0300 to U+036F. So Russian "йа" comes before "иб",
  while Hebrew and Arabic vowel marks are ordered as if they were letters.

### What I tried, and found right
- 82 MB of real translations, in 3,668 files and many scripts, against a new independent model. So too
  1,389 generated folders, with files of several MB that cross shares, on 1 to 16 cores, and some not in
  the disk's cache. I compared each word's count, documents and place in the commonest list, and the
  number of warnings about UTF-8, with and without `-j`, `-d` and `--divider`.
- Errors injected by strace as it lists, opens, reads and writes, including "permission denied". Each
  gave the right report or an exit of 2 or 3, apart from "no such file" during the listing, which is bug 3.
- Pipes whose writer or reader stalls for 135 seconds, a socket, a terminal, a pipe that doesn't block,
  closed streams, signals, and a pause of 35 seconds in the middle of a count.
- 4.5 billion uses of one word, a sparse file of 5 GB, 300,000 files with a limit of 64 open, folders
  1,500 deep, lists of 2 million words, and 19 odd dividers, such as `--`, `--help` and a form feed.
- For time, 36 patterns of 2 million words each, without document counts, and 12 repeated separators and
  breaks, with them and without. None was slow.
- For panics only, every code point beyond ASCII, and all pairs within most alphabets' blocks.
