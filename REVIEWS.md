# Reviews

## 2027-01-07, of 33ef2a9
Two bugs. Times are on four cores, and `land` is a file that says "the farm".

### 1. Counting documents in a folder can take a minute where half a second would do

    mkdir f; seq 1 1000000 > f/archive; echo 'A note.' > f/note
    tally f land --divider ---

**It should** take about half a second, as it does with `STET_CORES=1`, or with `f/archive` in place of
`f`. That's 7 MB of text, and README.md gives 12 seconds for 2 GB with as many different words.

**It took** 64 to 69 seconds, four times out of four. The report was the same as on one core. Half as
many words took 15 seconds, and two million were stopped at 40. About one run in four is quick, so try
it several times.

It doesn't need numbers. A 160 MB archive of 30,000 made-up articles, with 945,000 different words,
took 17 to 20 seconds beside that note, against 1.4 on one core. `-d 2` can be slow too:
`seq -f 'Я%.0f' 1 4000000`, split into 200 files, took 12 to 20 seconds, against 8 on one core.

### 2. A file on standard input can change with no warning, once a line of it has been read

    yes 'whale sea' | head -c 400000000 > c
    (sleep 0.1; : > c) &
    { read -r title; tally - land; } < c

**It should** warn and exit with 1, or give no report and exit with 2, as `tally - land < c` does. Rule 7
in NOTES.md says that I'm told if text changed while it was read.

**It printed** a report of about 14 million of the 80 million words, with no warning, and exited with 0.
It's just as silent if the file is overwritten in place, when the report mixes the old text with the
new, and if standard input is opened with `<> c`.

### For the owner to decide
These look deliberate, but could mislead a user. None gives a warning.
- `-j` leaves "exam" and "ple" apart if a form feed follows the line ending, as at the end of a page of
  text from a PDF. So it does if the hyphen has a soft hyphen before it, or a no-break space after it.
- A divider has to match exactly. So `--- ` isn't `---`, and with `--divider ''`, a line that has one
  space doesn't end a paragraph. Documents are then merged, and words can miss `--min-documents`.
- A file that's replaced by a rename once it's open is counted as it was. NOTES.md can be read as
  promising a warning there. A file that's added to a folder during the count is left out.

### What I tried, and found right
- 7,500 generated pairs of collections against an independent model, comparing the counts, documents,
  lists, tables' entries, warnings and exit code. They mixed breaks, dividers, accents, apostrophes,
  invisible characters and bad bytes, on 1 to 7 cores, in folders and in pipes fed as little as a byte
  at a time.
- Each character of Unicode 14 in ten settings, composed and decomposed, with and without `-j`. The only
  differences were for a sigma beside U+0295 or U+1171E, which I put down to Unicode's version.
- Links, a folder inside the other, odd and very long names, 100,000 damaged files, the program piped
  into itself, a full disk, extreme options, and a named file that's cut short, added to or overwritten.
- 10 million different words, one word of 200 MB, a million accents on one letter, and 100 MB each of
  random bytes, apostrophes and soft hyphens.

I didn't try a file that's unreadable for lack of permission.
