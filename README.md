# tally

Compares the vocabulary of two collections of text. For each, it prints the commonest words, the
words that set it apart from the other, and the bytes that each entry of its tables takes.

    stet build -o tmp/tally
    echo 'The whale! The whale, the sea and the ship.' > tmp/sea
    echo 'The farm and the field, and the farm.' > tmp/land
    tmp/tally tmp/sea tmp/land --top 3 --min-count 2

Part of what that prints:

    Distinctive of tmp/sea (minimum count 2)
    here  there  times as often  word
       2      0            3.56  whale
       4      3            1.19  the

A collection is a UTF-8 file, a folder of them, or `-` for standard input. `--top` is the length of
each list (20), and `--min-count` is how often a collection has to use a word for it to be called
distinctive (5). "Times as often" allows for the collections' sizes, and counts a word that's
missing from the other as half a use there. NOTES.md says what a word is.

It exits with 1 if it printed the report but warns that some text was skipped or wasn't UTF-8, with
2 if the command was wrong or a file couldn't be read, and with 3 if output was lost.

## How it works
| A word of | Is kept as | In a slot of |
|-|-|-|
| 1 to 8 bytes | one integer | 16 bytes |
| 9 to 16 bytes | two integers | 24 bytes |
| 17 to 24 bytes | three integers | 32 bytes |
| 25 bytes or more | bytes in one shared list | 32 bytes |

Each core scans its share of the text 64 bytes at a time, and counts the commonest words in a small
cache of its own. It queues the rest for the four tables, which all cores share, in 16 shards with a
lock each. Memory grows with the number of different spellings, and not with the text. Until the
counting ends, `École` and `école'` are two spellings, and words with only apostrophes between them,
as in `a''b`, are one.

On four cores of a shared virtual machine, a 2 GB file and 2 GB of articles, with a million different
words each, take 2 to 3 seconds and about 110 MB. 15 million words that are all different take under
2 seconds and 600 MB. A pipe is counted on one core, and cores wait for each other on a text that's
mostly one long word.

## What's proved
- The counts in each shard's tables add up to the number of words that were put in them, however the
  tables grow or have words removed. Finding the words in the text, passing them through the caches
  and queues, and putting the shards together are only tested.
- Two different words never get the same key from `keys.pack`, even if one is the beginning of the
  other, given that no word has a zero byte. Most keys are cut by the scanner's vector code instead,
  and it's only tested that those are the same. So is that each word is then stored once, in the
  right table and with the right count.
- The count beside a distinctive word meets the minimum. The rule that picks these words only accepts
  one that's a larger share of its own collection than of the other. Looking up the counts for that
  rule is only tested.
- Each list is in order of its exact scores, and ties are in alphabetical order. Removing accents
  for that order is only tested, and so is that no better word was left out.
- The loops that scan the text, count words in the cache, queue its misses and count the short words
  that are already in a table never allocate. That the code between those loops only allocates when
  a table or a buffer grows isn't proved.

Reading files and printing the report are only tested. The tests compare the counts with a plain
version's on generated text that's cut at any point, and test/large.py checks the built program's
lists on 300 MB, with one core and with several.
