#!/usr/bin/env python3
# Runs the built program, $PROGRAM, on 300 MB of text, and compares its report with one that's worked
# out here, from the words that the text was made of.
import random
import unicodedata
from collections import Counter
from fractions import Fraction

from tool import rows, run, write

TOP, MIN_COUNT = 300, 40
rng = random.Random(1)


def make_vocabulary():
    words = set()
    while len(words) < 100_000:
        letters = rng.choice(["abcdefghijklmnopqrstuvwxyz"] * 8 + ["aeéèzç", "абвгдеж"])
        word = "".join(rng.choices(letters, k=rng.choice([2, 3, 4, 5, 6, 7, 8, 9, 16, 17, 24, 25, 40])))
        words.update([word, word[:-1], word + "'s"])
    return rng.sample(sorted(words), len(words))


def make_text(vocabulary, size):
    weights = [rng.uniform(0.2, 5) / (rank + 1) for rank in range(len(vocabulary))]
    used = rng.choices(vocabulary, weights, k=size)
    spellings = [str, str, str, str.upper, lambda word: unicodedata.normalize("NFD", word)]
    gaps = [" "] * 6 + ["\n", ", ", "—", "” “", "' '"]
    text = "".join(rng.choice(spellings)(word) + rng.choice(gaps) for word in used)
    return text.encode(), Counter(used)


def alphabetical(word):
    return [c for c in unicodedata.normalize("NFD", word) if not unicodedata.combining(c)], word


def commonest(counts):
    best = sorted(counts, key=lambda word: (-counts[word], alphabetical(word)))
    return [[counts[word], word] for word in best[:TOP]]


def distinctive(here, there):
    sizes = Fraction(sum(there.values()), sum(here.values()))
    ratios = {
        word: count * sizes / (there[word] or Fraction(1, 2))
        for word, count in here.items()
        if count >= MIN_COUNT
    }
    best = sorted(ratios, key=lambda word: (-ratios[word], alphabetical(word)))
    return [[here[word], there[word], word] for word in best[:TOP] if ratios[word] > 1]


def entries(counts):
    tables = Counter(min((len(word.encode()) - 1) // 8, 3) for word in counts)
    return [[tables[i], name] for i, name in enumerate(["1-8", "9-16", "17-24", "25+"])] + [[len(counts), "all"]]


# Returns each row's first few counts, and its last cell.
def outline(report, title, counts):
    return [row[:counts] + row[-1:] for row in rows(report, title)]


vocabulary = make_vocabulary()
text, once = make_text(vocabulary, 400_000)
first = Counter({word: 30 * count for word, count in once.items()})
write("file", [text] * 30)

text, once = make_text(vocabulary, 100_000)
second = Counter({word: 40 * count for word, count in once.items()})
for number in range(40):
    write(f"folder/{number}", text)

arguments = ["-n", str(TOP), "-m", str(MIN_COUNT), "file", "folder"]
report = run(*arguments, cores=4).report
assert outline(report, "Words read", 2) == [
    [sum(first.values()), len(first), "file"],
    [sum(second.values()), len(second), "folder"],
]
for name, here, there in [("file", first, second), ("folder", second, first)]:
    assert outline(report, f"Commonest in {name}", 1) == commonest(here), name
    assert outline(report, f"Distinctive of {name}", 2) == distinctive(here, there), name
    assert outline(report, f"Tables for {name}", 1) == entries(here), name

for cores in [1, 7]:
    assert run(*arguments, cores=cores).report == report, f"the report differs on {cores} cores"
