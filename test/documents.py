#!/usr/bin/env python3
# Runs the built program, $PROGRAM, on the same documents as a folder, an archive and a pipe, and
# checks each word's counts against those that the documents were made from.
import random
import unicodedata
from collections import Counter

from tool import rows, run, run_piped, write

rng = random.Random(1)
alphabets = ["abcdefghijklmnopqrstuvwxyz"] * 4 + ["aeéèzç", "абвгдеж"]
sizes = [2, 4, 8, 9, 16, 17, 24, 25]
vocabulary = ["".join(rng.choices(rng.choice(alphabets), k=rng.choice(sizes))) for _ in range(20_000)]
spellings = [str, str, str.upper, "'{}’".format, lambda word: unicodedata.normalize("NFD", word)]


def make_document(size, repeats):
    used = [vocabulary[int(len(vocabulary) ** rng.random()) - 1] for _ in range(size)]
    text = "".join(rng.choice(spellings)(word) + rng.choice("   \n—") for word in used)
    return text.encode() * repeats, Counter({word: repeats * n for word, n in Counter(used).items()})


# The four large ones are cut up among the cores, and the others are read whole.
documents = [make_document(rng.randrange(200), 1) for _ in range(3000)]
documents += [make_document(20_000, repeats) for repeats in [3, 20, 40, 80]]
rng.shuffle(documents)
for number, (text, _) in enumerate(documents):
    write(f"folder/{number}", text)

# This divider has a word, and isn't UTF-8 in the second archive.
for name, divider in [("archive", b"-- end"), ("latin", b"fin \xe9")]:
    write(name, (b"\r\n" + divider + b"\r\n").join(text for text, _ in documents))

# Each word is missing from this, and so is distinctive if it meets the minimums.
write("other", "0 " * 2_000_000)

uses, users = Counter(), Counter()
for _, counts in documents:
    uses.update(counts)
    users.update(counts.keys())

options = ["other", "-n", "99999", "-m", "8", "-d", "6"]
totals = [sum(uses.values()), len(uses), sum(1 for _, counts in documents if counts)]
distinctive = {word: users[word] for word in uses if uses[word] >= 8 and users[word] >= 6}
tables = rows(run("folder", "other", cores=4).report, "Tables for")


def check(result):
    assert rows(result.report, "Words read")[0][:3] == totals
    commonest = {row[3]: (row[0], row[2]) for row in rows(result.report, "Commonest in")}
    assert commonest == {word: (uses[word], users[word]) for word in uses}
    assert {row[5]: row[3] for row in rows(result.report, "Distinctive of")} == distinctive
    assert rows(result.report, "Tables for") == tables


for cores in [1, 4, 7]:
    check(run("folder", *options, cores=cores))

check(run("folder", *options, "--divider", "never used", cores=4))
check(run("archive", *options, "--divider", "-- end", cores=4))
check(run_piped("archive", "-", *options, "--divider", "-- end", cores=4))

damaged = run("latin", *options, b"--divider=fin \xe9", code=1)
assert damaged.errors == "tally: latin: some bytes aren't UTF-8, and were read as spaces\n"
check(damaged)
