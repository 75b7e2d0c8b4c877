#!/usr/bin/env python3
# Runs the built program, $PROGRAM, on the same documents as a folder, an archive and a pipe, and
# checks each word's counts against those that the documents were made from.
import os
import random
import subprocess
import unicodedata
from collections import Counter

rng = random.Random(1)
alphabets = ["abcdefghijklmnopqrstuvwxyz"] * 4 + ["aeéèzç", "абвгдеж"]
sizes = [2, 4, 8, 9, 16, 17, 24, 25]
vocabulary = ["".join(rng.choices(rng.choice(alphabets), k=rng.choice(sizes))) for _ in range(20_000)]
spellings = [str, str, str.upper, "'{}’".format, lambda word: unicodedata.normalize("NFD", word)]


def make_document(size, repeats):
    used = [vocabulary[int(len(vocabulary) ** rng.random()) - 1] for _ in range(size)]
    text = "".join(rng.choice(spellings)(word) + rng.choice("   \n—") for word in used)
    return text.encode() * repeats, Counter({word: repeats * n for word, n in Counter(used).items()})


def run(*arguments, cores=4, stdin=None):
    command = [os.environ["PROGRAM"], *arguments]
    env = {**os.environ, "STET_CORES": str(cores)}
    return subprocess.check_output(command, stdin=stdin, env=env).decode().split("\n\n")


def rows(section):
    return [line.replace(",", "").split() for line in section.splitlines()[2:]]


# The four large ones are cut up among the cores, and the others are read whole.
documents = [make_document(rng.randrange(200), 1) for _ in range(3000)]
documents += [make_document(20_000, repeats) for repeats in [3, 20, 40, 80]]
rng.shuffle(documents)
os.mkdir("folder")
for number, (text, _) in enumerate(documents):
    with open(f"folder/{number}", "wb") as file:
        file.write(text)

# This divider has a word, and isn't UTF-8 in the second archive.
for name, divider in [("archive", b"-- end"), ("latin", b"fin \xe9")]:
    with open(name, "wb") as file:
        file.write((b"\r\n" + divider + b"\r\n").join(text for text, _ in documents))

# Each word is missing from this, and so is distinctive if it meets the minimums.
with open("other", "w") as file:
    file.write("0 " * 2_000_000)

uses, users = Counter(), Counter()
for _, counts in documents:
    uses.update(counts)
    users.update(counts.keys())

options = ["other", "-n", "99999", "-m", "8", "-d", "6"]
totals = [sum(uses.values()), len(uses), sum(1 for _, counts in documents if counts)]
distinctive = {word: users[word] for word in uses if uses[word] >= 8 and users[word] >= 6}
tables = run("folder", "other")[5]


def check(report):
    assert [int(cell) for cell in rows(report[0])[0][:3]] == totals
    commonest = {row[3]: (int(row[0]), int(row[2])) for row in rows(report[1])}
    assert commonest == {word: (uses[word], users[word]) for word in uses}
    assert {row[5]: int(row[3]) for row in rows(report[3])} == distinctive
    assert rows(report[5]) == rows(tables)


for cores in [1, 4, 7]:
    check(run("folder", *options, cores=cores))

check(run("folder", *options, "--divider", "never used"))
check(run("archive", *options, "--divider", "-- end"))
with subprocess.Popen(["cat", "archive"], stdout=subprocess.PIPE) as cat:
    check(run("-", *options, "--divider", "-- end", stdin=cat.stdout))

ran = subprocess.run([os.environ["PROGRAM"], "latin", *options, b"--divider=fin \xe9"], capture_output=True)
assert (ran.returncode, ran.stderr) == (1, b"tally: latin: some bytes aren't UTF-8, and were read as spaces\n")
check(ran.stdout.decode().split("\n\n"))
