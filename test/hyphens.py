#!/usr/bin/env python3
# Checks that the built program, $PROGRAM, with --join-hyphens, gives hyphenated text the report that
# it gives the same text whole, and that its memory doesn't grow with a break's blanks.
import random
import unicodedata

from tool import run, run_piped, write

rng = random.Random(1)
alphabets = ["abcdefghijklmnopqrstuvwxyzAB"] * 4 + ["aeéèíÉﬁ", "абвгдеАЭ", "語学生𐐀"]
sizes = [2, 4, 8, 9, 16, 17, 25]
vocabulary = [rng.choices(rng.choice(alphabets), k=rng.choice(sizes)) for _ in range(20_000)]
gaps = [" "] * 9 + ["\n", ", ", "-", "--\n", " -\n", "-\n1-\n", "-\n\n"]


def some_break():
    blanks = ["", "", " ", "\t    "]
    return "".join(map(rng.choice, ["-\u2010\u00ad", blanks, ["\n", "\r\n"], blanks]))


# This makes each list long enough for every word.
ALL = ["-n", "99999"]

# The texts have about 40 MB and 160 MB of blanks, so both get huge pages.
peaks = []
for thousands in [20_000, 80_000]:
    blanks = [b" \t" * 500] * thousands
    write("blanks", ["exam-", *blanks, "\n", *blanks, "ple"])
    result = run("blanks", "/dev/null", "-j", *ALL, cores=4)
    assert "1  100.00%  example\n" in result.report, result.report
    peaks.append(result.peak_kb)

assert peaks[1] < peaks[0] + 10_000, f"memory grew from {peaks[0]} KB to {peaks[1]} KB"

whole, broken = [], []
for _ in range(100_000):
    form = rng.choice(["NFC", "NFD"])
    first, *rest = (unicodedata.normalize(form, letter) for letter in rng.choice(vocabulary))
    gap = rng.choice(gaps)
    whole.append(first + "".join(rest) + gap)
    broken.append(first + "".join(some_break() * (rng.random() < 0.1) + c for c in rest) + gap)

# Both have the same names inside them, so their reports should be identical.
for folder, words in [("whole", whole), ("broken", broken)]:
    write(f"{folder}/file", ["".join(words).encode()] * 50)
    for number in range(100):
        write(f"{folder}/folder/{number}", ["".join(words[500 * number:][:500])] * (1 if number else 500))

for options in [[], ["-d", "2"], ["--divider="]]:
    arguments = ["file", "folder", *ALL, *options]
    expected = run(*arguments, folder="whole", cores=4).report
    for cores in [4] if options else [1, 4, 7]:
        assert run(*arguments, "-j", folder="broken", cores=cores).report == expected, (options, cores)

piped = run_piped("broken/file", "folder", "-", "-j", *ALL, folder="broken", cores=4)
with open("whole/file") as file:
    assert piped.report == run("folder", "-", *ALL, folder="whole", cores=4, stdin=file).report
