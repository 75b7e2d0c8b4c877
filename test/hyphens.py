#!/usr/bin/env python3
# Checks that the built program, $PROGRAM, with --join-hyphens, gives hyphenated text the report that
# it gives the same text whole, and that its memory doesn't grow with a break's blanks.
import os
import random
import subprocess
import unicodedata

rng = random.Random(1)
alphabets = ["abcdefghijklmnopqrstuvwxyzAB"] * 4 + ["aeéèíÉﬁ", "абвгдеАЭ", "語学生𐐀"]
sizes = [2, 4, 8, 9, 16, 17, 25]
vocabulary = [rng.choices(rng.choice(alphabets), k=rng.choice(sizes)) for _ in range(20_000)]
gaps = [" "] * 9 + ["\n", ", ", "-", "--\n", " -\n", "-\n1-\n", "-\n\n"]


def some_break():
    blanks = ["", "", " ", "\t    "]
    return "".join(map(rng.choice, ["-\u2010\u00ad", blanks, ["\n", "\r\n"], blanks]))


# Returns the report, and the most memory that the program took, in KB.
def run(folder, *arguments, cores=4, stdin=None):
    command = [os.environ["PROGRAM"], "-n", "99999", *arguments]
    env = {**os.environ, "STET_CORES": str(cores)}
    program = subprocess.Popen(command, cwd=folder, stdin=stdin, stdout=subprocess.PIPE, env=env)
    report = program.stdout.read()
    _, status, usage = os.wait4(program.pid, 0)
    assert status == 0, command
    return report, usage.ru_maxrss


def write(name, *repeated):
    os.makedirs(os.path.dirname(name), exist_ok=True)
    with open(name, "wb") as file:
        for text, times in repeated:
            file.writelines([text.encode()] * times)


# The texts have about 40 MB and 160 MB of blanks, so both get huge pages.
peaks = []
for thousands in [20_000, 80_000]:
    blanks = (" \t" * 500, thousands)
    write("blanks/text", ("exam-", 1), blanks, ("\n", 1), blanks, ("ple", 1))
    report, peak = run("blanks", "text", "/dev/null", "-j")
    assert b"1  100.00%  example\n" in report, report
    peaks.append(peak)

assert peaks[1] < peaks[0] + 10_000, f"memory grew from {peaks[0]} KB to {peaks[1]} KB"

whole, broken = [], []
for _ in range(100_000):
    form = rng.choice(["NFC", "NFD"])
    first, *rest = (unicodedata.normalize(form, letter) for letter in rng.choice(vocabulary))
    gap = rng.choice(gaps)
    whole.append(first + "".join(rest) + gap)
    broken.append(first + "".join(some_break() * (rng.random() < 0.1) + c for c in rest) + gap)

for folder, words in [("whole", whole), ("broken", broken)]:
    write(f"{folder}/file", ("".join(words), 50))
    for number in range(100):
        write(f"{folder}/folder/{number}", ("".join(words[500 * number:][:500]), 1 if number else 500))

for options in [[], ["-d", "2"], ["--divider="]]:
    expected = run("whole", "file", "folder", *options)[0]
    for cores in [4] if options else [1, 4, 7]:
        assert run("broken", "file", "folder", "-j", *options, cores=cores)[0] == expected, (options, cores)

with subprocess.Popen(["cat", "broken/file"], stdout=subprocess.PIPE) as cat, open("whole/file") as file:
    piped = run("broken", "folder", "-", "-j", stdin=cat.stdout)[0]
    assert piped == run("whole", "folder", "-", stdin=file)[0]
