#!/usr/bin/env python3
# Checks that the memory of the built program, $PROGRAM, doesn't grow with a text whose words are
# only divided by characters that aren't ASCII, or by apostrophes.
import os
import random
import subprocess

rng = random.Random(1)
vocabulary = [(chr(0x4E00 + number) * 2).encode() for number in range(1000)]
gaps = [gap.encode() for gap in "，。、\u00a0\u200b፡🙂"]


# Returns the most memory that the program took, in KB.
def peak_memory(operand, words, different, stdin=None):
    command = [os.environ["PROGRAM"], operand, "empty"]
    env = {**os.environ, "STET_CORES": "2"}
    program = subprocess.Popen(command, stdin=stdin, stdout=subprocess.PIPE, env=env)
    totals = program.stdout.read().decode().splitlines()[2]
    _, status, usage = os.wait4(program.pid, 0)
    assert status == 0 and totals.split()[:2] == [f"{words:,}", f"{different:,}"], totals
    return usage.ru_maxrss


def memory_for_lines(lines, line_end):
    with open("text", "wb") as file:
        for _ in range(lines):
            file.write(rng.choice(gaps).join(rng.choices(vocabulary, k=10)) + line_end)

    return peak_memory("text", 10 * lines, 1000)


# Returns the memory for one long chain of words, from a file and from a pipe.
def memory_for_chain(divider):
    with open("text", "wb") as file:
        for _ in range(4000):
            file.write(f"whale{divider}sea{divider}".encode() * 1000)

    with subprocess.Popen(["cat", "text"], stdout=subprocess.PIPE) as cat:
        return [peak_memory("text", 8_000_000, 2), peak_memory("-", 8_000_000, 2, cat.stdout)]


open("empty", "w").close()
for line_end in ["\n", "。"]:
    # The texts have about 36 MB and 72 MB, so both get huge pages.
    small, large = (memory_for_lines(lines, line_end.encode()) for lines in [400_000, 800_000])
    assert large < small + 10_000, f"memory grew from {small} KB to {large} KB"

with_spaces = memory_for_chain("  ")
for divider in ["''", "’’"]:
    for spaced, chained in zip(with_spaces, memory_for_chain(divider)):
        assert chained < spaced + 10_000, f"{divider} took {chained} KB, and spaces {spaced} KB"
