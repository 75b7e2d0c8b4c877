#!/usr/bin/env python3
# Checks that the memory of the built program, $PROGRAM, doesn't grow with a text whose words are
# only divided by characters that aren't ASCII, or by apostrophes.
import random

from tool import rows, run, run_piped, write

rng = random.Random(1)
vocabulary = [(chr(0x4E00 + number) * 2).encode() for number in range(1000)]
gaps = [gap.encode() for gap in "，。、\u00a0\u200b፡🙂"]


# Returns the most memory that the program took, in KB, if it counted the right words.
def peak_memory(result, words, different):
    totals = rows(result.report, "Words read")[0]
    assert totals[:2] == [words, different], totals
    return result.peak_kb


def memory_for_lines(lines, line_end):
    write("text", (rng.choice(gaps).join(rng.choices(vocabulary, k=10)) + line_end for _ in range(lines)))
    return peak_memory(run("text", "empty", cores=2), 10 * lines, 1000)


# Returns the memory for one long chain of words, from a file and from a pipe.
def memory_for_chain(divider):
    write("text", [f"whale{divider}sea{divider}".encode() * 1000] * 4000)
    results = [run("text", "empty", cores=2), run_piped("text", "-", "empty", cores=2)]
    return [peak_memory(result, 8_000_000, 2) for result in results]


write("empty", "")
for line_end in ["\n", "。"]:
    # The texts have about 36 MB and 72 MB, so both get huge pages.
    small, large = (memory_for_lines(lines, line_end.encode()) for lines in [400_000, 800_000])
    assert large < small + 10_000, f"memory grew from {small} KB to {large} KB"

with_spaces = memory_for_chain("  ")
for divider in ["''", "’’"]:
    for spaced, chained in zip(with_spaces, memory_for_chain(divider)):
        assert chained < spaced + 10_000, f"{divider} took {chained} KB, and spaces {spaced} KB"
