#!/usr/bin/env python3
# Checks that the memory of the built program, $PROGRAM, doesn't grow with a text whose words are
# only divided by characters that aren't ASCII.
import os
import random
import subprocess

rng = random.Random(1)
vocabulary = [(chr(0x4E00 + number) * 2).encode() for number in range(1000)]
gaps = [gap.encode() for gap in "，。、\u00a0\u200b፡🙂"]


# Returns the most memory that the program took, in KB.
def peak_memory(lines, line_end):
    with open("text", "wb") as file:
        for _ in range(lines):
            file.write(rng.choice(gaps).join(rng.choices(vocabulary, k=10)) + line_end)

    command = [os.environ["PROGRAM"], "text", "empty"]
    program = subprocess.Popen(command, stdout=subprocess.PIPE, env={**os.environ, "STET_CORES": "2"})
    totals = program.stdout.read().decode().splitlines()[2]
    _, status, usage = os.wait4(program.pid, 0)
    assert status == 0 and totals.split() == [f"{10 * lines:,}", "1,000", "text"], totals
    return usage.ru_maxrss


open("empty", "w").close()
for line_end in ["\n", "。"]:
    # The texts have about 36 MB and 72 MB, so both get huge pages.
    small, large = (peak_memory(lines, line_end.encode()) for lines in [400_000, 800_000])
    assert large < small + 10_000, f"memory grew from {small} KB to {large} KB"
