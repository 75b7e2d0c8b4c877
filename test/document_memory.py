#!/usr/bin/env python3
# Checks that the memory of the built program, $PROGRAM, doesn't grow with the number of documents in
# a file, or with their length.
import os
import subprocess

LINE = b"The whale's sea, the Whale's ship and the lighthouse. "


# Returns the most memory that the program took, in KB.
def peak_memory(arguments, documents):
    command = [os.environ["PROGRAM"], *arguments, "empty"]
    program = subprocess.Popen(command, stdout=subprocess.PIPE, env={**os.environ, "STET_CORES": "2"})
    totals = program.stdout.read().decode().splitlines()[2]
    _, status, usage = os.wait4(program.pid, 0)
    assert status == 0 and totals.split()[1:3] == ["6", f"{documents:,}"], totals
    return usage.ru_maxrss


def write(name, text, thousands):
    with open(name, "wb") as file:
        for _ in range(thousands):
            file.write(text * 1000)


# Returns the memory for many short documents, for one that's a single line, and for two long ones.
def memory_for(thousands):
    write("paragraphs", LINE + b"\n\n", thousands)
    write("folder/line", LINE, thousands)
    write("folder/lines", LINE + b"\n", thousands)
    return [
        peak_memory(["--divider=", "paragraphs"], 1000 * thousands),
        peak_memory(["--divider=", "folder/line"], 1),
        peak_memory(["-d", "2", "folder"], 2),
    ]


open("empty", "w").close()
os.mkdir("folder")

# Each file has about 38 MB and then 160 MB, so all get huge pages.
for small, large in zip(memory_for(700), memory_for(3000)):
    assert large < small + 10_000, f"memory grew from {small} KB to {large} KB"
