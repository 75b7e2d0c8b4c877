#!/usr/bin/env python3
# Checks that the memory of the built program, $PROGRAM, doesn't grow with the number of documents in
# a file, or with their length.
from tool import rows, run, write

LINE = b"The whale's sea, the Whale's ship and the lighthouse. "


# Returns the most memory that the program took, in KB.
def peak_memory(arguments, documents):
    result = run(*arguments, "empty", cores=2)
    totals = rows(result.report, "Words read")[0]
    assert totals[1:3] == [6, documents], totals
    return result.peak_kb


# Returns the memory for many short documents, for one that's a single line, and for two long ones.
def memory_for(thousands):
    for name, ending in [("paragraphs", b"\n\n"), ("folder/line", b""), ("folder/lines", b"\n")]:
        write(name, [(LINE + ending) * 1000] * thousands)

    return [
        peak_memory(["--divider=", "paragraphs"], 1000 * thousands),
        peak_memory(["--divider=", "folder/line"], 1),
        peak_memory(["-d", "2", "folder"], 2),
    ]


write("empty", "")

# Each file has about 38 MB and then 160 MB, so all get huge pages.
for small, large in zip(memory_for(700), memory_for(3000)):
    assert large < small + 10_000, f"memory grew from {small} KB to {large} KB"
