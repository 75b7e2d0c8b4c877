#!/usr/bin/env python3
# Checks that the built program, $PROGRAM, gives every warning, whatever becomes of its report.
import os

from tool import run_in_shell, write

# With all of these words, a report is too long for a pipe to hold.
words = " ".join(f"w{number}" for number in range(50_000)).encode()
expected = ""
for folder in ["first", "second"]:
    write(f"{folder}/old", b"na\xefve " + words)
    os.symlink("old", f"{folder}/link")
    expected += f"tally: {folder}/link: skipped, since it isn't a regular file\n"
    expected += f"tally: {folder}/old: some bytes aren't UTF-8, and were read as spaces\n"

lost = 'tally: the output is incomplete: "standard output": '
for output, code, complaint in [
    ("> report", 1, ""),
    ("| cat", 1, ""),
    ("| head -3", 141, ""),
    ("| true", 141, ""),
    ("> /dev/full", 3, lost + "the disk is full\n"),
    (">&-", 3, lost + "the system reported an error\n"),
]:
    result = run_in_shell(f"set -o pipefail; tally first second -n 50000 {output}", "bash")
    assert (result.code, result.errors) == (code, expected + complaint), (output, result.code, result.errors)
