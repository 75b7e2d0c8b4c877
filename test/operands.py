#!/usr/bin/env python3
# Gives the built program, $PROGRAM, each kind of operand, and checks its output and exit code.
import os

from tool import run, run_in_shell, write

SEA = "The whale, the whale!\n"
write("sea", SEA)
write("land", "The farm.\n")
assert "2  50.00%  whale" in run("sea", "land").report

# A named pipe has no size, and can only be read once.
os.mkfifo("pipe")
piped = run_in_shell("cat sea > pipe & tally pipe - < land")
assert piped.code == 0, piped
assert "4          2  pipe" in piped.report and "2          2  standard input" in piped.report, piped

# So it can't be both collections. This one has no writer, and a program that opens it waits.
for operands in ["/dev/stdin /dev/stdin", "- /dev/stdin", "pipe pipe"]:
    refused = run_in_shell(f"echo a b c | timeout 20 tally {operands}")
    assert (refused.code, refused.report) == (2, ""), (operands, refused)
    assert "tally: both collections are the same pipe" in refused.errors, (operands, refused)

# Words that are longer than a share are kept apart, even if one is the beginning of the other.
word = "a" * 5_000_000
write("huge", [word, "\n", word, "a\n", word, "A\n"])
assert "3          2  huge" in run("huge", "land").report.splitlines()[2]

# A link is followed if the command names it, but not inside a folder.
write("books/sea", SEA)
os.symlink("../land", "books/land")
os.symlink("books", "shelf")
linked = run("shelf", "land", code=1)
assert "4          2  shelf" in linked.report and "shelf/land: skipped" in linked.errors, linked

os.symlink("../land", "books/my link")
skipped = [f"tally: books/{name}: skipped, since it isn't a regular file\n" for name in ["land", "my link"]]
assert run("books", "books", code=1).errors == "".join(skipped)

assert "no such file or folder" in run("sea", "missing", code=2).errors
assert "usage" in run("--help").report
