#!/usr/bin/env python3
# Checks that the built program, $PROGRAM, counts documents with about as much work on several cores
# as on one.
from tool import run, write


def lines(words):
    return (f"{word}\n" for word in words)


write("land", "the farm\n")
write("archived/archive", lines(range(1, 1_000_001)))
write("archived/note", "A note.\n")
for part in range(50):
    write(f"split/{part}", lines(f"Я{number}" for number in range(10_000 * part, 10_000 * (part + 1))))

# Each run has its own seed, and its own luck in which core reads what.
for arguments in [["archived", "land", "--divider", "---"], ["split", "land", "-d", "2"]]:
    alone = run(*arguments, cores=1)
    for cores in [2, 4, 4, 7]:
        shared = run(*arguments, cores=cores)
        assert shared.report == alone.report, (arguments, cores)
        assert shared.seconds < 4 * alone.seconds, (
            f"{arguments}: {shared.seconds} s on {cores} cores, and {alone.seconds} s on one"
        )
