#!/usr/bin/env python3
# Checks that the built program, $PROGRAM, counts documents with about as much work on several cores
# as on one. It compares processor time, which other scripts disturb less than they do the clock.
import os
import subprocess


def count(arguments, cores):
    command = [os.environ["PROGRAM"], *arguments.split()]
    env = {**os.environ, "STET_CORES": str(cores)}
    program = subprocess.Popen(command, stdout=subprocess.PIPE, env=env)
    report = program.stdout.read()
    _, status, usage = os.wait4(program.pid, 0)
    assert status == 0, command
    return report, usage.ru_utime


def write(name, words):
    os.makedirs(os.path.dirname(name), exist_ok=True)
    with open(name, "w", encoding="utf-8") as file:
        file.write("\n".join(map(str, words)) + "\n")


write("./land", ["the farm"])
write("archived/archive", range(1, 1_000_001))
write("archived/note", ["A note."])
for part in range(50):
    write(f"split/{part}", (f"Я{number}" for number in range(10_000 * part, 10_000 * (part + 1))))

# Each run has its own seed, and its own luck in which core reads what.
for arguments in ["archived land --divider ---", "split land -d 2"]:
    expected, alone = count(arguments, 1)
    for cores in [2, 4, 4, 7]:
        report, seconds = count(arguments, cores)
        assert report == expected, (arguments, cores)
        assert seconds < 4 * alone, f"{arguments}: {seconds} s on {cores} cores, and {alone} s on one"
