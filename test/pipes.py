#!/usr/bin/env python3
# Gives the built program, $PROGRAM, each pair of names for some pipes and a file. It has to count
# all of both collections, unless they're the same pipe.
import itertools
import os
import subprocess

from tool import rows, run_in_shell, write

write("file", "a b c\n")
os.mkfifo("named")
os.mkfifo("other")
os.symlink("named", "soft")
os.link("named", "hard")


# `things` says what each name leads to. `shell` has {} where the program goes.
def check_pairs(shell, things):
    for first, second in itertools.product(things, repeat=2):
        if first == second == "-":
            continue

        # Each named pipe has one writer, which waits for a reader.
        pipes = ["named", "other"]
        writers = [subprocess.Popen(["sh", "-c", f"echo a b c > {pipe}"]) for pipe in pipes]
        command = shell.format(f"timeout 20 tally {first} {second}")
        result = run_in_shell(command)
        for writer in writers:
            writer.kill()
            writer.wait()

        if things[first] == things[second] != "file":
            refusal = (2, "", "tally: both collections are the same pipe\n")
            assert (result.code, result.report, result.errors) == refusal, (command, result)
        else:
            assert (result.code, result.errors) == (0, ""), (command, result)
            assert [row[0] for row in rows(result.report, "Words read")] == [3, 3], (command, result)


named = {"named": "named", "soft": "named", "hard": "named", "other": "other", "file": "file"}
unnamed = {"-": "input", "/dev/stdin": "input", "/dev/fd/3": "input", "/dev/fd/4": "second"}
check_pairs("echo a b c | (exec 4<&0; echo a b c | {} 3<&0)", named | unnamed)
check_pairs("{} < file", {"-": "file", "/dev/stdin": "file", "file": "file", "named": "named"})

# The shell opens this pipe, so its writer may be gone before the program could open it by name.
check_pairs("{} < named", {"-": "named", "other": "other", "file": "file"})
check_pairs("{} < named", {"-": "named", "named": "named", "/dev/stdin": "named"})
