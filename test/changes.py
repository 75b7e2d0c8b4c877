#!/usr/bin/env python3
# Changes a file while the built program, $PROGRAM, is reading it, and checks that it says so.
import os
import signal
import subprocess
import sys
import time

from tool import finish, rows, start_in_shell, write

if not os.path.exists("/proc/self/io"):
    write(os.environ["SKIP_FILE"], "it can't see how much a program has read")
    sys.exit()

LINES = 1_000_000
TEXT = b"A title\n" + b"whale sea\n" * LINES
write("land", "the farm\n")


def start_afresh(command):
    # With a second file in the folder, each is a document that has to be counted.
    subprocess.run(["sh", "-ec", "rm -rf f link; mkdir f; : > f/a; ln -s f/big link"], check=True)
    write("f/big", TEXT)

    # The program takes over the shell's process, so that signals reach it.
    return start_in_shell(command.replace("tally", "exec tally"))


def bytes_read(program):
    with open(f"/proc/{program.pid}/io") as file:
        return int(file.readline().split()[1])


# Returns the program, stopped partway through the file. If it gets too far, it's run again.
def stop_while_reading(command):
    for _ in range(100):
        program = start_afresh(command)
        while True:
            os.kill(program.pid, signal.SIGSTOP)
            state = os.waitid(os.P_PID, program.pid, os.WSTOPPED | os.WEXITED | os.WNOWAIT)
            if state.si_code != os.CLD_STOPPED or bytes_read(program) > len(TEXT) // 2:
                break

            if bytes_read(program) > 200_000:
                return program

            os.kill(program.pid, signal.SIGCONT)
            time.sleep(0.0002)

        program.kill()
        program.communicate()

    raise AssertionError(f"{command}: it couldn't be stopped in time")


def check_told(command, change):
    program = stop_while_reading(command)
    try:
        subprocess.run(["sh", "-ec", f"TALLY={program.pid}; {change}"], check=True)
    finally:
        program.send_signal(signal.SIGCONT)

    result = finish(program)
    warned = result.code == 1 and result.report and "changed during the count" in result.errors
    refused = result.code == 2 and result.errors and not result.report
    assert warned or refused, (command, change, result.code, result.errors)


def check_untouched(command, words):
    result = finish(start_afresh(command))
    assert (result.code, result.errors) == (0, ""), (command, result.code, result.errors)
    assert rows(result.report, "Words read")[0][0] == words, (command, result.report)


# Each of these has {} where the options go. A line that was read before it started isn't counted.
WAYS = {
    "tally f/big land {}": 2 * LINES + 2,
    "tally f land {}": 2 * LINES + 2,
    "tally link land {}": 2 * LINES + 2,
    "tally /dev/fd/3 land {} 3< f/big": 2 * LINES + 2,
    "tally - land {} < f/big": 2 * LINES + 2,
    "tally - land {} <> f/big": 2 * LINES + 2,
    "exec < f/big; read -r title; tally - land {}": 2 * LINES,
}

OPTIONS = ["", "-d 2", "--divider ---", "-j"]
CHANGES = [
    ": > f/big",
    "echo farms 1<> f/big",
    "echo farm >> f/big",
    "touch -r f/big time; echo farms 1<> f/big; touch -r time f/big",
    "echo new > saved; mv saved f/big",
    "mv f/big backup; echo new > f/big",
    "rm f/big",
]

for way, words in WAYS.items():
    for options in OPTIONS:
        check_untouched(way.format(options), words)
        for change in CHANGES:
            check_told(way.format(options), change)

# These leave the file as it was, but its name now leads to another.
for options in OPTIONS:
    check_told(f"tally link land {options}", "ln -sf land link")
    check_told(f"tally f land {options}", "rm -rf old; mv f old; mkdir f; echo new > f/big")

# Standard input may change while it waits its turn, or have no name left.
check_told("cp land f/input; tally f/big - <> f/input", ": > f/input")
nameless = "exec 3<> f/big < f/big; rm f/big; read -r title; tally - land"
check_untouched(nameless, 2 * LINES)
check_told(nameless, "echo farm >> /proc/$TALLY/fd/3")
