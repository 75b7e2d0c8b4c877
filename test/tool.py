# What the scripts share: writing the files that the built program, $PROGRAM, is given, running and
# measuring it, and reading its report. What each script expects of it stays in that script.
import os
import re
import subprocess
from collections import namedtuple

# `peak_kb` is never less than the script's own memory, so measure before making a large text.
# `seconds` is processor time, which other scripts disturb less than they do the clock.
Result = namedtuple("Result", "code report errors peak_kb seconds")


# `text` is a string or bytes, or many of those, which needn't all be in memory at once.
def write(name, text):
    os.makedirs(os.path.dirname(name) or ".", exist_ok=True)
    with open(name, "wb") as file:
        for piece in [text] if isinstance(text, (str, bytes)) else text:
            file.write(piece.encode() if isinstance(piece, str) else piece)


# Runs the program, and checks its exit code.
def run(*arguments, code=0, cores=None, stdin=None, folder=None):
    result = finish(start([os.environ["PROGRAM"], *arguments], cores, stdin, folder))
    assert result.code == code, (arguments, result.code, result.errors)
    return result


# This does the same, with a file's text in a pipe as its standard input.
def run_piped(name, *arguments, **options):
    with subprocess.Popen(["cat", name], stdout=subprocess.PIPE) as cat:
        return run(*arguments, stdin=cat.stdout, **options)


# In a shell's line, `tally` stands for the program. Its exit code is left for the caller to check.
def run_in_shell(line, shell="sh"):
    return finish(start_in_shell(line, shell))


def start_in_shell(line, shell="sh"):
    return start([shell, "-c", line.replace("tally", '"$PROGRAM"')])


def start(command, cores=None, stdin=None, folder=None):
    env = {**os.environ, "STET_CORES": str(cores)} if cores else None
    pipe = subprocess.PIPE
    return subprocess.Popen(command, stdin=stdin, stdout=pipe, stderr=pipe, cwd=folder, env=env)


def finish(program):
    with program:
        # The few lines of errors can wait in their pipe until the report has been read.
        report, errors = program.stdout.read().decode(), program.stderr.read().decode()
        _, status, usage = os.wait4(program.pid, 0)
        program.returncode = os.waitstatus_to_exitcode(status)

    return Result(program.returncode, report, errors, usage.ru_maxrss, usage.ru_utime)


# Returns the rows of the first section whose title begins like this. A count becomes an int.
def rows(report, title):
    section = next(section for section in report.split("\n\n") if section.startswith(title))
    cells = [line.split() for line in section.splitlines()[2:]]
    return [[count_or_text(cell) for cell in row[:-1]] + row[-1:] for row in cells]


def count_or_text(cell):
    return int(cell.replace(",", "")) if re.fullmatch(r"\d{1,3}(,\d{3})*", cell) else cell
