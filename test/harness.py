"""What the scripts here and in slow/ share: writing the program's files, and running and timing it."""
import os
import signal
import time
from collections import namedtuple

OUTPUT, ERRORS = "output", "errors"  # These files have what the last run printed.

# A run's peak is never reported as less than the script's own, which is at least 15 MB or so.
Usage = namedtuple("Usage", "seconds processor_seconds megabytes")


def write(name, heading, rows):
    with open(name, "w", newline="") as file:
        file.write(heading + "\n")
        file.writelines(row + "\n" for row in rows)


def crlf_row(*cells):
    """Returns a row for `write` that will end in CR LF, as a spreadsheet's do. None is a blank cell."""
    return ",".join(["" if cell is None else str(cell) for cell in cells]) + "\r"


def read(name):
    with open(name) as file:
        return file.read()


def run(command, program=None, exit_code=0, max_seconds=0):
    """Runs $PROGRAM unless another is named, checks its exit code, and returns its Usage.

    It's killed after `max_seconds`, unless that's 0.
    """
    program = program or os.environ["PROGRAM"]
    with open(OUTPUT, "wb") as output, open(ERRORS, "wb") as errors:
        redirects = [(os.POSIX_SPAWN_DUP2, output.fileno(), 1), (os.POSIX_SPAWN_DUP2, errors.fileno(), 2)]
        start = time.monotonic()
        child = os.posix_spawn(program, [program, *command.split()], os.environ, file_actions=redirects)
        signal.signal(signal.SIGALRM, lambda *_: os.kill(child, signal.SIGKILL))
        signal.alarm(max_seconds)
        _, status, usage = os.wait4(child, 0)
        signal.alarm(0)
        seconds = time.monotonic() - start
    found = os.waitstatus_to_exitcode(status)
    assert found == exit_code, f"{command} ended with {found} after {seconds:.1f} s: {read(ERRORS)}"
    return Usage(seconds, usage.ru_utime + usage.ru_stime, usage.ru_maxrss / 1024)
