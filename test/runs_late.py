#!/usr/bin/env python3
# Holds a show up with a slow reader, and compares what it says of that with a real clock.
import os
import pty
import re
import subprocess
import time


def start(options, output):
    return subprocess.Popen(
        [os.environ["PROGRAM"], "--seed", "1", *options],
        stdout=output, stderr=subprocess.PIPE, env={"TERM": "xterm-256color"},
    )


# The program's own clock starts a little after ours, and stops a little before.
def check_report(program, started, limit):
    errors = program.stderr.read().decode()
    assert program.wait() == 0
    over = time.monotonic() - started - limit
    said = re.fullmatch(r"A show ran (\d+) seconds over --within\.\n", errors)
    assert said and over - 0.5 < int(said[1]) < over + 1, f"{over:.2f} seconds over: {errors!r}"


# The show is 2.6 MB, so at 500 KB a second it takes over five seconds.
def slow_terminal():
    screen, program_side = pty.openpty()
    started = time.monotonic()
    program = start(["--speed", "1000", "--within", "3", "hi"], program_side)
    os.close(program_side)
    try:
        while chunk := os.read(screen, 1 << 16):
            time.sleep(len(chunk) / 500_000)
    except OSError:  # This is how Linux says that the program has closed its side.
        pass
    os.close(screen)
    check_report(program, started, 3)


if __name__ == "__main__":
    slow_terminal()
