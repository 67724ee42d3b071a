#!/usr/bin/env python3
# Holds a show up with a slow reader, and compares what it says of that with a real clock.
import fcntl
import os
import re
import subprocess
import time

from real_terminal import Terminal


# The program's own clock starts a little after ours, and stops a little before.
def check_report(program, started, limit):
    errors = program.stderr.read().decode()
    assert program.wait() == 0
    over = time.monotonic() - started - limit
    said = re.fullmatch(r"A show ran (\d+) seconds over --within\.\n", errors)
    assert said and over - 0.5 < int(said[1]) < over + 1, f"{over:.2f} seconds over: {errors!r}"


# The show is 2.6 MB, so at 500 KB a second it takes over five seconds.
def slow_terminal():
    terminal = Terminal()
    started = time.monotonic()
    program = terminal.start(
        ["--seed", "1", "--speed", "1000", "--within", "3", "hi"], stderr=subprocess.PIPE
    )
    for chunk in terminal.drain():
        time.sleep(len(chunk) / 500_000)
    check_report(program, started, 3)


# The strip is more than the pipe holds, but so short that the program could buffer it all.
def stalled_pipe():
    reader, writer = os.pipe()
    fcntl.fcntl(writer, fcntl.F_SETPIPE_SZ, 4096)
    started = time.monotonic()
    program = subprocess.Popen(
        [os.environ["PROGRAM"], "--seed", "1", "--speed", "2300", "--within", "1", "a"],
        stdout=writer, stderr=subprocess.PIPE, env={"TERM": "xterm-256color"},
    )
    os.close(writer)
    time.sleep(3.5)
    with open(reader, "rb") as strip:
        assert b"It left a note." in strip.read()
    check_report(program, started, 1)


if __name__ == "__main__":
    slow_terminal()
    stalled_pipe()
