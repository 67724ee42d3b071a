#!/usr/bin/env python3
# The last line names every refused line, however many there are and however the input ends.
import os
import socket
import subprocess

COMMAND = [os.environ["PROGRAM"], "--how-long"]


def refuse_many(count):
    run = subprocess.run(COMMAND, input=b"\xff\n" * count, capture_output=True)
    numbers = ", ".join(str(number) for number in range(1, count + 1))
    assert run.returncode == 1
    assert run.stderr.decode().splitlines()[count:] == [f"Refused: lines {numbers}"]


# A socket that's closed with something unread makes its peer's input fail, after what was sent.
def refuse_and_break_off():
    ours, theirs = socket.socketpair()
    ours.sendall(b"a\n$5 off\n")
    theirs.sendall(b"unread")
    ours.close()
    run = subprocess.run(COMMAND, stdin=theirs, capture_output=True)
    _, failure, last = run.stderr.decode().splitlines()
    assert run.returncode == 2 and failure.startswith('flood: "standard input": ')
    assert last == "Refused: line 2"


if __name__ == "__main__":
    refuse_many(100_000)
    refuse_and_break_off()
