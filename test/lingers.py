#!/usr/bin/env python3
# Watches a note linger on a real terminal, by a real clock, while someone uses the keyboard.
import fcntl
import os
import pty
import signal
import struct
import subprocess
import termios
import time

NOTE = b"Nothing left over."


def take_terminal():
    fcntl.ioctl(0, termios.TIOCSCTTY, 0)
    signal.signal(signal.SIGINT, signal.SIG_DFL)  # A job in the background starts by ignoring it.


def read(screen):
    try:
        return os.read(screen, 1 << 16)
    except OSError:  # This is how Linux says that the program has closed its side.
        return b""


# Types the keys once the note is lingering. Returns the exit code, what was printed after the keys,
# and the seconds from the start and from the keys to the end.
def type_at_note(linger, keys, rows=24):
    screen, program_side = pty.openpty()
    fcntl.ioctl(program_side, termios.TIOCSWINSZ, struct.pack("HHHH", rows, 80, 0, 0))
    started = time.monotonic()
    program = subprocess.Popen(
        [os.environ["PROGRAM"], "--seed", "1", "--speed", "1000000", "--linger", str(linger), "a"],
        stdin=program_side, stdout=program_side, env={"TERM": "xterm-256color", "NO_COLOR": "1"},
        start_new_session=True, preexec_fn=take_terminal,
    )
    os.close(program_side)

    # The film itself has 41 frames of this note, and a comic strip has one panel.
    before = b""
    while before.count(NOTE) < (42 if rows >= 24 else 1):
        chunk = read(screen)
        assert chunk, "the note didn't linger"
        before += chunk

    typed = time.monotonic()
    os.write(screen, keys)
    after = b""
    while chunk := read(screen):
        after += chunk
    ended = time.monotonic()
    code = program.wait()
    os.close(screen)
    return code, after, ended - started, ended - typed


def main():
    # That many blank lines scroll the whole picture away, so it has to be printed again.
    code, after, from_start, from_keys = type_at_note(5, b"\n" * 30)
    assert code == 0 and from_start >= 5 and from_keys < 6
    _, was_echoed, rest = after.rpartition(b"\r\n" * 30)
    assert was_echoed and b"It left a note." in rest and NOTE in rest

    code, _, from_start, from_keys = type_at_note(2, b"", rows=23)
    assert code == 0 and from_start >= 2 and from_keys < 3

    for rows in 24, 23:
        code, _, _, from_keys = type_at_note(60, b"\x03", rows)
        assert code == -signal.SIGINT and from_keys < 0.5


if __name__ == "__main__":
    main()
