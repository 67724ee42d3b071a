#!/usr/bin/env python3
# Watches a note linger on a real terminal, by a real clock, while someone uses the keyboard.
import fcntl
import signal
import termios
import time

from real_terminal import Terminal

NOTE = b"Nothing left over."


def take_terminal():
    fcntl.ioctl(0, termios.TIOCSCTTY, 0)
    signal.signal(signal.SIGINT, signal.SIG_DFL)  # A job in the background starts by ignoring it.


# Types the keys once the note is lingering. Returns the exit code, what was printed after the keys,
# and the seconds from the start and from the keys to the end.
def type_at_note(linger, keys, rows=24):
    terminal = Terminal((80, rows))
    started = time.monotonic()
    program = terminal.start(
        ["--seed", "1", "--speed", "1000000", "--linger", str(linger), "a"],
        streams=("stdin", "stdout"), has_color=False,
        start_new_session=True, preexec_fn=take_terminal,
    )

    # The film itself has 41 frames of this note, and a comic strip has one panel.
    before = b""
    while before.count(NOTE) < (42 if rows >= 24 else 1):
        chunk = terminal.read()
        assert chunk, "the note didn't linger"
        before += chunk

    typed = time.monotonic()
    terminal.type(keys)
    after = b"".join(terminal.drain())
    ended = time.monotonic()
    return program.wait(), after, ended - started, ended - typed


def main():
    # That many blank lines scroll the whole picture away, so it has to be printed again.
    code, after, from_start, from_keys = type_at_note(5, b"\n" * 30)
    assert code == 0 and from_start >= 5 and from_keys < 6
    _, was_echoed, rest = after.rpartition(b"\r\n" * 30)
    assert was_echoed and b"It left a note." in rest and NOTE in rest

    code, _, from_start, from_keys = type_at_note(2, b"", rows=23)
    assert code == 0 and from_start >= 2 and from_keys < 3

    for rows in 24, 23:
        code, _, _, from_keys = type_at_note(60, b"\x03", rows)
        assert code == -signal.SIGINT and from_keys < 0.5


if __name__ == "__main__":
    main()
