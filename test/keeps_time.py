#!/usr/bin/env python3
# Times the longest show on a real terminal. It's sped up, but has all of its 12,000 sleeps, and each
# of them runs a little over.
import os
import subprocess
import time

from real_terminal import Terminal

PHRASE = "AbcdefghijklmnopqrstuvwxyZ0123456789.,!?'-&eeeeeeeeeeeeeeeee"


def time_show(arguments):
    terminal = Terminal()
    started = time.monotonic()
    program = terminal.start(arguments, has_color=False)
    for _ in terminal.drain():
        pass
    assert program.wait() == 0
    return time.monotonic() - started


def how_long(arguments):
    answer = subprocess.check_output([os.environ["PROGRAM"], *arguments, "--how-long"])
    return int(answer.split()[0])


def main():
    show = ["--seed", "1", PHRASE]
    length = how_long(show + ["--speed", "1"]) / 2500  # The slowest speed is rounded the least.
    took = time_show(show + ["--speed", "2500"])
    print(f"a show of {length:.2f} seconds took {took:.2f}")
    assert abs(took - length) < 1


if __name__ == "__main__":
    main()
