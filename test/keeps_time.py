#!/usr/bin/env python3
# Times the longest show on a real terminal. It's sped up, but has all of its 12,000 sleeps, and each
# of them runs a little over.
import os
import pty
import subprocess
import time

PHRASE = "AbcdefghijklmnopqrstuvwxyZ0123456789.,!?'-&eeeeeeeeeeeeeeeee"


def time_show(command):
    screen, program_side = pty.openpty()
    started = time.monotonic()
    program = subprocess.Popen(
        command, stdout=program_side, env={"TERM": "xterm-256color", "NO_COLOR": "1"}
    )
    os.close(program_side)
    try:
        while os.read(screen, 1 << 16):
            pass
    except OSError:  # This is how Linux says that the program has closed its side.
        pass
    os.close(screen)
    assert program.wait() == 0
    return time.monotonic() - started


def how_long(command):
    return int(subprocess.check_output(command + ["--how-long"]).split()[0])


def main():
    command = [os.environ["PROGRAM"], "--seed", "1", PHRASE]
    length = how_long(command + ["--speed", "1"]) / 2500  # The slowest speed is rounded the least.
    took = time_show(command + ["--speed", "2500"])
    print(f"a show of {length:.2f} seconds took {took:.2f}")
    assert abs(took - length) < 1


if __name__ == "__main__":
    main()
