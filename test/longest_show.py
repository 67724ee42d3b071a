#!/usr/bin/env python3
# Plays the longest phrases on a real 80 by 24 terminal, and follows every letter through what's
# printed, from the mud back to its sign.
import re
import sys

from real_terminal import Terminal

REWIND = "\r\x1b[23A"
RUN = re.compile(r"\x1b\[0;38;5;(\d+;48;5;\d+)(;1)?m([^\x1b]*)")
LETTER = re.compile(r"[!-Z]")


def watch(phrase, seed, columns=80, rows=24, speed=1000000, options=()):
    terminal = Terminal((columns, rows))
    program = terminal.start(
        ["--seed", str(seed), "--speed", str(speed), *options],
        streams=("stdin", "stdout", "stderr"),
    )
    terminal.type(phrase.encode() + b"\n\x04")  # Ctrl-D leaves once the show is over.
    printed = b"".join(terminal.drain())
    assert program.wait() == 0
    return printed.decode()


# Returns the painted letters as (glyph, paint, x, y), in reading order.
def painted_letters(frame):
    lines = [runs for runs in map(RUN.findall, frame.split("\n")) if runs]
    assert len(lines) == 23
    found = []
    for y, runs in enumerate(lines):
        x = 0
        for paint, is_bold, text in runs:
            if is_bold:
                found += [(m[0], paint, x + m.start(), y) for m in LETTER.finditer(text)]
            x += len(text)
        assert x == 79
    return found


# Returns how many frames there were.
def follow_letters(phrase, seed, **settings):
    frames = watch(phrase, seed, **settings).split(REWIND)
    note = painted_letters(frames[-1])
    assert "".join(glyph for glyph, *_ in note) == phrase.upper().replace(" ", "")
    loose = {paint: (glyph, x, y) for glyph, paint, x, y in note}
    assert len(loose) == len(note), "two letters share a paint"

    for frame in reversed(frames):
        by_paint = {}
        for glyph, paint, x, y in painted_letters(frame):
            by_paint.setdefault(paint, []).append((glyph, x, y))
        for paint, (glyph, was_x, was_y) in list(loose.items()):
            alike = by_paint.get(paint, [])
            near = [
                (other, x, y) for other, x, y in alike
                if other == glyph and abs(x - was_x) <= 4 and abs(y - was_y) <= 1
            ]
            assert near, f"lost {glyph} at {was_x}, {was_y} in {phrase!r} with seed {seed}"
            if sum(y == near[0][2] for _, _, y in alike) > 1:
                del loose[paint]  # It's back among the other letters of its sign.
            else:
                loose[paint] = near[0]
    assert not loose, f"these came from no sign: {loose}"
    return len(frames)


def main(seed):
    follow_letters("AbcdefghijklmnopqrstuvwxyZ0123456789.,!?'-&eeeeeeeeeeeeeeeee", seed)
    follow_letters("Happy birthday to the best grandmother in the whole canyon!!", seed)

    # The least time for sixty letters is 200 seconds, which is one second at this speed.
    frames = follow_letters("9Q7GHSY!.?" * 6, seed, speed=20000, options=["--within", "1"])
    assert 190 * 20 <= frames <= 200 * 20

    cramped = watch("hi", seed, rows=23)
    assert "needs a window of 80 by 24" in cramped and "It left a note." in cramped
    assert REWIND not in cramped


if __name__ == "__main__":
    main(int(sys.argv[1]) if len(sys.argv) > 1 else 24)
