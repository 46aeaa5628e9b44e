#!/usr/bin/env python3
"""Plays a wild day and a whole week in the built program on a pseudo-terminal, and reads the reviews."""
import contextlib
import fcntl
import os
import pty
import re
import select
import struct
import subprocess
import termios
import time

LEFT, PAGE_UP, PAGE_DOWN, REDRAW = "\x1b[D", "\x1b[5~", "\x1b[6~", "\x0c"

# The largest size and the narrowest gap, swept to both ends of the range of prices.
WILD_KEYS = "+" * 20 + LEFT * 5 + PAGE_UP * 200 + PAGE_DOWN * 200 + "c"

terminal, program_side = pty.openpty()
fcntl.ioctl(program_side, termios.TIOCSWINSZ, struct.pack("HHHH", 24, 80, 0, 0))


@contextlib.contextmanager
def playing(*options, quit_with="q"):
    """Runs the game for the length of a block, and then quits it."""
    game = subprocess.Popen(
        [os.environ["PROGRAM"], *options],
        stdin=program_side,
        stdout=program_side,
        env={**os.environ, "TERM": "xterm"},
    )
    try:
        yield
        os.write(terminal, quit_with.encode())
        assert game.wait(timeout=10) == 0
    finally:
        game.kill()


def press(keys, then_see):
    """Types the keys, and waits for some text, whose spaces may be drawn as cursor moves."""
    os.write(terminal, keys.encode())
    output, deadline = b"", time.monotonic() + 45
    while then_see.replace(" ", "").encode() not in re.sub(rb"\x1b\[[0-9;?]*[a-zA-Z]| ", b"", output):
        assert time.monotonic() < deadline, f"it never showed {then_see}"
        if select.select([terminal], [], [], 0.3)[0]:
            output += os.read(terminal, 65536)
        elif output:
            # Only changed cells are sent, so ask for the whole screen.
            os.write(terminal, REDRAW.encode())


with playing("--day", "7", "--seconds", "3"):
    press("", then_see="opening bell on day 7")
    press("\r", then_see="Order book")
    press(WILD_KEYS, then_see="True value 132")
    press("2", then_see="what insiders knew")
    press("3", then_see="= Profit")
    press("n", then_see="opening bell on day 8")

# At this pace, the keys all come before the first tick.
with playing("--day", "13", "--seconds", "3600"):
    press("", then_see="opening bell on day 13")
    press("\r" + "+" * 20, then_see="194 ×18 You Lena You")
    press("-" * 20, then_see="194 ×4 You Lena")

with playing("--week", "19", "--seconds", "1", quit_with="qy"):
    press("", then_see="opening bell on Monday of week 19")
    for weekday in ["Tuesday", "Wednesday", "Thursday", "Friday"]:
        press("\r", then_see="Cash to take home")
        press("n", then_see=f"opening bell on {weekday} of week 19")

    # A stall that's left alone lasts this week out.
    press("\r", then_see="lost the week to a richer stall")
    press("n", then_see="opening bell on Monday of week 24")
    press("\r" + WILD_KEYS, then_see="THE CLOSING BELL")
    press("4", then_see="Stall Monday Tuesday")
