#!/usr/bin/env python3
"""Plays a short, wild day in the built program on a pseudo-terminal, and reads the review."""
import fcntl
import os
import pty
import re
import select
import struct
import subprocess
import termios
import time

LEFT, PAGE_UP, PAGE_DOWN, REDRAW = "\x1b[D", "\x1b[5~", "\x1b[6~", "\x0c"

terminal, program_side = pty.openpty()
fcntl.ioctl(program_side, termios.TIOCSWINSZ, struct.pack("HHHH", 24, 80, 0, 0))
game = subprocess.Popen(
    [os.environ["PROGRAM"], "--day", "7", "--seconds", "3"],
    stdin=program_side,
    stdout=program_side,
    env={**os.environ, "TERM": "xterm"},
)


def press(keys, then_see):
    """Types the keys, and waits for some text, whose spaces may be drawn as cursor moves."""
    os.write(terminal, keys.encode())
    output, deadline = b"", time.monotonic() + 45
    while then_see.replace(" ", "").encode() not in re.sub(rb"\x1b\[[0-9;?]*[a-zA-Z]| ", b"", output):
        assert time.monotonic() < deadline, f"it never showed {then_see}"
        if select.select([terminal], [], [], 0.3)[0]:
            output += os.read(terminal, 65536)
        elif output:
            # Only changed cells are sent, so ask for the whole screen.
            os.write(terminal, REDRAW.encode())


try:
    press("", then_see="opening bell on day 7")
    press("\r", then_see="Order book")

    # The largest size and the narrowest gap, swept to both ends of the range of prices.
    press("+" * 20 + LEFT * 5 + PAGE_UP * 200 + PAGE_DOWN * 200 + "c", then_see="True value 132")
    press("2", then_see="what insiders knew")
    press("3", then_see="= Profit")
    press("n", then_see="opening bell on day 8")
    os.write(terminal, b"q")
    assert game.wait(timeout=10) == 0
finally:
    game.kill()
