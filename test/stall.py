#!/usr/bin/env python3
"""Plays the built program, $PROGRAM, on a terminal that stops taking output in mid-flight."""
import re
import termios
import time

from terminal import LEAVE_FULL_SCREEN, PATIENCE, PROGRAM, Terminal

terminal = Terminal(80, 24)
program = terminal.start([PROGRAM, "--seed", "3"])
try:
    terminal.wait_for(b"begin")
    terminal.press(b"\r")
    terminal.wait_for(b"25s")
    cried = time.monotonic()
    terminal.press(b" ")
    terminal.wait_for(b"24s")

    termios.tcflow(terminal.device, termios.TCOOFF)
    time.sleep(1)
    terminal.press(b"p")
    flown = time.monotonic() - cried
    time.sleep(4)
    termios.tcflow(terminal.device, termios.TCOON)
    terminal.wait_for(b"Paused")
    seconds = int(re.findall(rb"energy +(\d+)s", terminal.output)[-1])
    assert seconds >= 24 - flown - 1, f"{seconds}s are left, after a flight of {flown:.1f}s"

    # It can be quit while it's stuck, and then puts the terminal back once it can.
    termios.tcflow(terminal.device, termios.TCOOFF)
    terminal.press(b"q")
    time.sleep(0.3)
    terminal.press(b"y")
    time.sleep(0.3)
    termios.tcflow(terminal.device, termios.TCOON)
    terminal.wait_for(LEAVE_FULL_SCREEN)
    assert program.wait(PATIENCE) == 0
    is_silent = not terminal.read(0.1)
    assert is_silent and terminal.output.endswith(LEAVE_FULL_SCREEN), "it drew on the shell's screen"
finally:
    program.kill()
