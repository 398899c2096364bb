#!/usr/bin/env python3
"""Suspends the built program, $PROGRAM, in mid-flight from a real shell, and brings it back."""
import fcntl
import re
import signal
import termios
import time

from terminal import LEAVE_FULL_SCREEN, PATIENCE, Terminal

terminal = Terminal(80, 24)

# A shell only controls jobs on a terminal that belongs to its own session.
shell = terminal.start(
    ["sh", "-i"],
    {"PS1": "ready> ", "ENV": ""},
    stderr=terminal.device,
    start_new_session=True,
    preexec_fn=lambda: fcntl.ioctl(0, termios.TIOCSCTTY, 0),
)
try:
    terminal.wait_for(b"ready> ")
    terminal.press(b'"$PROGRAM" --seed 3\n')
    terminal.wait_for(b"begin")
    terminal.press(b"\r")
    terminal.wait_for(b"25s")
    terminal.press(b" ")
    terminal.wait_for(b"24s")
    terminal.press(b"\x1a")
    assert LEAVE_FULL_SCREEN in terminal.wait_for(b"ready> "), "the shell didn't get its screen"

    time.sleep(10)
    terminal.press(b"fg\n")
    shown = terminal.wait_for(b"P pause")
    assert re.findall(rb"energy +(\d+)s", shown)[0] == b"24", shown[-500:]
    terminal.wait_for(b"23s")

    terminal.press(b"qy")
    terminal.wait_for(b"ready> ")
    terminal.press(b"exit\n")
    assert shell.wait(PATIENCE) == 0
finally:
    shell.send_signal(signal.SIGHUP)  # This ends the program too.
