#!/usr/bin/env python3
"""Plays the built program, $PROGRAM, on a huge terminal that then shrinks to almost nothing."""
import os
import re
import signal
import subprocess

from terminal import PATIENCE, PROGRAM, Terminal

terminal = Terminal(640, 180)
program = terminal.start(
    [PROGRAM, "--seed", "1"], {"COLORTERM": "truecolor", "NO_COLOR": ""}, stderr=subprocess.PIPE
)
os.close(terminal.device)


def show_at(columns, rows, text):
    terminal.resize(columns, rows)
    program.send_signal(signal.SIGWINCH)
    terminal.wait_for(text)


try:
    terminal.wait_for(b"begin")
    terminal.press(b"\r")
    terminal.wait_for(b"energy")
    terminal.press(b" ")
    terminal.wait_for(b"235;250;255")  # the flash of a new echo
    show_at(10, 3, b"energy")
    show_at(80, 24, b"pause")
    terminal.press(b"qy")
    try:
        while terminal.read(PATIENCE):
            pass
    except OSError:
        pass  # On Linux, this is how a read says that the program has closed the terminal.

    assert program.wait(PATIENCE) == 0

    # An unoptimized build remarks on any event that takes 100 ms, as one can at this size.
    remark = rb"(?s)A task has held its core for .*?It kept that core for [^\n]*\n"
    errors = re.sub(remark, b"", program.stderr.read())
    assert errors == b"", errors
finally:
    program.kill()
