"""A real terminal, on which the scripts here play the built program."""
import fcntl
import os
import pty
import select
import struct
import subprocess
import termios
import time

PROGRAM = os.environ["PROGRAM"]
PATIENCE = 20  # seconds
LEAVE_FULL_SCREEN = b"\x1b[?1049l"


class Terminal:
    def __init__(self, columns, rows):
        # The script holds one end, and the program gets the other.
        self.keyboard, self.device = pty.openpty()
        self.output = b""
        self.resize(columns, rows)

    def resize(self, columns, rows):
        fcntl.ioctl(self.keyboard, termios.TIOCSWINSZ, struct.pack("4H", rows, columns, 0, 0))

    def start(self, command, env=None, **options):
        env = {**os.environ, "TERM": "xterm-256color", **(env or {})}
        return subprocess.Popen(command, stdin=self.device, stdout=self.device, env=env, **options)

    def press(self, keys):
        os.write(self.keyboard, keys)

    def read(self, timeout):
        """Returns the next piece of output, which is empty if none comes in time."""
        if not select.select([self.keyboard], [], [], timeout)[0]:
            return b""
        piece = os.read(self.keyboard, 1 << 16)
        self.output += piece
        return piece

    def wait_for(self, text):
        """Reads on until `text` comes, and returns all that it read."""
        news, deadline = b"", time.monotonic() + PATIENCE
        while text not in news:
            assert time.monotonic() < deadline, f"it never showed {text}"
            news += self.read(0.1)
        assert b"panic" not in news.lower(), news[-500:]
        return news
