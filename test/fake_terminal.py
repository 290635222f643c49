"""Runs the built program on a pseudo-terminal, and plays the editor's terminal."""
import fcntl
import os
import select
import struct
import termios
import time

from harness import ENVIRONMENT, start

LAST_QUESTION = b"\033[6n\033[c"
REPLIES = (
    b"\033]10;rgb:0000/0000/0000\033\\\033]11;rgb:fdfd/f6f6/e3e3\033\\"
    + b"".join(b"\033]4;%d;rgb:%x/40/40\033\\" % (index, index) for index in range(16))
    + b"\033[1;1R\033[?62c"
)


class Terminal:
    def __init__(self, *arguments, stdin=None, replies=REPLIES):
        self.master, self.slave = os.openpty()
        self.resize(24, 80)
        self.modes_at_start = termios.tcgetattr(self.slave)
        self.received = bytearray()
        self.matched = 0
        self.process = start(
            *arguments,
            stdin=self.slave if stdin is None else stdin,
            stdout=self.slave,
            stderr=self.slave,
            env=ENVIRONMENT | {"TERM": "xterm-256color"},
            start_new_session=True,
            preexec_fn=lambda: fcntl.ioctl(1, termios.TIOCSCTTY, 0),
        )
        self.expect(LAST_QUESTION)
        self.received, self.matched = self.received[self.matched :], 0
        self.type(replies)

    def resize(self, rows, columns):
        fcntl.ioctl(self.master, termios.TIOCSWINSZ, struct.pack("HHHH", rows, columns, 0, 0))

    def type(self, keys):
        os.write(self.master, keys)

    def read(self, seconds):
        if not select.select([self.master], [], [], seconds)[0]:
            return False
        self.received += os.read(self.master, 1 << 16)
        return True

    def read_until(self, is_done):
        deadline = time.monotonic() + 30
        while not is_done():
            if time.monotonic() > deadline:
                self.process.kill()
                raise AssertionError(f"timed out after {self.received[-2000:]!r}")
            self.read(0.02)

    def expect(self, text):
        """Waits for text that comes after the last that was expected."""
        self.read_until(lambda: self.received.find(text, self.matched) >= 0)
        self.matched = self.received.find(text, self.matched) + len(text)

    def finish(self, exit_code=0):
        """Waits for the exit, checks that the terminal's modes are back, and returns the output."""
        self.read_until(lambda: self.process.poll() is not None)
        while self.read(0):
            pass
        assert self.process.returncode == exit_code, (self.process.returncode, self.received[-2000:])
        assert termios.tcgetattr(self.slave) == self.modes_at_start
        os.close(self.master)
        os.close(self.slave)
        return self.received
