"""Runs commands with tmux as the real terminal."""
import os
import re
import shutil
import subprocess
import sys
import time

from harness import ENVIRONMENT, write

HIGHLIGHT = "\033[48;5;226m"


def skip_without(*programs):
    """Ends the script, as skipped, if any of the programs is missing."""
    missing = [name for name in programs if not shutil.which(name)]
    if missing:
        write(os.environ["SKIP_FILE"], f"this needs {', '.join(missing)}")
        sys.exit(0)


class Window:
    """Runs a shell command in a tmux server of its own."""

    count = 0

    def __init__(self, command, rows=24):
        Window.count += 1
        self.socket = f"socket{Window.count}"
        self.tmux("start", ";", "set", "-s", "set-clipboard", "on", ";",
                  "new", "-d", "-x", "80", "-y", str(rows), f"{command}; sleep 60")

    def tmux(self, *arguments):
        command = ["tmux", "-u", "-f", "/dev/null", "-S", self.socket, *arguments]
        return subprocess.run(command, env=ENVIRONMENT, capture_output=True, text=True, check=True).stdout

    def expect(self, *texts):
        """Waits for the texts, in the screen's words or in its words with their colors."""
        deadline = time.monotonic() + 30
        while True:
            screen = self.tmux("capture-pane", "-p", ";", "capture-pane", "-p", "-e")
            if all(text in screen for text in texts):
                return screen
            assert time.monotonic() < deadline, f"no {texts!r} in\n{screen}"
            time.sleep(0.05)

    def press(self, key, *texts):
        self.tmux("send-keys", key)
        return self.expect(*texts)

    def rows(self):
        """Returns the text of each row, without the hidden characters that these tests use."""
        screen = re.sub("[\u200b\u200e\u200f\u202e]", "", self.tmux("capture-pane", "-p"))
        return [row.rstrip() for row in screen.splitlines()]

    def lines(self):
        """Returns the lines of the scrollback and the screen, each joined where it wraps."""
        return [line.rstrip() for line in self.tmux("capture-pane", "-p", "-J", "-S", "-").rstrip().splitlines()]

    def highlights(self):
        """Returns the first character of each highlighted stretch."""
        # Within one capture, tmux doesn't repeat a color that carries on from the row before.
        rows = [self.tmux("capture-pane", "-p", "-e", "-N", "-S", str(row), "-E", str(row)) for row in range(24)]
        return "".join(re.findall(re.escape(HIGHLIGHT) + "(.)", "".join(rows)))

    def __enter__(self):
        return self

    def __exit__(self, *_):
        self.tmux("kill-server")
