#!/usr/bin/env python3
"""Sends megabytes of hostile input through the built program, and checks every byte that comes out."""
import random
import re
import subprocess
import sys

sys.dont_write_bytecode = True
from fake_terminal import PROGRAM, Terminal

SIZE = 4 << 20

WITHIN_ROW = re.compile(
    r"\x1b(?:[7=>]|\[(?:\d+[CDGZ@PX]|[012]K|(?:4|\?(?:1|7|25|2004))[hl]"
    r"|(?:[0-479]|(?:3|4|9|10)[0-7]|[34]8;5;\d+|[34]8;2;\d+;\d+;\d+)m))"
)
BEYOND_ROW = re.compile(r"\x1b(?:[8M]|\[(?:\d+[ABEFdLMST]|\d+(?:;\d+)?[Hr]|[012]J|\?1049[hl]))")
FORBIDDEN = re.compile("[\x00-\x06\x0b\x0c\x0e-\x1f\x7f-\x9f\u061c\u200e\u200f\u202a-\u202e\u2066-\u2069]")


def view(data, *options):
    """Returns what a pipe is sent, without its permitted sequences, and the report."""
    result = subprocess.run([PROGRAM, *options, "cat"], input=data, capture_output=True, check=True)
    shown, report = WITHIN_ROW.sub("", result.stdout.decode()), result.stderr.decode()
    assert not FORBIDDEN.search(shown) and not FORBIDDEN.search(report)
    assert len(report) < 1 << 20
    return shown, report


def view_on_terminal(data, *options):
    """Returns what a terminal is sent, without its permitted sequences."""
    with open("large.txt", "wb") as file:
        file.write(data)
    received = Terminal(*options, "cat", "large.txt").finish().decode()
    shown = re.sub(f"{WITHIN_ROW.pattern}|{BEYOND_ROW.pattern}", "", received)
    assert not FORBIDDEN.search(shown)
    return shown


def view_both_ways(data, *options):
    view(data, *options)
    view_on_terminal(data, *options)


generator = random.Random(1)
view_both_ways(generator.randbytes(SIZE))

pieces = [b"\x1b", b"\x1b[", b"\x1b]", b"\x1bP", b"\x1b\\", b"\x07", b"\n", b"52;", b"?", b"1049", b"3", b"8",
          b";", b"\xc2", b"\x9b", b"\xe2\x80", b"\xae", b"word ", *(bytes([c]) for c in b"hlmnrtcHJL@b")]
view_both_ways(b"".join(generator.choices(pieces, k=SIZE // 2)))

shown, _ = view(b"\x1b]52;c;" + b"a" * SIZE + b"\x07")
assert shown.count("a") == SIZE

# On a full-screen page, a flood of accents and hidden characters gets its cell printed only once more.
shown = view_on_terminal(("\x1b[?1049hx" + "\u0301\u200b" * (SIZE // 5) + "y").encode())
page, report = shown.split("Exposed:", 1)
assert page.replace("\u0301", "").strip() == "xxy" and "<U+200B>" in report and len(report) < 1 << 20
view_both_ways(b"\x1b[?1049h" + b"".join(generator.choices(pieces, k=SIZE // 4)))

shown, report = view(b"".join(b"\x1b]0;%d\x07word " % number for number in range(300000)))
assert shown.count("word") == 300000 and "300,000 things" in report

shown, report = view(b"\x1b(0" + b"q" * SIZE)
assert shown.count("─") == SIZE and "4,096 things" in report

view_both_ways(generator.randbytes(SIZE), "--windows-1252")
view_both_ways(b"".join(generator.choices(pieces, k=SIZE // 2)), "--windows-1252")

# Reads end inside these characters, and after letters that could begin one.
shown, report = view((b"\xe9\x94" + "é日😀".encode()) * (SIZE // 11), "--windows-1252")
assert shown == "é”é日😀" * (SIZE // 11) + "\r\n" and "nothing suspicious" in report
