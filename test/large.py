#!/usr/bin/env python3
"""Sends megabytes of hostile input through the built program, and checks every byte that comes out."""
import random
import re
import sys

sys.dont_write_bytecode = True
from fake_terminal import Terminal
from harness import run, run_tests, write

SIZE = 4 << 20

PIECES = [b"\x1b", b"\x1b[", b"\x1b]", b"\x1bP", b"\x1b\\", b"\x07", b"\n", b"52;", b"?", b"1049", b"3", b"8",
          b";", b"\xc2", b"\x9b", b"\xe2\x80", b"\xae", b"word ", *(bytes([c]) for c in b"hlmnrtcHJL@b")]

WITHIN_ROW = re.compile(
    r"\x1b(?:[7=>]|\[(?:\d+[CDGZ@PX]|[012]K|(?:4|\?(?:1|7|25|2004))[hl]"
    r"|(?:[0-479]|(?:3|4|9|10)[0-7]|[34]8;5;\d+|[34]8;2;\d+;\d+;\d+)m))"
)
BEYOND_ROW = re.compile(r"\x1b(?:[8M]|\[(?:\d+[ABEFdLMST]|\d+(?:;\d+)?[Hr]|[012]J|\?1049[hl]))")
FORBIDDEN = re.compile("[\x00-\x06\x0b\x0c\x0e-\x1f\x7f-\x9f\u061c\u200e\u200f\u202a-\u202e\u2066-\u2069]")


def view(data, *options):
    """Returns what a pipe is sent, without its permitted sequences, and the report."""
    output, report = run(*options, "cat", data=data)
    shown = WITHIN_ROW.sub("", output)
    assert not FORBIDDEN.search(shown) and not FORBIDDEN.search(report)
    assert len(report) < 1 << 20
    return shown, report


def view_on_terminal(data, *options):
    """Returns what a terminal is sent, without its permitted sequences."""
    write("large.txt", data)
    received = Terminal(*options, "cat", "large.txt").finish().decode()
    shown = re.sub(f"{WITHIN_ROW.pattern}|{BEYOND_ROW.pattern}", "", received)
    assert not FORBIDDEN.search(shown)
    return shown


def view_both_ways(data, *options):
    view(data, *options)
    view_on_terminal(data, *options)


def random_pieces(seed, count):
    return b"".join(random.Random(seed).choices(PIECES, k=count))


def test_random_bytes_give_only_permitted_output():
    view_both_ways(random.Random(1).randbytes(SIZE))
    view_both_ways(random.Random(2).randbytes(SIZE), "--windows-1252")


def test_pieces_of_sequences_give_only_permitted_output():
    view_both_ways(random_pieces(1, SIZE // 2))
    view_both_ways(random_pieces(2, SIZE // 2), "--windows-1252")
    view_both_ways(b"\x1b[?1049h" + random_pieces(3, SIZE // 4))


def test_an_endless_sequence_swallows_no_text():
    shown, _ = view(b"\x1b]52;c;" + b"a" * SIZE + b"\x07")
    assert shown.count("a") == SIZE


def test_a_flood_of_hidden_characters_gets_a_full_screen_cell_printed_only_once_more():
    shown = view_on_terminal(("\x1b[?1049hx" + "\u0301\u200b" * (SIZE // 5) + "y").encode())
    page, report = shown.split("Exposed:", 1)
    assert page.replace("\u0301", "").strip() == "xxy" and "<U+200B>" in report and len(report) < 1 << 20


def test_a_flood_of_titles_is_counted_in_full():
    shown, report = view(b"".join(b"\x1b]0;%d\x07word " % number for number in range(300000)))
    assert shown.count("word") == 300000 and "300,000 things" in report


def test_a_flood_of_boxes_is_counted_in_full():
    shown, report = view(b"\x1b(0" + b"q" * SIZE)
    assert shown.count("─") == SIZE and "4,096 things" in report


def test_both_encodings_are_read_wherever_a_read_ends():
    # Reads end inside these characters, and after letters that could begin one.
    shown, report = view((b"\xe9\x94" + "é日😀".encode()) * (SIZE // 11), "--windows-1252")
    assert shown == "é”é日😀" * (SIZE // 11) + "\r\n" and "nothing suspicious" in report


run_tests(globals())
