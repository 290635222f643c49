#!/usr/bin/env python3
"""Tries awkward and random drawing and styles in tmux, to see that it does what safeview expects."""
import random
import re
import string
import sys

sys.dont_write_bytecode = True
from harness import run, run_tests, write
from tmux_window import Window, skip_without


def drawn_in_tmux(drawings, earlier=""):
    """Yields each drawing, what it leaves in a window of 10 by 5 that has the earlier text, and its report."""
    with Window("true") as window:
        for drawing in drawings:
            write("drawing.txt", drawing)
            # The reply to the question shows that tmux has drawn all that came before it.
            command = (f"printf '{earlier}';"
                       r""" "$PROGRAM" --limit 999 cat drawing.txt 2> report; stty raw -echo; printf '\033[5n';"""
                       f"head -c 4 > /dev/null; tmux -S {window.socket} wait -S drawn; sleep 60")
            shown = window.tmux("new", "-d", "-s", "small", "-x", "10", "-y", "5", command, ";", "wait", "drawn", ";",
                                "capture-pane", "-t", "small", "-p", "-S", "-", ";", "kill-session", "-t", "small")
            yield drawing, shown, open("report").read()


def lost_in_tmux(drawings):
    """Returns each drawing that has a letter which is neither in the window nor quoted as erased."""
    lost = []
    for drawing, shown, report in drawn_in_tmux(drawings):
        quoted = "".join(re.findall(r"^  (\S.*?)(?:  \(\d+ times\))?$", report, re.MULTILINE))
        text = re.sub("\033(\\[[ -?]*)?.", "", drawing)
        if any(letter.isalpha() and letter not in shown + quoted for letter in text):
            lost.append(drawing)
    return lost


def test_what_tmux_does_differently_erases_nothing_unreported():
    lost = lost_in_tmux([
        "\033[Ino\r\033[2X",  # It ignores a request for the next tab stop.
        "\nn\033[H\033[4h0123456789x",  # It doesn't insert the character that wraps.
        "日\r\033[Xжы",  # It keeps the second half of a wide character, and later blanks the cell before.
        "\033[4h日\bж\033[4lы",
    ])
    assert not lost, lost


def random_drawing(generator):
    """Prints each letter only once, so that it can be looked for."""
    narrow = [*string.ascii_letters, *map(chr, range(0x100, 0x1a0))]
    wide = [*map(chr, range(0x4e00, 0x4f00))]
    generator.shuffle(narrow)
    escapes = "M 7 8 [K [1K [J [1J [H [2;3r [1;3r [r [4h [4l [?7l [?7h [?1049h [?1049l".split()
    steps = (
        lambda: "".join(generator.choice((narrow, narrow, wide)).pop() for _ in range(generator.randint(1, 10))),
        lambda: f"\033[{generator.choice((1, 1, 2, 3, 5, 9, 12))}{generator.choice('ABCDEFGdIZ@PXLMST')}",
        lambda: "\033" + generator.choice(escapes),
        lambda: generator.choice(" \b\t\r\n\v"),
    )
    return "".join(step() for step in generator.choices(steps, (3, 3, 2, 1), k=generator.randint(3, 20)))


def test_whatever_is_drawn_each_letter_ends_up_in_tmux_or_in_the_report():
    generator = random.Random(1)
    lost = lost_in_tmux(random_drawing(generator) for _ in range(800))
    assert not lost, (len(lost), min(lost, key=len))


def test_a_wrap_that_tmux_leaves_out_is_no_way_to_an_earlier_line():
    drawings = "\U0001ccf0" * 11 + "\033[A\033[2K", "x" * 10 + "\U0001ccf0\033[A\033[2K"
    for drawn, shown, _ in drawn_in_tmux(drawings, "one\ntwo\n"):
        assert shown.startswith("one\ntwo\n"), (drawn, shown)


def test_whatever_is_drawn_tmux_keeps_what_was_printed_before():
    generator = random.Random(2)

    def drawing():
        # tmux gives these fewer columns than the relay does.
        narrower = generator.choice(("", "\U0001ccf0", "\u05d0\u200d")) * generator.randint(1, 25)
        back = generator.choice(("", "\b", "\033[D", "\033[A", "\033M", "\b\033[A")) * generator.randint(1, 3)
        return f"{'x' * generator.choice((0, 0, 10, 11))}{narrower}{back}{random_drawing(generator)}"

    for earlier in "one\ntwo\n", "one\nname:", "1\n2\n3\n4\n5\n6\n":
        for drawn, shown, _ in drawn_in_tmux((drawing() for _ in range(200)), earlier):
            assert shown.startswith(earlier), (drawn, shown)


def test_tmux_conceals_nothing_on_a_line_that_a_check_passes():
    generator = random.Random(3)
    pieces = "38;2", "48;5", "58;2", "38:2:", "4", "8", "28", "0", "", "200", "0" * 70, ";" * 30
    lines = []
    for _ in range(20000):
        style = "".join(generator.choice(";;:") + generator.choice(pieces) for _ in range(generator.randint(1, 5)))
        lines.append(f"\033[{generator.choice((0, 8))}m\033[{style[1:]}mword\033[m\n")
    listed, _ = run("--check", "--limit", "99999", "-", data="".join(lines).encode(), exit_code=1)
    found = set(map(int, re.findall(r"^-:(\d+):", listed, re.MULTILINE)))
    passed = sorted({line for number, line in enumerate(lines, 1) if number not in found})
    write("styles.txt", "".join(passed))
    with Window("cat styles.txt; echo ended", rows=len(passed) + 2) as window:
        window.expect("ended")
        for line, row in zip(passed, window.tmux("capture-pane", "-p", "-e").splitlines()):
            assert not re.search(r"\033\[(?![345]8;)([\d:]+;)*8[;m]", row), (line, row)


skip_without("tmux")
run_tests(globals())
