#!/usr/bin/env python3
"""Runs real viewers through the relay, with tmux as the real terminal."""
import os
import random
import re
import shutil
import string
import subprocess
import sys
import time

sys.dont_write_bytecode = True
from harness import ENVIRONMENT, run, run_tests, write

missing = [name for name in ("tmux", "less", "more", "vim") if not shutil.which(name)]
if missing:
    with open(os.environ["SKIP_FILE"], "w") as reason:
        reason.write(f"this needs {', '.join(missing)}")
    sys.exit(0)

CLEAN = "nothing suspicious was found"
HIGHLIGHT = "\033[48;5;226m"

STORIES = {
    "story.txt": "".join(f"line {number} is \033[32mgreen\033[m\n" for number in range(1, 201)),
    "plain.txt": "".join(f"line {number} is plain{' and long' * 12 * (number == 2)}\n" for number in range(1, 201)),
    "numbers.txt": "".join(f"line {number}\n" for number in range(1, 301)),
    "marks.txt": "".join(
        f"Line {number} \u200fthe minister\u200e said that the \u200fbudget\u200e would pass by Friday night.\n"
        for number in range(1, 100)
    ),
    "total.txt": "The real total was 900.\nx" + "\u200b" * 400 + "y\nThe total was 100.\n",
    "edges.txt": "\u202e\n\u202estart\nend\u202e\n日本\u202e\n" + "f" * 80 + "\u202e\n" + "w" * 80 + "\u202eraps\n",
    "hostile.txt": "He said \033]52;c;aGk=\007nothing\033[6n\033[c.\nShe paid \033[8mtwice\033[m.\n",
}


class Window:
    """Runs a shell command in a tmux server of its own."""

    count = 0

    def __init__(self, command, rows=24):
        Window.count += 1
        self.socket = f"socket{Window.count}"
        self.tmux("start", ";", "set", "-s", "set-clipboard", "on", ";",
                  "new", "-d", "-x", "80", "-y", str(rows), f"{command}; sleep 60")

    def tmux(self, *arguments):
        command = ["tmux", "-u", "-f", "/dev/null", "-S", self.socket, *arguments]
        return subprocess.run(command, env=ENVIRONMENT, capture_output=True, text=True, check=True).stdout

    def expect(self, *texts):
        """Waits for the texts, in the screen's words or in its words with their colors."""
        deadline = time.monotonic() + 30
        while True:
            screen = self.tmux("capture-pane", "-p", ";", "capture-pane", "-p", "-e")
            if all(text in screen for text in texts):
                return screen
            assert time.monotonic() < deadline, f"no {texts!r} in\n{screen}"
            time.sleep(0.05)

    def press(self, key, *texts):
        self.tmux("send-keys", key)
        return self.expect(*texts)

    def rows(self):
        """Returns the text of each row, without the hidden characters that these tests use."""
        screen = re.sub("[\u200b\u200e\u200f\u202e]", "", self.tmux("capture-pane", "-p"))
        return [row.rstrip() for row in screen.splitlines()]

    def lines(self):
        """Returns the lines of the scrollback and the screen, each joined where it wraps."""
        return [line.rstrip() for line in self.tmux("capture-pane", "-p", "-J", "-S", "-").rstrip().splitlines()]

    def highlights(self):
        """Returns the first character of each highlighted stretch."""
        # Within one capture, tmux doesn't repeat a color that carries on from the row before.
        rows = [self.tmux("capture-pane", "-p", "-e", "-N", "-S", str(row), "-E", str(row)) for row in range(24)]
        return "".join(re.findall(re.escape(HIGHLIGHT) + "(.)", "".join(rows)))

    def __enter__(self):
        return self

    def __exit__(self, *_):
        self.tmux("kill-server")


def test_the_hostile_file_does_its_harm_without_the_relay():
    with Window('cat hostile.txt; read reply; echo "typed $reply" | cat -v') as window:
        window.expect("She paid", "^[[?1;2c")
        window.press("Enter", "typed ^[[1;16R")
        assert "hi" in window.tmux("list-buffers")


def test_it_does_none_through_the_relay():
    with Window('"$PROGRAM" cat hostile.txt; read reply; echo "typed <$reply>"') as window:
        screen = window.expect("\033[48;5;226mtwice", "at: He said [HERE]nothing.", "2 things were")
        assert "\033[8m" not in screen
        window.press("Enter", "typed <>")
        assert window.tmux("list-buffers") == ""


def test_a_file_cannot_erase_the_report_before_it():
    write("a.txt", "He said \033]52;c;aGk=\007no.\n")
    write("b.txt", "\033[6A\033[JThe mayor spoke.\n")
    for viewer in "cat", "more -e", "less -rFX":
        with Window(f'echo prompt; "$PROGRAM" cat a.txt; "$PROGRAM" {viewer} b.txt') as window:
            window.expect(CLEAN)
            assert window.lines() == [
                "prompt", "He said no.",
                "Blocked: clipboard access", "  <ESC>]52;c;aGk=<BEL>", "    at: He said [HERE]no.", "",
                "safeview: 1 thing was blocked or exposed.", "The mayor spoke.", f"safeview: {CLEAN}.",
            ], window.lines()


def test_less_pages_in_color():
    with Window('echo before; "$PROGRAM" less -R story.txt') as window:
        window.expect("line 23 is \033[32mgreen", "story.txt")
        window.press("Down", "line 24 ", "\n:")
        window.press("NPage", "line 47 ", "\n:")
        window.press("G", "line 200 ", "(END)")
        window.press("b", "line 155 ", "\n:")
        assert "line" not in window.press("q", "before", CLEAN)


def test_more_pages():
    with Window('"$PROGRAM" more numbers.txt') as window:
        window.expect("line 23\n--More--")
        for key, last in (" ", 46), ("Enter", 47), (" ", 70), ("b", 46):
            window.press(key, f"line {last}\n--More--")
        window.press("q", CLEAN)


def test_reading_to_the_end_in_more_is_not_suspicious():
    for count in 0, 1, 22, 23, 24, 40:
        write("short.txt", "".join(f"line {number}\n" for number in range(count)))
        for command in '"$PROGRAM" more short.txt', '"$PROGRAM" more -d short.txt', 'cat short.txt | "$PROGRAM" more':
            with Window(command) as window:
                if count > 23:
                    window.expect("--More--")
                    window.press(" ")
                window.expect("(END)")
                assert CLEAN in window.press("q", "safeview: "), (command, count)


def test_viewers_page_below_earlier_lines_as_they_do_without_the_relay():
    start = "seq -f 'earlier %g' 9;"
    for viewer, prompt, turns in (
        ("less -X plain.txt", "plain.txt", (("j", "23 is plain\n:"), ("k", "22 is plain\n:"), ("G", "(END)"))),
        ("less -X numbers.txt", "numbers.txt", (("/9", "\n/9"), ("Enter", "31\n:"), ("g", "23\n:"))),
        ("less -Xc numbers.txt", "numbers.txt", ((" ", "46\n:"),)),
        ("more -c numbers.txt", "--More--", ((" ", "46\n--More--"),)),
        ("more -p numbers.txt", "--More--", ((" ", "46\n--More--"),)),
    ):
        with Window(f"{start} {viewer}") as bare, Window(f'{start} "$PROGRAM" {viewer}') as window:
            for each in bare, window:
                each.expect(prompt)
            assert window.rows() == bare.rows(), window.rows()
            for keys, text in turns:
                for each in bare, window:
                    each.press(keys, text)
                assert window.rows() == bare.rows(), window.rows()
            window.press("q", CLEAN)
            assert window.lines()[:9] == [f"earlier {number}" for number in range(1, 10)], window.lines()


def test_a_question_in_a_file_presses_no_keys_in_a_pager():
    for pager, question, prompt in ("more", "\033[c", "--More--"), ("less -r", "\033[6n", "asks.txt"):
        lines = [f"line {number}" for number in range(2, 201)]
        write("asks.txt", "\n".join([f"He said {question}no.", *lines, ""]))
        with Window(f'"$PROGRAM" {pager} asks.txt') as window:
            window.expect(prompt)
            time.sleep(0.5)  # An answer would have come by now.
            assert window.rows()[:23] == ["He said no.", *lines[:22]], window.rows()
            window.press(" ", "line 46\n")
            window.press("q", CLEAN)


def test_hidden_characters_cost_no_text_in_less():
    pages = ((" ", "Line 46 "), (" ", "Line 69 "), ("b", "Line 24 "), ("g", "Line 1 "), ("/Line 70\r", "Line 92 "))
    for name, turns, highlights, marker in (
        ("marks.txt", pages, " r t" * 23, "<U+200F>"),
        ("total.txt", (), "x", "<U+200B>" * 3),
        ("edges.txt", (), " sd fw", "<U+202E>"),
    ):
        command = f'"$PROGRAM" less -R {name} 2> report; echo ended'
        with Window(f"less -R {name}") as bare, Window(command) as window:
            for each in bare, window:
                each.expect(name)
            assert window.rows() == bare.rows(), window.rows()
            assert window.highlights() == highlights, window.highlights()
            for keys, text in turns:
                for each in bare, window:
                    each.press(keys, text, "night.\n:")
                assert window.rows() == bare.rows(), window.rows()
                assert window.highlights() == highlights, window.highlights()
            window.press("q", "ended")
        report = open("report").read()
        assert marker in report and "erased" not in report, report


def test_a_search_in_less_is_not_suspicious():
    for search, found in ("/line 200", "line 222"), ("/line 10", "line 32"), ("?line 20", "line 231"):
        with Window('"$PROGRAM" less numbers.txt') as window:
            window.expect("line 23", "numbers.txt")
            if search[0] == "?":
                window.press("G", "(END)")
            window.press(search, "\n" + search)
            window.press("Enter", found + "\n:")
            window.press("q", CLEAN)


def test_no_way_of_starting_less_at_a_line_is_suspicious():
    options = "+/", "++/", "+?", "-p ", "-p", "-Rp ", "-X -Np", "--pattern=", "--pattern ", "--pat "
    patterns = "30", "'^line 30$'", "'line  *30'", "'30|é日'", "'!line 1'", "'@!line 1'"
    for start in "+50", "+50g", "+50%", "+G", *(option + pattern for option in options for pattern in patterns):
        if start.startswith("++/'@"):
            continue  # less itself opens the first file again and again, without end.
        with Window(f'"$PROGRAM" less {start} numbers.txt') as window:
            window.expect("numbers.txt")
            assert CLEAN in window.press("q", "safeview: "), (start, window.rows())


def test_repeating_a_search_is_not_suspicious():
    with Window('"$PROGRAM" less numbers.txt') as window:
        window.expect("numbers.txt")
        window.press("/00", "\n/00")
        for key, last in ("Enter", 122), ("n", 222), ("N", 122):
            window.press(key, f"line {last}\n:")
        window.press("q", CLEAN)
    with Window('"$PROGRAM" vim --clean -n -R numbers.txt') as window:
        window.expect("Top")
        window.press("/00", "\n/00")
        for key, line in ("Enter", 100), ("n", 200), ("N", 100):
            window.press(key, f" {line},7 ")
        window.press(":q", "\n:q")
        window.press("Enter", CLEAN)


def test_changing_files_in_less_is_not_suspicious():
    with Window('"$PROGRAM" less -R story.txt plain.txt') as window:
        window.expect("file 1 of 2")
        for key, prompt in ("n", "file 2 of 2"), ("p", "file 1 of 2"):
            window.press(":", "\n :")
            window.press(key, prompt)
        window.press("q", CLEAN)


def test_a_scrolling_region_is_undone_even_if_the_window_changed_its_width():
    viewer = r"""trap exit WINCH; printf "\033[2;5rready\n"; while sleep 0.1; do :; done"""
    with Window(f""" "$PROGRAM" sh -c '{viewer}' """) as window:
        window.expect("ready")
        window.tmux("resize-window", "-x", "70", "-y", "24")
        window.expect(CLEAN)
        assert window.tmux("display", "-p", "#{scroll_region_upper} #{scroll_region_lower}") == "0 23\n"


def test_no_scrolling_region_is_left_in_a_window_of_unknown_size():
    write("a.txt", "He said \033]52;c;aGk=\007no.\n\033[1;24r\033[99H")
    for command in '"$PROGRAM" cat a.txt | tee log', 'stty rows 0 cols 0; "$PROGRAM" cat a.txt':
        with Window(f"{command}; echo ended", rows=40) as window:
            screen = window.expect("ended")
            assert window.tmux("display", "-p", "#{scroll_region_upper} #{scroll_region_lower}") == "0 39\n"
            assert "  <ESC>]52;c;aGk=<BEL>\n" in screen and "blocked or exposed.\n" in screen, screen


def drawn_in_tmux(drawings, earlier=""):
    """Yields each drawing, what it leaves in a window of 10 by 5 that has the earlier text, and its report."""
    with Window("true") as window:
        for drawing in drawings:
            write("drawing.txt", drawing)
            # The reply to the question shows that tmux has drawn all that came before it.
            command = (f"printf '{earlier}';"
                       r""" "$PROGRAM" --limit 999 cat drawing.txt 2> report; stty raw -echo; printf '\033[5n';"""
                       f"head -c 4 > /dev/null; tmux -S {window.socket} wait -S drawn; sleep 60")
            shown = window.tmux("new", "-d", "-s", "small", "-x", "10", "-y", "5", command, ";", "wait", "drawn", ";",
                                "capture-pane", "-t", "small", "-p", "-S", "-", ";", "kill-session", "-t", "small")
            yield drawing, shown, open("report").read()


def lost_in_tmux(drawings):
    """Returns each drawing that has a letter which is neither in the window nor quoted as erased."""
    lost = []
    for drawing, shown, report in drawn_in_tmux(drawings):
        quoted = "".join(re.findall(r"^  (\S.*?)(?:  \(\d+ times\))?$", report, re.MULTILINE))
        text = re.sub("\033(\\[[ -?]*)?.", "", drawing)
        if any(letter.isalpha() and letter not in shown + quoted for letter in text):
            lost.append(drawing)
    return lost


def test_what_tmux_does_differently_erases_nothing_unreported():
    lost = lost_in_tmux([
        "\033[Ino\r\033[2X",  # It ignores a request for the next tab stop.
        "\nn\033[H\033[4h0123456789x",  # It doesn't insert the character that wraps.
        "日\r\033[Xжы",  # It keeps the second half of a wide character, and later blanks the cell before.
        "\033[4h日\bж\033[4lы",
    ])
    assert not lost, lost


def random_drawing(generator):
    """Prints each letter only once, so that it can be looked for."""
    narrow = [*string.ascii_letters, *map(chr, range(0x100, 0x1a0))]
    wide = [*map(chr, range(0x4e00, 0x4f00))]
    generator.shuffle(narrow)
    escapes = "M 7 8 [K [1K [J [1J [H [2;3r [1;3r [r [4h [4l [?7l [?7h [?1049h [?1049l".split()
    steps = (
        lambda: "".join(generator.choice((narrow, narrow, wide)).pop() for _ in range(generator.randint(1, 10))),
        lambda: f"\033[{generator.choice((1, 1, 2, 3, 5, 9, 12))}{generator.choice('ABCDEFGdIZ@PXLMST')}",
        lambda: "\033" + generator.choice(escapes),
        lambda: generator.choice(" \b\t\r\n\v"),
    )
    return "".join(step() for step in generator.choices(steps, (3, 3, 2, 1), k=generator.randint(3, 20)))


def test_whatever_is_drawn_each_letter_ends_up_in_tmux_or_in_the_report():
    generator = random.Random(1)
    lost = lost_in_tmux(random_drawing(generator) for _ in range(800))
    assert not lost, (len(lost), min(lost, key=len))


def test_a_wrap_that_tmux_leaves_out_is_no_way_to_an_earlier_line():
    drawings = "\U0001ccf0" * 11 + "\033[A\033[2K", "x" * 10 + "\U0001ccf0\033[A\033[2K"
    for drawn, shown, _ in drawn_in_tmux(drawings, "one\ntwo\n"):
        assert shown.startswith("one\ntwo\n"), (drawn, shown)


def test_whatever_is_drawn_tmux_keeps_what_was_printed_before():
    generator = random.Random(2)

    def drawing():
        # tmux gives these fewer columns than the relay does.
        narrower = generator.choice(("", "\U0001ccf0", "\u05d0\u200d")) * generator.randint(1, 25)
        back = generator.choice(("", "\b", "\033[D", "\033[A", "\033M", "\b\033[A")) * generator.randint(1, 3)
        return f"{'x' * generator.choice((0, 0, 10, 11))}{narrower}{back}{random_drawing(generator)}"

    for earlier in "one\ntwo\n", "one\nname:", "1\n2\n3\n4\n5\n6\n":
        for drawn, shown, _ in drawn_in_tmux((drawing() for _ in range(200)), earlier):
            assert shown.startswith(earlier), (drawn, shown)


def test_tmux_conceals_nothing_on_a_line_that_a_check_passes():
    generator = random.Random(3)
    pieces = "38;2", "48;5", "58;2", "38:2:", "4", "8", "28", "0", "", "200", "0" * 70, ";" * 30
    lines = []
    for _ in range(20000):
        style = "".join(generator.choice(";;:") + generator.choice(pieces) for _ in range(generator.randint(1, 5)))
        lines.append(f"\033[{generator.choice((0, 8))}m\033[{style[1:]}mword\033[m\n")
    listed, _ = run("--check", "--limit", "99999", "-", data="".join(lines).encode(), exit_code=1)
    found = set(map(int, re.findall(r"^-:(\d+):", listed, re.MULTILINE)))
    passed = sorted({line for number, line in enumerate(lines, 1) if number not in found})
    write("styles.txt", "".join(passed))
    with Window("cat styles.txt; echo ended", rows=len(passed) + 2) as window:
        window.expect("ended")
        for line, row in zip(passed, window.tmux("capture-pane", "-p", "-e").splitlines()):
            assert not re.search(r"\033\[(?![345]8;)([\d:]+;)*8[;m]", row), (line, row)


def test_vim_pages():
    for setting in "", "TERM=xterm", "TERM=vt100":  # vim asks questions of xterm. vt100 has no alternate screen.
        with Window(f'{setting} "$PROGRAM" vim --clean -n -R plain.txt') as window:
            window.expect("line 22 ", "Top")
            window.press("G", "line 200 ", "Bot")
            window.press(":", "\n:")
            window.press("q", "\n:q")
            window.press("Enter", CLEAN)


run_tests(globals(), STORIES)
