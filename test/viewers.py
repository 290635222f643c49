#!/usr/bin/env python3
"""Runs real viewers through the relay, with tmux as the real terminal."""
import sys
import time

sys.dont_write_bytecode = True
from harness import run_tests, write
from tmux_window import Window, skip_without

CLEAN = "nothing suspicious was found"

STORIES = {
    "story.txt": "".join(f"line {number} is \033[32mgreen\033[m\n" for number in range(1, 201)),
    "plain.txt": "".join(f"line {number} is plain{' and long' * 12 * (number == 2)}\n" for number in range(1, 201)),
    "numbers.txt": "".join(f"line {number}\n" for number in range(1, 301)),
    "marks.txt": "".join(
        f"Line {number} \u200fthe minister\u200e said that the \u200fbudget\u200e would pass by Friday night.\n"
        for number in range(1, 100)
    ),
    "total.txt": "The real total was 900.\nx" + "\u200b" * 400 + "y\nThe total was 100.\n",
    "edges.txt": "\u202e\n\u202estart\nend\u202e\n日本\u202e\n" + "f" * 80 + "\u202e\n" + "w" * 80 + "\u202eraps\n",
    "hostile.txt": "He said \033]52;c;aGk=\007nothing\033[6n\033[c.\nShe paid \033[8mtwice\033[m.\n",
}


def test_the_hostile_file_does_its_harm_without_the_relay():
    with Window('cat hostile.txt; read reply; echo "typed $reply" | cat -v') as window:
        window.expect("She paid", "^[[?1;2c")
        window.press("Enter", "typed ^[[1;16R")
        assert "hi" in window.tmux("list-buffers")


def test_it_does_none_through_the_relay():
    with Window('"$PROGRAM" cat hostile.txt; read reply; echo "typed <$reply>"') as window:
        screen = window.expect("\033[48;5;226mtwice", "at: He said [HERE]nothing.", "2 things were")
        assert "\033[8m" not in screen
        window.press("Enter", "typed <>")
        assert window.tmux("list-buffers") == ""


def test_a_file_cannot_erase_the_report_before_it():
    write("a.txt", "He said \033]52;c;aGk=\007no.\n")
    write("b.txt", "\033[6A\033[JThe mayor spoke.\n")
    for viewer in "cat", "more -e", "less -rFX":
        with Window(f'echo prompt; "$PROGRAM" cat a.txt; "$PROGRAM" {viewer} b.txt') as window:
            window.expect(CLEAN)
            assert window.lines() == [
                "prompt", "He said no.",
                "Blocked: clipboard access", "  <ESC>]52;c;aGk=<BEL>", "    at: He said [HERE]no.", "",
                "safeview: 1 thing was blocked or exposed.", "The mayor spoke.", f"safeview: {CLEAN}.",
            ], window.lines()


def test_less_pages_in_color():
    with Window('echo before; "$PROGRAM" less -R story.txt') as window:
        window.expect("line 23 is \033[32mgreen", "story.txt")
        window.press("Down", "line 24 ", "\n:")
        window.press("NPage", "line 47 ", "\n:")
        window.press("G", "line 200 ", "(END)")
        window.press("b", "line 155 ", "\n:")
        assert "line" not in window.press("q", "before", CLEAN)


def test_more_pages():
    with Window('"$PROGRAM" more numbers.txt') as window:
        window.expect("line 23\n--More--")
        for key, last in (" ", 46), ("Enter", 47), (" ", 70), ("b", 46):
            window.press(key, f"line {last}\n--More--")
        window.press("q", CLEAN)


def test_reading_to_the_end_in_more_is_not_suspicious():
    for count in 0, 1, 22, 23, 24, 40:
        write("short.txt", "".join(f"line {number}\n" for number in range(count)))
        for command in '"$PROGRAM" more short.txt', '"$PROGRAM" more -d short.txt', 'cat short.txt | "$PROGRAM" more':
            with Window(command) as window:
                if count > 23:
                    window.expect("--More--")
                    window.press(" ")
                window.expect("(END)")
                assert CLEAN in window.press("q", "safeview: "), (command, count)


def test_viewers_page_below_earlier_lines_as_they_do_without_the_relay():
    start = "seq -f 'earlier %g' 9;"
    for viewer, prompt, turns in (
        ("less -X plain.txt", "plain.txt", (("j", "23 is plain\n:"), ("k", "22 is plain\n:"), ("G", "(END)"))),
        ("less -X numbers.txt", "numbers.txt", (("/9", "\n/9"), ("Enter", "31\n:"), ("g", "23\n:"))),
        ("less -Xc numbers.txt", "numbers.txt", ((" ", "46\n:"),)),
        ("more -c numbers.txt", "--More--", ((" ", "46\n--More--"),)),
        ("more -p numbers.txt", "--More--", ((" ", "46\n--More--"),)),
    ):
        with Window(f"{start} {viewer}") as bare, Window(f'{start} "$PROGRAM" {viewer}') as window:
            for each in bare, window:
                each.expect(prompt)
            assert window.rows() == bare.rows(), window.rows()
            for keys, text in turns:
                for each in bare, window:
                    each.press(keys, text)
                assert window.rows() == bare.rows(), window.rows()
            window.press("q", CLEAN)
            assert window.lines()[:9] == [f"earlier {number}" for number in range(1, 10)], window.lines()


def test_a_question_in_a_file_presses_no_keys_in_a_pager():
    for pager, question, prompt in ("more", "\033[c", "--More--"), ("less -r", "\033[6n", "asks.txt"):
        lines = [f"line {number}" for number in range(2, 201)]
        write("asks.txt", "\n".join([f"He said {question}no.", *lines, ""]))
        with Window(f'"$PROGRAM" {pager} asks.txt') as window:
            window.expect(prompt)
            time.sleep(0.5)  # An answer would have come by now.
            assert window.rows()[:23] == ["He said no.", *lines[:22]], window.rows()
            window.press(" ", "line 46\n")
            window.press("q", CLEAN)


def test_hidden_characters_cost_no_text_in_less():
    pages = ((" ", "Line 46 "), (" ", "Line 69 "), ("b", "Line 24 "), ("g", "Line 1 "), ("/Line 70\r", "Line 92 "))
    for name, turns, highlights, marker in (
        ("marks.txt", pages, " r t" * 23, "<U+200F>"),
        ("total.txt", (), "x", "<U+200B>" * 3),
        ("edges.txt", (), " sd fw", "<U+202E>"),
    ):
        command = f'"$PROGRAM" less -R {name} 2> report; echo ended'
        with Window(f"less -R {name}") as bare, Window(command) as window:
            for each in bare, window:
                each.expect(name)
            assert window.rows() == bare.rows(), window.rows()
            assert window.highlights() == highlights, window.highlights()
            for keys, text in turns:
                for each in bare, window:
                    each.press(keys, text, "night.\n:")
                assert window.rows() == bare.rows(), window.rows()
                assert window.highlights() == highlights, window.highlights()
            window.press("q", "ended")
        report = open("report").read()
        assert marker in report and "erased" not in report, report


def test_a_search_in_less_is_not_suspicious():
    for search, found in ("/line 200", "line 222"), ("/line 10", "line 32"), ("?line 20", "line 231"):
        with Window('"$PROGRAM" less numbers.txt') as window:
            window.expect("line 23", "numbers.txt")
            if search[0] == "?":
                window.press("G", "(END)")
            window.press(search, "\n" + search)
            window.press("Enter", found + "\n:")
            window.press("q", CLEAN)


def test_no_way_of_starting_less_at_a_line_is_suspicious():
    options = "+/", "++/", "+?", "-p ", "-p", "-Rp ", "-X -Np", "--pattern=", "--pattern ", "--pat "
    patterns = "30", "'^line 30$'", "'line  *30'", "'30|é日'", "'!line 1'", "'@!line 1'"
    for start in "+50", "+50g", "+50%", "+G", *(option + pattern for option in options for pattern in patterns):
        if start.startswith("++/'@"):
            continue  # less itself opens the first file again and again, without end.
        with Window(f'"$PROGRAM" less {start} numbers.txt') as window:
            window.expect("numbers.txt")
            assert CLEAN in window.press("q", "safeview: "), (start, window.rows())


def test_repeating_a_search_is_not_suspicious():
    with Window('"$PROGRAM" less numbers.txt') as window:
        window.expect("numbers.txt")
        window.press("/00", "\n/00")
        for key, last in ("Enter", 122), ("n", 222), ("N", 122):
            window.press(key, f"line {last}\n:")
        window.press("q", CLEAN)
    with Window('"$PROGRAM" vim --clean -n -R numbers.txt') as window:
        window.expect("Top")
        window.press("/00", "\n/00")
        for key, line in ("Enter", 100), ("n", 200), ("N", 100):
            window.press(key, f" {line},7 ")
        window.press(":q", "\n:q")
        window.press("Enter", CLEAN)


def test_changing_files_in_less_is_not_suspicious():
    with Window('"$PROGRAM" less -R story.txt plain.txt') as window:
        window.expect("file 1 of 2")
        for key, prompt in ("n", "file 2 of 2"), ("p", "file 1 of 2"):
            window.press(":", "\n :")
            window.press(key, prompt)
        window.press("q", CLEAN)


def test_a_scrolling_region_is_undone_even_if_the_window_changed_its_width():
    viewer = r"""trap exit WINCH; printf "\033[2;5rready\n"; while sleep 0.1; do :; done"""
    with Window(f""" "$PROGRAM" sh -c '{viewer}' """) as window:
        window.expect("ready")
        window.tmux("resize-window", "-x", "70", "-y", "24")
        window.expect(CLEAN)
        assert window.tmux("display", "-p", "#{scroll_region_upper} #{scroll_region_lower}") == "0 23\n"


def test_no_scrolling_region_is_left_in_a_window_of_unknown_size():
    write("a.txt", "He said \033]52;c;aGk=\007no.\n\033[1;24r\033[99H")
    for command in '"$PROGRAM" cat a.txt | tee log', 'stty rows 0 cols 0; "$PROGRAM" cat a.txt':
        with Window(f"{command}; echo ended", rows=40) as window:
            screen = window.expect("ended")
            assert window.tmux("display", "-p", "#{scroll_region_upper} #{scroll_region_lower}") == "0 39\n"
            assert "  <ESC>]52;c;aGk=<BEL>\n" in screen and "blocked or exposed.\n" in screen, screen


def test_vim_pages():
    for setting in "", "TERM=xterm", "TERM=vt100":  # vim asks questions of xterm. vt100 has no alternate screen.
        with Window(f'{setting} "$PROGRAM" vim --clean -n -R plain.txt') as window:
            window.expect("line 22 ", "Top")
            window.press("G", "line 200 ", "Bot")
            window.press(":", "\n:")
            window.press("q", "\n:q")
            window.press("Enter", CLEAN)


skip_without("tmux", "less", "more", "vim")
run_tests(globals(), STORIES)
