#!/usr/bin/env python3
"""Tests --windows-1252 with real viewers, since a simulated one can print only UTF-8."""
import sys

sys.dont_write_bytecode = True
from fake_terminal import Terminal
from harness import run, run_tests

CLEAN = "safeview: nothing suspicious was found.\n"


def test_letters_and_punctuation_are_ordinary_text():
    for script, shown in (
        (r"printf 'The caf\351 owner said \223no\224 \226 it\222s \2005.\n' > story.txt; cat story.txt",
         "The café owner said “no” – it’s €5.\r\n"),
        (r"printf 'Zo\303\253, \305\222uvre and Zo\353, \214uvre: caf\351'", "Zoë, Œuvre and Zoë, Œuvre: café\r\n"),
        (r"printf '\033[1m\253D\351j\340 vu\273\033[m, 25 \260C\205\n'", "\033[1m«Déjà vu»\033[0m, 25 °C…\r\n"),
    ):
        assert run("--windows-1252", "sh", "-c", script) == (shown, CLEAN)


def test_they_are_in_the_words_around_a_finding():
    script = r"printf 'Ren\351e said \033]52;c;aGk=\007\223no\224.\n'"
    shown, report = run("--limit", "5", "--windows-1252", "sh", "-c", script)
    assert shown == "Renée said “no”.\r\n" and "at: Renée said [HERE]“no”." in report


def test_a_blocked_sequence_is_quoted_as_bytes():
    assert "  <ESC>]0;<E9><BEL>\n    at: é[HERE]\n" in run("--windows-1252", "cat", data=b"\xe9\x1b]0;\xe9\x07")[1]


def test_each_byte_is_the_character_that_python_says():
    text = " ".join(bytes(range(0x80, 0x100)).decode("cp1252", "ignore"))
    assert run("--windows-1252", "cat", data=text.encode("cp1252")) == run("cat", data=text.encode())


def test_a_last_letter_is_shown_while_the_viewer_waits():
    terminal = Terminal("--windows-1252", "sh", "-c", r"printf 'caf\351'; read reply")
    terminal.expect("café".encode())
    terminal.type(b"\r")
    assert b"nothing suspicious" in terminal.finish()


def test_a_character_that_a_pause_cuts_in_two_is_reported():
    shown, report = run("--windows-1252", "sh", "-c", r"printf 'caf\303'; sleep 3; printf '\251\n'")
    assert shown == "cafÃ\033[38;5;16m\033[48;5;226m<A9>\033[0m\r\n" and "safeview: 1 thing was" in report


def test_without_the_option_they_are_stray():
    shown, report = run("cat", data=b"caf\xe9\n")
    assert "<E9>" in shown and "1 thing was" in report


def test_keys_and_piped_input_reach_the_viewer_unchanged():
    assert run("--windows-1252", "od", "-An", "-tx1", data=b"\xe9\x93\xc3\xa9") == (" e9 93 c3 a9\r\n", CLEAN)
    terminal = Terminal("--windows-1252", "sh", "-c", "stty raw -echo; echo ready; head -c 4 | od -An -tx1")
    terminal.expect(b"ready")
    terminal.type(b"\xe9\x93\xc3\xa9")
    terminal.expect(b" e9 93 c3 a9")
    terminal.finish()


run_tests(globals())
