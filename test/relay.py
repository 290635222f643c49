#!/usr/bin/env python3
"""Tests what only a real kernel shows: terminals, signals, pipes and full buffers."""
import fcntl
import os
import signal
import sys
import termios
import time

sys.dont_write_bytecode = True
from fake_terminal import REPLIES, Terminal
from harness import ENVIRONMENT, run, run_tests, write


def test_the_viewer_has_its_own_terminal():
    terminal = Terminal("sh", "-c", r"tty; printf 'a\033]52;c;aGk=\007b' > /dev/tty; exit 7")
    real = os.ttyname(terminal.slave).encode()
    received = terminal.finish(7)
    assert b"/dev/pts/" in received and real + b"\r" not in received
    assert b"ab" in received and b"\033]52" not in received


def test_the_size_follows_the_window():
    terminal = Terminal("sh", "-c", "trap 'stty size; exit' WINCH; stty size; while sleep 0.1; do :; done")
    terminal.expect(b"24 80")
    terminal.resize(50, 132)
    terminal.expect(b"50 132")
    terminal.finish()


def test_ctrl_c_gets_through_a_flood():
    terminal = Terminal("yes")
    terminal.expect(b"y\r\n" * 1000)
    terminal.type(b"\x03")
    terminal.finish(130)


def test_piped_input_is_data_and_not_keys():
    reader, writer = os.pipe()
    os.write(writer, b"piped \x03 text\n")
    os.close(writer)
    terminal = Terminal("sh", "-c", 'cat; read key < /dev/tty; echo "got $key"', stdin=reader)
    terminal.expect(b"<03>")
    terminal.type(b"typed\r")
    terminal.expect(b"got typed")
    terminal.finish()


def test_a_long_paste_reaches_a_viewer_that_is_busy_printing():
    terminal = Terminal("sh", "-c", "stty raw -echo; echo ready; seq 200000; head -c 300000 | wc -c")
    terminal.expect(b"ready")
    os.set_blocking(terminal.master, False)
    left = 300000

    def type_more():
        nonlocal left
        try:
            left -= os.write(terminal.master, b"k" * left)
        except BlockingIOError:
            pass
        return left == 0

    terminal.read_until(type_more)
    terminal.expect(b"300000")
    terminal.finish()


def test_a_question_is_answered_by_the_relay():
    script = r"printf 'ab\033[6n'; sleep 0.1; stty raw -echo; head -c 6 | tr '\033' E"
    received = Terminal("sh", "-c", script).finish()
    assert b"abE[1;3R" in received


def test_only_a_viewer_that_waits_is_answered():
    for printed, shown in (
        (r"He said \033[cno.\nShe \033[6npaid.\nkeys:", "He said no.\r\nShe paid.\r\nkeys:\r\n"),
        (r"ready\033[5n\033[c  ", "ready  E[0nE[?1;2c\r\n"),
        (r"\033[cpage\033[5n", "pageE[0n\r\n"),
    ):
        script = rf"exec < /dev/tty; stty -icanon -echo min 0 time 20; printf '{printed}'; cat | tr '\033' E; echo"
        output, report = run("sh", "-c", script)
        assert output == shown, output
        assert "harmless questions" in report and "nothing suspicious" in report


def test_a_slow_terminal_does_not_make_a_pager_seem_to_wait():
    script = r"stty raw -echo; printf '\033[c%300000s:' ''; head -c 1 | tr 'k\033' KE"
    terminal = Terminal("sh", "-c", script)
    terminal.expect(b" ")
    time.sleep(0.5)  # The relay is stuck in a write, and the prompt is still unread.
    terminal.expect(b":")
    time.sleep(0.3)
    terminal.type(b"k")
    assert b":K" in terminal.finish()


def test_the_answers_follow_the_real_cursor_and_window():
    script = r"""stty raw -echo; ask() { printf "$1"; head -c $2 | tr '\033' E; }; ask '\033[6n' 6
        trap 'ask "\033[18t" 11; exit' WINCH; echo ready; while sleep 0.1; do :; done"""
    terminal = Terminal("sh", "-c", script, replies=REPLIES.replace(b"[1;1R", b"[7;3R"))
    terminal.expect(b"E[7;3Rready")
    terminal.resize(50, 132)
    terminal.expect(b"E[8;50;132t")
    terminal.finish()


def test_an_answer_is_not_kept_for_a_program_that_starts_listening_later():
    script = r"""printf '\033[c\033]0;'; read line; stty raw -echo; sleep 0.1; echo ready; head -c 1 | tr k K"""
    terminal = Terminal("sh", "-c", script)
    terminal.expect(b"]0;")  # This is shown once the viewer counts as having stopped.
    terminal.type(b"\r")
    terminal.expect(b"ready")
    terminal.type(b"k")
    terminal.expect(b"K")
    terminal.finish()


def test_keys_are_read_one_by_one_again_after_the_relay_is_resumed():
    terminal = Terminal("sh", "-c", "stty raw -echo; echo ready; head -c 1")
    terminal.expect(b"ready")
    termios.tcsetattr(terminal.slave, termios.TCSANOW, terminal.modes_at_start)  # The shell does this.
    terminal.process.send_signal(signal.SIGCONT)
    terminal.read_until(lambda: not termios.tcgetattr(terminal.slave)[3] & termios.ICANON)
    terminal.type(b"q")
    terminal.finish()


def test_the_echo_of_keys_that_were_typed_ahead_is_not_suspicious():
    terminal = Terminal("sh", "-c", r"read line; printf '\033[H\033[2J'", replies=b"early\r" + REPLIES)
    assert b"nothing suspicious" in terminal.finish()


def test_a_viewer_that_is_not_listening_gets_no_answer():
    terminal = Terminal("sh", "-c", r"""printf 'a\033[cb\n'; read line; echo "<$line>" """)
    terminal.expect(b"ab\r\n")
    terminal.type(b"typed\r")
    terminal.expect(b"<typed>")
    assert b"1;2c" not in terminal.finish()


def test_text_in_the_color_of_this_terminal_is_exposed():
    received = Terminal("printf", r"\033[30mblack \033[38;2;253;246;227mcream").finish()
    assert b"\033[30mblack " in received
    assert b"\033[48;5;226mcream" in received and b"its background\r\n  cream\r\n" in received


def test_late_replies_are_not_taken_for_keys():
    terminal = Terminal("sh", "-c", 'echo ready; read line; echo "<$line>"', replies=b"early ")
    terminal.expect(b"ready")
    terminal.type(REPLIES + b"late\r")
    terminal.expect(b"<early late>")
    terminal.finish()


def test_replies_that_come_after_the_viewer_are_not_left_for_the_shell():
    terminal = Terminal("sh", "-c", "printf done", replies=b"")
    terminal.expect(b"done\r\n")
    terminal.type(REPLIES)
    terminal.read_until(lambda: terminal.process.poll() is not None)
    assert fcntl.ioctl(terminal.slave, termios.FIONREAD, bytes(4)) == bytes(4)
    assert b"rgb" not in terminal.finish()


def test_a_viewer_can_close_its_terminal_and_open_it_again():
    script = 'exec <&- >&- 2>&-; sleep 0.3; exec < /dev/tty > /dev/tty; echo ready; read line; echo "<$line>"'
    terminal = Terminal("sh", "-c", script)
    terminal.expect(b"ready")
    terminal.type(b"typed\r")
    terminal.expect(b"<typed>")
    terminal.finish()


def test_a_viewer_that_stops_itself_is_resumed():
    assert b"resumed" in Terminal("sh", "-c", "kill -STOP 0; echo resumed").finish()


def test_a_file_from_process_substitution_can_be_read():
    assert run("-c", '"$PROGRAM" cat <(echo text)', program="bash")[0] == "text\r\n"


def test_a_signal_restores_the_terminal():
    terminal = Terminal("sh", "-c", r"printf '\033[?1049hpage'; exec sleep 60")
    terminal.expect(b"page")
    terminal.process.send_signal(signal.SIGTERM)
    terminal.expect(b"\033[?1049l")
    terminal.finish(143)


def test_what_a_killed_viewer_left_unfinished_is_shown():
    output, report = run("sh", "-c", r"printf 'cut \033]52;c;'; kill -TERM $$", exit_code=143)
    assert output == "cut \033[38;5;16m\033[48;5;226m<ESC>\033[0m]52;c;\r\n" and "never ended" in report


def test_closing_the_window_ends_the_relay_and_the_viewer():
    terminal = Terminal("sh", "-c", "echo $$ > pid; echo ready; exec sleep 60")
    terminal.expect(b"ready")
    os.close(terminal.master)
    assert terminal.process.wait(30) == 129
    assert not os.path.exists(f"/proc/{open('pid').read().strip()}")


def test_a_process_left_behind_does_not_keep_the_relay():
    Terminal("sh", "-c", "trap '' HUP; timeout 40 yes & sleep 0.2").finish()


def test_it_works_without_a_terminal():
    text = "".join(f"{number}\n" for number in range(100000))
    assert run("cat", data=text.encode())[0] == text.replace("\n", "\r\n")


def test_what_was_blocked_is_reported_even_if_the_output_is_cut_off():
    script = r"""printf 'a\033]52;c;aGk=\007b\n%s' "$(seq 100000)" | "$PROGRAM" cat | head -1"""
    output, report = run("-c", script, program="bash")
    assert output == "ab\r\n"
    assert "<ESC>]52;c;aGk=<BEL>" in report and "output was lost" in report

    # Most of this file is never seen, so it mustn't be called clean.
    _, report = run("-c", '"$PROGRAM" seq 100000 | head -1', program="bash")
    assert report.startswith("safeview: output was lost") and "suspicious" not in report


def test_a_report_that_cannot_be_written_is_a_failure():
    with open("/dev/full", "w") as full:
        run("printf", r"\033]52;c;aGk=\007", exit_code=125, stderr=full)


def test_a_viewer_that_cannot_start():
    write("plain", "")
    assert b"can't find" in Terminal("./absent").finish(127)
    assert b"can't run" in Terminal("./plain").finish(126)


def test_another_encoding_is_refused():
    assert run("echo", "text", exit_code=125, env=ENVIRONMENT | {"LC_ALL": "de_DE.ISO-8859-1"})[0] == ""


def test_a_locale_that_names_no_encoding_is_refused_before_the_viewer_starts():
    viewer = "sh", "-c", r"touch started; printf '\303\23552;c;aGk=\007'"
    for variable in "LANG", "LC_CTYPE", "LC_ALL":
        output, errors = run(*viewer, exit_code=125, env=ENVIRONMENT | {variable: "en_US"})
        assert output == "" and not os.path.exists("started"), output
        assert "LC_ALL=C.UTF-8" in errors

    for settings in {"LANG": "en_US", "LC_ALL": "C.UTF-8"}, {"LANG": ""}, {}:
        output, _ = run(*viewer, env={"PATH": os.environ["PATH"], **settings})
        assert output == "Ý52;c;aGk=\a\r\n", output


run_tests(globals())
