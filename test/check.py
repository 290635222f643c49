#!/usr/bin/env python3
"""Tests --check with what only a real kernel shows: pipes, devices, changing files and large input."""
import os
import random
import re
import signal
import socket
import subprocess
import sys
import tempfile

sys.dont_write_bytecode = True
from harness import finish, run, run_tests, start, write

SIZE = 8 << 20


def lines_of(output):
    return output.split("\n")[:-1]


def check(*arguments, **options):
    """Returns the lines of standard output, and standard error."""
    output, errors = run("--check", *arguments, **options)
    return lines_of(output), errors


def test_a_pipe_or_a_device_is_opened_only_if_it_is_named():
    os.mkdir("odd")
    os.mkfifo("odd/pipe")
    os.symlink("/dev/null", "odd/null")
    with socket.socket(socket.AF_UNIX) as listener:
        listener.bind("odd/socket")
    writer = subprocess.Popen(["timeout", "60", "sh", "-c", r"printf 'a\0' > odd/pipe"])
    lines, errors = check("odd", exit_code=125)
    assert lines[:3] == ["odd/null: not checked", "odd/pipe: not checked", "odd/socket: not checked"]
    assert errors.count("\n") == 3 and writer.poll() is None
    lines, _ = check("odd/pipe", "odd/null", exit_code=1)
    assert lines[2:4] == ["odd/pipe: found 1 stray", "odd/null: clean"] and writer.wait() == 0


def test_anything_with_the_name_of_an_option_gets_a_check_refused():
    makers = os.mkdir, os.mkfifo, *(lambda path, to=to: os.symlink(to, path) for to in ("gone", "/dev/null", "-"))
    for make in makers:
        for name in "-", "--", "-hh", "--help", "--limit=0":
            with tempfile.TemporaryDirectory() as here:
                make(f"{here}/{name}")
                lines, errors = check(name, "/dev/null", cwd=here, exit_code=2)
                assert lines == [] and "./" in errors


def test_a_file_that_changes_is_not_checked_and_keeps_its_findings():
    # The check has to stop early in the file, until its findings are read.
    for size in (10, 2 * SIZE):
        write("changing", b"a\0\n" * 50000 + b"a" * SIZE)
        process = start("--check", "--limit", "50000", "changing", bufsize=0)
        assert process.stdout.read(11) == b"changing:1:"
        os.truncate("changing", size)
        output, errors = finish(process, 125)
        assert lines_of(output)[-3:-1] == ["    at: a[HERE]", "changing: not checked"] and "changing" in errors


def test_a_folder_that_is_renamed_meanwhile_is_not_passed_over():
    os.makedirs("moving/b")
    write("moving/a", b"a\0\n" * 50000)
    process = start("--check", "--limit", "50000", "moving", bufsize=0)
    process.stdout.read(1)
    os.rename("moving/b", "moving/c")
    assert lines_of(finish(process, 125)[0])[-2] == "moving/b: not checked"


def test_lost_output_is_a_failure():
    reader, writer = os.pipe()
    os.close(reader)
    for output in (writer, os.open("/dev/full", os.O_WRONLY)):
        assert "output was lost" in check("/dev/null", stdout=output, exit_code=125)[1]


def test_a_signal_does_not_make_a_file_clean():
    process = start("--check", "--limit", "1", "-", bufsize=0)
    process.stdin.write(b"\0\n")
    process.stdout.read(1)
    process.terminate()
    assert "safeview" not in finish(process, -signal.SIGTERM)[0]


def test_a_folder_can_be_deeper_than_any_path():
    top = os.getcwd()
    for _ in range(200):
        os.mkdir("d" * 50)
        os.chdir("d" * 50)
    write("last", b"\0")
    os.chdir(top)
    assert check("d" * 50, exit_code=1)[0][-2].endswith("/last: found 1 stray")


def test_hostile_input_gives_only_safe_lines_however_it_arrives():
    generator = random.Random(1)
    pieces = [b"\x1b", b"\x1b[", b"\x1b]", b"\x07", b"\n", b"\r", b"\b", b"52;", b"8", b"30", b"m", b"n",
              b"\xe2\x80", b"\xae", b"\xa8", b"\xcc\x81", b"word "]
    line = re.compile(r"(\./)?-:\d+: [a-z]+: .+\n    at: .*\[HERE\].*")
    unsafe = re.compile("[\x00-\x1f\x7f-\x9f\u061c\u200e\u200f\u2028-\u202e\u2066-\u2069]")
    for data in (generator.randbytes(SIZE), b"".join(generator.choices(pieces, k=SIZE // 4))):
        lines, _ = check("--limit", "5000", "-", data=data, exit_code=1)
        write("-", data)
        from_file, _ = check("--limit", "5000", "./-", exit_code=1)
        os.remove("-")
        assert [each.removeprefix("./") for each in from_file] == lines
        assert not unsafe.search("".join(lines))
        assert all(line.fullmatch("\n".join(lines[at : at + 2])) for at in range(0, len(lines) - 2, 2))


def test_a_style_passes_just_if_it_has_a_permitted_form():
    # 8 stands for any ordinary number.
    part = r"(?:[258]?|58([;:])(?:5\1\d+|2(?:\1\d+){3})|58:2:\d*(?::\d+){3})"
    form = re.compile(f"(?:{part};)+")
    styles = ["58"]
    for _ in range(5):
        styles = ["58", *(style + between + number for style in styles for between in ";:" for number in ("", *"258"))]
    styles += [style + end for style in styles for end in (";8", ":8")]
    passes = {style: bool(form.fullmatch(style + ";")) for style in styles}
    for count in range(1, 42):
        for digits in range(5):
            passes[";".join(["0" * digits] * count)] = count <= 16 and digits <= 3
            passes[("0" * digits + ";") * count + "58:2::8:8:8"] = count <= 10 and digits <= 3
    for color in "38", "48", "58":
        write("styles", "".join(f"\033[{style.replace('58', color)}m\n" for style in passes).encode())
        lines, _ = check("--limit", "999999", "styles", exit_code=1)
        found = {int(line.split(":")[1]) for line in lines if ": sequence: " in line}
        for number, style in enumerate(passes, 1):
            assert passes[style] == (number not in found), (color, style)


def test_a_long_file_from_windows_is_clean():
    write("windows", b"\xe9\x94" * (SIZE // 2) + b"\xe9")
    assert check("--windows-1252", "windows", exit_code=0)[0][0] == "windows: clean"


def test_floods_are_counted_in_full():
    for data, verdict in (
        (b"word " * SIZE + b"\0", "found 1 stray"),
        (b"\r" * SIZE + b"\n\0", "found 1 stray"),
        (b"\r" * SIZE, "found 32768 overwrite (32748 not listed)"),
        (b"\x1b7" * (SIZE // 2), "found 4194304 sequence (4194284 not listed)"),
        (b"\x1b[8m" + b"a" * SIZE, "found 8192 concealed (8172 not listed)"),
        (b"\x1b]52;c;" + b"a" * SIZE + b"\x07", "found 1 unfinished, 1 stray"),
    ):
        write("flood", data)
        assert check("flood", exit_code=1)[0][-2] == f"flood: {verdict}"


run_tests(globals())
