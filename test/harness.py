"""What all the scripts share: running the built program, writing files and running the tests."""
import contextlib
import os
import subprocess
import tempfile

PROGRAM = os.environ["PROGRAM"]
ENVIRONMENT = {"PATH": os.environ["PATH"], "HOME": os.getcwd(), "LANG": "C.UTF-8", "PROGRAM": PROGRAM}


def start(*arguments, program=PROGRAM, **options):
    """Starts the program with a pipe for each stream, unless Popen's options say otherwise."""
    defaults = {"stdin": subprocess.PIPE, "stdout": subprocess.PIPE, "stderr": subprocess.PIPE, "env": ENVIRONMENT}
    return subprocess.Popen([program, *arguments], **(defaults | options))


def finish(process, exit_code=0, data=None):
    """Sends the data, checks the exit code, and returns standard output and standard error."""
    try:
        output, errors = process.communicate(data, timeout=60)
    finally:
        process.kill()
    assert process.returncode == exit_code, (process.args, process.returncode, errors)
    return (output or b"").decode(), (errors or b"").decode()


def run(*arguments, exit_code=0, data=None, **options):
    return finish(start(*arguments, **options), exit_code, data)


def write(path, contents):
    """Takes text or bytes."""
    with open(path, "wb") as file:
        file.write(contents.encode() if isinstance(contents, str) else contents)


def run_tests(names, files=None):
    """Runs each function whose name begins with test_, in a new folder that has the files."""
    for name, test in list(names.items()):
        if name.startswith("test_"):
            print(name, flush=True)
            with tempfile.TemporaryDirectory() as folder, contextlib.chdir(folder):
                for path, contents in (files or {}).items():
                    write(path, contents)
                test()
