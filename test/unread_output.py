#!/usr/bin/env python3
"""A run whose output or messages aren't being read holds up no other run."""
import contextlib
import os
import shutil
import subprocess
import time

PROGRAM = os.environ["PROGRAM"]
PATIENCE = 30  # seconds, for a command that takes a few milliseconds unless it's held up


def rollup(*arguments):
    """Returns the exit code, and the output and messages in the order they came."""
    run = subprocess.run(
        [PROGRAM, *arguments], stdout=subprocess.PIPE, stderr=subprocess.STDOUT, timeout=PATIENCE
    )
    return run.returncode, run.stdout


def deliver(tree, day, port, contents):
    os.makedirs(f"{tree}/samples/{day}/{port}")
    with open(f"{tree}/samples/{day}/{port}/0000", "w") as file:
        file.write(contents)


def look_up_each_file_that_age_names():
    rollup("init", "tree")
    for n in range(1000):
        deliver("tree", "2020-12-03", f"xe-{n}", "")
    tables = 0
    with subprocess.Popen([PROGRAM, "age", "tree"], stderr=subprocess.PIPE, text=True) as aging:
        for message in aging.stderr:
            _, _, day, port, _ = message.split("/")
            _, printed = rollup("gaps", "tree", day, "--port", port)
            tables += printed.endswith(f"{port}\t{day}T00:00Z\t2020-12-04T00:00Z\t288\n".encode())
    assert (aging.returncode, tables) == (1, 1000)


def make_small_tree():
    """Each day has a sample to print a line for, and an empty file to name."""
    shutil.rmtree("small", ignore_errors=True)
    rollup("init", "small")
    for day in ["2020-01-01", "2020-01-02", "2020-02-01"]:
        deliver("small", day, "a", "1 2\n")
        deliver("small", day, "b", "")


def full_pipe():
    """Returns a pipe's two ends, and how many bytes it took to fill it."""
    reader, writer = os.pipe()
    os.set_blocking(writer, False)
    size = 0
    with contextlib.suppress(BlockingIOError):
        while True:
            size += os.write(writer, bytes(4096))
    os.set_blocking(writer, True)
    return reader, writer, size


def leave_unread(command, unread):
    def start(pipe):
        make_small_tree()
        streams = {name: subprocess.DEVNULL for name in ["stdout", "stderr"]}
        streams.update({name: pipe for name in unread})
        return subprocess.Popen([PROGRAM, *command.split()], **streams)

    with open("expected", "w+b") as file:
        exit_code = start(file).wait(PATIENCE)
        file.seek(0)
        expected = file.read()

    reader, writer, size = full_pipe()
    with start(writer) as waiting, open(reader, "rb") as pipe:
        os.close(writer)
        time.sleep(0.2)
        assert rollup("dispute", "small", "y", "--from=2019-01-01", "--to=2019-01-01")[0] == 0
        assert rollup("settle", "small", "y")[0] == 0
        assert pipe.read()[size:] == expected, (command, unread)
    assert waiting.returncode == exit_code, (command, unread)


COMMANDS = [
    "init small",
    "age small",
    "age small --dry-run",
    "dispute small x --from 2020-01-01 --to 2020-02-01",
    "settle small x",
    "report small",
    "totals small 2020-01",
    "gaps small 2020-01",
    "bill small 2020-01",
]

for command in COMMANDS:
    for unread in [["stdout"], ["stderr"], ["stdout", "stderr"]]:
        leave_unread(command, unread)
look_up_each_file_that_age_names()
