#!/usr/bin/env python3
"""A run whose output or messages aren't being read holds up no other run."""
import os
import subprocess

PROGRAM = os.environ["PROGRAM"]
PATIENCE = 30  # seconds, for a command that takes a few milliseconds unless it's held up


def rollup(*arguments):
    """Returns the exit code, and the output and messages in the order they came."""
    run = subprocess.run(
        [PROGRAM, *arguments], stdout=subprocess.PIPE, stderr=subprocess.STDOUT, timeout=PATIENCE
    )
    return run.returncode, run.stdout


def deliver(tree, day, port, contents):
    os.makedirs(f"{tree}/samples/{day}/{port}")
    with open(f"{tree}/samples/{day}/{port}/0000", "w") as file:
        file.write(contents)


def look_up_each_file_that_age_names():
    rollup("init", "tree")
    for n in range(1000):
        deliver("tree", "2020-12-03", f"xe-{n}", "")
    tables = 0
    with subprocess.Popen([PROGRAM, "age", "tree"], stderr=subprocess.PIPE, text=True) as aging:
        for message in aging.stderr:
            _, _, day, port, _ = message.split("/")
            _, printed = rollup("gaps", "tree", day, "--port", port)
            tables += printed.endswith(f"{port}\t{day}T00:00Z\t2020-12-04T00:00Z\t288\n".encode())
    assert (aging.returncode, tables) == (1, 1000)


look_up_each_file_that_age_names()
