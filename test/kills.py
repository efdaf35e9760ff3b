#!/usr/bin/env python3
"""Kills the built program as it removes files, delivers samples again, and checks totals and bills."""
import os
import random
import subprocess
import time

PROGRAM = os.environ["PROGRAM"]
PORTS = [f"xe-{n:02}" for n in range(20)]
DAYS = ["2020-02-01", "2020-02-02", "2020-02-29"]
SLOTS_IN_MONTH = 29 * 288
rng = random.Random(1)


def rollup(*arguments):
    return subprocess.run([PROGRAM, *arguments], check=True, stdout=subprocess.PIPE, text=True).stdout


def path_of(key):
    port, day, minute = key
    return f"tree/samples/{day}/{port}/{minute // 60:02}{minute % 60:02}"


def deliver(key):
    os.makedirs(os.path.dirname(path_of(key)), exist_ok=True)
    with open(path_of(key), "w") as file:
        file.write("%d %d\n" % samples[key])


def expected_totals():
    rows = []
    for port in PORTS:
        keys = sorted(key for key in samples if key[0] == port)
        cells = [port, len(keys), SLOTS_IN_MONTH - len(keys)]
        for direction in (0, 1):
            _, day, minute = peak = max(keys, key=lambda key: samples[key][direction])
            cells.append(sum(samples[key][direction] for key in keys))
            cells += [samples[peak][direction], f"{day}T{minute // 60:02}:{minute % 60:02}Z"]
        rows.append("\t".join(map(str, cells)))
    return rows


def expected_bills(percent):
    rows = []
    for port in PORTS:
        keys = sorted(key for key in samples if key[0] == port)
        cells = [port, len(keys), SLOTS_IN_MONTH - len(keys)]
        for direction in (0, 1):
            ranked = sorted(keys, key=lambda key: -samples[key][direction])
            _, day, minute = billed = ranked[len(keys) * (100 - percent) // 100]
            cells += [samples[billed][direction], f"{day}T{minute // 60:02}:{minute % 60:02}Z"]
        cells += [max(cells[3], cells[5]) * 8 // 300, "-"]
        rows.append("\t".join(map(str, cells)))
    return rows


def check_tables():
    assert rollup("totals", "tree", "2020-02").splitlines()[1:] == expected_totals()
    assert rollup("bill", "tree", "2020-02").splitlines()[1:] == expected_bills(95)
    for percent in (90, 98):
        bills = rollup("bill", "tree", "2020-02", "--percentile", str(percent))
        assert bills.splitlines()[1:] == expected_bills(percent)


def kill_once_gone(path):
    """Returns whether the run was still going when the file went."""
    run = subprocess.Popen([PROGRAM, "age", "tree"], stdout=subprocess.DEVNULL)
    while run.poll() is None and os.path.exists(path):
        time.sleep(0.0002)
    run.kill()
    assert run.wait() in (0, -9)
    return run.returncode == -9


samples = {
    (port, day, minute): (rng.getrandbits(64), rng.randrange(50))
    for port in PORTS
    for day in DAYS
    for minute in range(0, 1440, 5)
    if rng.random() < 0.95
}
rollup("init", "tree", "--keep-daily-months", "100000")
for key in samples:
    deliver(key)
check_tables()
gaps = rollup("gaps", "tree", "2020-02")

kills = 0
for attempt in range(12):
    if attempt == 6:
        with open("tree/policy.json", "w") as policy:
            policy.write('{"minutes": 5, "keep_sample_days": 62, "keep_daily_months": 12}')
    again = rng.sample(list(samples), 2000)
    for key in again:
        deliver(key)
    kills += kill_once_gone(path_of(again[0]))
    check_tables()

rollup("age", "tree")
check_tables()
assert kills > 0
assert rollup("gaps", "tree", "2020-02") == gaps
assert os.listdir("tree/samples") == [] and os.listdir("tree/monthly") == ["2020-02.jsonl"]
