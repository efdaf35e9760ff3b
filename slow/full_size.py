#!/usr/bin/env python3
"""Ages a month of an exchange with 1,000 ports, and prints the time and memory of each command.

Run it in an empty folder, with the built program's path in PROGRAM. Only the last day is written as
samples. The others are written as daily summaries, by the format that README.md gives.
"""
import base64
import json
import multiprocessing
import os
import random
import struct
import subprocess
import time
import zlib

PROGRAM = os.environ["PROGRAM"]
PORTS = [f"xe-{n:04}" for n in range(1000)]
DAYS = [f"2020-01-{day:02}" for day in range(1, 32)]


def rollup(*arguments):
    started = time.monotonic()
    run = subprocess.Popen([PROGRAM, *arguments], stdout=subprocess.PIPE, text=True)
    output = run.stdout.read()
    _, status, usage = os.wait4(run.pid, 0)
    assert status == 0
    print(f"{' '.join(arguments)}: {time.monotonic() - started:.1f} s, {usage.ru_maxrss >> 10} MB")
    return output


def samples_of(port, day):
    rng = random.Random(port + day)
    return [(rng.getrandbits(64), rng.getrandbits(42)) for _ in range(288)]


def clock(slot):
    return f"{slot // 12:02}:{slot % 12 * 5:02}"


def ranked(samples, direction):
    """Returns pairs of bytes and slot, in a bill's order."""
    readings = [(sample[direction], slot) for slot, sample in enumerate(samples)]
    return sorted(readings, key=lambda reading: -reading[0])


def packed(layout, items):
    return base64.b64encode(b"".join(struct.pack(layout, *item) for item in items)).decode()


def daily_row(port, day):
    samples = samples_of(port, day)
    fingerprints = [[zlib.crc32(struct.pack("<QQ", *sample))] for sample in samples]
    row = {"port": port, "missing": [], "fingerprints": packed("<I", fingerprints), "highest": {}}
    for direction, name in enumerate(["inbound", "outbound"]):
        readings = ranked(samples, direction)
        peak, slot = readings[0]
        total = sum(sample[direction] for sample in samples)
        row[name] = {"total": str(total), "peak": peak, "peak_at": f"{day}T{clock(slot)}:00Z"}
        row["highest"][name] = packed("<QH", readings)
    return row


def expected_bill(port, percent):
    samples = [sample for day in DAYS for sample in samples_of(port, day)]
    cells = [port, 8928, 0]
    for direction in (0, 1):
        billed, slot = ranked(samples, direction)[8928 * (100 - percent) // 100]
        cells += [billed, f"{DAYS[slot // 288]}T{clock(slot % 288)}Z"]
    return "\t".join(map(str, cells + [max(cells[3], cells[5]) * 8 // 300, "-"]))


def read_bills():
    options = {95: [], 90: ["--percentile", "90"], 99: ["--percentile", "99"]}
    return {percent: rollup("bill", "tree", "2020-01", *options[percent]) for percent in options}


def write_daily(day):
    rows = "".join(json.dumps(daily_row(port, day)) + "\n" for port in PORTS)
    header = {"period": day, "minutes": 5, "crc32": zlib.crc32(rows.encode())}
    with open(f"tree/daily/{day}.jsonl", "w") as file:
        file.write(json.dumps(header) + "\n" + rows)


def write_samples(day, ports):
    for port in ports:
        os.makedirs(f"tree/samples/{day}/{port}")
        for slot, sample in enumerate(samples_of(port, day)):
            with open(f"tree/samples/{day}/{port}/{clock(slot).replace(':', '')}", "w") as file:
                file.write("%d %d\n" % sample)


rollup("init", "tree", "--keep-daily-months", "100000")

# Other processes do this, since a command's peak memory starts from this one's.
with multiprocessing.get_context("fork").Pool() as pool:
    pool.map(write_daily, DAYS[:-1])
write_samples("2020-01-31", PORTS)

totals = rollup("totals", "tree", "2020-01")
inbound = sum(sample[0] for day in DAYS for sample in samples_of(PORTS[0], day))
assert totals.splitlines()[1].split("\t")[1:4] == ["8928", "0", str(inbound)]
bills = read_bills()
for percent, table in bills.items():
    assert table.splitlines()[1::50] == [expected_bill(port, percent) for port in PORTS[::50]]
rollup("report", "tree")
print("Samples to a daily summary")
rollup("age", "tree")
assert rollup("totals", "tree", "2020-01") == totals
assert read_bills() == bills
print(f"A daily summary has {os.path.getsize('tree/daily/2020-01-31.jsonl'):,} bytes")

with open("tree/policy.json", "w") as policy:
    policy.write('{"minutes": 5, "keep_sample_days": 62, "keep_daily_months": 12}')
print("Daily summaries to a monthly one")
rollup("age", "tree")
print("Repeats in a monthly summary")
write_samples("2020-01-15", PORTS[:1])
assert rollup("age", "tree").endswith(": 0 new, 288 repeated\n")
assert rollup("totals", "tree", "2020-01") == totals
assert read_bills() == bills
rollup("gaps", "tree", "2020-01")
rollup("report", "tree")
assert os.listdir("tree/samples") == os.listdir("tree/daily") == []
size = os.path.getsize("tree/monthly/2020-01.jsonl")
print(f"The monthly summary has {size:,} bytes")
assert size <= 1.5 * 47_863_052  # It took this many before there were bills.
