#!/usr/bin/env python3
"""Ages a month of an exchange with 1,000 ports, and prints the time and memory of each command.

Run it in an empty folder, with the built program's path in PROGRAM. Only the last day is written as
samples. The others are written as daily summaries, by the format that README.md gives.
"""
import base64
import json
import os
import subprocess
import time
import zlib

PROGRAM = os.environ["PROGRAM"]
PORTS = [f"xe-{n:04}" for n in range(1000)]
BYTES = 3_000_000_000_000


def rollup(*arguments):
    started = time.monotonic()
    run = subprocess.Popen([PROGRAM, *arguments], stdout=subprocess.PIPE, text=True)
    output = run.stdout.read()
    _, status, usage = os.wait4(run.pid, 0)
    assert status == 0
    print(f"{' '.join(arguments)}: {time.monotonic() - started:.1f} s, {usage.ru_maxrss >> 10} MB")
    return output


def write_daily(day):
    flow = {"total": str(288 * BYTES), "peak": BYTES, "peak_at": f"{day}T00:00:00Z"}
    fingerprint = zlib.crc32(BYTES.to_bytes(8, "little") * 2).to_bytes(4, "little")
    row = {"inbound": flow, "outbound": flow, "missing": []}
    row["fingerprints"] = base64.b64encode(fingerprint * 288).decode()
    rows = "".join(json.dumps({"port": port, **row}) + "\n" for port in PORTS)
    header = {"period": day, "minutes": 5, "crc32": zlib.crc32(rows.encode())}
    with open(f"tree/daily/{day}.jsonl", "w") as file:
        file.write(json.dumps(header) + "\n" + rows)


def write_samples(day, ports):
    for port in ports:
        os.makedirs(f"tree/samples/{day}/{port}")
        for minute in range(0, 1440, 5):
            with open(f"tree/samples/{day}/{port}/{minute // 60:02}{minute % 60:02}", "w") as file:
                file.write(f"{BYTES} {BYTES}\n")


rollup("init", "tree", "--keep-daily-months", "100000")
for day in range(1, 31):
    write_daily(f"2020-01-{day:02}")
write_samples("2020-01-31", PORTS)

totals = rollup("totals", "tree", "2020-01")
assert totals.splitlines()[1].split("\t")[1:4] == ["8928", "0", str(8928 * BYTES)]
rollup("report", "tree")
print("Samples to a daily summary")
rollup("age", "tree")
assert rollup("totals", "tree", "2020-01") == totals

with open("tree/policy.json", "w") as policy:
    policy.write('{"minutes": 5, "keep_sample_days": 62, "keep_daily_months": 12}')
print("Daily summaries to a monthly one")
rollup("age", "tree")
print("Repeats in a monthly summary")
write_samples("2020-01-15", PORTS[:1])
assert rollup("age", "tree").endswith(": 0 new, 288 repeated\n")
assert rollup("totals", "tree", "2020-01") == totals
rollup("gaps", "tree", "2020-01")
rollup("report", "tree")
assert os.listdir("tree/samples") == os.listdir("tree/daily") == []
print(f"The monthly summary has {os.path.getsize('tree/monthly/2020-01.jsonl') >> 20} MB")
