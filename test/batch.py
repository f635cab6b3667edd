#!/usr/bin/env python3
"""Runs hundreds of cases through the temperamental calculator, interrupting and killing the batch."""
import os
import random
import signal
import subprocess
import sys
import time

import ship

PROGRAM = os.environ["PROGRAM"]
PROMPTS = os.path.join(os.path.dirname(os.path.abspath(__file__)), "..", "demo", "stabcalc.json")
COUNT = int(sys.argv[1]) if len(sys.argv) > 1 else 200

# The calculators are given this unusual temper so that any that are left over can be found.
CALCULATOR = [PROGRAM, "pretend", "--temper=01"]
BATCH = [PROGRAM, "run", "--cases", "cases.csv", "--prompts", PROMPTS, "--out", "out", "--timeout", "3s"]


def write_cases():
    """Returns each case's displacement, worked out from its own row alone."""
    rng = random.Random(1)
    expected = {}
    with open("cases.csv", "w") as table:
        table.write("case,hold_t,hold_vcg,deck_t,deck_vcg,fuel_pct,ballast_pct\n")
        for number in range(COUNT):
            hold, fuel, ballast = rng.choice([0, rng.randint(1, 1400)]), rng.randint(0, 100), rng.choice([0, 40])
            table.write(f"c{number},{hold or ''},{3 if hold else ''},,,{fuel},{ballast or ''}\n")
            expected[f"c{number}"] = f"{2000 + hold + 3 * fuel + 6 * ballast}.0"
    return expected


def calculators_running():
    commands = []
    for pid in filter(str.isdigit, os.listdir("/proc")):
        try:
            with open(f"/proc/{pid}/cmdline", "rb") as file:
                commands.append(file.read())
        except OSError:
            pass
    return commands.count(b"".join(os.fsencode(word) + b"\0" for word in CALCULATOR))


def run_until(stop):
    """Sends `stop` a little after the twentieth case, and returns the cases that were reported."""
    batch = subprocess.Popen(BATCH + CALCULATOR, stderr=subprocess.PIPE, text=True)
    lines = [batch.stderr.readline() for _ in range(20)]
    time.sleep(0.05)
    batch.send_signal(stop)
    lines += batch.stderr.readlines()
    assert batch.wait() == -stop, lines
    deadline = time.monotonic() + 10
    while calculators_running():
        assert time.monotonic() < deadline, "a calculator was left running"
        time.sleep(0.05)
    return [line.split()[0] for line in lines if line.startswith("[")]


expected = write_cases()
reported = run_until(signal.SIGTERM) + run_until(signal.SIGKILL)
last = subprocess.run(BATCH + CALCULATOR, capture_output=True, text=True)
reported += [line.split()[0] for line in last.stderr.splitlines()]
assert len(reported) == len(set(reported)), "a case was run twice"

rows = ship.rows()
assert [row["case"] for row in rows] == list(expected)
for row in rows:
    with open(os.path.join("out", row["transcript"])) as transcript:
        assert transcript.readline() == f"# case {row['case']}\n"
    if row["status"] == "finished":
        assert row["displacement_t"] == expected[row["case"]], row
    else:
        assert row["status"] == "set aside", row
        assert any(trouble in row["reason"] for trouble in ["LASHINGS", "hung", "code 136"]), row

finished = sum(row["status"] == "finished" for row in rows)
assert finished >= COUNT * 0.9, finished
assert last.returncode == (0 if finished == COUNT else 1), last
