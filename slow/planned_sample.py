#!/usr/bin/env python3
"""Times a verdict on a sample with a long run each, among as many short runs as the server holds.

Each short run fails 20 of the plan's requirements on a unit of its own, so each has to be judged.
Run it in an empty folder, with PROGRAM and PORT set. To time another size, pass the number of units
and of steps, such as the largest: 500 200.
"""
import os
import sys
import time
from concurrent.futures import ThreadPoolExecutor

sys.dont_write_bytecode = True
sys.path.insert(0, os.path.join(os.path.dirname(__file__), "..", "test"))
from support.bench import Client, running_server, timed

ROLES = {"ann": 1, "quinn": 2}
CLIENTS = 20
PROMISED_SIZE = (299, 50)
SAMPLE, STEPS = tuple(map(int, sys.argv[1:])) or PROMISED_SIZE
UNITS = 100_000
REQUIREMENTS = [f"REQ-{n}" for n in range(100)]


def procedure(id, steps):
    lines = [f"PROCEDURE {id} Supply"]
    for step in range(steps):
        verifies = " ".join(REQUIREMENTS[step % 5 :: 5])
        lines += ["STEP Read it", "MEASURE METER V MIN 4.9 MAX 5.1", f"VERIFIES {verifies}"]
    return "\n".join(lines + ["END"])


def run(client, procedure, unit, readings):
    number = client.start(procedure, unit)
    client.accept(f"USE {number} METER DMM-1")
    client.accept_all([f"READ {number} {at + 1} {volts} V" for at, volts in enumerate(readings)])


def test_units(share):
    ann, quinn = Client("ann"), Client("quinn")
    for n in range(share, UNITS - SAMPLE, CLIENTS):
        unit = f"SN-{n}"
        ann.accept(f"UNIT {unit} Pump")
        if n < SAMPLE:
            quinn.accept(f"ENROL DV-1 {unit}")
            run(ann, "LONG", unit, [5] * STEPS)
        run(ann, "SHORT", unit, [5 if n < SAMPLE else 4])


with running_server(ROLES), ThreadPoolExecutor(CLIENTS) as pool:
    Client("quinn").accept_all([
        *[f"REQUIREMENT {id} The supply is 5 V" for id in REQUIREMENTS],
        "CALIBRATE DMM-1 0.01 V 9999-12-31 C-1",
        procedure("LONG", STEPS),
        procedure("SHORT", 1),
        f"PLAN DV-1 {SAMPLE} 0 {' '.join(REQUIREMENTS)}",
    ])
    timed("runs", lambda: list(pool.map(test_units, range(CLIENTS))))

with running_server(ROLES):
    quinn = Client("quinn")
    timed("approval", lambda: quinn.accept("APPROVE DV-1 Reviewed"))
    began = time.monotonic()
    verdict = timed("verdict", lambda: quinn.accept("VERDICT DV-1"))
    if (SAMPLE, STEPS) == PROMISED_SIZE:
        assert time.monotonic() - began < 2
    assert verdict[-1] == "OK 100 of 100 accepted, approved"
    assert sum(f"failed outside {UNITS - 2 * SAMPLE})" in line for line in verdict) == 20
