#!/usr/bin/env python3
"""Runs the largest requests through the built server, with many engineers working at once.

Its argument is the number of retests in the longest run.
slow/longest_run.sh passes the most that fit.
"""
import sys
from concurrent.futures import ThreadPoolExecutor

sys.dont_write_bytecode = True
from support.bench import Client, running_server, timed

ENGINEERS = [f"engineer-{n}" for n in range(4)]
ROLES = {"quinn": 2, **{name: 1 for name in ENGINEERS}}
LONG_TEXT = "x" * 1000
REQUIREMENTS = [f"REQ-{n:060}" for n in range(10_000)]
STEPS = 200
HANDOVERS = 100
RETESTS = int(sys.argv[1]) if len(sys.argv) > 1 else 20


def largest_procedure():
    lines = [f"PROCEDURE TP-1 {LONG_TEXT}"]
    for step in range(STEPS):
        verifies = " ".join(REQUIREMENTS[20 * step : 20 * step + 20])
        lines += [f"STEP {LONG_TEXT}", "MEASURE METER V MIN -1e9 MAX 1e9", f"VERIFIES {verifies}"]
    return "\n".join(lines + ["END"])


def add_requirements(share):
    Client("quinn").accept_all([f"REQUIREMENT {id} {LONG_TEXT}" for id in REQUIREMENTS[share::20]])


def start_run(client, unit):
    client.accept(f"UNIT {unit} {LONG_TEXT}")
    run = client.start("TP-1", unit)
    client.accept(f"USE {run} METER DMM-1")
    return run


def pass_every_step(client, run):
    client.accept_all([f"READ {run} {step} 999999999.999999999 V" for step in range(1, STEPS + 1)])


def clean_run(name):
    client = Client(name)
    pass_every_step(client, start_run(client, name))


def hand_round(quinn, run):
    """Uses all of the run's handovers, and leaves it with the first engineer."""
    for turn in range(1, HANDOVERS + 1):
        quinn.accept(f"HANDOVER {run} {ENGINEERS[turn % len(ENGINEERS)]} {LONG_TEXT}")
    assert quinn.ask(f"HANDOVER {run} quinn Once more")[-1].startswith("ERR full")


def longest_run(quinn):
    engineer = Client(ENGINEERS[0])
    run = start_run(engineer, "SN-WORST")
    for round in range(1, RETESTS + 1):
        engineer.accept_all([f"READ {run} 1 1e9 V", f"EXPLAIN {run} 1.{round} {LONG_TEXT}"])
        quinn.accept(f"RETEST {run} 1.{round} {LONG_TEXT}")
    timed("handovers", lambda: hand_round(quinn, run))
    pass_every_step(engineer, run)
    return run


with running_server(ROLES), ThreadPoolExecutor(20) as pool:
    quinn = Client("quinn")
    timed("requirements", lambda: list(pool.map(add_requirements, range(20))))
    assert quinn.ask("REQUIREMENT ONE-MORE x")[-1].startswith("ERR full")
    quinn.accept(f"CALIBRATE DMM-1 0.000000001 V 9999-12-31 {LONG_TEXT}")
    timed("procedure", lambda: quinn.accept(largest_procedure()))
    timed("clean runs", lambda: list(pool.map(clean_run, ENGINEERS)))
    worst = timed("longest run", lambda: longest_run(quinn))

# The first server was killed, so this reads what it left on disk.
with running_server(ROLES):
    quinn = Client("quinn")
    report = timed("report", lambda: quinn.accept("REPORT SN-WORST"))
    assert report[-1] == "OK 4000 of 10000 verified"
    assert f"passed-on-retest (steps 1/1, failures {RETESTS}, on other units 0)" in report[0]
    for name in ENGINEERS:
        first_line = quinn.accept(f"REPORT {name}")[0]
        assert f"passed (steps 1/1, failures 0, on other units {RETESTS})" in first_line

    trace = timed("trace", lambda: quinn.accept(f"TRACE {REQUIREMENTS[0]} SN-WORST"))
    assert sum(line.endswith(": failure") for line in trace) == RETESTS
    record = timed("record", lambda: quinn.accept(f"RECORD {worst}"))
    assert sum("narrowed" in line for line in record) == STEPS + RETESTS
    assert all(line.startswith("- Handed to") for line in record[1 : 1 + HANDOVERS])
    assert len(quinn.accept("REQUIREMENTS")) == 10_001
    assert len(quinn.accept("SHOW TP-1")) == 3 * STEPS + 3

    # Every pass was as near its limit as the first entry allowed.
    quinn.accept(f"CALIBRATE DMM-1 0.000000002 V 9999-12-31 {LONG_TEXT}")
    report = timed("corrected report", lambda: quinn.accept("REPORT SN-WORST"))
    assert report[-1] == "OK 0 of 10000 verified"
    record = timed("corrected record", lambda: quinn.accept(f"RECORD {worst}"))
    assert sum("calibration corrected" in line for line in record) == STEPS
