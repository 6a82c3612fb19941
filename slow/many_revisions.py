#!/usr/bin/env python3
"""Revises the longest procedure as often as the server allows, after many units have failed it.

Only the last revision has a VERIFIES. Run it in an empty folder, with PROGRAM and PORT set.
"""
import os
import sys
import time
from concurrent.futures import ThreadPoolExecutor

sys.dont_write_bytecode = True
sys.path.insert(0, os.path.join(os.path.dirname(__file__), "..", "test"))
from support.bench import Client, running_server, timed

ROLES = {"ann": 1, "quinn": 2}
CLIENTS = 20
STEPS = 200
REVISIONS = 10_000
FAILED_UNITS = 5_000


def procedure(title, verifies=""):
    return f"PROCEDURE TP-1 {title}\n" + f"STEP Look\nINSPECT\n{verifies}\n" * STEPS + "END"


def start_run(ann, unit):
    ann.accept(f"UNIT {unit} Pump")
    return ann.start("TP-1", unit)


def fail_units(share):
    ann = Client("ann")
    for n in range(share, FAILED_UNITS, CLIENTS):
        ann.accept(f"CHECK {start_run(ann, f'SN-{n}')} 1 FAIL")


with running_server(ROLES), ThreadPoolExecutor(CLIENTS) as pool:
    ann, quinn = Client("ann"), Client("quinn")
    quinn.accept_all(["REQUIREMENT R1 Leaks", "REQUIREMENT R2 Flow", procedure(1)])
    quinn.accept_all(["PLAN DV-1 1 0 R1", "PLAN DV-2 1 0 R2"])
    run = start_run(ann, "GOOD")
    ann.accept_all([f"CHECK {run} {step + 1} PASS" for step in range(STEPS)])
    timed("runs", lambda: list(pool.map(fail_units, range(CLIENTS))))
    timed("revisions", lambda: quinn.accept_all(procedure(n) for n in range(2, REVISIONS)))
    quinn.accept(procedure("Linked", "VERIFIES R1"))

    began = time.monotonic()
    report = timed("report", lambda: quinn.accept("REPORT GOOD"))
    assert f"incomplete (steps 0/{STEPS}, failures 0, on other units {FAILED_UNITS})" in report[0]
    trace = timed("trace", lambda: quinn.accept("TRACE R1 GOOD"))
    assert sum(line.endswith(": superseded") for line in trace) == STEPS
    verdict = timed("verdict", lambda: quinn.accept("VERDICT DV-1"))
    assert f"failed outside {FAILED_UNITS})" in verdict[1]
    assert quinn.ask("ENROL DV-1 GOOD")[-1].startswith("ERR tested")
    timed("enrolment", lambda: quinn.accept("ENROL DV-2 GOOD"))
    assert time.monotonic() - began < 10
