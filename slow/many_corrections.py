#!/usr/bin/env python3
"""Fills the server with entries of the one certificate that a whole sample was tested under.

The passes hold under them all. Run it in an empty folder, with PROGRAM and PORT set.
"""
import os
import sys
import time
from concurrent.futures import ThreadPoolExecutor

sys.dont_write_bytecode = True
sys.path.insert(0, os.path.join(os.path.dirname(__file__), "..", "test"))
from support.bench import Client, running_server, timed

ROLES = {"ann": 1, "quinn": 2}
CLIENTS = 20
SAMPLE, STEPS = 299, 50
LIMIT = 100_000
REVOCATIONS = 1_000
LONG_TEXT = "x" * 1000


def calibration(number):
    return f"CALIBRATE DMM-1 0.{number:06} V 9999-12-31 {LONG_TEXT}"


def test_unit(n):
    ann, quinn = Client("ann"), Client("quinn")
    quinn.accept_all([f"UNIT SN-{n} Pump", f"ENROL DV-1 SN-{n}"])
    run = ann.start("TP-1", f"SN-{n}")
    ann.accept(f"USE {run} METER DMM-1")
    ann.accept_all([f"READ {run} {step + 1} 5 V" for step in range(STEPS)])


def correct(share):
    Client("quinn").accept_all(map(calibration, range(2 + share, LIMIT - REVOCATIONS + 1, CLIENTS)))


with running_server(ROLES), ThreadPoolExecutor(CLIENTS) as pool:
    quinn = Client("quinn")
    steps = "STEP Read it\nMEASURE METER V MIN 4 MAX 6\nVERIFIES R1\n" * STEPS
    quinn.accept_all([
        "REQUIREMENT R1 The supply is 5 V",
        calibration(1),
        f"PROCEDURE TP-1 Supply\n{steps}END",
        f"PLAN DV-1 {SAMPLE} 0 R1",
    ])
    timed("runs", lambda: list(pool.map(test_unit, range(SAMPLE))))
    timed("entries", lambda: list(pool.map(correct, range(CLIENTS))))
    for number in range(LIMIT - REVOCATIONS + 1, LIMIT + 1):
        quinn.accept_all(["CALIBRATE DMM-2 1 V 9999-12-31 C-2", f"REVOKE {number} It drifted"])

with running_server(ROLES):
    quinn = Client("quinn")
    began = time.monotonic()
    timed("approval", lambda: quinn.accept("APPROVE DV-1 Reviewed"))
    assert timed("verdict", lambda: quinn.accept("VERDICT DV-1"))[-1].endswith(", approved")
    assert timed("trace", lambda: quinn.accept("TRACE R1 SN-0"))[-1] == "OK passed"

    timed("revocation", lambda: quinn.accept(f"REVOKE {LIMIT // 2} {LONG_TEXT}"))
    assert timed("verdict", lambda: quinn.accept("VERDICT DV-1"))[-1].endswith(", lapsed")
    listing = timed("instruments", lambda: quinn.accept("INSTRUMENTS"))
    assert sum(": revoked by quinn" in line for line in listing) == LIMIT
    assert time.monotonic() - began < 10
