#!/usr/bin/env python3
"""Fills the server to its limit of 100,000 runs.

Run it in an empty folder, with PROGRAM and PORT set.
"""
import os
import sys
from concurrent.futures import ThreadPoolExecutor

sys.dont_write_bytecode = True
sys.path.insert(0, os.path.join(os.path.dirname(__file__), "..", "test"))
from support.bench import Client, running_server, timed

ROLES = {"ann": 1, "quinn": 2}
UNITS = [f"SN-{n}" for n in range(20)]
RUNS_PER_UNIT = 5_000


def test_repeatedly(unit):
    ann = Client("ann")
    ann.accept(f"UNIT {unit} Pump")
    for _ in range(RUNS_PER_UNIT):
        run = ann.start("TP-1", unit)
        ann.accept_all([f"USE {run} METER DMM-1", f"READ {run} 1 5 V"])


with running_server(ROLES), ThreadPoolExecutor(len(UNITS)) as pool:
    Client("quinn").accept_all([
        "REQUIREMENT REQ-1 The supply is 5 V",
        "CALIBRATE DMM-1 0.01 V 9999-12-31 C-1",
        "PROCEDURE TP-1 Supply\nSTEP Read it\nMEASURE METER V MIN 4.9 MAX 5.1\nVERIFIES REQ-1\nEND",
    ])
    timed("runs", lambda: list(pool.map(test_repeatedly, UNITS)))

with running_server(ROLES):
    ann = Client("ann")
    assert ann.ask("START TP-1 SN-0")[-1].startswith("ERR full")
    assert timed("report", lambda: ann.accept("REPORT SN-0"))[-1] == "OK 1 of 1 verified"
    trace = timed("trace", lambda: ann.accept("TRACE REQ-1 SN-0"))
    assert sum(line.endswith(": evidence") for line in trace) == RUNS_PER_UNIT
    assert timed("open runs", lambda: ann.accept("RUNS")) == ["OK"]
    assert len(timed("a unit's runs", lambda: ann.accept("RUNS SN-0"))) == RUNS_PER_UNIT + 1
