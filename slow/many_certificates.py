#!/usr/bin/env python3
"""Fills the server with 100,000 of the largest units and calibrations, and traces a long setup.

Run it in an empty folder, with PROGRAM and PORT set.
"""
import os
import sys
from concurrent.futures import ThreadPoolExecutor

sys.dont_write_bytecode = True
sys.path.insert(0, os.path.join(os.path.dirname(__file__), "..", "test"))
from support.bench import Client, running_server, timed

ROLES = {"quinn": 2}
LIMIT = 100_000
CLIENTS = 20
SETUPS = 199
METER, SYMBOL, LONG_TEXT = "M" * 64, "v" * 32, "x" * 1000


def calibration(uncertainty, certificate):
    return f"CALIBRATE {METER} {uncertainty} {SYMBOL} 9999-12-31 {certificate}"


def fill(share):
    """Half of these correct the run's certificate, and the rest differ from it only at the end."""
    quinn = Client("quinn")
    for n in range(1 + share, LIMIT, CLIENTS):
        certificate = LONG_TEXT if n % 2 else f"{LONG_TEXT[6:]}{n:06}"
        quinn.accept_all([calibration(f"1.{n:06}", certificate), f"UNIT {n:064} {LONG_TEXT}"])


with running_server(ROLES), ThreadPoolExecutor(CLIENTS) as pool:
    setups = f"STEP Read it\nMEASURE METER {SYMBOL} MIN 4 MAX 6\n" * SETUPS
    Client("quinn").accept_all([
        "REQUIREMENT REQ-1 It has no leaks",
        "UNIT SN-1 Pump",
        calibration(1, LONG_TEXT),
        f"PROCEDURE TP-1 Leaks\n{setups}STEP Look\nINSPECT\nVERIFIES REQ-1\nEND",
        "START TP-1 SN-1",
        f"USE 1 METER {METER}",
        *[f"READ 1 {step + 1} 5 {SYMBOL}" for step in range(SETUPS)],
        f"CHECK 1 {SETUPS + 1} PASS",
    ])
    timed("entries", lambda: list(pool.map(fill, range(CLIENTS))))

with running_server(ROLES):
    quinn = Client("quinn")
    assert quinn.ask(calibration(1, LONG_TEXT))[-1].startswith("ERR full")
    trace = timed("trace", lambda: quinn.accept("TRACE REQ-1 SN-1"))
    assert sum(line.endswith(": setup corrected") for line in trace) == SETUPS
    assert trace[-1] == "OK passed"
    for query in ["INSTRUMENTS", "UNITS"]:
        assert len(timed(query.lower(), lambda: quinn.accept(query))) == LIMIT + 1
