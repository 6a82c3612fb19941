#!/usr/bin/env python3
"""Fills the largest plan with enrolments and approvals, and the built server with plans."""
import sys
from concurrent.futures import ThreadPoolExecutor

sys.dont_write_bytecode = True
from support.bench import Client, running_server, timed

ROLES = {"ann": 1, "quinn": 2, "rita": 2}
CLIENTS = 20
LONG_TEXT = "x" * 1000
REQUIREMENTS = [f"REQ-{n:015}" for n in range(100)]
UNITS = [f"{n:064}" for n in range(1_000)]
WITHDRAWN, SAMPLE = UNITS[:500], UNITS[500:]
STEPS = 5


def refusal(client, request):
    return client.ask(request)[-1].removeprefix("ERR ").split()[0]


def plan(id):
    return f"PLAN {id} 500 499 {' '.join(REQUIREMENTS)}"


def procedure():
    steps = [f"STEP Look\nINSPECT\nVERIFIES {' '.join(REQUIREMENTS[n::STEPS])}" for n in range(STEPS)]
    return "\n".join(["PROCEDURE TP-1 Leaks", *steps, "END"])


def enrol_all(quinn):
    for unit in UNITS:
        quinn.accept_all([f"UNIT {unit} Pump", f"ENROL DV-0 {unit}"])
        if unit in WITHDRAWN:
            quinn.accept(f"WITHDRAW DV-0 {unit} {LONG_TEXT}")


def pass_units(share):
    ann = Client("ann")
    for unit in SAMPLE[share::CLIENTS]:
        run = ann.start("TP-1", unit)
        ann.accept_all([f"CHECK {run} {step + 1} PASS" for step in range(STEPS)])


with running_server(ROLES), ThreadPoolExecutor(CLIENTS) as pool:
    quinn = Client("quinn")
    quinn.accept_all([f"REQUIREMENT {id} {LONG_TEXT}" for id in REQUIREMENTS])
    quinn.accept_all([procedure(), "UNIT SPARE Pump"])
    timed("plans", lambda: quinn.accept_all([plan(f"DV-{n}") for n in range(1_000)]))
    timed("enrolments", lambda: enrol_all(quinn))
    timed("runs", lambda: list(pool.map(pass_units, range(CLIENTS))))
    timed("approvals", lambda: quinn.accept_all([f"APPROVE DV-0 {LONG_TEXT}"] * 100))

# The first server was killed, so this reads what it left on disk.
with running_server(ROLES):
    quinn, rita = Client("quinn"), Client("rita")
    assert len(timed("listing", lambda: quinn.accept("PLANS"))) == 1_001
    verdict = timed("verdict", lambda: quinn.accept("VERDICT DV-0"))
    assert len(verdict) == 1 + 1_000 + 100 + 100 + 1
    assert verdict[-1] == "OK 100 of 100 accepted, approved"

    # Every other refusal comes ahead of `full`.
    assert refusal(quinn, plan("DV-0")) == "exists"
    assert refusal(quinn, "PLAN DV-1000 1 0 UNKNOWN") == "no_requirement"
    assert refusal(quinn, plan("DV-1000")) == "full"

    assert refusal(quinn, "APPROVE DV-0 Once more") == "full"
    rita.accept(f"START TP-1 {WITHDRAWN[0]}")
    assert refusal(rita, "APPROVE DV-0 Once more") == "own_work"

    assert refusal(quinn, "ENROL DV-0 SPARE") == "sample_full"
    quinn.accept(f"WITHDRAW DV-0 {SAMPLE[0]} Dropped")
    assert refusal(quinn, "ENROL DV-0 SPARE") == "full"
    assert refusal(quinn, "APPROVE DV-0 Once more") == "not_accepted"
