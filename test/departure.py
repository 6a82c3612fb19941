#!/usr/bin/env python3
"""Checks that a run can be handed on once its engineer may no longer test, and not to them."""
import sys

sys.dont_write_bytecode = True
from support.bench import Client, running_server

with running_server({"ann": 1, "bob": 1, "quinn": 2}):
    Client("quinn").accept("PROCEDURE TP-1 Leaks\nSTEP Look\nINSPECT\nEND")
    Client("ann").accept_all(["UNIT SN-1 Pump", "START TP-1 SN-1", "HANDOVER 1 bob End of shift"])

for bobs_listing in [{}, {"bob": 0}]:
    with running_server({"ann": 1, "quinn": 2, **bobs_listing}):
        quinn = Client("quinn")
        assert quinn.accept("RUNS")[0] == "- run 1, TP-1 rev 1 on SN-1 by bob: perform 1"
        assert quinn.ask("HANDOVER 1 bob Keep it")[-1].startswith("ERR no_person")

with running_server({"ann": 1, "quinn": 2}):
    Client("quinn").accept("HANDOVER 1 ann Bob has left")
    assert Client("ann").accept("CHECK 1 1 PASS")[-1] == "OK run 1 complete"
