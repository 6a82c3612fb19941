#!/usr/bin/env python3
"""Checks that a confirmed write survives a kill, and that the built server stops cleanly."""
import re
import sys

sys.dont_write_bytecode = True
from support.bench import Client, running_server

with running_server({"quinn": 2}):
    Client("quinn").accept("REQUIREMENT REQ-1 The flow is accurate")

with running_server({"quinn": 2}) as server:
    quinn = Client("quinn")
    line, status = quinn.ask("REQUIREMENTS")
    assert re.fullmatch(r"- REQ-1, registered by quinn at [-\d]+T[:.\d]+Z: The flow is accurate", line)
    assert status == "OK"
    server.terminate()
    assert server.wait(10) == 0
