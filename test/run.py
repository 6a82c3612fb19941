#!/usr/bin/env python3
"""Checks the built server on real sockets: what it confirmed survives a kill, and it stops cleanly."""
import os
import socket
import subprocess

PORT = int(os.environ["PORT"])
TOKEN = os.urandom(16).hex()


def start():
    command = [os.environ["PROGRAM"], "--listen", f"127.0.0.1:{PORT}", "--data", "data"]
    command += ["--people", "people"]
    server = subprocess.Popen(command, stdout=subprocess.PIPE)
    assert server.stdout.readline().startswith(b"listening on")
    return server


def ask(request):
    with socket.create_connection(("127.0.0.1", PORT), timeout=30) as connection:
        connection.sendall(f"SIGNIN {TOKEN}\n{request}\n".encode())
        replies = connection.makefile()
        assert replies.readline() == "OK quinn quality\n"
        return replies.readline().rstrip("\n")


with open("people", "w") as people:
    people.write(f"quinn 2 {TOKEN}\n")

server = start()
try:
    assert ask("REQUIREMENT REQ-1 The flow is accurate") == "OK"
    server.kill()
    server.wait()
    server = start()
    assert ask("REQUIREMENTS") == "- REQ-1 The flow is accurate"
    server.terminate()
    assert server.wait(10) == 0
finally:
    server.kill()
