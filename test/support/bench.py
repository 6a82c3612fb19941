"""Starts the built server and talks to it, for the scripts in test/."""
import contextlib
import os
import socket
import subprocess
import time

PORT = int(os.environ["PORT"])
SECRET = os.urandom(16).hex()


def timed(label, work):
    began = time.monotonic()
    result = work()
    print(f"{label}: {time.monotonic() - began:.2f} s", flush=True)
    return result


@contextlib.contextmanager
def running_server(roles, secret=SECRET):
    """Starts a server on ./data, and kills it at the end. `roles` maps names to roles."""
    with open("people", "w") as people:
        people.writelines(f"{name} {role} {name}-{secret}\n" for name, role in roles.items())

    options = ["--listen", f"127.0.0.1:{PORT}", "--data", "data", "--people", "people"]
    server = subprocess.Popen([os.environ["PROGRAM"], *options], stdout=subprocess.PIPE)
    try:
        assert server.stdout.readline().startswith(b"listening on")
        yield server
    finally:
        server.kill()
        server.wait()


class Connection:
    def __init__(self):
        self.socket = socket.create_connection(("127.0.0.1", PORT), timeout=120)
        self.replies = self.socket.makefile(encoding="utf-8")

    def ask(self, request):
        """Returns the lines of the reply."""
        self.socket.sendall(request.encode() + b"\n")
        lines = []
        while not lines or lines[-1].startswith("- "):
            lines.append(self.replies.readline().rstrip("\n"))
        return lines


class Client(Connection):
    """A connection on which that person has signed in."""

    def __init__(self, name):
        super().__init__()
        self.accept(f"SIGNIN {name}-{SECRET}")

    def accept(self, request):
        lines = self.ask(request)
        assert lines[-1].startswith("OK"), (request[:80], lines[-1])
        return lines

    def accept_all(self, requests):
        for request in requests:
            self.accept(request)

    def start(self, procedure, unit):
        """Starts a run, and returns its number."""
        return int(self.accept(f"START {procedure} {unit}")[-1].split()[2])
