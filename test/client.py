"""Starts the built server and talks to it, for the scripts in this folder."""
import os
import socket
import subprocess
import time
from contextlib import contextmanager

PORT = int(os.environ["PORT"])
TOKEN = "0123456789abcdef"


@contextmanager
def running_server(memory):
    """Kills the server when the block ends, and leaves its data for the next one."""
    server = subprocess.Popen(
        [os.environ["PROGRAM"], "--listen", f"127.0.0.1:{PORT}"],
        env={**os.environ, "TOKENS": f"ann:{TOKEN}", "STET_MEMORY": memory},
        stdout=subprocess.PIPE,
    )
    try:
        assert server.stdout.readline().startswith(b"listening on ")
        yield server
    finally:
        server.kill()
        server.wait()


def is_accepted(status):
    """The only refusal that's allowed is busy."""
    assert status.startswith(("OK", "ERR busy ")), status
    return status.startswith("OK")


class Client:
    def __init__(self):
        self.socket = socket.create_connection(("127.0.0.1", PORT), timeout=120)
        self.lines = self.socket.makefile()
        self.ok(f"AUTH {TOKEN}")

    def reply(self):
        rows = []
        while not (line := self.lines.readline()).startswith(("OK", "ERR")):
            assert line, "the server closed the connection"
            rows.append(line.split())
        return rows, line.strip()

    def send(self, *requests):
        self.socket.sendall("".join(f"{request}\n" for request in requests).encode())

    def ask(self, request):
        self.send(request)
        return self.reply()

    def ok(self, *requests):
        for at in range(0, len(requests), 200):
            batch = requests[at : at + 200]
            self.send(*batch)
            for request in batch:
                status = self.reply()[1]
                assert status.startswith("OK"), (request, status)

    def leave(self):
        self.socket.shutdown(socket.SHUT_WR)
        assert self.lines.read() == ""

    def timed(self, request):
        began = time.monotonic()
        reply = self.ask(request)
        print(f"{request.split()[0]} took {time.monotonic() - began:.2f} s")
        return reply

    def fetch_all(self):
        status = "OK more"
        while status == "OK more":
            rows, status = self.ask("FETCH 1000")
            yield from rows
        assert status == "OK end", status


def name(kind, number):
    return f"{kind}{number}".ljust(64, "x")
