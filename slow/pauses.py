#!/usr/bin/env python3
"""Pauses for 75 s on real sockets, whose buffers and timers a scene doesn't have: once partway
through a line, and once with 170,000 rows unread. Run it in an empty folder, with PROGRAM set to
the built server and PORT to a free port."""
import pathlib
import sys
import time

sys.path.insert(0, str(pathlib.Path(__file__).resolve().parent.parent / "test"))
from client import Client, running_server

with running_server("100M"):
    typist, reader = Client(), Client()
    typist.ok("LOAD barn 2026-01-01 a 0 50 800", "BEGIN barn", "ADD c 2026-02-01 10")
    typist.socket.sendall(b"REVISE c")

    terms = " ".join(f"i{layer} 0 10 1000000000" for layer in range(16))
    reader.ok(f"LOAD tall 2026-01-01 {terms}", "BEGIN tall")
    reader.ok(*[f"ADD c{n} 2026-06-01 160" for n in range(10_000)], "PREVIEW")
    reader.send(*["FETCH 1000"] * 170)

    time.sleep(75)
    replies = [reader.reply() for _ in range(170)]
    assert sum(len(rows) for rows, _ in replies) == 170_000 and replies[-1][1] == "OK end"
    reader.ok("COMMIT")
    typist.ok(" 20", "PREVIEW", "COMMIT")
