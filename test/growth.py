#!/usr/bin/env python3
"""Grows a tower until a server with 100M says busy. Someone who's alone must then still be able to
read it and revise it, before a restart and after."""
import shutil
from contextlib import contextmanager

from client import Client, start_server


@contextmanager
def running():
    server = start_server("100M")
    try:
        yield
    finally:
        server.kill()
        server.wait()


def is_accepted(client, request):
    """Rolls the session back if the answer is busy."""
    status = client.ask(request)[1]
    assert status.startswith(("OK", "ERR busy ")), (request, status)
    if status.startswith("ERR"):
        client.ok("ROLLBACK")
    return status.startswith("OK")


def use_alone(tower, claim, amount):
    ann = Client()
    for request in ["CLAIMS", "DUES", "POLICIES", "PAYMENTS"]:
        ann.ok(f"{request} {tower}")
        while request != "POLICIES" and (status := ann.ask("FETCH 1000")[1]) != "OK end":
            assert status == "OK more", status
    ann.ok(f"BEGIN {tower}", f"REVISE {claim} {amount}", "PREVIEW", "COMMIT")


def check_full(fill):
    """`fill` returns a tower, and its first claim. Revising that one may move every share."""
    with running():
        tower, claim = fill()
        use_alone(tower, claim, 1_000_000_000_000)
    with running():
        use_alone(tower, claim, 10)
    shutil.rmtree("data")


def add_claims_of_ten():
    ann, count, batch = Client(), 0, 100
    ann.ok("LOAD acme 2026-01-01 a 0 50 80000000")
    while batch:
        ann.ok("BEGIN acme", *[f"ADD c{count + n} 2026-06-01 10" for n in range(batch)])
        if is_accepted(ann, "PREVIEW") and is_accepted(ann, "COMMIT"):
            count += batch
        else:
            batch //= 2

    print(f"100M holds {count} claims")
    assert count >= 10_000
    ann.leave()
    return "acme", "c0"


check_full(add_claims_of_ten)
