#!/usr/bin/env python3
"""Grows a tower until a server with 100M says busy. Someone who's alone must then still be able to
read it and revise it, before a restart and after."""
import itertools
import random
import shutil
from concurrent.futures import ThreadPoolExecutor

from client import Client, is_accepted, name, running_server


def try_or_roll_back(client, request):
    """Returns whether the request was accepted. If it wasn't, the session is ended."""
    if is_accepted(client.ask(request)[1]):
        return True
    client.ok("ROLLBACK")
    return False


def count_rows(client, request):
    client.ok(request)
    return sum(1 for _ in client.fetch_all())


def use_alone(tower, claim, amount):
    ann = Client()
    count_rows(ann, f"CLAIMS {tower}")
    count_rows(ann, f"DUES {tower}")
    ann.ok(f"POLICIES {tower}")
    count_rows(ann, f"PAYMENTS {tower}")
    ann.ok(f"BEGIN {tower}", f"REVISE {claim} {amount}", "PREVIEW", "COMMIT")


def check_full(fill):
    """`fill` returns a tower, and its first claim. Revising that one may move every share."""
    with running_server("100M"):
        tower, claim = fill()
        use_alone(tower, claim, 1_000_000_000_000)
    with running_server("100M"):
        use_alone(tower, claim, 10)
    shutil.rmtree("data")


def add_claims_of_ten():
    ann, count, batch = Client(), 0, 100
    ann.ok("LOAD acme 2026-01-01 a 0 50 80000000")
    while batch:
        ann.ok("BEGIN acme", *[f"ADD c{count + n} 2026-06-01 10" for n in range(batch)])
        if try_or_roll_back(ann, "PREVIEW") and try_or_roll_back(ann, "COMMIT"):
            count += batch
        else:
            batch //= 2

    print(f"100M holds {count} claims")
    assert count >= 10_000
    ann.leave()
    return "acme", "c0"


def grow_at_random(seed):
    """The seeds up to 8 give each mix of payments, people and other towers. The rest is drawn."""
    rng, numbers = random.Random(seed), itertools.count()
    is_paid, is_crowded, has_neighbors = seed & 1, seed & 2, seed & 4
    layers = rng.choice([1, 5, 16])
    named = rng.choice([name, lambda kind, number: f"{kind}{number}"])
    terms = " ".join(f"{named('insurer', n)} 0 1000000000 1000000000" for n in range(layers))

    def add(claim, amount):
        return f"ADD {claim} 2026-06-01 {amount} {named('incident', next(numbers))}"

    def grow(desk):
        new = named(f"{rng.randrange(1000)}-", next(numbers))  # These are saved in no order.
        if is_paid and rng.randrange(8) > 0:
            return f"PAY {new} {named('claim', desk)} {named('insurer', 0)} 2026-06-01 0.01"
        return add(new, 10)

    # Other towers take memory too.
    desks = [Client() for _ in range(8 if is_crowded else 1)]
    ann = desks[0]
    if has_neighbors:
        empty = [named("empty", n) for n in range(rng.randrange(2000))]
        ann.ok(*[f"LOAD {tower} 2026-01-01 {terms}" for tower in empty])
        for tower in [named("tower", n) for n in range(rng.randrange(5, 15))]:
            adds = [add(named("claim", n), 10) for n in range(4000)]
            ann.ok(f"LOAD {tower} 2026-01-01 {terms}", f"BEGIN {tower}", *adds, "PREVIEW", "COMMIT")

    # Each desk pays its own claim, and there's coverage for all, so no commit is stale.
    ann.ok(f"LOAD acme 2026-01-01 {terms}", "BEGIN acme")
    ann.ok(*[add(named("claim", desk), 1000) for desk in range(len(desks))], "PREVIEW", "COMMIT")

    # Everyone previews before anyone commits, so what fits for each may not fit for all.
    batch, saved = rng.randrange(500, 2000), len(desks)
    while batch:
        for desk, client in enumerate(desks):
            client.ok("BEGIN acme", *[grow(desk) for _ in range(batch)])
        previewed = [client for client in desks if try_or_roll_back(client, "PREVIEW")]
        with ThreadPoolExecutor(len(desks)) as pool:
            commits = sum(pool.map(lambda client: try_or_roll_back(client, "COMMIT"), previewed))
        saved += commits * batch
        if commits == 0:
            batch //= 2
            if len(desks) > 1:
                desks.pop().leave()

    assert count_rows(ann, "CLAIMS acme") + count_rows(ann, "PAYMENTS acme") == saved
    for client in desks:
        client.leave()
    return "acme", named("claim", 0)


check_full(add_claims_of_ten)
for seed in range(8):
    print(f"seed {seed}", flush=True)
    check_full(lambda: grow_at_random(seed))
