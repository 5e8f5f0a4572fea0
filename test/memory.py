#!/usr/bin/env python3
"""Asks a server with little memory for more than it can hold. It may say busy, but it mustn't close
a connection, since that loses the session's edits."""
import random
import shutil
from concurrent.futures import ThreadPoolExecutor

from client import Client, is_accepted, name, running_server

LAYERS, SMALL, LARGE = 16, 999, 10_000


def add(number, amount=1):
    return f"ADD {name('claim', number)} 2026-06-01 {amount} {name('incident', number)}"


def load(client, tower, claims):
    terms = " ".join(f"{name('insurer', layer)} 0 {claims} {claims}" for layer in range(LAYERS))
    client.ok(f"LOAD {tower} 2026-01-01 {terms}", f"BEGIN {tower}")
    client.ok(*[add(number) for number in range(claims)], "PREVIEW", "COMMIT")


def change_every_share(claims):
    return f"REVISE {name('claim', 0)} {claims}"


def accepted(client, *requests):
    """Sends the requests together, and returns how many weren't refused as busy."""
    client.send(*requests)
    return sum(is_accepted(client.reply()[1]) for _ in requests)


def full_session():
    client = Client()
    client.ok("BEGIN small")
    for first in range(SMALL, SMALL + 10_000, 200):
        accepted(client, *[add(number) for number in range(first, first + 200)])
    return client


def full_sessions():
    for client in [full_session() for _ in range(40)]:
        client.ok("ROLLBACK")


def small_listings_at_once():
    def read(client):
        if accepted(client, "CLAIMS small"):
            assert sum(1 for _ in client.fetch_all()) == SMALL

    clients = [Client() for _ in range(200)]
    with ThreadPoolExecutor(len(clients)) as pool:
        list(pool.map(read, clients))


def preview_beside_sessions():
    ann, others = Client(), []
    ann.ok("BEGIN large", change_every_share(LARGE))
    while accepted(ann, "PREVIEW"):
        others.append(full_session())
    assert others


def commit_beside_cursors():
    ann, readers = Client(), [Client()]
    ann.ok("BEGIN large", f"REVISE {name('claim', LARGE - 1)} 0", "PREVIEW")
    while accepted(readers[-1], "CLAIMS large"):
        readers.append(Client())
    ann.ok("COMMIT")


def commit_beside_any_cursors():
    """Whichever of a tower's cursors were let in, even its own, a preview can still be committed."""
    for seed in range(10):
        rng, ann, others = random.Random(seed), Client(), []
        revision = change_every_share(LARGE if seed % 2 == 0 else 1)
        for _ in range(rng.randrange(8)):  # These vary how much memory is left.
            others.append(Client())
            others[-1].ok("CLAIMS small")

        ann.ok("BEGIN large", revision, "PREVIEW")
        for _ in range(rng.randrange(6)):
            others.append(Client())
            others[-1].ok("BEGIN large", rng.choice([revision, f"UNGROUP {name('claim', 1)}"]))
            accepted(others[-1], rng.choice(["CLAIMS large", "PREVIEW"]))

        ann.ok("COMMIT")
        for client in [ann, *others]:
            client.leave()


def commit_beside_payments():
    """Payments take memory too, even in a tower with one claim."""

    def pay(number):
        return f"PAY {name('payment', number)} {name('claim', 0)} alpha 2026-06-01 1"

    ann, readers = Client(), []
    ann.ok("LOAD paid 2026-01-01 alpha 0 50000 50000", "BEGIN paid", add(0, 50_000))
    for first in range(0, 20_000, 2_000):
        ann.ok(*map(pay, range(first, first + 2_000)), "PREVIEW", "COMMIT", "BEGIN paid")
    ann.ok(pay(20_000), "PREVIEW")
    for _ in range(40):
        readers.append(Client())
        accepted(readers[-1], "PAYMENTS paid", "DUES paid", f"PAYMENTS paid {name('claim', 0)}")
    ann.ok("COMMIT")
    for client in readers:
        client.leave()
    assert ann.ask("PAYMENTS paid")[1] == "OK 20001"


def any_requests():
    """A crowd edits, previews and reads at random. Whatever is refused, nobody is cut off, and
    once the others have left, the last one can commit just the edits that were accepted."""

    def work(seed):
        rng, client = random.Random(seed), clients[seed]
        tower, added = f"own{seed}", set()
        client.ok(f"BEGIN {tower}")
        for _ in range(40):
            match rng.randrange(8):
                case 0 | 1 | 2:
                    numbers = range(max(added, default=0) + 1, max(added, default=0) + 201)
                    client.send(*[add(number) for number in numbers])
                    added |= {number for number in numbers if is_accepted(client.reply()[1])}
                case 3:
                    accepted(client, "PREVIEW")
                case 4:
                    accepted(client, f"POLICIES {rng.choice(['small', 'large'])}")
                case 5 | 6:
                    if accepted(client, f"CLAIMS {rng.choice(['small', 'large'])}"):
                        client.ok("FETCH 900")
                case 7 if added:
                    number = rng.choice(sorted(added))
                    accepted(client, f"GROUP storm {name('claim', number)}")
                    client.ok(f"UNDO {name('claim', number)}")
                    added.remove(number)
        return added

    clients = [Client() for _ in range(100)]
    for seed, client in enumerate(clients):
        client.ok(f"LOAD own{seed} 2026-01-01 alpha 0 1 1")
    with ThreadPoolExecutor(len(clients)) as pool:
        edits = list(pool.map(work, range(len(clients))))

    for client in clients[1:]:
        client.leave()
    assert clients[0].ask("PREVIEW")[1] == f"OK {len(edits[0])}"
    clients[0].ok("COMMIT")


for check in [
    full_sessions,
    small_listings_at_once,
    preview_beside_sessions,
    commit_beside_cursors,
    commit_beside_any_cursors,
    commit_beside_payments,
    any_requests,
]:
    print(check.__name__, flush=True)
    with running_server("100M"):
        load(Client(), "small", SMALL)
        load(Client(), "large", LARGE)
        check()
    shutil.rmtree("data")
