#!/usr/bin/env python3
# A small server is filled with surveys of drawn sizes, so that some writes are refused or reset.
# After each one, every small read is answered the first time, and what SURVEYS said of it is final.
import random

from harness import Client, erase_data, running_server

MEMORY = "64M"
READS = ["CELL 5 5", "LEAST 20 5 5", "ROUTE 20 5 5 NEEDS 5", "FETCH 100", "SURVEYS"]


def try_write(write):
    """Returns the reply, or None if the connection was ended for lack of memory."""
    client = Client()
    try:
        [reply] = write(client)
    except ConnectionError:
        return None
    client.close()
    return reply


def read_all():
    """Several clients ask at once, and have to get the same answers. Returns the surveys."""
    clients = [Client() for _ in range(3)]
    for request in READS:
        for client in clients:
            client.send(request)
        reply, *others = [client.read_reply(request) for client in clients]
        assert reply[-1].startswith("OK") and others == [reply, reply], (request, reply, others)
    for client in clients:
        client.close()
    return reply


def write_and_read(before, write):
    reply = try_write(write)
    after = read_all()
    revision = int(before[-1].removeprefix("OK revision="))
    if reply is None:
        assert after == before or after[-1] == f"OK revision={revision + 1}", after
    elif reply.startswith("OK"):
        assert after[-1] == f"OK revision={revision + 1}", (reply, after)
    else:
        assert reply.startswith("ERR not_saved ") and after == before, (reply, after)
    return after


def submit(client, name, side, west):
    client.load_square(name, side, west)
    return client.ask("SUBMIT")


def fill(rng):
    listed = read_all()
    for n in range(16):
        side = rng.choice([100, 150, 200, 300])
        listed = write_and_read(listed, lambda client: submit(client, f"s{n}", side, 10_000 * n))
        kind, name, *_ = rng.choice(listed).split()
        revision = listed[-1].removeprefix("OK revision=")
        request = {
            "PENDING": rng.choice([f"COMMIT {name} {revision}"] * 3 + [f"DISCARD {name}"]),
            "COMMITTED": f"WITHDRAW {name} {revision}",
        }.get(kind)
        if request:
            listed = write_and_read(listed, lambda client: client.ask(request))
    return listed


for seed in range(6):
    with running_server(STET_MEMORY=MEMORY):
        listed = fill(random.Random(seed))
    with running_server(STET_MEMORY=MEMORY):
        assert read_all() == listed
    erase_data()
