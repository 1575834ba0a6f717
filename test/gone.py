#!/usr/bin/env python3
# Fetches whose clients have gone don't keep the server full.
import socket
import struct
import time

from harness import Client, running_server

MEMORY = "64M"
SLOTS = 32

# This has some 400 million deep cells, and no other.
ENDLESS = "ROUTE 900" + " 0 0 1 1" * 8180 + " NEEDS 5"

# A million cells for each slot take about half a minute, and the whole routes would take hours.
PATIENCE = 240


def fetch_and_leave(resets, fetches=1):
    client = wait_for_a_slot()
    client.expect(ENDLESS, "OK revision=2")
    client.send("\n".join(["FETCH 1"] * fetches))
    if resets:
        client.socket.setsockopt(socket.SOL_SOCKET, socket.SO_LINGER, struct.pack("ii", 1, 0))
    client.close()


def wait_for_a_slot():
    """Returns the client that got it."""
    deadline = time.monotonic() + PATIENCE
    while True:
        client = Client(signs_in=False)
        reply = client.ask("CELL 5 5")
        if not reply[0].startswith("ERR busy "):
            break
        client.close()
        assert time.monotonic() < deadline, "the server is still busy, though its clients have gone"
        time.sleep(1)
    assert reply == [
        "DEPTH 0 0 30.00 1.00 1.00 deep 2020-01-01 A1",
        "COUNTS 30.00 1.00 1.00 deep 2020-01-01 A1 covered",
        "OK revision=2",
    ], reply
    return client


def wait_for_every_slot():
    for client in [wait_for_a_slot() for _ in range(SLOTS)]:
        client.close()


with running_server(STET_MEMORY=MEMORY):
    loader = Client()
    loader.load_square("deep", 200, west=-1000, south=-1000, depth=30)
    loader.expect("SUBMIT", "OK revision=1 covered=40000 sounded=40000 surveyed=40000")
    loader.expect("COMMIT deep 1", "OK revision=2")
    loader.close()
    for index in range(SLOTS):
        fetch_and_leave(resets=index % 2 == 0)
    wait_for_every_slot()

    # Nor can a client keep its slot by sending all of its fetches ahead.
    for resets in [False, True]:
        fetch_and_leave(resets, fetches=1000)
    wait_for_every_slot()
